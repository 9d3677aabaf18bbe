// Decides what to ask the householder next, and when there's a reading to propose.
import ./explanations { Evidence, Explanation }
import ./meters { Figures, Turns }
import ./written { WrittenFigure }

// Each has a yes or no answer. Those that an explanation still needs are asked in this order.
pub type Question =
  | same_meter
  | swapped
  | day_tenths
  | night_tenths
  | day_rollover
  | night_rollover
  | day_turns
  | night_turns

pub type Answers = Map<Question, Bool>

pub type InquiryStep =
  | ask(Question, likeliest: Explanation)
  | propose(Explanation)
  | other_meter  // The figures aren't from the meter that's on record.
  | unexplained  // No explanation agrees with the answers.

// These tell any two explanations apart, and are easier to answer than whether a dial passed zero.
const about_mistakes: List<Question> = [:swapped, :day_tenths, :night_tenths]

pub fn next_step(evidence: Evidence, answers: Answers) -> InquiryStep {
  claim never panics
  claim if result is :ask(question, _) { not answers.has(question) }
  claim if result is :ask(_, likeliest) { evidence.is_possible(likeliest) }

  // **Only agreed corrections** are proposed.
  claim if result is :propose(chosen) { is_agreed(evidence, evidence.figures(chosen), answers) }

  // **No guessing.** A proposal goes against no answer, and has no usual rival left.
  claim if result is :propose(chosen) {
    is_open(evidence, chosen, answers) and every rival in explanations.all {
      if is_open(evidence, rival, answers) and evidence.is_usual(rival) {
        evidence.figures(rival) == evidence.figures(chosen)
      }
    }
  }

  // This says the same of the answers about the meter, without the code's idea of what agrees.
  claim if result is :propose(chosen) {
    figures = evidence.figures(chosen)
    evidence.last.meter.can_show(figures)
      and answers.get(:same_meter) != false
      and (answers.get(:day_rollover) != true or figures.day < evidence.last.figures.day)
      and (answers.get(:night_rollover) != true or figures.night < evidence.last.figures.night)
  }

  // **A point settles where its figure ends.** It's never asked about, and loses no other digit.
  spec day = evidence.written.day
  spec night = evidence.written.night
  claim if day.has_point { result is not :ask(:day_tenths, _) }
  claim if night.has_point { result is not :ask(:night_tenths, _) }
  claim if result is :propose(chosen) { keeps_whole_kwh(evidence, chosen) }

  // **Red digits aren't overlooked.** A figure that's longer than its dial and has no point is
  // asked about before any proposal, however usual it looks.
  spec is_day_settled = day.has_point or answers.has(:day_tenths)
  spec is_night_settled = night.has_point or answers.has(:night_tenths)
  claim if result is :propose(_) {
    (day.length <= evidence.last.meter.digits or is_day_settled)
      and (night.length <= evidence.last.meter.digits or is_night_settled)
  }

  // Once one figure is known to end in a red digit, neither is taken on trust.
  claim if result is :propose(_)
      and (day.has_point
        or night.has_point
        or answers.get(:day_tenths) == true
        or answers.get(:night_tenths) == true) {
    is_day_settled and is_night_settled
  }

  // **Whole turns aren't overlooked.** They're asked about before any proposal, unless the dial
  // hasn't passed zero.
  claim if result is :propose(chosen) {
    nearest = evidence.nearest_turns(chosen)
    (nearest.day == 0 or answers.has(:day_turns) or answers.get(:day_rollover) == false)
      and (nearest.night == 0 or answers.has(:night_turns) or answers.get(:night_rollover) == false)
  }

  // They're asked about only then, and once the meter, the figures and any rollovers are settled.
  claim if result is :ask(question, likeliest) and question is :day_turns | :night_turns {
    nearest = evidence.nearest_turns(likeliest)
    answers.get(:same_meter) == true
      and is_agreed(evidence, evidence.figures(likeliest), answers)
      and if question is :day_turns {
        nearest.day > 0 and answers.get(:day_rollover) != false
      } else {
        nearest.night > 0 and answers.get(:night_rollover) != false
      }
  }

  // **Not counted twice.** If the figures could be a removed meter's final ones, there's no
  // proposal until the householder has said that they're from the present meter.
  claim if result is :propose(_) and answers.get(:same_meter) != true {
    every final in evidence.removed {
      every mistakes: Explanation {
        if keeps_whole_kwh(evidence, mistakes) { evidence.figures(mistakes) != final.figures }
      }
    }
  }

  // **True answers lead to the true figures.** The desk doesn't give up on a householder who
  // answers truthfully, and if the use was usual, it proposes no other figures.
  claim every truth: Explanation {
    if is_truthful(evidence, truth, answers) {
      result is :ask(_, _)
        or (result is :propose(chosen)
          and (evidence.figures(chosen) == evidence.figures(truth) or not evidence.is_usual(truth)))
    }
  }

  if answers.get(:same_meter) == false { return :other_meter }

  open = explanations.all.filter(it => is_open(evidence, it, answers))
  usual = open.filter(it => evidence.is_usual(it))
  likely = if usual.is_empty() { open } else { usual }
  first = likely.first() else return :unexplained

  // A new meter that isn't on record looks like a rollover, or like nothing usual at all.
  may_be_replaced = usual.is_empty() or likely.any(it => has_rollover(evidence, it))
  if (may_be_replaced or evidence.may_be_from_label()) and not answers.has(:same_meter) {
    return :ask(:same_meter, first)
  }

  if likely.any(it => evidence.figures(it) != evidence.figures(first)) {
    prove any question in about_mistakes { not is_settled(evidence, answers, question) }
    return :ask(best_separator(evidence, likely, answers), first)
  }

  unchecked = Question.all.first_where(question => {
    needs_answer(evidence, first, answers, question) and not is_settled(evidence, answers, question)
  })

  if unchecked is some(question) { :ask(question, first) } else { :propose(first) }
}

// Returns the figure whose last digit a question is about, if it's about one.
fn figure_in_doubt(evidence: Evidence, question: Question) -> WrittenFigure? {
  match question {
    :day_tenths => evidence.written.day
    :night_tenths => evidence.written.night
    else => none
  }
}

// Returns whether a question has been answered, or is about a figure that had a point.
fn is_settled(evidence: Evidence, answers: Answers, question: Question) -> Bool {
  answers.has(question)
    or (figure_in_doubt(evidence, question) is some(figure) and figure.has_point)
}

// Returns whether a question has to be settled before this explanation is proposed.
fn needs_answer(
  evidence: Evidence,
  explanation: Explanation,
  answers: Answers,
  question: Question,
) -> Bool {
  if figure_in_doubt(evidence, question) is some(figure)
      and (figure.is_longer_than_dial(evidence.last.meter) or has_red_digits(evidence, answers)) {
    return true
  }

  match question {
    :same_meter => false
    :swapped | :day_tenths | :night_tenths | :day_rollover | :night_rollover =>
      answer_if(evidence, explanation, question)
    :day_turns => suggested_turns(evidence, explanation, answers).day > 0
    :night_turns => suggested_turns(evidence, explanation, answers).night > 0
  }
}

// Returns whether either figure is known to end in a red digit. To read out a point is to say so.
fn has_red_digits(evidence: Evidence, answers: Answers) -> Bool {
  evidence.written.either(figure => figure.has_point)
    or answers.get(:day_tenths) == true
    or answers.get(:night_tenths) == true
}

// Returns the whole turns to ask about. A dial that hasn't passed zero can't have made any.
pub fn suggested_turns(evidence: Evidence, explanation: Explanation, answers: Answers) -> Turns {
  nearest = evidence.nearest_turns(explanation)
  Turns {
    day: if answers.get(:day_rollover) == false { 0 } else { nearest.day },
    night: if answers.get(:night_rollover) == false { 0 } else { nearest.night },
  }
}

// Returns whether the figures, with any agreed corrections, are usual with no dial passing zero.
pub fn is_plainly_usual(evidence: Evidence, answers: Answers) -> Bool {
  agreed = Explanation {
    is_swapped: answers.get(:swapped) == true,
    has_day_slipped: answers.get(:day_tenths) == true,
    has_night_slipped: answers.get(:night_tenths) == true,
  }

  evidence.is_usual(agreed) and not has_rollover(evidence, agreed)
}

// Returns whether the figures have just the corrections that got a yes, and a dial is only lower
// than last time if the householder said that it passed zero on this meter.
pub spec fn is_agreed(evidence: Evidence, figures: Figures, answers: Answers) -> Bool {
  figures == with_agreed_corrections(evidence.written.figures(), answers)
    and (figures.day >= evidence.last.figures.day
      or (answers.get(:day_rollover) == true and answers.get(:same_meter) == true))
    and (figures.night >= evidence.last.figures.night
      or (answers.get(:night_rollover) == true and answers.get(:same_meter) == true))
}

spec fn with_agreed_corrections(entered: Figures, answers: Answers) -> Figures {
  day = if answers.get(:day_tenths) == true { entered.day / 10 } else { entered.day }
  night = if answers.get(:night_tenths) == true { entered.night / 10 } else { entered.night }
  if answers.get(:swapped) == true {
    Figures { day: night, night: day }
  } else {
    Figures { day, night }
  }
}

// Returns whether every digit that came before a point is still there.
spec fn keeps_whole_kwh(evidence: Evidence, explanation: Explanation) -> Bool {
  (not evidence.written.day.has_point or not explanation.has_day_slipped)
    and (not evidence.written.night.has_point or not explanation.has_night_slipped)
}

// Returns whether these are true answers, from someone who read this meter with just these
// mistakes.
spec fn is_truthful(evidence: Evidence, truth: Explanation, answers: Answers) -> Bool {
  shown = evidence.figures(truth)
  last = evidence.last.figures
  evidence.last.meter.can_show(shown)
    and keeps_whole_kwh(evidence, truth)
    and answers.get(:same_meter) != false
    and answers.get(:swapped) != some(not truth.is_swapped)
    and answers.get(:day_tenths) != some(not truth.has_day_slipped)
    and answers.get(:night_tenths) != some(not truth.has_night_slipped)
    and answers.get(:day_rollover) != some(shown.day >= last.day)
    and answers.get(:night_rollover) != some(shown.night >= last.night)
}

// Returns what the householder would answer, if this explanation were the right one.
pub fn answer_if(evidence: Evidence, explanation: Explanation, question: Question) -> Bool {
  match question {
    :same_meter => true
    :swapped => explanation.is_swapped
    :day_tenths => explanation.has_day_slipped
    :night_tenths => explanation.has_night_slipped
    :day_rollover => evidence.figures(explanation).day < evidence.last.figures.day
    :night_rollover => evidence.figures(explanation).night < evidence.last.figures.night
    :day_turns | :night_turns => false  // An explanation only covers what the dials show.
  }
}

fn has_rollover(evidence: Evidence, explanation: Explanation) -> Bool {
  answer_if(evidence, explanation, :day_rollover)
    or answer_if(evidence, explanation, :night_rollover)
}

// Returns whether an explanation hasn't been ruled out, by a point, the dials' size or an answer.
// Whole turns are counted on top of an explanation, so no answer about them rules one out.
fn is_open(evidence: Evidence, explanation: Explanation, answers: Answers) -> Bool {
  evidence.is_possible(explanation) and answers.all((question, answer) => {
    question is :day_turns | :night_turns or answer_if(evidence, explanation, question) == answer
  })
}

// Returns the question that divides the rivals most evenly.
fn best_separator(evidence: Evidence, rivals: [Explanation], answers: Answers) -> Question {
  // If any question that's left would separate the rivals, this one does.
  claim every question in about_mistakes {
    if not is_settled(evidence, answers, question) and separates(evidence, rivals, question) {
      separates(evidence, rivals, result)
    }
  }

  about_mistakes
      .filter(question => not is_settled(evidence, answers, question))
      .min_by(
        question => (2 * rivals.count(it => answer_if(evidence, it, question)) - rivals.size).abs()
      )
    else panic("rivals differ in a mistake that hasn't been asked about")
}

spec fn separates(evidence: Evidence, rivals: [Explanation], question: Question) -> Bool {
  0 < rivals.count(it => answer_if(evidence, it, question)) < rivals.size
}
