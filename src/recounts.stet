// One period that a change counts afresh, and what the householder has said about it. Its figures
// are taken as given, so only its count is in doubt.
import time { Date }
import ./changes { Period }
import ./counts
import ./meters { Figures, Reading, Turns, Usage }

// Each has a yes or no answer. Those that are due are asked in this order.
pub type RecountQuestion = day_rollover | night_rollover | day_turns | night_turns

pub type RecountAnswers = Map<RecountQuestion, Bool>

pub type RecountStep =
  | ask(RecountQuestion)
  | counted
  | unexplained  // A dial is lower, but didn't pass zero.

pub data Recount {
  last: Reading,
  date: Date,
  figures: Figures,
  expected: Usage,
  was: Usage,
  answers: RecountAnswers,
} where last.meter.can_show(figures)

// Returns the whole turns to ask about. Any that a dial's old use had come before a guess.
pub fn Recount.stored_or_nearest_turns(self) -> Turns {
  stored = @last.meter.turns_in(@was)
  nearest = counts.nearest_turns(@last, @figures, @expected)
  Turns {
    day: if stored.day > 0 { stored.day } else { nearest.day },
    night: if stored.night > 0 { stored.night } else { nearest.night },
  }
}

pub fn Recount.step(self) -> RecountStep {
  // It asks just what's due, in this order, until nothing is. A denied rollover ends it.
  spec turns = @stored_or_nearest_turns()
  claim result
    == if @answers.get(:day_rollover) == false or @answers.get(:night_rollover) == false {
      :unexplained
    } else if @figures.day < @last.figures.day and not @answers.has(:day_rollover) {
      :ask(:day_rollover)
    } else if @figures.night < @last.figures.night and not @answers.has(:night_rollover) {
      :ask(:night_rollover)
    } else if turns.day > 0 and not @answers.has(:day_turns) {
      :ask(:day_turns)
    } else if turns.night > 0 and not @answers.has(:night_turns) {
      :ask(:night_turns)
    } else {
      :counted
    }

  claim if result is :counted {
    @has_agreed_rollovers() and @has_answers_about_stored_turns()
  }

  // Turns that are only expected aren't overlooked either.
  claim if result is :counted {
    nearest = counts.nearest_turns(@last, @figures, @expected)
    (nearest.day == 0 or @answers.has(:day_turns))
      and (nearest.night == 0 or @answers.has(:night_turns))
  }

  if @answers.get(:day_rollover) == false or @answers.get(:night_rollover) == false {
    return :unexplained
  }

  in_doubt = @stored_or_nearest_turns()
  unchecked = RecountQuestion.all.first_where(question => {
    is_due = match question {
      :day_rollover => @figures.day < @last.figures.day
      :night_rollover => @figures.night < @last.figures.night
      :day_turns => in_doubt.day > 0
      :night_turns => in_doubt.night > 0
    }

    is_due and not @answers.has(question)
  })

  if unchecked is some(question) { :ask(question) } else { :counted }
}

pub spec fn Recount.has_agreed_rollovers(self) -> Bool {
  (@figures.day >= @last.figures.day or @answers.get(:day_rollover) == true)
    and (@figures.night >= @last.figures.night or @answers.get(:night_rollover) == true)
}

pub spec fn Recount.has_answers_about_stored_turns(self) -> Bool {
  turn = meters.full_turn(@last.meter.digits)
  (@was.day < turn or @answers.has(:day_turns))
    and (@was.night < turn or @answers.has(:night_turns))
}

pub fn Recount.turns(self) -> Turns {
  claim result.day == 0 or @answers.get(:day_turns) == true
  claim result.night == 0 or @answers.get(:night_turns) == true

  spec stored = @last.meter.turns_in(@was)
  claim if stored.day > 0 and @answers.get(:day_turns) == true { result.day == stored.day }
  claim if stored.night > 0 and @answers.get(:night_turns) == true { result.night == stored.night }

  asked_about = @stored_or_nearest_turns()
  counts.agreed_turns(asked_about, @answers.get(:day_turns), @answers.get(:night_turns))
}

pub fn Recount.is_usual(self) -> Bool { counts.is_usual(@last, @figures, @turns(), @expected) }

pub fn Recount.period(self) -> Period {
  Period { from: @last.date, until: @date, usage: @last.usage_until(@figures, @turns()), was: @was }
}
