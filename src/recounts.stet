// One period that a change counts afresh, and what the householder has said about it.
import time { Date }
import ./changes { Period }
import ./counts
import ./explanations { Evidence, Lengths }
import ./meters { Figures, Reading, Turns, Usage }
import ./questions { Answers, Step }

pub data Recount {
  last: Reading,
  date: Date,
  figures: Figures,
  expected: Usage,
  was: Usage,
  answers: Answers,
} where last.meter.can_show(figures)

// The figures are taken as given, so they're like a report that's known to have no mistakes.
fn Recount.evidence(self) -> Evidence {
  lengths = Lengths { day: @last.meter.digits, night: @last.meter.digits }
  Evidence { last: @last, entered: @figures, lengths, expected: @expected }
}

// Returns the whole turns to ask about. Any that a dial's old use had come before a guess.
pub fn Recount.suggested_turns(self) -> Turns {
  stored = @last.meter.turns_in(@was)
  nearest = counts.nearest_turns(@last, @figures, @expected)
  Turns {
    day: if stored.day > 0 { stored.day } else { nearest.day },
    night: if stored.night > 0 { stored.night } else { nearest.night },
  }
}

pub fn Recount.step(self) -> Step {
  claim if result is :propose(_) {
    @has_agreed_rollovers() and @has_answers_about_stored_turns()
  }

  // Turns that are only expected aren't overlooked either.
  claim if result is :propose(_) {
    nearest = counts.nearest_turns(@last, @figures, @expected)
    (nearest.day == 0 or @answers.has(:day_turns))
      and (nearest.night == 0 or @answers.has(:night_turns))
  }

  questions.next_recount_step(@evidence(), @suggested_turns(), @answers)
}

pub spec fn Recount.has_agreed_rollovers(self) -> Bool {
  (@figures.day >= @last.figures.day or @answers.get(:day_rollover) == true)
    and (@figures.night >= @last.figures.night or @answers.get(:night_rollover) == true)
}

pub spec fn Recount.has_answers_about_stored_turns(self) -> Bool {
  turn = meters.full_turn(@last.meter.digits)
  (@was.day < turn or @answers.has(:day_turns))
    and (@was.night < turn or @answers.has(:night_turns))
}

pub fn Recount.turns(self) -> Turns {
  claim result.day == 0 or @answers.get(:day_turns) == true
  claim result.night == 0 or @answers.get(:night_turns) == true

  spec stored = @last.meter.turns_in(@was)
  claim if stored.day > 0 and @answers.get(:day_turns) == true { result.day == stored.day }
  claim if stored.night > 0 and @answers.get(:night_turns) == true { result.night == stored.night }

  counts.agreed_turns(@suggested_turns(), @answers.get(:day_turns), @answers.get(:night_turns))
}

pub fn Recount.is_usual(self) -> Bool { counts.is_usual(@last, @figures, @turns(), @expected) }

pub fn Recount.period(self) -> Period {
  Period { from: @last.date, until: @date, usage: @last.usage_until(@figures, @turns()), was: @was }
}
