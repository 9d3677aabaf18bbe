// One period that a change counts afresh, and what the householder has said about it.
import time { Date }
import ./changes { Period }
import ./explanations { Evidence, Lengths, no_mistakes }
import ./meters { Figures, Reading, Turns, Usage }
import ./questions { Answers, Step }

pub data Recount {
  last: Reading,
  date: Date,
  figures: Figures,
  expected: Usage,
  was: Usage,
  answers: Answers,
} where last.meter.can_show(figures)

// The figures are taken as given, so they're like a report that's known to have no mistakes.
pub fn Recount.evidence(self) -> Evidence {
  lengths = Lengths { day: @last.meter.digits, night: @last.meter.digits }
  Evidence { last: @last, entered: @figures, lengths, expected: @expected }
}

pub fn Recount.step(self) -> Step {
  claim if result is :propose(_) { @has_agreed_rollovers() }

  questions.next_recount_step(@evidence(), @answers)
}

pub spec fn Recount.has_agreed_rollovers(self) -> Bool {
  (@figures.day >= @last.figures.day or @answers.get(:day_rollover) == true)
    and (@figures.night >= @last.figures.night or @answers.get(:night_rollover) == true)
}

pub fn Recount.turns(self) -> Turns {
  claim result.day == 0 or @answers.get(:day_turns) == true
  claim result.night == 0 or @answers.get(:night_turns) == true

  questions.agreed_turns(@evidence(), no_mistakes, @answers)
}

pub fn Recount.is_usual(self) -> Bool { @evidence().is_usual(no_mistakes, @turns()) }

pub fn Recount.period(self) -> Period {
  Period { from: @last.date, until: @date, usage: @last.usage_until(@figures, @turns()), was: @was }
}
