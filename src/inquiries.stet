// The dialogue about one reading. It lives in the clerk's connection until it's confirmed.
import time { Date }
import ./accounts { Account, AccountId }
import ./explanations { Evidence }
import ./forecasts
import ./meters { Figures }
import ./questions { Answers, Step }
import ./refusal { Refusal }
import ./seasons

// What the householder has told the clerk.
pub data Report { id: AccountId, date: Date, entered: Figures }

pub type Inquiry {
  pub readonly report: Report,
  pub readonly evidence: Evidence,
  history_size: Size,
  answers: Answers = Answers(),
}

pub fn Inquiry.begin(report: Report, account: Account) -> Inquiry {
  last = account.latest()
  if report.date <= last.date { fail Refusal.too_early }

  expected = seasons.part_of_year(forecasts.yearly_usage(account), last.date, report.date)
  evidence = Evidence { last, entered: report.entered, expected }
  if not explanations.all.any(it => evidence.is_possible(it)) { fail Refusal.too_many_digits }
  Inquiry { report, evidence, history_size: account.entries.size }
}

pub fn Inquiry.step(self) -> Step { questions.next_step(@evidence, @answers) }

pub fn Inquiry.answer(edit self, is_yes: Bool) {
  :ask(question) = @step() else fail Refusal.no_question
  @answers[question] = is_yes
}

// Adds the proposed reading to the account.
pub fn Inquiry.settle(self, edit account: Account, accepts_unusual: Bool) {
  // What's stored is what was proposed, and unusual use has to be accepted as such.
  claim if succeeds {
    @step() is :propose(chosen)
      and account.latest().figures == @evidence.figures(chosen)
      and account.latest().date == @report.date
      and (accepts_unusual or @evidence.is_usual(chosen))
  }

  claim if fails { identical(account, old account) }

  :propose(chosen) = @step() else fail Refusal.no_proposal
  if not (accepts_unusual or @evidence.is_usual(chosen)) { fail Refusal.unusual }

  // Another clerk may have confirmed a reading since this one was compared with the history.
  if account.entries.size != @history_size { fail Refusal.stale }
  account.record_reading(@report.date, @report.entered, @evidence.figures(chosen))
}
