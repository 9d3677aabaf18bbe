// The dialogue about one reading. It lives in the clerk's connection until it's confirmed.
import time { Date }
import ./accounts { Account, AccountId, Entry }
import ./counts
import ./explanations { Evidence, Explanation }
import ./forecasts
import ./meters { Figures, Meter, Turns }
import ./questions { Answers, Question, InquiryStep }
import ./refusal { Refusal }
import ./written { WrittenFigure, WrittenFigures }

// What the clerk has been told. If there's a new meter, `written` is the old one's final figures.
pub data Report { id: AccountId, date: Date, written: WrittenFigures, new_meter: NewMeter? = none }

pub data NewMeter { meter: Meter, figures: Figures } where meter.can_show(figures)

pub type Inquiry {
  pub readonly id: AccountId,
  pub readonly date: Date,
  pub readonly new_meter: NewMeter?,
  pub readonly evidence: Evidence,
  without_latest: Evidence?,  // This is none if the latest reading can't be withdrawn.
  history_size: Size,
  pub readonly answers: Answers = Answers(),
}
  // **No second red digit.** A yes drops one digit, and what's left is no longer than the dial.
  claim max(@evidence.written.day.length, @evidence.written.night.length) - 1
    <= @evidence.last.meter.digits

  // Only a replacement may have the same date as the last reading, so no day is read twice.
  claim @evidence.last.date < @date or (@evidence.last.date == @date and @new_meter is not none)
  claim if @new_meter is some(new) { new.meter.serial != @evidence.last.meter.serial }

pub spec fn Inquiry.is_about(self, report: Report) -> Bool {
  report == Report { id: @id, date: @date, written: @evidence.written, new_meter: @new_meter }
}

pub fn Inquiry.begin(report: Report, account: Account) -> Inquiry {
  // The report is taken as it was given, and nothing has been agreed yet.
  claim if succeeds { result.is_about(report) and result.answers.is_empty() }
  claim if succeeds {
    result.evidence.last == account.latest() and result.history_size == account.history_size()
  }

  // The figures are compared with the final ones of every meter that has been taken out.
  claim if succeeds { result.evidence.removed == account.final_readings() }

  // A report is refused only for its date, for fitting the meter that's there, or for a figure that
  // the dials can't show: as it's written if it had a point, and otherwise with a digit dropped.
  spec latest = account.latest()
  claim fails
    == (report.date < latest.date
      or (report.date == latest.date and report.new_meter is none)
      or (report.new_meter is some(fitted) and fitted.meter.serial == latest.meter.serial)
      or is_too_long(report.written.day, latest.meter)
      or is_too_long(report.written.night, latest.meter))

  last = account.latest()
  if report.new_meter is some(new) {
    // A meter may be replaced on a day when it has already been read.
    if report.date < last.date { fail Refusal.too_early }
    if new.meter.serial == last.meter.serial { fail Refusal.same_serial }
  } else if report.date <= last.date {
    fail Refusal.too_early
  }

  if report.written.either(figure => figure.is_too_long_to_correct(last.meter)) {
    fail Refusal.too_many_digits
  }

  expected = forecasts.expected_usage(account.entries, account.declared_yearly, report.date)
  evidence = Evidence { last, written: report.written, expected, removed: account.final_readings() }
  Inquiry {
    id: report.id,
    date: report.date,
    new_meter: report.new_meter,
    evidence,
    without_latest: evidence_without_latest(evidence, account, report.date),
    history_size: account.history_size(),
  }
}

spec fn is_too_long(figure: WrittenFigure, meter: Meter) -> Bool {
  figure.length >= meter.digits + 2 or (figure.has_point and figure.length > meter.digits)
}

fn evidence_without_latest(evidence: Evidence, account: Account, date: Date) -> Evidence? {
  latest = account.entries.size - 1
  if not accounts.can_withdraw(account.entries, latest) { return none }

  expected = forecasts.expected_usage(account.entries[..latest], account.declared_yearly, date)
  Evidence { ..evidence, last: account.entries[latest - 1].reading, expected }
}

// Returns whether withdrawing the latest reading would leave nothing to explain.
pub fn Inquiry.suspects_latest(self) -> Bool {
  @without_latest is some(evidence) and questions.is_plainly_usual(evidence, @answers)
}

pub fn Inquiry.step(self) -> InquiryStep { questions.next_step(@evidence, @answers) }

pub fn Inquiry.turns(self, chosen: Explanation) -> Turns {
  suggested = questions.suggested_turns(@evidence, chosen, @answers)
  counts.agreed_turns(suggested, @answers.get(:day_turns), @answers.get(:night_turns))
}

pub fn Inquiry.answer(edit self, is_yes: Bool) {
  // **What the householder said** is kept under the question that was asked, and nothing else
  // changes.
  claim if (old self).step() is :ask(asked, _) {
    succeeds and @answers.get(asked) == is_yes and every other: Question {
      other == asked or @answers.get(other) == (old @answers).get(other)
    }
  } else {
    fails Refusal.no_question and identical(self, old self)
  }

  claim identical(self, Inquiry { ..old self, answers: @answers })

  :ask(question, _) = @step() else fail Refusal.no_question
  @answers[question] = is_yes
}

// Adds the proposed reading to the account, and any new meter. Returns the reading's entry.
pub fn Inquiry.settle(self, edit account: Account, accepts_unusual: Bool) -> Entry {
  // What's stored is what was proposed, and unusual use has to be accepted as such.
  claim if succeeds {
    @step() is :propose(chosen)
      and result.reading.figures == @evidence.figures(chosen)
      and result.turns() == @turns(chosen)
      and result.reading.date == @date
      and (accepts_unusual or @evidence.is_usual(chosen, @turns(chosen)))
  }

  // It has just the corrections and rollovers that this householder agreed to.
  claim if succeeds {
    questions.is_agreed(@evidence, result.reading.figures, @answers)
  }

  // **Whole kWh.** A figure that had a point is stored just as it stood before the point.
  claim if succeeds {
    Figures { day, night } = result.reading.figures
    is_swapped = @answers.get(:swapped) == true
    written = @evidence.written
    (not written.day.has_point or written.day.whole == (if is_swapped { night } else { day }))
      and (not written.night.has_point
        or written.night.whole == (if is_swapped { day } else { night }))
  }

  // **Only agreed turns.** A dial is charged for a whole turn or more only after a yes, and never
  // if it hasn't passed zero. After a yes, it has the number of turns that's nearest the mark.
  claim if succeeds and @step() is :propose(chosen) {
    nearest = @evidence.nearest_turns(chosen)
    turn = meters.full_turn(result.reading.meter.digits)
    counts_day = @answers.get(:day_turns) == true and @answers.get(:day_rollover) != false
    counts_night = @answers.get(:night_turns) == true and @answers.get(:night_rollover) != false
    result.usage.day / turn == (if counts_day { nearest.day } else { 0 })
      and result.usage.night / turn == (if counts_night { nearest.night } else { 0 })
  }

  // Nothing else is stored but the new meter, with the figures that were given for it.
  claim if succeeds {
    if @new_meter is some(new) {
      account.entries[..account.entries.size - 1] == old account.entries + [result]
        and account.latest().meter == new.meter
        and account.latest().figures == new.figures
    } else {
      account.entries == old account.entries + [result]
    }
  }

  // **Never stale.** The reading is stored straight after the one that it was compared with, on the
  // same meter, and with the use that was read back to the householder.
  claim if succeeds {
    (old account).latest() == @evidence.last
      and (old account).history_size() == @history_size
      and result.reading.meter == @evidence.last.meter
      and result.usage == @evidence.last.usage_until(result.reading.figures, result.turns())
      and result.event == :read(@evidence.written.figures())
  }

  // **It can be put right.** Neither a reading nor a replacement takes the last place in a history.
  claim if succeeds { account.has_room_for_change() }

  // A proposal isn't refused without a reason.
  claim if @step() is :propose(chosen)
      and (accepts_unusual or @evidence.is_usual(chosen, @turns(chosen)))
      and (old account).latest() == @evidence.last
      and (old account).history_size() == @history_size
      and @history_size < accounts.history_limit_for_readings {
    succeeds
  }

  claim if fails { identical(account, old account) }

  :propose(chosen) = @step() else fail Refusal.no_proposal
  if not (accepts_unusual or @evidence.is_usual(chosen, @turns(chosen))) { fail Refusal.unusual }

  // Another clerk may have added to the history since this reading was compared with it.
  if account.history_size() != @history_size or account.latest() != @evidence.last {
    fail Refusal.stale
  }

  entered = @evidence.written.figures()
  account.record_reading(@date, entered, @evidence.figures(chosen), @turns(chosen))
  entry = account.entries[account.entries.size - 1]
  if @new_meter is some(new) { account.fit_meter(new.meter, new.figures) }
  entry
}
