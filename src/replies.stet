// The words that a clerk sees. A reply is any number of lines that begin with "- ", and then one
// that begins with its status.
import time { Date }
import ./accounts { Account, AccountId, Entry }
import ./changes { Change, MonthChange, Period }
import ./explanations { Evidence, Explanation }
import ./inquiries { Inquiry }
import ./meters { Digits, Figure, Figures, Kwh, Meter, Reading, TurnCount, Usage, no_turns }
import ./protocol { Verb }
import ./questions { Question }
import ./recounts { Recount, RecountQuestion }
import ./refusal { Refusal }
import ./pending_changes { PendingChange }
import ./seasons { Share }
import ./statements

fn listing(details: [Text], status: Str) -> Text {
  details.map(detail => "- {detail}\n").join("") + status
}

pub fn refused(reason: Refusal) -> Text { "ERR {reason.name} {reason.message}" }

pub fn help() -> Text { listing(Verb.all.map(verb => copy verb.usage), "OK") }

// ## Months and history

fn usage_text(usage: Usage) -> Text { "day {usage.day} night {usage.night}" }

// Leading zeros are kept, so that a clerk can read out what the dials show.
fn dials_text(meter: Meter, figures: Figures) -> Text {
  "day {figures.day.zero_pad(meter.digits)} night {figures.night.zero_pad(meter.digits)}"
}

fn share_text(share: Share) -> Text { "{share.span.from.year_month()} {usage_text(share.usage)}" }

// Lists a reading's months, each with any estimate that it revised.
fn revised_month_lines(entry: Entry) -> List<Text> {
  estimates = statements.estimated_months(entry.replaced)
  entry.shares.map(share => {
    estimate = estimates.first_where(estimate => estimate.month == share.span.from.year_month())
      else return share_text(share)
    "{share_text(share)} was {usage_text(estimate.usage)}"
  })
}

pub fn estimated(id: AccountId, estimates: [Share]) -> Text {
  listing(estimates.map(estimate => share_text(estimate)), "OK estimated {id}")
}

pub fn stored(id: AccountId, entry: Entry) -> Text {
  listing(
    revised_month_lines(entry),
    "OK stored {id} {entry.reading.date} used {usage_text(entry.usage)}",
  )
}

pub fn changed(id: AccountId, change: Change) -> Text {
  done = match change.remedy {
    :amend(_) => "amended"
    :withdraw => "withdrawn"
  }

  listing(changed_month_lines(change), "OK {done} {id} {change.reading.date}")
}

pub fn history(account: Account, changes: [Change]) -> Text {
  var details = List<Text>()
  for change in changes {
    add_entries(edit details, change.earlier)
    details.push(change_text(change))
    for period in change.periods { details.push("  {period_text(period)}") }
    for month in changed_month_lines(change) { details.push("  {month}") }
  }

  add_entries(edit details, account.recent_entries())
  listing(details, "OK")
}

fn add_entries(edit details: List<Text>, entries: [Entry]) {
  for entry in entries {
    details.push(entry_text(entry))
    for month in revised_month_lines(entry) { details.push("  {month}") }
  }
}

fn entry_text(entry: Entry) -> Text {
  Reading { date, meter, figures } = entry.reading
  shown = "{meter.serial} {dials_text(meter, figures)}"
  text: Text = match entry.event {
    :fitted => "{date} fitted {shown}"
    :read(entered) if entered == figures => "{date} read {shown}"
    :read(entered) => "{date} read {shown} entered as {entered.day} {entered.night}"
  }

  turns = entry.turns()
  if turns == no_turns { text } else { "{text} turns day {turns.day} night {turns.night}" }
}

fn change_text(change: Change) -> Text {
  Reading { date, meter, figures } = change.reading
  was = dials_text(meter, figures)
  match change.remedy {
    :amend(amended) => "{date} amended {meter.serial} {dials_text(meter, amended)} was {was}"
    :withdraw => "{date} withdrawn {meter.serial} {was}"
  }
}

fn period_text(period: Period) -> Text {
  "{period.from} to {period.until} use {usage_text(period.usage)} was {usage_text(period.was)}"
}

fn changed_month_lines(change: Change) -> List<Text> {
  change.months.map(it => "{it.month} {usage_text(it.usage)} was {usage_text(it.was)}")
}

pub fn months(account: Account) -> Text {
  latest = account.latest().date
  totals = statements.actual_months(account)
  var details = totals.map(total => {
    basis = if total.month < latest.year_month() { "actual" } else { "partial" }
    "{total.month} {usage_text(total.usage)} {basis}"
  })

  for estimate in statements.estimated_months(account.estimates) {
    details.push("{estimate.month} {usage_text(estimate.usage)} estimated")
  }

  actual = meters.total(totals.map(total => total.usage))
  unread = meters.total(account.estimates.map(estimate => estimate.usage))
  listing(details, "OK actual {usage_text(actual)} estimated {usage_text(unread)}")
}

// ## The dialogue

const unexplained = "UNRESOLVED unexplained Nothing fits those answers. Have the meter read again."

// Says what the figures are being compared with, and then takes the first step.
pub fn first_inquiry_reply(inquiry: Inquiry) -> Text {
  Evidence { last, expected, .. } = inquiry.evidence
  listing(
    [
      "last {last.date} {last.meter.serial} {dials_text(last.meter, last.figures)}",
      "expected use {usage_text(expected)}",
    ],
    inquiry_reply(inquiry),
  )
}

pub fn inquiry_reply(inquiry: Inquiry) -> Text {
  // The question that's named is the one that the next answer is kept under.
  claim if inquiry.step() is :ask(question, _) { result.starts_with("ASK {question.name} ") }

  // **What the clerk confirms.** A proposal ends with the date and the figures that would be
  // stored.
  claim if inquiry.step() is :propose(chosen) {
    result.ends_with(
      read_back(
        inquiry.id,
        inquiry.date,
        inquiry.evidence.last.meter.digits,
        inquiry.evidence.figures(chosen),
      )
    )
  }

  match inquiry.step() {
    :ask(question, likeliest) => "ASK {question.name} {question_text(inquiry, question, likeliest)}"
    :propose(chosen) => inquiry_proposal(inquiry, chosen)
    :other_meter => "UNRESOLVED other_meter Check the account, or record the replacement first."
    :unexplained if inquiry.suspects_latest() =>
      listing(["suspect {inquiry.evidence.last.date}"], unexplained)
    :unexplained => unexplained
  }
}

spec fn read_back(id: AccountId, date: Date, digits: Digits, figures: Figures) -> [u8] {
  " {id} {date} day {figures.day.zero_pad(digits)} night {figures.night.zero_pad(digits)}".bytes
}

fn question_text(inquiry: Inquiry, question: Question, likeliest: Explanation) -> Text {
  last = inquiry.evidence.last
  entered = inquiry.evidence.written.figures()
  figures = inquiry.evidence.figures(likeliest)
  count = last.usage_until(figures, no_turns)
  with_turns = last.usage_until(figures, inquiry.evidence.nearest_turns(likeliest))
  match question {
    :same_meter => serial_question(inquiry.evidence)
    :swapped => "Is {entered.day} on the dial that's marked Night or Low?"
    :day_tenths => tenths_question(entered.day)
    :night_tenths => tenths_question(entered.night)
    :day_rollover => rollover_question("day", last.meter, last.figures.day)
    :night_rollover => rollover_question("night", last.meter, last.figures.night)
    :day_turns => turns_question("day", with_turns.day, count.day)
    :night_turns => turns_question("night", with_turns.night, count.night)
  }
}

// Names the latest replacement if the new meter hasn't been read yet, or if the figures may be from
// an old one's label, which could be stuck on the new one.
fn serial_question(evidence: Evidence) -> Text {
  serial = evidence.last.meter.serial
  if evidence.removed.last() is some(final)
      and (final.date == evidence.last.date or evidence.may_be_from_label()) {
    return "{serial} replaced {final.meter.serial} on {final.date}. Are these figures from {serial}'s own dials?"
  }

  "Are these figures from the meter with the serial {serial}?"
}

fn tenths_question(figure: Figure) -> Text {
  "Is the last digit of {figure} red, or after a decimal point?"
}

fn rollover_question(dial: Str, meter: Meter, last: Figure) -> Text {
  highest = meters.full_turn(meter.digits) - 1
  "The {dial} dial was at {last.zero_pad(meter.digits)}. Has it passed {highest} and begun again from zero?"
}

fn turns_question(dial: Str, with_turns: Kwh, without: Kwh) -> Text {
  "Has the {dial} dial gone all the way round, so that it counted {with_turns} kWh and not {without} kWh?"
}

fn inquiry_proposal(inquiry: Inquiry, chosen: Explanation) -> Text {
  evidence = inquiry.evidence
  figures = evidence.figures(chosen)
  var details = Question.all
    .filter(question => questions.answer_if(evidence, chosen, question))
    .filter_map(question => finding(evidence.written.figures(), question))
  turns = inquiry.turns(chosen)
  if turns.day > 0 { details.push(turns_finding("day", turns.day)) }
  if turns.night > 0 { details.push(turns_finding("night", turns.night)) }
  details.push("use {usage_text(evidence.last.usage_until(figures, turns))}")
  if inquiry.new_meter is some(new) {
    details.push("then {new.meter.serial} is fitted at {dials_text(new.meter, new.figures)}")
  }

  verdict = if evidence.is_usual(chosen, turns) { "usual" } else { "unusual" }
  shown = dials_text(evidence.last.meter, figures)
  listing(details, "PROPOSE {verdict} {inquiry.id} {inquiry.date} {shown}")
}

// Returns what a proposal has to point out, if its explanation answers this question with yes.
fn finding(entered: Figures, question: Question) -> Text? {
  match question {
    :same_meter | :day_turns | :night_turns => none
    :swapped => "correction: day and night are exchanged"
    :day_tenths => "correction: the last digit of {entered.day} is dropped"
    :night_tenths => "correction: the last digit of {entered.night} is dropped"
    :day_rollover => "the day dial passed zero"
    :night_rollover => "the night dial passed zero"
  }
}

fn turns_finding(dial: Str, turns: TurnCount) -> Text {
  "the {dial} use includes {turns.with_noun("whole turn", "whole turns")} of the dial"
}

// ## Putting a reading right

pub fn change_reply(pending: PendingChange) -> Text {
  claim if pending.step() is :ask(question, _) { result.starts_with("ASK {question.name} ") }

  // **What the clerk confirms.** A proposal ends with the reading's date and what becomes of it.
  spec reading = pending.reading()
  claim if pending.step() is :propose {
    match pending.remedy {
      :amend(figures) =>
        result.ends_with(read_back(pending.id, reading.date, reading.meter.digits, figures))
      :withdraw => result.ends_with(" {pending.id} {reading.date} withdrawn")
    }
  }

  match pending.step() {
    :ask(question, side) => {
      recount = pending.recount(side) else panic("a question is about a period")
      "ASK {question.name} {recount_question(recount, question)}"
    }
    :propose => change_proposal(pending)
    :unexplained => unexplained
  }
}

fn recount_question(recount: Recount, question: RecountQuestion) -> Text {
  Recount { last, date, figures, .. } = recount
  count = last.usage_until(figures, no_turns)
  with_turns = last.usage_until(figures, recount.stored_or_nearest_turns())
  words = match question {
    :day_rollover => past_rollover_question("day", last.meter, last.figures.day, figures.day)
    :night_rollover =>
      past_rollover_question("night", last.meter, last.figures.night, figures.night)
    :day_turns => past_turns_question("day", with_turns.day, count.day)
    :night_turns => past_turns_question("night", with_turns.night, count.night)
  }

  "From {last.date} to {date} {words}"
}

fn past_rollover_question(dial: Str, meter: Meter, from: Figure, to: Figure) -> Text {
  highest = meters.full_turn(meter.digits) - 1
  "the {dial} dial went from {from.zero_pad(meter.digits)} to {to.zero_pad(meter.digits)}. Did it pass {highest} and begin again from zero?"
}

fn past_turns_question(dial: Str, with_turns: Kwh, without: Kwh) -> Text {
  "did the {dial} dial go all the way round, so that it counted {with_turns} kWh and not {without} kWh?"
}

fn change_proposal(pending: PendingChange) -> Text {
  reading = pending.reading()
  verdict = if pending.is_usual() { "usual" } else { "unusual" }
  outcome: Text = match pending.remedy {
    :amend(figures) => dials_text(reading.meter, figures)
    :withdraw => "withdrawn"
  }

  listing(
    pending.recounts().map(recount => period_text(recount.period())),
    "PROPOSE {verdict} {pending.id} {reading.date} {outcome}",
  )
}
