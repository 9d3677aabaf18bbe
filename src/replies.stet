// The words that a clerk sees. A reply is any number of lines that begin with "- ", and then one
// that begins with its status.
import ./accounts { Account, AccountId, Entry }
import ./inquiries { Inquiry }
import ./meters { Figures, Meter, Reading, Usage }
import ./protocol { Verb }
import ./refusal { Refusal }
import ./seasons { Share }
import ./statements

fn listing(details: [Text], status: Str) -> Text {
  details.map(detail => "- {detail}\n").join("") + status
}

pub fn refused(reason: Refusal) -> Text { "ERR {reason.name} {reason.message}" }

pub fn help() -> Text { listing(Verb.all.map(verb => copy verb.usage), "OK") }

fn usage_text(usage: Usage) -> Text { "day {usage.day} night {usage.night}" }

// Leading zeros are kept, so that a clerk can read out what the dials show.
fn dials_text(meter: Meter, figures: Figures) -> Text {
  "day {figures.day.zero_pad(meter.digits)} night {figures.night.zero_pad(meter.digits)}"
}

fn share_text(share: Share) -> Text { "{share.span.from.year_month()} {usage_text(share.usage)}" }

// Lists a reading's months, each with any estimate that it revised.
fn revised_months(entry: Entry) -> List<Text> {
  entry.shares.map(share => {
    estimate = entry.replaced.first_where(estimate => estimate.span.from == share.span.from)
      else return share_text(share)
    "{share_text(share)} was {usage_text(estimate.usage)}"
  })
}

pub fn estimated(id: AccountId, estimates: [Share]) -> Text {
  listing(estimates.map(estimate => share_text(estimate)), "OK estimated {id}")
}

pub fn proposal(inquiry: Inquiry) -> Text {
  report = inquiry.report
  listing(
    ["used {usage_text(inquiry.last.usage_until(report.entered))} since {inquiry.last.date}"],
    "PROPOSE {report.id} {report.date} {dials_text(inquiry.last.meter, report.entered)}",
  )
}

pub fn stored(id: AccountId, entry: Entry) -> Text {
  listing(
    revised_months(entry),
    "OK stored {id} {entry.reading.date} used {usage_text(entry.usage)}",
  )
}

pub fn history(account: Account) -> Text {
  var details = List<Text>()
  for entry in account.entries {
    details.push(entry_text(entry))
    for month in revised_months(entry) { details.push("  {month}") }
  }

  listing(details, "OK")
}

fn entry_text(entry: Entry) -> Text {
  Reading { date, meter, figures } = entry.reading
  shown = "{meter.serial} {dials_text(meter, figures)}"
  match entry.event {
    :fitted => "{date} fitted {shown}"
    :read(_) => "{date} read {shown}"
  }
}

pub fn months(account: Account) -> Text {
  latest = account.latest().date
  totals = statements.actual_months(account)
  var details = totals.map(total => {
    basis = if total.month < latest.year_month() { "actual" } else { "partial" }
    "{total.month} {usage_text(total.usage)} {basis}"
  })

  for estimate in account.estimates { details.push("{share_text(estimate)} estimated") }

  actual = meters.total(totals.map(total => total.usage))
  unread = meters.total(account.estimates.map(estimate => estimate.usage))
  listing(details, "OK actual {usage_text(actual)} estimated {usage_text(unread)}")
}
