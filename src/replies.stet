// The words that a clerk sees. A reply is any number of lines that begin with "- ", and then one
// that begins with its status.
import ./accounts { Account, AccountId, Entry }
import ./inquiries { Inquiry }
import ./meters { Figures, Meter, Reading, Usage }
import ./protocol { Verb }
import ./refusal { Refusal }
import ./seasons { Share }
import ./statements

fn listing(details: [Text], status: Str) -> Text {
  details.map(detail => "- {detail}\n").join("") + status
}

pub fn refused(reason: Refusal) -> Text { "ERR {reason.name} {reason.message}" }

pub fn help() -> Text { listing(Verb.all.map(verb => copy verb.usage), "OK") }

fn usage_text(usage: Usage) -> Text { "day {usage.day} night {usage.night}" }

// Leading zeros are kept, so that a clerk can read out what the dials show.
fn dials_text(meter: Meter, figures: Figures) -> Text {
  "day {figures.day.zero_pad(meter.digits)} night {figures.night.zero_pad(meter.digits)}"
}

fn share_text(share: Share) -> Text { "{share.span.from.year_month()} {usage_text(share.usage)}" }

pub fn proposal(inquiry: Inquiry) -> Text {
  report = inquiry.report
  listing(
    ["used {usage_text(inquiry.last.usage_until(report.entered))} since {inquiry.last.date}"],
    "PROPOSE {report.id} {report.date} {dials_text(inquiry.last.meter, report.entered)}",
  )
}

pub fn stored(id: AccountId, entry: Entry) -> Text {
  listing(
    entry.shares.map(share => share_text(share)),
    "OK stored {id} {entry.reading.date} used {usage_text(entry.usage)}",
  )
}

pub fn history(account: Account) -> Text {
  var details = List<Text>()
  for entry in account.entries {
    details.push(entry_text(entry))
    for share in entry.shares { details.push("  {share_text(share)}") }
  }

  listing(details, "OK")
}

fn entry_text(entry: Entry) -> Text {
  Reading { date, meter, figures } = entry.reading
  shown = "{meter.serial} {dials_text(meter, figures)}"
  match entry.event {
    :fitted => "{date} fitted {shown}"
    :read(_) => "{date} read {shown}"
  }
}

pub fn months(account: Account) -> Text {
  latest = account.latest().date
  totals = statements.actual_months(account)
  details = totals.map(total => {
    basis = if total.month < latest.year_month() { "actual" } else { "partial" }
    "{total.month} {usage_text(total.usage)} {basis}"
  })

  sum = Usage {
    day: totals.sum(total => total.usage.day),
    night: totals.sum(total => total.usage.night),
  }

  listing(details, "OK total {usage_text(sum)}")
}
