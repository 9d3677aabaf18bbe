import time
import ./meters { Digits }

fn date(text: Str) -> Date { Date.parse(text) else panic("not a date") }

const meter = Meter { serial: "M1", digits: 5 }

// It's opened on 15 January, and estimated to the end of March.
fn estimated_account() -> Account {
  opening = Reading { date: date("2026-01-15"), meter, figures: Figures { day: 0, night: 0 } }
  yearly = Usage { day: 3_000, night: 1_500 }
  var account = Account.open(opening, yearly)
  _ = account.estimate_until(date("2026-04-01"), yearly)
  account
}

fn starts(shares: [Share]) -> Text {
  shares.map(share => "{share.span.from}".replace("2026-", "")).join(" ")
}

// Returns where a reading's months start, then the estimates that it revised, then those left.
fn after_reading_on(day: Str) -> Text {
  var account = estimated_account()
  figures = Figures { day: 500, night: 300 }
  account.record_reading(date(day), figures, figures, meters.no_turns)
  entry = account.entries[1]
  "{starts(entry.shares)} | {starts(entry.replaced)} | {starts(account.estimates)}"
}

test after_reading_on {
  "2026-01-15" => "01-15 |  | 01-15 02-01 03-01"
  "2026-01-31" => "01-15 | 01-15 | 01-31 02-01 03-01"
  "2026-02-01" => "01-15 | 01-15 | 02-01 03-01"
  "2026-02-02" => "01-15 02-01 | 01-15 02-01 | 02-02 03-01"
  "2026-04-01" => "01-15 02-01 03-01 | 01-15 02-01 03-01 | "
  "2026-05-02" => "01-15 02-01 03-01 04-01 05-01 | 01-15 02-01 03-01 | "
}
