import time
import ./meters { Digits }

fn date(text: Str) -> Date { Date.parse(text) else panic("not a date") }

const meter = Meter { serial: "M1", digits: 5 }

// It's opened on 15 January, and estimated to the end of March.
fn estimated_account() -> Account {
  opening = Reading { date: date("2026-01-15"), meter, figures: Figures { day: 0, night: 0 } }
  yearly = Usage { day: 3_000, night: 1_500 }
  var account = Account.open(opening, yearly)
  _ = account.estimate_until(date("2026-04-01"), yearly)
  account
}

fn starts(shares: [Share]) -> Text {
  shares.map(share => "{share.span.from}".replace("2026-", "")).join(" ")
}

// Returns where a reading's months start, then the estimates that it revised, then those left.
fn after_reading_on(day: Str) -> Text {
  var account = estimated_account()
  figures = Figures { day: 500, night: 300 }
  account.record_reading(date(day), figures, figures, meters.no_turns)
  entry = account.entries[1]
  "{starts(entry.shares)} | {starts(entry.replaced)} | {starts(account.estimates)}"
}

test after_reading_on {
  "2026-01-15" => "01-15 |  | 01-15 02-01 03-01"
  "2026-01-31" => "01-15 | 01-15 | 01-31 02-01 03-01"
  "2026-02-01" => "01-15 | 01-15 | 02-01 03-01"
  "2026-02-02" => "01-15 02-01 | 01-15 02-01 | 02-02 03-01"
  "2026-04-01" => "01-15 02-01 03-01 | 01-15 02-01 03-01 | "
  "2026-05-02" => "01-15 02-01 03-01 04-01 05-01 | 01-15 02-01 03-01 | "
}

// ## Putting a reading right

fn day_figure(day: Int) -> Figures { Figures { day, night: 0 } }

// It's read on 1 February, 1 March and 1 April, at these day figures.
fn account_read_at(days: [Int]) -> Account {
  var account = estimated_account()
  for i, day in days {
    account.record_reading(
      date("2026-0{i + 2}-01"),
      day_figure(day),
      day_figure(day),
      meters.no_turns,
    )
  }

  account
}

test "an amendment recounts the periods on either side, and the history keeps what they were" {
  before = account_read_at([100, 900, 300])
  var account = copy before
  change = account.amend(2, day_figure(250), meters.no_turns, Turns { day: 1, night: 0 })

  expect account.entries.map(entry => entry.usage.day) == [0, 100, 150, 100_050]
  expect change.periods.map(period => (period.usage.day, period.was.day))
    == [(150, 800), (100_050, 99_400)]
  expect change.months.map(it => "{it.month}") == ["2026-02", "2026-03"]
  expect change.earlier == before.entries and account.recent_entries().is_empty()
  expect account.history_size() == before.history_size() + 1
}
