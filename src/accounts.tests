import ./samples { account_read_at, add_reading, date }

fn starts(shares: [Share]) -> Text {
  shares.map(share => "{share.span.from}".replace("2026-", "")).join(" ")
}

// Returns where a reading's months start, then the estimates that it revised, then those left.
fn after_reading_on(day: Str) -> Text {
  var account = account_read_at([])
  add_reading(edit account, date(day), Figures { day: 500, night: 300 })
  entry = account.entries[1]
  "{starts(entry.shares)} | {starts(entry.replaced)} | {starts(account.estimates)}"
}

test after_reading_on {
  "2026-01-15" => "01-15 |  | 01-15 02-01 03-01"
  "2026-01-31" => "01-15 | 01-15 | 01-31 02-01 03-01"
  "2026-02-01" => "01-15 | 01-15 | 02-01 03-01"
  "2026-02-02" => "01-15 02-01 | 01-15 02-01 | 02-02 03-01"
  "2026-04-01" => "01-15 02-01 03-01 | 01-15 02-01 03-01 | "
  "2026-05-02" => "01-15 02-01 03-01 04-01 05-01 | 01-15 02-01 03-01 | "
}

// ## Putting a reading right

test "an amendment recounts the periods on either side, and the history keeps what they were" {
  before = account_read_at([100, 900, 300])
  var account = copy before
  change =
    account.amend(2, Figures { day: 250, night: 0 }, meters.no_turns, Turns { day: 1, night: 0 })

  expect account.entries.map(entry => entry.usage.day) == [0, 100, 150, 100_050]
  expect change.periods.map(period => (period.usage.day, period.was.day))
    == [(150, 800), (100_050, 99_400)]
  expect change.months.map(it => "{it.month}") == ["2026-02", "2026-03"]
  expect change.earlier == before.entries and account.recent_entries().is_empty()
  expect account.history_size() == before.history_size() + 1
}
