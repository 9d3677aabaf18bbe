import time { Date }
import ./meters { Figures, Meter, Reading }

fn date(text: Str) -> Date { Date.parse(text) else panic("not a date") }

fn yearly_after(readings: [(Str, Int)]) -> Kwh { forecast_after(readings).day }

// The household declared 3,000 kWh a year by day and 1,500 by night, and its night dial stays at
// half its day dial.
fn forecast_after(readings: [(Str, Int)]) -> Usage {
  opening = Reading {
    date: date("2021-01-01"),
    meter: Meter { serial: "M1", digits: 5 },
    figures: Figures { day: 0, night: 0 },
  }

  var account = Account.open(opening, Usage { day: 3_000, night: 1_500 })
  for (on, day) in readings {
    figures = Figures { day, night: day / 2 }
    account.record_reading(date(on), figures, figures, meters.no_turns)
  }

  yearly_usage(account)
}

test "the declared use counts until readings replace it" {
  expect yearly_after([]) == 3_000
  expect yearly_after([("2021-01-02", 0)]) == 2_989
  expect yearly_after([("2022-01-01", 5_000)]) == 5_000
}

test "only the latest 365 days count" {
  expect yearly_after([("2022-01-01", 9_000), ("2022-07-01", 10_000), ("2023-01-01", 11_000)])
    == 2_000

  // The first period weighs 69,113, and 32,588 of that is in 2022.
  expect yearly_after([("2022-12-01", 7_700), ("2023-01-01", 8_000)]) == 3_630 + 300
}

test "a winter's use isn't taken for the whole year's pace" {
  // January and February weigh 7,235 of the year's 36,525, so 594 kWh is on course for 3,000.
  expect yearly_after([("2021-03-01", 594)]) == 2_999
}

test "364 days are made up with one day of the period before" {
  expect yearly_after([("2022-01-02", 7_000), ("2023-01-01", 8_000)]) == 23 + 1_000
}

test "night use is scaled by the night's own seasons" {
  // By night, January and February weigh 9,160 of 36,498, so the other months add 1,123 kWh.
  expect forecast_after([("2021-03-01", 594)]).night == 297 + 1_123
}
