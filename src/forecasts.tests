import time { Date }
import ./meters { Figures }
import ./samples { account_opened, add_reading, date, days_after }

fn yearly_after(readings: [(Str, Int)]) -> Kwh { forecast_after(readings).day }

// The household's night dial stays at half its day dial.
fn forecast_after(readings: [(Str, Int)]) -> Usage {
  var account = account_opened(date("2021-01-01"))
  for (on, day) in readings {
    add_reading(edit account, date(on), Figures { day, night: day / 2 })
  }

  yearly_usage(account)
}

test "the declared use counts until readings replace it" {
  expect yearly_after([]) == 3_000
  expect yearly_after([("2021-01-02", 0)]) == 2_989
  expect yearly_after([("2022-01-01", 5_000)]) == 5_000
}

test "only the latest 365 days count" {
  expect yearly_after([("2022-01-01", 9_000), ("2022-07-01", 10_000), ("2023-01-01", 11_000)])
    == 2_000

  // The first period weighs 69,113, and 32,588 of that is in 2022.
  expect yearly_after([("2022-12-01", 7_700), ("2023-01-01", 8_000)]) == 3_630 + 300
}

test "a winter's use isn't taken for the whole year's pace" {
  // January and February weigh 7,235 of the year's 36,525, so 594 kWh is on course for 3,000.
  expect yearly_after([("2021-03-01", 594)]) == 2_999
}

test "364 days are made up with one day of the period before" {
  expect yearly_after([("2022-01-02", 7_000), ("2023-01-01", 8_000)]) == 23 + 1_000
}

test "night use is scaled by the night's own seasons" {
  // By night, January and February weigh 9,160 of 36,498, so the other months add 1,123 kWh.
  expect forecast_after([("2021-03-01", 594)]).night == 297 + 1_123
}

// ## Against a model that goes day by day

// A period of no days ends in a replacement, as any other may.
type Days = Int where 0 <= it <= 1_500
type Amount = Int where 0 <= it <= 99_999
data Stretch { days: Days, day: Amount, night: Amount, replaces: Bool }
type Stretches = List<Stretch> where it.size <= 6

fn nth_day(number: Int) -> Date { days_after(date("2019-01-01"), number) }

// Returns the day's and the night's weight for the days with these numbers.
fn weigh(from: Int, until: Int) -> [Int; 2] {
  var weights = [0, 0]
  for number in from..until {
    one = seasons.Span { from: nth_day(number), until: nth_day(number + 1) }.weights()
    weights = [weights[0] + one.day, weights[1] + one.night]
  }

  weights
}

fn modeled_yearly(stretches: [Stretch], dial: Int, declared: Int) -> Int {
  end = stretches.sum(stretch => stretch.days)
  if end == 0 { return declared }

  start = end - 365
  var used = 0, from = 0
  for stretch in stretches {
    (amount, until) = ([stretch.day, stretch.night][dial], from + stretch.days)
    if until > start {
      used += if from >= start {
        amount
      } else {
        amount * weigh(start, until)[dial] / weigh(from, until)[dial]
      }
    }

    from = until
  }

  (covered, year) = (weigh(max(start, 0), end)[dial], weigh(0, 365)[dial])
  if covered >= year { used * year / covered } else { used + declared * (year - covered) / year }
}

test "a period counts only for its part of the latest 365 days, on any meter" (
  stretches: Stretches,
) {
  var account = account_opened(nth_day(0), digits: 8), days = 0
  opening = account.latest()
  for at, stretch in stretches {
    days += stretch.days
    last = account.latest().figures
    figures = Figures { day: last.day + stretch.day, night: last.night + stretch.night }
    add_reading(edit account, nth_day(days), figures)
    if stretch.replaces or stretch.days == 0 { account.fit_meter(opening.meter, opening.figures) }

    yearly = yearly_usage(account)
    expect yearly.day == modeled_yearly(stretches[..at + 1], 0, 3_000)
    expect yearly.night == modeled_yearly(stretches[..at + 1], 1, 1_500)
  }
}
