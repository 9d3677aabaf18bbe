import ./samples { date, days_after }

fn spread_as_text(day: Kwh, night: Kwh, from: Str, until: Str) -> List<Text> {
  spread(Usage { day, night }, date(from), date(until))
    .map(share => "{share.span.from} {share.usage.day} {share.usage.night}")
}

test "winter months get more than spring's, and a part of a month gets its days' worth" {
  // By day these weigh 10 × 125, 28 × 120, 31 × 108 and 5 × 95, which add up to 8,433.
  expect spread_as_text(8_433, 10_150, "2026-01-22", "2026-04-06") == [
    "2026-01-22 1250 1600",
    "2026-02-01 3360 4200",
    "2026-03-01 3348 3875",
    "2026-04-01 475 475",
  ]
}

test "a reading on the first of a month gives that month nothing" {
  expect spread_as_text(7, 0, "2024-02-01", "2024-03-01") == ["2024-02-01 7 0"]
}

test "what's used between two readings on one date goes to that date" {
  expect spread_as_text(3, 1, "2026-03-01", "2026-03-01") == ["2026-03-01 3 1"]
}

test "less than 1 kWh a month isn't rounded away" {
  expect spread_as_text(1, 0, "2026-11-01", "2027-02-01")
    == ["2026-11-01 0 0", "2026-12-01 0 0", "2027-01-01 1 0"]
}

test "the calendar's last month has no next one" {
  expect spread_as_text(0, 0, "9999-11-30", "9999-12-31") == ["9999-11-30 0 0", "9999-12-01 0 0"]
}

type Days = Int where 1 <= it <= 800

test "each span is all of one month's days between the dates" (offset: Days, length: Days) {
  from = days_after(date("2023-01-01"), offset)
  until = days_after(from, length)
  days = from.through(until)
  var expected = List<Span>()
  for month in days[..length].chunks_by(day => day.month) {
    expected.push(Span { from: month[0], until: days_after(month[0], month.size) })
  }

  expect spans(from, until) == expected
}

test "every month of a year has its own weight, and February's is a day more in a leap year" {
  expect (year.day, year.night) == (36_525, 36_498)
  expect spread(Usage { day: 36_645, night: 36_648 }, date("2024-01-01"), date("2025-01-01"))
      .map(share => "{share.usage.day}/{share.usage.night}")
      .join(" ")
    == "3875/4960 3480/4350 3348/3875 2850/2850 2666/2170 2400/1650 2449/1550 2480/1550 2610/1950 3100/2945 3450/3900 3937/4898"
}
