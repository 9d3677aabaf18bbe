// How a household's use is spread over the year, and so over the months between two dates.
import time { Date }
import ./meters { Kwh, Usage }

// Some days of one month, from the start of `from` to the start of `until`.
pub data Span { from: Date, until: Date } where from <= until

// The part of some usage that falls in one span.
pub data Share { span: Span, usage: Usage }

spec fn month_number(date: Date) -> Int { date.year * 12 + date.month }

spec fn is_in_one_month(span: Span) -> Bool {
  month_number(span.until) == month_number(span.from)
    or (month_number(span.until) == month_number(span.from) + 1 and span.until.day == 1)
}

// Returns whether the shares run on from a date with no gap or overlap, each within one month.
pub spec fn runs_from(shares: [Share], from: Date) -> Bool {
  (shares.is_empty() or shares[0].span.from == from)
    and every i in 1..shares.size { shares[i].span.from == shares[i - 1].span.until }
    and every share in shares { is_in_one_month(share.span) }
}

// Returns whether the shares cover just the days between two dates, with one share for each month.
pub spec fn are_months_between(shares: [Share], from: Date, until: Date) -> Bool {
  runs_from(shares, from)
    and shares.size >= 1
    and shares[shares.size - 1].span.until == until
    and every i in 1..shares.size {
      month_number(shares[i].span.from) == month_number(shares[i - 1].span.from) + 1
    }
    and every share in shares { share.span.from < share.span.until or from == until }
}

// How much is likely to be used in some days, compared with others.
type Weight = Int where 1 <= it
pub data Weights { day: Weight, night: Weight }

// An average day weighs about 100. Night use swings further, since much of it is heating.
table one_day_in(month: time.Month) -> Weights {
  1    => Weights { day: 125, night: 160 }
  2    => Weights { day: 120, night: 150 }
  3    => Weights { day: 108, night: 125 }
  4    => Weights { day: 95, night: 95 }
  5    => Weights { day: 86, night: 70 }
  6    => Weights { day: 80, night: 55 }
  7    => Weights { day: 79, night: 50 }
  8    => Weights { day: 80, night: 50 }
  9    => Weights { day: 87, night: 65 }
  10   => Weights { day: 100, night: 95 }
  11   => Weights { day: 115, night: 130 }
  else => Weights { day: 127, night: 158 }
}

// Two readings on the same date have an empty span between them, which weighs as one day.
pub fn Span.weights(self) -> Weights {
  days = max(time.days_between(@from, @until), 1)
  daily = one_day_in(@from.month)
  Weights { day: days * daily.day, night: days * daily.night }
}

pub fn weights_between(from: Date, until: Date) -> Weights {
  require from <= until

  months = spans(from, until).map(span => span.weights())
  Weights { day: months.sum(month => month.day), night: months.sum(month => month.night) }
}

// Any year that isn't a leap year would do.
pub const year: Weights =
  weights_between(Date { year: 2001, month: 1, day: 1 }, Date { year: 2002, month: 1, day: 1 })

// Returns how much of a year's usage is likely to fall between two dates.
pub fn part_of_year(yearly: Usage, from: Date, until: Date) -> Usage {
  require from <= until

  weights = weights_between(from, until)
  Usage {
    day: yearly.day * weights.day / year.day,
    night: yearly.night * weights.night / year.night,
  }
}

// Returns how much of what was used between two dates falls on the days from `since`, rounded down.
pub fn part_since(usage: Usage, from: Date, since: Date, until: Date) -> Usage {
  require from <= since <= until

  (part, whole) = (weights_between(since, until), weights_between(from, until))
  Usage { day: usage.day * part.day / whole.day, night: usage.night * part.night / whole.night }
}

// Divides a share into the days before a date, and the rest.
pub fn Share.cut_at(self, date: Date) -> (Share, Share) {
  require @span.from < date < @span.until

  claim result.0.usage.plus(result.1.usage) == @usage
  claim result.0.span == Span { from: @span.from, until: date }
  claim result.1.span == Span { from: date, until: @span.until }

  before = Span { from: @span.from, until: date }
  rest = Span { from: date, until: @span.until }
  day = split(@usage.day, [before.weights().day, rest.weights().day])
  night = split(@usage.night, [before.weights().night, rest.weights().night])
  (
    Share { span: before, usage: Usage { day: day[0], night: night[0] } },
    Share { span: rest, usage: Usage { day: day[1], night: night[1] } },
  )
}

// Cuts the time between two dates wherever a month begins.
pub fn spans(from: Date, until: Date) -> List<Span> {
  require from <= until

  // The spans run from one date to the other, with no gap and no overlap.
  claim result.size >= 1 and result[0].from == from and result[result.size - 1].until == until
  claim every i in 1..result.size { result[i].from == result[i - 1].until }
  claim every span in result { from <= span.from and span.until <= until }

  // Each month has one span, which isn't empty unless the dates are the same.
  claim every span in result {
    is_in_one_month(span) and (span.from < span.until or from == until)
  }

  claim every i in 1..result.size {
    month_number(result[i].from) == month_number(result[i - 1].from) + 1
  }

  var found = List<Span>(), start = from
  while start.with_day(1).plus_months(1) is some(next_month) and next_month < until {
    invariant if found.is_empty() {
      start == from
    } else {
      found[0].from == from and found[found.size - 1].until == start
    }

    found.push(Span { from: start, until: next_month })
    start = next_month
  }

  found.push(Span { from: start, until })
  found
}

// Shares out what was used between two dates among their months, by the season.
pub fn spread(usage: Usage, from: Date, until: Date) -> List<Share> {
  require from <= until

  claim result.sum(share => share.usage.day) == usage.day
  claim result.sum(share => share.usage.night) == usage.night
  claim every share in result {
    0 <= share.usage.day <= usage.day and 0 <= share.usage.night <= usage.night
  }

  claim result.map(share => share.span) == spans(from, until)
  claim are_months_between(result, from, until)

  // Each month is less than 1 kWh away from its exact share, by that register's weights.
  spec whole_day = spans(from, until).sum(span => span.weights().day)
  spec whole_night = spans(from, until).sum(span => span.weights().night)
  claim every share in result {
    (share.usage.day * whole_day - usage.day * share.span.weights().day).abs() < whole_day
  }

  claim every share in result {
    (share.usage.night * whole_night - usage.night * share.span.weights().night).abs() < whole_night
  }

  months = spans(from, until)
  day = split(usage.day, months.map(span => span.weights().day))
  night = split(usage.night, months.map(span => span.weights().night))
  prove months.map(span => span.weights().day).sum() == whole_day
  prove months.map(span => span.weights().night).sum() == whole_night
  prove every i in 0..months.size {
    (day[i] * whole_day - usage.day * months[i].weights().day).abs() < whole_day
  }

  prove every i in 0..months.size {
    (night[i] * whole_night - usage.night * months[i].weights().night).abs() < whole_night
  }

  List.filled_by(months.size, i => Share {
    span: months[i],
    usage: Usage { day: day[i], night: night[i] },
  })
}

// Splits a total into whole parts in proportion to the weights. What one part loses by rounding
// is carried to the next.
fn split(total: Kwh, weights: [Weight]) -> List<Kwh> {
  require not weights.is_empty()

  claim result.size == weights.size and result.sum() == total

  // Each part is less than 1 kWh away from its exact share.
  claim every i, part in result {
    (part * weights.sum() - total * weights[i]).abs() < weights.sum()
  }

  whole = weights.sum()
  var parts = List<Kwh>(), carried = 0
  for at, weight in weights {
    invariant parts.size == at and 0 <= carried < whole
    invariant parts.sum() * whole + carried == total * weights[..at].sum()

    owed = carried + total * weight
    parts.push(owed / whole)
    carried = owed % whole
  }

  parts
}
