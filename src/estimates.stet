// Arithmetic on lists of estimates. Each is a share for some days of one month.
import time { Date }
import ./meters { Usage }
import ./seasons { Share }

// Returns an estimate for each month between two dates, from the use that's expected in a year.
pub fn between(from: Date, until: Date, yearly: Usage) -> List<Share> {
  seasons.spread(seasons.part_of_year(yearly, from, until), from, until)
}

// Returns the first day that isn't estimated, given the date of the latest reading.
pub spec fn end_of(estimates: [Share], read: Date) -> Date {
  if estimates.is_empty() { read } else { estimates[estimates.size - 1].span.until }
}

pub spec fn later_of(a: Date, b: Date) -> Date {
  if a < b { b } else { a }
}

pub spec fn add_up_to(part: [Share], rest: [Share], whole: [Share]) -> Bool {
  part.sum(it => it.usage.day) + rest.sum(it => it.usage.day) == whole.sum(it => it.usage.day)
    and part.sum(it => it.usage.night) + rest.sum(it => it.usage.night)
      == whole.sum(it => it.usage.night)
}

// Returns the estimates for the days before a date, and those for the rest.
pub fn divide_at(estimates: [Share], date: Date) -> (List<Share>, List<Share>) {
  proved require if estimates.first() is some(first) {
    first.span.from <= date and seasons.runs_from(estimates, first.span.from)
  }

  proved require every estimate in estimates { estimate.span.from < estimate.span.until }

  claim every estimate in result.1 { date <= estimate.span.from < estimate.span.until }
  claim seasons.runs_from(result.1, date)
  claim end_of(result.1, date) == later_of(date, end_of(estimates, date))
  claim every estimate in estimates { estimate.span.from < date or result.1.has(estimate) }
  claim add_up_to(result.0, result.1, estimates)

  var earlier = List<Share>(), later = List<Share>()
  for at, estimate in estimates {
    invariant seasons.runs_from(later, date)
    invariant every kept in later { date <= kept.span.from < kept.span.until }
    invariant end_of(later, date) == later_of(date, end_of(estimates[..at], date))
    invariant later.is_empty() or (at > 0 and estimates[at - 1].span.until > date)
    invariant add_up_to(earlier, later, estimates[..at])

    if estimate.span.from >= date {
      later.push(estimate)
    } else if estimate.span.until <= date {
      earlier.push(estimate)
    } else {
      (before, rest) = estimate.cut_at(date)
      earlier.push(before)
      later.push(rest)
    }
  }

  (earlier, later)
}
