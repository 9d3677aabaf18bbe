// A household's consumption by calendar month. A month may have shares of several readings.
import time { YearMonth }
import ./accounts { Account }
import ./changes { MonthChange }
import ./meters { Usage }
import ./seasons { Share }

pub data MonthTotal { month: YearMonth, usage: Usage }

// Returns the months that lie between the account's actual readings, in order.
pub fn actual_months(account: Account) -> List<MonthTotal> {
  claim result.sum(total => total.usage.day) == account.entries.sum(entry => entry.usage.day)
  claim result.sum(total => total.usage.night) == account.entries.sum(entry => entry.usage.night)

  // Each month is listed once, with its own shares and no other month's.
  claim are_in_order(result)
  claim every month: YearMonth {
    listed_day(result, month) == account.entries.sum(entry => shared_day(entry.shares, month))
  }

  claim every month: YearMonth {
    listed_night(result, month) == account.entries.sum(entry => shared_night(entry.shares, month))
  }

  var totals = List<MonthTotal>()
  for at, entry in account.entries {
    invariant are_in_order(totals)
    invariant totals.is_empty()
      or (at > 0
        and totals[totals.size - 1].month <= account.entries[at - 1].reading.date.year_month())

    add_shares(edit totals, entry.shares)
  }

  totals
}

// Returns each month's sum of some estimates, since a month may be estimated in several parts.
pub fn estimated_months(estimates: [Share]) -> List<MonthTotal> {
  estimates.chunks_by(estimate => estimate.span.from.year_month()).map(parts => MonthTotal {
    month: parts[0].span.from.year_month(),
    usage: meters.total(parts.map(part => part.usage)),
  })
}

// Returns the months whose totals a change alters. It may leave a month with no days, but it never
// adds one.
pub fn changed_months(before: Account, after: Account) -> List<MonthChange> {
  totals = billed_months(after)
  billed_months(before).filter_map(was => {
    usage = totals.first_where(total => total.month == was.month)?.usage
      else Usage { day: 0, night: 0 }
    if usage == was.usage { none } else { MonthChange { month: was.month, usage, was: was.usage } }
  })
}

// Returns each month's use, actual and estimated together.
fn billed_months(account: Account) -> List<MonthTotal> {
  var totals = actual_months(account)
  add_shares(edit totals, account.estimates)
  totals
}

fn add_shares(edit totals: List<MonthTotal>, shares: [Share]) {
  proved require are_in_order(totals)
  proved require totals.is_empty()
    or shares.is_empty()
    or totals[totals.size - 1].month <= shares[0].span.from.year_month()
  proved require every i in 1..shares.size { shares[i - 1].span.from <= shares[i].span.from }

  claim totals.sum(total => total.usage.day)
    == (old totals).sum(total => total.usage.day) + shares.sum(share => share.usage.day)
  claim totals.sum(total => total.usage.night)
    == (old totals).sum(total => total.usage.night) + shares.sum(share => share.usage.night)
  claim every month: YearMonth {
    listed_day(totals, month) == listed_day(old totals, month) + shared_day(shares, month)
  }

  claim every month: YearMonth {
    listed_night(totals, month) == listed_night(old totals, month) + shared_night(shares, month)
  }

  claim are_in_order(totals)
  claim if shares.last() is some(last) {
    totals.last()?.month == last.span.from.year_month()
  } else {
    totals == old totals
  }

  for at, share in shares {
    invariant are_in_order(totals)
    invariant if at == 0 {
      totals == old totals
    } else {
      totals.last()?.month == shares[at - 1].span.from.year_month()
    }

    month = share.span.from.year_month()
    if totals.last() is some(last) and last.month == month {
      totals[totals.size - 1] = MonthTotal { month, usage: last.usage.plus(share.usage) }
    } else {
      totals.push(MonthTotal { month, usage: share.usage })
    }
  }
}

spec fn are_in_order(totals: [MonthTotal]) -> Bool {
  every i in 1..totals.size { totals[i - 1].month < totals[i].month }
}

spec fn listed_day(totals: [MonthTotal], month: YearMonth) -> Int {
  totals.sum(total => if total.month == month { total.usage.day } else { 0 })
}

spec fn listed_night(totals: [MonthTotal], month: YearMonth) -> Int {
  totals.sum(total => if total.month == month { total.usage.night } else { 0 })
}

spec fn shared_day(shares: [Share], month: YearMonth) -> Int {
  shares.sum(share => if share.span.from.year_month() == month { share.usage.day } else { 0 })
}

spec fn shared_night(shares: [Share], month: YearMonth) -> Int {
  shares.sum(share => if share.span.from.year_month() == month { share.usage.night } else { 0 })
}
