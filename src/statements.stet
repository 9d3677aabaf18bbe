// A household's consumption by calendar month. A month may have shares of several readings.
import time { YearMonth }
import ./accounts { Account }
import ./meters { Usage }
import ./seasons { Share }

pub data MonthTotal { month: YearMonth, usage: Usage }

// Returns the months that lie between the account's actual readings, in order.
pub fn actual_months(account: Account) -> List<MonthTotal> {
  claim result.sum(total => total.usage.day) == account.entries.sum(entry => entry.usage.day)
  claim result.sum(total => total.usage.night) == account.entries.sum(entry => entry.usage.night)

  var totals = List<MonthTotal>()
  for entry in account.entries { add_shares(edit totals, entry.shares) }

  totals
}

fn add_shares(edit totals: List<MonthTotal>, shares: [Share]) {
  claim totals.sum(total => total.usage.day)
    == (old totals).sum(total => total.usage.day) + shares.sum(share => share.usage.day)
  claim totals.sum(total => total.usage.night)
    == (old totals).sum(total => total.usage.night) + shares.sum(share => share.usage.night)

  for share in shares {
    month = share.span.from.year_month()
    if totals.last() is some(last) and last.month == month {
      totals[totals.size - 1] = MonthTotal { month, usage: last.usage.plus(share.usage) }
    } else {
      totals.push(MonthTotal { month, usage: share.usage })
    }
  }
}
