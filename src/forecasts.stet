// What a household is likely to use, going by its actual readings. Estimates are never evidence.
import time
import ./accounts { Account, Entry }
import ./meters { Kwh, Usage }
import ./seasons

pub fn yearly_usage(account: Account) -> Usage {
  yearly_usage_after(account.entries, account.declared_yearly)
}

// Goes by the fewest latest readings that cover a year, whichever meters they came from.
pub fn yearly_usage_after(entries: [Entry], declared: Usage) -> Usage {
  require not entries.is_empty()

  latest = entries[entries.size - 1].reading.date
  first =
    entries.find_last_where(entry => time.days_between(entry.reading.date, latest) >= 365) else 0
  since = entries[first].reading.date
  if since == latest { return declared }

  used = meters.total(entries[first + 1..].map(entry => entry.usage))
  covered = seasons.weights_between(since, latest)
  Usage {
    day: scale_to_year(used.day, covered.day, seasons.year.day, declared.day),
    night: scale_to_year(used.night, covered.night, seasons.year.night, declared.night),
  }
}

// The declared use stands in for any part of a year that the readings don't cover, so that one
// short period can't set the pace.
fn scale_to_year(used: Kwh, covered_weight: Int, year_weight: Int, declared: Kwh) -> Kwh {
  if covered_weight >= year_weight { return used * year_weight / covered_weight }
  used + declared * (year_weight - covered_weight) / year_weight
}
