// What a household is likely to use, going by its actual readings. Estimates are never evidence.
import time { Date }
import ./accounts { Account, Entry }
import ./meters { Kwh, Usage }
import ./seasons

const days_to_go_by = 365

// Returns the use to expect from the last of these entries until a date. It goes by just those
// entries, and by the yearly use that the household declared.
pub fn expected_usage(entries: [Entry], declared: Usage, until: Date) -> Usage {
  from = entries[entries.size - 1].reading.date
  seasons.part_of_year(yearly_usage_after(entries, declared), from, until)
}

pub fn yearly_usage(account: Account) -> Usage {
  yearly_usage_after(account.entries, account.declared_yearly)
}

// Goes by the year before the latest reading, whichever meters counted it.
pub fn yearly_usage_after(entries: [Entry], declared: Usage) -> Usage {
  require not entries.is_empty()

  latest = entries[entries.size - 1].reading.date
  year_ago = latest.plus_days(-days_to_go_by) else panic("a reading is from 1970 on")
  first = entries.find_last_where(entry => entry.reading.date <= year_ago) else 0
  began = entries[first].reading.date
  since = max(began, year_ago)
  if since == latest { return declared }

  // Only the oldest period may have begun before the year did.
  oldest = entries[first + 1]
  used = seasons.part_since(oldest.usage, began, since, oldest.reading.date)
    .plus(meters.total(entries[first + 2..].map(entry => entry.usage)))
  covered = seasons.weights_between(since, latest)
  Usage {
    day: scale_to_year(used.day, covered.day, seasons.year.day, declared.day),
    night: scale_to_year(used.night, covered.night, seasons.year.night, declared.night),
  }
}

// The declared use stands in for any part of a year that the readings don't cover, so that one
// short period can't set the pace.
fn scale_to_year(used: Kwh, covered_weight: Int, year_weight: Int, declared: Kwh) -> Kwh {
  if covered_weight >= year_weight { return used * year_weight / covered_weight }
  used + declared * (year_weight - covered_weight) / year_weight
}
