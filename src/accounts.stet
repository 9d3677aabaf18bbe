// One household's history. Other modules can't write its fields, so the claims here hold for every
// account, whichever command changed it.
import time { Date }
import server/store
import ./changes { Change, Period, Remedy }
import ./estimates
import ./forecasts
import ./meters { Figures, Meter, Reading, Turns, Usage }
import ./refusal { Refusal }
import ./seasons { Share }
import ./statements

// A history takes no more readings or replacements once it's this long. That's a reading each week
// for 38 years.
pub const history_limit_for_readings = 2_000

// It takes changes for longer, so that its last readings can be put right.
const history_limit_for_changes = 2_100

pub type AccountId = Text where meters.is_label(it)

pub type Event =
  | fitted                  // The meter begins to count for this account.
  | read(entered: Figures)  // These are the figures as they were given, before any correction.

// An actual reading, and what was used since the one before it.
pub type Entry {
  pub readonly event: Event,
  pub readonly reading: Reading,
  pub readonly usage: Usage = Usage { day: 0, night: 0 },
  pub readonly shares: List<Share> = [],
  pub readonly replaced: List<Share> = [],  // The estimates that these shares revised.
}
  // **Months add up** to exactly what was used.
  claim @shares.sum(share => share.usage.day) == @usage.day
  claim @shares.sum(share => share.usage.night) == @usage.night

pub type Account {
  pub readonly declared_yearly: Usage,  // What the household was expected to use when it joined.
  pub readonly entries: List<Entry>,    // The readings that count, as they've been put right.
  pub readonly estimates: List<Share> = [],

  // The history up to the latest change is kept with the changes. This is its size, which counts
  // every reading and fitting that was stored, even if it was withdrawn, and every change.
  pub readonly history_size_at_change: Size = 0,

  // How many entries that change left, so those from here on have been stored since. It's less than
  // the size above, since changes and withdrawn readings aren't entries.
  pub readonly first_recent_entry: Size = 0,
}
  claim @entries.size >= 1
  claim @first_recent_entry <= @entries.size

  // What the first meter already showed isn't counted.
  claim @entries[0].event is :fitted and is_unused(@entries[0])
  claim every i in 1..@entries.size { follows(@entries[i - 1], @entries[i]) }

  // No day is both read and estimated.
  claim every estimate in @estimates {
    estimate.span.from >= @entries[@entries.size - 1].reading.date
  }

  // The estimates run on from the latest reading, so no day is skipped or estimated twice.
  claim seasons.runs_from(@estimates, @entries[@entries.size - 1].reading.date)
  claim every estimate in @estimates { estimate.span.from < estimate.span.until }

pub Entry is store.Row

// These fields are saved under the names that they first had.
pub Account is store.Row {
  history_size_at_change as "archive_size"
  first_recent_entry as "archived"
}

spec fn follows(last: Entry, entry: Entry) -> Bool {
  match entry.event {
    // What was used is what one meter counted between two readings, and it goes to the months
    // between them.
    :read(_) => last.reading.date <= entry.reading.date
      and entry.reading.meter == last.reading.meter
      and has_counted(last.reading, entry.usage, entry.reading.figures)
      and seasons.are_months_between(entry.shares, last.reading.date, entry.reading.date)

    // **Replacement.** The old meter was read on the same day, so none of its count is lost, and
    // what the new one already shows isn't counted.
    :fitted =>
      last.event is :read(_) and last.reading.date == entry.reading.date and is_unused(entry)
  }
}

// Returns whether this much use takes each dial to its later figure, after any whole turns.
// This doesn't call `usage_until`, since a proof can't follow a row whose claims have a `require`.
spec fn has_counted(last: Reading, usage: Usage, later: Figures) -> Bool {
  turn = meters.full_turn(last.meter.digits)
  (last.figures.day + usage.day) % turn == later.day
    and (last.figures.night + usage.night) % turn == later.night
}

spec fn is_unused(entry: Entry) -> Bool {
  entry.usage == Usage { day: 0, night: 0 } and entry.shares.is_empty()
}

pub fn Entry.turns(self) -> Turns { @reading.meter.turns_in(@usage) }

pub fn Account.open(opening: Reading, declared_yearly: Usage) -> Account {
  Account { declared_yearly, entries: [Entry { event: :fitted, reading: opening }] }
}

pub fn Account.latest(self) -> Reading { @entries[@entries.size - 1].reading }

// Returns the first day that's neither read nor estimated.
fn Account.covered_until(self) -> Date { @estimates.last()?.span.until else @latest().date }

// Returns the history since the latest change. These entries are still as they were stored.
pub fn Account.recent_entries(self) -> [Entry] { @entries[@first_recent_entry..] }

pub fn Account.history_size(self) -> Size {
  @history_size_at_change + @entries.size - @first_recent_entry
}

fn Account.has_room_for_reading(self) -> Bool { @history_size() < history_limit_for_readings }

pub fn Account.has_room_for_change(self) -> Bool { @history_size() < history_limit_for_changes }

pub fn Account.record_reading(
  edit self,
  date: Date,
  entered: Figures,
  figures: Figures,
  turns: Turns,
) {
  // The reading is stored as it's given, and nothing earlier changes.
  claim if succeeds {
    @entries[..@entries.size - 1] == old @entries
      and @latest().date == date
      and @latest().figures == figures
      and @entries[@entries.size - 1].event == :read(entered)
      and @entries[@entries.size - 1].turns() == turns
  }

  // Its months get their seasonal shares, which `spread` proves to within 1 kWh.
  claim if succeeds {
    added = @entries[@entries.size - 1]
    added.shares == seasons.spread(added.usage, (old self).latest().date, date)
  }

  // The days after it that were estimated still are, and no others.
  claim if succeeds {
    estimates.end_of(@estimates, date)
      == estimates.later_of(date, estimates.end_of(old @estimates, date))
  }

  // Later estimates stay as they were, and what's taken off the rest is kept as what was revised.
  claim every estimate in old @estimates { estimate.span.from < date or @estimates.has(estimate) }
  claim if succeeds {
    estimates.add_up_to(@entries[@entries.size - 1].replaced, @estimates, old @estimates)
  }

  claim fails
    == (date < (old self).latest().date
      or not (old self).latest().meter.can_show(figures)
      or (old self).history_size() >= history_limit_for_readings)
  claim if fails { identical(self, old self) }

  last = @latest()
  if date < last.date { fail Refusal.too_early }
  if not last.meter.can_show(figures) { fail Refusal.too_many_digits }
  if not @has_room_for_reading() { fail Refusal.full }

  usage = last.usage_until(figures, turns)
  (replaced, remaining) = estimates.divide_at(@estimates, date)
  @estimates = remaining
  @entries.push(Entry {
    event: :read(entered),
    reading: Reading { date, meter: last.meter, figures },
    usage,
    shares: seasons.spread(usage, last.date, date),
    replaced,
  })
}

// Replaces the meter, whose final figures have to be the latest reading.
pub fn Account.fit_meter(edit self, meter: Meter, figures: Figures) {
  proved require @entries[@entries.size - 1].event is :read(_)
  require meter.can_show(figures)

  claim @latest().meter == meter and @latest().figures == figures
  claim @entries[..@entries.size - 1] == old @entries and @estimates == old @estimates
  claim @entries.sum(entry => entry.usage.day) == (old @entries).sum(entry => entry.usage.day)
  claim @entries.sum(entry => entry.usage.night) == (old @entries).sum(entry => entry.usage.night)

  @entries.push(Entry { event: :fitted, reading: Reading { date: @latest().date, meter, figures } })
}

// Returns the final reading of each meter that has been taken out, oldest first.
pub fn Account.final_readings(self) -> List<Reading> {
  claim every i in 1..@entries.size {
    if @entries[i].event is :fitted { result.has(@entries[i - 1].reading) }
  }

  var finals = List<Reading>()
  for i in 1..@entries.size {
    if @entries[i].event is :fitted { finals.push(@entries[i - 1].reading) }
  }

  finals
}

// Estimates the days before `until` that are neither read nor estimated, and returns their months.
pub fn Account.estimate_until(edit self, until: Date) -> List<Share> {
  claim @entries == old @entries
  claim fails == (until <= estimates.end_of(old @estimates, @latest().date))
  claim if succeeds {
    start = estimates.end_of(old @estimates, @latest().date)
    @estimates == old @estimates + result
      and result == estimates.between(start, until, forecasts.yearly_usage(old self))
      and seasons.are_months_between(result, start, until)
  }

  claim if fails { identical(self, old self) }

  from = @covered_until()
  if until <= from { fail Refusal.covered }

  added = estimates.between(from, until, forecasts.yearly_usage(self))
  @estimates.extend(added)
  added
}

// ## Putting a reading right

// Returns whether the entry at this position ends a period, so that the one before it is a reading
// of the same meter.
pub fn ends_period(entries: [Entry], at: Size) -> Bool {
  at < entries.size and entries[at].event is :read(_)
}

// Returns whether READ stored the entry at this position. Any other is a meter's first or final
// figures.
pub fn can_withdraw(entries: [Entry], at: Size) -> Bool {
  at > 0
    and ends_period(entries, at)
    and entries[at - 1].reading.date < entries[at].reading.date
    and (at == entries.size - 1 or ends_period(entries, at + 1))
}

// Returns the entry with its use counted afresh from an earlier reading of its meter.
fn Entry.counted_from(self, last: Reading, turns: Turns) -> Entry {
  usage = last.usage_until(@reading.figures, turns)
  Entry { ..self, usage, shares: seasons.spread(usage, last.date, @reading.date) }
}

// Returns the entry at this position with new figures, and with any period that it ends recounted.
pub fn amended(entries: [Entry], at: Size, figures: Figures, turns: Turns) -> Entry {
  entry = Entry { ..entries[at], reading: Reading { ..entries[at].reading, figures } }
  if ends_period(entries, at) { entry.counted_from(entries[at - 1].reading, turns) } else { entry }
}

fn period_ending(entries: [Entry], at: Size, was: Usage) -> Period {
  Period {
    from: entries[at - 1].reading.date,
    until: entries[at].reading.date,
    usage: entries[at].usage,
    was,
  }
}

// Returns whether just this reading has been given these figures, and every period that isn't next
// to it is as it was.
pub spec fn is_amended(was: [Entry], now: [Entry], at: Int, figures: Figures) -> Bool {
  now.size == was.size and every i in 0..now.size {
    now[i].event == was[i].event
      and now[i].reading.date == was[i].reading.date
      and now[i].reading.meter == was[i].reading.meter
      and now[i].reading.figures == (if i == at { figures } else { was[i].reading.figures })
      and (i == at or i == at + 1 or now[i] == was[i])
  }
}

// Returns whether just this reading has been taken out, and every period that wasn't next to it is
// as it was.
pub spec fn is_withdrawn(was: [Entry], now: [Entry], at: Int) -> Bool {
  now.size == was.size - 1 and every i in 0..now.size {
    if i == at {
      now[i].event == was[i + 1].event and now[i].reading == was[i + 1].reading
    } else {
      now[i] == was[if i < at { i } else { i + 1 }]
    }
  }
}

// Returns whether the change keeps the entries that it took over, and is the one record added.
pub spec fn ends_history(change: Change, was: Account, now: Account) -> Bool {
  change.earlier == was.entries[was.first_recent_entry..]
    and now.history_size_at_change
      == was.history_size_at_change + was.entries.size - was.first_recent_entry + 1
    and now.first_recent_entry == now.entries.size
}

// Returns whether the same days are estimated, with any that were freed. Their amounts are those
// of one ESTIMATE from the new readings, unless no day was freed and expected use is the same.
pub spec fn estimates_follow(was: Account, now: Account) -> Bool {
  (from, until) = (now.latest().date, estimates.end_of(was.estimates, was.latest().date))
  yearly = forecasts.yearly_usage(now)
  if from == was.latest().date and yearly == forecasts.yearly_usage(was) {
    now.estimates == was.estimates
  } else if from < until {
    now.estimates == estimates.between(from, until, yearly)
  } else {
    now.estimates.is_empty()
  }
}

// Gives a reading new figures, and recounts the periods before and after it with these turns.
pub fn Account.amend(
  edit self,
  at: Size,
  figures: Figures,
  turns_before: Turns,
  turns_after: Turns,
) -> Change {
  require at < @entries.size and @entries[at].reading.meter.can_show(figures)

  claim if succeeds { is_amended(old @entries, @entries, at, figures) }
  claim if succeeds { estimates_follow(old self, self) }

  // The periods on either side have just these turns, and are shared out as a new reading's are.
  claim every (end, turns) in [(at, turns_before), (at + 1, turns_after)] {
    if succeeds and ends_period(@entries, end) {
      entry = @entries[end]
      entry.turns() == turns
        and entry.usage == @entries[end - 1].reading.usage_until(entry.reading.figures, turns)
        and entry.shares
          == seasons.spread(entry.usage, @entries[end - 1].reading.date, entry.reading.date)
    }
  }

  claim if succeeds {
    result.reading == old @entries[at].reading and result.remedy == :amend(figures)
  }

  claim if succeeds { ends_history(result, old self, self) }
  claim succeeds == (old self).has_room_for_change()
  claim if fails { identical(self, old self) }

  var entries = copy @entries, periods = List<Period>()
  entries[at] = amended(@entries, at, figures, turns_before)
  if ends_period(@entries, at) { periods.push(period_ending(entries, at, @entries[at].usage)) }
  if ends_period(@entries, at + 1) {
    entries[at + 1] = @entries[at + 1].counted_from(entries[at].reading, turns_after)
    periods.push(period_ending(entries, at + 1, @entries[at + 1].usage))
  }

  @record_change(entries, @entries[at].reading, :amend(figures), periods)
}

// Takes a reading out, and recounts its two periods as one with these turns. The latest reading has
// only one, which is estimated instead.
pub fn Account.withdraw(edit self, at: Size, turns: Turns) -> Change {
  require can_withdraw(@entries, at)

  claim if succeeds { is_withdrawn(old @entries, @entries, at) }
  claim if succeeds { estimates_follow(old self, self) }

  // The joined period has just these turns, and is shared out as a new reading's is.
  claim if succeeds and at < @entries.size {
    entry = @entries[at]
    entry.turns() == turns
      and entry.usage == @entries[at - 1].reading.usage_until(entry.reading.figures, turns)
      and entry.shares
        == seasons.spread(entry.usage, @entries[at - 1].reading.date, entry.reading.date)
  }

  claim if succeeds {
    result.reading == old @entries[at].reading and result.remedy == :withdraw
  }

  claim if succeeds { ends_history(result, old self, self) }
  claim succeeds == (old self).has_room_for_change()
  claim if fails { identical(self, old self) }

  withdrawn = @entries[at]
  var entries = copy @entries, periods = List<Period>()
  _ = entries.remove(at)
  if @entries.get(at + 1) is some(next) {
    entries[at] = next.counted_from(@entries[at - 1].reading, turns)
    periods.push(period_ending(entries, at, withdrawn.usage.plus(next.usage)))
  }

  @record_change(entries, withdrawn.reading, :withdraw, periods)
}

// **As if only the right readings had been entered.** A period's use depends on its two readings
// and its turns, and not on how the account came to have them. Its months then follow, since
// `record_reading`, `amend` and `withdraw` each claim to share it out by `spread`.
pub proof fn only_the_readings_matter(a: Account, i: Size, b: Account, j: Size) {
  require ends_period(a.entries, i), ends_period(b.entries, j)
  require a.entries[i - 1].reading == b.entries[j - 1].reading
  require a.entries[i].reading == b.entries[j].reading
  require a.entries[i].turns() == b.entries[j].turns()

  claim a.entries[i].usage == b.entries[j].usage
}

// Takes on the entries as they've been put right, makes the estimates follow them, and returns what
// the history has to keep.
fn Account.record_change(
  edit self,
  take entries: List<Entry>,
  take reading: Reading,
  remedy: Remedy,
  take periods: List<Period>,
) -> Change {
  // This is what Account claims of its entries.
  proved require entries.size >= 1 and entries[0].event is :fitted and is_unused(entries[0])
  proved require every i in 1..entries.size { follows(entries[i - 1], entries[i]) }

  claim if succeeds { @entries == old entries }

  if not @has_room_for_change() { fail Refusal.full }

  changed = Account {
    declared_yearly: @declared_yearly,
    estimates: @estimates_after(entries),
    history_size_at_change: @history_size() + 1,
    first_recent_entry: entries.size,
    entries,
  }

  months = statements.changed_months(self, changed)
  change = Change { earlier: copy @recent_entries(), reading, remedy, periods, months }
  self = changed
  change
}

// Returns the estimates that the account is to have, once a change has left it these entries.
fn Account.estimates_after(self, entries: [Entry]) -> List<Share> {
  (from, until) = (entries[entries.size - 1].reading.date, @covered_until())
  yearly = forecasts.yearly_usage_after(entries, @declared_yearly)
  if from == @latest().date and yearly == forecasts.yearly_usage(self) { return @estimates }
  if from < until { estimates.between(from, until, yearly) } else { [] }
}
