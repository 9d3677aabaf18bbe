// The dialogue about putting a stored reading right. It lives in the clerk's connection until it's
// confirmed.
import time { Date }
import ./accounts { Account, AccountId, Entry }
import ./changes { Change, Remedy }
import ./forecasts
import ./meters { Reading, Serial, Turns, Usage, no_turns }
import ./recounts { Recount, RecountAnswers, RecountQuestion }
import ./refusal { Refusal }
import ./written { WrittenFigures }

// The new figures that AMEND gives, and the reading that they're for.
pub data Amendment { id: AccountId, date: Date, serial: Serial, written: WrittenFigures }

// The period that ends at the reading, or the one that ends at the next. A withdrawal has only the
// second, which then runs from the reading before.
pub type Side = before | after

pub type ChangeStep = ask(RecountQuestion, Side) | propose | unexplained

pub type PendingChange {
  pub readonly id: AccountId,
  pub readonly remedy: Remedy,

  // The account as it was when the dialogue began, and the reading's position among its entries.
  declared_yearly: Usage,
  entries: List<Entry>,
  history_size: Size,
  at: Size,

  pub readonly answers_before: RecountAnswers = RecountAnswers(),
  pub readonly answers_after: RecountAnswers = RecountAnswers(),
}
  claim can_put_right(@entries, @at, @remedy)

// Only the last reading with its date and serial can be amended.
spec fn can_put_right(entries: [Entry], at: Size, remedy: Remedy) -> Bool {
  at < entries.size and match remedy {
    :amend(_) => every i in at + 1..entries.size {
      entries[i].reading.date != entries[at].reading.date
        or entries[i].reading.meter.serial != entries[at].reading.meter.serial
    }
    :withdraw => accounts.can_withdraw(entries, at)
  }
}

pub fn PendingChange.to_amend(amendment: Amendment, account: Account) -> PendingChange {
  // The request is taken as it was given, and every earlier answer is forgotten.
  claim if succeeds {
    result.amends(amendment) and result.is_unanswered() and result.starts_from(account)
  }

  // No reading is given figures that were written longer than its dials.
  claim if succeeds {
    max(amendment.written.day.length, amendment.written.night.length)
      <= result.reading().meter.digits
  }

  Amendment { id, date, serial, written } = amendment
  at = account.entries.find_last_where(
    entry => entry.reading.date == date and entry.reading.meter.serial == serial
  ) else fail Refusal.no_reading
  meter = account.entries[at].reading.meter
  if written.either(figure => figure.is_longer_than_dial(meter)) { fail Refusal.too_many_digits }

  PendingChange.begin(id, :amend(written.figures()), account, at)
}

pub fn PendingChange.to_withdraw(id: AccountId, date: Date, account: Account) -> PendingChange {
  claim if succeeds {
    result.withdraws(id, date) and result.is_unanswered() and result.starts_from(account)
  }

  // READ has to be later than the latest reading, so only a date's first entry can be from one.
  at = account.entries.find_where(entry => entry.reading.date == date) else fail Refusal.no_reading
  if not accounts.can_withdraw(account.entries, at) { fail Refusal.meter_figures }

  PendingChange.begin(id, :withdraw, account, at)
}

fn PendingChange.begin(id: AccountId, remedy: Remedy, account: Account, at: Size) -> PendingChange {
  proved require can_put_right(account.entries, at, remedy)

  PendingChange {
    id,
    remedy,
    declared_yearly: account.declared_yearly,
    entries: account.entries,
    history_size: account.history_size(),
    at,
  }
}

pub spec fn PendingChange.amends(self, amendment: Amendment) -> Bool {
  @id == amendment.id
    and @reading().date == amendment.date
    and @reading().meter.serial == amendment.serial
    and @remedy == :amend(amendment.written.figures())
}

pub spec fn PendingChange.withdraws(self, id: AccountId, date: Date) -> Bool {
  @id == id and @reading().date == date and @remedy is :withdraw
}

pub spec fn PendingChange.is_unanswered(self) -> Bool {
  @answers_before.is_empty() and @answers_after.is_empty()
}

spec fn PendingChange.starts_from(self, account: Account) -> Bool {
  @entries == account.entries and @history_size == account.history_size()
}

// Returns the reading as it's stored.
pub fn PendingChange.reading(self) -> Reading { @entries[@at].reading }

pub fn PendingChange.recount(self, side: Side) -> Recount? {
  match side {
    :before => @recount_before()
    :after => @recount_after()
  }
}

fn PendingChange.recount_before(self) -> Recount? {
  claim if @remedy is :amend(figures) and accounts.ends_period(@entries, @at) {
    result is some(recount)
      and recount.last == @entries[@at - 1].reading
      and recount.figures == figures
      and recount.was == @entries[@at].usage
      and identical(recount.answers, @answers_before)
  } else {
    result is none
  }

  :amend(figures) = @remedy else return none
  if not accounts.ends_period(@entries, @at) { return none }

  reading = Reading { ..@reading(), figures }
  @recount_from(@entries[..@at], reading, @entries[@at].usage, @answers_before)
}

fn PendingChange.recount_after(self) -> Recount? {
  claim (result is not none) == accounts.ends_period(@entries, @at + 1)
  claim if result is some(recount) {
    recount.figures == @entries[@at + 1].reading.figures
      and identical(recount.answers, @answers_after)
      and match @remedy {
        :amend(figures) => recount.last.meter == @reading().meter
          and recount.last.figures == figures
          and recount.was == @entries[@at + 1].usage
        :withdraw => recount.last == @entries[@at - 1].reading
          and recount.was == @entries[@at].usage.plus(@entries[@at + 1].usage)
      }
  }

  if not accounts.ends_period(@entries, @at + 1) { return none }

  next = @entries[@at + 1]
  match @remedy {
    :amend(figures) => {
      turns = @recount_before()?.turns() else no_turns
      amended = accounts.amended(@entries, @at, figures, turns)
      @recount_from(@entries[..@at] + [amended], next.reading, next.usage, @answers_after)
    }
    :withdraw => {
      was = @entries[@at].usage.plus(next.usage)
      @recount_from(@entries[..@at], next.reading, was, @answers_after)
    }
  }
}

// Returns the period from the last of the earlier entries to this reading. It's expected to follow
// just those entries.
fn PendingChange.recount_from(
  self,
  earlier: [Entry],
  reading: Reading,
  was: Usage,
  answers: RecountAnswers,
) -> Recount {
  last = earlier[earlier.size - 1].reading
  expected = forecasts.expected_usage(earlier, @declared_yearly, reading.date)
  Recount { last, date: reading.date, figures: reading.figures, expected, was, answers }
}

pub fn PendingChange.recounts(self) -> List<Recount> { Side.all.filter_map(side => @recount(side)) }

fn PendingChange.turns(self, side: Side) -> Turns {
  spec answers = if side is :before { @answers_before } else { @answers_after }
  claim result.day == 0 or answers.get(:day_turns) == true
  claim result.night == 0 or answers.get(:night_turns) == true
  claim if @recount(side) is some(recount) and recount.has_answers_about_stored_turns() {
    stored = recount.last.meter.turns_in(recount.was)
    (stored.day == 0 or result.day == stored.day or answers.get(:day_turns) == false)
      and (stored.night == 0 or result.night == stored.night or answers.get(:night_turns) == false)
  }

  @recount(side)?.turns() else no_turns
}

pub fn PendingChange.is_usual(self) -> Bool { @recounts().all(recount => recount.is_usual()) }

// The earlier period is settled first, since the later one's expected use goes by it.
pub fn PendingChange.step(self) -> ChangeStep {
  // Nothing is proposed while either period has a question left.
  claim if result is :propose {
    every side: Side {
      if @recount(side) is some(recount) { recount.step() is :counted }
    }
  }

  claim if result is :propose {
    (if @recount_before() is some(recount) {
      recount.has_agreed_rollovers() and recount.has_answers_about_stored_turns()
    })
      and (if @recount_after() is some(recount) {
        recount.has_agreed_rollovers() and recount.has_answers_about_stored_turns()
      })
  }

  for side in Side.all {
    recount = @recount(side) else continue
    match recount.step() {
      :ask(question) => return :ask(question, side)
      :counted => {}
      :unexplained => return :unexplained
    }
  }

  :propose
}

pub fn PendingChange.answer(edit self, is_yes: Bool) {
  // **What the householder said** is kept under the question and the period that were asked about,
  // and nothing else changes.
  claim match (old self).step() {
    :ask(asked, :before) => succeeds
      and adds_answer(old @answers_before, @answers_before, asked, is_yes)
      and identical(self, PendingChange { ..old self, answers_before: @answers_before })
    :ask(asked, :after) => succeeds
      and adds_answer(old @answers_after, @answers_after, asked, is_yes)
      and identical(self, PendingChange { ..old self, answers_after: @answers_after })
    :propose | :unexplained => fails Refusal.no_question and identical(self, old self)
  }

  :ask(question, side) = @step() else fail Refusal.no_question
  match side {
    :before => @answers_before[question] = is_yes
    :after => @answers_after[question] = is_yes
  }
}

spec fn adds_answer(
  was: RecountAnswers,
  now: RecountAnswers,
  asked: RecountQuestion,
  is_yes: Bool,
) -> Bool {
  now.get(asked) == is_yes
    and every other: RecountQuestion { other == asked or now.get(other) == was.get(other) }
}

// Makes the proposed change to the account.
pub fn PendingChange.settle(self, edit account: Account, accepts_unusual: Bool) -> Change {
  // A proposal is stored just if any unusual use is accepted, the account is as it was when the
  // dialogue began, and its history has room.
  claim succeeds
    == (@step() is :propose
      and (accepts_unusual or @is_usual())
      and old account.entries == @entries
      and (old account).history_size() == @history_size
      and (old account).has_room_for_change())
  claim if fails { identical(account, old account) }

  // Just the reading that was named is changed, as the clerk asked, and what it said is kept.
  claim if succeeds {
    result.reading == @reading() and result.remedy == @remedy and match @remedy {
      :amend(figures) => accounts.is_amended(@entries, account.entries, @at, figures)
      :withdraw => accounts.is_withdrawn(@entries, account.entries, @at)
    }
  }

  claim if succeeds { accounts.ends_history(result, old account, account) }

  // **No stale estimates.** If expected use is altered, none still goes by the old readings.
  claim if succeeds { accounts.estimates_follow(old account, account) }

  // Each period is given the use that was proposed for it.
  spec next = if @remedy is :withdraw { @at } else { @at + 1 }
  claim if succeeds and @recount(:before) is some(recount) {
    account.entries[@at].usage == recount.last.usage_until(recount.figures, @turns(:before))
  }

  claim if succeeds and @recount(:after) is some(recount) {
    account.entries[next].usage == recount.last.usage_until(recount.figures, @turns(:after))
  }

  // **Only agreed rollovers and turns,** each by the answers about its own period.
  claim if succeeds and @remedy is :amend(_) {
    is_agreed_count(account.entries, @at, @answers_before)
  }

  claim if succeeds { is_agreed_count(account.entries, next, @answers_after) }

  // **No turn is dropped unasked.** A withdrawal's period had the use of both that it joins.
  claim if succeeds and @remedy is :amend(_) and accounts.ends_period(@entries, @at) {
    keeps_turns(@entries[@at].usage, account.entries[@at], @answers_before)
  }

  claim if succeeds and accounts.ends_period(@entries, @at + 1) {
    later = @entries[@at + 1].usage
    was = if @remedy is :withdraw { @entries[@at].usage.plus(later) } else { later }
    keeps_turns(was, account.entries[next], @answers_after)
  }

  if @step() is not :propose { fail Refusal.no_proposal }
  if not (accepts_unusual or @is_usual()) { fail Refusal.unusual }

  // Another clerk may have added to the history since the periods were counted.
  if account.history_size() != @history_size or account.entries != @entries { fail Refusal.stale }

  match @remedy {
    :amend(figures) => account.amend(@at, figures, @turns(:before), @turns(:after))
    :withdraw => account.withdraw(@at, @turns(:after))
  }
}

// Returns whether any period that ends here has a dial go lower, or count a whole turn or more,
// only after a yes.
spec fn is_agreed_count(entries: [Entry], end: Int, answers: RecountAnswers) -> Bool {
  if not (0 < end < entries.size) or entries[end].event is :fitted { return true }

  (last, entry) = (entries[end - 1].reading, entries[end])
  turn = meters.full_turn(last.meter.digits)
  (entry.reading.figures.day >= last.figures.day or answers.get(:day_rollover) == true)
    and (entry.reading.figures.night >= last.figures.night or answers.get(:night_rollover) == true)
    and (entry.usage.day < turn or answers.get(:day_turns) == true)
    and (entry.usage.night < turn or answers.get(:night_turns) == true)
}

// Returns whether each dial still has any whole turns that its old use had, unless they got a no.
spec fn keeps_turns(was: Usage, entry: Entry, answers: RecountAnswers) -> Bool {
  turn = meters.full_turn(entry.reading.meter.digits)
  (was.day < turn or entry.usage.day / turn == was.day / turn or answers.get(:day_turns) == false)
    and (was.night < turn
      or entry.usage.night / turn == was.night / turn
      or answers.get(:night_turns) == false)
}
