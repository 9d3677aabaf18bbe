// The dialogue about putting a stored reading right. It lives in the clerk's connection until it's
// confirmed.
import time { Date }
import ./accounts { Account, AccountId, Entry }
import ./changes { Change }
import ./explanations { Lengths }
import ./forecasts
import ./meters { Figures, Reading, Serial, Turns, Usage, no_turns }
import ./questions { Answers, Question }
import ./recounts { Recount }
import ./refusal { Refusal }
import ./seasons

// What the clerk has asked for. With no amendment, the reading is to be withdrawn.
pub data Instruction { id: AccountId, date: Date, amendment: Amendment? = none }

pub data Amendment { serial: Serial, figures: Figures, lengths: Lengths }

// The period that ends at the reading, or the one that ends at the next. A withdrawal has only the
// second, which then runs from the reading before.
pub type Side = before | after

pub type Step = ask(Question, Side) | propose | unexplained

pub type Revision {
  pub readonly instruction: Instruction,

  // The account as it was when the dialogue began, and the reading's position among its entries.
  declared_yearly: Usage,
  entries: List<Entry>,
  history_size: Size,
  at: Size,

  answers_before: Answers = Answers(),
  answers_after: Answers = Answers(),
}

pub fn Revision.begin(instruction: Instruction, account: Account) -> Revision {
  at = if instruction.amendment is some(amendment) {
    find_to_amend(account.entries, instruction.date, amendment)
  } else {
    find_to_withdraw(account.entries, instruction.date)
  }

  Revision {
    instruction,
    declared_yearly: account.declared_yearly,
    entries: account.entries,
    history_size: account.history_size(),
    at,
  }
}

fn find_to_amend(entries: [Entry], date: Date, amendment: Amendment) -> Size {
  at = entries.find_last_where(
    entry => entry.reading.date == date and entry.reading.meter.serial == amendment.serial
  ) else fail Refusal.no_reading
  if max(amendment.lengths.day, amendment.lengths.night) > entries[at].reading.meter.digits {
    fail Refusal.too_many_digits
  }

  at
}

// READ has to be later than the latest reading, so only a date's first entry can be from one.
fn find_to_withdraw(entries: [Entry], date: Date) -> Size {
  at = entries.find_where(entry => entry.reading.date == date) else fail Refusal.no_reading
  if not accounts.can_withdraw(entries, at) { fail Refusal.meter_figures }
  at
}

// Returns the reading as it's stored.
pub fn Revision.reading(self) -> Reading { @entries[@at].reading }

pub fn Revision.recount(self, side: Side) -> Recount? {
  match side {
    :before => @recount_before()
    :after => @recount_after()
  }
}

fn Revision.recount_before(self) -> Recount? {
  amendment = try @instruction.amendment
  if not accounts.ends_period(@entries, @at) { return none }

  reading = Reading { ..@reading(), figures: amendment.figures }
  @recount_from(@entries[..@at], reading, @entries[@at].usage, @answers_before)
}

fn Revision.recount_after(self) -> Recount? {
  if not accounts.ends_period(@entries, @at + 1) { return none }

  next = @entries[@at + 1]
  amendment = @instruction.amendment else {
    was = @entries[@at].usage.plus(next.usage)
    return @recount_from(@entries[..@at], next.reading, was, @answers_after)
  }

  turns = @recount_before()?.turns() else no_turns
  amended = accounts.amended(@entries, @at, amendment.figures, turns)
  @recount_from(@entries[..@at] + [amended], next.reading, next.usage, @answers_after)
}

// Returns the period from the last of the earlier entries to this reading. It's expected to follow
// just those entries.
fn Revision.recount_from(
  self,
  earlier: [Entry],
  reading: Reading,
  was: Usage,
  answers: Answers,
) -> Recount {
  last = earlier[earlier.size - 1].reading
  yearly = forecasts.yearly_usage_after(earlier, @declared_yearly)
  expected = seasons.part_of_year(yearly, last.date, reading.date)
  Recount { last, date: reading.date, figures: reading.figures, expected, was, answers }
}

pub fn Revision.recounts(self) -> List<Recount> { Side.all.filter_map(side => @recount(side)) }

fn Revision.turns(self, side: Side) -> Turns { @recount(side)?.turns() else no_turns }

pub fn Revision.is_usual(self) -> Bool { @recounts().all(recount => recount.is_usual()) }

// The earlier period is settled first, since the later one's expected use goes by it.
pub fn Revision.step(self) -> Step {
  for side in Side.all {
    recount = @recount(side) else continue
    match recount.step() {
      :ask(question, _) => return :ask(question, side)
      :propose(_) => {}
      :other_meter | :unexplained => return :unexplained
    }
  }

  :propose
}

pub fn Revision.answer(edit self, is_yes: Bool) {
  :ask(question, side) = @step() else fail Refusal.no_question
  match side {
    :before => @answers_before[question] = is_yes
    :after => @answers_after[question] = is_yes
  }
}

// Makes the proposed change to the account.
pub fn Revision.settle(self, edit account: Account, accepts_unusual: Bool) -> Change {
  if @step() is not :propose { fail Refusal.no_proposal }
  if not (accepts_unusual or @is_usual()) { fail Refusal.unusual }

  // Another clerk may have added to the history since the periods were counted.
  if account.history_size() != @history_size or account.entries != @entries { fail Refusal.stale }

  if @instruction.amendment is some(amendment) {
    account.amend(@at, amendment.figures, @turns(:before), @turns(:after))
  } else {
    account.withdraw(@at, @turns(:after))
  }
}
