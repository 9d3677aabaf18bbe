// The stored data, and the rule that every change to it has to follow.
import server/saved_state
import server/store
import ./accounts { Account, AccountId }
import ./changes { Change }
import ./refusal { Refusal }

const max_accounts = 1_000_000

pub type State {
  accounts: store.Table<AccountId, Account> = store.Table(max_rows: max_accounts),

  // Each is under its position in its account's history. They're kept apart from the account, which
  // is rewritten by every save, since each may list hundreds of months.
  changes: store.Table<(AccountId, Size), Change> = store.Table(),
}

pub State is store.Tables

pub const database = saved_state.Database<State>.new()

pub State is saved_state.Stored {
  fn rules(before: State, after: State, edit tx: saved_state.Tx) {
    history_is_kept = after.accounts.all_changes(before.accounts, (id, earlier, later) => {
      was = earlier else return true
      now = later else return false
      only_adds_entries(was, now)
        or (after.changes.get((id, was.history_size())) is some(change)
          and records(change, was, now))
    })

    kept = tx.keeps_rule("a stored reading is only altered by a recorded change", history_is_kept)
    proved require kept

    changes_are_kept = after.changes.all_changes(before.changes, ((id, position), earlier, _) => {
      earlier is none and before.accounts.get(id)?.history_size() == position
    })

    only_added = tx.keeps_rule("a change is only added at the end of a history", changes_are_kept)
    proved require only_added
  }
}

fn only_adds_entries(was: Account, now: Account) -> Bool {
  now.history_size_at_change == was.history_size_at_change
    and now.first_recent_entry == was.first_recent_entry
    and now.entries.first_items(was.entries.size) == was.entries
}

// Returns whether the change keeps the entries that no other has kept, and now ends the history.
fn records(change: Change, was: Account, now: Account) -> Bool {
  change.earlier == was.recent_entries()
    and now.history_size_at_change == was.history_size() + 1
    and now.recent_entries().is_empty()
}

pub fn State.account(self, id: AccountId) -> Account { @accounts.get(id) else fail Refusal.missing }

// Returns an account's changes, oldest first.
pub fn State.changes_to(self, id: AccountId) -> List<Change> { @changes.all().under(id).values() }

// This edits a copy and puts it back, since the rule's proof can't follow an edit in place.
pub fn State.edit_account<R, E>(
  edit self,
  id: AccountId,
  update: fn(edit Account) -> R fails E,
) -> R {
  claim if succeeds { @accounts.differs_only_at(old @accounts, id) }

  var account = @account(id)
  outcome = update(edit account)
  @accounts.put(id, account)
  outcome
}

// Does the same for an edit that puts a reading right, and keeps the change that it returns.
pub fn State.make_change<E>(
  edit self,
  id: AccountId,
  put_right: fn(edit Account) -> Change fails E,
) -> Change {
  position = @account(id).history_size()
  change = @edit_account(id, (edit account) => put_right(edit account))
  @changes.insert((id, position), change)
  change
}

pub fn State.add_account(edit self, id: AccountId, take account: Account) {
  if @accounts.has(id) { fail Refusal.exists }
  if @accounts.size() >= max_accounts { fail Refusal.full }
  @accounts.insert(id, account)
}
