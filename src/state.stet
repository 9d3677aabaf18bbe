// The stored data, and the rule that every change to it has to follow.
import server/saved_state
import server/store
import ./accounts { Account, AccountId }
import ./refusal { Refusal }

const max_accounts = 1_000_000

pub type State { accounts: store.Table<AccountId, Account> = store.Table(max_rows: max_accounts) }

pub State is store.Tables

pub const database = saved_state.Database<State>.new()

pub State is saved_state.Stored {
  fn rules(before: State, after: State, edit tx: saved_state.Tx) {
    history_is_kept = after.accounts.all_changes(before.accounts, (_, earlier, later) => {
      was = earlier else return true
      later is some(now) and keeps_history(was, now)
    })

    kept = tx.keeps_rule("history only grows, and shows each change", history_is_kept)
    proved require kept
  }
}

// Returns whether the stored readings are as they were, or else a change has been recorded after
// all of the earlier history.
fn keeps_history(was: Account, now: Account) -> Bool {
  if now.archive == was.archive {
    return now.archived == was.archived and now.entries.first_items(was.entries.size) == was.entries
  }

  now.archive is [.., :change(_)] and now.archive[..now.archive.size - 1] == was.history()
}

pub fn State.account(self, id: AccountId) -> Account { @accounts.get(id) else fail Refusal.missing }

// This edits a copy and puts it back, since the rule's proof can't follow an edit in place.
pub fn State.edit_account<R, E>(
  edit self,
  id: AccountId,
  change: fn(edit Account) -> R fails E,
) -> R {
  claim if succeeds { @accounts.differs_only_at(old @accounts, id) }

  var account = @account(id)
  outcome = change(edit account)
  @accounts.put(id, account)
  outcome
}

pub fn State.add_account(edit self, id: AccountId, take account: Account) {
  if @accounts.has(id) { fail Refusal.exists }
  if @accounts.size() >= max_accounts { fail Refusal.full }
  @accounts.insert(id, account)
}
