// The stored data.
import server/saved_state
import server/store
import ./accounts { Account, AccountId }
import ./refusal { Refusal }

const max_accounts = 1_000_000

pub type State { accounts: store.Table<AccountId, Account> = store.Table(max_rows: max_accounts) }

pub State is store.Tables

pub const database = saved_state.Database<State>.new()

pub State is saved_state.Stored {
  fn rules(_before: State, _after: State, edit _tx: saved_state.Tx) {}
}

pub fn State.account(self, id: AccountId) -> Account { @accounts.get(id) else fail Refusal.missing }

pub fn State.account_to_edit(edit self, id: AccountId) -> edit Account fails Refusal {
  edit account = @accounts.get_to_edit(id) else fail Refusal.missing
  account
}

pub fn State.add_account(edit self, id: AccountId, take account: Account) {
  if @accounts.has(id) { fail Refusal.exists }
  if @accounts.size() >= max_accounts { fail Refusal.full }
  @accounts.insert(id, account)
}
