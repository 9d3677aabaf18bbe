// These tests break the rule in `State.rules` on purpose, which the commands never do.
import ./meters { Figures }
import ./samples { account_read_at }

// ANN has one reading, of 100.
fn first_state() -> State {
  var state = State {}
  state.add_account("ANN", account_read_at([100]))
  state
}

// Returns whether the rules allow this edit.
fn allows<E>(before: State, change: fn(edit State) fails E) -> Bool {
  var after = copy before, tx = saved_state.fake_tx("", Moment.epoch())
  change(edit after)
  saved_state.run_rules(before, after, edit tx)
  tx.broken_rule is none
}

// Returns whether the rule lets an account with one reading, of 100, become this.
fn may_become(account: Account?) -> Bool {
  allows(first_state(), (edit after) => {
    if account is some(changed) {
      after.accounts.put("ANN", changed)
    } else {
      after.accounts.remove("ANN")
    }
  })
}

test "history can grow, but can't be changed, shortened or removed" {
  expect may_become(account_read_at([100, 200]))
  expect not may_become(account_read_at([101, 200]))
  expect not may_become(account_read_at([]))
  expect not may_become(none)
}

fn amend_to(edit account: Account, day: Int) -> Change {
  account.amend(1, Figures { day, night: 0 }, meters.no_turns, meters.no_turns)
}

fn amend_ann(edit state: State, day: Int) {
  _ = state.make_change("ANN", (edit account) => amend_to(edit account, day))
}

test "a reading can be amended, but only if the history keeps what it said before" {
  expect allows(first_state(), (edit after) => amend_ann(edit after, 150))

  var unrecorded = account_read_at([100]), other = account_read_at([101])
  _ = amend_to(edit unrecorded, 150)
  expect not may_become(unrecorded)

  misremembered = amend_to(edit other, 150)
  expect not allows(first_state(), (edit after) => {
    after.accounts.put("ANN", other)
    after.changes.insert(("ANN", 2), misremembered)
  })
}

test "a change can't be altered, removed, undone or put earlier in the history" {
  var amended = first_state()
  amend_ann(edit amended, 150)
  change = amended.changes_to("ANN")[0]
  expect allows(amended, (edit after) => amend_ann(edit after, 151))
  expect not allows(amended, (edit after) => after.changes.put(("ANN", 2), Change {
    ..change,
    months: [],
  }))

  expect not allows(amended, (edit after) => after.changes.remove(("ANN", 2)))
  expect not allows(amended, (edit after) => after.changes.insert(("ANN", 1), change))
  expect not allows(amended, (edit after) => after.accounts.put("ANN", account_read_at([100])))
}
