// These tests break the rule in `State.rules` on purpose, which the commands never do.
import time { Date }
import ./meters { Figures, Meter, Reading, Usage }

// Returns an account that has a reading of each of these day figures, a month apart.
fn account_with(days: [Int]) -> Account {
  opening = Reading {
    date: Date { year: 2026, month: 1, day: 1 },
    meter: Meter { serial: "M1", digits: 5 },
    figures: Figures { day: 0, night: 0 },
  }

  var account = Account.open(opening, Usage { day: 0, night: 0 })
  for i, day in days {
    figures = Figures { day, night: 0 }
    account.record_reading(
      Date { year: 2026, month: i + 2, day: 1 },
      figures,
      figures,
      meters.no_turns,
    )
  }

  account
}

// Returns whether the rule lets an account become this. By default it had one reading, of 100.
fn may_become(account: Account?, was: Account? = none) -> Bool {
  var before = State {}
  before.add_account("ANN", was else account_with([100]))

  var after = copy before, tx = saved_state.fake_tx("", Moment.epoch())
  if account is some(changed) {
    after.accounts.put("ANN", changed)
  } else {
    after.accounts.remove("ANN")
  }

  saved_state.run_rules(before, after, edit tx)
  tx.broken_rule is none
}

test "history can grow, but can't be changed, shortened or removed" {
  expect may_become(account_with([100, 200]))
  expect not may_become(account_with([101, 200]))
  expect not may_become(account_with([]))
  expect not may_become(none)
}

fn amended_to(take account: Account, day: Int) -> Account {
  _ = account.amend(1, Figures { day, night: 0 }, meters.no_turns, meters.no_turns)
  account
}

test "a reading can be amended, but only if the history keeps what it said before" {
  amended = amended_to(account_with([100]), 150)
  expect may_become(amended)
  expect not may_become(amended_to(account_with([101]), 150))
  expect not may_become(account_with([150]), was: amended)
  expect not may_become(amended_to(account_with([100]), 151), was: amended)
  expect may_become(amended_to(amended, 151), was: amended)
}
