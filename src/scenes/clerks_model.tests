// Compares the whole server with a plain model of two clerks and two households.
import time { Date }
import server/scenarios { power_loss, start }
import ../main { with_server }
import ../samples { days_after }
import ./clerks { send, send_as, status }

with scenarios

type Clerk = first | second
type Home = ann | bob
type Days = Int where 0 <= it <= 70

table Ending   | text: Str {
  whole        | ""
  run_together | "7"
  point        | ".96"
}

data Slips { swaps: Bool, day: Ending, night: Ending, has_leading_zeros: Bool }

// A call ends with a proposal, which is confirmed at once unless the clerk hesitates.
data Call { clerk: Clerk, home: Home, after: Days, slips: Slips, replaces: Bool, hesitates: Bool }

type Action = call(Call) | confirm(Clerk) | cancel(Clerk) | estimate(Home, Days) | power_cut
type Actions = List<Action> where it.size <= 16

// A household uses 8 kWh each day and 4 each night, on four-digit dials that soon pass zero.
data Household {
  read_on: Date = opened_on,
  estimated_until: Date = opened_on,
  day: Int = 9_700,
  night: Int = 9_850,
  readings: Int = 0,
}

data Proposal { home: Home, before: Household, after: Household }

const opened_on = Date { year: 2022, month: 1, day: 15 }

// Returns the months that have a day in this time.
fn months_between(from: Date, until: Date) -> List<Text> {
  var months = List<Text>(), date = from
  while date < until {
    _ = months.push_unique("{date.year_month()}")
    date = days_after(date, 1)
  }

  months
}

// Reads out the dials with the call's slips, and answers truthfully. Returns the proposal, if any.
fn make_call(call: Call, before: Household) -> Proposal? {
  Call { clerk, home, slips, .. } = call
  date = days_after(before.read_on, call.after)
  (day, night) = ((before.day + 8 * call.after) % 10_000, (before.night + 4 * call.after) % 10_000)
  (first, second) = if slips.swaps { (night, day) } else { (day, night) }
  width = if slips.has_leading_zeros { 4 } else { 1 }
  said_day = first.zero_pad(width) + slips.day.text
  said_night = second.zero_pad(width) + slips.night.text
  said = "{home.name} {date} {said_day} {said_night}"
  var reply = send_as(
    clerk.name,
    if call.replaces { "REPLACE {said} N{before.readings} 4 9900 5000" } else { "READ {said}" },
  )
  if call.after == 0 and not call.replaces {
    expect status(reply) == "ERR too_early"
    return none
  }

  truths = [
    ("same_meter", true),
    ("swapped", slips.swaps),
    ("day_tenths", slips.day is :run_together),
    ("night_tenths", slips.night is :run_together),
    ("day_rollover", day < before.day),
    ("night_rollover", night < before.night),
  ]

  // These households never come near a whole turn, so a question about one fails the test.
  var answered = List<Text>()
  while truths.first_where(truth => status(reply) == "ASK {truth.0}") is some((question, is_yes)) {
    answered.push(question)
    reply = send_as(clerk.name, if is_yes { "YES" } else { "NO" })
  }

  if [said_day, said_night].any(word => word.size > 4 or word.has('.')) {
    expect answered.has("day_tenths") == (slips.day is not :point)
    expect answered.has("night_tenths") == (slips.night is not :point)
  }

  expect reply.ends_with(
    "PROPOSE usual {home.name.upper_ascii()} {date} day {day.zero_pad(4)} night {night.zero_pad(4)}"
  )
  after = Household {
    read_on: date,
    day: if call.replaces { 9_900 } else { day },
    night: if call.replaces { 5_000 } else { night },
    readings: before.readings + 1,
  }

  Proposal { home, before, after }
}

fn confirm(clerk: Clerk, edit proposal: Proposal?, edit homes: List<Household>) {
  reply = send_as(clerk.name, "CONFIRM")
  Proposal { home, before, after } = proposal else {
    expect status(reply) == "ERR no_proposal"
    return
  }

  edit household = homes[Int(home)]
  if household.readings != before.readings {
    expect status(reply) == "ERR stale"
    return
  }

  days = time.days_between(before.read_on, after.read_on)
  expect reply.ends_with(
    "OK stored {home.name.upper_ascii()} {after.read_on} used day {8 * days} night {4 * days}"
  )
  household = Household { ..after, estimated_until: household.estimated_until }
  proposal = none
}

fn expect_statement(home: Home, household: Household) {
  reply = send("MONTHS {home.name}")
  rows = reply.lines().filter(line => line.starts_with("- ")).map(line => line.words().list())
  read = rows.filter(row => row[6] != "estimated")
  days = time.days_between(opened_on, household.read_on)
  expect reply.contains("OK actual day {8 * days} night {4 * days} ")
  expect read.sum(row => row[3].to_int() else panic("a number")) == 8 * days
  expect read.sum(row => row[5].to_int() else panic("a number")) == 4 * days

  // A replacement on the day of a reading may also list that day's month, with nothing used.
  expect read.filter(row => row[3] != "0").map(row => copy row[1])
    == months_between(opened_on, household.read_on)
  expect read.all(row => (row[6] == "partial") == (row[1] == "{household.read_on.year_month()}"))
  expect rows.filter(row => row[6] == "estimated").map(row => copy row[1])
    == months_between(household.read_on, household.estimated_until)
}

test "two clerks and two households agree with a plain model" (actions: Actions) {
  with_server(() => {
    var homes = List.filled(2, Household {}), proposals: List<Proposal?> = [none, none]
    for home in Home.all {
      expect status(send("OPEN {home.name} {opened_on} M 4 9700 9850 2920 1460")) == "OK opened"
    }

    for action in actions {
      match action {
        :call(call) => {
          proposals[Int(call.clerk)] = make_call(call, homes[Int(call.home)])
          if not call.hesitates {
            confirm(call.clerk, edit proposals[Int(call.clerk)], edit homes)
          }
        }
        :confirm(clerk) => confirm(clerk, edit proposals[Int(clerk)], edit homes)
        :cancel(clerk) => {
          expect send_as(clerk.name, "CANCEL") == "OK canceled"
          proposals[Int(clerk)] = none
        }
        :estimate(home, days) => {
          edit household = homes[Int(home)]
          month = days_after(household.read_on, days).year_month()
          until = days_after(month.last_day(), 1)
          is_new = until > household.estimated_until
          expect status(send("ESTIMATE {home.name} {month}"))
            == if is_new { "OK estimated" } else { "ERR covered" }
          if is_new { household.estimated_until = until }
        }
        :power_cut => {
          // Only a connection that's open can be closed, so that the next line opens a new one.
          names = ["clerk", "first", "second"]
          for name in names { _ = send_as(name, "HELP") }
          power_loss()
          start([])
          for name in names { scenarios.close(name) }
          proposals = [none, none]
        }
      }

      for home in Home.all { expect_statement(home, homes[Int(home)]) }
    }
  })
}
