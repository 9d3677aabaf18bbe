// These tests run the real main on a simulated network, disk and clock. The date is 2027-03-01.
import time { Date }
import server/scenarios { checkpoint, power_loss, send_sigterm, set_disk_fault, start, write_bytes }
import ./forecasts
import ./meters { Figures, Meter, Reading, Turns, Usage }
import ./replies as wording
import ./samples { Dial, days_after }
import ./seasons
import ./scenes/clerks { dialogue, send, send_as, status, store }
import ./scenes/homes { only_the_opening, open_false_rollover, open_home }

with scenarios

pub fn with_server(scenario: fn()) { scenarios.run(main, settings: ["--port", "8090"], scenario) }

test "QUIT, an unknown command and a long line each close the connection" {
  with_server(() => {
    long_line = "A".repeat(2_000)
    for (line, last) in [
      ("QUIT", "OK goodbye"),
      ("EHLO", "ERR unknown"),
      (long_line[..], "ERR too_long"),
    ] {
      reply = write_bytes(last, "{line}\nHELP\n", 5s)
      expect status(reply.bytes().utf8_lossy()) == last
      expect reply.is_closed()
    }

    expect send("HELP").ends_with("- HELP\n- QUIT\nOK")
  })
}

test "a shutdown doesn't wait for an idle clerk" {
  with_server(() => {
    open_home("ANN")
    since = checkpoint()
    send_sigterm()
    expect since.exit_codes() == [0]
    expect checkpoint().at - since.at < 1000
  })
}

// ## Failures

test "a confirmation that can't be saved changes nothing, and can be sent again" {
  with_server(() => {
    open_home("ANN")
    _ = send("READ ANN 2026-03-01 20700 7450")
    set_disk_fault(:full)
    expect status(send("CONFIRM")) == "ERR not_saved"
    expect send_as("other", "HISTORY ANN") == only_the_opening

    set_disk_fault(:ok)
    expect status(send("CONFIRM")) == "OK stored"
  })
}

test "a confirmation that may have been saved is counted once when it's sent again" {
  with_server(() => {
    open_home("ANN")
    _ = send("READ ANN 2026-03-01 20700 7450")
    set_disk_fault(:error)
    expect status(send("CONFIRM")) == "ERR uncertain"

    set_disk_fault(:ok)
    scenarios.wait(10s)  // The store goes back to what it last synced.
    expect status(send("CONFIRM")) == "OK stored"
    power_loss()
    start([])
    expect send_as("next", "MONTHS ANN")
      .ends_with("OK actual day 700 night 450 estimated day 0 night 0")
  })
}

test "a confirmation whose clerk is cut off during a slow save is shown once it's on disk" {
  with_server(() => {
    open_home("ANN")
    _ = send("READ ANN 2026-03-01 20700 7450")
    set_disk_fault(:slow(2s))
    expect write_bytes("clerk", "CONFIRM\n", 200ms).bytes().is_empty()
    scenarios.close("clerk")
    expect send_as("other", "HISTORY ANN") == only_the_opening

    scenarios.wait(10s)
    expect send_as("other", "MONTHS ANN")
      .ends_with("OK actual day 700 night 450 estimated day 0 night 0")
    expect status(send("READ ANN 2026-03-01 20700 7450")) == "ERR too_early"
  })
}

// This runs many times, with a crash, a power loss or a bad disk at each step of the save.
test "whatever fails, a replacement is stored whole or not at all, and a confirmed one is kept" {
  with_server(() => {
    open_home("ANN")
    _ = send("ESTIMATE ANN 2026-01")
    _ = send("REPLACE ANN 2026-02-01 20400 7250 M2 5 10 20")
    reply = simulate(() => send("CONFIRM"))

    at_once = send_as("other", "HISTORY ANN")
    if at_once == only_the_opening {
      expect status(reply) != "OK stored"
    } else {
      expect at_once.ends_with("fitted M2 day 00010 night 00020\nOK")
    }

    // If the clerk was cut off, the save may still be under way, and could end between two reads.
    scenarios.wait(30s)
    history = send_as("other", "HISTORY ANN")
    months = send_as("other", "MONTHS ANN")
    if history == only_the_opening {
      expect status(reply) != "OK stored" and at_once == only_the_opening
      expect months.ends_with("OK actual day 0 night 0 estimated day 318 night 203")
    } else {
      expect status(reply) != "ERR not_saved"
      expect history.ends_with("fitted M2 day 00010 night 00020\nOK")
      expect months.ends_with("OK actual day 400 night 250 estimated day 0 night 0")
    }
  })
}

test "whatever fails, a change is stored whole or not at all, and never twice" {
  with_server(() => {
    open_false_rollover("B")
    (request, heading) = each(
      ("AMEND B 2026-03-01 M1 20600 07380", "- 2026-03-01 amended "),
      ("WITHDRAW B 2026-03-01", "- 2026-03-01 withdrawn "),
    )
    (history, months) = (send("HISTORY B"), send("MONTHS B"))
    expect status(dialogue(request)) == "PROPOSE usual"
    reply = simulate(() => send("CONFIRM"))

    scenarios.wait(30s)
    if send_as("other", "HISTORY B") == history {
      expect not status(reply).starts_with("OK")
      expect send_as("other", "MONTHS B") == months
    } else {
      expect status(reply) != "ERR not_saved"
      expect not status(send("CONFIRM")).starts_with("OK")
      expect send_as("other", "HISTORY B").starts_with(history.trim_suffix("OK") + heading)
      expect send_as("other", "HISTORY B").count(heading) == 1
      expect send_as("other", "MONTHS B")
        .ends_with("OK actual day 1320 night 730 estimated day 0 night 0")
    }
  })
}

// ## Against a plain model

type Clerk = first | second
type Home = ann | bob
type Days = Int where 0 <= it <= 70

table Ending   | text: Str {
  whole        | ""
  run_together | "7"
  point        | ".96"
}

data Slips { swaps: Bool, day: Ending, night: Ending, has_leading_zeros: Bool }

// A call ends with a proposal, which is confirmed at once unless the clerk hesitates.
data Call { clerk: Clerk, home: Home, after: Days, slips: Slips, replaces: Bool, hesitates: Bool }

type Action = call(Call) | confirm(Clerk) | cancel(Clerk) | estimate(Home, Days) | power_cut
type Actions = List<Action> where it.size <= 16

// A household uses 8 kWh each day and 4 each night, on four-digit dials that soon pass zero.
data Household {
  read_on: Date = opened_on,
  estimated_until: Date = opened_on,
  day: Int = 9_700,
  night: Int = 9_850,
  readings: Int = 0,
}

data Proposal { home: Home, before: Household, after: Household }

const opened_on = Date { year: 2022, month: 1, day: 15 }

// Returns the months that have a day in this time.
fn months_between(from: Date, until: Date) -> List<Text> {
  var months = List<Text>(), date = from
  while date < until {
    _ = months.push_unique("{date.year_month()}")
    date = days_after(date, 1)
  }

  months
}

// Reads out the dials with the call's slips, and answers truthfully. Returns the proposal, if any.
fn make_call(call: Call, before: Household) -> Proposal? {
  Call { clerk, home, slips, .. } = call
  date = days_after(before.read_on, call.after)
  (day, night) = ((before.day + 8 * call.after) % 10_000, (before.night + 4 * call.after) % 10_000)
  (first, second) = if slips.swaps { (night, day) } else { (day, night) }
  width = if slips.has_leading_zeros { 4 } else { 1 }
  said_day = first.zero_pad(width) + slips.day.text
  said_night = second.zero_pad(width) + slips.night.text
  said = "{home.name} {date} {said_day} {said_night}"
  var reply = send_as(
    clerk.name,
    if call.replaces { "REPLACE {said} N{before.readings} 4 9900 5000" } else { "READ {said}" },
  )
  if call.after == 0 and not call.replaces {
    expect status(reply) == "ERR too_early"
    return none
  }

  truths = [
    ("same_meter", true),
    ("swapped", slips.swaps),
    ("day_tenths", slips.day is :run_together),
    ("night_tenths", slips.night is :run_together),
    ("day_rollover", day < before.day),
    ("night_rollover", night < before.night),
  ]

  // These households never come near a whole turn, so a question about one fails the test.
  var answered = List<Text>()
  while truths.first_where(truth => status(reply) == "ASK {truth.0}") is some((question, is_yes)) {
    answered.push(question)
    reply = send_as(clerk.name, if is_yes { "YES" } else { "NO" })
  }

  if [said_day, said_night].any(word => word.size > 4 or word.has('.')) {
    expect answered.has("day_tenths") == (slips.day is not :point)
    expect answered.has("night_tenths") == (slips.night is not :point)
  }

  expect reply.ends_with(
    "PROPOSE usual {home.name.upper_ascii()} {date} day {day.zero_pad(4)} night {night.zero_pad(4)}"
  )
  after = Household {
    read_on: date,
    day: if call.replaces { 9_900 } else { day },
    night: if call.replaces { 5_000 } else { night },
    readings: before.readings + 1,
  }

  Proposal { home, before, after }
}

fn confirm(clerk: Clerk, edit proposal: Proposal?, edit homes: List<Household>) {
  reply = send_as(clerk.name, "CONFIRM")
  Proposal { home, before, after } = proposal else {
    expect status(reply) == "ERR no_proposal"
    return
  }

  edit household = homes[Int(home)]
  if household.readings != before.readings {
    expect status(reply) == "ERR stale"
    return
  }

  days = time.days_between(before.read_on, after.read_on)
  expect reply.ends_with(
    "OK stored {home.name.upper_ascii()} {after.read_on} used day {8 * days} night {4 * days}"
  )
  household = Household { ..after, estimated_until: household.estimated_until }
  proposal = none
}

fn expect_statement(home: Home, household: Household) {
  reply = send("MONTHS {home.name}")
  rows = reply.lines().filter(line => line.starts_with("- ")).map(line => line.words().list())
  read = rows.filter(row => row[6] != "estimated")
  days = time.days_between(opened_on, household.read_on)
  expect reply.contains("OK actual day {8 * days} night {4 * days} ")
  expect read.sum(row => row[3].to_int() else panic("a number")) == 8 * days
  expect read.sum(row => row[5].to_int() else panic("a number")) == 4 * days

  // A replacement on the day of a reading may also list that day's month, with nothing used.
  expect read.filter(row => row[3] != "0").map(row => copy row[1])
    == months_between(opened_on, household.read_on)
  expect read.all(row => (row[6] == "partial") == (row[1] == "{household.read_on.year_month()}"))
  expect rows.filter(row => row[6] == "estimated").map(row => copy row[1])
    == months_between(household.read_on, household.estimated_until)
}

test "two clerks and two households agree with a plain model" (actions: Actions) {
  with_server(() => {
    var homes = List.filled(2, Household {}), proposals: List<Proposal?> = [none, none]
    for home in Home.all {
      expect status(send("OPEN {home.name} {opened_on} M 4 9700 9850 2920 1460")) == "OK opened"
    }

    for action in actions {
      match action {
        :call(call) => {
          proposals[Int(call.clerk)] = make_call(call, homes[Int(call.home)])
          if not call.hesitates {
            confirm(call.clerk, edit proposals[Int(call.clerk)], edit homes)
          }
        }
        :confirm(clerk) => confirm(clerk, edit proposals[Int(clerk)], edit homes)
        :cancel(clerk) => {
          expect send_as(clerk.name, "CANCEL") == "OK canceled"
          proposals[Int(clerk)] = none
        }
        :estimate(home, days) => {
          edit household = homes[Int(home)]
          month = days_after(household.read_on, days).year_month()
          until = days_after(month.last_day(), 1)
          is_new = until > household.estimated_until
          expect status(send("ESTIMATE {home.name} {month}"))
            == if is_new { "OK estimated" } else { "ERR covered" }
          if is_new { household.estimated_until = until }
        }
        :power_cut => {
          // Only a connection that's open can be closed, so that the next line opens a new one.
          names = ["clerk", "first", "second"]
          for name in names { _ = send_as(name, "HELP") }
          power_loss()
          start([])
          for name in names { scenarios.close(name) }
          proposals = [none, none]
        }
      }

      for home in Home.all { expect_statement(home, homes[Int(home)]) }
    }
  })
}

// ## Changes against a plain model

// The model is just the right readings. What follows from them comes from entering them afresh.
data Row { reading: Reading, is_first: Bool, turns: Turns = meters.no_turns }

type Pick = Int where 0 <= it <= 20
data Dials { day: Dial, night: Dial }
data Admissions { rollovers: Bool, day_turns: Bool, night_turns: Bool }

type Episode =
  | read(after: Days, Dials, new_meter: Dials?)
  | amend(Pick, Dials, [Admissions; 2])
  | withdraw(Pick, [Admissions; 2])
  | estimate(Days)

type Episodes = List<Episode> where it.size <= 16

// On four-digit dials, that's a turn every month or two.
const heavy_use = Usage { day: 90_000, night: 50_000 }

fn entered_afresh(rows: [Row]) -> Account {
  var account = Account.open(rows[0].reading, heavy_use)
  for row in rows[1..] {
    Reading { date, meter, figures } = row.reading
    if row.is_first {
      account.fit_meter(meter, figures)
    } else {
      account.record_reading(date, figures, figures, row.turns)
    }
  }

  account
}

fn expected_after(rows: [Row], until: Date) -> Usage {
  account = entered_afresh(rows)
  seasons.part_of_year(forecasts.yearly_usage(account), account.latest().date, until)
}

fn amounts(usage: Usage) -> Text { "day {usage.day} night {usage.night}" }

fn number(word: Str) -> Int { word.to_int() else panic("a number") }

// Returns the months that MONTHS lists with one of these words, and each one's total.
fn totals(months: Str, bases: [Str]) -> Map<Text, Usage> {
  var found = Map<Text, Usage>()
  for line in months.lines() {
    ["-", month, _, day, _, night, basis] = line.words().list() else continue
    if not bases.has(basis) { continue }
    earlier = found.get(month) else Usage { day: 0, night: 0 }
    found[month] = earlier.plus(Usage { day: number(day), night: number(night) })
  }

  found
}

fn store_row(edit rows: List<Row>, after: Days, dials: Dials, new_meter: Dials?) {
  last = rows[rows.size - 1].reading
  date = days_after(last.date, if new_meter is none { 3 * after + 1 } else { after / 10 * 10 })
  serial: Text = if last.meter.serial == "M1" { "M2" } else { "M1" }
  said = "A {date} {dials.day} {dials.night}"
  reply = store(
    if new_meter is some(new) {
      "REPLACE {said} {serial} 4 {new.day} {new.night}"
    } else {
      "READ {said}"
    },
    ["day_rollover", "night_rollover", "day_turns"],
  )
  [.., day, _, night] = reply.words().list() else panic("the use")
  rows.push(Row {
    reading: Reading {
      date,
      meter: last.meter,
      figures: Figures { day: dials.day, night: dials.night },
    },
    is_first: false,
    turns: Turns { day: number(day) / 10_000, night: number(night) / 10_000 },
  })

  if new_meter is some(new) {
    figures = Figures { day: new.day, night: new.night }
    rows.push(Row {
      reading: Reading { date, meter: Meter { serial, digits: 4 }, figures },
      is_first: true,
    })
  }
}

// Answers the questions that are due about the period that ends at this row, and gives the row its
// turns. Returns whether its use is usual, or none if a rollover was denied.
fn recount_row(
  edit rows: List<Row>,
  at: Int,
  was: Usage,
  admits: Admissions,
  edit reply: Text,
) -> Bool? {
  (last, reading) = (rows[at - 1].reading, rows[at].reading)
  dates = "From {last.date} to {reading.date} "
  moved = [reading.figures.day - last.figures.day, reading.figures.night - last.figures.night]
  for i, dial in ["day", "night"] {
    if moved[i] >= 0 { continue }
    expect reply.starts_with("ASK {dial}_rollover {dates}")
    reply = send(if admits.rollovers { "YES" } else { "NO" })
    if not admits.rollovers { return none }
  }

  forecast = expected_after(rows[..at], reading.date)
  var used = moved.map(it => it.floor_mod(10_000)), is_usual = true
  for i, dial in ["day", "night"] {
    expected = [forecast.day, forecast.night][i]
    var nearest = used[i]
    while (nearest + 10_000 - expected).abs() <= (nearest - expected).abs() { nearest += 10_000 }
    stored_turns = [was.day, was.night][i] / 10_000
    offered = if stored_turns > 0 { used[i] + stored_turns * 10_000 } else { nearest }
    if offered > used[i] {
      expect reply.starts_with("ASK {dial}_turns {dates}")
      expect reply.ends_with("counted {offered} kWh and not {used[i]} kWh?")
      is_yes = [admits.day_turns, admits.night_turns][i]
      reply = send(if is_yes { "YES" } else { "NO" })
      if is_yes { used[i] = offered }
    }

    if used[i] < nearest { is_usual = false }
    if not (expected / 3 - 20 <= used[i] <= expected * 3 + 20) { is_usual = false }
  }

  rows[at].turns = Turns { day: used[0] / 10_000, night: used[1] / 10_000 }
  is_usual
}

// Amends or withdraws the row at this position, and checks each reply. `billed_until` is the first
// day that has never been read or estimated.
fn change_row(
  edit rows: List<Row>,
  at: Int,
  dials: Dials?,
  admissions: [Admissions; 2],
  billed_until: Date,
) {
  Reading { date, meter, .. } = rows[at].reading
  (months, history) = (send("MONTHS A"), send("HISTORY A"))
  was = entered_afresh(rows).entries.map(entry => entry.usage)
  var right = copy rows, periods = List<(Int, Usage)>(), reply = "", outcome = "withdrawn"
  if dials is some(new) {
    right[at].reading = Reading { date, meter, figures: Figures { day: new.day, night: new.night } }
    for end in [at, at + 1] {
      if end < rows.size and not rows[end].is_first { periods.push((end, was[end])) }
    }

    reply = send("AMEND A {date} {meter.serial} {new.day} {new.night}")
    outcome = "day {new.day.zero_pad(4)} night {new.night.zero_pad(4)}"
  } else {
    _ = right.remove(at)
    if at < right.size { periods.push((at, was[at].plus(was[at + 1]))) }
    reply = send("WITHDRAW A {date}")
  }

  var lines = "", is_usual = true
  for i, (end, old_use) in periods {
    verdict = recount_row(edit right, end, old_use, admissions[i], edit reply) else {
      expect reply.starts_with("UNRESOLVED unexplained")
      expect send("MONTHS A") == months and send("HISTORY A") == history
      return
    }

    is_usual = is_usual and verdict
    new_use = entered_afresh(right).entries[end].usage
    lines += "- {right[end - 1].reading.date} to {right[end].reading.date} "
    lines += "use {amounts(new_use)} was {amounts(old_use)}\n"
  }

  expect reply == "{lines}PROPOSE {if is_usual { "usual" } else { "unusual" }} A {date} {outcome}"
  if not is_usual { expect status(send("CONFIRM")) == "ERR unusual" }
  confirmed = send(if is_usual { "CONFIRM" } else { "CONFIRM UNUSUAL" })

  new_months = send("MONTHS A")
  changed = changed_totals(months, new_months)
  expect confirmed == "{changed}OK {if dials is none { "withdrawn" } else { "amended" }} A {date}"
  expect send("HISTORY A").starts_with("{history.trim_suffix("OK")}- {date} ")
  expect send("HISTORY A").ends_with((lines + changed).replace("- ", "-   ") + "OK")

  var estimates = totals(months, ["estimated"]), afresh = entered_afresh(right)
  yearly = forecasts.yearly_usage(afresh)
  if at == right.size or yearly != forecasts.yearly_usage(entered_afresh(rows)) {
    if billed_until > afresh.latest().date { _ = afresh.estimate_until(billed_until, yearly) }
    estimates = totals(wording.months(afresh), ["estimated"])
  }

  expect totals(new_months, ["estimated"]) == estimates
  rows = right
}

fn changed_totals(months: Str, new_months: Str) -> Text {
  bases: [Str; 3] = ["actual", "partial", "estimated"]
  (before, after) = (totals(months, bases), totals(new_months, bases))
  var lines = ""
  for month in Set.of(before.keys() + after.keys()).keys().sorted() {
    was = before.get(month) else Usage { day: 0, night: 0 }
    now = after.get(month) else Usage { day: 0, night: 0 }
    if now != was { lines += "- {month} {amounts(now)} was {amounts(was)}\n" }
  }

  lines
}

fn actual_lines(months: Str) -> List<Text> {
  months.lines().filter(line => not line.contains("estimated")).map(line => copy line)
}

test "after any changes, the actual months are those of the right readings alone" (
  episodes: Episodes,
) {
  with_server(() => {
    date_opened = Date { year: 2012, month: 1, day: 15 }
    expect status(send("OPEN A {date_opened} M1 4 0 0 {heavy_use.day} {heavy_use.night}"))
      == "OK opened"
    meter = Meter { serial: "M1", digits: 4 }
    opening = Reading { date: date_opened, meter, figures: Figures { day: 0, night: 0 } }
    var rows: List<Row> = [Row { reading: opening, is_first: true }]

    // With some history to begin with, most changes have a period on each side.
    for i in 1..=3 {
      store_row(edit rows, 40, Dials { day: 3_000 * i, night: 9_000 - 2_000 * i }, none)
    }

    var billed_until = date_opened
    for episode in episodes {
      billed_until = max(billed_until, rows[rows.size - 1].reading.date)
      match episode {
        :read(after, dials, new_meter) => store_row(edit rows, after, dials, new_meter)
        :amend(pick, dials, admissions) => {
          named = rows[pick % rows.size].reading
          at = rows.find_last_where(
            row => row.reading.date == named.date and row.reading.meter == named.meter
          )
          change_row(edit rows, at else panic("it's there"), dials, admissions, billed_until)
        }
        :withdraw(pick, admissions) => {
          date = rows[pick % rows.size].reading.date
          from_read = List.filled_by(rows.size, i => i).first_where(at => {
            rows[at].reading.date == date
              and not rows[at].is_first
              and rows.get(at + 1)?.is_first != true
          })

          if from_read is some(at) {
            change_row(edit rows, at, none, admissions, billed_until)
          } else {
            expect status(send("WITHDRAW A {date}")) == "ERR meter_figures"
          }
        }
        :estimate(days) => {
          month = days_after(rows[rows.size - 1].reading.date, days).year_month()
          _ = send("ESTIMATE A {month}")
          billed_until = max(billed_until, days_after(month.last_day(), 1))
        }
      }

      months = send("MONTHS A")
      expect actual_lines(months) == actual_lines(wording.months(entered_afresh(rows)))
      expect months.count(" estimated\n") == totals(months, ["estimated"]).size
    }
  })
}
