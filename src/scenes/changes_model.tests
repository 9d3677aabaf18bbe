// Compares AMEND and WITHDRAW with a plain model, which is just the right readings. What follows
// from them comes from entering them afresh.
import time { Date }
import server/scenarios
import ../accounts { Account }
import ../forecasts
import ../main { with_server }
import ../meters { Figures, Meter, Reading, Turns, Usage }
import ../replies as wording
import ../samples { Dial, days_after }
import ../seasons
import ./clerks { send, status, store }

with scenarios

data Row { reading: Reading, is_first: Bool, turns: Turns = meters.no_turns }

type Days = Int where 0 <= it <= 70
type Pick = Int where 0 <= it <= 20
data Dials { day: Dial, night: Dial }
data Admissions { rollovers: Bool, day_turns: Bool, night_turns: Bool }

type Episode =
  | read(after: Days, Dials, new_meter: Dials?)
  | amend(Pick, Dials, [Admissions; 2])
  | withdraw(Pick, [Admissions; 2])
  | estimate(Days)

type Episodes = List<Episode> where it.size <= 16

// On four-digit dials, that's a turn every month or two.
const heavy_use = Usage { day: 90_000, night: 50_000 }

fn entered_afresh(rows: [Row]) -> Account {
  var account = Account.open(rows[0].reading, heavy_use)
  for row in rows[1..] {
    Reading { date, meter, figures } = row.reading
    if row.is_first {
      account.fit_meter(meter, figures)
    } else {
      account.record_reading(date, figures, figures, row.turns)
    }
  }

  account
}

fn expected_after(rows: [Row], until: Date) -> Usage {
  account = entered_afresh(rows)
  seasons.part_of_year(forecasts.yearly_usage(account), account.latest().date, until)
}

fn amounts(usage: Usage) -> Text { "day {usage.day} night {usage.night}" }

fn number(word: Str) -> Int { word.to_int() else panic("a number") }

// Returns the months that MONTHS lists with one of these words, and each one's total.
fn totals(months: Str, bases: [Str]) -> Map<Text, Usage> {
  var found = Map<Text, Usage>()
  for line in months.lines() {
    ["-", month, _, day, _, night, basis] = line.words().list() else continue
    if not bases.has(basis) { continue }
    earlier = found.get(month) else Usage { day: 0, night: 0 }
    found[month] = earlier.plus(Usage { day: number(day), night: number(night) })
  }

  found
}

fn store_row(edit rows: List<Row>, after: Days, dials: Dials, new_meter: Dials?) {
  last = rows[rows.size - 1].reading
  date = days_after(last.date, if new_meter is none { 3 * after + 1 } else { after / 10 * 10 })
  serial: Text = if last.meter.serial == "M1" { "M2" } else { "M1" }
  said = "A {date} {dials.day} {dials.night}"
  reply = store(
    if new_meter is some(new) {
      "REPLACE {said} {serial} 4 {new.day} {new.night}"
    } else {
      "READ {said}"
    },
    ["day_rollover", "night_rollover", "day_turns"],
  )
  [.., day, _, night] = reply.words().list() else panic("the use")
  rows.push(Row {
    reading: Reading {
      date,
      meter: last.meter,
      figures: Figures { day: dials.day, night: dials.night },
    },
    is_first: false,
    turns: Turns { day: number(day) / 10_000, night: number(night) / 10_000 },
  })

  if new_meter is some(new) {
    figures = Figures { day: new.day, night: new.night }
    rows.push(Row {
      reading: Reading { date, meter: Meter { serial, digits: 4 }, figures },
      is_first: true,
    })
  }
}

// Answers the questions that are due about the period that ends at this row, and gives the row its
// turns. Returns whether its use is usual, or none if a rollover was denied.
fn recount_row(
  edit rows: List<Row>,
  at: Int,
  was: Usage,
  admits: Admissions,
  edit reply: Text,
) -> Bool? {
  (last, reading) = (rows[at - 1].reading, rows[at].reading)
  dates = "From {last.date} to {reading.date} "
  moved = [reading.figures.day - last.figures.day, reading.figures.night - last.figures.night]
  for i, dial in ["day", "night"] {
    if moved[i] >= 0 { continue }
    expect reply.starts_with("ASK {dial}_rollover {dates}")
    reply = send(if admits.rollovers { "YES" } else { "NO" })
    if not admits.rollovers { return none }
  }

  forecast = expected_after(rows[..at], reading.date)
  var used = moved.map(it => it.floor_mod(10_000)), is_usual = true
  for i, dial in ["day", "night"] {
    expected = [forecast.day, forecast.night][i]
    var nearest = used[i]
    while (nearest + 10_000 - expected).abs() <= (nearest - expected).abs() { nearest += 10_000 }
    stored_turns = [was.day, was.night][i] / 10_000
    offered = if stored_turns > 0 { used[i] + stored_turns * 10_000 } else { nearest }
    if offered > used[i] {
      expect reply.starts_with("ASK {dial}_turns {dates}")
      expect reply.ends_with("counted {offered} kWh and not {used[i]} kWh?")
      is_yes = [admits.day_turns, admits.night_turns][i]
      reply = send(if is_yes { "YES" } else { "NO" })
      if is_yes { used[i] = offered }
    }

    if used[i] < nearest { is_usual = false }
    if not (expected / 3 - 20 <= used[i] <= expected * 3 + 20) { is_usual = false }
  }

  rows[at].turns = Turns { day: used[0] / 10_000, night: used[1] / 10_000 }
  is_usual
}

// Amends or withdraws the row at this position, and checks each reply. `billed_until` is the first
// day that has never been read or estimated.
fn change_row(
  edit rows: List<Row>,
  at: Int,
  dials: Dials?,
  admissions: [Admissions; 2],
  billed_until: Date,
) {
  Reading { date, meter, .. } = rows[at].reading
  (months, history) = (send("MONTHS A"), send("HISTORY A"))
  was = entered_afresh(rows).entries.map(entry => entry.usage)
  var right = copy rows, periods = List<(Int, Usage)>(), reply = "", outcome = "withdrawn"
  if dials is some(new) {
    right[at].reading = Reading { date, meter, figures: Figures { day: new.day, night: new.night } }
    for end in [at, at + 1] {
      if end < rows.size and not rows[end].is_first { periods.push((end, was[end])) }
    }

    reply = send("AMEND A {date} {meter.serial} {new.day} {new.night}")
    outcome = "day {new.day.zero_pad(4)} night {new.night.zero_pad(4)}"
  } else {
    _ = right.remove(at)
    if at < right.size { periods.push((at, was[at].plus(was[at + 1]))) }
    reply = send("WITHDRAW A {date}")
  }

  var lines = "", is_usual = true
  for i, (end, old_use) in periods {
    verdict = recount_row(edit right, end, old_use, admissions[i], edit reply) else {
      expect reply.starts_with("UNRESOLVED unexplained")
      expect send("MONTHS A") == months and send("HISTORY A") == history
      return
    }

    is_usual = is_usual and verdict
    new_use = entered_afresh(right).entries[end].usage
    lines += "- {right[end - 1].reading.date} to {right[end].reading.date} "
    lines += "use {amounts(new_use)} was {amounts(old_use)}\n"
  }

  expect reply == "{lines}PROPOSE {if is_usual { "usual" } else { "unusual" }} A {date} {outcome}"
  if not is_usual { expect status(send("CONFIRM")) == "ERR unusual" }
  confirmed = send(if is_usual { "CONFIRM" } else { "CONFIRM UNUSUAL" })

  new_months = send("MONTHS A")
  changed = changed_totals(months, new_months)
  expect confirmed == "{changed}OK {if dials is none { "withdrawn" } else { "amended" }} A {date}"
  expect send("HISTORY A").starts_with("{history.trim_suffix("OK")}- {date} ")
  expect send("HISTORY A").ends_with((lines + changed).replace("- ", "-   ") + "OK")

  var estimates = totals(months, ["estimated"]), afresh = entered_afresh(right)
  yearly = forecasts.yearly_usage(afresh)
  if at == right.size or yearly != forecasts.yearly_usage(entered_afresh(rows)) {
    if billed_until > afresh.latest().date { _ = afresh.estimate_until(billed_until) }
    estimates = totals(wording.months(afresh), ["estimated"])
  }

  expect totals(new_months, ["estimated"]) == estimates
  rows = right
}

fn changed_totals(months: Str, new_months: Str) -> Text {
  bases: [Str; 3] = ["actual", "partial", "estimated"]
  (before, after) = (totals(months, bases), totals(new_months, bases))
  var lines = ""
  for month in Set.of(before.keys() + after.keys()).keys().sorted() {
    was = before.get(month) else Usage { day: 0, night: 0 }
    now = after.get(month) else Usage { day: 0, night: 0 }
    if now != was { lines += "- {month} {amounts(now)} was {amounts(was)}\n" }
  }

  lines
}

fn actual_lines(months: Str) -> List<Text> {
  months.lines().filter(line => not line.contains("estimated")).map(line => copy line)
}

test "after any changes, the actual months are those of the right readings alone" (
  episodes: Episodes,
) {
  with_server(() => {
    date_opened = Date { year: 2012, month: 1, day: 15 }
    expect status(send("OPEN A {date_opened} M1 4 0 0 {heavy_use.day} {heavy_use.night}"))
      == "OK opened"
    meter = Meter { serial: "M1", digits: 4 }
    opening = Reading { date: date_opened, meter, figures: Figures { day: 0, night: 0 } }
    var rows: List<Row> = [Row { reading: opening, is_first: true }]

    // With some history to begin with, most changes have a period on each side.
    for i in 1..=3 {
      store_row(edit rows, 40, Dials { day: 3_000 * i, night: 9_000 - 2_000 * i }, none)
    }

    var billed_until = date_opened
    for episode in episodes {
      billed_until = max(billed_until, rows[rows.size - 1].reading.date)
      match episode {
        :read(after, dials, new_meter) => store_row(edit rows, after, dials, new_meter)
        :amend(pick, dials, admissions) => {
          named = rows[pick % rows.size].reading
          at = rows.find_last_where(
            row => row.reading.date == named.date and row.reading.meter == named.meter
          )
          change_row(edit rows, at else panic("it's there"), dials, admissions, billed_until)
        }
        :withdraw(pick, admissions) => {
          date = rows[pick % rows.size].reading.date
          from_read = List.filled_by(rows.size, i => i).first_where(at => {
            rows[at].reading.date == date
              and not rows[at].is_first
              and rows.get(at + 1)?.is_first != true
          })

          if from_read is some(at) {
            change_row(edit rows, at, none, admissions, billed_until)
          } else {
            expect status(send("WITHDRAW A {date}")) == "ERR meter_figures"
          }
        }
        :estimate(days) => {
          month = days_after(rows[rows.size - 1].reading.date, days).year_month()
          _ = send("ESTIMATE A {month}")
          billed_until = max(billed_until, days_after(month.last_day(), 1))
        }
      }

      months = send("MONTHS A")
      expect actual_lines(months) == actual_lines(wording.months(entered_afresh(rows)))
      expect months.count(" estimated\n") == totals(months, ["estimated"]).size
    }
  })
}
