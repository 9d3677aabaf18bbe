// Whole turns of a dial, which its figures can't show, in READ and REPLACE.
import server/scenarios { power_loss, start }
import ../main { with_server }
import ../samples { Position }
import ./clerks { asked, dialogue, send, status }
import ./homes { open_heavy_user }
import ../meters

with scenarios

test "a whole turn that's agreed to counts in the months, the history and the next forecast" {
  with_server(() => {
    open_heavy_user("A")
    expect dialogue("READ A 2022-01-01 3000 3500", ["day_turns"]).ends_with("""
      ASK day_turns Has the day dial gone all the way round, so that it counted 12000 kWh and not 2000 kWh?
      - the day use includes 1 whole turn of the dial
      - use day 12000 night 1500
      PROPOSE usual A 2022-01-01 day 3000 night 3500
      """)
    expect send("MONTHS A") == "OK actual day 0 night 0 estimated day 0 night 0"

    stored = send("CONFIRM")
    expect stored.starts_with("- 2021-01 day 1273 night ")
    expect stored.ends_with("OK stored A 2022-01-01 used day 12000 night 1500")

    power_loss()
    start([])
    scenarios.close("clerk")
    expect send("HISTORY A")
      .contains("- 2022-01-01 read M1 day 3000 night 3500 turns day 1 night 0\n")
    next_year = dialogue("READ A 2023-01-01 5000 5000")
    expect next_year.contains("- expected use day 12000 night 1500\n")
    expect asked(next_year).ends_with(" day_turns")
  })
}

test "a tie is asked about, and a turn that's denied isn't counted and leaves the use unusual" {
  with_server(() => {
    open_heavy_user("A")
    nearer = dialogue("READ A 2022-01-01 8001 3500")
    expect not asked(nearer).contains("turns")
    expect nearer.ends_with(
      "- use day 7001 night 1500\nPROPOSE usual A 2022-01-01 day 8001 night 3500"
    )

    expect dialogue("READ A 2022-01-01 8000 3500").ends_with("""
      ASK day_turns Has the day dial gone all the way round, so that it counted 17000 kWh and not 7000 kWh?
      - use day 7000 night 1500
      PROPOSE unusual A 2022-01-01 day 8000 night 3500
      """)
    expect status(send("CONFIRM")) == "ERR unusual"
    expect send("CONFIRM UNUSUAL").ends_with("used day 7000 night 1500")
    expect send("HISTORY A").contains("- 2022-01-01 read M1 day 8000 night 3500\n")
  })
}

test "one dial may only have passed zero while the other made two whole turns" {
  with_server(() => {
    expect send("OPEN C 2020-01-01 M1 4 1000 2000 3000 8000") == "OK opened C"
    replies = dialogue("READ C 2023-01-01 0100 6000", ["day_rollover", "night_turns"])
    expect replies.contains("- expected use day 9009 night 24032\n")
    expect asked(replies).ends_with(" day_rollover night_turns")
    expect replies.ends_with("""
      ASK night_turns Has the night dial gone all the way round, so that it counted 24000 kWh and not 4000 kWh?
      - the day dial passed zero
      - the night use includes 2 whole turns of the dial
      - use day 9100 night 24000
      PROPOSE usual C 2023-01-01 day 0100 night 6000
      """)
    expect send("CONFIRM").ends_with("OK stored C 2023-01-01 used day 9100 night 24000")
    expect send("HISTORY C").contains(" night 6000 turns day 0 night 2\n")
  })
}

test "the whole turns of a meter that's being replaced count too" {
  with_server(() => {
    open_heavy_user("A")
    _ = dialogue("REPLACE A 2022-01-01 3000 3500 M2 5 00000 00000", ["day_turns"])
    expect status(send("CONFIRM")) == "OK stored"
    expect send("MONTHS A").ends_with("OK actual day 12000 night 1500 estimated day 0 night 0")
  })
}

// These are in ten-thousandths of a turn. The real use is within half a turn of what's expected.
type Forecast = Int where 0 <= it <= 40_000
type Surprise = Int where -4_999 <= it <= 5_000
data Register { start: Position, expected: Forecast, surprise: Surprise, admits_turns: Bool }

test "a household is charged for all that its dials counted, less only the turns that it denies" (
  digits: meters.Digits,
  registers: [Register; 2],
  replaces: Bool,
) {
  turn = 10.pow(digits)
  unit = turn / 10_000
  starts = registers.map(it => it.start * unit)
  yearly = registers.map(it => it.expected * unit)
  used = registers.map(it => max(it.expected + it.surprise, 0) * unit)
  shown = [0, 1].map(i => (starts[i] + used[i]) % turn)
  charged = [0, 1].map(i => if registers[i].admits_turns { used[i] } else { used[i] % turn })

  var yes_to = List<Text>(), turns_questions = List<Text>()
  for i, dial in ["day", "night"] {
    if starts[i] + used[i] >= turn { yes_to.push("{dial}_rollover") }
    if registers[i].admits_turns { yes_to.push("{dial}_turns") }
    if used[i] >= turn {
      turns_questions.push(
        "ASK {dial}_turns Has the {dial} dial gone all the way round, so that it counted {used[i]} kWh and not {used[i] % turn} kWh?"
      )
    }
  }

  with_server(() => {
    expect send("OPEN A 2021-01-01 M1 {digits} {starts[0]} {starts[1]} {yearly[0]} {yearly[1]}")
      == "OK opened A"
    said = "A 2022-01-01 {shown[0]} {shown[1]}"
    replies = dialogue(
      if replaces { "REPLACE {said} M2 5 0 0" } else { "READ {said}" },
      yes_to.map(it => it[..]),
    )
    expect replies.lines().filter(line => line.contains("_turns ")).map(line => copy line)
      == turns_questions
    expect replies.contains("- use day {charged[0]} night {charged[1]}\n")
    if charged != used { expect status(replies) == "PROPOSE unusual" }

    expect status(send("CONFIRM UNUSUAL")) == "OK stored"
    expect send("MONTHS A").contains("OK actual day {charged[0]} night {charged[1]} ")
  })
}
