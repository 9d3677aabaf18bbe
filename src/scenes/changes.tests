// Putting a stored reading right, by AMEND or WITHDRAW.
import server/scenarios { power_loss, start }
import ../main { with_server }
import ./clerks { asked, dialogue, send, send_as, status, store }
import ./homes { open_false_rollover, open_heavy_user, open_home, open_misheard, open_replaced }

with scenarios

// ## Amending a reading

test "the latest reading is amended, the next one goes by it, and the history shows both" {
  with_server(() => {
    open_misheard("A")
    expect send("AMEND A 2026-03-01 M1 20600 07380") == """
      - 2026-01-01 to 2026-03-01 use day 600 night 380 was day 1600 night 380
      PROPOSE usual A 2026-03-01 day 20600 night 07380
      """
    expect send("CONFIRM") == """
      - 2026-01 day 321 night 205 was day 856 night 205
      - 2026-02 day 279 night 175 was day 744 night 175
      OK amended A 2026-03-01
      """
    expect status(send("CONFIRM")) == "ERR no_proposal"

    expect send("READ A 2026-06-01 21320 07730") == """
      - last 2026-03-01 M1 day 20600 night 07380
      - expected use day 729 night 366
      - use day 720 night 350
      PROPOSE usual A 2026-06-01 day 21320 night 07730
      """
    expect status(send("CONFIRM")) == "OK stored"
    power_loss()
    start([])
    expect send_as("next", "HISTORY A") == """
      - 2026-01-01 fitted M1 day 20000 night 07000
      - 2026-03-01 read M1 day 21600 night 07380
      -   2026-01 day 856 night 205
      -   2026-02 day 744 night 175
      - 2026-03-01 amended M1 day 20600 night 07380 was day 21600 night 07380
      -   2026-01-01 to 2026-03-01 use day 600 night 380 was day 1600 night 380
      -   2026-01 day 321 night 205 was day 856 night 205
      -   2026-02 day 279 night 175 was day 744 night 175
      - 2026-06-01 read M1 day 21320 night 07730
      -   2026-03 day 271 night 152
      -   2026-04 day 232 night 112
      -   2026-05 day 217 night 86
      OK
      """
  })
}

test "an amendment forgets a false rollover, and leaves the months that the true figures give" {
  with_server(() => {
    open_false_rollover("B")
    expect send("AMEND B 2026-03-01 M1 20600 07380") == """
      - 2026-01-01 to 2026-03-01 use day 600 night 380 was day 1600 night 380
      - 2026-03-01 to 2026-06-01 use day 720 night 350 was day 99720 night 350
      PROPOSE usual B 2026-03-01 day 20600 night 07380
      """
    confirmed = send("CONFIRM")
    expect confirmed.lines().size == 6
    expect confirmed.lines()[2] == "- 2026-03 day 271 night 152 was day 37665 night 152"

    open_home("A")
    store("READ A 2026-03-01 20600 07380")
    store("READ A 2026-06-01 21320 07730")
    expect send("MONTHS B") == send("MONTHS A")
    expect send("MONTHS B").ends_with("OK actual day 1320 night 730 estimated day 0 night 0")
  })
}

test "a meter's first and final figures each have one period" {
  with_server(() => {
    open_replaced("E")
    expect send("AMEND E 2026-03-01 M2 00012 00003") == """
      - 2026-03-01 to 2026-06-01 use day 720 night 350 was day 608 night 322
      PROPOSE usual E 2026-03-01 day 00012 night 00003
      """
    expect status(send("CONFIRM")) == "OK amended"
    expect send("AMEND E 2026-03-01 M1 20650 07380") == """
      - 2026-01-01 to 2026-03-01 use day 650 night 380 was day 600 night 380
      PROPOSE usual E 2026-03-01 day 20650 night 07380
      """
    expect status(send("CONFIRM")) == "OK amended"
    expect send("MONTHS E").ends_with("OK actual day 1370 night 730 estimated day 0 night 0")

    // The old meter's label is now expected to have the amended figures.
    expect send("READ E 2026-07-01 20650 07380").contains("M2 replaced M1 on 2026-03-01.")
  })
}

test "an amendment has to name a stored reading, and fit its dials" {
  with_server(() => {
    open_replaced("E")
    for (arguments, reason) in [
      ("E 2026-06-01 M1 00732 00353", "no_reading"),
      ("E 2026-05-01 M2 00732 00353", "no_reading"),
      ("E 2026-06-01 M2 007320 00353", "too_many_digits"),
      ("E 2026-06-01 M2 00732 100000", "too_many_digits"),
      ("E 2026-06-01 M2 1000000000 0", "bad_figure"),
      ("E 2026-06-01 M/2 00732 00353", "bad_label"),
      ("E 2027-06-01 M2 00732 00353", "future"),
      ("F 2026-06-01 M2 00732 00353", "missing"),
    ] {
      expect status(send("AMEND {arguments}")) == "ERR {reason}"
    }
  })
}

test "first figures with no reading after them have no period, and leave the estimates alone" {
  with_server(() => {
    open_home("A")
    _ = send("ESTIMATE A 2026-02")
    months = send("MONTHS A")
    expect send("amend a 2026-01-01 m1 2000 700")
      == "PROPOSE usual A 2026-01-01 day 02000 night 00700"
    expect send("CONFIRM") == "OK amended A 2026-01-01"
    expect send("MONTHS A") == months
    expect send("READ A 2026-03-01 2600 1080").contains("- use day 600 night 380\n")
  })
}

test "of several readings with one date and serial, the last is amended" {
  with_server(() => {
    open_home("A")
    store("READ A 2026-03-01 20600 07380")
    store("REPLACE A 2026-03-01 20604 07380 M2 5 0 0")
    expect store("AMEND A 2026-03-01 M1 20607 07380")
      == "- 2026-03 day 7 night 0 was day 4 night 0\nOK amended A 2026-03-01"
  })
}

test "a wrong answer about turns is put right with the same figures" {
  with_server(() => {
    open_heavy_user("F")
    store("READ F 2022-01-01 3000 3500", is_doubted: true)
    expect dialogue("AMEND F 2022-01-01 M1 3000 3500", ["day_turns"]) == """
      ASK day_turns From 2021-01-01 to 2022-01-01 did the day dial go all the way round, so that it counted 12000 kWh and not 2000 kWh?
      - 2021-01-01 to 2022-01-01 use day 12000 night 1500 was day 2000 night 1500
      PROPOSE usual F 2022-01-01 day 3000 night 3500
      """
    expect send("CONFIRM").starts_with("- 2021-01 day 1273 night 203 was day 212 night 203\n")

    // The turn is forgotten by the next amendment, unless it's agreed to again.
    expect dialogue("AMEND F 2022-01-01 M1 3000 3500").ends_with("""
      - 2021-01-01 to 2022-01-01 use day 2000 night 1500 was day 12000 night 1500
      PROPOSE unusual F 2022-01-01 day 3000 night 3500
      """)
  })
}

test "the later period's turns go by what was just said about the earlier one" {
  with_server(() => {
    open_heavy_user("A")
    store("READ A 2022-01-01 3000 3500", is_doubted: true)
    store("READ A 2023-01-01 5000 5000")
    amendment = "AMEND A 2022-01-01 M1 3000 3500"
    expect asked(dialogue(amendment)) == "day_turns"

    expect send(amendment).starts_with("ASK day_turns From 2021-01-01 to 2022-01-01 ")
    expect send("YES").starts_with("ASK day_turns From 2022-01-01 to 2023-01-01 ")
    expect send("NO") == """
      - 2021-01-01 to 2022-01-01 use day 12000 night 1500 was day 2000 night 1500
      - 2022-01-01 to 2023-01-01 use day 2000 night 1500 was day 2000 night 1500
      PROPOSE unusual A 2022-01-01 day 3000 night 3500
      """
  })
}

test "an amendment above the next reading needs a rollover, and stores nothing until it's confirmed" {
  with_server(() => {
    open_misheard("A")
    store("AMEND A 2026-03-01 M1 20600 07380")
    store("READ A 2026-06-01 21320 07730")
    before = [send("MONTHS A"), send("HISTORY A")]

    amendment = "AMEND A 2026-03-01 M1 21400 07380"
    expect send(amendment)
      == "ASK day_rollover From 2026-03-01 to 2026-06-01 the day dial went from 21400 to 21320. Did it pass 99999 and begin again from zero?"
    expect status(send("CONFIRM UNUSUAL")) == "ERR no_proposal"
    expect send("NO").starts_with("UNRESOLVED unexplained")
    expect status(send("YES")) == "ERR no_question"
    expect status(send("CONFIRM UNUSUAL")) == "ERR no_proposal"

    expect dialogue(amendment, ["day_rollover"]).ends_with("""
      - 2026-03-01 to 2026-06-01 use day 99920 night 350 was day 720 night 350
      PROPOSE unusual A 2026-03-01 day 21400 night 07380
      """)
    expect status(send("CONFIRM")) == "ERR unusual"
    expect send("CANCEL") == "OK canceled"
    expect status(send("CONFIRM UNUSUAL")) == "ERR no_proposal"
    expect [send("MONTHS A"), send("HISTORY A")] == before
  })
}

test "an amendment goes by each period's own old use, so a turn that two only make together goes" {
  with_server(() => {
    expect send("OPEN A 2024-01-01 M1 4 1000 2000 3000 1500") == "OK opened A"
    store("READ A 2025-01-01 7000 3500")
    store("READ A 2026-01-01 3000 5000", ["day_rollover"])
    expect send("AMEND A 2025-01-01 M1 2000 3500") == """
      - 2024-01-01 to 2025-01-01 use day 1000 night 1500 was day 6000 night 1500
      - 2025-01-01 to 2026-01-01 use day 1000 night 1500 was day 6000 night 1500
      PROPOSE usual A 2025-01-01 day 2000 night 3500
      """
  })
}

test "a stored turn is asked about beside an expected one, and after any rollovers" {
  with_server(() => {
    expect send("OPEN C 2021-01-01 M1 4 1000 2000 12000 12000") == "OK opened C"
    store("READ C 2022-01-01 3000 4000", ["day_turns"])
    expect dialogue("AMEND C 2022-01-01 M1 3100 4100", ["day_turns", "night_turns"]) == """
      ASK day_turns From 2021-01-01 to 2022-01-01 did the day dial go all the way round, so that it counted 12100 kWh and not 2100 kWh?
      ASK night_turns From 2021-01-01 to 2022-01-01 did the night dial go all the way round, so that it counted 12100 kWh and not 2100 kWh?
      - 2021-01-01 to 2022-01-01 use day 12100 night 12100 was day 12000 night 2000
      PROPOSE usual C 2022-01-01 day 3100 night 4100
      """
    expect send("CANCEL") == "OK canceled"

    replies =
      dialogue("AMEND C 2022-01-01 M1 0500 1500", ["day_rollover", "night_rollover", "day_turns"])
    expect asked(replies) == "day_rollover night_rollover day_turns"
    expect replies.ends_with("""
      - 2021-01-01 to 2022-01-01 use day 19500 night 9500 was day 12000 night 2000
      PROPOSE usual C 2022-01-01 day 0500 night 1500
      """)
  })
}

// ## Withdrawing a reading

test "a withdrawn reading's two periods are counted as one, and it never matches again" {
  with_server(() => {
    open_false_rollover("C")
    history = send("HISTORY C").trim_suffix("OK")
    expect dialogue("WITHDRAW C 2026-03-01") == """
      ASK day_turns From 2026-01-01 to 2026-06-01 did the day dial go all the way round, so that it counted 101320 kWh and not 1320 kWh?
      - 2026-01-01 to 2026-06-01 use day 1320 night 730 was day 101320 night 730
      PROPOSE usual C 2026-03-01 withdrawn
      """
    confirmed = send("CONFIRM")
    expect confirmed.starts_with("- 2026-01 day 317 night 200 was day 856 night 205\n")
    expect confirmed.ends_with("\nOK withdrawn C 2026-03-01")
    expect send("HISTORY C").starts_with(
      history + """
        - 2026-03-01 withdrawn M1 day 21600 night 07380
        -   2026-01-01 to 2026-06-01 use day 1320 night 730 was day 101320 night 730
        -   2026-01 day 317 night 200 was day 856 night 205
        """
    )
    expect status(send("WITHDRAW C 2026-03-01")) == "ERR no_reading"
    expect status(send("AMEND C 2026-03-01 M1 20600 07380")) == "ERR no_reading"
  })
}

test "a withdrawal asks again about a rollover, naming the dates on either side" {
  with_server(() => {
    open_home("ANN", "20000 99800")
    store("READ ANN 2026-03-01 20600 00180", ["night_rollover"])
    store("READ ANN 2026-06-01 21320 00530")
    expect send("WITHDRAW ANN 2026-03-01")
      == "ASK night_rollover From 2026-01-01 to 2026-06-01 the night dial went from 99800 to 00530. Did it pass 99999 and begin again from zero?"
    expect send("YES")
      .starts_with("- 2026-01-01 to 2026-06-01 use day 1320 night 730 was day 1320 night 730\n")
  })
}

test "two periods that add up to a whole turn keep it after a yes, and so does an amendment" {
  with_server(() => {
    expect send("OPEN A 2024-01-01 M1 4 1000 2000 3000 1500") == "OK opened A"
    store("READ A 2025-01-01 7000 3500")
    store("READ A 2026-01-01 3000 5000", ["day_rollover"])
    expect dialogue("WITHDRAW A 2025-01-01", ["day_turns"]) == """
      ASK day_turns From 2024-01-01 to 2026-01-01 did the day dial go all the way round, so that it counted 12000 kWh and not 2000 kWh?
      - 2024-01-01 to 2026-01-01 use day 12000 night 3000 was day 12000 night 3000
      PROPOSE usual A 2025-01-01 withdrawn
      """
    expect status(send("CONFIRM")) == "OK withdrawn"
    expect send("MONTHS A").ends_with("OK actual day 12000 night 3000 estimated day 0 night 0")

    replies = dialogue("AMEND A 2026-01-01 M1 3100 5000")
    expect asked(replies) == "day_turns"
    expect replies.contains("counted 12100 kWh and not 2100 kWh?")
  })
}

test "the turns that were stored are asked about in place of those that are expected" {
  with_server(() => {
    expect send("OPEN B 2021-01-01 M1 4 1000 2000 9000 1500") == "OK opened B"
    store("READ B 2022-01-01 7000 3500", is_doubted: true)
    store("READ B 2023-01-01 3000 5000", ["day_rollover"])

    // A turn more would be nearer to the 18,000 kWh that's expected.
    expect dialogue("WITHDRAW B 2022-01-01", ["day_turns"]) == """
      ASK day_turns From 2021-01-01 to 2023-01-01 did the day dial go all the way round, so that it counted 12000 kWh and not 2000 kWh?
      - 2021-01-01 to 2023-01-01 use day 12000 night 3000 was day 12000 night 3000
      PROPOSE unusual B 2022-01-01 withdrawn
      """
  })
}

test "the latest reading's period is estimated afresh, and its dates can be read again" {
  with_server(() => {
    open_home("D")
    _ = send("ESTIMATE D 2026-01")
    store("READ D 2026-02-15 21200 07290")
    _ = send("ESTIMATE D 2026-03")
    expect send("WITHDRAW D 2026-02-15") == "PROPOSE usual D 2026-02-15 withdrawn"
    expect send("CONFIRM") == """
      - 2026-01 day 318 night 203 was day 837 night 203
      - 2026-02 day 276 night 172 was day 535 night 173
      - 2026-03 day 275 night 160 was day 343 night 159
      OK withdrawn D 2026-02-15
      """
    expect send("MONTHS D") == """
      - 2026-01 day 318 night 203 estimated
      - 2026-02 day 276 night 172 estimated
      - 2026-03 day 275 night 160 estimated
      OK actual day 0 night 0 estimated day 869 night 535
      """

    expect status(send("READ D 2026-02-15 20450 07290")) == "PROPOSE usual"
    expect status(send("CONFIRM")) == "OK stored"
    expect send("MONTHS D").contains("- 2026-02 day 138 night 86 estimated\n")
  })
}

test "the latest reading goes with its turn, and nothing is asked" {
  with_server(() => {
    open_heavy_user("B")
    expect store("READ B 2022-01-01 3400 3500", ["day_turns"])
      .ends_with("used day 12400 night 1500")
    expect send("WITHDRAW B 2022-01-01") == "PROPOSE usual B 2022-01-01 withdrawn"
    expect status(send("CONFIRM")) == "OK withdrawn"
    expect send("MONTHS B").ends_with("OK actual day 0 night 0 estimated day 12000 night 1500")
  })
}

test "the rest of a freed month can be estimated, and a reading revises the month as one" {
  with_server(() => {
    open_home("D")
    store("READ D 2026-02-15 21200 07290")
    store("WITHDRAW D 2026-02-15")
    expect status(send("ESTIMATE D 2026-01")) == "ERR covered"
    expect send("ESTIMATE D 2026-02") == "- 2026-02 day 137 night 86\nOK estimated D"
    expect send("MONTHS D").contains("estimated\n- 2026-02 day 275 night 173 estimated\nOK")
    expect store("READ D 2026-03-01 20600 07380")
      .contains("- 2026-02 day 279 night 175 was day 275 night 173\n")
  })
}

test "first and final figures can't be withdrawn, but a reading on the same date can" {
  with_server(() => {
    open_replaced("E")
    expect status(send("WITHDRAW E 2026-03-01")) == "ERR meter_figures"
    expect status(send("WITHDRAW E 2026-01-01")) == "ERR meter_figures"

    store("REPLACE E 2026-06-01 00736 00353 M3 5 0 0")
    expect store("WITHDRAW E 2026-06-01")
      .ends_with("- 2026-06 day 0 night 0 was day 4 night 0\nOK withdrawn E 2026-06-01")
    expect status(send("WITHDRAW E 2026-06-01")) == "ERR meter_figures"
    expect send("MONTHS E").ends_with("OK actual day 1212 night 702 estimated day 0 night 0")
  })
}
