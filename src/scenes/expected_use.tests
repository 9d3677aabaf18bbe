// What a household is expected to use, which decides its estimates and what's doubted.
import server/scenarios
import ../main { with_server }
import ./clerks { asked, dialogue, send, status, store }
import ./homes { open_home }

with scenarios

test "the same figures are usual after winter months, and doubtful after summer's" {
  with_server(() => {
    open_home("ANN")
    expect status(send("READ ANN 2026-03-01 20700 7800")) == "PROPOSE usual"
    expect send("OPEN BOB 2026-07-01 M2 5 20000 7000 3000 1500") == "OK opened BOB"
    expect status(send("READ BOB 2026-09-01 20700 7800")) == "ASK same_meter"
  })
}

test "once a year has been read, estimates and doubts go by that and not by the declared use" {
  with_server(() => {
    open_home("ANN")
    store("READ ANN 2027-01-01 26000 10000")  // That's twice what was declared.
    expect send("ESTIMATE ANN 2027-01") == "- 2027-01 day 636 night 407\nOK estimated ANN"
    expect send("READ ANN 2027-02-01 26600 10400").contains("- expected use day 636 night 407\n")
  })
}

test "four empty years don't outweigh the latest one, so its whole turn is expected again" {
  with_server(() => {
    expect send("OPEN D 2021-01-01 M1 4 1000 2000 3000 1500") == "OK opened D"
    store("READ D 2025-01-02 1000 2000", is_doubted: true)
    store("READ D 2025-07-01 7000 2750", is_doubted: true)
    store("READ D 2026-01-01 3000 3500", ["day_rollover"])
    expect send("ESTIMATE D 2026-01") == "- 2026-01 day 1273 night 203\nOK estimated D"

    replies = dialogue("READ D 2027-01-01 5000 4300", ["day_turns"])
    expect replies.contains("- expected use day 12000 night 1500\n")
    expect asked(replies).ends_with("day_turns")
    expect replies.ends_with(
      "- use day 12000 night 800\nPROPOSE usual D 2027-01-01 day 5000 night 4300"
    )
  })
}

test "a period with one day in the latest year counts for just that day's share" {
  with_server(() => {
    expect send("OPEN E 2021-01-01 M1 5 00000 00000 3000 1500") == "OK opened E"
    store("READ E 2022-01-02 07000 03500", is_doubted: true)
    store("READ E 2023-01-01 08000 04000", is_doubted: true)
    expect send("READ E 2024-01-01 09000 04500").contains("- expected use day 1023 night 515\n")
  })
}

test "use between two readings on one date counts on the last of the 365 days, but not the first" {
  with_server(() => {
    expect send("OPEN E 2021-01-01 M1 5 00000 00000 3000 1500") == "OK opened E"
    store("READ E 2022-01-01 03000 01500", is_doubted: true)
    store("REPLACE E 2022-01-01 03010 01505 M2 5 00000 00000")
    store("READ E 2023-01-01 02000 01000", is_doubted: true)
    expect send("READ E 2024-01-01 04000 02000").contains("- expected use day 2000 night 1000\n")
    expect send("CANCEL") == "OK canceled"

    store("REPLACE E 2023-01-01 02007 01003 M3 5 00000 00000")
    expect send("READ E 2024-01-01 02000 01000").contains("- expected use day 2007 night 1003\n")
  })
}
