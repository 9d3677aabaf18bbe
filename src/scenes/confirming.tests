// When a proposal is stored, and when its dialogue is dropped.
import tasks
import server/scenarios { write_bytes }
import ../main { with_server }
import ./clerks { dialogue, send, send_as, status, store }
import ./homes { only_the_opening, open_home, open_misheard }

with scenarios

test "a confirmed reading is shared among the months since the last one" {
  with_server(() => {
    open_home("ANN")
    expect send("READ ANN 2026-03-01 20700 7450") == """
      - last 2026-01-01 M1 day 20000 night 07000
      - expected use day 594 night 376
      - use day 700 night 450
      PROPOSE usual ANN 2026-03-01 day 20700 night 07450
      """
    expect send("CONFIRM") == """
      - 2026-01 day 374 night 243
      - 2026-02 day 326 night 207
      OK stored ANN 2026-03-01 used day 700 night 450
      """
    expect status(send("CONFIRM")) == "ERR no_proposal"
    expect status(send("READ ANN 2026-03-01 20700 7450")) == "ERR too_early"
    expect status(send("READ ANN 2026-02-01 20300 7200")) == "ERR too_early"
  })
}

test "a proposal is dropped by CANCEL, and by another reading even if that's refused" {
  with_server(() => {
    open_home("ANN")
    for (line, reply) in [
      ("CANCEL", "OK canceled"),
      ("READ BOB 2026-03-01 1 1", "ERR missing"),
      ("READ ANN 2026-03-01 20700", "ERR arguments"),
      ("REPLACE ANN", "ERR arguments"),
      ("AMEND ANN", "ERR arguments"),
      ("WITHDRAW ANN 2026-02-01", "ERR no_reading"),
      ("READ ANN 2026-03-01 20700 123456789", "ERR too_many_digits"),
    ] {
      expect status(send("READ ANN 2026-03-01 20700 7450")).starts_with("PROPOSE")
      expect status(send(line)) == reply
      expect status(send("CONFIRM")) == "ERR no_proposal"
    }
  })
}

test "a proposal outlasts other requests, and only a well-formed CONFIRM stores it" {
  with_server(() => {
    open_home("ANN")
    expect status(send("YES")) == "ERR no_question"
    expect status(send("READ ANN 2026-03-01 20700 7450")) == "PROPOSE usual"
    for line in [
      "YES",
      "NO",
      "CONFIRM NO",
      "HELP",
      "MONTHS ANN",
      "ESTIMATE ANN 2026-01",
      "OPEN BOB 2026-01-01 M2 5 0 0 1 1",
    ] {
      _ = send(line)
      expect send("HISTORY ANN") == only_the_opening
    }

    expect send("CONFIRM").ends_with("OK stored ANN 2026-03-01 used day 700 night 450")
  })
}

test "a dialogue is dropped after 30 idle minutes, and not before" {
  with_server(() => {
    open_home("ANN")
    expect status(send("READ ANN 2026-03-01 7450 20700")) == "ASK swapped"
    scenarios.wait(29m, jumps: 10)
    expect status(send("YES")) == "PROPOSE usual"
    scenarios.wait(31m, jumps: 10)
    expect write_bytes("clerk", "CONFIRM\n", 5s).is_closed()
    expect send_as("other", "HISTORY ANN") == only_the_opening
  })
}

test "one clerk can't confirm another's proposal" {
  with_server(() => {
    open_home("ANN")
    expect status(send("READ ANN 2026-03-01 20700 7450")).starts_with("PROPOSE")
    expect status(send_as("other", "CONFIRM")) == "ERR no_proposal"
  })
}

test "when three clerks confirm readings of one meter at once, only one is stored" {
  with_server(() => {
    open_home("ANN")
    for i in 0..3 {
      _ = send_as("clerk-{i}", "READ ANN 2026-03-0{i + 1} 20700 7450")
    }

    outcomes =
      simulate(only: [], () => tasks.map_index(3, i => status(send_as("clerk-{i}", "CONFIRM"))))
    expect outcomes.sorted() == ["ERR stale", "ERR stale", "OK stored"]
  })
}

test "a correction is forgotten if the clerk hangs up before confirming it" {
  with_server(() => {
    open_home("ANN")
    expect status(send("READ ANN 2026-03-01 7450 20700")) == "ASK swapped"
    expect status(send("YES")) == "PROPOSE usual"
    scenarios.close("clerk")
    expect status(send("CONFIRM")) == "ERR no_proposal"
    expect send("HISTORY ANN") == only_the_opening
  })
}

test "QUIT doesn't confirm a proposal" {
  with_server(() => {
    open_home("ANN")
    expect status(send("READ ANN 2026-03-01 7450 20700")) == "ASK swapped"
    expect status(send("YES")) == "PROPOSE usual"
    expect send("QUIT") == "OK goodbye"
    expect send_as("other", "HISTORY ANN") == only_the_opening
  })
}

// ## Confirming a change

test "a change makes the account's other dialogues stale" {
  with_server(() => {
    open_misheard("G")
    expect status(send_as("first", "WITHDRAW G 2026-03-01")) == "PROPOSE usual"
    expect status(send_as("second", "READ G 2026-06-01 22320 07730")) == "PROPOSE usual"
    store("AMEND G 2026-03-01 M1 20600 07380")
    for clerk in ["first", "second"] { expect status(send_as(clerk, "CONFIRM")) == "ERR stale" }
  })
}

test "when four clerks confirm at once, one is stored, even if it leaves the figures as they were" {
  with_server(() => {
    open_misheard("G")
    requests = [
      "AMEND G 2026-03-01 M1 21600 07380",
      "AMEND G 2026-01-01 M1 20000 07000",
      "WITHDRAW G 2026-03-01",
      "READ G 2026-06-01 22320 07730",
    ]

    for i, request in requests { _ = send_as("clerk-{i}", request) }

    outcomes =
      simulate(only: [], () => tasks.map_index(4, i => status(send_as("clerk-{i}", "CONFIRM"))))
    expect outcomes.count(it => it == "ERR stale") == 3
    expect outcomes.count(it => it.starts_with("OK")) == 1
  })
}

test "a change's proposal is dropped by another request for a dialogue, and outlasts an estimate" {
  with_server(() => {
    open_misheard("A")
    for line in ["READ A", "REPLACE A", "AMEND A 2026-03-01 M2 0 0", "WITHDRAW A 2026-01-01"] {
      expect status(send("WITHDRAW A 2026-03-01")) == "PROPOSE usual"
      expect status(send(line)).starts_with("ERR")
      expect status(send("CONFIRM")) == "ERR no_proposal"
    }

    _ = send("WITHDRAW A 2026-03-01")
    expect status(send("ESTIMATE A 2026-03")) == "OK estimated"
    expect status(send("CONFIRM")) == "OK withdrawn"
    expect send("MONTHS A").contains("- 2026-03 day 275 night 160 estimated\n")
  })
}

test "a dialogue that's stale or unresolved says what the clerk should do" {
  with_server(() => {
    open_home("F")
    store("READ F 2026-03-01 20600 07380")
    expect status(send_as("first", "WITHDRAW F 2026-03-01")) == "PROPOSE usual"
    store("AMEND F 2026-03-01 M1 20610 07380")
    for _ in 0..2 {
      expect send_as("first", "CONFIRM")
        == "ERR stale The account has had a reading stored since. Enter this one again."
    }

    report = "READ F 2026-06-01 20320 07730"
    replies = dialogue(report)
    expect replies.ends_with(
      "?\nUNRESOLVED unexplained Nothing fits those answers. Have the meter read again."
    )
    expect status(send(report)) == "ASK same_meter"
    expect send("NO")
      == "UNRESOLVED other_meter Check the account, or record the replacement first."
  })
}
