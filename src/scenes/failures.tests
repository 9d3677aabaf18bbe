// What is stored when the disk, the power or the connection fails.
import server/scenarios { power_loss, set_disk_fault, start, write_bytes }
import ../main { with_server }
import ./clerks { dialogue, send, send_as, status }
import ./homes { only_the_opening, open_false_rollover, open_home }

with scenarios

test "a confirmation that can't be saved changes nothing, and can be sent again" {
  with_server(() => {
    open_home("ANN")
    _ = send("READ ANN 2026-03-01 20700 7450")
    set_disk_fault(:full)
    expect status(send("CONFIRM")) == "ERR not_saved"
    expect send_as("other", "HISTORY ANN") == only_the_opening

    set_disk_fault(:ok)
    expect status(send("CONFIRM")) == "OK stored"
  })
}

test "a confirmation that may have been saved is counted once when it's sent again" {
  with_server(() => {
    open_home("ANN")
    _ = send("READ ANN 2026-03-01 20700 7450")
    set_disk_fault(:error)
    expect status(send("CONFIRM")) == "ERR uncertain"

    set_disk_fault(:ok)
    scenarios.wait(10s)  // The store goes back to what it last synced.
    expect status(send("CONFIRM")) == "OK stored"
    power_loss()
    start([])
    expect send_as("next", "MONTHS ANN")
      .ends_with("OK actual day 700 night 450 estimated day 0 night 0")
  })
}

test "a confirmation whose clerk is cut off during a slow save is shown once it's on disk" {
  with_server(() => {
    open_home("ANN")
    _ = send("READ ANN 2026-03-01 20700 7450")
    set_disk_fault(:slow(2s))
    expect write_bytes("clerk", "CONFIRM\n", 200ms).bytes().is_empty()
    scenarios.close("clerk")
    expect send_as("other", "HISTORY ANN") == only_the_opening

    scenarios.wait(10s)
    expect send_as("other", "MONTHS ANN")
      .ends_with("OK actual day 700 night 450 estimated day 0 night 0")
    expect status(send("READ ANN 2026-03-01 20700 7450")) == "ERR too_early"
  })
}

// This runs many times, with a crash, a power loss or a bad disk at each step of the save.
test "whatever fails, a replacement is stored whole or not at all, and a confirmed one is kept" {
  with_server(() => {
    open_home("ANN")
    _ = send("ESTIMATE ANN 2026-01")
    _ = send("REPLACE ANN 2026-02-01 20400 7250 M2 5 10 20")
    reply = simulate(() => send("CONFIRM"))

    at_once = send_as("other", "HISTORY ANN")
    if at_once == only_the_opening {
      expect status(reply) != "OK stored"
    } else {
      expect at_once.ends_with("fitted M2 day 00010 night 00020\nOK")
    }

    // If the clerk was cut off, the save may still be under way, and could end between two reads.
    scenarios.wait(30s)
    history = send_as("other", "HISTORY ANN")
    months = send_as("other", "MONTHS ANN")
    if history == only_the_opening {
      expect status(reply) != "OK stored" and at_once == only_the_opening
      expect months.ends_with("OK actual day 0 night 0 estimated day 318 night 203")
    } else {
      expect status(reply) != "ERR not_saved"
      expect history.ends_with("fitted M2 day 00010 night 00020\nOK")
      expect months.ends_with("OK actual day 400 night 250 estimated day 0 night 0")
    }
  })
}

test "whatever fails, a change is stored whole or not at all, and never twice" {
  with_server(() => {
    open_false_rollover("B")
    (request, heading) = each(
      ("AMEND B 2026-03-01 M1 20600 07380", "- 2026-03-01 amended "),
      ("WITHDRAW B 2026-03-01", "- 2026-03-01 withdrawn "),
    )
    (history, months) = (send("HISTORY B"), send("MONTHS B"))
    expect status(dialogue(request)) == "PROPOSE usual"
    reply = simulate(() => send("CONFIRM"))

    scenarios.wait(30s)
    if send_as("other", "HISTORY B") == history {
      expect not status(reply).starts_with("OK")
      expect send_as("other", "MONTHS B") == months
    } else {
      expect status(reply) != "ERR not_saved"
      expect not status(send("CONFIRM")).starts_with("OK")
      expect send_as("other", "HISTORY B").starts_with(history.trim_suffix("OK") + heading)
      expect send_as("other", "HISTORY B").count(heading) == 1
      expect send_as("other", "MONTHS B")
        .ends_with("OK actual day 1320 night 730 estimated day 0 night 0")
    }
  })
}
