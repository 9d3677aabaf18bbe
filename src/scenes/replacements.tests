// Replacing a meter.
import server/scenarios
import ../main { with_server }
import ./clerks { asked, dialogue, send, send_as, status, store }
import ./homes { only_the_opening, open_home }

with scenarios

test "use across a replacement is what the old meter counted plus what the new one did" {
  with_server(() => {
    open_home("ANN")
    _ = send("ESTIMATE ANN 2026-03")
    expect send("REPLACE ANN 2026-02-11 20500 7300 M2 6 480000 130000").ends_with("""
      - use day 500 night 300
      - then M2 is fitted at day 480000 night 130000
      PROPOSE usual ANN 2026-02-11 day 20500 night 07300
      """)
    expect status(send("CONFIRM")) == "OK stored"
    store("READ ANN 2026-04-01 480450 130270")
    expect send("MONTHS ANN") == """
      - 2026-01 day 381 night 230 actual
      - 2026-02 day 295 night 180 actual
      - 2026-03 day 274 night 160 actual
      OK actual day 950 night 570 estimated day 0 night 0
      """
  })
}

test "the old meter's final figures are doubted like any others, and nothing is fitted till then" {
  with_server(() => {
    open_home("ANN")
    expect status(send("REPLACE ANN 2026-03-01 7450 20700 M2 5 0 0")) == "ASK swapped"
    expect status(send("YES")) == "PROPOSE usual"
    expect send("HISTORY ANN") == only_the_opening
    expect status(send("CONFIRM")) == "OK stored"
    expect send("HISTORY ANN").ends_with("- 2026-03-01 fitted M2 day 00000 night 00000\nOK")
  })
}

test "a meter can be replaced on the day of a reading, and the hours between them count" {
  with_server(() => {
    open_home("ANN")
    store("READ ANN 2026-03-01 20700 7450")
    store("REPLACE ANN 2026-03-01 20704 7450 M2 5 0 0")
    expect send("MONTHS ANN").ends_with("OK actual day 704 night 450 estimated day 0 night 0")

    expect status(send("REPLACE ANN 2026-03-01 20704 7450 M2 5 0 0")) == "ERR same_serial"
    expect status(send("REPLACE ANN 2026-03-01 0 0 M2 6 0 0")) == "ERR same_serial"
    expect status(send("REPLACE ANN 2026-02-28 0 0 M3 5 0 0")) == "ERR too_early"
    expect status(send("REPLACE ANN 2026-03-02 0 0 M3 4 10000 0")) == "ERR too_many_digits"
  })
}

test "a proposal is stale once another clerk replaces the meter, even on the last reading's date" {
  with_server(() => {
    open_home("ANN")
    expect status(send_as("first", "READ ANN 2026-03-01 20700 07450")) == "PROPOSE usual"
    store("REPLACE ANN 2026-01-01 20000 07000 M2 5 0 0")
    expect status(send_as("first", "CONFIRM")) == "ERR stale"
    expect send("MONTHS ANN").ends_with("OK actual day 0 night 0 estimated day 0 night 0")
  })
}

test "a replacement isn't stored twice, even if the old meter has been put back as it was" {
  with_server(() => {
    open_home("ANN")
    replacement = "REPLACE ANN 2026-01-01 20004 07000 M2 5 0 0"
    expect status(send_as("first", replacement)) == "PROPOSE usual"
    store(replacement)
    store("REPLACE ANN 2026-01-01 0 0 M1 5 20000 07000")
    expect status(send_as("first", "CONFIRM")) == "ERR stale"
    expect send("MONTHS ANN").ends_with("OK actual day 4 night 0 estimated day 0 night 0")
  })
}

test "figures from a meter that has been taken out raise a question about the replacement" {
  with_server(() => {
    open_home("ANN")
    store("REPLACE ANN 2026-03-01 20700 7450 M2 5 0 0")
    expect send("READ ANN 2026-04-01 20700 7450").ends_with(
      "ASK same_meter M2 replaced M1 on 2026-03-01. Are these figures from M2's own dials?"
    )
    expect status(send("NO")) == "UNRESOLVED other_meter"
  })
}

test "a removed meter's final figures are doubted even if they'd be usual for the new one" {
  with_server(() => {
    expect send("OPEN ANN 2025-11-01 M1 5 0 0 3000 1500") == "OK opened ANN"
    store("REPLACE ANN 2026-01-01 00700 00150 M2 5 0 0")
    question = "ASK same_meter M2 replaced M1 on 2026-01-01. Are these figures from M2's own dials?"
    expect send("READ ANN 2026-03-01 00700 00150").ends_with(question)
    expect status(send("NO")) == "UNRESOLVED other_meter"

    // The label is still there after the new meter has been read, which may come to show the same.
    store("READ ANN 2026-02-01 00350 00075")
    expect send("READ ANN 2026-03-01 00700 00150").ends_with(question)
    expect status(send("YES")) == "PROPOSE usual"
    expect status(send("CONFIRM")) == "OK stored"
    expect send("MONTHS ANN").ends_with("OK actual day 1400 night 300 estimated day 0 night 0")
  })
}

test "the question about a replacement names the latest one, until the new meter has been read" {
  with_server(() => {
    open_home("ANN")
    store("REPLACE ANN 2026-02-01 20400 7250 M2 5 0 0")
    expect send("REPLACE ANN 2026-03-01 600 60 M3 6 10 20")
      .contains("M3 is fitted at day 000010 night 000020\n")
    expect status(send("CONFIRM")) == "OK stored"
    expect send("READ ANN 2026-05-01 20700 7450").contains("M3 replaced M2 on 2026-03-01.")

    store("READ ANN 2026-04-01 510 80")
    expect send("READ ANN 2026-05-01 20700 7450").ends_with("from the meter with the serial M3?")
  })
}

test "unusual final figures need CONFIRM UNUSUAL too" {
  with_server(() => {
    open_home("ANN")
    replies = dialogue("REPLACE ANN 2026-03-01 20010 7000 M2 5 0 0")
    expect asked(replies) == "same_meter swapped day_tenths night_tenths"
    expect status(replies) == "PROPOSE unusual"
    expect status(send("CONFIRM")) == "ERR unusual"
    expect send("HISTORY ANN") == only_the_opening
  })
}
