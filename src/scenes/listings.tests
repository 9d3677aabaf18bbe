// What MONTHS and HISTORY list.
import server/scenarios
import ../main { with_server }
import ./clerks { send, status, store }
import ./homes { open_home }

with scenarios

test "a month with a reading in the middle has a share from each side of it" {
  with_server(() => {
    open_home("ANN")
    expect send("MONTHS ANN") == "OK actual day 0 night 0 estimated day 0 night 0"

    store("READ ANN 2026-02-11 20500 7300")
    store("READ ANN 2026-03-11 20800 7480")
    expect send("HISTORY ANN") == """
      - 2026-01-01 fitted M1 day 20000 night 07000
      - 2026-02-11 read M1 day 20500 night 07300
      -   2026-01 day 381 night 230
      -   2026-02 day 119 night 70
      - 2026-03-11 read M1 day 20800 night 07480
      -   2026-02 day 200 night 123
      -   2026-03 day 100 night 57
      OK
      """
    expect send("MONTHS ANN") == """
      - 2026-01 day 381 night 230 actual
      - 2026-02 day 319 night 193 actual
      - 2026-03 day 100 night 57 partial
      OK actual day 800 night 480 estimated day 0 night 0
      """
    expect status(send("MONTHS BOB")) == "ERR missing"
    expect status(send("HISTORY BOB")) == "ERR missing"
  })
}

test "history shows what was entered, even if only a ninth digit of one figure was dropped" {
  with_server(() => {
    expect send("OPEN ANN 2026-01-01 M1 8 20000 98700000 3000 1500") == "OK opened ANN"
    expect status(send("READ ANN 2026-03-01 20700 987004503")) == "ASK night_tenths"
    expect status(send("YES")) == "ASK day_tenths"
    expect status(send("NO")) == "PROPOSE usual"
    expect status(send("CONFIRM")) == "OK stored"
    expect send("HISTORY ANN").contains("day 00020700 night 98700450 entered as 20700 987004503\n")
  })
}
