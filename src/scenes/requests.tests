// What a request has to look like, and what it's told if it doesn't.
import server/scenarios { power_loss, start }
import ../main { with_server }
import ./clerks { send, send_as, status, store }
import ./homes { open_home }

with scenarios

test "an account is opened once, whatever its case, and survives a power failure" {
  with_server(() => {
    open_home("ANN")
    power_loss()
    start([])
    expect status(send_as("next", "open ann 2026-01-01 m2 5 0 0 1 1")) == "ERR exists"
  })
}

test "a malformed line is told what's wrong with it" {
  with_server(() => {
    for (line, reason) in [
      ("OPEN ANN", "arguments"),
      ("OPEN A/B 2026-01-01 M1 5 0 0 1 1", "bad_label"),
      ("OPEN ABCDEFGHIJKLMNOPQRSTUVWXYZ-123456 2026-01-01 M1 5 0 0 1 1", "bad_label"),
      ("OPEN ANN 2026-01-01 M1 five 0 0 1 1", "bad_digits"),
      ("OPEN ANN 2026-01-01 é 5 0 0 1 1", "bad_label"),
      ("OPEN ANN 2026-02-30 M1 5 0 0 1 1", "bad_date"),
      ("OPEN ANN 1969-12-31 M1 5 0 0 1 1", "bad_date"),
      ("OPEN ANN 2027-03-02 M1 5 0 0 1 1", "future"),
      ("OPEN ANN 2026-01-01 M1 3 0 0 1 1", "bad_digits"),
      ("OPEN ANN 2026-01-01 M1 9 0 0 1 1", "bad_digits"),
      ("OPEN ANN 2026-01-01 M1 5 -1 0 1 1", "bad_figure"),
      ("OPEN ANN 2026-01-01 M1 5 0 12.5 1 1", "bad_figure"),
      ("OPEN ANN 2026-01-01 M1 5 0 0 1000000000 1", "bad_figure"),
      ("OPEN ANN 2026-01-01 M1 5 0 99999999999999999999 1 1", "bad_figure"),
      ("OPEN ANN 2026-01-01 M1 5 0 100000 1 1", "too_many_digits"),
    ] {
      expect status(send(line)) == "ERR {reason}"
    }

    expect status(send("OPEN ABCDEFGHIJKLMNOPQRSTUVWXYZ-12345 1970-01-01 M1 4 0 0 1 1"))
      == "OK opened"
    expect send("\n  OPEN  ANN 2027-03-01 M1 5 99999 00000 0 0\r") == "OK opened ANN"
  })
}

test "a date can be used once it has begun 14 hours ahead of UTC" {
  with_server(() => {
    scenarios.move_clock(55m)  // It's now just after 09:55 UTC.
    expect status(send("OPEN ANN 2027-03-02 M1 5 0 0 1 1")) == "ERR future"
    scenarios.move_clock(5m)
    expect status(send("OPEN ANN 2027-03-02 M1 5 0 0 1 1")) == "OK opened"
    expect status(send("READ ANN 2027-03-03 1 1")) == "ERR future"
    expect status(send("REPLACE ANN 2027-03-03 1 1 M2 5 0 0")) == "ERR future"
  })
}

test "a request with two things wrong is refused for the one that's checked first" {
  with_server(() => {
    open_home("D")
    store("READ D 2026-03-01 20600 07380")
    for (line, reason) in [
      ("READ X 2026-03-01 20600,4 07380", "bad_figure"),
      ("READ X 2026-03-01 0020600 07380", "missing"),
      ("READ D 2026-03-01 0020600 07380", "too_early"),
      ("REPLACE D 2026-02-01 20300 07200 M1 5 0 0", "too_early"),
      ("REPLACE D 2026-04-01 0020900 07500 M1 5 0 0", "same_serial"),
      ("REPLACE X 2026-04-01 20900 07500 M2 5 000000 0", "too_many_digits"),
      ("OPEN D 2026-01-01 M1 5 020000 07000 3000 1500", "too_many_digits"),
      ("AMEND D 2026-03-01 M2 020600 07380", "no_reading"),
    ] {
      expect status(send(line)) == "ERR {reason}"
    }
  })
}

test "a line may have 1,024 bytes, and no more" {
  with_server(() => {
    open_home("F")
    store("READ F 2026-03-01 20600 07380")
    expect send("MONTHS F".pad_end(1_024)) == send("MONTHS F")
    expect send("MONTHS F".pad_end(1_025)) == "ERR too_long That line is too long."
  })
}
