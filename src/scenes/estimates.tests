// ESTIMATE, and what readings and changes do to its estimates.
import tasks
import server/scenarios
import ../main { with_server }
import ./clerks { send, send_as, status, store }
import ./homes { open_home, open_misheard }

with scenarios

test "a gap of years lists every month, each beside its own estimate" {
  with_server(() => {
    expect send("OPEN ANN 2024-01-01 M1 5 20000 7000 3000 1500") == "OK opened ANN"
    estimates = send("ESTIMATE ANN 2026-02")
    _ = send("READ ANN 2026-03-01 27000 10500")
    revised = send("CONFIRM")
    months = send("MONTHS ANN")
    expect [estimates.lines().size, revised.lines().size, months.lines().size] == [27, 27, 27]
    for i in 0..26 {
      (actual, was) = revised.lines()[i].cut_text(" was ")
      expect estimates.lines()[i] == "{actual[..9]} {was else ""}"
      expect months.lines()[i] == "{actual} actual"
    }
  })
}

test "a reading revises the months that were only estimated" {
  with_server(() => {
    open_home("ANN")
    expect send("ESTIMATE ANN 2026-02") == """
      - 2026-01 day 318 night 203
      - 2026-02 day 276 night 173
      OK estimated ANN
      """
    expect send("ESTIMATE ANN 2026-03") == "- 2026-03 day 274 night 159\nOK estimated ANN"

    // Less was used than January and February's estimates alone, yet March doesn't go negative.
    _ = send("READ ANN 2026-04-01 20580 7370")
    expect send("CONFIRM") == """
      - 2026-01 day 212 night 140 was day 318 night 203
      - 2026-02 day 184 night 120 was day 276 night 173
      - 2026-03 day 184 night 110 was day 274 night 159
      OK stored ANN 2026-04-01 used day 580 night 370
      """
    expect send("MONTHS ANN").ends_with("OK actual day 580 night 370 estimated day 0 night 0")
  })
}

test "a reading that's reported late leaves the estimates for the days after it" {
  with_server(() => {
    open_home("ANN")
    _ = send("ESTIMATE ANN 2026-03")
    store("READ ANN 2026-02-08 20400 7250")
    expect send("HISTORY ANN").ends_with("2026-02 day 72 night 44 was day 69 night 43\nOK")
    expect send("MONTHS ANN") == """
      - 2026-01 day 328 night 206 actual
      - 2026-02 day 72 night 44 partial
      - 2026-02 day 207 night 129 estimated
      - 2026-03 day 275 night 160 estimated
      OK actual day 400 night 250 estimated day 482 night 289
      """
  })
}

test "an estimate that's made during a dialogue is revised by its reading" {
  with_server(() => {
    open_home("ANN")
    _ = send("READ ANN 2026-02-01 20400 7250")
    expect status(send_as("other", "ESTIMATE ANN 2026-01")) == "OK estimated"
    expect send("CONFIRM").starts_with("- 2026-01 day 400 night 250 was day 318 night 203\n")
  })
}

test "a month is estimated only once, and only when it has begun" {
  with_server(() => {
    open_home("ANN")
    expect status(send("ESTIMATE BOB 2026-01")) == "ERR missing"
    expect status(send("ESTIMATE ANN 2025-12")) == "ERR covered"
    expect status(send("ESTIMATE ANN 2027-04")) == "ERR future"
    expect status(send("ESTIMATE ANN 2026-13")) == "ERR bad_month"
    outcomes = simulate(only: [], () => {
      tasks.map_index(2, i => status(send_as("clerk-{i}", "ESTIMATE ANN 2027-03")))
    })

    expect outcomes.sorted() == ["ERR covered", "OK estimated"]
  })
}

// ## Estimates after a change

test "an amendment that alters expected use estimates afresh, and lists those months too" {
  with_server(() => {
    open_misheard("G")
    _ = send("ESTIMATE G 2026-05")
    months = store("AMEND G 2026-03-01 M1 20600 07380").lines().map(line => copy line)
    expect months.size == 6 and months[2] == "- 2026-03 day 275 night 159 was day 366 night 159"
    expect send("HISTORY G").contains("-   2026-03 day 275 night 159 was day 366 night 159\n")
    expect send("MONTHS G").ends_with("OK actual day 600 night 380 estimated day 729 night 366")
  })
}

test "a change that leaves expected use as it was leaves the estimates too, unlike one to a dial" {
  with_server(() => {
    open_home("H")
    _ = send("ESTIMATE H 2026-05")
    store("READ H 2026-03-01 21600 07380")
    months = send("MONTHS H")
    expect store("AMEND H 2026-03-01 M1 21600 07380") == "OK amended H 2026-03-01"
    expect send("MONTHS H") == months

    // Only the night's expected use is altered, but the day's estimates now go by the reading too.
    store("AMEND H 2026-03-01 M1 21600 07381")
    expect send("MONTHS H").contains(" estimated day 971 night ")
  })
}

test "withdrawing the latest reading estimates its days and the later ones as one" {
  with_server(() => {
    open_misheard("J")
    _ = send("ESTIMATE J 2026-05")
    store("WITHDRAW J 2026-03-01")
    months = send("MONTHS J")
    expect months.count(" estimated\n") == 5
    expect months.lines()[2] == "- 2026-03 day 275 night 159 estimated"
    expect months.ends_with("OK actual day 0 night 0 estimated day 1322 night 742")
  })
}
