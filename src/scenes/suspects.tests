// When the latest reading is named as the reason that nothing explains the new figures.
import server/scenarios
import ../main { with_server }
import ./clerks { store, suspect }
import ./homes { open_home, open_misheard }

with scenarios

test "the latest reading is suspected if the new figures would be usual without it" {
  with_server(() => {
    open_misheard("A")
    expect suspect("READ A 2026-06-01 21320 07730") == "2026-03-01"
    expect suspect("REPLACE A 2026-06-01 21320 07730 M2 5 0 0") == "2026-03-01"
    expect suspect("REPLACE A 2026-03-01 20600 07380 M2 5 0 0") == "2026-03-01"

    // Only the corrections that are agreed to count.
    expect suspect("READ A 2026-06-01 07730 213204", ["swapped", "night_tenths"]) == "2026-03-01"
    expect suspect("READ A 2026-06-01 07730 21320") is none
    expect suspect("READ A 2026-06-01 213204 07730") is none

    store("AMEND A 2026-03-01 M1 20600 07380")
    expect suspect("READ A 2026-06-01 20320 07730") is none
  })
}

test "a suspect's own use has no part in what would be expected without it" {
  with_server(() => {
    open_home("A")
    store("READ A 2026-03-01 90600 07380", is_doubted: true)

    // 1,321 kWh is expected by day from January to June, so the least that's usual is 420.
    expect suspect("READ A 2026-06-01 20420 07730") == "2026-03-01"
    expect suspect("READ A 2026-06-01 20419 07730") is none
  })
}

test "there's no suspect if a dial would have to pass zero without it" {
  with_server(() => {
    open_home("ANN", "99500 07000")
    store("READ ANN 2026-03-01 01100 07380", ["day_rollover"])
    expect suspect("READ ANN 2026-06-01 00820 07730") is none
  })
}

test "a meter's first figures are never the suspect, and nor is a reading before them" {
  with_server(() => {
    open_misheard("A")
    store("REPLACE A 2026-03-01 21600 07380 M2 5 21600 07380")
    expect suspect("READ A 2026-06-01 21320 07730") is none
  })
}
