// The accounts that scenes start from.
import ./clerks { send, store }

// Opens an account on 1 January 2026, with a five-digit meter that shows these figures.
pub fn open_home(id: Str, figures: Str = "20000 07000") {
  expect send("OPEN {id} 2026-01-01 M1 5 {figures} 3000 1500") == "OK opened {id}"
}

// This is what HISTORY then says, if the figures were left out.
pub const only_the_opening = "- 2026-01-01 fitted M1 day 20000 night 07000\nOK"

// In March, 20600 was misheard as 21600.
pub fn open_misheard(id: Str) {
  open_home(id)
  store("READ {id} 2026-03-01 21600 07380")
}

// June's true figures were then taken to have passed zero.
pub fn open_false_rollover(id: Str) {
  open_misheard(id)
  store("READ {id} 2026-06-01 21320 07730", ["day_rollover"])
}

// The meter is replaced in March, and the new one's first figures have their red digits.
pub fn open_replaced(id: Str) {
  open_home(id)
  store("REPLACE {id} 2026-03-01 20600 07380 M2 5 124 31")
  store("READ {id} 2026-06-01 00732 00353", is_doubted: true)
}

// This household is expected to use more than a turn of its four-digit day dial each year.
pub fn open_heavy_user(id: Str) {
  expect send("OPEN {id} 2021-01-01 M1 4 1000 2000 12000 1500") == "OK opened {id}"
}
