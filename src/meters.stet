// A meter with a day register and a night register, each a dial that counts whole kWh.

pub type Serial = Text where is_label(it)
pub type Digits = Int where 4 <= it <= 8

// This has room for the longest dial, and for one digit too many.
pub type Figure = Int where 0 <= it <= 999_999_999
pub type Kwh = Int where 0 <= it

pub data Figures { day: Figure, night: Figure }
pub data Usage { day: Kwh, night: Kwh }
pub data Meter { serial: Serial, digits: Digits }

// Returns whether a text can name a meter or an account.
pub fn is_label(text: Str) -> Bool {
  1 <= text.size <= 32 and text.bytes.all(c => c is 'A'..='Z' | '0'..='9' | '-')
}

// Returns the kWh in one whole turn of a dial.
pub table full_turn(digits: Digits) -> Figure {
  4    => 10_000
  5    => 100_000
  6    => 1_000_000
  7    => 10_000_000
  else => 100_000_000
}

pub fn Meter.can_show(self, figures: Figures) -> Bool {
  figures.day < full_turn(@digits) and figures.night < full_turn(@digits)
}
