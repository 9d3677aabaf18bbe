// A meter with a day register and a night register, each a dial that counts whole kWh.
import time { Date }

pub type Serial = Text where is_label(it)
pub type Digits = Int where 4 <= it <= 8

// This has room for the longest dial, and for one digit too many.
pub type Figure = Int where 0 <= it <= 999_999_999
pub type Kwh = Int where 0 <= it

pub data Figures { day: Figure, night: Figure }
pub data Usage { day: Kwh, night: Kwh }
pub data Meter { serial: Serial, digits: Digits }

// How often each dial went all the way round between two readings, which its figures can't show.
pub data Turns { day: TurnCount, night: TurnCount }
pub type TurnCount = Int where 0 <= it

pub const no_turns = Turns { day: 0, night: 0 }

// What a meter showed at the start of a day.
pub data Reading { date: Date, meter: Meter, figures: Figures } where meter.can_show(figures)

pub fn Usage.plus(self, more: Usage) -> Usage {
  Usage { day: @day + more.day, night: @night + more.night }
}

pub fn total(usages: [Usage]) -> Usage {
  Usage { day: usages.sum(usage => usage.day), night: usages.sum(usage => usage.night) }
}

// Returns whether a text can name a meter or an account.
pub fn is_label(text: Str) -> Bool {
  1 <= text.size <= 32 and text.bytes.all(c => c is 'A'..='Z' | '0'..='9' | '-')
}

// Returns the kWh in one whole turn of a dial.
pub table full_turn(digits: Digits) -> Figure {
  4    => 10_000
  5    => 100_000
  6    => 1_000_000
  7    => 10_000_000
  else => 100_000_000
}

claim every digits: Digits { full_turn(digits) == 10.power(digits) }

pub fn Meter.can_show(self, figures: Figures) -> Bool {
  figures.day < full_turn(@digits) and figures.night < full_turn(@digits)
}

// Returns the whole turns that the dials make in counting this much.
pub fn Meter.turns_in(self, usage: Usage) -> Turns {
  Turns { day: usage.day / full_turn(@digits), night: usage.night / full_turn(@digits) }
}

// Returns what the meter counts after this reading, if it makes these turns and then shows `later`.
pub fn Reading.usage_until(self, later: Figures, turns: Turns) -> Usage {
  require @meter.can_show(later)

  // Counting that much takes each dial to its later figure, with just those whole turns.
  spec turn = full_turn(@meter.digits)
  claim (@figures.day + result.day) % turn == later.day and result.day / turn == turns.day
  claim (@figures.night + result.night) % turn == later.night and result.night / turn == turns.night

  Usage {
    day: advance(@meter.digits, @figures.day, later.day) + turns.day * full_turn(@meter.digits),
    night: advance(@meter.digits, @figures.night, later.night)
      + turns.night * full_turn(@meter.digits),
  }
}

fn advance(digits: Digits, from: Figure, to: Figure) -> Kwh {
  require from < full_turn(digits)

  if to >= from { to - from } else { full_turn(digits) - from + to }
}
