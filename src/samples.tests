// Values that several modules' tests start from.
import time { Date }
import ./accounts { Account }
import ./explanations { Evidence }
import ./meters { Digits, Figures, Meter, Reading, Usage }
import ./written { WrittenFigure, WrittenFigures }

// Any figure that a four-digit dial can show.
pub type Dial = Int where 0 <= it <= 9_999
pub type Tenths = Int where 0 <= it <= 9

// How far round its dial is, in ten-thousandths of a turn, whatever its number of digits.
pub type Position = Int where 0 <= it <= 9_999

pub fn date(text: Str) -> Date { Date.parse(text) else panic("not a date") }

pub fn days_after(from: Date, days: Int) -> Date { from.plus_days(days) else panic("in range") }

// Returns an account whose meter starts from zero, and that declared 3,000 kWh a year by day and
// 1,500 by night.
pub fn account_opened(on: Date, digits: Digits = 5) -> Account {
  meter = Meter { serial: "M1", digits }
  opening = Reading { date: on, meter, figures: Figures { day: 0, night: 0 } }
  Account.open(opening, Usage { day: 3_000, night: 1_500 })
}

// Stores figures that needed no correction and hid no whole turn.
pub fn add_reading(edit account: Account, on: Date, figures: Figures) {
  account.record_reading(on, figures, figures, meters.no_turns)
}

// Returns an account that's estimated from 15 January 2026 to the end of March. It's then read at
// these day figures, on the 1st of each month from February.
pub fn account_read_at(days: [Int]) -> Account {
  var account = account_opened(date("2026-01-15"))
  _ = account.estimate_until(date("2026-04-01"))
  for i, day in days {
    add_reading(edit account, date("2026-0{i + 2}-01"), Figures { day, night: 0 })
  }

  account
}

// Whether the day and the night figure are each written with a point.
pub data Points { day: Bool = false, night: Bool = false }

// Returns the figures as they're written with no leading zeros.
pub fn written_as(entered: (Int, Int), points: Points = Points {}) -> WrittenFigures {
  WrittenFigures {
    day: WrittenFigure { whole: entered.0, length: "{entered.0}".size, has_point: points.day },
    night: WrittenFigure { whole: entered.1, length: "{entered.1}".size, has_point: points.night },
  }
}

// Returns the evidence about some figures, when 600 kWh is expected by day and 300 by night.
pub fn evidence_for(
  digits: Digits,
  last: (Int, Int),
  entered: (Int, Int),
  points: Points = Points {},
) -> Evidence {
  Evidence {
    last: Reading {
      date: date("2026-01-01"),
      meter: Meter { serial: "M1", digits },
      figures: Figures { day: last.0, night: last.1 },
    },
    written: written_as(entered, points),
    expected: Usage { day: 600, night: 300 },
  }
}
