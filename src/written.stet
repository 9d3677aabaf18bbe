// Figures as the clerk wrote them, which shows more than their values do.
import ./meters { Figure, Figures, Meter }

pub data WrittenFigure {
  whole: Figure,    // Nothing after a point is kept.
  length: Size,     // The digits before any point, counting leading zeros.
  has_point: Bool,  // A point settles where the whole kWh end.
}

// `day` and `night` are as they were entered, whichever dials they came from.
pub data WrittenFigures { day: WrittenFigure, night: WrittenFigure }

// Leading zeros count, since 000124 from a five-digit dial may be 12.4.
fn WrittenFigure.extra_digits(self, meter: Meter) -> Int { @length - meter.digits }

pub fn WrittenFigure.is_longer_than_dial(self, meter: Meter) -> Bool { @extra_digits(meter) > 0 }

// Returns whether it's longer than a red digit could explain. None can come before a point.
pub fn WrittenFigure.is_too_long_to_correct(self, meter: Meter) -> Bool {
  @extra_digits(meter) > if @has_point { 0 } else { 1 }
}

pub fn WrittenFigures.either(self, holds: fn(WrittenFigure) -> Bool) -> Bool {
  holds(@day) or holds(@night)
}

pub fn WrittenFigures.figures(self) -> Figures {
  // Other claims use this for what was entered, so they wouldn't notice a slip here.
  claim result.day == @day.whole and result.night == @night.whole

  Figures { day: @day.whole, night: @night.whole }
}
