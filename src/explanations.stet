// The ways in which some figures could have come from a meter, and which of them look usual.
import ./counts
import ./meters { Figures, Reading, Turns, Usage, no_turns }
import ./written { WrittenFigures }

// The mistakes that were made, if any. A slipped figure has the dial's tenths digit on its end.
// `day` and `night` are the figures as they were entered, whichever dials they came from.
pub data Explanation { is_swapped: Bool, has_day_slipped: Bool, has_night_slipped: Bool }

// The one with no mistakes is first.
pub const all: List<Explanation> = List.filled_by(8, i => Explanation {
  is_swapped: i % 2 == 1,
  has_day_slipped: i / 2 % 2 == 1,
  has_night_slipped: i / 4 == 1,
})

pub data Evidence {
  last: Reading,
  written: WrittenFigures,
  expected: Usage,
  removed: List<Reading> = [],  // The final readings of the household's earlier meters.
}

// Returns what the dials really show, if this explanation is the right one.
pub fn Evidence.figures(self, explanation: Explanation) -> Figures {
  entered = @written.figures()
  first = if explanation.has_day_slipped { entered.day / 10 } else { entered.day }
  second = if explanation.has_night_slipped { entered.night / 10 } else { entered.night }
  if explanation.is_swapped {
    Figures { day: second, night: first }
  } else {
    Figures { day: first, night: second }
  }
}

// Returns whether the explanation drops no digit from a figure that had a point.
fn Evidence.respects_points(self, explanation: Explanation) -> Bool {
  not (@written.day.has_point and explanation.has_day_slipped)
    and not (@written.night.has_point and explanation.has_night_slipped)
}

pub fn Evidence.is_possible(self, explanation: Explanation) -> Bool {
  @respects_points(explanation) and @last.meter.can_show(@figures(explanation))
}

// After a replacement, people often read the label that has the old meter's final figures.
pub fn Evidence.may_be_from_label(self) -> Bool {
  all.any(explanation => {
    @respects_points(explanation) and @removed.any(final => final.figures == @figures(explanation))
  })
}

// Returns the whole turns that bring each dial's count nearest to its expected use.
pub fn Evidence.nearest_turns(self, explanation: Explanation) -> Turns {
  require @is_possible(explanation)

  spec shown = @last.usage_until(@figures(explanation), no_turns)
  claim counts.is_nearest(result.day, shown.day, @expected.day, @last.meter.digits)
  claim counts.is_nearest(result.night, shown.night, @expected.night, @last.meter.digits)

  counts.nearest_turns(@last, @figures(explanation), @expected)
}

// Explanations are weighed without whole turns, which only come up once the figures are settled.
pub fn Evidence.is_usual(self, explanation: Explanation, turns: Turns = no_turns) -> Bool {
  @is_possible(explanation) and counts.is_usual(@last, @figures(explanation), turns, @expected)
}
