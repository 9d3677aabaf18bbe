// Judges what a meter counted, from one reading to some later figures, against the expected use.
import ./meters { Digits, Figures, Kwh, Reading, TurnCount, Turns, Usage, no_turns }

// Use is usual if it's within this factor of what was expected, give or take the margin. The
// margin is for short periods, where one load of washing would outweigh any factor.
const usual_factor = 3
const usual_margin = 20

// Returns the whole turns that bring each dial's count nearest to its expected use.
pub fn nearest_turns(last: Reading, later: Figures, expected: Usage) -> Turns {
  require last.meter.can_show(later)

  spec shown = last.usage_until(later, no_turns)
  claim is_nearest(result.day, shown.day, expected.day, last.meter.digits)
  claim is_nearest(result.night, shown.night, expected.night, last.meter.digits)

  count = last.usage_until(later, no_turns)
  turn = meters.full_turn(last.meter.digits)
  Turns {
    day: turns_to_reach(count.day, expected.day, turn),
    night: turns_to_reach(count.night, expected.night, turn),
  }
}

// Returns whether a turn more would be further from the mark, and a turn less no nearer.
pub spec fn is_nearest(turns: Int, count: Int, expected: Int, digits: Digits) -> Bool {
  turn = meters.full_turn(digits)
  miss = count + turns * turn - expected
  (miss + turn).abs() > miss.abs() and (turns == 0 or (miss - turn).abs() >= miss.abs())
}

// A tie goes to more turns.
fn turns_to_reach(count: Kwh, expected: Kwh, turn: Kwh) -> TurnCount {
  shortfall = expected - count
  if shortfall < turn / 2 { 0 } else { (shortfall - turn / 2) / turn + 1 }
}

// Returns the whole turns that count, given each dial's answer: those that got a yes.
pub fn agreed_turns(asked_about: Turns, day_answer: Bool?, night_answer: Bool?) -> Turns {
  Turns {
    day: if day_answer == true { asked_about.day } else { 0 },
    night: if night_answer == true { asked_about.night } else { 0 },
  }
}

pub fn is_usual(last: Reading, later: Figures, turns: Turns, expected: Usage) -> Bool {
  usage = last.usage_until(later, turns)
  turn = meters.full_turn(last.meter.digits)
  is_usual_use(usage.day, expected.day, turn) and is_usual_use(usage.night, expected.night, turn)
}

// A dial can't show whole turns, so use isn't usual if a turn more would be as near the mark.
fn is_usual_use(used: Kwh, expected: Kwh, turn: Kwh) -> Bool {
  expected / usual_factor - usual_margin <= used <= expected * usual_factor + usual_margin
    and expected - used < turn / 2
}
