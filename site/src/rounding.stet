// The ways to turn an exact result into something shorter. `nearest` is the right one.
import ./format { Eighths, Tiny }

// The nearest value, with a tie going to the even neighbor.
pub fn nearest(exact: Eighths) -> Tiny {
  claim every other: Tiny {
    (other.eighths() - exact).abs() >= (result.eighths() - exact).abs()
  }

  claim every other: Tiny {
    if other != result and (other.eighths() - exact).abs() == (result.eighths() - exact).abs() {
      result.code % 2 == 0
    }
  }

  (lower, upper) = (format.below(exact), format.above(exact))
  match position(exact) {
    :on_a_value | :nearer_below => lower
    :nearer_above => upper
    :halfway => if lower.is_even() { lower } else { upper }
  }
}

// Where a point lies between its two neighbors.
pub type Position = on_a_value | nearer_below | halfway | nearer_above

pub fn position(exact: Eighths) -> Position {
  spec midpoint_twice = format.below(exact).eighths() + format.above(exact).eighths()
  claim (result == :on_a_value) == format.is_value(exact)
  claim (result == :nearer_below) == (2 * exact < midpoint_twice)
  claim (result == :nearer_above) == (2 * exact > midpoint_twice)

  down = exact - format.below(exact).eighths()
  up = format.above(exact).eighths() - exact
  if down == 0 { return :on_a_value }
  if down == up { return :halfway }
  if down < up { :nearer_below } else { :nearer_above }
}

// The nearest value, with a tie going to the larger neighbor, as taught in school.
pub fn half_up(exact: Eighths) -> Tiny {
  claim every other: Tiny {
    spec excess = (other.eighths() - exact).abs() - (result.eighths() - exact).abs()
    excess > 0 or (excess == 0 and other.code <= result.code)
  }

  if position(exact) == :halfway { format.above(exact) } else { nearest(exact) }
}

// The nearest multiple of the gap at `landmark`, as if that gap held all along the line. A tie goes
// to the even multiple. The result need not be a value.
pub fn evenly_spaced(exact: Eighths, landmark: Eighths) -> Eighths {
  claim result % format.gap_at(landmark) == 0
  claim 2 * (result - exact).abs() <= format.gap_at(landmark)
  claim if 2 * (result - exact).abs() == format.gap_at(landmark) {
    result % (2 * format.gap_at(landmark)) == 0
  }

  gap = format.gap_at(landmark)
  (count, rest) = (exact / gap, exact % gap)
  goes_up = 2 * rest > gap or (2 * rest == gap and count % 2 == 1)
  if goes_up { (count + 1) * gap } else { count * gap }
}

// Breaking ties upward from a point that's no lower never ends lower than rounding rightly.
pub proof fn half_up_stays_ahead(low: Eighths, high: Eighths) {
  require low <= high
  claim nearest(low).eighths() <= half_up(high).eighths()
}

// With the gap that's really there, assuming even spacing is just rounding rightly.
pub proof fn own_gap_rounds_rightly(exact: Eighths, landmark: Eighths) {
  require format.gap_at(exact) == format.gap_at(landmark)
  claim evenly_spaced(exact, landmark) == nearest(exact).eighths()
}
