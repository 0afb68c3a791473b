// The ways to turn an exact result, which is counted in parts, into something shorter. `stored` is
// the right one.
import ./format { Eighths, Tiny }
import ./numbers { Number, OnLine, largest_in_parts, parts_per_eighth }

// Halfway from the last value to 128, where the next would be. That one would be even, so the tie
// goes up.
pub const overflow = 124 * numbers.one_in_parts

pub fn stored(exact: Int) -> Number {
  require exact >= 0
  claim (result == :infinity) == (exact >= 124 * 512)
  claim if 120 * 512 < exact < 124 * 512 { result == :finite(120 * 512) }
  claim if exact <= 120 * 512 { result == nearest(exact).number() }

  if exact >= overflow { :infinity } else { nearest(min(exact, largest_in_parts)).number() }
}

// The largest value that isn't above the point.
pub fn down(exact: OnLine) -> Tiny {
  claim result.parts() <= exact
  claim every other: Tiny { other.parts() > exact or other.code <= result.code }

  format.below(exact / parts_per_eighth)
}

// The smallest value that isn't below the point.
pub fn up(exact: OnLine) -> Tiny {
  claim result.parts() >= exact
  claim every other: Tiny { other.parts() < exact or other.code >= result.code }

  format.above((exact + parts_per_eighth - 1) / parts_per_eighth)
}

// The nearest value, with a tie going to the even neighbor.
pub fn nearest(exact: OnLine) -> Tiny {
  claim every other: Tiny {
    (other.parts() - exact).abs() >= (result.parts() - exact).abs()
  }

  claim every other: Tiny {
    if other != result and (other.parts() - exact).abs() == (result.parts() - exact).abs() {
      result.code % 2 == 0
    }
  }

  (lower, upper) = (down(exact), up(exact))
  match position(exact) {
    :on_a_value | :nearer_below => lower
    :nearer_above => upper
    :halfway => if lower.is_even() { lower } else { upper }
  }
}

// Where a point lies between its two neighbors.
pub type Position = on_a_value | nearer_below | halfway | nearer_above

pub fn position(exact: OnLine) -> Position {
  spec midpoint_twice = down(exact).parts() + up(exact).parts()
  claim (result == :on_a_value) == Number.finite(exact).is_value()
  claim (result == :nearer_below) == (2 * exact < midpoint_twice)
  claim (result == :nearer_above) == (2 * exact > midpoint_twice)

  drop = exact - down(exact).parts()
  rise = up(exact).parts() - exact
  if drop == 0 { return :on_a_value }
  if drop == rise { return :halfway }
  if drop < rise { :nearer_below } else { :nearer_above }
}

// Whether it's halfway between two values, or from the last of them to 128.
pub fn is_tie(exact: Number) -> Bool {
  exact == :finite(overflow) or position(exact.nearest_point()) == :halfway
}

// The nearest value, with a tie going to the larger neighbor, as taught in school.
pub fn half_up(exact: OnLine) -> Tiny {
  claim every other: Tiny {
    spec excess = (other.parts() - exact).abs() - (result.parts() - exact).abs()
    excess > 0 or (excess == 0 and other.code <= result.code)
  }

  if position(exact) == :halfway { up(exact) } else { nearest(exact) }
}

// The nearest multiple of the gap at `landmark`, as if that gap held all along the line and past
// it. A tie goes to the even multiple. The result need not be a value.
pub fn evenly_spaced(exact: Int, landmark: Eighths) -> Int {
  require exact >= 0
  spec width = parts_per_eighth * format.gap_at(landmark)
  claim result >= 0 and result % width == 0
  claim 2 * (result - exact).abs() <= width
  claim if 2 * (result - exact).abs() == width { result % (2 * width) == 0 }

  gap = parts_per_eighth * format.gap_at(landmark)
  (count, rest) = (exact / gap, exact % gap)
  goes_up = 2 * rest > gap or (2 * rest == gap and count % 2 == 1)
  if goes_up { (count + 1) * gap } else { count * gap }
}

pub proof fn ties_go_up_to_even(exact: OnLine) {
  claim if position(exact) == :halfway {
    exact < largest_in_parts and (nearest(exact).parts() > exact) == (up(exact).code % 2 == 0)
  }
}

// Breaking ties upward from a point that's no lower never ends lower than rounding rightly.
pub proof fn half_up_stays_ahead(low: OnLine, high: OnLine) {
  require low <= high
  claim nearest(low).parts() <= half_up(high).parts()
}

// With the gap that's really there, assuming even spacing is just rounding rightly.
pub proof fn own_gap_rounds_rightly(number: Number, landmark: Eighths) {
  claim if number is :finite(exact)
      and 0 <= exact <= 120 * largest_in_parts
      and number.gap() == format.gap_at(landmark) {
    spec spaced = evenly_spaced(exact, landmark)
    if stored(exact) is :finite(kept) { spaced == kept } else { spaced > largest_in_parts }
  }

  if number.gap() == format.gap_at(landmark) {
    own_gap_on_the_line(number.nearest_point(), landmark)
  }
}

proof fn own_gap_on_the_line(exact: OnLine, landmark: Eighths) {
  require format.gap_at(exact / parts_per_eighth) == format.gap_at(landmark)
  claim evenly_spaced(exact, landmark) == nearest(exact).parts()
}
