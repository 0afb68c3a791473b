// The numbers that a working passes through, which needn't be values, or even be on the line.
//
// A product of three values is a whole number of 512ths, which are called parts. The page therefore
// does all of its arithmetic in integers, where nothing is rounded by accident.
import ./format { Eighths, Tiny }
import ./numerals

pub const parts_per_eighth = 64
pub const one_in_parts = 8 * parts_per_eighth
pub const largest_in_parts = 120 * one_in_parts

// An exact point on the line, in parts.
pub type OnLine = Int where 0 <= it <= largest_in_parts

pub type Number = finite(parts: Int) | infinity

pub fn Number.from_eighths(point: Eighths) -> Number { :finite(parts_per_eighth * point) }

pub fn Number.is_above(self, other: Number) -> Bool {
  :finite(low) = other else return false
  if self is :finite(high) { high > low } else { true }
}

pub fn Number.is_past_the_end(self) -> Bool { @is_above(:finite(largest_in_parts)) }

pub fn Number.distance_to(self, parts: Int) -> Number {
  if self is :finite(own) { :finite((own - parts).abs()) } else { :infinity }
}

// The nearest point that's on the line.
pub fn Number.nearest_point(self) -> OnLine {
  if self is :finite(parts) { parts.clamp(0, largest_in_parts) } else { largest_in_parts }
}

// The width in eighths of the gap that it's in. Past the end, that's the last gap.
pub fn Number.gap(self) -> Int { format.gap_at(@nearest_point() / parts_per_eighth) }

pub fn Number.is_value(self) -> Bool {
  claim result == any tiny: Tiny { tiny.number() == self }

  format.below(@nearest_point() / parts_per_eighth).number() == self
}

pub fn Number.text(self) -> Text {
  claim match self {
    :finite(parts) => numerals.reads_as(result, parts)
    :infinity => result == "∞"
  }

  match self {
    :finite(parts) => numerals.decimal_of_parts(parts)
    :infinity => "∞"
  }
}
