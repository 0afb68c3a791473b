// The toy format: six bits, of which three are the exponent and three the fraction. It has no sign
// or NaN, and no pattern stands for infinity. As in IEEE 754, a zero exponent marks the subnormals.
//
// Every value is a whole number of eighths.
import json { Json }
import ./numbers { Number, OnLine }

pub const value_count = 64
pub const exponent_count = 8
pub const values_per_exponent = 8

// The largest value is 120.
pub const largest_in_eighths = 960

// An exact point on the line, which may fall between two values.
pub type Eighths = Int where 0 <= it <= largest_in_eighths

// A value's six bits, read as an integer. Counting up the codes walks up the line.
pub type Code = Int where 0 <= it < value_count

// One of the format's values.
pub data Tiny { code: Code }
pub Tiny is Json

pub const one = Tiny { code: 8 }

pub fn Tiny.all() -> List<Tiny> { List.filled_by(value_count, code => Tiny { code }) }

pub fn Tiny.exponent(self) -> Int { @code / values_per_exponent }
pub fn Tiny.fraction(self) -> Int { @code % values_per_exponent }

// A value is even if its last bit is 0, whether or not it's an even number.
pub fn Tiny.is_even(self) -> Bool { @code % 2 == 0 }

// Bits are numbered from the last, which is bit 0.
pub fn Tiny.has_bit(self, place: Int) -> Bool { (@code >> place) % 2 == 1 }
pub fn Tiny.flipped(self, place: Int) -> Tiny { Tiny { code: @code ^ (1 << place) } }

// The fraction with its hidden leading bit, which a subnormal doesn't have.
pub fn Tiny.significand(self) -> Int {
  if @exponent() == 0 { @fraction() } else { values_per_exponent + @fraction() }
}

// The power of two that the significand is multiplied by. The subnormals share the next exponent's.
pub fn Tiny.power(self) -> Int {
  claim result * @significand() == @eighths()

  1 << max(@exponent() - 1, 0)
}

pub fn Tiny.eighths(self) -> Eighths {
  // As in IEEE 754, that's 1.fff times 2^(eee − 1), or just 0.fff if eee is zero.
  claim result == if @code < 8 { @code } else { (8 + @code % 8) * (1 << (@code / 8 - 1)) }

  @significand() * gap_for(@exponent())
}

pub fn Tiny.parts(self) -> OnLine { numbers.parts_per_eighth * @eighths() }
pub fn Tiny.number(self) -> Number { :finite(@parts()) }

// The distance in eighths between neighbors that have this exponent.
pub table gap_for(exponent: Int) -> Int {
  0..=1 => 1
  2     => 2
  3     => 4
  4     => 8
  5     => 16
  6     => 32
  else  => 64
}

table exponent_at(point: Eighths) -> Int {
  0..8     => 0
  8..16    => 1
  16..32   => 2
  32..64   => 3
  64..128  => 4
  128..256 => 5
  256..512 => 6
  else     => 7
}

// The width of the gap that a point is in, or that starts there.
pub fn gap_at(point: Eighths) -> Int {
  claim if point < largest_in_eighths {
    result == above(point + 1).eighths() - below(point).eighths()
  }

  // There's no gap above the last value, so it takes the one below.
  claim if point == largest_in_eighths {
    result == largest_in_eighths - below(largest_in_eighths - 1).eighths()
  }

  gap_for(exponent_at(point))
}

// The largest value that isn't above the point.
pub fn below(point: Eighths) -> Tiny {
  claim result.eighths() <= point
  claim every other: Tiny { other.eighths() > point or other.code <= result.code }

  exponent = exponent_at(point)
  significand = point / gap_for(exponent)
  Tiny { code: max(exponent - 1, 0) * values_per_exponent + significand }
}

// The smallest value that isn't below the point.
pub fn above(point: Eighths) -> Tiny {
  claim result.eighths() >= point
  claim every other: Tiny { other.eighths() < point or other.code >= result.code }

  lower = below(point)
  if lower.eighths() == point { lower } else { Tiny { code: lower.code + 1 } }
}

// Whether the format can hold this point exactly.
pub fn is_value(point: Eighths) -> Bool {
  claim result == any tiny: Tiny { tiny.eighths() == point }

  below(point).eighths() == point
}

// The values lie along the line in the order of their codes, and no two are in the same place.
pub proof fn codes_are_in_order(a: Tiny, b: Tiny) {
  claim (a.code < b.code) == (a.eighths() < b.eighths())
}
