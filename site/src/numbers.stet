// The numbers that a working passes through, which needn't be values, or even be on the line.
//
// A product of three values is a whole number of 512ths, which are called parts. The page therefore
// does all of its arithmetic in integers, where nothing is rounded by accident.
import ./format { Eighths }
import ./numerals

pub const parts_per_eighth = 64
pub const one = 8 * parts_per_eighth

pub type Number = finite(parts: Int) | infinity

pub fn Number.from_eighths(point: Eighths) -> Number { :finite(parts_per_eighth * point) }

pub fn Number.text(self) -> Text {
  claim match self {
    :finite(parts) => numerals.reads_as(result, parts)
    :infinity => result == "∞"
  }

  match self {
    :finite(parts) => numerals.decimal_of_parts(parts)
    :infinity => "∞"
  }
}
