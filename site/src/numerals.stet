// How numbers are written. All of it starts from whole eighths, so no digit is ever dropped.
import ./format { Eighths, Tiny }

// An eighth is 0.125, so three places are always enough. Only trailing zeros are left off. This
// takes any number of eighths, since a sum's true total may be off either end of the line.
pub fn decimal(eighths: Int) -> Text {
  claim thousandths(result) == some(125 * eighths)

  sign = if eighths < 0 { "−" } else { "" }
  "{sign}{eighths.abs() / 8}{decimal_places(eighths.abs() % 8)}"
}

table decimal_places(eighths: Int) -> Str {
  1    => ".125"
  2    => ".25"
  3    => ".375"
  4    => ".5"
  5    => ".625"
  6    => ".75"
  7    => ".875"
  else => ""
}

// The number that someone would read in this text, counted in thousandths. It's none unless the
// text is digits, with perhaps a minus sign before them and up to three places after them.
pub spec fn thousandths(text: [u8]) -> Int? {
  if text.strip_prefix("−") is some(rest) {
    -(try unsigned_thousandths(rest))
  } else {
    unsigned_thousandths(text)
  }
}

spec fn unsigned_thousandths(text: [u8]) -> Int? {
  (whole, after_point) = text.cut('.')
  places = after_point else return 1000 * try digits_value(whole)
  unit = match places.size {
    1 => 100
    2 => 10
    3 => 1
    else => return none
  }

  1000 * (try digits_value(whole)) + unit * (try digits_value(places))
}

spec fn digits_value(text: [u8]) -> Int? {
  if text.size > 0 and (every c in text { '0' <= c <= '9' }) {
    value_of_digits(text, 10)
  } else {
    none
  }
}

// A value's six bits, with a space between the exponent and the fraction.
pub fn bits(tiny: Tiny) -> Text {
  "{tiny.exponent().to_radix(2, width: 3)} {tiny.fraction().to_radix(2, width: 3)}"
}

// The point in binary, split into the four significant bits that fit and the rest, which don't.
pub fn binary_cut(point: Eighths) -> (Text, Text) {
  whole = (point / 8).to_radix(2)
  var digits = "{whole}.{(point % 8).to_radix(2, width: 3)}"
  cut = if whole.size >= 4 { 4 } else { 5 }  // The binary point takes up a place.
  while digits.size > cut and digits.size > whole.size and not digits.ends_with("1") {
    digits.truncate(digits.size - 1)
  }

  (digits[..cut], digits[cut..])
}
