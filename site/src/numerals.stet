// How numbers are written. All of it starts from integers, so no digit is ever dropped.
import ./format { Tiny }
import ./numbers { one_in_parts, parts_per_eighth }

// A part is 0.001953125, so nine places are always enough.
const most_decimal_places = 9
const billionths_per_part = 1_953_125
const billion = 1_000_000_000

// A part is 0.000000001 in binary.
const binary_places = 9

// A line never breaks at this, so it keeps a whole part with its fraction.
const no_break_space = "\u{a0}"

pub fn decimal(eighths: Int) -> Text {
  claim billionths(result) == some(125_000_000 * eighths)

  decimal_of_parts(parts_per_eighth * eighths)
}

// This takes any number of parts, since a sum's true total may be off either end of the line.
pub fn decimal_of_parts(parts: Int) -> Text {
  claim reads_as(result, parts)

  sign = if parts < 0 { "−" } else { "" }
  (whole, rest) = (parts.abs() / one_in_parts, parts.abs() % one_in_parts)
  if rest == 0 { return "{sign}{whole}" }
  "{sign}{whole}.{decimal_places(rest * billionths_per_part)}"
}

// A quotient, as a decimal if that ends within nine places, and otherwise as in "5 15/17".
pub fn quotient(dividend: Int, divisor: Int) -> Text {
  require dividend >= 0, divisor > 0
  claim reads_as_quotient(result, dividend, divisor)

  (whole, rest) = (dividend / divisor, dividend % divisor)
  if rest == 0 { return "{whole}" }
  if rest * billion % divisor == 0 { return "{whole}.{decimal_places(rest * billion / divisor)}" }
  (numerator, denominator) = lowest_terms(rest, divisor)
  mixed_number(whole, numerator, denominator)
}

fn mixed_number(whole: Int, numerator: Int, denominator: Int) -> Text {
  require whole >= 0, 0 < numerator < denominator
  claim read_mixed_number(result) == some((whole, numerator, denominator))

  fraction = "{numerator}/{denominator}"
  if whole == 0 { fraction } else { "{whole}{no_break_space}{fraction}" }
}

fn lowest_terms(numerator: Int, denominator: Int) -> (Int, Int) {
  require 0 < numerator < denominator
  claim 0 < result.0 < result.1 and result.0 * denominator == numerator * result.1

  common = numerator.gcd(denominator)
  (numerator / common, denominator / common)
}

// Only trailing zeros are left off.
fn decimal_places(in_billionths: Int) -> Text {
  require 0 < in_billionths < billion
  claim result.size <= 9
  claim digits_value(result) is some(read) and 10.power(9 - result.size) * read == in_billionths

  var digits = in_billionths, places = most_decimal_places
  while digits % 10 == 0 {
    invariant 1 <= places <= 9 and 0 < digits < 10.power(places)
    invariant 10.power(9 - places) * digits == in_billionths

    (digits, places) = (digits / 10, places - 1)
  }

  digits.zero_pad(places)
}

// Whether someone would read this text as exactly that many 512ths.
pub spec fn reads_as(text: [u8], parts: Int) -> Bool {
  billionths(text) is some(read) and 512 * read == 1_000_000_000 * parts
}

// Whether someone would read this text as exactly that quotient. It may be a decimal, or a fraction
// with or without a whole part.
pub spec fn reads_as_quotient(text: [u8], dividend: Int, divisor: Int) -> Bool {
  if read_mixed_number(text) is some((whole, numerator, denominator)) {
    numerator < denominator
      and (whole * denominator + numerator) * divisor == dividend * denominator
  } else {
    billionths(text) is some(read) and read * divisor == 1_000_000_000 * dividend
  }
}

// The whole part, the numerator and the denominator. A no-break space is the bytes C2 A0.
spec fn read_mixed_number(text: [u8]) -> (Int, Int, Int)? {
  (before_slash, after_slash) = text.cut('/')
  denominator = try digits_value(try after_slash)
  (first, after_first) = before_slash.cut(0xC2)
  rest = after_first else return (0, try digits_value(first), denominator)
  (try digits_value(first), try digits_value(try rest.strip_prefix([0xA0])), denominator)
}

// The number that someone would read in this text, counted in billionths. It's none unless the text
// is digits, with perhaps a minus sign before them and up to nine places after them.
pub spec fn billionths(text: [u8]) -> Int? {
  if text.strip_prefix("−") is some(rest) {
    -(try unsigned_billionths(rest))
  } else {
    unsigned_billionths(text)
  }
}

spec fn unsigned_billionths(text: [u8]) -> Int? {
  (whole, after_point) = text.cut('.')
  places = after_point else return 1_000_000_000 * try digits_value(whole)
  if places.size > 9 { return none }
  1_000_000_000 * (try digits_value(whole)) + 10.power(9 - places.size) * (try digits_value(places))
}

spec fn digits_value(text: [u8]) -> Int? {
  if text.size > 0 and (every c in text { '0' <= c <= '9' }) {
    value_of_digits(text, 10)
  } else {
    none
  }
}

// A value's six bits, with a space between the exponent and the fraction.
pub fn bits(tiny: Tiny) -> Text {
  "{tiny.exponent().to_radix(2, width: 3)} {tiny.fraction().to_radix(2, width: 3)}"
}

// A number in binary, split into the four bits that fit and the rest, which don't.
pub fn binary_cut(parts: Int) -> (Text, Text) {
  require parts >= 0

  whole = (parts / one_in_parts).to_radix(2)
  var digits = "{whole}.{(parts % one_in_parts).to_radix(2, width: binary_places)}"
  cut = if whole.size >= 4 { 4 } else { 5 }  // The binary point takes up a place.
  while digits.size > cut and digits.size > whole.size and not digits.ends_with("1") {
    digits.truncate(digits.size - 1)
  }

  (digits[..cut], digits[cut..])
}
