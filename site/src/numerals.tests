import ./format

test "every point on the line reads back as exactly itself" {
  for point in 0..=format.largest_in_eighths {
    text = decimal(point)

    // An F64 holds eighths exactly, so this comparison has no error in it.
    expect text.to_float() == some(F64(point) / 8.0)
    expect not (text.has('.') and text.ends_with("0"))
  }
}

test "every fraction that a product can have reads back as exactly itself" {
  for parts in 0..=3 * one_in_parts {
    text = decimal_of_parts(parts)
    expect text.to_float() == some(F64(parts) / 512.0)
    expect not (text.has('.') and text.ends_with("0"))
  }
}

expect decimal(0) == "0"
expect decimal(1) == "0.125"
expect decimal(80) == "10"
expect decimal(959) == "119.875"
expect decimal(-3) == "−0.375"
expect decimal(964) == "120.5"
expect decimal_of_parts(1) == "0.001953125"
expect decimal_of_parts(96) == "0.1875"
expect decimal_of_parts(-520) == "−1.015625"
expect decimal_of_parts(120 * 120 * 120 * one_in_parts) == "1728000"
expect numbers.Number.infinity.text() == "∞"
expect bits(Tiny { code: 41 }) == "101 001"

expect quotient(0, 7) == "0"
expect quotient(100, 25) == "4"
expect quotient(300, 125) == "2.4"
expect quotient(1, 512) == "0.001953125"
expect quotient(1, 1024) == "1/1024"
expect quotient(100, 17) == "5\u{a0}15/17"
expect quotient(200, 6) == "33\u{a0}1/3"
expect quotient(800, 968) == "100/121"

test "every value's six bits are written in full" {
  for tiny in Tiny.all() {
    text = bits(tiny)
    expect text.size == 7 and text[3] == ' '
    expect text.replace(" ", "").parse_digits(2) == some(tiny.code)
  }
}

expect binary_cut(19 * one_in_parts) == ("1001", "1")
expect binary_cut(100 * one_in_parts) == ("1100", "100")
expect binary_cut(76 * parts_per_eighth) == ("1001", ".1")
expect binary_cut(27 * parts_per_eighth) == ("11.01", "1")
expect binary_cut(96) == ("0.001", "1")

// A step of the right working is never finer than a 64th, which is eight parts.
test "the binary digits are exact, and those after the cut are just what doesn't fit" {
  for parts in 0..124 * one_in_parts by 8 {
    (kept, rest) = binary_cut(parts)
    digits = kept + rest
    (whole, places) = digits.cut('.')
    expect "{whole}{(places else "").pad_end(9, fill: '0')}".parse_digits(2) == some(parts)
    expect kept.replace(".", "").size == 4
    expect rest.has('1') == not numbers.Number.finite(parts).is_value()
  }
}
