import ./format

test "every point on the line reads back as exactly itself" {
  for point in 0..=format.largest {
    text = decimal(point)

    // An F64 holds eighths exactly, so this comparison has no error in it.
    expect text.to_float() == some(F64(point) / 8.0)
    expect not (text.has('.') and text.ends_with("0"))
  }
}

expect decimal(0) == "0"
expect decimal(1) == "0.125"
expect decimal(80) == "10"
expect decimal(959) == "119.875"
expect bits(Tiny { code: 41 }) == "101 001"
