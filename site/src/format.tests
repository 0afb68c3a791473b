test "the values are those of a float with three exponent bits and three fraction bits" {
  for tiny in Tiny.all() {
    exponent = tiny.code >> 3
    fraction = F64(tiny.code & 7) / 8.0
    expected = if exponent == 0 { fraction } else { (1.0 + fraction) * F64(1 << (exponent - 1)) }
    expect F64(tiny.eighths()) / 8.0 == expected
  }

  expect Tiny.all().size == 64
  expect Tiny { code: 63 }.eighths() == largest_in_eighths
}

test "a point between two values is in a gap as wide as they are apart" {
  for point in 0..largest_in_eighths {
    expect gap_at(point) == above(point + 1).eighths() - below(point).eighths()
    expect is_value(point) == Tiny.all().any(tiny => tiny.eighths() == point)
  }
}
