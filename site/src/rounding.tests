// These tests count in eighths, so 17 * 8 is the number 17.

test "a tie goes down or up, to whichever neighbor ends in a 0 bit" {
  expect nearest(17 * 8).eighths() == 16 * 8
  expect nearest(19 * 8).eighths() == 20 * 8
  expect nearest(31 * 8).eighths() == 32 * 8
  expect half_up(17 * 8).eighths() == 18 * 8
}

test "even spacing borrows its gap from somewhere else" {
  expect evenly_spaced(15 * 8, 16 * 8) == 16 * 8
  expect evenly_spaced(13 * 8, 16 * 8) == 12 * 8
  expect evenly_spaced(17 * 8, 9 * 8) == 17 * 8
}

// Adding a large power of two pushes all but four significant bits out of an F64, and the machine's
// own IEEE 754 rounding decides what's left.
test "every point rounds as real hardware rounds it" {
  for exact in 0..=format.largest {
    shifter = F64(1 << (52 + max(exact.bit_width() - 4, 0)))
    expect F64(nearest(exact).eighths()) == (F64(exact) + shifter) - shifter
  }
}
