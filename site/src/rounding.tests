import ./numbers { one }

// A result counts in parts, so 17 * one is the number 17. A landmark counts in eighths.

test "a tie goes down or up, to whichever neighbor ends in a 0 bit" {
  expect nearest(17 * one).parts() == 16 * one
  expect nearest(19 * one).parts() == 20 * one
  expect nearest(31 * one).parts() == 32 * one
  expect half_up(17 * one).parts() == 18 * one
}

test "even spacing borrows its gap from somewhere else" {
  expect evenly_spaced(15 * one, 16 * 8) == 16 * one
  expect evenly_spaced(13 * one, 16 * 8) == 12 * one
  expect evenly_spaced(17 * one, 9 * 8) == 17 * one
}

// Adding a large power of two pushes all but four significant bits out of an F64, and the machine's
// own IEEE 754 rounding decides what's left. As in IEEE 754, it overflows if that's too large.
test "every point rounds as real hardware rounds it, on the line and past it" {
  for exact in 0..=130 * one {
    shifter = F64(1 << 52) * F64(1 << max(exact.bit_width() - 4, 6))
    rounded = (F64(exact) + shifter) - shifter
    match stored(exact) {
      :finite(parts) => expect F64(parts) == rounded
      :infinity => expect rounded > F64(largest)
    }
  }
}
