import ./numbers { one_in_parts }

// A result counts in parts, so 17 * one_in_parts is the number 17. A landmark counts in eighths.

test "a tie goes down or up, to whichever neighbor ends in a 0 bit" {
  expect nearest(17 * one_in_parts).parts() == 16 * one_in_parts
  expect nearest(19 * one_in_parts).parts() == 20 * one_in_parts
  expect nearest(31 * one_in_parts).parts() == 32 * one_in_parts
  expect half_up(17 * one_in_parts).parts() == 18 * one_in_parts
}

test "even spacing borrows its gap from somewhere else" {
  expect evenly_spaced(15 * one_in_parts, 16 * 8) == 16 * one_in_parts
  expect evenly_spaced(13 * one_in_parts, 16 * 8) == 12 * one_in_parts
  expect evenly_spaced(17 * one_in_parts, 9 * 8) == 17 * one_in_parts
}

// Adding a large power of two pushes all but four significant bits out of an F64, and the machine's
// own IEEE 754 rounding decides what's left. As in IEEE 754, it overflows if that's too large.
test "every point rounds as real hardware rounds it, on the line and past it" {
  for exact in 0..=130 * one_in_parts {
    shifter = F64(1 << 52) * F64(1 << max(exact.bit_width() - 4, 6))
    rounded = (F64(exact) + shifter) - shifter
    match stored(exact) {
      :finite(parts) => expect F64(parts) == rounded
      :infinity => expect rounded > F64(largest_in_parts)
    }
  }
}
