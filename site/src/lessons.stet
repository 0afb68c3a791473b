// What there is to learn about each belief and edge, in this format and in a real library's
// doubles.
import ./beliefs { Belief }
import ./edges { Edge }

// The belief, in the words of someone who holds it.
pub table thought(belief: Belief) -> Str {
  :ties_up      => "Halfway always rounds up."
  :chopping     => "Bits that don't fit are dropped."
  :round_at_end => "Only the final result is rounded."
  :even_spacing => "The gap is the same everywhere."
}

pub table correction(belief: Belief) -> Str {
  :ties_up      => "A tie goes to the neighbor whose last bit is 0. That's up as often as it's down, so ties don't push a long sum upward."
  :chopping     => "The extra bits aren't just dropped. They decide which neighbor is nearer, and that may be the one above."
  :round_at_end => "Every operation rounds its own result, and the next one sees only what was kept. That's why order matters."
  :even_spacing => "The gap doubles at each power of two from 2 up. What counts is the gap where the result lands, and not the gap at the numbers that went in."
}

// The same surprise in 64-bit floats, as an expression that's true in JavaScript.
pub table in_doubles(belief: Belief) -> Str {
  :ties_up      => "2**53 + 1 === 2**53"
  :chopping     => "2**54 + 3 === 2**54 + 4"
  :round_at_end => "(2**53 + 1) + 1 !== 2**53 + 2"
  :even_spacing => "2**53 - 1 !== 2**53"
}

pub table meaning(edge: Edge) -> Str {
  :overflow     => "A result that's too large becomes ∞, which here starts at 124, halfway from 120 to 128. No later step brings it back, even if the true total would have fitted."
  :underflow    => "Near 0 the gap stops shrinking, so a product below 1 keeps fewer bits. One of 0.0625 or less is stored as 0, and no later product brings it back."
  :cancellation => "Subtracting nearly equal numbers is exact, but it takes away the leading bits. What an earlier step rounded off can then be as large as the whole answer."
}

pub table edge_in_doubles(edge: Edge) -> Str {
  :overflow     => "1e308 * 10 === Infinity"
  :underflow    => "1e-200 * 1e-200 === 0"
  :cancellation => "(1 + 1e-16) - 1 === 0"
}

pub table remedy(edge: Edge) -> Str {
  :overflow     => "Library code reorders or scales, to keep the middle results small. hypot(x, y) scales both down before it squares them."
  :underflow    => "Library code pairs a small factor with a large one, scales up by a power of two first, or adds logarithms instead of multiplying."
  :cancellation => "Library code avoids rounding before it subtracts. It uses expm1(x) for exp(x) − 1, and fma(a, b, −c) for a × b − c."
}

test "what's said of doubles is true" {
  big = F64(1 << 53)
  expect big + 1.0 == big
  expect 2.0 * big + 3.0 == 2.0 * big + 4.0
  expect (big + 1.0) + 1.0 != big + 2.0
  expect big - 1.0 != big
}

test "what's said of the edges in doubles is true" {
  expect 1e308 * 10.0 == F64.infinity()
  expect 1e-200 * 1e-200 == 0.0
  expect (1.0 + 1e-16) - 1.0 == 0.0
}
