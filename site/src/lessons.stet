// What there is to learn about each belief, in this format and in the doubles of a real library.
import ./beliefs { Belief }

// The belief, in the words of someone who holds it.
pub table thought(belief: Belief) -> Str {
  :ties_up      => "Halfway always rounds up."
  :chopping     => "Bits that don't fit are dropped."
  :round_at_end => "Only the final result is rounded."
  :even_spacing => "The gap is the same everywhere."
}

pub table correction(belief: Belief) -> Str {
  :ties_up      => "A tie goes to the neighbor whose last bit is 0. That's up as often as it's down, so ties don't push a long sum upward."
  :chopping     => "The extra bits aren't just dropped. They decide which neighbor is nearer, and that may be the one above."
  :round_at_end => "Every operation rounds its own result, and the next one sees only what was kept. That's why order matters."
  :even_spacing => "The gap doubles at each power of two from 2 up. What counts is the gap where the result lands, and not the gap at the numbers that went in."
}

// The same surprise in 64-bit floats, as an expression that's true in JavaScript.
pub table in_doubles(belief: Belief) -> Str {
  :ties_up      => "2**53 + 1 === 2**53"
  :chopping     => "2**54 + 3 === 2**54 + 4"
  :round_at_end => "(2**53 + 1) + 1 !== 2**53 + 2"
  :even_spacing => "2**53 - 1 !== 2**53"
}

test "what's said of doubles is true" {
  big = F64(1 << 53)
  expect big + 1.0 == big
  expect 2.0 * big + 3.0 == 2.0 * big + 4.0
  expect (big + 1.0) + 1.0 != big + 2.0
  expect big - 1.0 != big
}
