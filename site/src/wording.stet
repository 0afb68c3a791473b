// What the page says about an answer, and about how its sum is rounded. The workbench borrows the
// words about a sum.
import ./beliefs { Belief }
import ./format
import ./numbers { Number }
import ./numerals { decimal, decimal_of_parts }
import ./paper
import ./questions { Answer, Example }
import ./rounding
import ./sums { Sum }

pub fn headline(example: Example, given: Answer) -> Text {
  claim (result == "Right.") == (given == example.answer_by(:right))

  // It names the belief that the answer followed, which may not be the one that was aimed at.
  claim if example.diagnose(given) is :follows(belief) {
    result.ends_with(" {belief.title.lower_ascii()} would give.")
  }

  match example.diagnose(given) {
    :right => "Right."
    :follows(belief) => "That's what {belief.title.lower_ascii()} would give."
    :unexplained => "Not quite, and that fits none of the four usual mistakes."
  }
}

// The right answer, in a sentence.
pub fn outcome(example: Example) -> Text {
  claim match example.answer_by(:right) {
    :number(point) => result.ends_with(" {decimal(point)}.")
    :infinity => result.ends_with(" ∞.")
    :choice(closer) => result.starts_with("{closer.label} is closer.")
  }

  written = example.working(:right).result().text()
  if example.question.kind == :result { return "The format stores {written}." }
  reordered = example.reordered_working(:right).result().text()
  match example.answer_by(:right) {
    :choice(:as_written) => "Order A is closer. It gives {written}, and order B gives {reordered}."
    :choice(:reordered) => "Order B is closer. It gives {reordered}, and order A gives {written}."
    else => "Neither is closer. Order A gives {written}, and order B gives {reordered}."
  }
}

// The error of what the format stores, in a sentence. It isn't told which answer was given.
pub fn how_far_off(example: Example) -> Text {
  spec asked = example.question.sum
  spec stored = example.working(:right).result()
  claim error(asked) is some(a)
    and if example.question.kind == :result {
      result
        == "The true total is {decimal_of_parts(asked.true_total())}, so {stored.text()} is {a}."
    } else {
      error(asked.reordered()) is some(b) and result == "Order A is {a}, and order B is {b}."
    }

  claim never panics

  sum = example.question.sum
  written = error(sum) else panic("an example is never refused")
  if example.question.kind == :order {
    reordered = error(sum.reordered()) else panic("neither order is refused")
    return "Order A is {written}, and order B is {reordered}."
  }

  total = decimal_of_parts(sum.true_total())
  "The true total is {total}, so {example.working(:right).result().text()} is {written}."
}

// How far the right method's result is from the true total, or none if the sum is refused.
pub fn error(sum: Sum) -> Text? {
  claim (result is none) == (paper.outcome(sum, :right) is none)
  claim if result is some(words) { paper.is_error(words, sum) }
  claim never panics

  :finite(stored) = (try sum.work(:right)).result() else return "infinitely far off"
  total = sum.true_total()
  if stored == total { return "spot on" }
  proof sums.zero_is_stored_as_zero(sum)
  percent = numerals.quotient(100 * (stored - total).abs(), total.abs())
  if stored < total { "{percent}% too low" } else { "{percent}% too high" }
}

// Why an exact result is rounded as it is.
pub fn reason(result: Number) -> Text {
  :finite(exact) = result else return "∞ stays ∞. No later step can bring it back."
  number = result.text()
  if exact > rounding.overflow {
    return "{number} is past 124, where overflow starts, so it's stored as ∞."
  }

  if exact == rounding.overflow {
    return "124 is exactly halfway to 128. The tie goes up, so it overflows to ∞."
  }

  if exact > numbers.largest_in_parts {
    return "{number} is past 120 but short of 124, where overflow starts, so it rounds down."
  }

  (lower, upper) = (rounding.down(exact).eighths(), rounding.up(exact).eighths())
  kept = decimal(rounding.nearest(exact).eighths())
  match rounding.position(exact) {
    :on_a_value => "{number} is a value, so nothing is lost."
    :halfway => "{number} is exactly halfway. The tie goes to {kept}, whose last bit is 0."
    :nearer_below => "{number} is nearer to {kept} than to {decimal(upper)}, so it rounds down."
    :nearer_above => "{number} is nearer to {kept} than to {decimal(lower)}, so it rounds up."
  }
}

// What someone with this belief would do to the example, and where that would leave them.
pub fn mistake(example: Example, belief: Belief) -> Text {
  method = match belief {
    :ties_up => "Sending every tie to the larger neighbor"
    :chopping => "Dropping the bits that don't fit"
    :round_at_end => "Keeping the middle result exact"
    :even_spacing => {
      landmark = example.question.sum.largest_term()
      "Assuming a gap of {decimal(format.gap_at(landmark))} everywhere, as at {decimal(landmark)},"
    }
  }

  written = example.working(:mistaken(belief)).result().text()
  if example.question.kind == :result { return "{method} would give {written}." }
  reordered = example.reordered_working(:mistaken(belief)).result().text()
  if written == reordered { return "{method} would give {written} in both orders." }
  "{method} would give {written} for order A and {reordered} for order B."
}

// The lower neighbor at a tie that goes up is put down to chopping, but another habit gives it too.
pub fn tie_going_down(example: Example, given: Answer) -> Text? {
  claim (result is not none)
    == (paper.is_tie_going_up(example.question)
      and given == :number(rounding.down(paper.opening(example.question.sum)).eighths()))

  claim if result is not none { example.diagnose(given) == :follows(:chopping) }

  if not example.is_tie_going_up() or given != example.answer_by(:mistaken(:chopping)) {
    return none
  }

  upper = example.answer_by(:right).text()
  "Always breaking ties downward gives {given.text()} too. Here the even neighbor is the upper one, {upper}."
}

pub fn fused_multiply_add(sum: Sum) -> Text? {
  claim (result is not none)
    == (sum.first.operator == :times and sum.second?.operator is some(:plus | :minus))

  if sum.first.operator != :times or not sum.is_mixed() { return none }
  "Here, rounding only at the end is what a fused multiply-add does. It keeps the product exact, and rounds just once."
}
