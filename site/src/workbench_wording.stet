// What only the workbench says about a sum.
import ./numbers { Number }
import ./numerals { decimal_of_parts }
import ./sums { Sum }

// How a mistaken method's result compares with the right one.
pub fn comparison(sum: Sum, mistaken: Number?, right: Number) -> Text {
  result = mistaken else {
    // The first step is the same for all methods, and × can't take a later one below zero.
    return if sum.second?.operator == some(:times) { "∞ × 0 gives NaN" } else { "leaves the line" }
  }

  if result == right { return "gets away with it" }
  :finite(own) = result else return "overflows"
  if not result.is_value() { return "isn't even a value" }
  :finite(stored) = right else return "misses the overflow"
  if own > stored {
    "{decimal_of_parts(own - stored)} too high"
  } else {
    "{decimal_of_parts(stored - own)} too low"
  }
}

// For a sum that the right method can't finish, because a step goes below zero or is ∞ × 0.
pub fn why_refused(sum: Sum) -> Text {
  opening = Sum { ..sum, second: none }
  (from, step) = if opening.work(:right) is some(working) and sum.second is some(second) {
    (working.result(), second)
  } else {
    (sum.start.number(), sum.first)
  }

  problem = if from == :infinity {
    "gives NaN in a real float, and this format has no NaN"
  } else {
    "is below zero, and this format has no sign"
  }

  "{from.text()} {step.text()} {problem}. Try another number."
}
