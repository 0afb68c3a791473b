// Lets tests write numbers and sums as the page shows them.
import ./format { Eighths, Tiny }
import ./sums { Operator, Step, Sum }

pub fn point(text: Str) -> Eighths {
  number = text.to_float() else panic("{text} isn't a number")
  (number * 8.0).to_int() else panic("{text} is too large")
}

pub fn tiny(text: Str) -> Tiny {
  Tiny.all().first_where(tiny => tiny.eighths() == point(text)) else panic("{text} isn't a value")
}

// Reads a sum such as "9 + 8" or "(16 + 1) − 3".
pub fn sum(text: Str) -> Sum {
  bare = text.replace("(", "").replace(")", "")
  words = bare.words().list()
  second = if words.size > 3 { some(step(words[3], words[4])) } else { none }
  Sum { start: tiny(words[0]), first: step(words[1], words[2]), second }
}

fn step(symbol: Str, operand: Str) -> Step {
  Step { operator: if symbol == "+" { Operator.plus } else { :minus }, operand: tiny(operand) }
}
