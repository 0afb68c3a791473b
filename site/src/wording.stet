// What the page says about an answer.
import ./numerals { decimal }
import ./questions { Answer, Example }

pub fn headline(example: Example, given: Answer) -> Text {
  match example.diagnose(given) {
    :right => "Right."
    :follows(belief) => "That's what {belief.title.lower_ascii()} would give."
    :unexplained => "Not quite, and that fits none of the four usual mistakes."
  }
}

// The right answer, in a sentence.
pub fn outcome(example: Example) -> Text {
  written = decimal(example.working(:right).result())
  if example.question.kind == :result { return "The format stores {written}." }
  reordered = decimal(example.reordered_working(:right).result())
  match example.answer_by(:right) {
    :choice(:as_written) => "Order A is closer. It gives {written}, and order B gives {reordered}."
    :choice(:reordered) => "Order B is closer. It gives {reordered}, and order A gives {written}."
    else => "Neither is closer. Order A gives {written}, and order B gives {reordered}."
  }
}
