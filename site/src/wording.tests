import ./coach { Attempt }
import ./helpers { point, sum }
import ./questions { Kind, Question }

fn example(kind: Kind, text: Str, target: Belief) -> Example {
  Example.of(Question { kind, sum: sum(text) }, target) else panic("{text} isn't an example")
}

fn fall_for(text: Str, belief: Belief) -> Attempt {
  asked = example(:result, text, belief)
  Attempt { example: asked, answer: asked.answer_by(:mistaken(belief)) }
}

test "the better order is named with its own result" {
  expect outcome(example(:order, "(1 + 1) + 16", :round_at_end))
    == "Order A is closer. It gives 18, and order B gives 16."
}

test "a mistaken result is measured from the right one" {
  expect comparison(point("1.5"), point("1.75")) == "0.25 too low"
  expect comparison(none, point("2")) == "leaves the line"
}

test "the summary names just the beliefs that were fallen for" {
  expect summary(coach.standings([])).contains("You never fell for any of them.")
  falls = [
    fall_for("16 − 1", :even_spacing), fall_for("9 + 8", :ties_up), fall_for("16 + 1.5", :chopping),
  ]
  expect summary(coach.standings(falls))
    .contains("you stopped breaking ties upward, chopping and assuming even spacing.")
}
