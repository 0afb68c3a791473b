import ./coach { Attempt }
import ./helpers { example, examples, numbers_in, point }

fn fall_for(text: Str, belief: Belief) -> Attempt {
  asked = example(:result, text, belief)
  Attempt { example: asked, answer: asked.answer_by(:mistaken(belief)) }
}

test "the better order is named with its own result" {
  expect outcome(example(:order, "(1 + 1) + 16", :round_at_end))
    == "Order A is closer. It gives 18, and order B gives 16."
}

test "a mistaken result is measured from the right one" {
  expect comparison(point("1.5"), point("1.75")) == "0.25 too low"
  expect comparison(none, point("2")) == "leaves the line"
}

test "the summary names just the beliefs that were fallen for" {
  expect summary(coach.standings([])).contains("You never fell for any of them.")
  falls = [
    fall_for("16 − 1", :even_spacing), fall_for("9 + 8", :ties_up), fall_for("16 + 1.5", :chopping),
  ]
  expect summary(coach.standings(falls))
    .contains("you stopped breaking ties upward, chopping and assuming even spacing.")
}

test "the reason for rounding any point gives its numbers in full, and the way that it went" {
  for exact in 0..=format.largest {
    (lower, upper) = (format.below(exact).eighths(), format.above(exact).eighths())
    kept = rounding.nearest(exact).eighths()
    words = reason(exact)
    if lower == upper {
      expect numbers_in(words) == [exact] and words.contains("nothing is lost")
    } else if exact - lower == upper - exact {
      expect numbers_in(words) == [exact, kept, 0] and words.contains("halfway")
    } else {
      expect numbers_in(words) == [exact, kept, lower + upper - kept]
      expect words.ends_with(if kept > exact { "rounds up." } else { "rounds down." })
    }
  }
}

test "what's said of any example's mistakes is where each belief ends up" (seed: u8) {
  for asked in examples(2 + seed % 5, seed) {
    sum = asked.question.sum
    for belief in Belief.all {
      var expected = List<Int>()
      if belief == :even_spacing {
        expected.extend([format.gap_at(sum.largest_term()), sum.largest_term()])
      }

      a = asked.working(:mistaken(belief)).result()
      expected.push(a)
      if asked.question.kind == :order {
        b = asked.reordered_working(:mistaken(belief)).result()
        if b != a { expected.push(b) }
      }

      expect numbers_in(mistake(asked, belief)) == expected
    }
  }
}

test "two orders that miss by the same amount are each named with their own result" {
  expect outcome(example(:order, "(30 − 11) + 3", :ties_up))
    == "Neither is closer. Order A gives 24, and order B gives 20."
}
