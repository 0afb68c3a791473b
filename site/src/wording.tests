import ./coach { Attempt }
import ./helpers { example, examples, number, numbers_in }

fn fall_for(text: Str, belief: Belief) -> Attempt {
  asked = example(:result, text, belief)
  Attempt { example: asked, answer: asked.answer_by(:mistaken(belief)) }
}

test "the better order is named with its own result" {
  expect outcome(example(:order, "(1 + 1) + 16", :round_at_end))
    == "Order A is closer. It gives 18, and order B gives 16."
}

test "a mistaken result is measured from the right one" {
  asked = helpers.sum("(1 + 2) − 3")
  expect comparison(asked, number("1.5"), number("1.75")) == "0.25 too low"
  expect comparison(asked, none, number("2")) == "leaves the line"
  expect comparison(asked, number("∞"), number("120")) == "overflows"
  expect comparison(asked, number("120"), number("∞")) == "misses the overflow"
}

test "the summary names just the beliefs that were fallen for" {
  expect summary(coach.standings([]), []).contains("You never fell for any of them.")
  falls = [
    fall_for("16 − 1", :even_spacing), fall_for("9 + 8", :ties_up), fall_for("16 + 1.5", :chopping),
  ]
  expect summary(coach.standings(falls), [])
    .contains("you stopped breaking ties upward, chopping and assuming even spacing.")
}

test "the reason for rounding any point gives its numbers in full, and the way that it went" {
  for exact in 0..=numbers.largest by 8 {
    (lower, upper) = (rounding.down(exact).parts(), rounding.up(exact).parts())
    kept = rounding.nearest(exact).parts()
    words = reason(:finite(exact))
    if lower == upper {
      expect numbers_in(words) == [:finite(exact)] and words.contains("nothing is lost")
    } else if exact - lower == upper - exact {
      expect numbers_in(words) == [:finite(exact), :finite(kept), :finite(0)]
        and words.contains("halfway")
    } else {
      expect numbers_in(words) == [:finite(exact), :finite(kept), :finite(lower + upper - kept)]
      expect words.ends_with(if kept > exact { "rounds up." } else { "rounds down." })
    }
  }
}

test "past 120, the reason says which side of 124 the result is" {
  expect reason(number("123.75"))
    == "123.75 is past 120 but short of 124, where overflow starts, so it rounds down."
  expect reason(number("124"))
    == "124 is exactly halfway to 128. The tie goes up, so it overflows to ∞."
  expect reason(number("124.5")) == "124.5 is past 124, where overflow starts, so it's stored as ∞."
  expect reason(number("∞")) == "∞ stays ∞. No later step can bring it back."
}

test "what's said of any example's mistakes is where each belief ends up" (seed: u8) {
  for asked in examples(2 + seed % 5, seed) {
    sum = asked.question.sum
    for belief in Belief.all {
      var expected = List<Number>()
      if belief == :even_spacing {
        expected.extend(
          [format.gap_at(sum.largest_term()), sum.largest_term()].map(it => Number.from_eighths(it))
        )
      }

      a = asked.working(:mistaken(belief)).result()
      expected.push(a)
      if asked.question.kind == :order {
        b = asked.reordered_working(:mistaken(belief)).result()
        if b != a { expected.push(b) }
      }

      expect numbers_in(mistake(asked, belief)) == expected
    }
  }
}

test "two orders that miss by the same amount are each named with their own result" {
  expect outcome(example(:order, "(30 − 11) + 3", :ties_up))
    == "Neither is closer. Order A gives 24, and order B gives 20."
}
