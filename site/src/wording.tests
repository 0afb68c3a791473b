import ./format { Tiny }
import ./helpers { example, examples, number, numbers_in }
import ./sums { Operator, Step }

test "the better order is named with its own result" {
  expect outcome(example(:order, "(1 + 1) + 16", :round_at_end))
    == "Order A is closer. It gives 18, and order B gives 16."
}

test "the reason for rounding any point gives its numbers in full, and the way that it went" {
  for exact in 0..=numbers.largest_in_parts by 8 {
    (lower, upper) = (rounding.down(exact).parts(), rounding.up(exact).parts())
    kept = rounding.nearest(exact).parts()
    words = reason(:finite(exact))
    if lower == upper {
      expect numbers_in(words) == [:finite(exact)] and words.contains("nothing is lost")
    } else if exact - lower == upper - exact {
      expect numbers_in(words) == [:finite(exact), :finite(kept), :finite(0)]
        and words.contains("halfway")
    } else {
      expect numbers_in(words) == [:finite(exact), :finite(kept), :finite(lower + upper - kept)]
      expect words.ends_with(if kept > exact { "rounds up." } else { "rounds down." })
    }
  }
}

test "past 120, the reason says which side of 124 the result is" {
  expect reason(number("123.75"))
    == "123.75 is past 120 but short of 124, where overflow starts, so it rounds down."
  expect reason(number("124"))
    == "124 is exactly halfway to 128. The tie goes up, so it overflows to ∞."
  expect reason(number("124.5")) == "124.5 is past 124, where overflow starts, so it's stored as ∞."
  expect reason(number("∞")) == "∞ stays ∞. No later step can bring it back."
}

test "what's said of any example's mistakes is where each belief ends up" (seed: u8) {
  for asked in examples(2 + seed % 5, seed) {
    sum = asked.question.sum
    for belief in Belief.all {
      var expected = List<Number>()
      if belief == :even_spacing {
        expected.extend(
          [format.gap_at(sum.largest_term()), sum.largest_term()].map(it => Number.from_eighths(it))
        )
      }

      a = asked.working(:mistaken(belief)).result()
      expected.push(a)
      if asked.question.kind == :order {
        b = asked.reordered_working(:mistaken(belief)).result()
        if b != a { expected.push(b) }
      }

      expect numbers_in(mistake(asked, belief)) == expected
    }
  }
}

test "two orders that miss by the same amount are each named with their own result" {
  expect outcome(example(:order, "(30 − 11) + 3", :ties_up))
    == "Neither is closer. Order A gives 24, and order B gives 20."
}

test "each error is the one that was worked out by hand" {
  for (text, expected) in [
    ("16 + 9", "4% too low"),
    ("(22 + 1) + 2", "4% too high"),
    ("(0.625 × 0.625) × 0.625", "2.4% too high"),
    ("(80 − 1.875) × 0.625", "1.696% too low"),
    ("(0.125 × 0.625) × 0.625", "156% too high"),
    ("(0.125 × 0.125) × 0.125", "100% too low"),
    ("(16 + 3) − 20", "100% too high"),
    ("9 + 8", "5\u{a0}15/17% too low"),
    ("11 × 11", "100/121% too low"),
    ("16 − 1", "spot on"),
    ("5 − 5", "spot on"),
    ("(9 + 8) × 0", "spot on"),
    ("(120 × 120) × 120", "infinitely far off"),
  ] {
    expect error(helpers.sum(text)) == expected
  }

  expect error(helpers.sum("1 − 2")) is none and error(helpers.sum("(16 × 8) × 0")) is none
}

// README.md's rule for the error, by long division. Digits that ever end have ended within 64
// places.
fn model_error(result: Number, total: Int) -> Text {
  :finite(stored) = result else return "infinitely far off"
  if stored == total { return "spot on" }
  way = if stored > total { "high" } else { "low" }
  (hundredfold, size) = (100 * (total - stored).abs(), total.abs())
  (whole, over) = (hundredfold / size, hundredfold % size)
  if over == 0 { return "{whole}% too {way}" }

  var places = "", rest = over
  for _ in 0..64 {
    places.add("{10 * rest / size}")
    rest = 10 * rest % size
    if rest == 0 { return "{whole}.{places}% too {way}" }
  }

  var denominator = 2
  while over * denominator % size != 0 { denominator += 1 }
  lead = if whole > 0 { "{whole}\u{a0}" } else { "" }
  "{lead}{over * denominator / size}/{denominator}% too {way}"
}

// A single step is there too, as one that's followed by + 0.
test "every result that any true total can have is given the error that long division finds" {
  set_time_limit(120s)
  steps = Tiny.all().flat_map(operand => Operator.all.map(operator => Step { operator, operand }))
  var tried = Set<(Number, Int)>()
  for start in Tiny.all() {
    for first in steps {
      for second in steps {
        written = Sum { start, first, second }
        working = written.work(:right) else continue
        (result, total) = (working.result(), written.true_total())
        if tried.has((result, total)) { continue }
        tried.add((result, total))
        expect error(written) == model_error(result, total)
      }
    }
  }

  // A separate enumeration found this many, so the loops leave none out.
  expect tried.count(((result, _)) => result != :infinity) == 8791
}
