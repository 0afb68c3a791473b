import ./format { Tiny }
import ./helpers { point, sum }
import ./sums { Operator, Step }

fn result_of(text: Str) -> Question { Question { kind: :result, sum: sum(text) } }
fn order_of(text: Str) -> Question { Question { kind: :order, sum: sum(text) } }

test "the better order is the one that ends closer to the true total" {
  expect order_of("(1 + 1) + 16").answer_by(:right) == some(:choice(:as_written))
  expect order_of("(16 + 0.5) − 16").answer_by(:right) == some(:choice(:reordered))
  expect order_of("(16 + 0.5) − 16").answer_by(:mistaken(:round_at_end)) == some(:choice(:neither))
  expect order_of("(1 + 2) + 3").answer_by(:right) == some(:choice(:neither))
}

test "any value is closer than ∞, and two of ∞ are equally close" {
  expect order_of("(96 + 32) − 16").answer_by(:right) == some(:choice(:reordered))
  expect order_of("(3 + 120) + 3").answer_by(:right) == some(:choice(:as_written))
  expect order_of("(96 + 32) + 16").answer_by(:right) == some(:choice(:neither))
}

test "a sum isn't plain if any method takes it past 120, in an order that's asked about" {
  expect result_of("112 + 8").is_plain() and not result_of("120 + 0.125").is_plain()
  expect not result_of("(112 + 4) + 1").is_plain()  // Only ties up gets to 121.
  expect result_of("(96 − 16) + 32").is_plain() and not order_of("(96 − 16) + 32").is_plain()
}

test "an order question can be all products, but can't mix them with + or −" {
  expect order_of("(0.125 × 0.5) × 6").answer_by(:right) == some(:choice(:reordered))
  expect order_of(each("(3 × 7) + 1", "(16 − 1) × 3")).answer_by(:right) is none
}

test "a sum with a product isn't plain" {
  expect not result_of(each("3 × 7", "(3 × 7) + 1", "(1 + 2) × 7")).is_plain()
}

test "an order question has no answer if either order is refused" {
  expect order_of("(1 + 4) − 2").answer_by(:right) is none
}

test "a question only exposes a belief that gets it wrong" {
  expect Belief.all.filter(belief => result_of("9 + 8").exposes(belief)) == [:ties_up]
  expect Belief.all.filter(belief => result_of("16 − 1").exposes(belief)) == [:even_spacing]
  expect not Belief.all.any(belief => result_of("2 + 3").exposes(belief))
}

test "a question is no use if two beliefs share a wrong answer" {
  // The right answer is 18. Ties up and rounding at the end both give 20.
  question = result_of("(16 + 1) + 2")
  expect question.answer_by(:mistaken(:ties_up)) == some(:number(point("20")))
  expect not question.exposes(:ties_up) and not question.exposes(:round_at_end)
}

test "an answer is put down to the belief that gives it, even if that wasn't the target" {
  example = Example.of(result_of("(16 + 1) + 1"), :round_at_end) else panic("it's an example")
  expect example.diagnose(:number(point("16"))) == :right
  expect example.diagnose(:number(point("18"))) == :follows(:round_at_end)
  expect example.diagnose(:number(point("20"))) == :follows(:ties_up)
  expect example.diagnose(:number(point("15"))) == :unexplained
}

test "a saved example that doesn't expose its target isn't loaded" {
  saved = json.encode(Example.of(result_of("9 + 8"), :ties_up) else panic("it's an example"))
  expect json.try_decode<Example>(saved) is not none
  expect json.try_decode<Example>(saved.replace("ties_up", "chopping")) is none
}

fn sums_from(start: Tiny) -> List<Sum> {
  steps = Tiny.all()
    .flat_map(operand => [Operator.plus, :minus].map(operator => Step { operator, operand }))
  seconds: List<Step?> = steps.map(step => some(step)) + [none]
  steps.flat_map(first => seconds.map(second => Sum { start, first, second }))
}

// The count and the hash came from the code as it was before there were products or ∞.
test "every example that could have been saved before ∞ still is one, with the same five answers" {
  set_time_limit(5m)
  var count = 0, hash = 0, index = 0
  for start in Tiny.all() {
    for asked in sums_from(start) {
      for kind in Kind.all {
        for target in Belief.all {
          index += 1
          example = Example.of(Question { kind, sum: asked }, target) else continue
          count += 1
          hash = (31 * hash + index) % 1_000_000_007
          for method in Method.all() {
            for byte in example.answer_by(method).text().bytes {
              hash = (31 * hash + Int(byte)) % 1_000_000_007
            }
          }
        }
      }
    }
  }

  expect (count, hash) == (547_733, 312_991_594)
}
