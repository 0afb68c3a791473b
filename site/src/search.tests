import ./helpers { edge_examples, examples }
import ./viewport { Viewport }

fn size(example: Example) -> Int {
  example.question.sum.text().bytes.count(byte => byte.is_digit())
}

fn must_find(request: Request, avoid: List<Sum>, seed: Int) -> Example {
  find(request, Recent { asked: avoid }, seed) else panic("no example was found")
}

test "the smallest tie that goes down is 9 + 8, whatever the seed" (seed: Int) {
  request = Request { belief: :ties_up, form: :one_step, least_digits: 2 }
  expect must_find(request, [], seed).question.sum.text() == "9 + 8"
}

// These sizes come from a separate enumeration of every sum of up to seven digits.
test "each belief is exposed at the smallest size that it can be" {
  smallest = Belief.all.map(belief => {
    forms: List<Form> = [
      :one_step,
      :two_steps,
      if belief is :ties_up | :chopping { :equal_orders } else { :better_order },
    ]
    forms.map(
      form => find(Request { belief, form, least_digits: 2 }, Recent {}, 1).map(it => size(it))
    )
  })

  expect smallest == [[2, 3, 4], [3, 4, 4], [none, 4, 4], [3, 4, 4]]
}

test "when the smallest examples have been used, the search moves up one size" {
  request = Request { belief: :ties_up, form: :one_step, least_digits: 2 }
  first = must_find(request, [], 7)
  expect size(must_find(request, [first.question.sum], 7)) == 3
}

test "a request for more digits gets that many, in the form that it names" {
  example =
    must_find(Request { belief: :even_spacing, form: :better_order, least_digits: 5 }, [], 3)
  expect size(example) == 5 and example.question.kind == :order
  expect example.answer_by(:right) != :choice(:neither)
}

test "seeds give different examples, and no plain step for chopping has a tie" {
  var seen = Set<Text>()
  for seed in 0..20 {
    sum = must_find(
      Request { belief: :chopping, form: :one_step, least_digits: 2 },
      [],
      seed,
    ).question.sum
    seen.add(sum.text())
    expect rounding.position(sum.true_total()) == :nearer_above
  }

  expect seen.size >= 12
}

// Each working that the page could draw for the example, or take an answer from.
fn workings(example: Example) -> List<sums.Working> {
  methods = beliefs.Method.all()
  var all = methods.map(method => example.working(method))
  if example.question.kind == :order {
    all.append(methods.map(method => example.reordered_working(method)))
  }

  all
}

test "the line opens on every step of every working, with its answer's gap wide enough" (seed: u8) {
  for example in examples(2 + seed % 5, seed) {
    home = Viewport.around(example.landmarks())
    hops = workings(example).flat_map(working => working.hops())
    points = hops.flat_map(hop => [hop.from, hop.exact, hop.kept])
    expect points.all(point => example.landmarks().has(point) and home.has(point))
    expect not points.any(point => point.is_past_the_end())
    parts = points.map(point => point.nearest_point()).sorted()
    expect parts[parts.size - 1] - parts[0] <= 24 * 64 * example.working(:right).result().gap()
  }
}

test "when neither order is closer, that's because they give the same result" (seed: u8) {
  request = Request { belief: :ties_up, form: :equal_orders, least_digits: 2 + seed % 5 }
  example = must_find(request, [], seed)
  expect example.working(:right).result() == example.reordered_working(:right).result()
}

// These sizes come from a separate enumeration of every sum.
test "each of the nine edge questions is found at the smallest size that it can be" {
  found = edge_examples(each(0..5))
  expect found.map(it => size(it)) == [3, 4, 4, 6, 6, 7, 6, 7, 8]
  expect found.map(it => it.question.kind.name).join(" ")
    == "result result order result result order result result result"
}

// None of those found is another reordered. So each of the last twenty questions rules out one of
// them at most, and each of the last ten another for each sum that it showed, which makes 40. For
// cancellation it's 30, since the other order of such a sum starts with −, and can't be exchanged.
test "each edge question has more examples than can be repeats, and they're all fair" {
  set_time_limit(240s)
  (edge, stage) = (each(Edge.all), each(0..edges.stage_count))
  var found = List<Sum>()
  for seed in 0..=(if edge == :cancellation { 30 } else { 40 }) {
    example = find_at_edge(edge, stage, Recent { asked: found }, seed) else panic("it ran out")
    sum = example.question.sum
    expect not found.has(sum) and not found.has(sum.reordered())
    found.push(sum)

    home = Viewport.around(example.landmarks())
    points = workings(example).flat_map(working => working.points())
    expect points.all(point => home.has(point))
    parts = points.map(point => point.nearest_point()).sorted()
    right = example.working(:right)
    expect parts[parts.size - 1] - parts[0] <= 24 * 64 * right.result().gap()
    expect example.target != :chopping or not right.hops().any(hop => rounding.is_tie(hop.exact))
    if example.question.kind == :order {
      expect example.answer_by(:right) != :choice(:neither) and not sum.is_mixed()
    } else if edge != :cancellation and sum.first.operator != :minus {
      expect sum.start.eighths() >= sum.first.operand.eighths()
    }

    words = " {sum.text().replace("(", "").replace(")", "")} "
    expect not words.contains(" × 1 ") and not words.starts_with(" 1 × ")
  }
}
