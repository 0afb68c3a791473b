import ./beliefs { Belief, Method }
import ./edges { Edge }
import ./helpers { edge_examples, examples }
import ./repeats { outlast_repeats }
import ./requests { Form }
import ./rounding
import ./viewport { Viewport }

fn size(example: Example) -> Int {
  example.question.sum.text().bytes.count(byte => byte.is_digit())
}

fn must_find(request: Request, asked: List<Sum>, seed: Int) -> Example {
  find(request, Recent { asked }, seed) else panic("no example was found")
}

test "the smallest tie that goes down is 9 + 8, whatever the seed" (seed: Int) {
  request = Request.plain(:ties_up, :one_step, least_digits: 2)
  expect must_find(request, [], seed).question.sum.text() == "9 + 8"
}

// These sizes come from a separate enumeration of every sum of up to seven digits.
test "each belief is exposed at the smallest size that it can be" {
  smallest = Belief.all.map(belief => {
    forms: List<Form> = [
      :one_step,
      :two_steps,
      if belief is :ties_up | :chopping { :equal_orders } else { :better_order },
    ]
    forms.map(form => find(:plain(belief, form, least_digits: 2), Recent {}, 1).map(it => size(it)))
  })

  expect smallest == [[2, 3, 4], [3, 4, 4], [none, 4, 4], [3, 4, 4]]
}

test "when the smallest examples have been used, the search moves up one size" {
  request = Request.plain(:ties_up, :one_step, least_digits: 2)
  first = must_find(request, [], 7)
  expect size(must_find(request, [first.question.sum], 7)) == 3
}

test "a request for more digits gets that many, in the form that it names" {
  example = must_find(Request.plain(:even_spacing, :better_order, least_digits: 5), [], 3)
  expect size(example) == 5 and example.question.kind == :order
  expect example.answer_by(:right) != :choice(:neither)
}

test "seeds give different examples, and no plain step for chopping has a tie" {
  var seen = Set<Text>()
  for seed in 0..20 {
    sum = must_find(Request.plain(:chopping, :one_step, least_digits: 2), [], seed).question.sum
    seen.add(sum.text())
    expect rounding.position(sum.true_total()) == :nearer_above
  }

  expect seen.size >= 12
}

// Each working that the page could draw for the example, or take an answer from.
fn workings(example: Example) -> List<sums.Working> {
  methods = Method.all()
  var all = methods.map(method => example.working(method))
  if example.question.kind == :order {
    all.append(methods.map(method => example.reordered_working(method)))
  }

  all
}

test "the line opens on every step of every working, with its answer's gap wide enough" (seed: u8) {
  for example in examples(2 + seed % 5, seed) {
    home = Viewport.around(example.landmarks())
    hops = workings(example).flat_map(working => working.hops())
    points = hops.flat_map(hop => [hop.from, hop.exact, hop.kept])
    expect points.all(point => example.landmarks().has(point) and home.has(point))
    expect not points.any(point => point.is_past_the_end())
    parts = points.map(point => point.nearest_point()).sorted()
    expect parts[parts.size - 1] - parts[0] <= 24 * 64 * example.working(:right).result().gap()
  }
}

test "when neither order is closer, that's because they give the same result" (seed: u8) {
  request = Request.plain(:ties_up, :equal_orders, least_digits: 2 + seed % 5)
  example = must_find(request, [], seed)
  expect example.working(:right).result() == example.reordered_working(:right).result()
}

// These sizes come from a separate enumeration of every sum.
test "each of the nine edge questions is found at the smallest size that it can be" {
  found = edge_examples(each(0..5))
  expect found.map(it => size(it)) == [3, 4, 4, 6, 6, 7, 6, 7, 8]
  expect found.map(it => it.question.kind.name).join(" ")
    == "result result order result result order result result result"
}

test "an edge's examples are all fair, even those that only come once the smallest are repeats" {
  set_time_limit(240s)
  (edge, stage) = (each(Edge.all), each(0..edges.stage_count))
  for example in outlast_repeats(:at_edge(edge, stage)) {
    sum = example.question.sum
    home = Viewport.around(example.landmarks())
    points = workings(example).flat_map(working => working.points())
    expect points.all(point => home.has(point))
    parts = points.map(point => point.nearest_point()).sorted()
    right = example.working(:right)
    expect parts[parts.size - 1] - parts[0] <= 24 * 64 * right.result().gap()
    expect example.target != :chopping or not right.hops().any(hop => rounding.is_tie(hop.exact))
    if example.question.kind == :order {
      expect example.answer_by(:right) != :choice(:neither) and not sum.is_mixed()
    } else if edge != :cancellation and sum.first.operator != :minus {
      expect sum.start.eighths() >= sum.first.operand.eighths()
    }

    words = " {sum.text().replace("(", "").replace(")", "")} "
    expect not words.contains(" × 1 ") and not words.starts_with(" 1 × ")
  }
}
