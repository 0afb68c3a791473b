fn size(example: Example) -> Int {
  example.question.sum.text().bytes.count(byte => byte.is_digit())
}

fn must_find(request: Request, avoid: [Question], seed: Int) -> Example {
  find(request, avoid, seed) else panic("no example was found")
}

test "the smallest tie that goes down is 9 + 8, whatever the seed" (seed: Int) {
  request = Request { belief: :ties_up, form: :one_step, least_digits: 2 }
  expect must_find(request, [], seed).question.sum.text() == "9 + 8"
}

// These sizes come from a separate enumeration of every sum of up to seven digits.
test "each belief is exposed at the smallest size that it can be" {
  smallest = Belief.all.map(belief => {
    forms: List<Form> = [
      :one_step,
      :two_steps,
      if belief is :ties_up | :chopping { :equal_orders } else { :better_order },
    ]
    forms.map(form => find(Request { belief, form, least_digits: 2 }, [], 1).map(it => size(it)))
  })

  expect smallest == [[2, 3, 4], [3, 4, 4], [none, 4, 4], [3, 4, 4]]
}

test "when the smallest examples have been used, the search moves up one size" {
  request = Request { belief: :ties_up, form: :one_step, least_digits: 2 }
  first = must_find(request, [], 7)
  expect size(must_find(request, [first.question], 7)) == 3
}

test "a request for more digits gets that many, in the form that it names" {
  example =
    must_find(Request { belief: :even_spacing, form: :better_order, least_digits: 5 }, [], 3)
  expect size(example) == 5 and example.question.kind == :order
  expect example.answer_by(:right) != :choice(:neither)
}

test "seeds give different examples, and none for chopping has a tie" {
  var seen = Set<Text>()
  for seed in 0..20 {
    sum = must_find(
      Request { belief: :chopping, form: :one_step, least_digits: 2 },
      [],
      seed,
    ).question.sum
    seen.add(sum.text())
    expect rounding.position(sum.true_total()) == :nearer_above
  }

  expect seen.size >= 12
}
