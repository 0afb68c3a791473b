import ./beliefs { Method }
import ./drill { Drill, ask, play, slip, statuses, streaks }
import ./ties { ties_in }

test "twelve right answers rule out all four beliefs, and ask about order four times" (seed: u8) {
  var drill = Drill()
  for _ in 0..11 { play(edit drill, :right, seed) }
  expect statuses(drill) == [:cleared, :cleared, :cleared, :testing]
  play(edit drill, :right, seed)
  expect statuses(drill) == [:cleared, :cleared, :cleared, :cleared]
  orders = drill.attempts.filter(it => it.example.question.kind == :order)
  expect orders.size == 4 and orders.count(it => it.answer == :choice(:neither)) == 1
  about_chopping = drill.attempts.filter(it => it.example.target == :chopping)
  expect about_chopping.map(it => ties_in(it.example)) == [["none"], ["none", "none"], ["up"]]
}

test "someone who holds one belief is found out, and is never suspected of another" (
  belief: Belief,
  seed: u8,
) {
  var drill = Drill()
  for _ in 0..6 {
    play(edit drill, :mistaken(belief), seed)
    expect drill.standings().all(it => it.belief == belief or not it.is_suspect())
  }

  expect standing(belief, drill.attempts).status() == :confirmed
  expect drill.example().target == belief
}

test "whenever an answer follows a belief, the very next question is aimed at it" (
  methods: List<Method>,
) {
  var drill = Drill()
  for method in methods[..min(methods.size, 12)] {
    play(edit drill, method)
    if drill.attempts.last()?.diagnosis() is some(:follows(belief)) {
      expect drill.example().target == belief and drill.is_follow_up()
    }
  }
}

test "a suspect is followed up until three right answers in a row, and a slip restarts those" {
  var drill = Drill()
  play(edit drill, :mistaken(:ties_up))
  for _ in 0..2 { play(edit drill, :right) }
  slip(edit drill)
  for _ in 0..2 { play(edit drill, :right) }
  expect statuses(drill) == [:suspected, :untested, :untested, :untested]
  play(edit drill, :right)
  expect statuses(drill) == [:cleared, :untested, :untested, :untested]
  expect drill.example().target == :chopping
  expect drill.right_count() == 5
}

test "of two suspects, the fresher is followed up first, and the other isn't forgotten" {
  var drill = Drill()
  play(edit drill, :mistaken(:ties_up))
  ask(edit drill, :result, "(16 + 1) + 1", :ties_up)
  play(edit drill, :mistaken(:round_at_end))
  for _ in 0..3 {
    expect drill.example().target == :round_at_end
    play(edit drill, :right)
  }

  expect drill.example().target == :ties_up and drill.is_follow_up()
}

test "a slip that fits no belief raises no suspicion" {
  var drill = Drill()
  slip(edit drill)
  expect statuses(drill) == [:testing, :untested, :untested, :untested]
  expect drill.example().target == :chopping
}

test "each right answer earns a longer example, and a mistake goes back to the shortest" {
  var drill = Drill()
  var asked = List<Request>()
  for method in [Method.mistaken(:ties_up), :right, :right, :mistaken(:ties_up)] {
    play(edit drill, method)
    asked.push(standing(:ties_up, drill.attempts).request())
  }

  expect asked == [
    :plain(:ties_up, :one_step, 2),
    :plain(:ties_up, :two_steps, 4),
    :plain(:ties_up, :equal_orders, 5),
    :plain(:ties_up, :one_step, 2),
  ]
}

test "a belief that was ruled out can come back" {
  var drill = Drill()
  for _ in 0..21 { play(edit drill, :right) }
  play(edit drill, :mistaken(:ties_up))
  expect statuses(drill) == [:suspected, :cleared, :cleared, :cleared]
  expect drill.example().target == :ties_up

  // The edges stay passed, and aren't asked again.
  for _ in 0..3 { play(edit drill, :right) }
  expect streaks(drill) == [3, 3, 3] and drill.example().edge is none
}

test "practice goes round all four beliefs, and never asks for more than five digits" {
  var drill = Drill()
  for _ in 0..45 { play(edit drill, :right) }
  plain = drill.attempts.filter(it => it.example.edge is none)
  expect plain.size == 36
  for round in plain.chunks(4) { expect round.map(it => it.example.target) == Belief.all }

  // "every request has more examples…", in repeats.tests, relies on this.
  expect drill.standings().all(it => it.request() is :plain(_, _, 5))
}
