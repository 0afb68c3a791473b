import ./beliefs { Belief, Method }
import ./coach { Status }
import ./format { Tiny }
import ./helpers
import ./questions { Question }
import ./sums { Sum }

// Answers as someone who follows the method would. If that answer isn't on the line, they see as
// much and get it right.
fn play(edit drill: Drill, method: Method, seed: Int = 1) {
  example = drill.example()
  answer = example.answer_by(method)
  drill.answer(example, if answer.can_be_given() { answer } else { example.answer_by(:right) })
  drill.advance(seed)
}

// No example in these tests comes to 0.125.
fn slip(edit drill: Drill) {
  drill.answer(drill.example(), :number(1))
  drill.advance(1)
}

fn statuses(drill: Drill) -> List<Status> { drill.standings().map(it => it.status()) }
fn streaks(drill: Drill) -> List<Int> { drill.edges().map(it => it.streak) }

test "twelve right answers rule out all four beliefs, and ask about order four times" (seed: u8) {
  var drill = Drill()
  for _ in 0..11 { play(edit drill, :right, seed) }
  expect statuses(drill) == [:cleared, :cleared, :cleared, :testing]
  play(edit drill, :right, seed)
  expect statuses(drill) == [:cleared, :cleared, :cleared, :cleared]
  orders = drill.attempts.filter(it => it.example.question.kind == :order)
  expect orders.size == 4 and orders.count(it => it.answer == :choice(:neither)) == 1
  about_chopping = drill.attempts.filter(it => it.example.target == :chopping)
  expect about_chopping.map(it => ties_in(it.example)) == [["none"], ["none", "none"], ["up"]]
}

test "someone who holds one belief is found out, and is never suspected of another" (
  belief: Belief,
  seed: u8,
) {
  var drill = Drill()
  for _ in 0..6 {
    play(edit drill, :mistaken(belief), seed)
    expect drill.standings().all(it => it.belief == belief or not it.is_suspect())
  }

  expect coach.standing(belief, drill.attempts).status() == :confirmed
  expect drill.example().target == belief
}

test "a suspect is followed up until three right answers in a row, and a slip restarts those" {
  var drill = Drill()
  play(edit drill, :mistaken(:ties_up))
  for _ in 0..2 { play(edit drill, :right) }
  slip(edit drill)
  for _ in 0..2 { play(edit drill, :right) }
  expect statuses(drill) == [:suspected, :untested, :untested, :untested]
  play(edit drill, :right)
  expect statuses(drill) == [:cleared, :untested, :untested, :untested]
  expect drill.example().target == :chopping
  expect drill.right_count() == 5
}

test "a slip that fits no belief raises no suspicion" {
  var drill = Drill()
  slip(edit drill)
  expect statuses(drill) == [:testing, :untested, :untested, :untested]
  expect drill.example().target == :chopping
}

test "a belief that was ruled out can come back" {
  var drill = Drill()
  for _ in 0..21 { play(edit drill, :right) }
  play(edit drill, :mistaken(:ties_up))
  expect statuses(drill) == [:suspected, :cleared, :cleared, :cleared]
  expect drill.example().target == :ties_up

  // The edges stay passed, and aren't asked again.
  for _ in 0..3 { play(edit drill, :right) }
  expect streaks(drill) == [3, 3, 3] and drill.example().edge is none
}

test "a second answer, and an answer to a question that has gone, are both ignored" {
  var drill = Drill()
  first = drill.example()
  drill.answer(first, :number(128))
  drill.answer(first, :number(144))
  expect drill.given() == some(:number(128))
  drill.advance(1)
  drill.answer(first, :number(144))
  expect drill.attempts.size == 1 and drill.given() is none
}

test "someone who's stuck isn't asked a question that they've seen lately" {
  var drill = Drill()
  for _ in 0..2 * memory {
    question = drill.example().question
    if drill.attempts.find_last_where(it => it.example.question == question) is some(index) {
      expect drill.attempts.size - index > memory
    }

    play(edit drill, :mistaken(:ties_up))
  }
}

test "a sum that was just explained doesn't come back as the other order, or on its own" {
  explained = helpers.example(:order, "(72 − 7) − 4", :round_at_end)
  for seed in 0..200 {
    var drill = Drill { attempts: [], open: explained }
    for method in [Method.mistaken(:round_at_end), :right] {
      play(edit drill, method, seed)
      expect drill.example().question.sum.text() is not "(72 − 7) − 4" | "(72 − 4) − 7"
    }
  }
}

// A larger `least_digits` only leaves fewer examples, so this covers every request of the coach's.
// None of those found is another reordered, so a recent question can only rule out one of them, and
// another for each sum that it showed, exchanged.
test "every request has more examples than can be repeats" {
  set_time_limit(120s)
  most_repeats = memory + 2 * exchange_memory
  for belief in Belief.all {
    for stage in 0..coach.streak_to_clear {
      form = coach.form_for(belief, stage)
      var found = List<Sum>()
      for seed in 0..=most_repeats {
        request = search.Request { belief, form, least_digits: 5 }
        example = search.find(request, Avoid { in_any_order: found }, seed)
        if example is some(fresh) { found.push(fresh.question.sum) }
      }

      expect Set.of(found).size == most_repeats + 1
    }
  }
}

test "of two suspects, the fresher is followed up first, and the other isn't forgotten" {
  var drill = Drill()
  play(edit drill, :mistaken(:ties_up))
  question = Question { kind: :result, sum: helpers.sum("(16 + 1) + 1") }
  drill.open = Example.of(question, :ties_up)
  play(edit drill, :mistaken(:round_at_end))
  for _ in 0..3 {
    expect drill.example().target == :round_at_end
    play(edit drill, :right)
  }

  expect drill.example().target == :ties_up and drill.is_follow_up()
}

test "whenever an answer follows a belief, the very next question is aimed at it" (
  methods: List<Method>,
) {
  var drill = Drill()
  for method in methods[..min(methods.size, 12)] {
    play(edit drill, method)
    if drill.attempts.last()?.diagnosis() is some(:follows(belief)) {
      expect drill.example().target == belief and drill.is_follow_up()
    }
  }
}

test "each right answer earns a longer example, and a mistake goes back to the shortest" {
  var drill = Drill()
  var asked = List<(search.Form, Int)>()
  for method in [Method.mistaken(:ties_up), :right, :right, :mistaken(:ties_up)] {
    play(edit drill, method)
    request = coach.standing(:ties_up, drill.attempts).request()
    asked.push((request.form, request.least_digits))
  }

  expect asked == [(:one_step, 2), (:two_steps, 4), (:equal_orders, 5), (:one_step, 2)]
}

test "practice goes round all four beliefs, and never asks for more than five digits" {
  var drill = Drill()
  for _ in 0..45 { play(edit drill, :right) }
  plain = drill.attempts.filter(it => it.example.edge is none)
  expect plain.size == 36
  for round in plain.chunks(4) { expect round.map(it => it.example.target) == Belief.all }

  // "every request has more examples…" relies on this.
  expect drill.standings().all(it => it.request().least_digits == 5)
}

fn nearest_or_lower(exact: Int) -> Int {
  values = Tiny.all().map(it => Int(it.parts()))
  values.min_by(value => ((value - exact).abs(), value)) else panic("there are no values")
}

// Where someone ends up who sends every tie to the lower neighbor, and is otherwise right.
fn going_down(sum: Sum) -> Int {
  middle = nearest_or_lower(sum.first.applied_to(sum.start.parts()))
  nearest_or_lower(sum.second?.applied_to(middle) else middle)
}

fn play_going_down(edit drill: Drill, seed: Int) {
  example = drill.example()
  sum = example.question.sum
  miss = (going_down(sum) - sum.true_total()).abs()
  other_miss = (going_down(sum.reordered()) - sum.true_total()).abs()
  answer: Answer = match example.question.kind {
    :result => :number(going_down(sum) / 64)
    :order if miss == other_miss => :choice(:neither)
    :order => :choice(if miss < other_miss { :as_written } else { :reordered })
  }

  drill.answer(example, answer)
  drill.advance(seed)
}

test "someone who always breaks ties downward doesn't have all four ruled out" {
  var drill = Drill()
  for seed in 0..30 {
    play_going_down(edit drill, seed)
    expect statuses(drill) != [:cleared, :cleared, :cleared, :cleared]
  }
}

// "up", "down" or "none" for each step of the right working, by the way that its tie goes.
fn ties_in(example: Example) -> List<Text> {
  example.working(:right).hops().map(hop => {
    :finite(exact) = hop.exact else panic("a plain sum doesn't overflow")
    lower = nearest_or_lower(exact)
    is_tie = lower < exact and Tiny.all().any(it => it.parts() == 2 * exact - lower)
    if not is_tie { "none" } else if hop.kept.is_above(hop.exact) { "up" } else { "down" }
  })
}

type Habit = right | going_down | chopping | ties_up | slip

test "whatever came before, chopping is only ruled out by a tie that goes up and a sum with none" (
  habits: List<Habit>,
  seed: u8,
) {
  set_time_limit(120s)
  var drill = Drill()
  for turn, habit in habits[..min(habits.size, 12)] + List.filled(14, Habit.right) {
    match habit {
      :right => play(edit drill, :right, seed + turn)
      :going_down => play_going_down(edit drill, seed + turn)
      :chopping => play(edit drill, :mistaken(:chopping), seed + turn)
      :ties_up => play(edit drill, :mistaken(:ties_up), seed + turn)
      :slip => slip(edit drill)
    }

    standing = coach.standing(:chopping, drill.attempts)
    if standing.streak == 0 and drill.example().target == :chopping {
      expect ties_in(drill.example()) == ["none"]
    }

    if standing.is_cleared() {
      aimed = drill.attempts.filter(it => it.example.target == :chopping)
      last_three = aimed[aimed.size - 3..].map(it => ties_in(it.example))
      expect last_three.has(["up"]) and last_three.any(steps => steps.all(it => it == "none"))
    }
  }

  expect statuses(drill) == [:cleared, :cleared, :cleared, :cleared]
}

test "whatever the seeds, ties that go down are put down to chopping, which is never ruled out" (
  seed: u16,
) {
  set_time_limit(120s)
  var drill = Drill()
  for turn in 0..30 {
    play_going_down(edit drill, seed + turn)
    expect not coach.standing(:chopping, drill.attempts).is_cleared()
  }

  expect coach.standing(:chopping, drill.attempts).status() == :confirmed
}

fn after_right_answers(count: Int, seed: Int = 1) -> Drill {
  var drill = Drill()
  for turn in 0..count { play(edit drill, :right, seed + turn) }
  drill
}

test "someone who's never wrong passes the edges at 15, 18 and 21, and then gets a plain sum" {
  seed = each(0, 100, 200, 300)
  var drill = after_right_answers(12, seed)
  expect drill.attempts.all(it => it.example.edge is none)
    and drill.edges().all(it => not it.is_tried)
  standings = drill.standings()
  for number in 13..=21 {
    expect drill.example().edge == some(Edge.all[(number - 13) / 3])
    play(edit drill, :right, seed + number)
    expect drill.edges().map(it => it.is_passed()) == [number >= 15, number >= 18, number >= 21]
  }

  expect drill.standings() == standings and drill.right_count() == 21
  expect drill.example().edge is none and drill.example().question.is_plain()
}

test "rounding late on overflow is named, leaves the beliefs alone, and gets another ∞" {
  var drill = after_right_answers(12)
  standings = drill.standings()
  drill.open = helpers.example(:result, "(64 + 64) − 16", :chopping, edge: Edge.overflow)
  drill.answer(drill.example(), :number(helpers.point("112")))
  drill.advance(1)
  expect drill.attempts[12].diagnosis() == :follows(:round_at_end)
  expect drill.standings() == standings and not drill.is_follow_up()
  expect drill.example().edge == some(:overflow) and drill.example().answer_by(:right) == :infinity
}

test "a mistake starts cancellation again, and forty more never repeat a sum within twenty" {
  set_time_limit(240s)
  var drill = after_right_answers(19)
  drill.open = helpers.example(:result, "(1.5 × 1.75) − 2.5", :ties_up, edge: Edge.cancellation)
  play(edit drill, :mistaken(:round_at_end))
  expect drill.attempts[19].answer.text() == "0.125"
  for seed in 0..40 {
    sum = drill.example().question.sum
    expect sum.first.operator == :plus and sum.second?.operator == some(:minus)
    expect drill.example().answer_by(:right) == :number(0) and sum.true_total() > 0
    recent = drill.attempts[drill.attempts.size - 20..].map(it => it.example.question.sum)
    expect not recent.has(sum) and not recent.has(sum.reordered())
    play(edit drill, :mistaken(drill.example().target), seed)
  }

  expect streaks(drill) == [3, 3, 0] and drill.right_count() == 19
  expect statuses(drill) == [:cleared, :cleared, :cleared, :cleared]
}

test "a mistake at any of the nine edge questions starts just that edge again" {
  set_time_limit(120s)
  done = each(0..9)
  var drill = after_right_answers(12 + done)
  play(edit drill, :mistaken(drill.example().target))
  expect streaks(drill) == List.filled_by(3, edge => if edge < done / 3 { 3 } else { 0 })
  for count in 1..=3 {
    expect drill.example().edge == some(Edge.all[done / 3])
    play(edit drill, :right)
    expect streaks(drill)[done / 3] == count
  }
}

test "three right answers don't pass an edge unless they're to its three kinds of question" {
  example = helpers.edge_examples(1)[each(0..3)]
  attempts = List.filled(3, helpers.getting_right(example))
  expect not second_round.progress(:overflow, attempts).is_passed()
}

// The sums that a question puts on the screen.
fn written_sums(example: Example) -> List<Text> {
  sum = example.question.sum
  if example.question.kind == :order { [sum.text(), sum.reordered().text()] } else { [sum.text()] }
}

fn miss(edit drill: Drill, seed: Int) { play(edit drill, :mistaken(drill.example().target), seed) }

test "a sum that was missed isn't among the next ten with its first two numbers exchanged" {
  set_time_limit(120s)
  seed = each(0, 100, 200)
  var drill = after_right_answers(18)
  drill.open = helpers.example(:result, "(2 + 0.125) − 2", :round_at_end, edge: Edge.cancellation)
  for number in 20..=29 {
    miss(edit drill, seed + number)
    expect written_sums(drill.example()) != ["(0.125 + 2) − 2"]
  }
}

test "neither sum of an order question comes back exchanged, alone or as either order" {
  set_time_limit(120s)
  seed = each(0, 100, 200)
  var drill = after_right_answers(14)
  drill.open = helpers.example(:order, "(9 × 4.5) × 3", :round_at_end, edge: Edge.overflow)
  for turn in 0..10 {
    if turn % 3 == 0 {
      miss(edit drill, seed + turn)
    } else {
      play(edit drill, :right, seed + turn)
    }

    expect not written_sums(drill.example()).any(it => it is "(4.5 × 9) × 3" | "(3 × 9) × 4.5")
  }
}

// Turns "(2 + 0.125) − 2" into "(0.125 + 2) − 2". One that starts with − is left as it is.
fn exchanged(written: Str) -> Text {
  bare = written.replace("(", "").replace(")", "")
  match bare.words().list() {
    [a, symbol, b] if symbol != "−" => "{b} {symbol} {a}"
    [a, symbol, b, then, c] if symbol != "−" => "({b} {symbol} {a}) {then} {c}"
    else => written
  }
}

fn expect_no_repeat(drill: Drill) {
  for back, attempt in drill.attempts.reversed() {
    for written in written_sums(attempt.example) {
      expect back >= 20 or not written_sums(drill.example()).has(written)
      expect back >= 10 or not written_sums(drill.example()).has(exchanged(written))
    }
  }
}

test "someone who keeps missing one of an edge's questions always gets another, and no repeat" {
  set_time_limit(240s)
  (edge, stage) = (each(0..3), each(0..3))
  var drill = after_right_answers(12 + 3 * edge)
  if edge == 2 {
    drill.open = helpers.example(:result, "(2 + 0.125) − 2", :round_at_end, edge: Edge.cancellation)
  }

  for seed in 0..=60 {
    if streaks(drill)[edge] == stage {
      miss(edit drill, seed)
    } else {
      play(edit drill, :right, seed)
    }

    expect drill.example().edge == some(Edge.all[edge])
    expect_no_repeat(drill)
  }
}
