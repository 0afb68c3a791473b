// The drill's own tests, and the ways to play one that other tests share.
import ./beliefs { Belief, Method }
import ./coach { Status }
import ./helpers
import ./questions { Kind }
import ./sums { Sum }

// Answers as someone who follows the method would. If that answer isn't on the line, they see as
// much and get it right.
pub fn play(edit drill: Drill, method: Method, seed: Int = 1) {
  example = drill.example()
  answer = example.answer_by(method)
  drill.answer(example, if answer.can_be_given() { answer } else { example.answer_by(:right) })
  drill.advance(seed)
}

// Falls for the belief that the question is aimed at.
pub fn miss(edit drill: Drill, seed: Int = 1) {
  play(edit drill, :mistaken(drill.example().target), seed)
}

// No example in these tests comes to 0.125.
pub fn slip(edit drill: Drill) {
  drill.answer(drill.example(), :number(1))
  drill.advance(1)
}

// Replaces the waiting question.
pub fn ask(edit drill: Drill, kind: Kind, sum: Str, target: Belief, edge: Edge? = none) {
  drill.open = helpers.example(kind, sum, target, edge: edge)
}

// The drill of someone who's never wrong. It moves on with `seed` first, and counts up from there.
pub fn after_right_answers(count: Int, seed: Int = 1) -> Drill {
  var drill = Drill()
  for turn in 0..count { play(edit drill, :right, seed + turn) }
  drill
}

pub fn statuses(drill: Drill) -> List<Status> { drill.standings().map(it => it.status()) }
pub fn streaks(drill: Drill) -> List<Int> { drill.edges().map(it => it.streak) }

test "the same answers and seeds always bring the same questions" {
  asked = after_right_answers(22).attempts.map(it => written_sums(it.example).join(" or "))
  expect asked[..4] == ["9 + 8", "30 + 9", "(28 − 3) − 3", "22 − 9"]
  expect asked[12..] == [
    "18 × 7", "11 × 11", "(4.5 × 3) × 9 or (4.5 × 9) × 3",
    "2.25 × 0.25", "0.5 × 0.125", "(0.5 × 3) × 0.125 or (0.5 × 0.125) × 3",
    "(2 + 0.125) − 2", "(1.75 × 1.5) − 2.5", "(0.875 + 2) − 2.75",
    "2 + 0.625",
  ]
}

test "a second answer, and an answer to a question that has gone, are both ignored" {
  var drill = Drill()
  first = drill.example()
  drill.answer(first, :number(128))
  drill.answer(first, :number(144))
  expect drill.given() == some(:number(128))
  drill.advance(1)
  drill.answer(first, :number(144))
  expect drill.attempts.size == 1 and drill.given() is none
}

test "someone who's stuck isn't asked a question that they've seen lately" {
  var drill = Drill()
  for _ in 0..2 * memory {
    question = drill.example().question
    if drill.attempts.find_last_where(it => it.example.question == question) is some(index) {
      expect drill.attempts.size - index > memory
    }

    play(edit drill, :mistaken(:ties_up))
  }
}

test "a sum that was just explained doesn't come back as the other order, or on its own" {
  explained = helpers.example(:order, "(72 − 7) − 4", :round_at_end)
  for seed in 0..200 {
    var drill = Drill { attempts: [], open: explained }
    for method in [Method.mistaken(:round_at_end), :right] {
      play(edit drill, method, seed)
      expect drill.example().question.sum.text() is not "(72 − 7) − 4" | "(72 − 4) − 7"
    }
  }
}

// A larger `least_digits` only leaves fewer examples, so this covers every request of the coach's.
// None of those found is another reordered, so a recent question can only rule out one of them, and
// another for each sum that it showed, exchanged.
test "every request has more examples than can be repeats" {
  set_time_limit(120s)
  most_repeats = memory + 2 * exchange_memory
  for belief in Belief.all {
    for stage in 0..coach.streak_to_clear {
      form = coach.form_for(belief, stage)
      var found = List<Sum>()
      for seed in 0..=most_repeats {
        request = search.Request { belief, form, least_digits: 5 }
        example = search.find(request, Avoid { in_any_order: found }, seed)
        if example is some(fresh) { found.push(fresh.question.sum) }
      }

      expect Set.of(found).size == most_repeats + 1
    }
  }
}

// The sums that a question puts on the screen.
fn written_sums(example: Example) -> List<Text> {
  sum = example.question.sum
  if example.question.kind == :order { [sum.text(), sum.reordered().text()] } else { [sum.text()] }
}

test "a sum that was missed isn't among the next ten with its first two numbers exchanged" {
  set_time_limit(120s)
  seed = each(0, 100, 200)
  var drill = after_right_answers(18)
  ask(edit drill, :result, "(2 + 0.125) − 2", :round_at_end, edge: Edge.cancellation)
  for number in 20..=29 {
    miss(edit drill, seed + number)
    expect written_sums(drill.example()) != ["(0.125 + 2) − 2"]
  }
}

test "neither sum of an order question comes back exchanged, alone or as either order" {
  set_time_limit(120s)
  seed = each(0, 100, 200)
  var drill = after_right_answers(14)
  ask(edit drill, :order, "(9 × 4.5) × 3", :round_at_end, edge: Edge.overflow)
  for turn in 0..10 {
    if turn % 3 == 0 {
      miss(edit drill, seed + turn)
    } else {
      play(edit drill, :right, seed + turn)
    }

    expect not written_sums(drill.example()).any(it => it is "(4.5 × 9) × 3" | "(3 × 9) × 4.5")
  }
}

// Turns "(2 + 0.125) − 2" into "(0.125 + 2) − 2". One that starts with − is left as it is.
fn exchanged(written: Str) -> Text {
  bare = written.replace("(", "").replace(")", "")
  match bare.words().list() {
    [a, symbol, b] if symbol != "−" => "{b} {symbol} {a}"
    [a, symbol, b, then, c] if symbol != "−" => "({b} {symbol} {a}) {then} {c}"
    else => written
  }
}

fn expect_no_repeat(drill: Drill) {
  for back, attempt in drill.attempts.reversed() {
    for written in written_sums(attempt.example) {
      expect back >= 20 or not written_sums(drill.example()).has(written)
      expect back >= 10 or not written_sums(drill.example()).has(exchanged(written))
    }
  }
}

test "someone who keeps missing one of an edge's questions always gets another, and no repeat" {
  set_time_limit(240s)
  (edge, stage) = (each(0..3), each(0..3))
  var drill = after_right_answers(12 + 3 * edge)
  if edge == 2 {
    ask(edit drill, :result, "(2 + 0.125) − 2", :round_at_end, edge: Edge.cancellation)
  }

  for seed in 0..=60 {
    if streaks(drill)[edge] == stage {
      miss(edit drill, seed)
    } else {
      play(edit drill, :right, seed)
    }

    expect drill.example().edge == some(Edge.all[edge])
    expect_no_repeat(drill)
  }
}
