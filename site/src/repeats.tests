import ./beliefs { Belief, Method }
import ./drill { Drill, after_right_answers, ask, miss, play, streaks }
import ./edges { Edge }
import ./helpers { written_sums }
import ./search

// Turns "(2 + 0.125) − 2" into "(0.125 + 2) − 2". One that starts with − is left as it is.
fn exchanged(written: Str) -> Text {
  bare = written.replace("(", "").replace(")", "")
  match bare.words().list() {
    [a, symbol, b] if symbol != "−" => "{b} {symbol} {a}"
    [a, symbol, b, then, c] if symbol != "−" => "({b} {symbol} {a}) {then} {c}"
    else => written
  }
}

fn expect_no_repeat(drill: Drill) {
  for back, attempt in drill.attempts.reversed() {
    for written in written_sums(attempt.example) {
      expect back >= 20 or not written_sums(drill.example()).has(written)
      expect back >= 10 or not written_sums(drill.example()).has(exchanged(written))
    }
  }
}

test "someone who's stuck isn't asked a question that they've seen lately" {
  var drill = Drill()
  for _ in 0..2 * same_sum_wait {
    question = drill.example().question
    if drill.attempts.find_last_where(it => it.example.question == question) is some(index) {
      expect drill.attempts.size - index > same_sum_wait
    }

    play(edit drill, :mistaken(:ties_up))
  }
}

test "a sum that was just explained doesn't come back as the other order, or on its own" {
  for seed in 0..200 {
    var drill = Drill()
    ask(edit drill, :order, "(72 − 7) − 4", :round_at_end)
    for method in [Method.mistaken(:round_at_end), :right] {
      play(edit drill, method, seed)
      expect drill.example().question.sum.text() is not "(72 − 7) − 4" | "(72 − 4) − 7"
    }
  }
}

test "a sum that was missed isn't among the next ten with its first two numbers exchanged" {
  set_time_limit(120s)
  seed = each(0, 100, 200)
  var drill = after_right_answers(18)
  ask(edit drill, :result, "(2 + 0.125) − 2", :round_at_end, edge: Edge.cancellation)
  for number in 20..=29 {
    miss(edit drill, seed + number)
    expect written_sums(drill.example()) != ["(0.125 + 2) − 2"]
  }
}

test "neither sum of an order question comes back exchanged, alone or as either order" {
  set_time_limit(120s)
  seed = each(0, 100, 200)
  var drill = after_right_answers(14)
  ask(edit drill, :order, "(9 × 4.5) × 3", :round_at_end, edge: Edge.overflow)
  for turn in 0..10 {
    if turn % 3 == 0 {
      miss(edit drill, seed + turn)
    } else {
      play(edit drill, :right, seed + turn)
    }

    expect not written_sums(drill.example()).any(it => it is "(4.5 × 9) × 3" | "(3 × 9) × 4.5")
  }
}

test "someone who keeps missing one of an edge's questions always gets another, and no repeat" {
  set_time_limit(240s)
  (edge, stage) = (each(0..3), each(0..3))
  var drill = after_right_answers(12 + 3 * edge)
  if edge == 2 {
    ask(edit drill, :result, "(2 + 0.125) − 2", :round_at_end, edge: Edge.cancellation)
  }

  for seed in 0..=60 {
    if streaks(drill)[edge] == stage {
      miss(edit drill, seed)
    } else {
      play(edit drill, :right, seed)
    }

    expect drill.example().edge == some(Edge.all[edge])
    expect_no_repeat(drill)
  }
}

// A larger `least_digits` only leaves fewer examples, so this covers every request of the coach's.
// None of those found is another reordered, so a recent question can only rule out one of them, and
// another for each sum that it showed, exchanged.
test "every request has more examples than can be repeats" {
  set_time_limit(120s)
  most_repeats = same_sum_wait + 2 * exchanged_sum_wait
  for belief in Belief.all {
    for stage in 0..coach.streak_to_clear {
      form = coach.form_for(belief, stage)
      var found = List<Sum>()
      for seed in 0..=most_repeats {
        request = search.Request { belief, form, least_digits: 5 }
        example = search.find(request, Recent { asked: found }, seed)
        if example is some(fresh) { found.push(fresh.question.sum) }
      }

      expect Set.of(found).size == most_repeats + 1
    }
  }
}
