import ./beliefs { Belief, Method }
import ./drill { Drill, after_right_answers, ask, miss, play, streaks }
import ./edges { Edge }
import ./helpers { written_sums }
import ./requests { Request }
import ./search

// Turns "(2 + 0.125) − 2" into "(0.125 + 2) − 2". One that starts with − is left as it is.
fn exchanged(written: Str) -> Text {
  bare = written.replace("(", "").replace(")", "")
  match bare.words().list() {
    [a, symbol, b] if symbol != "−" => "{b} {symbol} {a}"
    [a, symbol, b, then, c] if symbol != "−" => "({b} {symbol} {a}) {then} {c}"
    else => written
  }
}

fn expect_no_repeat(drill: Drill) {
  for back, attempt in drill.attempts.reversed() {
    for written in written_sums(attempt.example) {
      expect back >= 20 or not written_sums(drill.example()).has(written)
      expect back >= 10 or not written_sums(drill.example()).has(exchanged(written))
    }
  }
}

test "someone who's stuck isn't asked a question that they've seen lately" {
  var drill = Drill()
  for _ in 0..2 * same_sum_wait {
    question = drill.example().question
    if drill.attempts.find_last_where(it => it.example.question == question) is some(index) {
      expect drill.attempts.size - index > same_sum_wait
    }

    play(edit drill, :mistaken(:ties_up))
  }
}

test "a sum that was just explained doesn't come back as the other order, or on its own" {
  for seed in 0..200 {
    var drill = Drill()
    ask(edit drill, :order, "(72 − 7) − 4", :round_at_end)
    for method in [Method.mistaken(:round_at_end), :right] {
      play(edit drill, method, seed)
      expect drill.example().question.sum.text() is not "(72 − 7) − 4" | "(72 − 4) − 7"
    }
  }
}

test "a sum that was missed isn't among the next ten with its first two numbers exchanged" {
  set_time_limit(120s)
  seed = each(0, 100, 200)
  var drill = after_right_answers(18)
  ask(edit drill, :result, "(2 + 0.125) − 2", :round_at_end, edge: Edge.cancellation)
  for number in 20..=29 {
    miss(edit drill, seed + number)
    expect written_sums(drill.example()) != ["(0.125 + 2) − 2"]
  }
}

test "neither sum of an order question comes back exchanged, alone or as either order" {
  set_time_limit(120s)
  seed = each(0, 100, 200)
  var drill = after_right_answers(14)
  ask(edit drill, :order, "(9 × 4.5) × 3", :round_at_end, edge: Edge.overflow)
  for turn in 0..10 {
    if turn % 3 == 0 {
      miss(edit drill, seed + turn)
    } else {
      play(edit drill, :right, seed + turn)
    }

    expect not written_sums(drill.example()).any(it => it is "(4.5 × 9) × 3" | "(3 × 9) × 4.5")
  }
}

test "someone who keeps missing one of an edge's questions always gets another, and no repeat" {
  set_time_limit(240s)
  (edge, stage) = (each(0..3), each(0..3))
  var drill = after_right_answers(12 + 3 * edge)
  if edge == 2 {
    ask(edit drill, :result, "(2 + 0.125) − 2", :round_at_end, edge: Edge.cancellation)
  }

  for seed in 0..=60 {
    if streaks(drill)[edge] == stage {
      miss(edit drill, seed)
    } else {
      play(edit drill, :right, seed)
    }

    expect drill.example().edge == some(Edge.all[edge])
    expect_no_repeat(drill)
  }
}

// The most sums that the two rules can leave out, of any that aren't each other reordered. A recent
// question rules out one by the first rule, and by the second, one for each sum that it showed.
// At cancellation only one of those counts, since the other order starts with − and can't be
// exchanged.
fn most_repeats(request: Request) -> Int {
  exchangeable = if request is :at_edge(:cancellation, _) { 1 } else { 2 }
  same_sum_wait + exchangeable * exchanged_sum_wait
}

// Searches once more than there can be repeats, each time leaving out all that it has found.
pub fn outlast_repeats(request: Request) -> List<Example> {
  var found = List<Example>()
  for seed in 0..=most_repeats(request) {
    recent = Recent { asked: found.map(it => it.question.sum) }
    found.push(search.find(request, recent, seed) else panic("it ran out"))
  }

  found
}

// A larger `least_digits` only leaves fewer examples, and the coach never asks for more than 5.
fn every_request() -> List<Request> {
  plain = Belief.all.flat_map(belief => List.filled_by(coach.streak_to_clear, stage => {
    Request.plain(belief, coach.form_for(belief, stage), least_digits: 5)
  }))

  at_edges = Edge.all.flat_map(edge => {
    List.filled_by(edges.stage_count, stage => Request.at_edge(edge, stage))
  })

  plain + at_edges
}

test "every request has more examples than can be repeats, in either round" {
  set_time_limit(240s)
  request = each(every_request())
  found = outlast_repeats(request).map(it => it.question.sum)
  expect found.size > most_repeats(request)
  for index, sum in found {
    expect not found[..index].has(sum) and not found[..index].has(sum.reordered())
  }
}
