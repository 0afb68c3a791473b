import ./drill { after_right_answers, ask, miss, play, statuses, streaks }
import ./helpers

test "someone who's never wrong passes the edges at 15, 18 and 21, and then gets a plain sum" {
  seed = each(0, 100, 200, 300)
  var drill = after_right_answers(12, seed)
  expect drill.attempts.all(it => it.example.edge is none)
    and drill.edges().all(it => not it.is_tried)
  standings = drill.standings()
  for number in 13..=21 {
    expect drill.example().edge == some(Edge.all[(number - 13) / 3])
    play(edit drill, :right, seed + number)
    expect drill.edges().map(it => it.is_passed()) == [number >= 15, number >= 18, number >= 21]
  }

  expect drill.standings() == standings and drill.right_count() == 21
  expect drill.example().edge is none and drill.example().question.is_plain()
}

test "rounding late on overflow is named, leaves the beliefs alone, and gets another ∞" {
  var drill = after_right_answers(12)
  standings = drill.standings()
  ask(edit drill, :result, "(64 + 64) − 16", :chopping, edge: Edge.overflow)
  drill.answer(drill.example(), :number(helpers.point("112")))
  drill.advance(1)
  expect drill.attempts[12].diagnosis() == :follows(:round_at_end)
  expect drill.standings() == standings and not drill.is_follow_up()
  expect drill.example().edge == some(:overflow) and drill.example().answer_by(:right) == :infinity
}

test "a mistake at any of the nine edge questions starts just that edge again" {
  set_time_limit(120s)
  done = each(0..9)
  var drill = after_right_answers(12 + done)
  miss(edit drill)
  expect streaks(drill) == List.filled_by(3, edge => if edge < done / 3 { 3 } else { 0 })
  for count in 1..=3 {
    expect drill.example().edge == some(Edge.all[done / 3])
    play(edit drill, :right)
    expect streaks(drill)[done / 3] == count
  }
}

test "a mistake starts cancellation again, and forty more never repeat a sum within twenty" {
  set_time_limit(240s)
  var drill = after_right_answers(19)
  ask(edit drill, :result, "(1.5 × 1.75) − 2.5", :ties_up, edge: Edge.cancellation)
  play(edit drill, :mistaken(:round_at_end))
  expect drill.attempts[19].answer.text() == "0.125"
  for seed in 0..40 {
    sum = drill.example().question.sum
    expect sum.first.operator == :plus and sum.second?.operator == some(:minus)
    expect drill.example().answer_by(:right) == :number(0) and sum.true_total() > 0
    recent = drill.attempts[drill.attempts.size - 20..].map(it => it.example.question.sum)
    expect not recent.has(sum) and not recent.has(sum.reordered())
    miss(edit drill, seed)
  }

  expect streaks(drill) == [3, 3, 0] and drill.right_count() == 19
  expect statuses(drill) == [:cleared, :cleared, :cleared, :cleared]
}

test "three right answers don't pass an edge unless they're to its three kinds of question" {
  example = helpers.edge_examples(1)[each(0..3)]
  attempts = List.filled(3, helpers.getting_right(example))
  expect not progress(:overflow, attempts).is_passed()
}
