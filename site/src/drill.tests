// The drill's own tests, and the ways to play one that other tests share.
import ./beliefs { Belief, Method }
import ./coach { Status }
import ./helpers
import ./questions { Kind }

// Answers as someone who follows the method would. If that answer isn't on the line, they see as
// much and get it right.
pub fn play(edit drill: Drill, method: Method, seed: Int = 1) {
  example = drill.example()
  answer = example.answer_by(method)
  drill.answer(example, if answer.can_be_given() { answer } else { example.answer_by(:right) })
  drill.advance(seed)
}

// Falls for the belief that the question is aimed at.
pub fn miss(edit drill: Drill, seed: Int = 1) {
  play(edit drill, :mistaken(drill.example().target), seed)
}

// No example in these tests comes to 0.125.
pub fn slip(edit drill: Drill) {
  drill.answer(drill.example(), :number(1))
  drill.advance(1)
}

// Replaces the waiting question.
pub fn ask(edit drill: Drill, kind: Kind, sum: Str, target: Belief, edge: Edge? = none) {
  drill.open = helpers.example(kind, sum, target, edge: edge)
}

// The drill of someone who's never wrong. It moves on with `seed` first, and counts up from there.
pub fn after_right_answers(count: Int, seed: Int = 1) -> Drill {
  var drill = Drill()
  for turn in 0..count { play(edit drill, :right, seed + turn) }
  drill
}

pub fn statuses(drill: Drill) -> List<Status> { drill.standings().map(it => it.status()) }
pub fn streaks(drill: Drill) -> List<Int> { drill.edges().map(it => it.streak) }

test "a second answer, and an answer to a question that has gone, are both ignored" {
  var drill = Drill()
  first = drill.example()
  drill.answer(first, :number(128))
  drill.answer(first, :number(144))
  expect drill.given() == some(:number(128))
  drill.advance(1)
  drill.answer(first, :number(144))
  expect drill.attempts.size == 1 and drill.given() is none
}
