import ./drill { Drill, play, slip, statuses }
import ./format { Tiny }
import ./questions { Answer }
import ./sums { Sum }

fn nearest_or_lower(exact: Int) -> Int {
  values = Tiny.all().map(it => Int(it.parts()))
  values.min_by(value => ((value - exact).abs(), value)) else panic("there are no values")
}

// Where someone ends up who sends every tie to the lower neighbor, and is otherwise right.
fn going_down(sum: Sum) -> Int {
  middle = nearest_or_lower(sum.first.applied_to(sum.start.parts()))
  nearest_or_lower(sum.second?.applied_to(middle) else middle)
}

fn play_going_down(edit drill: Drill, seed: Int) {
  example = drill.example()
  sum = example.question.sum
  miss = (going_down(sum) - sum.true_total()).abs()
  other_miss = (going_down(sum.reordered()) - sum.true_total()).abs()
  answer: Answer = match example.question.kind {
    :result => :number(going_down(sum) / 64)
    :order if miss == other_miss => :choice(:neither)
    :order => :choice(if miss < other_miss { :as_written } else { :reordered })
  }

  drill.answer(example, answer)
  drill.advance(seed)
}

// "up", "down" or "none" for each step of the right working, by the way that its tie goes.
pub fn ties_in(example: Example) -> List<Text> {
  example.working(:right).hops().map(hop => {
    :finite(exact) = hop.exact else panic("a plain sum doesn't overflow")
    lower = nearest_or_lower(exact)
    is_tie = lower < exact and Tiny.all().any(it => it.parts() == 2 * exact - lower)
    if not is_tie { "none" } else if hop.kept.is_above(hop.exact) { "up" } else { "down" }
  })
}

test "someone who always breaks ties downward doesn't have all four ruled out" {
  var drill = Drill()
  for seed in 0..30 {
    play_going_down(edit drill, seed)
    expect statuses(drill) != [:cleared, :cleared, :cleared, :cleared]
  }
}

test "whatever the seeds, ties that go down are put down to chopping, which is never ruled out" (
  seed: u16,
) {
  set_time_limit(120s)
  var drill = Drill()
  for turn in 0..30 {
    play_going_down(edit drill, seed + turn)
    expect not coach.standing(:chopping, drill.attempts).is_cleared()
  }

  expect coach.standing(:chopping, drill.attempts).status() == :confirmed
}

type Habit = right | going_down | chopping | ties_up | slip

test "whatever came before, chopping is only ruled out by a tie that goes up and a sum with none" (
  habits: List<Habit>,
  seed: u8,
) {
  set_time_limit(120s)
  var drill = Drill()
  for turn, habit in habits[..min(habits.size, 12)] + List.filled(14, Habit.right) {
    match habit {
      :right => play(edit drill, :right, seed + turn)
      :going_down => play_going_down(edit drill, seed + turn)
      :chopping => play(edit drill, :mistaken(:chopping), seed + turn)
      :ties_up => play(edit drill, :mistaken(:ties_up), seed + turn)
      :slip => slip(edit drill)
    }

    standing = coach.standing(:chopping, drill.attempts)
    if standing.streak == 0 and drill.example().target == :chopping {
      expect ties_in(drill.example()) == ["none"]
    }

    if standing.is_cleared() {
      aimed = drill.attempts.filter(it => it.example.target == :chopping)
      last_three = aimed[aimed.size - 3..].map(it => ties_in(it.example))
      expect last_three.has(["up"]) and last_three.any(steps => steps.all(it => it == "none"))
    }
  }

  expect statuses(drill) == [:cleared, :cleared, :cleared, :cleared]
}
