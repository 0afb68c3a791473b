// A whole drill: the answers so far, and the question that's waiting for one.
import json { Json }
import ./beliefs { Belief }
import ./coach { Attempt, Standing }
import ./edges { Edge }
import ./paper
import ./questions { Answer, Example }
import ./search { Avoid }
import ./second_round { Progress }
import ./sums { Sum }
import ./ties

// A sum isn't asked about again until this many others have been.
const memory = 20

// The same, with its first two numbers exchanged. Cancellation has too few sums for a longer wait.
const exchange_memory = 10

// While `open` is none, the latest attempt is being explained.
pub type Drill { pub readonly attempts: List<Attempt>, open: Example? }
  claim @open is not none or not @attempts.is_empty()

  // No answer is ever changed or taken back, even by a method that's added later.
  claim every method { (old @attempts).is_prefix_of(@attempts) }
  claim every method {
    if (old self).tests_ties() { @tests_ties() }
  }

pub Drill is Json

// Whether its questions about chopping have all been as ties.stet requires. A saved drill's may not
// have been, and it still has to load, so this isn't claimed of every Drill.
spec fn Drill.tests_ties(self) -> Bool {
  ties.were_all_due(@attempts) and if @open is some(next) { ties.is_due(next, @attempts) }
}

pub fn Drill.new() -> Drill {
  claim result.tests_ties()

  Drill { attempts: [], open: next_example([], 0) }
}

// The example that's being asked or explained.
pub fn Drill.example(self) -> Example { @open else @attempts[@attempts.size - 1].example }

// The answer that was given to that example, if it has had one.
pub fn Drill.given(self) -> Answer? {
  if @open is none { @attempts.last()?.answer } else { none }
}

pub fn Drill.question_number(self) -> Int {
  if @open is none { @attempts.size } else { @attempts.size + 1 }
}

pub fn Drill.right_count(self) -> Int {
  claim result == @attempts.count(it => it.answer == it.example.answer_by(:right))

  @attempts.count(attempt => attempt.diagnosis() == :right)
}

pub fn Drill.standings(self) -> List<Standing> {
  // However long the drill has run, each belief is judged on all of its answers.
  claim result.size == Belief.all.size
  claim every index, belief in Belief.all { result[index] == coach.standing(belief, @attempts) }

  coach.standings(@attempts)
}

pub fn Drill.edges(self) -> List<Progress> {
  claim result.size == Edge.all.size
  claim every index, edge in Edge.all { result[index] == second_round.progress(edge, @attempts) }

  Edge.all.map(edge => second_round.progress(edge, @attempts))
}

// Whether this question was chosen because its target was under suspicion.
pub fn Drill.is_follow_up(self) -> Bool {
  coach.standing(@example().target, @attempts[..@question_number() - 1]).is_suspect()
}

// `asked` is the example that the person saw, since another tab may have moved the drill on.
pub fn Drill.answer(edit self, asked: Example, answer: Answer) {
  claim if old @open == some(asked) {
    @attempts == old @attempts + [Attempt { example: asked, answer }] and @open is none
  } else {
    identical(self, old self)
  }

  // What's explained next is the question that was asked, and the answer that was given to it.
  claim if old @open == some(asked) {
    @example() == asked
      and @given() == some(answer)
      and @question_number() == old @question_number()
  }

  if @open != some(asked) { return }
  @attempts.push(Attempt { example: asked, answer })
  @open = none
}

// Moves on to a new question. One that hasn't been answered can't be skipped.
pub fn Drill.advance(edit self, seed: Int) {
  claim @attempts == old @attempts
  claim if old @open is none { @open is not none } else { @open == old @open }
  claim if old @open is none and @open is some(next) {
    second_round.is_in_turn(next, @attempts)
      and (next.edge is not none or is_well_aimed(next.target, @attempts))
      and is_fresh(next, @attempts)
      and exchanges_nothing(next, @attempts)
      and ties.is_due(next, @attempts)
  }

  claim @open == some(@example()) and @given() is none

  if @open is none { @open = next_example(@attempts, seed) }
}

// A plain question is aimed at the belief that the last answer followed. Failing that, it's aimed
// at the freshest suspect, and never at a belief that's ruled out while another isn't.
spec fn is_well_aimed(target: Belief, attempts: [Attempt]) -> Bool {
  aim = coach.standing(target, attempts)
  every belief: Belief {
    other = coach.standing(belief, attempts)
    was_just_followed = attempts.last() is some(last) and last.counts_against(belief)
    is_fresher = coach.last_followed(belief, attempts) > coach.last_followed(target, attempts)
    (belief == target or not was_just_followed)
      and (not other.is_suspect() or (aim.is_suspect() and not is_fresher))
      and (other.is_cleared() or not aim.is_cleared())
  }
}

// None of the last twenty questions, of either kind, was about this sum in either order. Their
// explanations would have given its answer away.
spec fn is_fresh(next: Example, attempts: [Attempt]) -> Bool {
  every index in max(attempts.size - 20, 0)..attempts.size {
    seen = attempts[index].example.question.sum
    seen != next.question.sum and seen != paper.swapped(next.question.sum)
  }
}

// It shows no sum from the last ten questions with its first two numbers exchanged.
spec fn exchanges_nothing(next: Example, attempts: [Attempt]) -> Bool {
  every index in max(attempts.size - 10, 0)..attempts.size {
    not paper.shows_exchanged(next.question, attempts[index].example.question)
  }
}

// What would repeat a recent question.
fn repeats(attempts: [Attempt]) -> Avoid {
  claim every next: Example {
    result.allows(next.question) == (is_fresh(next, attempts) and exchanges_nothing(next, attempts))
  }

  asked = attempts[max(attempts.size - memory, 0)..].map(it => it.example.question.sum)
  latest = attempts[max(attempts.size - exchange_memory, 0)..]
  exchanged = latest.flat_map(it => it.example.question.exchanged())
  prove every sum: Sum {
    exchanged.has(sum) == any index in max(attempts.size - 10, 0)..attempts.size {
      attempts[index].example.question.exchanged().has(sum)
    }
  }

  Avoid { in_any_order: asked, as_shown: exchanged }
}

fn next_example(attempts: [Attempt], seed: Int) -> Example {
  claim second_round.is_in_turn(result, attempts)
  claim result.edge is not none or is_well_aimed(result.target, attempts)
  claim is_fresh(result, attempts)
  claim exchanges_nothing(result, attempts)
  claim ties.is_due(result, attempts)

  aim = coach.focus(coach.standings(attempts))

  // These steps keep the proof short, so that it isn't lost to an unrelated edit.
  prove aim == coach.standing(aim.belief, attempts)
  prove every belief: Belief {
    coach.standings(attempts)[Int(belief)] == coach.standing(belief, attempts)
  }

  prove is_well_aimed(aim.belief, attempts)

  recent = repeats(attempts)

  // The aim is only a belief that's ruled out if they all are.
  if aim.is_cleared() and second_round.focus(attempts) is some(open) {
    return search.find_at_edge(open.edge, open.streak, recent, seed)
      else panic("every edge question has more examples than repeats")
  }

  search.find(aim.request(), recent, seed)
    else panic("every request has more examples than repeats")
}
