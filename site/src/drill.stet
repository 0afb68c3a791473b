// A whole drill: the answers so far, and the question that's waiting for one.
import json { Json }
import ./beliefs { Belief }
import ./chooser
import ./coach { Attempt, Standing }
import ./edges { Edge }
import ./questions { Answer, Example }
import ./repeats
import ./second_round { Progress }
import ./ties

// While `open` is none, the latest attempt is being explained.
pub type Drill { pub readonly attempts: List<Attempt>, open: Example? }
  claim @open is not none or not @attempts.is_empty()

  // No answer is ever changed or taken back, even by a method that's added later.
  claim every method { (old @attempts).is_prefix_of(@attempts) }
  claim every method {
    if (old self).tests_ties() { @tests_ties() }
  }

pub Drill is Json

// Whether its questions about chopping have all been as ties.stet requires. A saved drill's may not
// have been, and it still has to load, so this isn't claimed of every Drill.
spec fn Drill.tests_ties(self) -> Bool {
  ties.were_all_due(@attempts) and if @open is some(next) { ties.is_due(next, @attempts) }
}

pub fn Drill.new() -> Drill {
  claim result.tests_ties()

  Drill { attempts: [], open: chooser.next_example([], 0) }
}

// The example that's being asked or explained.
pub fn Drill.example(self) -> Example { @open else @attempts[@attempts.size - 1].example }

// The answer that was given to that example, if it has had one.
pub fn Drill.given(self) -> Answer? {
  if @open is none { @attempts.last()?.answer } else { none }
}

pub fn Drill.question_number(self) -> Int {
  if @open is none { @attempts.size } else { @attempts.size + 1 }
}

pub fn Drill.right_count(self) -> Int {
  claim result == @attempts.count(it => it.answer == it.example.answer_by(:right))

  @attempts.count(attempt => attempt.diagnosis() == :right)
}

pub fn Drill.standings(self) -> List<Standing> {
  // However long the drill has run, each belief is judged on all of its answers.
  claim result.size == Belief.all.size
  claim every index, belief in Belief.all { result[index] == coach.standing(belief, @attempts) }

  coach.standings(@attempts)
}

pub fn Drill.edges(self) -> List<Progress> {
  claim result.size == Edge.all.size
  claim every index, edge in Edge.all { result[index] == second_round.progress(edge, @attempts) }

  Edge.all.map(edge => second_round.progress(edge, @attempts))
}

// Whether this question was chosen because its target was under suspicion.
pub fn Drill.is_follow_up(self) -> Bool {
  coach.standing(@example().target, @attempts[..@question_number() - 1]).is_suspect()
}

// `asked` is the example that the person saw, since another tab may have moved the drill on.
pub fn Drill.answer(edit self, asked: Example, answer: Answer) {
  claim if old @open == some(asked) {
    @attempts == old @attempts + [Attempt { example: asked, answer }] and @open is none
  } else {
    identical(self, old self)
  }

  // What's explained next is the question that was asked, and the answer that was given to it.
  claim if old @open == some(asked) {
    @example() == asked
      and @given() == some(answer)
      and @question_number() == old @question_number()
  }

  if @open != some(asked) { return }
  @attempts.push(Attempt { example: asked, answer })
  @open = none
}

// Moves on to a new question. One that hasn't been answered can't be skipped.
pub fn Drill.advance(edit self, seed: Int) {
  claim @attempts == old @attempts
  claim if old @open is none { @open is not none } else { @open == old @open }
  claim if old @open is none and @open is some(next) {
    second_round.is_in_turn(next, @attempts)
      and (next.edge is not none or chooser.is_well_aimed(next.target, @attempts))
      and repeats.avoids_same_sums(next, @attempts)
      and repeats.avoids_exchanged_sums(next, @attempts)
      and ties.is_due(next, @attempts)
  }

  claim @open == some(@example()) and @given() is none

  if @open is none { @open = chooser.next_example(@attempts, seed) }
}
