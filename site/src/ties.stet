// Why someone who breaks ties downward can't finish the drill. That isn't a belief of its own: it
// gives chopping's answer at a tie, so the questions about chopping have to catch it. None of this
// is built into the page.
import ./beliefs { Belief }
import ./coach { Attempt }
import ./paper
import ./questions { Example }
import ./rounding

// Every third question in a streak about chopping is a tie that goes up. The others have no tie.
spec fn suits_streak(example: Example, streak: Int) -> Bool {
  if streak % 3 == 2 {
    paper.is_tie_going_up(example.question)
  } else {
    not paper.has_tie(example.question.sum)
  }
}

// Whether this may be asked after those attempts.
pub spec fn is_due(next: Example, attempts: [Attempt]) -> Bool {
  next.edge is not none
    or next.target != :chopping
    or suits_streak(next, coach.streak_of(:chopping, attempts).size)
}

pub spec fn were_all_due(attempts: [Attempt]) -> Bool {
  last = attempts.last() else return true
  earlier = attempts[..attempts.size - 1]
  were_all_due(earlier) and is_due(last.example, earlier)
}

proof fn streak_is_suited(attempts: [Attempt]) {
  require were_all_due(attempts)
  claim every index, attempt in coach.streak_of(:chopping, attempts) {
    suits_streak(attempt.example, index)
  }

  if not attempts.is_empty() { streak_is_suited(attempts[..attempts.size - 1]) }
}

// The three right answers that rule chopping out include a tie that goes up, and a sum with no tie.
pub proof fn chopping_is_ruled_out_by_both(attempts: [Attempt]) {
  require were_all_due(attempts) and coach.standing(:chopping, attempts).is_cleared()

  spec streak = coach.streak_of(:chopping, attempts)
  claim streak.size >= 3
  claim any back in 1..=3 {
    paper.is_tie_going_up(streak[streak.size - back].example.question)
  }

  claim any back in 1..=3 {
    not paper.has_tie(streak[streak.size - back].example.question.sum)
  }

  streak_is_suited(attempts)
  prove suits_streak(streak[streak.size - 2].example, streak.size - 2)
  prove suits_streak(streak[streak.size - 3].example, streak.size - 3)
}

// Whatever else they answer, someone who goes down at every tie never has all four ruled out.
pub proof fn going_down_never_finishes(attempts: [Attempt]) {
  require were_all_due(attempts)
  require every attempt in attempts {
    spec question = attempt.example.question
    if paper.is_tie_going_up(question) {
      attempt.answer == :number(rounding.down(paper.opening(question.sum)).eighths())
    }
  }

  claim not coach.standings(attempts).all(it => it.is_cleared())

  streak_is_suited(attempts)

  // A third answer in the streak would have been to such a tie, and right.
  spec streak = coach.streak_of(:chopping, attempts)
  if streak.size >= 3 {
    prove paper.is_tie_going_up(streak[2].example.question)
    prove streak[2].answer != streak[2].example.answer_by(:right)
  }

  prove not coach.standings(attempts)[Int(Belief.chopping)].is_cleared()
}
