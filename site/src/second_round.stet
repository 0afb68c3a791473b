// How far the answers have got with each edge, and which edge is to be asked about next.
import ./beliefs { Belief }
import ./coach { Attempt }
import ./edges { Edge, Stage, stage_count }
import ./paper
import ./questions { Example }

// `streak` counts the edge's questions that have been answered rightly in a row, from its first.
pub data Progress { edge: Edge, streak: Int, is_tried: Bool } where 0 <= streak <= stage_count

pub fn Progress.is_passed(self) -> Bool { @streak == stage_count }

spec fn about(edge: Edge, attempts: [Attempt]) -> [Attempt] {
  attempts.filter(it => it.example.edge == some(edge))
}

spec fn is_right_at(attempt: Attempt, edge: Edge, stage: Int) -> Bool {
  question = attempt.example.question
  paper.is_edge_question(question, edge, stage)
    and paper.answer(question, :right) == some(attempt.answer)
}

// Whether the last `count` answers about the edge were right, and to its first `count` questions.
spec fn ends_with_run(edge: Edge, attempts: [Attempt], count: Int) -> Bool {
  own = about(edge, attempts)
  own.size >= count
    and every stage in 0..count { is_right_at(own[own.size - count + stage], edge, stage) }
}

// Which of the edge's questions the attempt got right, if any.
fn stage_passed(attempt: Attempt, edge: Edge) -> Stage? {
  claim every stage in 0..3 { (result == some(stage)) == is_right_at(attempt, edge, stage) }

  if attempt.diagnosis() == :right { edge.stage_of(attempt.example.question) } else { none }
}

pub fn progress(edge: Edge, attempts: [Attempt]) -> Progress {
  // An edge is passed just when its three kinds of question were answered rightly in a row.
  claim result.is_passed() == ends_with_run(edge, attempts, 3)
  claim every count in 1..=3 {
    (result.streak == count) == ends_with_run(edge, attempts, count)
  }

  claim result.edge == edge
  claim result.is_tried == attempts.any(it => it.example.edge == some(edge))

  own = attempts.filter(it => it.example.edge == some(edge))
  streak = match own.map(it => stage_passed(it, edge)) {
    [.., some(0), some(1), some(2)] => 3
    [.., some(0), some(1)] => 2
    [.., some(0)] => 1
    else => 0
  }

  Progress { edge, streak, is_tried: not own.is_empty() }
}

// The first edge that isn't passed.
pub fn focus(attempts: [Attempt]) -> Progress? {
  claim result?.edge == first_open_edge(attempts)
  claim if result is some(open) {
    open == progress(open.edge, attempts) and not open.is_passed()
  }

  for edge in Edge.all {
    so_far = progress(edge, attempts)
    if not so_far.is_passed() { return so_far }
  }

  none
}

spec fn first_open_edge(attempts: [Attempt]) -> Edge? {
  if not progress(:overflow, attempts).is_passed() { return Edge.overflow }
  if not progress(:underflow, attempts).is_passed() { return Edge.underflow }
  if not progress(:cancellation, attempts).is_passed() { return Edge.cancellation }
  none
}

// Whether this belongs to the round that the attempts have reached. It's plain while a belief isn't
// ruled out, and once every edge is passed. Otherwise it's the next question of the first open
// edge.
pub spec fn is_in_turn(next: Example, attempts: [Attempt]) -> Bool {
  are_ruled_out = every belief: Belief { coach.standing(belief, attempts).is_cleared() }
  if are_ruled_out and first_open_edge(attempts) is some(edge) {
    next.edge == some(edge)
      and paper.is_edge_question(next.question, edge, progress(edge, attempts).streak)
  } else {
    next.edge is none and paper.is_plain(next.question)
  }
}

// A right answer to an edge's next question moves it on by one, and a wrong one starts its three
// again. No other answer touches it.
pub proof fn one_answer_moves_one_edge(attempts: [Attempt], edge: Edge) {
  require not attempts.is_empty()

  spec last = attempts[attempts.size - 1]
  spec earlier = progress(edge, attempts[..attempts.size - 1])
  spec later = progress(edge, attempts)
  claim if last.example.edge != some(edge) { later == earlier }
  claim if last.example.edge == some(edge) and last.diagnosis() != :right { later.streak == 0 }
  claim if last.example.edge == some(edge) and is_right_at(last, edge, earlier.streak) {
    later.streak == earlier.streak + 1
  }
}

// Whatever belief it follows, an answer about an edge leaves every belief's standing alone.
pub proof fn edges_leave_beliefs_alone(attempts: [Attempt], belief: Belief) {
  require attempts.last() is some(last) and last.example.edge is not none

  spec earlier = coach.standing(belief, attempts[..attempts.size - 1])
  spec later = coach.standing(belief, attempts)
  claim later.marks == earlier.marks and later.streak == earlier.streak
  claim later.status() == earlier.status()
}
