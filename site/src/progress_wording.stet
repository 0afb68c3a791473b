// What the drill says, above a question, about the answers so far.
import ./beliefs { Belief }
import ./coach { Attempt }
import ./second_round { Progress }

pub fn follow_up(belief: Belief) -> Text {
  "One of your answers looked like {belief.title.lower_ascii()}. Here's a small example that tests for it."
}

// How things stand, once every belief has been ruled out.
pub fn closing_message(attempts: [Attempt], edges: [Progress]) -> Text {
  unlearned = coach.ever_followed(attempts).map(it => it.title.lower_ascii())
  history = match unlearned {
    [] => "You never fell for any of the four beliefs."
    [only] => "Along the way, you stopped {only}."
    else => {
      last = unlearned.size - 1
      "Along the way, you stopped {unlearned[..last].join(", ")} and {unlearned[last]}."
    }
  }

  if edges.all(it => it.is_passed()) {
    "All four are ruled out, and all three edges are passed. {history} Keep going for practice, if you like."
  } else {
    "All four are ruled out. {history} Next comes a second round, on overflow, underflow and cancellation."
  }
}
