// The workings that are drawn on the line, each in a lane of its own.
import ./beliefs { Belief }
import ./numbers { Number }
import ./paper
import ./questions { Answer, Closer, Example }
import ./sums { Sum, Working }

pub type Tone = good | bad | plain

pub data Route { name: Text, tone: Tone, working: Working }

pub fn Route.caption(self) -> Text { "{@name}: {@working.result().text()}" }

// The belief that an explanation is about: the one behind the answer, or else the trap that was
// set.
pub fn belief_to_explain(example: Example, given: Answer) -> Belief {
  // It's always one that gets this example wrong.
  claim example.answer_by(:mistaken(result)) != example.answer_by(:right)
  claim if example.diagnose(given) is :follows(_) {
    example.answer_by(:mistaken(result)) == given
  } else {
    result == example.target
  }

  if example.diagnose(given) is :follows(belief) { belief } else { example.target }
}

// For a result, these are the right working and the mistaken one. For an order, they're both
// orders.
pub fn for_answer(example: Example, given: Answer) -> List<Route> {
  spec sum = example.question.sum
  spec marked = example.answer_by(:right)
  spec blamed = belief_to_explain(example, given)
  claim result.size == 2 and paper.is_working(result[0].working, sum, :right)
  claim if example.question.kind == :order {
    paper.is_working(result[1].working, paper.swapped(sum), :right)
      and result[0].name == Closer.as_written.label
      and result[1].name == Closer.reordered.label
  } else {
    paper.is_working(result[1].working, sum, :mistaken(blamed))
      and result[0].name == "right"
      and result[1].name == blamed.nickname
  }

  // A lane is good just when it's the right answer, and bad just when it's the wrong number given.
  claim every index, route in result {
    spec order = if index == 0 { Closer.as_written } else { Closer.reordered }
    spec ending = some(route.working.result())
    (route.tone == :good) == (marked.to_number() == ending or marked == :choice(order))
      and (route.tone == :bad)
        == (example.question.kind == :result and given.to_number() == ending and given != marked)
  }

  if example.question.kind == :order {
    return [
      order_route(example, :as_written, example.working(:right)),
      order_route(example, :reordered, example.reordered_working(:right)),
    ]
  }

  belief = belief_to_explain(example, given)
  tone: Tone = if example.diagnose(given) is :follows(_) { :bad } else { :plain }
  [
    Route { name: "right", tone: :good, working: example.working(:right) },
    Route { name: belief.nickname, tone, working: example.working(:mistaken(belief)) },
  ]
}

fn order_route(example: Example, order: Closer, working: Working) -> Route {
  tone: Tone = if example.answer_by(:right) == :choice(order) { :good } else { :plain }
  Route { name: order.label, tone, working }
}

// The number that was given, unless one of the answer's two workings already ends there.
pub fn stray_pick(example: Example, given: Answer) -> Number? {
  claim result is none or result == given.to_number()
  claim if given.to_number() is some(number) {
    (result is none) == for_answer(example, given).any(route => route.working.result() == number)
  }

  // Neither a right answer nor one that's put down to a belief is ever marked a second time.
  claim if example.question.kind == :result and given is not :choice(_) {
    (result is not none) == (example.diagnose(given) == :unexplained)
  }

  number = try given.to_number()
  is_drawn = for_answer(example, given).any(route => route.working.result() == number)
  if is_drawn { none } else { number }
}

// The right working and one belief's, leaving out any that's refused.
pub fn for_comparison(sum: Sum, belief: Belief) -> List<Route> {
  claim result.get(0)?.working == sum.work(:right)
  claim if not result.is_empty() { result.get(1)?.working == sum.work(:mistaken(belief)) }

  right = sum.work(:right) else return []
  var routes: List<Route> = [Route { name: "right", tone: :good, working: right }]
  if sum.work(:mistaken(belief)) is some(working) {
    tone: Tone = if working.result() == right.result() { :plain } else { :bad }
    routes.push(Route { name: belief.nickname, tone, working })
  }

  routes
}
