// What each round can ask the search for, and that round's own conditions on an example. The
// conditions that every example meets are in search.stet.
import ./beliefs { Belief }
import ./edges { Edge, Stage }
import ./format
import ./paper
import ./questions { Example, Kind, Question }
import ./rounding
import ./sums { Operator, Step, Sum }

// The forms that a plain question can take.
pub table Form | kind: Kind | term_count: Int {
  one_step     | :result    | 2
  tie_going_up | :result    | 2
  two_steps    | :result    | 3
  better_order | :order     | 3
  equal_orders | :order     | 3
}

// A plain question is aimed at the belief that's named. An edge's may be aimed at any.
pub type Request =
  | plain(belief: Belief, form: Form, least_digits: Int)
  | at_edge(edge: Edge, stage: Stage)

// Which sums to try. `first_operators` and `second_operators` are those that each step may have.
pub data Scope {
  first_operators: List<Operator>,
  second_operators: List<Operator>,
  least_terms: Int = 2,
  most_terms: Int = 3,
  least_digits: Int = 2,
}

// Leaving out the operators that a question can't have saves time.
pub fn Request.scope(self) -> Scope {
  match self {
    :plain(_, form, least_digits) => Scope {
      first_operators: [:plus, :minus],
      second_operators: [:plus, :minus],
      least_terms: form.term_count,
      most_terms: form.term_count,
      least_digits,
    }
    :at_edge(:overflow, _) => Scope {
      first_operators: Operator.all,
      second_operators: Operator.all,
    }
    :at_edge(:underflow, _) => Scope { first_operators: [:times], second_operators: [:times] }
    :at_edge(:cancellation, _) => Scope {
      first_operators: [:plus, :times],
      second_operators: [:minus],
    }
  }
}

// What the drill relies on, of an example that it asked for.
pub spec fn Request.is_met_by(self, example: Example) -> Bool {
  question = example.question
  match self {
    :plain(belief, form, _) => example.target == belief
      and example.edge is none
      and question.kind == form.kind
      and if form == :tie_going_up {
        paper.is_tie_going_up(question)
      } else {
        belief != :chopping or not paper.has_tie(question.sum)
      }
    :at_edge(edge, stage) => example.edge == some(edge) and edge.stage_of(question) == some(stage)
  }
}

// Returns none unless the sum makes an example that meets its round's conditions.
pub fn Request.example_from(self, sum: Sum) -> Example? {
  claim if result is some(example) { @is_met_by(example) }

  match self {
    :plain(belief, form, _) => plain_example(sum, belief, form)
    :at_edge(edge, stage) => edge_example(sum, edge, stage)
  }
}

fn plain_example(sum: Sum, belief: Belief, form: Form) -> Example? {
  if form.kind == :result and not has_larger_first(sum) { return none }
  example = try Example.of(Question { kind: form.kind, sum }, belief)
  if form != :tie_going_up and is_chopping_at_a_tie(example) { return none }
  has_form = match form {
    :one_step | :two_steps => true
    :tie_going_up => example.is_tie_going_up()
    :better_order => has_a_better_order(example)

    // Two different results that miss by the same amount would make a trick question.
    :equal_orders => example.working(:right).result() == example.reordered_working(:right).result()
  }

  if has_form { example } else { none }
}

// An edge question is aimed at the first of these that it exposes. Rounding at the end leads, since
// what a middle result loses is the lesson of most edges.
const edge_targets: List<Belief> = [:round_at_end, :even_spacing, :chopping, :ties_up]

fn edge_example(sum: Sum, edge: Edge, stage: Stage) -> Example? {
  question = Question { kind: edge.kind_at(stage), sum }

  // Cancellation would run out of sums if the larger number had to come first.
  if question.kind == :result and edge != :cancellation and not has_larger_first(sum) {
    return none
  }

  if edge.stage_of(question) != some(stage) or multiplies_by_one(sum) { return none }
  for target in edge_targets {
    example = Example.of(question, target, edge: edge) else continue
    if is_chopping_at_a_tie(example) { continue }
    if question.kind == :result or has_a_better_order(example) { return example }
  }

  none
}

// That would only be a shorter sum in disguise.
fn multiplies_by_one(sum: Sum) -> Bool {
  times_one = Step { operator: :times, operand: format.one }
  sum.first == times_one
    or sum.second == some(times_one)
    or Step { ..sum.first, operand: sum.start } == times_one
}

// With this, 9 + 8 and 8 + 9 don't count as two examples.
fn has_larger_first(sum: Sum) -> Bool {
  sum.first.operator == :minus or sum.first.operand.code <= sum.start.code
}

fn has_a_better_order(example: Example) -> Bool { example.answer_by(:right) != :choice(:neither) }

// Going down at a tie may only mean that someone mistook which neighbor is even. So an example of
// chopping only has a tie when that's what it's meant to test.
fn is_chopping_at_a_tie(example: Example) -> Bool {
  example.target == :chopping and has_tie(example)
}

fn has_tie(example: Example) -> Bool {
  claim result == paper.has_tie(example.question.sum)

  example.working(:right).hops().any(hop => rounding.is_tie(hop.exact))
}
