// Finds a small example that exposes a belief. A sum's size is the number of digits that it's
// written with, so 9 + 8 has size 2 and (16 + 1) − 0.5 has size 5.
import random
import ./beliefs { Belief }
import ./edges { Edge, Stage }
import ./format { Tiny }
import ./numbers { parts_per_eighth }
import ./numerals
import ./paper
import ./questions { Example, Kind, Question }
import ./repeats { Recent }
import ./rounding
import ./sums { Operator, Step, Sum }

// No value has more digits than 0.125 does.
const most_digits_in_a_term = 4

// The line should show a whole working at once, with its last gap still wide enough to click in.
const most_gaps_across = 24

pub table Form | kind: Kind | terms: Int {
  one_step     | :result    | 2
  tie_going_up | :result    | 2
  two_steps    | :result    | 3
  better_order | :order     | 3
  equal_orders | :order     | 3
}

pub data Request { belief: Belief, form: Form, least_digits: Int }

// Returns one of the smallest examples that fit the request, and that repeat nothing recent. The
// seed chooses between examples of the same size.
pub fn find(request: Request, recent: Recent, seed: Int) -> Example? {
  claim if result is some(example) { example.target == request.belief and example.edge is none }
  claim if result is some(example) {
    example.question.kind == request.form.kind and recent.allows(example.question)
  }

  claim if result is some(example) {
    if request.form == :tie_going_up {
      paper.is_tie_going_up(example.question)
    } else {
      request.belief != :chopping or not paper.has_tie(example.question.sum)
    }
  }

  terms = Terms.shuffled(seed, [:plus, :minus], [:plus, :minus])
  for digits in request.least_digits..=request.form.terms * most_digits_in_a_term {
    found = terms.first_sum(request.form.terms, digits, sum => fits(request, sum, recent))
    if found is some(sum) {
      return Example.of(Question { kind: request.form.kind, sum }, request.belief)
    }
  }

  none
}

fn fits(request: Request, sum: Sum, recent: Recent) -> Bool {
  example = Example.of(Question { kind: request.form.kind, sum }, request.belief) else return false
  recent.allows(example.question)
    and has_form(example, request.form)
    and is_fair(example, tests_a_tie: request.form == :tie_going_up)
}

// The same, for one of an edge's three questions. It may be aimed at any belief.
pub fn find_at_edge(edge: Edge, stage: Stage, recent: Recent, seed: Int) -> Example? {
  claim if result is some(example) { is_wanted_at_edge(example, edge, stage, recent) }

  // Leaving out the operations that the edge can't have only saves time.
  terms = match edge {
    :overflow => Terms.shuffled(seed, Operator.all, Operator.all)
    :underflow => Terms.shuffled(seed, [:times], [:times])
    :cancellation => Terms.shuffled(seed, [:plus, :times], [:minus])
  }

  for digits in 2..=3 * most_digits_in_a_term {
    for count in 2..=3 {
      found =
        terms.first_sum(count, digits, sum => edge_example(edge, stage, sum, recent) is not none)
      if found is some(sum) { return edge_example(edge, stage, sum, recent) }
    }
  }

  none
}

spec fn is_wanted_at_edge(example: Example, edge: Edge, stage: Stage, recent: Recent) -> Bool {
  example.edge == some(edge)
    and edge.stage_of(example.question) == some(stage)
    and recent.allows(example.question)
}

// An edge question is aimed at the first of these that it exposes. Rounding at the end leads, since
// what a middle result loses is the lesson of most edges.
const edge_targets: List<Belief> = [:round_at_end, :even_spacing, :chopping, :ties_up]

fn edge_example(edge: Edge, stage: Stage, sum: Sum, recent: Recent) -> Example? {
  claim if result is some(example) { is_wanted_at_edge(example, edge, stage, recent) }

  question = Question { kind: edge.kind_at(stage), sum }
  if edge.stage_of(question) != some(stage) or multiplies_by_one(sum) { return none }
  if not recent.allows(question) { return none }
  form: Form = if question.kind == :order { :better_order } else { :two_steps }
  for target in edge_targets {
    example = Example.of(question, target, edge: edge) else continue

    // Cancellation would run out of sums if the larger number had to come first.
    is_well_formed = edge == :cancellation or has_form(example, form)
    if is_well_formed and is_fair(example, tests_a_tie: false) { return example }
  }

  none
}

// That would only be a shorter sum in disguise.
fn multiplies_by_one(sum: Sum) -> Bool {
  times_one = Step { operator: :times, operand: format.below(8) }
  sum.first == times_one
    or sum.second == some(times_one)
    or Step { ..sum.first, operand: sum.start } == times_one
}

fn has_form(example: Example, form: Form) -> Bool {
  sum = example.question.sum

  // The larger number comes first, or 9 + 8 could come straight back as 8 + 9.
  is_larger_first = sum.first.operator == :minus or sum.first.operand.code <= sum.start.code
  match form {
    :one_step | :two_steps => is_larger_first
    :tie_going_up => is_larger_first and example.is_tie_going_up()
    :better_order => example.answer_by(:right) != :choice(:neither)

    // Two different results that miss by the same amount would make a trick question.
    :equal_orders => example.working(:right).result() == example.reordered_working(:right).result()
  }
}

// Leaves out examples that someone could get wrong for a reason other than their belief.
fn is_fair(example: Example, tests_a_tie: Bool) -> Bool {
  working = example.working(:right)
  points = example.landmarks().map(it => it.nearest_point()).sorted()
  reach = points[points.size - 1] - points[0]
  if reach > most_gaps_across * working.result().gap() * parts_per_eighth { return false }

  // Going down at a tie may only mean that someone mistook which neighbor is even. So an example of
  // chopping only has a tie when that's what it's meant to test.
  tests_a_tie or not (example.target == :chopping and has_tie(example))
}

fn has_tie(example: Example) -> Bool {
  claim result == paper.has_tie(example.question.sum)

  example.working(:right).hops().any(hop => rounding.is_tie(hop.exact))
}

fn digit_count(tiny: Tiny) -> Int {
  numerals.decimal(tiny.eighths()).bytes.count(byte => byte.is_digit())
}

// What sums are built from, each with its number of digits. Zero is left out, as too dull.
data Terms { starts: List<(Tiny, Int)>, firsts: List<(Step, Int)>, seconds: List<(Step, Int)> }

// `firsts` and `seconds` are the operations that each step may have.
fn Terms.shuffled(seed: Int, firsts: [Operator], seconds: [Operator]) -> Terms {
  var starts = Tiny.all()[1..].map(tiny => (tiny, digit_count(tiny)))
  operators = Operator.all.filter(it => firsts.has(it) or seconds.has(it))
  var steps = List<(Step, Int)>()
  for (operand, digits) in starts {
    for operator in operators { steps.push((Step { operator, operand }, digits)) }
  }

  var rng = random.new(seed)
  rng.shuffle(edit starts)
  rng.shuffle(edit steps)
  Terms {
    starts,
    firsts: steps.filter(((step, _)) => firsts.has(step.operator)),
    seconds: steps.filter(((step, _)) => seconds.has(step.operator)),
  }
}

// Tries each sum that has this many terms and exactly this many digits.
fn Terms.first_sum(self, terms: Int, digits: Int, is_wanted: fn(Sum) -> Bool) -> Sum? {
  for (start, start_digits) in @starts {
    for (first, first_digits) in @firsts {
      digits_left = digits - start_digits - first_digits
      if terms == 2 and digits_left == 0 and is_wanted(Sum { start, first }) {
        return Sum { start, first }
      }

      if terms == 2 or digits_left <= 0 { continue }
      for (second, second_digits) in @seconds {
        sum = Sum { start, first, second }
        if second_digits == digits_left and is_wanted(sum) { return sum }
      }
    }
  }

  none
}
