// What a sum comes to on paper, by the brief's rule and by each belief in README.md's table. The
// code is proved against this, and none of it is built into the page.
//
// It repeats some of sums.stet on purpose. If it called those helpers, one slip would change both.
// It does share the ways to round one number, since their own claims leave each a single answer.
import ./beliefs { Belief, Method }
import ./format { Eighths }
import ./questions { Answer, Question }
import ./rounding
import ./sums { Step, Sum, Working }

pub spec fn after(from: Int, step: Step) -> Int {
  size = step.operand.eighths()
  if step.operator == :plus { from + size } else { from - size }
}

// The exact result of the first step.
pub spec fn opening(sum: Sum) -> Int { after(sum.start.eighths(), sum.first) }

pub spec fn true_total(sum: Sum) -> Int {
  if sum.second is some(second) { after(opening(sum), second) } else { opening(sum) }
}

pub spec fn swapped(sum: Sum) -> Sum {
  if sum.second is some(second) { Sum { ..sum, first: second, second: sum.first } } else { sum }
}

pub spec fn largest_number(sum: Sum) -> Eighths {
  third = if sum.second is some(second) { second.operand.eighths() } else { 0 }
  max(sum.start.eighths(), max(sum.first.operand.eighths(), third))
}

// What a method carries on with after a step, or none if that step left the line.
pub spec fn carried(sum: Sum, method: Method, exact: Int) -> Int? {
  if exact < 0 or exact > format.largest { return none }
  match method {
    :right => rounding.nearest(exact).eighths()
    :mistaken(:ties_up) => rounding.half_up(exact).eighths()
    :mistaken(:chopping) => format.below(exact).eighths()
    :mistaken(:round_at_end) => exact
    :mistaken(:even_spacing) => rounding.evenly_spaced(exact, largest_number(sum))
  }
}

// Where a method ends up, or none if any step left the line.
pub spec fn outcome(sum: Sum, method: Method) -> Int? {
  middle = carried(sum, method, opening(sum)) else return none
  if method == :mistaken(:round_at_end) { return carried(sum, :right, true_total(sum)) }
  second = sum.second else return middle
  carried(sum, method, after(middle, second))
}

// Whether this is the method's working of the sum, in every step and not just in its result.
pub spec fn is_working(working: Working, sum: Sum, method: Method) -> Bool {
  first = working.first
  opens =
    first.from == sum.start.eighths() and first.step == sum.first and first.exact == opening(sum)

  second = working.second
    else return opens and sum.second is none and outcome(sum, method) == some(first.kept)

  opens
    and carried(sum, method, first.exact) == some(first.kept)
    and second.from == first.kept
    and sum.second == some(second.step)
    and second.exact == after(second.from, second.step)
    and outcome(sum, method) == some(second.kept)
}

// What someone who follows the method would answer, or none if their working leaves the line.
pub spec fn answer(question: Question, method: Method) -> Answer? {
  a = outcome(question.sum, method) else return none
  if question.kind == :result { return :number(a) }
  b = outcome(swapped(question.sum), method) else return none
  total = true_total(question.sum)
  if (a - total).abs() < (b - total).abs() { return :choice(:as_written) }
  if (b - total).abs() < (a - total).abs() { return :choice(:reordered) }
  :choice(:neither)
}

spec fn is_tie(exact: Int) -> Bool {
  0 <= exact <= format.largest and rounding.position(exact) == :halfway
}

// Whether either step of the right working lands halfway between two values.
pub spec fn has_tie(sum: Sum) -> Bool {
  middle = carried(sum, :right, opening(sum)) else return false
  is_tie(opening(sum)) or (sum.second is some(second) and is_tie(after(middle, second)))
}

// Whether this asks for the result of one step, which is a tie whose even neighbor is the upper.
pub spec fn is_tie_going_up(question: Question) -> Bool {
  exact = opening(question.sum)
  question.kind == :result
    and question.sum.second is none
    and is_tie(exact)
    and format.above(exact).code % 2 == 0
}

// Every method has an answer, the target's is a mistake that can be clicked, and no two beliefs
// make the same mistake.
pub spec fn is_diagnostic(question: Question, target: Belief) -> Bool {
  right = answer(question, :right) else return false
  wrong = answer(question, :mistaken(target)) else return false
  if wrong == right or (wrong is :number(point) and not format.is_value(point)) { return false }
  every one: Belief {
    answer(question, :mistaken(one)) is some(given) and every other: Belief {
      given == right or other == one or answer(question, :mistaken(other)) != some(given)
    }
  }
}
