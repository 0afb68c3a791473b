// What a sum comes to on paper, by the brief's rule and by each belief in README.md's table. The
// code is proved against this, and none of it is built into the page. It counts in 512ths.
//
// It repeats some of sums.stet on purpose. If it called those helpers, one slip would change both.
// It does share the ways to round one number, since their own claims leave each a single answer.
import ./beliefs { Belief, Method }
import ./edges { Edge }
import ./format { Eighths }
import ./numbers { Number }
import ./numerals
import ./questions { Answer, Question }
import ./rounding
import ./sums { Hop, Step, Sum, Working }

const last_value = 120 * 512
const overflow = 124 * 512

pub spec fn after(from: Int, step: Step) -> Int {
  size = step.operand.eighths()
  match step.operator {
    :plus => from + 64 * size
    :minus => from - 64 * size
    :times => from * size / 8
  }
}

// The exact result of the first step.
pub spec fn opening(sum: Sum) -> Int { after(sum.start.parts(), sum.first) }

pub spec fn true_total(sum: Sum) -> Int {
  if sum.second is some(second) { after(opening(sum), second) } else { opening(sum) }
}

pub spec fn swapped(sum: Sum) -> Sum {
  if sum.second is some(second) { Sum { ..sum, first: second, second: sum.first } } else { sum }
}

// Whether one is the other with its first two numbers exchanged around + or ×.
pub spec fn are_exchanged(one: Sum, other: Sum) -> Bool {
  one.first.operator is :plus | :times
    and other.first.operator == one.first.operator
    and other.start == one.first.operand
    and other.first.operand == one.start
    and other.second == one.second
}

// The sums that a question puts on the screen.
pub spec fn shown(question: Question) -> [Sum] {
  if question.kind == :order { [question.sum, swapped(question.sum)] } else { [question.sum] }
}

pub spec fn shows_exchanged(next: Question, seen: Question) -> Bool {
  any earlier in shown(seen) {
    any later in shown(next) { are_exchanged(earlier, later) }
  }
}

// How many of its steps are ×.
pub spec fn products(sum: Sum) -> Int {
  Int(sum.first.operator == :times) + Int(sum.second is some(second) and second.operator == :times)
}

pub spec fn largest_number(sum: Sum) -> Eighths {
  third = if sum.second is some(second) { second.operand.eighths() } else { 0 }
  max(sum.start.eighths(), max(sum.first.operand.eighths(), third))
}

// What a method carries on with after a step, or none if that step went below zero.
pub spec fn carried(sum: Sum, method: Method, exact: Int) -> Number? {
  require exact <= 120 * 120 * last_value

  if exact < 0 { return none }
  if method == :mistaken(:round_at_end) { return Number.finite(exact) }
  if method == :mistaken(:even_spacing) {
    spaced = rounding.evenly_spaced(exact, largest_number(sum))
    return if spaced > last_value { Number.infinity } else { Number.finite(spaced) }
  }

  if exact >= overflow and method != :mistaken(:chopping) { return Number.infinity }
  if exact > last_value { return Number.finite(last_value) }
  match method {
    :mistaken(:ties_up) => rounding.half_up(exact).number()
    :mistaken(:chopping) => rounding.down(exact).number()
    else => rounding.nearest(exact).number()
  }
}

// Where a method ends up, or none if any step went below zero or was ∞ × 0.
pub spec fn outcome(sum: Sum, method: Method) -> Number? {
  opaque

  claim if result is some(:finite(parts)) { 0 <= parts <= last_value and parts % 64 == 0 }

  middle = carried(sum, method, opening(sum)) else return none
  if method == :mistaken(:round_at_end) { return carried(sum, :right, true_total(sum)) }
  second = sum.second else return middle
  if middle is :finite(from) { return carried(sum, method, after(from, second)) }
  if second.operator == :times and second.operand.eighths() == 0 { none } else { middle }
}

// Whether these words give the distance from the right result to the true total, as an exact
// percentage of the true total without its sign.
pub spec fn is_error(words: [u8], sum: Sum) -> Bool {
  ending = outcome(sum, :right) else return false
  :finite(stored) = ending else return words == "infinitely far off"
  total = true_total(sum)
  if stored == total { return words == "spot on" }
  total != 0
    and words.strip_suffix(if stored > total { "% too high" } else { "% too low" }) is some(percent)
    and numerals.reads_as_quotient(percent, 100 * (total - stored).abs(), total.abs())
}

spec fn is_exact(hop: Hop) -> Bool {
  :finite(from) = hop.from else return hop.exact == :infinity
  hop.exact is :finite(exact) and exact == after(from, hop.step)
}

// Whether this is the method's working of the sum, in every step and not just in its result.
pub spec fn is_working(working: Working, sum: Sum, method: Method) -> Bool {
  first = working.first
  opens = first.from == sum.start.number() and first.step == sum.first and is_exact(first)

  second = working.second
    else return opens and sum.second is none and outcome(sum, method) == some(first.kept)

  opens
    and carried(sum, method, opening(sum)) == some(first.kept)
    and second.from == first.kept
    and sum.second == some(second.step)
    and is_exact(second)
    and outcome(sum, method) == some(second.kept)
}

// What someone who follows the method would answer, or none if their working is refused. Nobody can
// choose between orders that mix × with + or −.
pub spec fn answer(question: Question, method: Method) -> Answer? {
  opaque

  written = outcome(question.sum, method) else return none
  if question.kind == :result {
    return if written is :finite(a) { Answer.number(a / 64) } else { Answer.infinity }
  }

  if products(question.sum) == 1 and question.sum.second is not none { return none }
  other = outcome(swapped(question.sum), method) else return none
  total = true_total(question.sum)
  match (written, other) {
    (:finite(_), :infinity) => :choice(:as_written)
    (:infinity, :finite(_)) => :choice(:reordered)
    (:finite(a), :finite(b)) if (a - total).abs() < (b - total).abs() => :choice(:as_written)
    (:finite(a), :finite(b)) if (b - total).abs() < (a - total).abs() => :choice(:reordered)
    else => :choice(:neither)
  }
}

pub spec fn runs_past_120(sum: Sum, method: Method) -> Bool {
  if outcome(sum, method) is none { return false }
  if opening(sum) > last_value { return true }
  carried(sum, method, opening(sum)) is some(:finite(middle))
    and sum.second is some(second)
    and after(middle, second) > last_value
}

pub spec fn is_plain_sum(sum: Sum) -> Bool {
  products(sum) == 0
    and not runs_past_120(sum, :right)
    and every belief: Belief { not runs_past_120(sum, :mistaken(belief)) }
}

// Whether it has no ×, and nothing past 120, by any method and in any order that it asks about.
pub spec fn is_plain(question: Question) -> Bool {
  is_plain_sum(question.sum) and (question.kind == :result or is_plain_sum(swapped(question.sum)))
}

spec fn is_midway(exact: Int) -> Bool {
  0 <= exact <= last_value and rounding.position(exact) == :halfway
}

spec fn is_tie(exact: Int) -> Bool { is_midway(exact) or exact == overflow }

// Whether either step of the right working lands halfway between two values, or on 124.
pub spec fn has_tie(sum: Sum) -> Bool {
  opaque

  if is_tie(opening(sum)) { return true }
  carried(sum, :right, opening(sum)) is some(:finite(middle))
    and sum.second is some(second)
    and is_tie(after(middle, second))
}

// Whether this asks for the result of one step, which is a tie between two values whose even
// neighbor is the upper.
pub spec fn is_tie_going_up(question: Question) -> Bool {
  exact = opening(question.sum)
  question.kind == :result
    and question.sum.second is none
    and is_midway(exact)
    and rounding.up(exact).code % 2 == 0
}

// Every method has an answer, the target's is a mistake that can be clicked, and no two beliefs
// make the same mistake.
pub spec fn is_diagnostic(question: Question, target: Belief) -> Bool {
  right = answer(question, :right) else return false
  wrong = answer(question, :mistaken(target)) else return false
  if wrong == right or (wrong is :number(point) and not format.is_value(point)) { return false }
  every one: Belief {
    answer(question, :mistaken(one)) is some(given) and every other: Belief {
      given == right or other == one or answer(question, :mistaken(other)) != some(given)
    }
  }
}

// README.md's table of the second round, whose columns are stages 0, 1 and 2.
pub spec fn is_edge_question(question: Question, edge: Edge, stage: Int) -> Bool {
  sum = question.sum
  total = true_total(sum)
  stored = outcome(sum, :right) else return false
  asks_result = question.kind == :result
  is_all_products = products(sum) == if sum.second is none { 1 } else { 2 }
  subtracts = asks_result and total > 0 and sum.second is some(second) and second.operator == :minus
  from_sum = subtracts and sum.first.operator == :plus
  from_product = subtracts and sum.first.operator == :times
  match (edge, stage) {
    (:overflow, 0) => asks_result and stored == :infinity
    (:overflow, 1) => asks_result and total > last_value and stored == :finite(last_value)
    (:overflow, 2) => just_one_order_ends_at(question, :infinity)
    (:underflow, 0) => asks_result
      and is_all_products
      and stored is :finite(kept)
      and 0 < kept < 512
      and kept != total
    (:underflow, 1) => asks_result and is_all_products and total > 0 and stored == :finite(0)
    (:underflow, 2) => is_all_products and just_one_order_ends_at(question, :finite(0))
    (:cancellation, 0) => from_sum and stored == :finite(0)
    (:cancellation, 1) => from_product and stored == :finite(0)
    (:cancellation, 2) =>
      (from_sum or from_product) and stored is :finite(kept) and kept >= 2 * total
    else => false
  }
}

spec fn just_one_order_ends_at(question: Question, ending: Number) -> Bool {
  question.kind == :order
    and outcome(question.sum, :right) is some(a)
    and outcome(swapped(question.sum), :right) is some(b)
    and a != b
    and (a == ending or b == ending)
}

// Whether it's one of the edge's three questions, or is plain if there's no edge.
pub spec fn suits(question: Question, about: Edge?) -> Bool {
  opaque

  edge = about else return is_plain(question)
  any stage in 0..3 { is_edge_question(question, edge, stage) }
}
