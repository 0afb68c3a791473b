// Sums of two or three values, and how each method works them out.
import json { Json }
import ./beliefs { Belief, Method }
import ./format { Eighths, Tiny }
import ./numbers { Number, largest_in_parts }
import ./numerals { decimal }
import ./paper
import ./rounding

pub table Operator | symbol: Str {
  plus             | "+"
  minus            | "−"
  times            | "×"
}

pub data Step { operator: Operator, operand: Tiny }

// The steps are taken from left to right.
pub data Sum { start: Tiny, first: Step, second: Step? = none }

pub Operator is Json
pub Step is Json
pub Sum is Json

// One step as a method took it: from a running total to the exact result, and on to what was kept.
pub data Hop { from: Number, step: Step, exact: Number, kept: Number }

// A sum as a method worked it out.
pub data Working { first: Hop, second: Hop? }

pub fn Working.hops(self) -> List<Hop> {
  claim result.get(0) == some(@first) and result.get(1) == @second and result.size <= 2

  if @second is some(second) { [@first, second] } else { [@first] }
}

pub fn Working.result(self) -> Number { @second?.kept else @first.kept }

// Every point that the working touches.
pub fn Working.points(self) -> List<Number> {
  @hops().flat_map(hop => [hop.from, hop.exact, hop.kept])
}

// The exact result of taking this step from a running total. Both are in parts.
pub fn Step.applied_to(self, from: Int) -> Int {
  match @operator {
    :plus => from + @operand.parts()
    :minus => from - @operand.parts()
    :times => from * @operand.eighths() / 8  // `products_are_exact` shows that nothing is dropped.
  }
}

pub fn Step.text(self) -> Text {
  spec sign = if @operator == :plus { "+ " } else if @operator == :minus { "− " } else { "× " }
  claim result.bytes.strip_prefix(sign) is some(number)
    and numerals.billionths(number) == some(125_000_000 * @operand.eighths())

  "{@operator.symbol} {decimal(@operand.eighths())}"
}

pub fn Sum.text(self) -> Text {
  opening = "{decimal(@start.eighths())} {@first.text()}"
  if @second is some(second) { "({opening}) {second.text()}" } else { opening }
}

// The total in parts, with no rounding at all.
pub fn Sum.true_total(self) -> Int {
  claim result == paper.true_total(self)

  opening = @first.applied_to(@start.parts())
  @second?.applied_to(opening) else opening
}

fn Sum.has_product(self) -> Bool {
  @first.operator == :times or @second?.operator == some(:times)
}

// Whether it has both × and another operation, so that its true total depends on their order.
pub fn Sum.is_mixed(self) -> Bool {
  @second is some(second) and (@first.operator == :times) != (second.operator == :times)
}

// The same sum with its steps in the other order.
pub fn Sum.reordered(self) -> Sum {
  claim result == paper.swapped(self)
  claim @is_mixed() or result.true_total() == @true_total()

  second = @second else return self
  Sum { start: @start, first: second, second: @first }
}

// The same sum with its first two numbers exchanged, or none if they're around a −.
pub fn Sum.exchanged(self) -> Sum? {
  claim every other: Sum { (result == some(other)) == paper.are_exchanged(self, other) }

  if @first.operator == :minus { return none }
  Sum { ..self, start: @first.operand, first: Step { ..@first, operand: @start } }
}

pub fn Sum.largest_term(self) -> Eighths {
  max(max(@start.eighths(), @first.operand.eighths()), @second?.operand.eighths() else 0)
}

// Returns none if a step goes below zero, or is ∞ × 0.
pub fn Sum.work(self, method: Method) -> Working? {
  claim (result is none) == (paper.outcome(self, method) is none)
  claim if result is some(working) {
    paper.is_working(working, self, method)
      and paper.outcome(self, method) == some(working.result())
  }

  first = try @hop(@start.number(), @first, method, is_last: @second is none)
  step = @second else return Working { first, second: none }
  Working { first, second: try @hop(first.kept, step, method, is_last: true) }
}

fn Sum.hop(self, from: Number, step: Step, method: Method, is_last: Bool) -> Hop? {
  if from == :infinity and step.operator == :times and step.operand.code == 0 { return none }
  :finite(parts) = from else return Hop { from, step, exact: :infinity, kept: :infinity }
  exact = step.applied_to(parts)
  if exact < 0 { return none }
  kept: Number = match method {
    :mistaken(:ties_up) if exact <= largest_in_parts => rounding.half_up(exact).number()
    :mistaken(:chopping) => rounding.down(min(exact, largest_in_parts)).number()
    :mistaken(:round_at_end) if not is_last => :finite(exact)
    :mistaken(:even_spacing) => {
      spaced = rounding.evenly_spaced(exact, @largest_term())
      if spaced > largest_in_parts { :infinity } else { :finite(spaced) }
    }
    else => rounding.stored(exact)
  }

  Hop { from, step, exact: :finite(exact), kept }
}

// Whether it has no ×, and no method's working goes past the last value.
pub fn Sum.is_plain(self) -> Bool {
  claim result == paper.is_plain_sum(self)

  not @has_product()
    and not @runs_past_the_end(:right)
    and not Belief.all.any(it => @runs_past_the_end(:mistaken(it)))
}

fn Sum.runs_past_the_end(self, method: Method) -> Bool {
  claim result == paper.runs_past_120(self, method)

  working = @work(method) else return false
  working.first.exact.is_past_the_end() or (working.second?.exact.is_past_the_end() else false)
}

// Every point that some method touches.
pub fn Sum.landmarks(self) -> List<Number> {
  Method.all().filter_map(method => @work(method)).flat_map(working => working.points())
}

// The brief's rule. The right method works out each step exactly, from what the step before it
// kept, and rounds that at once. It only gives up on a step below zero, and on ∞ × 0.
pub proof fn rounds_after_each_operation(sum: Sum) {
  spec opening = sum.first.applied_to(sum.start.parts())
  spec ending = sum.work(:right)?.result()
  claim if opening < 0 {
    ending is none
  } else if rounding.stored(opening) is :finite(kept) {
    spec closing = sum.second?.applied_to(kept) else kept
    if closing < 0 { ending is none } else { ending == some(rounding.stored(closing)) }
  } else if sum.second is some(second)
      and second.operator == :times
      and second.operand.parts() == 0 {
    ending is none
  } else {
    ending == some(:infinity)
  }
}

// Parts are fine enough for any product, in a working by any method and in a true total.
pub proof fn products_are_exact(sum: Sum, method: Method) {
  spec opening = sum.first.applied_to(sum.start.parts())
  claim is_exact_product(sum.start.parts(), sum.first, opening)
  claim if sum.second is some(second) { is_exact_product(opening, second, sum.true_total()) }
  claim if sum.work(method) is some(working) {
    every hop in working.hops() {
      if hop.from is :finite(from) and hop.exact is :finite(exact) {
        is_exact_product(from, hop.step, exact)
      }
    }
  }
}

spec fn is_exact_product(from: Int, step: Step, exact: Int) -> Bool {
  step.operator != :times or 512 * exact == from * step.operand.parts()
}

// However the working goes, the right answer has a place for someone to click.
pub proof fn right_result_can_be_picked(sum: Sum) {
  claim if sum.work(:right) is some(working) {
    working.result().is_value() or working.result() == :infinity
  }
}

// By the right method, a step from a value overflows just when its exact result is 124 or more.
pub proof fn overflows_from_124(sum: Sum) {
  claim if sum.work(:right) is some(working) {
    every hop in working.hops() {
      if hop.from is :finite(from) {
        (hop.kept == :infinity) == (paper.after(from, hop.step) >= 124 * 512)
      }
    }
  }
}

// By any method, ∞ never turns back into a value.
pub proof fn infinity_stays(sum: Sum, method: Method) {
  claim if sum.work(method) is some(working) and working.first.kept == :infinity {
    working.result() == :infinity
  }
}

// A true total of 0 is never missed, so an error is never a percentage of 0.
pub proof fn zero_is_stored_as_zero(sum: Sum) {
  claim if sum.true_total() == 0 and sum.work(:right) is some(working) {
    working.result() == :finite(0)
  }
}

// The rest say what each belief must never do to a whole sum, without using paper.stet. A method
// that broke one would have people suspected of a belief for a mistake that it doesn't explain.

// Chopping only ever loses. It never ends above the true total, or above the right result.
pub proof fn chopping_never_gains(sum: Sum) {
  claim if sum.work(:mistaken(:chopping)) is some(chopped) {
    not chopped.result().is_above(:finite(sum.true_total()))
      and if sum.work(:right) is some(right) { not chopped.result().is_above(right.result()) }
  }
}

// Breaking ties upward never ends below the right result, and does no harm without a tie.
pub proof fn ties_up_only_errs_at_a_tie(sum: Sum) {
  claim if sum.work(:right) is some(right) and sum.work(:mistaken(:ties_up)) is some(upward) {
    not right.result().is_above(upward.result())
      and (upward == right or right.hops().any(hop => rounding.is_tie(hop.exact)))
  }

  if sum.work(:right) is some(right) and sum.work(:mistaken(:ties_up)) is some(upward) {
    rounding.half_up_stays_ahead(
      right.first.exact.nearest_point(),
      upward.first.exact.nearest_point(),
    )
    if right.second is some(low) and upward.second is some(high) {
      rounding.half_up_stays_ahead(low.exact.nearest_point(), high.exact.nearest_point())
    }
  }
}

// Rounding only at the end lands as close as any value can, unless the true total itself overflows,
// and does no harm to a single step.
pub proof fn rounding_late_loses_least(sum: Sum) {
  claim if sum.work(:mistaken(:round_at_end)) is some(late) {
    if late.result() is :finite(ending) {
      late.result().is_value() and every other: Tiny {
        (ending - sum.true_total()).abs() <= (other.parts() - sum.true_total()).abs()
      }
    } else {
      sum.true_total() >= 124 * 512
    }
  }

  claim if sum.second is none { sum.work(:mistaken(:round_at_end)) == sum.work(:right) }
}

// Assuming even spacing does no harm while every step lands where the spacing is what it assumes.
pub proof fn even_spacing_only_errs_across_gaps(sum: Sum) {
  spec assumed = format.gap_at(sum.largest_term())
  claim if sum.work(:right) is some(right) {
    right.hops().any(hop => hop.exact.gap() != assumed)
      or sum.work(:mistaken(:even_spacing)) == some(right)
  }

  if sum.work(:right) is some(right) {
    rounding.own_gap_rounds_rightly(right.first.exact, sum.largest_term())
    if right.second is some(hop) {
      rounding.own_gap_rounds_rightly(hop.exact, sum.largest_term())
    }
  }
}
