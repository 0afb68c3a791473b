// Sums of two or three values, and how each method works them out.
import json { Json }
import ./beliefs { Method }
import ./format { Eighths, Tiny }
import ./numerals { decimal }
import ./paper
import ./rounding

pub table Operator | symbol: Str {
  plus             | "+"
  minus            | "−"
}

pub data Step { operator: Operator, operand: Tiny }

// The steps are taken from left to right.
pub data Sum { start: Tiny, first: Step, second: Step? = none }

pub Operator is Json
pub Step is Json
pub Sum is Json

// One step as a method took it: from a running total to the exact result, and on to what was kept.
pub data Hop { from: Eighths, step: Step, exact: Eighths, kept: Eighths }

// A sum as a method worked it out.
pub data Working { first: Hop, second: Hop? }

pub fn Working.hops(self) -> List<Hop> {
  claim result.get(0) == some(@first) and result.get(1) == @second and result.size <= 2

  if @second is some(second) { [@first, second] } else { [@first] }
}

pub fn Working.result(self) -> Eighths { @second?.kept else @first.kept }

// Every point that the working touches.
pub fn Working.points(self) -> List<Eighths> {
  @hops().flat_map(hop => [hop.from, hop.exact, hop.kept])
}

// What the step adds, in eighths.
pub fn Step.change(self) -> Int {
  match @operator {
    :plus => @operand.eighths()
    :minus => -@operand.eighths()
  }
}

pub fn Step.text(self) -> Text {
  claim result.bytes.strip_prefix(if @operator == :plus { "+ " } else { "− " }) is some(number)
    and numerals.billionths(number) == some(125_000_000 * @operand.eighths())

  "{@operator.symbol} {decimal(@operand.eighths())}"
}

pub fn Sum.text(self) -> Text {
  opening = "{decimal(@start.eighths())} {@first.text()}"
  if @second is some(second) { "({opening}) {second.text()}" } else { opening }
}

// The total in eighths, with no rounding at all.
pub fn Sum.true_total(self) -> Int {
  claim result == paper.true_total(self)

  @start.eighths() + @first.change() + (@second?.change() else 0)
}

// The same sum with its steps in the other order.
pub fn Sum.reordered(self) -> Sum {
  claim result == paper.swapped(self)
  claim result.true_total() == @true_total()

  second = @second else return self
  Sum { start: @start, first: second, second: @first }
}

pub fn Sum.largest_term(self) -> Eighths {
  max(max(@start.eighths(), @first.operand.eighths()), @second?.operand.eighths() else 0)
}

// Returns none if a step leaves the line, by going below zero or past the largest value.
pub fn Sum.work(self, method: Method) -> Working? {
  claim (result is none) == (paper.outcome(self, method) is none)
  claim if result is some(working) {
    paper.is_working(working, self, method)
      and paper.outcome(self, method) == some(working.result())
  }

  first = try @hop(@start.eighths(), @first, method, is_last: @second is none)
  step = @second else return Working { first, second: none }
  Working { first, second: try @hop(first.kept, step, method, is_last: true) }
}

fn Sum.hop(self, from: Eighths, step: Step, method: Method, is_last: Bool) -> Hop? {
  exact = try Eighths.of(from + step.change())
  kept = match method {
    :right => rounding.nearest(exact).eighths()
    :mistaken(:ties_up) => rounding.half_up(exact).eighths()
    :mistaken(:chopping) => format.below(exact).eighths()
    :mistaken(:round_at_end) => if is_last { rounding.nearest(exact).eighths() } else { exact }
    :mistaken(:even_spacing) => rounding.evenly_spaced(exact, @largest_term())
  }

  Hop { from, step, exact, kept }
}

// Every point that some method touches.
pub fn Sum.landmarks(self) -> List<Eighths> {
  Method.all().filter_map(method => @work(method)).flat_map(working => working.points())
}

// The brief's rule. The right method works out each step exactly, from what the step before it
// kept, and rounds that at once. It only gives up on a sum that leaves the line.
pub proof fn rounds_after_each_operation(sum: Sum) {
  spec opening = sum.start.eighths() + sum.first.change()
  claim if not (0 <= opening <= format.largest) {
    sum.work(:right) is none
  } else {
    spec kept = rounding.nearest(opening).eighths()
    spec closing = kept + (sum.second?.change() else 0)
    if 0 <= closing <= format.largest {
      sum.work(:right)?.result() == some(rounding.nearest(closing).eighths())
    } else {
      sum.work(:right) is none
    }
  }
}

// However the working goes, the right answer is on the line for someone to click.
pub proof fn right_result_is_a_value(sum: Sum) {
  claim if sum.work(:right) is some(working) { format.is_value(working.result()) }
}

// The rest say what each belief must never do to a whole sum, without using paper.stet. A method
// that broke one would have people suspected of a belief for a mistake that it doesn't explain.

// Chopping only ever loses. It never ends above the true total, or above the right result.
pub proof fn chopping_never_gains(sum: Sum) {
  claim if sum.work(:mistaken(:chopping)) is some(chopped) {
    chopped.result() <= sum.true_total()
      and if sum.work(:right) is some(right) { chopped.result() <= right.result() }
  }
}

// Breaking ties upward never ends below the right result, and does no harm without a tie.
pub proof fn ties_up_only_errs_at_a_tie(sum: Sum) {
  claim if sum.work(:right) is some(right) and sum.work(:mistaken(:ties_up)) is some(upward) {
    upward.result() >= right.result()
      and (upward == right or right.hops().any(hop => rounding.position(hop.exact) == :halfway))
  }

  if sum.work(:right) is some(right) and sum.work(:mistaken(:ties_up)) is some(upward) {
    rounding.half_up_stays_ahead(right.first.exact, upward.first.exact)
    if right.second is some(low) and upward.second is some(high) {
      rounding.half_up_stays_ahead(low.exact, high.exact)
    }
  }
}

// Rounding only at the end lands as close as any value can, and does no harm to a single step.
pub proof fn rounding_late_loses_least(sum: Sum) {
  claim if sum.work(:mistaken(:round_at_end)) is some(late) {
    format.is_value(late.result()) and every other: Tiny {
      (late.result() - sum.true_total()).abs() <= (other.eighths() - sum.true_total()).abs()
    }
  }

  claim if sum.second is none { sum.work(:mistaken(:round_at_end)) == sum.work(:right) }
}

// Assuming even spacing does no harm while every step lands where the spacing is what it assumes.
pub proof fn even_spacing_only_errs_across_gaps(sum: Sum) {
  claim if sum.work(:right) is some(right) {
    spec assumed = format.gap_at(sum.largest_term())
    right.hops().any(hop => format.gap_at(hop.exact) != assumed)
      or sum.work(:mistaken(:even_spacing)) == some(right)
  }

  if sum.work(:right) is some(right) {
    if format.gap_at(right.first.exact) == format.gap_at(sum.largest_term()) {
      rounding.own_gap_rounds_rightly(right.first.exact, sum.largest_term())
    }

    if right.second is some(hop) and format.gap_at(hop.exact) == format.gap_at(sum.largest_term()) {
      rounding.own_gap_rounds_rightly(hop.exact, sum.largest_term())
    }
  }
}
