// What's on the workbench: a sum, and the belief that it's being compared with.
import ./beliefs { Belief }
import ./format { Tiny, one }
import ./repeats { Recent }
import ./requests { Form, Request }
import ./search
import ./sums { Step, Sum }

const sixteen = Tiny { code: 40 }
const add_one = Step { operator: :plus, operand: one }

// It opens with (1 + 16) + 1, where both of the ones vanish unless the steps are swapped.
pub var sum = Sum { start: one, first: Step { operator: :plus, operand: sixteen }, second: add_one }
pub var belief = Belief.round_at_end

pub fn set_sum(take next: Sum) { @sum = next }
pub fn compare_with(next: Belief) { @belief = next }

pub fn toggle_second_step() {
  @sum.second = if @sum.second is none { some(add_one) } else { none }
}

// Replaces the sum with another that exposes the belief.
pub fn find_example() {
  form: Form = if @sum.second is none and @belief != :round_at_end { :one_step } else { :two_steps }

  request = Request.plain(@belief, form, least_digits: 4)
  found = search.find(request, Recent { asked: [@sum] }, Random.below(1_000_000_000))
  @sum = found?.question.sum else panic("every belief has many examples")
}
