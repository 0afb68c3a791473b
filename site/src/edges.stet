// The three edges of the format that the second round drills, and the questions that each one has.
import json { Json }
import ./numbers { Number, largest_in_parts, one_in_parts }
import ./paper
import ./questions { Kind, Question }
import ./sums { Sum }

// They're asked about in this order.
pub table Edge | title: Str {
  overflow     | "Overflow"
  underflow    | "Underflow"
  cancellation | "Cancellation"
}

pub Edge is Json

pub const stage_count = 3

// Which of an edge's questions one is, counting from 0.
pub type Stage = Int where 0 <= it < stage_count

const zero = Number.finite(0)

pub fn Edge.kind_at(self, stage: Stage) -> Kind {
  if stage == 2 and self != :cancellation { :order } else { :result }
}

// Returns none if it isn't one of this edge's questions.
pub fn Edge.stage_of(self, question: Question) -> Stage? {
  claim every stage in 0..stage_count {
    (result == some(stage)) == paper.is_edge_question(question, self, stage)
  }

  sum = question.sum
  if not @has_shape(sum) { return none }
  (stored, total) = ((try sum.work(:right)).result(), sum.true_total())
  if question.kind == :order {
    other = (try sum.reordered().work(:right)).result()
    return match self {
      :overflow if (stored == :infinity) != (other == :infinity) => 2
      :underflow if (stored == zero) != (other == zero) => 2
      else => none
    }
  }

  match (self, stored) {
    (:overflow, :infinity) => 0
    (:overflow, :finite(kept)) if kept == largest_in_parts and total > largest_in_parts => 1
    (:underflow, :finite(kept)) if 0 < kept < one_in_parts and kept != total => 0
    (:underflow, :finite(0)) if total > 0 => 1
    (:cancellation, :finite(0)) if total > 0 => if sum.first.operator == :plus { 0 } else { 1 }
    (:cancellation, :finite(kept)) if total > 0 and kept >= 2 * total => 2
    else => none
  }
}

fn Edge.has_shape(self, sum: Sum) -> Bool {
  match self {
    :overflow => true
    :underflow => sum.first.operator == :times and not sum.is_mixed()
    :cancellation => sum.first.operator != :minus and sum.second?.operator == some(:minus)
  }
}
