// Finds a small example that exposes a belief, for either round. A sum's size is the number of
// digits that it's written with, so 9 + 8 has size 2 and (16 + 1) − 0.5 has size 5.
import random
import ./format { Tiny }
import ./numbers { parts_per_eighth }
import ./numerals
import ./questions { Example }
import ./repeats { Recent }
import ./requests { Request, Scope }
import ./sums { Operator, Step, Sum }

// No value has more digits than 0.125 does.
const most_digits_in_a_term = 4

// The line should show a whole working at once, with its last gap still wide enough to click in.
const most_gaps_across = 24

// Returns one of the smallest examples that meet the request, and that repeat nothing recent. The
// seed chooses between examples of the same size.
pub fn find(request: Request, recent: Recent, seed: Int) -> Example? {
  claim if result is some(example) {
    request.is_met_by(example) and recent.allows(example.question)
  }

  scope = request.scope()
  pool = Pool.shuffled(scope, seed)
  for digits in scope.least_digits..=scope.most_terms * most_digits_in_a_term {
    for term_count in scope.least_terms..=scope.most_terms {
      found =
        pool.first_sum(term_count, digits, sum => usable_example(sum, request, recent) is not none)
      if found is some(sum) { return usable_example(sum, request, recent) }
    }
  }

  none
}

// Every example exposes a belief, as its type ensures. Besides meeting its own round's conditions,
// it's no repeat, and it fits on the line.
fn usable_example(sum: Sum, request: Request, recent: Recent) -> Example? {
  claim if result is some(example) {
    request.is_met_by(example) and recent.allows(example.question)
  }

  example = try request.example_from(sum)
  if recent.allows(example.question) and fits_on_the_line(example) { example } else { none }
}

fn fits_on_the_line(example: Example) -> Bool {
  points = example.landmarks().map(it => it.nearest_point()).sorted()
  reach = points[points.size - 1] - points[0]
  reach <= most_gaps_across * example.working(:right).result().gap() * parts_per_eighth
}

// What sums are built from, each with its number of digits. Zero is left out, as too dull.
data Pool { starts: List<(Tiny, Int)>, firsts: List<(Step, Int)>, seconds: List<(Step, Int)> }

fn Pool.shuffled(scope: Scope, seed: Int) -> Pool {
  (firsts, seconds) = (scope.first_operators, scope.second_operators)
  var starts = Tiny.all()[1..].map(tiny => (tiny, digit_count(tiny)))
  operators = Operator.all.filter(it => firsts.has(it) or seconds.has(it))
  var steps = List<(Step, Int)>()
  for (operand, digits) in starts {
    for operator in operators { steps.push((Step { operator, operand }, digits)) }
  }

  var rng = random.new(seed)
  rng.shuffle(edit starts)
  rng.shuffle(edit steps)
  Pool {
    starts,
    firsts: steps.filter(((step, _)) => firsts.has(step.operator)),
    seconds: steps.filter(((step, _)) => seconds.has(step.operator)),
  }
}

// Tries each sum that has this many terms and exactly this many digits.
fn Pool.first_sum(self, term_count: Int, digits: Int, is_wanted: fn(Sum) -> Bool) -> Sum? {
  for (start, start_digits) in @starts {
    for (first, first_digits) in @firsts {
      digits_left = digits - start_digits - first_digits
      if term_count == 2 and digits_left == 0 and is_wanted(Sum { start, first }) {
        return Sum { start, first }
      }

      if term_count == 2 or digits_left <= 0 { continue }
      for (second, second_digits) in @seconds {
        sum = Sum { start, first, second }
        if second_digits == digits_left and is_wanted(sum) { return sum }
      }
    }
  }

  none
}

fn digit_count(tiny: Tiny) -> Int {
  numerals.decimal(tiny.eighths()).bytes.count(byte => byte.is_digit())
}
