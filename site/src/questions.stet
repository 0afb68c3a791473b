// Questions, their answers, and what an answer says about the person who gave it.
import json { Json }
import ./beliefs { Belief, Method }
import ./edges { Edge }
import ./format { Eighths }
import ./numbers { Number }
import ./numerals
import ./paper
import ./rounding
import ./sums { Sum, Working }

// `result` asks what a sum comes to. `order` asks whether the sum or its reordering ends closer to
// the true total.
pub type Kind = result | order

pub data Question { kind: Kind, sum: Sum }

pub table Closer | label: Str {
  as_written     | "Order A"
  reordered      | "Order B"
  neither        | "Neither"
}

pub type Answer = number(Eighths) | choice(Closer) | infinity

pub Kind is Json
pub Question is Json
pub Closer is Json
pub Answer is Json

pub fn Answer.text(self) -> Text {
  claim if self is :number(point) { numerals.billionths(result) == some(125_000_000 * point) }
  claim if self == :infinity { result == "∞" }

  match self {
    :number(point) => numerals.decimal(point)
    :choice(closer) => closer.label
    :infinity => "∞"
  }
}

// Returns none for a choice of order.
pub fn Answer.to_number(self) -> Number? {
  match self {
    :number(point) => Number.from_eighths(point)
    :choice(_) => none
    :infinity => Number.infinity
  }
}

// Whether the page lets someone give this answer. Only values and ∞ can be clicked.
pub fn Answer.can_be_given(self) -> Bool {
  match self {
    :number(point) => format.is_value(point)
    :choice(_) | :infinity => true
  }
}

// The sums that it puts on the screen.
pub fn Question.shown(self) -> List<Sum> {
  claim result == paper.shown(self)

  if @kind == :order { [@sum, @sum.reordered()] } else { [@sum] }
}

// Those sums, with their first two numbers exchanged where they can be.
pub fn Question.exchanged(self) -> List<Sum> {
  claim every sum: Sum {
    result.has(sum) == paper.shown(self).any(it => paper.are_exchanged(it, sum))
  }

  @shown().filter_map(sum => sum.exchanged())
}

// What someone who follows this method would answer, or none if their working is refused. An order
// that mixes × with + or − has no answer either.
pub fn Question.answer_by(self, method: Method) -> Answer? {
  claim result == paper.answer(self, method)
  claim never panics
  claim if result is not none { @sum.work(method) is not none }
  claim if result is not none and @kind == :order { @sum.reordered().work(method) is not none }
  claim if method == :right and result is some(answer) { answer.can_be_given() }

  written = (try @sum.work(method)).result()
  if @kind == :result { return answer_for(written) }
  if @sum.is_mixed() { return none }
  reordered = (try @sum.reordered().work(method)).result()
  :choice(closer(written, reordered, @sum.true_total()))
}

// No method ends on anything finer than an eighth, since no gap is.
fn answer_for(ending: Number) -> Answer {
  proved require if ending is :finite(parts) {
    0 <= parts <= numbers.largest_in_parts and parts % numbers.parts_per_eighth == 0
  }

  claim result.to_number() == some(ending)

  if ending is :finite(parts) { :number(parts / numbers.parts_per_eighth) } else { :infinity }
}

fn closer(written: Number, reordered: Number, total: Int) -> Closer {
  claim (result == :as_written) == is_closer(written, reordered, total)
  claim (result == :reordered) == is_closer(reordered, written, total)

  (written_error, reordered_error) = (written.distance_to(total), reordered.distance_to(total))
  if written_error == reordered_error { return :neither }
  if reordered_error.is_above(written_error) { :as_written } else { :reordered }
}

// Any value is closer than ∞, which is never closer than anything.
spec fn is_closer(one: Number, other: Number, total: Int) -> Bool {
  one is :finite(a) and if other is :finite(b) { (a - total).abs() < (b - total).abs() }
}

// Whether the question tells this belief from the right method and from every other belief, by an
// answer that can be given.
pub fn Question.exposes(self, belief: Belief) -> Bool {
  right = @answer_by(:right) else return false
  wrong = @answer_by(:mistaken(belief)) else return false
  wrong != right and wrong.can_be_given() and Belief.all.all(other => @singles_out(other))
}

// Whether the belief has an answer, which is either right or a mistake that no other belief makes.
fn Question.singles_out(self, belief: Belief) -> Bool {
  answer = @answer_by(:mistaken(belief))
  if answer is none { return false }
  answer == @answer_by(:right)
    or Belief.all.all(other => other == belief or @answer_by(:mistaken(other)) != answer)
}

pub fn Question.is_plain(self) -> Bool {
  claim result == paper.is_plain(self)

  @sum.is_plain() and (@kind == :result or @sum.reordered().is_plain())
}

fn Question.suits(self, about: Edge?) -> Bool {
  claim result == paper.suits(self, about)

  if about is some(edge) { edge.stage_of(self) is not none } else { @is_plain() }
}

// A question that's aimed at one belief, and is either plain or about an edge. The drill asks
// nothing else, and one that doesn't expose its target or suit its edge can't be made, or loaded
// from storage.
pub type Example {
  pub readonly question: Question,
  pub readonly target: Belief,
  pub readonly edge: Edge? = none,
}
  claim @question.exposes(@target)
  claim @question.suits(@edge)

pub Example is Json

pub fn Example.of(question: Question, target: Belief, edge: Edge? = none) -> Example? {
  claim (result is not none)
    == (paper.is_diagnostic(question, target) and paper.suits(question, edge))
  claim if result is some(example) {
    example.question == question and example.target == target and example.edge == edge
  }

  if question.exposes(target) and question.suits(edge) {
    Example { question, target, edge }
  } else {
    none
  }
}

pub fn Example.answer_by(self, method: Method) -> Answer {
  claim @question.answer_by(method) == some(result)
  claim paper.answer(@question, method) == some(result)
  claim never panics

  @question.answer_by(method) else panic("every method can answer an example")
}

pub fn Example.working(self, method: Method) -> Working {
  claim paper.is_working(result, @question.sum, method)
  claim never panics

  @question.sum.work(method) else panic("every method can work an example")
}

pub fn Example.reordered_working(self, method: Method) -> Working {
  require @question.kind == :order
  claim paper.is_working(result, paper.swapped(@question.sum), method)
  claim never panics

  @question.sum.reordered().work(method) else panic("every method can work both orders")
}

// Whether this is a one-step sum that's a tie, and goes up to the even neighbor.
pub fn Example.is_tie_going_up(self) -> Bool {
  claim result == paper.is_tie_going_up(@question)

  hop = @working(:right).first
  is_one_step = @question.kind == :result and @question.sum.second is none
  prove hop.exact is :finite(exact)
    and exact == paper.opening(@question.sum)
    and exact >= 0
    and if is_one_step { hop.kept == rounding.stored(exact) }

  proof rounding.ties_go_up_to_even(hop.exact.nearest_point())
  is_one_step
    and rounding.position(hop.exact.nearest_point()) == :halfway
    and hop.kept.is_above(hop.exact)
}

// The points that the line has to show: all that any method touches, in each order that's asked
// about.
pub fn Example.landmarks(self) -> List<Number> {
  var points = @question.sum.landmarks()
  if @question.kind == :order { points.append(@question.sum.reordered().landmarks()) }
  points
}

pub type Diagnosis = right | follows(Belief) | unexplained

pub fn Example.diagnose(self, answer: Answer) -> Diagnosis {
  claim (result == :right) == (answer == @answer_by(:right))

  // Nobody is said to hold a belief that wouldn't have given their answer.
  claim if result is :follows(belief) { answer == @answer_by(:mistaken(belief)) }

  // Whoever goes wrong by following a belief is told of that one, and never of another.
  claim every belief: Belief {
    if answer == @answer_by(:mistaken(belief)) { result == :right or result == :follows(belief) }
  }

  if answer == @answer_by(:right) { return :right }
  for belief in Belief.all {
    if answer == @answer_by(:mistaken(belief)) { return :follows(belief) }
  }

  :unexplained
}

// The brief's rule: an example always gives different results under the right and mistaken methods.
pub proof fn examples_are_diagnostic(example: Example) {
  spec right = example.answer_by(:right)
  spec wrong = example.answer_by(:mistaken(example.target))
  claim right != wrong
  claim right.can_be_given() and wrong.can_be_given()
  claim example.diagnose(wrong) == :follows(example.target)
}

// Both orders of an order question have the true total that it names.
pub proof fn orders_share_a_total(example: Example) {
  spec sum = example.question.sum
  claim if example.question.kind == :order {
    not sum.is_mixed() and sum.reordered().true_total() == sum.true_total()
  }
}

// The answer that's marked is where the working that's explained ends up. So nobody is marked wrong
// for choosing an order that they're then shown to be closer, or right for choosing the worse.
pub proof fn marks_agree_with_workings(example: Example, method: Method) {
  spec marked = example.answer_by(method)
  spec total = example.question.sum.true_total()
  spec a = example.working(method).result()
  claim if example.question.kind == :result {
    marked.to_number() == some(a)
  } else {
    spec b = example.reordered_working(method).result()
    match marked {
      :choice(:as_written) => is_closer(a, b, total)
      :choice(:reordered) => is_closer(b, a, total)
      :choice(:neither) => a == b or (a is :finite(x) and b is :finite(y) and x + y == 2 * total)
      :number(_) | :infinity => false
    }
  }
}
