// Weighs the answers so far, and decides what to ask next.
import json { Json }
import ./beliefs { Belief }
import ./questions { Answer, Diagnosis, Example }
import ./search { Form, Request }

// A belief is ruled out by this many right answers in a row, to examples that were aimed at it.
pub const streak_to_clear = 3

pub data Attempt { example: Example, answer: Answer }
pub Attempt is Json

pub fn Attempt.diagnosis(self) -> Diagnosis { @example.diagnose(@answer) }

// What one answer says about one belief. `missed` is a wrong answer that has some other cause.
pub type Mark = passed | matched | missed

// Returns none if the attempt has no bearing on the belief.
pub fn Attempt.mark_for(self, belief: Belief) -> Mark? {
  claim (result == some(:matched)) == (@diagnosis() == :follows(belief))
  claim (result == some(:passed)) == (@diagnosis() == :right and @example.target == belief)

  diagnosis = @diagnosis()
  if diagnosis == :follows(belief) { return :matched }
  if @example.target != belief { return none }
  if diagnosis == :right { :passed } else { :missed }
}

pub table Status | label: Str {
  untested       | "Not tried yet"
  testing        | "Checking"
  suspected      | "Suspected"
  confirmed      | "Looks like a habit"
  cleared        | "Ruled out"
}

// The evidence about one belief. `matches` counts those since it was last ruled out, and the last
// two fields are question numbers.
pub type Standing {
  pub readonly belief: Belief,
  pub readonly marks: List<Mark> = [],
  pub readonly streak: Int = 0,
  pub readonly matches: Int = 0,
  latest_mark: Int = 0,
  latest_match: Int = 0,
}
  claim 0 <= @streak <= @marks.size and @matches >= 0
  claim every back in 1..=@streak { @marks[@marks.size - back] == :passed }
  claim @matches == 0 or @streak < streak_to_clear

fn Standing.record(edit self, mark: Mark, question_number: Int) {
  claim @belief == old @belief
  claim if mark == :matched { @is_suspect() } else { old @is_suspect() or not @is_suspect() }
  claim if old @is_suspect() { @is_suspect() or @is_cleared() }

  @marks.push(mark)
  @latest_mark = question_number
  @streak = if mark == :passed { @streak + 1 } else { 0 }
  if mark == :matched { (@matches, @latest_match) = (@matches + 1, question_number) }
  if @streak >= streak_to_clear { @matches = 0 }
}

pub fn Standing.is_suspect(self) -> Bool { @matches > 0 }
pub fn Standing.is_cleared(self) -> Bool { @streak >= streak_to_clear }

pub fn Standing.status(self) -> Status {
  if @is_cleared() { return :cleared }
  if @matches >= 2 { return :confirmed }
  if @matches == 1 { return :suspected }
  if @marks.is_empty() { :untested } else { :testing }
}

pub fn standing(belief: Belief, attempts: [Attempt]) -> Standing {
  // Nobody is suspected of a belief unless one of their answers followed it.
  claim result.belief == belief
  claim if result.is_suspect() { attempts.any(it => it.diagnosis() == :follows(belief)) }

  // An answer that follows it is never overlooked.
  claim if attempts.last() is some(last) and last.diagnosis() == :follows(belief) {
    result.is_suspect()
  }

  var evidence = Standing { belief }
  for index, attempt in attempts {
    if attempt.mark_for(belief) is some(mark) { evidence.record(mark, index + 1) }
  }

  evidence
}

pub fn standings(attempts: [Attempt]) -> List<Standing> {
  claim result.size == Belief.all.size

  Belief.all.map(belief => standing(belief, attempts))
}

// The drill stays with the freshest suspect. With no suspect, it takes the open beliefs in turn,
// and once they're all ruled out it goes round all four for practice.
pub fn focus(all: [Standing]) -> Standing {
  require not all.is_empty()
  claim if all.any(it => it.is_suspect()) { result.is_suspect() }
  claim if all.any(it => not it.is_cleared()) { not result.is_cleared() }

  if all.filter(it => it.is_suspect()).max_by(it => it.latest_match) is some(suspect) {
    return suspect
  }

  open = all.filter(it => not it.is_cleared())
  open.min_by(it => it.latest_mark)
    else all.min_by(it => it.latest_mark)
    else panic("there are no beliefs")
}

// After a mistake comes the simplest example there is. Each right answer then earns a longer one.
pub fn Standing.request(self) -> Request {
  Request {
    belief: @belief,
    form: form_for(@belief, @streak % streak_to_clear),
    least_digits: if @streak == 0 { 2 } else { min(3 + @streak, 5) },
  }
}

// Not every form can expose every belief. One step can't be rounded late, and whoever breaks ties
// upward or chops will seldom prefer the worse of two orders.
pub table form_for(belief: Belief, stage: Int) -> Form {
  :round_at_end | 0 => :two_steps
  :round_at_end | _ => :better_order
  _             | 0 => :one_step
  _             | 1 => :two_steps
  :ties_up      | _ => :equal_orders
  :chopping     | _ => :one_step
  :even_spacing | _ => :better_order
}
