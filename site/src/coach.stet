// Weighs the answers so far, and decides which belief to ask about next, and in what form.
import json { Json }
import ./beliefs { Belief }
import ./questions { Answer, Diagnosis, Example }
import ./requests { Form, Request }

// A belief is ruled out by this many right answers in a row, to examples that were aimed at it.
pub const streak_to_clear = 3

pub data Attempt { example: Example, answer: Answer }
pub Attempt is Json

pub fn Attempt.diagnosis(self) -> Diagnosis {
  claim (result == :right) == (@answer == @example.answer_by(:right))
  claim every belief: Belief {
    (result == :follows(belief))
      == (result != :right and @answer == @example.answer_by(:mistaken(belief)))
  }

  @example.diagnose(@answer)
}

// Whether it followed the belief on a plain question.
pub spec fn Attempt.counts_against(self, belief: Belief) -> Bool {
  @example.edge is none and @diagnosis() == :follows(belief)
}

// What one answer says about one belief. `missed` is a wrong answer that has some other cause.
pub type Mark = passed | matched | missed

// Returns none if the attempt has no bearing on the belief, as one about an edge never has.
pub fn Attempt.mark_for(self, belief: Belief) -> Mark? {
  spec is_plain = @example.edge is none
  claim (result == some(:matched)) == (is_plain and @diagnosis() == :follows(belief))
  claim (result == some(:passed))
    == (is_plain and @diagnosis() == :right and @example.target == belief)
  claim (result is none)
    == (not is_plain or (@example.target != belief and @diagnosis() != :follows(belief)))

  if @example.edge is not none { return none }
  diagnosis = @diagnosis()
  if diagnosis == :follows(belief) { return :matched }
  if @example.target != belief { return none }
  if diagnosis == :right { :passed } else { :missed }
}

pub table Status | label: Str {
  untested       | "Not tried yet"
  testing        | "Checking"
  suspected      | "Suspected"
  confirmed      | "Looks like a habit"
  cleared        | "Ruled out"
}

// Whether the marks end with three right answers in a row.
pub spec fn rule_out(marks: [Mark]) -> Bool {
  marks.size >= 3 and every back in 1..=3 { marks[marks.size - back] == :passed }
}

// How many answers have followed the belief since it was last ruled out.
pub spec fn open_matches(marks: [Mark]) -> Int {
  if marks.is_empty() or rule_out(marks) { return 0 }
  open_matches(marks[..marks.size - 1]) + Int(marks[marks.size - 1] == :matched)
}

// The evidence about one belief. `matches` counts those since it was last ruled out, and the last
// two fields are question numbers.
pub type Standing {
  pub readonly belief: Belief,
  pub readonly marks: List<Mark> = [],
  pub readonly streak: Int = 0,
  pub readonly matches: Int = 0,
  latest_mark: Int = 0,
  latest_match: Int = 0,
}
  claim 0 <= @streak <= @marks.size and @matches >= 0
  claim every back in 1..=@streak { @marks[@marks.size - back] == :passed }
  claim @matches == 0 or @streak < streak_to_clear
  claim @streak == @marks.size or @marks[@marks.size - @streak - 1] != :passed
  claim @matches == open_matches(@marks)

fn Standing.record(edit self, mark: Mark, question_number: Int) {
  claim @belief == old @belief
  claim @marks == old @marks + [mark]
  claim @latest_match == if mark == :matched { question_number } else { old @latest_match }
  claim if mark == :matched { @is_suspect() } else { old @is_suspect() or not @is_suspect() }
  claim if old @is_suspect() { @is_suspect() or @is_cleared() }

  @marks.push(mark)
  @latest_mark = question_number
  @streak = if mark == :passed { @streak + 1 } else { 0 }
  if mark == :matched { (@matches, @latest_match) = (@matches + 1, question_number) }
  if @streak >= streak_to_clear { @matches = 0 }
}

pub fn Standing.is_suspect(self) -> Bool {
  claim result == (open_matches(@marks) > 0)

  @matches > 0
}

pub fn Standing.is_cleared(self) -> Bool {
  claim result == rule_out(@marks)

  @streak >= streak_to_clear
}

pub fn Standing.status(self) -> Status {
  claim (result == :cleared) == rule_out(@marks)
  claim (result == :suspected) == (open_matches(@marks) == 1)
  claim (result == :confirmed) == (open_matches(@marks) >= 2)
  claim (result == :untested) == @marks.is_empty()

  if @is_cleared() { return :cleared }
  if @matches >= 2 { return :confirmed }
  if @matches == 1 { return :suspected }
  if @marks.is_empty() { :untested } else { :testing }
}

// The number of the last plain question whose answer followed the belief, or 0 if none did.
pub spec fn last_followed(belief: Belief, attempts: [Attempt]) -> Int {
  claim 0 <= result <= attempts.size
  claim (result > 0 and result == attempts.size)
    == (attempts.last() is some(latest) and latest.counts_against(belief))

  last = attempts.last() else return 0
  if last.counts_against(belief) { return attempts.size }
  last_followed(belief, attempts[..attempts.size - 1])
}

// The right answers in a row that the belief's marks end with, oldest first.
pub spec fn streak_of(belief: Belief, attempts: [Attempt]) -> [Attempt] {
  claim every attempt in result {
    attempts.has(attempt) and attempt.mark_for(belief) == some(:passed)
  }

  last = attempts.last() else return []
  earlier = streak_of(belief, attempts[..attempts.size - 1])
  mark = last.mark_for(belief) else return earlier
  if mark == :passed { earlier + [last] } else { [] }
}

pub fn standing(belief: Belief, attempts: [Attempt]) -> Standing {
  // Every answer that bears on the belief is counted, once and in order.
  claim result.marks == attempts.filter_map(it => it.mark_for(belief))

  // Nobody is suspected of a belief unless one of their answers followed it.
  claim result.belief == belief
  claim if result.is_suspect() { attempts.any(it => it.counts_against(belief)) }

  // An answer to a plain question that follows it is never overlooked.
  claim if attempts.last() is some(last) and last.counts_against(belief) { result.is_suspect() }

  claim result.latest_match == last_followed(belief, attempts)
  claim result.streak == streak_of(belief, attempts).size

  var evidence = Standing { belief }
  for index, attempt in attempts {
    if attempt.mark_for(belief) is some(mark) { evidence.record(mark, index + 1) }
  }

  evidence
}

pub fn standings(attempts: [Attempt]) -> List<Standing> {
  claim result.size == Belief.all.size
  claim every index, belief in Belief.all { result[index] == standing(belief, attempts) }

  Belief.all.map(belief => standing(belief, attempts))
}

// Each belief that an answer has followed, in either round.
pub fn ever_followed(attempts: [Attempt]) -> List<Belief> {
  claim every belief: Belief {
    result.has(belief) == attempts.any(it => it.diagnosis() == :follows(belief))
  }

  // They come once each, in the scoreboard's order.
  claim every index in 1..result.size { Int(result[index - 1]) < Int(result[index]) }

  Belief.all.filter(belief => attempts.any(it => it.diagnosis() == :follows(belief)))
}

// The drill stays with the freshest suspect. With no suspect, it takes the open beliefs in turn,
// and once they're all ruled out it goes round all four for practice.
pub fn focus(all: [Standing]) -> Standing {
  require not all.is_empty()
  claim all.has(result)
  claim if all.any(it => it.is_suspect()) { result.is_suspect() }
  claim every other in all {
    if other.is_suspect() { other.latest_match <= result.latest_match }
  }

  claim if all.any(it => not it.is_cleared()) { not result.is_cleared() }

  if all.filter(it => it.is_suspect()).max_by(it => it.latest_match) is some(suspect) {
    return suspect
  }

  open = all.filter(it => not it.is_cleared())
  open.min_by(it => it.latest_mark)
    else all.min_by(it => it.latest_mark)
    else panic("there are no beliefs")
}

// After a mistake comes the simplest example there is. Each right answer then earns a longer one.
pub fn Standing.request(self) -> Request {
  claim result is :plain(belief, _, _) and belief == @belief

  least_digits = if @streak == 0 { 2 } else { min(3 + @streak, 5) }
  :plain(@belief, form_for(@belief, @streak % streak_to_clear), least_digits)
}

// Not every form can expose every belief. One step can't be rounded late, and whoever breaks ties
// upward or chops will seldom prefer the worse of two orders. Chopping ends with a tie that goes
// up, which catches whoever breaks ties downward.
pub table form_for(belief: Belief, stage: Int) -> Form {
  :round_at_end | 0 => :two_steps
  :round_at_end | _ => :better_order
  _             | 0 => :one_step
  _             | 1 => :two_steps
  :ties_up      | _ => :equal_orders
  :chopping     | _ => :tie_going_up
  :even_spacing | _ => :better_order
}
