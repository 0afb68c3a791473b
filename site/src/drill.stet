// A whole drill: the answers so far, and the question that's waiting for one.
import json { Json }
import ./coach { Attempt, Standing }
import ./questions { Answer, Example }
import ./search

// A question isn't asked again until this many others have been.
const memory = 20

// While `open` is none, the latest attempt is being explained.
pub type Drill { pub readonly attempts: List<Attempt>, open: Example? }
  claim @open is not none or not @attempts.is_empty()

pub Drill is Json

pub fn Drill.new() -> Drill { Drill { attempts: [], open: next_example([], 0) } }

// The example that's being asked or explained.
pub fn Drill.example(self) -> Example { @open else @attempts[@attempts.size - 1].example }

// The answer that was given to that example, if it has had one.
pub fn Drill.given(self) -> Answer? {
  if @open is none { @attempts.last()?.answer } else { none }
}

pub fn Drill.question_number(self) -> Int {
  if @open is none { @attempts.size } else { @attempts.size + 1 }
}

pub fn Drill.right_count(self) -> Int { @attempts.count(attempt => attempt.diagnosis() == :right) }

pub fn Drill.standings(self) -> List<Standing> { coach.standings(@attempts) }

// Whether this question was chosen because its target was under suspicion.
pub fn Drill.is_follow_up(self) -> Bool {
  coach.standing(@example().target, @attempts[..@question_number() - 1]).is_suspect()
}

// `asked` is the example that the person saw, since another tab may have moved the drill on.
pub fn Drill.answer(edit self, asked: Example, answer: Answer) {
  claim if old @open == some(asked) {
    @attempts == old @attempts + [Attempt { example: asked, answer }] and @open is none
  } else {
    identical(self, old self)
  }

  if @open != some(asked) { return }
  @attempts.push(Attempt { example: asked, answer })
  @open = none
}

// Moves on to a new question. One that hasn't been answered can't be skipped.
pub fn Drill.advance(edit self, seed: Int) {
  claim @attempts == old @attempts
  claim if old @open is none { @open is not none } else { @open == old @open }

  if @open is none { @open = next_example(@attempts, seed) }
}

fn next_example(attempts: [Attempt], seed: Int) -> Example {
  request = coach.focus(coach.standings(attempts)).request()
  recent = attempts[max(attempts.size - memory, 0)..].map(attempt => attempt.example.question)
  search.find(request, recent, seed) else panic("every request has more examples than the memory")
}
