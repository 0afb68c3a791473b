// Lets tests write numbers, sums and attempts as the page shows them, and read its numbers back.
import ./beliefs { Belief }
import ./coach { Attempt }
import ./edges { Edge }
import ./format { Eighths, Tiny }
import ./numbers { Number }
import ./questions { Answer, Example, Kind, Question }
import ./repeats { Recent }
import ./requests { Request }
import ./search
import ./sums { Operator, Step, Sum }

pub fn point(text: Str) -> Eighths {
  number = text.to_float() else panic("{text} isn't a number")
  (number * 8.0).to_int() else panic("{text} is too large")
}

pub fn tiny(text: Str) -> Tiny {
  Tiny.all().first_where(tiny => tiny.eighths() == point(text)) else panic("{text} isn't a value")
}

// Reads a sum such as "9 + 8" or "(16 + 1) − 3".
pub fn sum(text: Str) -> Sum {
  bare = text.replace("(", "").replace(")", "")
  words = bare.words().list()
  second = if words.size > 3 { some(step(words[3], words[4])) } else { none }
  Sum { start: tiny(words[0]), first: step(words[1], words[2]), second }
}

fn step(symbol: Str, operand: Str) -> Step {
  operator = Operator.all.first_where(it => it.symbol == symbol) else panic("{symbol} is unknown")
  Step { operator, operand: tiny(operand) }
}

// It panics at a number that has been shortened to something else.
pub fn number(text: Str) -> Number {
  if text == "∞" { return :infinity }
  parts = 512.0 * (text.to_float() else panic("{text} isn't a number"))
  if parts.floor() != parts { panic("{text} isn't exact") }
  :finite(parts.to_int() else panic("{text} is too large"))
}

pub fn numbers_in(text: Str) -> List<Number> {
  spaced = text.replace("(", " ").replace(")", " ").replace("−", "-")
  words = spaced.words().list().map(word => word.trim_chars(ascii_set(".,:?")))
  words.filter(word => word == "∞" or word.to_float() is not none).map(word => number(word))
}

pub fn example(kind: Kind, text: Str, target: Belief, edge: Edge? = none) -> Example {
  Example.of(Question { kind, sum: sum(text) }, target, edge: edge)
    else panic("{text} isn't an example")
}

// An example of each form that the coach asks for, with at least this many digits.
pub fn examples(least_digits: Int, seed: Int) -> List<Example> {
  Belief.all.flat_map(belief => List.filled_by(coach.streak_to_clear, stage => {
    request = Request.plain(belief, coach.form_for(belief, stage), least_digits)
    search.find(request, Recent {}, seed + stage) else panic("there's no such example")
  }))
}

// The second round's nine questions, in order.
pub fn edge_examples(seed: Int) -> List<Example> {
  Edge.all.flat_map(edge => List.filled_by(edges.stage_count, stage => {
    search.find(:at_edge(edge, stage), Recent {}, seed) else panic("there's no such example")
  }))
}

// The sums that a question puts on the screen.
pub fn written_sums(example: Example) -> List<Text> {
  sum = example.question.sum
  if example.question.kind == :order { [sum.text(), sum.reordered().text()] } else { [sum.text()] }
}

pub fn getting_right(asked: Example) -> Attempt {
  Attempt { example: asked, answer: asked.answer_by(:right) }
}

// Gives the answer of the belief that the example is aimed at.
pub fn falling_for(asked: Example) -> Attempt {
  Attempt { example: asked, answer: asked.answer_by(:mistaken(asked.target)) }
}

// `given` is a value such as "18", or "∞".
pub fn giving(given: Str, asked: Example) -> Attempt {
  answer: Answer = if given == "∞" { :infinity } else { :number(point(given)) }
  Attempt { example: asked, answer }
}
