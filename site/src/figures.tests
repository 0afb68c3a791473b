// No claim says what a view draws. So these read the page's numbers back, on sums with long
// decimals, and compare them with the proved workings.
import test_tabs { BrowserTab, css }
import ./beliefs { Method }
import ./browsing { enter_sum, open_page, set_drill }
import ./format
import ./helpers { edge_examples, examples, falling_for, numbers_in, sum }
import ./numbers { Number }
import ./questions { Answer, Example }
import ./sums { Sum, Working }
import ./wording

with test_tabs

fn numbers_at(tab: BrowserTab, selector: Str) -> List<Number> {
  tab.texts(css(selector)).flat_map(text => numbers_in(text))
}

// The test browser reads a no-break space as a plain one.
fn expect_words(tab: BrowserTab, selector: Str, words: Str) {
  expect tab.texts(css(selector)) == [words.replace("\u{a0}", " ")]
}

fn terms(of: Sum) -> List<Number> {
  var all: List<Number> = [of.start.number(), of.first.operand.number()]
  if of.second is some(second) { all.push(second.operand.number()) }
  all
}

fn expect_close_ups(tab: BrowserTab, workings: [Working]) {
  hops = workings.flat_map(working => working.hops())
  expect numbers_at(tab, ".close-up h3")
    == hops.flat_map(hop => [hop.from, hop.step.operand.number(), hop.exact])

  expect numbers_at(tab, ".neighbor.kept .value") == hops.map(hop => hop.kept)
  rounded = hops.filter(hop => hop.exact != hop.kept)
  expect numbers_at(tab, ".close-up svg > text") == rounded.map(hop => hop.exact)
}

// Answers from the keyboard, and checks each place where the pick is shown on the way.
fn give(tab: BrowserTab, answer: Answer) {
  match answer {
    :choice(closer) => tab.click(closer.label)
    :infinity => {
      while tab.texts(css(".blank")) != ["∞"] { tab.press_in(css("#line"), "right") }
      expect tab.texts(css(".blank, .pin.picked text, .reading b")) == ["∞", "∞", "∞"]
    }
    :number(point) => {
      tab.press_in(css("#line"), "right")
      for _ in helpers.tiny(tab.texts(css(".blank"))[0]).code..format.below(point).code {
        tab.click("Next value")
      }

      expect numbers_at(tab, ".blank, .pin.picked text, .reading b")
        == [Number.from_eighths(point); 3]
    }
  }

  tab.click("Check")
}

fn expect_result_explained(tab: BrowserTab, example: Example) {
  (right, wrong) = (example.working(:right), example.working(:mistaken(example.target)))
  expect numbers_at(tab, ".equation") == terms(example.question.sum) + [right.result()]
  expect numbers_at(tab, ".instruction") == [wrong.result()]
  expect numbers_at(tab, "#verdict p:not(.how-far)") == [right.result()]
  expect numbers_at(tab, ".lane .flag") == [right.result(), wrong.result()]
  expect_close_ups(tab, [right])
}

fn expect_order_explained(tab: BrowserTab, example: Example) {
  written = example.question.sum
  (a, b) = (example.working(:right), example.reordered_working(:right))
  expect numbers_at(tab, "#subject") == [:finite(written.true_total())]
  expect numbers_at(tab, ".orders .mono") == terms(written) + terms(written.reordered())
  expect tab.texts(css(".orders .right span")) == [example.answer_by(:right).text()]
  expect numbers_at(tab, ".lane .flag") == [a.result(), b.result()]
  expect_close_ups(tab, [a, b])
}

test "each form of question shows the numbers that it was marked by, in full" {
  set_time_limit(240s)
  tab = open_page()

  // In the search's examples, even spacing happens to work order B rightly. In this one it doesn't.
  uneven = helpers.example(:order, "(18 − 5.5) − 3", :even_spacing)
  for example in examples(4, 1) + examples(6, 1) + [uneven] + edge_examples(1) {
    set_drill(tab, [], example)
    give(tab, example.answer_by(:mistaken(example.target)))
    expect tab.count(css(".verdict")) == 1 and tab.count(css(".verdict.right")) == 0
    expect_words(tab, ".how-far", wording.how_far_off(example))
    expect tab.texts(css(".lesson h3")) == [example.target.title]
    match example.question.kind {
      :result => expect_result_explained(tab, example)
      :order => expect_order_explained(tab, example)
    }

    set_drill(tab, [], example)
    give(tab, example.answer_by(:right))
    expect tab.count(css(".verdict.right")) == 1
    expect_words(tab, ".how-far", wording.how_far_off(example))
  }
}

test "the history has each answer as it was marked, and opens the one that's clicked" {
  set_time_limit(120s)
  attempts = (examples(6, 1) + edge_examples(1)).map(falling_for)
  tab = open_page()
  set_drill(tab, attempts, attempts[0].example)
  for index, attempt in attempts.reversed() {
    tab.click("History")
    (example, row) = (attempt.example, "tbody tr:nth-child({index + 1})")
    expect tab.texts(css("{row} td"))[2..] == [
      example.edge?.title else "",
      attempt.answer.text(),
      example.answer_by(:right).text(),
      example.target.title,
    ]

    expect tab.count(css("{row} .danger")) == 1
    tab.click(css("{row} button"))
    expect_close_ups(tab, [example.working(:right)])
    expect tab.texts(css(".result[aria-pressed=true] span")) == [example.target.title]
  }
}

test "the workbench shows the longest numbers in full" {
  set_time_limit(120s)
  tab = open_page()
  tab.click("Workbench")
  for text in [
    "(0.125 + 1.375) + 0.375",
    "(112 + 1.875) − 0.625",
    "(0.375 + 104) − 104",
    "(1.875 × 1.875) × 1.875",
    "(0.125 × 0.125) + 104",
  ] {
    enter_sum(tab, text)
    workings = Method.all().filter_map(method => sum(text).work(method))
    expect numbers_at(tab, ".result b") == workings.map(working => working.result())
    expect numbers_at(tab, ".result.right small") == [:finite(sum(text).true_total())]
    expect_words(tab, ".how-far", wording.error(sum(text)) else panic("it isn't refused"))
    expect numbers_at(tab, ".lane .flag") == [workings[0].result(), workings[3].result()]
    expect_close_ups(tab, workings[..1])
  }
}
