import test_tabs { BrowserTab, css, wait }
import ./beliefs { Belief }
import ./browsing { answer, next, open_page, set_drill, verdict }
import ./coach { Attempt }
import ./drill { after_right_answers }
import ./edges { Edge }
import ./helpers { edge_examples, example, falling_for, getting_right, giving }

with test_tabs

// The values, built up from the gaps alone. None of this model comes from the page's own rules.
fn model_values() -> List<F64> {
  var values: List<F64> = [0.0]
  for gap in [0.125, 0.125, 0.25, 0.5, 1.0, 2.0, 4.0, 8.0] {
    for _ in 0..8 { values.push(values[values.size - 1] + gap) }
  }

  values[..64]
}

// Works out a sum as the page wrote it, and returns the stored result and the true total.
fn work_out(written: Str, chops: Bool) -> (F64, F64) {
  bare = written.replace("(", "").replace(")", "").replace(" → ?", "")
  words = bare.words().list()
  values = model_values()
  start = words[0].to_float() else panic("that isn't a number")
  var stored = start, total = start
  for step in words[1..].chunks(2) {
    exact = apply(stored, step[0], step[1])
    total = apply(total, step[0], step[1])
    allowed = List.filled_by(64, code => code).filter(code => not chops or values[code] <= exact)
    best = allowed.min_by(code => ((values[code] - exact).abs().ordered_bits(), code % 2))
    stored = if exact >= 124.0 and not chops {
      F64.infinity()
    } else {
      values[best else panic("no value fits")]
    }
  }

  (stored, total)
}

fn apply(from: F64, symbol: Str, operand: Str) -> F64 {
  number = operand.to_float() else panic("that isn't a number")
  if symbol == "×" { from * number } else if symbol == "+" { from + number } else { from - number }
}

fn pick(tab: BrowserTab) -> F64? {
  blank = tab.texts(css(".blank"))[0]
  if blank == "∞" { F64.infinity() } else { blank.to_float() }
}

// Reads the question off the page, and answers it from the keyboard alone.
fn play(tab: BrowserTab, chops: Bool = false) {
  if tab.count(css(".orders")) > 0 {
    errors = tab.texts(css(".orders .mono")).map(written => {
      (stored, total) = work_out(written, chops)
      (stored - total).abs()
    })

    expect tab.is_focused("Order A")
    tab.press("space")
    if errors[1] <= errors[0] { tab.press("down") }
    if errors[1] == errors[0] { tab.press("down") }
  } else {
    (stored, _) = work_out(tab.texts(css(".equation"))[0], chops)
    expect tab.is_focused("Number line")
    while pick(tab) != some(stored) { tab.press("right") }
  }

  tab.press("enter")
}

fn go_on(tab: BrowserTab) {
  tab.press("enter")
  wait(1s)
}

fn findings(tab: BrowserTab) -> List<Text> { tab.texts(css(".finding")) }

test "someone who chops is found out and followed up, learns better, and finishes the round" {
  set_time_limit(240s)
  tab = open_page()
  tab.focus("Number line")
  expect findings(tab).all(it => it == "Not tried yet")
  play(tab, chops: true)
  go_on(tab)
  play(tab, chops: true)
  expect tab.count(css(".follow-up")) == 0
  expect findings(tab) == ["Checking", "Suspected", "Not tried yet", "Not tried yet"]
  go_on(tab)
  expect tab.has_text(css(".follow-up"), "One of your answers looked like chopping.")
  play(tab, chops: true)
  expect findings(tab)[1] == "Looks like a habit"
  expect tab.attribute(css(".confirmed .marks"), "aria-label")
    == "fell for it, fell for it, 3 to go"

  // That leaves two right answers to give for ties, and three for each of the others.
  for _ in 0..11 {
    expect tab.count(css(".finished")) == 0
    go_on(tab)
    play(tab)
    expect verdict(tab)[0] == "Right."
  }

  expect findings(tab).all(it => it == "Ruled out")
  expect tab.texts(css(".progress span")) == ["Question 14", "12 of 14 right"]
  expect tab.count(css(".mark.passed")) == 12 and tab.count(css(".mark.matched")) == 2
  expect tab.texts(css(".finished")) == [
    "All four are ruled out. Along the way, you stopped chopping. Next comes a second round, on overflow, underflow and cancellation.",
  ]
}

test "a slip is marked, but isn't held against the belief" {
  tab = open_page()
  answer(tab, "12")
  expect findings(tab)[0] == "Checking"
  expect tab.attribute(css(".testing .marks"), "aria-label") == "another mistake, 3 to go"
}

test "starting over asks first, and then erases the answers" {
  tab = open_page()
  answer(tab, "18")
  next(tab)
  tab.click("Start over")
  tab.press("escape")
  expect findings(tab)[0] == "Suspected"
  tab.click("Start over")
  tab.click("Erase them")
  tab.reload()
  expect tab.texts(css(".progress span")) == ["Question 1"] and findings(tab)[0] == "Not tried yet"
}

test "a long run of marks shows only the latest" {
  set_time_limit(120s)
  tab = open_page()
  tab.focus("Number line")
  for _ in 0..8 {
    play(tab, chops: true)
    go_on(tab)
  }

  play(tab)
  expect tab.count(css(".confirmed .mark.matched")) == 6 and tab.count(css(".confirmed .mark")) == 9
  expect tab.count(css(".confirmed .mark.passed")) == 1
}

fn edge_progress(tab: BrowserTab) -> List<Text> { tab.texts(css(".so-far")) }

test "someone who's never wrong passes every edge by question 21, and Start over clears them" {
  set_time_limit(240s)
  tab = open_page()
  tab.focus("Number line")
  expect tab.texts(css(".edge h3")) == ["Overflow", "Underflow", "Cancellation"]
  words: List<Text> = ["Not tried yet", "1 of 3", "2 of 3", "Passed"]
  for number in 1..=21 {
    if number > 1 { go_on(tab) }
    expect tab.count(css(".second-round")) == Int(number > 12)
    expect number <= 12 or tab.has_text(css(".second-round"), Edge.all[(number - 13) / 3].name)
    play(tab)
    expect verdict(tab)[0] == "Right."
    expect number != 12
      or tab.texts(css(".finished")) == [
        "All four are ruled out. You never fell for any of the four beliefs. Next comes a second round, on overflow, underflow and cancellation.",
      ]
    expect findings(tab).all(it => it == "Ruled out") == (number >= 12)
    expect edge_progress(tab) == [12, 15, 18].map(before => words[(number - before).clamp(0, 3)])
    expect tab.count(css(".edge .mark.passed")) == max(number - 12, 0)
  }

  expect tab.texts(css(".finished")) == [
    "All four are ruled out, and all three edges are passed. You never fell for any of the four beliefs. Keep going for practice, if you like.",
  ]
  go_on(tab)
  expect tab.count(css(".finished")) == 1 and not tab.has_text(css(".prompt"), "×")
  tab.click("Start over")
  tab.click("Erase them")
  expect edge_progress(tab) == ["Not tried yet", "Not tried yet", "Not tried yet"]
}

fn open_overflow() -> BrowserTab {
  tab = open_page()
  set_drill(
    tab,
    after_right_answers(12).attempts,
    example(:result, "(64 + 64) − 16", :chopping, edge: Edge.overflow),
  )
  tab
}

test "∞ is the right answer to an overflow, also after a reload" {
  tab = open_overflow()
  answer(tab, "∞")
  for _ in 0..2 {
    expect verdict(tab)
      == ["Right.", "The format stores ∞.", "The true total is 112, so ∞ is infinitely far off."]
    expect edge_progress(tab)[0] == "1 of 3"
    expect tab.texts(css(".progress span")) == ["Question 13", "13 of 13 right"]
    tab.reload()
  }
}

test "a mistake on an edge is named but raises no suspicion, and History has it under its edge" {
  tab = open_overflow()
  answer(tab, "112")
  expect verdict(tab)[0] == "That's what rounding only at the end would give."
  expect findings(tab).all(it => it == "Ruled out") and edge_progress(tab)[0] == "0 of 3"
  next(tab)
  expect work_out(tab.texts(css(".equation"))[0], false).0 == F64.infinity()
  tab.click("History")
  expect tab.texts(css("tbody tr:first-child td"))
    == ["13", "(64 + 64) − 16", "Overflow", "112", "∞", "Rounding only at the end"]
  expect not tab.has_text(css("tbody tr:nth-child(2)"), "Overflow")
  tab.click("(64 + 64) − 16")
  expect tab.texts(css(".result b")) == ["∞", "∞", "104", "112", "∞"]
}

fn expect_closing(tab: BrowserTab, middle: Str) {
  expect tab.texts(css(".finished")) == [
    "All four are ruled out, and all three edges are passed. {middle} Keep going for practice, if you like.",
  ]
}

// Gives this answer to question 19, and is right on the other 21.
fn finish_after(given: Str) -> BrowserTab {
  tab = open_page()
  asked = example(:result, "(2 + 0.125) − 2", :round_at_end, edge: Edge.cancellation)
  set_drill(tab, after_right_answers(18).attempts, asked)
  while pick(tab) != given.to_float() { tab.press_in("Number line", "right") }
  tab.click("Check")
  for _ in 20..=22 {
    next(tab)
    play(tab)
  }

  tab
}

test "the closing message names a belief that was only followed on an edge, also after a reload" {
  set_time_limit(120s)
  tab = finish_after("0.125")
  for _ in 0..2 {
    expect tab.texts(css(".progress span")) == ["Question 22", "21 of 22 right"]
    expect_closing(tab, "Along the way, you stopped rounding only at the end.")
    expect tab.attribute(css(".belief:nth-child(3) .marks"), "aria-label") == "right, right, right"
    tab.reload()
  }
}

test "the closing message names no belief for a slip that fits none" {
  set_time_limit(120s)
  expect_closing(finish_after("1"), "You never fell for any of the four beliefs.")
}

test "the closing message names all four beliefs for someone who fell for each" {
  mistakes = [
    giving("16", example(:result, "16 − 1", :even_spacing)),
    giving("18", example(:result, "(16 + 1) + 1", :round_at_end)),
    giving("16", example(:result, "16 + 1.5", :chopping)),
    giving("18", example(:result, "9 + 8", :ties_up)),
  ]

  tab = open_page()
  set_drill(tab, mistakes + after_right_answers(12).attempts, none)
  expect tab.texts(css(".progress span")) == ["Question 16", "12 of 16 right"]
  expect tab.texts(css(".finished")) == [
    "All four are ruled out. Along the way, you stopped breaking ties upward, chopping, rounding only at the end and assuming even spacing. Next comes a second round, on overflow, underflow and cancellation.",
  ]
}

test "the closing message names each belief once, and in the scoreboard's order" {
  set_time_limit(120s)
  on_a_sum = giving("16", example(:result, "16 + 1.5", :chopping))
  on_edges = [
    giving("120", example(:result, "44 × 5", :chopping, edge: Edge.overflow)),
    giving("0.625", example(:result, "0.75 × 0.75", :ties_up, edge: Edge.underflow)),
    giving("0.25", example(:result, "(1.125 + 1) − 2", :round_at_end, edge: Edge.cancellation)),
  ]

  passes = edge_examples(1).map(getting_right)
  var attempts = after_right_answers(12).attempts
  for index, mistake in on_edges { attempts += [mistake] + passes[3 * index..3 * index + 3] }
  tab = open_page()
  set_drill(tab, attempts, none)
  expect_closing(tab, "Along the way, you stopped breaking ties upward and chopping.")
  set_drill(tab, [on_a_sum] + after_right_answers(12).attempts + [on_edges[0]] + passes, none)
  expect_closing(tab, "Along the way, you stopped chopping.")
}

// Each belief is followed on a plain sum, on an edge or not at all, in all 81 ways.
test "the closing message names just the beliefs that History does, whichever round they were in" {
  set_time_limit(240s)
  mistakes = [
    ("9 + 8", "0.75 × 0.75", Edge.underflow, Belief.ties_up),
    ("16 + 1.5", "44 × 5", Edge.overflow, Belief.chopping),
    ("(16 + 1) + 1", "(2 + 0.125) − 2", Edge.cancellation, Belief.round_at_end),
    ("16 − 1", "11 × 11", Edge.overflow, Belief.even_spacing),
  ]

  finish = after_right_answers(21).attempts
  tab = open_page()
  for way in 0..81 {
    var attempts = List<Attempt>()
    for index, (plain, on_edge, edge, belief) in reverse mistakes {
      asked = match way / 3.pow(index) % 3 {
        0 => continue
        1 => example(:result, plain, belief)
        else => example(:result, on_edge, belief, edge: edge)
      }

      attempts.push(falling_for(asked))
    }

    set_drill(tab, attempts + finish, none)
    tab.click("History")
    blamed = tab.texts(css("tbody .danger"))
    expect blamed.size == attempts.size
    tab.click("Drill")
    closing = tab.texts(css(".finished"))[0]
    expect Belief.all.all(it => closing.contains(it.title.lower_ascii()) == blamed.has(it.title))
    expect closing.contains("You never fell") == blamed.is_empty()
  }
}
