import test_tabs { BrowserTab, css, wait }
import ./browsing { answer, next, open_page, verdict }

with test_tabs

// The values, built up from the gaps alone. None of this model comes from the page's own rules.
fn model_values() -> List<F64> {
  var values: List<F64> = [0.0]
  for gap in [0.125, 0.125, 0.25, 0.5, 1.0, 2.0, 4.0, 8.0] {
    for _ in 0..8 { values.push(values[values.size - 1] + gap) }
  }

  values[..64]
}

// Works out a sum as the page wrote it, and returns the stored result and the true total.
fn work_out(written: Str, chops: Bool) -> (F64, F64) {
  bare = written.replace("(", "").replace(")", "").replace(" → ?", "")
  terms =
    bare.replace("− ", "-").replace("+ ", "").words().list().filter_map(word => word.to_float())
  values = model_values()
  var stored = terms[0]
  for term in terms[1..] {
    exact = stored + term
    allowed = List.filled_by(64, code => code).filter(code => not chops or values[code] <= exact)
    best = allowed.min_by(code => ((values[code] - exact).abs().ordered_bits(), code % 2))
    stored = values[best else panic("no value fits")]
  }

  (stored, terms.sum())
}

// Reads the question off the page, and answers it from the keyboard alone.
fn play(tab: BrowserTab, chops: Bool = false) {
  if tab.count(css(".orders")) > 0 {
    errors = tab.texts(css(".orders .mono")).map(written => {
      (stored, total) = work_out(written, chops)
      (stored - total).abs()
    })

    expect tab.is_focused("Order A")
    tab.press("space")
    if errors[1] <= errors[0] { tab.press("down") }
    if errors[1] == errors[0] { tab.press("down") }
  } else {
    (stored, _) = work_out(tab.texts(css(".equation"))[0], chops)
    expect tab.is_focused("Number line")
    while tab.texts(css(".blank"))[0].to_float() != some(stored) { tab.press("right") }
  }

  tab.press("enter")
}

fn go_on(tab: BrowserTab) {
  tab.press("enter")
  wait(1s)
}

fn findings(tab: BrowserTab) -> List<Text> { tab.texts(css(".finding")) }

test "someone who chops is found out and followed up, learns better, and finishes" {
  set_time_limit(240s)
  tab = open_page()
  tab.focus("Number line")
  expect findings(tab).all(it => it == "Not tried yet")
  play(tab, chops: true)
  go_on(tab)
  play(tab, chops: true)
  expect tab.count(css(".follow-up")) == 0
  expect findings(tab) == ["Checking", "Suspected", "Not tried yet", "Not tried yet"]
  go_on(tab)
  expect tab.has_text(css(".follow-up"), "One of your answers looked like chopping.")
  play(tab, chops: true)
  expect findings(tab)[1] == "Looks like a habit"
  expect tab.attribute(css(".confirmed .marks"), "aria-label")
    == "fell for it, fell for it, 3 to go"

  // That leaves two right answers to give for ties, and three for each of the others.
  for _ in 0..11 {
    expect tab.count(css(".finished")) == 0
    go_on(tab)
    play(tab)
    expect verdict(tab)[0] == "Right."
  }

  expect findings(tab).all(it => it == "Ruled out")
  expect tab.texts(css(".progress span")) == ["Question 14", "12 of 14 right"]
  expect tab.count(css(".mark.passed")) == 12 and tab.count(css(".mark.matched")) == 2
  expect tab.texts(css(".finished")) == [
    "All four are ruled out. Along the way, you stopped chopping. Keep going for practice, if you like.",
  ]
}

test "a slip is marked, but isn't held against the belief" {
  tab = open_page()
  answer(tab, "12")
  expect findings(tab)[0] == "Checking"
  expect tab.attribute(css(".testing .marks"), "aria-label") == "another mistake, 3 to go"
}

test "starting over asks first, and then erases the answers" {
  tab = open_page()
  answer(tab, "18")
  next(tab)
  tab.click("Start over")
  tab.press("escape")
  expect findings(tab)[0] == "Suspected"
  tab.click("Start over")
  tab.click("Erase them")
  tab.reload()
  expect tab.texts(css(".progress span")) == ["Question 1"] and findings(tab)[0] == "Not tried yet"
}

test "a long run of marks shows only the latest" {
  set_time_limit(120s)
  tab = open_page()
  tab.focus("Number line")
  for _ in 0..8 {
    play(tab, chops: true)
    go_on(tab)
  }

  play(tab)
  expect tab.count(css(".confirmed .mark.matched")) == 6 and tab.count(css(".confirmed .mark")) == 9
  expect tab.count(css(".confirmed .mark.passed")) == 1
}
