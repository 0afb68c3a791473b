import test_tabs { css, wait }
import ./browsing {
  answer, click_value, labels, next, open_at, open_page, picked, set_drill, verdict,
}
import ./helpers { example }

with test_tabs

test "nothing can be checked until a value is picked, and the pick can be changed" {
  tab = open_page()
  expect tab.texts(css(".equation")) == ["9 + 8 → ?"] and tab.is_disabled("Check")
  tab.press_in(css("#line"), "enter")
  click_value(tab, "20")
  tab.click("Previous value")
  expect tab.texts(css(".equation")) == ["9 + 8 → 18"]
  expect tab.texts(css(".reading")) == ["18 is 101 001"]
  tab.click("Previous value")
  tab.click("Check")
  expect verdict(tab)
    == ["Right.", "The format stores 16.", "The true total is 17, so 16 is 5 15/17% too low."]
  expect tab.texts(css(".progress span")) == ["Question 1", "1 of 1 right"]
}

test "each of the four beliefs is named when an answer follows it" {
  set_time_limit(120s)
  tab = open_at(:result, "9 + 8", :ties_up)
  answer(tab, "18")
  expect verdict(tab) == [
    "That's what breaking ties upward would give.",
    "The format stores 16.",
    "The true total is 17, so 16 is 5 15/17% too low.",
  ]
  expect tab.texts(css(".equation")) == ["9 + 8 → 16"]

  chopped = open_at(:result, "16 + 1.5", :chopping)
  answer(chopped, "16")
  expect verdict(chopped) == [
    "That's what chopping would give.",
    "The format stores 18.",
    "The true total is 17.5, so 18 is 2 6/7% too high.",
  ]

  late = open_at(:result, "(16 + 1) + 1", :round_at_end)
  answer(late, "18")
  expect verdict(late)[0] == "That's what rounding only at the end would give."

  spaced = open_at(:result, "16 − 1", :even_spacing)
  answer(spaced, "16")
  expect verdict(spaced) == [
    "That's what assuming even spacing would give.",
    "The format stores 15.",
    "The true total is 15, so 15 is spot on.",
  ]
}

test "a wrong answer that no belief gives isn't put down to one" {
  tab = open_page()
  answer(tab, "12")
  expect tab.texts(css(".instruction")) == ["You picked 12."]
  expect verdict(tab)[0] == "Not quite, and that fits none of the four usual mistakes."
  expect tab.texts(css(".progress span")) == ["Question 1", "0 of 1 right"]
}

test "an order is chosen from three, and the line picks nothing meanwhile" {
  tab = open_at(:order, "(7 + 16) + 7", :round_at_end)
  expect tab.is_visible("Which order ends closer to the true total, 30?")
  expect tab.texts(css(".orders .mono")) == ["(7 + 16) + 7", "(7 + 7) + 16"]
  click_value(tab, "24")
  expect picked(tab).is_empty() and tab.is_disabled("Check")
  tab.click("Order A")
  tab.click("Neither")
  tab.press("enter")
  expect verdict(tab) == [
    "That's what rounding only at the end would give.",
    "Order B is closer. It gives 30, and order A gives 32.",
    "Order A is 6 2/3% too high, and order B is spot on.",
  ]
  expect tab.texts(css(".orders .right span")) == ["Order B"] and tab.is_checked("Neither")
}

test "the next question starts with nothing picked" {
  tab = open_page()
  answer(tab, "16")
  next(tab)
  expect tab.texts(css(".progress span")) == ["Question 2", "1 of 1 right"]
  expect picked(tab).is_empty() and tab.is_disabled("Check")
}

test "a pick is dropped by a visit to another screen" {
  tab = open_page()
  click_value(tab, "9")
  expect picked(tab) == ["9"] and not tab.is_disabled("Check")
  tab.click("Workbench")
  tab.click("Drill")
  expect picked(tab).is_empty() and tab.is_disabled("Check")
}

test "a double click on Check, or a held Enter, answers once and leaves the explanation up" {
  tab = open_page()
  click_value(tab, "16")
  tab.double_click("Check")
  expect tab.texts(css(".progress span")) == ["Question 1", "1 of 1 right"]
  next(tab)
  tab.press_in(css("#line"), "right")
  tab.key_down("enter")
  for _ in 0..3 { tab.key_repeat("enter") }
  tab.key_up("enter")
  expect tab.texts(css(".progress span")) == ["Question 2", "1 of 2 right"]
}

test "a reload keeps the question, and can't take back a wrong answer" {
  tab = open_page()
  answer(tab, "18")
  tab.reload()
  expect verdict(tab)[0] == "That's what breaking ties upward would give."
  next(tab)
  asked = tab.texts(css(".equation"))
  tab.reload()
  expect tab.texts(css(".equation")) == asked
}

test "two tabs share one drill, and a pick in one doesn't outlive its question" {
  (first, second) = (open_page(), open_page())
  click_value(second, "18")
  answer(first, "16")
  wait(1s)
  expect verdict(second)[0] == "Right."
  second.press_in(css("#line"), "enter")
  next(first)
  expect second.texts(css(".progress span")) == ["Question 2", "1 of 1 right"]
  expect second.is_disabled("Check")
}

test "a tab that slept through a change isn't marked on a question that it never showed" {
  tab = open_page()
  click_value(tab, "16")
  set_drill(tab, [], example(:result, "16 + 1.5", :chopping), is_heard: false)
  expect tab.texts(css(".equation")) == ["9 + 8 → 16"]
  tab.click("Check")
  expect tab.texts(css(".equation")) == ["16 + 1.5 → ?"]
  expect tab.texts(css(".progress span")) == ["Question 1"]
}

test "a pick doesn't carry over to another kind of question about the same sum" {
  tab = open_at(:result, "(7 + 16) + 7", :round_at_end)
  click_value(tab, "30")
  set_drill(tab, [], example(:order, "(7 + 16) + 7", :round_at_end))
  expect tab.count(css(".orders")) == 1 and tab.is_disabled("Check")
}

test "a pick at the far end of the line doesn't leave the workings out of sight" {
  tab = open_page()
  for _ in 0..32 { tab.press_in(css("#line"), "right") }
  wait(1s)
  expect picked(tab) == ["120"]
  tab.press("enter")
  wait(1s)
  expect (labels(tab).first(), labels(tab).last()) == ("8", "24")
  expect tab.texts(css("#line .flag")) == ["right: 16", "ties up: 18"]
  tab.click("Show all")
  wait(1s)
  expect tab.texts(css("#line .flag")) == ["right: 16", "ties up: 18", "yours: 120"]
}

test "a pick where no working ends stays on the line as yours, even after a reload" {
  tab = open_page()
  answer(tab, "14")
  expect tab.texts(css("#line .flag")) == ["right: 16", "ties up: 18", "yours: 14"]
  tab.reload()
  wait(1s)
  expect tab.texts(css("#line .flag")) == ["right: 16", "ties up: 18", "yours: 14"]
}

test "a pick where a working ends gets no mark of its own" {
  tab = open_page()
  answer(tab, each("16", "18"))
  expect tab.texts(css("#line .flag")) == ["right: 16", "ties up: 18"]
}

test "one more right arrow after 120 picks ∞, which on a plain sum is marked as yours" {
  tab = open_page()
  for _ in 0..32 { tab.press_in(css("#line"), "right") }
  for (key, pick) in [("right", "∞"), ("right", "∞"), ("left", "120"), ("right", "∞")] {
    tab.press(key)
    wait(1s)
    expect picked(tab) == [pick]
  }

  expect tab.texts(css(".equation, .reading")) == ["9 + 8 → ∞", "∞ has no bits"]
  expect tab.attribute(css("#line"), "aria-valuetext") == "infinity"
  tab.press("enter")
  wait(1s)
  expect verdict(tab)[0] == "Not quite, and that fits none of the four usual mistakes."
  tab.click("Show all")
  wait(1s)
  expect tab.texts(css("#line .flag")) == ["right: 16", "ties up: 18", "yours: ∞"]
}
