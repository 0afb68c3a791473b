import test_tabs { BrowserTab, css }
import ./browsing {
  answer, click_value, next, open_at, open_page, pick_anything, set_drill, verdict,
}
import ./edges { Edge }
import ./helpers { edge_examples, example, examples, giving }

with test_tabs

fn shows_an_error(tab: BrowserTab) -> Bool {
  screen = tab.screen()
  ["% too", "spot on", "infinitely far off"].any(words => screen.contains(words))
}

test "the error is that of the stored result, and lasts from Check until the next question" {
  (pick, headline) = each(("26", "That's what breaking ties upward would give."), ("24", "Right."))
  tab = open_at(:result, "16 + 9", :ties_up)
  expect not shows_an_error(tab)
  click_value(tab, pick)
  expect not shows_an_error(tab)
  tab.click("Check")
  for _ in 0..2 {
    expect verdict(tab)
      == [headline, "The format stores 24.", "The true total is 25, so 24 is 4% too low."]
    expect shows_an_error(tab)
    tab.reload()
  }

  tab.click("History")
  expect not shows_an_error(tab)
  tab.click("Drill")
  next(tab)
  expect not shows_an_error(tab)
}

test "cancellation's error is measured against the little that's left" {
  tab = open_at(:result, "(2 + 0.375) − 2.25", :round_at_end, edge: Edge.cancellation)
  tab.press_in(css("#line"), "right")
  tab.click("Check")
  expect verdict(tab)[2] == "The true total is 0.125, so 0.25 is 100% too high."
}

test "an overflow is infinitely far off, even when the true total is picked" {
  tab = open_at(:result, "(64 + 64) − 16", :chopping, edge: Edge.overflow)
  answer(tab, "112")
  expect verdict(tab)[2] == "The true total is 112, so ∞ is infinitely far off."
}

test "no form of question shows an error before Check, with or without a pick" {
  set_time_limit(120s)
  tab = open_page()
  all = examples(4, 1) + edge_examples(1)
  earlier = giving("∞", example(:result, "9 + 8", :ties_up))
  for asked in all {
    set_drill(tab, [earlier], asked)
    expect not shows_an_error(tab)
    pick_anything(tab, asked, order: "Order A")
    expect not shows_an_error(tab)
    tab.click("Check")
    expect shows_an_error(tab)
  }
}

test "on the narrowest phone, the error's line is whole" {
  tab = open_at(:order, "(7 + 8) + 3.5", :ties_up)
  tab.resize(320, 700)
  tab.click("Neither")
  tab.click("Check")
  expect shows_an_error(tab)
  for part in ["html", ".verdict", ".how-far"] { expect not tab.overflows_horizontally(css(part)) }
}
