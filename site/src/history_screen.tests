import test_tabs { css }
import ./browsing { answer, next, open_at, open_page, set_drill }
import ./helpers { examples, getting_right }

with test_tabs

test "the history says so when it's empty" {
  tab = open_page()
  tab.click("History")
  expect tab.has_text(css(".sheet"), "There are none yet.")
}

test "answers are listed newest first, and one opens on the workbench with its belief" {
  tab = open_at(:order, "(7 + 8) + 3.5", :ties_up)
  tab.click("Order A")
  tab.click("Check")
  next(tab)
  answer(tab, "16")
  tab.click("History")
  expect tab.texts(css("tbody td")) == [
    "2", "9 + 8", "16", "16", "Right",
    "1", "A: (7 + 8) + 3.5 or B: (7 + 3.5) + 8", "Order A", "Neither", "Breaking ties upward",
  ]
  tab.click("9 + 8")
  expect tab.texts(css(".lane .flag")) == ["right: 16", "ties up: 18"]
}

test "a sum from far down the history is in sight when it opens on the workbench" {
  attempts = examples(4, 1).map(getting_right)
  tab = open_page()
  tab.resize(375, 700)
  set_drill(tab, attempts, attempts[0].example)
  tab.click("History")
  tab.click(css("tbody tr:last-child button"))
  expect tab.bounding_box(css(".terms")).y >= 0.0
}
