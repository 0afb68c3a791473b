import test_tabs { BrowserTab, css }
import ./browsing { answer, next, open_at, open_page, set_drill }
import ./drill { after_right_answers }
import ./helpers { examples, getting_right }

with test_tabs

test "the history says so when it's empty" {
  tab = open_page()
  tab.click("History")
  expect tab.has_text(css(".sheet"), "There are none yet.")
}

test "answers are listed newest first, and one opens on the workbench with its belief" {
  tab = open_at(:order, "(7 + 8) + 3.5", :ties_up)
  tab.click("Order A")
  tab.click("Check")
  next(tab)
  answer(tab, "16")
  tab.click("History")
  expect tab.texts(css("tbody td")) == [
    "2", "9 + 8", "16", "16", "Right",
    "1", "A: (7 + 8) + 3.5 or B: (7 + 3.5) + 8", "Order A", "Neither", "Breaking ties upward",
  ]
  tab.click("9 + 8")
  expect tab.texts(css(".lane .flag")) == ["right: 16", "ties up: 18"]
}

test "a sum from far down the history is in sight when it opens on the workbench" {
  attempts = examples(4, 1).map(getting_right)
  tab = open_page()
  tab.resize(375, 700)
  set_drill(tab, attempts, attempts[0].example)
  tab.click("History")
  tab.click(css("tbody tr:last-child button"))
  expect tab.bounding_box(css(".terms")).y >= 0.0
}

fn open_sixty_answers() -> BrowserTab {
  tab = open_page()
  played = after_right_answers(60)
  set_drill(tab, played.attempts, played.example())
  tab.click("History")
  tab
}

fn row_numbers(tab: BrowserTab) -> List<Text> { tab.texts(css("tbody td:first-child")) }

fn expect_first_question_opens(tab: BrowserTab, row: Str) {
  tab.click(css("tbody tr:{row} button"))
  expect tab.texts(css(".close-up h3")) == ["9 + 8 = 17"]
  expect tab.texts(css(".result[aria-pressed=true] span")) == ["Breaking ties upward"]
}

test "a long history has 25 rows to a page, and a row on a later page opens its own sum" {
  tab = open_sixty_answers()
  expect row_numbers(tab) == List.filled_by(25, row => "{60 - row}")
  for _ in 0..2 { tab.click("Next page") }
  expect row_numbers(tab) == List.filled_by(10, row => "{10 - row}")
  expect_first_question_opens(tab, "last-child")
}

test "sorting by number puts question 1 first, and its row still opens its own sum" {
  tab = open_sixty_answers()
  tab.click("No.")
  expect row_numbers(tab)[0] == "1"
  expect_first_question_opens(tab, "first-child")
}
