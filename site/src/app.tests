import test_tabs { css, wait }
import ./browsing { answer, next, open_at, open_page, verdict }

with test_tabs

test "every screen fits a phone" {
  set_time_limit(120s)
  tab = open_at(:order, "(36 − 3) − 18", :even_spacing)
  tab.resize(340, 700)
  tab.click("Order A")
  tab.click("Check")
  for screen in Screen.all {
    tab.click(screen.title)
    wait(1s)
    expect not tab.overflows_horizontally(css("html"))
  }
}

test "on a short screen, the next question is scrolled back into view" {
  tab = open_page()
  tab.resize(375, 420)
  wait(1s)
  answer(tab, "18")
  next(tab)
  expect tab.bounding_box(css(".equation")).y >= 0.0
}

test "the drill goes on when the browser can't save it" {
  tab = open_page()
  tab.set_storage_full(true)
  answer(tab, "16")
  expect verdict(tab)[0] == "Right."
  next(tab)
  expect tab.texts(css(".progress span")) == ["Question 2", "1 of 1 right"]
}

test "clicking about at random breaks nothing" {
  set_time_limit(240s)
  tab = open_page()
  answer(tab, "18")
  tab.run_random_steps(120)
  expect tab.is_visible("Rounding in Tiny Floats")
}

test "arrowing back to an answered question leaves the focus on the tabs" {
  tab = open_page()
  answer(tab, "16")
  expect tab.is_focused("Next question")
  tab.click("Workbench")
  tab.press("left")
  expect tab.is_visible("Next question") and tab.is_focused("Drill")
}
