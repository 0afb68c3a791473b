import test_tabs { BrowserTab, css, wait }
import ./browsing { answer, enter_sum, next, open_at, open_page, pick_anything, set_drill }
import ./helpers { edge_examples, example, examples, getting_right }

with test_tabs

test "every screen fits a phone" {
  set_time_limit(120s)
  tab = open_at(:order, "(36 − 3) − 18", :even_spacing)
  tab.resize(340, 700)
  tab.click("Order A")
  tab.click("Check")
  for screen in Screen.all {
    tab.click(screen.title)
    wait(1s)
    expect not tab.overflows_horizontally(css("html"))
  }
}

// What's drawn inside a picture is left out, since it's clipped there.
fn expect_on_sheet(tab: BrowserTab) {
  wait(1s)
  sheet = tab.bounding_box(css(".sheet"))
  for box in tab.bounding_boxes(css(".sheet :is(h2, h3, p, code, button, select, label, svg)")) {
    expect box.x >= sheet.x and box.x + box.width <= sheet.x + sheet.width
  }
}

test "on the narrowest phone, nothing sticks out of its sheet" {
  set_time_limit(120s)
  tab = open_page()
  tab.resize(320, 700)
  for example in examples(6, 1) + edge_examples(1) {
    set_drill(tab, [], example)
    pick_anything(tab, example, by_click: true)
    expect_on_sheet(tab)
    tab.click("Check")
    expect_on_sheet(tab)
  }

  for screen in Screen.all {
    tab.click(screen.title)
    expect_on_sheet(tab)
  }

  tab.click("Workbench")
  for menu in ["First number", "Second number", "Third number"] { tab.type(menu, "1.875") }
  for belief in 1..=4 {
    tab.click(css("button.result:nth-of-type({belief})"))
    expect_on_sheet(tab)
  }
}

test "on a short screen, the next question is scrolled back into view" {
  tab = open_page()
  tab.resize(375, 420)
  wait(1s)
  answer(tab, "18")
  next(tab)
  expect tab.bounding_box(css(".equation")).y >= 0.0
}

// The tabs are left out, since they're only in reach while the top of the page is in sight.
type Move = next_question | start_over | open_from_history

test "whatever puts up a new question or sum brings it into sight, on any screen" {
  set_time_limit(120s)
  move = each(Move.next_question, Move.start_over, Move.open_from_history)
  (width, height) = each((375, 700), (700, 340), (1280, 500))
  attempts = examples(4, 1).map(getting_right)
  tab = open_page()
  tab.resize(width, height)
  set_drill(tab, attempts, attempts[0].example)
  steps: List<Text> = match move {
    :next_question => [css("#line"), "Check", "Next question"]
    :start_over => ["Start over", "Erase them"]
    :open_from_history => ["History", css("tbody tr:last-child button")]
  }

  for step in steps { tab.click(step) }
  wait(1s)
  subject = tab.bounding_box(css("#subject"))
  expect subject.y >= 0.0 and subject.y + subject.height <= F64(height)
}

test "clicking about at random breaks nothing" {
  set_time_limit(240s)
  tab = open_page()
  answer(tab, "18")
  tab.run_random_steps(120)
  expect tab.is_visible("Rounding in Tiny Floats")
}

fn expect_choices(tab: BrowserTab, sum: Str, belief: Str, formula: Str) {
  tab.click("Workbench")
  menus = ["First number", "First operation", "Second number", "Second operation", "Third number"]
  expect menus.map(it => tab.value(it)).join(" ") == sum
  expect tab.texts(css(".result[aria-pressed=true] span")) == [belief]
  tab.click("The format")
  expect tab.texts(css(".formula")) == [formula]
}

test "the workbench and the format keep their choices through a visit to the drill, until a reload" {
  tab = open_page()
  tab.click("Workbench")
  enter_sum(tab, "(60 + 60) + 3")
  tab.click(css("button.result:nth-of-type(2)"))
  tab.click("The format")
  tab.click(css(".stretch:first-child button:first-of-type"))
  tab.click("Drill")
  expect tab.texts(css(".progress span")) == ["Question 1"]
  expect_choices(tab, "60 plus 60 plus 3", "Chopping", "1 × 0 = 0")
  tab.reload()
  expect tab.texts(css(".progress span")) == ["Question 1"]
  expect_choices(tab, "1 plus 16 plus 1", "Rounding only at the end", "16 × 1.125 = 18")
}

test "arrowing back to an answered question leaves the focus on the tabs" {
  tab = open_page()
  answer(tab, "16")
  expect tab.is_focused("Next question")
  tab.click("Workbench")
  tab.press("left")
  expect tab.is_visible("Next question") and tab.is_focused("Drill")
}

test "on a phone, Check doesn't scroll the workings off the top of the screen" {
  tab = open_at(:result, "(16 + 1) + 1.5", :chopping)
  tab.resize(320, 700)
  wait(1s)
  answer(tab, "20")
  wait(1s)
  expect tab.bounding_box(css(".lane.good .flag")).y >= 0.0
}

test "after Check, the whole line is on any screen, and so is Next question if there's room" {
  set_time_limit(120s)
  (width, height) = each((320, 700), (375, 420), (700, 340), (1280, 500))
  tab = open_page()
  tab.resize(width, height)
  for asked in [
    example(:result, "9 + 8", :ties_up),
    example(:order, "(36 − 3) − 18", :even_spacing),
  ] {
    for by_key in [false, true] {
      set_drill(tab, [], asked)
      pick_anything(tab, asked)
      if by_key { tab.press("enter") } else { tab.click("Check") }
      wait(1s)
      (line, button) = (tab.bounding_box(css("#line")), tab.bounding_box("Next question"))

      // The page scrolls by whole pixels.
      expect line.y > -1.0 and line.y + line.height < F64(height) + 1.0
      expect button.y + button.height < F64(height) + 1.0 or line.y < 1.0
      expect tab.is_focused("Next question")
    }
  }
}
