import test_tabs { BrowserTab, css, wait }
import ./browsing { answer, click_value, labels, open_page, picked, x_of_label }

with test_tabs

fn open_whole_line() -> BrowserTab {
  tab = open_page()
  tab.press_in(css("#line"), "0")
  wait(1s)
  tab
}

test "the whole line has 64 values, drawn to scale, and half of them are even" {
  tab = open_whole_line()
  expect tab.count(css(".dot")) == 64 and tab.count(css(".dot.even")) == 32
  unit = (x_of_label(tab, "120") - x_of_label(tab, "0")) / 120.0
  expect (x_of_label(tab, "64") - x_of_label(tab, "0")).is_near(64.0 * unit, 1.0)
  expect tab.texts(css(".gap")).join(", ").ends_with("gap 2, gap 4, gap 8")
}

test "a click picks a value, and the arrow keys move to its neighbors" {
  tab = open_whole_line()
  click_value(tab, "64")
  expect picked(tab) == ["64"]
  tab.press("left")
  expect picked(tab) == ["60"]
  for _ in 0..8 { tab.press("right") }
  expect picked(tab) == ["120"]
  for _ in 0..4 { tab.press("right") }
  expect picked(tab) == ["∞"]
}

test "the up and down arrows pick too, starting from the first value in view" {
  tab = open_page()
  for (key, pick) in [("up", "8"), ("up", "9"), ("down", "8"), ("down", "7.5")] {
    tab.press_in(css("#line"), key)
    expect picked(tab) == [pick]
  }
}

test "Previous value stops at 0, and Next value stops at ∞" {
  tab = open_whole_line()
  click_value(tab, "0")
  tab.click("Previous value")
  expect tab.texts(css(".reading")) == ["0 is 000 000"]
  click_value(tab, "120")
  for _ in 0..2 { tab.click("Next value") }
  expect tab.texts(css(".reading")) == ["∞ has no bits"]
}

test "after Check, the arrows pan the line and pick nothing, and Enter changes nothing" {
  tab = open_page()
  answer(tab, "18")
  wait(1s)
  expect (labels(tab).first(), labels(tab).last()) == ("8", "24")
  for (key, first, last) in [("right", "11", "26"), ("left", "8", "24"), ("enter", "8", "24")] {
    tab.press_in(css("#line"), key)
    wait(1s)
    expect (labels(tab).first(), labels(tab).last()) == (first, last) and picked(tab).is_empty()
    expect tab.texts(css(".instruction")) == ["You picked 18."]
    expect tab.texts(css(".progress span")) == ["Question 1", "0 of 1 right"]
  }
}

test "∞ is set apart past the last value, and a click picks it, on a phone too" {
  tab = open_whole_line()
  tab.resize(each(320, 1280), 700)
  wait(1s)
  dots = tab.bounding_boxes(css(".dot")).map(box => box.x + box.width / 2.0)
  expect tab.bounding_box(css(".past-the-end .bar")).x - dots[63] > 1.5 * (dots[63] - dots[62])
  click_value(tab, "∞")
  expect picked(tab) == ["∞"]
  tab.click("Previous value")
  expect picked(tab) == ["120"]
}

test "zooming in on zero shows the smallest values in full" {
  tab = open_whole_line()
  click_value(tab, "0")
  for _ in 0..8 { tab.click("Zoom in") }
  wait(1s)
  expect labels(tab) == ["0", "0.125", "0.25", "0.375", "0.5", "0.625", "0.75"]
  expect tab.is_disabled("Zoom in")
  expect tab.texts(css(".gap")) == ["gap 0.125"]

  // The line follows a pick that steps out of sight.
  for _ in 0..9 { tab.press_in(css("#line"), "right") }
  wait(1s)
  expect picked(tab) == ["1.125"] and labels(tab).has("1.125")
  expect tab.texts(css(".blank, .reading")) == ["1.125", "1.125 is 001 001"]
  tab.click("Show all")
  wait(1s)
  expect tab.count(css(".dot")) == 64
}

test "a drag carries the line along, and picks nothing" {
  tab = open_whole_line()
  tab.click("Zoom in")
  wait(1s)
  start = x_of_label(tab, "64")
  tab.point_at(css("#line"), start, 100.0)
  tab.pointer_down()
  tab.point_at(css("#line"), start - 150.0, 100.0)
  tab.pointer_up()
  wait(1s)
  expect x_of_label(tab, "64").is_near(start - 150.0, 1.5)
  expect picked(tab).is_empty()
}

test "a pinch zooms in, and a touch that's interrupted picks nothing" {
  tab = open_whole_line()
  tab.finger_down(css("#line"), 300.0, 100.0)
  tab.cancel_touch()
  tab.finger_down(css("#line"), 400.0, 100.0, finger: 1)
  tab.finger_down(css("#line"), 500.0, 100.0, finger: 2)
  tab.finger_move(css("#line"), 700.0, 100.0, finger: 2)
  tab.finger_up(finger: 1)
  tab.finger_up(finger: 2)
  expect tab.count(css(".dot")) < 32
  expect picked(tab).is_empty()
}

test "pressing the overview moves the line there" {
  tab = open_whole_line()
  for _ in 0..2 { tab.click("Zoom in") }
  wait(1s)
  tab.point_at(css(".overview svg"), 950.0, 10.0)  // The overview is measured in eighths.
  tab.pointer_down()
  tab.pointer_up()
  expect labels(tab) == ["104", "112", "120", "∞"]
}

// The test browser's wheel events never say that Ctrl or Meta is held, so this makes its own.
test "with Ctrl or Meta held the wheel zooms about the pointer, and with neither it doesn't" {
  before = Scale { viewport: Viewport(64.0, 128.0), width: 800.0 }
  (ctrl, meta) = each((true, false), (false, true), (true, true))
  for dy in [-100.0, 100.0] {
    plain = PointerEvent { x: 300.0, dy }
    expect turn_wheel(before, plain) is none

    viewport = turn_wheel(before, PointerEvent { ..plain, ctrl, meta }) else panic("it was ignored")
    expect if dy < 0.0 { viewport.span < 128.0 } else { viewport.span > 128.0 }
    expect Scale { ..before, viewport }.point_at(300.0).is_near(before.point_at(300.0), 0.000_001)
  }
}

test "a sideways wheel pans the line, and an ordinary one is left to scroll the page" {
  tab = open_page()
  start = x_of_label(tab, "16")
  tab.scroll_by(css("#line"), 0.0, -200.0)
  expect x_of_label(tab, "16") == start
  tab.scroll_by(css("#line"), 100.0, 0.0)
  expect x_of_label(tab, "16").is_near(start - 100.0, 1.0)
}

test "with reduced motion, a zoom is there at once" {
  tab = open_page()
  tab.set_reduced_motion(true)
  tab.click("Show all")
  expect tab.count(css(".dot")) == 64
}

test "the even dots, the shading and the overview's frame are where they say" {
  tab = open_page()
  origin = tab.bounding_box(css("#line")).x
  evens = tab.bounding_boxes(css(".dot.even")).map(box => box.x + box.width / 2.0 - origin)
  marked = labels(tab).filter(label => evens.any(x => x.is_near(x_of_label(tab, label), 1.0)))
  expect marked == ["8", "10", "12", "14", "16", "20", "24"]

  shading = tab.bounding_boxes(css(".band.shaded")).last() else panic("nothing is shaded")
  expect (shading.x - origin).is_near(x_of_label(tab, "16"), 1.0)

  // The line shows 8 to 24, and the overview counts in eighths.
  expect tab.attribute(css(".window"), "x") == "64"
    and tab.attribute(css(".window"), "width") == "128"
}

test "a pick's number slides inward at either end of the line, and is never cut short" {
  tab = open_whole_line()
  line = tab.bounding_box(css("#line"))
  click_value(tab, "0")
  tab.press("right")
  expect picked(tab) == ["0.125"] and tab.bounding_box(css(".picked rect")).x >= line.x

  tab.click("Workbench")
  tab.type("First number", "104")
  tab.click("Remove a step")
  wait(1s)
  expect tab.texts(css(".lane .flag")) == ["right: 120", "round at end: 120"]
  edge = tab.bounding_box(css("#line"))
  expect tab.bounding_boxes(css(".flag text")).all(box => box.x + box.width <= edge.x + edge.width)
}

test "the plus and minus keys zoom, unless they're meant for the browser" {
  tab = open_whole_line()
  for (key, span) in [("=", "544"), ("ctrl+-", "544"), ("-", "1088")] {
    tab.press_in(css("#line"), key)
    wait(1s)
    expect tab.attribute(css(".window"), "width") == span
  }
}
