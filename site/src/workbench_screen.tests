import test_tabs { BrowserTab, css, wait }
import ./browsing { enter_sum, open_page, x_of_label }

with test_tabs

fn open_workbench() -> BrowserTab {
  tab = open_page()
  tab.click("Workbench")
  tab
}

fn results(tab: BrowserTab) -> Text { tab.texts(css(".result b")).join(" ") }

test "all five methods work the sum, and swapping its steps changes the result" {
  tab = open_workbench()
  expect results(tab) == "16 20 16 18 16"
  expect tab.texts(css(".result small"))
    == ["true total 18", "4 too high", "gets away with it", "2 too high", "gets away with it"]
  tab.click("Swap the steps")
  expect tab.value("Third number") == "16"
  expect tab.texts(css(".close-up h3")) == ["1 + 1 = 2", "2 + 16 = 18"]
  expect results(tab) == "18 18 18 18 18"
}

test "choosing a belief draws its working, even where that's not a value" {
  tab = open_workbench()
  tab.click("Remove a step")
  expect tab.is_disabled("Swap the steps")
  tab.type("First number", "9")
  tab.type("Second number", "8")
  tab.click(css("button.result:last-child"))
  expect tab.texts(css(".lane .flag")) == ["right: 16", "even spacing: 17"]
  expect tab.texts(css(".result small"))[4] == "isn't even a value"
}

test "a sum that goes below zero is refused with the step that did, and shows no result" {
  tab = open_workbench()
  tab.type("Second operation", "−")
  tab.type("Third number", "18")
  expect tab.is_visible("16 − 18 is below zero, and this format has no sign. Try another number.")
  expect tab.count(css(".result")) == 0 and tab.count(css(".lane")) == 0
}

test "a result past 120 is stored as 120 or ∞, and ∞ stays through a later step" {
  tab = open_workbench()
  enter_sum(tab, "120 + 3.75")
  expect results(tab) == "120 120 120 120 120"
  expect tab.texts(css(".neighbor .value")) == ["120", "∞"]
    and tab.texts(css(".kept .value")) == ["120"]
  enter_sum(tab, "120 + 4")
  expect results(tab) == "∞ ∞ 120 ∞ ∞"
  expect tab.texts(css(".neighbor .value")) == ["120", "∞"]
    and tab.texts(css(".kept .value")) == ["∞"]
  enter_sum(tab, "(64 + 64) − 16")
  expect results(tab) == "∞ ∞ 104 112 ∞"
  expect tab.texts(css(".close-up h3")) == ["64 + 64 = 128", "∞ − 16 = ∞"]
}

// A belief's result, and how that compares with the right one.
fn card(tab: BrowserTab, belief: Belief) -> List<Text> {
  tab.texts(css("button.result:nth-of-type({Int(belief) + 1}) :is(b, small)"))
}

test "a belief can miss an overflow, or overflow where the right method doesn't" {
  tab = open_workbench()
  enter_sum(tab, "(120 × 8) × 0.125")
  expect tab.texts(css(".result.right b")) == ["∞"]
  expect card(tab, :chopping) == ["15", "misses the overflow"]
  expect card(tab, :round_at_end) == ["120", "misses the overflow"]
  enter_sum(tab, "(60 + 60) + 3")
  expect card(tab, :even_spacing) == ["∞", "overflows"]
}

test "a working that runs off the end is drawn to ∞'s place, even if it comes back" {
  tab = open_workbench()
  enter_sum(tab, "(64 + 64) − 16")
  wait(1s)
  expect tab.texts(css(".lane .flag")) == ["right: ∞", "round at end: 112"]
  origin = tab.bounding_box(css("#line")).x
  drawn = tab.bounding_boxes(css(".lane :is(.landing, .exact)"))
  for index, label in ["∞", "∞", "∞", "112", "∞", "112"] {
    expect (drawn[index].x + drawn[index].width / 2.0).is_near(origin + x_of_label(tab, label), 1.0)
  }
}

test "rounding can rescue a sum whose true total is below zero" {
  tab = open_workbench()
  tab.type("First number", "1.5")
  tab.type("Second operation", "−")
  tab.type("Third number", "18")
  expect results(tab) == "0 0 none none 0"
  expect tab.texts(css(".result small"))[0] == "true total −0.5"
}

test "a belief whose working goes below zero has no result, and isn't drawn" {
  tab = open_workbench()
  enter_sum(tab, "(1.5 + 16) − 18")
  expect card(tab, :chopping) == ["none", "leaves the line"]
  expect card(tab, :round_at_end) == ["none", "leaves the line"]
  tab.click(css("button.result:nth-of-type(2)"))
  wait(1s)
  expect tab.texts(css("#line .flag")) == ["right: 0"]
}

test "the search finds a new sum that the chosen belief gets wrong" {
  tab = open_workbench()
  for index, belief in Belief.all {
    tab.click(css("button.result:nth-of-type({index + 1})"))
    before = tab.texts(css(".close-up h3"))
    tab.click("Find a sum that exposes “{belief.nickname}”")
    found = tab.texts(css(".result b"))
    expect found[index + 1] != found[0] and tab.texts(css(".close-up h3")) != before
  }
}

test "from a single step, the search only adds another for the belief that needs one" {
  tab = open_workbench()
  for index, belief in Belief.all {
    if tab.is_visible("Remove a step") { tab.click("Remove a step") }
    tab.click(css("button.result:nth-of-type({index + 1})"))
    tab.click("Find a sum that exposes “{belief.nickname}”")
    found = tab.texts(css(".result b"))
    expect found[index + 1] != found[0]
    expect tab.count(css(".close-up")) == if belief == :round_at_end { 2 } else { 1 }
  }

  tab.click("Add a step")
  expect tab.value("Third number") == "1"
}

test "on the narrowest phone, the search's button stays on its sheet" {
  tab = open_workbench()
  tab.resize(320, 700)
  expect tab.bounding_box(css(".tools button:last-child")).x >= tab.bounding_box(css(".sheet")).x
}

test "products are worked by all five methods, and their exact results are shown whole" {
  tab = open_workbench()
  for (text, expected) in [
    ("3 × 7", "20 22 20 20 21"),
    ("11 × 11", "120 120 120 120 ∞"),
    ("0.25 × 0.25", "0 0.125 0 0 0"),
    ("0.375 × 0.5", "0.25 0.25 0.125 0.25 0.25"),
  ] {
    enter_sum(tab, text)
    expect results(tab) == expected
  }

  expect tab.texts(css(".close-up h3")) == ["0.375 × 0.5 = 0.1875"]
  expect tab.texts(css(".binary")) == ["In binary it's 0.0011, and only three places fit."]
}

test "the largest and the smallest true totals are shown whole, on a phone too" {
  tab = open_workbench()
  tab.resize(each(320, 1280), 700)
  for (text, stored, total) in [
    ("(120 × 120) × 120", "∞", "true total 1728000"),
    ("(0.125 × 0.125) × 0.125", "0", "true total 0.001953125"),
  ] {
    enter_sum(tab, text)
    expect tab.texts(css(".result.right :is(b, small)")) == [stored, total]
    expect not tab.overflows_horizontally(css(".result.right"))
    expect not tab.overflows_horizontally(css("html"))
  }
}

test "∞ × 0 and a step below zero are each refused for their own reason" {
  tab = open_workbench()
  enter_sum(tab, "(16 × 8) × 0")
  expect tab.texts(css(".refusal, .result"))
    == ["∞ × 0 gives NaN in a real float, and this format has no NaN. Try another number."]
  enter_sum(tab, "(1 − 2) × 0")
  expect tab.texts(css(".refusal, .result"))
    == ["1 − 2 is below zero, and this format has no sign. Try another number."]
  enter_sum(tab, "(11 × 11) × 0")
  expect results(tab) == "0 0 0 0 none" and tab.texts(css(".result small"))[4] == "∞ × 0 gives NaN"
}

test "the fused multiply-add is named just where a product is followed by + or −" {
  tab = open_workbench()
  for index, text in [
    "(3 × 7) + 1", "(3 × 7) − 1", "(3 + 7) × 2", "(3 × 7) × 2", "(3 + 7) − 1", "3 × 7",
  ] {
    enter_sum(tab, text)
    expect tab.has_text(css(".sheet"), "rounding only at the end is what a fused multiply-add does")
      == (index < 2)
  }
}

fn stored_card(tab: BrowserTab) -> List<Text> {
  tab.texts(css(".result.right :is(b, small, .how-far)"))
}

test "the stored result has its error, and the beliefs are still measured from that result" {
  tab = open_workbench()
  enter_sum(tab, "(22 + 1) + 2")
  expect stored_card(tab) == ["26", "true total 25", "4% too high"]
  expect tab.texts(css("button.result small"))
    == ["gets away with it", "2 too low", "2 too low", "gets away with it"]
  tab.click("Swap the steps")
  expect stored_card(tab) == ["24", "true total 25", "4% too low"]
}

test "swapping a product with a sum changes the true total, and drops the fused multiply-add" {
  tab = open_workbench()
  enter_sum(tab, "(3 × 7) + 1")
  expect stored_card(tab) == ["20", "true total 22", "9 1/11% too low"]
  expect tab.count(css(".fused")) == 1
  tab.click("Swap the steps")
  expect tab.texts(css(".close-up h3")) == ["3 + 1 = 4", "4 × 7 = 28"]
  expect stored_card(tab) == ["28", "true total 28", "spot on"]
  expect tab.count(css(".fused")) == 0
}

test "a true total of 0 or less has an error too, but a refused sum has none" {
  tab = open_workbench()
  enter_sum(tab, "5 − 5")
  expect stored_card(tab) == ["0", "true total 0", "spot on"]
  enter_sum(tab, "(16 + 3) − 20")
  expect stored_card(tab) == ["0", "true total −1", "100% too high"]
  for refused in ["1 − 2", "(16 × 8) × 0"] {
    enter_sum(tab, refused)
    expect tab.count(css(".refusal")) == 1 and tab.count(css(".how-far")) == 0
  }
}

// No fraction that a sum's error can have is longer than the second one here.
test "the longest errors are shown whole under the true total, on a phone too" {
  tab = open_workbench()
  tab.resize(each(320, 700, 1280), 700)
  for (text, stored, total, error) in [
    ("(0.625 × 0.625) × 0.625", "0.25", "true total 0.244140625", "2.4% too high"),
    ("(48 − 1.875) × 1.125", "56", "true total 51.890625", "7 3053/3321% too high"),
    ("(120 × 120) × 120", "∞", "true total 1728000", "infinitely far off"),
  ] {
    enter_sum(tab, text)
    expect stored_card(tab) == [stored, total, error]
    above = tab.bounding_box(css(".result.right small"))
    expect tab.bounding_box(css(".how-far")).y >= above.y + above.height
    expect not tab.overflows_horizontally(css(".result.right"))
    expect not tab.overflows_horizontally(css("html"))
  }
}

test "side by side, the five results stay level" {
  tab = open_workbench()
  tab.resize(each(900, 1280), 700)
  boxes = tab.bounding_boxes(css(".result b"))
  expect boxes.size == 5 and boxes.all(box => box.y.is_near(boxes[0].y, 0.5))
}
