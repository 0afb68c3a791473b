import random
import test_tabs { BrowserTab, css, wait }
import ./browsing { answer, open_at, open_page, pick_anything, set_drill, verdict, x_of_label }
import ./edges { Edge }
import ./format { Tiny }
import ./helpers { edge_examples, examples, giving, number, numbers_in }
import ./numbers { Number }

with test_tabs

// Whether the matches are drawn at these numbers, in this order, to within a pixel.
fn are_at(tab: BrowserTab, selector: Str, numbers: [F64]) -> Bool {
  sixteen = tab.bounding_box(css("#line")).x + x_of_label(tab, "16")
  unit = (x_of_label(tab, "24") - x_of_label(tab, "16")) / 8.0
  boxes = tab.bounding_boxes(css(selector))
  boxes.size == numbers.size and boxes.size.all_below(index => {
    middle = boxes[index].x + boxes[index].width / 2.0
    middle.is_near(sixteen + (numbers[index] - 16.0) * unit, 1.0)
  })
}

test "the right working and the mistaken one are drawn where their numbers are" {
  tab = open_at(:result, "(16 + 1) + 1", :round_at_end)
  expect tab.count(css(".lane")) == 0
  answer(tab, "18")
  expect tab.texts(css(".lane .flag")) == ["right: 16", "round at end: 18"]
  expect are_at(tab, ".lane.good .from", [16.0, 16.0])
  expect are_at(tab, ".lane.good .exact", [17.0, 17.0])
  expect are_at(tab, ".lane.bad .from", [16.0, 17.0])
  expect are_at(tab, ".lane.bad .exact", [17.0, 18.0])
  expect are_at(tab, ".lane.good .rounding", [16.5, 16.5])  // Each slants from 17 back to 16.
  expect are_at(tab, ".landing", [16.0, 18.0])
}

test "the mistake that's drawn is the one that was made, or else the one that was avoided" {
  tab = open_at(:result, "(16 + 1) + 1", :round_at_end)
  answer(tab, "20")
  expect tab.texts(css(".lane.bad .flag")) == ["ties up: 20"]

  avoided = open_at(:result, "(16 + 1) + 1", :round_at_end)
  answer(avoided, "16")
  expect avoided.texts(css(".lane.plain .flag")) == ["round at end: 18"]
}

test "both orders are drawn against the true total" {
  tab = open_at(:order, "(7 + 16) + 7", :round_at_end)
  tab.click("Order A")
  tab.click("Check")
  expect tab.texts(css(".lane .flag")) == ["Order A: 32", "Order B: 30"]
  expect tab.texts(css(".lane.good .step")) == ["+ 7", "+ 16"]
  expect are_at(tab, ".lane .exact", [23.0, 31.0, 14.0, 30.0])
  expect tab.attribute(css(".true-total"), "x1") == tab.attribute(css(".lane.good .landing"), "cx")
}

test "a step's label goes when it's dragged to the edge, and is never cut short" {
  tab = open_at(:result, "16 + 1.5", :chopping)
  answer(tab, "18")
  expect tab.texts(css(".step")) == ["+ 1.5", "+ 1.5"]
  grip = x_of_label(tab, "16") + 0.375 * (x_of_label(tab, "18") - x_of_label(tab, "16"))
  tab.point_at(css("#line"), grip, 100.0)
  tab.pointer_down()
  tab.point_at(css("#line"), 5.0, 100.0)
  tab.pointer_up()
  expect tab.count(css(".step")) == 0 and tab.is_visible("right: 18")
}

// Where it starts and how wide it is, in eighths.
fn stretch_in_view(tab: BrowserTab) -> (Text?, Text?) {
  (tab.attribute(css(".window"), "x"), tab.attribute(css(".window"), "width"))
}

fn expect_workings_in_view(tab: BrowserTab) {
  line = tab.bounding_box(css("#line"))
  expect tab.count(css(".lane .flag")) == 2
  for box in tab.bounding_boxes(css(".lane")) {
    expect box.x >= line.x and box.x + box.width <= line.x + line.width
  }
}

test "Check brings both orders back from the closest zoom, and the line can then be moved again" {
  tab = open_at(:order, "(9 + 5.5) + 60", :round_at_end)
  for _ in 0..8 { tab.press_in(css("#line"), "+") }
  wait(1s)
  expect tab.is_disabled("Zoom in")
  tab.click("Order B")
  tab.click("Check")
  wait(1s)
  expect tab.texts(css(".lane .flag")) == ["Order A: 72", "Order B: 80"]
  expect_workings_in_view(tab)
  tab.click("Show all")
  wait(2s)
  expect stretch_in_view(tab) == ("0", "1088")
}

test "the order that avoids ∞ or 0 is right, and both are in view after Check, on a phone too" {
  (edge, text, a, b, error) = each(
    (Edge.overflow, "(96 + 32) − 16", "∞", "112", "infinitely far off"),
    (Edge.underflow, "(0.125 × 0.5) × 6", "0", "0.375", "100% too low"),
  )

  tab = open_at(:order, text, :round_at_end, edge: edge)
  tab.resize(each(320, 1280), 700)
  tab.click("Neither")
  tab.click("Check")
  wait(1s)
  expect verdict(tab) == [
    "That's what rounding only at the end would give.",
    "Order B is closer. It gives {b}, and order A gives {a}.",
    "Order A is {error}, and order B is spot on.",
  ]
  expect tab.texts(css(".lane .flag")) == ["Order A: {a}", "Order B: {b}"]
  expect_workings_in_view(tab)
  expect tab.bounding_boxes(css(".lane")).all(box => box.y >= 0.0 and box.y + box.height <= 700.0)
  expect tab.attribute(css(".true-total"), "x1") == tab.attribute(css(".lane.good .landing"), "cx")
}

test "a true total that would overflow is still drawn closer to 120 than to ∞" {
  tab = open_at(:order, "(120 + 11) − 4.5", :round_at_end, edge: Edge.overflow)
  x = tab.bounding_box(css(".true-total")).x - tab.bounding_box(css("#line")).x
  expect 0.0 < x - x_of_label(tab, "120") < x_of_label(tab, "∞") - x
}

// Without a `pause`, the line is still flying when the next move comes, or Check.
type Move = zoom_in | show_all | arrow_right | drag | wheel | overview | pause

// `amount` runs from 0 to 1.
fn make(tab: BrowserTab, move: Move, amount: F64) {
  match move {
    :zoom_in => for _ in 0..3 { tab.press_in(css("#line"), "+") }
    :show_all => tab.press_in(css("#line"), "0")
    :arrow_right => for _ in 0..8 { tab.press_in(css("#line"), "right") }
    :drag => {
      tab.point_at(css("#line"), 250.0, 100.0)
      tab.pointer_down()
      tab.point_at(css("#line"), 10.0, 100.0)
      tab.pointer_up()
    }
    :wheel => tab.scroll_by(css("#line"), 5000.0 * (amount - 0.5), 0.0)
    :overview => {
      tab.point_at(css(".overview svg"), 10.0 + 940.0 * amount, 10.0)
      tab.pointer_down()
      tab.pointer_up()
    }
    :pause => wait(1s)
  }
}

// One tab serves for many drawn cases, since opening one for each would take minutes.
test "however the line was moved, Check brings back the opening view, with both workings in it" {
  set_time_limit(240s)
  width = each(320, 1280)
  tab = open_page()
  tab.resize(width, 700)
  var rng = random.new(width)
  for example in examples(2, width) + examples(6, width) + edge_examples(width) {
    set_drill(tab, [], example)
    opening = stretch_in_view(tab)
    for _ in 0..=rng.below(4) { make(tab, Move.all[rng.below(Move.all.size)], rng.float()) }
    pick_anything(tab, example)
    tab.click("Check")
    wait(1s)
    expect stretch_in_view(tab) == opening
    expect_workings_in_view(tab)
  }
}

// ∞ is drawn where 136 would be.
fn eighths(of: Number) -> F64 {
  if of is :finite(parts) { F64(parts) / 64.0 } else { 136.0 * 8.0 }
}

// Expects the line to show where the pick is: by a working that ends there, or else by a mark that
// is in the right place, is whole, and covers no words.
fn expect_pick_shown(tab: BrowserTab, pick: Number) {
  endings = tab.texts(css(".lane .flag")).flat_map(text => numbers_in(text))
  expect endings.size == 2
  if endings.has(pick) {
    expect tab.count(css(".yours")) == 0
    return
  }

  expect tab.texts(css(".yours .flag")).map(text => numbers_in(text)) == [[pick]]

  // The first working ends at a known number, and so does the second.
  rings = tab.bounding_boxes(css(".landing, .yours circle")).map(box => box.x + box.width / 2.0)
  unit = (rings[1] - rings[0]) / (eighths(endings[1]) - eighths(endings[0]))
  expect rings[2].is_near(rings[0] + (eighths(pick) - eighths(endings[0])) * unit, 1.0)

  (line, flag) = (tab.bounding_box(css("#line")), tab.bounding_box(css(".yours .flag")))
  expect flag.x >= line.x and flag.x + flag.width <= line.x + line.width
  expect flag.y + flag.height <= line.y + line.height
  captions = tab.bounding_boxes(css("#line :is(.lane .flag, .step, .gap, .label), .controls"))
  for part in tab.bounding_boxes(css(".yours > *")) {
    expect not captions.any(caption => caption.overlaps(part))
  }
}

test "whatever is picked, the line shows where it is and covers no caption, on a phone too" {
  set_time_limit(240s)
  tab = open_at(:result, "(16 + 1) + 1.5", :chopping)
  tab.resize(each(320, 1280), 700)
  example = helpers.example(:result, "(16 + 1) + 1.5", :chopping)
  for text in ["12", "15", "16", "18", "20", "22"] {
    set_drill(tab, [giving(text, example)], none)
    expect_pick_shown(tab, number(text))
  }

  tab.click("Show all")
  for tiny in Tiny.all() {
    set_drill(tab, [giving(tiny.number().text(), example)], none)
    expect_pick_shown(tab, tiny.number())
  }

  set_drill(tab, [giving("∞", example)], none)
  expect_pick_shown(tab, :infinity)
}
