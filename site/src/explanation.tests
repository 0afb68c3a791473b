import test_tabs { css }
import ./beliefs { Belief }
import ./browsing { answer, next, open_at, verdict }
import ./edges { Edge }
import ./helpers { sum }
import ./rounding

with test_tabs

test "each step is explained from what the step before it kept" {
  tab = open_at(:result, "(16 + 1) + 1.5", :chopping)
  answer(tab, "16")
  expect tab.texts(css(".close-up h3")) == ["16 + 1 = 17", "16 + 1.5 = 17.5"]
  expect tab.texts(css(".reason")) == [
    "17 is exactly halfway. The tie goes to 16, whose last bit is 0.",
    "17.5 is nearer to 18 than to 16, so it rounds up.",
  ]
  expect tab.texts(css(".neighbor .value")) == ["16", "18", "16", "18"]
  expect tab.texts(css(".neighbor.kept .value")) == ["16", "18"]
  expect tab.texts(css(".neighbor.kept .note")) == ["101 000", "101 001"]
  expect tab.texts(css(".binary .mono")) == ["10001", "10001.1"]
  expect tab.texts(css(".binary mark")) == ["1", "1.1"]
  expect tab.texts(css(".mistake")) == ["Dropping the bits that don't fit would give 16."]
  expect tab.is_visible("Where it went wrong")

  // 17.5 is three quarters of the way from 16 to 18.
  (points, marks) = (tab.bounding_boxes(css(".point")), tab.bounding_boxes(css(".close-up .exact")))
  (from, to) = (points[2].x + points[2].width / 2.0, points[3].x + points[3].width / 2.0)
  expect (marks[1].x + marks[1].width / 2.0).is_near(from + 0.75 * (to - from), 1.0)
}

test "a result that fits isn't rounded, and a right answer is still shown the trap" {
  tab = open_at(:result, "16 − 1", :even_spacing)
  answer(tab, "15")
  expect tab.texts(css(".reason")) == ["15 is a value, so nothing is lost."]
  expect tab.count(css(".binary")) == 0 and tab.is_visible("The trap in this one")
  expect tab.texts(css(".mistake")) == ["Assuming a gap of 2 everywhere, as at 16, would give 16."]
}

test "both orders are explained, with what the belief would make of them" {
  tab = open_at(:order, "(7 + 16) + 7", :round_at_end)
  tab.click("Neither")
  tab.click("Check")
  expect tab.texts(css(".close-up h3"))
    == ["7 + 16 = 23", "24 + 7 = 31", "7 + 7 = 14", "14 + 16 = 30"]
  expect tab.texts(css(".mistake"))
    == ["Keeping the middle result exact would give 30 in both orders."]

  // Order B meets a tie at 10.5. It rightly keeps 10, but 11 would lead on to 19 and then 20.
  tied = open_at(:order, "(7 + 8) + 3.5", :ties_up)
  tied.click("Order A")
  tied.click("Check")
  expect tied.texts(css(".reason"))[1] == "18.5 is nearer to 18 than to 20, so it rounds down."
  expect tied.texts(css("#verdict p")) == [
    "Neither is closer. Order A gives 18, and order B gives 18.",
    "Order A is 2 26/37% too low, and order B is 2 26/37% too low.",
  ]
  expect tied.texts(css(".mistake"))
    == ["Sending every tie to the larger neighbor would give 18 for order A and 20 for order B."]
}

test "the lesson is about the mistake that was made, and the picture points to what was kept" {
  tab = open_at(:result, "(16 + 1) + 1", :round_at_end)
  answer(tab, "20")
  expect tab.texts(css(".lesson h3")) == ["Breaking ties upward"]
  expect tab.has_text(css(".lesson"), "A tie goes to the neighbor whose last bit is 0.")
  expect tab.texts(css(".lesson code")) == ["2**53 + 1 === 2**53"]
  expect tab.count(css(".kept .point.even")) == 2 and tab.count(css(".point.even")) == 2
  (arrow, ring) = (tab.bounding_boxes(css(".arrow"))[0], tab.bounding_boxes(css(".ring"))[0])
  expect arrow.x.is_near(ring.x + ring.width / 2.0, 2.0)
}

test "going down at a tie is put down to chopping, explained, and followed up with no tie" {
  tab = open_at(:result, "16 + 3", :chopping)
  answer(tab, "18")
  expect verdict(tab) == [
    "That's what chopping would give.",
    "The format stores 20.",
    "The true total is 19, so 20 is 5 5/19% too high.",
  ]
  expect tab.texts(css(".lesson .tie"))
    == ["Always breaking ties downward gives 18 too. Here the even neighbor is the upper one, 20."]
  expect tab.texts(css(".finding"))[1] == "Suspected"

  next(tab)
  expect tab.has_text(css(".follow-up"), "One of your answers looked like chopping.")
  asked = sum(tab.texts(css(".equation"))[0].replace(" → ?", ""))
  expect asked.second is none and rounding.position(asked.true_total()) == :nearer_above
}

test "nothing is said of ties going down unless the answer went down at one" {
  (text, pick, headline) = each(
    ("16 + 3", "20", "Right."),
    ("16 + 3", "16", "Not quite, and that fits none of the four usual mistakes."),
    ("16 + 1.5", "16", "That's what chopping would give."),
  )

  tab = open_at(:result, text, :chopping)
  answer(tab, pick)
  expect verdict(tab)[0] == headline
  expect tab.texts(css(".lesson h3")) == ["Chopping"]
    and not tab.has_text(css(".lesson"), "downward")
}

test "each edge is explained, with a case in doubles and what a library does about it" {
  (edge, text, target, words, doubles) = each(
    (Edge.overflow, "16 × 8", Belief.chopping, ["becomes ∞", "hypot"], "1e308 * 10 === Infinity"),
    (
      Edge.underflow,
      "0.25 × 0.25",
      Belief.ties_up,
      ["stored as 0", "logarithms"],
      "1e-200 * 1e-200 === 0",
    ),
    (
      Edge.cancellation,
      "(2 + 0.125) − 2",
      Belief.round_at_end,
      ["nearly equal", "expm1"],
      "(1 + 1e-16) - 1 === 0",
    ),
  )

  tab = open_at(:result, text, target, edge: edge)
  tab.press_in(css("#line"), "right")
  tab.click("Check")
  expect tab.texts(css(".edge-lesson :is(h3, code)")) == [edge.title, doubles]
  expect words.all(it => tab.has_text(css(".edge-lesson"), it)) and tab.count(css(".fused")) == 0
}

test "a product that's rounded late is put down to that, and the fused multiply-add is named" {
  (pick, headline) =
    each(("0.125", "That's what rounding only at the end would give."), ("0", "Right."))
  tab = open_at(:result, "(1.5 × 1.75) − 2.5", :ties_up, edge: Edge.cancellation)
  tab.press_in(css("#line"), "right")
  if pick != "0" { tab.press("right") }
  tab.click("Check")
  expect verdict(tab)
    == [headline, "The format stores 0.", "The true total is 0.125, so 0 is 100% too low."]
  expect tab.texts(css(".reason"))[0]
    == "2.625 is exactly halfway. The tie goes to 2.5, whose last bit is 0."
  expect tab.has_text(css(".fused"), "rounding only at the end is what a fused multiply-add does")
}
