import test_tabs { BrowserTab, css, role }
import ./browsing { click_value, open_page, picked }

with test_tabs

fn open_format() -> BrowserTab {
  tab = open_page()
  tab.click("The format")
  tab
}

fn bits(tab: BrowserTab) -> Text { tab.texts(css(".bit")).join("") }

test "flipping bits changes the formula, the pin and the chosen value together" {
  tab = open_format()
  expect bits(tab) == "101001" and tab.texts(css(".formula")) == ["16 × 1.125 = 18"]
  expect tab.texts(css(".recipe")) == ["That's 2^(5 − 1), times 1 + 1/8."]
  tab.click("Bit 5")
  tab.click("Bit 2")
  expect tab.texts(css(".formula")) == ["1 × 1.625 = 1.625"] and picked(tab) == ["1.625"]
  tab.click("Bit 3")
  expect tab.texts(css(".formula")) == ["1 × 0.625 = 0.625"]
  expect tab.has_text(css(".recipe"), "subnormal")
  expect tab.texts(css(".stretch [aria-pressed=true]")) == ["0.625"]
}

test "a value that's chosen on the line or from the list shows its bits" {
  tab = open_format()
  click_value(tab, "120")
  expect bits(tab) == "111111"
  tab.click(role(:button, "3.25"))
  expect bits(tab) == "010101"
}

test "every value is listed in full, with the gap of its stretch" {
  tab = open_format()
  values = tab.texts(css(".stretch button"))
  expect values.size == 64
  expect values[8..16].join(" ") == "1 1.125 1.25 1.375 1.5 1.625 1.75 1.875"
  expect values[56..].join(" ") == "64 72 80 88 96 104 112 120"
  expect tab.texts(css(".stretch > span")) == [
    "000 gap 0.125", "001 gap 0.125", "010 gap 0.25", "011 gap 0.5",
    "100 gap 1", "101 gap 2", "110 gap 4", "111 gap 8",
  ]
}

test "∞ is on the line, but has no bits to choose, and the screen says so" {
  tab = open_format()
  expect tab.has_text(css(".infinity"), "it has no bit pattern, and is never an operand")
  click_value(tab, "∞")
  expect bits(tab) == "101001" and tab.texts(css(".pin text")) == ["18"]
  click_value(tab, "120")
  tab.press("right")
  expect bits(tab) == "111111" and picked(tab) == ["120"]
}
