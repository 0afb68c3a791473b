// Steps that the page tests share.
import json
import test_tabs { BrowserTab, css, open_tab, wait }
import ./beliefs { Belief }
import ./coach { Attempt }
import ./edges { Edge }
import ./helpers
import ./questions { Example, Kind }

// Opens the page, and lets the line finish zooming in. Few frames keep the tests quick.
pub fn open_page() -> BrowserTab {
  tab = open_tab("/")
  tab.set_frame_rate(5)
  wait(1s)
  tab
}

pub fn labels(tab: BrowserTab) -> List<Text> { tab.texts(css("#line .label")) }

// How far a label's middle is from the line's left edge.
pub fn x_of_label(tab: BrowserTab, label: Str) -> F64 {
  index = labels(tab).find_where(it => it == label) else panic("{label} isn't labeled")
  box = tab.bounding_boxes(css("#line .label"))[index]
  box.x + box.width / 2.0 - tab.bounding_box(css("#line")).x
}

pub fn click_value(tab: BrowserTab, label: Str) {
  tab.point_at(css("#line"), x_of_label(tab, label), 100.0)
  tab.pointer_down()
  tab.pointer_up()
}

pub fn picked(tab: BrowserTab) -> List<Text> { tab.texts(css(".pin.picked text")) }

pub fn answer(tab: BrowserTab, label: Str) {
  click_value(tab, label)
  tab.click("Check")
}

// Enables Check, for a test that doesn't mind whether it's right. A click picks nothing when the
// line is zoomed in between two values, but an arrow key always does.
pub fn pick_anything(
  tab: BrowserTab,
  asked: Example,
  order: Str = "Neither",
  by_click: Bool = false,
) {
  match asked.question.kind {
    :order => tab.click(order)
    :result if by_click => tab.click(css("#line"))
    :result => tab.press_in(css("#line"), "right")
  }
}

pub fn next(tab: BrowserTab) {
  tab.click("Next question")
  wait(1s)
}

pub fn verdict(tab: BrowserTab) -> List<Text> { tab.texts(css("#verdict > *")) }

// Opens a saved drill whose first question is this one.
pub fn open_at(kind: Kind, sum: Str, target: Belief, edge: Edge? = none) -> BrowserTab {
  tab = open_page()
  set_drill(tab, [], helpers.example(kind, sum, target, edge: edge))
  tab
}

// Replaces the saved drill, as another tab might. If `open` is none, the last attempt is explained.
pub fn set_drill(tab: BrowserTab, attempts: List<Attempt>, open: Example?, is_heard: Bool = true) {
  saved = save_text(attempts.map(it => json.encode(it)), json.encode(open))
  tab.store(:local, "drill", saved, is_heard: is_heard)
  wait(1s)
}

// A saved drill, from the JSON of each attempt and of the waiting question.
pub fn save_text(attempts: [Text], open: Str) -> Text {
  "\{\"attempts\":[{attempts.join(",")}],\"open\":{open}}"
}

// Builds a sum such as "(16 + 1) − 3" from the workbench's menus.
pub fn enter_sum(tab: BrowserTab, text: Str) {
  bare = text.replace("(", "").replace(")", "")
  words = bare.words().list()
  toggle = if words.size > 3 { "Add a step" } else { "Remove a step" }
  if tab.is_visible(toggle) { tab.click(toggle) }
  menus = ["First number", "First operation", "Second number", "Second operation", "Third number"]
  for index, word in words { tab.type(menus[index], word) }
}
