// Saving the drill, and then opening saves that are damaged or old.
import json
import test_tabs { BrowserTab, css, wait }
import ./beliefs { Method }
import ./browsing { next, open_page, save_text, set_drill, verdict }
import ./helpers { example, falling_for, getting_right }

with test_tabs

test "answering, moving on and reloading lose nothing from a long drill" {
  tie = example(:result, "9 + 8", :ties_up)
  other = example(:result, "16 + 1.5", :chopping)
  tab = open_page()
  set_drill(tab, [falling_for(tie)] + List.filled(1000, getting_right(other)), other)
  browsing.answer(tab, "18")
  next(tab)
  tab.reload()
  expect tab.texts(css(".progress span")) == ["Question 1003", "1001 of 1002 right"]
  expect tab.texts(css(".finding")) == ["Suspected", "Ruled out", "Not tried yet", "Not tried yet"]
}

test "the drill goes on when the browser can't save it" {
  tab = open_page()
  tab.set_storage_full(true)
  browsing.answer(tab, "16")
  expect verdict(tab)[0] == "Right."
  next(tab)
  expect tab.texts(css(".progress span")) == ["Question 2", "1 of 1 right"]
}

test "a damaged save starts a fresh drill" {
  tab = open_page()
  tab.store(:local, "drill", `{"attempts":[]}`)
  tab.reload()
  expect tab.texts(css(".equation")) == ["9 + 8 → ?"]
}

test "when one saved example is no longer valid, the page says that the answers couldn't be read" {
  tab = open_page()
  browsing.answer(tab, "18")
  intact = tab.stored(:local, "drill") else panic("nothing was saved")
  tab.store(:local, "drill", intact.replace("ties_up", "chopping"))  // Chopping gets 9 + 8 right.
  tab.reload()
  expect tab.texts(css(".progress span")) == ["Question 1"]
  expect tab.texts(css(".unreadable"))
    == ["Your saved answers couldn't be read, so this is a new drill."]

  wait(1s)
  browsing.answer(tab, "16")
  expect verdict(tab)[0] == "Right." and tab.count(css(".unreadable")) == 0
}

// What the page would save after two answers, one of which is wrong.
fn saved_drill() -> Text {
  var drill = Drill()
  for method in [Method.mistaken(:ties_up), :right] {
    drill.answer(drill.example(), drill.example().answer_by(method))
    drill.advance(1)
  }

  json.encode(drill)
}

// The text cut short at this place, without the byte that's there, and with any other digit there.
fn damaged(text: Str, at: Int) -> List<Text> {
  var versions: List<Text> = [text[..at], text[..at] + text[at + 1..]]
  if text[at].is_digit() {
    for digit in 0..10 { versions.push("{text[..at]}{digit}{text[at + 1..]}") }
  }

  versions
}

test "however a save is damaged, the page either has every answer or says that it hasn't" {
  set_time_limit(120s)
  intact = saved_drill()
  tab = open_page()
  tab.click("History")
  for at in 0..intact.size by 5 {
    for version in damaged(intact, at) {
      tab.store(:local, "drill", none)  // This makes the tab forget, and is quicker than a reload.
      tab.store(:local, "drill", version)
      expect (tab.count(css("tbody tr")), tab.count(css(".unreadable"))) is (2, 0) | (0, 1)
    }
  }
}

test "a tab that's open when the save is damaged keeps its answers, and saves them again" {
  tab = open_page()
  tab.store(:local, "drill", saved_drill())
  tab.store(:local, "drill", "")
  expect tab.count(css(".unreadable")) == 0
  tab.press_in(css("#line"), "right")
  tab.click("Check")
  tab.reload()
  tab.click("History")
  expect tab.count(css("tbody tr")) == 3
}

fn open_old_save(attempts: [Text], open: Str) -> BrowserTab {
  tab = open_page()
  tab.store(:local, "drill", save_text(attempts, open))
  tab.reload()
  wait(1s)
  tab
}

// These were saved when no question about chopping had a tie. They answer 9 + 8 rightly, chop
// 52 + 3, and then get 30 + 9 and (28 + 7) − 6 right.
const early_attempts: List<Text> = [
  `{"example":{"question":{"kind":"result","sum":{"start":{"code":33},"first":{"operator":"plus","operand":{"code":32}}}},"target":"ties_up"},"answer":{"number":128}}`,
  `{"example":{"question":{"kind":"result","sum":{"start":{"code":53},"first":{"operator":"plus","operand":{"code":20}}}},"target":"chopping"},"answer":{"number":416}}`,
  `{"example":{"question":{"kind":"result","sum":{"start":{"code":47},"first":{"operator":"plus","operand":{"code":33}}}},"target":"chopping"},"answer":{"number":320}}`,
  `{"example":{"question":{"kind":"result","sum":{"start":{"code":46},"first":{"operator":"plus","operand":{"code":30}},"second":{"operator":"minus","operand":{"code":28}}}},"target":"chopping"},"answer":{"number":240}}`,
]

const early_question = `{"question":{"kind":"result","sum":{"start":{"code":53},"first":{"operator":"plus","operand":{"code":17}}}},"target":"chopping"}`

test "an early save keeps its answers and its question, and three sums with no tie still count" {
  tab = open_old_save(early_attempts, early_question)
  expect tab.texts(css(".equation")) == ["52 + 2.25 → ?"]
  expect tab.texts(css(".finding")) == ["Checking", "Suspected", "Not tried yet", "Not tried yet"]
  browsing.answer(tab, "56")
  next(tab)
  tab.reload()
  expect tab.texts(css(".finding")) == ["Checking", "Ruled out", "Not tried yet", "Not tried yet"]
  tab.click("History")
  expect tab.texts(css("tbody td:nth-child(3)")) == ["56", "30", "40", "52", "16"]
}

// These were saved before there were edges, by someone who was never wrong.
const first_round: List<Text> = [
  `{"example":{"question":{"kind":"result","sum":{"start":{"code":33},"first":{"operator":"plus","operand":{"code":32}}}},"target":"ties_up"},"answer":{"number":128}}`,
  `{"example":{"question":{"kind":"result","sum":{"start":{"code":53},"first":{"operator":"plus","operand":{"code":20}}}},"target":"chopping"},"answer":{"number":448}}`,
  `{"example":{"question":{"kind":"result","sum":{"start":{"code":41},"first":{"operator":"plus","operand":{"code":20}},"second":{"operator":"plus","operand":{"code":33}}}},"target":"round_at_end"},"answer":{"number":224}}`,
  `{"example":{"question":{"kind":"result","sum":{"start":{"code":48},"first":{"operator":"minus","operand":{"code":28}}}},"target":"even_spacing"},"answer":{"number":208}}`,
  `{"example":{"question":{"kind":"result","sum":{"start":{"code":53},"first":{"operator":"minus","operand":{"code":28}},"second":{"operator":"minus","operand":{"code":28}}}},"target":"ties_up"},"answer":{"number":320}}`,
  `{"example":{"question":{"kind":"result","sum":{"start":{"code":32},"first":{"operator":"minus","operand":{"code":8}},"second":{"operator":"plus","operand":{"code":52}}}},"target":"chopping"},"answer":{"number":448}}`,
  `{"example":{"question":{"kind":"order","sum":{"start":{"code":30},"first":{"operator":"plus","operand":{"code":44}},"second":{"operator":"minus","operand":{"code":26}}}},"target":"round_at_end"},"answer":{"choice":"reordered"}}`,
  `{"example":{"question":{"kind":"result","sum":{"start":{"code":42},"first":{"operator":"plus","operand":{"code":16}},"second":{"operator":"minus","operand":{"code":33}}}},"target":"even_spacing"},"answer":{"number":104}}`,
  `{"example":{"question":{"kind":"order","sum":{"start":{"code":37},"first":{"operator":"plus","operand":{"code":24}},"second":{"operator":"plus","operand":{"code":51}}}},"target":"ties_up"},"answer":{"choice":"neither"}}`,
  `{"example":{"question":{"kind":"result","sum":{"start":{"code":25},"first":{"operator":"plus","operand":{"code":2}}}},"target":"chopping"},"answer":{"number":40}}`,
  `{"example":{"question":{"kind":"order","sum":{"start":{"code":54},"first":{"operator":"plus","operand":{"code":38}},"second":{"operator":"plus","operand":{"code":26}}}},"target":"round_at_end"},"answer":{"choice":"reordered"}}`,
  `{"example":{"question":{"kind":"order","sum":{"start":{"code":50},"first":{"operator":"plus","operand":{"code":47}},"second":{"operator":"plus","operand":{"code":26}}}},"target":"even_spacing"},"answer":{"choice":"reordered"}}`,
]

const practice_question = `{"question":{"kind":"result","sum":{"start":{"code":34},"first":{"operator":"minus","operand":{"code":23}}}},"target":"ties_up"}`

test "a finished drill from before the edges opens at its question, and goes on to overflow" {
  tab = open_old_save(first_round, practice_question)
  expect tab.texts(css(".progress span, .equation"))
    == ["Question 13", "12 of 12 right", "10 − 3.75 → ?"]
  expect tab.texts(css(".finding")) == ["Ruled out", "Ruled out", "Ruled out", "Ruled out"]
  expect tab.texts(css(".so-far")) == ["Not tried yet", "Not tried yet", "Not tried yet"]
  browsing.answer(tab, "6")
  next(tab)
  expect tab.has_text(css(".second-round"), "overflow")
  browsing.answer(tab, "∞")
  expect tab.texts(css(".so-far")) == ["1 of 3", "Not tried yet", "Not tried yet"]
}

// These were saved when a sum could come straight back exchanged. They pass overflow and underflow,
// and then give 0.125 for (2 + 0.125) − 2.
const second_round_attempts: List<Text> = [
  `{"example":{"question":{"kind":"result","sum":{"start":{"code":41},"first":{"operator":"times","operand":{"code":30}}}},"target":"chopping","edge":"overflow"},"answer":"infinity"}`,
  `{"example":{"question":{"kind":"result","sum":{"start":{"code":35},"first":{"operator":"times","operand":{"code":35}}}},"target":"even_spacing","edge":"overflow"},"answer":{"number":960}}`,
  `{"example":{"question":{"kind":"order","sum":{"start":{"code":25},"first":{"operator":"times","operand":{"code":20}},"second":{"operator":"times","operand":{"code":33}}}},"target":"round_at_end","edge":"overflow"},"answer":{"choice":"reordered"}}`,
  `{"example":{"question":{"kind":"result","sum":{"start":{"code":17},"first":{"operator":"times","operand":{"code":2}}}},"target":"ties_up","edge":"underflow"},"answer":{"number":4}}`,
  `{"example":{"question":{"kind":"result","sum":{"start":{"code":4},"first":{"operator":"times","operand":{"code":1}}}},"target":"ties_up","edge":"underflow"},"answer":{"number":0}}`,
  `{"example":{"question":{"kind":"order","sum":{"start":{"code":4},"first":{"operator":"times","operand":{"code":20}},"second":{"operator":"times","operand":{"code":1}}}},"target":"round_at_end","edge":"underflow"},"answer":{"choice":"as_written"}}`,
  `{"example":{"question":{"kind":"result","sum":{"start":{"code":16},"first":{"operator":"plus","operand":{"code":1}},"second":{"operator":"minus","operand":{"code":16}}}},"target":"round_at_end","edge":"cancellation"},"answer":{"number":1}}`,
]

const exchanged_question = `{"question":{"kind":"result","sum":{"start":{"code":1},"first":{"operator":"plus","operand":{"code":16}},"second":{"operator":"minus","operand":{"code":16}}}},"target":"round_at_end","edge":"cancellation"}`

test "a save whose waiting question is the last one exchanged still opens at that question" {
  tab = open_old_save(first_round + second_round_attempts, exchanged_question)
  expect tab.count(css(".unreadable")) == 0
  expect tab.texts(css(".progress span, .equation"))
    == ["Question 20", "18 of 19 right", "(0.125 + 2) − 2 → ?"]
  expect tab.texts(css(".finding")) == ["Ruled out", "Ruled out", "Ruled out", "Ruled out"]
  expect tab.texts(css(".so-far")) == ["Passed", "Passed", "0 of 3"]
  browsing.answer(tab, "0")
  expect verdict(tab)[0] == "Right."
  next(tab)
  expect tab.texts(css(".progress span")) == ["Question 21", "19 of 20 right"]
}
