import json
import test_tabs { css, open_blank_tab }
import ./beliefs { Method }

with test_tabs

// What the page would save after three answers, one of which is wrong.
fn saved_drill() -> Text {
  var drill = Drill()
  for method in [Method.mistaken(:ties_up), :right, :right] {
    drill.answer(drill.example(), drill.example().answer_by(method))
    drill.advance(1)
  }

  json.encode(drill)
}

type Damage = cut_short | dropped_byte | changed_digit(u8)

fn damaged(text: Str, damage: Damage, place: Int) -> Text {
  at = place % text.size
  match damage {
    :cut_short => text[..at]
    :dropped_byte => text[..at] + text[at + 1..]
    :changed_digit(digit) => {
      found = at + (text.bytes[at..].find_where(byte => byte.is_digit()) else return text)
      "{text[..found]}{digit % 10}{text[found + 1..]}"
    }
  }
}

test "however a save is damaged, the page either has every answer or says that it hasn't" (
  damage: Damage,
  place: u16,
) {
  tab = open_blank_tab()
  tab.store(:local, "drill", damaged(saved_drill(), damage, place))
  tab.visit("/")
  tab.click("History")
  expect (tab.count(css("tbody tr")), tab.count(css(".unreadable"))) is (3, 0) | (0, 1)
}
