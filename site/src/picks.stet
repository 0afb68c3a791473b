// What can be picked on the line: one of the values, or ∞, which comes after the last of them.
import ./format { Tiny, value_count }
import ./numbers { Number }
import ./questions { Answer }

pub type Pick = value(Tiny) | infinity

// The pick this many places along the line, stopping at 0 and at ∞.
pub fn Pick.neighbor(self, places: Int) -> Pick {
  code = places + if self is :value(tiny) { tiny.code } else { value_count }
  if code >= value_count { :infinity } else { :value(Tiny { code: max(code, 0) }) }
}

pub fn Pick.number(self) -> Number {
  if self is :value(tiny) { tiny.number() } else { :infinity }
}

pub fn Pick.answer(self) -> Answer {
  claim result.can_be_given() and result.to_number() == some(@number())

  if self is :value(tiny) { :number(tiny.eighths()) } else { :infinity }
}

// What a line lets someone pick. ∞ can be an answer, but has no bits to show on the format's
// screen.
pub type Pickable = nothing | values | values_and_infinity

pub fn Pickable.allows(self, pick: Pick) -> Bool {
  match self {
    :nothing => false
    :values => pick != :infinity
    :values_and_infinity => true
  }
}
