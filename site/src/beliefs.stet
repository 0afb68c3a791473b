// The ways that someone might think a sum is worked out.
import json { Json }

// The mistakes that the drill can recognize, in the order that it first tries them.
pub table Belief | title: Str                 | nickname: Str {
  ties_up        | "Breaking ties upward"     | "ties up"
  chopping       | "Chopping"                 | "chopping"
  round_at_end   | "Rounding only at the end" | "round at end"
  even_spacing   | "Assuming even spacing"    | "even spacing"
}

pub Belief is Json

pub type Method = right | mistaken(Belief)

pub fn Method.all() -> List<Method> {
  [Method.right] + Belief.all.map(belief => Method.mistaken(belief))
}
