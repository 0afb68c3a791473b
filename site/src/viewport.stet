// The stretch of the line that's on screen, and where things fall in it. Floats are fine here,
// since they only place the drawing. No number that's shown comes from one.
import ./format { Tiny }
import ./numbers { Number }
import ./numerals
import ./picks { Pick }
import ./rounding

// The pixels kept clear at each end, so that the labels there aren't cut off.
pub const margin = 26.0

// The width of one character of a label, which is set in a monospace font.
pub const character_width = 8.0

// Past the last value comes a break in the line, and then ∞. These are their places, in eighths.
pub const break_point = 126 * 8
pub const infinity_point = 136 * 8

const label_spacing = 7.0
const widest = F64(infinity_point)
const narrowest = 6.0

// Where a number is drawn, in eighths. Whatever is large enough to overflow is drawn at ∞.
pub fn place(number: Number) -> F64 {
  match number {
    :finite(parts) if parts < rounding.overflow => F64(parts) / F64(numbers.parts_per_eighth)
    else => F64(infinity_point)
  }
}

// `from` and `span` are in eighths.
pub type Viewport { pub readonly from: F64, pub readonly span: F64 }

// The nearest viewport that stays on the line.
pub fn Viewport.new(from: F64, span: F64) -> Viewport {
  allowed_span = span.clamp(narrowest, widest)
  Viewport { from: from.clamp(0.0, widest - allowed_span), span: allowed_span }
}

pub fn Viewport.whole() -> Viewport { Viewport(0.0, widest) }

// Shows the points with room to spare. The ends snap to every fourth value, so that the framing
// doesn't give away which value is the answer. For that, ∞ counts as the value after the last.
pub fn Viewport.around(landmarks: [Number]) -> Viewport {
  points = landmarks.map(it => it.nearest_point())
  lowest = rounding.down(points.min() else 0).code
  highest = rounding.up(points.max() else numbers.largest_in_parts).code
  from = Tiny { code: max(lowest - 1, 0).round_down(4) }.eighths()
  last = (highest + 1).round_up(4)
  to = if last < format.value_count { Int(Tiny { code: last }.eighths()) } else { infinity_point }
  Viewport(F64(from), F64(to - from))
}

pub fn Viewport.can_zoom_in(self) -> Bool { @span > narrowest }
pub fn Viewport.can_zoom_out(self) -> Bool { @span < widest }

pub fn Viewport.has(self, number: Number) -> Bool { @from <= place(number) <= @from + @span }

pub fn Viewport.first_value(self) -> Tiny {
  format.above(@from.ceil().to_int_clamped(0, format.largest_in_eighths))
}

// Zooms in by `factor`, keeping the point `anchor` where it is.
pub fn Viewport.zoomed(self, factor: F64, anchor: F64) -> Viewport {
  if factor <= 0.0 { return Viewport.whole() }
  span = (@span / factor).clamp(narrowest, widest)
  Viewport(anchor - (anchor - @from) * span / @span, span)
}

pub fn Viewport.middle(self) -> F64 { @from + @span / 2.0 }
pub fn Viewport.centered_on(self, point: F64) -> Viewport { Viewport(point - @span / 2.0, @span) }

// The viewport that's this fraction of the way to another.
pub fn Viewport.toward(self, goal: Viewport, progress: F64) -> Viewport {
  Viewport(@from + (goal.from - @from) * progress, @span + (goal.span - @span) * progress)
}

// A viewport as it's drawn across some number of pixels.
pub data Scale { viewport: Viewport, width: F64 }

fn Scale.pixels_an_eighth(self) -> F64 { max(@width - 2.0 * margin, 1.0) / @viewport.span }

pub fn Scale.x_at(self, point: F64) -> F64 {
  margin + (point - @viewport.from) * @pixels_an_eighth()
}

pub fn Scale.x(self, point: Int) -> F64 { @x_at(F64(point)) }
pub fn Scale.x_of(self, number: Number) -> F64 { @x_at(place(number)) }

pub fn Scale.point_at(self, x: F64) -> F64 { @viewport.from + (x - margin) / @pixels_an_eighth() }

// The values that are drawn, including any in the margins.
pub fn Scale.values(self) -> List<Tiny> {
  Tiny.all().filter(tiny => 0.0 <= @x(tiny.eighths()) <= @width)
}

// What a click here means, which is never something that's out of sight.
pub fn Scale.pick_at(self, x: F64) -> Pick? {
  var in_sight = @values().map(tiny => Pick.value(tiny))
  if @x(infinity_point) <= @width { in_sight.push(:infinity) }
  in_sight.min_by(pick => (@x_of(pick.number()) - x).abs().ordered_bits())
}

// The viewport after a gesture that has moved by `dx` to `x`, and spread by `factor`.
pub fn Scale.after_gesture(self, x: F64, dx: F64, factor: F64) -> Viewport {
  grabbed = @point_at(x - dx)
  zoomed = Scale { viewport: @viewport.zoomed(factor, grabbed), width: @width }
  Viewport(zoomed.viewport.from + grabbed - zoomed.point_at(x), zoomed.viewport.span)
}

// The values that have room for a label, from left to right. A label is shown whole or not at all,
// and rounder values get the first claim on the room.
pub fn Scale.labeled(self) -> List<Tiny> {
  var chosen = List<Tiny>()
  for tiny in @values().sorted_by(it => (-min(it.code.trailing_zeros(), 3), it.code)) {
    (left, right) = @label_edges(tiny)
    is_crowded = chosen.any(other => {
      (other_left, other_right) = @label_edges(other)
      left < other_right + label_spacing and other_left < right + label_spacing
    })

    if left >= 0.0 and right <= @width and not is_crowded { chosen.push(tiny) }
  }

  chosen.sorted_by(it => it.code)
}

// Whether text that's centered here is wholly in sight. Part of a number would read as another.
pub fn Scale.has_room(self, x: F64, text: Str) -> Bool {
  half = F64(text.char_count()) * character_width / 2.0
  half <= x <= @width - half
}

fn Scale.label_edges(self, tiny: Tiny) -> (F64, F64) {
  half = F64(numerals.decimal(tiny.eighths()).size) * character_width / 2.0
  (@x(tiny.eighths()) - half, @x(tiny.eighths()) + half)
}
