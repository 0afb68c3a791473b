// The pieces that the number line is drawn from. `axis` is how far down the line itself runs.
import ./format { Tiny }
import ./numbers { Number }
import ./numerals { decimal }
import ./viewport { Scale, Viewport, break_point, character_width, infinity_point }

// The room at the top for each band's caption. Everything else is drawn below it.
pub const caption_room = 22.0

// A band for each stretch that has one gap. The subnormals share theirs with the next exponent.
pub view Bands(scale: Scale, axis: F64) {
  for exponent in 1..format.exponent_count {
    gap = format.gap_for(exponent)
    left = max(scale.x(if exponent == 1 { 0 } else { 8 * gap }), 0.0)
    right = min(scale.x(min(16 * gap, format.largest_in_eighths)), scale.width)
    if right <= left { continue }
    caption = "gap {decimal(gap)}"
    <rect
      class="band"
      class.shaded={exponent % 2 == 1}
      x={left}
      y={caption_room}
      width={right - left}
      height={axis - caption_room}
    />
    if right - left > F64(caption.size) * character_width + 8.0 {
      <path class="bracket" d="M {left + 2.0} {caption_room} v -4 H {right - 2.0} v 4"/>
      <text class="gap" x={(left + right) / 2.0} y="13">{caption}</text>
    }
  }
}

pub view Ticks(scale: Scale, axis: F64) {
  <line class="axis" x1={scale.x(0)} x2={scale.x(format.largest_in_eighths)} y1={axis} y2={axis}/>
  for tiny in scale.values() key tiny.code {
    x = scale.x(tiny.eighths())

    // Dots shrink where the values crowd together.
    room = scale.x(tiny.eighths() + format.gap_at(tiny.eighths())) - x
    <line
      class="tick"
      x1={x}
      x2={x}
      y1={caption_room}
      y2={axis}
      stroke-width={min(room / 3.0, 1.0)}
    />
    <circle
      class="dot"
      class.even={tiny.is_even()}
      cx={x}
      cy={axis}
      r={(room / 3.0).clamp(0.5, 4.5)}
    />
  }
  for tiny in scale.labeled() key tiny.code {
    <text class="label" x={scale.x(tiny.eighths())} y={axis + 23.0}>{decimal(tiny.eighths())}</text>
  }
}

// ∞ has no bits, so it gets a bar where a value has an even or an odd dot.
pub view PastTheEnd(scale: Scale, axis: F64) {
  (end, cut, x) =
    (scale.x(format.largest_in_eighths), scale.x(break_point), scale.x(infinity_point))

  <g class="past-the-end">
    <line class="stub" x1={end + 4.5} x2={cut} y1={axis} y2={axis}/>
    <path d="M {cut - 2.0} {axis + 6.0} l 4 -12 m 4 0 l -4 12"/>
    <line class="tick" x1={x} x2={x} y1={caption_room} y2={axis}/>
    <line class="bar" x1={x} x2={x} y1={axis - 5.0} y2={axis + 5.0}/>
    if scale.has_room(x, "∞") { <text class="label" x={x} y={axis + 23.0}>"∞"</text> }
  </g>
}

// Marks what's picked, or what a click would pick.
pub view Pin(scale: Scale, axis: F64, number: Number, is_picked: Bool) {
  x = scale.x_of(number)
  top = if is_picked { axis - 84.0 } else { axis - 42.0 }

  <g class="pin" class.picked={is_picked}>
    <line x1={x} x2={x} y1={top} y2={axis}/>
    <circle cx={x} cy={axis} r="9"/>
    <Flag scale={scale} x={x} y={top} text={number.text()}/>
  </g>
}

// How much more room the line needs below its labels, when it has a `Yours`.
pub const yours_height = 28.0

// Marks an answer that was given. The lanes fill the space above the line, so its flag hangs below
// the labels, where it can't cover anything.
pub view Yours(scale: Scale, axis: F64, number: Number) {
  x = scale.x_of(number)

  <g class="yours">
    <circle cx={x} cy={axis} r="8"/>
    <line x1={x} x2={x} y1={axis + 29.0} y2={axis + 46.0}/>
    <Flag scale={scale} x={x} y={axis + 46.0} text="yours: {number.text()}"/>
  </g>
}

// A word in a pill, in its parent's color. It slides inward at the edges, so that it stays whole.
pub view Flag(scale: Scale, x: F64, y: F64, text: Str) {
  if not (0.0 <= x <= scale.width) { return }

  half = F64(text.char_count()) * character_width / 2.0 + 9.0
  middle = max(min(x, scale.width - half - 1.0), half + 1.0)

  <g class="flag">
    <rect x={middle - half} y={y - 11.0} width={2.0 * half} height="22" rx="11"/>
    <text x={middle} y={y + 4.5}>{text}</text>
  </g>
}

// The whole line in miniature, with a frame round the part that's shown. Pressing it moves there.
pub view Overview(shown: Viewport, on.center: F64) {
  var is_held = false

  fn center_on(pointer: PointerEvent) { on.center(pointer.x / pointer.width * F64(infinity_point)) }

  <div class="overview" aria-hidden="true">
    <span>"0"</span>
    <svg
      viewBox="0 0 {infinity_point} 24"
      preserveAspectRatio="none"
      on.pointerdown={
        if event.button != 0 { return }
        @is_held = true
        center_on(event)
      }
      on.pointermove={if @is_held { center_on(event) }}
      on.pointerup={@is_held = false}
      on.pointercancel={@is_held = false}
    >
      <rect class="window" x={shown.from} width={shown.span} height="24"/>
      for tiny in Tiny.all() key tiny.code {
        <line x1={tiny.eighths()} x2={tiny.eighths()} y1="6" y2="18"/>
      }
      <line x1={infinity_point} x2={infinity_point} y1="6" y2="18"/>
    </svg>
    <span>"∞"</span>
  </div>
}
