// Draws a working as a staircase. Each step runs level to its exact result, and then drops to what
// was kept, so any slant is rounding.
import ./line_parts { Flag, caption_room }
import ./numbers { parts_per_eighth }
import ./routes { Route }
import ./sums { Hop }
import ./viewport { Scale, break_point }

pub const lane_height = 98.0
const row_height = 25.0

pub view Lane(scale: Scale, route: Route, top: F64, axis: F64) {
  hops = route.working.hops()
  first_row = top + if hops.size == 1 { 34.0 } else { 22.0 }
  last_row = first_row + F64(hops.size) * row_height
  landing = scale.x_of(route.working.result())

  <g class="lane {route.tone.name}">
    <line class="drop" x1={landing} x2={landing} y1={last_row} y2={axis}/>
    <circle class="landing" cx={landing} cy={axis} r="8"/>
    for index, hop in hops key index {
      <Stair scale={scale} hop={hop} y={first_row + F64(index) * row_height}/>
    }
    <Flag scale={scale} x={landing} y={last_row + 11.0} text={route.caption()}/>
  </g>
}

view Stair(scale: Scale, hop: Hop, y: F64) {
  (from, exact, kept) = (scale.x_of(hop.from), scale.x_of(hop.exact), scale.x_of(hop.kept))

  <line class="run" x1={from} x2={exact} y1={y} y2={y}/>
  <line class="rounding" x1={exact} x2={kept} y1={y} y2={y + row_height}/>
  <circle class="from" cx={from} cy={y} r="3.5"/>
  <path class="exact" d="M {exact} {y - 5.5} l 5.5 5.5 l -5.5 5.5 l -5.5 -5.5 Z"/>

  middle = (from + exact) / 2.0

  if scale.has_room(middle, hop.step.text()) {
    <text class="step" x={middle} y={y - 8.0}>{hop.step.text()}</text>
  }
}

// Where the sum would end if nothing were rounded. A total past the break is drawn there, and
// not at ∞, since any value is closer to it than ∞ is.
pub view TrueTotal(scale: Scale, total: Int, axis: F64) {
  x = scale.x_at(min(F64(total) / F64(parts_per_eighth), F64(break_point)))

  <line class="true-total" x1={x} x2={x} y1={caption_room} y2={axis}/>
}
