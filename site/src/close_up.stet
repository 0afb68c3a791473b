// A magnified view of each rounding in a sum: the exact result, between its two neighbors.
import ./format { Eighths, Tiny }
import ./numerals { decimal }
import ./rounding
import ./sums { Hop, Working }
import ./wording

// Where the two neighbors are drawn, in the picture's own units.
const left = 40.0
const right = 220.0
const middle = (left + right) / 2.0
const axis = 44.0

// `working` has to be the right method's, since that's what the words explain.
pub view CloseUps(working: Working, name: Str = "") {
  for index, hop in working.hops() key index {
    <div class="close-up" class.paired={not name.is_empty()}>
      <span class="eyebrow">
        if name.is_empty() { "Step {index + 1}" } else { "{name}, step {index + 1}" }
      </span>
      <h3 class="mono">"{decimal(hop.from)} {hop.step.text()} = {decimal(hop.exact)}"</h3>
      <Neighbors exact={hop.exact}/>
      <p class="reason">{wording.reason(hop.exact)}</p>
      <Binary exact={hop.exact}/>
    </div>
  }
}

view Neighbors(exact: Eighths) {
  (lower, upper, kept) = (format.below(exact), format.above(exact), rounding.nearest(exact))

  <svg viewBox="0 0 260 88" aria-hidden="true">
    <line class="axis" x1="0" x2="260" y1={axis} y2={axis}/>
    if lower == upper {
      <Neighbor tiny={kept} x={middle} is_kept={true}/>
    } else {
      share = F64(exact - lower.eighths()) / F64(upper.eighths() - lower.eighths())
      x = left + (right - left) * share
      goal = if kept == lower { left } else { right }
      <line class="halfway" x1={middle} x2={middle} y1={axis - 9.0} y2={axis + 12.0}/>
      <text class="note" x={middle} y={axis + 25.0}>"halfway"</text>
      <path class="arrow" d="M {x} {axis} Q {(x + goal) / 2.0} {axis - 36.0} {goal} {axis}"/>
      <Neighbor tiny={lower} x={left} is_kept={kept == lower}/>
      <Neighbor tiny={upper} x={right} is_kept={kept == upper}/>
      <path class="exact" d="M {x} {axis - 5.5} l 5.5 5.5 l -5.5 5.5 l -5.5 -5.5 Z"/>
      <text x={x} y="16">{decimal(exact)}</text>
    }
  </svg>
}

view Neighbor(tiny: Tiny, x: F64, is_kept: Bool) {
  bits = numerals.bits(tiny)

  <g class="neighbor" class.kept={is_kept}>
    if is_kept { <circle class="ring" cx={x} cy={axis} r="9"/> }
    <circle class="point" class.even={tiny.is_even()} cx={x} cy={axis} r="4.5"/>
    <text class="value" x={x} y={axis + 25.0}>{decimal(tiny.eighths())}</text>
    <text class="note" x={x} y={axis + 40.0}>
      {bits[..bits.size - 1]}<tspan class="last">{bits[bits.size - 1..]}</tspan>
    </text>
  </g>
}

view Binary(exact: Eighths) {
  if format.is_value(exact) { return }

  (kept, rest) = numerals.binary_cut(exact)

  <p class="faint binary">
    "In binary it's "
    <span class="mono">{kept}<mark>{rest}</mark></span>
    ", and only four bits fit."
  </p>
}
