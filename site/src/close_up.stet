// A magnified view of each rounding in a sum: the exact result, between its two neighbors.
import ./numbers { Number, largest_in_parts }
import ./numerals
import ./rounding
import ./sums { Hop, Working }
import ./wording

// Where the two neighbors are drawn, in the picture's own units.
const left = 40.0
const right = 220.0
const middle = (left + right) / 2.0
const axis = 44.0

// ∞ is drawn where 128 would be, so that 124 is halfway to it.
const next_power = 128 * numbers.one_in_parts

// `working` has to be the right method's, since that's what the words explain.
pub view CloseUps(working: Working, name: Str = "") {
  for index, hop in working.hops() key index {
    <div class="close-up" class.paired={not name.is_empty()}>
      <span class="eyebrow">
        if name.is_empty() { "Step {index + 1}" } else { "{name}, step {index + 1}" }
      </span>
      <h3 class="mono">"{hop.from.text()} {hop.step.text()} = {hop.exact.text()}"</h3>
      <Neighbors exact={hop.exact}/>
      <p class="reason">{wording.reason(hop.exact)}</p>
      <Binary exact={hop.exact}/>
    </div>
  }
}

view Neighbors(exact: Number) {
  <svg viewBox="0 0 260 88" aria-hidden="true">
    <line class="axis" x1="0" x2="260" y1={axis} y2={axis}/>
    match exact {
      :finite(_) if exact.is_value() => <Neighbor number={exact} x={middle} is_kept={true}/>
      :finite(parts) if parts < next_power => <Between exact={parts}/>
      :finite(parts) => {
        <Neighbor number={Number.infinity} x={right} is_kept={true}/>
        <Rounded exact={parts} x={middle} goal={right}/>
      }
      :infinity => <Neighbor number={Number.infinity} x={middle} is_kept={true}/>
    }
  </svg>
}

view Between(exact: Int) {
  lower = rounding.down(min(exact, largest_in_parts))
  upper: Number = if exact > largest_in_parts { :infinity } else { rounding.up(exact).number() }
  end = if upper is :finite(parts) { parts } else { next_power }
  x = left + (right - left) * F64(exact - lower.parts()) / F64(end - lower.parts())
  goes_up = rounding.stored(exact) == upper

  <line class="halfway" x1={middle} x2={middle} y1={axis - 9.0} y2={axis + 12.0}/>
  <text class="note" x={middle} y={axis + 25.0}>"halfway"</text>
  <Neighbor number={lower.number()} x={left} is_kept={not goes_up}/>
  <Neighbor number={upper} x={right} is_kept={goes_up}/>
  <Rounded exact={exact} x={x} goal={if goes_up { right } else { left }}/>
}

view Rounded(exact: Int, x: F64, goal: F64) {
  <path class="arrow" d="M {x} {axis} Q {(x + goal) / 2.0} {axis - 36.0} {goal} {axis}"/>
  <path class="exact" d="M {x} {axis - 5.5} l 5.5 5.5 l -5.5 5.5 l -5.5 -5.5 Z"/>
  <text x={x} y="16">{numerals.decimal_of_parts(exact)}</text>
}

// `number` is a value or ∞.
view Neighbor(number: Number, x: F64, is_kept: Bool) {
  <g class="neighbor" class.kept={is_kept}>
    if is_kept { <circle class="ring" cx={x} cy={axis} r="9"/> }
    <text class="value" x={x} y={axis + 25.0}>{number.text()}</text>
    if number is :finite(parts) {
      tiny = rounding.down(parts)
      bits = numerals.bits(tiny)
      <circle class="point" class.even={tiny.is_even()} cx={x} cy={axis} r="4.5"/>
      <text class="note" x={x} y={axis + 40.0}>
        {bits[..bits.size - 1]}<tspan class="last">{bits[bits.size - 1..]}</tspan>
      </text>
    } else {
      <line class="bar" x1={x} x2={x} y1={axis - 5.0} y2={axis + 5.0}/>
      <text class="note" x={x} y={axis + 40.0}>"no bits"</text>
    }
  </g>
}

view Binary(exact: Number) {
  :finite(parts) = exact else return

  if exact.is_value() or parts >= rounding.overflow { return }

  (kept, rest) = numerals.binary_cut(parts)

  <p class="faint binary">
    "In binary it's "
    <span class="mono">{kept}<mark>{rest}</mark></span>
    if parts < numbers.one_in_parts {
      ", and only three places fit."
    } else {
      ", and only four bits fit."
    }
  </p>
}
