// The zoomable line, which has a tick for every value in the format, and a place for ∞.
import page
import extra/gestures
import extra/zoomable/buttons
import ./format
import ./lanes { Lane, TrueTotal, lane_height }
import ./line_parts { Bands, Overview, PastTheEnd, Pin, Ticks, Yours, caption_room, yours_height }
import ./numbers { Number }
import ./numerals { decimal }
import ./picks { Pick, Pickable }
import ./routes { Route }
import ./viewport { Scale, Viewport, place }

const flight_ms = 550.0
const label_room = 30.0

// The line starts out whole, and flies in to `home`. It flies back there when it's answered. Only
// one can be on the page at a time, and the element whose id is "subject" says what it's showing.
pub view NumberLine(
  home: Viewport,
  picked: Pick?,
  pickable: Pickable,
  on.pick: Pick,
  on.confirm,
  routes: [Route] = [],
  true_total: Int? = none,
  is_answered: Bool = false,
  yours: Number? = none,
) {
  var shown = Viewport.whole()
  var goal = Viewport.whole()
  var width = 800.0
  var pointers = gestures.Pointers.new()
  var hover_x: F64? = none

  live axis = caption_room + F64(max(routes.size, 2)) * lane_height + 8.0
  live height = @axis + label_room + if yours is none { 0.0 } else { yours_height }
  live scale = Scale { viewport: @shown, width: @width }
  live can_pick = pickable != :nothing
  live hovered = if @can_pick and @hover_x is some(x) { @scale.pick_at(x) } else { none }

  task measure {
    await page.watch_rect("#line", box => @width = box?.width else @width)
  }

  task go_home {
    restart on home

    @goal = home
  }

  task show_workings {
    run while is_answered

    @goal = home
  }

  task fly {
    restart on @goal

    if Window.matches_media("(prefers-reduced-motion: reduce)") { @shown = @goal }
    origin = @shown
    started = await Window.next_frame()
    while @shown != @goal {
      progress = (await Window.next_frame() - started) / flight_ms
      @shown = if progress < 1.0 { origin.toward(@goal, ease(progress)) } else { @goal }
    }
  }

  // A value that's picked by a key or a button may be out of sight.
  task follow_pick {
    restart on picked

    number = picked?.number() else return
    if not @goal.has(number) { @goal = @goal.centered_on(place(number)) }
  }

  fn jump(viewport: Viewport) { (@shown, @goal) = (viewport, viewport) }

  fn follow(motion: gestures.Motion) {
    jump(@scale.after_gesture(motion.x, motion.dx, motion.scale))
  }

  fn zoom(factor: F64) {
    anchor = if picked is some(pick) and @goal.has(pick.number()) {
      place(pick.number())
    } else {
      @goal.middle()
    }

    @goal = @goal.zoomed(factor, anchor)
  }

  fn try_pick(pick: Pick) {
    if pickable.allows(pick) { on.pick(pick) }
  }

  fn step(by: Int) {
    if @can_pick {
      try_pick(picked?.neighbor(by) else Pick.value(@goal.first_value()))
    } else {
      @goal = @goal.centered_on(@goal.middle() + F64(by) * @goal.span / 5.0)
    }
  }

  fn press_key(key: KeyEvent) {
    if key.ctrl or key.meta or key.alt { return }
    match key.key {
      "ArrowLeft" | "ArrowDown" => step(-1)
      "ArrowRight" | "ArrowUp" => step(1)
      "+" | "=" => zoom(2.0)
      "-" => zoom(0.5)
      "0" => zoom(0.0)
      "Enter" => on.confirm()
      else => return
    }

    key.prevent_default()
  }

  <div class="number-line">
    <div
      id="line"
      class.pickable={@can_pick}
      tabindex="0"
      role={if @can_pick { "slider" } else { "group" }}
      aria-label="Number line"
      aria-describedby="subject"
      aria-valuemin={if @can_pick { some("0") } else { none }}
      aria-valuemax={if @can_pick { some(decimal(format.largest_in_eighths)) } else { none }}
      aria-valuenow={
        if picked is some(:value(tiny)) { some(decimal(tiny.eighths())) } else { none }
      }
      aria-valuetext={if picked is some(:infinity) { some("infinity") } else { none }}
      on.pointerdown={if event.button == 0 { @pointers.press(event) }}
      on.pointermove={
        @hover_x = if event.touch { none } else { some(event.x) }
        if @pointers.move(event) is some(motion) { follow(motion) }
      }
      on.pointerup={
        if @pointers.lift(event) and @scale.pick_at(event.x) is some(pick) { try_pick(pick) }
      }
      on.pointercancel={@pointers.cancel(event)}
      on.pointerleave={@hover_x = none}
      on.wheel={
        viewport = turn_wheel(@scale, event) else return
        event.prevent_default()
        jump(viewport)
      }
      on.keydown={press_key(event)}
    >
      <svg width="100%" height={@height} aria-hidden="true">
        <Bands scale={@scale} axis={@axis}/>
        <Ticks scale={@scale} axis={@axis}/>
        <PastTheEnd scale={@scale} axis={@axis}/>
        if true_total is some(total) { <TrueTotal scale={@scale} total={total} axis={@axis}/> }
        for index, route in routes key index {
          <Lane
            scale={@scale}
            route={route}
            top={caption_room + F64(index) * lane_height}
            axis={@axis}
          />
        }
        if yours is some(number) { <Yours scale={@scale} axis={@axis} number={number}/> }
        if @hovered is some(pick) and pickable.allows(pick) and @hovered != picked {
          <Pin scale={@scale} axis={@axis} number={pick.number()} is_picked={false}/>
        }
        if picked is some(pick) {
          <Pin scale={@scale} axis={@axis} number={pick.number()} is_picked={true}/>
        }
      </svg>
    </div>
    <div class="controls">
      <Overview shown={@shown} on.center={jump(@shown.centered_on(value))}/>
      <div class="zoom">
        <buttons.Buttons
          can_zoom_in={@goal.can_zoom_in()}
          can_zoom_out={@goal.can_zoom_out()}
          on.zoom={zoom(value)}
        />
      </div>
    </div>
    <Legend has_routes={not routes.is_empty()} has_total={true_total is not none}/>
  </div>
}

view Legend(has_routes: Bool, has_total: Bool) {
  <ul class="legend">
    <li><i class="even"></i>"even: last bit 0"</li>
    <li><i></i>"odd: last bit 1"</li>
    if has_routes {
      <li><i class="exact"></i>"exact result, before rounding"</li>
    }
    if has_total { <li><i class="total"></i>"true total"</li> }
    <li class="hint">"Drag to pan. Pinch or Ctrl-scroll to zoom."</li>
  </ul>
}

// Where a turn of the wheel takes the line, or none if it's left to scroll the page.
fn turn_wheel(scale: Scale, wheel: PointerEvent) -> Viewport? {
  if not (wheel.ctrl or wheel.meta or wheel.dx.abs() > wheel.dy.abs()) { return none }
  motion = gestures.wheel(wheel)
  scale.after_gesture(motion.x, motion.dx, motion.scale)
}

fn ease(progress: F64) -> F64 { 1.0 - (1.0 - progress).powi(3) }
