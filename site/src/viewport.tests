import ./helpers { number, point, tiny }

// With these 1,140 pixels, the whole line has one pixel for each eighth.
fn scale_of(viewport: Viewport) -> Scale { Scale { viewport, width: 1088.0 + 2.0 * margin } }

fn labels(scale: Scale) -> Text {
  scale.labeled().map(it => numerals.decimal(it.eighths())).join(" ")
}

test "the whole line has every value, to scale" {
  scale = scale_of(Viewport.whole())
  expect scale.values().size == 64
  expect scale.x(point("16")) == margin + 128.0
}

test "a click on a value's tick means that value, however the line is zoomed" (a: Tiny, b: Tiny) {
  scale = scale_of(Viewport.around([a.number(), b.number()]))
  expect scale.viewport.has(a.number()) and scale.viewport.has(b.number())
  for value in scale.values() {
    expect scale.pick_at(scale.x(value.eighths())) == some(:value(value))
  }
}

test "a click between two ticks means the nearer" {
  scale = scale_of(Viewport.whole())
  expect scale.pick_at(scale.x(point("67.875"))) == some(:value(tiny("64")))
  expect scale.pick_at(scale.x(point("68.125"))) == some(:value(tiny("72")))
  expect scale.pick_at(scale.x(127 * 8)) == some(:value(tiny("120")))
  expect scale.pick_at(scale.x(129 * 8)) == some(:infinity)
}

test "framing snaps outward to every fourth value" {
  expect Viewport.around([number("9"), number("18")]) == Viewport(64.0, 128.0)
  expect Viewport.around([number("0"), number("120")]) == Viewport.whole()
  expect Viewport.around([number("104"), number(each("121", "240", "∞"))]) == Viewport(768.0, 320.0)
}

test "what's under a gesture stays under it" {
  before = scale_of(Viewport(100.0, 200.0))
  after = scale_of(before.after_gesture(500.0, 40.0, 2.0))
  expect after.viewport.span == 100.0
  expect after.point_at(500.0).is_near(before.point_at(460.0), 0.000_001)
}

test "no run of gestures loses the line" (gestures: List<(i16, i16, u8)>) {
  var viewport = Viewport.whole()
  for (x, dx, tenths) in gestures {
    viewport = scale_of(viewport).after_gesture(F64(x), F64(dx), F64(tenths) / 10.0)
    expect viewport.from >= 0.0 and narrowest <= viewport.span <= widest - viewport.from + 0.000_001
  }
}

test "labels thin out where values crowd, and all come back on zooming in" {
  expect labels(Scale { viewport: Viewport.whole(), width: 392.0 }) == "0 8 16 32 48 64 80 96 112"
  expect labels(scale_of(Viewport(0.0, 6.0))) == "0 0.125 0.25 0.375 0.5 0.625 0.75"
}

test "at any zoom, a label is wholly in sight and clear of the next" (
  from: format.Eighths,
  span: format.Eighths,
  extra_width: u8,
) {
  scale = Scale { viewport: Viewport(F64(from), F64(span)), width: 280.0 + 4.0 * F64(extra_width) }
  var taken = 0.0
  for value in scale.labeled() {
    half = F64(numerals.decimal(value.eighths()).size) * character_width / 2.0
    expect scale.x(value.eighths()) - half >= taken
    taken = scale.x(value.eighths()) + half
  }

  expect taken <= scale.width
}
