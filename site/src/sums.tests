import ./helpers { sum }

// The right result, and then those of ties up, chopping, rounding at the end and even spacing.
fn results(text: Str) -> Text {
  Method.all()
    .map(method => sum(text).work(method).map(it => it.result().text()) else "none")
    .join(" ")
}

test "each method gives the answer that was worked out by hand" {
  expect results("9 + 8") == "16 18 16 16 17"
  expect results("16 + 1.5") == "18 18 16 18 18"
  expect results("16 − 1") == "15 15 15 15 16"
  expect results("(16 + 1) + 1") == "16 20 16 18 16"
  expect results("(0.125 + 32) − 32") == "0 0 0 0.125 0"
  expect results("(1.5 + 1.25) + 8") == "11 11 10 11 11"
}

test "each method has its own way past 120" {
  expect results("120 + 0.125") == "120 120 120 120 120"
  expect results("120 + 3.75") == "120 120 120 120 120"
  expect results("120 + 4") == "∞ ∞ 120 ∞ ∞"
  expect results("(60 + 60) + 3") == "120 120 120 120 ∞"
  expect results("(120 + 3) + 3") == "120 120 120 ∞ 120"
  expect results("(64 + 64) − 16") == "∞ ∞ 104 112 ∞"
}

test "a product is worked exactly and then rounded, by each method" {
  expect results("3 × 7") == "20 22 20 20 21"
  expect results("0.25 × 0.25") == "0 0.125 0 0 0"
  expect results("0.375 × 0.5") == "0.25 0.25 0.125 0.25 0.25"
  expect results("11 × 11") == "120 120 120 120 ∞"
  expect results("(1.5 × 1.75) − 2.5") == "0 0.25 0 0.125 0"
  expect results("(1 + 2) × 3") == "9 9 9 9 9"
  expect results("(120 × 8) × 0.125") == "∞ ∞ 15 120 ∞"
}

test "∞ × 0 has no result, but only for a method that got to ∞" {
  expect results("(16 × 8) × 0") == "none none 0 0 none"
  expect results("(11 × 11) × 0") == "0 0 0 0 none"
  expect results("(1 − 2) × 0") == "none none none none none"
}

// README.md's rules for the format and the beliefs, in F64s, which hold all of these numbers
// exactly. NaN stands for a refusal.
fn model(written: Sum, method: Method) -> F64 {
  steps: List<Step> = if written.second is some(second) {
    [written.first, second]
  } else {
    [written.first]
  }

  var total = F64(written.start.eighths()) / 8.0
  for index, step in steps {
    operand = F64(step.operand.eighths()) / 8.0
    exact = match step.operator {
      :plus => total + operand
      :minus => total - operand
      :times => total * operand
    }

    if not (exact >= 0.0) { return F64.nan() }
    gap = model_gap(
      if method == :mistaken(:even_spacing) { F64(written.largest_term()) / 8.0 } else { exact }
    )
    shifter = gap * F64(1 << 52)
    rounded = match method {
      :mistaken(:ties_up) => (exact / gap + 0.5).floor() * gap
      :mistaken(:chopping) => min((exact / gap).floor() * gap, 120.0)
      else => (exact + shifter) - shifter
    }

    is_kept_exact = method == :mistaken(:round_at_end) and index < steps.size - 1
    total = if is_kept_exact { exact } else if rounded > 120.0 { F64.infinity() } else { rounded }
  }

  total
}

fn model_gap(at: F64) -> F64 {
  var gap = 0.125
  while gap < 8.0 and at >= 16.0 * gap { gap *= 2.0 }
  gap
}

test "every method works every sum as a model in real floats does" {
  set_time_limit(5m)
  steps = Tiny.all().flat_map(operand => Operator.all.map(operator => Step { operator, operand }))
  seconds: List<Step?> = steps.map(step => some(step)) + [none]
  for method in Method.all() {
    for start in Tiny.all() {
      for first in steps {
        for second in seconds {
          written = Sum { start, first, second }
          expected = model(written, method)
          match written.work(method)?.result() {
            some(:finite(parts)) => expect F64(parts) / 512.0 == expected
            some(:infinity) => expect expected == F64.infinity()
            none => expect expected.is_nan()
          }
        }
      }
    }
  }
}

test "a sum that goes below zero has no result, even if it would come back" {
  expect results("(1 − 2) + 4") == "none none none none none"
  expect results("(16 + 1) − 18") == "none 0 none none none"
}

test "a sum is written with its grouping, and reordering moves each operator with its operand" {
  expect sum("9 + 0.375").text() == "9 + 0.375"
  expect sum("(16 + 1) − 3").reordered().text() == "(16 − 3) + 1"
}

test "a sum that's written out reads back as the same sum" (written: Sum) {
  expect sum(written.text()) == written
}

test "a single step has no other order" { expect sum("9 − 8").reordered() == sum("9 − 8") }

test "each hop starts from what the one before it kept" {
  working = sum("(16 + 3) − 0.5").work(:right) else panic("it isn't refused")
  hops = working.hops().map(hop => "{hop.from.text()} {hop.exact.text()} {hop.kept.text()}")
  expect hops == ["16 19 20", "20 19.5 20"]
}
