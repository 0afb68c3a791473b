import ./helpers { sum }

// The right result, and then those of ties up, chopping, rounding at the end and even spacing.
fn results(text: Str) -> Text {
  Method.all()
    .map(method => sum(text).work(method).map(it => it.result().text()) else "off")
    .join(" ")
}

test "each method gives the answer that was worked out by hand" {
  expect results("9 + 8") == "16 18 16 16 17"
  expect results("16 + 1.5") == "18 18 16 18 18"
  expect results("16 − 1") == "15 15 15 15 16"
  expect results("(16 + 1) + 1") == "16 20 16 18 16"
  expect results("(0.125 + 32) − 32") == "0 0 0 0.125 0"
  expect results("(1.5 + 1.25) + 8") == "11 11 10 11 11"
}

test "each method has its own way past 120" {
  expect results("120 + 0.125") == "120 120 120 120 120"
  expect results("120 + 3.75") == "120 120 120 120 120"
  expect results("120 + 4") == "∞ ∞ 120 ∞ ∞"
  expect results("(60 + 60) + 3") == "120 120 120 120 ∞"
  expect results("(120 + 3) + 3") == "120 120 120 ∞ 120"
  expect results("(64 + 64) − 16") == "∞ ∞ 104 112 ∞"
}

test "a sum that goes below zero has no result, even if it would come back" {
  expect results("(1 − 2) + 4") == "off off off off off"
  expect results("(16 + 1) − 18") == "off 0 off off off"
}

test "a sum is written with its grouping, and reordering moves each operator with its operand" {
  expect sum("9 + 0.375").text() == "9 + 0.375"
  expect sum("(16 + 1) − 3").reordered().text() == "(16 − 3) + 1"
}

test "a sum that's written out reads back as the same sum" (written: Sum) {
  expect sum(written.text()) == written
}

test "a single step has no other order" { expect sum("9 − 8").reordered() == sum("9 − 8") }

test "each hop starts from what the one before it kept" {
  working = sum("(16 + 3) − 0.5").work(:right) else panic("it's on the line")
  hops = working.hops().map(hop => "{hop.from.text()} {hop.exact.text()} {hop.kept.text()}")
  expect hops == ["16 19 20", "20 19.5 20"]
}
