import ./helpers { example, sum }
import ./questions { Example }

// Each edge that has this question, and which of its three it is.
fn places(kind: Kind, text: Str) -> Text {
  question = Question { kind, sum: sum(text) }
  Edge.all
    .filter_map(edge => edge.stage_of(question).map(stage => "{edge.name} {stage + 1}"))
    .join(", ")
}

test "overflow asks for ∞, then for 120, and then for the order that stays on the line" {
  expect places(:result, each("(64 + 64) − 16", "120 + 4", "16 × 8")) == "overflow 1"
  expect places(:result, "11 × 11") == "overflow 2"
  expect places(:order, "(96 + 32) − 16") == "overflow 3"
  expect places(:order, "(96 − 16) + 32") == "overflow 3"
  expect places(:result, "112 + 8") == "" and places(:order, "(96 + 32) + 16") == ""
}

test "underflow is about products alone, that lose something below 1" {
  expect places(:result, "0.375 × 0.5") == "underflow 1"
  expect places(:result, "0.25 × 0.25") == "underflow 2"
  expect places(:order, "(0.125 × 0.5) × 6") == "underflow 3"
  expect places(:order, "(0.125 × 0.5) × 0.25") == ""
  for text in ["0.5 × 0.5", "0 × 3", "0.875 × 1.125", "(0.25 × 0.25) + 0.5", "(1 − 0.75) × 0.25"] {
    expect places(:result, text) == ""
  }
}

test "cancellation stores 0 or at least double, of a true total above 0" {
  expect places(:result, "(2 + 0.125) − 2") == "cancellation 1"
  expect places(:result, "(1.5 × 1.75) − 2.5") == "cancellation 2"
  expect places(:result, "(2 + 0.375) − 2.25") == "cancellation 3"
  expect places(:result, "(0.375 × 0.5) − 0.125") == "cancellation 3"
  expect places(:order, "(2 + 0.125) − 2") == ""
  expect places(:result, "(120 + 8) − 120") == "overflow 1"
  for text in ["(1 + 1) − 2", "(16 + 1.5) − 18", "(16 + 3) − 16", "(18 − 1) − 16"] {
    expect places(:result, text) == ""
  }
}

test "a saved example that doesn't suit its edge isn't loaded" {
  saved = json.encode(example(:result, "16 × 8", :chopping, edge: Edge.overflow))
  expect json.try_decode<Example>(saved)?.edge == some(:overflow)
  expect json.try_decode<Example>(saved.replace("overflow", "underflow")) is none
  expect json.try_decode<Example>(saved.replace(`"overflow"`, "null")) is none
  expect json.try_decode<Example>(saved.replace("chopping", "ties_up")) is none
}
