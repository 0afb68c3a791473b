import ./drill { after_right_answers }
import ./helpers { written_sums }

test "the same answers and seeds always bring the same questions" {
  asked = after_right_answers(22).attempts.map(it => written_sums(it.example).join(" or "))
  expect asked[..4] == ["9 + 8", "30 + 9", "(28 − 3) − 3", "22 − 9"]
  expect asked[12..] == [
    "18 × 7", "11 × 11", "(4.5 × 3) × 9 or (4.5 × 9) × 3",
    "2.25 × 0.25", "0.5 × 0.125", "(0.5 × 3) × 0.125 or (0.5 × 0.125) × 3",
    "(2 + 0.125) − 2", "(1.75 × 1.5) − 2.5", "(0.875 + 2) − 2.75",
    "2 + 0.625",
  ]
}
