import ./helpers { example, falling_for }

test "the closing message names just the beliefs that were fallen for" {
  expect closing_message([], []).contains("You never fell for any of the four beliefs.")
  falls = [
    falling_for(example(:result, "16 − 1", :even_spacing)),
    falling_for(example(:result, "9 + 8", :ties_up)),
    falling_for(example(:result, "16 + 1.5", :chopping)),
  ]
  expect closing_message(falls, [])
    .contains("you stopped breaking ties upward, chopping and assuming even spacing.")
}
