import ./helpers { number }

test "a mistaken result is measured from the right one" {
  asked = helpers.sum("(1 + 2) − 3")
  expect comparison(asked, number("1.5"), number("1.75")) == "0.25 too low"
  expect comparison(asked, none, number("2")) == "leaves the line"
  expect comparison(asked, number("∞"), number("120")) == "overflows"
  expect comparison(asked, number("120"), number("∞")) == "misses the overflow"
}
