import math { pi }

test "a length is written in feet, inches and a reduced fraction" {
  expect length(0.0) == `0"`
  expect length(0.75) == `3/4"`
  expect length(1.5) == `1 1/2"`
  expect length(12.0) == `1' 0"`
  expect length(48.5) == `4' 0 1/2"`
  expect length(147.3125) == `12' 3 5/16"`
  expect length(-14.125) == `-1' 2 1/8"`
}

test "a length is rounded to the nearest sixteenth" {
  expect length(1.031) == `1"`
  expect length(1.03125) == `1 1/16"`
  expect length(1.032) == `1 1/16"`
}

test "rounding carries into the inches and the feet, and drops the sign of zero" {
  expect length(4.99) == `5"`
  expect length(23.99) == `2' 0"`
  expect length(-0.01) == `0"`
}

test "an angle is written in degrees" {
  expect angle(pi / 4.0) == "45.0°"
  expect angle(0.5.atan()) == "26.6°"
}

test "a length rounds to nothing just when it's written as 0" {
  inches = each(0.0, 0.031249999, 0.03125, 0.0625) * each(1.0, -1.0)
  expect rounds_to_nothing(inches) == (length(inches) == `0"`)
}
