import ./format

fn between_equal(slope: Slope) -> Side { Side { slope, other: slope, thickness: 1.5 } }

test "between equal pitches a hip isn't shifted, and has the backing that tables give" {
  expect between_equal(0.5).shift() == 0.0
  expect format.angle(between_equal(0.5).backing().angle) == "18.4°"
  expect format.angle(between_equal(1.0).backing().angle) == "30.0°"
}

// Slopes of 1 and 1/2 have squares of 4 to 1, so the 2 1/2" divides into 1/2" and 2".
test "a hip moves toward the shallower face" {
  shallow = Side { slope: 0.5, other: 1.0, thickness: 2.5 }
  expect shallow.shift() == 0.75
  expect shallow.opposite().shift() == -0.75
  expect shallow.backing().width == 2.0
  expect format.angle(shallow.backing().angle) == "11.5°"
  expect format.angle(shallow.opposite().backing().angle) == "39.2°"
}

test "the two bevels take up the whole top, and go equally deep" (side: Side) {
  near = side.backing()
  far = side.opposite().backing()
  expect (near.width + far.width - side.thickness).abs() < 1e-9
  expect (near.depth - far.depth).abs() < 1e-9
}

// The faces' normals are (0, -slope, 1) and (-other, 0, 1).
test "the two bevels add up to the angle between the faces" (side: Side) {
  between = (1.0 / (side.slope.hypot(1.0) * side.other.hypot(1.0))).acos()
  expect (side.backing().angle + side.opposite().backing().angle - between).abs() < 1e-9
}
