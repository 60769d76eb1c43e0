import ./format

fn between_equal(slope: Slope) -> Side { Side { slope, other: slope, thickness: 1.5 } }

test "between equal pitches a hip isn't shifted, and has the backing that tables give" {
  expect between_equal(0.5).shift() == 0.0
  expect format.angle(between_equal(0.5).backing().angle) == "18.4°"
  expect format.angle(between_equal(1.0).backing().angle) == "30.0°"
}

// Slopes of 1 and 1/2 have squares of 4 to 1, so the 2 1/2" divides into 1/2" and 2".
test "a hip moves toward the shallower face" {
  shallow = Side { slope: 0.5, other: 1.0, thickness: 2.5 }
  expect shallow.shift() == 0.75
  expect shallow.opposite().shift() == -0.75
  expect shallow.backing().width == 2.0
  expect format.angle(shallow.backing().angle) == "11.5°"
  expect format.angle(shallow.opposite().backing().angle) == "39.2°"
}

test "the two bevels take up the whole top, and go equally deep" (side: Side) {
  near = side.backing()
  far = side.opposite().backing()
  expect (near.width + far.width - side.thickness).abs() < 1e-9
  expect (near.depth - far.depth).abs() < 1e-9
}

// The faces' normals are (0, -slope, 1) and (-other, 0, 1).
test "the two bevels add up to the angle between the faces" (side: Side) {
  between = (1.0 / (side.slope.hypot(1.0) * side.other.hypot(1.0))).acos()
  expect (side.backing().angle + side.opposite().backing().angle - between).abs() < 1e-9
}

// Slopes of 1 and 3/4 make 3-4-5 triangles. On level plates, the sides of this hip cross the steep
// wall 1 1/2" from the corner, and the shallow wall 2" from it.
fn raised_by(step: Step) -> Side { Side { slope: 1.0, other: 0.75, thickness: 2.5, step } }

test "a small step moves a hip along the higher wall, and it still straddles the corner" {
  steep = raised_by(0.75)
  shallow = steep.opposite()
  expect not steep.misses_own_wall() and not shallow.misses_own_wall()
  expect (steep.heel_mark(), shallow.heel_mark()) == (2.5, 1.25)
  expect (steep.less_above_seat(), shallow.less_above_seat()) == (0.0, 0.75)
  expect (steep.plate_start(), shallow.plate_start()) == (0.0, 0.0)
}

test "a large step puts both sides on the higher wall, whose plate stops at the nearer" {
  steep = raised_by(5.0)
  shallow = steep.opposite()
  expect not steep.misses_own_wall() and shallow.misses_own_wall()
  expect (format.length(steep.heel_mark()), shallow.heel_mark()) == (`8 3/16"`, 4.0)
  expect (steep.less_above_seat(), shallow.less_above_seat()) == (0.0, 2.0)
  expect (steep.plate_start(), shallow.plate_start()) == (4.0, 0.0)
}
