// The hip at one corner: how far it's shifted sideways, and how its top is beveled. Lengths are in
// inches and angles in radians. A slope is a rise divided by its run.

// The lower bounds leave a little room below the least measurements that can be typed.
pub type Slope = F64 where 0.005 <= it <= 20.0
pub type Thickness = F64 where 0.06 <= it <= 12_000.0

// A difference between two plates' heights. The limit is the steepest rise over the longest
// overhang.
pub type Step = F64 where -240_001.0 <= it <= 240_001.0

// One side of a hip, as it's seen from the face on that side.
//
// In plan, put the building's corner at the origin, with x along this face's wall and y square to
// it. This face is z = slope * y, and the other is z = other * x - step. They meet on the hip line,
// which runs in the direction (slope, other), and misses the corner if there's a step.
pub data Side {
  slope: Slope,          // of the face on this side
  other: Slope,          // of the face across the hip
  thickness: Thickness,  // of the hip
  step: Step = 0.0,      // how much higher this face's plate is than the other's
}

pub fn Side.opposite(self) -> Side {
  Side { slope: @other, other: @slope, thickness: @thickness, step: -@step }
}

// The length of (slope, other), which scales that to a unit step along the hip line.
fn Side.diagonal(self) -> F64 { (@slope * @slope + @other * @other).sqrt() }

// The plan distance from the hip line to this side.
//
// Going square to the hip line, a face falls in proportion to the square of its slope. So the edges
// stand equally high if each side's share of the thickness goes by the other's slope squared.
fn Side.width(self) -> F64 {
  @thickness * (@other * @other / (@slope * @slope + @other * @other))
}

// How far the hip's center moves off the hip line toward this face. It's negative if it moves away.
pub fn Side.shift(self) -> F64 { @width() - @thickness / 2.0 }

// The slope of the hip itself, which is the same from either side.
pub fn Side.hip_slope(self) -> F64 { @slope * @other / @diagonal() }

// How far from the corner the hip line crosses this face's wall line. It's negative beyond the
// corner.
fn Side.line_crossing(self) -> F64 { @step / @other }

// The same, for this side of the timber.
pub fn Side.wall_crossing(self) -> F64 { @line_crossing() + @thickness * @other / @diagonal() }

// The run from the wall line to this side, at `x` from the corner. It's negative in the overhang.
pub fn Side.run_at(self, x: F64) -> F64 { (x - @wall_crossing()) * @other / @slope }

// Whether this side passes beyond the corner, and so crosses the other face's wall.
pub fn Side.misses_own_wall(self) -> Bool { @wall_crossing() < 0.0 }

// How far this side's heel is from the corner, along the wall that it crosses.
pub fn Side.heel_mark(self) -> F64 {
  if @misses_own_wall() { @run_at(0.0) } else { @wall_crossing() }
}

// The run from this face's wall line to this side's heel.
pub fn Side.heel_run(self) -> F64 {
  if @misses_own_wall() { @heel_mark() } else { 0.0 }
}

// How far from the corner this face's plate starts, if it's raised. Beyond the hip's far side, it
// would come up through the other face.
pub fn Side.plate_start(self) -> F64 { @opposite().heel_run() }

// The hip's seat is on the higher plate. This is how much less high this side's edge is above the
// seat, at its heel, than a rafter's top is above its own.
pub fn Side.less_above_seat(self) -> F64 { max(-@step, 0.0) - @slope * @heel_run() }

// The hip line's height above this face's wall, square across the timber from the point (x, y).
pub fn Side.hip_height_abreast_of(self, x: F64, y: F64) -> F64 {
  (@slope * (x - @line_crossing()) + @other * y) / @diagonal() * @hip_slope()
}

// The bevel that brings one side of the hip's top down to its face.
pub data Backing {
  angle: F64,  // down from the uncut top
  width: F64,  // across the top, from this side to where the two bevels meet
  depth: F64,  // down the side, square to the top
}

pub fn Side.backing(self) -> Backing {
  plumb_fall = @slope * @slope / @diagonal()

  // The timber is tilted, so the fall is less when it's measured square to its top.
  fall = plumb_fall / (1.0 + @hip_slope() * @hip_slope()).sqrt()
  Backing { angle: fall.atan(), width: @width(), depth: @width() * fall }
}

// The shift is right to a billionth of an inch, for any two pitches and any thickness.
pub proof fn edges_are_level(side: Side) {
  spec slope = side.slope
  spec other = side.other
  spec near = side.thickness / 2.0 + side.shift()
  spec far = side.thickness / 2.0 - side.shift()
  spec diagonal = (slope * slope + other * other).sqrt()

  // Each face is as far below the hip line at its edge of the shifted timber as the other is.
  claim (slope * (near * slope / diagonal) - other * (far * other / diagonal)).abs() <= 1e-9

  // The hip line never leaves the timber, so both faces have a bevel to bear on.
  claim near > 0.0, far > 0.0
}

// How far a mark on the uncut hip stands above this side's face. The mark is `across` from the hip
// line toward this side, and `down` from the top, square to it. The top is level across and holds
// the hip line, so the answer is the same all along the timber.
spec fn Side.height_over_face(self, across: F64, down: F64) -> F64 {
  (slope, other) = (@slope, @other)
  diagonal = (slope * slope + other * other).sqrt()

  // The hip line goes through (slope, other, slope * other), which gives the timber's tilt.
  rise = slope * other / diagonal
  per_run = (1.0 + rise * rise).sqrt()
  up_the_hip = down * rise / per_run
  y = (up_the_hip * other - across * slope) / diagonal
  -down / per_run - slope * y
}

// Both of a bevel's marks lie in its face, to a millionth of an inch, so the cut between them does.
// That holds for the other bevel too, since `side` is any side.
pub proof fn bevel_is_flush(side: Side) {
  spec edge = side.thickness / 2.0 + side.shift()
  spec backing = side.backing()

  claim side.height_over_face(across: edge - backing.width, down: 0.0).abs() <= 1e-6
  claim side.height_over_face(across: edge, down: backing.depth).abs() <= 1e-6
}

// A hip is the same timber from either side, so its two bevels meet on its top.
pub proof fn bevels_meet(side: Side) {
  spec far = side.opposite()

  claim (side.shift() + far.shift()).abs() <= 1e-9
  claim (side.backing().width + far.backing().width - side.thickness).abs() <= 1e-9
}

// Whichever wall a side crosses, that wall's plate reaches its heel.
pub proof fn heel_is_over_a_plate(side: Side) {
  spec crossed = if side.misses_own_wall() { side.opposite() } else { side }

  claim 0.0 <= crossed.plate_start() <= side.heel_mark()

  // The side of the higher plate always sits on it, as high above the seat as a rafter is.
  claim if side.step >= 0.0 { not side.misses_own_wall() and side.less_above_seat() == 0.0 }

  plate_reaches_the_hip(side)
  plate_reaches_the_hip(side.opposite())
}

// A plate starts inside the corner, and leaves no gap between itself and the hip.
pub proof fn plate_reaches_the_hip(side: Side) {
  claim 0.0 <= side.plate_start() <= max(side.wall_crossing(), 0.0)

  spec far = side.opposite()
  spec near_part = side.thickness * side.other / side.diagonal()
  spec far_part = far.thickness * far.other / far.diagonal()
  prove 0.007 <= side.diagonal() <= 29.0, 0.007 <= far.diagonal() <= 29.0
  prove 1e-5 <= near_part <= 1e5, 1e-5 <= far_part <= 1e5
  far_side_crosses_first(side, near_part, far_part)
}

// The last step of that, with each side's distance from the hip line, along its wall, as a number.
proof fn far_side_crosses_first(side: Side, near_part: F64, far_part: F64) {
  spec beyond = -side.step / side.slope + far_part

  require 1e-5 <= near_part <= 1e5, 1e-5 <= far_part <= 1e5

  claim if beyond < 0.0 {
    0.0 <= (0.0 - beyond) * side.slope / side.other <= side.step / side.other + near_part
  }
}
