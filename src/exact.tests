// A slow model of the rules that give a yes or a no. It works in whole numbers, so it knows when a
// roof is exactly on a rule's edge. It shares no formula with the program.

import big { Integer }
import ./measure { Inches }
import ./roof { Face, Roof, neighbors }

// Where a rule's answer changes.
pub type RuleEdge =
  | peak_at_wall
  | board_at_wall
  | common_at_corner  // A face's first common has its side on the building's corner.
  | hip_at_wall       // A hip's side meets that common over the wall.
  | jack_at_common    // A jack's long point touches the other face's common.
  | jack_at_eave      // Its short point is on the eave.
  | jack_at_wall      // Its long point is over the wall.
  | jack_at_corner    // Its long edge goes through the building's corner.
  | hip_at_commons    // A hip's side goes into the corner between the two faces' commons.

// An edge on one face, at its corner with `neighbor`. Jacks are counted from the common.
pub data Spot { edge: RuleEdge, face: Face, neighbor: Face, jack: Int = 1 }

// What's listed for one face, at one of its corners.
pub data CornerAnswer { jacks: Int, heels: Int, hip_misses_common: Bool }

pub type Answer =
  | rafters_overlap
  | no_peak(Face)
  | no_commons(Face)
  | no_corner(Face, Face)
  | jack_hits_common(Face, Face)
  | listed(List<CornerAnswer>)  // in the order of `corners`

// A roof is off an edge by under a ten-millionth of an inch, so it may get either answer.
pub type TooClose {}

// Lengths are counted in parts, with `scale` of them in a millionth of an inch. That's enough for
// every division to come out even. A height is a length times a pitch.
pub type Exact { roof: Roof, scale: Integer }

pub fn Exact.new(roof: Roof) -> Exact {
  [north, east, south, west] =
    Face.all.map(face => roof.pitch(face).units) else panic("it has four faces")
  var scale = Integer.from_int(4)
  for factor in [north, east, south, west, north + south, east + west] {
    scale = scale.mul_int(factor)
  }

  Exact { roof, scale }
}

fn divide(whole: Integer, divisor: Int) -> Integer {
  division = whole.div_rem_floor(Integer.from_int(divisor)) else panic("it's not zero")
  expect division.remainder.is_zero()
  division.quotient
}

fn Exact.parts(self, inches: Inches) -> Integer { @scale.mul_int(inches.units) }

fn Exact.inches(self, parts: Integer) -> F64 {
  parts.divide_to_float(@parts(1)) else panic("it's in range")
}

fn Exact.pitch(self, face: Face) -> Int { @roof.pitch(face).units }

// How far outside the walls the hip lines start.
fn Exact.margin(self) -> Inches {
  if @roof.even_overhang { @roof.overhang } else { 0 }
}

// A face's height above where the hip lines start, at `run` in from its wall.
fn Exact.height(self, face: Face, run: Integer) -> Integer {
  run.add(@parts(@margin())).mul_int(@pitch(face))
}

// How high a face's two neighbors would meet.
fn Exact.meeting_height(self, face: Face) -> Integer {
  (a, b) = (@pitch(neighbors(face).0), @pitch(neighbors(face).1))
  divide(@parts(@roof.wall_length(face) + @margin() * 2).mul_int(a * b), a + b)
}

// From a face's wall to the peak.
fn Exact.run(self, face: Face) -> Integer {
  (a, b) = (@meeting_height(:north), @meeting_height(:east))
  divide(if a.compare(b) < 0 { a } else { b }, @pitch(face)).sub(@parts(@margin()))
}

// The length of a face's top, which is the ridge or a point.
fn Exact.top(self, face: Face) -> Integer {
  @parts(@roof.wall_length(face)).sub(@run(neighbors(face).0)).sub(@run(neighbors(face).1))
}

// From a face's corner with `neighbor` to the near side of its first common.
fn Exact.common(self, face: Face, neighbor: Face) -> Integer {
  (top, thickness) = (@top(face), @parts(@roof.rafter_thickness))
  jut = if top.compare(thickness) < 0 { thickness.sub(top) } else { thickness }
  @run(neighbor).sub(divide(jut, 2))
}

// From the corner to a jack's short edge.
fn Exact.short_edge(self, spot: Spot) -> Integer {
  @common(spot.face, spot.neighbor).sub(@parts(@roof.spacing * spot.jack))
}

fn Exact.long_edge(self, spot: Spot) -> Integer {
  @short_edge(spot).add(@parts(@roof.rafter_thickness))
}

fn Exact.overhang(self, face: Face) -> Integer {
  if @roof.even_overhang { return @parts(@roof.overhang) }
  least = Face.all.map(one => @pitch(one)).min() else panic("it has faces")
  divide(@parts(@roof.overhang).mul_int(least), @pitch(face))
}

// How far a point is from the side of the hip, out into the face. It's `along` the wall from the
// corner, and `inward` from the wall.
fn Exact.past_hip(self, spot: Spot, along: Integer, inward: Integer) -> F64 {
  (own, other) = (@pitch(spot.face), @pitch(spot.neighbor))
  squares = own * own + other * other
  fall = @height(spot.neighbor, along).sub(@height(spot.face, inward))

  // Both of these are distances from the hip line, times `squares`. If they're equal, the square
  // root is exact.
  point = fall.mul(fall).mul_int(squares).magnitude.sqrt().to_integer().mul_int(fall.sign())
  side = @parts(@roof.hip_thickness).mul_int(other * other)
  @inches(point.sub(side)) / F64(squares)
}

// How far the roof is from an edge, in inches and in plan. It's 0 just if it's exactly on it.
pub fn Exact.gap(self, spot: Spot) -> F64 {
  Spot { edge, face, neighbor, .. } = spot
  match edge {
    :peak_at_wall => @inches(@run(face))
    :board_at_wall => @inches(@run(face).sub(divide(@parts(@roof.ridge_thickness), 2)))
    :common_at_corner => @inches(@common(face, neighbor))
    :hip_at_wall => @past_hip(spot, @common(face, neighbor), @parts(0))
    :jack_at_common => @past_hip(spot, @long_edge(spot), @common(neighbor, face))
    :jack_at_eave => @past_hip(spot, @short_edge(spot), @overhang(face).neg())
    :jack_at_wall => @past_hip(spot, @long_edge(spot), @parts(0))
    :jack_at_corner => @inches(@long_edge(spot))
    :hip_at_commons => @past_hip(spot, @common(face, neighbor), @common(neighbor, face))
  }
}

// Whether the gap is more than 0. Fails with `TooClose`.
fn Exact.is_past(self, edge: RuleEdge, face: Face, neighbor: Face, jack: Int = 1) -> Bool {
  gap = @gap(Spot { edge, face, neighbor, jack })
  if 0.0 < gap.abs() < 1e-7 { fail TooClose {} }
  gap > 0.0
}

fn Exact.corner(self, face: Face, neighbor: Face) -> CornerAnswer {
  var jacks = 0, heels = 0
  while @is_past(:jack_at_eave, face, neighbor, jacks + 1) {
    jacks += 1
    if [RuleEdge.jack_at_wall, :jack_at_corner].all(edge => @is_past(edge, face, neighbor, jacks)) {
      heels += 1
    }
  }

  CornerAnswer { jacks, heels, hip_misses_common: @is_past(:hip_at_commons, face, neighbor) }
}

// Each face, with each of its neighbors.
pub const corners: List<(Face, Face)> = Face.all.flat_map(face => {
  [neighbors(face).0, neighbors(face).1].map(neighbor => (face, neighbor))
})

// Fails with `TooClose`.
pub fn Exact.answer(self) -> Answer {
  if @roof.spacing < @roof.rafter_thickness { return :rafters_overlap }
  for face in Face.all {
    if not @is_past(:peak_at_wall, face, neighbors(face).0) { return :no_peak(face) }
  }

  sides: [Face; 2] = if @top(:east).is_zero() { [:north, :south] } else { [:east, :west] }
  for face in sides {
    if not @is_past(:board_at_wall, face, neighbors(face).0) { return :no_commons(face) }
  }

  for (face, neighbor) in corners {
    for edge in [RuleEdge.common_at_corner, :hip_at_wall] {
      if not @is_past(edge, face, neighbor) { return :no_corner(face, neighbor) }
    }
  }

  for (face, neighbor) in corners {
    if @is_past(:jack_at_eave, face, neighbor) and @is_past(:jack_at_common, face, neighbor) {
      return :jack_hits_common(face, neighbor)
    }
  }

  :listed(corners.map(((face, neighbor)) => @corner(face, neighbor)))
}
