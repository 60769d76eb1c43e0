// Builds each roof as a carpenter would, from the lengths, marks and angles alone, and checks that
// the pieces meet and don't overlap. It uses none of the formulas that produced them.

import ./framing { FaceFraming, Framing, Hip, frame }
import ./measure { Inches }
import ./roof { Face, Pitches, Roof, neighbors }
import ./sheet { Sheet }

const tolerance = 1e-6

// In plan, in inches from the building's south-west corner.
data Point { east: F64, north: F64 }

// A timber's convex outline, or a single point.
type Outline = List<Point>

fn is_close(a: F64, b: F64) -> Bool { (a - b).abs() < tolerance }

// The widest gap between two outlines across any of their edges. It's negative if they overlap.
fn gap(a: Outline, b: Outline) -> F64 {
  var widest = -F64.infinity()
  for outline in [a, b] {
    for i, start in outline {
      end = outline[(i + 1) % outline.size]
      (east, north) = (end.east - start.east, end.north - start.north)
      size = east.hypot(north)
      if size < tolerance { continue }
      for sign in [1.0, -1.0] {
        var low = F64.infinity(), high = -F64.infinity()
        for p in a {
          low = min(low, sign * (p.east * north - p.north * east) / size)
        }

        for p in b {
          high = max(high, sign * (p.east * north - p.north * east) / size)
        }

        widest = max(widest, low - high)
      }
    }
  }

  widest
}

fn touches(point: Point, timber: Outline) -> Bool { is_close(gap([point], timber), 0.0) }

// One end of one wall, from which a carpenter measures.
data Corner { roof: Roof, face: Face, neighbor: Face }

fn Corner.point(self, along: F64, inward: F64) -> Point {
  var point = Point { east: 0.0, north: 0.0 }
  for (wall, distance) in [(@face, inward), (@neighbor, along)] {
    match wall {
      :north => point.north = F64(@roof.width) - distance
      :east => point.east = F64(@roof.length) - distance
      :south => point.north = distance
      :west => point.east = distance
    }
  }

  point
}

// A rafter square to the wall. Its first two points are its top end.
fn Corner.rafter(self, center: F64, tail: F64, near_top: F64, far_top: F64) -> Outline {
  half = F64(@roof.rafter_thickness) / 2.0
  (near, far) = (center - half, center + half)
  [@point(near, near_top), @point(far, far_top), @point(far, tail), @point(near, tail)]
}

fn slope_of(roof: Roof, face: Face) -> F64 { F64(roof.pitch(face)) / 12.0 }

// A hip roof is as high as the lowest of its four planes.
fn height_at(roof: Roof, point: Point) -> F64 {
  north = slope_of(roof, :north) * (F64(roof.width) - point.north)
  east = slope_of(roof, :east) * (F64(roof.length) - point.east)
  min(
    min(north, slope_of(roof, :south) * point.north),
    min(east, slope_of(roof, :west) * point.east),
  )
}

fn place_board(roof: Roof, framing: Framing) -> Outline {
  face = framing.ridge.sides.0
  corner = Corner { roof, face, neighbor: neighbors(face).0 }
  center = framing.ridge.peak / slope_of(roof, face)
  half = F64(roof.ridge_thickness) / 2.0
  (start, end) = (framing.board.start, framing.board.start + framing.board.length)
  middle = (start + end) / 2.0
  expect is_close(height_at(roof, corner.point(middle, center)), framing.ridge.peak)
    or framing.ridge.length < F64(roof.rafter_thickness)

  // One edge of its top is in a side face, and the other isn't above the opposite one.
  span = F64(roof.wall_length(corner.neighbor))
  over_near_edge = slope_of(roof, face) * (center - half)
  over_far_edge = slope_of(roof, framing.ridge.sides.1) * (span - center - half)
  expect is_close(framing.board.height, min(over_near_edge, over_far_edge))

  [(start, -half), (end, -half), (end, half), (start, half)].map(
    ((along, across)) => corner.point(along, center + across)
  )
}

fn place_commons(roof: Roof, framed: FaceFraming, board: Outline) -> List<Outline> {
  corner = Corner { roof, face: framed.face, neighbor: neighbors(framed.face).0 }
  commons = framed.commons
  expect is_close(commons.miter.tan(), slope_of(roof, framed.face))

  top = commons.heel * commons.miter.cos()
  tail = top - commons.length * commons.miter.cos()
  expect top > 0.0 and is_close(tail, -framed.overhang)
  expect commons.centers.all(center => touches(corner.point(center, top), board))
  commons.centers.map(center => corner.rafter(center, tail, top, top))
}

// `bearers` are the commons and the ridge board.
fn place_hip(roof: Roof, hip: Hip, eave_drop: F64, bearers: [Outline]) -> Outline {
  corner = Corner { roof, face: hip.face, neighbor: hip.neighbor }
  (slope, other) = (slope_of(roof, hip.face), slope_of(roof, hip.neighbor))
  (near, far) = (hip.place.edge(), hip.place.opposite().edge())
  thickness = F64(roof.hip_thickness)

  // Points on the hip are given by a plan distance up the hip line, and one across it.
  turn = other.atan2(slope)
  near_side = hip.place.side.shift() + thickness / 2.0
  far_side = near_side - thickness
  expect is_close(near.top.miter.tan(), slope * turn.sin())
  expect [far.top, near.tail, far.tail].all(cut => is_close(cut.miter, near.top.miter))

  // Each side's heel mark goes over its wall.
  per_length = near.top.miter.cos()
  near_top = near_side / turn.tan() + near.heel * per_length
  far_top = -far_side * turn.tan() + far.heel * per_length
  near_tail = near_top - near.length * per_length
  far_tail = far_top - far.length * per_length
  expect near.heel > 0.0 and far.heel > 0.0

  // The two tail cuts meet on the hip line.
  tip = near_tail - near_side * near.tail.bevel.tan()
  expect is_close(tip, far_tail + far_side * far.tail.bevel.tan())

  (near_cheek, far_cheek) = (near.top.bevel.tan(), far.top.bevel.tan())
  is_single = hip.place.misses_own_common() or hip.place.opposite().misses_own_common()
  nose = if is_single {
    expect is_close((near_top - far_top).abs(), thickness * near_cheek) and near.top == far.top
    if near_top > far_top { (near_top, near_side) } else { (far_top, far_side) }
  } else {
    inward = (far_top - near_top + thickness * far_cheek) / (near_cheek + far_cheek)
    (near_top + inward * near_cheek, near_side - inward)
  }

  expect is_close(nose.0 - tip, hip.place.overall_length() * per_length)

  outline = [
    (near_top, near_side),
    nose,
    (far_top, far_side),
    (far_tail, far_side),
    (tip, 0.0),
    (near_tail, near_side),
  ].map(((up, across)) => {
    corner.point(up * turn.cos() + across * turn.sin(), up * turn.sin() - across * turn.cos())
  })

  expect outline[..3].all(point => bearers.any(bearer => touches(point, bearer)))
  expect outline[3..].all(point => is_close(height_at(roof, point), -eave_drop))

  // The tails are square across the timber and equally high, so the edges are level. Each bevel
  // takes its edge down to the roof from the hip line.
  expect is_close(near_tail, far_tail)
  fall = near_tail * near.top.miter.tan() + eave_drop
  expect is_close(near_side * hip.place.side.backing().angle.tan(), fall * per_length)
  expect is_close(-far_side * hip.place.side.opposite().backing().angle.tan(), fall * per_length)
  outline
}

fn place_jacks(roof: Roof, framed: FaceFraming, hips: [Outline]) -> List<Outline> {
  var placed = List<Outline>()
  for row in framed.corners {
    corner = Corner { roof, face: framed.face, neighbor: row.neighbor }
    per_length = row.cut.miter.cos()
    expect is_close(row.cut.miter.tan(), slope_of(roof, framed.face))

    for jack in row.jacks {
      tail = -framed.overhang
      (short, long) = (tail + jack.short * per_length, tail + jack.long * per_length)
      expect is_close(long - short, F64(roof.rafter_thickness) * row.cut.bevel.tan())
      expect is_close((jack.heel else 0.0) * per_length, max(long, 0.0))

      outline = corner.rafter(jack.center, tail, short, long)
      expect hips.any(hip => touches(outline[0], hip) and touches(outline[1], hip))
      placed.push(outline)
    }
  }

  placed
}

// Along the whole wall, no bay is wider than the spacing.
fn check_bays(roof: Roof, framed: FaceFraming) {
  wall = F64(roof.wall_length(framed.face))
  centers = framed.corners[0].jacks.reversed().map(jack => F64(jack.center))
    + framed.commons.centers
    + framed.corners[1].jacks.map(jack => wall - jack.center)
  spacing = F64(roof.spacing) + tolerance
  for i in 1..centers.size { expect centers[i] - centers[i - 1] < spacing }

  // The next one at either end wouldn't clear the hip and its own thickness.
  slack = spacing + F64(roof.hip_thickness) + F64(roof.rafter_thickness) / 2.0
  expect centers[0] < slack and wall - centers[centers.size - 1] < slack
}

fn assemble(roof: Roof, framing: Framing) {
  _ = Sheet.of(roof, framing)
  board = place_board(roof, framing)
  bearers = [board] + framing.faces.flat_map(framed => place_commons(roof, framed, board))
  hips = framing.hips.map(hip => place_hip(roof, hip, framing.eave_drop, bearers))
  timbers = bearers + hips + framing.faces.flat_map(framed => place_jacks(roof, framed, hips))
  for i, timber in timbers {
    expect timbers[..i].all(earlier => gap(timber, earlier) > -tolerance)
  }

  for framed in framing.faces { check_bays(roof, framed) }
}

type Wall = Inches where 96 <= it <= 400
type Rise = Inches where 3 <= it <= 18
type Timber = Inches where 0.75 <= it <= 3.5
type Spacing = Inches where 12 <= it <= 48
type Overhang = Inches where 0 <= it <= 36

test "an ordinary roof goes together, and is only refused for very unequal pitches" (
  walls: (Wall, Wall),
  rises: [Rise; 4],
  timbers: [Timber; 3],
  spacing: Spacing,
  overhang: Overhang,
) {
  roof = Roof {
    length: walls.0,
    width: walls.1,
    pitches: Pitches { north: rises[0], east: rises[1], south: rises[2], west: rises[3] },
    overhang,
    spacing,
    rafter_thickness: timbers[0],
    hip_thickness: timbers[1],
    ridge_thickness: timbers[2],
  }

  framing = frame(roof) catch reason {
    expect reason is :jack_misses_hip(face, neighbor)
      and roof.pitch(face) > roof.pitch(neighbor) * 4
    return
  }

  assemble(roof, framing)
}

// These have pyramids, ridges shorter than a rafter is thick, and roofs on the edge of refusal.
test "an odd roof goes together unless it's refused" {
  var built = 0, refused = 0
  for length in [Inches(6), 60, 60.5, 62, 77] {
    for north in [Inches(0.5), 6, 9, 100] {
      for east in [Inches(0.5), 6, 12, 100] {
        for (hip_thickness, ridge_thickness) in [
          (Inches(1.5), Inches(0.75)),
          (0.25, 5.5),
          (8, 1.5),
        ] {
          roof = Roof {
            length,
            width: 60,
            pitches: Pitches { north, east, south: 6, west: 6 },
            overhang: 20,
            spacing: 16,
            rafter_thickness: 1.5,
            hip_thickness,
            ridge_thickness,
          }

          framing = frame(roof) catch _ {
            refused += 1
            continue
          }

          assemble(roof, framing)
          built += 1
        }
      }
    }
  }

  expect built > 50 and refused > 50
}
