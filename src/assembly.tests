// Builds each roof as a carpenter would, from its cutting list alone, and checks that the pieces
// meet and don't overlap. It uses none of the formulas that produced the list.

import random
import ./examples { plain_roof, with_even_overhang }
import ./framing { FaceFraming, Framing, frame }
import ./geometry { Outline, gap, is_close, rounds_to, tolerance, touches }
import ./impossible { Impossible }
import ./measure { Inches }
import ./reasons { can_be_framed, check_refusal }
import ./ridge_joint
import ./roof { Face, Pitches, Roof, neighbors }
import ./sheet { ListedHip, ListedRidge, ListedSeat, ListedSide, Sheet }
import ./surface {
  WallEnd, depth_of, height_at, height_in, margin_of, opposite_of, plane_at, run_to, slope_of,
}

// A rafter square to the wall. Its first two points are its top end.
fn WallEnd.rafter(self, center: F64, tail: F64, near_top: F64, far_top: F64) -> Outline {
  half = F64(@roof.rafter_thickness) / 2.0
  (near, far) = (center - half, center + half)
  [@point(near, near_top), @point(far, far_top), @point(far, tail), @point(near, tail)]
}

// The board goes in from the wall that the list names, in line with that face's common.
fn place_board(roof: Roof, sheet: Sheet) -> Outline {
  ListedRidge { start_wall, end_wall, length, peak, board, bays: _ } = sheet.ridge
  (first, last) = neighbors(start_wall)
  corner = WallEnd { roof, face: start_wall, neighbor: first }
  [center] = sheet.faces[Int(start_wall)].commons.centers else panic("an end has one common")

  // Both ends of the ridge are at the peak, where three faces meet.
  span = F64(roof.wall_length(start_wall))
  apex = run_to(roof, start_wall, peak)
  expect length >= 0.0 and not [start_wall, first, last].has(end_wall)
  expect is_close(height_in(roof, first, center), peak)
  expect is_close(height_in(roof, last, span - center), peak)
  expect is_close(height_in(roof, end_wall, F64(roof.wall_length(first)) - apex - length), peak)

  // One edge of the board's top is in a side face, and the other isn't above the opposite one.
  half = F64(roof.ridge_thickness) / 2.0
  over_first_edge = height_in(roof, first, center - half)
  over_last_edge = height_in(roof, last, span - center - half)
  expect is_close(board.height, min(over_first_edge, over_last_edge))

  // Its ends are flush with the outer sides of the first and last commons.
  (start, end) = (board.start, board.start + board.length)
  marks = sheet.faces[Int(first)].commons.centers
  expect is_close(start, marks[0] - F64(roof.rafter_thickness) / 2.0)
  expect is_close(end, marks[marks.size - 1] + F64(roof.rafter_thickness) / 2.0)

  [(start, -half), (end, -half), (end, half), (start, half)].map(
    ((inward, across)) => corner.point(center + across, inward)
  )
}

fn place_commons(roof: Roof, framed: FaceFraming, board: Outline) -> List<Outline> {
  corner = WallEnd { roof, face: framed.face, neighbor: neighbors(framed.face).0 }
  commons = framed.commons
  expect is_close(commons.miter.tan(), slope_of(roof, framed.face))

  top = commons.heel * commons.miter.cos()
  tail = top - commons.length * commons.miter.cos()
  expect top > 0.0 and is_close(tail, -framed.overhang)
  expect commons.centers.all(center => touches(corner.point(center, top), board))
  commons.centers.map(center => corner.rafter(center, tail, top, top))
}

// Marks a side's bevel on the uncut timber, whose top is level across and holds the hip line. Both
// marks have to be in that side's face, all along the hip, and the angle has to join them.
// `width` is from the hip line to this side.
fn check_backing(roof: Roof, side: ListedSide, neighbor: Face, width: F64) {
  slope = slope_of(roof, side.face)
  turn = slope_of(roof, neighbor).atan2(slope)
  tilt = side.edge.top.miter
  for along in [0.0, side.edge.heel] {
    for (across, down) in [(width - side.backing.width, 0.0), (width, side.backing.depth)] {
      up = along * tilt.cos() + down * tilt.sin()
      height = along * tilt.sin() - down * tilt.cos()
      expect is_close(height, slope * (up * turn.sin() - across * turn.cos()))
    }
  }

  expect is_close(side.backing.angle, side.backing.depth.atan2(side.backing.width))
}

// Where the list marks a side of a hip, along the wall of `face` and in from it.
fn mark_of(side: ListedSide, face: Face) -> (F64, F64) {
  expect side.wall_crossing >= 0.0
  if side.wall == face { (side.wall_crossing, 0.0) } else { (0.0, side.wall_crossing) }
}

// `commons` has each face's, in the order of `Face.all`.
fn place_hip(
  roof: Roof,
  hip: ListedHip,
  eave_drop: F64,
  board: Outline,
  commons: [List<Outline>],
) -> Outline {
  corner = WallEnd { roof, face: hip.near.face, neighbor: hip.far.face }
  (slope, other) = (slope_of(roof, hip.near.face), slope_of(roof, hip.far.face))
  (near, far) = (hip.near.edge, hip.far.edge)
  thickness = F64(roof.hip_thickness)

  // Points on the hip are given by a plan distance up the hip line, and one across it.
  turn = other.atan2(slope)
  near_side = hip.shift + thickness / 2.0
  far_side = near_side - thickness
  expect is_close(near.top.miter.tan(), slope * turn.sin())
  expect [far.top, near.tail, far.tail].all(cut => is_close(cut.miter, near.top.miter))

  // Each side's heel mark goes over the mark on its wall.
  margin = margin_of(roof)
  heels = [(hip.near, near_side), (hip.far, far_side)].map(((side, across)) => {
    (along, inward) = mark_of(side, corner.face)
    expect [corner.face, corner.neighbor].has(side.wall)
    expect is_close((along + margin) * turn.sin() - (inward + margin) * turn.cos(), across)
    (along + margin) * turn.cos() + (inward + margin) * turn.sin()
  })

  per_length = near.top.miter.cos()
  near_top = heels[0] + near.heel * per_length
  far_top = heels[1] + far.heel * per_length
  near_tail = near_top - near.length * per_length
  far_tail = far_top - far.length * per_length
  expect near.heel > 0.0 and far.heel > 0.0

  // The two tail cuts meet on the hip line.
  tip = near_tail - near_side * near.tail.bevel.tan()
  expect is_close(tip, far_tail + far_side * far.tail.bevel.tan())

  (near_cheek, far_cheek) = (near.top.bevel.tan(), far.top.bevel.tan())
  nose = if hip.one_cut_against is not none {
    expect is_close((near_top - far_top).abs(), thickness * near_cheek) and near.top == far.top
    if near_top > far_top { (near_top, near_side) } else { (far_top, far_side) }
  } else {
    inward = (far_top - near_top + thickness * far_cheek) / (near_cheek + far_cheek)
    expect -tolerance < inward < thickness + tolerance
    (near_top + inward * near_cheek, near_side - inward)
  }

  expect is_close(nose.0 - tip, hip.length * per_length)

  outline = [
    (near_top, near_side),
    nose,
    (far_top, far_side),
    (far_tail, far_side),
    (tip, 0.0),
    (near_tail, near_side),
  ].map(((up, across)) => {
    corner.point(
      up * turn.cos() + across * turn.sin() - margin,
      up * turn.sin() - across * turn.cos() - margin,
    )
  })

  // Each top cut bears on the common that the list names, or on the board's end that's flush with
  // it.
  for (ends, own_face) in [(outline[0..2], hip.near.face), (outline[1..3], hip.far.face)] {
    bearers = commons[Int(hip.one_cut_against else own_face)] + [board]
    expect ends.all(point => bearers.any(bearer => touches(point, bearer)))
  }

  expect outline[3..].all(point => is_close(height_at(roof, point), -eave_drop))

  // The tails are square across the timber and equally high, so the edges are level. Each bevel
  // takes its edge down to the roof from the hip line.
  expect is_close(near_tail, far_tail)
  fall = near_tail * near.top.miter.tan() - depth_of(roof) + eave_drop
  expect is_close(near_side * hip.near.backing.angle.tan(), fall * per_length)
  expect is_close(-far_side * hip.far.backing.angle.tan(), fall * per_length)
  check_backing(roof, hip.near, hip.far.face, near_side)
  check_backing(roof, hip.far, hip.near.face, -far_side)
  outline
}

fn place_jacks(roof: Roof, framed: FaceFraming, hips: [Outline]) -> List<Outline> {
  var placed = List<Outline>()
  for row in framed.corners {
    corner = WallEnd { roof, face: framed.face, neighbor: row.neighbor }
    per_length = row.cut.miter.cos()
    expect is_close(row.cut.miter.tan(), slope_of(roof, framed.face))

    for jack in row.jacks {
      tail = -framed.overhang
      (short, long) = (tail + jack.short * per_length, tail + jack.long * per_length)
      expect is_close(long - short, F64(roof.rafter_thickness) * row.cut.bevel.tan())
      if jack.center + F64(roof.rafter_thickness) / 2.0 > 1e-9 {
        expect is_close((jack.heel else 0.0) * per_length, max(long, 0.0))
      } else {
        expect jack.heel is none
      }

      outline = corner.rafter(jack.center, tail, short, long)
      expect hips.any(hip => touches(outline[0], hip) and touches(outline[1], hip))
      placed.push(outline)
    }
  }

  placed
}

// Along the whole wall, no bay is wider than the spacing.
fn check_bays(roof: Roof, framed: FaceFraming) {
  wall = F64(roof.wall_length(framed.face))
  centers = framed.corners[0].jacks.reversed().map(jack => F64(jack.center))
    + framed.commons.centers
    + framed.corners[1].jacks.map(jack => wall - jack.center)
  spacing = F64(roof.spacing) + tolerance
  for i in 1..centers.size {
    // The one exception is between the last two commons, where there's no room for a rafter.
    is_last_bay = i == framed.corners[0].jacks.size + framed.commons.centers.size - 1
    bay = centers[i] - centers[i - 1]
    expect bay < spacing or (is_last_bay and bay < 2.0 * F64(roof.rafter_thickness))
  }

  // The next one at either end wouldn't clear the hip and its own thickness.
  slack = spacing + F64(roof.hip_thickness) + F64(roof.rafter_thickness) / 2.0
  expect centers[0] < slack and wall - centers[centers.size - 1] < slack
}

// If the list says that the bays are equal, they are on both side faces, and it counts them
// rightly.
fn check_equal_bays(roof: Roof, sheet: Sheet) {
  (spacing, thickness) = (F64(roof.spacing), F64(roof.rafter_thickness))
  for face in [neighbors(sheet.ridge.start_wall).0, neighbors(sheet.ridge.start_wall).1] {
    marks = sheet.faces[Int(face)].commons.centers
    span = marks[marks.size - 1] - marks[0]

    // Tries every count, and keeps the widths that leave no overlap and no bay that's too wide.
    widths = List
      .filled_by(marks.size + 2, i => span / F64(i + 1))
      .filter(width => thickness - 1e-9 < width < spacing + 1e-9)
    nearest = widths.min_by(width => (width - spacing).abs())
    if roof.equal_bays and nearest is some(width) and not is_close(width, span) {
      expect sheet.ridge.bays is some(bays)
        and bays.count == marks.size - 1
        and rounds_to(width, bays.width)
      for i in 1..marks.size { expect is_close(marks[i] - marks[i - 1], width) }
    } else {
      expect sheet.ridge.bays is none
    }
  }
}

// A row of jacks only ends where the next one wouldn't clear the hip's side at the eave.
fn check_row_is_full(roof: Roof, sheet: Sheet, side: ListedSide, neighbor: Face) {
  framed = sheet.faces[Int(side.face)]
  marks = framed.commons.centers
  (row, common) = if neighbor == neighbors(side.face).0 {
    (framed.corners[0], marks[0])
  } else {
    (framed.corners[1], F64(roof.wall_length(side.face)) - marks[marks.size - 1])
  }

  last = row.jacks.last().map(jack => F64(jack.center)) else common
  (along, inward) = mark_of(side, side.face)
  fall_to_eave = height_in(roof, side.face, inward) + sheet.eave_drop
  hip_at_eave = along - fall_to_eave / slope_of(roof, neighbor)
  expect row.neighbor == neighbor
  expect last - F64(roof.spacing) - F64(roof.rafter_thickness) / 2.0 < hip_at_eave + tolerance
}

// The height of the plate at a mark, which has to be on the wall.
fn WallEnd.plate_at(self, sheet: Sheet, along: F64) -> F64 {
  wall = F64(@roof.wall_length(@face))
  expect 0.0 <= along <= wall

  plate = sheet.faces[Int(@face)].plate
  mark = if @neighbor == neighbors(@face).0 { along } else { wall - along }
  if plate.start - tolerance < mark < plate.end + tolerance { plate.raise } else { 0.0 }
}

// Whether the plate at a mark puts a rafter's top in the roof.
fn WallEnd.bears_at(self, sheet: Sheet, along: F64) -> Bool {
  is_close(@plate_at(sheet, along), height_at(@roof, @point(along, 0.0)))
}

// There's a plate under both edges of each common, and the long edge of each jack that has a heel.
fn check_rafters_bear(roof: Roof, sheet: Sheet, framed: FaceFraming) {
  half = F64(roof.rafter_thickness) / 2.0
  first = WallEnd { roof, face: framed.face, neighbor: neighbors(framed.face).0 }
  for center in framed.commons.centers {
    expect first.bears_at(sheet, center - half) and first.bears_at(sheet, center + half)
  }

  for row in framed.corners {
    corner = WallEnd { ..first, neighbor: row.neighbor }
    expect row.jacks.all(jack => jack.heel is none or corner.bears_at(sheet, jack.center + half))
  }
}

// A hip's seat is level with the steeper face's plate. What the list leaves above that on a side
// has to bring that side's edge to the roof.
fn check_seat(roof: Roof, sheet: Sheet, seat: ListedSeat?, side: ListedSide, other: ListedSide) {
  steeper = if roof.pitch(side.face) > roof.pitch(other.face) { side } else { other }
  corner = WallEnd { roof, face: side.face, neighbor: other.face }
  (along, inward) = mark_of(side, side.face)
  less = sheet.faces[Int(steeper.face)].plate.raise - height_at(roof, corner.point(along, inward))
  if seat is some(listed) and listed.side == side.face {
    expect listed.plate == steeper.face and rounds_to(less, listed.less)
  } else {
    expect rounds_to(less, 0.0)
  }

  // The plate is under each side that crosses this wall, and goes no further if both do.
  plate = sheet.faces[Int(side.face)].plate
  marks = [side, other].filter(one => one.wall == side.face).map(one => one.wall_crossing)
  expect steeper.wall == steeper.face
  expect marks.all(mark => corner.plate_at(sheet, mark) == plate.raise)

  short_of_corner = if other.face == neighbors(side.face).0 {
    plate.start
  } else {
    F64(roof.wall_length(side.face)) - plate.end
  }

  expect is_close(short_of_corner, if marks is [a, b] { min(a, b) } else { 0.0 })
}

// Cuts the end of the plate that's raised beside `side`'s face as the list says to. None of that
// face's `jacks` may run into it.
fn check_plate_end(roof: Roof, sheet: Sheet, side: ListedSide, raised: Face, jacks: [Outline]) {
  if roof.pitch(raised) <= roof.pitch(side.face) or margin_of(roof) == 0.0 { return }

  corner = WallEnd { roof, face: raised, neighbor: side.face }
  (mark, inward) = mark_of(side, raised)  // `check_seat` finds the plate's own mark here too.
  slant = if sheet.cuts_plates_to_hips { 1.0 / side.edge.tail.bevel.tan() } else { 0.0 }

  // The plate's width isn't asked for, so this one goes as far in as the hip does.
  width = inward + side.edge.heel * side.edge.tail.miter.cos() * side.edge.tail.bevel.sin()
  inside = mark + (width - inward) * slant
  plate = [
    (mark, 0.0),
    (mark, inward),
    (inside, width),
    (inside + 1.0, width),
    (inside + 1.0, 0.0),
  ].map(((along, across)) => corner.point(along, across))
  expect jacks.all(jack => gap(jack, plate) > -tolerance)
}

// Each face's commons climb from the plate to where they're said to stand against the board.
fn check_set_lines(sheet: Sheet) {
  for i, framed in sheet.faces {
    top = framed.plate.raise + framed.commons.heel * framed.commons.miter.sin()
    expect rounds_to(top - sheet.ridge.board.height, sheet.above_board[i])
  }
}

// Measures every corner of the ridge board or a common against a face. The list has to give the
// worst one as a trim, unless that rounds to nothing.
fn check_trim(roof: Roof, sheet: Sheet, timber: ridge_joint.Timber, outline: Outline, face: Face) {
  (point, height) = outline
      .map(corner => {
        top = if timber is :common(own) {
          plane_at(roof, own, corner)
        } else {
          sheet.ridge.board.height
        }

        (corner, top - plane_at(roof, face, corner))
      })
      .max_by(corner => corner.1)
    else panic("it has corners")
  trim = sheet.trims.first_where(trim => trim.timber == timber and trim.face == face)
  expect rounds_to(max(height, 0.0), trim?.amount else 0.0)

  // That corner is over the face itself, and not just over its plane.
  if trim is not none {
    expect is_close(plane_at(roof, face, point), height_at(roof, point))
  }
}

// Whether a timber whose top is in the plane of `own` stays under `face`.
fn is_under(roof: Roof, outline: Outline, own: Face, face: Face) -> Bool {
  outline.all(point => plane_at(roof, own, point) < plane_at(roof, face, point) + tolerance)
}

// Only the common that's nearest to a face may stand above it.
fn check_commons_trims(roof: Roof, sheet: Sheet, own: Face, commons: [Outline]) {
  for face in Face.all {
    nearest = if face == neighbors(own).0 { 0 } else { commons.size - 1 }
    check_trim(roof, sheet, :common(own), commons[nearest], face)
    for i, common in commons { expect i == nearest or is_under(roof, common, own, face) }
  }
}

// Hips and jacks are never listed for trimming, so none may stand above the roof.
fn check_trims(
  roof: Roof,
  sheet: Sheet,
  board: Outline,
  commons: [List<Outline>],
  hips: [Outline],
  jacks: [List<Outline>],
) {
  for i, face in Face.all {
    check_trim(roof, sheet, :board, board, face)
    check_commons_trims(roof, sheet, face, commons[i])
    expect jacks[i].all(jack => Face.all.all(other => is_under(roof, jack, face, other)))
  }

  // A hip is backed to its own two faces, which leaves the two that are opposite them.
  for i, hip in sheet.hips {
    for own in [hip.near.face, hip.far.face] {
      expect is_under(roof, hips[i], own, opposite_of(own))
    }
  }
}

fn assemble(roof: Roof, sheet: Sheet) {
  expect sheet.faces.map(framed => framed.face) == Face.all and sheet.hips.size == 4
  expect sheet.faces.all(framed => {
    is_close(framed.overhang * slope_of(roof, framed.face) - framed.plate.raise, sheet.eave_drop)
  })

  expect sheet.faces.map(framed => framed.overhang).max() is some(longest)
    and is_close(longest, F64(roof.overhang))
  if roof.even_overhang {
    expect sheet.faces.all(framed => is_close(framed.overhang, F64(roof.overhang)))
  }

  board = place_board(roof, sheet)
  commons = sheet.faces.map(framed => place_commons(roof, framed, board))
  hips = sheet.hips.map(hip => place_hip(roof, hip, sheet.eave_drop, board, commons))
  jacks = sheet.faces.map(framed => place_jacks(roof, framed, hips))
  timbers = [board] + commons.flat_map(row => row) + hips + jacks.flat_map(row => row)
  for i, timber in timbers {
    expect timbers[..i].all(earlier => gap(timber, earlier) > -tolerance)
  }

  check_equal_bays(roof, sheet)
  check_set_lines(sheet)
  check_trims(roof, sheet, board, commons, hips, jacks)
  for framed in sheet.faces {
    check_bays(roof, framed)
    check_rafters_bear(roof, sheet, framed)
  }

  for hip in sheet.hips {
    for (side, other) in [(hip.near, hip.far), (hip.far, hip.near)] {
      check_row_is_full(roof, sheet, side, other.face)
      check_seat(roof, sheet, hip.seat, side, other)
      check_plate_end(roof, sheet, side, other.face, jacks[Int(side.face)])
    }
  }
}

// Assembles a roof, or else checks why it was refused and returns that.
pub fn try_to_build(roof: Roof) -> Impossible? {
  framing = frame(roof) catch reason {
    check_refusal(roof, reason)
    return reason
  }

  assemble(roof, Sheet.of(roof, framing))
  none
}

fn build_ordinary(roof: Roof) {
  if try_to_build(roof) is some(reason) {
    expect reason is :jack_misses_hip(face, neighbor)
      and roof.pitch(face) > roof.pitch(neighbor) * 4
  }
}

type Wall = Inches where 96 <= it <= 400
type Rise = Inches where 3 <= it <= 18
type Timber = Inches where 0.75 <= it <= 3.5
type Spacing = Inches where 12 <= it <= 48
type Overhang = Inches where 0 <= it <= 36

test "an ordinary roof goes together, and is only refused for very unequal pitches" (
  walls: (Wall, Wall),
  rises: [Rise; 4],
  timbers: [Timber; 3],
  spacing: Spacing,
  overhang: Overhang,
) {
  roof = Roof {
    length: walls.0,
    width: walls.1,
    pitches: Pitches { north: rises[0], east: rises[1], south: rises[2], west: rises[3] },
    overhang,
    spacing,
    rafter_thickness: timbers[0],
    hip_thickness: timbers[1],
    ridge_thickness: timbers[2],
  }

  build_ordinary(roof)
  _ = try_to_build(Roof { ..roof, even_overhang: true })
}

test "the roof that's listed in test/one_cut.txt goes together" {
  roof = Roof {
    length: 120,
    width: 192,
    pitches: Pitches { north: 9, east: 12, south: 16, west: 4 },
    overhang: 10,
    spacing: 24,
    rafter_thickness: 1.75,
    hip_thickness: 2.5,
    ridge_thickness: 3.5,
  }

  expect try_to_build(roof) is none
}

// Generated roofs seldom come this close to the edge.
test "the most unequal of the ordinary roofs are built or rightly refused" {
  house = plain_roof(360, 240, sides: 3, ends: 18)
  build_ordinary(Roof {
    ..house,
    spacing: 12,
    rafter_thickness: 3.5,
    hip_thickness: each(0.75, 3.5),
  })
}

// These have pyramids, ridges shorter than a rafter is thick, and roofs on the edge of refusal.
test "an odd roof goes together unless it's refused" {
  var built = 0, refused = 0
  for length in [Inches(6), 60, 60.5, 62, 77] {
    for north in [Inches(0.5), 6, 9, 100] {
      for east in [Inches(0.5), 6, 12, 100] {
        for (hip_thickness, ridge_thickness) in [
          (Inches(1.5), Inches(0.75)),
          (0.25, 5.5),
          (8, 1.5),
        ] {
          roof = Roof {
            length,
            width: 60,
            pitches: Pitches { north, east, south: 6, west: 6 },
            overhang: 20,
            spacing: 16,
            rafter_thickness: 1.5,
            hip_thickness,
            ridge_thickness,
          }

          if try_to_build(roof) is none { built += 1 } else { refused += 1 }
        }
      }
    }
  }

  expect built > 50 and refused > 50
}

// Draws small and large values equally often. Half are whole sixteenths, so that there are ties.
pub fn draw(edit rng: random.Rng, low: F64, high: F64) -> Inches {
  inches = low * (high / low).pow(rng.float())
  typed = if rng.below(2) == 0 { (inches * 16.0).round() / 16.0 } else { inches }
  Inches.from_float(typed, :half_even) else panic("it's in range")
}

// The pitches and thicknesses go far beyond any real roof's. It has few rafters, to stay quick.
pub fn wild_roof(edit rng: random.Rng) -> Roof {
  (flattest, steepest) = if rng.below(2) == 0 { (0.0625, 240.0) } else { (2.0, 24.0) }
  spacing = draw(edit rng, 1.0, 400.0)
  bay = F64(spacing)
  Roof {
    length: draw(edit rng, bay, 12.0 * bay),
    width: draw(edit rng, bay, 12.0 * bay),
    pitches: Pitches {
      north: draw(edit rng, flattest, steepest),
      east: draw(edit rng, flattest, steepest),
      south: draw(edit rng, flattest, steepest),
      west: draw(edit rng, flattest, steepest),
    },
    overhang: draw(edit rng, 0.01, 3.0 * bay),
    spacing,
    rafter_thickness: draw(edit rng, 0.0625, 1.1 * bay),
    hip_thickness: draw(edit rng, 0.0625, 2.0 * bay),
    ridge_thickness: draw(edit rng, 0.0625, 2.0 * bay),
  }
}

test "a wild roof goes together, or is refused for a reason that's true" (seed: u64) {
  var rng = random.new(seed)
  for _ in 0..5 { _ = try_to_build(wild_roof(edit rng)) }
}

test "wild roofs meet every refusal, and many are built" {
  var rng = random.new(1)
  outcomes = List.filled_by(400, _ => try_to_build(wild_roof(edit rng)))
  expect outcomes.count(outcome => outcome is none) > 100
  expect outcomes.any(outcome => outcome is some(:rafters_overlap(_, _)))
  expect outcomes.any(outcome => outcome is some(:ridge_over_wall(_, _)))
  expect outcomes.any(outcome => outcome is some(:no_room_for_hip(_, _, _, _)))
  expect outcomes.any(outcome => outcome is some(:jack_misses_hip(_, _)))
  expect outcomes.any(outcome => outcome is some(:jack_is_crowded(_, _)))
}

// Nearly a pyramid, whose rafters nearly touch or just overlap. Wild roofs are seldom either.
fn crowded_roof(edit rng: random.Rng) -> Roof {
  rafter_thickness = draw(edit rng, 0.5, 8.0)
  thickness = F64(rafter_thickness)
  (sides, ends) = (draw(edit rng, 4.0, 16.0), draw(edit rng, 4.0, 16.0))
  width = draw(edit rng, 8.0 * thickness, 16.0 * thickness)
  pyramid = F64(width) * F64(sides) / F64(ends)
  length = draw(edit rng, pyramid - thickness, pyramid + 2.0 * thickness)
  Roof {
    ..plain_roof(length, width, sides, ends),
    spacing: draw(edit rng, 0.95 * thickness, 2.5 * thickness),
    rafter_thickness,
    hip_thickness: draw(edit rng, 0.0625, thickness),
  }
}

test "a crowded roof goes together, or is refused for a reason that's true" (seed: u64) {
  var rng = random.new(seed)
  for _ in 0..5 { _ = try_to_build(crowded_roof(edit rng)) }
}

// Builds a roof with an even overhang, or returns what prevents that.
fn try_to_raise(roof: Roof) -> Impossible? {
  reason = try try_to_build(Roof { ..roof, even_overhang: true })
  if reason is :only_on_raised_plates(cause) { cause } else { reason }
}

test "a wild or crowded roof goes together on raised plates, or is rightly refused" (seed: u64) {
  var rng = random.new(seed)
  for _ in 0..5 { _ = try_to_raise(wild_roof(edit rng)) }
  _ = try_to_raise(Roof { ..crowded_roof(edit rng), overhang: draw(edit rng, 0.1, 8.0) })
}

test "wild roofs on raised plates meet every refusal, and many are built" {
  var rng = random.new(1)
  outcomes = List.filled_by(600, _ => try_to_raise(wild_roof(edit rng)))
  expect outcomes.count(outcome => outcome is none) > 100
  expect outcomes.any(outcome => outcome is some(:rafters_overlap(_, _)))
  expect outcomes.any(outcome => outcome is some(:ridge_over_wall(_, _)))
  expect outcomes.any(outcome => outcome is some(:no_room_for_hip(_, _, _, _)))
  expect outcomes.any(outcome => outcome is some(:peak_outside_wall(_, _)))
  expect outcomes.any(outcome => outcome is some(:common_misses_wall(_, _, _, _)))
  expect outcomes.any(outcome => outcome is some(:hip_is_too_far_along(_, _, _, _)))
  expect outcomes.any(outcome => outcome is some(:jack_misses_hip(_, _)))
  expect outcomes.any(outcome => outcome is some(:jack_is_crowded(_, _)))
}

// At 6", a side of each hip goes exactly through its corner. At 12", so does a jack's long edge.
test "a roof goes together as its hips and jacks pass the corners" {
  house = Roof { ..plain_roof(144, 134, sides: 9, ends: 12), hip_thickness: 1.875 }
  overhang = each(Inches(6), 12) + each(Inches(-0.000001), 0, 0.000001)
  expect try_to_build(with_even_overhang(house, overhang)) is none
}

// All of a roof but the commons between the ridge's first and last.
fn without_inner_commons(take framing: Framing) -> Framing {
  framing.ridge.equal_bay = none
  keep_ends(edit framing.ridge.commons)
  for edit framed in framing.faces { keep_ends(edit framed.commons.centers) }
  framing
}

fn keep_ends(edit centers: List<F64>) {
  if centers.size > 2 { centers.remove_range(1, centers.size - 1) }
}

// Builds a roof with equal bays, and compares it with the same roof without them. Returns whether
// the list says that they're equal.
fn try_to_spread(roof: Roof) -> Bool {
  spread_roof = Roof { ..roof, equal_bays: true }
  plain = frame(roof) catch reason {
    expect try_to_build(spread_roof) == reason
    return false
  }

  spread = frame(spread_roof)
  sheet = Sheet.of(spread_roof, spread)
  assemble(spread_roof, sheet)
  expect without_inner_commons(spread) == without_inner_commons(plain)
  expect sheet.ridge.bays is not none or spread == plain
  sheet.ridge.bays is not none
}

test "a roof goes together with equal bays, and nothing else moves" (
  seed: u64,
  even_overhang: Bool,
) {
  var rng = random.new(seed)
  for _ in 0..3 {
    _ = try_to_spread(Roof { ..wild_roof(edit rng), even_overhang })
  }

  _ = try_to_spread(crowded_roof(edit rng))
}

test "many wild roofs get equal bays, on level plates or raised ones" {
  var rng = random.new(1)
  even_overhang = each(false, true)
  outcomes = List.filled_by(300, _ => try_to_spread(Roof { ..wild_roof(edit rng), even_overhang }))
  expect outcomes.count(is_spread => is_spread) > 30
}

// On 2" centers, rafters of 1 1/2" make two equal bays in 3" to 4", and three in 4 1/2" to 6".
test "crowded commons are spread just when they fit" {
  sixteenths = each(0..=96)
  roof = Roof { ..plain_roof(12 + Inches(0.0625) * sixteenths, 12, sides: 6, ends: 6), spacing: 2 }
  expect can_be_framed(roof)
  expect try_to_spread(roof) == (sixteenths is 48..=64 | 72..=96)
}
