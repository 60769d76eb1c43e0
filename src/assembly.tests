// Builds a roof as a carpenter would, from its cutting list alone. It places the timbers, and
// checks that they meet and don't overlap. Then it checks the bays between them, the plates under
// them and the trims at the ridge. It uses none of the formulas that produced the list.

import ./framing { FaceFraming }
import ./geometry { Outline, gap, is_close, rounds_to, tolerance, touches }
import ./hip_assembly { mark_of, place_hip }
import ./ridge_joint { Timber }
import ./roof { Face, Roof, neighbors }
import ./sheet { ListedRidge, ListedSeat, ListedSide, Sheet }
import ./surface {
  WallEnd, height_at, height_in, margin_of, opposite_of, plane_at, run_to, slope_of,
}

// A rafter square to the wall. Its first two points are its top end.
fn WallEnd.rafter(self, center: F64, tail: F64, near_top: F64, far_top: F64) -> Outline {
  half = F64(@roof.rafter_thickness) / 2.0
  (near, far) = (center - half, center + half)
  [@point(near, near_top), @point(far, far_top), @point(far, tail), @point(near, tail)]
}

// The board goes in from the wall that the list names, in line with that face's common.
fn place_board(roof: Roof, sheet: Sheet) -> Outline {
  ListedRidge { start_wall, end_wall, length, peak, board, bays: _ } = sheet.ridge
  (first, last) = neighbors(start_wall)
  corner = WallEnd { roof, face: start_wall, neighbor: first }
  [center] = sheet.faces[Int(start_wall)].commons.centers else panic("an end has one common")

  // Both ends of the ridge are at the peak, where three faces meet.
  span = F64(roof.wall_length(start_wall))
  apex = run_to(roof, start_wall, peak)
  expect length >= 0.0 and not [start_wall, first, last].has(end_wall)
  expect is_close(height_in(roof, first, center), peak)
  expect is_close(height_in(roof, last, span - center), peak)
  expect is_close(height_in(roof, end_wall, F64(roof.wall_length(first)) - apex - length), peak)

  // One edge of the board's top is in a side face, and the other isn't above the opposite one.
  half = F64(roof.ridge_thickness) / 2.0
  over_first_edge = height_in(roof, first, center - half)
  over_last_edge = height_in(roof, last, span - center - half)
  expect is_close(board.height, min(over_first_edge, over_last_edge))

  // Its ends are flush with the outer sides of the first and last commons.
  (start, end) = (board.start, board.start + board.length)
  marks = sheet.faces[Int(first)].commons.centers
  expect is_close(start, marks[0] - F64(roof.rafter_thickness) / 2.0)
  expect is_close(end, marks[marks.size - 1] + F64(roof.rafter_thickness) / 2.0)

  [(start, -half), (end, -half), (end, half), (start, half)].map(
    ((inward, across)) => corner.point(center + across, inward)
  )
}

fn place_commons(roof: Roof, framed: FaceFraming, board: Outline) -> List<Outline> {
  corner = WallEnd { roof, face: framed.face, neighbor: neighbors(framed.face).0 }
  commons = framed.commons
  expect is_close(commons.miter.tan(), slope_of(roof, framed.face))

  top = commons.heel * commons.miter.cos()
  tail = top - commons.length * commons.miter.cos()
  expect top > 0.0 and is_close(tail, -framed.overhang)
  expect commons.centers.all(center => touches(corner.point(center, top), board))
  commons.centers.map(center => corner.rafter(center, tail, top, top))
}

fn place_jacks(roof: Roof, framed: FaceFraming, hips: [Outline]) -> List<Outline> {
  var placed = List<Outline>()
  for row in framed.corners {
    corner = WallEnd { roof, face: framed.face, neighbor: row.neighbor }
    per_length = row.cut.miter.cos()
    expect is_close(row.cut.miter.tan(), slope_of(roof, framed.face))

    for jack in row.jacks {
      tail = -framed.overhang
      (short, long) = (tail + jack.short * per_length, tail + jack.long * per_length)
      expect is_close(long - short, F64(roof.rafter_thickness) * row.cut.bevel.tan())
      if jack.center + F64(roof.rafter_thickness) / 2.0 > 1e-9 {
        expect is_close((jack.heel else 0.0) * per_length, max(long, 0.0))
      } else {
        expect jack.heel is none
      }

      outline = corner.rafter(jack.center, tail, short, long)
      expect hips.any(hip => touches(outline[0], hip) and touches(outline[1], hip))
      placed.push(outline)
    }
  }

  placed
}

// Every face falls to the same eave, and the longest overhang is the one that was typed.
fn check_eaves(roof: Roof, sheet: Sheet) {
  expect sheet.faces.all(framed => {
    is_close(framed.overhang * slope_of(roof, framed.face) - framed.plate.raise, sheet.eave_drop)
  })

  expect sheet.faces.map(framed => framed.overhang).max() is some(longest)
    and is_close(longest, F64(roof.overhang))
  if roof.even_overhang {
    expect sheet.faces.all(framed => is_close(framed.overhang, F64(roof.overhang)))
  }
}

// Along the whole wall, no bay is wider than the spacing.
fn check_bays(roof: Roof, framed: FaceFraming) {
  wall = F64(roof.wall_length(framed.face))
  centers = framed.corners[0].jacks.reversed().map(jack => F64(jack.center))
    + framed.commons.centers
    + framed.corners[1].jacks.map(jack => wall - jack.center)
  spacing = F64(roof.spacing) + tolerance
  for i in 1..centers.size {
    // The one exception is between the last two commons, where there's no room for a rafter.
    is_last_bay = i == framed.corners[0].jacks.size + framed.commons.centers.size - 1
    bay = centers[i] - centers[i - 1]
    expect bay < spacing or (is_last_bay and bay < 2.0 * F64(roof.rafter_thickness))
  }

  // The next one at either end wouldn't clear the hip and its own thickness.
  slack = spacing + F64(roof.hip_thickness) + F64(roof.rafter_thickness) / 2.0
  expect centers[0] < slack and wall - centers[centers.size - 1] < slack
}

// If the list says that the bays are equal, they are on both side faces, and it counts them
// rightly.
fn check_equal_bays(roof: Roof, sheet: Sheet) {
  (spacing, thickness) = (F64(roof.spacing), F64(roof.rafter_thickness))
  for face in [neighbors(sheet.ridge.start_wall).0, neighbors(sheet.ridge.start_wall).1] {
    marks = sheet.faces[Int(face)].commons.centers
    span = marks[marks.size - 1] - marks[0]

    // Tries every count, and keeps the widths that leave no overlap and no bay that's too wide.
    widths = List
      .filled_by(marks.size + 2, i => span / F64(i + 1))
      .filter(width => thickness - 1e-9 < width < spacing + 1e-9)
    nearest = widths.min_by(width => (width - spacing).abs())
    if roof.equal_bays and nearest is some(width) and not is_close(width, span) {
      expect sheet.ridge.bays is some(bays)
        and bays.count == marks.size - 1
        and rounds_to(width, bays.width)
      for i in 1..marks.size { expect is_close(marks[i] - marks[i - 1], width) }
    } else {
      expect sheet.ridge.bays is none
    }
  }
}

// A row of jacks only ends where the next one wouldn't clear the hip's side at the eave.
fn check_row_is_full(roof: Roof, sheet: Sheet, side: ListedSide, neighbor: Face) {
  framed = sheet.faces[Int(side.face)]
  marks = framed.commons.centers
  (row, common) = if neighbor == neighbors(side.face).0 {
    (framed.corners[0], marks[0])
  } else {
    (framed.corners[1], F64(roof.wall_length(side.face)) - marks[marks.size - 1])
  }

  last = row.jacks.last().map(jack => F64(jack.center)) else common
  (along, inward) = mark_of(side, side.face)
  fall_to_eave = height_in(roof, side.face, inward) + sheet.eave_drop
  hip_at_eave = along - fall_to_eave / slope_of(roof, neighbor)
  expect row.neighbor == neighbor
  expect last - F64(roof.spacing) - F64(roof.rafter_thickness) / 2.0 < hip_at_eave + tolerance
}

// The height of the plate at a mark, which has to be on the wall.
fn WallEnd.plate_at(self, sheet: Sheet, along: F64) -> F64 {
  wall = F64(@roof.wall_length(@face))
  expect 0.0 <= along <= wall

  plate = sheet.faces[Int(@face)].plate
  mark = if @neighbor == neighbors(@face).0 { along } else { wall - along }
  if plate.start - tolerance < mark < plate.end + tolerance { plate.raise } else { 0.0 }
}

// Whether the plate at a mark puts a rafter's top in the roof.
fn WallEnd.bears_at(self, sheet: Sheet, along: F64) -> Bool {
  is_close(@plate_at(sheet, along), height_at(@roof, @point(along, 0.0)))
}

// There's a plate under both edges of each common, and the long edge of each jack that has a heel.
fn check_rafters_bear(roof: Roof, sheet: Sheet, framed: FaceFraming) {
  half = F64(roof.rafter_thickness) / 2.0
  first = WallEnd { roof, face: framed.face, neighbor: neighbors(framed.face).0 }
  for center in framed.commons.centers {
    expect first.bears_at(sheet, center - half) and first.bears_at(sheet, center + half)
  }

  for row in framed.corners {
    corner = WallEnd { ..first, neighbor: row.neighbor }
    expect row.jacks.all(jack => jack.heel is none or corner.bears_at(sheet, jack.center + half))
  }
}

// A hip's seat is level with the steeper face's plate. What the list leaves above that on a side
// has to bring that side's edge to the roof.
fn check_seat(roof: Roof, sheet: Sheet, seat: ListedSeat?, side: ListedSide, other: ListedSide) {
  steeper = if roof.pitch(side.face) > roof.pitch(other.face) { side } else { other }
  corner = WallEnd { roof, face: side.face, neighbor: other.face }
  (along, inward) = mark_of(side, side.face)
  less = sheet.faces[Int(steeper.face)].plate.raise - height_at(roof, corner.point(along, inward))
  if seat is some(listed) and listed.side == side.face {
    expect listed.plate == steeper.face and rounds_to(less, listed.less)
  } else {
    expect rounds_to(less, 0.0)
  }

  // The plate is under each side that crosses this wall, and goes no further if both do.
  plate = sheet.faces[Int(side.face)].plate
  marks = [side, other].filter(one => one.wall == side.face).map(one => one.wall_crossing)
  expect steeper.wall == steeper.face
  expect marks.all(mark => corner.plate_at(sheet, mark) == plate.raise)

  short_of_corner = if other.face == neighbors(side.face).0 {
    plate.start
  } else {
    F64(roof.wall_length(side.face)) - plate.end
  }

  expect is_close(short_of_corner, if marks is [a, b] { min(a, b) } else { 0.0 })
}

// Cuts the end of the plate that's raised beside `side`'s face as the list says to. None of that
// face's `jacks` may run into it.
fn check_plate_end(roof: Roof, sheet: Sheet, side: ListedSide, raised: Face, jacks: [Outline]) {
  if roof.pitch(raised) <= roof.pitch(side.face) or margin_of(roof) == 0.0 { return }

  corner = WallEnd { roof, face: raised, neighbor: side.face }
  (mark, inward) = mark_of(side, raised)  // `check_seat` finds the plate's own mark here too.
  slant = if sheet.cuts_plates_to_hips { 1.0 / side.edge.tail.bevel.tan() } else { 0.0 }

  // The plate's width isn't asked for, so this one goes as far in as the hip does.
  width = inward + side.edge.heel * side.edge.tail.miter.cos() * side.edge.tail.bevel.sin()
  inside = mark + (width - inward) * slant
  plate = [
    (mark, 0.0),
    (mark, inward),
    (inside, width),
    (inside + 1.0, width),
    (inside + 1.0, 0.0),
  ].map(((along, across)) => corner.point(along, across))
  expect jacks.all(jack => gap(jack, plate) > -tolerance)
}

// Each face's commons climb from the plate to where they're said to stand against the board.
fn check_set_lines(sheet: Sheet) {
  for i, framed in sheet.faces {
    top = framed.plate.raise + framed.commons.heel * framed.commons.miter.sin()
    expect rounds_to(top - sheet.ridge.board.height, sheet.above_board[i])
  }
}

// Measures every corner of the ridge board or a common against a face. The list has to give the
// worst one as a trim, unless that rounds to nothing.
fn check_trim(roof: Roof, sheet: Sheet, timber: Timber, outline: Outline, face: Face) {
  (point, height) = outline
      .map(corner => {
        top = if timber is :common(own) {
          plane_at(roof, own, corner)
        } else {
          sheet.ridge.board.height
        }

        (corner, top - plane_at(roof, face, corner))
      })
      .max_by(corner => corner.1)
    else panic("it has corners")
  trim = sheet.trims.first_where(trim => trim.timber == timber and trim.face == face)
  expect rounds_to(max(height, 0.0), trim?.amount else 0.0)

  // That corner is over the face itself, and not just over its plane.
  if trim is not none {
    expect is_close(plane_at(roof, face, point), height_at(roof, point))
  }
}

// Whether a timber whose top is in the plane of `own` stays under `face`.
fn is_under(roof: Roof, outline: Outline, own: Face, face: Face) -> Bool {
  outline.all(point => plane_at(roof, own, point) < plane_at(roof, face, point) + tolerance)
}

// Only the common that's nearest to a face may stand above it.
fn check_commons_trims(roof: Roof, sheet: Sheet, own: Face, commons: [Outline]) {
  for face in Face.all {
    nearest = if face == neighbors(own).0 { 0 } else { commons.size - 1 }
    check_trim(roof, sheet, :common(own), commons[nearest], face)
    for i, common in commons { expect i == nearest or is_under(roof, common, own, face) }
  }
}

// Hips and jacks are never listed for trimming, so none may stand above the roof.
fn check_trims(
  roof: Roof,
  sheet: Sheet,
  board: Outline,
  commons: [List<Outline>],
  hips: [Outline],
  jacks: [List<Outline>],
) {
  for i, face in Face.all {
    check_trim(roof, sheet, :board, board, face)
    check_commons_trims(roof, sheet, face, commons[i])
    expect jacks[i].all(jack => Face.all.all(other => is_under(roof, jack, face, other)))
  }

  // A hip is backed to its own two faces, which leaves the two that are opposite them.
  for i, hip in sheet.hips {
    for own in [hip.near.face, hip.far.face] {
      expect is_under(roof, hips[i], own, opposite_of(own))
    }
  }
}

// Places every timber that's on the sheet, and checks the roof that they make.
pub fn assemble(roof: Roof, sheet: Sheet) {
  expect sheet.faces.map(framed => framed.face) == Face.all and sheet.hips.size == 4
  check_eaves(roof, sheet)

  board = place_board(roof, sheet)
  commons = sheet.faces.map(framed => place_commons(roof, framed, board))
  placed_hips = sheet.hips.map(hip => place_hip(roof, hip))
  for hip in placed_hips { hip.check(sheet.eave_drop, board, commons) }

  hips = placed_hips.map(hip => hip.outline())
  jacks = sheet.faces.map(framed => place_jacks(roof, framed, hips))
  timbers = [board] + commons.flat_map(row => row) + hips + jacks.flat_map(row => row)
  for i, timber in timbers {
    expect timbers[..i].all(earlier => gap(timber, earlier) > -tolerance)
  }

  check_equal_bays(roof, sheet)
  check_set_lines(sheet)
  check_trims(roof, sheet, board, commons, hips, jacks)
  for framed in sheet.faces {
    check_bays(roof, framed)
    check_rafters_bear(roof, sheet, framed)
  }

  for hip in sheet.hips {
    for (side, other) in [(hip.near, hip.far), (hip.far, hip.near)] {
      check_row_is_full(roof, sheet, side, other.face)
      check_seat(roof, sheet, hip.seat, side, other)
      check_plate_end(roof, sheet, side, other.face, jacks[Int(side.face)])
    }
  }
}
