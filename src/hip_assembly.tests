// Puts a listed hip on its marks for assembly.tests, and checks its heels, tail, top and backing.
// It uses none of the formulas that produced the list.

import ./geometry { Outline, Point, is_close, tolerance, touches }
import ./roof { Face, Roof }
import ./sheet { ListedHip, ListedSide }
import ./surface { WallEnd, depth_of, height_at, margin_of, slope_of }

// A hip line in plan. A point is `up` it from its start, and `across` it toward `corner.face`.
data HipLine {
  corner: WallEnd,
  turn: F64,  // from that face's wall
}

fn HipLine.point(self, up: F64, across: F64) -> Point {
  margin = margin_of(@corner.roof)
  @corner.point(
    up * @turn.cos() + across * @turn.sin() - margin,
    up * @turn.sin() - across * @turn.cos() - margin,
  )
}

// Where the list marks a side of a hip, along the wall of `face` and in from it.
pub fn mark_of(side: ListedSide, face: Face) -> (F64, F64) {
  expect side.wall_crossing >= 0.0
  if side.wall == face { (side.wall_crossing, 0.0) } else { (0.0, side.wall_crossing) }
}

// How far up and across the hip line a side's mark on the wall is.
fn HipLine.wall_mark(self, side: ListedSide) -> (F64, F64) {
  (along, inward) = mark_of(side, @corner.face)
  margin = margin_of(@corner.roof)
  (x, y) = (along + margin, inward + margin)
  (x * @turn.cos() + y * @turn.sin(), x * @turn.sin() - y * @turn.cos())
}

// How far one side of a hip is across the hip line, and its two ends are up it.
data PlacedSide { across: F64, top: F64, tail: F64 }

pub type PlacedHip {
  listed: ListedHip,
  line: HipLine,
  per_length: F64,  // the run of an inch along the timber
  near: PlacedSide,
  far: PlacedSide,
}

// Shifts a hip as its list says, and slides each side's heel abreast of the mark on its wall.
pub fn place_hip(roof: Roof, hip: ListedHip) -> PlacedHip {
  line = HipLine {
    corner: WallEnd { roof, face: hip.near.face, neighbor: hip.far.face },
    turn: slope_of(roof, hip.far.face).atan2(slope_of(roof, hip.near.face)),
  }

  per_length = hip.near.edge.top.miter.cos()
  thickness = F64(roof.hip_thickness)
  across = hip.shift + thickness / 2.0
  PlacedHip {
    listed: hip,
    line,
    per_length,
    near: place_side(line, hip.near, across, per_length),
    far: place_side(line, hip.far, across - thickness, per_length),
  }
}

fn place_side(line: HipLine, side: ListedSide, across: F64, per_length: F64) -> PlacedSide {
  top = line.wall_mark(side).0 + side.edge.heel * per_length
  PlacedSide { across, top, tail: top - side.edge.length * per_length }
}

fn PlacedHip.roof(self) -> read Roof { @line.corner.roof }

// How far up the hip line the near side's tail cut crosses it.
fn PlacedHip.tip(self) -> F64 {
  @near.tail - @near.across * @listed.near.edge.tail.bevel.tan()
}

// How far up and across the hip line the top's furthest point is.
fn PlacedHip.nose(self) -> (F64, F64) {
  if @listed.one_cut_against is not none {
    return if @near.top > @far.top { (@near.top, @near.across) } else { (@far.top, @far.across) }
  }

  near_cheek = @listed.near.edge.top.bevel.tan()
  far_cheek = @listed.far.edge.top.bevel.tan()
  thickness = F64(@roof().hip_thickness)
  inward = (@far.top - @near.top + thickness * far_cheek) / (near_cheek + far_cheek)
  (@near.top + inward * near_cheek, @near.across - inward)
}

// The first three points are its top end, from the near side to the far. The rest are its tail.
pub fn PlacedHip.outline(self) -> Outline {
  [
    (@near.top, @near.across),
    @nose(),
    (@far.top, @far.across),
    (@far.tail, @far.across),
    (@tip(), 0.0),
    (@near.tail, @near.across),
  ].map(((up, across)) => @line.point(up, across))
}

// All four cuts are plumb when the hip follows the hip line.
fn PlacedHip.check_miters(self) {
  (near, far) = (@listed.near.edge, @listed.far.edge)
  expect is_close(near.top.miter.tan(), slope_of(@roof(), @listed.near.face) * @line.turn.sin())
  expect [far.top, near.tail, far.tail].all(cut => is_close(cut.miter, near.top.miter))
}

// Each side's heel is right over the mark on its wall, and comes before its top cut.
fn PlacedHip.check_heels(self) {
  for (side, placed) in [(@listed.near, @near), (@listed.far, @far)] {
    expect [@listed.near.face, @listed.far.face].has(side.wall)
    expect is_close(@line.wall_mark(side).1, placed.across)
    expect side.edge.heel > 0.0
  }
}

// The two tail cuts meet on the hip line, and both are on the eaves.
fn PlacedHip.check_tail(self, eave_drop: F64) {
  expect is_close(@tip(), @far.tail + @far.across * @listed.far.edge.tail.bevel.tan())
  expect @outline()[3..].all(point => is_close(height_at(@roof(), point), -eave_drop))
}

// One cut goes right through the timber, or two meet inside it, at the length that's listed.
fn PlacedHip.check_top_cuts(self) {
  (near, far) = (@listed.near.edge, @listed.far.edge)
  thickness = F64(@roof().hip_thickness)
  (up, across) = @nose()
  if @listed.one_cut_against is not none {
    expect is_close((@near.top - @far.top).abs(), thickness * near.top.bevel.tan())
    expect near.top == far.top
  } else {
    expect -tolerance < @near.across - across < thickness + tolerance
  }

  expect is_close(up - @tip(), @listed.length * @per_length)
}

// Each top cut bears on the common that the list names, or on the board's end that's flush with it.
fn PlacedHip.check_top_bears(self, board: Outline, commons: [List<Outline>]) {
  outline = @outline()
  for (ends, own_face) in [(outline[0..2], @listed.near.face), (outline[1..3], @listed.far.face)] {
    bearers = commons[Int(@listed.one_cut_against else own_face)] + [board]
    expect ends.all(point => bearers.any(bearer => touches(point, bearer)))
  }
}

// Marks a side's bevel on the uncut timber, whose top is level across and holds the hip line. Both
// marks have to be in that side's face, all along the hip, and the angle has to join them.
// `width` is from the hip line to this side.
fn check_bevel(roof: Roof, side: ListedSide, neighbor: Face, width: F64) {
  slope = slope_of(roof, side.face)
  turn = slope_of(roof, neighbor).atan2(slope)
  tilt = side.edge.top.miter
  for along in [0.0, side.edge.heel] {
    for (across, down) in [(width - side.backing.width, 0.0), (width, side.backing.depth)] {
      up = along * tilt.cos() + down * tilt.sin()
      height = along * tilt.sin() - down * tilt.cos()
      expect is_close(height, slope * (up * turn.sin() - across * turn.cos()))
    }
  }

  expect is_close(side.backing.angle, side.backing.depth.atan2(side.backing.width))
}

// The tails are square across the timber and equally high, so the edges are level. Each bevel takes
// its edge down to the roof from the hip line.
fn PlacedHip.check_backing(self, eave_drop: F64) {
  ListedHip { near, far, .. } = @listed
  expect is_close(@near.tail, @far.tail)

  fall = @near.tail * near.edge.top.miter.tan() - depth_of(@roof()) + eave_drop
  for (side, other, width) in [(near, far, @near.across), (far, near, -@far.across)] {
    expect is_close(width * side.backing.angle.tan(), fall * @per_length)
    check_bevel(@roof(), side, other.face, width)
  }
}

// `commons` has each face's, in the order of `Face.all`.
pub fn PlacedHip.check(self, eave_drop: F64, board: Outline, commons: [List<Outline>]) {
  @check_miters()
  @check_heels()
  @check_tail(eave_drop)
  @check_top_cuts()
  @check_top_bears(board, commons)
  @check_backing(eave_drop)
}
