// The lemmas that show a row of jacks to be full, its first jack to be its longest, and its heels
// to be over the plate.

part of jacks

// Each position is a spacing on from the one before, and a row is short enough to count in floats.
proof fn one_bay_on(common: Position, spacing: Thickness, bays: Int) {
  spec next = common - F64(bays + 1) * spacing

  require 0 <= bays <= 1_000_000, next >= -max_jack_center

  claim (common - F64(bays) * spacing - spacing - next).abs() <= 1e-9
  claim bays < 1_000_000
  claim if bays == 0 { next == common - spacing }
  claim if bays > 0 { next <= common - spacing }
}

// No jack goes further in from the wall than the one at `first`, which is furthest from the corner.
pub proof fn the_first_is_longest(row: Row, jacks: [Jack], first: F64) {
  spec half = row.thickness / 2.0

  require first.abs() <= 5e4, every jack in jacks { jack.center <= first }

  claim every jack in jacks {
    row.side.run_at(jack.center + half) <= row.side.run_at(first + half)
  }

  prove every jack in jacks {
    row.side.run_at(jack.center + half) <= row.side.run_at(first + half)
  } by {
    run_grows(row.side, jack.center + half, first + half)
  }
}

proof fn run_grows(side: Side, near: F64, far: F64) {
  require -1e5 <= near <= far <= 1e5

  claim side.run_at(near) <= side.run_at(far)

  prove side.wall_crossing().abs() <= 1e8
}

// Where a jack's short edge would have no length, its tail wouldn't clear the hip.
proof fn no_room_without_wood(row: Row, center: Position, nearly: F64) {
  require (nearly - center).abs() <= 1e-9

  claim if not row.is_above_eave(center) {
    row.clearance(nearly - row.thickness / 2.0, -row.overhang) <= 0.001
  }

  spec x = center - row.thickness / 2.0
  spec near_x = nearly - row.thickness / 2.0
  spec run = row.side.run_at(x)
  if not row.is_above_eave(center) {
    prove run + row.overhang <= 1e-9
    run_reaches_the_side(row, x)
    prove row.side.slope * run - row.side.slope * -row.overhang <= 1e-7
    gap_moves_little(row.side, (x, run), (near_x, -row.overhang), row.side_offset())
    gap_gives_clearance(row, near_x, -row.overhang)
  }
}

// A point's clearance from the hip's side, times the length of (slope, other).
spec fn Row.gap(self, x: F64, y: F64) -> F64 { gap_at(@side, (x, y), @side_offset()) }

spec fn gap_at(side: Side, point: (F64, F64), offset: F64) -> F64 {
  side.other * point.0 - side.step - side.slope * point.1 - offset
}

// The side's distance from the hip line, on the same scale.
spec fn Row.side_offset(self) -> F64 {
  (slope, other) = (@side.slope, @side.other)
  (@side.thickness / 2.0 + @side.shift()) * (slope * slope + other * other).sqrt()
}

proof fn gap_moves_little(side: Side, from: (F64, F64), to: (F64, F64), offset: F64) {
  spec fall = side.slope * from.1 - side.slope * to.1

  require from.0.abs() <= 1e5, to.0.abs() <= 1e5, (to.0 - from.0).abs() <= 2e-9
  require (side.slope * from.1).abs() <= 1e7, (side.slope * to.1).abs() <= 1e7
  require offset.abs() <= 3e6, gap_at(side, from, offset).abs() <= 1e-6

  claim if fall <= 1e-7 { gap_at(side, to, offset) <= 2e-6 }
  claim if fall >= -1e-7 { gap_at(side, to, offset) >= -2e-6 }
}

proof fn gap_gives_clearance(row: Row, x: F64, y: F64) {
  require x.abs() <= 1e5, (row.side.slope * y).abs() <= 1e7

  claim if row.gap(x, y) <= 2e-6 { row.clearance(x, y) <= 0.001 }
  claim if row.gap(x, y) >= -2e-6 { row.clearance(x, y) >= -0.001 }

  spec (slope, other) = (row.side.slope, row.side.other)
  spec diagonal = (slope * slope + other * other).sqrt()
  spec width = row.side.thickness / 2.0 + row.side.shift()
  divides_through(other * x - row.side.step - slope * y, width, diagonal)
}

// The last step of that, with the hip's measurements as plain numbers.
proof fn divides_through(offset: F64, width: F64, diagonal: F64) {
  require offset.abs() <= 2e7, width.abs() <= 1e5, 0.007 <= diagonal <= 29.0

  claim if offset - width * diagonal <= 2e-6 { offset / diagonal - width <= 0.001 }
  claim if offset - width * diagonal >= -2e-6 { offset / diagonal - width >= -0.001 }
}

proof fn run_reaches_the_side(row: Row, x: F64) {
  spec run = row.side.run_at(x)

  require x.abs() <= 1e5

  claim row.gap(x, run).abs() <= 1e-6, (row.side.slope * run).abs() <= 5e6
  claim row.side_offset().abs() <= 3e6

  spec (slope, other) = (row.side.slope, row.side.other)
  spec diagonal = (slope * slope + other * other).sqrt()
  spec width = row.side.thickness / 2.0 + row.side.shift()
  spec beside_line = row.side.thickness * other / diagonal
  prove 0.007 <= diagonal <= 29.0
  prove beside_line.abs() <= 1e5, width.abs() <= 1e5
  prove (beside_line * other - width * diagonal).abs() <= 1e-7
  run_balances(row.side, x, beside_line, width * diagonal)
}

// The last step of that, with the hip's measurements as plain numbers.
proof fn run_balances(side: Side, x: F64, beside_line: F64, offset: F64) {
  spec run = (x - (side.step / side.other + beside_line)) * side.other / side.slope

  require x.abs() <= 1e5, beside_line.abs() <= 1e5, offset.abs() <= 3e6
  require (beside_line * side.other - offset).abs() <= 1e-7

  claim (side.other * x - side.step - side.slope * run - offset).abs() <= 1e-6
  claim (side.slope * run).abs() <= 5e6
}

proof fn an_edge_fits(row: Row, x: F64) {
  spec per_run = (1.0 + row.side.slope * row.side.slope).sqrt()
  spec run = row.side.run_at(x)

  require x.abs() <= 1e5

  claim row.touches_hip(x, (run + row.overhang) * per_run)

  spec y = (run + row.overhang) * per_run / per_run - row.overhang
  run_reaches_the_side(row, x)
  prove (row.side.slope * run - row.side.slope * y).abs() <= 1e-7
  gap_moves_little(row.side, (x, run), (x, y), row.side_offset())
  gap_gives_clearance(row, x, y)
}

proof fn a_heel_has_a_plate(row: Row, center: Position) {
  claim row.is_seated(row.jack_at(center))

  spec long_edge = center + row.thickness / 2.0
  hip.plate_reaches_the_hip(row.side)
  prove row.side.wall_crossing().abs() <= 1e8
  prove if row.side.run_at(long_edge) > 0.0 { long_edge >= row.side.wall_crossing() }
}
