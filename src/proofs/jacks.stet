// The lemmas that show a row of jacks to be full.

part of jacks

// Each position is a spacing on from the one before, and a row is short enough to count in floats.
proof fn one_bay_on(common: Position, spacing: Thickness, bays: Int) {
  spec next = common - F64(bays + 1) * spacing

  require 0 <= bays <= 1_000_000, next >= -25_000.0

  claim (common - F64(bays) * spacing - spacing - next).abs() <= 1e-9
  claim bays < 1_000_000
}

// Where a jack's short edge would have no length, its tail wouldn't clear the hip.
proof fn no_room_without_wood(row: Row, center: Position, nearly: F64) {
  require (nearly - center).abs() <= 1e-9

  claim if row.jack_at(center).short <= 0.0 {
    row.clearance(nearly - row.thickness / 2.0, -row.overhang) <= 0.001
  }

  spec x = center - row.thickness / 2.0
  spec near_x = nearly - row.thickness / 2.0
  spec (slope, other) = (row.side.slope, row.side.other)
  spec diagonal = (slope * slope + other * other).sqrt()
  spec width = row.side.thickness / 2.0 + row.side.shift()
  spec crossing = row.side.wall_crossing()
  spec run = row.side.run_at(x)
  if row.jack_at(center).short <= 0.0 {
    prove run + row.overhang <= 1e-9
    prove 0.007 <= diagonal <= 29.0
    prove (x - crossing) * other + slope * row.overhang <= 1e-7
    prove (near_x - crossing) * other + slope * row.overhang <= 1e-6
    prove (crossing * other - width * diagonal).abs() <= 1e-7
    prove crossing.abs() <= 1e5, width.abs() <= 1e5
    inside_the_hip(row, near_x, crossing, width, diagonal)
  }
}

// The last step of that, with the hip's measurements as plain numbers.
proof fn inside_the_hip(row: Row, x: F64, crossing: F64, width: F64, diagonal: F64) {
  spec (slope, other) = (row.side.slope, row.side.other)

  require x.abs() <= 1e5, crossing.abs() <= 1e5, width.abs() <= 1e5, 0.007 <= diagonal <= 29.0
  require (x - crossing) * other + slope * row.overhang <= 1e-6
  require (crossing * other - width * diagonal).abs() <= 1e-7

  claim (other * x - slope * -row.overhang) / diagonal - width <= 0.001

  prove other * x - slope * -row.overhang <= width * diagonal + 2e-6
}
