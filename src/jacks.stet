// The jack rafters that run from one wall up to one side of a hip. Lengths are in inches.

part proofs/jacks

import ./bounds { max_jack_center, max_length }
import ./hip { Side, Thickness }
import ./saw
import ./ties { is_past }

// A plan distance along a wall from its corner. It's negative beyond the corner, in the overhang.
pub type Position = F64 where -max_jack_center <= it <= max_jack_center
pub type Overhang = F64 where 0.0 <= it <= max_length

// What all the jacks in a row have in common.
pub data Row { side: Side, thickness: Thickness, overhang: Overhang }

// The lengths are along the top of the timber. The long point is on the side away from the corner.
pub data Jack {
  center: Position,
  long: F64,   // from the tail to the long point
  short: F64,  // from the tail to the short point
  heel: F64?,  // from the long point to the wall, if its long edge crosses that
}

// The cut at the top of every jack in the row.
pub fn Row.cut(self) -> saw.Cut {
  saw.cheek(@side.slope, along: @side.other, across: @side.slope)
}

fn Row.jack_at(self, center: Position) -> Jack {
  per_run = (1.0 + @side.slope * @side.slope).sqrt()
  long_edge = center + @thickness / 2.0
  long_run = @side.run_at(long_edge)
  short_run = @side.run_at(center - @thickness / 2.0)
  crosses_wall = is_past(long_run, 0.0) and is_past(long_edge, 0.0)
  Jack {
    center,
    long: (long_run + @overhang) * per_run,
    short: (short_run + @overhang) * per_run,
    heel: if crosses_wall { long_run * per_run } else { none },
  }
}

// Whether a jack at `center` has its short point above the eave.
fn Row.is_above_eave(self, center: Position) -> Bool {
  is_past(@side.run_at(center - @thickness / 2.0) + @overhang, 0.0)
}

// Whether any jack that's spaced from `common` would go more than `run` in from the wall. The first
// goes furthest.
pub fn Row.runs_past(self, common: Position, spacing: Thickness, run: F64) -> Bool {
  center = common - spacing
  @is_above_eave(center) and is_past(@side.run_at(center + @thickness / 2.0), run)
}

// Lays jacks out from the common rafter at `common` toward the corner, for as long as they meet the
// hip above the eave. Each comes from its own position, and not from the jack before it.
pub fn Row.jacks(self, common: Position, spacing: Thickness) -> List<Jack> {
  claim every i, jack in result { identical(jack, @jack_at(common - F64(i + 1) * spacing)) }
  claim @is_full_row(result, common, spacing)
  claim every jack in result { @is_seated(jack) }
  claim result.is_empty() or @is_above_eave(common - spacing)
  claim every jack in result { jack.center <= common - spacing }

  var jacks = List<Jack>()
  loop {
    invariant every i, jack in jacks { identical(jack, @jack_at(common - F64(i + 1) * spacing)) }
    invariant every jack in jacks { @fits(jack) }
    invariant every jack in jacks { @is_seated(jack) }
    invariant jacks.is_empty() or @is_above_eave(common - spacing)
    invariant every jack in jacks { jack.center <= common - spacing }
    invariant are_spaced(jacks, common, spacing)
    invariant jacks.size <= 1_000_000
    invariant last_center(jacks, common) == common - F64(jacks.size) * spacing

    jack = @jack_at(common - F64(jacks.size + 1) * spacing)
    proof one_bay_on(common, spacing, jacks.size)
    proof a_jack_fits(self, jack.center)
    proof a_heel_has_a_plate(self, jack.center)
    proof no_room_without_wood(self, jack.center, last_center(jacks, common) - spacing)
    if not @is_above_eave(jack.center) { return jacks }
    jacks.push(jack)
  }
}

// How far the point (x, y) is from the side of the shifted hip, in plan. It's negative inside it.
spec fn Row.clearance(self, x: F64, y: F64) -> F64 {
  (slope, other) = (@side.slope, @side.other)
  from_hip_line = (other * x - @side.step - slope * y) / (slope * slope + other * other).sqrt()
  from_hip_line - (@side.thickness / 2.0 + @side.shift())
}

// Whether an edge that's `length` long, and starts at the eave at `x`, ends within a thousandth of
// an inch of the side of the shifted hip.
spec fn Row.touches_hip(self, x: F64, length: F64) -> Bool {
  y = length / (1.0 + @side.slope * @side.slope).sqrt() - @overhang
  @clearance(x, y).abs() <= 0.001
}

// Whether a jack has wood along both edges, and both of them touch the hip.
spec fn Row.fits(self, jack: Jack) -> Bool {
  jack.short > 0.0
    and @touches_hip(jack.center + @thickness / 2.0, jack.long)
    and @touches_hip(jack.center - @thickness / 2.0, jack.short)
}

// Whether the plate reaches far enough toward the corner for a jack's heel, if it has one.
pub spec fn Row.is_seated(self, jack: Jack) -> Bool {
  jack.heel is none or 0.0 <= @side.plate_start() <= jack.center + @thickness / 2.0
}

spec fn last_center(jacks: [Jack], common: F64) -> F64 {
  if jacks.is_empty() { common } else { jacks[jacks.size - 1].center }
}

spec fn are_spaced(jacks: [Jack], common: F64, spacing: F64) -> Bool {
  every i, jack in jacks {
    (last_center(jacks[..i], common) - spacing - jack.center).abs() <= 1e-9
  }
}

// Whether the jacks fit, every bay from the common on is the spacing, and the row only ends where
// the tail of another jack wouldn't clear the hip.
pub spec fn Row.is_full_row(self, jacks: [Jack], common: F64, spacing: F64) -> Bool {
  next = last_center(jacks, common) - spacing
  (every jack in jacks { @fits(jack) })
    and are_spaced(jacks, common, spacing)
    and @clearance(next - @thickness / 2.0, -@overhang) <= 0.001
}

// Wherever a jack stands, both its long point and its short point touch the hip.
pub proof fn a_jack_fits(row: Row, center: Position) {
  claim row.touches_hip(center + row.thickness / 2.0, row.jack_at(center).long)
  claim row.touches_hip(center - row.thickness / 2.0, row.jack_at(center).short)

  an_edge_fits(row, center + row.thickness / 2.0)
  an_edge_fits(row, center - row.thickness / 2.0)
}
