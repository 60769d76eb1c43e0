// The lemmas for the claims on a framed roof: the heights of its ridge board and eaves, and the
// ranges of its hips' measurements. The last one shows what equal bays leave as it was.

part of framing

// Measuring up from a face's plate gives the same height as measuring down from the peak.
proof fn falls_from_the_peak(roof: Roof, face: Face, peak: F64, setback: F64) {
  spec (raise, slope) = (roof.raise(face), roof.slope(face))
  spec height = height_in(roof, face, (peak - raise) / slope - setback)

  require 0.0 <= peak <= 1e6, 0.0 <= setback <= 6001.0

  claim (height - (peak - slope * setback)).abs() <= 1e-7, height.abs() <= 2e6

  prove 0.0 <= raise <= 240_001.0
}

proof fn lower_is_further_down(peak: F64, heights: (F64, F64), drops: (F64, F64)) {
  require 0.0 <= peak <= 1e6, drops.0.abs() <= 1e6, drops.1.abs() <= 1e6
  require heights.0.abs() <= 2e6, (heights.0 - (peak - drops.0)).abs() <= 1e-7
  require heights.1.abs() <= 2e6, (heights.1 - (peak - drops.1)).abs() <= 1e-7

  claim (peak - max(drops.0, drops.1) - min(heights.0, heights.1)).abs() <= 1e-6
}

proof fn reaches_the_eave(plan: Plan, face: Face) {
  spec roof = plan.roof

  claim 0.0 <= roof.raise(face) <= 240_001.0
  claim (height_in(roof, face, -plan.overhang(face)) + plan.eave_drop()).abs() <= 1e-6
  claim if roof.even_overhang { (plan.overhang(face) - F64(roof.overhang)).abs() <= 1e-9 }

  eave_is_as_low(F64(roof.overhang), roof.slope(face), roof.least_slope())
}

// The same in plain numbers, first on a raised plate and then on a level one.
proof fn eave_is_as_low(typed: F64, slope: hip.Slope, least: hip.Slope) {
  spec drop = typed * least

  require 0.0 <= typed <= max_length

  claim (typed * (slope - least) + slope * -typed + drop).abs() <= 1e-6
  claim (0.0 * (slope - least) + slope * -(drop / slope) + drop).abs() <= 1e-6
  claim if typed == 0.0 or slope == least { (drop / slope - typed).abs() <= 1e-9 }
}

// Any roof's measurements make a `Side`.
proof fn sides_are_in_range(roof: Roof) {
  claim 0.06 <= F64(roof.hip_thickness) <= 12_000.0
  claim every face: Face { 0.005 <= F64(roof.pitch(face)) / 12.0 <= 20.0 }
  claim every face: Face, neighbor: Face {
    -240_001.0 <= roof.raise(face) - roof.raise(neighbor) <= 240_001.0
  }
}

// The ridge board, the hips, the plates, the commons' cuts and where each row of jacks starts don't
// depend on the commons between the ridge's first and last.
pub proof fn only_the_ends_matter(roof: Roof, a: Ridge, b: Ridge, face: Face, neighbor: Face) {
  spec (one, other) = (Plan { roof, ridge: a }, Plan { roof, ridge: b })

  require ridge.has_same_ends(a, b), a.commons.size > 0, b.commons.size > 0
  require 0.0 <= a.peak <= 1e6, one.run(neighbors(face).0).abs() <= max_span  // as `frame` checks

  claim identical(one.first_common(face, neighbor), other.first_common(face, neighbor))
  claim identical(one.board(), other.board())
  claim identical(
    Commons { ..one.commons(face), centers: [] },
    Commons { ..other.commons(face), centers: [] },
  )
  claim if one.place(face, neighbor) returns place {
    if other.place(face, neighbor) returns other_place { identical(place, other_place) }
  }

  claim if one.plate(face) returns plate {
    if other.plate(face) returns other_plate { identical(plate, other_plate) }
  }
}
