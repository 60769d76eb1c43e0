// Finds the ridge, and lays out the common rafters along it.
//
// Which way the ridge runs and how many commons it takes are decided in whole numbers. With floats,
// a ridge of exactly six bays could come out a hair over, and get an extra pair of rafters.

import ./bounds { max_common_center, max_length, max_span }
import ./measure { Inches }
import ./roof { Face, Roof, neighbors }

// Lengths are in inches.
pub data Ridge {
  sides: (Face, Face),  // the faces whose commons bear on the sides of the ridge board
  peak: F64,            // how much higher the faces meet than they are at the lowest walls
  length: F64,          // between the points where the hip lines meet, which is 0 for a pyramid
  commons: List<F64>,   // their centers, from the first of those points
  equal_bay: F64?,      // from center to center, if they've been spread evenly
}

pub fn Ridge.is_side(self, face: Face) -> Bool { face == @sides.0 or face == @sides.1 }

// Whether the ridge is between opposite faces, and its first and last commons cover its ends and
// are equally far in from them. The ridge of every roof that's framed is.
pub fn Ridge.is_laid_out(self, roof: Roof) -> Bool {
  if @commons.is_empty() { return false }
  (first, last) = (@commons[0], @commons[@commons.size - 1])
  @sides is (:north, :south) | (:east, :west)
    and 0.0 <= @length <= max_length
    and 0.0 <= first <= last <= max_length
    and first <= F64(roof.rafter_thickness) / 2.0 + 1e-9
    and (@length - last - first).abs() <= 1e-9
}

// An exact length, as a count of parts. There are `scale` parts in a millionth of an inch.
data Fraction { parts: i128, scale: i128 }

// The length of a face's base, which is where all four faces are equally high.
fn base(roof: Roof, face: Face) -> Inches { roof.wall_length(face) + roof.level_margin() * 2 }

// What's left of the base that's parallel to a ridge between `sides`, once the two end faces have
// climbed to it. It's negative if they would meet below it.
fn length_between(roof: Roof, sides: (Face, Face)) -> Fraction {
  ends = neighbors(sides.0)
  (a, b) = (i128(roof.pitch(sides.0).units), i128(roof.pitch(sides.1).units))
  (c, d) = (i128(roof.pitch(ends.0).units), i128(roof.pitch(ends.1).units))
  scale = (a + b) * c * d
  end_runs = base(roof, ends.0).units * (a * b * (c + d))
  Fraction { parts: base(roof, sides.0).units * scale - end_runs, scale }
}

// What the commons are laid out from. Its lengths are all in the parts of one `Fraction`.
data ExactRidge { sides: (Face, Face), length: i128, spacing: i128, thickness: i128, scale: i128 }

// The ridge runs between whichever pair of opposite faces meets lower, so any four pitches have
// one.
fn exact_ridge(roof: Roof) -> ExactRidge {
  runs_east_west = length_between(roof, (:north, :south)).parts >= 0
  sides: (Face, Face) = if runs_east_west { (:north, :south) } else { (:east, :west) }
  Fraction { parts, scale } = length_between(roof, sides)
  ExactRidge {
    sides,
    length: parts,
    spacing: roof.spacing.units * scale,
    thickness: roof.rafter_thickness.units * scale,
    scale,
  }
}

// Puts a common at each end of the ridge, and others on the spacing from the first. One that would
// overlap the last is moved back to stand against it. A ridge that's too short for two gets one.
fn common_centers(length: i128, spacing: i128, thickness: i128) -> List<i128> {
  require length >= 0, 0 < thickness <= spacing

  claim if length < thickness {
    result == [length / 2]
  } else {
    result.first() == 0 and result.last() == length
  }

  // No two overlap, and no bay is wider than the spacing unless it has no room for a rafter.
  claim has_sound_bays(result, spacing, thickness)

  if length < thickness { return [length / 2] }

  var centers: List<i128> = [0], center: i128 = 0
  while length - center > spacing and length - center >= 2 * thickness {
    invariant centers.first() == 0 and centers.last() == center
    invariant 0 <= center <= length - thickness

    // The bays so far are sound, and the line above leaves room for the last common.
    invariant has_sound_bays(centers, spacing, thickness)

    center = min(center + spacing, length - thickness)
    centers.push(center)
  }

  centers + [length]
}

spec fn has_sound_bays(centers: [i128], spacing: i128, thickness: i128) -> Bool {
  every i in 1..centers.size {
    bay = centers[i] - centers[i - 1]
    bay >= thickness and (bay <= spacing or bay - thickness < thickness)
  }
}

// How many equal bays come nearest to the spacing without being wider. It's none if that's a single
// bay, or if their commons would overlap.
fn equal_bay_count(length: i128, spacing: i128, thickness: i128) -> Int? {
  require length >= 0, 0 < thickness <= spacing

  // The commons don't overlap, no bay is wider than the spacing, and no other such count is nearer.
  claim if result is some(bays) {
    bays >= 2
      and is_sound_count(bays, length, spacing, thickness)
      and every fewer in 1..bays { not is_sound_count(fewer, length, spacing, thickness) }
  }

  // It only gives up if one bay will do, or no count would.
  claim if result is none and length > spacing {
    every bays: Int { not is_sound_count(bays, length, spacing, thickness) }
  }

  count = (length + spacing - 1) / spacing
  if count < 2 or count * thickness > length { none } else { Int(count) }
}

spec fn is_sound_count(bays: Int, length: i128, spacing: i128, thickness: i128) -> Bool {
  bays * thickness <= length <= bays * spacing
}

// Keeps the first and last commons, and works each of the others out from its own place in the row.
fn Ridge.spread(self, bays: Int) -> Ridge {
  require 2 <= bays <= 1_000_000  // The inputs allow fewer.
  require @commons.size > 0, 0.0 <= @commons[0] <= @commons[@commons.size - 1] <= max_span

  claim has_same_ends(result, self), result.commons.size == bays + 1
  claim result.equal_bay is not none, result.is_spread_as_stated()

  (first, last) = (@commons[0], @commons[@commons.size - 1])
  width = (last - first) / F64(bays)
  between = List.filled_by(bays - 1, i => first + F64(i + 1) * width)
  Ridge { ..self, commons: [first] + between + [last], equal_bay: width }
}

// Whether two ridges differ in nothing but the commons between their first and last.
pub spec fn has_same_ends(a: Ridge, b: Ridge) -> Bool {
  a.sides == b.sides
    and identical((a.peak, a.length), (b.peak, b.length))
    and identical(a.commons.first(), b.commons.first())
    and identical(a.commons.last(), b.commons.last())
}

pub spec fn Ridge.is_spread_as_stated(self) -> Bool {
  width = @equal_bay else return true
  are_equal_bays(@commons, width, 1e-9)
    and 0.0 <= width <= max_span
    and every center in @commons { center.abs() <= max_common_center }
}

// Whether there are at least two bays, and each is `width` from center to center.
pub spec fn are_equal_bays(centers: [F64], width: F64, tolerance: F64) -> Bool {
  centers.size >= 3
    and every i in 1..centers.size { (centers[i] - centers[i - 1] - width).abs() <= tolerance }
}

// The ridge in inches, with its commons on the spacing.
fn on_spacing(roof: Roof, exact: ExactRidge) -> Ridge {
  ExactRidge { sides, length, spacing, thickness, scale } = exact
  parts_per_inch = F64(scale) * 1e6
  span = F64(base(roof, neighbors(sides.0).0))
  base_drop = F64(roof.level_margin()) * roof.least_slope()
  Ridge {
    sides,
    peak: span / (1.0 / roof.slope(sides.0) + 1.0 / roof.slope(sides.1)) - base_drop,
    length: F64(length) / parts_per_inch,
    commons: common_centers(length, spacing, thickness).map(center => F64(center) / parts_per_inch),
    equal_bay: none,
  }
}

pub fn find(roof: Roof) -> Ridge {
  require roof.rafter_thickness <= roof.spacing

  // Only the option moves any commons, and only those between the first and last. If they move,
  // their bays are equal.
  claim has_same_ends(result, on_spacing(roof, exact_ridge(roof))), result.is_spread_as_stated()
  claim if result.equal_bay is none {
    identical(result, on_spacing(roof, exact_ridge(roof)))
  } else {
    roof.equal_bays
  }

  exact = exact_ridge(roof)
  ridge = on_spacing(roof, exact)
  if not roof.equal_bays { return ridge }

  bays = equal_bay_count(exact.length, exact.spacing, exact.thickness)
  if bays is some(count) { ridge.spread(count) } else { ridge }
}
