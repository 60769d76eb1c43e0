// What it means for a timber to stand above a face, measured corner by corner.
//
// A point in plan is `along` the ridge from its west or south end, and `across` it toward the first
// of its side faces. Heights are from the peak.

part of ridge_joint

// The height of a face's plane.
spec fn Joint.plane_at(self, face: Face, along: F64, across: F64) -> F64 {
  toward_wall = if face == @ridge.sides.0 {
    across
  } else if face == @ridge.sides.1 {
    -across
  } else if face == neighbors(@ridge.sides.0).0 {
    -along
  } else {
    along - @ridge.length
  }

  -(@roof.slope(face) * toward_wall)
}

// A common's top is in its own face. The board's is level, with one edge in the lower side face.
spec fn Joint.top_at(self, timber: Timber, along: F64, across: F64) -> F64 {
  edge = F64(@roof.ridge_thickness) / 2.0
  match timber {
    :common(own) => @plane_at(own, along, across)
    :board => min(@plane_at(@ridge.sides.0, along, edge), @plane_at(@ridge.sides.1, along, -edge))
  }
}

spec fn Joint.point_over(self, timber: Timber, face: Face, along: F64, across: F64) -> F64 {
  @top_at(timber, along, across) - @plane_at(face, along, across)
}

// How far the worst corner stands above a face. The corners are those of the board's top, of an end
// common's top cut, or of the whole row of a side's top cuts.
spec fn Joint.worst_corner(self, timber: Timber, face: Face) -> F64 {
  opaque
  (half, edge) = (F64(@roof.rafter_thickness) / 2.0, F64(@roof.ridge_thickness) / 2.0)
  start = (@ridge.commons.first() else 0.0) - half
  end = (@ridge.commons.last() else 0.0) + half
  (from, to, left, right) = match timber {
    :board => (start, end, edge, -edge)
    :common(own) if own == @ridge.sides.0 => (start, end, edge, edge)
    :common(own) if own == @ridge.sides.1 => (start, end, -edge, -edge)
    :common(own) if own == neighbors(@ridge.sides.0).0 => (start, start, half, -half)
    :common(_) => (end, end, half, -half)
  }

  max(
    max(@point_over(timber, face, from, left), @point_over(timber, face, from, right)),
    max(@point_over(timber, face, to, left), @point_over(timber, face, to, right)),
  )
}

// Whether the timber stands above the face, and the trim brings it down to within a millionth.
pub spec fn Joint.is_needed(self, trim: Trim) -> Bool {
  opaque
  worst = @worst_corner(trim.timber, trim.face)
  worst > 0.03 and (trim.amount - worst).abs() <= 1e-6
}

spec fn Joint.is_covered(self, trims: [Trim], timber: Timber, face: Face) -> Bool {
  @worst_corner(timber, face) <= 1.0 / 32.0 + 1e-6
    or any trim in trims { trim.timber == timber and trim.face == face }
}

pub spec fn Joint.lists_all_that_stands_above(self, trims: [Trim]) -> Bool {
  opaque
  every timber: Timber, face: Face { @is_covered(trims, timber, face) }
}

spec fn Joint.is_measured(self, timber: Timber, face: Face) -> Bool {
  if may_stand_above.has((timber, face)) {
    (@height_over(timber, face) - @worst_corner(timber, face)).abs() <= 1e-7
  } else {
    @worst_corner(timber, face) <= 1e-6
  }
}

proof fn measures_the_worst_corner(joint: Joint, timber: Timber, face: Face) {
  require joint.ridge.is_laid_out(joint.roof)

  claim joint.is_measured(timber, face)

  match timber {
    :board => board_is_measured(joint, face)
    :common(own) => {
      if joint.ridge.is_side(own) {
        side_is_measured(joint, own, face)
      } else {
        end_is_measured(joint, own, face)
      }
    }
  }
}

proof fn board_is_measured(joint: Joint, face: Face) {
  require joint.ridge.is_laid_out(joint.roof)

  claim if joint.ridge.is_side(face) { joint.is_measured(:board, face) }
  claim if not joint.ridge.is_side(face) { joint.is_measured(:board, face) }
}

proof fn side_is_measured(joint: Joint, own: Face, face: Face) {
  require joint.ridge.is_laid_out(joint.roof), joint.ridge.is_side(own)

  claim if joint.ridge.is_side(face) { joint.is_measured(:common(own), face) }
  claim if not joint.ridge.is_side(face) { joint.is_measured(:common(own), face) }
}

proof fn end_is_measured(joint: Joint, own: Face, face: Face) {
  require joint.ridge.is_laid_out(joint.roof), not joint.ridge.is_side(own)

  claim if joint.ridge.is_side(face) { joint.is_measured(:common(own), face) }
  claim if not joint.ridge.is_side(face) { joint.is_measured(:common(own), face) }
}

proof fn is_well_above(amount: F64, worst: F64) {
  require amount >= 1.0 / 32.0, (amount - worst).abs() <= 1e-7

  claim worst > 0.03
}
