// What the claims on a framed roof mean. These are kept apart from the code that they judge, so
// that a slip in its formulas doesn't change them too.

part of framing

// A face's height above the lowest walls, at `run` in from its own.
spec fn height_in(roof: Roof, face: Face, run: F64) -> F64 {
  roof.raise(face) + F64(roof.pitch(face)) / 12.0 * run
}

// The hip between two faces, from the measurements as they were given.
spec fn side_between(roof: Roof, face: Face, neighbor: Face) -> Side {
  Side {
    slope: F64(roof.pitch(face)) / 12.0,
    other: F64(roof.pitch(neighbor)) / 12.0,
    thickness: F64(roof.hip_thickness),
    step: roof.raise(face) - roof.raise(neighbor),
  }
}

spec fn is_for_its_corner(roof: Roof, hip: Hip) -> Bool {
  opaque
  identical(hip.place.side, side_between(roof, hip.face, hip.neighbor))
}

// Whether `row` is a full row of the roof's rafters against its corner's hip, and none of them
// runs more than a billionth of an inch into the common on the other face.
spec fn Plan.is_sound_row(self, face: Face, overhang: F64, row: CornerJacks) -> Bool {
  side = side_between(@roof, face, row.neighbor)
  thickness = F64(@roof.rafter_thickness)
  if not 0.0 <= overhang <= max_length { return false }

  jacks.Row { side, thickness, overhang }.is_full_row(
    row.jacks,
    @first_common(face, row.neighbor),
    F64(@roof.spacing),
  )
    and not any jack in row.jacks {
      side.run_at(jack.center + thickness / 2.0)
        > @first_common(row.neighbor, face) - thickness / 2.0 + 1e-9
    }
}

// Whether all of a face's first common is further along the wall than the corner and the hip's side
// are, by more than a billionth of an inch.
spec fn Plan.clears_corner(self, face: Face, neighbor: Face) -> Bool {
  opaque
  crossing = side_between(@roof, face, neighbor).wall_crossing()
  @first_common(face, neighbor) > max(crossing, 0.0) + F64(@roof.rafter_thickness) / 2.0 + 1e-9
}

spec fn Plan.clears_its_corners(self, face: Face) -> Bool {
  @clears_corner(face, neighbors(face).0) and @clears_corner(face, neighbors(face).1)
}

spec fn Plan.board_is_inside(self, face: Face) -> Bool {
  not @ridge.is_side(face) or @run(face) - F64(@roof.ridge_thickness) / 2.0 > 1e-9
}

spec fn Plan.crosses_its_walls(self, face: Face) -> Bool {
  @clears_its_corners(face) and @board_is_inside(face)
}

// Whether a corner has no jacks, or its first goes no more than a billionth of an inch into the
// common on the other face.
spec fn Plan.first_jack_is_clear(self, face: Face, neighbor: Face) -> Bool {
  opaque
  side = side_between(@roof, face, neighbor)
  half = F64(@roof.rafter_thickness) / 2.0
  center = @first_common(face, neighbor) - F64(@roof.spacing)
  not (side.run_at(center - half) + @overhang(face) > 1e-9
    and side.run_at(center + half) > @first_common(neighbor, face) - half + 1e-9)
}

spec fn Plan.first_jacks_are_clear(self, face: Face) -> Bool {
  @first_jack_is_clear(face, neighbors(face).0) and @first_jack_is_clear(face, neighbors(face).1)
}

// Whether a face falls from its plate to an eave that's `eave_drop` below the lowest walls, and has
// the overhang that was typed if that's to be even.
spec fn has_level_eave(roof: Roof, eave_drop: F64, framed: FaceFraming) -> Bool {
  opaque
  framed.plate.raise == roof.raise(framed.face)
    and (height_in(roof, framed.face, -framed.overhang) + eave_drop).abs() <= 1e-6
    and (not roof.even_overhang or (framed.overhang - F64(roof.overhang)).abs() <= 1e-9)
}

spec fn is_seated_row(roof: Roof, face: Face, row: CornerJacks) -> Bool {
  start = side_between(roof, face, row.neighbor).plate_start()
  every jack in row.jacks {
    jack.heel is none or 0.0 <= start <= jack.center + F64(roof.rafter_thickness) / 2.0
  }
}

// Whether each end of a face's plate goes at least as near its corner as the jacks' heels there do.
spec fn seats_its_jacks(roof: Roof, framed: FaceFraming) -> Bool {
  opaque
  FaceFraming { face, plate, .. } = framed
  (first, last) = neighbors(face)
  identical(plate.start, side_between(roof, face, first).plate_start())
    and identical(
      plate.end,
      F64(roof.wall_length(face)) - side_between(roof, face, last).plate_start(),
    )
    and every row in framed.corners { is_seated_row(roof, face, row) }
}

// Whether a side face's marks make as many equal bays as the summary gives, and as wide.
spec fn has_the_listed_bays(listed: Ridge, framed: FaceFraming) -> Bool {
  opaque
  width = listed.equal_bay else return true
  marks = framed.commons.centers
  not listed.is_side(framed.face)
    or (marks.size == listed.commons.size and ridge.are_equal_bays(marks, width, 1e-8))
}
