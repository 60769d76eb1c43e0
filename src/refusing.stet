// Decides whether a roof can be framed, before any of its timbers are worked out.

part of framing

// Finds the ridge of a roof whose timbers fit together. For any other, it fails with the first
// reason below that applies.
fn checked_ridge(roof: Roof) -> Ridge {
  claim if roof.spacing < roof.rafter_thickness { fails }
  claim if succeeds { result.is_spread_as_stated() }
  claim if succeeds {
    every face: Face { Plan { roof, ridge: result }.crosses_its_walls(face) }
  }

  claim if succeeds {
    every face: Face { Plan { roof, ridge: result }.first_jacks_are_clear(face) }
  }

  proof sides_are_in_range(roof)
  if roof.spacing < roof.rafter_thickness {
    fail Impossible.rafters_overlap(F64(roof.rafter_thickness), F64(roof.spacing))
  }

  plan = Plan { roof, ridge: ridge.find(roof) }
  if plan.peak_fault() is some(reason) { fail reason }
  if plan.board_fault() is some(reason) { fail reason }
  if plan.corner_fault() is some(reason) { fail reason }
  if plan.jack_fault() is some(reason) { fail reason }
  plan.ridge
}

// Each face has to cross its wall before it reaches the peak.
fn Plan.peak_fault(self) -> Impossible? {
  face = try Face.all.first_where(face => not is_past(@run(face), 0.0))
  :peak_outside_wall(face, @run(face).abs())
}

// Each side face's commons have to cross their wall before they meet the ridge board.
fn Plan.board_fault(self) -> Impossible? {
  claim if result is none {
    every face: Face { @board_is_inside(face) }
  }

  for face in [@ridge.sides.0, @ridge.sides.1] {
    if not is_past(@run_to_board(face), 0.0) { return :ridge_over_wall(face, @run(face)) }
  }

  none
}

fn Plan.corner_fault(self) -> Impossible? {
  claim if result is none {
    every face: Face { @clears_its_corners(face) }
  }

  for i, face in Face.all {
    invariant every k in 0..i { @clears_its_corners(Face.all[k]) }

    (first, last) = neighbors(face)
    fault = @corner_fault_at(face, first) else @corner_fault_at(face, last)
    if fault is not none { return fault }
  }

  none
}

// A face's first common has to be all on its wall, and clear of where the hip crosses that.
fn Plan.corner_fault_at(self, face: Face, neighbor: Face) -> Impossible? {
  claim if result is none { @clears_corner(face, neighbor) }

  side = @place(face, neighbor).side
  center = @first_common(face, neighbor)
  needed = max(side.wall_crossing(), 0.0) + F64(@roof.rafter_thickness) / 2.0
  if is_past(center, needed) { return none }

  // If they're a hair apart, the explanation mustn't round this one up and the other down.
  common = min(center, needed)
  if side.misses_own_wall() {
    :common_misses_wall(face, neighbor, common, needed)
  } else if side.step > 0.0 {
    :hip_is_too_far_along(face, neighbor, common, needed)
  } else {
    :no_room_for_hip(face, neighbor, common, needed)
  }
}

fn Plan.jack_fault(self) -> Impossible? {
  claim if result is none {
    every face: Face { @first_jacks_are_clear(face) }
  }

  for i, face in Face.all {
    invariant every k in 0..i { @first_jacks_are_clear(Face.all[k]) }

    (first, last) = neighbors(face)
    fault = @jack_fault_at(face, first) else @jack_fault_at(face, last)
    if fault is not none { return fault }
  }

  none
}

// A face's jacks have to meet the hip before they meet the other face's common.
fn Plan.jack_fault_at(self, face: Face, neighbor: Face) -> Impossible? {
  claim if result is none { @first_jack_is_clear(face, neighbor) }

  row = @row(face, neighbor)
  if not row.runs_past(@first_common(face, neighbor), F64(@roof.spacing), @stop(neighbor, face)) {
    return none
  }

  // Between milder pitches, this takes a spacing that's under twice the rafters' thickness.
  is_much_steeper = @roof.pitch(face) > @roof.pitch(neighbor) * 2
  if is_much_steeper { :jack_misses_hip(face, neighbor) } else { :jack_is_crowded(face, neighbor) }
}

// Whether a roof that was refused could be framed without its even overhang.
fn fits_on_level_plates(roof: Roof) -> Bool {
  if not roof.has_raised_plates() { return false }
  _ = checked_ridge(Roof { ..roof, even_overhang: false }) catch _ { return false }
  true
}
