// The reasons that a roof can't be framed, and what the carpenter can do about each.

import ./format { length, rounds_to_nothing }
import ./roof { Face }

// Lengths are in inches.
pub type Impossible =
  | rafters_overlap(thickness: F64, spacing: F64)
  | ridge_over_wall(face: Face, run: F64)
  | no_room_for_hip(face: Face, neighbor: Face, common: F64, needed: F64)
  | peak_outside_wall(face: Face, distance: F64)
  | common_misses_wall(face: Face, neighbor: Face, common: F64, needed: F64)
  | hip_is_too_far_along(face: Face, neighbor: Face, common: F64, needed: F64)
  | jack_misses_hip(face: Face, neighbor: Face)
  | jack_is_crowded(face: Face, neighbor: Face)

pub data Refusal {
  reason: Impossible,
  fits_on_level_plates: Bool,  // whether it could be framed without --even-overhang
}

pub fn Refusal.explanation(self) -> Text {
  if not @fits_on_level_plates { return @reason.explanation() }

  // A shorter even overhang would do too. With none, the plates are level, and all that a shorter
  // overhang changes on level plates is that the roof may lose some jacks.
  "{@reason.explanation()}\n"
    + "It could be framed with a shorter --overhang, or without --even-overhang, so that only "
    + "the steeper faces get less."
}

// One line says what's wrong, and the next says what to change.
fn Impossible.explanation(self) -> Text {
  match self {
    :rafters_overlap(thickness, spacing) => {
      // Rounding can hide the difference between the two.
      (thick, apart) = (length(thickness), length(spacing))
      centers = if apart == thick { "centers just under that" } else { "{apart} centers" }
      "Rafters that are {thick} thick would overlap on {centers}.\n"
        + "Widen --spacing, or use a thinner --rafter."
    }
    :ridge_over_wall(face, run) =>
      "The {face.name} face reaches the peak only {length(run)} in from its wall, so the ridge "
        + "board leaves no room for its rafters.\n"
        + "Lower the {face.name} pitch, raise the one opposite, or use a thinner --ridge."
    :no_room_for_hip(face, neighbor, common, needed) =>
      "The {neighbor.name} face reaches the peak so soon that the {face.name} face's first common "
        + "is centered {length(common)} from their corner. It has to be more than {length(needed)} "
        + "away for the hip to cross the wall beside it.\n"
        + "Lower the {neighbor.name} pitch, or use a thinner --hip or --rafter."
    :peak_outside_wall(face, distance) => {
      place = if rounds_to_nothing(distance) { "right over" } else { "{length(distance)} outside" }
      "The {face.name} face reaches the peak {place} its wall, so its rafters have nothing to "
        + "sit on.\n"
        + "Shorten --overhang, or lower the {face.name} pitch."
    }
    :common_misses_wall(face, neighbor, common, needed) =>
      "The {neighbor.name} face reaches the peak so near its wall that the {face.name} face's "
        + "first common is centered {length(common)} from their corner. It has to be more than "
        + "{length(needed)} away for all of it to cross the {face.name} wall.\n"
        + "Shorten --overhang, lower the {neighbor.name} pitch, or use a thinner --rafter."
    :hip_is_too_far_along(face, neighbor, common, needed) =>
      "The {face.name} face is steeper than the {neighbor.name} face, which moves their hip along "
        + "its wall. Its first common is centered {length(common)} from their corner, and has to "
        + "be more than {length(needed)} away for the hip to cross the wall beside it.\n"
        + "Shorten --overhang, lower the {face.name} pitch, or use a thinner --hip or --rafter."
    :jack_misses_hip(face, neighbor) =>
      "The {face.name} face is so much steeper than the {neighbor.name} face that its longest "
        + "jack would run into the {neighbor.name} face's common before it met the hip.\n"
        + "Bring the two pitches closer, widen --spacing, or use a thinner --rafter."
    :jack_is_crowded(face, neighbor) =>
      "The rafters are so close together that the {face.name} face's longest jack would run into "
        + "the {neighbor.name} face's common before it met the hip.\n"
        + "Widen --spacing, or use a thinner --rafter."
  }
}
