// Checks that a roof was refused for a reason that's true, both unrounded and as it's worded.
// Without this, a program that refused every roof would pass the other checks.

import ./framing { frame }
import ./geometry { is_close, rounds_to, tolerance }
import ./impossible { Impossible, Refusal }
import ./roof { Face, Roof }
import ./sheet { blanks_in, face_named, inches_in }
import ./surface { height_in, meeting_height, opposite_of, peak_of, run_to, slope_of }

// From a face's corner with `neighbor` to the center of its nearest common.
fn first_common(roof: Roof, face: Face, neighbor: Face) -> F64 {
  apex = run_to(roof, neighbor, peak_of(roof))
  top = F64(roof.wall_length(face)) - apex - run_to(roof, opposite_of(neighbor), peak_of(roof))
  if top < F64(roof.rafter_thickness) - 1e-9 { apex + top / 2.0 } else { apex }
}

// From the same corner to where the hip's side crosses that face's wall line.
fn hip_crossing(roof: Roof, face: Face, neighbor: Face) -> F64 {
  turn = slope_of(roof, neighbor).atan2(slope_of(roof, face))
  run_to(roof, neighbor, height_in(roof, face, 0.0)) + F64(roof.hip_thickness) * turn.sin()
}

// Checks that the fault is there, and that its unrounded figures are right.
fn check_reason(roof: Roof, reason: Impossible) {
  half_rafter = F64(roof.rafter_thickness) / 2.0
  match reason {
    :rafters_overlap(thickness, spacing) => {
      expect (thickness, spacing) == (F64(roof.rafter_thickness), F64(roof.spacing))
      expect thickness > spacing
    }
    :ridge_over_wall(face, run) => {
      expect is_close(height_in(roof, face, run), meeting_height(roof, face))
      expect is_close(meeting_height(roof, face), peak_of(roof))
      expect 0.0 < run <= F64(roof.ridge_thickness) / 2.0 + 1e-9
    }
    :peak_outside_wall(face, distance) =>
      expect distance >= 0.0 and is_close(height_in(roof, face, -distance), peak_of(roof))
    :no_room_for_hip(face, neighbor, common, needed)
        | :hip_is_too_far_along(face, neighbor, common, needed) => {
      expect is_close(common, first_common(roof, face, neighbor))
      expect is_close(needed - half_rafter, hip_crossing(roof, face, neighbor))
      expect 0.0 < common <= needed and needed >= half_rafter
    }
    :common_misses_wall(face, neighbor, common, needed) => {
      expect is_close(common, first_common(roof, face, neighbor))
      expect 0.0 < common <= needed and needed == half_rafter
    }
    :jack_misses_hip(face, neighbor) | :jack_is_crowded(face, neighbor) => {
      turn = slope_of(roof, neighbor).atan2(slope_of(roof, face))
      long_edge = first_common(roof, face, neighbor) - F64(roof.spacing) + half_rafter
      run = (long_edge - hip_crossing(roof, face, neighbor)) * turn.tan()
      expect run > first_common(roof, neighbor, face) - half_rafter - tolerance
    }
  }
}

// Every sentence that an explanation may begin with. A _ stands for any text.
table Cause | pattern: Str {
  overlap   | "Rafters that are _ thick would overlap on _ centers."
  barely    | "Rafters that are _ thick would overlap on centers just under that."
  ridge     | "The _ face reaches the peak only _ in from its wall, _"
  hip       | "The _ face reaches the peak so soon _ centered _ from _ more than _ away _"
  outside   | "The _ face reaches the peak _ outside its wall, _"
  over      | "The _ face reaches the peak right over its wall, _"
  common    | "The _ face reaches the peak so near _ centered _ from _ more than _ away _"
  moved     | "The _ face is steeper than the _ face, _ centered _ from _ more than _ away _"
  steep     | "The _ face is so much steeper than the _ face that its longest jack _"
  crowded   | "The rafters are so close together that _"
}

pub fn can_be_framed(roof: Roof) -> Bool {
  _ = frame(roof) catch _ { return false }
  true
}

fn can_be_framed_with_less_overhang(take roof: Roof) -> Bool {
  while roof.overhang > 0 {
    roof.overhang = roof.overhang.div(2, :floor)
    if can_be_framed(roof) { return true }
  }

  false
}

// Checks that an explanation is true as a carpenter reads it, from its words and rounded figures.
fn check_explanation(roof: Roof, explanation: Str) {
  var lines = explanation.lines()
  if can_be_framed(Roof { ..roof, even_overhang: false }) {
    expect can_be_framed_with_less_overhang(roof)
    expect lines.pop() is some(last)
      and last.starts_with("It could be framed with a shorter --overhang")
      and last.contains("without --even-overhang")
  }

  expect not lines.any(line => line.contains("--even-overhang") or line.contains("could be framed"))
  [sentence, advice] = lines else panic("it's a cause and some advice")
  [(cause, blanks)] = Cause.all.filter_map(
    cause => some((cause, try blanks_in(sentence, cause.pattern)))
  ) else panic("it isn't one of the known sentences")
  match cause {
    :overlap => expect inches_in(blanks[0]) > inches_in(blanks[1])
    :barely => expect 0 < roof.rafter_thickness - roof.spacing <= 0.0625
    :ridge => expect inches_in(blanks[1]) <= F64(roof.ridge_thickness) / 2.0 + 1.0 / 32.0
    :hip | :common => expect 0.0 <= inches_in(blanks[2]) <= inches_in(blanks[4])
    :outside => {
      expect inches_in(blanks[1]) > 0.0
      expect rounds_to(run_to(roof, face_named(blanks[0]), peak_of(roof)), -inches_in(blanks[1]))
    }
    :over => expect rounds_to(run_to(roof, face_named(blanks[0]), peak_of(roof)), 0.0)
    :moved => {
      expect roof.even_overhang
      expect roof.pitch(face_named(blanks[0])) > roof.pitch(face_named(blanks[1]))
      expect 0.0 <= inches_in(blanks[3]) <= inches_in(blanks[5])
    }
    :steep => expect roof.pitch(face_named(blanks[0])) > roof.pitch(face_named(blanks[1])) * 2
    :crowded => expect roof.spacing < roof.rafter_thickness * 2
  }

  // The advice is to change a pitch just when one is blamed.
  expect advice.contains("pitch") == (cause is not :overlap | :barely | :crowded)
}

pub fn check_refusal(roof: Roof, refusal: Refusal) {
  check_reason(roof, refusal.reason)
  check_explanation(roof, refusal.explanation())
}
