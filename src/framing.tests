import ./examples { plain_roof, with_even_overhang }
import ./format
import ./measure { Inches }
import ./roof { Pitches }

fn Framing.of(self, face: Face) -> FaceFraming { @faces[Int(face)] }

// At 9 in 12, a rafter is 5/4 of its run.
test "commons stop at the ridge board, which is a rafter longer than the ridge" {
  framing = frame(plain_roof(336, 240, sides: 9, ends: 9))
  expect format.length(framing.board.length) == `8' 1 1/2"`
  expect format.length(framing.board.height) == `7' 5 7/16"`
  expect format.length(framing.of(each(Face.all)).commons.length) == `12' 5 1/16"`
  expect framing.of(:north).commons.centers.map(format.length).join(" ")
    == `10' 0" 11' 4" 12' 8" 14' 0" 15' 4" 16' 8" 18' 0"`
  expect framing.of(:east).commons.centers.map(format.length) == [`10' 0"`]
}

// Faces of 12 and 6 in 12 meet 80" above a span of 240". The edge of a 3 1/2" board is 1 3/4" from
// the peak, where the steeper face is as much lower. The steep ends don't come into it.
test "the ridge board clears its steeper side, whichever that is, by its own thickness" {
  (length, width, pitches) = each(
    (Inches(360), Inches(240), Pitches { north: 12, east: 18, south: 6, west: 18 }),
    (Inches(360), Inches(240), Pitches { north: 6, east: 18, south: 12, west: 18 }),
    (Inches(240), Inches(360), Pitches { north: 18, east: 12, south: 18, west: 6 }),
    (Inches(240), Inches(360), Pitches { north: 18, east: 6, south: 18, west: 12 }),
  )
  roof = Roof { ..plain_roof(length, width, 6, 6), pitches, ridge_thickness: 3.5 }
  expect format.length(frame(roof).board.height) == `6' 6 1/4"`
}

test "between equal pitches, all eight rows of jacks are the same" {
  framing = frame(plain_roof(360, 240, sides: 7, ends: 7))
  model = framing.of(:north).corners[0].jacks
  expect model.size == 7
  expect framing.of(each(Face.all)).corners[each(0, 1)].jacks == model
}

test "a steeper face has a shorter overhang, so that the eaves are level" {
  framing = frame(Roof { ..plain_roof(360, 240, sides: 6, ends: 9), overhang: 18 })
  expect framing.eave_drop == 9.0
  expect framing.faces.map(face => face.overhang) == [18.0, 12.0, 18.0, 12.0]
}

test "a pyramid has one common on each face, and a block for a ridge" {
  framing = frame(plain_roof(144, 144, sides: 8, ends: 8))
  expect framing.faces.all(face => face.commons.centers.size == 1)
  expect format.length(framing.board.length) == `1 1/2"`
}

test "rafters may touch, but not overlap" {
  house = plain_roof(360, 240, sides: 6, ends: 6)
  expect frame(Roof { ..house, spacing: 1.5 }).of(:north).commons.centers.size == 81
  expect frame(Roof { ..house, spacing: 1.499999 }) fails Refusal {
    reason: :rafters_overlap(_, _),
    fits_on_level_plates: false,
  }
}

test "a face that the ridge board would cover is refused" {
  pitches = Pitches { north: 240, east: 6, south: 0.5, west: 6 }
  expect frame(Roof { ..plain_roof(360, 240, 6, 6), pitches }) fails Refusal {
    reason: :ridge_over_wall(:north, _),
    fits_on_level_plates: false,
  }
}

test "a corner with no room for its hip is refused" {
  expect frame(plain_roof(360, 240, sides: 1, ends: 60)) fails Refusal {
    reason: :no_room_for_hip(:north, :west, _, _),
    fits_on_level_plates: false,
  }
}

// The longest jack on the steep face is 1/24 as far from the apex, up the slope, as it is across
// it.
test "a jack that would hit a common is refused, until the spacing is wider" {
  house = plain_roof(360, 240, sides: 1, ends: 24)
  expect frame(house) fails Refusal {
    reason: :jack_misses_hip(:east, :south),
    fits_on_level_plates: false,
  }

  expect frame(Roof { ..house, spacing: 24 }).of(:east).corners[0].jacks.size == 4
}

// The jack's long point stops 1.729" short of the apex, and the common takes up 1.75" of that.
test "thick rafters on close centers make a jack hit a common at milder pitches" {
  house = Roof { ..plain_roof(360, 240, sides: 3, ends: 18), spacing: 12, rafter_thickness: 3.5 }
  expect frame(Roof { ..house, hip_thickness: 0.75 }) fails Refusal {
    reason: :jack_misses_hip(:east, :south),
    fits_on_level_plates: false,
  }
}

test "an even overhang raises the steeper faces' plates, between their hips" {
  framing = frame(with_even_overhang(plain_roof(240, 168, sides: 6, ends: 10), 12))
  expect framing.eave_drop == 6.0 and framing.faces.all(face => face.overhang == 12.0)
  expect framing.of(each(:north, :south)).plate == Plate { raise: 0.0, start: 0.0, end: 240.0 }

  Plate { raise, start, end } = framing.of(each(:east, :west)).plate
  expect [raise, start, end].map(format.length) == [`4"`, `5 7/8"`, `13' 6 1/8"`]
}

test "an even overhang changes nothing if there's no overhang, or only one pitch" {
  roof = each(
    with_even_overhang(plain_roof(240, 168, sides: 7, ends: 10), 0),
    with_even_overhang(plain_roof(240, 168, sides: 7, ends: 7), 13.1),
  )
  expect frame(roof) == frame(Roof { ..roof, even_overhang: false })
}

// The sides climb 20" from the eaves, which the ends do 4" before they reach their walls.
test "a peak outside the walls is refused" {
  expect frame(with_even_overhang(plain_roof(120, 72, sides: 4, ends: 12), 24)) fails Refusal {
    reason: :peak_outside_wall(:east, _),
    fits_on_level_plates: true,
  }
}

// Each of these puts the first common's side exactly on the building's corner.
test "a common has to be all on its wall" {
  overhang = Inches(each(10..30))
  width = overhang * 4 + 4.5
  (sides, ends) = each((Inches(4), Inches(12)), (Inches(5), Inches(15)), (Inches(7), Inches(21)))
  roof = Roof {
    ..with_even_overhang(plain_roof(120, width, sides, ends), overhang),
    hip_thickness: 1,
  }

  expect frame(roof) fails Refusal {
    reason: :common_misses_wall(:north, :west, _, _),
    fits_on_level_plates: true,
  }

  expect frame(Roof { ..roof, width: width + 0.000001 }).of(:west).commons.heel > 0.0
}

// The hip line crosses the east wall 4" from the corner, and its side 1 1/2" further on.
test "a hip has to cross the raised wall before it meets that face's common" {
  house = with_even_overhang(plain_roof(120, 12.5, sides: 9, ends: 12), 12)
  roof = Roof { ..house, hip_thickness: 2.5 }
  expect frame(roof) fails Refusal {
    reason: :hip_is_too_far_along(:east, :south, _, _),
    fits_on_level_plates: true,
  }

  expect frame(Roof { ..roof, width: 12.500001 }).hips[0].place.opposite().edge().heel > 0.0
}
