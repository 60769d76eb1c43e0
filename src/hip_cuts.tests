import ./format

// Places a 1 1/2" hip under an apex that's 60" high, where 1 1/2" commons are centered.
fn place_of(slope: hip.Slope, other: hip.Slope, eave_drop: F64 = 0.0) -> Place {
  side = Side { slope, other, thickness: 1.5 }
  Place { side, stop: 60.0 / other - 0.75, other_stop: 60.0 / slope - 0.75, eave_drop }
}

fn angles(cut: saw.Cut) -> Text { "{format.angle(cut.miter)} {format.angle(cut.bevel)}" }

// At 6 in 12 a hip is exactly 18" long for each foot of common run, and here that run is 119 1/4".
test "between equal pitches, a hip has two 45° cheeks" {
  place = place_of(0.5, 0.5)
  expect format.length(place.overall_length()) == `14' 10 7/8"`
  expect place.edge() == place.opposite().edge()
  expect angles(place.edge().top) == "19.5° 45.0°"
  expect angles(place.edge().tail) == "19.5° 45.0°"
}

test "an overhang lengthens a hip's tail, and leaves its heel where it was" {
  plain = place_of(0.5, 0.5)
  overhung = place_of(0.5, 0.5, eave_drop: 6.0)
  expect format.length(overhung.overall_length() - plain.overall_length()) == `1' 6"`
  expect format.length(overhung.edge().length - overhung.edge().heel) == `1' 6"`
  expect overhung.edge().heel == plain.edge().heel
}

// In plan the hip follows a 3-4-5 triangle, and its slope is 3/5. Its point is 59.25" by 79.25"
// from the corner, which is 98.95" along it, and its sides run 96.75" and 97.94" from the walls.
test "between unequal pitches, the two cheeks differ" {
  place = place_of(0.75, 1.0)
  expect format.length(place.overall_length()) == `9' 7 3/8"`
  expect format.length(place.edge().heel) == `9' 4 13/16"`
  expect format.length(place.opposite().edge().heel) == `9' 6 3/16"`
  expect angles(place.edge().top) == "31.0° 53.1°"
  expect angles(place.opposite().edge().top) == "31.0° 36.9°"
}

test "between very unequal pitches, a hip has one cheek, against the shallow face's common" {
  shallow = place_of(0.25, 1.0)
  steep = shallow.opposite()
  expect steep.misses_own_common() and not shallow.misses_own_common()
  expect angles(shallow.edge().top) == "13.6° 76.0°"
  expect steep.edge().top == shallow.edge().top
  expect steep.edge().length > shallow.edge().length
  expect steep.overall_length() == shallow.overall_length()
}

// The steep wall is moved 5" in under the same roof, which raises it 5". In plan, its own side's
// heel moves 5" * 5/3 up the hip. The other side crossed 1.2" from the old corner, so moves 3.8" *
// 5/3.
test "a raised plate moves a hip's heels, and leaves its lengths as they were" {
  level = place_of(0.75, 1.0, eave_drop: 15.0)
  raised = Place { ..level, side: Side { ..level.side, step: -5.0 }, stop: level.stop - 5.0 }
  expect (raised.overall_length() - level.overall_length()).abs() < 1e-9
  for (was, now, moved) in [(level, raised, 3.8), (level.opposite(), raised.opposite(), 5.0)] {
    expect (was.edge().length - now.edge().length).abs() < 1e-9
    expect (was.edge().heel - now.edge().heel - (moved * 5.0 / 3.0).hypot(moved)).abs() < 1e-9
  }
}
