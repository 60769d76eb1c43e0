import ./hip { Side }
import ./roof { Pitches }

// Slopes of 3/4 and 1 have squares of 9 to 16, so the shift is 7/50 of the thickness.
fn shift_for(thickness: F64) -> Text {
  side = Side { slope: 0.75, other: 1.0, thickness }
  place = Place { side, stop: 60.0, other_stop: 80.0, eave_drop: 0.0 }
  line = shift_line(Hip { face: :north, neighbor: :east, place })
  expect shift_line(Hip { face: :east, neighbor: :north, place: place.opposite() }) == line
  line
}

test "a small shift is given in sixteenths, unless it would round to nothing" {
  (thickness, shift) = each(
    (0.0625, `less than 1/32"`),
    (0.2232, `less than 1/32"`),
    (0.2233, `1/16"`),
    (0.6696, `1/16"`),
    (0.6697, `1/8"`),
    (1.5, `3/16"`),
    (1.75, `1/4"`),
  )
  expect shift_for(thickness) == "Shift it {shift} off the hip line, toward the north face."
}

test "at the limits of every measurement, a roof is listed or explained without a panic" {
  roof = Roof {
    length: each(0.0625, 12_000),
    width: each(0.0625, 12_000),
    pitches: Pitches {
      north: each(0.0625, 240),
      east: each(0.0625, 240),
      south: each(0.0625, 240),
      west: each(0.0625, 240),
    },
    overhang: each(0, 12_000),
    spacing: each(1000, 12_000),  // test/largest.sh has the closest spacing.
    rafter_thickness: each(0.0625, 12_000),
    hip_thickness: each(0.0625, 12_000),
    ridge_thickness: 0.0625,
    even_overhang: each(false, true),
  }

  framed = framing.frame(roof) catch refusal {
    lines = if roof.even_overhang and refusal.fits_on_level_plates { 3 } else { 2 }
    expect refusal.explanation().lines().size == lines
    return
  }

  expect cutting_list(roof, framed).count(" HIP ") == 4
}
