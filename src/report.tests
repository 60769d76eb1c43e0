import ./roof { Pitches }

test "at the limits of every measurement, a roof is listed or explained without a panic" {
  roof = Roof {
    length: each(0.0625, 12_000),
    width: each(0.0625, 12_000),
    pitches: Pitches {
      north: each(0.0625, 240),
      east: each(0.0625, 240),
      south: each(0.0625, 240),
      west: each(0.0625, 240),
    },
    overhang: each(0, 12_000),
    spacing: each(1000, 12_000),  // test/largest.sh has the closest spacing.
    rafter_thickness: each(0.0625, 12_000),
    hip_thickness: each(0.0625, 12_000),
    ridge_thickness: 0.0625,
  }

  framed = framing.frame(roof) catch reason {
    expect reason.explanation().lines().size == 2
    return
  }

  expect cutting_list(roof, framed).count(" HIP ") == 4
}
