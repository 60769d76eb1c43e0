import ./format

fn row_of(slope: hip.Slope, other: hip.Slope, overhang: Overhang = 0.0) -> Row {
  Row { side: Side { slope, other, thickness: 1.5 }, thickness: 1.5, overhang }
}

// A framing square gives 17 7/8" as the difference between jacks at 6 in 12 on 16" centers.
test "between equal pitches, jacks are cut at 45° and differ as the framing square says" {
  row = row_of(0.5, 0.5)
  jacks = row.jacks(common: 64.0, spacing: 16.0)
  expect jacks.map(jack => jack.center) == [48.0, 32.0, 16.0]
  expect format.length(jacks[0].long - jacks[1].long) == `1' 5 7/8"`
  expect format.angle(row.cut().miter) == "26.6°"
  expect format.angle(row.cut().bevel) == "45.0°"
}

// Slopes of 3/4 and 1 make 3-4-5 triangles. The hip's side crosses the wall 1.2" from the corner,
// so the long edge, at 16.75", runs 15.55" * 4/3 and is 5/4 as long as that.
test "a jack is measured to the side of the shifted hip" {
  row = row_of(0.75, 1.0, overhang: 12.0)
  jack = row.jack_at(16.0)
  expect jack.heel.map(format.length) == `2' 1 15/16"`
  expect format.length(jack.long) == `3' 4 15/16"`
  expect format.length(jack.short) == `3' 2 7/16"`
  expect format.angle(row.cut().bevel) == "53.1°"
}

test "jacks carry on into the overhang, where they have no heel" {
  jacks = row_of(0.5, 0.5, overhang: 24.0).jacks(common: 32.0, spacing: 16.0)
  expect jacks.map(jack => (jack.center, jack.heel is not none))
    == [(16.0, true), (0.0, false), (-16.0, false)]
}

// Stepping off 17 7/8" each time would be 13/16" out by the last of these.
test "the last jack of a long row is the same as that jack by itself" {
  row = row_of(0.5, 0.5)
  expect row.jacks(common: 992.0, spacing: 16.0).last() == row.jacks(32.0, 16.0).first()
}

test "there are no jacks if the common is near the corner" {
  expect row_of(0.5, 0.5).jacks(common: 17.0, spacing: 16.0).is_empty()
}

test "a jack whose long edge isn't inside the corner has no heel, however long it is" {
  side = Side { slope: 0.5, other: 1.0, thickness: 1.5, step: -12.0 }
  row = Row { side, thickness: 1.5, overhang: 24.0 }
  expect row.jack_at(-0.6875).heel.map(format.length) == `2' 0"`

  jack = row.jack_at(each(-0.75, -0.75 + 1e-13, -4.0))
  expect jack.long > 40.0 and jack.heel is none
}
