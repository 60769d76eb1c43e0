// The settings for a compound cut through a timber that lies on its wide side. Both are in radians,
// and both are zero for a square cut.
pub data Cut {
  miter: F64,  // how far the saw is swung across the wide side
  bevel: F64,  // how far the blade is tilted
}

// The cut that fits a sloping timber against a plumb surface. In plan, that surface goes `along`
// the timber's length for each `across` that it goes through its thickness.
//
// The surface meets the timber's side in a plumb line. The miter follows that line, and the blade
// tilts about it, so the bevel is the angle in plan whatever the slope is.
pub fn cheek(slope: F64, along: F64, across: F64) -> Cut {
  Cut { miter: slope.atan(), bevel: along.atan2(across) }
}
