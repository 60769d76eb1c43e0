// How large a framed roof's plan distances can be, in inches. The proofs need these ranges to bound
// the floats' error. They refuse no roof, since each follows from measure.stet's limit of 12,000"
// on a typed length. Each has at least an inch to spare, so that rounding can't take a float past
// it.

// An overhang, or anything that's between two walls.
pub const max_length = 12_001.0

// From one eave to the one opposite, which is a wall and two overhangs.
pub const max_span = 36_001.0

// A common's place along the ridge. It's really within `max_span`, but this is loose enough that a
// proof needn't show that the spread commons stay between the first and last.
pub const max_common_center = 40_000.0

// A jack's place along its wall. A row is tried one spacing beyond its last jack, which may be a
// whole overhang beyond the corner. That's 24,000" at most, and this is a round figure above it.
pub const max_jack_center = 25_000.0
