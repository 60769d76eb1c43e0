// Decides which side of a rule's edge a timber is on, so that a tie always gets the same answer.

// Two marks that are this close in plan are the same, whichever way their floats were rounded.
const hair = 1e-9

// Whether one plan distance is really more than another. Round measurements can make the two
// exactly equal, and `>` would then go by how their floats were rounded.
pub fn is_past(mark: F64, edge: F64) -> Bool { mark > edge + hair }
