// Compares a ridden length with a limit: a run's 5 m, half of a segment's longest pass, or three
// quarters of a visit.

// Rows' lengths can add up to a last bit less than they should, and that isn't falling short.
pub fn falls_short(meters: F64, needed: F64) -> Bool { meters < needed * 0.999_999_999_999 }
