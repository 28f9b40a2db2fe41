// How vibration grows with speed. On a standard random road, the mean squared swing is proportional
// to speed, so fourth powers grow with its square.
//
// A pass is scaled to the reference speed, so that it can be compared with any other. A dose scales
// a street's score back, to the speed of each leg.

const reference_kmh = 15.0

// Returns what to multiply a squared swing at this speed by, to get it at the reference speed. A
// fourth power is multiplied by it twice.
pub fn square_scale_from(kmh: F64) -> F64 { reference_kmh / kmh }

// Returns what to multiply a fourth power at the reference speed by, to get it at this speed.
pub fn fourth_scale_to(kmh: F64) -> F64 { (kmh / reference_kmh).powi(2) }
