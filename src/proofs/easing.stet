// The proof that easing a leg is gentler.
part of easing

// Easing never makes a leg add more to a dose, even with rounding.
pub proof fn easing_is_gentler(leg: Leg, score: Int) {
  require 0 <= score <= 1_000_000_000

  claim fourths_at(score, eased_leg(leg)) <= fourths_at(score, leg)

  slowed = eased_leg(leg)
  if score > 0 and slowed.seconds > leg.seconds {
    prove 1.0 <= F64(score) <= 1e9
    prove 1.0 <= F64(score).powi(4) <= 2e36
    prove 0.001 <= leg.meters <= 1e6
    slower_is_gentler(
      F64(score).powi(4),
      leg.meters,
      F64(leg.seconds.units),
      F64(slowed.seconds.units),
    )
  }
}

proof fn slower_is_gentler(weight: F64, meters: F64, ms: F64, slower_ms: F64) {
  require 1.0 <= weight <= 2e36, 0.001 <= meters <= 1e6
  require 1.0 <= ms <= 4e8, ms + 1.0 <= slower_ms <= 4e8

  spec (seconds, slower_seconds) = (ms / 1000.0, slower_ms / 1000.0)
  spec (pace, slower_pace) = (3.6 * meters / seconds / 15.0, 3.6 * meters / slower_seconds / 15.0)
  claim weight * (slower_pace * slower_pace) * slower_seconds <= weight * (pace * pace) * seconds
}
