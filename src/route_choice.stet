// Picks the gentlest of the dispatcher's routes that's on time.
import ./doses { dose_of, unmeasured_legs }
import ./route_rules { micros_of }
import ./routes { Route, Seconds, nanometers_to_compare }
import ./streets { StreetMap }

// Returns the position of the gentlest route that's on time. A tie goes to the one with the least
// unmeasured street, then to the quickest, and then to the first.
pub fn recommend(routes: [Route], map: StreetMap, limit: Duration) -> Size? {
  // The legs of the recommended route, waits included, add up to no more than the limit.
  claim if result is some(chosen) {
    chosen < routes.size and micros_of(routes[chosen]) <= limit.micros()
  }

  // There's an answer whenever a route is on time, and none that's on time is gentler.
  claim every route in routes {
    if micros_of(route) <= limit.micros() {
      result is some(chosen) and dose_of(routes[chosen], map) <= dose_of(route, map)
    }
  }

  var best: Size? = none, best_rank = (0, i128(0), Seconds(0))
  for i, route in routes {
    invariant if best is some(leader) { leader < i and best_rank.0 == dose_of(routes[leader], map) }

    // None of the routes so far is both on time and gentler than the best.
    invariant every earlier in routes[..i] {
      if micros_of(earlier) <= limit.micros() {
        best is not none and best_rank.0 <= dose_of(earlier, map)
      }
    }

    if not route.is_on_time(limit) { continue }
    rank =
      (dose_of(route, map), nanometers_to_compare(unmeasured_legs(route, map)), route.seconds())
    if best is none or rank < best_rank { (best, best_rank) = (i, rank) }
  }

  best
}
