// Picks the gentlest of the dispatcher's routes that's on time.
import csv
import ./passes { reference_kmh }
import ./route_rules { fourths_at, fourths_of, meters_of, micros_of, score_of, visits_of }
import ./streets { StreetMap }

pub type Seconds = Decimal(3)
type ExactMeters = Decimal(12)

type Name = Text where not it.is_blank(), "can't be blank"
pub type LegMeters = F64 where 0.0 <= it <= 1_000_000.0, "must be from 0 to 1000000"
type LegSeconds = Seconds where 0 < it <= 1_000_000, "must be above 0, and at most 1000000"

// A leg of 0 meters is a wait, as at a bridge or a ferry. At 100 km/h a meter takes 36 ms, and
// comparing times leaves no rounding to refuse a leg at exactly that speed.
pub data Leg { route: Name, segment: Name, meters: LegMeters, seconds: LegSeconds }
  where 36.0 * meters <= F64(seconds.units), "the leg is faster than 100 km/h"

pub Leg is csv.Csv

pub data Route { name: Text, legs: List<Leg> }

pub fn Route.seconds(self) -> Seconds { @legs.sum(leg => Seconds(leg.seconds)) }

pub fn Route.is_on_time(self, limit: Duration) -> Bool {
  claim result == (micros_of(self) <= limit.micros())

  @seconds().units <= limit.micros().floor_div(1000)
}

// Returns the legs that aren't waits, in *visits*: those that are ridden one after another on one
// segment. A visit is covered or unmeasured as a whole, however many legs it was written as.
pub fn Route.visits(self) -> List<List<Leg>> {
  claim identical(result, visits_of(self))

  @legs.filter(leg => leg.meters > 0.0).chunks_by(leg => copy leg.segment).map(legs => legs.list())
}

// Returns each segment once, in riding order.
pub fn Route.ridden_segments(self) -> List<Text> {
  Set<Text>.of(@visits().map(visit => visit[0].segment)).keys()
}

// Legs' meters are floats, whose sum can be a last bit off. So they're added up in three ways, and
// each is for one job.

// Returns the length that a route's table shows. That's in whole meters, so a plain sum will do.
pub fn meters_to_show(legs: [Leg]) -> F64 { legs.sum(leg => F64(leg.meters)) }

// Returns the length that a pass has to cover three quarters of. It's to the nearest nanometer,
// unless that's longer, since rounding up could add more than the trillionth that a pass may fall
// short by.
pub fn meters_to_cover(visit: [Leg]) -> F64 {
  meters = visit.sum(leg => F64(leg.meters))
  min(meters, (1e9 * meters).round() / 1e9)
}

// Returns the length that breaks a tie between routes. It adds whole picometers, so that equal
// lengths are equal however they were split into legs.
fn nanometers_to_compare(legs: [Leg]) -> i128 {
  picometers = legs.sum(leg => {
    meters =
      ExactMeters.from_float(leg.meters, :half_even) else panic("a leg's meters have a limit")
    i128(meters.units)
  })

  (picometers + 500) / 1000
}

// Returns the vibration dose: the fourth root of the fourth powers added up over time, in mg·s^¼.
pub fn Route.dose(self, map: StreetMap) -> Int {
  // Each leg is charged for its own street if one pass covers its whole visit, and otherwise as a
  // rough one.
  claim visits_of(self).sum(visit => fourths_of(visit, map)).sqrt().sqrt().round().to_int()
    == result

  total = @visits().sum(visit => charge_for(visit, map))
  total.sqrt().sqrt().round().to_int() else panic("scores and legs have limits")
}

fn charge_for(visit: [Leg], map: StreetMap) -> F64 {
  claim identical(result, fourths_of(visit, map))

  meters = meters_to_cover(visit)
  var total = 0.0
  for i, leg in visit {
    invariant identical(
      total,
      visit[..i].sum(done => fourths_at(score_of(done, meters_of(visit), map), done)),
    )

    seconds = F64(leg.seconds.units) / 1000.0
    kmh = 3.6 * leg.meters / seconds
    total += F64(map.score_to_charge(leg.segment, meters)).powi(4) * (kmh / reference_kmh).powi(2)
      * seconds
  }

  total
}

pub fn Route.unmeasured_legs(self, map: StreetMap) -> List<Leg> {
  @visits().filter(visit => not map.covers(visit[0].segment, meters_to_cover(visit))).flatten()
}

// Returns the position of the gentlest route that's on time. A tie goes to the one with the least
// unmeasured street, then to the quickest, and then to the first.
pub fn recommend(routes: [Route], map: StreetMap, limit: Duration) -> Size? {
  // The legs of the recommended route, waits included, add up to no more than the limit.
  claim if result is some(chosen) {
    chosen < routes.size and micros_of(routes[chosen]) <= limit.micros()
  }

  // There's an answer whenever a route is on time, and none that's on time is gentler.
  claim every route in routes {
    if micros_of(route) <= limit.micros() {
      result is some(chosen) and routes[chosen].dose(map) <= route.dose(map)
    }
  }

  var best: Size? = none, best_rank = (0, i128(0), Seconds(0))
  for i, route in routes {
    invariant if best is some(leader) { leader < i and best_rank.0 == routes[leader].dose(map) }

    // None of the routes so far is both on time and gentler than the best.
    invariant every earlier in routes[..i] {
      if micros_of(earlier) <= limit.micros() {
        best is not none and best_rank.0 <= earlier.dose(map)
      }
    }

    if not route.is_on_time(limit) { continue }
    rank = (route.dose(map), nanometers_to_compare(route.unmeasured_legs(map)), route.seconds())
    if best is none or rank < best_rank { (best, best_rank) = (i, rank) }
  }

  best
}
