// Picks the gentlest of the dispatcher's routes that's on time, and eases its rough legs.
import csv
import ./passes { reference_kmh }
import ./streets { StreetMap }

pub const eased_kmh = 10
const eased_ms_per_meter = 3600.0 / F64(eased_kmh)

pub type Seconds = Decimal(3)
type ExactMeters = Decimal(12)

type Name = Text where not it.is_blank(), "can't be blank"
type LegMeters = F64 where 0.0 <= it <= 1_000_000.0, "must be from 0 to 1000000"
type LegSeconds = Seconds where 0 < it <= 1_000_000, "must be above 0, and at most 1000000"

// A leg of 0 meters is a wait, as at a bridge or a ferry. At 100 km/h a meter takes 36 ms, and
// comparing times leaves no rounding to refuse a leg at exactly that speed.
pub data Leg { route: Name, segment: Name, meters: LegMeters, seconds: LegSeconds }
  where 36.0 * meters <= F64(seconds.units), "the leg is faster than 100 km/h"

pub Leg is csv.Csv

pub data Route { name: Text, legs: List<Leg> }

pub fn Route.seconds(self) -> Seconds { @legs.sum(leg => Seconds(leg.seconds)) }

pub fn Route.is_on_time(self, limit: Duration) -> Bool {
  claim result == (micros_of(self) <= limit.micros())

  @seconds().units <= limit.micros().floor_div(1000)
}

// Returns the legs that aren't waits, in *visits*: those that are ridden one after another on one
// segment. A visit is covered or unmeasured as a whole, however many legs it was written as.
fn Route.visits(self) -> List<List<Leg>> {
  claim identical(result, visits_of(self))

  @legs.filter(leg => leg.meters > 0.0).chunks_by(leg => copy leg.segment).map(legs => legs.list())
}

// Returns each segment once, in riding order.
pub fn Route.ridden_segments(self) -> List<Text> {
  Set<Text>.of(@visits().map(visit => visit[0].segment)).keys()
}

// Legs' meters are floats, whose sum can be a last bit off. So they're added up in three ways, and
// each is for one job.

// Returns the length that a route's table shows. That's in whole meters, so a plain sum will do.
pub fn meters_to_show(legs: [Leg]) -> F64 { legs.sum(leg => F64(leg.meters)) }

// Returns the length that a pass has to cover three quarters of. It's to the nearest nanometer,
// unless that's longer, since rounding up could add more than the trillionth that a pass may fall
// short by.
fn meters_to_cover(visit: [Leg]) -> F64 {
  meters = visit.sum(leg => F64(leg.meters))
  min(meters, (1e9 * meters).round() / 1e9)
}

// Returns the length that breaks a tie between routes. It adds whole picometers, so that equal
// lengths are equal however they were split into legs.
fn nanometers_to_compare(legs: [Leg]) -> i128 {
  picometers = legs.sum(leg => {
    meters =
      ExactMeters.from_float(leg.meters, :half_even) else panic("a leg's meters have a limit")
    i128(meters.units)
  })

  (picometers + 500) / 1000
}

// Returns the vibration dose: the fourth root of the fourth powers added up over time, in mg·s^¼.
pub fn Route.dose(self, map: StreetMap) -> Int {
  // Each leg is charged for its own street if one pass covers its whole visit, and otherwise as a
  // rough one.
  claim visits_of(self).sum(visit => fourths_of(visit, map)).sqrt().sqrt().round().to_int()
    == result

  total = @visits().sum(visit => charge_for(visit, map))
  total.sqrt().sqrt().round().to_int() else panic("scores and legs have limits")
}

fn charge_for(visit: [Leg], map: StreetMap) -> F64 {
  claim identical(result, fourths_of(visit, map))

  meters = meters_to_cover(visit)
  var total = 0.0
  for i, leg in visit {
    invariant identical(
      total,
      visit[..i].sum(done => fourths_at(score_of(done, meters_of(visit), map), done)),
    )

    seconds = F64(leg.seconds.units) / 1000.0
    kmh = 3.6 * leg.meters / seconds
    total += F64(map.score_to_charge(leg.segment, meters)).powi(4) * (kmh / reference_kmh).powi(2)
      * seconds
  }

  total
}

pub fn Route.unmeasured_legs(self, map: StreetMap) -> List<Leg> {
  @visits().filter(visit => not map.covers(visit[0].segment, meters_to_cover(visit))).flatten()
}

// Returns the position of the gentlest route that's on time. A tie goes to the one with the least
// unmeasured street, then to the quickest, and then to the first.
pub fn recommend(routes: [Route], map: StreetMap, limit: Duration) -> Size? {
  // The legs of the recommended route, waits included, add up to no more than the limit.
  claim if result is some(chosen) {
    chosen < routes.size and micros_of(routes[chosen]) <= limit.micros()
  }

  // There's an answer whenever a route is on time, and none that's on time is gentler.
  claim every route in routes {
    if micros_of(route) <= limit.micros() {
      result is some(chosen) and routes[chosen].dose(map) <= route.dose(map)
    }
  }

  var best: Size? = none, best_rank = (0, i128(0), Seconds(0))
  for i, route in routes {
    invariant if best is some(leader) { leader < i and best_rank.0 == routes[leader].dose(map) }

    // None of the routes so far is both on time and gentler than the best.
    invariant every earlier in routes[..i] {
      if micros_of(earlier) <= limit.micros() {
        best is not none and best_rank.0 <= earlier.dose(map)
      }
    }

    if not route.is_on_time(limit) { continue }
    rank = (route.dose(map), nanometers_to_compare(route.unmeasured_legs(map)), route.seconds())
    if best is none or rank < best_rank { (best, best_rank) = (i, rank) }
  }

  best
}

// Returns the route with its legs on rough streets slowed to 10 km/h. A street is rough if any
// visit to it is charged `rough_score` or more.
pub fn Route.eased(self, map: StreetMap, rough_score: Int) -> Route {
  // It's the same ride, and no leg of it is quicker.
  claim result.name == @name and result.legs.size == @legs.size
  claim every i, leg in @legs { is_same_or_slower(result.legs[i], leg) }

  // Just the legs on rough streets are eased, and only if that takes longer.
  claim every i, leg in @legs {
    result.legs[i].seconds.units
      == if is_rough(leg.segment, visits_of(self), map, rough_score) {
        max(leg.seconds.units, eased_ms(leg.meters))
      } else {
        leg.seconds.units
      }
  }

  rough = @rough_segments(map, rough_score)
  legs = @legs.map(leg => if rough.has(leg.segment) { leg.eased() } else { leg })
  Route { name: @name, legs }
}

fn Route.rough_segments(self, map: StreetMap, rough_score: Int) -> Set<Text> {
  claim every segment: Text {
    result.has(segment) == is_rough(segment, visits_of(self), map, rough_score)
  }

  var rough = Set<Text>()
  visits = @visits()
  for i, visit in visits {
    invariant every name: Text {
      rough.has(name) == is_rough(name, visits[..i], map, rough_score)
    }

    segment = visit[0].segment
    prove identical(meters_to_cover(visit), meters_of(visit))
    if map.score_to_charge(segment, meters_to_cover(visit)) >= rough_score { rough.add(segment) }
  }

  rough
}

// A leg that's slow enough keeps its time, and so does a wait.
fn Leg.eased(self) -> Leg {
  ms = eased_ms(@meters)
  if ms > @seconds.units { Leg { ..self, seconds: Seconds.units(ms) } } else { self }
}

// Returns the nearest millisecond, and rounds a half up. Halves are judged in meters, since a
// product that should end in one can fall just short of it.
fn eased_ms(meters: LegMeters) -> Int {
  claim (F64(result) - 360.0 * meters).abs() <= 0.500001

  below = (eased_ms_per_meter * meters).to_int() else panic("a leg's meters have a limit")
  if meters >= (F64(below) + 0.5) / eased_ms_per_meter { below + 1 } else { below }
}

// Returns each segment once, in the order of their first legs that take longer than was `planned`.
pub fn Route.segments_slower_than(self, planned: Route) -> List<Text> {
  require @legs.size == planned.legs.size

  var slower = Set<Text>()
  for i, leg in @legs {
    if leg.seconds > planned.legs[i].seconds { slower.add(leg.segment) }
  }

  slower.keys()
}

// Easing never makes a leg add more to a dose, even with rounding.
pub proof fn easing_is_gentler(leg: Leg, score: Int) {
  require 0 <= score <= 1_000_000_000

  claim fourths_at(score, leg.eased()) <= fourths_at(score, leg)

  eased = leg.eased()
  if score > 0 and eased.seconds > leg.seconds {
    prove 1.0 <= F64(score) <= 1e9
    prove 1.0 <= F64(score).powi(4) <= 2e36
    prove 0.001 <= leg.meters <= 1e6
    slower_is_gentler(
      F64(score).powi(4),
      leg.meters,
      F64(leg.seconds.units),
      F64(eased.seconds.units),
    )
  }
}

proof fn slower_is_gentler(weight: F64, meters: F64, ms: F64, slower_ms: F64) {
  require 1.0 <= weight <= 2e36, 0.001 <= meters <= 1e6
  require 1.0 <= ms <= 4e8, ms + 1.0 <= slower_ms <= 4e8

  spec (seconds, slower_seconds) = (ms / 1000.0, slower_ms / 1000.0)
  spec (pace, slower_pace) = (3.6 * meters / seconds / 15.0, 3.6 * meters / slower_seconds / 15.0)
  claim weight * (slower_pace * slower_pace) * slower_seconds <= weight * (pace * pace) * seconds
}

spec fn visits_of(route: Route) -> List<List<Leg>> {
  route.legs.filter(leg => leg.meters > 0.0).chunks_by(leg => leg.segment)
}

spec fn is_rough(segment: Text, visits: [List<Leg>], map: StreetMap, rough_score: Int) -> Bool {
  any visit in visits {
    visit.first() is some(leg)
      and leg.segment == segment
      and score_of(leg, meters_of(visit), map) >= rough_score
  }
}

spec fn is_same_or_slower(leg: Leg, planned: Leg) -> Bool {
  leg.segment == planned.segment
    and identical(leg.meters, planned.meters)
    and leg.seconds >= planned.seconds
}

spec fn fourths_of(visit: [Leg], map: StreetMap) -> F64 {
  visit.sum(leg => fourths_at(score_of(leg, meters_of(visit), map), leg))
}

spec fn meters_of(visit: [Leg]) -> F64 {
  opaque
  meters = visit.sum(leg => F64(leg.meters))
  min(meters, (1e9 * meters).round() / 1e9)
}

spec fn score_of(leg: Leg, meters: F64, map: StreetMap) -> Int {
  if map.measured.get(leg.segment) is some(street)
      and not (street.longest_pass_meters < 0.75 * meters * 0.999_999_999_999) {
    street.score
  } else {
    map.assumed_score
  }
}

spec fn fourths_at(score: Int, leg: Leg) -> F64 {
  seconds = F64(leg.seconds.units) / 1000.0
  F64(score).powi(4) * (3.6 * leg.meters / seconds / 15.0).powi(2) * seconds
}

spec fn micros_of(route: Route) -> Int { 1000 * route.legs.sum(leg => leg.seconds.units) }
