// Reads the dispatcher's routes, picks the gentlest one that's on time, and eases its rough legs.
import csv
import ./streets { StreetMap }
import ./survey { reference_kmh }

pub const eased_kmh = 10

pub type Seconds = Decimal(3)

type Name = Text where not it.is_blank(), "can't be blank"
type LegMeters = F64 where 0.0 <= it <= 1_000_000.0, "must be from 0 to 1000000"
type LegSeconds = Seconds where 0 < it <= 1_000_000, "must be above 0, and at most 1000000"

// A leg of 0 meters is a wait, as at a bridge or a ferry. At 100 km/h a meter takes 36 ms, and
// comparing times leaves no rounding to refuse a leg at exactly that speed.
pub data Leg { route: Name, segment: Name, meters: LegMeters, seconds: LegSeconds }
  where 36.0 * meters <= F64(seconds.units), "the leg is faster than 100 km/h"

Leg is csv.Csv

pub data Route { name: Text, legs: List<Leg> }

// All the rows with one name are one route, wherever they are in the file.
pub fn parse(text: Str) -> List<Route> {
  // The library only skips a line that's empty.
  tidy = text.split('\n').map(line => if line.is_blank() { "" } else { line }).join("\n")
  strict = csv.repair(tidy, ',', csv.Leniency { trim_around_quotes: true })
  legs = csv.decode<Leg>(strict, ',', csv.RecordOptions { trim_cells: true })
  legs.group_by(leg => copy leg.route).map((name, route_legs) => Route { name, legs: route_legs })
}

pub fn Route.seconds(self) -> Seconds { @legs.sum(leg => Seconds(leg.seconds)) }

pub fn Route.is_on_time(self, limit: Duration) -> Bool {
  claim result == (micros_of(self) <= limit.micros())

  @seconds().units <= limit.micros().floor_div(1000)
}

// Returns the legs that aren't waits, in *visits*: those that are ridden one after another on one
// segment. A visit is covered or unmeasured as a whole, however many legs it was written as.
fn Route.visits(self) -> List<List<Leg>> {
  claim identical(result, visits_of(self))

  @legs.filter(leg => leg.meters > 0.0).chunks_by(leg => copy leg.segment).map(legs => legs.list())
}

// Returns each segment once, in riding order.
pub fn Route.ridden_segments(self) -> List<Text> {
  Set<Text>.of(@visits().map(visit => visit[0].segment)).keys()
}

// This is to the nearest nanometer, or a sum's last bit could decide whether a visit is covered.
fn length_of(visit: [Leg]) -> F64 { (1e9 * visit.sum(leg => F64(leg.meters))).round() / 1e9 }

// Returns the vibration dose: the fourth root of the fourth powers added up over time, in mg·s^¼.
pub fn Route.dose(self, map: StreetMap) -> Int {
  // Each leg is charged for its own street if one pass covers its whole visit, and otherwise as a
  // rough one.
  claim visits_of(self).sum(visit => fourths_of(visit, map)).sqrt().sqrt().round().to_int()
    == result

  total = @visits().sum(visit => charge_for(visit, map))
  total.sqrt().sqrt().round().to_int() else panic("scores and legs have limits")
}

fn charge_for(visit: [Leg], map: StreetMap) -> F64 {
  claim identical(result, fourths_of(visit, map))

  meters = length_of(visit)
  var total = 0.0
  for i, leg in visit {
    invariant identical(
      total,
      visit[..i].sum(done => fourths_at(score_of(done, meters_of(visit), map), done)),
    )

    seconds = F64(leg.seconds.units) / 1000.0
    kmh = 3.6 * leg.meters / seconds
    total += F64(map.score_to_charge(leg.segment, meters)).powi(4) * (kmh / reference_kmh).powi(2)
      * seconds
  }

  total
}

pub fn Route.unmeasured_legs(self, map: StreetMap) -> List<Leg> {
  @visits().filter(visit => not map.covers(visit[0].segment, length_of(visit))).flatten()
}

pub fn Route.unmeasured_meters(self, map: StreetMap) -> F64 {
  @unmeasured_legs(map).sum(leg => leg.meters)
}

// Returns the position of the gentlest route that's on time. A tie goes to the one with the least
// unmeasured street, then to the quickest, and then to the first.
pub fn recommend(routes: [Route], map: StreetMap, limit: Duration) -> Size? {
  // The legs of the recommended route, waits included, add up to no more than the limit.
  claim if result is some(chosen) {
    chosen < routes.size and micros_of(routes[chosen]) <= limit.micros()
  }

  // There's an answer whenever a route is on time, and none that's on time is gentler.
  claim every route in routes {
    if micros_of(route) <= limit.micros() {
      result is some(chosen) and routes[chosen].dose(map) <= route.dose(map)
    }
  }

  var best: Size? = none, best_rank = (0, 0.0, Seconds(0))
  for i, route in routes {
    invariant if best is some(leader) { leader < i and best_rank.0 == routes[leader].dose(map) }

    // None of the routes so far is both on time and gentler than the best.
    invariant every earlier in routes[..i] {
      if micros_of(earlier) <= limit.micros() {
        best is not none and best_rank.0 <= earlier.dose(map)
      }
    }

    if not route.is_on_time(limit) { continue }
    rank = (route.dose(map), route.unmeasured_meters(map), route.seconds())
    if best is none or rank < best_rank { (best, best_rank) = (i, rank) }
  }

  best
}

// Returns the route with its legs on rough streets slowed to 10 km/h. A street is rough if any
// visit to it is charged `rough_score` or more.
pub fn Route.eased(self, map: StreetMap, rough_score: Int) -> Route {
  rough = @rough_segments(map, rough_score)
  legs = @legs.map(leg => if rough.has(leg.segment) { leg.eased() } else { leg })
  Route { name: @name, legs }
}

fn Route.rough_segments(self, map: StreetMap, rough_score: Int) -> Set<Text> {
  var rough = Set<Text>()
  for visit in @visits() {
    segment = visit[0].segment
    if map.score_to_charge(segment, length_of(visit)) >= rough_score { rough.add(segment) }
  }

  rough
}

// A leg that's slow enough keeps its time, and so does a wait.
fn Leg.eased(self) -> Leg {
  ms = eased_ms(@meters)
  if ms > @seconds.units { Leg { ..self, seconds: Seconds.units(ms) } } else { self }
}

// Returns the nearest millisecond, and rounds a half up. Halves are judged in meters, since a
// product that should end in one can fall just short of it.
fn eased_ms(meters: LegMeters) -> Int {
  ms_per_meter = 3600.0 / F64(eased_kmh)
  below = (ms_per_meter * meters).floor()
  nearest = if meters >= (below + 0.5) / ms_per_meter { below + 1.0 } else { below }
  nearest.to_int() else panic("a leg's meters have a limit")
}

// Returns each segment once, in the order of their first legs that take longer than was `planned`.
pub fn Route.segments_slower_than(self, planned: Route) -> List<Text> {
  require @legs.size == planned.legs.size

  var slower = Set<Text>()
  for i, leg in @legs {
    if leg.seconds > planned.legs[i].seconds { slower.add(leg.segment) }
  }

  slower.keys()
}

spec fn visits_of(route: Route) -> List<List<Leg>> {
  route.legs.filter(leg => leg.meters > 0.0).chunks_by(leg => leg.segment)
}

spec fn fourths_of(visit: [Leg], map: StreetMap) -> F64 {
  visit.sum(leg => fourths_at(score_of(leg, meters_of(visit), map), leg))
}

spec fn meters_of(visit: [Leg]) -> F64 {
  opaque
  (1e9 * visit.sum(leg => F64(leg.meters))).round() / 1e9
}

spec fn score_of(leg: Leg, meters: F64, map: StreetMap) -> Int {
  if map.measured.get(leg.segment) is some(street) and street.longest_pass_meters >= 0.75 * meters {
    street.score
  } else {
    map.assumed_score
  }
}

spec fn fourths_at(score: Int, leg: Leg) -> F64 {
  seconds = F64(leg.seconds.units) / 1000.0
  F64(score).powi(4) * (3.6 * leg.meters / seconds / 15.0).powi(2) * seconds
}

spec fn micros_of(route: Route) -> Int { 1000 * route.legs.sum(leg => leg.seconds.units) }
