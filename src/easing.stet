// Slows a route down on its rough streets.
part proofs/easing

import ./route_rules { fourths_at, is_rough, is_same_or_slower, meters_of, visits_of }
import ./routes { Leg, LegMeters, Route, Seconds, meters_to_cover }
import ./streets { StreetMap }

pub const eased_kmh = 10
const eased_ms_per_meter = 3600.0 / F64(eased_kmh)

// Returns the route with its legs on rough streets slowed to 10 km/h. A street is rough if any
// visit to it is charged `rough_score` or more.
pub fn eased(route: Route, map: StreetMap, rough_score: Int) -> Route {
  // It's the same ride, and no leg of it is quicker.
  claim result.name == route.name and result.legs.size == route.legs.size
  claim every i, leg in route.legs { is_same_or_slower(result.legs[i], leg) }

  // Just the legs on rough streets are eased, and only if that takes longer.
  claim every i, leg in route.legs {
    result.legs[i].seconds.units
      == if is_rough(leg.segment, visits_of(route), map, rough_score) {
        max(leg.seconds.units, eased_ms(leg.meters))
      } else {
        leg.seconds.units
      }
  }

  rough = rough_segments(route, map, rough_score)
  legs = route.legs.map(leg => if rough.has(leg.segment) { eased_leg(leg) } else { leg })
  Route { name: route.name, legs }
}

fn rough_segments(route: Route, map: StreetMap, rough_score: Int) -> Set<Text> {
  claim every segment: Text {
    result.has(segment) == is_rough(segment, visits_of(route), map, rough_score)
  }

  var rough = Set<Text>()
  visits = route.visits()
  for i, visit in visits {
    invariant every name: Text {
      rough.has(name) == is_rough(name, visits[..i], map, rough_score)
    }

    segment = visit[0].segment
    prove identical(meters_to_cover(visit), meters_of(visit))
    if map.score_to_charge(segment, meters_to_cover(visit)) >= rough_score { rough.add(segment) }
  }

  rough
}

// A leg that's slow enough keeps its time, and so does a wait.
fn eased_leg(leg: Leg) -> Leg {
  ms = eased_ms(leg.meters)
  if ms > leg.seconds.units { Leg { ..leg, seconds: Seconds.units(ms) } } else { leg }
}

// Returns the nearest millisecond, and rounds a half up. Halves are judged in meters, since a
// product that should end in one can fall just short of it.
fn eased_ms(meters: LegMeters) -> Int {
  claim (F64(result) - 360.0 * meters).abs() <= 0.500001

  below = (eased_ms_per_meter * meters).to_int() else panic("a leg's meters have a limit")
  if meters >= (F64(below) + 0.5) / eased_ms_per_meter { below + 1 } else { below }
}

// Returns each segment once, in the order of their first legs that take longer than was `planned`.
pub fn slowed_segments(route: Route, planned: Route) -> List<Text> {
  require route.legs.size == planned.legs.size

  var slower = Set<Text>()
  for i, leg in route.legs {
    if leg.seconds > planned.legs[i].seconds { slower.add(leg.segment) }
  }

  slower.keys()
}
