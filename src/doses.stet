// Works out how hard a route shakes its load, and which of its legs nobody has measured.
import ./route_rules { fourths_at, fourths_of, meters_of, score_of, visits_of }
import ./routes { Leg, Route, meters_to_cover }
import ./speed_law
import ./streets { StreetMap }

// Returns the vibration dose: the fourth root of the fourth powers added up over time, in mg·s^¼.
pub fn dose_of(route: Route, map: StreetMap) -> Int {
  // Each leg is charged for its own street if one pass covers its whole visit, and otherwise as a
  // rough one.
  claim visits_of(route).sum(visit => fourths_of(visit, map)).sqrt().sqrt().round().to_int()
    == result

  total = route.visits().sum(visit => charge_for(visit, map))
  total.sqrt().sqrt().round().to_int() else panic("scores and legs have limits")
}

fn charge_for(visit: [Leg], map: StreetMap) -> F64 {
  claim identical(result, fourths_of(visit, map))

  meters = meters_to_cover(visit)
  var total = 0.0
  for i, leg in visit {
    invariant identical(
      total,
      visit[..i].sum(done => fourths_at(score_of(done, meters_of(visit), map), done)),
    )

    seconds = F64(leg.seconds.units) / 1000.0
    kmh = 3.6 * leg.meters / seconds
    score = map.score_to_charge(leg.segment, meters)
    total += F64(score).powi(4) * speed_law.fourth_scale_to(kmh) * seconds
  }

  total
}

pub fn unmeasured_legs(route: Route, map: StreetMap) -> List<Leg> {
  route.visits().filter(visit => not map.covers(visit[0].segment, meters_to_cover(visit))).flatten()
}
