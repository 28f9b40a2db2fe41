// What the claims about a route's time, dose and easing mean. These say the rules again, apart from
// the code, so that one slip can't change both.
import ./routes { Leg, Route }
import ./streets { StreetMap }

pub spec fn micros_of(route: Route) -> Int { 1000 * route.legs.sum(leg => leg.seconds.units) }

pub spec fn visits_of(route: Route) -> List<List<Leg>> {
  route.legs.filter(leg => leg.meters > 0.0).chunks_by(leg => leg.segment)
}

pub spec fn meters_of(visit: [Leg]) -> F64 {
  opaque
  meters = visit.sum(leg => F64(leg.meters))
  min(meters, (1e9 * meters).round() / 1e9)
}

pub spec fn score_of(leg: Leg, meters: F64, map: StreetMap) -> Int {
  if map.measured.get(leg.segment) is some(street)
      and not (street.longest_pass_meters < 0.75 * meters * 0.999_999_999_999) {
    street.score
  } else {
    map.assumed_score
  }
}

pub spec fn fourths_at(score: Int, leg: Leg) -> F64 {
  seconds = F64(leg.seconds.units) / 1000.0
  F64(score).powi(4) * (3.6 * leg.meters / seconds / 15.0).powi(2) * seconds
}

pub spec fn fourths_of(visit: [Leg], map: StreetMap) -> F64 {
  visit.sum(leg => fourths_at(score_of(leg, meters_of(visit), map), leg))
}

pub spec fn is_rough(segment: Text, visits: [List<Leg>], map: StreetMap, rough_score: Int) -> Bool {
  any visit in visits {
    visit.first() is some(leg)
      and leg.segment == segment
      and score_of(leg, meters_of(visit), map) >= rough_score
  }
}

pub spec fn is_same_or_slower(leg: Leg, planned: Leg) -> Bool {
  leg.segment == planned.segment
    and identical(leg.meters, planned.meters)
    and leg.seconds >= planned.seconds
}
