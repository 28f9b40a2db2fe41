// A route that the dispatcher proposes: its legs, its time, its visits and its lengths.
import csv
import ./route_rules { micros_of, visits_of }

pub type Seconds = Decimal(3)
type ExactMeters = Decimal(12)

type Name = Text where not it.is_blank(), "can't be blank"
pub type LegMeters = F64 where 0.0 <= it <= 1_000_000.0, "must be from 0 to 1000000"
type LegSeconds = Seconds where 0 < it <= 1_000_000, "must be above 0, and at most 1000000"

// A leg of 0 meters is a wait, as at a bridge or a ferry. At 100 km/h a meter takes 36 ms, and
// comparing times leaves no rounding to refuse a leg at exactly that speed.
pub data Leg { route: Name, segment: Name, meters: LegMeters, seconds: LegSeconds }
  where 36.0 * meters <= F64(seconds.units), "the leg is faster than 100 km/h"

pub Leg is csv.Csv

pub data Route { name: Text, legs: List<Leg> }

pub fn Route.seconds(self) -> Seconds { @legs.sum(leg => Seconds(leg.seconds)) }

pub fn Route.is_on_time(self, limit: Duration) -> Bool {
  claim result == (micros_of(self) <= limit.micros())

  @seconds().units <= limit.micros().floor_div(1000)
}

// Returns the legs that aren't waits, in *visits*: those that are ridden one after another on one
// segment. A visit is covered or unmeasured as a whole, however many legs it was written as.
pub fn Route.visits(self) -> List<List<Leg>> {
  claim identical(result, visits_of(self))

  @legs.filter(leg => leg.meters > 0.0).chunks_by(leg => copy leg.segment).map(legs => legs.list())
}

// Returns each segment once, in riding order.
pub fn Route.ridden_segments(self) -> List<Text> {
  Set<Text>.of(@visits().map(visit => visit[0].segment)).keys()
}

// Legs' meters are floats, whose sum can be a last bit off. So they're added up in three ways, and
// each is for one job.

// Returns the length that a route's table shows. That's in whole meters, so a plain sum will do.
pub fn meters_to_show(legs: [Leg]) -> F64 { legs.sum(leg => F64(leg.meters)) }

// Returns the length that a pass has to cover three quarters of. It's to the nearest nanometer,
// unless that's longer, since rounding up could add more than the trillionth that a pass may fall
// short by.
pub fn meters_to_cover(visit: [Leg]) -> F64 {
  meters = visit.sum(leg => F64(leg.meters))
  min(meters, (1e9 * meters).round() / 1e9)
}

// Returns the length that breaks a tie between routes. It adds whole picometers, so that equal
// lengths are equal however they were split into legs.
pub fn nanometers_to_compare(legs: [Leg]) -> i128 {
  picometers = legs.sum(leg => {
    meters =
      ExactMeters.from_float(leg.meters, :half_even) else panic("a leg's meters have a limit")
    i128(meters.units)
  })

  (picometers + 500) / 1000
}
