// Which passes a log's rows make. The recorder is proved to give exactly these.
part of passes

// The moving rows of one pass.
pub spec data Ride { segment: List<u8>, min_load_kg: Int, rows: List<Entry> }

// Whether there's one pass for each ride in these rows, and no other.
pub spec fn are_passes_of(passes: [Pass], rows: [Entry], jolt_threshold: u16) -> Bool {
  every bike: Text {
    are_matched(passes_by(passes, bike), rides_of(rows, bike), jolt_threshold)
  }
}

spec fn are_matched(passes: [Pass], rides: [Ride], jolt_threshold: u16) -> Bool {
  opaque
  passes.size == rides.size
    and (every pass in passes {
      any ride in rides { pass.is_of(ride, jolt_threshold) }
    })
    and every ride in rides {
      any pass in passes { pass.is_of(ride, jolt_threshold) }
    }
}

spec fn passes_by(passes: [Pass], bike: [u8]) -> [Pass] {
  passes.filter(pass => pass.setup.bike.bytes == bike)
}

// Cuts a bike's moving rows wherever the segment or the band of load changes, and marks its stops.
spec fn rides_of(rows: [Entry], bike: [u8]) -> [Ride] {
  decreases rows.size
  claim every ride in result { ride.rows.size > 0 }

  last = rows.last() else return []
  earlier = rides_of(rows[..rows.size - 1], bike)
  if last.bike != bike { return earlier }
  if last.is_parked() { stopped(earlier) } else { followed_by(earlier, ride_of(last)) }
}

spec fn stopped(rides: [Ride]) -> [Ride] {
  last = rides.last() else return []
  rides[..rides.size - 1] + [Ride { ..last, rows: with_stop(last.rows) }]
}

spec fn with_stop(rows: [Entry]) -> [Entry] {
  last = rows.last() else return []
  rows[..rows.size - 1] + [Entry { ..last, is_before_stop: true }]
}

spec fn ride_of(row: Entry) -> Ride {
  Ride { segment: row.segment, min_load_kg: band_of(row.load_kg), rows: [row] }
}

spec fn followed_by(rides: [Ride], next: Ride) -> [Ride] {
  if rides.last() is some(last)
      and last.segment == next.segment
      and last.min_load_kg == next.min_load_kg {
    rides[..rides.size - 1] + [Ride { ..last, rows: last.rows + next.rows }]
  } else {
    rides + [next]
  }
}

// Stops cut a ride into runs. `long` has the rows of those that have ended and were long enough,
// and `open` has the rows since the last stop.
spec data Runs { long: List<Entry> = [], open: List<Entry> = [] }

spec fn runs_of(rows: [Entry]) -> Runs {
  decreases rows.size

  last = rows.last() else return Runs {}
  runs = runs_of(rows[..rows.size - 1])
  open = runs.open + [last]
  if last.is_before_stop { Runs { long: runs.long + if_long(open) } } else { Runs { ..runs, open } }
}

// This is 5 m, less a trillionth for rounding.
spec fn if_long(run: [Entry]) -> [Entry] {
  if sums_of(run).meters < 5.0 * 0.999_999_999_999 { [] } else { run }
}

spec fn long_runs_in(rows: [Entry]) -> [Entry] { runs_of(rows).long + if_long(runs_of(rows).open) }

// A pass is made of its ride's runs of 5 m or more, or of the whole ride if there are none.
pub spec fn Pass.is_of(self, ride: Ride, jolt_threshold: u16) -> Bool {
  opaque
  long = long_runs_in(ride.rows)
  @has_long_run == (long.size > 0)
    and @is_made_of(if long.size > 0 { Ride { ..ride, rows: long } } else { ride }, jolt_threshold)
}

// This fixes all the rest of a pass but its bike, so nothing outside these rows can affect it.
spec fn Pass.is_made_of(self, ride: Ride, jolt_threshold: u16) -> Bool {
  opaque
  (readings, sums) = (readings_in(ride.rows), sums_of(ride.rows))
  scaled = scaled_sums_of(ride.rows, baseline_of(readings))
  ride.rows.size > 0
    and @line == ride.rows[0].line
    and @segment.bytes == ride.segment
    and @setup.min_load_kg == ride.min_load_kg
    and @readings == readings.size
    and identical(@meters, sums.meters)
    and identical(@mean_speed, sums.speeds / F64(@readings))
    and identical(@roughness.scaled_square, scaled.squares / sums.meters)
    and identical(@roughness.scaled_fourth, scaled.fourths / sums.meters)
    and @totals.is_right_for(readings, baseline_of(readings), jolt_threshold)
    and @peak_position.is_at(ride.rows, @totals.extremes.peak_index)
    and @has_flat_stretch == flatness.is_flat_somewhere(readings, sums.meters)
}

// Whether this names the reading that has `index` others before it.
spec fn Position.is_at(self, rows: [Entry], index: Int) -> Bool {
  decreases rows.size

  last = rows.last() else return false
  earlier = rows[..rows.size - 1]
  rest = index - readings_in(earlier).size
  if rest < 0 { return @is_at(earlier, index) }
  rest < last.readings.size
    and @line == last.line
    and @reading == rest + 1
    and identical(
      @meters,
      sums_of(earlier).meters + meters_of(last) * F64(@reading - 1) / size_of(last),
    )
}

spec fn readings_in(rows: [Entry]) -> [i16] { rows.flat_map(row => row.readings) }

spec data Sums { meters: F64 = 0.0, speeds: F64 = 0.0 }

spec fn sums_of(rows: [Entry]) -> Sums {
  last = rows.last() else return Sums {}
  sums = sums_of(rows[..rows.size - 1])
  Sums {
    meters: sums.meters + meters_of(last),
    speeds: sums.speeds + size_of(last) * last.speed_kmh,
  }
}

spec data ScaledSums { squares: F64 = 0.0, fourths: F64 = 0.0 }

// Each reading is scaled to 15 km/h by its own row's speed, and counts by its share of that row's
// meters.
spec fn scaled_sums_of(rows: [Entry], baseline: i16) -> ScaledSums {
  last = rows.last() else return ScaledSums {}
  sums = scaled_sums_of(rows[..rows.size - 1], baseline)
  (share, scale) = (meters_of(last) / size_of(last), 15.0 / last.speed_kmh)
  ScaledSums {
    squares: sums.squares + share * scale * float_of(squares_in(last.readings, baseline)),
    fourths: sums.fourths + share * scale * scale * float_of(fourths_in(last.readings, baseline)),
  }
}

// A spec's lists have no limit, but no row that fits in memory is clamped.
spec fn float_of(total: Int) -> F64 { F64(i128(total.clamp(0, 1 << 120))) }

spec fn meters_of(row: Entry) -> F64 { row.speed_kmh / 3.6 * size_of(row) / row.rate_hz }

spec fn size_of(row: Entry) -> F64 { F64(min(row.readings.size, Int.max_value())) }

spec fn band_of(load_kg: F64) -> Int { (load_kg.floor().to_int() else 0).floor_div(20) * 20 }

pub spec fn renumbered(rows: [Entry], lines_before: Int) -> [Entry] {
  rows.map(row => Entry { ..row, line: row.line + lines_before })
}
