// The terms and lemmas that prove that the recorder keeps to pass_rules.
part of passes

spec fn are_bursts_of(bursts: [Burst], rows: [Entry]) -> Bool {
  bursts.size == rows.size and every i in 0..rows.size {
    bursts[i].line == rows[i].line
      and bursts[i].size == rows[i].readings.size
      and identical(bursts[i].speed_kmh, rows[i].speed_kmh)
      and identical(bursts[i].meters, meters_of(rows[i]))
      and bursts[i].is_before_stop == rows[i].is_before_stop
  }
}

spec fn Tally.is_of(self, rows: [Entry], baseline: i16) -> Bool {
  @powers.squares == squares_in(readings_in(rows), baseline)
    and @powers.fourths == fourths_in(readings_in(rows), baseline)
    and identical(Sums { meters: @meters, speeds: @speeds }, sums_of(rows))
    and identical(
      ScaledSums { squares: @scaled_squares, fourths: @scaled_fourths },
      scaled_sums_of(rows, baseline),
    )
}

spec fn OpenPass.ride(self) -> Ride {
  Ride { segment: @segment.bytes, min_load_kg: @setup.min_load_kg, rows: @rows }
}

proof fn later_rows_move_nothing(position: Position, rows: [Entry], count: Int, index: Int) {
  require 0 <= count <= rows.size,
    position.is_at(rows[..count], index),
    index < readings_in(rows[..count]).size
  decreases rows.size - count
  claim position.is_at(rows, index)

  if count < rows.size { later_rows_move_nothing(position, rows, count + 1, index) }
}

proof fn only_lines_are_renumbered(rows: [Entry], lines_before: Int) {
  decreases rows.size
  claim readings_in(renumbered(rows, lines_before)) == readings_in(rows)
  claim identical(sums_of(renumbered(rows, lines_before)), sums_of(rows))
  claim every baseline: i16 {
    identical(
      scaled_sums_of(renumbered(rows, lines_before), baseline),
      scaled_sums_of(rows, baseline),
    )
  }

  if rows.size == 0 { return }
  only_lines_are_renumbered(rows[..rows.size - 1], lines_before)
}

// Of the first `count` rows, the long runs that have ended are `long`, and the rest start at
// `start`. The last run ends with the last row.
spec fn are_runs_until(rows: [Entry], count: Int, long: [Entry], start: Int) -> Bool {
  0 <= start <= count <= rows.size
    and if count == rows.size {
      identical(long_runs_in(rows), long)
    } else {
      identical(runs_of(rows[..count]), Runs { long, open: rows[start..count] })
    }
}

spec fn Track.rides(self) -> [Ride] {
  if @first is some(first) { [first.ride()] + @closed + [@open.ride()] } else { [@open.ride()] }
}

spec fn Track.bike(self) -> Text { @open.setup.bike }

spec fn rides_in(tracks: Map<Text, Track>, bike: Text) -> [Ride] {
  if tracks.get(bike) is some(track) { track.rides() } else { [] }
}

spec fn starts_parked(rows: [Entry], bike: [u8]) -> Bool {
  decreases rows.size

  last = rows.last() else return false
  earlier = rows[..rows.size - 1]
  starts_parked(earlier, bike)
    or (last.bike == bike and last.is_parked() and rides_of(earlier, bike).size == 0)
}

// The bike's run has been ended if `is_parked`, and nothing else about it has changed.
spec fn has_stopped(
  tracks: Map<Text, Track>,
  before: Map<Text, Track>,
  bike: Text,
  is_parked: Bool,
) -> Bool {
  tracks.has(bike) == before.has(bike)
    and identical(rides_in(tracks, bike), stopped_if(is_parked, rides_in(before, bike)))
    and identical(closed_in(tracks, bike), closed_in(before, bike))
}

spec fn closed_in(tracks: Map<Text, Track>, bike: Text) -> [Ride] {
  if tracks.get(bike) is some(track) { track.closed } else { [] }
}

spec fn are_of(passes: [Pass], rides: [Ride], jolt_threshold: u16) -> Bool {
  passes.size == rides.size
    and every i in 0..rides.size { passes[i].is_of(rides[i], jolt_threshold) }
}

// The track has closed some more of its rides, and `done` has gained just their passes.
spec fn has_closed(
  done: [Pass],
  before: [Pass],
  bike: Text,
  rides: [Ride],
  jolt_threshold: u16,
) -> Bool {
  are_of(passes_by(done, bike), rides, jolt_threshold) and leaves_others(done, before, bike)
}

spec fn leaves_others(done: [Pass], before: [Pass], bike: Text) -> Bool {
  every other: Text {
    other == bike or identical(passes_by(done, other), passes_by(before, other))
  }
}

// The track has taken on `later`, and its bike's passes only lack those that `later` had measured.
spec fn is_joined(
  track: Track?,
  passes: [Pass],
  earlier: [Ride],
  later: Track,
  jolt_threshold: u16,
) -> Bool {
  opaque
  track is some(whole)
    and identical(whole.rides(), joined(earlier, later.rides()))
    and passes.size <= whole.closed.size
    and are_of(passes, whole.closed[..passes.size], jolt_threshold)
    and identical(whole.closed[passes.size..], later.closed)
}

spec fn Track.is_in(self, done: [Pass], jolt_threshold: u16) -> Bool {
  are_of(passes_by(done, @bike()), @closed, jolt_threshold)
}

spec fn joined(rides: [Ride], later: [Ride]) -> [Ride] {
  if later.size == 0 { rides } else { followed_by(rides, later[0]) + later[1..] }
}

proof fn joining_comes_first(rides: [Ride], later: [Ride], next: Ride) {
  claim identical(joined(rides, followed_by(later, next)), followed_by(joined(rides, later), next))
}

spec fn stopped_if(is_parked: Bool, rides: [Ride]) -> [Ride] {
  if is_parked { stopped(rides) } else { rides }
}

proof fn stopping_comes_first(rides: [Ride], later: [Ride]) {
  require later.size > 0, later[later.size - 1].rows.size > 0
  claim identical(joined(rides, stopped(later)), stopped(joined(rides, later)))
}

proof fn rides_join(rows: [Entry], later: [Entry], bike: [u8]) {
  decreases later.size
  claim identical(
    rides_of(rows + later, bike),
    joined(stopped_if(starts_parked(later, bike), rides_of(rows, bike)), rides_of(later, bike)),
  )
  claim starts_parked(rows + later, bike)
    == (starts_parked(rows, bike)
      or (rides_of(rows, bike).size == 0 and starts_parked(later, bike)))

  if later.size == 0 { return }
  (most, last) = (later[..later.size - 1], later[later.size - 1])
  rides_join(rows, most, bike)
  prove identical((rows + later)[..rows.size + most.size], rows + most)
  if last.bike != bike { return }
  earlier = stopped_if(starts_parked(most, bike), rides_of(rows, bike))
  if not last.is_parked() {
    joining_comes_first(earlier, rides_of(most, bike), ride_of(last))
  } else if rides_of(most, bike).size > 0 {
    stopping_comes_first(earlier, rides_of(most, bike))
  }
}

spec fn Ride.moved(self, lines_before: Int) -> Ride {
  Ride { ..self, rows: renumbered(@rows, lines_before) }
}

spec fn all_moved(rides: [Ride], lines_before: Int) -> [Ride] {
  rides.map(ride => ride.moved(lines_before))
}

proof fn moving_comes_first(rides: [Ride], next: Ride, lines_before: Int) {
  claim identical(
    all_moved(followed_by(rides, next), lines_before),
    followed_by(all_moved(rides, lines_before), next.moved(lines_before)),
  )
}

proof fn stops_move(rides: [Ride], lines_before: Int) {
  claim identical(all_moved(stopped(rides), lines_before), stopped(all_moved(rides, lines_before)))
}

proof fn rides_move(rows: [Entry], bike: [u8], lines_before: Int) {
  decreases rows.size
  claim identical(
    rides_of(renumbered(rows, lines_before), bike),
    all_moved(rides_of(rows, bike), lines_before),
  )
  claim starts_parked(renumbered(rows, lines_before), bike) == starts_parked(rows, bike)

  if rows.size == 0 { return }
  (most, last) = (rows[..rows.size - 1], rows[rows.size - 1])
  rides_move(most, bike, lines_before)
  prove identical(renumbered(rows, lines_before)[..rows.size - 1], renumbered(most, lines_before))
  moving_comes_first(rides_of(most, bike), ride_of(last), lines_before)
  stops_move(rides_of(most, bike), lines_before)
}

proof fn runs_move(rows: [Entry], lines_before: Int) {
  decreases rows.size
  claim identical(
    runs_of(renumbered(rows, lines_before)).long,
    renumbered(runs_of(rows).long, lines_before),
  )
  claim identical(
    runs_of(renumbered(rows, lines_before)).open,
    renumbered(runs_of(rows).open, lines_before),
  )

  if rows.size == 0 { return }
  (most, last) = (rows[..rows.size - 1], rows[rows.size - 1])
  runs_move(most, lines_before)
  prove identical(renumbered(rows, lines_before)[..rows.size - 1], renumbered(most, lines_before))
  only_lines_are_renumbered(runs_of(most).open + [last], lines_before)
}

spec fn Position.is_moved(self, before: Position, lines_before: Int) -> Bool {
  @line == before.line + lines_before and identical(self, Position { ..before, line: @line })
}

spec fn Pass.is_moved(self, before: Pass, lines_before: Int) -> Bool {
  @line == before.line + lines_before
    and @peak_position.is_moved(before.peak_position, lines_before)
    and identical(self, Pass { ..before, line: @line, peak_position: @peak_position })
}

spec fn are_moved(passes: [Pass], before: [Pass], lines_before: Int) -> Bool {
  passes.size == before.size
    and every i in 0..passes.size { passes[i].is_moved(before[i], lines_before) }
}

proof fn position_moves(
  position: Position,
  before: Position,
  rows: [Entry],
  index: Int,
  lines_before: Int,
) {
  require before.is_at(rows, index), position.is_moved(before, lines_before)
  decreases rows.size
  claim position.is_at(renumbered(rows, lines_before), index)

  most = rows[..rows.size - 1]
  only_lines_are_renumbered(most, lines_before)
  if index < readings_in(most).size { position_moves(position, before, most, index, lines_before) }
}

proof fn pass_moves(pass: Pass, before: Pass, ride: Ride, jolt_threshold: u16, lines_before: Int) {
  require before.is_of(ride, jolt_threshold), pass.is_moved(before, lines_before)
  claim pass.is_of(ride.moved(lines_before), jolt_threshold)

  runs_move(ride.rows, lines_before)
  only_lines_are_renumbered(runs_of(ride.rows).open, lines_before)
  long = long_runs_in(ride.rows)
  prove identical(long_runs_in(renumbered(ride.rows, lines_before)), renumbered(long, lines_before))
  kept = if long.size > 0 { Ride { ..ride, rows: long } } else { ride }
  totals_move(pass, before, kept, jolt_threshold, lines_before)
}

proof fn totals_move(pass: Pass, before: Pass, ride: Ride, jolt_threshold: u16, lines_before: Int) {
  require before.is_made_of(ride, jolt_threshold), pass.is_moved(before, lines_before)
  claim pass.is_made_of(ride.moved(lines_before), jolt_threshold)

  only_lines_are_renumbered(ride.rows, lines_before)
  position_moves(
    pass.peak_position, before.peak_position, ride.rows, before.totals.extremes.peak_index,
    lines_before,
  )
}

proof fn bikes_passes_move(passes: [Pass], before: [Pass], bike: [u8], lines_before: Int) {
  require are_moved(passes, before, lines_before)
  decreases passes.size
  claim are_moved(passes_by(passes, bike), passes_by(before, bike), lines_before)

  if passes.size > 0 {
    bikes_passes_move(passes[..passes.size - 1], before[..passes.size - 1], bike, lines_before)
  }
}

proof fn passes_move(
  passes: [Pass],
  before: [Pass],
  bike: [u8],
  rides: [Ride],
  jolt_threshold: u16,
  lines_before: Int,
) {
  require are_moved(passes, before, lines_before),
    are_of(passes_by(before, bike), rides, jolt_threshold)
  claim are_of(passes_by(passes, bike), all_moved(rides, lines_before), jolt_threshold)

  bikes_passes_move(passes, before, bike, lines_before)
  prove every i in 0..rides.size {
    passes_by(passes, bike)[i].is_of(rides[i].moved(lines_before), jolt_threshold)
  } by {
    pass_moves(
      passes_by(passes, bike)[i],
      passes_by(before, bike)[i],
      rides[i],
      jolt_threshold,
      lines_before,
    )
  }
}

proof fn sorting_keeps_matches(
  sorted: [Pass],
  passes: [Pass],
  bike: [u8],
  rides: [Ride],
  jolt_threshold: u16,
) {
  require is_permutation(sorted, passes),
    are_matched(passes_by(passes, bike), rides, jolt_threshold)
  claim are_matched(passes_by(sorted, bike), rides, jolt_threshold)

  permutation_filter(sorted, passes, pass => pass.setup.bike.bytes == bike)
}

proof fn ends_are_matched(
  middle: [Pass],
  rides: [Ride],
  first: Pass,
  last: Pass,
  jolt_threshold: u16,
) {
  require rides.size >= 2, are_of(middle, rides[1..rides.size - 1], jolt_threshold)
  require first.is_of(rides[0], jolt_threshold), last.is_of(rides[rides.size - 1], jolt_threshold)
  claim are_matched(middle + [first] + [last], rides, jolt_threshold)
}

pub proof fn lines_join(lines: [[u8]], later: [[u8]], lines_before: Int) {
  decreases later.size
  claim identical(
    logs.entries_in(lines + later, lines_before),
    logs.entries_in(lines, lines_before)
      + renumbered(logs.entries_in(later, 0), lines_before + lines.size),
  )

  if later.size == 0 { return }
  (most, last) = (later[..later.size - 1], later[later.size - 1])
  lines_join(lines, most, lines_before)
  logs.number_is_only_a_label(last, later.size)
}
