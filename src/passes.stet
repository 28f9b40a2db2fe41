// Gathers a log's rows into passes. A pass is one ride of one setup along one segment.
part pass_rules, proofs/passes

import ./flatness
import ./lengths { falls_short }
import ./logs { Entry, Parser, Row, text_of }
import ./speed_law
import ./vector_vibration
import ./vibration { Powers, Totals, baseline_of, fourths_in, is_within, squares_in }

const load_band_kg = 20

// A bike's stops cut its pass into *runs*. A shorter one may be just GPS wandering during a stop.
const min_run_meters = 5.0

// A load changes how the box shakes, so each bike is calibrated once for each band of load.
pub data Setup { bike: Text, min_load_kg: Int }

pub fn Setup.load_text(self) -> Text { "{@min_load_kg}-{@min_load_kg + load_band_kg}" }

// Where a reading is in the log, and how far along its pass. `reading` counts from 1 in the line.
pub data Position { line: Size, reading: Size, meters: F64 }

// The means of a pass's squared swings and fourth powers, scaled to the reference speed. Each
// reading counts by the length that it covers.
pub data Roughness { scaled_square: F64, scaled_fourth: F64 }

pub data Pass {
  line: Size,  // where it starts
  setup: Setup,
  segment: Text,
  readings: Size,
  meters: F64,
  mean_speed: F64,  // in km/h, over the readings
  totals: Totals,
  roughness: Roughness,
  peak_position: Position,
  has_flat_stretch: Bool,
  has_long_run: Bool,  // If so, its short runs have been left out.
}

// This takes the readings as they were logged, and counts each equally.
pub fn Pass.mean_square(self) -> F64 { F64(@totals.powers.squares) / F64(@readings) }

// One row's share of a pass.
type Burst { line: Size, size: Size, speed_kmh: F64, meters: F64, is_before_stop: Bool = false }

// The readings are kept until the pass ends, because the baseline depends on all of them.
type OpenPass {
  setup: Setup,
  segment: Text,
  bursts: List<Burst> = [],
  readings: List<i16> = [],
  rows: ProofOnly<List<Entry>> = proof_only([]),
}
  claim are_bursts_of(@bursts, @rows) and @readings == readings_in(@rows)

// One bike's passes that can't be measured yet. The first may have begun in an earlier part of the
// log, and the open one may go on in a later part.
type Track {
  first: OpenPass? = none,
  closed: ProofOnly<List<Ride>> = proof_only([]),  // the rides in between
  open: OpenPass,
}
  claim if @first is some(first) { first.setup.bike == @open.setup.bike } else { @closed.size == 0 }

// Records one part of a log. Each bike has its own track, so a log may interleave several bikes.
pub type Recorder {
  pub readonly jolt_threshold: u16,
  tracks: Map<Text, Track> = Map(),
  latest: Size = 0,   // the position of the last row's track
  edition: Size = 0,  // the last row's
  done: List<Pass> = [],

  // The bikes whose first row here was parked. That stop belongs to a pass in an earlier part.
  parked_first: Set<Text> = Set(),
  pub readonly rows: ProofOnly<List<Entry>> = proof_only([]),
}
  claim every bike: Text { @parked_first.has(bike) == starts_parked(@rows, bike) }
  claim every bike, track in @tracks { track.bike() == bike }

  // It has exactly each bike's rides, and has measured those between the first and the last.
  claim every bike: Text { identical(rides_in(@tracks, bike), rides_of(@rows, bike)) }
  claim every bike: Text {
    are_of(passes_by(@done, bike), closed_in(@tracks, bike), @jolt_threshold)
  }

pub fn Recorder.new(jolt_threshold: u16) -> Recorder { Recorder { jolt_threshold } }

// Adds the rows from `start` up to the last line break, and returns where it stopped.
pub simd fn Recorder.record(edit self, text: [u8], start: Size, edit parser: Parser) -> Size {
  proved require @has_recorded(parser)
  claim if succeeds {
    start <= result <= text.size
      and not text[result..].has('\n')
      and @has_recorded(parser)
      and text_of(parser.lines) == text_of(old parser.lines) + text[start..result]
  }

  claim if fails bad {
    bad.line == parser.lines.size and logs.end_badly(parser.lines)
  }

  end = parser.scan(text, start)
  var at = start
  while at < end {
    invariant start <= at and parser.can_read(text, at, end) and @has_recorded(parser)
    invariant text_of(parser.lines) == text_of(old parser.lines) + text[start..at]

    spec line = text[at..logs.next_of(text, at, '\n')]
    proof logs.number_is_only_a_label(line, parser.row.line + 1)
    prove text[start..at + line.size + 1] == text[start..at] + line + ['\n']
    at = parser.read_line(text, at, proof_only(end))
    if parser.readings() is some(readings) { @add(parser.row, readings) }
  }

  end
}

// Whether the parser's lines are all good, and the recorder has just their entries.
pub spec fn Recorder.has_recorded(self, parser: Parser) -> Bool {
  @follows(parser.row)
    and logs.are_good(parser.lines)
    and identical(@rows, logs.entries_in(parser.lines, 0))
}

// Whether the recorder can trust the editions of the parser that has this row.
spec fn Recorder.follows(self, row: Row) -> Bool {
  @edition == 0 or @edition < row.edition or (@edition == row.edition and @is_turned_to(row))
}

spec fn Recorder.is_turned_to(self, row: Row) -> Bool {
  @tracks.entry_list().get(@latest) is some(latest)
    and latest.key == row.bike
    and latest.value.open.segment == row.segment
    and latest.value.open.setup.min_load_kg == band_of(row.load_kg)
}

inline fn Recorder.add(edit self, row: Row, readings: [i16]) {
  proved require row.edition > 0 and @follows(row)
  claim @follows(row)

  // A parked row is only a stop by its bike, whatever its other labels and its readings.
  claim if row.speed_kmh < 3.0 {
    identical(@rows, old @rows + [logs.stop_at(row.line, row.bike)])
  } else {
    identical(@rows, old @rows + [row.entry(readings)])
  }

  // A moving row goes to a pass of its own bike, segment and band of load.
  claim row.speed_kmh < 3.0 or @is_turned_to(row)

  if row.is_parked() { return @add_stop(row) }
  if row.edition != @edition { return @add_with_new_labels(row, readings) }
  edit track = @tracks.value_at(@latest)
  track.open.add(row, readings)
  @rows = proof_only(@rows + [row.entry(readings)])
}

fn Recorder.add_stop(edit self, row: Row) {
  proved require @follows(row)
  claim @follows(row) and identical(@rows, old @rows + [logs.stop_at(row.line, row.bike)])

  // It's usually the last row's bike, which needn't be looked up.
  if @latest < @tracks.size and @tracks.key_at(@latest) == row.bike {
    edit track = @tracks.value_at(@latest)
    track.open.stop()
  } else {
    stop(row.bike, edit @tracks, edit @parked_first)
  }

  @rows = proof_only(@rows + [logs.stop_at(row.line, row.bike)])
}

// Ends the bike's run, but not its pass.
fn stop(bike: Str, edit tracks: Map<Text, Track>, edit parked_first: Set<Text>) {
  proved require every name, track in tracks { track.bike() == name }
  claim every name, track in tracks { track.bike() == name }
  claim every name: Text { has_stopped(tracks, old tracks, name, name == bike) }
  claim every name: Text {
    parked_first.has(name)
      == ((old parked_first).has(name) or (name == bike and not tracks.has(name)))
  }

  if edit tracks.get(bike) is some(track) { track.open.stop() } else { parked_first.add(bike) }
}

fn Recorder.add_with_new_labels(edit self, row: Row, readings: [i16]) {
  proved require row.speed_kmh >= 3.0
  claim @edition == row.edition and @is_turned_to(row)
  claim identical(@rows, old @rows + [row.entry(readings)])

  min_load_kg =
    (row.load_kg.floor().to_int() else panic("a load is finite")).round_down(load_band_kg)
  @edition = row.edition
  @latest = @tracks.position(row.bike) else @tracks.position_or_insert(row.bike, Track {
    open: OpenPass { setup: Setup { bike: row.bike, min_load_kg }, segment: row.segment },
  })

  edit track = @tracks.value_at(@latest)
  track.add(row, readings, min_load_kg, @jolt_threshold, edit @done)
  prove identical(
    track.rides(),
    followed_by(rides_of(@rows, row.bike), ride_of(row.entry(readings))),
  )
  @rows = proof_only(@rows + [row.entry(readings)])
}

// Adds the next part of the log, whose lines were numbered as if `lines_before` weren't there.
pub fn Recorder.append(edit self, take part: Recorder, lines_before: Size) {
  require part.jolt_threshold == @jolt_threshold

  // It's as if this recorder had been given the part's rows itself.
  claim identical(@rows, old @rows + renumbered(part.rows, lines_before))

  part.renumber(lines_before)
  for bike in part.parked_first {
    invariant every name, track in @tracks { track.bike() == name }
    invariant every name: Text {
      has_stopped(@tracks, old @tracks, name, part.parked_first.has(name) and not _rest.has(name))
    }

    invariant every name: Text {
      @parked_first.has(name)
        == ((old @parked_first).has(name)
          or (part.parked_first.has(name) and not _rest.has(name) and not @tracks.has(name)))
    }

    stop(bike, edit @tracks, edit @parked_first)
  }

  spec earlier = @tracks
  spec tracks = part.tracks
  spec rows = part.rows
  spec done = part.done
  for i, (bike, later) in part.tracks.into_list() {
    invariant every name, track in @tracks { track.bike() == name }
    invariant every name: Text {
      if tracks.position(name) is some(at) and at < i {
        is_joined(
          @tracks.get(name),
          passes_by(@done, name),
          rides_in(earlier, name),
          tracks[name],
          @jolt_threshold,
        )
      } else {
        identical(@tracks.get(name), earlier.get(name))
          and identical(passes_by(@done, name), passes_by(old @done, name))
      }
    }

    prove tracks.position(bike) == i and identical(tracks[bike], later) and later.bike() == bike
    if edit @tracks.get(bike) is some(track) {
      track.append(later, @jolt_threshold, edit @done)
    } else {
      @tracks[bike] = later
    }

    spec entry = tracks.entry_list()[i]
    prove is_joined(
      @tracks.get(entry.key),
      passes_by(@done, entry.key),
      rides_in(earlier, entry.key),
      entry.value,
      @jolt_threshold,
    )
  }

  prove every name: Text {
    identical(rides_in(@tracks, name), rides_of(@rows + rows, name))
      and @parked_first.has(name) == starts_parked(@rows + rows, name)
  } by {
    rides_join(@rows, rows, name)
  }

  prove every name: Text {
    are_of(
      passes_by(@done, name) + passes_by(done, name),
      closed_in(@tracks, name),
      @jolt_threshold,
    )
  }

  @done.append(take part.done)
  @rows = proof_only(@rows + rows)
}

fn Recorder.renumber(edit self, lines_before: Size) {
  claim identical(@rows, renumbered(old @rows, lines_before))

  for edit pass in @done {
    pass.line += lines_before
    pass.peak_position.line += lines_before
  }

  prove are_moved(@done, old @done, lines_before)
  for _, edit track in @tracks { track.renumber(lines_before) }
  prove every bike: Text {
    identical(rides_in(@tracks, bike), all_moved(rides_in(old @tracks, bike), lines_before))
      and identical(closed_in(@tracks, bike), all_moved(closed_in(old @tracks, bike), lines_before))
  }

  prove every bike: Text {
    identical(rides_in(@tracks, bike), rides_of(renumbered(@rows, lines_before), bike))
      and @parked_first.has(bike) == starts_parked(renumbered(@rows, lines_before), bike)
  } by {
    rides_move(@rows, bike, lines_before)
  }

  prove every bike: Text {
    are_of(passes_by(@done, bike), closed_in(@tracks, bike), @jolt_threshold)
  } by {
    passes_move(@done, old @done, bike, closed_in(old @tracks, bike), @jolt_threshold, lines_before)
  }

  @rows = proof_only(renumbered(@rows, lines_before))
}

// Returns the passes in the order in which they started.
pub fn Recorder.finish(take self) -> List<Pass> {
  // The passes are made from the moving rows and the stops alone, however the log was cut into
  // parts.
  claim are_passes_of(result, @rows, @jolt_threshold)
  claim every i in 1..result.size { result[i - 1].line <= result[i].line }

  spec whole = self
  Recorder { jolt_threshold, tracks, done, .. } = take self
  var passes = done
  for _, track in tracks {
    invariant every bike: Text {
      if _rest.has(bike) {
        identical(passes_by(passes, bike), passes_by(whole.done, bike))
      } else {
        are_matched(passes_by(passes, bike), rides_in(tracks, bike), jolt_threshold)
      }
    }

    track.finish(jolt_threshold, edit passes)
  }

  spec unsorted = passes
  passes.sort_by_int(pass => pass.line)
  prove every bike: Text {
    are_matched(passes_by(passes, bike), rides_of(whole.rows, bike), jolt_threshold)
  } by {
    sorting_keeps_matches(passes, unsorted, bike, rides_of(whole.rows, bike), jolt_threshold)
  }

  passes
}

fn Track.add(
  edit self,
  row: Row,
  readings: [i16],
  min_load_kg: Int,
  jolt_threshold: u16,
  edit done: List<Pass>,
) {
  proved require @is_in(done, jolt_threshold) and min_load_kg == band_of(row.load_kg)
  claim @bike() == (old self).bike()
    and has_closed(done, old done, @bike(), @closed, jolt_threshold)
  claim identical(@rides(), followed_by((old self).rides(), ride_of(row.entry(readings))))
  claim @open.is_on(row.segment, min_load_kg)

  if not @open.is_on(row.segment, min_load_kg) {
    @end_pass(jolt_threshold, edit done)
    @open.restart(row.segment, min_load_kg)
  }

  @open.add(row, readings)
}

// The caller then replaces or restarts the open pass.
fn Track.end_pass(edit self, jolt_threshold: u16, edit done: List<Pass>) {
  proved require @is_in(done, jolt_threshold)
  claim identical(@open, old @open) and has_closed(done, old done, @bike(), @closed, jolt_threshold)
  claim @first is some(first) and identical([first.ride()] + @closed, (old self).rides())

  if @first is none {
    @first = @open
  } else {
    done.push(@open.close(jolt_threshold))
    @closed = proof_only(@closed + [@open.ride()])
  }
}

// The caller adds the passes that `later` has already measured.
fn Track.append(edit self, take later: Track, jolt_threshold: u16, edit done: List<Pass>) {
  proved require @is_in(done, jolt_threshold) and later.bike() == @bike()
  claim @bike() == (old self).bike() and leaves_others(done, old done, @bike())
  claim is_joined(self, passes_by(done, @bike()), (old self).rides(), later, jolt_threshold)

  Track { first, closed, open } = take later
  if take first is some(pass) {
    @resume(pass, jolt_threshold, edit done)
    @end_pass(jolt_threshold, edit done)
    @closed = proof_only(@closed + closed)
    @open = open
  } else {
    @resume(open, jolt_threshold, edit done)
  }
}

// Adds a pass that comes straight after the open one, and so may be the rest of it.
fn Track.resume(edit self, take pass: OpenPass, jolt_threshold: u16, edit done: List<Pass>) {
  proved require @is_in(done, jolt_threshold) and pass.setup.bike == @bike()
  claim @bike() == (old self).bike()
    and has_closed(done, old done, @bike(), @closed, jolt_threshold)
  claim identical(@rides(), followed_by((old self).rides(), pass.ride()))

  if @open.is_on(pass.segment, pass.setup.min_load_kg) {
    @open.extend(pass)
  } else {
    @end_pass(jolt_threshold, edit done)
    @open = pass
  }
}

fn Track.renumber(edit self, lines_before: Size) {
  claim @bike() == (old self).bike()
  claim identical(@rides(), all_moved((old self).rides(), lines_before))
  claim identical(@closed, all_moved(old @closed, lines_before))

  if edit @first is some(first) { first.renumber(lines_before) }
  @closed = proof_only(all_moved(@closed, lines_before))
  @open.renumber(lines_before)
}

fn Track.finish(self, jolt_threshold: u16, edit done: List<Pass>) {
  proved require @is_in(done, jolt_threshold)
  claim leaves_others(done, old done, @bike())
    and are_matched(passes_by(done, @bike()), @rides(), jolt_threshold)

  if @first is some(first) { done.push(first.close(jolt_threshold)) }
  done.push(@open.close(jolt_threshold))
  proof if @first is not none {
    ends_are_matched(
      passes_by(old done, @bike()),
      @rides(),
      done[done.size - 2],
      done[done.size - 1],
      jolt_threshold,
    )
  }
}

fn OpenPass.is_on(self, segment: Str, min_load_kg: Int) -> Bool {
  @segment == segment and @setup.min_load_kg == min_load_kg
}

inline fn OpenPass.add(edit self, row: Row, readings: [i16]) {
  claim identical(@rows, old @rows + [row.entry(readings)])

  meters = row.speed_kmh / 3.6 * F64(readings.size) / row.rate_hz
  @bursts.push(Burst { line: row.line, size: readings.size, speed_kmh: row.speed_kmh, meters })
  @readings.extend(readings)
  @rows = proof_only(@rows + [row.entry(readings)])
}

fn OpenPass.stop(edit self) {
  claim identical(@rows, with_stop(old @rows)) and @setup == old @setup and @segment == old @segment

  @bursts[@bursts.size - 1].is_before_stop = true
  @rows = proof_only(with_stop(@rows))
}

fn OpenPass.extend(edit self, rest: OpenPass) {
  claim identical(@rows, old @rows + rest.rows)

  @bursts.extend(rest.bursts)
  @readings.extend(rest.readings)
  @rows = proof_only(@rows + rest.rows)
}

// Starts the bike's next pass in the same memory.
fn OpenPass.restart(edit self, segment: Str, min_load_kg: Int) {
  @segment.clear()
  @segment.add(segment)
  @setup.min_load_kg = min_load_kg
  @bursts.clear()
  @readings.clear()
  @rows = proof_only([])
}

fn OpenPass.renumber(edit self, lines_before: Size) {
  claim identical(@rows, renumbered(old @rows, lines_before))

  for edit burst in @bursts { burst.line += lines_before }
  proof only_lines_are_renumbered(@rows, lines_before)
  @rows = proof_only(renumbered(@rows, lines_before))
}

fn OpenPass.close(self, jolt_threshold: u16) -> Pass {
  claim result.is_of(@ride(), jolt_threshold) and result.setup == @setup

  // Most passes have nothing to leave out, and aren't copied.
  if not @has_short_run() { return @measure(jolt_threshold, has_long_run: true) }
  kept = @long_runs()
  if kept.bursts.is_empty() {
    @measure(jolt_threshold, has_long_run: false)
  } else {
    kept.measure(jolt_threshold, has_long_run: true)
  }
}

fn OpenPass.has_short_run(self) -> Bool {
  claim result or identical(long_runs_in(@rows), @rows)

  var meters = 0.0
  spec var start = 0
  for i, burst in @bursts {
    invariant 0 <= start <= i
      and (i < @rows.size or start == i)
      and are_runs_until(@rows, i, @rows[..start], start)
    invariant identical(meters, sums_of(@rows[start..i]).meters)

    meters += burst.meters
    if @ends_run(i) {
      if falls_short(meters, min_run_meters) { return true }
      meters = 0.0
      spec start = i + 1
    }
  }

  false
}

fn OpenPass.long_runs(self) -> OpenPass {
  claim identical(result.ride(), Ride { ..@ride(), rows: long_runs_in(@rows) })
    and result.setup == @setup

  var kept = OpenPass { setup: @setup, segment: @segment }

  // The run's first burst, its readings and its length.
  var start = 0, from = 0, to = 0, meters = 0.0
  for i, burst in @bursts {
    invariant are_runs_until(@rows, i, kept.rows, start)
    invariant from == readings_in(@rows[..start]).size and to == readings_in(@rows[..i]).size
    invariant identical(meters, sums_of(@rows[start..i]).meters)

    prove identical(@rows[start..i + 1], @rows[start..i] + [@rows[i]])
    to += burst.size
    meters += burst.meters
    if not @ends_run(i) { continue }
    if not falls_short(meters, min_run_meters) {
      // The two ranges are the same rows.
      prove @readings[from..to] == readings_in(@rows[start..i + 1])
      kept.bursts.extend(@bursts[start..i + 1])
      kept.readings.extend(@readings[from..to])
      kept.rows = proof_only(kept.rows + @rows[start..i + 1])
    }

    (start, from, meters) = (i + 1, to, 0.0)
  }

  kept
}

fn OpenPass.ends_run(self, burst: Size) -> Bool {
  @bursts[burst].is_before_stop or burst == @bursts.size - 1
}

fn OpenPass.measure(self, jolt_threshold: u16, has_long_run: Bool) -> Pass {
  require @readings.size > 0
  claim result.is_made_of(@ride(), jolt_threshold)
  claim result.setup == @setup and result.has_long_run == has_long_run

  baseline = vector_vibration.baseline(@readings)
  extremes = vector_vibration.find_extremes(@readings, baseline, jolt_threshold)
  tally = @tally(baseline, extremes.peak)
  Pass {
    line: @bursts[0].line,
    setup: @setup,
    segment: @segment,
    readings: @readings.size,
    meters: tally.meters,
    mean_speed: tally.speeds / F64(@readings.size),
    totals: Totals { powers: tally.powers, extremes },
    roughness: tally.roughness(),
    peak_position: @position_of(extremes.peak_index),
    has_flat_stretch: flatness.has_flat_stretch(@readings, tally.meters),
    has_long_run,
  }
}

fn OpenPass.tally(self, baseline: i16, peak: u16) -> Tally {
  proved require is_within(@readings, baseline, peak)
  claim result.is_of(@rows, baseline)

  var tally = Tally {}, from = 0
  for i, burst in @bursts {
    invariant from == readings_in(@rows[..i]).size and tally.is_of(@rows[..i], baseline)

    readings = @readings[from..from + burst.size]
    tally.add(burst, vector_vibration.sum_powers(readings, baseline, peak))
    from += burst.size
  }

  tally
}

// What a pass's bursts add up to.
type Tally {
  meters: F64 = 0.0,
  speeds: F64 = 0.0,           // of each reading
  powers: Powers = Powers {},  // as they were logged

  // These are at the reference speed, and each reading's is times the length that it covers.
  scaled_squares: F64 = 0.0,
  scaled_fourths: F64 = 0.0,
}

inline fn Tally.add(edit self, burst: Burst, powers: Powers) {
  @meters += burst.meters
  @speeds += F64(burst.size) * burst.speed_kmh
  @powers.squares += powers.squares
  @powers.fourths += powers.fourths

  meters_each = burst.meters / F64(burst.size)
  scale = speed_law.square_scale_from(burst.speed_kmh)
  @scaled_squares += meters_each * scale * F64(powers.squares)
  @scaled_fourths += meters_each * scale * scale * F64(powers.fourths)
}

fn Tally.roughness(self) -> Roughness {
  Roughness { scaled_square: @scaled_squares / @meters, scaled_fourth: @scaled_fourths / @meters }
}

fn OpenPass.position_of(self, index: Size) -> Position {
  proved require index < @readings.size
  claim result.is_at(@rows, index)
  claim never panics

  var rest = index, meters = 0.0
  for i, burst in @bursts {
    invariant rest == index - readings_in(@rows[..i]).size
      and rest >= 0
      and identical(meters, sums_of(@rows[..i]).meters)

    if rest < burst.size {
      meters += burst.meters * F64(rest) / F64(burst.size)
      position = Position { line: burst.line, reading: rest + 1, meters }
      proof later_rows_move_nothing(position, @rows, i + 1, index)
      return position
    }

    rest -= burst.size
    meters += burst.meters
  }

  panic("each reading is in a burst")
}
