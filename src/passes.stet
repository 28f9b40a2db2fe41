// Gathers a log's rows into passes. A pass is one ride of one setup along one segment.
import ./logs { Batch, Row }
import ./vector_vibration
import ./vibration { Totals }

const parked_below_kmh = 3.0  // GPS speed wanders, even when the bike stands still.
const load_band_kg = 20

// A load changes how the box shakes, so each bike is calibrated once for each band of load.
pub data Setup { bike: Text, min_load_kg: Int }

pub fn Setup.load_text(self) -> Text { "{@min_load_kg}-{@min_load_kg + load_band_kg}" }

// Where a reading is in the log, and how far along its pass. `reading` counts from 1 in the line.
pub data Position { line: Size, reading: Size, meters: F64 }

pub data Pass {
  line: Size,  // where it starts
  setup: Setup,
  segment: Text,
  readings: Size,
  meters: F64,
  mean_speed: F64,  // in km/h, over the readings
  mean_squared_speed: F64,
  totals: Totals,
  peak_position: Position,
}

pub fn Pass.mean_square(self) -> F64 { F64(@totals.squares) / F64(@readings) }

// One row's share of a pass.
type Burst { line: Size, size: Size, speed_kmh: F64, meters: F64 }

// The readings are kept until the pass ends, because the baseline depends on all of them.
type OpenPass { setup: Setup, segment: Text, bursts: List<Burst> = [], readings: List<i16> = [] }

// Each bike has its own open pass, so a log may interleave several bikes.
pub type Recorder { jolt_threshold: u16, open: Map<Text, OpenPass> = Map(), done: List<Pass> = [] }

pub fn Recorder.new(jolt_threshold: u16) -> Recorder { Recorder { jolt_threshold } }

pub fn Recorder.add_batch(edit self, batch: Batch) {
  for row in batch.rows { @add(row, batch.readings[row.start..row.end]) }
}

fn Recorder.add(edit self, row: Row, readings: [i16]) {
  // A parked row leaves no trace, whatever its labels and readings. It doesn't even end a pass.
  claim if row.speed_kmh < 3.0 { identical(self, old self) }

  if row.speed_kmh < parked_below_kmh { return }

  min_load_kg =
    (row.load_kg.floor().to_int() else panic("a load is finite")).round_down(load_band_kg)
  start_pass = OpenPass { setup: Setup { bike: row.bike, min_load_kg }, segment: row.segment }
  edit pass = @open.get_or_insert(row.bike, start_pass)
  if pass.segment != row.segment or pass.setup.min_load_kg != min_load_kg {
    @done.push(pass.close(@jolt_threshold))
    pass = start_pass
  }

  meters = row.speed_kmh / 3.6 * F64(readings.size) / row.rate_hz
  pass.bursts.push(Burst { line: row.line, size: readings.size, speed_kmh: row.speed_kmh, meters })
  pass.readings.extend(readings)
}

// Returns the passes in the order in which they started.
pub fn Recorder.finish(take self) -> List<Pass> {
  var passes = take @done
  for _, pass in @open { passes.push(pass.close(@jolt_threshold)) }
  passes.sort_by_int(pass => pass.line)
  passes
}

fn OpenPass.close(self, jolt_threshold: u16) -> Pass {
  totals = vector_vibration.measure(@readings, vibration.baseline(@readings), jolt_threshold)
  var meters = 0.0, speeds = 0.0, squared_speeds = 0.0
  for burst in @bursts {
    meters += burst.meters
    speeds += F64(burst.size) * burst.speed_kmh
    squared_speeds += F64(burst.size) * burst.speed_kmh * burst.speed_kmh
  }

  Pass {
    line: @bursts[0].line,
    setup: @setup,
    segment: @segment,
    readings: @readings.size,
    meters,
    mean_speed: speeds / F64(@readings.size),
    mean_squared_speed: squared_speeds / F64(@readings.size),
    totals,
    peak_position: @position_of(totals.peak_index),
  }
}

fn OpenPass.position_of(self, index: Size) -> Position {
  var rest = index, meters = 0.0
  for burst in @bursts {
    if rest < burst.size {
      meters += burst.meters * F64(rest) / F64(burst.size)
      return Position { line: burst.line, reading: rest + 1, meters }
    }

    rest -= burst.size
    meters += burst.meters
  }

  panic("each reading is in a burst")
}
