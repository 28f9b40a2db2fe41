// The plain version of logs, passes and log_files, for the tests to compare them with. It reads a
// whole log a line at a time, on one core and with no vector code.
import csv
import ./logs { BadLine, Load, Problem, Rate, Row, Speed }
import ./passes { Pass, Position, Roughness, Setup }
import ./readings as plain_readings
import ./vibration

pub data Burst { row: Row, readings: List<i16> }

// `text` is all that comes after the header.
pub fn bursts_in(text: [u8]) -> List<Burst> {
  var bursts = List<Burst>(), line = 2
  for content in text.split('\n') {
    if not content.trim().is_empty() {
      bursts.push(burst_of(cells_in(content.trim()), line) catch problem {
        fail BadLine { line, problem }
      })
    }

    line += 1
  }

  bursts
}

fn cells_in(content: [u8]) -> List<List<u8>> {
  cells = content.split_n(',', 6)
  if cells.size == 6
      and not cells[..5].any(cell => cell.has('"'))
      and not cells[5].starts_with(`"`) {
    readings = cells[5].trim().strip_prefix(`"`)?.strip_suffix(`"`) else cells[5]
    return cells[..5].map(cell => cell.list()) + [readings.list()]
  }

  text = content.utf8() else fail Problem.not_utf8
  rows = csv.rows(csv.repair(text, ',', csv.Leniency { trim_around_quotes: true }), ',') catch _ {
    fail Problem.bad_cells
  }

  rows.flatten().map(cell => cell.bytes.list())
}

fn burst_of(cells: [List<u8>], line: Size) -> Burst {
  if cells.size != 6 { fail Problem.bad_cells }
  bike = name_in(cells[0], :no_bike)
  load_kg = Load.of(number_in(cells[1], :bad_load)) else fail Problem.bad_load
  segment = name_in(cells[2], :no_segment)
  speed_kmh = Speed.of(number_in(cells[3], :bad_speed)) else fail Problem.bad_speed
  rate_hz = Rate.of(number_in(cells[4], :bad_rate)) else fail Problem.bad_rate

  var readings = List<i16>()
  if not plain_readings.parse(cells[5], edit readings) { fail Problem.bad_reading }
  if readings.is_empty() { fail Problem.no_readings }
  Burst { row: Row { line, bike, load_kg, segment, speed_kmh, rate_hz }, readings }
}

fn name_in(cell: [u8], if_blank: Problem) -> Text {
  name = cell.trim().utf8() else fail Problem.not_utf8
  if name.is_empty() { fail if_blank }
  name
}

fn number_in(cell: [u8], problem: Problem) -> F64 { cell.trim().to_float() else fail problem }

pub fn passes_in(text: [u8], jolt_threshold: u16) -> List<Pass> {
  var passes = List<Pass>()
  for _, bursts in bursts_in(text).group_by(burst => copy burst.row.bike) {
    // Each moving row, after the number of its bike's parked rows that came before it.
    var moving = List<(Int, Burst)>(), stops = 0
    for burst in bursts {
      if burst.row.speed_kmh < 3.0 { stops += 1 } else { moving.push((stops, burst)) }
    }

    for ride in moving.chunks_by(((_, burst)) => (copy burst.row.segment, band_of(burst.row))) {
      runs = ride.chunks_by(row => row.0).map(run => run.map(row => row.1))
      long = runs.filter(run => run.sum(burst => burst.meters()) >= 5.0 - 5e-12)
      kept = if long.is_empty() { runs.flatten() } else { long.flatten() }
      passes.push(pass_of(kept, jolt_threshold, has_long_run: not long.is_empty()))
    }
  }

  passes.sorted_by(pass => pass.line)
}

fn band_of(row: Row) -> Int {
  (row.load_kg.floor().to_int() else panic("it's finite")) / 20 * 20
}

fn Burst.meters(self) -> F64 { @row.speed_kmh / 3.6 * F64(@readings.size) / @row.rate_hz }

fn pass_of(bursts: [Burst], jolt_threshold: u16, has_long_run: Bool) -> Pass {
  readings = bursts.flat_map(burst => burst.readings)
  totals = vibration.measure(readings, vibration.baseline(readings), jolt_threshold)
  var positions = List<Position>(), meters = 0.0, speeds = 0.0
  for burst in bursts {
    size = F64(burst.readings.size)
    for i in 0..burst.readings.size {
      along = burst.meters() * F64(i) / size
      positions.push(Position { line: burst.row.line, reading: i + 1, meters: meters + along })
    }

    meters += burst.meters()
    speeds += size * burst.row.speed_kmh
  }

  row = bursts[0].row
  Pass {
    line: row.line,
    setup: Setup { bike: row.bike, min_load_kg: band_of(row) },
    segment: row.segment,
    readings: readings.size,
    meters,
    mean_speed: speeds / F64(readings.size),
    totals,
    roughness: roughness_of(bursts, vibration.baseline(readings), meters),
    peak_position: positions[totals.extremes.peak_index],
    has_flat_stretch: has_flat_stretch(readings, meters),
    has_long_run,
  }
}

fn roughness_of(bursts: [Burst], baseline: i16, meters: F64) -> Roughness {
  var squares = 0.0, fourths = 0.0
  for burst in bursts {
    totals = vibration.measure(burst.readings, baseline, 1)
    (length, to_15_kmh) = (burst.meters() / F64(burst.readings.size), 15.0 / burst.row.speed_kmh)
    squares += length * to_15_kmh * F64(totals.powers.squares)
    fourths += length * to_15_kmh * to_15_kmh * F64(totals.powers.fourths)
  }

  Roughness { scaled_square: squares / meters, scaled_fourth: fourths / meters }
}

pub fn has_flat_stretch(readings: [i16], meters: F64) -> Bool {
  in_five_meters = (F64(readings.size) * 5.0 / meters).floor().to_int() else panic("it's finite")
  size = max(in_five_meters, 32)
  stretches = readings.chunks(size).filter(part => part.size == size) + [readings.last_items(size)]
  stretches.any(
    part => vibration.measure(part, vibration.baseline(part), 1).powers.squares < 25 * part.size
  )
}
