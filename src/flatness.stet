// Tells a dead sensor from a smooth street. A sensor seldom dies just as a pass begins, so each
// stretch of the pass is judged by itself.
import ./vector_vibration
import ./vibration { baseline_of, square_of, squares_in }

// No moving bike shakes by less than 5 mg, but a dead sensor does.
pub const min_mean_square = 25

const stretch_meters = 5.0
const min_stretch_readings = 32  // Fewer could be alike by chance.

// Takes a pass's readings and its length. The last stretch overlaps the one before, to be as long.
pub fn has_flat_stretch(readings: [i16], meters: F64) -> Bool {
  claim result == is_flat_somewhere(readings, meters)

  size = stretch_size(readings.size, meters)
  var start = 0
  while start < readings.size {
    // No stretch before `start` is flat.
    invariant start >= 0 and is_flat_from(readings, start, size) == is_flat_from(readings, 0, size)

    if is_flat(readings.first_items(start + size).last_items(size)) { return true }
    start += size
  }

  false
}

fn stretch_size(readings: Size, meters: F64) -> Size {
  (F64(readings) * stretch_meters / meters).to_int_clamped(min_stretch_readings, Size.max_items())
}

fn is_flat(readings: [i16]) -> Bool {
  require readings.size > 0
  claim result == is_under_5_mg(readings)

  // This settles nearly every stretch in a few readings. Wherever the average is, the squared
  // swings of two readings add up to at least half the square of the gap between them.
  spec baseline = baseline_of(readings)
  enough = 2 * min_mean_square * readings.size
  var squared_gaps = 0
  for i in 0..readings.size / 2 {
    invariant squared_gaps + 2 * squares_in(readings[i..readings.size - i], baseline)
      <= 2 * squares_in(readings, baseline)

    proof ends_bound_gap(readings[i..readings.size - i], baseline)
    gap = Int(readings[i]) - readings[readings.size - 1 - i]
    squared_gaps += gap * gap
    if squared_gaps >= enough { return false }
  }

  totals = vector_vibration.measure(readings, vector_vibration.baseline(readings), u16.max_value())
  totals.powers.squares < min_mean_square * readings.size
}

proof fn ends_bound_gap(readings: [i16], baseline: i16) {
  require readings.size >= 2

  spec gap = Int(readings[0]) - readings[readings.size - 1]
  claim gap * gap + 2 * squares_in(readings[1..readings.size - 1], baseline)
    <= 2 * squares_in(readings, baseline)

  prove gap * gap
    <= 2 * (square_of(readings[0], baseline) + square_of(readings[readings.size - 1], baseline))
}

pub spec fn is_flat_somewhere(readings: [i16], meters: F64) -> Bool {
  opaque
  is_flat_from(readings, 0, stretch_size(min(readings.size, Size.max_items()), meters))
}

spec fn is_flat_from(readings: [i16], start: Int, size: Int) -> Bool {
  decreases max(readings.size - start, 0)

  if not (0 <= start < readings.size and size > 0) { return false }
  end = min(start + size, readings.size)
  is_under_5_mg(readings[max(end - size, 0)..end]) or is_flat_from(readings, start + size, size)
}

spec fn is_under_5_mg(readings: [i16]) -> Bool {
  squares_in(readings, baseline_of(readings)) < 5 * 5 * readings.size
}
