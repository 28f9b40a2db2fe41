// Reduces the readings of one pass to a few totals. This is the plain version, which says what
// vector_vibration has to give. The totals are whole numbers, so the two can agree exactly.
//
// A reading is a vertical acceleration in thousandths of g (mg). Its *swing* is its distance from
// the baseline, which takes out gravity and the sensor's offset.

// The powers of a pass's rows can be added up, but its extremes have to be found all at once.
pub data Totals { powers: Powers = Powers {}, extremes: Extremes = Extremes {} }

pub data Powers {
  squares: i128 = 0,  // the sum of each swing squared
  fourths: i128 = 0,  // the sum of each swing to the fourth power
}

pub data Extremes {
  peak: u16 = 0,         // the largest swing
  peak_index: Size = 0,  // the first reading that has it
  jolts: Size = 0,       // the number of unbroken series of swings that reach the threshold
}

// Returns the average reading, to the nearest mg. A half is rounded up.
pub fn baseline(readings: [i16]) -> i16 {
  require readings.size > 0
  claim result == (readings.sum() + readings.size / 2).floor_div(readings.size)

  // No whole number is nearer to the average.
  claim (2 * (result * readings.size - readings.sum())).abs() <= readings.size

  var total = 0
  for reading in readings { total += reading }
  i16((total + readings.size / 2).floor_div(readings.size))
}

pub fn measure(readings: [i16], baseline: i16, threshold: u16) -> Totals {
  claim result.is_right_for(readings, baseline, threshold)

  var totals = Totals {}, was_jolting = false
  for index, reading in readings {
    invariant totals.is_right_for(readings[..index], baseline, threshold)
    invariant was_jolting == (index > 0 and swing_of(readings[index - 1], baseline) >= threshold)

    swing = (Int(reading) - baseline).abs()
    square = i128(swing * swing)
    totals.powers.squares += square
    totals.powers.fourths += square * square
    if swing > totals.extremes.peak {
      totals.extremes.peak = u16(swing)
      totals.extremes.peak_index = index
    }

    if swing >= threshold and not was_jolting { totals.extremes.jolts += 1 }
    was_jolting = swing >= threshold
  }

  totals
}

// What the totals mean. Both versions are proved to meet this, and it allows only one answer.
pub spec fn Totals.is_right_for(self, readings: [i16], baseline: i16, threshold: u16) -> Bool {
  @powers.squares == squares_in(readings, baseline)
    and @powers.fourths == fourths_in(readings, baseline)
    and is_first_peak(readings, baseline, @extremes.peak, @extremes.peak_index)
    and @extremes.jolts == jolts_in(readings, baseline, threshold)
}

pub spec fn baseline_of(readings: [i16]) -> i16 {
  opaque
  i16((readings.sum() + readings.size / 2).floor_div(max(readings.size, 1)).clamp(-32_768, 32_767))
}

pub spec fn swing_of(reading: i16, baseline: i16) -> Int { (Int(reading) - baseline).abs() }

pub spec fn square_of(reading: i16, baseline: i16) -> Int {
  opaque

  claim 0 <= result <= 65_535 * 65_535

  swing_of(reading, baseline) * swing_of(reading, baseline)
}

pub spec fn fourth_of(reading: i16, baseline: i16) -> Int {
  opaque

  claim 0 <= result < 1 << 64

  square_of(reading, baseline) * square_of(reading, baseline)
}

pub spec fn squares_in(readings: [i16], baseline: i16) -> Int {
  claim 0 <= result <= readings.size << 32

  readings.sum(reading => square_of(reading, baseline))
}

pub spec fn fourths_in(readings: [i16], baseline: i16) -> Int {
  claim 0 <= result <= readings.size << 64
  proof sum_bounds(readings, reading => fourth_of(reading, baseline), 0, 1 << 64)

  readings.sum(reading => fourth_of(reading, baseline))
}

pub spec fn is_within(readings: [i16], baseline: i16, limit: Int) -> Bool {
  every i in 0..readings.size { swing_of(readings[i], baseline) <= limit }
}

pub spec fn is_first_peak(readings: [i16], baseline: i16, peak: Int, index: Int) -> Bool {
  is_within(readings, baseline, peak)
    and if peak == 0 {
      index == 0
    } else {
      0 <= index < readings.size
        and swing_of(readings[index], baseline) == peak
        and is_within(readings[..index], baseline, peak - 1)
    }
}

// A jolt starts at each swing that reaches the threshold when the one before didn't.
pub spec fn jolts_in(readings: [i16], baseline: i16, threshold: u16) -> Int {
  claim 0 <= result <= readings.size

  if readings.size == 0 { return 0 }
  earlier = readings[..readings.size - 1]
  starts =
    ends_jolting(readings, baseline, threshold) and not ends_jolting(earlier, baseline, threshold)
  jolts_in(earlier, baseline, threshold) + Int(starts)
}

pub spec fn ends_jolting(readings: [i16], baseline: i16, threshold: u16) -> Bool {
  readings.size > 0 and swing_of(readings[readings.size - 1], baseline) >= threshold
}
