// Reduces the readings of one pass to a few totals. This is the plain version, which says what
// vector_vibration has to give. The totals are whole numbers, so the two can agree exactly.
//
// A reading is a vertical acceleration in thousandths of g (mg). Its *swing* is its distance from
// the baseline, which takes out gravity and the sensor's offset.

pub data Totals {
  squares: i128 = 0,     // the sum of each swing squared
  fourths: i128 = 0,     // the sum of each swing to the fourth power
  peak: u16 = 0,         // the largest swing
  peak_index: Size = 0,  // the first reading that has it
  jolts: Size = 0,       // the number of unbroken runs of swings that reach the threshold
}

// Returns the average reading, to the nearest mg. A half is rounded up.
pub fn baseline(readings: [i16]) -> i16 {
  require readings.size > 0

  var total = 0
  for reading in readings { total += reading }
  i16((total + readings.size / 2).floor_div(readings.size))
}

pub fn measure(readings: [i16], baseline: i16, threshold: u16) -> Totals {
  var totals = Totals {}, was_jolting = false
  for index, reading in readings {
    swing = (Int(reading) - baseline).abs()
    square = i128(swing * swing)
    totals.squares += square
    totals.fourths += square * square
    if swing > totals.peak {
      totals.peak = u16(swing)
      totals.peak_index = index
    }

    if swing >= threshold and not was_jolting { totals.jolts += 1 }
    was_jolting = swing >= threshold
  }

  totals
}
