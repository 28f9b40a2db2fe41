// The vector version of `vibration.measure`, which is the one that the program runs.
import ./vibration { Totals }

// A block's swings stay in the first-level cache, and its sums fit in 64-bit lanes.
const block_size = 2048

pub simd fn measure(readings: [i16], baseline: i16, threshold: u16) -> Totals {
  tested claim same as vibration.measure

  var totals = Totals {}, was_jolting = false
  var scratch = [u16(0); block_size]
  for start in 0..readings.size by block_size {
    block = readings[start..min(start + block_size, readings.size)]
    peak = write_swings(block, baseline, edit scratch[..block.size])
    swings = scratch[..block.size]
    add_powers(swings, edit totals)

    // Only a higher peak counts, so that a tie goes to the earlier block.
    if peak > totals.peak {
      totals.peak = peak
      totals.peak_index = start + (swings.find(peak) else panic("the peak is one of the swings"))
    }

    if peak >= threshold { totals.jolts += count_jolts(swings, threshold, was_jolting) }
    was_jolting = swings[swings.size - 1] >= threshold
  }

  totals
}

// Returns the largest of the swings.
inline fn write_swings(readings: [i16], baseline: i16, edit swings: [u16]) -> u16 {
  require swings.size == readings.size

  var peak: u16 = 0
  for i, reading in readings {
    // The difference may not fit in an i16, but its 16 bits are right as a u16.
    swing = u16.wrap(max(reading, baseline) -% min(reading, baseline))
    swings[i] = swing
    peak = max(peak, swing)
  }

  peak
}

// One fourth power can fill 64 bits, so the two halves of each are added up separately.
inline fn add_powers(swings: [u16], edit totals: Totals) {
  require swings.size <= block_size

  var squares: u64 = 0, low: u64 = 0, high: u64 = 0
  for swing in swings {
    square = u64(u32(swing) * u32(swing))
    fourth = square * square
    squares += square
    low += fourth & 0xffff_ffff
    high += fourth >> 32
  }

  totals.squares += i128(squares)
  totals.fourths += i128(high) * (1 << 32) + i128(low)
}

// Counts the swings that reach the threshold when the one before didn't.
inline fn count_jolts(swings: [u16], threshold: u16, was_jolting: Bool) -> u16 {
  require 1 <= swings.size <= block_size

  var jolts = u16(swings[0] >= threshold and not was_jolting)
  for i in 1..swings.size {
    jolts += u16((swings[i] >= threshold) & (swings[i - 1] < threshold))
  }

  jolts
}
