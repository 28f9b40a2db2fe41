import random

test "any readings give the plain version's totals" (
  readings: List<i16>,
  baseline: i16,
  threshold: u16,
) {
  expect measure(readings, baseline, threshold) == vibration.measure(readings, baseline, threshold)
}

// A small spread makes ties for the peak, and jolts that run across blocks.
test "long passes give the plain version's totals" (seed: u32, size: u16, spread: u8) {
  var rng = random.new(seed)
  readings = List.filled_by(size % 7000, _ => i16(rng.below(2 * Int(spread) + 1) - spread))
  threshold = u16(rng.below(Int(spread) + 2))
  expect measure(readings, 1, threshold) == vibration.measure(readings, 1, threshold)
}

test "a jolt at the edge of a block is counted once, and its first reading is the peak" {
  start = block_size + each(-3..2)
  var readings = List.filled(2 * block_size + 5, i16(0))
  readings[start..start + each(1..4)].fill(-900)
  readings[readings.size - 1] = 900
  expect measure(readings, 0, 900).extremes == Extremes { peak: 900, peak_index: start, jolts: 2 }
}

test "the widest swings don't overflow" {
  totals = measure(List.filled(5000, i16(-32_768)), 32_767, 65_535)
  square = i128(65_535 * 65_535)
  expect totals == Totals {
    powers: Powers { squares: 5000 * square, fourths: 5000 * square * square },
    extremes: Extremes { peak: 65_535, jolts: 1 },
  }
}

test "any readings give the plain version's baseline" (
  first: i16,
  readings: List<i16>,
  copies: u8,
) {
  all = [first].list() + readings.repeat(copies % 100)
  expect baseline(all) == vibration.baseline(all)
}

test "the extreme readings' baselines don't overflow" {
  reading = each(i16(-32_768), i16(32_767))
  expect baseline(List.filled(3 * block_size + 7, reading)) == reading
}

// The quick sums hold a whole block's fourth powers up to a swing of 9,741, or 16 at 32,767.
test "swings on either side of what the quick sums can hold give the plain version's totals" {
  size = each(9741, 9742, 32_767, 32_768)
  count = each(1, 2, 16, 17, block_size)
  readings = List.filled(count, i16(-size)) + List.filled(block_size, i16(0))
  expect measure(readings, 0, 1000) == vibration.measure(readings, 0, 1000)
}

test "a burst's powers are the plain version's, however high its pass's peak is" (seed: u32) {
  var rng = random.new(seed)
  spread = 1 << rng.below(15)
  readings = List.filled_by(rng.below(500), _ => i16(rng.between(-spread, spread)))
  Totals { powers, extremes } = vibration.measure(readings, 1, 1)
  expect sum_powers(readings, 1, u16(rng.between(extremes.peak, 65_535))) == powers
}
