// The vector versions of `vibration.baseline` and `vibration.measure`, which the program runs.
import masks
import cpu/simd512
import ./vibration { Totals }

const row_size = 32
const pairs = row_size / 2

// A block stays in the first-level cache, and its sums fit in their lanes.
const block_size = 2048

pub simd fn baseline(readings: [i16]) -> i16 {
  require readings.size > 0
  tested claim same as vibration.baseline

  simd512.enable()
  var total = 0
  whole = readings.size.round_down(row_size)
  for start in 0..whole by block_size {
    block = readings[start..min(start + block_size, whole)]
    var sums = [i32(0); pairs]
    for at in 0..block.size / row_size {
      row = row_at(block, at)

      // A lane adds up 128 readings, so it never wraps.
      for k in 0..pairs { sums[k] +%= i32(row[2 * k]) * 1 + i32(row[2 * k + 1]) * 1 }
    }

    var sum: i32 = 0
    for k in 0..pairs { sum +%= sums[k] }
    total += sum
  }

  for reading in readings[whole..] { total += reading }
  i16((total + readings.size / 2).floor_div(readings.size))
}

pub simd fn measure(readings: [i16], baseline: i16, threshold: u16) -> Totals {
  tested claim same as vibration.measure

  simd512.enable()
  var totals = Totals {}, peak_block: Size = 0
  whole = readings.size.round_down(row_size)
  for start in 0..whole by block_size {
    block = readings[start..min(start + block_size, whole)]
    peak = add_powers(block, baseline, edit totals)

    // Only a higher peak counts, so that a tie goes to the earlier block.
    if peak > totals.peak { (totals.peak, peak_block) = (peak, start) }
    if peak >= threshold {
      was_jolting = start > 0 and swing(readings[start - 1], baseline) >= threshold
      totals.jolts += count_jolts(block, baseline, threshold, was_jolting)
    }
  }

  if totals.peak > 0 {
    totals.peak_index = peak_block + find_swing(readings[peak_block..whole], baseline, totals.peak)
  }

  for index in whole..readings.size {
    size = swing(readings[index], baseline)
    square = u64(size) * u64(size)
    totals.squares += i128(square)
    totals.fourths += i128(square * square)
    if size > totals.peak { (totals.peak, totals.peak_index) = (size, index) }
    was_jolting = index > 0 and swing(readings[index - 1], baseline) >= threshold
    totals.jolts += Int(size >= threshold and not was_jolting)
  }

  totals
}

inline fn row_at(block: [i16], at: Size) -> [i16; row_size] {
  require at < block.size / row_size

  var row = [i16(0); row_size]
  for k in 0..row_size { row[k] = block[row_size * at + k] }
  row
}

// The difference may not fit in an i16, but its 16 bits are right as a u16.
inline fn swing(reading: i16, baseline: i16) -> u16 {
  u16.wrap(max(reading, baseline) -% min(reading, baseline))
}

// Adds the block's squares and fourth powers, and returns its largest swing.
//
// One instruction gives a² + b² for two neighbors, and another gives ab. Their fourth powers then
// come to (a² + b²)² - 2(ab)². The sums are left to wrap, and are only used if the peak shows that
// they didn't.
inline fn add_powers(block: [i16], baseline: i16, edit totals: Totals) -> u16 {
  var lowest = [baseline; row_size], highest = [baseline; row_size]
  var packed = [u64(0); 8], uppers = [u64(0); 8], plus = [u64(0); 8], minus = [0; 8]
  for at in 0..block.size / row_size {
    row = row_at(block, at)
    var gaps = [i16(0); row_size], turned = [i16(0); row_size]
    for k in 0..row_size {
      lowest[k] = min(lowest[k], row[k])
      highest[k] = max(highest[k], row[k])
      gaps[k] = row[k] -% baseline
    }

    for k in 0..pairs { (turned[2 * k], turned[2 * k + 1]) = (gaps[2 * k + 1], 0) }
    squares = dot_pairs(gaps, gaps)
    products = dot_pairs(gaps, turned)
    var bytes = [u8(0); 64], words = [u64(0); 8]
    for k in 0..pairs { bytes.store_le32(4 * k, u32.wrap(squares[k])) }
    for k in 0..8 { words[k] = bytes.load_le64(8 * k) }

    // `packed` adds two squares at a time, and `uppers` is what takes them apart again.
    for k in 0..8 {
      (lower, upper) = (words[k] & 0xffff_ffff, words[k] >> 32)
      (even, odd) = (Int(products[2 * k]), Int(products[2 * k + 1]))
      packed[k] +%= words[k]
      uppers[k] +%= upper
      plus[k] +%= lower * lower +% upper * upper
      minus[k] +%= even * even +% odd * odd
    }
  }

  var peak: u16 = 0, squares: u64 = 0, fourths: u64 = 0
  for k in 0..row_size {
    peak = max(peak, max(swing(lowest[k], baseline), swing(highest[k], baseline)))
  }

  for k in 0..8 {
    squares +%= packed[k] -% (uppers[k] <<% 32) +% uppers[k]
    fourths +%= plus[k] -% u64.wrap(minus[k]) *% 2
  }

  // The fourth powers add up to no more than the peak's square times the sum of the squares.
  if peak <= 32_767 and squares.checked_mul(u64(peak) * u64(peak)) is not none {
    totals.squares += i128(squares)
    totals.fourths += i128(fourths)
  } else {
    add_large_powers(block, baseline, edit totals)
  }

  peak
}

inline fn dot_pairs(a: [i16; row_size], b: [i16; row_size]) -> [i32; pairs] {
  var sums = [i32(0); pairs]
  for k in 0..pairs {
    sums[k] = i32(a[2 * k]) * i32(b[2 * k]) +% i32(a[2 * k + 1]) * i32(b[2 * k + 1])
  }

  sums
}

// One fourth power can fill 64 bits, so the two halves of each are added up separately.
inline fn add_large_powers(block: [i16], baseline: i16, edit totals: Totals) {
  require block.size <= block_size

  var squares: u64 = 0, low: u64 = 0, high: u64 = 0
  for reading in block {
    size = u32(swing(reading, baseline))
    square = u64(size * size)
    fourth = square * square
    squares += square
    low += fourth & 0xffff_ffff
    high += fourth >> 32
  }

  totals.squares += i128(squares)
  totals.fourths += i128(high) * (1 << 32) + i128(low)
}

// Counts the swings that reach the threshold when the one before didn't.
inline fn count_jolts(block: [i16], baseline: i16, threshold: u16, was_jolting: Bool) -> Int {
  var jolts = 0, carried = u32(was_jolting)
  for at in 0..block.size / row_size {
    row = row_at(block, at)
    jolting = masks.bitmask_x32(k => swing(row[k], baseline) >= threshold)
    jolts += (jolting & ~(jolting <<% 1 | carried)).count_ones()
    carried = jolting >> 31
  }

  jolts
}

inline fn find_swing(readings: [i16], baseline: i16, wanted: u16) -> Size {
  for at in 0..readings.size / row_size {
    row = row_at(readings, at)
    found = masks.bitmask_x32(k => swing(row[k], baseline) == wanted)
    if found != 0 { return row_size * at + found.trailing_zeros() }
  }

  panic("the peak is one of the swings")
}
