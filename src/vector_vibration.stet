// The vector version of vibration.stet, which is the one that the program runs. A pass is measured
// by `find_extremes`, and then by `sum_powers` on each row, since each has its own speed.
part proofs/vector_vibration

import masks
import cpu/simd512
import ./vibration {
  Extremes, Powers, Totals, ends_jolting, fourth_of, fourths_in, is_first_peak, is_within, jolts_in,
  square_of, squares_in, swing_of,
}

const row_size = 32
const pairs = row_size / 2

// A block stays in the first-level cache, and its sums fit in their lanes.
const block_size = 2048

pub simd fn baseline(readings: [i16]) -> i16 {
  require readings.size > 0
  claim result == (readings.sum() + readings.size / 2).floor_div(readings.size)
  claim same as vibration.baseline

  simd512.enable()
  var total = 0
  whole = readings.size.round_down(row_size)
  for start in 0..whole by block_size {
    invariant total == readings[..start].sum()

    total += sum_of(readings[start..min(start + block_size, whole)])
  }

  for i, reading in readings[whole..] {
    invariant total == readings[..whole + i].sum()

    total += reading
  }

  i16((total + readings.size / 2).floor_div(readings.size))
}

inline fn sum_of(block: [i16]) -> i32 {
  proved require block.size <= block_size and block.size % row_size == 0
  claim result == block.sum()

  var sums = [i32(0); pairs]
  for at in 0..block.size / row_size {
    // A lane adds up 128 readings, so it never wraps.
    invariant every lane in 0..pairs { -65_536 * at <= sums[lane] <= 65_536 * at }
    invariant sums.sum() == block[..row_size * at].sum()

    row = row_at(block, at)
    for k in 0..pairs {
      invariant sums.sum() == block[..row_size * at + 2 * k].sum()

      sums[k] +%= i32(row[2 * k]) * 1 + i32(row[2 * k + 1]) * 1
    }
  }

  var sum: i32 = 0
  for k in 0..pairs {
    invariant sum == sums[..k].sum() and -(k << 22) <= sum <= k << 22

    sum +%= sums[k]
  }

  sum
}

// Takes both steps on readings that needn't be split into rows, as in the check for flatness.
pub fn measure(readings: [i16], baseline: i16, threshold: u16) -> Totals {
  claim result.is_right_for(readings, baseline, threshold)
  claim same as vibration.measure

  extremes = find_extremes(readings, baseline, threshold)
  Totals { powers: sum_powers(readings, baseline, extremes.peak), extremes }
}

pub simd fn find_extremes(readings: [i16], baseline: i16, threshold: u16) -> Extremes {
  claim is_first_peak(readings, baseline, result.peak, result.peak_index)
  claim result.jolts == jolts_in(readings, baseline, threshold)

  var extremes = Extremes {}, peak_block: Size = 0
  whole = readings.size.round_down(row_size)
  for start in 0..whole by block_size {
    invariant extremes.jolts == jolts_in(readings[..start], baseline, threshold)
    invariant is_peak(readings[..start], baseline, extremes.peak)
    invariant extremes.peak == 0 or is_within(readings[..peak_block], baseline, extremes.peak - 1)

    block = readings[start..min(start + block_size, whole)]
    peak = peak_of(block, baseline)

    // Only a higher peak counts, so that a tie goes to the earlier block.
    if peak > extremes.peak { (extremes.peak, peak_block) = (peak, start) }
    if peak >= threshold {
      was_jolting = start > 0 and swing(readings[start - 1], baseline) >= threshold
      extremes.jolts += count_jolts(block, baseline, threshold, was_jolting)
    }

    // Blocks can be counted apart, given whether the reading before each was in a jolt.
    proof jolts_add_up(readings, start, start + block.size, baseline, threshold)
  }

  if extremes.peak > 0 {
    extremes.peak_index =
      peak_block + find_swing(readings[peak_block..whole], baseline, extremes.peak)
  }

  for index in whole..readings.size {
    invariant is_first_peak(readings[..index], baseline, extremes.peak, extremes.peak_index)
    invariant extremes.jolts == jolts_in(readings[..index], baseline, threshold)

    size = swing(readings[index], baseline)
    if size > extremes.peak { (extremes.peak, extremes.peak_index) = (size, index) }
    was_jolting = index > 0 and swing(readings[index - 1], baseline) >= threshold
    extremes.jolts += Int(size >= threshold and not was_jolting)
  }

  extremes
}

// No swing is over `limit`. The lower that is, the more often the quick sums can be used.
pub simd fn sum_powers(readings: [i16], baseline: i16, limit: u16) -> Powers {
  proved require is_within(readings, baseline, limit)
  claim result.squares == squares_in(readings, baseline)
  claim result.fourths == fourths_in(readings, baseline)

  simd512.enable()
  var powers = Powers {}
  whole = readings.size.round_down(row_size)
  for start in 0..whole by block_size {
    invariant powers.squares == squares_in(readings[..start], baseline)
    invariant powers.fourths == fourths_in(readings[..start], baseline)

    add_powers(readings[start..min(start + block_size, whole)], baseline, limit, edit powers)
  }

  add_large_powers(readings[whole..], baseline, edit powers)
  powers
}

inline fn row_at(block: [i16], at: Size) -> [i16; row_size] {
  require at < block.size / row_size
  claim every k in 0..row_size { result[k] == block[row_size * at + k] }

  var row = [i16(0); row_size]
  for k in 0..row_size { row[k] = block[row_size * at + k] }
  row
}

// The difference may not fit in an i16, but its 16 bits are right as a u16.
inline fn swing(reading: i16, baseline: i16) -> u16 {
  claim result == swing_of(reading, baseline)

  u16.wrap(max(reading, baseline) -% min(reading, baseline))
}

inline fn peak_of(block: [i16], baseline: i16) -> u16 {
  proved require block.size % row_size == 0
  claim is_peak(block, baseline, result)
  claim never panics

  var lowest = [baseline; row_size], highest = [baseline; row_size]
  for at in 0..block.size / row_size {
    invariant have_the_extremes(lowest, highest, block[..row_size * at], baseline)

    widen(edit lowest, edit highest, row_at(block, at))
  }

  largest_swing(lowest, highest, baseline)
}

// Adds the block's squares and fourth powers.
//
// One instruction gives a² + b² for two neighbors, and another gives ab. Their fourth powers then
// come to (a² + b²)² - 2(ab)². The sums are left to wrap, and are only used if the limit shows that
// they didn't.
inline fn add_powers(block: [i16], baseline: i16, limit: u16, edit powers: Powers) {
  proved require is_within(block, baseline, limit)
  proved require block.size <= block_size and block.size % row_size == 0
  proved require 0 <= powers.squares <= 1 << 120 and 0 <= powers.fourths <= 1 << 120
  claim has_added_powers(powers, old powers, block, baseline)
  claim never panics

  spec gaps_fit = is_within(block, baseline, 32_767)
  var packed = [u64(0); 8], uppers = [u64(0); 8], plus = [u64(0); 8], minus = [0; 8]
  for at in 0..block.size / row_size {
    spec done = block[..row_size * at]

    invariant if gaps_fit {
      wraps_to(squares_in(done, baseline), unpacked(packed, uppers))
    }

    invariant if gaps_fit {
      wraps_to(fourths_in(done, baseline), plus.sum() - 2 * minus.sum())
    }

    row = row_at(block, at)
    (words, products) = pair_up(row, baseline)

    // `packed` adds two squares at a time, and `uppers` is what takes them apart again.
    for k in 0..8 {
      spec added = block[..row_size * at + 4 * k]

      invariant if gaps_fit {
        wraps_to(squares_in(added, baseline), unpacked(packed, uppers))
      }

      invariant if gaps_fit {
        wraps_to(fourths_in(added, baseline), plus.sum() - 2 * minus.sum())
      }

      (lower, upper) = (words[k] & 0xffff_ffff, words[k] >> 32)
      (first, second) = (Int(products[2 * k]), Int(products[2 * k + 1]))
      proof if gaps_fit {
        four_more(block, row, at, k, baseline, words[k], first, second)
      }

      spec before = (unpacked(packed, uppers), plus.sum() - 2 * minus.sum())
      packed[k] +%= words[k]
      uppers[k] +%= upper
      plus[k] +%= lower * lower +% upper * upper
      minus[k] +%= first * first +% second * second
      prove wraps_to(before.0 + lower + upper, unpacked(packed, uppers))
      prove wraps_to(
        before.1 + lower * lower + upper * upper - 2 * (first * first + second * second),
        plus.sum() - 2 * minus.sum(),
      )
    }
  }

  var squares: u64 = 0, fourths: u64 = 0
  for k in 0..8 {
    invariant wraps_to(unpacked(packed[..k], uppers[..k]), squares)
    invariant wraps_to(plus[..k].sum() - 2 * minus[..k].sum(), fourths)

    squares +%= packed[k] -% (uppers[k] <<% 32) +% uppers[k]
    fourths +%= plus[k] -% u64.wrap(minus[k]) *% 2
  }

  prove if limit <= 32_767 { gaps_fit and squares == squares_in(block, baseline) }
  proof fourths_are_limited(block, baseline, limit)

  // The fourth powers add up to no more than the limit's square times the sum of the squares.
  if limit <= 32_767 and squares.checked_mul(u64(limit) * u64(limit)) is not none {
    powers.squares += i128(squares)
    powers.fourths += i128(fourths)
  } else {
    add_large_powers(block, baseline, edit powers)
  }
}

inline fn widen(edit lowest: [i16; row_size], edit highest: [i16; row_size], row: [i16; row_size]) {
  claim every k in 0..row_size {
    lowest[k] == min((old lowest)[k], row[k]) and highest[k] == max((old highest)[k], row[k])
  }

  for k in 0..row_size {
    lowest[k] = min(lowest[k], row[k])
    highest[k] = max(highest[k], row[k])
  }
}

inline fn largest_swing(lowest: [i16; row_size], highest: [i16; row_size], baseline: i16) -> u16 {
  claim is_within(lowest, baseline, result) and is_within(highest, baseline, result)
  claim result == 0
    or not (is_within(lowest, baseline, result - 1) and is_within(highest, baseline, result - 1))

  var peak: u16 = 0
  for k in 0..row_size {
    peak = max(peak, max(swing(lowest[k], baseline), swing(highest[k], baseline)))
  }

  peak
}

// Returns a² + b² for each two neighbors, with two of those in a word, and ab for each.
inline fn pair_up(row: [i16; row_size], baseline: i16) -> ([u64; 8], [i32; pairs]) {
  claim if is_within(row, baseline, 32_767) {
    every k in 0..8 {
      is_quad(row, k, baseline, result.0[k], result.1[2 * k], result.1[2 * k + 1])
    }
  }

  var gaps = [i16(0); row_size], turned = [i16(0); row_size]
  for k in 0..row_size { gaps[k] = row[k] -% baseline }
  for k in 0..pairs { (turned[2 * k], turned[2 * k + 1]) = (gaps[2 * k + 1], 0) }

  squares = dot_pairs(gaps, gaps)
  products = dot_pairs(gaps, turned)
  proof if is_within(row, baseline, 32_767) {
    prove every k in 0..pairs {
      are_paired(row[2 * k], row[2 * k + 1], baseline, u32.wrap(squares[k]), products[k])
    } by {
      gaps_pair_up(row[2 * k], row[2 * k + 1], baseline, squares[k], products[k])
    }
  }

  (words_of(squares), products)
}

inline fn words_of(halves: [i32; pairs]) -> [u64; 8] {
  claim every k in 0..8 {
    result[k] & 0xffff_ffff == u32.wrap(halves[2 * k])
      and result[k] >> 32 == u32.wrap(halves[2 * k + 1])
  }

  var bytes = [u8(0); 64], words = [u64(0); 8]
  for k in 0..pairs {
    invariant every j in 0..k { bytes.load_le32(4 * j) == u32.wrap(halves[j]) }

    bytes.store_le32(4 * k, u32.wrap(halves[k]))
  }

  for k in 0..8 { words[k] = bytes.load_le64(8 * k) }
  words
}

inline fn dot_pairs(a: [i16; row_size], b: [i16; row_size]) -> [i32; pairs] {
  claim every k in 0..pairs {
    result[k] == i32(a[2 * k]) * i32(b[2 * k]) +% i32(a[2 * k + 1]) * i32(b[2 * k + 1])
  }

  var sums = [i32(0); pairs]
  for k in 0..pairs {
    sums[k] = i32(a[2 * k]) * i32(b[2 * k]) +% i32(a[2 * k + 1]) * i32(b[2 * k + 1])
  }

  sums
}

// One fourth power can fill 64 bits, so the two halves of each are added up separately.
inline fn add_large_powers(block: [i16], baseline: i16, edit powers: Powers) {
  require block.size <= block_size
  proved require 0 <= powers.squares <= 1 << 120 and 0 <= powers.fourths <= 1 << 120
  claim has_added_powers(powers, old powers, block, baseline)

  var squares: u64 = 0, low: u64 = 0, high: u64 = 0
  for i, reading in block {
    invariant squares == squares_in(block[..i], baseline)
    invariant (Int(high) << 32) + low == fourths_in(block[..i], baseline)

    size = u32(swing(reading, baseline))
    square = u64(size * size)
    fourth = square * square
    squares += square
    low += fourth & 0xffff_ffff
    high += fourth >> 32
  }

  powers.squares += i128(squares)
  powers.fourths += i128(high) * (1 << 32) + i128(low)
}

// Counts the swings that reach the threshold when the one before didn't.
inline fn count_jolts(block: [i16], baseline: i16, threshold: u16, was_jolting: Bool) -> Int {
  proved require block.size % row_size == 0
  claim result == jolts_after(was_jolting, block, baseline, threshold)

  var jolts = 0, carried = u32(was_jolting)
  for at in 0..block.size / row_size {
    invariant jolts == jolts_after(was_jolting, block[..row_size * at], baseline, threshold)
    invariant carried
      == u32(is_jolting_after(was_jolting, block[..row_size * at], baseline, threshold))

    row = row_at(block, at)
    jolting = masks.bitmask_x32(k => swing(row[k], baseline) >= threshold)
    starts = jolting & ~(jolting <<% 1 | carried)

    prove every k in 0..row_size + 1 {
      jolts_after(was_jolting, block[..row_size * at + k], baseline, threshold)
        == jolts + ones_below(starts, k)
    }

    proof counts_ones(starts)
    jolts += starts.count_ones()
    carried = jolting >> 31
  }

  jolts
}

inline fn find_swing(readings: [i16], baseline: i16, wanted: u16) -> Size {
  proved require readings.size % row_size == 0
  proved require wanted > 0 and is_peak(readings, baseline, wanted)
  claim result < readings.size and swing_of(readings[result], baseline) == wanted
  claim is_within(readings[..result], baseline, wanted - 1)
  claim never panics

  for at in 0..readings.size / row_size {
    invariant is_within(readings[..row_size * at], baseline, wanted - 1)

    row = row_at(readings, at)
    found = masks.bitmask_x32(k => swing(row[k], baseline) == wanted)
    if found != 0 { return row_size * at + found.trailing_zeros() }
  }

  panic("the peak is one of the swings")
}
