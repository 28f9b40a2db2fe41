// The terms and lemmas that prove the vector versions equal to the plain ones.
part of vector_vibration

spec fn has_added_powers(after: Powers, before: Powers, block: [i16], baseline: i16) -> Bool {
  after.squares == before.squares + squares_in(block, baseline)
    and after.fourths == before.fourths + fourths_in(block, baseline)
}

spec fn is_peak(readings: [i16], baseline: i16, peak: Int) -> Bool {
  is_within(readings, baseline, peak) and (peak == 0 or not is_within(readings, baseline, peak - 1))
}

spec fn is_jolting_after(was_jolting: Bool, block: [i16], baseline: i16, threshold: u16) -> Bool {
  if block.size == 0 { was_jolting } else { ends_jolting(block, baseline, threshold) }
}

// The jolts that start in a block, which may begin in the middle of one.
spec fn jolts_after(was_jolting: Bool, block: [i16], baseline: i16, threshold: u16) -> Int {
  claim 0 <= result <= block.size

  if block.size == 0 { return 0 }
  earlier = block[..block.size - 1]
  starts = ends_jolting(block, baseline, threshold)
    and not is_jolting_after(was_jolting, earlier, baseline, threshold)
  jolts_after(was_jolting, earlier, baseline, threshold) + Int(starts)
}

proof fn jolts_add_up(readings: [i16], from: Int, to: Int, baseline: i16, threshold: u16) {
  require 0 <= from <= to <= readings.size
  decreases to

  spec was_jolting = ends_jolting(readings[..from], baseline, threshold)
  claim jolts_in(readings[..to], baseline, threshold)
    == jolts_in(readings[..from], baseline, threshold)
      + jolts_after(was_jolting, readings[from..to], baseline, threshold)
  claim if is_within(readings[from..to], baseline, threshold - 1) {
    jolts_after(was_jolting, readings[from..to], baseline, threshold) == 0
  }

  if from < to { jolts_add_up(readings, from, to - 1, baseline, threshold) }
}

spec fn ones_below(mask: u64, k: Int) -> Int {
  if k <= 0 { 0 } else { ones_below(mask, k - 1) + Int(has_bit(mask, k - 1)) }
}

proof fn counts_ones(mask: u32) { claim mask.count_ones() == ones_below(mask, 32) }

// Sums that are left to wrap are right in their low 64 bits.
spec fn wraps_to(exact: Int, wrapped: Int) -> Bool { (exact - wrapped).floor_mod(1 << 64) == 0 }

// The total of both halves of the words in `packed`, given the totals of their upper halves.
spec fn unpacked(packed: [u64], uppers: [u64]) -> Int { packed.sum() - 0xffff_ffff * uppers.sum() }

spec fn are_paired(a: i16, b: i16, baseline: i16, squares: Int, product: Int) -> Bool {
  opaque
  squares == square_of(a, baseline) + square_of(b, baseline)
    and product == (Int(a) - baseline) * (Int(b) - baseline)
}

// A word and two products stand for the row's `k`th four readings.
spec fn is_quad(
  row: [i16; row_size],
  k: Int,
  baseline: i16,
  word: u64,
  first: Int,
  second: Int,
) -> Bool {
  require 0 <= k < 8

  are_paired(row[4 * k], row[4 * k + 1], baseline, word & 0xffff_ffff, first)
    and are_paired(row[4 * k + 2], row[4 * k + 3], baseline, word >> 32, second)
}

proof fn gaps_pair_up(a: i16, b: i16, baseline: i16, squares: i32, product: i32) {
  spec x = a -% baseline
  spec y = b -% baseline

  require swing_of(a, baseline) <= 32_767, swing_of(b, baseline) <= 32_767
  require squares == i32(x) * i32(x) +% i32(y) * i32(y), product == i32(x) * i32(y)

  claim are_paired(a, b, baseline, u32.wrap(squares), product)
}

proof fn pair_has_fourths(a: i16, b: i16, baseline: i16, squares: Int, product: Int) {
  require are_paired(a, b, baseline, squares, product)
  claim squares == square_of(a, baseline) + square_of(b, baseline)
  claim squares * squares - 2 * (product * product)
    == fourth_of(a, baseline) + fourth_of(b, baseline)

  (x, y) = (Int(a) - baseline, Int(b) - baseline)
  prove square_of(a, baseline) == x * x and square_of(b, baseline) == y * y
  prove squares == x * x + y * y and product == x * y
}

proof fn four_more(
  block: [i16],
  row: [i16; row_size],
  rows: Int,
  k: Int,
  baseline: i16,
  word: u64,
  first: Int,
  second: Int,
) {
  spec at = row_size * rows + 4 * k
  spec lower = word & 0xffff_ffff
  spec upper = word >> 32

  require 0 <= rows < block.size / row_size, 0 <= k < 8
  require every i in 0..row_size { row[i] == block[row_size * rows + i] }
  require is_quad(row, k, baseline, word, first, second)

  claim squares_in(block[..at + 4], baseline) == squares_in(block[..at], baseline) + lower + upper
  claim fourths_in(block[..at + 4], baseline)
    == fourths_in(block[..at], baseline)
      + lower * lower
      + upper * upper
      - 2 * (first * first + second * second)

  pair_has_fourths(block[at], block[at + 1], baseline, lower, first)
  pair_has_fourths(block[at + 2], block[at + 3], baseline, upper, second)
  one_more(block, at + 1, baseline)
}

proof fn one_more(block: [i16], at: Int, baseline: i16) {
  require 0 <= at < block.size
  claim squares_in(block[..at + 1], baseline)
    == squares_in(block[..at], baseline) + square_of(block[at], baseline)
  claim fourths_in(block[..at + 1], baseline)
    == fourths_in(block[..at], baseline) + fourth_of(block[at], baseline)
}

proof fn fourths_are_limited(block: [i16], baseline: i16, peak: Int) {
  require is_within(block, baseline, peak)
  decreases block.size
  claim fourths_in(block, baseline) <= squares_in(block, baseline) * (peak * peak)

  if block.size > 0 {
    last = block[block.size - 1]
    fourths_are_limited(block[..block.size - 1], baseline, peak)
    one_more(block, block.size - 1, baseline)
    prove square_of(last, baseline) <= peak * peak
  }
}

// Each lane's range spans the baseline and the lane's readings, and goes no further.
spec fn have_the_extremes(
  lowest: [i16; row_size],
  highest: [i16; row_size],
  done: [i16],
  baseline: i16,
) -> Bool {
  opaque
  (every k in 0..row_size { lowest[k] <= baseline <= highest[k] })
    and (every i in 0..done.size { lowest[i % row_size] <= done[i] <= highest[i % row_size] })
    and every k in 0..row_size {
      (lowest[k] == baseline or done.has(lowest[k]))
        and (highest[k] == baseline or done.has(highest[k]))
    }
}
