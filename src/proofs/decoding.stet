// The terms and lemmas that prove which numbers a scanner decodes from a row.
part of vector_readings

// The number for each run of digits that ends in this range.
spec fn numbers_in(text: [u8], from: Int, to: Int) -> [Int] { decoded(text, from, to, to) }

// The same while the long readings are being put in. Those from `exact_to` on still lack a digit.
spec fn decoded(text: [u8], from: Int, to: Int, exact_to: Int) -> [Int] {
  decreases max(to - from, 0)
  claim result.size == runs_in(text, from, to)

  if to <= from { return [] }
  earlier = decoded(text, from, to - 1, exact_to)
  if not ends_run(text, to - 1) { return earlier }
  earlier + [if to <= exact_to { number_at(text, to - 1) } else { joined_at(text, to - 1) }]
}

spec fn runs_in(text: [u8], from: Int, to: Int) -> Int {
  decreases max(to - from, 0)
  claim 0 <= result <= max(to - from, 0)

  if to <= from { 0 } else { runs_in(text, from, to - 1) + Int(ends_run(text, to - 1)) }
}

spec fn pair_at(text: [u8], p: Int) -> Int {
  opaque

  claim -99 <= result <= 99 and (is_digit_at(text, p) or result == 0)

  if not is_digit_at(text, p) { return 0 }
  size = 10 * digit_at(text, p - 1) + digit_at(text, p)
  if is_negative(text, p) { -size } else { size }
}

spec fn hundreds_at(text: [u8], last: Int) -> Int {
  if is_digit_at(text, last - 1) { pair_at(text, last - 2) } else { 0 }
}

spec fn joined_at(text: [u8], last: Int) -> Int {
  100 * hundreds_at(text, last) + pair_at(text, last)
}

proof fn short_number_is_joined(text: [u8], last: Int) {
  require is_digit_at(text, last), not is_stop(text, last)
  claim joined_at(text, last) == number_at(text, last)
}

proof fn short_numbers_are_exact(text: [u8], from: Int, to: Int, exact_to: Int, further: Int) {
  require has_no_long_reading(text, exact_to, further)
  decreases max(to - from, 0)
  claim decoded(text, from, to, exact_to) == decoded(text, from, to, further)

  if to <= from { return }
  short_numbers_are_exact(text, from, to - 1, exact_to, further)
  if exact_to < to <= further and is_digit_at(text, to - 1) { short_number_is_joined(text, to - 1) }
}

proof fn long_reading_is_put_in(text: [u8], from: Int, to: Int, last: Int) {
  spec at = runs_in(text, from, last)

  require from <= last, ends_run(text, last)
  decreases max(to - from, 0)

  claim if to <= last {
    decoded(text, from, to, last + 1) == decoded(text, from, to, last)
  } else {
    at < runs_in(text, from, to)
      and decoded(text, from, to, last + 1)
        == decoded(text, from, to, last).with_item_at(at, number_at(text, last))
  }

  if to > from { long_reading_is_put_in(text, from, to - 1, last) }
}

spec fn ones_below(word: u64, k: Int) -> Int {
  claim 0 <= result <= max(k, 0)

  if k <= 0 { 0 } else { ones_below(word, k - 1) + Int(has_bit(word, k - 1)) }
}

spec fn ones_in(bits: [u64], from: Int, to: Int) -> Int {
  decreases max(to - from, 0)
  claim 0 <= result <= max(to - from, 0)

  if to <= from { 0 } else { ones_in(bits, from, to - 1) + Int(bit_at(bits, to - 1)) }
}

proof fn counts_ones(word: u64) { claim word.count_ones() == ones_below(word, 64) }

proof fn ones_split(word: u64, low: u64, high: u64, cut: Int, k: Int) {
  require 0 <= cut, 0 <= k <= 64
  require every j in 0..64 {
    has_bit(low, j) == (has_bit(word, j) and j < cut)
      and has_bit(high, j) == (has_bit(word, j) and j >= cut)
  }

  decreases k
  claim ones_below(low, k) == ones_below(word, min(k, cut))
  claim ones_below(low, k) + ones_below(high, k) == ones_below(word, k)

  if k > 0 { ones_split(word, low, high, cut, k - 1) }
}

proof fn ones_in_window(bits: [u64], from: Int, w: Int, k: Int) {
  require from <= 64 * w, 0 <= w < bits.size, 0 <= k <= 64
  decreases k
  claim ones_in(bits, from, 64 * w + k) == ones_in(bits, from, 64 * w) + ones_below(bits[w], k)

  if k > 0 { ones_in_window(bits, from, w, k - 1) }
}

proof fn ones_up_to(bits: [u64], from: Int, to: Size) {
  spec w = to / 64

  require from <= 64 * w, w < bits.size

  claim ones_in(bits, from, to)
    == ones_in(bits, from, 64 * w) + (bits[w] & bits_below(to)).count_ones()
  claim ones_in(bits, from, to)
    == ones_in(bits, from, 64 * w + 64) - (bits[w] & ~bits_below(to)).count_ones()

  (low, high) = (bits[w] & bits_below(to), bits[w] & ~bits_below(to))
  ones_split(bits[w], low, high, to % 64, 64)
  counts_ones(low)
  counts_ones(high)
  ones_in_window(bits, from, w, to % 64)
  ones_in_window(bits, from, w, 64)
}

spec fn byte_at(text: [u8], p: Int) -> u8 {
  if 0 <= p < text.size { text[p] } else { 0 }
}

// What one lane of `pairs_in` works out, from any two bytes.
spec fn lane_of(before: u8, byte: u8, is_signed: Bool) -> u8 {
  opaque
  tens = if before >= 128 {
    0
  } else {
    u8(if before % 16 < 10 { 10 * (before % 16) } else { 0 }) -% '0'
  }

  size = if byte >= '0' { byte +% tens } else { 0 }
  if is_signed { 0 -% size } else { size }
}

// The lanes that are kept, in this range of offsets from the origin.
spec fn packed(text: [u8], origin: Int, kept: [u64], negative: [u64], from: Int, to: Int) -> [u8] {
  decreases max(to - from, 0)
  claim result.size == ones_in(kept, from, to)

  if to <= from { return [] }
  earlier = packed(text, origin, kept, negative, from, to - 1)
  if bit_at(kept, to - 1) { earlier + [lane_at(text, origin, negative, to - 1)] } else { earlier }
}

spec fn lane_at(text: [u8], origin: Int, negative: [u64], offset: Int) -> u8 {
  lane_of(
    byte_at(text, origin + offset - 1),
    byte_at(text, origin + offset),
    bit_at(negative, offset),
  )
}

proof fn packed_joins(
  text: [u8],
  origin: Int,
  kept: [u64],
  negative: [u64],
  from: Int,
  middle: Int,
  to: Int,
) {
  require from <= middle <= to
  decreases to - middle
  claim packed(text, origin, kept, negative, from, to)
    == packed(text, origin, kept, negative, from, middle)
      + packed(text, origin, kept, negative, middle, to)

  if middle < to {
    packed_joins(text, origin, kept, negative, from, middle, to - 1)
  }
}

proof fn window_is_packed(
  text: [u8],
  origin: Int,
  kept: [u64],
  negative: [u64],
  w: Int,
  lanes: [u8],
  k: Int,
) {
  require 0 <= w < kept.size, 0 <= k <= 64, lanes.size == 64
  require every j in 0..64 { lanes[j] == lane_at(text, origin, negative, 64 * w + j) }
  decreases k
  claim packed(text, origin, kept, negative, 64 * w, 64 * w + k)
    == filters.selected(lanes, kept[w], k)

  if k > 0 {
    window_is_packed(text, origin, kept, negative, w, lanes, k - 1)
  }
}

// `piece` has the text's bytes, starting one before `from`.
proof fn piece_is_packed(
  piece: [u8],
  text: [u8],
  origin: Int,
  kept: [u64],
  negative: [u64],
  from: Int,
  to: Int,
) {
  require to - from < piece.size,
    every i in 0..piece.size { piece[i] == byte_at(text, origin + from - 1 + i) }
  decreases max(to - from, 0)
  claim packed(piece, 1 - from, kept, negative, from, to)
    == packed(text, origin, kept, negative, from, to)

  if from < to {
    piece_is_packed(piece, text, origin, kept, negative, from, to - 1)
  }
}

// The masks are right for a scannable row, and keep nothing between `start` and its comma.
spec fn is_ready(
  text: [u8],
  origin: Int,
  kept: [u64],
  negative: [u64],
  start: Int,
  comma: Int,
  line_feed: Int,
) -> Bool {
  opaque
  0 <= start <= comma - origin
    and is_clear(kept, start, comma - origin)
    and is_scannable(text, comma, line_feed)
    and (every p in comma..line_feed { bit_at(kept, p - origin) == is_kept(text, p) })
    and every p in comma + 1..line_feed { bit_at(negative, p - origin) == is_negative(text, p) }
}

proof fn byte_is_ready(
  text: [u8],
  origin: Int,
  kept: [u64],
  negative: [u64],
  start: Int,
  comma: Int,
  line_feed: Int,
  p: Int,
) {
  require is_ready(text, origin, kept, negative, start, comma, line_feed), comma <= p < line_feed
  claim bit_at(kept, p - origin) == keeps(
    is_digit_at(text, p),
    is_digit_at(text, p + 1),
    is_digit_at(text, p + 2),
    is_digit_at(text, p + 3),
  )
  claim i8.wrap(lane_at(text, origin, negative, p - origin)) == pair_at(text, p)
  claim start <= comma - origin
}

spec fn are_joined(numbers: [Int], pairs: [u8]) -> Bool {
  opaque
  2 * numbers.size <= pairs.size and every i in 0..numbers.size {
    numbers[i] == 100 * Int(i8.wrap(pairs[2 * i])) + i8.wrap(pairs[2 * i + 1])
  }
}

// Before `p`, two pairs have been kept for each run that has ended. The hundreds have been too, for
// one that's about to.
spec fn has_pairs_before(pairs: [u8], text: [u8], comma: Int, p: Int) -> Bool {
  opaque
  last = if is_digit_at(text, p + 1) { p + 1 } else { p }
  is_ending = is_digit_at(text, p) and ends_run(text, last)
  are_joined(decoded(text, comma, p, comma + 1), pairs)
    and pairs.size == 2 * runs_in(text, comma, p) + Int(is_ending)
    and (not is_ending or i8.wrap(pairs[pairs.size - 1]) == hundreds_at(text, last))
}

proof fn row_is_packed(
  text: [u8],
  origin: Int,
  kept: [u64],
  negative: [u64],
  start: Int,
  comma: Int,
  line_feed: Int,
  p: Int,
) {
  require is_ready(text, origin, kept, negative, start, comma, line_feed), comma <= p <= line_feed
  decreases p - comma
  claim has_pairs_before(packed(text, origin, kept, negative, start, p - origin), text, comma, p)

  if p == comma {} else {
    row_is_packed(text, origin, kept, negative, start, comma, line_feed, p - 1)
    byte_is_ready(text, origin, kept, negative, start, comma, line_feed, p - 1)
  }
}
