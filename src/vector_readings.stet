// The vector version of `readings.parse`, which is the one that the program runs.
//
// A scanner first works out masks for many lines at once, in loops that have no branch to
// mispredict. Those say where a row ends and whether it's valid, which is all that a parked row
// needs, and which bytes to pack together for its readings. It only knows spaces, minus signs and
// up to five digits, and leaves any other row to the plain version.
part proofs/scanning, proofs/decoding, proofs/words

import masks
import cpu/filters
import cpu/simd
import cpu/simd512
import ./readings as plain

pub fn parse(cell: [u8], edit readings: List<i16>) -> Bool {
  claim same as plain.parse
  claim result == plain.is_valid(cell)
  claim if result { plain.has_appended(cell, old readings, readings) }

  line = concat(["  ", cell, "\n"])
  var scanner = Scanner()
  scanner.scan(line, 0, line.size)
  if scanner.line_feed_after(line, 1) == line.size - 1 {
    count = scanner.decode(line, 1, line.size - 1)
    readings.extend(scanner.numbers[..count])
    return true
  }

  plain.parse(cell, edit readings)
}

// A window of text has a mask, with a bit for each byte.
pub const window_size = 64

// The lists only grow, and what lies past the last scan's part of them is garbage.
pub type Scanner {
  origin: Size = 0,                                   // where the first window is in the text
  pub readonly end: ProofOnly<Size> = proof_only(0),  // of the last scan

  // These two have a spare mask before the first window's, and another after the last.
  digits: List<u64> = [],
  signs: List<u64> = [],

  // A *stop* is a byte that a run of short readings can't have there: a line break, a fifth digit,
  // a misplaced sign or anything foreign.
  stops: List<u64> = [],
  windows_with_stops: List<u8> = [],  // a bit for each

  // A byte's *pair* is the two-digit number that ends at it, or 0 if it's not a digit. Two pairs
  // are kept for each run of digits: its hundreds, and then the rest.
  kept: List<u64> = [],
  negative: List<u64> = [],

  // These are for one row.
  long_readings: List<(Size, i16)> = [],  // those of five digits, and where their last digits are
  pairs: List<u8> = [],
  pub readonly numbers: List<i16> = [],
}
  claim @kept.size % 64 == 0 and min(@stops.size, @negative.size) >= @kept.size
  claim @kept.size == 0 or min(@digits.size, @signs.size) >= @kept.size + 2
  claim @kept.size == 0 or @windows_with_stops.size >= @kept.size / 8 + 8
  claim @numbers.size >= @pairs.size / 2

pub fn Scanner.new() -> Scanner { Scanner {} }

// Whether the masks are right for the text, from here to the end of the scan.
pub spec fn Scanner.is_scan_of(self, text: [u8], from: Int) -> Bool {
  1 <= @origin <= max(from, 1)
    and is_at(text, @end - 1, '\n')
    and @end - @origin + 64 <= 64 * @kept.size
    and are_stops(@stops, text, @origin, @end)
    and summarizes(@windows_with_stops, @stops, (@end - @origin).ceil_div(64))
    and are_negative(@negative, text, @origin, @end)
    and are_kept(@kept, text, @origin, from, @end - 1)
}

// Scans whole lines, whose first two bytes aren't readings. It's fastest if `text` is aligned.
pub simd fn Scanner.scan(edit self, text: [u8], from: Size, to: Size) {
  require from < to <= text.size
  proved require text[to - 1] == '\n'
  claim @end == to and @is_scan_of(text, from)
  claim never panics

  simd512.enable()
  @origin = max(from.round_down(window_size), 1)
  @end = proof_only(to)
  windows = (to - @origin).ceil_div(window_size)
  @make_room(windows)

  whole = min(windows, (text.size - @origin) / window_size)
  @classify(text[@origin..@origin + whole * window_size], 0)
  prove are_classified(@digits, @signs, @stops, text, @origin, whole)
  if whole < windows {
    @classify(padded(text[@origin + whole * window_size..]), whole)
  }

  spec digits = @digits[..windows.round_up(8) + 2]
  spec signs = @signs[..windows.round_up(8) + 2]
  spec spaces = @stops
  @mark(windows.round_up(8))
  prove every p in @origin..to {
    (p <= first_gap(text, @origin)
        or (bit_at(@stops, p - @origin) == is_stop(text, p)
          and bit_at(@negative, p - @origin) == is_negative(text, p)))
      and (p == to - 1 or bit_at(@kept, p - @origin) == is_kept(text, p))
  } by {
    w = (p - @origin) / 64
    marks_are_right(digits, signs, spaces, text, @origin, to, p, @stops[w], @kept[w], @negative[w])
  }
}

// For the last window, if the text ends inside it.
inline fn padded(rest: [u8]) -> [u8; window_size + 1] {
  require rest.size <= window_size + 1
  claim every k in 0..window_size + 1 {
    result[k] == if k < rest.size { rest[k] } else { 0 }
  }

  var window = [u8(0); window_size + 1]
  window[..rest.size].copy_from(rest)
  window
}

inline fn Scanner.make_room(edit self, windows: Size) {
  claim @kept.size > windows and @origin == old @origin and @end == old @end

  if @kept.size > windows { return }
  room = (windows + 1).round_up(64)
  @digits.grow_to(room + 2, 0)
  @signs.grow_to(room + 2, 0)
  @stops.grow_to(room, 0)
  @windows_with_stops.grow_to(room / 8 + 8, 0)
  @kept.grow_to(room, 0)
  @negative.grow_to(room, 0)
}

inline fn row_of<T: Plain>(item: fn(masks.Lane64) -> T) -> [T; window_size] {
  var row = [item(0); window_size]
  for k in 0..window_size { row[k] = item(k) }
  row
}

// Finds the digits, signs and spaces. The spaces go in `stops`, until `mark` replaces them.
inline fn Scanner.classify(edit self, text: [u8], first: Size) {
  proved require first + text.size / window_size < @kept.size
  claim every w in 0..first {
    @digits[w + 1] == (old @digits)[w + 1]
      and @signs[w + 1] == (old @signs)[w + 1]
      and @stops[w] == (old @stops)[w]
  }

  claim every w in first..first + text.size / window_size {
    classifies(@digits[w + 1], @signs[w + 1], @stops[w], text, window_size * (w - first))
  }

  count = text.size / window_size
  edit digits = @digits[first + 1..first + 1 + count]
  edit signs = @signs[first + 1..first + 1 + count]
  edit spaces = @stops[first..first + count]
  for w in 0..count {
    window = row_of(k => text[window_size * w + k])
    digits[w] = masks.bitmask_x64(k => window[k] -% '0' < 10)
    signs[w] = masks.bitmask_x64(k => window[k] == '-')
    spaces[w] = masks.bitmask_x64(k => window[k] == ' ')
  }
}

// Works on the masks alone, so one vector covers 512 bytes of text.
inline fn Scanner.mark(edit self, windows: Size) {
  proved require 0 < @kept.size and windows <= @kept.size and windows % 8 == 0
  claim every w in 0..windows {
    (digits, signs) = (@digits[..windows + 2], @signs[..windows + 2])
    marks_stops(@stops[w], digits, signs, (old @stops)[w], w)
      and marks_kept(@kept[w], digits, w)
      and marks_negative(@negative[w], digits, signs, w)
  }

  claim summarizes(@windows_with_stops, @stops, windows)

  digits = @digits[..windows + 2]
  signs = @signs[..windows + 2]
  edit stops = @stops[..windows]
  edit kept = @kept[..windows]
  edit negative = @negative[..windows]
  for w in 0..windows {
    (stops[w], kept[w], negative[w]) =
      (stops_in(digits, signs, stops[w], w), kept_in(digits, w), negative_in(digits, signs, w))
  }

  summarize(stops, edit @windows_with_stops)
}

inline fn stops_in(digits: [u64], signs: [u64], space: u64, w: Size) -> u64 {
  require w + 2 < digits.size, w + 2 < signs.size
  claim marks_stops(result, digits, signs, space, w)

  (digit, sign) = (digits[w + 1], signs[w + 1])
  misplaced = sign & (behind(digits, w, 1) | ~ahead(digits, w, 1))
  after_four =
    behind(digits, w, 1) & behind(digits, w, 2) & behind(digits, w, 3) & behind(digits, w, 4)
  ~(digit | sign | space) | misplaced | (digit & after_four)
}

// The hundreds are two bytes before a run's last digit. For a lone digit, that could be the end of
// the run before, so the byte between them gives the 0.
inline fn kept_in(digits: [u64], w: Size) -> u64 {
  require w + 2 < digits.size
  claim marks_kept(result, digits, w)

  digit = digits[w + 1]
  (next, second, third) = (ahead(digits, w, 1), ahead(digits, w, 2), ahead(digits, w, 3))
  (digit & ~next) | (next & second & ~third) | (~digit & next & ~second)
}

inline fn negative_in(digits: [u64], signs: [u64], w: Size) -> u64 {
  require w + 2 < digits.size, w + 2 < signs.size
  claim marks_negative(result, digits, signs, w)

  within_three = behind(signs, w, 3) | (behind(digits, w, 3) & behind(signs, w, 4))
  within_two = behind(signs, w, 2) | (behind(digits, w, 2) & within_three)
  behind(signs, w, 1) | (behind(digits, w, 1) & within_two)
}

inline fn summarize(stops: [u64], edit summary: [u8]) {
  proved require stops.size % 8 == 0 and stops.size / 8 <= summary.size
  claim summarizes(summary, stops, stops.size)

  for group in 0..stops.size / 8 {
    var bits: u8 = 0
    for k in 0..8 {
      invariant every j in 0..8 { has_bit(bits, j) == (j < k and stops[8 * group + j] != 0) }

      bits |= if stops[8 * group + k] != 0 { u8(1) << k } else { 0 }
    }

    summary[group] = bits
  }
}

// For each byte of window `w`, returns the bit of the byte that's this far behind it.
inline fn behind(bits: [u64], w: Size, distance: Int) -> u64 {
  require w + 2 < bits.size, 0 < distance < 64
  claim every k in 0..64 { has_bit(result, k) == near(bits, w, k - distance) }

  bits[w + 1] <<% distance | bits[w] >> (64 - distance)
}

inline fn ahead(bits: [u64], w: Size, distance: Int) -> u64 {
  require w + 2 < bits.size, 0 < distance < 64
  claim every k in 0..64 { has_bit(result, k) == near(bits, w, k + distance) }

  bits[w + 1] >> distance | bits[w + 2] <<% (64 - distance)
}

// Whether the readings between these two are all ones that a scanner can read, and it has their
// long readings.
pub spec fn Scanner.has_accepted(self, text: [u8], comma: Int, line_feed: Int) -> Bool {
  is_scannable(text, comma, line_feed)
    and lists_long_readings(@long_readings, text, comma, line_feed)
}

// Returns the end of the scanned line whose readings follow this comma or space, or none if there's
// anything among them that's bad, or that only the plain version can read.
pub inline fn Scanner.line_feed_after(edit self, text: [u8], comma: Size) -> Size? {
  proved require @is_scan_of(text, comma) and 1 <= comma < @end and text[comma] is ',' | ' '
  claim identical(self, Scanner { ..old self, long_readings: @long_readings })
  claim if result is some(line_feed) {
    comma < line_feed < @end
      and text[line_feed] == '\n'
      and @has_accepted(text, comma, line_feed)
      and plain.is_valid(text[comma + 1..line_feed])
      and every p in comma..line_feed { text[p].is_digit() or text[p] is ',' | ' ' | '-' | '\r' }
  }

  claim never panics
  claim terminates

  @long_readings.clear()
  var stop = @next_stop(comma + 1)
  while text[stop] != '\n' {
    invariant comma < stop < @end and is_stop(text, stop) and @long_readings.size < stop
    invariant every p in comma + 1..stop { not is_stop(text, p) or is_long_reading(text, p) }
    invariant lists_long_readings(@long_readings, text, comma, stop)
    decreases text.size - stop

    if text[stop] == '\r' and text[stop + 1] == '\n' {
      proof row_is_spelled(text, comma, stop + 1)
      return stop + 1
    }

    @long_readings.push((stop, try five_digits(text, stop)))
    stop = @next_stop(stop + 1)
  }

  proof row_is_spelled(text, comma, stop)
  stop
}

// The line feed at the end of the scan is a stop, so there always is one.
inline fn Scanner.next_stop(self, from: Size) -> Size {
  spec last = @end - 1 - @origin
  proved require @origin <= from < @end and last + 64 < 64 * @kept.size and bit_at(@stops, last)
  proved require summarizes(@windows_with_stops, @stops, last / 64 + 1)
  claim from <= result < @end and bit_at(@stops, result - @origin)
  claim is_clear(@stops, from - @origin, result - @origin)
  claim never panics
  claim terminates

  var w = (from - @origin) / window_size
  nearby = @stops[w] >> ((from - @origin) % window_size)
  proof first_in_window(@stops, from - @origin)
  if nearby != 0 { return from + nearby.trailing_zeros() }

  w += 1
  loop {
    invariant from - @origin < 64 * w <= last and is_clear(@stops, from - @origin, 64 * w)
    decreases last - w

    windows = @windows_with_stops.load_le64(w / 8) >> (w % 8)
    proof first_in_summary(@windows_with_stops, @stops, last, w, windows)
    if windows != 0 {
      w += windows.trailing_zeros()
      proof first_in_window(@stops, 64 * w)
      return @origin + w * window_size + @stops[w].trailing_zeros()
    }

    w += 64 - w % 8
  }
}

// Reads a long reading, given the first stop in it. Returns none if that's anything else.
inline fn five_digits(text: [u8], last: Size) -> i16? {
  proved require last + 1 < text.size and is_stop(text, last)
  proved require if is_digit_at(text, last) { last >= 5 and not is_digit_at(text, last - 5) }
  claim if result is some(reading) {
    is_long_reading(text, last) and reading == number_at(text, last)
  }

  claim never panics

  if not text[last].is_digit() or text[last + 1].is_digit() { return none }
  var size = 0
  for i, digit in text[last - 4..last + 1] {
    invariant size == magnitude_at(text, last - 5 + i) and size < 1 << (4 * i)

    size = 10 * size + (digit - '0')
  }

  i16.of(if text[last - 5] == '-' { -size } else { size })
}

// Puts the readings of the line that `line_feed_after` has just accepted at the start of `numbers`,
// and returns how many there are.
pub simd fn Scanner.decode(edit self, text: [u8], comma: Size, line_feed: Size) -> Size {
  proved require @is_scan_of(text, comma) and 1 <= comma < line_feed < @end
  proved require @has_accepted(text, comma, line_feed)
  claim @is_scan_of(text, line_feed) and @end == old @end
  claim result <= @numbers.size and plain.spells(text[comma + 1..line_feed], @numbers[..result])
  claim never panics
  claim terminates

  simd512.enable()

  // The first and last windows are shared with labels, whose digits have to be left out.
  clear_before(edit @kept, comma - @origin)
  spec start = 64 * ((comma - @origin) / 64)
  prove are_kept(@kept, text, @origin, line_feed, @end - 1)
  count = @pack_row(text, comma, line_feed)
  proof row_is_packed(text, @origin, @kept, @negative, start, comma, line_feed, line_feed)
  join_pairs(@pairs[..count.round_up(window_size)], edit @numbers)

  // All but the long readings are now right.
  prove @numbers[..count / 2] == decoded(text, comma, line_feed, comma + 1)
  @put_in_long_readings(
    (comma - @origin) / window_size,
    proof_only(text),
    proof_only(comma),
    proof_only(line_feed),
  )
  proof row_is_spelled(text, comma, line_feed)
  count / 2
}

// Puts the row's pairs in `pairs`, and returns how many there are.
inline fn Scanner.pack_row(edit self, text: [u8], comma: Size, line_feed: Size) -> Size {
  spec start = 64 * ((comma - old @origin) / 64)
  proved require 1 <= @origin <= comma < line_feed < text.size
    and line_feed - @origin < 64 * @kept.size
  claim identical(self, Scanner { ..old self, pairs: @pairs, numbers: @numbers })
  claim result + window_size <= @pairs.size
    and @pairs[..result] == packed(text, @origin, @kept, @negative, start, line_feed - @origin)
  claim never panics

  (first, last) = ((comma - @origin) / window_size, (line_feed - @origin) / window_size)
  if @pairs.size < (last - first + 2) * window_size {
    @pairs.grow_to((last - first + 2) * window_size, 0)
    @numbers.grow_to(@pairs.size / 2, 0)
  }

  whole = min(last + 1, (text.size - @origin) / window_size)
  most = text[@origin - 1 + first * window_size..@origin + whole * window_size]
  var count = @pack(most, first, 0)
  proof piece_is_packed(most, text, @origin, @kept, @negative, start, 64 * whole)
  if whole <= last {
    rest = padded(text[@origin - 1 + last * window_size..])
    count = @pack(rest, last, count)
    proof piece_is_packed(rest, text, @origin, @kept, @negative, 64 * last, 64 * last + 64)
    proof packed_joins(text, @origin, @kept, @negative, start, 64 * last, 64 * last + 64)
  }

  proof packed_joins(text, @origin, @kept, @negative, start, line_feed - @origin, 64 * last + 64)
  proof ones_up_to(@kept, start, line_feed - @origin)
  count - (@kept[last] & ~bits_below(line_feed - @origin)).count_ones()
}

// A long reading's place among the numbers is half the count of the pairs before it.
inline fn Scanner.put_in_long_readings(
  edit self,
  first: Size,
  text: ProofOnly<List<u8>>,
  comma: ProofOnly<Size>,
  line_feed: ProofOnly<Size>,
) {
  spec count = runs_in(text, comma, line_feed)
  proved require is_ready(text, @origin, @kept, @negative, 64 * first, comma, line_feed)
  proved require lists_long_readings(@long_readings, text, comma, line_feed)
    and line_feed - @origin < 64 * @kept.size
  proved require count <= @numbers.size
    and @numbers[..count] == decoded(text, comma, line_feed, comma + 1)
  claim identical(self, Scanner { ..old self, numbers: @numbers })
  claim count <= @numbers.size and @numbers[..count] == numbers_in(text, comma, line_feed)
  claim never panics
  claim terminates

  var window = first, pairs = 0
  for i, (last_digit, reading) in @long_readings {
    spec exact_to = after_long_readings(@long_readings, comma, i)

    invariant first <= window
      and 64 * window <= exact_to - @origin
      and pairs == ones_in(@kept, 64 * first, 64 * window)
    invariant count <= @numbers.size
      and @numbers[..count] == decoded(text, comma, line_feed, exact_to)

    prove comma < last_digit < line_feed
      and ends_run(text, last_digit)
      and reading == number_at(text, last_digit)
      and has_no_long_reading(text, exact_to, last_digit)
    while window < (last_digit - @origin) / window_size {
      invariant first <= window <= (last_digit - @origin) / 64
        and pairs == ones_in(@kept, 64 * first, 64 * window)

      proof ones_in_window(@kept, 64 * first, window, 64)
      proof counts_ones(@kept[window])
      pairs += @kept[window].count_ones()
      window += 1
    }

    proof ones_up_to(@kept, 64 * first, last_digit - @origin)
    proof row_is_packed(text, @origin, @kept, @negative, 64 * first, comma, line_feed, last_digit)
    prove ones_in(@kept, 64 * first, last_digit - @origin)
      == 2 * runs_in(text, comma, last_digit) + 1
    place = (pairs + (@kept[window] & bits_below(last_digit - @origin)).count_ones()) / 2
    prove place == runs_in(text, comma, last_digit)
    proof short_numbers_are_exact(text, comma, line_feed, exact_to, last_digit)
    proof long_reading_is_put_in(text, comma, line_feed, last_digit)
    @numbers[place] = reading
  }
}

// Returns the mask of the bytes before this one in its window.
inline fn bits_below(position: Size) -> u64 {
  claim every k in 0..64 { has_bit(result, k) == (k < position % window_size) }

  (u64(1) << (position % window_size)) - 1
}

inline fn clear_before(edit bits: [u64], position: Size) {
  require position / window_size < bits.size
  claim is_clear(bits, window_size * (position / window_size), position)
  claim every later in position..window_size * bits.size {
    bit_at(bits, later) == bit_at(old bits, later)
  }

  bits[position / window_size] &= ~bits_below(position)
}

// What the byte before a digit adds to it to make its pair, by that byte's last four bits. A space,
// a sign and a comma all count as no tens.
const tens_less_zero = row_of(k => u8(if k % 16 < 10 { 10 * (k % 16) } else { 0 }) -% '0')

// Appends the pairs to keep, negated if they follow a sign, and returns how many there then are.
// The text starts a byte before the first window.
inline fn Scanner.pack(edit self, text: [u8], first: Size, so_far: Size) -> Size {
  spec from = 64 * first
  spec to = from + 64 * ((text.size - 1) / 64)
  require text.size >= 1
  proved require to <= 64 * @kept.size and so_far + to - from <= @pairs.size
  claim identical(self, Scanner { ..old self, pairs: @pairs }) and @pairs.size == old @pairs.size
  claim result <= so_far + to - from
    and @pairs[..result]
      == (old @pairs)[..so_far] + packed(text, 1 - from, @kept, @negative, from, to)
  claim never panics

  count = (text.size - 1) / window_size
  kept = @kept[first..first + count]
  negative = @negative[first..first + count]
  edit out = @pairs[..]
  var end = so_far
  for w in 0..count {
    invariant end <= so_far + 64 * w
      and out[..end]
        == (old @pairs)[..so_far] + packed(text, 1 - from, @kept, @negative, from, from + 64 * w)

    pairs = pairs_in(
      row_of(k => text[window_size * w + k]),
      row_of(k => text[window_size * w + k + 1]),
      negative[w],
    )

    proof window_is_packed(text, 1 - from, @kept, @negative, first + w, pairs, 64)
    proof packed_joins(text, 1 - from, @kept, @negative, from, from + 64 * w, from + 64 * w + 64)
    end = filters.append_selected_u8(pairs, kept[w], edit out, end)
  }

  end
}

inline fn pairs_in(
  before: [u8; window_size],
  window: [u8; window_size],
  signed: u64,
) -> [u8; window_size] {
  claim every k in 0..window_size {
    result[k] == lane_of(before[k], window[k], has_bit(signed, k))
  }

  tens = simd.shuffle_u8x64(tens_less_zero, before)
  prove every k in 0..64 {
    tens_less_zero[k] == u8(if k % 16 < 10 { 10 * (k % 16) } else { 0 }) -% '0'
  }

  prove every k in 0..64 {
    tens[k] == if before[k] >= 128 { 0 } else { tens_less_zero[k / 16 * 16 + before[k] % 16] }
  }

  var pairs = row_of(k => if window[k] >= '0' { window[k] +% tens[k] } else { 0 })
  for k in 0..window_size {
    invariant every j in 0..window_size {
      pairs[j] == lane_of(before[j], window[j], j < k and has_bit(signed, j))
    }

    pairs[k] = if (signed >> k) & 1 != 0 { 0 -% pairs[k] } else { pairs[k] }
  }

  pairs
}

const pair_weights = row_of(k => u8(if k % 2 == 0 { 100 } else { 1 }))

inline fn join_pairs(pairs: [u8], edit room: [i16]) {
  proved require pairs.size % window_size == 0 and pairs.size / 2 <= room.size
  claim are_joined(room[..pairs.size / 2], pairs)
  claim never panics

  rows = pairs.size / window_size
  edit numbers = room[..rows * 32]
  for r in 0..rows {
    joined = join_row(row_of(k => i8.wrap(pairs[window_size * r + k])))
    for k in 0..32 { numbers[32 * r + k] = joined[k] }
  }
}

inline fn join_row(pairs: [i8; window_size]) -> [i16; 32] {
  claim every k in 0..32 { result[k] == 100 * Int(pairs[2 * k]) + pairs[2 * k + 1] }

  simd512.mul_add_pairs_u8x64(pair_weights, pairs)
}
