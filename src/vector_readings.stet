// The vector version of `readings.parse`, which is the one that the program runs.
//
// A scanner first works out masks for many lines at once, in loops that have no branch to
// mispredict. Those say where a row ends and whether it's valid, which is all that a parked row
// needs, and which bytes to pack together for its readings. It only knows spaces, minus signs and
// up to five digits, and leaves any other row to the plain version.
import masks
import cpu/filters
import cpu/simd
import cpu/simd512
import ./readings as plain

pub fn parse(cell: [u8], edit readings: List<i16>) -> Bool {
  tested claim same as plain.parse

  line = concat(["  ", cell, "\n"])
  var scanner = Scanner()
  scanner.scan(line, 0, line.size)
  if scanner.line_feed_after(line, 1) == line.size - 1 {
    readings.extend(scanner.readings(line, 1, line.size - 1))
    return true
  }

  plain.parse(cell, edit readings)
}

// A window of text has a mask, with a bit for each byte.
pub const window_size = 64

// The lists only grow, and what lies past the last scan's part of them is garbage.
pub type Scanner {
  origin: Size = 0,  // where the first window is in the text

  // These two have a spare mask before the first window's, and another after the last.
  digits: List<u64> = [],
  signs: List<u64> = [],

  // A *stop* is a byte that a run of short readings can't have there: a line break, a fifth digit,
  // a misplaced sign or anything foreign.
  stops: List<u64> = [],
  windows_with_stops: List<u8> = [],  // a bit for each

  // A byte's *pair* is the two-digit number that ends at it, or 0 if it's not a digit. Two pairs
  // are kept for each run of digits: its hundreds, and then the rest.
  kept: List<u64> = [],
  negative: List<u64> = [],

  // These are for one row.
  knocks: List<(Size, i16)> = [],  // the readings of five digits, and where their last digits are
  pairs: List<u8> = [],
  numbers: List<i16> = [],
}

pub fn Scanner.new() -> Scanner { Scanner {} }

// Scans whole lines, whose first two bytes aren't readings. It's fastest if `text` is aligned.
pub simd fn Scanner.scan(edit self, text: [u8], from: Size, to: Size) {
  require from < to <= text.size

  simd512.enable()
  @origin = max(from.round_down(window_size), 1)
  windows = (to - @origin).ceil_div(window_size)
  @make_room(windows)

  whole = min(windows, (text.size - @origin) / window_size)
  @classify(text[@origin..@origin + whole * window_size], 0)
  if whole < windows {
    @classify(padded(text[@origin + whole * window_size..]), whole)
  }

  @mark(windows.round_up(8))
}

// For the last window, if the text ends inside it.
inline fn padded(rest: [u8]) -> [u8; window_size + 1] {
  var window = [u8(0); window_size + 1]
  window[..rest.size].copy_from(rest)
  window
}

inline fn Scanner.make_room(edit self, windows: Size) {
  if @kept.size > windows { return }
  room = (windows + 1).round_up(64)
  @digits.grow_to(room + 2, 0)
  @signs.grow_to(room + 2, 0)
  @stops.grow_to(room, 0)
  @windows_with_stops.grow_to(room / 8 + 8, 0)
  @kept.grow_to(room, 0)
  @negative.grow_to(room, 0)
}

inline fn row_of<T: Plain>(item: fn(masks.Lane64) -> T) -> [T; window_size] {
  var row = [item(0); window_size]
  for k in 0..window_size { row[k] = item(k) }
  row
}

// Finds the digits, signs and spaces. The spaces go in `stops`, until `mark` replaces them.
inline fn Scanner.classify(edit self, text: [u8], first: Size) {
  count = text.size / window_size
  edit digits = @digits[first + 1..first + 1 + count]
  edit signs = @signs[first + 1..first + 1 + count]
  edit spaces = @stops[first..first + count]
  for w in 0..count {
    window = row_of(k => text[window_size * w + k])
    digits[w] = masks.bitmask_x64(k => window[k] -% '0' < 10)
    signs[w] = masks.bitmask_x64(k => window[k] == '-')
    spaces[w] = masks.bitmask_x64(k => window[k] == ' ')
  }
}

// Works on the masks alone, so one vector covers 512 bytes of text.
inline fn Scanner.mark(edit self, windows: Size) {
  digits = @digits[..windows + 2]
  signs = @signs[..windows + 2]
  edit stops = @stops[..windows]
  edit kept = @kept[..windows]
  edit negative = @negative[..windows]
  for w in 0..windows {
    (digit, sign, space) = (digits[w + 1], signs[w + 1], stops[w])
    (next, second, third) = (ahead(digits, w, 1), ahead(digits, w, 2), ahead(digits, w, 3))

    // The hundreds are two bytes before a run's last digit. For a lone digit, that could be the end
    // of the run before, so the byte between them gives the 0.
    kept[w] = (digit & ~next) | (next & second & ~third) | (~digit & next & ~second)

    var after_sign = behind(signs, w, 4), after_four = behind(digits, w, 4)
    for distance in reverse 1..4 {
      after_sign = behind(signs, w, distance) | (behind(digits, w, distance) & after_sign)
      after_four &= behind(digits, w, distance)
    }

    negative[w] = after_sign
    misplaced = sign & (behind(digits, w, 1) | ~next)
    stops[w] = ~(digit | sign | space) | misplaced | (digit & after_four)
  }

  for group in 0..windows / 8 {
    var bits: u8 = 0
    for k in 0..8 {
      bits |= if stops[8 * group + k] != 0 { u8(1) << k } else { 0 }
    }

    @windows_with_stops[group] = bits
  }
}

// For each byte of window `w`, returns the bit of the byte that's this far behind it.
inline fn behind(bits: [u64], w: Size, distance: Int) -> u64 {
  require w + 2 < bits.size, 0 < distance < 64

  bits[w + 1] <<% distance | bits[w] >> (64 - distance)
}

inline fn ahead(bits: [u64], w: Size, distance: Int) -> u64 {
  require w + 2 < bits.size, 0 < distance < 64

  bits[w + 1] >> distance | bits[w + 2] <<% (64 - distance)
}

// Returns the end of the scanned line whose readings follow this comma or space, or none if there's
// anything bad or unusual among them.
pub inline fn Scanner.line_feed_after(edit self, text: [u8], comma: Size) -> Size? {
  @knocks.clear()
  var stop = @next_stop(comma + 1)
  while text[stop] != '\n' {
    if text[stop] == '\r' and text[stop + 1] == '\n' { return stop + 1 }
    @knocks.push((stop, try five_digits(text, stop)))
    stop = @next_stop(stop + 1)
  }

  stop
}

// The line feed at the end of the scan is a stop, so there always is one.
inline fn Scanner.next_stop(self, from: Size) -> Size {
  var w = (from - @origin) / window_size
  near = @stops[w] >> ((from - @origin) % window_size)
  if near != 0 { return from + near.trailing_zeros() }

  w += 1
  loop {
    windows = @windows_with_stops.load_le64(w / 8) >> (w % 8)
    if windows != 0 {
      w += windows.trailing_zeros()
      return @origin + w * window_size + @stops[w].trailing_zeros()
    }

    w += 64 - w % 8
  }
}

// Reads a knock, given the first stop in it. Returns none if that's anything else.
inline fn five_digits(text: [u8], last: Size) -> i16? {
  if not text[last].is_digit() or text[last + 1].is_digit() { return none }
  var size = 0
  for digit in text[last - 4..last + 1] { size = 10 * size + (digit - '0') }
  i16.of(if text[last - 5] == '-' { -size } else { size })
}

// Returns the readings of the line that `line_feed_after` has just accepted.
pub simd fn Scanner.readings(edit self, text: [u8], comma: Size, line_feed: Size) -> edit [i16] {
  simd512.enable()
  (first, last) = ((comma - @origin) / window_size, (line_feed - @origin) / window_size)
  if @pairs.size < (last - first + 2) * window_size {
    @pairs.grow_to((last - first + 2) * window_size, 0)
    @numbers.grow_to(@pairs.size / 2, 0)
  }

  // The first and last windows are shared with labels, whose digits have to be left out.
  @kept[first] &= ~bits_below(comma - @origin)
  whole = min(last + 1, (text.size - @origin) / window_size)
  var count =
    @pack(text[@origin - 1 + first * window_size..@origin + whole * window_size], first, 0)
  if whole <= last {
    count = @pack(padded(text[@origin - 1 + last * window_size..]), last, count)
  }

  count -= (@kept[last] & ~bits_below(line_feed - @origin)).count_ones()
  @join_pairs(count)

  var window = first, pairs = 0
  for (last_digit, reading) in @knocks {
    while window < (last_digit - @origin) / window_size {
      pairs += @kept[window].count_ones()
      window += 1
    }

    @numbers[(pairs + (@kept[window] & bits_below(last_digit - @origin)).count_ones()) / 2] =
      reading
  }

  @numbers[..count / 2]
}

// Returns the mask of the bytes before this one in its window.
inline fn bits_below(position: Size) -> u64 { (u64(1) << (position % window_size)) - 1 }

// What the byte before a digit adds to it to make its pair, by that byte's last four bits. A space,
// a sign and a comma all count as no tens.
const tens_less_zero = row_of(k => u8(if k % 16 < 10 { 10 * (k % 16) } else { 0 }) -% '0')

// Appends the pairs to keep, negated if they follow a sign, and returns how many there then are.
// The text starts a byte before the first window.
inline fn Scanner.pack(edit self, text: [u8], first: Size, so_far: Size) -> Size {
  require text.size >= 1

  count = (text.size - 1) / window_size
  kept = @kept[first..first + count]
  negative = @negative[first..first + count]
  edit out = @pairs[..]
  var end = so_far
  for w in 0..count {
    tens = simd.shuffle_u8x64(tens_less_zero, row_of(k => text[window_size * w + k]))
    window = row_of(k => text[window_size * w + k + 1])
    var pairs = row_of(k => if window[k] >= '0' { window[k] +% tens[k] } else { 0 })
    signed = negative[w]
    for k in 0..window_size {
      pairs[k] = if (signed >> k) & 1 != 0 { 0 -% pairs[k] } else { pairs[k] }
    }

    end = filters.append_selected_u8(pairs, kept[w], edit out, end)
  }

  end
}

const pair_weights = row_of(k => u8(if k % 2 == 0 { 100 } else { 1 }))

inline fn Scanner.join_pairs(edit self, count: Size) {
  rows = count.ceil_div(window_size)
  pairs = @pairs[..rows * window_size]
  edit numbers = @numbers[..rows * 32]
  for r in 0..rows {
    joined =
      simd512.mul_add_pairs_u8x64(pair_weights, row_of(k => i8.wrap(pairs[window_size * r + k])))
    for k in 0..32 { numbers[32 * r + k] = joined[k] }
  }
}
