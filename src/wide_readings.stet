// Parses a row's readings with AVX-512, and finds the end of its line as it goes.
//
// A window of 64 bytes has about 14 readings. The positions of its spaces are packed together, and
// they say which four bytes to gather into each reading's 32-bit lane. Only readings with single
// spaces between them are known here, and any other row is left to vector_readings.
import hint
import masks
import cpu/simd
import cpu/simd512
import ./readings as plain

const window_size = 64
const lanes = 16

// Windows overlap. Each takes the readings that follow a space in its first `stride` bytes, and the
// rest of it has room for one like "-1234 ".
const stride = 58

// How many more items than there are readings `parse` may write.
pub const slack = 2 * lanes

// `end` is the position of the line feed.
pub data Found { count: Size, end: Size }

// Reads from after the comma to the end of the line. Returns none if the row is bad or unusual, if
// `out` is too small, or if the line ends too near the end of the text.
pub simd fn parse(text: [u8], comma: Size, edit out: [i16]) -> Found? {
  tested claim if result is some(found) {
    plain_line(text, comma) == (out[..found.count].list(), found.end)
  }

  scan(text, comma, true, edit out)
}

// Like `parse`, for a row whose readings only have to be valid.
pub simd fn check(text: [u8], comma: Size) -> Found? {
  tested claim if result is some(found) {
    plain_line(text, comma) is some((readings, end))
      and (readings.size, end) == (found.count, found.end)
  }

  var nowhere = [i16(0); 1]
  scan(text, comma, false, edit nowhere)
}

spec fn plain_line(text: [u8], comma: Size) -> (List<i16>, Size)? {
  rest = text[comma + 1..]
  size = try rest.find('\n')
  var readings = List<i16>()
  if not plain.parse(rest[..size], edit readings) or readings.is_empty() { return none }
  (readings, comma + 1 + size)
}

inline fn scan(text: [u8], comma: Size, keeps: Bool, edit out: [i16]) -> Found? {
  last_window = text.size - window_size
  last_count = out.size - slack
  var at = comma, count: Size = 0
  while at <= last_window and text[at + 1] == ' ' { at += 1 }
  if at > last_window { return none }

  // The comma stands for a space.
  var window = row_of(k => if k == 0 { ' ' } else { text[at + k] })
  loop {
    if keeps and count > last_count { return none }
    digits = masks.bitmask_x64(k => window[k] -% '0' < 10)
    spaces = masks.bitmask_x64(k => window[k] == ' ')
    signs = masks.bitmask_x64(k => window[k] == '-')

    // A space follows a digit, and a sign follows a space. The window before has checked byte 0.
    usual = digits | (spaces & (digits <<% 1)) | (signs & (spaces <<% 1)) | 1
    if usual != u64.max_value() {
      stop = ~usual & (usual +% 1)
      end = try line_feed_at(text, at + stop.trailing_zeros())
      if signs & (stop >> 1) != 0 { return none }

      before = stop -% 1
      taken = (spaces & (before >> 1)).count_ones()
      if keeps {
        convert(window, spaces & before | stop, signs, taken, edit out[count..count + slack])
      }

      if not mend_long(text, at, digits & before, spaces, keeps, edit out, count) { return none }
      return if count + taken > 0 { Found { count: count + taken, end } } else { none }
    }

    taken = (spaces <<% (window_size - stride)).count_ones()
    if keeps {
      convert(window, spaces, signs, taken, edit out[count..count + slack])
    }

    if not mend_long(text, at, digits, spaces, keeps, edit out, count) { return none }

    count += taken
    at += stride
    if at > last_window { return none }
    window = row_of(k => text[at + k])
  }
}

inline fn line_feed_at(text: [u8], at: Size) -> Size? {
  if text[at] == '\n' { return at }
  if text[at] == '\r' and text.get(at + 1) == '\n' { at + 1 } else { none }
}

inline fn row_of<T: Plain>(item: fn(masks.Lane64) -> T) -> [T; window_size] {
  var row = [item(0); window_size]
  for k in 0..window_size { row[k] = item(k) }
  row
}

const positions = row_of(k => u8(k))

// A lane's four bytes are a reading's ones, tens, hundreds and thousands.
const lane_of_byte = row_of(k => u8(k / 4))
const places_from_end = row_of(k => u8(k % 4 + 1))
const pair_weights = row_of(k => i8(if k % 2 == 0 { 1 } else { 10 }))

// Writes the sign and the last four digits of what follows each of the first `count` spaces.
inline fn convert(window: [u8; window_size], spaces: u64, signs: u64, count: Int, edit out: [i16]) {
  require out.size == 2 * lanes

  bounds = simd512.compress_u8x64(positions, spaces)
  negative = simd.extract_bits(signs >> 1, spaces)
  convert_lanes(window, bounds, negative, 0, edit out[..lanes])
  if count > lanes {
    convert_lanes(window, bounds, negative >> lanes, lanes, edit out[lanes..])
  }
}

inline fn convert_lanes(
  window: [u8; window_size],
  bounds: [u8; window_size],
  negative: u64,
  first: u8,
  edit out: [i16],
) {
  require out.size == lanes, first <= lanes

  // A short reading is padded with the space before it, which counts as 0, and so does a sign.
  starts = simd512.permute_u8x64(bounds, row_of(k => lane_of_byte[k] + first))
  ends = simd512.permute_u8x64(bounds, row_of(k => lane_of_byte[k] + first + 1))
  digits = simd512.permute_u8x64(
    row_of(k => window[k].saturating_sub('0')),
    row_of(k => max(ends[k].saturating_sub(places_from_end[k]), starts[k])),
  )

  pairs = simd512.mul_add_pairs_u8x64(digits, pair_weights)
  var values = [i32(0); lanes]
  for k in 0..lanes {
    values[k] = i32(pairs[2 * k]) * 1 + i32(pairs[2 * k + 1]) * 100
  }

  for k in 0..lanes {
    values[k] = if (negative >> k) & 1 != 0 { -values[k] } else { values[k] }
  }

  // Four digits always fit. A lane past the last reading is garbage, and needn't.
  for k in 0..lanes { out[k] = i16.wrap(values[k]) }
}

// Rewrites the readings that have over four digits. Returns false if one is out of range.
inline fn mend_long(
  text: [u8],
  at: Size,
  digits: u64,
  spaces: u64,
  keeps: Bool,
  edit out: [i16],
  count: Size,
) -> Bool {
  pairs = digits & (digits <<% 1)
  var fifths = pairs & (pairs <<% 2) & (digits <<% 4)
  while fifths != 0 {
    hint.cold_path()

    // With no space before it, the reading began in an earlier window, which has mended it.
    earlier = spaces & ~fifths & (fifths -% 1)
    if earlier != 0 {
      reading = long_reading(text, at + earlier.bit_width()) else return false
      if keeps { out[count + earlier.count_ones() - 1] = reading }
    }

    fifths = masks.clear_first_set_bit(fifths)
  }

  true
}

// Returns none for one of over five digits too, which could only be valid by its leading zeros.
inline fn long_reading(text: [u8], start: Size) -> i16? {
  is_negative = text[start] == '-'
  word = try text.slice(start + Int(is_negative), start + Int(is_negative) + 6)
  if word[5].is_digit() { return none }

  var size = 0
  for k in 0..5 { size = 10 * size + (word[k] - '0') }
  i16.of(if is_negative { -size } else { size })
}
