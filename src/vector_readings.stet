// The vector version of `readings.parse`, which is the one that the program runs.
//
// For every byte of a block at once, it works out the number that would end at that byte. Then it
// keeps the numbers that do end there. It only knows spaces, minus signs and up to four digits,
// and leaves any other cell to the plain version.
import masks
import ./readings as plain

const block_size = 64
const look_back = 4  // A number's last digit may follow a sign and three more digits.
const window_size = look_back + block_size + 1

// A block seldom has more numbers than this. Copying this many every time saves a branch that
// would be hard to predict.
const usual_count = 16

pub fn parse(cell: [u8], edit readings: List<i16>) -> Bool {
  tested claim same as plain.parse

  parse_usual(cell, edit readings) or plain.parse(cell, edit readings)
}

// Returns false, and leaves the readings as they were, if the cell has anything unusual.
simd fn parse_usual(cell: [u8], edit readings: List<i16>) -> Bool {
  var text = List.filled(cell.size + window_size, u8(' '))
  text[look_back..look_back + cell.size].copy_from(cell)

  start = readings.size
  readings.grow_by(cell.size / 2 + block_size, 0)
  var end = start, values = [i16(0); block_size + 1]
  for at in 0..cell.size by block_size {
    window = text[at..at + window_size]
    if is_unusual(window) {
      readings.truncate(start)
      return false
    }

    write_values(window, edit values)
    last_digits =
      masks.bitmask_x64(k => is_digit(window[look_back + k]) & (window[look_back + k + 1] == ' '))
    keep_values(values, last_digits, edit readings[end..end + block_size / 2])
    end += last_digits.count_ones()
  }

  readings.truncate(end)
  true
}

inline fn is_digit(byte: u8) -> Bool { byte -% '0' < 10 }

inline fn is_unusual(window: [u8]) -> Bool {
  require window.size == window_size

  var found: u8 = 0
  for k in 0..block_size {
    byte = window[k + 4]
    is_sign = (byte == '-') & (window[k + 3] == ' ') & is_digit(window[k + 5])
    follows_four = is_digit(window[k])
      & is_digit(window[k + 1])
      & is_digit(window[k + 2])
      & is_digit(window[k + 3])
    found |= u8(not ((byte == ' ') | is_sign | (is_digit(byte) & (not follows_four))))
  }

  found != 0
}

// A value is garbage unless its byte is a last digit, which is why the arithmetic wraps.
inline fn write_values(window: [u8], edit values: [i16; block_size + 1]) {
  require window.size == window_size

  var low = [u8(0); block_size], high = [u8(0); block_size], signs = [u8(0); block_size]
  for k in 0..block_size {
    has_tens = is_digit(window[k + 3])
    has_hundreds = has_tens & is_digit(window[k + 2])
    has_thousands = has_hundreds & is_digit(window[k + 1])
    tens = if has_tens { window[k + 3] -% '0' } else { 0 }
    hundreds = if has_hundreds { window[k + 2] -% '0' } else { 0 }
    thousands = if has_thousands { window[k + 1] -% '0' } else { 0 }
    low[k] = tens *% 10 +% (window[k + 4] -% '0')
    high[k] = thousands *% 10 +% hundreds

    var before = window[k + 3]
    before = if has_tens { window[k + 2] } else { before }
    before = if has_hundreds { window[k + 1] } else { before }
    signs[k] = if has_thousands { window[k] } else { before }
  }

  for k in 0..block_size {
    value = i16(high[k]) * 100 + i16(low[k])
    values[k] = if signs[k] == '-' { -value } else { value }
  }
}

// Copies the values whose bits are set to the start of `kept`, and may overwrite the rest of it.
// An empty mask points at the spare value at the end.
inline fn keep_values(values: [i16; block_size + 1], mask: u64, edit kept: [i16]) {
  require kept.size == block_size / 2

  var rest = mask
  for i in 0..usual_count {
    kept[i] = values[rest.trailing_zeros()]
    rest &= rest -% 1
  }

  if rest == 0 { return }
  for i in usual_count..block_size / 2 {
    kept[i] = values[rest.trailing_zeros()]
    rest &= rest -% 1
  }
}
