// The terms and lemmas that prove what a scanner's masks say about the text.
part of vector_readings

spec fn is_digit_at(text: [u8], p: Int) -> Bool { 0 <= p < text.size and '0' <= text[p] <= '9' }

spec fn is_at(text: [u8], p: Int, byte: u8) -> Bool { 0 <= p < text.size and text[p] == byte }

spec fn is_stop(text: [u8], p: Int) -> Bool {
  opaque
  if is_digit_at(text, p) {
    is_digit_at(text, p - 1)
      and is_digit_at(text, p - 2)
      and is_digit_at(text, p - 3)
      and is_digit_at(text, p - 4)
  } else if is_at(text, p, '-') {
    is_digit_at(text, p - 1) or not is_digit_at(text, p + 1)
  } else {
    not is_at(text, p, ' ')
  }
}

spec fn keeps(digit: Bool, next: Bool, second: Bool, third: Bool) -> Bool {
  if not next { digit } else if second { not third } else { not digit }
}

spec fn is_kept(text: [u8], p: Int) -> Bool {
  opaque
  keeps(
    is_digit_at(text, p),
    is_digit_at(text, p + 1),
    is_digit_at(text, p + 2),
    is_digit_at(text, p + 3),
  )
}

// Whether a sign comes before this byte, with up to three digits between them.
spec fn is_negative(text: [u8], p: Int) -> Bool {
  opaque
  is_at(text, p - 1, '-')
    or (is_digit_at(text, p - 1)
      and (is_at(text, p - 2, '-')
        or (is_digit_at(text, p - 2)
          and (is_at(text, p - 3, '-') or (is_digit_at(text, p - 3) and is_at(text, p - 4, '-'))))))
}

// Bit `k` of window `w` in masks that have spares. It may be in the window before or after.
spec fn near(bits: [u64], w: Int, k: Int) -> Bool {
  opaque
  0 <= w < bits.size - 2
    and if k < 0 {
      has_bit(bits[w], k + 64)
    } else if k < 64 {
      has_bit(bits[w + 1], k)
    } else {
      has_bit(bits[w + 2], k - 64)
    }
}

spec fn classifies(digit: u64, sign: u64, space: u64, text: [u8], at: Int) -> Bool {
  opaque
  every k in 0..64 {
    has_bit(digit, k) == is_digit_at(text, at + k)
      and has_bit(sign, k) == is_at(text, at + k, '-')
      and has_bit(space, k) == is_at(text, at + k, ' ')
  }
}

spec fn are_classified(
  digits: [u64],
  signs: [u64],
  spaces: [u64],
  text: [u8],
  origin: Int,
  windows: Int,
) -> Bool {
  windows + 2 <= min(digits.size, signs.size) and windows <= spaces.size and every w in 0..windows {
    classifies(digits[w + 1], signs[w + 1], spaces[w], text, origin + 64 * w)
  }
}

spec fn marks_kept(mask: u64, digits: [u64], w: Int) -> Bool {
  opaque
  every k in 0..64 {
    has_bit(mask, k) == keeps(
      near(digits, w, k),
      near(digits, w, k + 1),
      near(digits, w, k + 2),
      near(digits, w, k + 3),
    )
  }
}

spec fn marks_negative(mask: u64, digits: [u64], signs: [u64], w: Int) -> Bool {
  opaque
  every k in 0..64 {
    has_bit(mask, k)
      == (near(signs, w, k - 1)
        or (near(digits, w, k - 1)
          and (near(signs, w, k - 2)
            or (near(digits, w, k - 2)
              and (near(signs, w, k - 3) or (near(digits, w, k - 3) and near(signs, w, k - 4)))))))
  }
}

spec fn marks_stops(mask: u64, digits: [u64], signs: [u64], space: u64, w: Int) -> Bool {
  opaque
  every k in 0..64 {
    (digit, sign) = (near(digits, w, k), near(signs, w, k))
    has_bit(mask, k)
      == (not (digit or sign or has_bit(space, k))
        or (sign and (near(digits, w, k - 1) or not near(digits, w, k + 1)))
        or (digit
          and near(digits, w, k - 1)
          and near(digits, w, k - 2)
          and near(digits, w, k - 3)
          and near(digits, w, k - 4)))
  }
}

spec fn summarizes(summary: [u8], stops: [u64], windows: Int) -> Bool {
  windows <= min(stops.size, 8 * summary.size)
    and every w in 0..windows { has_bit(summary[w / 8], w % 8) == (stops[w] != 0) }
}

// The bit of the byte that's this far from the origin.
spec fn bit_at(bits: [u64], offset: Int) -> Bool {
  opaque
  0 <= offset < 64 * bits.size and has_bit(bits[offset / 64], offset % 64)
}

// A scan can't see behind its origin, so its masks are only right after the first byte that isn't a
// digit.
spec fn first_gap(text: [u8], from: Int) -> Int {
  opaque

  decreases max(text.size - from, 0)
  claim result >= from and not is_digit_at(text, result)
  claim every p in from..result { is_digit_at(text, p) }

  if is_digit_at(text, from) { first_gap(text, from + 1) } else { from }
}

spec fn are_stops(stops: [u64], text: [u8], origin: Int, to: Int) -> Bool {
  opaque
  every p in first_gap(text, origin) + 1..to { bit_at(stops, p - origin) == is_stop(text, p) }
}

spec fn are_negative(negative: [u64], text: [u8], origin: Int, to: Int) -> Bool {
  opaque
  every p in first_gap(text, origin) + 1..to {
    bit_at(negative, p - origin) == is_negative(text, p)
  }
}

spec fn are_kept(kept: [u64], text: [u8], origin: Int, from: Int, to: Int) -> Bool {
  opaque
  every p in max(from, origin)..to { bit_at(kept, p - origin) == is_kept(text, p) }
}

proof fn marks_are_right(
  digits: [u64],
  signs: [u64],
  spaces: [u64],
  text: [u8],
  origin: Int,
  to: Int,
  p: Int,
  stops: u64,
  kept: u64,
  negative: u64,
) {
  spec windows = (to - origin).ceil_div(64)
  spec w = (p - origin) / 64
  spec k = (p - origin) % 64

  require origin <= p < to, is_at(text, to - 1, '\n')
  require are_classified(digits, signs, spaces, text, origin, windows)
  require marks_stops(stops, digits, signs, spaces[w], w),
    marks_kept(kept, digits, w),
    marks_negative(negative, digits, signs, w)

  claim if p > first_gap(text, origin) { has_bit(stops, k) == is_stop(text, p) }

  claim if p > first_gap(text, origin) { has_bit(negative, k) == is_negative(text, p) }

  claim if p < to - 1 { has_bit(kept, k) == is_kept(text, p) }

  prove every j in k - 4..k + 4 {
    if origin <= p + j - k < to {
      near(digits, w, j) == is_digit_at(text, p + j - k)
        and near(signs, w, j) == is_at(text, p + j - k, '-')
    }
  }
}

spec fn is_clear(bits: [u64], from: Int, to: Int) -> Bool {
  every offset in from..to { not bit_at(bits, offset) }
}

proof fn first_in_word(word: u64, k: Int) {
  spec first = k + (word >> k).trailing_zeros()

  require 0 <= k < 64

  claim if word >> k != 0 { has_bit(word, first) } else { first >= 64 }
  claim every j in 0..64 { not (k <= j < first and has_bit(word, j)) }
}

proof fn first_in_window(bits: [u64], from: Int) {
  spec rest = bits[from / 64] >> (from % 64)

  require 0 <= from < 64 * bits.size

  claim if rest == 0 {
    is_clear(bits, from, 64 * (from / 64 + 1))
  } else {
    is_clear(bits, from, from + rest.trailing_zeros())
      and bit_at(bits, from + rest.trailing_zeros())
  }

  first_in_word(bits[from / 64], from % 64)
}

proof fn loaded_bits(bytes: [u8], at: Int, j: Int) {
  require 0 <= at, at + 8 <= bytes.size, 0 <= j < 64
  claim has_bit(bytes.load_le64(at), j) == has_bit(bytes[at + j / 8], j % 8)

  prove every word: u64 { has_bit(word, j) == has_bit(byte_of(word, j / 8), j % 8) }
}

proof fn first_in_summary(summary: [u8], stops: [u64], last: Int, w: Int, windows: u64) {
  spec next = w + if windows == 0 { 64 - w % 8 } else { windows.trailing_zeros() }

  require 0 <= 64 * w <= last, bit_at(stops, last), summarizes(summary, stops, last / 64 + 1)
  require w / 8 + 8 <= summary.size, windows == summary.load_le64(w / 8) >> (w % 8)

  claim 64 * next <= last and is_clear(stops, 64 * w, 64 * next)
  claim windows == 0 or stops[next] != 0

  word = summary.load_le64(w / 8)
  first_in_word(word, w % 8)
  prove every v in w..min(8 * (w / 8) + 64, last / 64 + 1) {
    (stops[v] != 0) == has_bit(word, v - 8 * (w / 8))
  } by {
    loaded_bits(summary, w / 8, v - 8 * (w / 8))
  }
}

spec fn digit_at(text: [u8], p: Int) -> Int {
  if is_digit_at(text, p) { text[p] - '0' } else { 0 }
}

spec fn ends_run(text: [u8], p: Int) -> Bool {
  is_digit_at(text, p) and not is_digit_at(text, p + 1)
}

// These three are about the run of digits that ends at `last`.
spec fn run_start(text: [u8], last: Int) -> Int {
  decreases max(last + 1, 0)

  if is_digit_at(text, last) { run_start(text, last - 1) } else { last + 1 }
}

spec fn magnitude_at(text: [u8], last: Int) -> Int {
  decreases max(last + 1, 0)
  claim result >= 0

  if is_digit_at(text, last) { 10 * magnitude_at(text, last - 1) + digit_at(text, last) } else { 0 }
}

spec fn number_at(text: [u8], last: Int) -> Int {
  opaque
  size = magnitude_at(text, last)
  if is_at(text, run_start(text, last) - 1, '-') { -size } else { size }
}

spec fn is_long_reading(text: [u8], p: Int) -> Bool {
  is_stop(text, p) and ends_run(text, p) and -32_768 <= number_at(text, p) <= 32_767
}

spec fn is_scannable(text: [u8], comma: Int, line_feed: Int) -> Bool {
  comma < line_feed
    and (is_at(text, comma, ',') or is_at(text, comma, ' '))
    and is_at(text, line_feed, '\n')
    and every p in comma + 1..line_feed {
      not is_stop(text, p)
        or is_long_reading(text, p)
        or (is_at(text, p, '\r') and p + 1 == line_feed)
    }
}

spec fn has_no_long_reading(text: [u8], from: Int, to: Int) -> Bool {
  from <= to and every p in from..to { not (is_stop(text, p) and is_digit_at(text, p)) }
}

spec fn after_long_readings(long_readings: [(Size, i16)], comma: Int, count: Int) -> Int {
  if 0 < count <= long_readings.size { long_readings[count - 1].0 + 1 } else { comma + 1 }
}

spec fn lists_long_readings(long_readings: [(Size, i16)], text: [u8], comma: Int, to: Int) -> Bool {
  has_no_long_reading(text, after_long_readings(long_readings, comma, long_readings.size), to)
    and every i in 0..long_readings.size {
      (last, reading) = long_readings[i]
      comma < last < to
        and ends_run(text, last)
        and reading == number_at(text, last)
        and has_no_long_reading(text, after_long_readings(long_readings, comma, i), last)
    }
}
