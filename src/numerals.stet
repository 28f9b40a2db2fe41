// Writes numbers that aren't negative, without making a text for each.

// Returns the number of tenths that `to_fixed(1)` prints, so a tie is rounded up. Multiplying the
// float by ten would round it twice.
pub fn tenths_of(number: F64) -> Int {
  require 0.0 <= number < 1e17

  bits = number.abs().bits()
  tenfold = 10 * Int(bits & ((1 << 52) - 1) | 1 << 52)
  shift = 1075 - Int(bits >> 52)
  if shift <= 0 { return tenfold << -shift }
  if shift > 60 { 0 } else { (tenfold + (1 << (shift - 1))) >> shift }
}

pub fn add_tenths(edit text: Text, tenths: i128) {
  text.add("{Int(tenths) / 10}.{Int(tenths) % 10}")
}

pub fn digit_count(number: i128) -> Int {
  if u64.of(number) is some(small) { max(small, 1).ilog10() + 1 } else { "{number}".size }
}

// Writes the number so that it stops just before `end`.
pub inline fn write_tenths(edit out: [u8], end: Int, tenths: i128) {
  out[end - 1] = '0' + u8(u64(tenths) % 10)
  out[end - 2] = '.'
  write_whole(edit out, end - 2, u64(tenths) / 10)
}

const digit_pairs = List.filled_by(100, pair => u16('0' + pair / 10 + 256 * ('0' + pair % 10)))

// Writes the number so that it stops just before `end`.
pub inline fn write_whole(edit out: [u8], end: Int, number: i128) {
  var rest = u64.of(number) else {
    text = "{number}"
    return out[end - text.size..end].copy_from(text)
  }

  var at = end
  while rest >= 100 {
    at -= 2
    out.store_le16(at, digit_pairs[Int(rest % 100)])
    rest /= 100
  }

  if rest >= 10 {
    out.store_le16(at - 2, digit_pairs[Int(rest)])
  } else {
    out[at - 1] = '0' + u8(rest)
  }
}
