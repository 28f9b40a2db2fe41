// The terms and lemmas that prove what `short_decimal` reads.
part of logs

// The word ends with the cell's bytes, less '0', and has zeros before them.
spec fn is_aligned(cell: [u8], aligned: u64) -> Bool {
  1 <= cell.size <= 8 and every k in 0..8 {
    byte_of(aligned, k) == if k < 8 - cell.size { 0 } else { cell[k + cell.size - 8] ^ '0' }
  }
}

spec fn is_point(aligned: u64, k: Int) -> Bool { 0 <= k < 8 and byte_of(aligned, k) == '.' ^ '0' }

spec fn has_decimal_bytes(aligned: u64) -> Bool {
  every k in 0..8 {
    byte_of(aligned, k) <= 9
      or (is_point(aligned, k) and k < 7 and every j in 0..8 { j >= k or not is_point(aligned, j) })
  }
}

spec fn has_digits_of(aligned: u64, digits: u64, places: Int) -> Bool {
  0 <= places < 8 and every k in 0..8 {
    has_moved = places > 0 and k < 8 - places
    is_point(aligned, k) == (places > 0 and k == 7 - places)
      and byte_of(digits, k) <= 9
      and byte_of(digits, k)
        == if not has_moved {
          byte_of(aligned, k)
        } else if k == 0 {
          0
        } else {
          byte_of(aligned, k - 1)
        }
  }
}

spec fn value_of_bytes(digits: u64, count: Int) -> Int {
  require count <= 8

  if count <= 0 {
    0
  } else {
    10 * value_of_bytes(digits, count - 1) + byte_of(digits, count - 1)
  }
}

proof fn word_is_aligned(word: u64, size: Int, aligned: u64) {
  require 1 <= size <= 8, aligned == (word ^ ('0' * each_byte)) <<% (64 - 8 * size)
  claim is_aligned(word.le_bytes()[..size], aligned)

  prove every k in 0..8 {
    byte_of(aligned, k) == if k < 8 - size { 0 } else { byte_of(word, k + size - 8) ^ '0' }
  }
}

proof fn aligned_is_decimal(cell: [u8], aligned: u64) {
  require is_aligned(cell, aligned)
  claim is_decimal(cell) == has_decimal_bytes(aligned)

  prove every i in 0..cell.size {
    is_point(aligned, i + 8 - cell.size) == (cell[i] == '.')
      and (byte_of(aligned, i + 8 - cell.size) <= 9) == cell[i].is_digit()
  }
}

proof fn digits_have_value(cell: [u8], aligned: u64, digits: u64, places: Int) {
  require is_aligned(cell, aligned), has_digits_of(aligned, digits, places)
  claim digits_in(cell) == value_of_bytes(digits, 8)
  claim places_in(cell) == places

  prove every i in 0..cell.size { is_point(aligned, i + 8 - cell.size) == (cell[i] == '.') }
}

proof fn powers_are_exact(places: Int) {
  require 0 <= places < 8
  claim identical(powers_of_ten[places], F64(pow10(places)))

  prove pow10(1) == 10 and pow10(2) == 100 and pow10(3) == 1000 and pow10(4) == 10_000
  prove pow10(5) == 100_000 and pow10(6) == 1_000_000 and pow10(7) == 10_000_000
  prove every n in 0..8 { identical(powers_of_ten[n], F64(pow10(n))) }
}
