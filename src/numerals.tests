fn expect_as_to_fixed(number: F64) {
  var out = List.filled(30, u8(' ')), text = ""
  write_tenths(edit out, out.size, tenths_of(number))
  add_tenths(edit text, tenths_of(number))
  expect text == number.to_fixed(1) and out == text.pad_start(out.size).bytes
}

test "tenths are rounded as by to_fixed" (bits: u64, exponent: u8) {
  expect_as_to_fixed(F64(bits >> 8) / F64(2).powi(exponent % 80))
}

test "numbers at a tie, or a hair from one, are rounded as by to_fixed" (twentieths: u32) {
  tie = F64(twentieths | 1) / 20.0
  expect_as_to_fixed(F64.from_bits(tie.bits() - 1 + u64(each(0..3))))
  expect_as_to_fixed(each(0.0, 5e-324, 0.05, 0.25, 0.35, 9.95, 9e16))
}

test "whole numbers are written as by the library" (small: u64, shift: u8) {
  number = each(i128(small >> (shift % 64)), i128(small) << (shift % 63), 0, 9, 10, 99, 100)
  var out = List.filled(50, u8(' '))
  write_whole(edit out, 49, number)
  expect out == "{number} ".pad_start(50).bytes and digit_count(number) == "{number}".size
}
