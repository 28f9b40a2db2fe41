import random

// Numbers of up to this many digits. With `digits: 1` they're packed densely.
fn usual_cell(seed: u32, count: Size, digits: Int) -> (Text, List<i16>) {
  var rng = random.new(seed)
  numbers = List.filled_by(count, _ => {
    size = rng.below(min(10.pow(1 + rng.below(digits)), 32_768))
    i16(if rng.below(4) == 0 { -size } else { size })
  })

  (numbers.map(number => "{number}").join(" "), numbers)
}

// The next line has long readings and signs, which mustn't be taken for this one's.
fn line_of(cell: [u8]) -> List<u8> { concat([",", cell, "\n", "-99999 1 ".repeat(8)]) }

test "the wide code reads a usual row by itself" (seed: u32, count: u8, digits: u8) {
  (cell, numbers) = usual_cell(seed, 1 + Int(count), 1 + digits % 5)
  padded = each("", "  ") + cell + each("", " ", "\r", " \r")
  var out = List.filled(numbers.size + slack, i16(0))
  expected = Found { count: numbers.size, end: 1 + padded.size }
  expect parse(line_of(padded), 0, edit out) == expected
  expect out[..numbers.size] == numbers
  expect check(line_of(padded), 0) == expected
}

fn expect_plain_answer_or_none(text: [u8]) {
  var out = List.filled(300, i16(0)), expected = List<i16>()
  found = parse(text, 0, edit out)
  expect check(text, 0) == found
  if found is some(row) {
    expect text.find('\n') == row.end and plain.parse(text[1..row.end], edit expected)
    expect row.count > 0 and out[..row.count] == expected
  }
}

test "a row with one changed byte never reads differently from the plain version" (
  seed: u32,
  at: u8,
  byte: u8,
) {
  var cell = usual_cell(seed, 60, 5).0.into_bytes()
  cell[Int(at) % cell.size] = each(byte, ' ', '-', '7', '\n', '\r')
  expect_plain_answer_or_none(line_of(cell))
}

test "an odd word never reads differently from the plain version, wherever it is in a window" {
  words = "-9999 0007 -0 10000 -32768 32767 32768 -32769 000001 100000 +5 - --1 1- 1-2 / : , \t"
  for word in words.split(' ') {
    for offset in 0..2 * window_size {
      before = "1 ".repeat(offset / 2) + if offset % 2 == 1 { "22 " } else { "" }
      for after in ["", " 12"] { expect_plain_answer_or_none(line_of(before + word + after)) }
    }
  }
}

test "a row with no readings, no end or no room is left alone" {
  var out = List.filled(slack + 10, i16(0))
  expect parse(line_of(each("", " ", "\r")), 0, edit out) is none
  expect parse("," + "1 ".repeat(each(0, 20, 32, 100)), 0, edit out) is none
  expect parse(line_of("1 ".repeat(100)), 0, edit out) is none
  expect check("," + each(" ", "1 ").repeat(100), 0) is none
}
