import random

// Numbers of one to four digits, as a logger writes them. With `digits: 1` they're packed densely.
fn usual_cell(seed: u32, count: u8, digits: Int) -> (Text, List<i16>) {
  var rng = random.new(seed)
  numbers = List.filled_by(count, _ => {
    size = rng.below(10.pow(1 + rng.below(digits)))
    i16(if rng.below(4) == 0 { -size } else { size })
  })

  (numbers.map(number => "{number}").join(" "), numbers)
}

test "the vector code reads a usual cell by itself" (seed: u32, count: u8, digits: u8) {
  (cell, numbers) = usual_cell(seed, count, 1 + digits % 4)
  var readings: List<i16> = [7]
  expect parse_usual(cell, edit readings)
  expect readings[0] == 7 and readings[1..] == numbers
}

fn expect_same_as_plain(cell: [u8]) {
  var fast: List<i16> = [7], slow: List<i16> = [7]
  expect parse(cell, edit fast) == plain.parse(cell, edit slow)
  expect fast == slow
}

test "a cell with one changed byte reads as in the plain version" (seed: u32, at: u8, byte: u8) {
  var cell = usual_cell(seed, 60, 4).0.into_bytes()
  cell[Int(at) % cell.size] = byte
  expect_same_as_plain(cell)
}

test "an odd word reads as in the plain version, on either side of a block's edge" {
  word = each(
    "-9999",
    "0007",
    "-0",
    "10000",
    "-32768",
    "32768",
    "+5",
    "-",
    "--1",
    "1-",
    "1-2",
    "- 1",
    "1\t2",
    "/",
    ":",
  )
  for offset in [0, 1, 57, 58, 59, 60, 61, 62, 63, 64, 65] {
    for after in ["", " 12"] { expect_same_as_plain(" ".repeat(offset) + word + after) }
  }
}

test "a block holds up to 32 readings" {
  var readings = List<i16>()
  expect parse_usual("1 ".repeat(100), edit readings)
  expect readings == List.filled(100, i16(1))
}
