import random

// Numbers of one to five digits, as a logger writes them. With `digits: 1` they're packed densely.
fn scannable_cell(seed: u32, count: u8, digits: Int) -> (Text, List<i16>) {
  var rng = random.new(seed)
  numbers = List.filled_by(count, _ => {
    size = rng.below(min(10.pow(1 + rng.below(digits)), 32_768))
    i16(if rng.below(4) == 0 { -size } else { size })
  })

  (numbers.map(number => "{number}").join(" "), numbers)
}

// Returns what the vector code reads by itself, in a scanner that has garbage from an earlier scan.
fn scanned(cell: Str, offset: Size = 0) -> List<i16> {
  var scanner = Scanner()
  garbage = "-12 3-x45678 ".repeat(200) + "\n"
  scanner.scan(garbage, 0, garbage.size)

  text = garbage[..offset] + "9,{cell}\n"
  scanner.scan(text, offset, text.size)
  expect scanner.line_feed_after(text, offset + 1) == text.size - 1
  count = scanner.decode(text, offset + 1, text.size - 1)
  scanner.numbers[..count].list()
}

test "the vector code reads a scannable cell by itself" (
  seed: u32,
  count: u8,
  digits: u8,
  offset: u8,
) {
  (cell, numbers) = scannable_cell(seed, count, 1 + digits % 5)
  expect scanned(each("", "  ") + cell + each("", " ", "\r"), offset) == numbers
}

fn expect_same_as_plain(cell: [u8]) {
  var fast: List<i16> = [7], slow: List<i16> = [7]
  expect parse(cell, edit fast) == plain.parse(cell, edit slow)
  expect fast == slow
}

test "a cell with one changed byte reads as in the plain version" (seed: u32, at: u8, byte: u8) {
  var cell = scannable_cell(seed, 60, 5).0.into_bytes()
  cell[Int(at) % cell.size] = byte
  expect_same_as_plain(cell)
}

test "an awkward word reads as in the plain version, on either side of a window's edge" {
  word = each(
    "-9999",
    "0007",
    "-0",
    "10000",
    "-32768",
    "32768",
    "-32769",
    "000001",
    "100000",
    "1\r2",
    "1\n2",
    "+5",
    "-",
    "--1",
    "1-",
    "1-2",
    "- 1",
    "1\t2",
    "/",
    ":",
  )
  for offset in [0, 1, 55, 56, 57, 58, 59, 60, 61, 62, 63, 64, 65] {
    for after in ["", " 12"] { expect_same_as_plain(" ".repeat(offset) + word + after) }
  }
}

test "a window holds up to 32 readings, and a row any number of windows" {
  count = each(100, 5000)
  expect scanned("1 ".repeat(count)) == List.filled(count, i16(1))
}
