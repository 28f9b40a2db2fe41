import random
import ./passes { Recorder }
import ./plain_passes
import ./rides { any_rows }

// Parses the lines as if the header came before them. The blank ones after them let the last row's
// labels be read by the quick path.
fn rows_in(text: [u8]) -> List<(Row, List<i16>)> {
  var parser = Parser(), rows = List<(Row, List<i16>)>()
  padded = concat(["\n", text, "\n".repeat(2 * head_size)])
  end = parser.scan(padded, 0)
  var at = 0
  while at < end {
    at = parser.read_line(padded, at, proof_only(end))
    if parser.readings() is some(readings) {
      rows.push((Row { ..parser.row, edition: 0 }, readings.list()))
    }
  }

  rows
}

test "rows keep their labels, readings and line numbers" {
  rows = rows_in("a,12.5,Dam,15,200,1 -2 3\r\n\n b , 0 , Spui ,4,50, 4  +5 ")
  expect rows.map(((row, readings)) => "{row.line} {row.bike} {row.segment} {readings}")
    == ["2 a Dam [1, -2, 3]", "4 b Spui [4, 5]"]
  expect rows.map(((row, _)) => (row.load_kg, row.speed_kmh, row.rate_hz))
    == [(12.5, 15.0, 200.0), (0.0, 4.0, 50.0)]
}

test "a line that hasn't ended is left for later" {
  var parser = Parser(), recorder = Recorder(1000)
  expect recorder.record("a,0,Dam,15,200,1\na,0,Da", 0, edit parser) == 17
  expect recorder.record("a,0,Da", 0, edit parser) == 0
  expect parser.row.line == 1
}

test "any cell may be quoted" {
  check_header(`"bike","load_kg","segment","speed_kmh","rate_hz","readings_mg"`, 1)
  expect rows_in(`a,0,"Dam, ""noord""",15,200,1`)[0].0.segment == `Dam, "noord"`
  expect rows_in(`a,0,Dam,15,200,"-32768 32767"`)[0].1 == [-32_768, 32_767]
}

test "columns in another order are refused" {
  expect check_header("bike,speed_kmh,segment,load_kg,rate_hz,readings_mg", 1) fails BadLine {
    line: 1,
    problem: :bad_header,
  }
}

fn problem_with(row: [u8]) -> Problem? {
  _ = rows_in(concat(["a,0,Dam,15,200,1\n", row])) catch e {
    expect e.line == 3
    return e.problem
  }

  none
}

test "a damaged row is refused with its line number" {
  expect problem_with(each("a,0,Dam,15,200", `a,0,"Dam,15,200,1`, `"a",0,Dam,15,200,1,2`))
    == :bad_cells
  expect problem_with(" ,0,Dam,15,200,1") == :no_bike
  expect problem_with("a,0,,15,200,1") == :no_segment
  expect problem_with(concat(["a,0,", [0xff], ",15,200,1"])) == :not_utf8
}

test "a number that's out of range is refused" {
  number = each("", "x", "-1", "nan", "inf", "1e9")
  expect problem_with("a,{number},Dam,15,200,1") == :bad_load
  expect problem_with("a,0,Dam,{number},200,1") == :bad_speed
  expect problem_with("a,0,Dam,15,{number},1") == :bad_rate
  expect problem_with("a,0,Dam,15,0,1") == :bad_rate
}

test "bad readings are refused" {
  expect problem_with("a,0,Dam,15,200,") == :no_readings
  expect problem_with("a,0,Dam,15,200,{each("32768", "-32769", "1.5", "1,2", "-", "1-2")}")
    == :bad_reading
}

test "one changed byte never causes a panic" (position: u8, byte: u8) {
  var text = copy "a,1.5,\"Dam\",15,200,10 -20\nb,0,Spui,9,50,30 40\n".bytes
  text[Int(position) % text.size] = byte
  rows = rows_in(text) catch _ { return }
  expect rows.all(((row, readings)) => row.is_parked() or not readings.is_empty())
}

test "a parked row's readings are checked too" {
  expect rows_in("a,0,Dam,2.9,200,1 -32768")[0].1 == []
  expect problem_with("a,0,Dam,0,200,1 {each("32768", "-32769", "1.5", "-", "1-2")}")
    == :bad_reading
}

fn expect_same_as_plain(text: [u8]) {
  bursts = plain_passes.bursts_in(text) catch expected {
    _ = rows_in(text) catch found {
      expect found == expected
      return
    }

    panic("it accepted {expected}")
  }

  expect rows_in(text) == bursts.map(
    burst => (burst.row, if burst.row.speed_kmh < 3.0 { List<i16>() } else { copy burst.readings })
  )
}

test "rows with a few changed bytes are read or refused as in the plain version" (seed: u32) {
  var rng = random.new(seed)
  var text = any_rows(edit rng).first_items(6).join("\n").into_bytes()
  for _ in 0..rng.below(4) {
    at = rng.below(text.size + 1)
    byte = rng.choice(concat([" ,.-+\"\r\n\t0019e", [0xc3]])) else panic("there's a choice")
    if at < text.size and rng.below(2) == 0 { text[at] = byte } else { text.insert(at, byte) }
  }

  expect_same_as_plain(text)
}

fn decimal_in(cell: Str) -> F64? {
  short_decimal(concat([cell, ",1.2,345"]).load_le64(0), cell.size)
}

test "a short decimal is read exactly" (whole: u16, fraction: u8) {
  cell = each("{whole}", "{whole}.{fraction % 10}", "{whole % 1000}.{fraction.zero_pad(4)}")
  expect decimal_in(cell) is not none and decimal_in(cell) == cell.to_float()
  expect decimal_in(each("", ".", "1.", "1.2.3", "1e2", "-1", "123456789")) is none
}

test "every speed of up to two places is read as the library reads it" {
  places = each(0, 1, 2)
  for hundredths in 0..=10_000 {
    cell = (F64(hundredths) / 100.0).to_fixed(places)
    expect decimal_in(cell) is not none and decimal_in(cell) == cell.to_float()
  }
}

test "no byte makes a short decimal differ from the library's" {
  for (before, after) in [
    ("", ""),
    ("", "5"),
    ("1", "5"),
    ("1.", "5"),
    ("123", "4.56"),
    ("9", ""),
  ] {
    for byte in 0..256 {
      cell = concat([before, [u8(byte)], after])
      if short_decimal(cell.load_le64_padded(), cell.size) is some(number) {
        expect cell.to_float() == number
      }
    }
  }
}

test "a row isn't given the labels of an earlier one that starts alike" {
  between = each(
    `"b",0,Spui,9,1,1`,
    "b,0,{"Spui".repeat(20)},9,1,1",
    "a,0,Dam ,9,1,1",
    "a,0,Dam2,9,1,1",
    "a,0,Dam,9,2e0,1",
    "a,0,Dam,9,11,1",
    "a,0,Dam,9,\u{0}1,1",
  )
  expect_same_as_plain("a,0,Dam,9,1,1\n{between}\na,0,Dam,9,1,1")
}

test "labels of any length are read as in the plain version" {
  for size in 45..60 {
    for cell in ["1", `"1"`, "", " "] { expect_same_as_plain("a,0,{"x".repeat(size)},9,1,{cell}") }
  }
}

test "a long text, with a long line in it, is read as in the plain version" {
  var rng = random.new(1), rows = List<Text>()
  for _ in 0..20 { rows.append(any_rows(edit rng)) }
  rows.insert(rows.size / 2, "a,0,Dam,9,1,{"1 -20 300 ".repeat(4096)}")
  expect_same_as_plain(rows.join("\n"))
}
