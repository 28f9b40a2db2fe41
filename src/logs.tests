test "rows keep their labels, readings and line numbers" {
  batch = parse_batch("a,12.5,Dam,15,200,1 -2 3\r\n\n b , 0 , Spui ,0,50, 4  +5 ", 2)
  expect batch.readings == [1, -2, 3, 4, 5]
  expect batch.rows.map(row => "{row.line} {row.bike} {row.segment} {row.start}..{row.end}")
    == ["2 a Dam 0..3", "4 b Spui 3..5"]
  expect batch.rows.map(row => (row.load_kg, row.speed_kmh, row.rate_hz))
    == [(12.5, 15.0, 200.0), (0.0, 0.0, 50.0)]
}

test "any cell may be quoted" {
  check_header(`"bike","load_kg","segment","speed_kmh","rate_hz","readings_mg"`)
  expect parse_batch(`a,0,"Dam, ""noord""",15,200,1`, 2).rows[0].segment == `Dam, "noord"`
  expect parse_batch(`a,0,Dam,15,200,"-32768 32767"`, 2).readings == [-32_768, 32_767]
}

test "columns in another order are refused" {
  expect check_header("bike,speed_kmh,segment,load_kg,rate_hz,readings_mg") fails BadLine {
    line: 1,
    problem: :bad_header,
  }
}

fn problem_with(row: [u8]) -> Problem? {
  _ = parse_batch(concat(["a,0,Dam,15,200,1\n", row]), 7) catch e {
    expect e.line == 8
    return e.problem
  }

  none
}

test "a damaged row is refused with its line number" {
  expect problem_with(each("a,0,Dam,15,200", `a,0,"Dam,15,200,1`, `"a",0,Dam,15,200,1,2`))
    == :bad_cells
  expect problem_with(" ,0,Dam,15,200,1") == :no_bike
  expect problem_with("a,0,,15,200,1") == :no_segment
  expect problem_with(concat(["a,0,", [0xff], ",15,200,1"])) == :not_utf8
}

test "a number that's out of range is refused" {
  number = each("", "x", "-1", "nan", "inf", "1e9")
  expect problem_with("a,{number},Dam,15,200,1") == :bad_load
  expect problem_with("a,0,Dam,{number},200,1") == :bad_speed
  expect problem_with("a,0,Dam,15,{number},1") == :bad_rate
  expect problem_with("a,0,Dam,15,0,1") == :bad_rate
}

test "bad readings are refused" {
  expect problem_with("a,0,Dam,15,200,") == :no_readings
  expect problem_with("a,0,Dam,15,200,{each("32768", "-32769", "1.5", "1,2", "-", "1-2")}")
    == :bad_reading
}

test "one changed byte never causes a panic" (position: u8, byte: u8) {
  var text = copy "a,1.5,\"Dam\",15,200,10 -20\nb,0,Spui,9,50,30 40\n".bytes
  text[Int(position) % text.size] = byte
  batch = parse_batch(text, 2) catch _ { return }
  expect batch.rows.all(row => row.start < row.end <= batch.readings.size)
}
