// Parses the couriers' logs. A log is CSV, and each row has a burst of readings with its labels.
// No cell holds a line break, so a log can be cut into batches at any line's end.
import csv
import ./vector_readings

const header = "bike,load_kg,segment,speed_kmh,rate_hz,readings_mg"

// Beyond these ranges, a number is a logger's fault. A wild speed would make a street look smooth.
pub type Load = F64 where 0.0 <= it <= 1000.0
pub type Speed = F64 where 0.0 <= it <= 100.0
pub type Rate = F64 where 1.0 <= it <= 100_000.0

pub data Row {
  line: Size,
  bike: Text,
  load_kg: Load,
  segment: Text,
  speed_kmh: Speed,
  rate_hz: Rate,
  start: Size,  // where its readings are in the batch
  end: Size,
}

pub data Batch { rows: List<Row> = [], readings: List<i16> = [] }

pub table Problem | message: Str {
  bad_header      | "expected the header bike,load_kg,segment,speed_kmh,rate_hz,readings_mg"
  not_utf8        | "the line isn't UTF-8"
  bad_cells       | "expected six CSV cells"
  no_bike         | "the bike is blank"
  no_segment      | "the segment is blank"
  bad_load        | "load_kg must be a number from 0 to 1000"
  bad_speed       | "speed_kmh must be a number from 0 to 100"
  bad_rate        | "rate_hz must be a number from 1 to 100000"
  bad_reading     | "readings_mg must be whole numbers from -32768 to 32767, with spaces between them"
  no_readings     | "the row has no readings"
}

pub data BadLine { line: Size, problem: Problem }

BadLine is Shown {
  fn text(self) -> Text { "line {@line}: {@problem.message}" }
}

pub fn check_header(line: [u8]) {
  names = split_quoted(line) catch problem { fail BadLine { line: 1, problem } }
  if names.map(name => name.trim()).join(",") != header {
    fail BadLine { line: 1, problem: :bad_header }
  }
}

// Parses some whole lines that come after the header. `first_line` is the number of the first.
pub fn parse_batch(text: [u8], first_line: Size) -> Batch {
  var batch = Batch {}, line = first_line
  for content in text.split('\n') {
    batch.add_line(content.trim(), line) catch problem { fail BadLine { line, problem } }
    line += 1
  }

  batch
}

fn Batch.add_line(edit self, content: [u8], line: Size) {
  if content.is_empty() { return }
  if split_unquoted(content) is some(cells) { return @add_row(cells, line) }
  [a, b, c, d, e, f] = split_quoted(content) else fail Problem.bad_cells
  @add_row([a.bytes, b.bytes, c.bytes, d.bytes, e.bytes, f.bytes], line)
}

fn Batch.add_row(edit self, cells: [[u8]; 6], line: Size) {
  bike = name_in(cells[0]) else fail Problem.no_bike
  load_kg = Load.of(number_in(cells[1], :bad_load)) else fail Problem.bad_load
  segment = name_in(cells[2]) else fail Problem.no_segment
  speed_kmh = Speed.of(number_in(cells[3], :bad_speed)) else fail Problem.bad_speed
  rate_hz = Rate.of(number_in(cells[4], :bad_rate)) else fail Problem.bad_rate

  start = @readings.size
  if not vector_readings.parse(cells[5], edit @readings) { fail Problem.bad_reading }
  if @readings.size == start { fail Problem.no_readings }
  @rows.push(Row { line, bike, load_kg, segment, speed_kmh, rate_hz, start, end: @readings.size })
}

// Splits a line without copying it, or returns none if it needs the CSV library. The last cell is
// most of the line, so it's left to the readings' parser to refuse a comma or a quote inside it.
fn split_unquoted(content: [u8]) -> [[u8]; 6]? {
  var cells = [content; 6], rest = content
  for i in 0..5 {
    (cell, after) = rest.cut(',')
    if cell.has('"') { return none }
    cells[i] = cell
    rest = try after
  }

  cells[5] = rest
  if rest.starts_with("\"") { none } else { cells }
}

fn split_quoted(content: [u8]) -> List<Text> {
  text = content.utf8() else fail Problem.not_utf8
  rows = csv.rows(text, ',') catch _ { fail Problem.bad_cells }
  rows.flatten()
}

// Returns none for a blank cell.
fn name_in(cell: [u8]) -> Text? {
  name = cell.trim().utf8() else fail Problem.not_utf8
  if name.is_empty() { none } else { name }
}

fn number_in(cell: [u8], problem: Problem) -> F64 { cell.trim().to_float() else fail problem }
