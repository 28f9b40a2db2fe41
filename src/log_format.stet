// What the lines of a log mean. The parser is proved to read exactly this, by any of its paths.
part of logs

pub spec data Entry {
  line: Int,
  bike: List<u8>,
  load_kg: F64,
  segment: List<u8>,
  speed_kmh: F64,
  rate_hz: F64,
  readings: List<i16>,
  is_before_stop: Bool = false,  // No line says this. It's set when the bike's rides are made.
}

pub spec fn Entry.is_parked(self) -> Bool { @speed_kmh < 3.0 }

// All that's kept of a parked row is which bike stopped, and where in the log.
pub spec fn stop_at(line: Int, bike: [u8]) -> Entry {
  Entry { line, bike, load_kg: 0.0, segment: [], speed_kmh: 0.0, rate_hz: 1.0, readings: [] }
}

pub spec fn Row.entry(self, readings: [i16]) -> Entry {
  Entry {
    line: @line,
    bike: @bike.bytes,
    load_kg: @load_kg,
    segment: @segment.bytes,
    speed_kmh: @speed_kmh,
    rate_hz: @rate_hz,
    readings,
  }
}

pub spec fn text_of(lines: [[u8]]) -> [u8] { lines.flat_map(line => line + ['\n']) }

pub spec fn entries_in(lines: [[u8]], lines_before: Int) -> [Entry] {
  decreases lines.size

  last = lines.last() else return []
  earlier = entries_in(lines[..lines.size - 1], lines_before)
  if last.trim().size == 0 { return earlier }
  row = entry_of(last, lines_before + lines.size) else return earlier
  earlier + [if row.is_parked() { stop_at(row.line, row.bike) } else { row }]
}

// Returns none unless the line is a parked row.
pub spec fn parked_bike(line: [u8]) -> [u8]? {
  if line.trim().size > 0 and entry_of(line, 0) is some(row) and row.is_parked() {
    row.bike[..]
  } else {
    none
  }
}

// Any parked row may be swapped for another of the same bike, and the log has the same entries.
pub proof fn parked_rows_are_ignored(lines: [[u8]], changed: [[u8]], lines_before: Int) {
  require lines.size == changed.size
  require every i in 0..lines.size {
    lines[i] == changed[i]
      or (parked_bike(lines[i]) is some(bike) and parked_bike(changed[i]) == bike)
  }

  decreases lines.size
  claim identical(entries_in(lines, lines_before), entries_in(changed, lines_before))

  if lines.size > 0 {
    number_is_only_a_label(lines[lines.size - 1], lines_before + lines.size)
    parked_rows_are_ignored(lines[..lines.size - 1], changed[..lines.size - 1], lines_before)
  }
}

pub spec fn are_good(lines: [[u8]]) -> Bool {
  every line in lines { not is_bad(line, 0) }
}

// Whether the last line is the first bad one.
pub spec fn end_badly(lines: [[u8]]) -> Bool {
  lines.last() is some(last) and is_bad(last, 0) and are_good(lines[..lines.size - 1])
}

pub spec fn is_bad(line: [u8], number: Int) -> Bool {
  line.trim().size > 0 and entry_of(line, number) is none
}

// Returns none for a line that has to be refused, unless it's blank.
pub spec fn entry_of(line: [u8], number: Int) -> Entry? {
  opaque
  if is_unquoted(line) {
    entry_from(
      number,
      cell_of(line, 0),
      cell_of(line, 1),
      cell_of(line, 2),
      cell_of(line, 3),
      cell_of(line, 4),
      last_cell_of(line),
    )
  } else if line.trim().size <= Size.max_items()
      and csv_cells(line.trim()) is some(cells)
      and cells.size == 6 {
    entry_from(number, cells[0], cells[1], cells[2], cells[3], cells[4], cells[5])
  } else {
    none
  }
}

spec fn entry_from(
  line: Int,
  bike: [u8],
  load: [u8],
  segment: [u8],
  speed: [u8],
  rate: [u8],
  readings: [u8],
) -> Entry? {
  opaque
  Entry {
    line,
    bike: try name_of(bike),
    load_kg: try number_of(load, 0.0, 1000.0),
    segment: try name_of(segment),
    speed_kmh: try number_of(speed, 0.0, 100.0),
    rate_hz: try number_of(rate, 1.0, 100_000.0),
    readings: try readings_of(readings),
  }
}

spec fn name_of(cell: [u8]) -> [u8]? {
  opaque
  if cell.trim().size > 0 and is_utf8(cell.trim()) { cell.trim() } else { none }
}

spec fn number_of(cell: [u8], least: F64, most: F64) -> F64? {
  opaque
  if cell.size > Size.max_items() { return none }  // Only a proof's list can be that long.
  number = try (decimal_of(cell) else any_decimal(cell))
  if least <= number <= most { number } else { none }
}

spec fn readings_of(cell: [u8]) -> [i16]? {
  opaque
  if cell.word_list().size == 0 or not plain_readings.is_valid(cell) { return none }
  cell.word_list().map(word => i16((parsed_int(word) else 0).clamp(-32_768, 32_767)))
}

// There's no quote in the five labels, or straight after them.
spec fn is_unquoted(line: [u8]) -> Bool {
  comma_of(line, 4) < line.size
    and every i in 0..min(comma_of(line, 4) + 2, line.size) { line[i] != '"' }
}

spec fn cell_of(line: [u8], index: Int) -> [u8] {
  line[min(comma_of(line, index - 1) + 1, line.size)..max(comma_of(line, index), 0)]
}

spec fn last_cell_of(line: [u8]) -> [u8] {
  cell = line[min(comma_of(line, 4) + 1, line.size)..]
  if cell.size <= Size.max_items() { without_quotes(cell) } else { cell }
}

// Where a cell ends. A comma that's missing is at the end of the line.
spec fn comma_of(line: [u8], index: Int) -> Int {
  decreases max(index + 1, 0)
  claim min(max(index, -1), line.size) <= result <= line.size

  if index < 0 {
    -1
  } else {
    next_of(line, min(comma_of(line, index - 1) + 1, line.size), ',')
  }
}

pub spec fn next_of(text: [u8], from: Int, byte: u8) -> Int {
  opaque

  require 0 <= from <= text.size
  decreases text.size - from
  claim from <= result <= text.size and (result == text.size or text[result] == byte)
  claim every i in from..result { text[i] != byte }

  if from == text.size or text[from] == byte { from } else { next_of(text, from + 1, byte) }
}

// The number that a cell of up to eight digits spells. One may be a point instead, if it isn't
// last.
spec fn decimal_of(cell: [u8]) -> F64? {
  if not (1 <= cell.size <= 8 and is_decimal(cell)) { return none }
  F64(digits_in(cell)) / F64(pow10(places_in(cell)))
}

spec fn is_decimal(cell: [u8]) -> Bool {
  every i in 0..cell.size {
    cell[i].is_digit()
      or (cell[i] == '.' and i < cell.size - 1 and every j in 0..i { cell[j] != '.' })
  }
}

spec fn places_in(cell: [u8]) -> Int {
  claim 0 <= result <= max(cell.size - 1, 0)

  if cell.find_where(byte => byte == '.') is some(point) { cell.size - 1 - point } else { 0 }
}

spec fn digits_in(cell: [u8]) -> Int {
  claim 0 <= result < pow10(cell.size)

  last = cell.last() else return 0
  earlier = digits_in(cell[..cell.size - 1])
  if '0' <= last <= '9' { 10 * earlier + (last - '0') } else { earlier }
}
