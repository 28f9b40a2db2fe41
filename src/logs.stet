// Parses the couriers' logs. A log is CSV, and each row has a burst of readings with its labels.
// No cell holds a line break, so a log can be cut into parts at any line's end.
part log_format, proofs/decimals, proofs/rows

import csv
import masks
import ./readings as plain_readings
import ./vector_readings { Scanner }

const header = "bike,load_kg,segment,speed_kmh,rate_hz,readings_mg"
const parked_below_kmh = 3.0  // GPS speed wanders, even when the bike stands still.

// Beyond these ranges, a number is a logger's fault. A wild speed would make a street look smooth.
pub type Load = F64 where 0.0 <= it <= 1000.0
pub type Speed = F64 where 0.0 <= it <= 100.0
pub type Rate = F64 where 1.0 <= it <= 100_000.0

// All of a row but its readings.
pub data Row {
  line: Size = 0,
  bike: Text = "",
  load_kg: Load = 0.0,
  segment: Text = "",
  speed_kmh: Speed = 0.0,
  rate_hz: Rate = 1.0,

  // The parser raises this whenever the bike, the load or the segment may have changed.
  edition: Size = 0,
}

pub fn Row.is_parked(self) -> Bool { @speed_kmh < parked_below_kmh }

pub spec fn Row.is_edition_after(self, earlier: Row) -> Bool {
  @edition > earlier.edition
    or (@edition == earlier.edition
      and @bike == earlier.bike
      and identical(@load_kg, earlier.load_kg)
      and @segment == earlier.segment)
}

pub table Problem | message: Str {
  bad_header      | "expected the header bike,load_kg,segment,speed_kmh,rate_hz,readings_mg"
  not_utf8        | "the line isn't UTF-8"
  bad_cells       | "expected six CSV cells"
  no_bike         | "the bike is blank"
  no_segment      | "the segment is blank"
  bad_load        | "load_kg must be a number from 0 to 1000"
  bad_speed       | "speed_kmh must be a number from 0 to 100"
  bad_rate        | "rate_hz must be a number from 1 to 100000"
  bad_reading     | "readings_mg must be whole numbers from -32768 to 32767, with spaces between them"
  no_readings     | "the row has no readings"
}

pub data BadLine { line: Size, problem: Problem }

BadLine is Shown {
  fn text(self) -> Text { "line {@line}: {@problem.message}" }
}

pub fn check_header(line: [u8], number: Size) {
  names = split_quoted(line) catch problem { fail BadLine { line: number, problem } }
  if names.map(name => name.trim()).join(",") != header {
    fail BadLine { line: number, problem: :bad_header }
  }
}

// The labels of most rows fit in this many bytes.
const head_size = 64
const no_head = [u8(0); head_size]

// Parses lines that come after the header, and numbers them from 1. Each row is written over the
// one before, so that a row costs no allocation. Rows as loggers write them take a *quick* path,
// and any others a *slow* one that reads them just the same.
pub type Parser {
  pub readonly row: Row = Row {},  // Its `line` counts blank lines too.
  content: Content = :blank,
  head: [u8; head_size] = no_head,  // of the line that gave `row` its first three labels
  rate_word: u64 = 0,               // from the start of the cell that gave `row` its rate
  scanner: Scanner = Scanner(),
  pub readonly lines: ProofOnly<List<List<u8>>> = proof_only([]),  // all that it has read
}
  claim @row.line == @lines.size and every line in @lines { not line.has('\n') }

  // Neither cache is ever stale.
  claim @row.agrees_with_head(@head) and agrees_with_word(@row.rate_hz, @rate_word)

// What the last line held. The quick path leaves its readings in the scanner.
type Content = blank | parked | quick(count: Size) | slow(List<i16>)

pub fn Parser.new() -> Parser { Parser {} }

// Returns the last line's readings, or none if it was blank. A parked row's are checked, but left
// out.
pub inline fn Parser.readings(self) -> [i16]? {
  claim result == @held()

  match @content {
    :blank => none
    :parked => []
    :quick(count) => @scanner.numbers[..count]
    :slow(readings) => readings[..]
  }
}

pub spec fn Parser.held(self) -> [i16]? {
  match @content {
    :blank => none
    :parked => []
    :quick(count) => @scanner.numbers[..min(count, @scanner.numbers.size)]
    :slow(readings) => readings[..]
  }
}

// Whether the row and the readings are what this line says.
pub spec fn Parser.has_read(self, line: [u8]) -> Bool {
  readings = @held() else return line.trim().size == 0
  line.trim().size > 0
    and @row.edition > 0
    and entry_of(line, @row.line) is some(entry)
    and identical(entry, @row.entry(if @row.speed_kmh < 3.0 { entry.readings } else { readings }))
}

pub spec fn Parser.can_read(self, text: [u8], from: Int, to: Int) -> Bool {
  from == to or (from < to and @scanner.end == to and @scanner.is_scan_of(text, from))
}

// Gets ready to read the lines from `start` up to the last line break, and returns where they end.
pub inline fn Parser.scan(edit self, text: [u8], start: Size) -> Size {
  claim @can_read(text, start, result) and identical(@row, old @row) and @lines == old @lines
  claim start <= result <= text.size and not text[result..].has('\n')

  end = start + (text[start..].find_last('\n') else return start) + 1
  @scanner.scan(text, start, end)
  end
}

// Returns where the next line starts.
pub inline fn Parser.read_line(edit self, text: [u8], at: Size, end: ProofOnly<Size>) -> Size {
  spec line = text[at..next_of(text, at, '\n')]
  proved require at < end and @can_read(text, at, end)
  claim if succeeds {
    result == at + line.size + 1 and @can_read(text, result, end)
  }

  // A line is read as the format says, or else it's a bad one and is refused with its number.
  claim @lines == old @lines + [line]
  claim if succeeds { @has_read(line) }
  claim if fails bad { bad.line == @row.line and is_bad(line, @row.line) }

  // The edition never stays the same when the bike, the load or the segment changes.
  claim @row.is_edition_after(old @row)

  @row.line += 1
  @lines = proof_only(@lines + [line])
  @read_content(text, at) catch problem { fail BadLine { line: @row.line, problem } }
}

inline fn Parser.read_content(edit self, text: [u8], at: Size) -> Size {
  spec whole = text[at..next_of(text, at, '\n')]
  proved require at < @scanner.end and @scanner.is_scan_of(text, at)
  claim if succeeds {
    result == at + whole.size + 1 and @can_read(text, result, old @scanner.end)
  }

  claim if succeeds { @has_read(whole) } else { is_bad(whole, @row.line) }
  claim @row.is_edition_after(old @row) and @row.line == old @row.line

  prove next_of(text[at..], 0, '\n') == whole.size and text[at..][..whole.size] == whole
  prove text[at..].cut('\n').0 == whole
  comma = @read_quick_labels(text[at..]) else @read_unquoted_labels(text[at..].cut('\n').0)
  if comma is some(offset) and @scanner.line_feed_after(text, at + offset) is some(line_feed) {
    proof labels_make_entry(@row, whole)
    proof readings_have_no_quotes(text[at + offset + 1..line_feed])
    @read_quick_readings(text, at + offset, line_feed)
    return line_feed + 1
  }

  line = text[at..].cut('\n').0
  @content = :blank
  if not line.trim().is_empty() {
    readings = @read_line_slowly(line)
    @content = if @row.is_parked() { :parked } else { :slow(readings) }
  }

  at + line.size + 1
}

inline fn Parser.read_quick_readings(edit self, text: [u8], comma: Size, line_feed: Size) {
  proved require @scanner.is_scan_of(text, comma) and 1 <= comma < line_feed < @scanner.end
  proved require @scanner.has_accepted(text, comma, line_feed)
    and plain_readings.is_valid(text[comma + 1..line_feed])
  claim identical(@row, old @row) and @can_read(text, line_feed + 1, old @scanner.end)
  claim fails == (readings_of(text[comma + 1..line_feed]) is none)
  claim if succeeds {
    @held() is some(held)
      and (@row.speed_kmh < 3.0 or readings_of(text[comma + 1..line_feed]) == held)
  }

  cell = text[comma + 1..line_feed]
  if text[comma + 1] <= ' ' and cell.trim().is_empty() { fail Problem.no_readings }
  if @row.is_parked() {
    @content = :parked
  } else {
    count = @scanner.decode(text, comma, line_feed)
    @content = :quick(count)
  }
}

// Returns the position of the comma before the readings, or none if the labels are long, quoted or
// not plain decimals. This never has to search for the end of the line.
inline fn Parser.read_quick_labels(edit self, text: [u8]) -> Size? {
  spec line = text[..next_of(text, 0, '\n')]
  claim @row.is_edition_after(old @row) and @row.line == old @row.line
  claim if succeeds and result is some(comma) {
    comma == comma_of(line, 4) and @row.has_labels_of(line)
  }

  claim if fails { is_bad(line, @row.line) }

  if text.size < head_size + 8 { return none }
  head = head_of(text)
  ends = first_commas(head)
  stop = masks.first_set_bit(masks.bitmask_x64(k => (head[k] == '"') | (head[k] == '\n')))
  if stop <= ends[4] + 1 { return none }
  proof head_has_labels(text, head, ends)
  proof unquoted_is_not_blank(line, @row.line)

  // The bike, the load and the segment are usually those of the row before.
  if masks.first_set_bit(masks.bitmask_x64(k => head[k] != @head[k])) <= ends[2] {
    @head = no_head
    @row.read_setting(text[..ends[0]], text[ends[0] + 1..ends[1]], text[ends[1] + 1..ends[2]])
    @head = head
  } else {
    proof start_alike(head, @head, 2)
  }

  @row.speed_kmh = try quick_speed(text, ends[2] + 1, ends[3])
  if @read_quick_rate(text, ends[3] + 1, ends[4]) { ends[4] } else { none }
}

inline fn quick_speed(text: [u8], from: Int, comma: Int) -> Speed? {
  proved require 0 <= from <= comma <= text.size and from + 8 <= text.size
  claim if result is some(speed) { is_number(number_of(text[from..comma], 0.0, 100.0), speed) }

  Speed.of(try short_decimal(text.load_le64(from), comma - from))
}

// With its comma, the rate's cell is usually in one word, which is usually the last row's. Returns
// false if it's long, or isn't a plain decimal in range.
inline fn Parser.read_quick_rate(edit self, text: [u8], from: Int, comma: Int) -> Bool {
  proved require 0 <= from and from + 8 <= text.size and comma == next_of(text, from, ',')
  claim identical(@row, Row { ..old @row, rate_hz: @row.rate_hz })
  claim if result {
    is_number(number_of(text[from..comma], 1.0, 100_000.0), @row.rate_hz)
  }

  size = comma - from
  if size >= 8 { return false }
  word = text.load_le64(from)
  if (word ^ @rate_word) <<% (56 - 8 * size) == 0 { return true }

  number = short_decimal(word, size) else return false
  rate_hz = Rate.of(number) else return false
  proof word_has_rate(text, from, size, word, rate_hz)
  (@row.rate_hz, @rate_word) = (rate_hz, word)
  true
}

inline fn head_of(text: [u8]) -> [u8; head_size] {
  require text.size >= head_size
  claim every k in 0..head_size { result[k] == text[k] }

  var head = [u8(0); head_size]
  for k in 0..head_size { head[k] = text[k] }
  head
}

// A comma that's missing is at `head_size`.
inline fn first_commas(head: [u8; head_size]) -> [Int; 5] {
  claim every i in 0..5 { result[i] == comma_of(head, i) }

  var commas = masks.bitmask_x64(k => head[k] == ','), ends = [0; 5]
  for i in 0..5 {
    invariant every k in 0..head_size {
      has_bit(commas, k) == (k > comma_of(head, i - 1) and head[k] == ',')
    }

    ends[i] = masks.first_set_bit(commas)
    prove ends[i] == comma_of(head, i)
    commas = masks.clear_first_set_bit(commas)
  }

  ends
}

// Does what `read_quick_labels` does, for labels of any length.
fn Parser.read_unquoted_labels(edit self, line: [u8]) -> Size? {
  claim @row.is_edition_after(old @row) and @row.line == old @row.line
  claim if succeeds {
    if result is some(comma) {
      comma == comma_of(line, 4) and @row.has_labels_of(line)
    } else {
      not is_unquoted(line)
    }
  }

  claim if fails { is_bad(line, @row.line) }

  cells = try split_unquoted(line)
  @read_labels(cells)
  line.size - cells[5].size - 1
}

// Reads any line that isn't blank, and returns its readings.
fn Parser.read_line_slowly(edit self, line: [u8]) -> List<i16> {
  claim @row.is_edition_after(old @row) and @row.line == old @row.line
  claim if succeeds {
    @row.edition > 0 and @row.is_from(entry_of(line, @row.line), result)
  }

  claim if fails { entry_of(line, @row.line) is none }

  if @read_unquoted_labels(line) is some(comma) {
    proof labels_make_entry(@row, line)
    return readings_in(without_quotes(line[comma + 1..]))
  }

  [a, b, c, d, e, f] = split_quoted(line.trim()) else fail Problem.bad_cells
  proof unfold entry_from(@row.line, a, b, c, d, e, f)
  @read_labels([a.bytes, b.bytes, c.bytes, d.bytes, e.bytes, f.bytes])
  readings_in(f)
}

fn Parser.read_labels(edit self, cells: [[u8]; 6]) {
  claim @row.is_edition_after(old @row) and @row.line == old @row.line
  claim if succeeds {
    @row.has_labels(cells[0], cells[1], cells[2], cells[3], cells[4])
  }

  claim if fails {
    not are_labels(cells[0], cells[1], cells[2], cells[3], cells[4])
  }

  (@head, @rate_word) = (no_head, 0)
  @row.read_setting(cells[0], cells[1], cells[2])
  @row.speed_kmh = Speed.of(number_in(cells[3], :bad_speed)) else fail Problem.bad_speed
  @row.rate_hz = Rate.of(number_in(cells[4], :bad_rate)) else fail Problem.bad_rate
}

fn Row.read_setting(edit self, bike: [u8], load: [u8], segment: [u8]) {
  claim @edition > old @edition and @line == old @line and identical(@rate_hz, old @rate_hz)
  claim if succeeds {
    @has_setting(bike, load, segment)
  } else {
    not is_setting(bike, load, segment)
  }

  @edition += 1
  read_name(bike, :no_bike, edit @bike)
  @load_kg = Load.of(number_in(load, :bad_load)) else fail Problem.bad_load
  read_name(segment, :no_segment, edit @segment)
}

fn readings_in(cell: [u8]) -> List<i16> {
  claim if succeeds { readings_of(cell) == result } else { readings_of(cell) is none }

  var readings = List<i16>()
  if not vector_readings.parse(cell, edit readings) { fail Problem.bad_reading }
  if readings.is_empty() { fail Problem.no_readings }
  readings
}

// Splits a line without copying it, or returns none if it needs the CSV library. The last cell is
// most of the line, so it's left to the readings' parser to refuse a comma or a quote inside it.
fn split_unquoted(line: [u8]) -> [[u8]; 6]? {
  claim (result is not none) == is_unquoted(line)
  claim if result is some(cells) {
    is_unquoted(line)
      and cells[5] == line[comma_of(line, 4) + 1..]
      and every i in 0..5 { cells[i] == cell_of(line, i) }
  }

  var cells = [line; 6], rest = line
  for i in 0..5 {
    spec done = comma_of(line, i - 1) + 1

    invariant done <= line.size and rest == line[done..] and every k in 0..done { line[k] != '"' }

    (cell, after) = rest.cut(',')
    if cell.has('"') { return none }
    cells[i] = cell
    rest = try after
  }

  cells[5] = rest
  if rest.starts_with("\"") { none } else { cells }
}

fn split_quoted(content: [u8]) -> List<Text> {
  claim if succeeds { csv_cells(content) == result } else { csv_cells(content) is none }

  csv_cells(content)
    else fail if content.utf8() is none { Problem.not_utf8 } else { Problem.bad_cells }
}

fn csv_cells(content: [u8]) -> List<Text>? {
  strict = csv.repair(try content.utf8(), ',', csv.Leniency { trim_around_quotes: true })
  rows = csv.rows(strict, ',') catch _ { return none }
  rows.flatten()
}

// For readings that have a space before their quotes, which `split_unquoted` doesn't look past.
fn without_quotes(cell: [u8]) -> [u8] {
  trimmed = cell.trim()
  is_quoted = trimmed.size >= 2 and trimmed[0] == '"' and trimmed[trimmed.size - 1] == '"'
  if is_quoted { trimmed[1..trimmed.size - 1] } else { cell }
}

fn read_name(cell: [u8], if_blank: Problem, edit name: Text) {
  claim if succeeds { name_of(cell) == name.bytes } else { name_of(cell) is none }

  trimmed = cell.trim()
  if trimmed.is_empty() { fail if_blank }
  if trimmed == name.bytes { return }
  found = trimmed.utf8() else fail Problem.not_utf8
  name.clear()
  name.add(found)
}

fn number_in(cell: [u8], problem: Problem) -> F64 {
  spec number = decimal_of(cell) else any_decimal(cell)
  claim if succeeds { is_number(number, result) } else { number is none }

  var word = [u8(0); 8]
  if cell.size <= 8 { word[..cell.size].copy_from(cell) }
  short_decimal(word.load_le64(0), cell.size) else any_decimal(cell) else fail problem
}

fn any_decimal(cell: [u8]) -> F64? { cell.trim().to_float() }

const powers_of_ten = [1.0, 1e1, 1e2, 1e3, 1e4, 1e5, 1e6, 1e7]
const each_byte: u64 = 0x0101_0101_0101_0101

// Reads a number such as 14.6 from the first `size` bytes of a word, with no loop to mispredict.
inline fn short_decimal(word: u64, size: Int) -> F64? {
  claim identical(result, if 1 <= size <= 8 { decimal_of(word.le_bytes()[..size]) } else { none })

  // The digits and the power of ten are exact, so their quotient is the nearest float. The library
  // has no claims to prove that with.
  tested claim if result is some(number) { word.le_bytes()[..size].to_float() == number }

  if not (1 <= size <= 8) { return none }
  aligned = (word ^ ('0' * each_byte)) <<% (64 - 8 * size)
  spec cell = word.le_bytes()[..size]
  proof word_is_aligned(word, size, aligned)
  proof aligned_is_decimal(cell, aligned)
  (digits, places) = try without_point(aligned)
  proof digits_have_value(cell, aligned, digits, places)
  proof powers_are_exact(places)
  F64(eight_digits(digits)) / powers_of_ten[places]
}

// Returns a digit in each byte, and how many of them came after the point.
inline fn without_point(aligned: u64) -> (u64, Int)? {
  claim (result is not none) == has_decimal_bytes(aligned) by bits
  claim if result is some((digits, places)) { has_digits_of(aligned, digits, places) } by bits

  // Bit 4 tells a point from a digit. The digits before the point move up into its place.
  marks = aligned & (0x10 * each_byte)
  point = (marks & (0 -% marks)) >> 4
  before = point -% u64(point != 0)
  digits = ((aligned ^ (point *% ('.' ^ '0'))) & ~before) | ((aligned & before) <<% 8)
  is_valid = (((digits +% (0x76 * each_byte)) | digits) & (0x80 * each_byte) == 0)
    & (aligned & (point *% 0xff) == point *% ('.' ^ '0'))
    & (point < 1 << 56)
  if is_valid { (digits, point.leading_zeros() / 8 % 8) } else { none }
}

// Each step joins neighbors, into numbers of two, four and then eight digits.
inline fn eight_digits(digits: u64) -> Int {
  proved require every k in 0..8 { byte_of(digits, k) <= 9 }
  claim result == value_of_bytes(digits, 8)

  twos = (digits *% (10 << 8 | 1)) >> 8 & 0x00ff_00ff_00ff_00ff
  fours = (twos *% (100 << 16 | 1)) >> 16 & 0x0000_ffff_0000_ffff
  Int((fours *% (10_000 << 32 | 1)) >> 32)
}
