// Parses the couriers' logs. A log is CSV, and each row has a burst of readings with its labels.
// No cell holds a line break, so a log can be cut into parts at any line's end.
part proofs/decimals

import csv
import masks
import ./vector_readings { Scanner }

const header = "bike,load_kg,segment,speed_kmh,rate_hz,readings_mg"
const parked_below_kmh = 3.0  // GPS speed wanders, even when the bike stands still.

// Beyond these ranges, a number is a logger's fault. A wild speed would make a street look smooth.
pub type Load = F64 where 0.0 <= it <= 1000.0
pub type Speed = F64 where 0.0 <= it <= 100.0
pub type Rate = F64 where 1.0 <= it <= 100_000.0

// All of a row but its readings.
pub data Row {
  line: Size = 0,
  bike: Text = "",
  load_kg: Load = 0.0,
  segment: Text = "",
  speed_kmh: Speed = 0.0,
  rate_hz: Rate = 1.0,

  // The parser raises this whenever the bike, the load or the segment may have changed.
  edition: Size = 0,
}

pub fn Row.is_parked(self) -> Bool { @speed_kmh < parked_below_kmh }

pub spec fn Row.is_edition_after(self, earlier: Row) -> Bool {
  @edition > earlier.edition
    or (@edition == earlier.edition
      and @bike == earlier.bike
      and identical(@load_kg, earlier.load_kg)
      and @segment == earlier.segment)
}

pub table Problem | message: Str {
  bad_header      | "expected the header bike,load_kg,segment,speed_kmh,rate_hz,readings_mg"
  not_utf8        | "the line isn't UTF-8"
  bad_cells       | "expected six CSV cells"
  no_bike         | "the bike is blank"
  no_segment      | "the segment is blank"
  bad_load        | "load_kg must be a number from 0 to 1000"
  bad_speed       | "speed_kmh must be a number from 0 to 100"
  bad_rate        | "rate_hz must be a number from 1 to 100000"
  bad_reading     | "readings_mg must be whole numbers from -32768 to 32767, with spaces between them"
  no_readings     | "the row has no readings"
}

pub data BadLine { line: Size, problem: Problem }

BadLine is Shown {
  fn text(self) -> Text { "line {@line}: {@problem.message}" }
}

pub fn check_header(line: [u8]) {
  names = split_quoted(line) catch problem { fail BadLine { line: 1, problem } }
  if names.map(name => name.trim()).join(",") != header {
    fail BadLine { line: 1, problem: :bad_header }
  }
}

// The labels of most rows fit in this many bytes.
const head_size = 64
const no_head = [u8(0); head_size]

// Parses lines that come after the header, and numbers them from 1. Each row is written over the
// one before, so that a row costs no allocation.
pub type Parser {
  pub readonly row: Row = Row {},  // Its `line` counts blank lines too.
  content: Content = :blank,
  head: [u8; head_size] = no_head,  // of the line that gave `row` its first three labels
  rate_word: u64 = 0,               // from the start of the cell that gave `row` its rate
  scanner: Scanner = Scanner(),
}
  claim @row.edition > 0 or @head == no_head

// What the last line held. A usual row's readings are in the scanner.
type Content = blank | parked | usual(count: Size) | odd(List<i16>)

pub fn Parser.new() -> Parser { Parser {} }

// Returns the last line's readings, or none if it was blank. A parked row's are checked, but left
// out.
pub inline fn Parser.readings(self) -> [i16]? {
  match @content {
    :blank => none
    :parked => []
    :usual(count) => @scanner.numbers[..count]
    :odd(readings) => readings[..]
  }
}

pub spec fn Parser.can_read(self, text: [u8], from: Int, to: Int) -> Bool {
  from == to or (from < to and @scanner.end == to and @scanner.is_scan_of(text, from))
}

// Gets ready to read the lines from `start` up to the last line break, and returns where they end.
pub inline fn Parser.scan(edit self, text: [u8], start: Size) -> Size {
  claim @can_read(text, start, result) and identical(@row, old @row)

  end = start + (text[start..].find_last('\n') else return start) + 1
  @scanner.scan(text, start, end)
  end
}

// Returns where the next line starts.
pub inline fn Parser.read_line(edit self, text: [u8], at: Size, end: ProofOnly<Size>) -> Size {
  proved require at < end and @can_read(text, at, end)
  claim if succeeds { @can_read(text, result, end) }

  // The edition never stays the same when the bike, the load or the segment changes.
  claim @row.is_edition_after(old @row)
  claim if succeeds and @content is not :blank { @row.edition > 0 }

  @row.line += 1
  @read_content(text, at) catch problem { fail BadLine { line: @row.line, problem } }
}

inline fn Parser.read_content(edit self, text: [u8], at: Size) -> Size {
  proved require at < @scanner.end and @scanner.is_scan_of(text, at)
  claim if succeeds { @can_read(text, result, old @scanner.end) }
  claim @row.is_edition_after(old @row)
  claim if succeeds and @content is not :blank { @row.edition > 0 }

  comma = @read_usual_labels(text[at..]) else @read_unquoted_labels(text[at..].cut('\n').0)
  if comma is some(offset) and @scanner.line_feed_after(text, at + offset) is some(line_feed) {
    cell = text[at + offset + 1..line_feed + 1]
    if cell[0] <= ' ' and cell.trim().is_empty() { fail Problem.no_readings }
    @content = if @row.is_parked() {
      :parked
    } else {
      :usual(@scanner.decode(text, at + offset, line_feed))
    }

    return line_feed + 1
  }

  line = text[at..].cut('\n').0
  @content = :blank
  if not line.trim().is_empty() {
    readings = @read_odd_line(line.trim())
    @content = if @row.is_parked() { :parked } else { :odd(readings) }
  }

  at + line.size + 1
}

// Returns the position of the comma before the readings, or none if the labels are long or odd.
// This never has to search for the end of the line.
inline fn Parser.read_usual_labels(edit self, text: [u8]) -> Size? {
  claim @row.is_edition_after(old @row)
  claim if succeeds and result is not none { @row.edition > 0 }
  claim if succeeds and result is some(comma) {
    1 <= comma < text.cut('\n').0.size and text[comma] == ','
  }

  if text.size < head_size + 8 { return none }
  head = head_of(text)
  ends = first_commas(head)
  stop = masks.first_set_bit(masks.bitmask_x64(k => (head[k] == '"') | (head[k] == '\n')))
  if stop <= ends[4] + 1 { return none }

  // The bike, the load and the segment are usually those of the row before.
  if masks.first_set_bit(masks.bitmask_x64(k => head[k] != @head[k])) <= ends[2] {
    @read_setting(text[..ends[0]], text[ends[0] + 1..ends[1]], text[ends[1] + 1..ends[2]])
    @head = head
  }

  speed = try short_decimal(text.load_le64(ends[2] + 1), ends[3] - ends[2] - 1)
  @row.speed_kmh = try Speed.of(speed)

  // With its comma, the rate's cell is usually in one word, which is usually the last row's.
  rate_size = ends[4] - ends[3] - 1
  if rate_size >= 8 { return none }
  rate_word = text.load_le64(ends[3] + 1)
  if (rate_word ^ @rate_word) <<% (56 - 8 * rate_size) != 0 {
    @row.rate_hz = try Rate.of(try short_decimal(rate_word, rate_size))
    @rate_word = rate_word
  }

  ends[4]
}

inline fn head_of(text: [u8]) -> [u8; head_size] {
  require text.size >= head_size
  claim every k in 0..head_size { result[k] == text[k] }

  var head = [u8(0); head_size]
  for k in 0..head_size { head[k] = text[k] }
  head
}

// A comma that's missing is at `head_size`.
inline fn first_commas(head: [u8; head_size]) -> [Int; 5] {
  claim every i in 0..5 { is_next_comma(head, cell_start(result, i), result[i]) }

  var commas = masks.bitmask_x64(k => head[k] == ','), ends = [0; 5]
  for i in 0..5 {
    invariant every j in 0..i { is_next_comma(head, cell_start(ends, j), ends[j]) }
    invariant every k in 0..head_size {
      has_bit(commas, k) == (k >= cell_start(ends, i) and head[k] == ',')
    }

    ends[i] = masks.first_set_bit(commas)
    commas = masks.clear_first_set_bit(commas)
  }

  ends
}

spec fn cell_start(ends: [Int; 5], i: Int) -> Int {
  if 0 < i <= 5 { ends[i - 1] + 1 } else { 0 }
}

spec fn is_next_comma(head: [u8; head_size], from: Int, comma: Int) -> Bool {
  0 <= min(from, head_size) <= comma <= head_size
    and (comma == head_size or head[comma] == ',')
    and every k in from..comma { head[k] != ',' }
}

// Does what `read_usual_labels` does, for labels of any length.
fn Parser.read_unquoted_labels(edit self, line: [u8]) -> Size? {
  claim if succeeds and result is some(comma) { 1 <= comma < line.size and line[comma] == ',' }

  cells = try split_unquoted(line)
  @read_labels(cells)
  line.size - cells[5].size - 1
}

// Reads any line that isn't blank, and returns its readings.
fn Parser.read_odd_line(edit self, content: [u8]) -> List<i16> {
  if split_unquoted(content) is some(cells) {
    @read_labels(cells)
    return readings_in(cells[5])
  }

  [a, b, c, d, e, f] = split_quoted(content) else fail Problem.bad_cells
  @read_labels([a.bytes, b.bytes, c.bytes, d.bytes, e.bytes, f.bytes])
  readings_in(f)
}

fn Parser.read_labels(edit self, cells: [[u8]; 6]) {
  (@head, @rate_word) = (no_head, 0)
  @read_setting(cells[0], cells[1], cells[2])
  @row.speed_kmh = Speed.of(number_in(cells[3], :bad_speed)) else fail Problem.bad_speed
  @row.rate_hz = Rate.of(number_in(cells[4], :bad_rate)) else fail Problem.bad_rate
}

fn Parser.read_setting(edit self, bike: [u8], load: [u8], segment: [u8]) {
  @row.edition += 1
  read_name(bike, :no_bike, edit @row.bike)
  @row.load_kg = Load.of(number_in(load, :bad_load)) else fail Problem.bad_load
  read_name(segment, :no_segment, edit @row.segment)
}

fn readings_in(cell: [u8]) -> List<i16> {
  var readings = List<i16>()
  if not vector_readings.parse(cell, edit readings) { fail Problem.bad_reading }
  if readings.is_empty() { fail Problem.no_readings }
  readings
}

// Splits a line without copying it, or returns none if it needs the CSV library. The last cell is
// most of the line, so it's left to the readings' parser to refuse a comma or a quote inside it.
fn split_unquoted(content: [u8]) -> [[u8]; 6]? {
  claim if result is some(cells) {
    comma = content.size - cells[5].size - 1
    comma >= 1 and content[comma] == ','
  }

  var cells = [content; 6], rest = content
  for i in 0..5 {
    invariant rest.size <= content.size - i and rest == content[content.size - rest.size..]
    invariant i == 0 or content[content.size - rest.size - 1] == ','

    (cell, after) = rest.cut(',')
    if cell.has('"') { return none }
    cells[i] = cell
    rest = try after
  }

  cells[5] = rest
  if rest.starts_with("\"") { none } else { cells }
}

fn split_quoted(content: [u8]) -> List<Text> {
  text = content.utf8() else fail Problem.not_utf8
  rows = csv.rows(text, ',') catch _ { fail Problem.bad_cells }
  rows.flatten()
}

fn read_name(cell: [u8], if_blank: Problem, edit name: Text) {
  if not cell.is_empty() and cell == name.bytes { return }
  found = cell.trim().utf8() else fail Problem.not_utf8
  if found.is_empty() { fail if_blank }
  name.clear()
  name.add(found)
}

fn number_in(cell: [u8], problem: Problem) -> F64 { cell.trim().to_float() else fail problem }

const powers_of_ten = [1.0, 1e1, 1e2, 1e3, 1e4, 1e5, 1e6, 1e7]
const each_byte: u64 = 0x0101_0101_0101_0101

// Reads a number such as 14.6 from the first `size` bytes of a word, with no loop to mispredict.
inline fn short_decimal(word: u64, size: Int) -> F64? {
  claim identical(result, if 1 <= size <= 8 { decimal_of(word.le_bytes()[..size]) } else { none })

  // The digits and the power of ten are exact, so their quotient is the nearest float. The library
  // has no claims to prove that with.
  tested claim if result is some(number) { word.le_bytes()[..size].to_float() == number }

  if not (1 <= size <= 8) { return none }
  aligned = (word ^ ('0' * each_byte)) <<% (64 - 8 * size)
  spec cell = word.le_bytes()[..size]
  proof word_is_aligned(word, size, aligned)
  proof aligned_is_decimal(cell, aligned)
  (digits, places) = try without_point(aligned)
  proof digits_have_value(cell, aligned, digits, places)
  proof powers_are_exact(places)
  F64(eight_digits(digits)) / powers_of_ten[places]
}

// Returns a digit in each byte, and how many of them came after the point.
inline fn without_point(aligned: u64) -> (u64, Int)? {
  claim (result is not none) == has_decimal_bytes(aligned) by bits
  claim if result is some((digits, places)) { has_digits_of(aligned, digits, places) } by bits

  // Bit 4 tells a point from a digit. The digits before the point move up into its place.
  marks = aligned & (0x10 * each_byte)
  point = (marks & (0 -% marks)) >> 4
  before = point -% u64(point != 0)
  digits = ((aligned ^ (point *% ('.' ^ '0'))) & ~before) | ((aligned & before) <<% 8)
  is_valid = (((digits +% (0x76 * each_byte)) | digits) & (0x80 * each_byte) == 0)
    & (aligned & (point *% 0xff) == point *% ('.' ^ '0'))
    & (point < 1 << 56)
  if is_valid { (digits, point.leading_zeros() / 8 % 8) } else { none }
}

// Each step joins neighbors, into numbers of two, four and then eight digits.
inline fn eight_digits(digits: u64) -> Int {
  proved require every k in 0..8 { byte_of(digits, k) <= 9 }
  claim result == value_of_bytes(digits, 8)

  twos = (digits *% (10 << 8 | 1)) >> 8 & 0x00ff_00ff_00ff_00ff
  fours = (twos *% (100 << 16 | 1)) >> 16 & 0x0000_ffff_0000_ffff
  Int((fours *% (10_000 << 32 | 1)) >> 32)
}

// The number that a cell of up to eight digits spells. One may be a point instead, if it isn't
// last.
spec fn decimal_of(cell: [u8]) -> F64? {
  if not (1 <= cell.size <= 8 and is_decimal(cell)) { return none }
  F64(digits_in(cell)) / F64(pow10(places_in(cell)))
}

spec fn is_decimal(cell: [u8]) -> Bool {
  every i in 0..cell.size {
    cell[i].is_digit()
      or (cell[i] == '.' and i < cell.size - 1 and every j in 0..i { cell[j] != '.' })
  }
}

spec fn places_in(cell: [u8]) -> Int {
  claim 0 <= result <= max(cell.size - 1, 0)

  if cell.find_where(byte => byte == '.') is some(point) { cell.size - 1 - point } else { 0 }
}

spec fn digits_in(cell: [u8]) -> Int {
  claim 0 <= result < pow10(cell.size)

  last = cell.last() else return 0
  earlier = digits_in(cell[..cell.size - 1])
  if '0' <= last <= '9' { 10 * earlier + (last - '0') } else { earlier }
}
