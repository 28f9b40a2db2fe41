// The terms and lemmas that prove that the parser reads rows as log_format says.
part of logs

spec fn Row.has_setting(self, bike: [u8], load: [u8], segment: [u8]) -> Bool {
  @edition > 0
    and name_of(bike) == @bike.bytes
    and name_of(segment) == @segment.bytes
    and is_number(number_of(load, 0.0, 1000.0), @load_kg)
}

spec fn is_number(found: F64?, number: F64) -> Bool {
  found is some(value) and identical(value, number)
}

spec fn Row.has_labels(
  self,
  bike: [u8],
  load: [u8],
  segment: [u8],
  speed: [u8],
  rate: [u8],
) -> Bool {
  @has_setting(bike, load, segment)
    and is_number(number_of(speed, 0.0, 100.0), @speed_kmh)
    and is_number(number_of(rate, 1.0, 100_000.0), @rate_hz)
}

spec fn Row.has_labels_of(self, line: [u8]) -> Bool {
  is_unquoted(line)
    and @has_labels(
      cell_of(line, 0),
      cell_of(line, 1),
      cell_of(line, 2),
      cell_of(line, 3),
      cell_of(line, 4),
    )
}

// A cache that lacks its commas is empty, and matches no row.
spec fn Row.agrees_with_head(self, head: [u8]) -> Bool {
  comma_of(head, 2) == head.size
    or @has_setting(cell_of(head, 0), cell_of(head, 1), cell_of(head, 2))
}

spec fn agrees_with_word(rate_hz: F64, word: u64) -> Bool {
  opaque
  bytes = word.le_bytes()
  size = next_of(bytes, 0, ',')
  size == 8 or is_number(number_of(bytes[..size], 1.0, 100_000.0), rate_hz)
}

spec fn are_commas(ends: [Int; 5], line: [u8]) -> Bool {
  0 <= ends[0] < ends[1] < ends[2] < ends[3] < ends[4] < line.size
    and comma_of(line, 0) == ends[0]
    and comma_of(line, 1) == ends[1]
    and comma_of(line, 2) == ends[2]
    and comma_of(line, 3) == ends[3]
    and comma_of(line, 4) == ends[4]
}

spec fn are_cells(ends: [Int; 5], text: [u8], line: [u8]) -> Bool {
  are_commas(ends, line)
    and ends[4] < text.size
    and cell_of(line, 0) == text[..ends[0]]
    and cell_of(line, 1) == text[ends[0] + 1..ends[1]]
    and cell_of(line, 2) == text[ends[1] + 1..ends[2]]
    and cell_of(line, 3) == text[ends[2] + 1..ends[3]]
    and cell_of(line, 4) == text[ends[3] + 1..ends[4]]
}

proof fn start_alike(a: [u8], b: [u8], index: Int) {
  require comma_of(a, index) < min(a.size, b.size),
    every k in 0..comma_of(a, index) + 1 { a[k] == b[k] }
  decreases max(index + 1, 0)
  claim every i in 0..index + 1 {
    comma_of(b, i) == comma_of(a, i) and cell_of(b, i) == cell_of(a, i)
  }

  if index < 0 { return }
  start_alike(a, b, index - 1)
}

proof fn head_has_labels(text: [u8], head: [u8], ends: [Int; 5]) {
  spec line = text[..next_of(text, 0, '\n')]

  require head.is_prefix_of(text),
    ends[4] + 1 < head.size,
    every i in 0..5 { ends[i] == comma_of(head, i) }
  require every k in 0..ends[4] + 2 { head[k] != '"' and head[k] != '\n' }

  claim are_cells(ends, text, head), are_cells(ends, text, line), is_unquoted(line)
  claim ends[4] == next_of(text, ends[3] + 1, ',')

  start_alike(head, line, 4)
}

proof fn word_has_rate(text: [u8], from: Int, size: Int, word: u64, rate_hz: F64) {
  require 0 <= from, from + 8 <= text.size, 0 <= size < 8, from + size == next_of(text, from, ',')
  require (text.load_le64(from) ^ word) <<% (56 - 8 * size) == 0
  claim agrees_with_word(rate_hz, word)
    == is_number(number_of(text[from..from + size], 1.0, 100_000.0), rate_hz)

  loaded_word_has_bytes(text, from)
  low_bytes_agree(text.load_le64(from), word, size)
  prove every k in 0..size + 1 { word.le_bytes()[k] == text[from + k] }
}

proof fn low_bytes_agree(a: u64, b: u64, size: Int) {
  require 0 <= size < 8, (a ^ b) <<% (56 - 8 * size) == 0
  claim every k in 0..8 { k > size or byte_of(a, k) == byte_of(b, k) } by { cases size }
}

spec fn Row.is_from(self, entry: Entry?, readings: [i16]?) -> Bool {
  if readings is some(all) {
    entry is some(found) and identical(found, @entry(all))
  } else {
    entry is none
  }
}

proof fn labels_make_entry(row: Row, line: [u8]) {
  require row.has_labels_of(line)
  claim row.is_from(entry_of(line, row.line), readings_of(last_cell_of(line)))
}

proof fn readings_have_no_quotes(cell: [u8]) {
  require cell.size <= Size.max_items(), plain_readings.is_valid(cell)
  claim without_quotes(cell) == cell
}

spec fn are_labels(bike: [u8], load: [u8], segment: [u8], speed: [u8], rate: [u8]) -> Bool {
  is_setting(bike, load, segment)
    and number_of(speed, 0.0, 100.0) is not none
    and number_of(rate, 1.0, 100_000.0) is not none
}

spec fn is_setting(bike: [u8], load: [u8], segment: [u8]) -> Bool {
  name_of(bike) is not none
    and number_of(load, 0.0, 1000.0) is not none
    and name_of(segment) is not none
}

proof fn unquoted_is_not_blank(line: [u8], number: Int) {
  require is_unquoted(line)
  claim line.trim().size > 0
  claim entry_of(line, number) is none
    or are_labels(
      cell_of(line, 0),
      cell_of(line, 1),
      cell_of(line, 2),
      cell_of(line, 3),
      cell_of(line, 4),
    )
}

pub proof fn number_is_only_a_label(line: [u8], number: Int) {
  claim if entry_of(line, 0) is some(row) {
    entry_of(line, number) is some(other) and identical(other, Entry { ..row, line: number })
  } else {
    entry_of(line, number) is none
  }
}
