// The lemmas that prove that a scannable row's runs of digits are the plain version's words.
part of vector_readings

proof fn numbers_join(text: [u8], from: Int, middle: Int, to: Int, exact_to: Int) {
  require from <= middle <= to
  decreases to - middle
  claim decoded(text, from, to, exact_to)
    == decoded(text, from, middle, exact_to) + decoded(text, middle, to, exact_to)
  claim if every p in middle..to { not ends_run(text, p) } { runs_in(text, middle, to) == 0 }

  if middle < to { numbers_join(text, from, middle, to - 1, exact_to) }
}

proof fn word_has_value(text: [u8], from: Int, end: Int) {
  spec start = from + Int(is_at(text, from, '-'))

  require 0 <= from,
    start < end <= text.size,
    not is_digit_at(text, from - 1),
    not is_at(text, from - 1, '-')
  require every p in start..end { is_digit_at(text, p) }

  claim parsed_int(text[from..end]) == number_at(text, end - 1)
}

proof fn space_is_skipped(cell: [u8]) {
  require cell.size > 0, cell[0] is ' ' | '\r'
  claim cell.word_list() == cell[1..].word_list()
}

proof fn scannable_byte(text: [u8], comma: Int, line_feed: Int, p: Int) {
  require is_scannable(text, comma, line_feed), comma < p < line_feed
  claim is_digit_at(text, p)
    or text[p] is ' ' | '\r'
    or (text[p] == '-' and is_digit_at(text, p + 1) and not is_digit_at(text, p - 1))
  claim if is_digit_at(text, p) { -32_768 <= number_at(text, p) <= 32_767 }
}

// `from` isn't inside a word.
proof fn rest_is_spelled(text: [u8], comma: Int, line_feed: Int, from: Int) {
  require is_scannable(text, comma, line_feed), comma < from <= line_feed
  require text[from] is ' ' | '\r' | '\n' or text[from - 1] is ' ' | '\r' | ','
  decreases line_feed - from
  claim plain.spells(text[from..line_feed], numbers_in(text, from, line_feed))

  if from == line_feed { return }
  cell = text[from..line_feed]
  if text[from] is ' ' | '\r' {
    rest_is_spelled(text, comma, line_feed, from + 1)
    numbers_join(text, from, from + 1, line_feed, line_feed)
    space_is_skipped(cell)
    return
  }

  end = first_gap(text, from + Int(is_at(text, from, '-')))
  scannable_byte(text, comma, line_feed, end - 1)
  rest_is_spelled(text, comma, line_feed, end)
  word_has_value(text, from, end)
  numbers_join(text, from, from, end - 1, line_feed)
  numbers_join(text, from, end, line_feed, line_feed)
}

proof fn row_is_spelled(text: [u8], comma: Int, line_feed: Int) {
  require is_scannable(text, comma, line_feed)
  claim plain.spells(text[comma + 1..line_feed], numbers_in(text, comma, line_feed))

  rest_is_spelled(text, comma, line_feed, comma + 1)
  numbers_join(text, comma, comma + 1, line_feed, line_feed)
}
