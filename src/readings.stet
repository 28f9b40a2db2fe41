// Parses a log's cell of readings, such as "1012 -80 997". This is the plain version, which says
// what vector_readings has to give.

// Appends the readings, and returns false at the first word that isn't one.
pub fn parse(cell: [u8], edit readings: List<i16>) -> Bool {
  claim result == is_valid(cell)
  claim if result { has_appended(cell, old readings, readings) }

  spec words = cell.word_list()
  for word in cell.words() {
    spec done = readings.size - old readings.size

    invariant (old readings).is_prefix_of(readings)
      and done <= words.size
      and _rest.remaining() == words[done..]
    invariant every i in 0..done { parsed_int(words[i]) == Int(readings[old readings.size + i]) }

    number = word.to_int() else return false
    readings.push(i16.of(number) else return false)
  }

  true
}

pub spec fn is_valid(cell: [u8]) -> Bool {
  opaque
  every word in cell.word_list() {
    parsed_int(word) is some(number) and -32_768 <= number <= 32_767
  }
}

// Whether the cell's words are these readings.
pub spec fn spells(cell: [u8], readings: [Int]) -> Bool {
  opaque

  claim if result { is_valid(cell) }

  words = cell.word_list()
  readings.size == words.size and every i in 0..words.size {
    parsed_int(words[i]) == readings[i] and -32_768 <= readings[i] <= 32_767
  }
}

pub spec fn has_appended(cell: [u8], before: [i16], after: [i16]) -> Bool {
  before.is_prefix_of(after) and spells(cell, after[before.size..])
}
