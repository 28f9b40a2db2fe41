// Parses a log's cell of readings, such as "1012 -80 997". This is the plain version, which says
// what vector_readings has to give.

// Appends the readings, and returns false at the first word that isn't one.
pub fn parse(cell: [u8], edit readings: List<i16>) -> Bool {
  for word in cell.words() {
    number = word.to_int() else return false
    readings.push(i16.of(number) else return false)
  }

  true
}
