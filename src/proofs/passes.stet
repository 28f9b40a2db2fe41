// The terms and lemmas that prove that the recorder keeps to pass_rules.
part of passes

spec fn are_bursts_of(bursts: [Burst], rows: [Entry]) -> Bool {
  bursts.size == rows.size and every i in 0..rows.size {
    bursts[i].line == rows[i].line
      and bursts[i].size == rows[i].readings.size
      and identical(bursts[i].speed_kmh, rows[i].speed_kmh)
      and identical(bursts[i].meters, meters_of(rows[i]))
  }
}

spec fn OpenPass.ride(self) -> Ride {
  Ride { segment: @segment.bytes, min_load_kg: @setup.min_load_kg, rows: @rows }
}

proof fn later_rows_move_nothing(position: Position, rows: [Entry], count: Int, index: Int) {
  require 0 <= count <= rows.size,
    position.is_at(rows[..count], index),
    index < readings_in(rows[..count]).size
  decreases rows.size - count
  claim position.is_at(rows, index)

  if count < rows.size { later_rows_move_nothing(position, rows, count + 1, index) }
}

proof fn only_lines_are_renumbered(rows: [Entry], lines_before: Int) {
  decreases rows.size
  claim readings_in(renumbered(rows, lines_before)) == readings_in(rows)
  claim identical(sums_of(renumbered(rows, lines_before)), sums_of(rows))

  if rows.size == 0 { return }
  only_lines_are_renumbered(rows[..rows.size - 1], lines_before)
  prove identical(
    renumbered(rows, lines_before)[..rows.size - 1],
    renumbered(rows[..rows.size - 1], lines_before),
  )
}
