import random
import ./plain_passes
import ./rides { any_rows, recorder_of }
import ./vibration { Extremes }

fn passes_in(rows: [Str]) -> List<Pass> { recorder_of("\n" + rows.join("\n"), 5).finish() }

fn outline(rows: [Str]) -> List<Text> {
  passes_in(rows)
    .map(pass => "{pass.setup.bike} {pass.setup.load_text()} {pass.segment} {pass.readings}")
}

test "a pass is measured from its own baseline, across its rows" {
  [pass] = passes_in(["a,0,Dam,18,2,1001 999", "a,0,Dam,36,4,1000 1000 992 1008 1000 1000"])
    else panic("that's one pass")
  expect pass.totals == Totals {
    powers: Powers { squares: 130, fourths: 8194 },
    extremes: Extremes { peak: 8, peak_index: 4, jolts: 1 },
  }

  expect pass.peak_position == Position { line: 3, reading: 3, meters: 10.0 }
  expect (pass.meters, pass.mean_speed) == (20.0, 31.5)
}

test "each row's swings are from the pass's average, at its own speed, and count by its length" {
  // The average is 1000. At 15 km/h, the squared swings are 1,500 for 2.5 m and 50 for 12.5 m.
  [pass] = passes_in(["a,0,Dam,9,1,1030", "a,0,Dam,30,2,990 990 990"]) else panic("that's one pass")
  expect pass.roughness.scaled_square.to_fixed(6) == "291.666667"
  expect pass.roughness.scaled_fourth.to_fixed(6) == "377083.333333"
}

test "a new segment or band of load starts a new pass" {
  expect outline([
    "a,0,Dam,9,1,1",
    "a,19.9,Dam,9,1,1",
    "a,20,Dam,9,1,1",
    "a,20,Spui,9,1,1",
    "a,20,Dam,9,1,1",
  ]) == ["a 0-20 Dam 2", "a 20-40 Dam 1", "a 20-40 Spui 1", "a 20-40 Dam 1"]
}

test "bikes that share a log keep their own passes" {
  expect outline(["a,0,Dam,9,1,1", "b,0,Dam,9,1,1", "b,0,Spui,9,1,1", "a,0,Dam,9,1,1"])
    == ["a 0-20 Dam 2", "b 0-20 Dam 1", "b 0-20 Spui 1"]
}

test "a parked row neither joins a pass nor ends one" {
  expect outline(["a,0,Dam,3,1,1", "a,0,Dam,0,1,9000", "a,50,Spui,2.99,1,9000", "a,0,Dam,3,1,1"])
    == ["a 0-20 Dam 2"]
  expect outline(["a,0,Dam,0,1,9000"]) == []
}

test "only a bike's own stops cut its pass into runs, and a run of exactly 5 m is kept" {
  (half, stop) = ("a,0,Dam,9,1,1", "a,50,Spui,0,1,1")
  expect outline([half, stop, half, "b,0,Dam,0,1,1", half, stop, stop, half]) == ["a 0-20 Dam 2"]
  expect outline([half, half, stop, half, stop, half, half]) == ["a 0-20 Dam 4"]
}

test "a run of exactly 5 m is kept, however many rows it's in" {
  // Each of these speeds takes a whole number of readings over 5 m.
  (kmh, count) = (each(3, 4, 6, 9, 12, 15, 18, 20, 24), each(1, 2, 3, 5, 6, 10, 15))
  readings = 1800 * count / kmh
  row = "a,0,Dam,{kmh},{100 * count},{"1 ".repeat(readings / count)}"
  expect passes_in(List.filled(count, row[..]))[0].has_long_run
}

test "a short run on another segment still divides passes" {
  (long, stop) = ("a,0,Dam,18,1,1", "a,0,Dam,0,1,1")
  expect outline([long, stop, "a,0,Spui,4,1,1", stop, long])
    == ["a 0-20 Dam 1", "a 0-20 Spui 1", "a 0-20 Dam 1"]
}

test "a stop ends a run even if it's in another part of the log" {
  var whole = Recorder(5)
  for at, row in ["a,0,Dam,18,1,1", "a,0,Dam,0,1,1", "b,0,Dam,0,1,1", "a,0,Dam,4,1,9000"] {
    whole.append(recorder_of(row, 5), 1 + at)
  }

  expect whole.finish().map(pass => (pass.line, pass.readings)) == [(2, 1)]
}

test "a log that's cut into parts anywhere gives the plain version's passes" (seed: u32) {
  var rng = random.new(seed), whole = Recorder(300), at = 0
  rows = any_rows(edit rng)
  while at < rows.size {
    end = min(at + rng.below(12), rows.size)
    whole.append(recorder_of(rows[at..end].join("\n"), 300), 1 + at)
    at = end
  }

  expect whole.finish() == plain_passes.passes_in(rows.join("\n"), 300)
}

const examples = embed "../examples/"

test "the example logs give the plain version's passes" {
  for (name, log) in examples {
    if name == "routes.csv" { continue }
    rows = log.cut('\n').1?.utf8() else panic("a log is text, with a header")
    expect recorder_of("\n{rows}", 800).finish() == plain_passes.passes_in(rows, 800)
  }
}
