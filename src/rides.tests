// Makes up rides and routes for the other modules' tests, and has the helpers that they share.
import random
import ./calibration { Calibration }
import ./logs { Parser }
import ./passes { Pass, Recorder }
import ./route_files
import ./routes { Route }
import ./streets { StreetMap }
import ./survey { Survey }

pub const header = "bike,load_kg,segment,speed_kmh,rate_hz,readings_mg\n"

// Returns a log row of `count` readings, each of which is `swing` mg from 1 g. `labels` has the
// row's other cells.
pub fn shaken(labels: Str, swing: Int, count: Int) -> Text {
  "{labels},{"{1000 + swing} {1000 - swing} ".repeat(count / 2).trim()}"
}

// Returns such a row of two seconds.
pub fn ride(bike: Str, segment: Str, swing: Int, kmh: F64 = 15.0, load_kg: Int = 0) -> Text {
  shaken("{bike},{load_kg},{segment},{kmh},1", swing, 2)
}

// Returns a pass for each segment and swing. At 15 km/h and 1 Hz, six readings cover 25 m.
pub fn tour(bike: Str, streets: [(Str, Int)], meters: Int = 50) -> List<Text> {
  require meters % 25 == 0

  streets.map(((segment, swing)) => shaken("{bike},25,{segment},15,1", swing, meters / 25 * 6))
}

// Returns a row as long as a `ride`, with an rms of 100 and a score of 224. Gains are fitted to the
// rms, so this stands out even if it's its bike's only pass.
pub fn knock(bike: Str, segment: Str) -> Text {
  "{bike},0,{segment},15,25,1500 {"1000 ".repeat(48)}500"
}

// Returns a pass of this many rows for each swing. A flat pass elsewhere ends each.
pub fn laps(bike: Str, segment: Str, swings: [Int], rows: Size = 1) -> List<Text> {
  swings.flat_map(swing => List.filled(rows, ride(bike, segment, swing)) + [ride(bike, "Depot", 0)])
}

// The group of a and b ties with c's, and is the main one until its only link is set aside.
pub fn splitting_group() -> List<Text> {
  laps("a", "Dam", [100, 100, 100])
    + [knock("b", "Dam")]
    + laps("b", "Kade", [100])
    + laps("c", "Rokin", [100, 100, 100, 900])
    + laps("c", "Spui", [100])
}

// Each of six bikes shakes 6,000 times as hard as the one before, so their gains are wild.
pub fn wild_chain() -> List<Text> {
  var rows = List<Text>()
  for i in 0..6 {
    rows.extend([ride("{i}", "s{i}", 30_000), ride("{i}", "s{i + 1}", 5)])
  }

  rows
}

// Returns valid rows, with few enough names that bikes meet and come back to the same streets.
pub fn any_rows(edit rng: random.Rng) -> List<Text> {
  bikes = 1 + rng.below(4)
  streets = 1 + rng.below(9)
  var bike = 0, load = 0, street = 0
  List.filled_by(rng.below(60), _ => {
    if rng.below(4) == 0 { bike = rng.below(bikes) }
    if rng.below(8) == 0 { load = rng.below(600) }
    if rng.below(3) == 0 { street = rng.below(streets) }
    kmh = F64(rng.below(if rng.below(4) == 0 { 40 } else { 300 })) / 10.0
    spread = rng.choice([2, 90, 900, 900, 31_000]) else panic("there's a choice")
    readings = List.filled_by(1 + rng.below(30), _ => "{1000 - spread + rng.below(2 * spread)}")
    "bike {bike},{F64(load) / 10.0},street {street},{kmh},{1 + rng.below(40)},{readings.join(" ")}"
  })
}

// Returns rows that ride a few streets often enough to have odd passes. Some passes are brief or
// flat, scores often tie or are just twice another, and each bike keeps to a few of the streets.
pub fn any_busy_rows(edit rng: random.Rng) -> List<Text> {
  bikes = rng.between(1, 4)
  var rows = List<Text>()
  for _ in 0..rng.below(60) {
    number = rng.below(1 + rng.below(bikes))
    (bike, street) = ("bike {number}", "street {2 * number + rng.below(3)}")
    swing = if rng.below(5) == 0 { [0, 20, 90, 200, 201, 900, 9000][rng.below(7)] } else { 100 }
    kmh = [15.0, 15.0, 15.0, 10.0, 24.0][rng.below(5)]
    row = if rng.below(10) == 0 { knock(bike, street) } else { ride(bike, street, swing, kmh) }
    rows.append(List.filled(rng.between(2, 3), row) + [ride(bike, "Depot", 0)])
  }

  rows
}

pub fn recorder_of(text: Str, jolt_threshold: u16) -> Recorder {
  var parser = Parser(), recorder = Recorder(jolt_threshold)
  _ = recorder.record("{text}\n", 0, edit parser)
  recorder
}

pub fn passes_of(rows: [Text]) -> List<Pass> { recorder_of(rows.join("\n"), 1000).finish() }

pub fn survey_of(rows: [Text]) -> Survey {
  var survey = Survey()
  survey.add_log(passes_of(rows))
  survey
}

pub fn map_of(rows: [Text]) -> StreetMap {
  survey = survey_of(rows)
  StreetMap(survey, Calibration(survey))
}

pub fn routes_of(rows: [Str]) -> List<Route> {
  route_files.parse("route,segment,meters,seconds\n" + rows.join("\n"))
}

// Each street has a pass of 100 m.
pub fn town() -> StreetMap {
  map_of([("Asphalt", 100), ("Brick", 300), ("Cobbles", 1000)].flat_map(((segment, swing)) => {
    List.filled(12, ride("a", segment, swing))
  }))
}

// Returns the first line number in a refusal of a file of routes.
pub fn line_named_in(message: Str) -> Int {
  message.cut_text("on line ").1?.words().first()?.to_int() else panic("it names a line")
}
