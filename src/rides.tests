// Makes up rides for the other modules' tests.
import random
import ./calibration { Calibration }
import ./logs { Parser }
import ./passes { Pass, Recorder }
import ./streets { StreetMap }
import ./survey { Survey }

// Returns a log row of two seconds, in which every reading is `swing` mg from 1 g.
pub fn ride(bike: Str, segment: Str, swing: Int, kmh: F64 = 15.0, load_kg: Int = 0) -> Text {
  "{bike},{load_kg},{segment},{kmh},1,{1000 + swing} {1000 - swing}"
}

// Returns valid rows, with few enough names that bikes meet and come back to the same streets.
pub fn any_rows(edit rng: random.Rng) -> List<Text> {
  bikes = 1 + rng.below(4)
  streets = 1 + rng.below(9)
  var bike = 0, load = 0, street = 0
  List.filled_by(rng.below(60), _ => {
    if rng.below(4) == 0 { bike = rng.below(bikes) }
    if rng.below(8) == 0 { load = rng.below(600) }
    if rng.below(3) == 0 { street = rng.below(streets) }
    kmh = F64(rng.below(if rng.below(4) == 0 { 40 } else { 300 })) / 10.0
    spread = rng.choice([2, 90, 900, 900, 31_000]) else panic("there's a choice")
    readings = List.filled_by(1 + rng.below(30), _ => "{1000 - spread + rng.below(2 * spread)}")
    "bike {bike},{F64(load) / 10.0},street {street},{kmh},{1 + rng.below(40)},{readings.join(" ")}"
  })
}

pub fn recorder_of(text: Str, jolt_threshold: u16) -> Recorder {
  var parser = Parser(), recorder = Recorder(jolt_threshold)
  _ = recorder.record("{text}\n", 0, edit parser)
  recorder
}

pub fn passes_of(rows: [Text]) -> List<Pass> { recorder_of(rows.join("\n"), 1000).finish() }

pub fn survey_of(rows: [Text]) -> Survey {
  var survey = Survey()
  survey.add_log(passes_of(rows))
  survey
}

pub fn map_of(rows: [Text]) -> StreetMap {
  survey = survey_of(rows)
  StreetMap(survey, Calibration(survey))
}
