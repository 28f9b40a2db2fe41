// Makes up rides for the other modules' tests.
import random
import ./calibration { Calibration }
import ./logs { Parser }
import ./passes { Pass, Recorder }
import ./streets { StreetMap }
import ./survey { Survey }

// Returns a log row of two seconds, in which every reading is `swing` mg from 1 g.
pub fn ride(bike: Str, segment: Str, swing: Int, kmh: F64 = 15.0, load_kg: Int = 0) -> Text {
  "{bike},{load_kg},{segment},{kmh},1,{1000 + swing} {1000 - swing}"
}

// Returns valid rows, with few enough names that bikes meet and come back to the same streets.
pub fn any_rows(edit rng: random.Rng) -> List<Text> {
  bikes = 1 + rng.below(4)
  streets = 1 + rng.below(9)
  var bike = 0, load = 0, street = 0
  List.filled_by(rng.below(60), _ => {
    if rng.below(4) == 0 { bike = rng.below(bikes) }
    if rng.below(8) == 0 { load = rng.below(600) }
    if rng.below(3) == 0 { street = rng.below(streets) }
    kmh = F64(rng.below(if rng.below(4) == 0 { 40 } else { 300 })) / 10.0
    spread = rng.choice([2, 90, 900, 900, 31_000]) else panic("there's a choice")
    readings = List.filled_by(1 + rng.below(30), _ => "{1000 - spread + rng.below(2 * spread)}")
    "bike {bike},{F64(load) / 10.0},street {street},{kmh},{1 + rng.below(40)},{readings.join(" ")}"
  })
}

// Returns rows that ride a few streets often enough to have odd passes. Some passes are brief or
// flat, scores often tie or are just twice another, and each bike keeps to a few of the streets.
pub fn any_busy_rows(edit rng: random.Rng) -> List<Text> {
  bikes = rng.between(1, 4)
  List
    .filled_by(rng.below(60), _ => {
      bike = rng.below(1 + rng.below(bikes))
      street = 2 * bike + rng.below(3)
      swings: List<Int> = if rng.below(5) == 0 {
        [0, 20, 200, 201, 900, 9000]
      } else {
        [90, 100, 100]
      }

      swing = swings[rng.below(swings.size)]
      readings = "{1000 + swing} {1000 - swing} ".repeat(rng.between(2, 3))

      // The flat row ends the pass, even if the bike's next is on the same street.
      [
        "bike {bike},0,street {street},{[15, 15, 15, 12, 20][rng.below(5)]},1,{readings}",
        ride("bike {bike}", "Depot", 0),
      ].list()
    })
    .flatten()
}

pub fn recorder_of(text: Str, jolt_threshold: u16) -> Recorder {
  var parser = Parser(), recorder = Recorder(jolt_threshold)
  _ = recorder.record("{text}\n", 0, edit parser)
  recorder
}

pub fn passes_of(rows: [Text]) -> List<Pass> { recorder_of(rows.join("\n"), 1000).finish() }

pub fn survey_of(rows: [Text]) -> Survey {
  var survey = Survey()
  survey.add_log(passes_of(rows))
  survey
}

pub fn map_of(rows: [Text]) -> StreetMap {
  survey = survey_of(rows)
  StreetMap(survey, Calibration(survey))
}
