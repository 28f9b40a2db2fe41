// Makes up rides for the other modules' tests.
import ./calibration { Calibration }
import ./logs
import ./passes { Pass, Recorder }
import ./streets { StreetMap }

// Returns a log row of two seconds, in which every reading is `swing` mg from 1 g.
pub fn ride(bike: Str, segment: Str, swing: Int, kmh: F64 = 15.0, load_kg: Int = 0) -> Text {
  "{bike},{load_kg},{segment},{kmh},1,{1000 + swing} {1000 - swing}"
}

pub fn passes_of(rows: [Text]) -> List<Pass> {
  var recorder = Recorder(1000)
  recorder.add_batch(logs.parse_batch(rows.join("\n"), 2))
  recorder.finish()
}

pub fn map_of(rows: [Text]) -> StreetMap {
  passes = passes_of(rows)
  StreetMap(passes, Calibration(passes))
}
