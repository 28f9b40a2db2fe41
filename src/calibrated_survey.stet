// A survey once its bikes have been calibrated, with or without its odd passes. Every command but
// `passes` gets its answer from one.
import ./calibration { Calibration }
import ./odd_passes { OddPass }
import ./streets { StreetMap }
import ./survey { Survey }

pub data CalibratedSurvey {
  survey: Survey,            // without the passes that were set aside
  calibration: Calibration,  // of what's left
  odd: List<OddPass>,        // the passes that were set aside, in order
}

pub fn CalibratedSurvey.new(take survey: Survey, keep_odd: Bool) -> CalibratedSurvey {
  (calibration, odd) = if keep_odd {
    (Calibration(survey), List<OddPass>())
  } else {
    odd_passes.set_aside(edit survey)
  }

  CalibratedSurvey { survey, calibration, odd }
}

pub fn CalibratedSurvey.street_map(self) -> StreetMap { StreetMap(@survey, @calibration) }
