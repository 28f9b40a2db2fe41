// Finds the passes that are far rougher than is usual on their street, as from a kerb or a loose
// lid. A score is made of fourth powers, so one of those would outweigh all the others.
import ./calibration { Calibration }
import ./streets { own_score }
import ./survey { Sample, Survey }

// `position` is among the survey's samples, as they were when it was judged.
pub data OddPass { position: Size, sample: Sample, score: Int, usual: Int }

// Takes the odd passes out of the survey, calibrates again without them, and returns them in order.
pub fn set_aside(edit survey: Survey, edit calibration: Calibration) -> List<OddPass> {
  odd = find(survey, calibration)
  survey.set_aside(Set.of(odd.map(pass => pass.position)))
  calibration = Calibration(survey)
  odd
}

// Only the passes that count with this calibration are judged.
fn find(survey: Survey, calibration: Calibration) -> List<OddPass> {
  gains = survey.setups.map((setup, _) => calibration.gain(setup))
  usual_scores = scores_by_street(survey, gains).map(scores => usual_score(scores))
  var odd = List<OddPass>()
  for position, sample in survey.samples {
    usual = usual_scores[sample.street] else continue
    score = own_score(sample, gains[sample.setup] else continue)
    if score > 2 * usual { odd.push(OddPass { position, sample, score, usual }) }
  }

  odd
}

// Returns the own scores of each street's passes that count and aren't brief.
fn scores_by_street(survey: Survey, gains: [F64?]) -> List<List<Int>> {
  var scores = List.filled(survey.segments.size, List<Int>())
  for sample in survey.samples {
    gain = gains[sample.setup] else continue
    if not survey.is_brief(sample) { scores[sample.street].push(own_score(sample, gain)) }
  }

  scores
}

// Returns the highest score that's left without the roughest quarter, or none if there are too few.
fn usual_score(scores: [Int]) -> Int? {
  if scores.size < 4 { return none }
  scores.sorted()[scores.size - 1 - scores.size / 4]
}
