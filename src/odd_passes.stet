// Finds the passes that are far rougher than is usual on their street, as from a kerb or a loose
// lid. A score is made of fourth powers, so one of those would outweigh all the others.
part odd_rules, proofs/odd_passes

import ./calibration { Calibration }
import ./streets { own_score, own_score_of }
import ./survey { Sample, Survey, without }

// `position` is among the survey's samples, as they were when it was judged.
pub data OddPass { position: Size, sample: Sample, score: Int, usual: Int }

// Takes the odd passes out of the survey. Returns the calibration without them, and them in order.
pub fn set_aside(edit survey: Survey) -> (Calibration, List<OddPass>) {
  // The survey loses exactly the odd passes, and those are the ones that are returned.
  claim if succeeds {
    whole = old survey
    gains = gains_in(whole, Calibration(whole))
    identical(survey.samples, whole.samples.filter(sample => not is_odd(sample, whole, gains)))
      and lists_odd(result.1, whole.samples.size, whole, gains)
  }

  // The gains come from what's left, and which passes are brief doesn't change.
  claim if succeeds { identical(result.0, Calibration(survey)) }
  claim identical(survey.segments, old survey.segments)

  first = Calibration(survey)
  odd = find(survey, first)
  if odd.is_empty() { return (first, odd) }

  positions = Set.of(odd.map(pass => pass.position))
  proof without_is_filter(survey.samples, positions, survey, gains_in(survey, first))
  survey.set_aside(positions)
  (Calibration(survey), odd)
}

// Only the passes that count with this calibration are judged.
fn find(survey: Survey, calibration: Calibration) -> List<OddPass> {
  claim lists_odd(result, survey.samples.size, survey, gains_in(survey, calibration))

  gains = calibration.gains_by_number(survey)
  usual_scores = scores_by_street(survey, gains).map(scores => usual_score(scores))
  var odd = List<OddPass>()
  for position, sample in survey.samples {
    invariant lists_odd(odd, position, survey, gains)

    usual = usual_scores[sample.street] else continue
    score = own_score(sample, gains[sample.setup] else continue)
    proof over_twice_usual(scores_on(sample.street, survey.samples, survey, gains), usual, score)
    if score > 2 * usual { odd.push(OddPass { position, sample, score, usual }) }
  }

  odd
}

// Returns the own scores of each street's passes that count and aren't brief.
fn scores_by_street(survey: Survey, gains: [F64?]) -> List<List<Int>> {
  claim result.size == survey.segments.size
  claim every street, scores in result {
    scores == scores_on(street, survey.samples, survey, gains)
  }

  var scores = List.filled(survey.segments.size, List<Int>())
  for i, sample in survey.samples {
    invariant every street, found in scores {
      found == scores_on(street, survey.samples[..i], survey, gains)
    }

    gain = gains[sample.setup] else continue
    if not survey.is_brief(sample) { scores[sample.street].push(own_score(sample, gain)) }
  }

  scores
}

// Returns the highest score that's left without the roughest quarter, or none if there are too few.
fn usual_score(scores: [Int]) -> Int? {
  claim if result is some(usual) { is_usual(usual, scores) } else { scores.size < 4 }

  if scores.size < 4 { return none }
  scores.sorted()[scores.size - 1 - scores.size / 4]
}
