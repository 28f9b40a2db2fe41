// Scores each street segment, as a typical bike would feel it at the reference speed.
import ./calibration { Calibration }
import ./survey { Flaw, Powers, Segment, Survey }

const bad_cobbles_score = 1000

// A pass over a corner of a street says little about the rest. This leaves room for GPS error.
const min_coverage = 0.75

pub data Street {
  score: Int,  // the fourth root of the mean fourth power, in mg, so hard knocks count most
  rms: Int,    // the square root of the mean square, in mg
  passes: Size,
  longest_pass_meters: F64,
}

pub type StreetMap {
  pub readonly measured: Map<Text, Street>,
  pub readonly unmeasured: Map<Text, Flaw>,  // ridden, but with no pass that counts
  pub readonly assumed_score: Int,           // what an unmeasured street is taken to score
}
  // It's never smooth, even if every street that's been measured is.
  claim @assumed_score >= 1000
  claim every _, street in @measured { street.score <= @assumed_score }

pub fn StreetMap.new(survey: Survey, calibration: Calibration) -> StreetMap {
  // A measured street has a sound pass by a calibrated bike, and isn't credited with a longer one.
  claim every name, street in result.measured { is_surveyed(name, street, survey, calibration) }

  gains = survey.setups.map((setup, _) => calibration.gain(setup))
  totals = calibrated_totals(survey, gains)
  var measured = Map<Text, Street>(), unmeasured = Map<Text, Flaw>()
  for street, total in totals {
    (name, segment) = (survey.segments.key_at(street), survey.segments.value_at(street))
    if segment.passes > 0 and gains[segment.setup] is not none {
      measured[name] = street_of(segment, total)
    } else {
      unmeasured[name] = segment.last_flaw
    }
  }

  var assumed_score = bad_cobbles_score
  for _, street in measured { assumed_score = max(assumed_score, street.score) }
  StreetMap { measured, unmeasured, assumed_score }
}

spec fn is_surveyed(name: Text, street: Street, survey: Survey, calibration: Calibration) -> Bool {
  survey.segments.get(name) is some(segment)
    and segment.passes > 0
    and segment.setup < survey.setups.size
    and calibration.gain(survey.setups.key_at(segment.setup)) is not none
    and identical(street.longest_pass_meters, segment.longest_pass_meters)
}

// Whether a single pass has covered most of a segment that's this long.
pub fn StreetMap.covers(self, segment: Str, meters: F64) -> Bool {
  claim result
    == (@measured.has(segment) and @measured[segment].longest_pass_meters >= 0.75 * meters)

  @measured.get(segment) is some(street) and street.longest_pass_meters >= min_coverage * meters
}

// Returns the score that a route is charged for a segment that's this long.
pub fn StreetMap.score_to_charge(self, segment: Str, meters: F64) -> Int {
  claim if @covers(segment, meters) { result == @measured[segment].score }

  // An unmeasured street never looks smooth, or smoother than any street that has been measured.
  claim if not @measured.has(segment) or not @covers(segment, meters) {
    result >= 1000 and every _, street in @measured { street.score <= result }
  }

  if @covers(segment, meters) { @measured[segment].score } else { @assumed_score }
}

// Adds up each street's passes, with their gains divided out. Each is weighted by its length.
fn calibrated_totals(survey: Survey, gains: [F64?]) -> List<Powers> {
  var totals = List.filled(survey.segments.size, Powers { squares: 0.0, fourths: 0.0 })
  for log, batch in survey.observations {
    powers = survey.powers[log]
    for run in batch.runs {
      gain = gains[run.setup] else continue
      (squared, fourth) = (gain.powi(2), gain.powi(4))
      for i in run.start..run.end {
        edit total = totals[batch.streets[i]]
        total.squares += powers[i].squares / squared
        total.fourths += powers[i].fourths / fourth
      }
    }
  }

  totals
}

fn street_of(segment: Segment, total: Powers) -> Street {
  Street {
    score: whole_mg((total.fourths / segment.meters).sqrt().sqrt()),
    rms: whole_mg((total.squares / segment.meters).sqrt()),
    passes: segment.passes,
    longest_pass_meters: segment.longest_pass_meters,
  }
}

fn whole_mg(mg: F64) -> Int {
  mg.round().to_int() else panic("swings, speeds and gains have limits")
}
