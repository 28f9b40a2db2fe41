// Scores each street segment, as a typical bike would feel it at the reference speed.
import ./calibration { Calibration }
import ./lengths { falls_short }
import ./survey { Flaw, Sample, Survey }

const bad_cobbles_score = 1000

// A pass over a corner of a street says little about the rest. This leaves room for GPS error.
const min_coverage = 0.75

pub data Street {
  score: Int,  // the fourth root of the mean fourth power, in mg, so hard knocks count most
  rms: Int,    // the square root of the mean square, in mg
  passes: Size,
  longest_pass_meters: F64,
}

pub type StreetMap {
  pub readonly measured: Map<Text, Street>,
  pub readonly unmeasured: Map<Text, Flaw>,  // ridden, but with no pass that counts
  pub readonly assumed_score: Int,           // what an unmeasured street is taken to score
  pub readonly odd_counts: Map<Text, Int>,   // for the streets that had odd passes, measured or not
}
  // It's never smooth, even if every street that's been measured is.
  claim @assumed_score >= 1000
  claim every _, street in @measured { street.score <= @assumed_score }

pub fn StreetMap.new(survey: Survey, calibration: Calibration) -> StreetMap {
  // A measured street has a sound pass by a calibrated bike, and isn't credited with a longer one.
  claim every name, street in result.measured { is_surveyed(name, street, survey, calibration) }

  gains = calibration.gains_by_number(survey)
  totals = calibrated_totals(survey, gains)
  var measured = Map<Text, Street>(), unmeasured = Map<Text, Flaw>()
  for street, total in totals {
    name = survey.segments.key_at(street)
    if total.passes > 0 {
      measured[name] = street_of(total)
    } else {
      unmeasured[name] = survey.segments.value_at(street).last_flaw
    }
  }

  var assumed_score = bad_cobbles_score
  for _, street in measured { assumed_score = max(assumed_score, street.score) }
  StreetMap { measured, unmeasured, assumed_score, odd_counts: survey.odd_counts }
}

spec fn is_surveyed(name: Text, street: Street, survey: Survey, calibration: Calibration) -> Bool {
  any sample in survey.samples {
    survey.segments.keys().get(sample.street) == name
      and sample.setup < survey.setups.size
      and calibration.gain(survey.setups.key_at(sample.setup)) is not none
      and identical(street.longest_pass_meters, sample.meters)
  }
}

// Whether a single pass has covered most of a segment that's this long.
pub fn StreetMap.covers(self, segment: Str, meters: F64) -> Bool {
  claim result
    == (@measured.has(segment)
      and not (@measured[segment].longest_pass_meters < 0.75 * meters * 0.999_999_999_999))

  @measured.get(segment) is some(street)
    and not falls_short(street.longest_pass_meters, min_coverage * meters)
}

// Returns the score that a route is charged for a segment that's this long.
pub fn StreetMap.score_to_charge(self, segment: Str, meters: F64) -> Int {
  claim if @covers(segment, meters) { result == @measured[segment].score }

  // An unmeasured street never looks smooth, or smoother than any street that has been measured.
  claim if not @measured.has(segment) or not @covers(segment, meters) {
    result >= 1000 and every _, street in @measured { street.score <= result }
  }

  if @covers(segment, meters) { @measured[segment].score } else { @assumed_score }
}

// A street's passes that count. Their powers have the gains divided out, and are weighted by
// length.
type Total {
  passes: Size = 0,
  meters: F64 = 0.0,
  longest_pass_meters: F64 = 0.0,
  squares: F64 = 0.0,
  fourths: F64 = 0.0,
}

fn Total.add(edit self, sample: Sample, gain: F64) {
  if @passes == 0 or sample.meters > @longest_pass_meters { @longest_pass_meters = sample.meters }
  @passes += 1
  @meters += sample.meters
  @squares += sample.meters * sample.roughness.scaled_square / gain.powi(2)
  @fourths += sample.meters * sample.roughness.scaled_fourth / gain.powi(4)
}

// Returns what a street would score from this pass alone.
pub fn own_score(sample: Sample, gain: F64) -> Int {
  claim result == own_score_of(sample, gain)

  var total = Total {}
  total.add(sample, gain)
  street_of(total).score
}

// Its sums start from 0.0, as a street's do.
pub spec fn own_score_of(sample: Sample, gain: F64) -> Int {
  opaque

  claim result >= 0

  fourths = 0.0 + sample.meters * sample.roughness.scaled_fourth / gain.powi(4)
  ((fourths / (0.0 + sample.meters)).sqrt().sqrt() * 1.000_000_000_001).round().to_int() else 0
}

fn calibrated_totals(survey: Survey, gains: [F64?]) -> List<Total> {
  claim result.size == survey.segments.size
  claim every street, total in result { total.is_from(survey.samples, street, gains) }

  var totals = List.filled(survey.segments.size, Total {})
  for sample in survey.samples {
    gain = gains[sample.setup] else continue
    totals[sample.street].add(sample, gain)
  }

  totals
}

spec fn Total.is_from(self, samples: [Sample], street: Int, gains: [F64?]) -> Bool {
  @passes == 0 or any sample in samples {
    sample.street == street
      and sample.setup < gains.size
      and gains[sample.setup] is not none
      and identical(@longest_pass_meters, sample.meters)
  }
}

fn street_of(total: Total) -> Street {
  Street {
    score: whole_mg((total.fourths / total.meters).sqrt().sqrt()),
    rms: whole_mg((total.squares / total.meters).sqrt()),
    passes: total.passes,
    longest_pass_meters: total.longest_pass_meters,
  }
}

// A half is rounded up, even if its sums fell a last bit short. Otherwise the rows' speeds and
// rates would decide which way it went.
fn whole_mg(mg: F64) -> Int {
  (mg * 1.000_000_000_001).round().to_int() else panic("swings, speeds and gains have limits")
}
