// Scores each street segment, as a typical bike would feel it at the reference speed.
import ./calibration { Calibration, Flaw, mean_square_at_reference, reference_kmh }
import ./passes { Pass }

const bad_cobbles_score = 1000

// A pass over a corner of a street says little about the rest. This leaves room for GPS error.
const min_coverage = 0.75

pub data Street {
  score: Int,  // the fourth root of the mean fourth power, in mg, so hard knocks count most
  rms: Int,    // the square root of the mean square, in mg
  passes: Size,
  longest_pass_meters: F64,
}

pub type StreetMap {
  pub readonly measured: Map<Text, Street>,
  pub readonly unmeasured: Map<Text, Flaw>,  // ridden, but with no pass that counts
  pub readonly assumed_score: Int,           // what an unmeasured street is taken to score
}
  // It's never smooth, even if every street that's been measured is.
  claim @assumed_score >= 1000
  claim every _, street in @measured { street.score <= @assumed_score }

pub fn StreetMap.new(passes: [Pass], calibration: Calibration) -> StreetMap {
  var tallies = Map<Text, Tally>(), unmeasured = Map<Text, Flaw>()
  for pass in passes {
    if calibration.flaw(pass) is some(flaw) {
      unmeasured[pass.segment] = flaw
      continue
    }

    gain = calibration.gain(pass.setup) else panic("a pass with no flaw has a gain")
    tallies.get_or_insert(pass.segment, Tally {}).add(pass, gain)
  }

  unmeasured.retain((segment, _) => not tallies.has(segment))
  measured = Map.of_pairs(tallies.map((segment, tally) => (copy segment, tally.street())))
  var assumed_score = bad_cobbles_score
  for _, street in measured { assumed_score = max(assumed_score, street.score) }
  StreetMap { measured, unmeasured, assumed_score }
}

// Whether a single pass has covered most of a segment that's this long.
pub fn StreetMap.covers(self, segment: Str, meters: F64) -> Bool {
  claim if result { @measured.has(segment) }

  @measured.get(segment) is some(street) and street.longest_pass_meters >= min_coverage * meters
}

// Returns the score that a route is charged for a segment that's this long.
pub fn StreetMap.score_to_charge(self, segment: Str, meters: F64) -> Int {
  claim if @covers(segment, meters) { result == @measured[segment].score }

  // An unmeasured street never looks smooth, or smoother than any street that has been measured.
  claim if not @measured.has(segment) or not @covers(segment, meters) {
    result >= 1000 and every _, street in @measured { street.score <= result }
  }

  if @covers(segment, meters) { @measured[segment].score } else { @assumed_score }
}

// A street's passes, each weighted by its length.
type Tally {
  passes: Size = 0,
  meters: F64 = 0.0,
  longest_pass_meters: F64 = 0.0,
  squares: F64 = 0.0,
  fourths: F64 = 0.0,
}

fn Tally.add(edit self, pass: Pass, gain: F64) {
  // Squares grow with speed, so fourth powers grow with its square.
  mean_fourth = F64(pass.totals.fourths) / F64(pass.readings)
  at_reference = mean_fourth * reference_kmh.powi(2) / pass.mean_squared_speed

  @passes += 1
  @meters += pass.meters
  @longest_pass_meters = max(@longest_pass_meters, pass.meters)
  @squares += pass.meters * mean_square_at_reference(pass) / gain.powi(2)
  @fourths += pass.meters * at_reference / gain.powi(4)
}

fn Tally.street(self) -> Street {
  Street {
    score: whole_mg((@fourths / @meters).sqrt().sqrt()),
    rms: whole_mg((@squares / @meters).sqrt()),
    passes: @passes,
    longest_pass_meters: @longest_pass_meters,
  }
}

fn whole_mg(mg: F64) -> Int {
  mg.round().to_int() else panic("swings, speeds and gains have limits")
}
