import random
import ./calibrated_survey { CalibratedSurvey }
import ./plain_streets
import ./rides { any_busy_rows, any_rows, laps, passes_of, ride, splitting_group, survey_of }

expect usual_score([]) is none
expect usual_score([1, 2, 900]) is none
expect usual_score([4, 1, 3, 2]) == 3
expect usual_score([7, 6, 5, 4, 3, 2, 1]) == 6
expect usual_score([8, 7, 6, 5, 4, 3, 2, 1]) == 6
expect usual_score([9, 1, 9, 1]) == 9

fn odd_in(rows: [Text]) -> List<(Int, Int)> {
  survey = survey_of(rows)
  find(survey, Calibration(survey)).map(odd => (odd.score, odd.usual))
}

test "a pass is odd if it's over twice the usual, and not if it's exactly twice, or gentle" {
  expect odd_in(laps("a", "Dam", [100, 201, 90, 80])) == [(201, 100)]
  expect odd_in(laps("a", "Dam", [100, each(200, 5), 90, 80])) == []
  expect odd_in([]) == []
}

test "scores are compared in whole mg" {
  // At 14.9 km/h the own score is 200.67, and at 14.95 it's 200.33.
  usual = laps("a", "Dam", [100, 100, 100])
  expect odd_in(usual + [ride("a", "Dam", 200, kmh: 14.9)]) == [(201, 100)]
  expect odd_in(usual + [ride("a", "Dam", 200, kmh: 14.95)]) == []
}

test "a brief pass can be odd, but isn't one of the four and doesn't change what's usual" {
  brief = laps("a", "Dam", [900, 800, 150])
  expect odd_in(brief + laps("a", "Dam", [100, 100, 100], rows: 3)) == []
  expect odd_in(brief + laps("a", "Dam", [100, 100, 100, 100], rows: 3)) == [(900, 100), (800, 100)]
}

test "a pass that doesn't count isn't judged, and isn't one of the four" {
  expect odd_in(laps("a", "Dam", [100, 100, 0, 900])) == []
  expect odd_in(laps("a", "Dam", [100, 100, 100, 100], rows: 3) + laps("loner", "Dam", [900])) == []
}

test "a stiff bike or a fast rider isn't odd" {
  other = each(ride("stiff", "Dam", 900), ride("a", "Dam", 240, kmh: 86.4))
  expect odd_in(laps("a", "Dam", [100, 100, 100, 100], rows: each(2, 3)) + [other]) == []
}

test "any log has the plain version's odd passes" (seed: u32) {
  var rng = random.new(seed)
  rows = any_busy_rows(edit rng) + any_rows(edit rng).first_items(rng.below(10))
  expect odd_in(rows) == plain_streets.odd_in(passes_of(rows)).values()
}

fn judged(rows: [Text]) -> CalibratedSurvey { CalibratedSurvey(survey_of(rows), keep_odd: false) }

test "a pass stays brief when the longest is set aside, so it still links no bike" {
  map = judged(
    laps("a", "Dam", [100, 100, 100], rows: 3)
      + laps("a", "Dam", [900], rows: 5)
      + laps("b", "Dam", [100], rows: 2)
      + laps("b", "Spui", [100])
  ).street_map()

  expect map.measured["Dam"].passes == 3 and map.unmeasured["Spui"] == :unlinked
}

test "another group can become the main one, and its passes aren't judged" {
  map = judged(splitting_group()).street_map()
  expect map.measured.map((segment, street) => "{segment} {street.passes}") == ["Rokin 4", "Spui 1"]
}

test "any log has the plain version's gains and streets, without its odd passes" (seed: u32) {
  var rng = random.new(seed)
  rows = any_busy_rows(edit rng) + any_rows(edit rng).first_items(rng.below(10))
  calibrated = judged(rows)
  map = calibrated.street_map()

  passes = passes_of(rows)
  odd = plain_streets.odd_in(passes).keys()
  gains = plain_streets.gains_of(passes, odd)
  expect passes.all(pass => calibrated.calibration.gain(pass.setup) == gains.get(pass.setup))
  expect (map.measured, map.unmeasured) == plain_streets.streets_of(passes, odd)
}

test "at most a quarter are set aside, and none that's gentler than one that's kept" (seed: u32) {
  var rng = random.new(seed)
  rows = any_busy_rows(edit rng)
  whole = survey_of(rows)
  first = Calibration(whole)
  CalibratedSurvey { survey: left, odd, .. } = judged(rows)
  expect left.samples.size + odd.size == whole.samples.size
  for street in 0..whole.segments.size {
    before = whole.samples.count(sample => sample.street == street and not whole.is_brief(sample))
    after = left.samples.count(sample => sample.street == street and not whole.is_brief(sample))
    expect 4 * after >= 3 * before
  }

  for kept in left.samples {
    score = own_score(kept, first.gain(whole.setups.key_at(kept.setup)) else continue)
    expect odd.all(pass => pass.sample.street != kept.street or pass.score > score)
  }
}

test "no brief pass changes a gain in the second fit either, in any bit" (seed: u32) {
  var rng = random.new(seed)
  rows = any_busy_rows(edit rng)
  CalibratedSurvey { survey, calibration, .. } = judged(rows)

  // These are 5 m long, and any other sound pass is over 11 m.
  brief = survey.samples.map(sample => {
    segment = survey.segments.key_at(sample.street)
    bike = "bike {rng.below(5)}"
    "{ride(bike, segment, rng.below(9000), kmh: 9.0)}\n{ride(bike, "Depot", 0)}"
  })

  CalibratedSurvey { survey: crowded, calibration: with_brief, .. } = judged(brief + rows)
  expect crowded.setups.all((setup, _) => with_brief.gain(setup) == calibration.gain(setup))
}
