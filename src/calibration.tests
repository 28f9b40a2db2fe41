import random
import ./passes { Pass }
import ./rides { any_rows, map_of, passes_of, ride, survey_of, wild_chain }

fn gains_of(rows: [Text]) -> List<Text> {
  Calibration(survey_of(rows)).gains
    .map((setup, gain) => { "{setup.bike} {setup.min_load_kg} {gain.to_fixed(3)}" })
}

test "bikes are compared only on the streets that they share" {
  expect gains_of([
    ride("soft", "Dam", 100),
    ride("soft", "Cobbles", 900),
    ride("stiff", "Dam", 400),
    ride("stiff", "Asphalt", 20),
  ]) == ["soft 0 0.500", "stiff 0 2.000"]
}

test "bikes that never meet are compared through a third" {
  expect gains_of([
    ride("a", "Dam", 100),
    ride("b", "Dam", 200),
    ride("b", "Spui", 50),
    ride("c", "Spui", 100),
  ]) == ["a 0 0.500", "b 0 1.000", "c 0 2.000"]
}

test "a fast rider's bike isn't taken for a stiff one" {
  slow = List.filled(4, ride("a", "Dam", 100, kmh: 10.0))
  expect gains_of(slow + [ride("b", "Dam", 200, kmh: 40.0)]) == ["a 0 1.000", "b 0 1.000"]
}

test "a loaded bike has its own gain" {
  expect gains_of([ride("a", "Dam", 400), ride("a", "Dam", 100, load_kg: 65)])
    == ["a 0 2.000", "a 60 0.500"]
}

test "only the group that covers the most streets is calibrated" {
  expect gains_of([
    ride("a", "Dam", 99),
    ride("b", "Dam", 99),
    ride("c", "Spui", 99),
    ride("c", "Rokin", 99),
  ]) == ["c 0 1.000"]
  expect gains_of([]) == []
}

test "a pass of exactly half the longest calibrates a bike, however many rows it's in" {
  (kmh, count) = (F64(each(10, 14, 15, 22)), each(1..20))
  rows = List.filled(2 * count, ride("a", "Dam", 100, kmh))
    + List.filled(count, ride("b", "Dam", 400, kmh))
  expect gains_of(rows) == ["a 0 0.500", "b 0 2.000"]
}

test "brief passes don't make a group the main one" {
  long = ["Dam", "Spui"].flat_map(segment => List.filled(3, ride("a", segment, 99)))
  expect gains_of(["Dam", "Spui", "Amstel"].map(segment => ride("b", segment, 99)).list() + long)
    == ["a 0 1.000"]
}

test "a tie between groups doesn't depend on the order of the rows" {
  rows: List<Text> = [ride("a", "Spui", 99), ride("b", "Dam", 99)]
  expect gains_of(rows) == ["b 0 1.000"]
  expect gains_of(rows.reversed()) == ["b 0 1.000"]
}

test "a short or flat pass neither links a bike nor counts" {
  rows: List<Text> = [
    ride("a", "Dam", 5, kmh: 9.0),
    ride("b", "Dam", 4),
    ride("c", "Dam", 100, kmh: 8.9),
    ride("c", "Spui", 100),
  ]

  expect gains_of(rows) == ["a 0 1.000"]
  expect map_of(rows).measured["Dam"].passes == 1
  expect map_of(rows).unmeasured["Spui"] == :unlinked
  expect map_of(rows[1..2]).unmeasured["Dam"] == :flat
  expect map_of(rows[2..3]).unmeasured["Dam"] == :too_short
}

test "gains that multiply out of all reason are refused" {
  expect gains_of(wild_chain()) fails WildGain { .. }
}

fn exact_gains(logs: [List<Pass>]) -> Map<Setup, F64> {
  var survey = Survey()
  for passes in logs { survey.add_log(passes) }
  Calibration(survey).gains
}

test "no pass under half its segment's longest changes a gain, in any bit" (seed: u32) {
  var rng = random.new(seed)
  logs = List.filled_by(1 + rng.below(3), _ => passes_of(any_rows(edit rng)))
  sound = logs.flatten()
    .filter(pass => pass.has_long_run and not pass.has_flat_stretch and pass.mean_square() >= 25.0)

  var without = copy logs, shaken = copy logs
  for edit passes in without { passes.retain(pass => not is_outdone(pass, sound)) }
  for edit passes in shaken {
    for edit pass in passes {
      if not is_outdone(pass, sound) { continue }

      // The fit reads the roughness. The totals say whether it's flat, as a factor of 0 makes it.
      factor = rng.below(3) * 10
      pass.roughness.scaled_square *= F64(factor)
      pass.totals.powers.squares *= factor
    }
  }

  expect exact_gains(without) == exact_gains(logs)
  expect exact_gains(shaken) == exact_gains(logs)
}

fn is_outdone(pass: Pass, others: [Pass]) -> Bool {
  others.any(other => other.segment == pass.segment and other.meters / pass.meters > 2.0 + 2e-12)
}
