import ./rides { map_of, ride, survey_of }

fn gains_of(rows: [Text]) -> List<Text> {
  Calibration(survey_of(rows)).gains
    .map((setup, gain) => { "{setup.bike} {setup.min_load_kg} {gain.to_fixed(3)}" })
}

test "bikes are compared only on the streets that they share" {
  expect gains_of([
    ride("soft", "Dam", 100),
    ride("soft", "Cobbles", 900),
    ride("stiff", "Dam", 400),
    ride("stiff", "Asphalt", 20),
  ]) == ["soft 0 0.500", "stiff 0 2.000"]
}

test "bikes that never meet are compared through a third" {
  expect gains_of([
    ride("a", "Dam", 100),
    ride("b", "Dam", 200),
    ride("b", "Spui", 50),
    ride("c", "Spui", 100),
  ]) == ["a 0 0.500", "b 0 1.000", "c 0 2.000"]
}

test "a fast rider's bike isn't taken for a stiff one" {
  expect gains_of([ride("a", "Dam", 100, kmh: 10.0), ride("b", "Dam", 200, kmh: 40.0)])
    == ["a 0 1.000", "b 0 1.000"]
}

test "a loaded bike has its own gain" {
  expect gains_of([ride("a", "Dam", 400), ride("a", "Dam", 100, load_kg: 65)])
    == ["a 0 2.000", "a 60 0.500"]
}

test "only the group that covers the most streets is calibrated" {
  expect gains_of([
    ride("a", "Dam", 99),
    ride("b", "Dam", 99),
    ride("c", "Spui", 99),
    ride("c", "Rokin", 99),
  ]) == ["c 0 1.000"]
  expect gains_of([]) == []
}

test "a tie between groups doesn't depend on the order of the rows" {
  rows: List<Text> = [ride("a", "Spui", 99), ride("b", "Dam", 99)]
  expect gains_of(rows) == ["b 0 1.000"]
  expect gains_of(rows.reversed()) == ["b 0 1.000"]
}

test "a short or flat pass neither links a bike nor counts" {
  rows: List<Text> = [
    ride("a", "Dam", 5, kmh: 9.0),
    ride("b", "Dam", 4),
    ride("c", "Dam", 100, kmh: 8.9),
    ride("c", "Spui", 100),
  ]

  expect gains_of(rows) == ["a 0 1.000"]
  expect map_of(rows).measured["Dam"].passes == 1
  expect map_of(rows).unmeasured["Spui"] == :unlinked
  expect map_of(rows[1..2]).unmeasured["Dam"] == :flat
  expect map_of(rows[2..3]).unmeasured["Dam"] == :too_short
}

test "gains that multiply out of all reason are refused" {
  var rows = List<Text>()
  for i in 0..6 {
    rows.extend([ride("{i}", "s{i}", 30_000), ride("{i}", "s{i + 1}", 5)])
  }

  expect gains_of(rows) fails WildGain { .. }
}
