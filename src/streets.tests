import random
import ./plain_streets
import ./rides { any_rows, map_of, passes_of, ride, survey_of }

fn scores_of(rows: [Text]) -> List<Text> {
  map_of(rows).measured.map((segment, street) => "{segment} {street.score} {street.rms}")
}

test "a score doesn't depend on which bike measured the street" {
  expect scores_of([
    ride("soft", "Dam", 100),
    ride("soft", "Spui", 150),
    ride("stiff", "Dam", 400),
    ride("stiff", "Rokin", 600),
  ]) == ["Dam 200 200", "Spui 300 300", "Rokin 300 300"]
}

test "a score doesn't depend on the speed" {
  expect scores_of([ride("a", "Dam", 100), ride("a", "Spui", 200, kmh: 60.0)])
    == ["Dam 100 100", "Spui 100 100"]
  expect scores_of([ride("a", "Dam", 100), ride("a", "Dam", 200, kmh: 60.0)]) == ["Dam 100 100"]
}

test "a street of exactly 127.5 mg scores 128 at any speed and rate" {
  (kmh, swing) = each((9.6, 102), (21.6, 153), (38.4, 204), (60.0, 255))
  expect scores_of(["a,0,Dam,{kmh},{each(1..6)},{"{swing} -{swing} ".repeat(6)}"])
    == ["Dam 128 128"]
}

// Rides a street whose swings at 15 km/h are 2.5 mg for each unit of each 5 m's `roughness`. Every
// row has its own speed and rate. At 2.4 k² km/h, the speed law makes that k mg a unit.
fn any_lawful_pass(bike: Str, segment: Str, roughness: [Int], edit rng: random.Rng) -> List<Text> {
  var rows = List<Text>()
  for units in roughness {
    parts = rng.between(1, 4)
    for _ in 0..parts {
      (k, pairs) = (rng.between(2, 6), rng.between(1, 20))
      kmh = F64(24 * k * k) / 10.0
      rate_hz = kmh / 3.6 * F64(2 * pairs * parts) / 5.0
      readings = "{1000 + k * units} {1000 - k * units} ".repeat(pairs)
      rows.push("{bike},0,{segment},{kmh},{rate_hz},{readings}")
    }
  }

  rows
}

// Whether `mg` is the root of the mean power of that street's swings, with a half rounded up.
fn is_root_mean(mg: Int, roughness: [Int], power: Int) -> Bool {
  total = roughness.sum(units => (5 * units).pow(power))
  roughness.size * (2 * mg - 1).pow(power) <= total < roughness.size * (2 * mg + 1).pow(power)
}

test "a street gets its true score, at whatever speeds and rates its parts were ridden" (
  seed: u32,
) {
  var rng = random.new(seed)

  // Some streets are the same all along, and so may score a whole number and exactly a half.
  (least, spread) = (rng.between(3, 300), [0, 30, 3000][rng.below(3)])
  roughness = List.filled_by(rng.between(1, 8), _ => least + rng.between(0, spread))
  rides: List<(Str, Str)> = [("a", "Dam"), ("a", "Spui"), ("b", "Spui"), ("b", "Rokin")]
  survey = survey_of(
    rides.flat_map(((bike, segment)) => any_lawful_pass(bike, segment, roughness, edit rng))
  )
  map = StreetMap(survey, Calibration(survey))

  expect map.measured.size == 3
  for _, street in map.measured {
    expect is_root_mean(street.score, roughness, 4) and is_root_mean(street.rms, roughness, 2)
  }

  for sample in survey.samples { expect is_root_mean(own_score(sample, 1.0), roughness, 4) }
}

test "a knock scores worse than a buzz with the same mean square" {
  expect scores_of([
    "a,0,Buzz,15,1,100 -100 100 -100 100 -100 100 -100",
    "a,0,Knock,15,1,0 0 0 200 -200 0 0 0",
  ]) == ["Buzz 100 100", "Knock 141 100"]
}

test "a longer pass counts for more" {
  // (3 * 100^4 + 200^4) / 4 is 147.6^4, and (3 * 100^2 + 200^2) / 4 is 132.3^2.
  quiet = ride("a", "Dam", 100)
  expect scores_of([quiet, quiet, quiet, ride("a", "Spui", 50), ride("a", "Dam", 200)])
    == ["Dam 148 132", "Spui 50 50"]
}

test "a flawed pass never gives a street a score, or changes one" {
  map = map_of([
    ride("a", "Dam", 100),
    ride("a", "Spui", 100),
    ride("a", "Dam", 0),
    ride("a", "Dead", 0),
    ride("a", "Stub", 10, kmh: 4.0),
    ride("loner", "Island", 10),
  ])

  expect map.measured.map((_, street) => (street.score, street.passes)) == [(100, 1), (100, 1)]
  expect map.unmeasured.map((segment, flaw) => "{segment} {flaw.name}")
    == ["Dead flat", "Stub too_short", "Island unlinked"]
}

test "a pass counts if its sensor worked all the way, and not if it was dead for 10 m" (seed: u32) {
  var rng = random.new(seed)
  (kmh, rate_hz) = (rng.between(8, 30), rng.between(10, 400))
  ten_meters = max((36 * rate_hz).ceil_div(kmh), 64)
  dead = ten_meters + rng.below(1 + ten_meters * rng.below(3))
  size = dead + rng.below(1 + ten_meters * rng.below(3))
  start = rng.choice([0, size - dead, rng.below(size - dead + 1)]) else panic("there's a choice")

  // A dead sensor may stick at any value, and may still hiss a little.
  (spread, stuck, hiss) = (rng.between(30, 3000), rng.between(-2000, 2000), rng.below(5))
  live = List.filled_by(size, _ => 1000 + rng.between(-spread, spread))
  var failing = copy live
  for i in start..start + dead { failing[i] = stuck + rng.between(-hiss, hiss) }

  row_size = 1 + rng.below(min(size, 10.pow(1 + rng.below(4))))

  // The other bike rides about as far along Dam, so that neither pass is brief.
  others = List.filled((kmh * size).ceil_div(30 * rate_hz), ride("a", "Dam", 100))
    + [ride("a", "Spui", 300)]
  [with_live, with_failing] = [live, failing].map(readings => {
    map_of(
      others + readings.chunks(row_size).map(row => {
        "b,0,Dam,{kmh},{rate_hz},{row.map(reading => "{reading}").join(" ")}"
      })
    )
  }) else panic("that's two maps")

  expect with_live.measured["Dam"].passes == 2
  expect with_failing.measured == map_of(others).measured
}

test "an unmeasured street is charged as bad cobbles, or as the roughest street if that's worse" {
  expect map_of([]).score_to_charge("New", 10.0) == 1000
  expect map_of([ride("a", "Dam", 20), ride("a", "Dead", 0)]).score_to_charge("Dead", 1.0) == 1000
  expect map_of([ride("a", "Dam", 2500), ride("a", "Spui", 20)]).score_to_charge("New", 10.0)
    == 2500
}

test "a pass has to cover three quarters of a segment, and two over one corner don't add up" {
  fifteen_meters = ride("a", "Dam", 30, kmh: 27.0)
  map = map_of([fifteen_meters, ride("a", "Spui", 30), fifteen_meters])
  expect map.score_to_charge("Dam", 20.0) == 22
  expect map.score_to_charge("Dam", 20.1) == 1000
}

test "a brief pass covers only its own length, if the longest is by a bike that isn't calibrated" {
  map = map_of(
    [ride("a", "Spui", 100), ride("a", "Rokin", 100), ride("a", "Dam", 50)]
      + List.filled(12, ride("loner", "Dam", 900))
  )

  expect (map.measured["Dam"].score, map.measured["Dam"].passes) == (50, 1)
  expect map.covers("Dam", 11.0) and not map.covers("Dam", 12.0)
}

test "any logs give the plain version's gains and streets" (seed: u32) {
  var rng = random.new(seed), survey = Survey()
  logs = List.filled_by(
    1 + rng.below(3),
    _ => passes_of(any_rows(edit rng).first_items(1 + rng.below(60))),
  )
  for passes in logs { survey.add_log(passes) }
  calibration = Calibration(survey)
  map = StreetMap(survey, calibration)

  gains = plain_streets.gains_of(logs.flatten())
  expect logs.flatten().all(pass => calibration.gain(pass.setup) == gains.get(pass.setup))
  expect (map.measured, map.unmeasured) == plain_streets.streets_of(logs.flatten())
}
