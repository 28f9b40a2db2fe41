import random
import ./easing
import ./rides { any_rows, map_of, routes_of, town }
import ./routes { meters_to_show }

pub fn unmeasured_meters(route: Route, map: StreetMap) -> F64 {
  meters_to_show(unmeasured_legs(route, map))
}

test "doses worked out by hand" {
  // 100 m in 24 s is the reference speed, and the fourth root of 24 is 2.213.
  expect routes_of([
    "reference,Asphalt,100,24",
    "slow,Asphalt,100,384",
    "twice,Asphalt,100,24",
    "twice,Asphalt,100,24",
    "halves,Asphalt,50,12",
    "halves,Asphalt,50,12",
    "wait,Ferry,0,600",
    "unmeasured,New,100,24",
  ]).map(route => dose_of(route, town())) == [221, 111, 2632, 221, 0, 2213]
}

test "no route gets gentler by swapping a street for an unmeasured one" (seed: u32) {
  var rng = random.new(seed)
  map = map_of(any_rows(edit rng))
  legs = List.filled_by(1 + rng.below(4), _ => {
    meters = rng.below(10.pow(1 + rng.below(4)))
    "r,street {rng.below(9)},{meters},{36 * meters / 1000 + 1 + rng.below(300)}"
  })

  [route] = routes_of(legs.map(leg => leg[..])) else panic("the legs have one name")
  for i, leg in route.legs {
    var blind = copy route
    blind.legs[i].segment = "New"

    // Swapping just a part of an unmeasured visit would leave a shorter one, which may be covered.
    if route.visits().any(visit => visit.size > 1 and visit.has(leg))
        and unmeasured_legs(route, map).has(leg) {
      for edit other in blind.legs {
        if other.segment == leg.segment { other.segment = "New" }
      }
    }

    expect dose_of(blind, map) >= dose_of(route, map)
  }
}

test "a leg that's too long for its street's passes is charged and listed as unmeasured" {
  [covered, longer, unknown] = routes_of(["a,Asphalt,133,32", "b,Asphalt,134,32", "c,New,134,32"])
    else panic("that's three routes")
  expect [covered, longer].map(route => unmeasured_meters(route, town())) == [0.0, 134.0]
  expect [covered, longer, unknown].map(route => dose_of(route, town())) == [238, 2384, 2384]
}

test "legs that add up to just what a pass covers are covered, though floats add up to more" {
  map = map_of(["a,0,Dam,18,1,{"900 1100 ".repeat(9)}"])
  [route] =
    routes_of(["r,Dam,40.1,9", "r,Dam,40.2,9", "r,Dam,39.7,9"]) else panic("that's one route")
  expect route.legs.sum(leg => F64(leg.meters)) > 120.0 and unmeasured_meters(route, map) == 0.0
}

test "rounding a visit's length doesn't take it past what a pass covers" {
  // The pass is 50 m. A spreadsheet saves a third more than that as 66.6666666666667.
  map = map_of(["a,0,Dam,18,1,{"900 1100 ".repeat(5)}"])
  expect unmeasured_legs(routes_of(["r,Dam,66.6666666666667,20"])[0], map) == []
}

test "any pass measures a visit that's a third longer, and none that's a millimeter more" (
  seed: u32,
) {
  var rng = random.new(seed)
  (rate_hz, kmh) = (rng.between(1, 20), rng.between(3, 30))
  rows = List.filled_by(rng.between(3, 60), _ => (kmh + rng.below(3), rate_hz + rng.below(9)))
  map = map_of(
    rows.map(((speed, pairs)) => "a,0,Dam,{speed},{rate_hz},{"900 1100 ".repeat(pairs)}")
  )

  // The visit is worked out in whole picometers, rounded down, and is written as one leg or
  // several.
  var rest = rows.sum(((speed, pairs)) => speed * 2 * pairs) * 10.pow(13) / (27 * rate_hz)
  var legs = List<Text>()
  while rest > 0 {
    part = if rng.below(2) == 0 { rest } else { rng.between(1, rest) }
    legs.push("r,Dam,{part}e-12,600")
    rest -= part
  }

  visit = legs.map(leg => leg[..])
  expect unmeasured_legs(routes_of(visit)[0], map) == []
  longer = routes_of(visit + ["r,Dam,0.001,1"])[0]
  expect unmeasured_legs(longer, map) == longer.legs
}

test "the widest swings, on the longest and quickest legs, still have a dose" {
  map = map_of(["a,0,Dam,3,1,{"-32768 32767 ".repeat(9)}"])
  [route] = routes_of(List.filled(100, "r,New,1000000,36000")) else panic("that's one route")
  expect dose_of(route, map) > map.assumed_score
}

test "splitting a leg, with or without waits, never changes what's measured" (seed: u32) {
  var rng = random.new(seed)
  map = map_of(["a,0,Dam,18,1,{"900 1100 ".repeat(9)}", "a,0,Spui,18,1,{"700 1300 ".repeat(3)}"])

  // The passes are 90 m and 30 m. A leg is often just covered, or a tenth of a meter too long.
  var whole = List<Text>(), split = List<Text>()
  for _ in 0..rng.between(1, 4) {
    (segment, limit) = [("Dam", 1200), ("Spui", 400), ("New", 400)][rng.below(3)]
    var tenths = [limit, limit + 1, rng.between(1, 3 * limit)][rng.below(3)]
    whole.push("r,{segment},{F64(tenths) / 10.0},{tenths}")
    while tenths > 0 {
      part = rng.between(1, tenths)
      split.push("r,{segment},{F64(part) / 10.0},{part}")
      if rng.below(3) == 0 {
        split.push("r,{["Dam", "Spui", "Ferry"][rng.below(3)]},0,60")
      }

      if rng.below(3) == 0 { split.push("other,Spui,10,5") }
      tenths -= part
    }
  }

  (before, after) =
    (routes_of(whole.map(leg => leg[..]))[0], routes_of(split.map(leg => leg[..]))[0])
  expect unmeasured_meters(after, map).to_fixed(1) == unmeasured_meters(before, map).to_fixed(1)
  expect dose_of(after, map) == dose_of(before, map)
}

test "easing never makes a dose higher, or changes what's measured" (seed: u32) {
  var rng = random.new(seed)
  map = map_of(any_rows(edit rng))

  // Legs are of any length, and many are only eased by a millisecond, where rounding could tell.
  legs = List.filled_by(1 + rng.below(8), _ => {
    mm = rng.below(10.pow(rng.below(10)) + 1)
    ms = if rng.below(2) == 0 { 36 * mm / 100 - 1 } else { rng.between(36 * mm / 1000, mm / 2) + 1 }
    "r,street {rng.below(9)},{F64(mm) / 1000.0},{F64(max(ms, 36 * mm / 1000 + 1)) / 1000.0}"
  })

  [route] = routes_of(legs.map(leg => leg[..])) else panic("the legs have one name")
  eased = easing.eased(route, map, 1 + rng.below(map.assumed_score))
  expect dose_of(eased, map) <= dose_of(route, map)
  expect unmeasured_meters(eased, map) == unmeasured_meters(route, map)
  for i, visit in eased.visits() {
    expect charge_for(visit, map) <= charge_for(route.visits()[i], map)
  }
}
