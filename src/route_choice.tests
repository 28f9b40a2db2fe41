import random
import ./doses { unmeasured_meters }
import ./rides { map_of, routes_of, town }

fn choice(limit: Duration, rows: [Str]) -> Text? {
  routes = routes_of(rows)
  routes[try recommend(routes, town(), limit)].name
}

test "the gentlest route wins only if it's on time, to the millisecond" {
  rows: List<Str> = ["short,Brick,50,12", "long,Asphalt,100,24", "long,Bridge,0,6.001"]
  expect choice(30001ms, rows) == "long"
  expect choice(30000999us, rows) == "short"
  expect choice(12s, rows) == "short"
  expect choice(each(11999ms, 0s, -1s), rows) is none
  expect choice(1h, []) is none
}

test "a route's rows count even when they're apart" {
  expect choice(30s, ["a,Asphalt,50,24", "b,Brick,100,24", "a,Asphalt,50,24"]) == "b"
}

test "an unmeasured shortcut loses to a measured way over bricks" {
  expect choice(1h, ["shortcut,New,20,5", "round,Brick,100,24"]) == "round"
}

test "cobbles don't look gentle because the sensor froze on them" {
  // Each row is a second, or about 4 m.
  brick = "a,0,Brick,15,400,{"1300 700 ".repeat(200)}"
  live = "a,0,Cobbles,15,400,{"1500 500 ".repeat(200)}"
  frozen = "a,0,Cobbles,15,400,{"1000 ".repeat(400)}"
  map = map_of(List.filled(48, brick) + List.filled(2, live) + List.filled(46, frozen))
  routes = routes_of(["cobbles,Cobbles,200,48", "brick,Brick,200,48"])
  expect recommend(routes, map, 1m) == 1
  expect unmeasured_meters(routes[0], map) == 200.0
}

test "a tie goes to the measured route, then the quicker, then the first" {
  expect choice(1h, ["a,New,100,24", "b,Cobbles,100,24", "b,Bridge,0,5"]) == "b"
  expect choice(1h, ["a,Brick,100,24", "a,Bridge,0,5", "b,Brick,100,24"]) == "b"
  expect choice(1h, ["a,Brick,100,24", "b,Brick,100,24"]) == "a"
}

test "unmeasured lengths are compared to the nearest nanometer, even on the longest routes" {
  thirds = List<Str>.filled(3, "slow,New,33.3333333333333,8") + ["slow,Bridge,0,5"]
  expect choice(1h, thirds + [each("quick,New,100,24", "quick,New,100.0000000004,24")]) == "quick"
  expect choice(1h, thirds + ["quick,New,100.0000000006,24"]) == "slow"

  [route] = routes_of(List.filled(10_000, "r,New,1000000,36000")) else panic("that's one route")
  expect nanometers_to_compare(unmeasured_legs(route, town()))
    == i128(10_000) * 1_000_000_000_000_000
}

// Returns a route over `units` of unmeasured street, each 10^-`places` m long, in any legs and
// visits. It's ridden at about a meter a minute.
fn any_split(name: Str, units: Int, places: Int, edit rng: random.Rng) -> List<Text> {
  cuts =
    (List.filled_by(rng.below(10.pow(rng.below(3))), _ => rng.below(units)) + [0, units]).sorted()
  List.filled_by(cuts.size - 1, i => {
    part = cuts[i + 1] - cuts[i]
    seconds = max(60.0 * F64(part) / F64(10.pow(places)), 0.001)
    "{name},New {rng.below(2)},{part}e-{places},{seconds.to_fixed(3)}"
  })
}

test "equal unmeasured lengths tie however they're split, and a millimeter more loses" (seed: u32) {
  var rng = random.new(seed)
  places = rng.below(13)
  units = rng.between(10.pow(places), 10.pow(min(places + rng.between(1, 4), 15)))
  slow = any_split("slow", units, places, edit rng) + ["slow,Bridge,0,300"]
  quick = any_split("quick", units, places, edit rng)
  for (extra, winner) in [("0", "quick"), ("0.001", "slow")] {
    routes = routes_of((slow + quick + ["quick,New 0,{extra},1"]).map(leg => leg[..]))

    // Rounding the legs' times may tip a dose, and then there's no tie.
    if dose_of(routes[0], town()) != dose_of(routes[1], town()) { continue }
    expect recommend(routes, town(), 1000h) is some(chosen) and routes[chosen].name == winner
  }
}
