import ./rides { map_of, ride }

fn routes_of(rows: [Str]) -> List<Route> {
  parse("route,segment,meters,seconds\n" + rows.join("\n"))
}

// Each street has a pass of 100 m.
fn town() -> StreetMap {
  map_of([("Asphalt", 100), ("Brick", 300), ("Cobbles", 1000)].flat_map(((segment, swing)) => {
    List.filled(12, ride("a", segment, swing))
  }))
}

fn choice(limit: Duration, rows: [Str]) -> Text? {
  routes = routes_of(rows)
  routes[try recommend(routes, town(), limit)].name
}

test "doses worked out by hand" {
  // 100 m in 24 s is the reference speed, and the fourth root of 24 is 2.213.
  expect routes_of([
    "reference,Asphalt,100,24",
    "slow,Asphalt,100,384",
    "twice,Asphalt,100,24",
    "twice,Asphalt,100,24",
    "wait,Ferry,0,600",
    "unmeasured,New,100,24",
  ]).map(route => route.dose(town())) == [221, 111, 263, 0, 2213]
}

test "the gentlest route wins only if it's on time, to the millisecond" {
  rows: List<Str> = ["short,Brick,50,12", "long,Asphalt,100,24", "long,Bridge,0,6.001"]
  expect choice(30001ms, rows) == "long"
  expect choice(30000999us, rows) == "short"
  expect choice(12s, rows) == "short"
  expect choice(each(11999ms, 0s, -1s), rows) is none
  expect choice(1h, []) is none
}

test "a route's rows count even when they're apart" {
  expect choice(30s, ["a,Asphalt,100,24", "b,Brick,100,24", "a,Asphalt,100,24"]) == "b"
}

test "an unmeasured shortcut loses to a measured way over bricks" {
  expect choice(1h, ["shortcut,New,20,5", "round,Brick,100,24"]) == "round"
}

test "a tie goes to the measured route, then the quicker, then the first" {
  expect choice(1h, ["a,New,100,24", "b,Cobbles,100,24", "b,Bridge,0,5"]) == "b"
  expect choice(1h, ["a,Brick,100,24", "a,Bridge,0,5", "b,Brick,100,24"]) == "b"
  expect choice(1h, ["a,Brick,100,24", "b,Brick,100,24"]) == "a"
}

test "an impossible leg is refused" {
  row = each(
    "a,Dam,-1,5",
    "a,Dam,nan,5",
    "a,Dam,5,0",
    "a,Dam,5,-5",
    "a,Dam,5,1.0004",
    " ,Dam,5,5",
    "a,,5,5",
  )
  expect routes_of([row]) fails csv.RecordError { line: 2, .. }
}
