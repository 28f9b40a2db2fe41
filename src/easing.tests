import random
import ./rides { routes_of, town }

fn eased_times(rough_score: Int, rows: [Str]) -> List<Text> {
  eased(routes_of(rows)[0], town(), rough_score).legs.map(leg => leg.seconds.text())
}

test "only quick legs on streets that are charged the score or more are eased" {
  rows: List<Str> = [
    "r,Asphalt,100,20", "r,Brick,100,20", "r,Brick,0,5", "r,Brick,10,4", "r,New,50,9",
  ]
  expect eased_times(100, rows) == ["36.000", "36.000", "5.000", "4.000", "18.000"]
  expect eased_times(each(101, 300), rows) == ["20.000", "36.000", "5.000", "4.000", "18.000"]
  expect eased_times(each(301, 1000), rows) == ["20.000", "20.000", "5.000", "4.000", "18.000"]
  expect eased_times(1001, rows) == ["20.000", "20.000", "5.000", "4.000", "9.000"]
}

test "one unmeasured visit makes a street rough on every visit, but a wait doesn't" {
  expect eased_times(1000, ["r,Asphalt,50,9", "r,Brick,50,9", "r,Asphalt,70,9", "r,Asphalt,70,9"])
    == ["18.000", "9.000", "25.200", "25.200"]
  expect eased_times(1000, ["r,Asphalt,70,9", "r,New,0,9", "r,Brick,50,9", "r,Asphalt,70,9"])
    == ["9.000", "9.000", "9.000", "9.000"]
}

test "the longest leg can be eased, and the shortest keeps its time" {
  expect eased_times(1, ["r,New,1000000,36000", "r,New,0.000001,0.001"]) == ["360000.000", "0.001"]
}

test "an eased time is to the nearest millisecond, and a half is rounded up" (seed: u32) {
  var rng = random.new(seed)
  for _ in 0..100 {
    // Every odd multiple of 12.5 mm takes some milliseconds and a half.
    half = 12_500 * (2 * rng.below(4 * 10.pow(rng.below(8))) + 1)
    micrometers = half + [0, 0, -1, 1, rng.below(12_500)][rng.below(5)]
    meters = "{micrometers / 1_000_000}.{(micrometers % 1_000_000).zero_pad(6)}".to_float()
      else panic("that's a number")
    expect eased_ms(meters) == (360 * micrometers + 500_000) / 1_000_000
  }
}
