import random
import ./plain_passes

fn shaking(swing: i16, count: Size) -> List<i16> {
  List.filled_by(count, i => if i % 2 == 0 { 1000 + swing } else { 1000 - swing })
}

test "a stretch is flat if its rms is under 5 mg" {
  expect has_flat_stretch(shaking(300, 100) + shaking(4, 100) + shaking(300, 100), 15.0)
  expect not has_flat_stretch(shaking(300, 100) + shaking(5, 100) + shaking(300, 100), 15.0)
}

test "the last 5 m are a stretch, and less than that is never judged alone" {
  expect has_flat_stretch(shaking(300, 60) + shaking(0, 100), 8.0)
  expect not has_flat_stretch(shaking(300, 62) + shaking(0, 98), 8.0)
}

test "a slow logger's stretch has 32 readings" {
  expect has_flat_stretch(shaking(300, 2) + shaking(0, 32), 140.0)
  expect not has_flat_stretch(shaking(300, 4) + shaking(0, 30), 140.0)
}

test "readings that are nearly flat are judged as in the plain version" (seed: u32) {
  var rng = random.new(seed)
  (middle, spread) = (rng.between(-32_000, 32_000), rng.between(6, 14))
  readings = List.filled_by(1 + rng.below(300), _ => i16(middle + rng.between(-spread, spread)))
  meters = F64(1 + rng.below(400)) / 10.0
  expect has_flat_stretch(readings, meters) == plain_passes.has_flat_stretch(readings, meters)
}
