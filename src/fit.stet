// Fits `level = the setup's offset + the street's own level` by least squares.
//
// For given offsets, a street's best level is just an average, so only the offsets are unknown.
// They're found by conjugate gradients. Taking turns to average streets and setups would be
// simpler, but it crawls when bikes are linked only through a long chain of other bikes.
import math

// Setups and streets are numbered from 0.
pub data Observation { setup: Size, street: Size, level: F64 }

const tolerance = 1e-10

// Returns each setup's offset, and they average 0. Shared streets have to link all of the setups.
pub fn offsets(observations: [Observation], setups: Size, streets: Size) -> List<F64> {
  var solution = List.filled(setups, 0.0)
  var residual = excess_by_setup(observations, setups, streets, seen => seen.level)
  var direction = copy residual, error = math.dot(residual, residual)
  while error > tolerance * tolerance {
    effect = excess_by_setup(observations, setups, streets, seen => direction[seen.setup])
    step = error / math.dot(direction, effect)
    for i in 0..setups {
      solution[i] += step * direction[i]
      residual[i] -= step * effect[i]
    }

    next_error = math.dot(residual, residual)
    for i in 0..setups {
      direction[i] = residual[i] + next_error / error * direction[i]
    }

    error = next_error
  }

  average = math.sum(solution) / F64(setups)
  solution.map(offset => offset - average)
}

// Adds up, for each setup, how far its values are above the averages of their streets.
fn excess_by_setup(
  observations: [Observation],
  setups: Size,
  streets: Size,
  value: fn(Observation) -> F64,
) -> List<F64> {
  var sums = List.filled(streets, 0.0), counts = List.filled(streets, 0.0)
  for seen in observations {
    sums[seen.street] += value(seen)
    counts[seen.street] += 1.0
  }

  // Only the differences between offsets can be known, so setup 0 is held at 0.
  var excess = List.filled(setups, 0.0)
  for seen in observations {
    if seen.setup == 0 { continue }
    excess[seen.setup] += value(seen) - sums[seen.street] / counts[seen.street]
  }

  excess
}
