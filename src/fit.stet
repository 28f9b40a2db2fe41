// Fits `level = the setup's offset + the street's own level` by least squares.
//
// For given offsets, a street's best level is just an average, so only the offsets are unknown.
// They're found by conjugate gradients. Taking turns to average streets and setups would be
// simpler, but it crawls when bikes are linked only through a long chain of other bikes.
import math

// Setups and streets are numbered from 0. A setup makes many observations in a row, so it's stored
// once for each run of them.
pub type Observations {
  pub readonly runs: List<Run> = [],
  pub readonly streets: List<u32> = [],
  levels: List<F64> = [],
}

pub data Run { setup: Size, start: Size, end: Size }

pub fn Observations.with_room(count: Size) -> Observations {
  var observations = Observations {}
  observations.streets.reserve_exact(count)
  observations.levels.reserve_exact(count)
  observations
}

pub fn Observations.add(edit self, setup: Size, street: Size, level: F64) {
  if @runs.last()?.setup != setup {
    @runs.push(Run { setup, start: @streets.size, end: @streets.size })
  }

  @runs[@runs.size - 1].end += 1
  @streets.push(u32(street))
  @levels.push(level)
}

const tolerance = 1e-10

// Returns the offsets of the `linked` setups, which average 0. Shared streets have to link all of
// those, and none of the others.
pub fn offsets(batches: [Observations], linked: [Size], setups: Size, streets: Size) -> List<F64> {
  var counts = List.filled(streets, 0.0)
  for batch in batches {
    for street in batch.streets { counts[street] += 1.0 }
  }

  var solution = List.filled(linked.size, 0.0), by_setup = List.filled(setups, 0.0)
  var residual = excess_by_setup(batches, linked, setups, counts, (batch, _, i) => batch.levels[i])
  var direction = copy residual, error = math.dot(residual, residual)
  while error > tolerance * tolerance {
    for i, setup in linked { by_setup[setup] = direction[i] }
    effect = excess_by_setup(batches, linked, setups, counts, (_, setup, _) => by_setup[setup])
    step = error / math.dot(direction, effect)
    for i in 0..linked.size {
      solution[i] += step * direction[i]
      residual[i] -= step * effect[i]
    }

    next_error = math.dot(residual, residual)
    for i in 0..linked.size {
      direction[i] = residual[i] + next_error / error * direction[i]
    }

    error = next_error
  }

  average = math.sum(solution) / F64(linked.size)
  solution.map(offset => offset - average)
}

// Adds up, for each linked setup, how far its values are above the averages of their streets.
// `value` takes an observation's batch, its setup and its position.
inline fn excess_by_setup(
  batches: [Observations],
  linked: [Size],
  setups: Size,
  counts: [F64],
  value: fn(Observations, Size, Size) -> F64,
) -> List<F64> {
  var averages = List.filled(counts.size, 0.0)
  for batch in batches {
    for run in batch.runs {
      for i in run.start..run.end { averages[batch.streets[i]] += value(batch, run.setup, i) }
    }
  }

  for street, count in counts { averages[street] /= count }

  var excess = List.filled(setups, 0.0)
  for batch in batches {
    for run in batch.runs {
      var sum = excess[run.setup]
      for i in run.start..run.end {
        sum += value(batch, run.setup, i) - averages[batch.streets[i]]
      }

      excess[run.setup] = sum
    }
  }

  // Only the differences between offsets can be known, so the first is held at 0.
  List.filled_by(linked.size, i => if i == 0 { 0.0 } else { excess[linked[i]] })
}
