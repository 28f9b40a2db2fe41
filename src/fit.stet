// Fits `level = the setup's offset + the street's own level` by least squares.
//
// For given offsets, a street's best level is just an average, so only the offsets are unknown.
// They're found by conjugate gradients. Taking turns to average streets and setups would be
// simpler, but it crawls when bikes are linked only through a long chain of other bikes.
import math

// Setups and streets are numbered from 0. A setup makes many observations in a row, so it's stored
// once for each *batch* of them.
pub type Observations {
  pub readonly batches: List<Batch> = [],
  pub readonly streets: List<u32> = [],
  levels: List<F64> = [],
}

pub data Batch { setup: Size, start: Size, end: Size }

pub fn Observations.with_room(count: Size) -> Observations {
  var observations = Observations {}
  observations.streets.reserve_exact(count)
  observations.levels.reserve_exact(count)
  observations
}

pub fn Observations.add(edit self, setup: Size, street: Size, level: F64) {
  if @batches.last()?.setup != setup {
    @batches.push(Batch { setup, start: @streets.size, end: @streets.size })
  }

  @batches[@batches.size - 1].end += 1
  @streets.push(u32(street))
  @levels.push(level)
}

const tolerance = 1e-10

// Returns the offsets of the `linked` setups, which average 0. Shared streets have to link all of
// those, and none of the others.
pub fn offsets(seen: Observations, linked: [Size], setups: Size, streets: Size) -> List<F64> {
  batches = linked_batches(seen, linked, setups)
  var counts = List.filled(streets, 0.0)
  for batch in batches {
    for street in batch.streets { counts[street] += 1.0 }
  }

  var solution = List.filled(linked.size, 0.0)
  var residual = excess_by_setup(batches, linked.size, counts, (batch, i) => batch.levels[i])
  var direction = copy residual, error = math.dot(residual, residual)
  while error > tolerance * tolerance {
    effect = excess_by_setup(batches, linked.size, counts, (batch, _) => direction[batch.setup])
    step = error / math.dot(direction, effect)
    for i in 0..linked.size {
      solution[i] += step * direction[i]
      residual[i] -= step * effect[i]
    }

    next_error = math.dot(residual, residual)
    for i in 0..linked.size {
      direction[i] = residual[i] + next_error / error * direction[i]
    }

    error = next_error
  }

  average = math.sum(solution) / F64(linked.size)
  solution.map(offset => offset - average)
}

// A batch of a linked setup, which is numbered by its position among those.
type LinkedBatch { setup: Size, streets: [u32], levels: [F64] }

fn linked_batches(seen: Observations, linked: [Size], setups: Size) -> List<LinkedBatch> {
  var positions = List<Size?>.filled(setups, none), batches = List<LinkedBatch>()
  for position, setup in linked { positions[setup] = position }
  for batch in seen.batches {
    batches.push(LinkedBatch {
      setup: positions[batch.setup] else continue,
      streets: seen.streets[batch.start..batch.end],
      levels: seen.levels[batch.start..batch.end],
    })
  }

  batches
}

// Adds up, for each setup, how far its values are above the averages of their streets.
inline fn excess_by_setup(
  batches: [LinkedBatch],
  setups: Size,
  counts: [F64],
  value: fn(LinkedBatch, Size) -> F64,
) -> List<F64> {
  var averages = List.filled(counts.size, 0.0)
  for batch in batches {
    for i, street in batch.streets { averages[street] += value(batch, i) }
  }

  for street, count in counts { averages[street] /= count }

  // Only the differences between offsets can be known, so setup 0 is held at 0.
  var excess = List.filled(setups, 0.0)
  for batch in batches {
    if batch.setup == 0 { continue }
    var sum = excess[batch.setup]
    for i, street in batch.streets { sum += value(batch, i) - averages[street] }
    excess[batch.setup] = sum
  }

  excess
}
