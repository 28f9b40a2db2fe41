import random

data Observation { setup: Size, street: Size, level: F64 }

fn offsets_of(observations: [Observation], setups: Size, streets: Size) -> List<F64> {
  var stored = Observations.with_room(observations.size)
  for seen in observations { stored.add(seen.setup, seen.street, seen.level) }
  offsets(stored, List<Size>.filled_by(setups, setup => setup), setups, streets)
}

fn are_close(found: [F64], expected: [F64]) -> Bool {
  found.size == expected.size
    and List.filled_by(found.size, i => found[i] - expected[i]).all(gap => gap.abs() < 1e-6)
}

fn average(values: [F64]) -> F64 { values.sum() / F64(values.size) }

// The plain version takes turns to average the streets and the setups.
fn plain_offsets(observations: [Observation], setups: Size, streets: Size) -> List<F64> {
  var found = List.filled(setups, 0.0)
  for _ in 0..400 {
    levels = List.filled_by(streets, street => {
      average(
        observations
          .filter(seen => seen.street == street)
          .map(seen => seen.level - found[seen.setup])
      )
    })

    found = List.filled_by(setups, setup => {
      average(
        observations
          .filter(seen => seen.setup == setup)
          .map(seen => seen.level - levels[seen.street])
      )
    })
  }

  found.map(offset => offset - average(found))
}

test "noisy levels give the plain version's offsets" (seed: u32) {
  var rng = random.new(seed), observations = List<Observation>()
  setups = 1 + rng.below(4)
  for setup in 0..setups {
    // Street 0 links them all.
    for street in [0, rng.below(3), rng.below(3)] {
      observations.push(Observation { setup, street, level: 10.0 * rng.float() })
    }
  }

  expect are_close(offsets_of(observations, setups, 3), plain_offsets(observations, setups, 3))
}

test "a long chain of bikes that each share one street with the next is solved" {
  var observations = List<Observation>()
  for setup in 0..301 {
    for street in [setup, setup + 1] {
      observations.push(Observation { setup, street, level: 0.01 * F64(setup) + F64(street % 7) })
    }
  }

  expect are_close(
    offsets_of(observations, 301, 302),
    List.filled_by(301, i => 0.01 * F64(i - 150)),
  )
}

test "a lone setup has no offset" {
  expect offsets_of([Observation { setup: 0, street: 0, level: 4.0 }], 1, 1) == [0.0]
  expect offsets_of([], 0, 0) == []
}
