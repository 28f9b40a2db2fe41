// The plain version of survey, calibration, fit, odd_passes and streets, for the tests to compare
// them with. It keeps every pass. Its sums are in the same order as theirs, so the two agree to the
// last bit.
import graph { UnionFind }
import math
import ./passes { Pass, Setup }
import ./streets { Street }
import ./survey { Flaw }

fn own_flaw(pass: Pass) -> Flaw? {
  if not pass.has_long_run { return :too_short }
  if pass.mean_square() < 25.0 or pass.has_flat_stretch { :flat } else { none }
}

data Observation { setup: Size, street: Size, level: F64 }

data Numbered {
  observations: List<Observation>,
  setups: Map<Setup, Size>,
  streets: Map<Text, Size>,
}

fn number(passes: [Pass]) -> Numbered {
  var setups = Map<Setup, Size>(), streets = Map<Text, Size>()
  observations = passes.map(pass => Observation {
    setup: setups.get_or_insert(pass.setup, setups.size),
    street: streets.get_or_insert(pass.segment, streets.size),
    level: pass.roughness.scaled_square.sqrt().ln(),
  })

  Numbered { observations, setups, streets }
}

fn largest_linked_group(passes: [Pass]) -> List<Pass> {
  numbered = number(passes)
  var links = UnionFind()
  for seen in numbered.observations {
    _ = links.union(seen.street, numbered.streets.size + seen.setup)
  }

  groups = numbered.streets.keys().sorted().group_by(name => links.find(numbered.streets[name]))
  largest = groups.entry_list().max_by(group => group.value.size)?.key
  passes.filter(pass => links.find(numbered.streets[pass.segment]) == largest)
}

fn excess_by_setup(numbered: Numbered, value: fn(Observation) -> F64) -> List<F64> {
  var sums = List.filled(numbered.streets.size, 0.0), counts = List.filled(sums.size, 0.0)
  for seen in numbered.observations {
    sums[seen.street] += value(seen)
    counts[seen.street] += 1.0
  }

  var excess = List.filled(numbered.setups.size, 0.0)
  for seen in numbered.observations {
    if seen.setup == 0 { continue }
    excess[seen.setup] += value(seen) - sums[seen.street] / counts[seen.street]
  }

  excess
}

fn is_brief(pass: Pass, all: [Pass]) -> Bool {
  all.any(other => {
    other.segment == pass.segment
      and own_flaw(other) is none
      and pass.meters / other.meters < 0.5 - 5e-13
  })
}

fn without(passes: [Pass], positions: [Size]) -> List<Pass> {
  var kept = List<Pass>()
  for i, pass in passes {
    if not positions.has(i) { kept.push(pass) }
  }

  kept
}

pub fn gains_of(passes: [Pass], odd: [Size] = []) -> Map<Setup, F64> {
  sound = without(passes, odd).filter(pass => own_flaw(pass) is none)
  numbered = number(largest_linked_group(sound.filter(pass => not is_brief(pass, passes))))

  var solution = List.filled(numbered.setups.size, 0.0)
  var residual = excess_by_setup(numbered, seen => seen.level)
  var direction = copy residual, error = math.dot(residual, residual)
  while error > 1e-10 * 1e-10 {
    effect = excess_by_setup(numbered, seen => direction[seen.setup])
    step = error / math.dot(direction, effect)
    for i in 0..solution.size {
      solution[i] += step * direction[i]
      residual[i] -= step * effect[i]
    }

    next_error = math.dot(residual, residual)
    for i in 0..solution.size {
      direction[i] = residual[i] + next_error / error * direction[i]
    }

    error = next_error
  }

  average = math.sum(solution) / F64(solution.size)
  Map.of_pairs(numbered.setups.map((setup, i) => (setup, (solution[i] - average).exp())))
}

// Returns the own score and the usual score of each odd pass, by its position.
pub fn odd_in(passes: [Pass]) -> Map<Size, (Int, Int)> {
  gains = gains_of(passes)
  var scores = Map<Size, Int>(), odd = Map<Size, (Int, Int)>()
  for i, pass in passes {
    if own_flaw(pass) is none and gains.has(pass.setup) {
      scores[i] = street_of([pass], gains).score
    }
  }

  compared = scores.keys().filter(i => not is_brief(passes[i], passes))
  for i, score in scores {
    others = compared.filter(j => passes[j].segment == passes[i].segment).map(j => scores[j])
    if others.size < 4 { continue }
    usual = others.sorted().reversed()[others.size / 4..].max() else panic("some are left")
    if score > usual + usual { odd[i] = (score, usual) }
  }

  odd
}

// Returns the measured streets and the unmeasured.
pub fn streets_of(passes: [Pass], odd: [Size] = []) -> (Map<Text, Street>, Map<Text, Flaw>) {
  gains = gains_of(passes, odd)
  kept = without(passes, odd).filter(pass => own_flaw(pass) is none and gains.has(pass.setup))
  var measured = Map<Text, Street>(), unmeasured = Map<Text, Flaw>()
  for segment, all in passes.group_by(pass => copy pass.segment) {
    counted = kept.filter(pass => pass.segment == segment)
    if counted.is_empty() {
      unmeasured[segment] = own_flaw(all[all.size - 1]) else :unlinked
    } else {
      measured[segment] = street_of(counted, gains)
    }
  }

  (measured, unmeasured)
}

fn street_of(passes: [Pass], gains: Map<Setup, F64>) -> Street {
  var meters = 0.0, longest_pass_meters = 0.0, squares = 0.0, fourths = 0.0
  for pass in passes {
    meters += pass.meters
    longest_pass_meters = max(longest_pass_meters, pass.meters)
    squares += pass.meters * pass.roughness.scaled_square / gains[pass.setup].powi(2)
    fourths += pass.meters * pass.roughness.scaled_fourth / gains[pass.setup].powi(4)
  }

  Street {
    score: nearest((fourths / meters).sqrt().sqrt()),
    rms: nearest((squares / meters).sqrt()),
    passes: passes.size,
    longest_pass_meters,
  }
}

fn nearest(mg: F64) -> Int { (mg + mg / 1e12).round().to_int() else panic("it's finite") }
