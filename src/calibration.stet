// Works out each setup's gain, which is how hard it shakes beside a typical one on the same street.
import graph { UnionFind }
import ./fit { Observations }
import ./passes { Setup }
import ./survey { Segment, Survey }

const max_gain = 1e6  // This keeps scores, and their fourth powers, in range.

pub type Calibration { gains: Map<Setup, F64> }

pub data WildGain { setup: Setup }

WildGain is Shown {
  fn text(self) -> Text {
    "{@setup.bike} with {@setup.load_text()} kg is over a million times off from the other bikes"
  }
}

pub fn Calibration.new(survey: Survey) -> Calibration {
  // Which passes are brief isn't known until all the logs are in.
  var observations = Observations.with_room(survey.samples.size)
  for sample in survey.samples {
    if survey.is_brief(sample) { continue }
    observations.add(sample.setup, sample.street, sample.roughness.scaled_square.sqrt().ln())
  }

  linked = largest_linked_group(observations, survey.segments)
  offsets = fit.offsets(observations, linked, survey.setups.size, survey.segments.size)

  var gains = Map<Setup, F64>()
  for index, number in linked {
    setup = survey.setups.key_at(number)
    gain = offsets[index].exp()
    if not (1.0 / max_gain <= gain <= max_gain) { fail WildGain { setup } }
    gains[setup] = gain
  }

  Calibration { gains }
}

// Returns none for a setup that couldn't be compared with the rest.
pub fn Calibration.gain(self, setup: Setup) -> F64? { @gains.get(setup) }

// Returns the gain of each of the survey's setups, by the number that its samples have for it.
pub fn Calibration.gains_by_number(self, survey: Survey) -> List<F64?> {
  survey.setups.map((setup, _) => @gain(setup))
}

// Setups that share no street, even through others, can't be compared: a soft bike on cobbles reads
// like a stiff one on asphalt. So only the group that covers the most streets is kept. A tie goes
// to the one with the first street by name, so that the order of the logs doesn't matter.
fn largest_linked_group(observations: Observations, segments: Map<Text, Segment>) -> List<Size> {
  // The setups are in the order of their first observations, so brief passes can't even change how
  // the fit's sums are rounded.
  var setups = Set<Size>(), links = UnionFind(), setup_on = List<Size?>.filled(segments.size, none)
  for batch in observations.batches {
    setups.add(batch.setup)
    for street in observations.streets[batch.start..batch.end] {
      if setup_on[street] is some(other) { _ = links.union(batch.setup, other) }
      setup_on[street] = batch.setup
    }
  }

  // Each group's streets are counted downward, so that the group to keep is the least.
  var ranks = Map<Size, (Int, Str)>()
  for street, setup in setup_on {
    name = segments.key_at(street)
    edit rank = ranks.get_or_insert(links.find(setup else continue), (0, name))
    rank = (rank.0 - 1, min(rank.1, name[..]))
  }

  largest = ranks.entry_list().min_by(group => group.value)?.key
  setups.keys().filter(setup => links.find(setup) == largest)
}
