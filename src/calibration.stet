// Works out each setup's gain, which is how hard it shakes beside a typical one on the same street.
import ./fit
import ./passes { Setup }
import ./survey { Survey }

const max_gain = 1e6  // This keeps scores, and their fourth powers, in range.

pub type Calibration { gains: Map<Setup, F64> }

pub data WildGain { setup: Setup }

WildGain is Shown {
  fn text(self) -> Text {
    "{@setup.bike} with {@setup.load_text()} kg is over a million times off from the other bikes"
  }
}

pub fn Calibration.new(survey: Survey) -> Calibration {
  linked = largest_linked_group(survey)
  offsets = fit.offsets(survey.observations, linked, survey.setups.size, survey.segments.size)

  var gains = Map<Setup, F64>()
  for index, number in linked {
    setup = survey.setups.key_at(number)
    gain = offsets[index].exp()
    if not (1.0 / max_gain <= gain <= max_gain) { fail WildGain { setup } }
    gains[setup] = gain
  }

  Calibration { gains }
}

// Returns none for a setup that couldn't be compared with the rest.
pub fn Calibration.gain(self, setup: Setup) -> F64? { @gains.get(setup) }

// Setups that share no street, even through others, can't be compared: a soft bike on cobbles reads
// like a stiff one on asphalt. So only the group that covers the most streets is kept. A tie goes
// to the one with the first street by name, so that the order of the logs doesn't matter.
fn largest_linked_group(survey: Survey) -> List<Size> {
  var links = copy survey.links

  // Each group's streets are counted downward, so that the group to keep is the least.
  var ranks = Map<Size, (Int, Str)>()
  for name, segment in survey.segments {
    if segment.passes == 0 { continue }
    edit rank = ranks.get_or_insert(links.find(segment.setup), (0, name))
    rank = (rank.0 - 1, min(rank.1, name[..]))
  }

  largest = ranks.entry_list().min_by(group => group.value)?.key
  List<Size>
    .filled_by(survey.setups.size, setup => setup)
    .filter(setup => links.find(setup) == largest)
}
