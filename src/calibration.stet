// Works out each setup's gain, which is how hard it shakes beside a typical one on the same street.
import graph { UnionFind }
import ./fit { Observation }
import ./passes { Pass, Setup }

// On a standard random road, mean squared vibration is proportional to speed. So a pass is scaled
// to this speed before it's compared with another.
pub const reference_kmh = 15.0

const min_pass_meters = 5.0
const min_mean_square = 25.0  // No moving bike shakes by less than 5 mg, but a dead sensor does.
const max_gain = 1e6          // This keeps scores, and their fourth powers, in range.

// The reasons that a pass says nothing about its street.
pub table Flaw | message: Str {
  too_short    | "pass under 5 m"
  flat         | "flat readings"
  unlinked     | "bike not calibrated"
}

pub type Calibration { gains: Map<Setup, F64> }

pub data WildGain { setup: Setup }

WildGain is Shown {
  fn text(self) -> Text {
    "{@setup.bike} with {@setup.load_text()} kg is over a million times off from the other bikes"
  }
}

pub fn Calibration.new(passes: [Pass]) -> Calibration {
  linked = largest_linked_group(passes.filter(pass => own_flaw(pass) is none))
  numbered = number(linked)
  offsets = fit.offsets(numbered.observations, numbered.setups.size, numbered.streets.size)

  var gains = Map<Setup, F64>()
  for setup, index in numbered.setups {
    gain = offsets[index].exp()
    if not (1.0 / max_gain <= gain <= max_gain) { fail WildGain { setup } }
    gains[setup] = gain
  }

  Calibration { gains }
}

// Returns none for a setup that couldn't be compared with the rest.
pub fn Calibration.gain(self, setup: Setup) -> F64? { @gains.get(setup) }

pub fn Calibration.flaw(self, pass: Pass) -> Flaw? {
  if own_flaw(pass) is some(flaw) { return flaw }
  if @gains.has(pass.setup) { none } else { :unlinked }
}

fn own_flaw(pass: Pass) -> Flaw? {
  if pass.meters < min_pass_meters { return :too_short }
  if pass.mean_square() < min_mean_square { :flat } else { none }
}

pub fn mean_square_at_reference(pass: Pass) -> F64 {
  pass.mean_square() * reference_kmh / pass.mean_speed
}

// There's an observation for each pass, in the same order.
type Numbered {
  observations: List<Observation>,
  setups: Map<Setup, Size>,
  streets: Map<Text, Size>,
}

fn number(passes: [Pass]) -> Numbered {
  var setups = Map<Setup, Size>(), streets = Map<Text, Size>()
  observations = passes.map(pass => Observation {
    setup: setups.get_or_insert(pass.setup, setups.size),
    street: streets.get_or_insert(pass.segment, streets.size),
    level: mean_square_at_reference(pass).sqrt().ln(),
  })

  Numbered { observations, setups, streets }
}

// Setups that share no street, even through others, can't be compared: a soft bike on cobbles reads
// like a stiff one on asphalt. So only the group that covers the most streets is kept. A tie goes
// to the one with the first street by name, so that the order of the logs doesn't matter.
fn largest_linked_group(take passes: List<Pass>) -> List<Pass> {
  numbered = number(passes)

  // The streets are the first nodes, and the setups follow them.
  var links = UnionFind()
  for seen in numbered.observations {
    _ = links.union(seen.street, numbered.streets.size + seen.setup)
  }

  groups = numbered.streets.keys().sorted().group_by(name => links.find(numbered.streets[name]))
  largest = groups.entry_list().max_by(group => group.value.size)?.key
  passes.retain(pass => links.find(numbered.streets[pass.segment]) == largest)
  passes
}
