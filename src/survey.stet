// Keeps the little that calibration and scoring need from each pass, so that passes can be dropped
// as soon as their log has been read.
import graph { UnionFind }
import ./fit { Observations }
import ./flatness { min_mean_square }
import ./passes { Pass, Setup }

// On a standard random road, mean squared vibration is proportional to speed. So a pass is scaled
// to this speed before it's compared with another.
pub const reference_kmh = 15.0

// The reasons that a pass says nothing about its street. A pass is *sound* if it's neither too
// short nor flat. Whether its bike is linked to the rest isn't known until all the logs are in.
pub table Flaw | message: Str {
  too_short    | "pass under 5 m"
  flat         | "flat readings"
  unlinked     | "bike not calibrated"
}

// A segment's sound passes. Their setups are linked by it, so either all of them count or none do.
pub data Segment {
  passes: Size = 0,
  meters: F64 = 0.0,
  longest_pass_meters: F64 = 0.0,
  setup: u32 = 0,               // of any of them
  last_flaw: Flaw = :unlinked,  // of its last pass of any kind, if the segment doesn't count
}

// A sound pass's mean square and mean fourth power at the reference speed, times its length.
pub data Powers { squares: F64, fourths: F64 }

// Setups and segments are numbered by their positions in the maps.
pub type Survey {
  pub readonly setups: Map<Setup, Size> = Map(),  // with their numbers of sound passes
  pub readonly flawed_setups: Set<Setup> = Set(),
  pub readonly segments: Map<Text, Segment> = Map(),
  pub readonly links: UnionFind = UnionFind(),  // of the setups that share a segment

  // Each log has an item in both, with its sound passes in order.
  pub readonly observations: List<Observations> = [],
  pub readonly powers: List<List<Powers>> = [],
}

pub fn Survey.new() -> Survey { Survey {} }

pub fn Survey.add_log(edit self, passes: [Pass]) {
  // A segment's longest pass is one sound pass along it, so short ones never add up to it.
  claim every name, found in @segments {
    (old self).is_longest_from(passes, name, found.longest_pass_meters)
  }

  // Every sound pass is counted on its own segment, and no other pass is.
  claim every name: Text {
    @passes_on(name) == (old self).passes_on(name) + sound_on(passes, name)
  }

  count = passes.count(pass => own_flaw(pass) is none)
  var observations = Observations.with_room(count), powers = List<Powers>()
  powers.reserve_exact(count)
  for i, pass in passes {
    invariant every name: Text {
      @passes_on(name) == (old self).passes_on(name) + sound_on(passes[..i], name)
    }

    invariant every name, _ in (old self).segments { @segments.has(name) }
    invariant every name, found in @segments {
      (old self).is_longest_from(passes, name, found.longest_pass_meters)
    }

    prove @segments.has(pass.segment) or (old self).is_longest_from(passes, pass.segment, 0.0)
    street = @segments.position_or_insert(pass.segment, Segment {})
    edit segment = @segments.value_at(street)
    prove (old self).is_longest_from(passes, pass.segment, segment.longest_pass_meters)
    if own_flaw(pass) is some(flaw) {
      segment.last_flaw = flaw
      @flawed_setups.add(pass.setup)
      continue
    }

    prove (old self).is_longest_from(passes, pass.segment, pass.meters)
    setup = @setups.position_or_insert(pass.setup, 0)
    @setups.value_at(setup) += 1
    if segment.passes > 0 { _ = @links.union(setup, segment.setup) }
    segment = Segment {
      passes: segment.passes + 1,
      meters: segment.meters + pass.meters,
      longest_pass_meters: max(segment.longest_pass_meters, pass.meters),
      setup: u32(setup),
    }

    // Squares grow with speed, so fourth powers grow with its square.
    mean_square = pass.mean_square() * reference_kmh / pass.mean_speed
    mean_fourth = F64(pass.totals.fourths) / F64(pass.readings) * reference_kmh.powi(2)
      / pass.mean_squared_speed
    observations.add(setup, street, mean_square.sqrt().ln())
    powers.push(Powers { squares: pass.meters * mean_square, fourths: pass.meters * mean_fourth })
  }

  @observations.push(observations)
  @powers.push(powers)
}

spec fn Survey.is_longest_from(self, passes: [Pass], name: Text, longest: F64) -> Bool {
  opaque
  identical(longest, @segments.get(name)?.longest_pass_meters else 0.0) or any pass in passes {
    pass.segment == name and is_sound(pass) and identical(longest, pass.meters)
  }
}

spec fn Survey.passes_on(self, name: Text) -> Int { @segments.get(name)?.passes else 0 }

spec fn sound_on(passes: [Pass], name: Text) -> Int {
  passes.count(pass => pass.segment == name and is_sound(pass))
}

spec fn is_sound(pass: Pass) -> Bool {
  pass.has_long_run
    and not (F64(pass.totals.squares) / F64(pass.readings) < 25.0)
    and not pass.has_flat_stretch
}

fn own_flaw(pass: Pass) -> Flaw? {
  if not pass.has_long_run { return :too_short }
  if pass.mean_square() < F64(min_mean_square) or pass.has_flat_stretch { :flat } else { none }
}
