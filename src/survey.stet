// Keeps the little that calibration and scoring need from each pass, so that passes can be dropped
// as soon as their log has been read.
import ./flatness { min_mean_square }
import ./lengths { falls_short }
import ./passes { Pass, Roughness, Setup }

// The reasons that a pass says nothing about its street. A pass is *sound* if it's neither too
// short nor flat. Whether its bike is linked to the rest isn't known until all the logs are in.
pub table Flaw | message: Str {
  too_short    | "pass under 5 m"
  flat         | "flat readings"
  unlinked     | "bike not calibrated"
}

pub data Segment {
  longest_pass_meters: F64 = 0.0,  // of its sound passes, whether or not they count
  last_flaw: Flaw = :unlinked,     // of its last pass of any kind, if none of them counts
}

// What's kept of a sound pass.
pub data Sample { setup: u32, street: u32, meters: F64, roughness: Roughness }

// Setups and segments are numbered by their positions in the maps.
pub type Survey {
  pub readonly setups: Map<Setup, Size> = Map(),  // with their numbers of samples
  pub readonly flawed_setups: Set<Setup> = Set(),
  pub readonly segments: Map<Text, Segment> = Map(),
  pub readonly samples: List<Sample> = [],
  pub readonly odd_counts: Map<Text, Int> = Map(),  // for the segments that had passes set aside
}

pub fn Survey.new() -> Survey { Survey {} }

pub fn Survey.add_log(edit self, passes: [Pass]) {
  // A segment's longest pass is one sound pass along it, so short ones never add up to it.
  claim every name, found in @segments {
    (old self).is_longest_from(passes, name, found.longest_pass_meters)
  }

  // Every sound pass is kept, with its own segment, setup, length and roughness, and no other is.
  claim @has_added(old self, passes)

  for i, pass in passes {
    invariant @has_added(old self, passes[..i])
    invariant every name, _ in (old self).segments { @segments.has(name) }
    invariant every name, found in @segments {
      (old self).is_longest_from(passes, name, found.longest_pass_meters)
    }

    prove @segments.has(pass.segment) or (old self).is_longest_from(passes, pass.segment, 0.0)
    street = @segments.position_or_insert(pass.segment, Segment {})
    edit segment = @segments.value_at(street)
    prove (old self).is_longest_from(passes, pass.segment, segment.longest_pass_meters)
    if own_flaw(pass) is some(flaw) {
      segment.last_flaw = flaw
      @flawed_setups.add(pass.setup)
      continue
    }

    prove (old self).is_longest_from(passes, pass.segment, pass.meters)
    setup = @setups.position_or_insert(pass.setup, 0)
    @setups.value_at(setup) += 1
    segment = Segment { longest_pass_meters: max(segment.longest_pass_meters, pass.meters) }
    @samples.push(Sample {
      setup: u32(setup),
      street: u32(street),
      meters: pass.meters,
      roughness: pass.roughness,
    })
  }
}

// Drops the samples at these positions. Each segment keeps its longest pass's length, so the same
// passes are brief as before.
pub fn Survey.set_aside(edit self, positions: Set<Size>) {
  claim identical(@samples, without(old @samples, positions))
  claim identical(@segments, old @segments)

  var kept = 0
  for position in 0..@samples.size {
    // Those that are kept move to the front, and never over one that hasn't been looked at.
    invariant 0 <= kept <= position
    invariant identical(@samples[..kept], without((old @samples)[..position], positions))
    invariant identical(@samples[position..], (old @samples)[position..])

    sample = @samples[position]
    if positions.has(position) {
      @setups.value_at(sample.setup) -= 1
      @odd_counts.increment(@segments.key_at(sample.street))
    } else {
      @samples[kept] = sample
      kept += 1
    }
  }

  @samples.truncate(kept)
}

pub spec fn without(samples: [Sample], positions: Set<Size>) -> [Sample] {
  last = samples.last() else return []
  earlier = samples[..samples.size - 1]
  without(earlier, positions) + if positions.has(earlier.size) { [] } else { [last] }
}

// A brief pass may have met just one bump of its street, so it can't be compared with the others.
pub fn Survey.is_brief(self, sample: Sample) -> Bool {
  falls_short(sample.meters, @segments.value_at(sample.street).longest_pass_meters / 2.0)
}

spec fn Survey.is_longest_from(self, passes: [Pass], name: Text, longest: F64) -> Bool {
  opaque
  identical(longest, @segments.get(name)?.longest_pass_meters else 0.0) or any pass in passes {
    pass.segment == name and is_sound(pass) and identical(longest, pass.meters)
  }
}

spec fn Survey.has_added(self, before: Survey, passes: [Pass]) -> Bool {
  sound = passes.filter(pass => is_sound(pass))
  @samples.size == before.samples.size + sound.size
    and identical(@samples[..before.samples.size], before.samples)
    and before.segments.keys().is_prefix_of(@segments.keys())
    and before.setups.keys().is_prefix_of(@setups.keys())
    and every i, pass in sound { @is_sample_of(@samples[before.samples.size + i], pass) }
}

spec fn Survey.is_sample_of(self, sample: Sample, pass: Pass) -> Bool {
  @segments.keys().get(sample.street) == pass.segment
    and @setups.keys().get(sample.setup) == pass.setup
    and identical(sample.meters, pass.meters)
    and identical(sample.roughness, pass.roughness)
}

spec fn is_sound(pass: Pass) -> Bool {
  pass.has_long_run
    and not (F64(pass.totals.powers.squares) / F64(pass.readings) < 25.0)
    and not pass.has_flat_stretch
}

fn own_flaw(pass: Pass) -> Flaw? {
  if not pass.has_long_run { return :too_short }
  if pass.mean_square() < F64(min_mean_square) or pass.has_flat_stretch { :flat } else { none }
}

// Where a sample's pass and its sharpest jolt are. `log` is a position in the list of logs.
pub data Origin { log: Size, line: Size, peak_mg: u16, peak_line: Size, peak_reading: Size }

// A survey with the origin of each sample. Those take more room than the samples do, so they're
// only kept when passes have to be named.
pub type TracedSurvey { survey: Survey = Survey(), origins: List<Origin> = [] }

pub fn TracedSurvey.new() -> TracedSurvey { TracedSurvey {} }

pub fn TracedSurvey.add_log(edit self, log: Size, passes: [Pass]) {
  // Each sound pass adds one sample and one origin, so the two lists stay in step.
  claim @survey.has_added(old @survey, passes)
  claim @origins == old @origins + origins_in(passes, log)

  @survey.add_log(passes)
  for i, pass in passes {
    invariant @origins == old @origins + origins_in(passes[..i], log)

    if own_flaw(pass) is not none { continue }
    @origins.push(Origin {
      log,
      line: pass.line,
      peak_mg: pass.totals.extremes.peak,
      peak_line: pass.peak_position.line,
      peak_reading: pass.peak_position.reading,
    })
  }
}

spec fn origins_in(passes: [Pass], log: Size) -> [Origin] {
  passes.filter(pass => is_sound(pass)).map(pass => Origin {
    log,
    line: pass.line,
    peak_mg: pass.totals.extremes.peak,
    peak_line: pass.peak_position.line,
    peak_reading: pass.peak_position.reading,
  })
}

pub fn TracedSurvey.finish(take self) -> (Survey, List<Origin>) { (take @survey, take @origins) }
