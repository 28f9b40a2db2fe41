// Which passes are odd, and what follows from that. `set_aside` is proved to take exactly these.
part of odd_passes

spec fn is_odd(sample: Sample, survey: Survey, gains: [F64?]) -> Bool {
  gain_of(sample, gains) is not none
    and stands_out(score_of(sample, gains), scores_on(sample.street, survey.samples, survey, gains))
}

// Whether a score is over twice all of these, apart from the roughest quarter.
spec fn stands_out(score: Int, scores: [Int]) -> Bool {
  scores.size >= 4 and scores.count(other => 2 * other >= score) <= scores.size / 4
}

// Whether this is the highest score that's left without the roughest quarter.
spec fn is_usual(usual: Int, scores: [Int]) -> Bool {
  scores.size >= 4
    and scores.count(score => score > usual) <= scores.size / 4
    and scores.count(score => score >= usual) > scores.size / 4
}

spec fn scores_on(street: Int, samples: [Sample], survey: Survey, gains: [F64?]) -> [Int] {
  compared_on(street, samples, survey, gains).map(sample => score_of(sample, gains))
}

// A street's passes that count and aren't brief.
spec fn compared_on(street: Int, samples: [Sample], survey: Survey, gains: [F64?]) -> [Sample] {
  samples.filter(sample => {
    sample.street == street
      and street < survey.segments.size
      and gain_of(sample, gains) is not none
      and not survey.is_brief(sample)
  })
}

spec fn gains_in(survey: Survey, calibration: Calibration) -> [F64?] {
  survey.setups.keys().map(setup => calibration.gain(setup))
}

spec fn gain_of(sample: Sample, gains: [F64?]) -> F64? { try gains.get(sample.setup) }

spec fn score_of(sample: Sample, gains: [F64?]) -> Int {
  if gain_of(sample, gains) is some(gain) { own_score_of(sample, gain) } else { 0 }
}

// Whether these are the odd ones among the first `count` samples, once each and in order.
spec fn lists_odd(odd: [OddPass], count: Int, survey: Survey, gains: [F64?]) -> Bool {
  0 <= count <= survey.samples.size
    and (every pass in odd { pass.position < count and pass.is_right_for(survey, gains) })
    and (every i in 1..odd.size { odd[i - 1].position < odd[i].position })
    and every position in 0..count {
      if is_odd(survey.samples[position], survey, gains) {
        any pass in odd { pass.position == position }
      }
    }
}

spec fn OddPass.is_right_for(self, survey: Survey, gains: [F64?]) -> Bool {
  @position < survey.samples.size
    and identical(@sample, survey.samples[@position])
    and is_odd(@sample, survey, gains)
    and @score == score_of(@sample, gains)
    and is_usual(@usual, scores_on(@sample.street, survey.samples, survey, gains))
}

pub proof fn at_most_a_quarter_are_odd(street: Int, survey: Survey, gains: [F64?]) {
  spec compared = compared_on(street, survey.samples, survey, gains)
  claim 4 * compared.count(sample => is_odd(sample, survey, gains)) <= compared.size

  few_stand_out(scores_on(street, survey.samples, survey, gains))
}

pub proof fn no_rougher_pass_is_kept(odd: Sample, kept: Sample, survey: Survey, gains: [F64?]) {
  require odd.street == kept.street and gain_of(kept, gains) is not none
  require is_odd(odd, survey, gains) and not is_odd(kept, survey, gains)
  claim score_of(kept, gains) < score_of(odd, gains)
}
