// Lemmas for the claims about odd passes.
part of odd_passes

proof fn fewer(scores: [Int], narrow: fn(Int) -> Bool, wide: fn(Int) -> Bool) {
  claim if every score in scores { wide(score) or not narrow(score) } {
    scores.count(narrow) <= scores.count(wide)
  }

  if scores.size > 0 { fewer(scores[..scores.size - 1], narrow, wide) }
}

proof fn over_twice_usual(scores: [Int], usual: Int, score: Int) {
  claim if is_usual(usual, scores) { stands_out(score, scores) == (score > 2 * usual) }
}

// All that stand out are among the quarter that the least of them isn't over twice.
proof fn few_stand_out(scores: [Int]) {
  require every score in scores { score >= 0 }
  claim 4 * scores.count(score => stands_out(score, scores)) <= scores.size

  if scores.filter(score => stands_out(score, scores)).min() is some(least) {
    fewer(scores, score => stands_out(score, scores), other => 2 * other >= least)
  }
}

proof fn without_is_filter(samples: [Sample], positions: Set<Size>, survey: Survey, gains: [F64?]) {
  require every i, sample in samples { positions.has(i) == is_odd(sample, survey, gains) }
  claim identical(
    without(samples, positions),
    samples.filter(sample => not is_odd(sample, survey, gains)),
  )

  if samples.size > 0 {
    without_is_filter(samples[..samples.size - 1], positions, survey, gains)
  }
}
