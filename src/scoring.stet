// Scores and weighs the experts, and scores their pool. This module is given only the test
// questions, so nothing else can affect a weight.
import json { Json }
import math { pi }
import ./distributions { Ends, Scale, distributions }
import ./pooling { Blend }
import ./ranges { Attempt, Interval, Range, Tally, Value, falls_in, tally }

// A test question, with each expert's range for it.
pub data Test { scale: Scale, answer: Value, ranges: List<Range> }

// Whether the answer fell in this interval of this expert's range.
pub spec fn Test.falls_in(self, expert: Int, interval: Interval) -> Bool {
  @ranges.get(expert) is some(range) and falls_in(@answer, range, interval)
}

// It's never negative or NaN, so a cutoff of 0 keeps everyone.
pub type Chance = F64 where it >= 0.0

pub data Score is Json {
  intervals: Tally,
  calibration: Chance,  // from 0 to 1, for whether the answers fell where the expert said
  information: F64,     // above 0, for how narrow the ranges were on average
  weight: F64,          // calibration times information, as a share of the kept experts' total
}

// Returns a score for each expert, in the order of the tests' ranges. Nobody is cut.
pub fn score_experts(tests: [Test], expert_count: Size) -> List<Score> {
  require not tests.is_empty() and expert_count > 0
  require tests.all(test => test.ranges.size == expert_count)

  claim result.size == expert_count
  claim every score in result { score.intervals.total() == tests.size }
  claim every expert, score in result {
    every interval: Interval {
      score.intervals.count(interval) == tests.count(test => test.falls_in(expert, interval))
    }
  }

  spreads = tests.map(test => distributions(test.scale, test.ranges, test.answer))
  scores = List.filled_by(expert_count, expert => {
    intervals =
      tally(tests.map(test => Attempt { range: test.ranges[expert], answer: test.answer }))
    calibration = calibration_of(intervals)
    information = spreads.sum(spread => spread[expert].information()) / F64(tests.size)
    Score { intervals, calibration, information, weight: 0.0 }
  })

  weigh(scores, 0.0)
}

// Whether `figure` is at least `bar`. Within one part in a billion they're equal, since the same
// figure can come out differently in its last digits.
pub fn reaches(figure: F64, bar: F64) -> Bool { figure >= bar or bar - figure <= 1e-9 * bar }

pub fn Score.is_kept(self, cutoff: F64) -> Bool { reaches(@calibration, cutoff) }

// Shares all of the weight among the experts who are kept.
pub fn weigh(scores: [Score], cutoff: F64) -> List<Score> {
  claim result.size == scores.size
  claim every expert, score in scores {
    identical(result[expert], Score { ..score, weight: result[expert].weight })
      and (score.is_kept(cutoff) or result[expert].weight == 0.0)
  }

  total = scores
    .filter(score => score.is_kept(cutoff))
    .sum(score => score.calibration * score.information)
  scores.map(score => {
    weight = if score.is_kept(cutoff) { score.calibration * score.information / total } else { 0.0 }
    Score { ..score, weight }
  })
}

pub data PoolScore is Json { intervals: Tally, calibration: F64, information: F64 }

pub fn score_pool(tests: [Test], weights: [F64]) -> PoolScore { score_pools(tests, [weights])[0] }

// For each list of weights, pools the tests by it, and scores the pooled ranges as if an expert had
// given them.
pub fn score_pools(tests: [Test], weightings: [List<F64>]) -> List<PoolScore> {
  require not tests.is_empty()

  // Each answer is in exactly one of a pool's intervals too.
  claim result.size == weightings.size
  claim every score in result { score.intervals.total() == tests.size }

  var tallies = List.filled(weightings.size, Tally {}), totals = List.filled(weightings.size, 0.0)
  for test in tests {
    ends = Ends(test.scale, test.ranges, test.answer)
    var blend = Blend(test.scale, test.ranges, test.answer)
    for at, weights in weightings {
      pooled = blend.pooled(weights)
      tallies[at].add(pooled.interval_of(test.answer))
      totals[at] += ends.information(pooled.low, pooled.middle, pooled.high)
    }
  }

  List.filled_by(weightings.size, at => PoolScore {
    intervals: tallies[at],
    calibration: calibration_of(tallies[at]),
    information: totals[at] / F64(tests.size),
  })
}

// The chance that a perfectly calibrated expert's tally would be at least this far from 5%, 45%,
// 45% and 5%, by the likelihood ratio test. It stays above zero for up to 200 test questions.
fn calibration_of(intervals: Tally) -> F64 {
  statistic = Interval.all.sum(interval => {
    count = intervals.count(interval)
    if count == 0 { return 0.0 }

    // Dividing whole numbers gives a perfect tally exactly 0, and never a little less.
    2.0 * F64(count) * (F64(100 * count) / F64(interval.percent * intervals.total())).ln()
  })

  chi_square_tail(statistic)
}

// The upper tail of the chi-square distribution with three degrees of freedom. One minus the lower
// tail would round to 0 for a poor expert.
fn chi_square_tail(statistic: F64) -> F64 {
  half = statistic / 2.0
  half.sqrt().erfc() + 2.0 * (half / pi).sqrt() * (-half).exp()
}
