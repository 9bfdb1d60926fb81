// Decides which experts are too poorly calibrated to have any weight.
import json { Json }
import ./scoring { PoolScore, Score, Test, reaches, score_pools, weigh }

pub type Cutoff = F64 where 0.0 <= it <= 1.0, "must be from 0 to 1"

// What the coordinator chose before the round. Studies that were saved before there was a choice
// are read with these defaults, so changing one would change closed studies.
pub data Method { cutoff: Cutoff = 0.0, optimise: Bool = false }
pub Method is Json

// A cutoff, with the score of the pool that it gives. `cutoff_met` is false if nobody reached the
// study's own cutoff, so this is a lower one.
pub data ScoredCutoff is Json { cutoff_used: F64, cutoff_met: Bool, pool_score: PoolScore }

// `scores` are the experts' on these tests.
pub fn Method.choose(self, tests: [Test], scores: [Score]) -> ScoredCutoff {
  require not scores.is_empty()

  claim result.cutoff_met == scores.any(score => score.is_kept(@cutoff))
  claim if not @optimise and result.cutoff_met { result.cutoff_used == @cutoff }
  claim if not @optimise and not result.cutoff_met {
    scores.any(score => score.calibration == result.cutoff_used)
      and scores.all(score => score.calibration <= result.cutoff_used)
  }

  claim if @optimise and result.cutoff_met {
    scores.any(score => score.calibration == result.cutoff_used and score.is_kept(@cutoff))
  }

  // No method cuts everyone.
  claim scores.any(score => score.is_kept(result.cutoff_used))

  cutoff_met = scores.any(score => score.is_kept(@cutoff))
  least: F64 = if cutoff_met { @cutoff } else { greatest(scores.map(score => score.calibration)) }
  cutoffs: List<F64> = if @optimise {
    scores.filter(score => score.is_kept(least)).map(score => score.calibration)
  } else {
    [least]
  }

  pools =
    score_pools(tests, cutoffs.map(cutoff => weigh(scores, cutoff).map(score => score.weight)))
  best_cutoff(List.filled_by(cutoffs.size, at => {
    ScoredCutoff { cutoff_used: cutoffs[at], cutoff_met, pool_score: pools[at] }
  }))
}

fn ScoredCutoff.merit(self) -> F64 { @pool_score.calibration * @pool_score.information }

// Of those that tie with the greatest merit, returns the one with the highest cutoff.
fn best_cutoff(tried: [ScoredCutoff]) -> ScoredCutoff {
  require not tried.is_empty()

  claim tried.any(scored => identical(scored, result))

  most = greatest(tried.map(scored => scored.merit()))
  tied = tried.filter(scored => reaches(scored.merit(), most))
  tied.max_by(scored => scored.cutoff_used) else panic("the greatest merit reaches itself")
}

fn greatest(figures: [F64]) -> F64 {
  require not figures.is_empty() and figures.all(figure => not figure.is_nan())

  claim figures.any(figure => figure == result) and figures.all(figure => figure <= result)

  var most = figures[0]
  for figure in figures { most = max(most, figure) }
  most
}
