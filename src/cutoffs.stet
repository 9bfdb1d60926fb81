// Decides which experts are too poorly calibrated to have any weight.
import json { Json }
import ./scoring { PoolScore, Score, Test, reaches, score_pool, weigh }

pub type Cutoff = F64 where 0.0 <= it <= 1.0, "must be from 0 to 1"

// What the coordinator chose before the round. Studies that were saved before there was a choice
// are read with these defaults, so changing one would change closed studies.
pub data Method { cutoff: Cutoff = 0.0, optimise: Bool = false }
pub Method is Json

// What came of a method. `cutoff_met` is false if nobody reached the cutoff, so it was lowered.
pub data Choice is Json { cutoff_used: F64, cutoff_met: Bool, pool_score: PoolScore }

// `scores` are the experts' on these tests.
pub fn Method.choose(self, tests: [Test], scores: [Score]) -> Choice {
  require not scores.is_empty()

  best = best_calibration(scores)
  cutoff_met = reaches(best, @cutoff)
  cutoff_used: F64 = if cutoff_met { @cutoff } else { best }
  pool_score = score_pool(tests, weigh(scores, cutoff_used).map(score => score.weight))
  Choice { cutoff_used, cutoff_met, pool_score }
}

fn best_calibration(scores: [Score]) -> F64 {
  require not scores.is_empty()

  var best = scores[0].calibration
  for score in scores { best = max(best, score.calibration) }
  best
}
