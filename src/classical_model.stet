// The whole method, which is Cooke's classical model: from a study's questions and its experts'
// ranges to scores and pooled ranges.
part classical_proofs

import ./cutoffs { Method, ScoredCutoff }
import ./distributions { Scale }
import ./pooling { Pooled, pool }
import ./ranges { Interval, Range, Value, falls_in }
import ./scoring { PoolScore, Score, Test, score_experts, score_pool, weigh }

// What a question asks about. It's a test if the answer is known, and otherwise an unknown.
pub data Quantity { scale: Scale, answer: Value? }
  where if answer is some(known) { scale.allows(known) }

// Both the code and its claims use these two, so each has a claim that says what it means.
pub fn Quantity.is_test(self) -> Bool {
  claim result == (@answer is not none)

  @answer is not none
}

pub fn Quantity.is_unknown(self) -> Bool {
  claim result == (@answer is none)

  not @is_test()
}

// One expert's ranges, in the order of the questions.
pub type Sheet = List<Range>

// All that the method works from. It has a sheet for each expert who gave their ranges.
pub data Round { quantities: List<Quantity>, sheets: List<Sheet> }
  where quantities.any(quantity => quantity.is_test())
    and not sheets.is_empty()
    and sheets.all(sheet => sheet.size == quantities.size)

pub data Outcome {
  scores: List<Score>,    // by expert
  pooled: List<Pooled?>,  // by question, and none for a test
  chosen: ScoredCutoff,
}

pub fn Round.combine(self, method: Method) -> Outcome {
  claim is_scored_on_tests(result, self, method)
  claim counts_own_ranges(result, self)
  claim keeps_someone(result) and gives_cut_no_weight(result)
  claim if method.cutoff == 0.0 and not method.optimise { keeps_everyone(result) }
  claim has_just_unknowns(result.pooled, @quantities) and pools_kept_experts(result, self)

  tests = @tests()
  uncut = score_experts(tests, @sheets.size)
  chosen = method.choose(tests, uncut)
  scores = weigh(uncut, chosen.cutoff_used)

  // A weight of 0 isn't enough to leave an expert out, since their ranges would still set the ends.
  kept = kept_experts(scores, chosen.cutoff_used)
  pooled = @with_only(kept).pool_unknowns(kept.map(expert => scores[expert].weight))
  Outcome { scores, pooled, chosen }
}

// A plain average of everyone's distributions, to compare the weighted one with.
pub data Average { pooled: List<Pooled?>, pool_score: PoolScore }

pub fn Round.average(self) -> Average {
  claim is_equally_weighted(result, self)

  weights = List.filled(@sheets.size, 1.0 / F64(@sheets.size))
  Average { pooled: @pool_unknowns(weights), pool_score: score_pool(@tests(), weights) }
}

// A shift combines this afresh, and doesn't just share out the expert's weight. Their ranges also
// set the ends of the others' distributions, and so had a part in everyone's information. The
// cutoff is chosen again too, so someone who was cut may come back.
pub fn Round.without(self, expert: Size) -> Round {
  require @sheets.size >= 2 and expert < @sheets.size

  claim identical(result.quantities, @quantities)
  claim identical(result.sheets, @sheets[..expert] + @sheets[expert + 1..])

  var sheets = copy @sheets
  _ = sheets.remove(expert)
  Round { quantities: @quantities, sheets }
}

fn Round.with_only(self, experts: [Int]) -> Round {
  Round { quantities: @quantities, sheets: experts.map(expert => @sheets[expert]) }
}

fn Round.tests(self) -> List<Test> {
  claim identical(result, tests_before(@quantities.size, self))
  claim every expert, sheet in @sheets {
    every interval: Interval {
      result.count(test => test.falls_in(expert, interval))
        == answers_in(interval, @quantities, sheet)
    }
  } by {
    counts_agree(@quantities.size, self, expert, interval)
  }

  var tests = List<Test>()
  for at, quantity in @quantities {
    answer = quantity.answer else continue
    tests.push(Test { scale: quantity.scale, answer, ranges: ranges_for(at, @sheets) })
  }

  tests
}

fn kept_experts(scores: [Score], cutoff: F64) -> List<Int> {
  claim every expert in result { 0 <= expert < scores.size and scores[expert].is_kept(cutoff) }
  claim every expert, score in scores {
    if score.is_kept(cutoff) { result.has(expert) }
  }

  List.filled_by(scores.size, expert => expert).filter(expert => scores[expert].is_kept(cutoff))
}

fn Round.pool_unknowns(self, weights: [F64]) -> List<Pooled?> {
  require weights.size == @sheets.size

  claim has_just_unknowns(result, @quantities)
  claim are_pooled_from(result, @quantities, @sheets, weights)

  var pooled = List<Pooled?>()
  for at, quantity in @quantities {
    pooled.push(
      if quantity.is_test() { none } else { pool(quantity.scale, ranges_for(at, @sheets), weights) }
    )
  }

  pooled
}

fn ranges_for(question: Size, sheets: [Sheet]) -> List<Range> {
  require sheets.all(sheet => question < sheet.size)

  claim result.size == sheets.size
  claim every expert, sheet in sheets { identical(result[expert], sheet[question]) }

  sheets.map(sheet => sheet[question])
}
