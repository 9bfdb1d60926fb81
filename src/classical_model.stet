// The whole method, which is Cooke's classical model: from a study's questions and its experts'
// ranges to scores and pooled ranges.
import ./cutoffs { ScoredCutoff, Method }
import ./distributions { Scale }
import ./pooling { Pooled, pool }
import ./ranges { Interval, Range, Value, falls_in }
import ./scoring { PoolScore, Score, Test, score_experts, score_pool, weigh }

// What a question asks about. It's a test if the answer is known, and otherwise an unknown.
pub data Quantity { scale: Scale, answer: Value? }
  where if answer is some(known) { scale.allows(known) }

// Both the code and its claims use these two, so each has a claim that says what it means.
pub fn Quantity.is_test(self) -> Bool {
  claim result == (@answer is not none)

  @answer is not none
}

pub fn Quantity.is_unknown(self) -> Bool {
  claim result == (@answer is none)

  not @is_test()
}

// One expert's ranges, in the order of the questions.
pub type Sheet = List<Range>

pub data Outcome {
  scores: List<Score>,    // by expert
  pooled: List<Pooled?>,  // by question, and none for a test
  chosen: ScoredCutoff,
}

pub fn combine(quantities: [Quantity], sheets: [Sheet], method: Method) -> Outcome {
  require not sheets.is_empty() and sheets.all(sheet => sheet.size == quantities.size)
  require quantities.any(quantity => quantity.is_test())

  claim {
    asked = tests_among(quantities, sheets)
    uncut = score_experts(asked, sheets.size)
    identical(result.chosen, method.choose(asked, uncut))
      and identical(result.scores, weigh(uncut, result.chosen.cutoff_used))
  }

  claim result.pooled.size == quantities.size
  claim every at, quantity in quantities { (result.pooled[at] is none) == quantity.is_test() }

  // An unknown is pooled from the kept experts' ranges for it, by the weights that are reported.
  claim every at, quantity in quantities {
    if result.pooled[at] is some(found) {
      counted = kept_experts(result.scores, result.chosen.cutoff_used)
      ranges = ranges_for(at, counted.map(expert => sheets[expert]))
      identical(
        found,
        pool(quantity.scale, ranges, counted.map(expert => result.scores[expert].weight)),
      )
    }
  }

  // Someone is always kept, and nobody else has any weight.
  claim result.scores.any(score => score.is_kept(result.chosen.cutoff_used))
  claim every score in result.scores {
    score.is_kept(result.chosen.cutoff_used) or score.weight == 0.0
  }

  // With no cutoff and no optimising, everyone is kept.
  claim if method.cutoff == 0.0 and not method.optimise {
    result.scores.all(score => score.is_kept(result.chosen.cutoff_used))
  }

  // Each expert's counts are of their own ranges, against the answers to the same questions.
  claim result.scores.size == sheets.size
  claim every expert, sheet in sheets {
    every interval: Interval {
      result.scores[expert].intervals.count(interval) == answers_in(interval, quantities, sheet)
    }
  }

  tests = tests_among(quantities, sheets)
  scored = score_experts(tests, sheets.size)
  chosen = method.choose(tests, scored)
  scores = weigh(scored, chosen.cutoff_used)
  prove every expert, sheet in sheets {
    every interval: Interval {
      scores[expert].intervals.count(interval) == answers_in(interval, quantities, sheet)
    }
  } by {
    counts_agree(quantities.size, quantities, sheets, expert, interval)
  }

  // A weight of 0 isn't enough to leave an expert out, since their ranges would still set the ends.
  kept = kept_experts(scores, chosen.cutoff_used)
  weights = kept.map(expert => scores[expert].weight)
  pooled = pool_unknowns(quantities, kept.map(expert => sheets[expert]), weights)
  Outcome { scores, pooled, chosen }
}

fn kept_experts(scores: [Score], cutoff: F64) -> List<Int> {
  claim every expert in result { 0 <= expert < scores.size and scores[expert].is_kept(cutoff) }
  claim every expert, score in scores {
    if score.is_kept(cutoff) { result.has(expert) }
  }

  List.filled_by(scores.size, expert => expert).filter(expert => scores[expert].is_kept(cutoff))
}

// A plain average of everyone's distributions, to compare the weighted one with.
pub data Average { pooled: List<Pooled?>, pool_score: PoolScore }

pub fn average(quantities: [Quantity], sheets: [Sheet]) -> Average {
  require not sheets.is_empty() and sheets.all(sheet => sheet.size == quantities.size)
  require quantities.any(quantity => quantity.is_test())

  // It's the same pooling and scoring, with everyone's ranges and the same weight for each.
  claim {
    equal = List.filled(sheets.size, 1.0 / F64(sheets.size))
    identical(result.pooled, pool_unknowns(quantities, sheets, equal))
      and identical(result.pool_score, score_pool(tests_among(quantities, sheets), equal))
  }

  weights = List.filled(sheets.size, 1.0 / F64(sheets.size))
  Average {
    pooled: pool_unknowns(quantities, sheets, weights),
    pool_score: score_pool(tests_among(quantities, sheets), weights),
  }
}

fn pool_unknowns(quantities: [Quantity], sheets: [Sheet], weights: [F64]) -> List<Pooled?> {
  require not sheets.is_empty() and sheets.all(sheet => sheet.size == quantities.size)
  require weights.size == sheets.size

  claim result.size == quantities.size
  claim every at, quantity in quantities { (result[at] is none) == quantity.is_test() }
  claim every at, quantity in quantities {
    if result[at] is some(found) {
      identical(found, pool(quantity.scale, ranges_for(at, sheets), weights))
    }
  }

  var pooled = List<Pooled?>()
  for at, quantity in quantities {
    pooled.push(
      if quantity.is_test() { none } else { pool(quantity.scale, ranges_for(at, sheets), weights) }
    )
  }

  pooled
}

// Starts again without one expert, and doesn't just share out their weight. Their ranges also set
// the ends of the others' distributions, and so had a part in everyone's information. The cutoff is
// chosen again too, so someone who was cut may come back.
pub fn combine_without(
  quantities: [Quantity],
  sheets: [Sheet],
  method: Method,
  expert: Size,
) -> Outcome {
  require sheets.size >= 2 and expert < sheets.size

  claim identical(result, combine(quantities, sheets[..expert] + sheets[expert + 1..], method))

  var others = copy sheets
  _ = others.remove(expert)
  combine(quantities, others, method)
}

fn tests_among(quantities: [Quantity], sheets: [Sheet]) -> List<Test> {
  require sheets.all(sheet => sheet.size == quantities.size)

  claim identical(result, tests_before(quantities.size, quantities, sheets))

  var tests = List<Test>()
  for at, quantity in quantities {
    answer = quantity.answer else continue
    tests.push(Test { scale: quantity.scale, answer, ranges: ranges_for(at, sheets) })
  }

  tests
}

fn ranges_for(question: Size, sheets: [Sheet]) -> List<Range> {
  require sheets.all(sheet => question < sheet.size)

  claim result.size == sheets.size
  claim every expert, sheet in sheets { identical(result[expert], sheet[question]) }

  sheets.map(sheet => sheet[question])
}

// How many test answers fell in this interval of the range that the sheet has for their question.
pub spec fn answers_in(interval: Interval, quantities: [Quantity], sheet: [Range]) -> Int {
  require sheet.size == quantities.size

  range_list(0, quantities.size).count(at => {
    quantities[at].answer is some(answer) and falls_in(answer, sheet[at], interval)
  })
}

// Whatever the experts say about the unknowns, their scores and weights are the same, and so are
// the cutoff and the pool's score.
pub proof fn only_tests_are_scored(quantities: [Quantity], method: Method, a: [Sheet], b: [Sheet]) {
  require not a.is_empty() and a.size == b.size
  require a.all(sheet => sheet.size == quantities.size)
  require b.all(sheet => sheet.size == quantities.size)
  require quantities.any(quantity => quantity.is_test())
  require every at, quantity in quantities {
    if quantity.is_test() { identical(ranges_for(at, a), ranges_for(at, b)) }
  }

  claim if combine(quantities, a, method) returns one
      and combine(quantities, b, method) returns other {
    identical(one.scores, other.scores) and identical(one.chosen, other.chosen)
  }

  same_tests(quantities.size, quantities, a, b)
}

// Whatever those who are cut say about the unknowns, the whole outcome is the same.
pub proof fn cut_experts_have_no_say(
  quantities: [Quantity],
  method: Method,
  a: [Sheet],
  b: [Sheet],
) {
  require not a.is_empty() and a.size == b.size
  require a.all(sheet => sheet.size == quantities.size)
  require b.all(sheet => sheet.size == quantities.size)
  require quantities.any(quantity => quantity.is_test())
  require every at, quantity in quantities {
    if quantity.is_test() { identical(ranges_for(at, a), ranges_for(at, b)) }
  }

  claim if combine(quantities, a, method) returns one
      and combine(quantities, b, method) returns other {
    are_kept_alike = every expert, score in one.scores {
      if score.is_kept(one.chosen.cutoff_used) { identical(a[expert], b[expert]) }
    }

    if are_kept_alike { identical(one, other) }
  }

  same_tests(quantities.size, quantities, a, b)
}

proof fn same_tests(end: Int, quantities: [Quantity], a: [Sheet], b: [Sheet]) {
  require a.all(sheet => sheet.size == quantities.size)
  require b.all(sheet => sheet.size == quantities.size)
  require 0 <= end <= quantities.size
  require every at, quantity in quantities {
    if quantity.is_test() { identical(ranges_for(at, a), ranges_for(at, b)) }
  }

  claim identical(tests_before(end, quantities, a), tests_before(end, quantities, b))

  if end > 0 { same_tests(end - 1, quantities, a, b) }
}

proof fn counts_agree(
  end: Int,
  quantities: [Quantity],
  sheets: [Sheet],
  expert: Int,
  interval: Interval,
) {
  require 0 <= end <= quantities.size and sheets.all(sheet => sheet.size == quantities.size)
  require 0 <= expert < sheets.size

  claim tests_before(end, quantities, sheets).count(test => test.falls_in(expert, interval))
    == range_list(0, end).count(at => {
      quantities[at].answer is some(answer) and falls_in(answer, sheets[expert][at], interval)
    })

  if end > 0 { counts_agree(end - 1, quantities, sheets, expert, interval) }
}

spec fn tests_before(end: Int, quantities: [Quantity], sheets: [Sheet]) -> [Test] {
  require 0 <= end <= quantities.size and sheets.all(sheet => sheet.size == quantities.size)

  if end == 0 { return [] }
  earlier = tests_before(end - 1, quantities, sheets)
  quantity = quantities[end - 1]
  answer = quantity.answer else return earlier
  earlier + [Test { scale: quantity.scale, answer, ranges: ranges_for(end - 1, sheets) }]
}
