// What's proved of the method, and the terms that its claims use. None of this runs.
part of classical_model

// ## What makes no difference

// Whether the two rounds differ only in what the experts said about the unknowns.
spec fn agree_on_tests(a: Round, b: Round) -> Bool {
  identical(a.quantities, b.quantities)
    and a.sheets.size == b.sheets.size
    and every at, quantity in a.quantities {
      if quantity.is_test() {
        identical(ranges_for(at, a.sheets), ranges_for(at, b.sheets))
      }
    }
}

// Whatever the experts say about the unknowns, their scores and weights are the same, and so are
// the cutoff and the pool's score.
pub proof fn only_tests_are_scored(a: Round, b: Round, method: Method) {
  require agree_on_tests(a, b)

  claim if a.combine(method) returns one and b.combine(method) returns other {
    identical(one.scores, other.scores) and identical(one.chosen, other.chosen)
  }

  same_tests(a.quantities.size, a, b)
}

// Whatever those who are cut say about the unknowns, the whole outcome is the same.
pub proof fn cut_experts_have_no_say(a: Round, b: Round, method: Method) {
  require agree_on_tests(a, b)

  claim if a.combine(method) returns one and b.combine(method) returns other {
    are_kept_alike = every expert, score in one.scores {
      if score.is_kept(one.chosen.cutoff_used) { identical(a.sheets[expert], b.sheets[expert]) }
    }

    if are_kept_alike { identical(one, other) }
  }

  same_tests(a.quantities.size, a, b)
  prove identical(a.tests(), b.tests())
  prove if a.combine(method) returns one {
    kept = kept_experts(one.scores, one.chosen.cutoff_used)
    if kept.all(expert => identical(a.sheets[expert], b.sheets[expert])) {
      identical(a.with_only(kept), b.with_only(kept))
    }
  }
}

// ## Terms for the claims

spec fn is_scored_on_tests(outcome: Outcome, round: Round, method: Method) -> Bool {
  tests = round.tests()
  uncut = score_experts(tests, round.sheets.size)
  identical(outcome.chosen, method.choose(tests, uncut))
    and identical(outcome.scores, weigh(uncut, outcome.chosen.cutoff_used))
}

// Each expert's counts are of their own ranges, against the answers to the same questions.
spec fn counts_own_ranges(outcome: Outcome, round: Round) -> Bool {
  outcome.scores.size == round.sheets.size and every expert, sheet in round.sheets {
    every interval: Interval {
      outcome.scores[expert].intervals.count(interval)
        == answers_in(interval, round.quantities, sheet)
    }
  }
}

// How many test answers fell in this interval of the range that the sheet has for their question.
pub spec fn answers_in(interval: Interval, quantities: [Quantity], sheet: [Range]) -> Int {
  require sheet.size == quantities.size

  range_list(0, quantities.size).count(at => {
    quantities[at].answer is some(answer) and falls_in(answer, sheet[at], interval)
  })
}

spec fn keeps_someone(outcome: Outcome) -> Bool {
  outcome.scores.any(score => score.is_kept(outcome.chosen.cutoff_used))
}

spec fn keeps_everyone(outcome: Outcome) -> Bool {
  outcome.scores.all(score => score.is_kept(outcome.chosen.cutoff_used))
}

spec fn gives_cut_no_weight(outcome: Outcome) -> Bool {
  outcome.scores.all(score => score.is_kept(outcome.chosen.cutoff_used) or score.weight == 0.0)
}

// There's a pooled range at each unknown's position, and none at a test's.
spec fn has_just_unknowns(pooled: [Pooled?], quantities: [Quantity]) -> Bool {
  pooled.size == quantities.size
    and every at, quantity in quantities { (pooled[at] is none) == quantity.is_test() }
}

spec fn are_pooled_from(
  pooled: [Pooled?],
  quantities: [Quantity],
  sheets: [Sheet],
  weights: [F64],
) -> Bool {
  pooled.size == quantities.size and every at, quantity in quantities {
    if pooled[at] is some(found) {
      identical(found, pool(quantity.scale, ranges_for(at, sheets), weights))
    }
  }
}

// An unknown is pooled from the kept experts' ranges for it, by the weights that are reported.
spec fn pools_kept_experts(outcome: Outcome, round: Round) -> Bool {
  kept = kept_experts(outcome.scores, outcome.chosen.cutoff_used)
  sheets = kept.map(expert => round.sheets[expert])
  weights = kept.map(expert => outcome.scores[expert].weight)
  are_pooled_from(outcome.pooled, round.quantities, sheets, weights)
}

// It's the same pooling and scoring, with everyone's ranges and the same weight for each.
spec fn is_equally_weighted(average: Average, round: Round) -> Bool {
  equal = List.filled(round.sheets.size, 1.0 / F64(round.sheets.size))
  identical(average.pooled, round.pool_unknowns(equal))
    and identical(average.pool_score, score_pool(round.tests(), equal))
}

// The tests among the first `end` questions.
spec fn tests_before(end: Int, round: Round) -> [Test] {
  require 0 <= end <= round.quantities.size

  if end == 0 { return [] }
  earlier = tests_before(end - 1, round)
  quantity = round.quantities[end - 1]
  answer = quantity.answer else return earlier
  earlier + [Test { scale: quantity.scale, answer, ranges: ranges_for(end - 1, round.sheets) }]
}

// ## Lemmas

proof fn same_tests(end: Int, a: Round, b: Round) {
  require agree_on_tests(a, b) and 0 <= end <= a.quantities.size

  claim identical(tests_before(end, a), tests_before(end, b))

  if end > 0 { same_tests(end - 1, a, b) }
}

proof fn counts_agree(end: Int, round: Round, expert: Int, interval: Interval) {
  require 0 <= end <= round.quantities.size and 0 <= expert < round.sheets.size

  claim tests_before(end, round).count(test => test.falls_in(expert, interval))
    == range_list(0, end).count(at => {
      round.quantities[at].answer is some(answer)
        and falls_in(answer, round.sheets[expert][at], interval)
    })

  if end > 0 { counts_agree(end - 1, round, expert, interval) }
}
