// Puts names and ids on a closed study's outcome. A report is worked out when it's asked for, from
// rows that can no longer change.
import format
import json { Json }
import ./classical_model { Outcome, Round, Sheet }
import ./cutoffs { Method, ScoredCutoff }
import ./pooling { Pooled }
import ./scoring { PoolScore, Score }
import ./state { ListedQuestion }

pub data Person is Json { id: Text, name: Text }

// All that a study closed with. It has only the experts who gave their ranges.
pub data Record {
  questions: List<ListedQuestion>,
  experts: List<Person>,
  sheets: List<Sheet>,
  method: Method,
}

fn Record.round(self) -> Round {
  claim identical(result.sheets, @sheets)
  claim result.quantities.size == @questions.size
  claim every at, entry in @questions { identical(result.quantities[at], entry.question.quantity) }

  Round { quantities: @questions.map(entry => entry.question.quantity), sheets: @sheets }
}

pub data ExpertScore is Json { expert: Person, score: format.Flat<Score> }
pub data PooledUnknown is Json { question: Text, text: Text, unit: Text, pooled: Pooled }
pub data EqualWeights is Json { pool_score: PoolScore, estimates: List<PooledUnknown> }

pub data Results is Json {
  scores: List<ExpertScore>,
  estimates: List<PooledUnknown>,
  chosen: format.Flat<ScoredCutoff>,
  equal_weights: EqualWeights,
}

pub fn Record.results(self) -> Results {
  require @experts.size == @sheets.size

  claim {
    outcome = @round().combine(@method)
    are_named(result.scores, @experts, outcome)
      and are_named_unknowns(result.estimates, @questions, @questions.size, outcome.pooled)
      and identical(result.chosen.value, outcome.chosen)
  }

  claim {
    equal = @round().average()
    are_named_unknowns(result.equal_weights.estimates, @questions, @questions.size, equal.pooled)
      and identical(result.equal_weights.pool_score, equal.pool_score)
  }

  round = @round()
  outcome = round.combine(@method)
  equal = round.average()
  Results {
    scores: named_scores(@experts, outcome),
    estimates: named_unknowns(@questions, outcome.pooled),
    chosen: format.Flat(outcome.chosen),
    equal_weights: EqualWeights {
      pool_score: equal.pool_score,
      estimates: named_unknowns(@questions, equal.pooled),
    },
  }
}

fn named_unknowns(questions: [ListedQuestion], ranges: [Pooled?]) -> List<PooledUnknown> {
  proved require pools_unknowns(ranges, questions)

  claim are_named_unknowns(result, questions, questions.size, ranges)

  var estimates = List<PooledUnknown>()
  for at, ListedQuestion { id, question } in questions {
    // The estimates so far are those of the questions so far.
    invariant are_named_unknowns(estimates, questions, at, ranges)

    pooled = ranges[at] else continue
    estimates.push(PooledUnknown { question: id, text: question.text, unit: question.unit, pooled })
  }

  estimates
}

// A pooled value without the expert, minus the same value with them.
pub data Difference is Json { low: F64, middle: F64, high: F64 }

pub data ShiftedUnknown is Json { question: Text, pooled: Pooled, shift: Difference }

// The study's figures without one expert, and how far each pooled value moves.
pub data Shift is Json {
  without: Person,
  scores: List<ExpertScore>,
  estimates: List<ShiftedUnknown>,
  chosen: format.Flat<ScoredCutoff>,
}

// What the results would have been without each expert in turn.
pub fn Record.shifts(self) -> List<Shift> {
  require @experts.size == @sheets.size

  claim result.size == @experts.size
  claim every at, shift in result {
    whole = @round().combine(@method)
    outcome = @round().without(at).combine(@method)
    identical(shift.without, @experts[at])
      and are_named(shift.scores, @experts.without(at), outcome)
      and are_shifted_unknowns(shift.estimates, @questions, @questions.size, whole, outcome)
      and identical(shift.chosen.value, outcome.chosen)
  }

  round = @round()
  whole = round.combine(@method)
  List.filled_by(@experts.size, absent => {
    outcome = round.without(absent).combine(@method)
    var others = copy @experts
    without = others.remove(absent)
    estimates = shifted_unknowns(@questions, whole, outcome)
    scores = named_scores(others, outcome)
    Shift { without, scores, estimates, chosen: format.Flat(outcome.chosen) }
  })
}

fn shifted_unknowns(
  questions: [ListedQuestion],
  whole: Outcome,
  outcome: Outcome,
) -> List<ShiftedUnknown> {
  proved require pools_unknowns(whole.pooled, questions)
  proved require pools_unknowns(outcome.pooled, questions)

  claim are_shifted_unknowns(result, questions, questions.size, whole, outcome)

  var estimates = List<ShiftedUnknown>()
  for at, ListedQuestion { id, .. } in questions {
    // The shifts so far are those of the questions so far.
    invariant are_shifted_unknowns(estimates, questions, at, whole, outcome)

    (some(from), some(to)) = (whole.pooled[at], outcome.pooled[at]) else continue
    shift = Difference {
      low: to.low - from.low,
      middle: to.middle - from.middle,
      high: to.high - from.high,
    }

    estimates.push(ShiftedUnknown { question: id, pooled: to, shift })
  }

  estimates
}

fn named_scores(experts: [Person], outcome: Outcome) -> List<ExpertScore> {
  require outcome.scores.size == experts.size

  claim are_named(result, experts, outcome)

  List.filled_by(experts.size, at => ExpertScore {
    expert: experts[at],
    score: format.Flat(outcome.scores[at]),
  })
}

// ## Terms for the claims above

// The positions of the unknowns among the first `end` questions.
spec fn unknowns(questions: [ListedQuestion], end: Int) -> [Int] {
  require 0 <= end <= questions.size

  claim every at in result { 0 <= at < end }

  range_list(0, end).filter(at => questions[at].question.quantity.is_unknown())
}

// Each of the outcome's scores is under the expert whose sheet had its position.
spec fn are_named(named: [ExpertScore], experts: [Person], outcome: Outcome) -> Bool {
  named.size == experts.size and outcome.scores.size == experts.size and every at, scored in named {
    identical(scored.expert, experts[at]) and identical(scored.score.value, outcome.scores[at])
  }
}

// There's one for each unknown among the first `end` questions, in order, with its pooled range.
spec fn are_named_unknowns(
  estimates: [PooledUnknown],
  questions: [ListedQuestion],
  end: Int,
  ranges: [Pooled?],
) -> Bool {
  require 0 <= end <= questions.size

  estimates.size == unknowns(questions, end).size
    and ranges.size == questions.size
    and every i, at in unknowns(questions, end) {
      estimates[i].question == questions[at].id
        and estimates[i].text == questions[at].question.text
        and estimates[i].unit == questions[at].question.unit
        and identical(some(estimates[i].pooled), ranges[at])
    }
}

spec fn pools_unknowns(ranges: [Pooled?], questions: [ListedQuestion]) -> Bool {
  ranges.size == questions.size
    and every at, entry in questions { (ranges[at] is none) == entry.question.quantity.is_test() }
}

// Like `are_named_unknowns` for the ranges in `outcome`, and each also says how far it is from the
// one in `whole`.
spec fn are_shifted_unknowns(
  estimates: [ShiftedUnknown],
  questions: [ListedQuestion],
  end: Int,
  whole: Outcome,
  outcome: Outcome,
) -> Bool {
  require 0 <= end <= questions.size

  estimates.size == unknowns(questions, end).size
    and whole.pooled.size == questions.size
    and outcome.pooled.size == questions.size
    and every i, at in unknowns(questions, end) {
      estimates[i].question == questions[at].id
        and identical(some(estimates[i].pooled), outcome.pooled[at])
        and whole.pooled[at] is some(from)
        and is_difference(estimates[i].shift, from, estimates[i].pooled)
    }
}

spec fn is_difference(shift: Difference, from: Pooled, to: Pooled) -> Bool {
  identical(shift.low, to.low - from.low)
    and identical(shift.middle, to.middle - from.middle)
    and identical(shift.high, to.high - from.high)
}
