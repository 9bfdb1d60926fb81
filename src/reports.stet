// Puts names and ids on a closed study's outcome. A report is worked out when it's asked for, from
// rows that can no longer change.
import format
import json { Json }
import ./panel { Outcome, Quantity, Sheet, combine, combine_without }
import ./pooling { Pooled }
import ./scoring { Score }
import ./state { Question }

pub data Person is Json { id: Text, name: Text }

// All that a study closed with. It has only the experts who gave their ranges.
pub data Record { questions: List<(Text, Question)>, experts: List<Person>, sheets: List<Sheet> }

fn Record.quantities(self) -> List<Quantity> {
  @questions.map(((_, question)) => question.quantity)
}

pub data ExpertScore is Json { expert: Person, score: format.Flat<Score> }
pub data Estimate is Json { question: Text, text: Text, unit: Text, pooled: Pooled }
pub data Results is Json { scores: List<ExpertScore>, estimates: List<Estimate> }

pub fn Record.results(self) -> Results {
  outcome = combine(@quantities(), @sheets)

  var estimates = List<Estimate>()
  for at, (id, question) in @questions {
    pooled = outcome.pooled[at] else continue
    estimates.push(Estimate { question: id, text: question.text, unit: question.unit, pooled })
  }

  Results { scores: named_scores(@experts, outcome), estimates }
}

// A pooled value without the expert, minus the same value with them.
pub data Shift is Json { low: F64, middle: F64, high: F64 }

pub data ShiftedEstimate is Json { question: Text, pooled: Pooled, shift: Shift }

pub data Removal is Json {
  without: Person,
  scores: List<ExpertScore>,
  estimates: List<ShiftedEstimate>,
}

// What the results would have been without each expert in turn.
pub fn Record.removals(self) -> List<Removal> {
  quantities = @quantities()
  whole = combine(quantities, @sheets)
  List.filled_by(@experts.size, removed => {
    outcome = combine_without(quantities, @sheets, removed)

    var estimates = List<ShiftedEstimate>()
    for at, (id, _) in @questions {
      (some(from), some(to)) = (whole.pooled[at], outcome.pooled[at]) else continue
      shift = Shift {
        low: to.low - from.low,
        middle: to.middle - from.middle,
        high: to.high - from.high,
      }

      estimates.push(ShiftedEstimate { question: id, pooled: to, shift })
    }

    var others = copy @experts
    without = others.remove(removed)
    Removal { without, scores: named_scores(others, outcome), estimates }
  })
}

fn named_scores(experts: [Person], outcome: Outcome) -> List<ExpertScore> {
  List.filled_by(experts.size, at => ExpertScore {
    expert: experts[at],
    score: format.Flat(outcome.scores[at]),
  })
}
