// A slow, plain version of the whole method, written from README.md. It uses the program's types,
// but none of its code.
import math { pi }
import ./panel { Quantity, Sheet }

const levels = [0.0, 0.05, 0.5, 0.95, 1.0]

pub data Score { counts: [Int; 4], calibration: F64, information: F64, weight: F64 }

pub data Study { quantities: List<Quantity>, sheets: List<Sheet> }

fn Study.position(self, question: Size, value: F64) -> F64 {
  if @quantities[question].scale == :log { value.ln() } else { value }
}

// Where the expert's distribution reaches each of the levels.
fn Study.points(self, question: Size, expert: Size) -> [F64; 5] {
  var values = List<F64>()
  for sheet in @sheets { values.extend([sheet[question].low, sheet[question].high]) }
  if @quantities[question].answer is some(answer) { values.push(answer) }

  all = values.map(value => @position(question, value)).sorted_by(x => x)
  (first, last) = (all[0], all[all.size - 1])
  range = @sheets[expert][question]
  [
    first - (last - first) / 10.0,
    @position(question, range.low),
    @position(question, range.middle),
    @position(question, range.high),
    last + (last - first) / 10.0,
  ]
}

// The upper tail of chi-square with three degrees of freedom, from the lower tail's series.
fn p_value(statistic: F64) -> F64 {
  x = statistic / 2.0
  var term = x.pow(1.5) * (-x).exp() / (0.75 * pi.sqrt()), lower = 0.0
  for n in 0..200 {
    lower += term
    term *= x / (2.5 + F64(n))
  }

  1.0 - lower
}

// Its weight isn't yet a share of the total.
fn Study.score(self, expert: Size) -> Score {
  var counts = [0; 4], entropy = 0.0
  for question, quantity in @quantities {
    answer = quantity.answer else continue
    range = @sheets[expert][question]
    counts[[range.low, range.middle, range.high].count(value => value < answer)] += 1

    points = @points(question, expert)
    for i in 0..4 {
      claimed = levels[i + 1] - levels[i]
      even = (points[i + 1] - points[i]) / (points[4] - points[0])
      entropy += claimed * (claimed / even).ln()
    }
  }

  tests = F64(counts.sum())
  var statistic = 0.0
  for i, count in counts {
    expected = tests * (levels[i + 1] - levels[i])
    if count > 0 { statistic += 2.0 * F64(count) * (F64(count) / expected).ln() }
  }

  (calibration, information) = (p_value(statistic), entropy / tests)
  Score { counts, calibration, information, weight: calibration * information }
}

pub fn Study.scores(self) -> List<Score> {
  scores = List.filled_by(@sheets.size, expert => @score(expert))
  total = scores.sum(score => score.weight)
  scores.map(score => Score { ..score, weight: score.weight / total })
}

// The pooled low, middle and high, found by halving.
pub fn Study.pooled(self, question: Size) -> List<F64> {
  scores = @scores()
  rows = List.filled_by(@sheets.size, expert => @points(question, expert))
  levels[1..4].map(level => {
    var below = rows[0][0], above = rows[0][4]
    for _ in 0..60 {
      middle = (below + above) / 2.0
      var probability = 0.0
      for expert, points in rows {
        for i in 0..4 {
          covered = ((middle - points[i]) / (points[i + 1] - points[i])).clamp(0.0, 1.0)
          probability += scores[expert].weight * (levels[i + 1] - levels[i]) * covered
        }
      }

      if probability < level { below = middle } else { above = middle }
    }

    if @quantities[question].scale == :log { below.exp() } else { below }
  })
}
