// A slow, plain version of the whole method, written from README.md. It uses the program's types,
// but none of its code.
import math { pi }
import ./classical_model { Quantity, Sheet }
import ./cutoffs { Method }

const levels = [0.0, 0.05, 0.5, 0.95, 1.0]

pub data Score { counts: [Int; 4], calibration: F64, information: F64, weight: F64 }

pub data Study {
  quantities: List<Quantity>,
  sheets: List<Sheet>,
  method: Method = Method {},
  has_equal_weights: Bool = false,
}

fn Study.position(self, question: Size, value: F64) -> F64 {
  if @quantities[question].scale == :log { value.ln() } else { value }
}

// Where the expert's distribution reaches each of the levels.
fn Study.points(self, question: Size, expert: Size) -> [F64; 5] {
  var values = List<F64>()
  for sheet in @sheets { values.extend([sheet[question].low, sheet[question].high]) }
  if @quantities[question].answer is some(answer) { values.push(answer) }

  all = values.map(value => @position(question, value)).sorted_by(x => x)
  (first, last) = (all[0], all[all.size - 1])
  range = @sheets[expert][question]
  [
    first - (last - first) / 10.0,
    @position(question, range.low),
    @position(question, range.middle),
    @position(question, range.high),
    last + (last - first) / 10.0,
  ]
}

// The upper tail of chi-square with three degrees of freedom, from the lower tail's series. Far
// out, a continued fraction keeps the digits that are needed to tell whether two of them tie.
fn p_value(statistic: F64) -> F64 {
  x = statistic / 2.0
  if x > 4.0 {
    var fraction = 0.0
    for n in reverse 1..100 {
      fraction = F64(n) * (1.5 - F64(n)) / (x + 2.0 * F64(n) - 0.5 + fraction)
    }

    return x.pow(1.5) * (-x).exp() / (0.5 * pi.sqrt()) / (x - 0.5 + fraction)
  }

  var term = x.pow(1.5) * (-x).exp() / (0.75 * pi.sqrt()), lower = 0.0
  for n in 0..200 {
    lower += term
    term *= x / (2.5 + F64(n))
  }

  1.0 - lower
}

// Where a distribution reaches each of the levels for a test, and which interval has the answer.
data Attempt { points: [F64; 5], interval: Size }

fn Study.tests(self) -> List<Int> {
  List.filled_by(@quantities.size, at => at).filter(at => @quantities[at].answer is not none)
}

fn Study.answer(self, question: Size) -> F64 {
  @position(question, @quantities[question].answer else panic("it's a test"))
}

// Its weight isn't yet a share of the total.
fn score_of(attempts: [Attempt]) -> Score {
  var counts = [0; 4], entropy = 0.0
  for Attempt { points, interval } in attempts {
    counts[interval] += 1
    for i in 0..4 {
      claimed = levels[i + 1] - levels[i]
      even = (points[i + 1] - points[i]) / (points[4] - points[0])
      entropy += claimed * (claimed / even).ln()
    }
  }

  tests = F64(counts.sum())
  var statistic = 0.0
  for i, count in counts {
    expected = tests * (levels[i + 1] - levels[i])
    if count > 0 { statistic += 2.0 * F64(count) * (F64(count) / expected).ln() }
  }

  (calibration, information) = (p_value(statistic), entropy / tests)
  Score { counts, calibration, information, weight: calibration * information }
}

fn Study.score(self, expert: Size) -> Score {
  score_of(@tests().map(question => {
    points = @points(question, expert)
    Attempt { points, interval: points[1..4].count(point => point < @answer(question)) }
  }))
}

fn is_below(a: F64, b: F64) -> Bool { a < b and (b - a) / b > 1e-9 }

fn Study.calibrations(self) -> List<F64> {
  List.filled_by(@sheets.size, expert => @score(expert).calibration)
}

pub fn Study.is_cutoff_met(self) -> Bool {
  @calibrations().any(calibration => not is_below(calibration, @method.cutoff))
}

pub fn Study.cutoff_used(self) -> F64 {
  best_first = @calibrations().sorted_by(calibration => -calibration)
  least: F64 = if @is_cutoff_met() { @method.cutoff } else { best_first[0] }
  if not @method.optimise { return least }

  tried = best_first.filter(calibration => not is_below(calibration, least))
  merits = tried.map(cutoff => Study { ..self, method: Method { cutoff } }.pool_score().weight)
  tried[
    merits.find_where(merit => merits.all(other => not is_below(merit, other)))
      else panic("one is greatest")
  ]
}

pub fn Study.scores(self) -> List<Score> {
  cutoff = @cutoff_used()
  var scores = List.filled_by(@sheets.size, expert => @score(expert))
  for edit score in scores {
    if is_below(score.calibration, cutoff) { score.weight = 0.0 }
    if @has_equal_weights { score.weight = 1.0 }
  }

  total = scores.sum(score => score.weight)
  scores.map(score => Score { ..score, weight: score.weight / total })
}

// `rows` has each expert's points.
fn probability(rows: [[F64; 5]], weights: [F64], position: F64) -> F64 {
  var total = 0.0
  for expert, points in rows {
    for i in 0..4 {
      covered = ((position - points[i]) / (points[i + 1] - points[i])).clamp(0.0, 1.0)
      total += weights[expert] * (levels[i + 1] - levels[i]) * covered
    }
  }

  total
}

// Where the blend reaches each of the levels, found by halving.
fn blend(rows: [[F64; 5]], weights: [F64]) -> [F64; 5] {
  var points = rows[0]
  for i in 1..4 {
    var below = points[0], above = points[4]
    for _ in 0..60 {
      middle = (below + above) / 2.0
      if probability(rows, weights, middle) < levels[i] { below = middle } else { above = middle }
    }

    points[i] = below
  }

  points
}

fn Study.rows(self, question: Size) -> List<[F64; 5]> {
  List.filled_by(@sheets.size, expert => @points(question, expert))
}

// An unknown's pooled low, middle and high. It's as if those who are cut had said nothing.
pub fn Study.pooled(self, question: Size) -> List<F64> {
  var kept = Study { ..self, sheets: [] }, weights = List<F64>()
  for expert, score in @scores() {
    if score.weight == 0.0 { continue }
    kept.sheets.push(@sheets[expert])
    weights.push(score.weight)
  }

  points = blend(kept.rows(question), weights)
  points[1..4].map(point => if @quantities[question].scale == :log { point.exp() } else { point })
}

pub fn Study.pool_score(self) -> Score {
  weights = @scores().map(score => score.weight)
  score_of(@tests().map(question => {
    // A pooled value within 1e-12 of the answer's magnitude equals it, and so isn't below it.
    answer = @quantities[question].answer else panic("it's a test")
    least_equal = @position(question, answer - 1e-12 * answer.abs())

    // Halving can't show that a pooled value is exactly 0, but the probability there can.
    reached = probability(@rows(question), weights, least_equal)
    interval = levels[1..4].count(level => level + 1e-14 < reached)
    Attempt { points: blend(@rows(question), weights), interval }
  }))
}
