fn calibration(
  up_to_low: Size,
  low_to_middle: Size,
  middle_to_high: Size,
  above_high: Size,
) -> F64 {
  calibration_of(Tally { up_to_low, low_to_middle, middle_to_high, above_high })
}

test "the chi-square tail matches the printed tables" {
  expect chi_square_tail(0.0) == 1.0
  expect chi_square_tail(0.352).is_near(0.95, 1e-4)
  expect chi_square_tail(2.366).is_near(0.5, 1e-4)
  expect chi_square_tail(7.815).is_near(0.05, 1e-5)
  expect chi_square_tail(16.266).is_near(0.001, 1e-6)
}

// The figures are from mpmath's incomplete gamma function.
test "calibration matches a reference" {
  expect calibration(1, 4, 4, 1).is_near(0.828308171679657, 1e-13)
  expect calibration(0, 5, 5, 0).is_near(0.550455445742338, 1e-13)
  expect calibration(3, 2, 2, 3).is_near(0.001805002578813747, 1e-15)
  expect calibration(10, 0, 0, 0).is_near(6.130301443428208e-13, 1e-25)
}

test "only a perfect tally has a calibration of 1, and none has 0" {
  for total in 1..=40 {
    for a in 0..=total {
      for b in 0..=total - a {
        for c in 0..=total - a - b {
          score = calibration(a, b, c, total - a - b - c)
          is_perfect = a * 20 == total and b == 9 * a and c == b
          expect if is_perfect { score == 1.0 } else { 0.0 < score < 1.0 }
        }
      }
    }
  }

  expect calibration(0, 0, 0, 200) > 0.0
}

fn around(middle: F64, reach: F64) -> Range {
  Range { low: middle - reach, middle, high: middle + reach }
}

// Ten tests whose answers are all 0. `range_for` is given the expert and the test.
fn weights(expert_count: Size, range_for: fn(Int, Int) -> Range) -> List<F64> {
  tests = List.filled_by(10, at => {
    ranges = List.filled_by(expert_count, expert => range_for(expert, at))
    Test { scale: :linear, answer: 0.0, ranges }
  })

  score_experts(tests, expert_count).map(score => score.weight)
}

// A middle that's above the answer on every other test, and below it on the rest.
fn near_miss(at: Int) -> F64 {
  if at % 2 == 0 { 1.0 } else { -1.0 }
}

test "of two experts who are right as often, the narrower weighs more" {
  found = weights(2, (expert, at) => around(near_miss(at), [2.0, 20.0][expert]))
  expect found[0] > 0.9 and found.sum().is_near(1.0, 1e-12)
}

test "a narrow range doesn't make up for missing" {
  found = weights(2, (expert, at) => around(near_miss(at), [0.001, 20.0][expert]))
  expect 0.0 < found[0] < 1e-6
}

test "experts who all miss every test in the same way share the weight equally" {
  expect weights(4, (_, _) => around(50.0, 1.0)).all(weight => weight.is_near(0.25, 1e-12))
}

test "a pool in which one expert has all the weight has just their score" {
  // The first expert's values are each a test's answer in turn.
  scale = each(Scale.all)
  tests = [8.0, 10.0, 12.0, 90.0].map(answer => {
    Test { scale, answer, ranges: [around(10.0, 2.0), around(11.0, 9.5)] }
  })

  Score { intervals, calibration, information, .. } = score_experts(tests, 2)[0]
  expect score_pool(tests, [1.0, 0.0]) == PoolScore { intervals, calibration, information }
}

// Each value is a last digit above the one before.
fn needle(low: F64) -> Range {
  middle = low.nextafter(1e100)
  Range { low, middle, high: middle.nextafter(1e100) }
}

test "the pool of the narrowest ranges has a finite score" {
  low = each(1e-100, 1.0, 2.0.nextafter(1.0), 9e99)
  ranges = [needle(low), needle(low.nextafter(1e100))]
  share = each(0.1, 0.5, 0.9)
  test = Test { scale: each(Scale.all), answer: low / 0.95, ranges }
  score = score_pool([test], [share, 1.0 - share])
  expect score.intervals == Tally { above_high: 1 } and 25.0 < score.information < 35.0
}

test "a pooled value can be nearer to 0 than an expert's may be" {
  ranges = [around(-1e-100, 3e-100), around(2e-100, 4e-100)]
  var blend = Blend(:linear, ranges, 0.0)
  expect 0.0 < blend.pooled([0.5, 0.5]).middle < 1e-100
  score = score_pool([Test { scale: :linear, answer: 0.0, ranges }], [0.5, 0.5])
  expect score.intervals == Tally { low_to_middle: 1 } and 0.018 < score.information < 1.0
}

fn pooled_intervals(scale: Scale, answer: Value, ranges: [Range], shares: [F64]) -> Tally {
  score_pool([Test { scale, answer, ranges }], shares).intervals
}

test "an answer that equals a pooled value is in the interval below it" {
  // The ranges mirror each other about the answer, so that's the pooled middle.
  (answer, apart, reach) = (F64(each(0, 1, 7)), F64(each(1..=9)), F64(each(1..=9)))
  ranges = [around(answer - apart, reach), around(answer + apart, reach)]
  expect pooled_intervals(:linear, answer, ranges, [0.5, 0.5]) == Tally { low_to_middle: 1 }
}

test "on a log scale too, an answer that equals a pooled value is in the interval below it" {
  (base, apart) = (F64(each(2..=10)), each(1..=4))
  ranges = [1, 1 + 2 * apart].map(power => {
    Range { low: base.powi(power - 1), middle: base.powi(power), high: base.powi(power + 1) }
  })

  answer = base.powi(1 + apart)
  expect pooled_intervals(:log, answer, ranges, [0.5, 0.5]) == Tally { low_to_middle: 1 }
}

// Two experts' values, in steps from the answer. At equal weights, their pool has exactly the
// answer as the value that the row names, which is between the intervals `below` and `above`.
table Tie         | steps: [[Int; 3]; 2]            | below: Interval | above: Interval {
  low             | [[-1, 17, 39], [5, 19, 29]]     | :up_to_low      | :low_to_middle
  middle          | [[-3, -1, 1], [-1, 1, 3]]       | :low_to_middle  | :middle_to_high
  middle_of_a_gap | [[-3, -2, -1], [1, 2, 3]]       | :low_to_middle  | :middle_to_high
  high            | [[-39, -17, 1], [-29, -19, -5]] | :middle_to_high | :above_high
}

fn Tie.ranges(self, value_at: fn(Int) -> F64) -> List<Range> {
  @steps.map(steps => {
    Range { low: value_at(steps[0]), middle: value_at(steps[1]), high: value_at(steps[2]) }
  })
}

type Digits = Int where -1_000_000_000 <= it <= 1_000_000_000
type Step = Int where 1 <= it <= 100_000
type Exponent = Int where -80 <= it <= 80

// The float that a client's decimal is read as.
fn decimal(digits: Int, exponent: Int) -> F64 {
  "{digits}e{exponent}".to_float() else panic("it's a number")
}

test "a tie with any pooled value is counted below it, in any unit and from any origin" (
  tie: Tie,
  digits: Digits,
  step: Step,
  exponent: Exponent,
) {
  ranges = tie.ranges(steps => decimal(digits + steps * step, exponent))
  counts = pooled_intervals(:linear, decimal(digits, exponent), ranges, [0.5, 0.5])
  expect counts.count(tie.below) == 1
}

test "a tie is counted below even if the answer is 0, or tiny beside the ranges" (
  tie: Tie,
  step: Step,
  exponent: Exponent,
) {
  for digits in [0, 1, -7] {
    ranges = tie.ranges(steps => decimal(digits + steps * step * 1_000, exponent))
    counts = pooled_intervals(:linear, decimal(digits, exponent), ranges, [0.5, 0.5])
    expect counts.count(tie.below) == 1
  }
}

test "on a log scale too, a tie is counted below, in any unit and for any ratio" (
  tie: Tie,
  digits: Digits,
  step: Step,
  exponent: Exponent,
) {
  (answer, ratio) = (decimal(digits.abs() + 1, exponent), 1.0 + 1.0 / F64(step))
  ranges = tie.ranges(steps => answer * ratio.pow(F64(steps)))
  expect pooled_intervals(:log, answer, ranges, [0.5, 0.5]).count(tie.below) == 1
}

test "an answer ties with a pooled value within 1e-12 of its magnitude, and no further" {
  (tie, scale, pooled) = (each(Tie.all), each(Scale.all), each(-98.2, 3e-90, 98.2, 7e90))
  if not scale.allows(pooled) { return }

  ranges = tie.ranges(steps => {
    if scale == :log {
      pooled * 1.001.powi(steps)
    } else {
      pooled + F64(steps) * pooled.abs() / 1e3
    }
  })

  over = each(-1.01e-12, 0.99e-12, 1.01e-12)
  counts = pooled_intervals(scale, pooled + over * pooled.abs(), ranges, [0.5, 0.5])
  expect counts.count(if over > 1e-12 { tie.above } else { tie.below }) == 1
}

test "an answer that's only near a pooled value stays above it" {
  above = Tally { middle_to_high: 1 }
  pulled_down = [around(0.0, 9.0), around(-8.0, 1.0)]
  expect pooled_intervals(:linear, 0.0, pulled_down, [1.0 - 1e-14, 1e-14]) == above

  // Between these two camps, the probability is 50% to 17 digits.
  camps = [around(1.0, 1.0), around(9.0, 1.0), around(5.0, 1e18)]
  expect pooled_intervals(:linear, 6.0, camps, [0.4, 0.4, 0.2]) == above
}
