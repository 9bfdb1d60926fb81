import big { Integer }

fn range(low: F64, middle: F64, high: F64) -> Range { Range { low, middle, high } }

fn Pooled.values(self) -> List<F64> { [@low, @middle, @high] }

test "experts who agree get exactly their range back" {
  agreed = range(0.1, 3.0, 7.7)
  expect pool(each(Scale.all), [agreed, agreed, agreed], [0.1, 0.7, 0.2]).values()
    == [0.1, 3.0, 7.7]
}

test "experts who disagree give a range that covers them both" {
  // The ends are -1 and 11. At 0 the blend has 2.5% + 0.28%, and it gains 22.5% + 0.28% by 1.
  pooled = pool(:linear, [range(0.0, 1.0, 2.0), range(8.0, 9.0, 10.0)], [0.5, 0.5])
  expect pooled.low.is_near(4.0 / 41.0, 1e-12)
  expect pooled.middle.is_near(5.0, 1e-12)
  expect pooled.high.is_near(10.0 - 4.0 / 41.0, 1e-12)
}

test "an expert with no weight doesn't move the result" {
  pooled = pool(:linear, [range(0.0, 1.0, 2.0), range(-8.0, 0.5, 10.0)], [1.0, 0.0])
  expect pooled.values() == [0.0, 1.0, 2.0]
}

test "two camps of equal weight meet halfway, however long their tails are" {
  camp = each(1..=12)
  ranges = List.filled(camp, range(0.0, 1.0, 2.0))
    + List.filled(camp, range(8.0, 9.0, 10.0))
    + [range(-1e18, 0.0, 1e18)]
  weights = List.filled(2 * camp, 0.5 / F64(camp)) + [1e-40]
  expect pool(:linear, ranges, weights).middle.is_near(5.0, 1e-12)
}

test "the narrowest and widest ranges can be pooled" {
  start = each(1e-100, 1.0, 9e99)
  next = start.nextafter(1e100)
  ranges = [range(start, next, next.nextafter(1e100)), range(1e-100, 1.0, 1e100)]
  share = each(1e-260, 0.5, 0.999)
  pooled = pool(each(Scale.all), ranges, [share, 1.0 - share])
  expect 1e-100 <= pooled.low <= pooled.middle <= pooled.high <= 1e100
}

// ## A plain version
// It works on the logarithms themselves, and checks each pooled value by putting it back in the
// blend.

type Step = Int where 1 <= it <= 12  // Small steps make experts share values.
data Opinion { first: Step, second: Step, third: Step, say: Step }

fn Opinion.range(self) -> Range {
  range(F64(@first), F64(@first + @second), F64(@first + @second + @third))
}

fn plain_probability(scale: Scale, ranges: [Range], weights: [F64], value: F64) -> F64 {
  rows = ranges.map(each => [each.low, each.middle, each.high].map(x => position(scale, x)))
  all = rows.flat_map(row => row).sorted_by(x => x)
  margin = (all[all.size - 1] - all[0]) / 10.0
  levels = [0.0, 0.05, 0.5, 0.95, 1.0]

  var total = 0.0
  for expert, row in rows {
    points = [all[0] - margin, row[0], row[1], row[2], all[all.size - 1] + margin]
    for i in 0..4 {
      covered = (position(scale, value) - points[i]) / (points[i + 1] - points[i])
      total += weights[expert] * (levels[i + 1] - levels[i]) * covered.clamp(0.0, 1.0)
    }
  }

  total
}

fn position(scale: Scale, value: F64) -> F64 {
  if scale == :log { value.ln() } else { value }
}

test "the blend has 5%, 50% and 95% below the pooled values" (
  scale: Scale,
  first: Opinion,
  others: List<Opinion>,
) {
  opinions = [first] + others
  ranges = opinions.map(opinion => opinion.range())
  total = opinions.sum(opinion => F64(opinion.say).powi(4))
  weights = opinions.map(opinion => F64(opinion.say).powi(4) / total)

  for at, value in pool(scale, ranges, weights).values() {
    expect plain_probability(scale, ranges, weights, value).is_near([0.05, 0.5, 0.95][at], 1e-12)
  }
}

test "a blend that has been pooled by other weights gives the same as a new one" (
  scale: Scale,
  first: Opinion,
  others: List<Opinion>,
) {
  opinions = [first] + others
  ranges = opinions.map(opinion => opinion.range())
  var blend = Blend(scale, ranges, none)
  for least in 1..=first.say {
    says = opinions.map(opinion => if opinion.say < least { 0.0 } else { F64(opinion.say) })
    weights = says.map(say => say / says.sum())
    expect blend.pooled(weights).values() == pool(scale, ranges, weights).values()
  }
}

// ## An exact version
// Along a very long tail, a probability can be right to 16 digits when its value is far out. So
// this checks the values themselves, in whole numbers of any size. It's for a linear scale, since a
// log scale makes every tail short.

// Returns the value as a whole number of 10ths of 2^-1200.
fn exactly(value: F64) -> Integer {
  (fraction, exponent) = value.frexp()
  digits = Integer.from_float(fraction * 2.0.powi(53)) else panic("it's finite")
  digits.shl(exponent - 53 + 1200).mul_int(10)
}

// How many percent over `level` each expert's probability is at `value`.
fn exact_excesses(ranges: [Range], level: Int, value: F64) -> List<F64> {
  all = ranges.flat_map(each => [each.low, each.high]).sorted_by(x => x)
  (least, greatest) = (exactly(all[0]), exactly(all[all.size - 1]))
  margin = greatest.sub(least).div_rem_floor(Integer.from_int(10))?.quotient else panic("by 10")
  (levels, at) = ([0, 5, 50, 95, 100], exactly(value))

  ranges.map(each => {
    inner = [each.low, each.middle, each.high].map(x => exactly(x))
    points = [least.sub(margin)] + inner + [greatest.add(margin)]
    i = inner.count(point => point.compare(at) < 0)
    width = points[i + 1].sub(points[i])
    gained = at.sub(points[i]).mul_int(levels[i + 1] - levels[i])
    gained.add(width.mul_int(levels[i] - level)).divide_to_float(width) else panic("it has a width")
  })
}

// Returns 1 if the blend is over `level` at `value`, and -1 if it's under. It's 0 if changing the
// weights in their 12th digit could make it either.
fn exact_side(ranges: [Range], weights: [F64], level: Int, value: F64) -> Int {
  excesses = exact_excesses(ranges, level, value)
  terms = List.filled_by(ranges.size, expert => weights[expert] * excesses[expert])
  doubt = 1e-12 * terms.sum(term => term.abs())
  if terms.sum() > doubt { 1 } else if terms.sum() < -doubt { -1 } else { 0 }
}

type Smallness = Int where 0 <= it <= 260  // The least weight in a study is about 1e-260.

test "a pooled value is right to 12 digits, however unequal the ranges and weights are" (
  first: Range,
  others: List<(Range, Smallness)>,
) {
  ranges = [first] + others.map(other => other.0)
  says = [1.0] + others.map(other => 0.1.powi(other.1))
  weights = says.map(say => say / says.sum())

  for at, value in pool(:linear, ranges, weights).values() {
    level = [5, 50, 95][at]
    reach = 1e-12 * value.abs() + 1e-120  // An expert's values are over 1e-120 apart.
    expect exact_side(ranges, weights, level, value - reach) <= 0
    expect exact_side(ranges, weights, level, value + reach) >= 0
  }
}
