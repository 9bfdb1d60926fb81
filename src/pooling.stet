// Blends the experts' distributions for one question. It averages their probabilities, and not
// their values, so experts who disagree give a wide range and not a narrow one between them.
import json { Json }
import math
import ./distributions { Distribution, Number, Probability, Scale, distributions }
import ./ranges { Interval, Range, Value }

// The blend's 5th, 50th and 95th percentiles. Rounding could make two of them equal.
pub type Pooled { pub readonly low: F64, pub readonly middle: F64, pub readonly high: F64 }
  claim @low <= @middle <= @high

pub Pooled is Json

// An answer that equals a value is in the interval below it. Pooled values are rounded, unlike an
// expert's, so one equals the answer if it's within 1e-12 of the answer's magnitude.
pub fn Pooled.interval_of(self, answer: Value) -> Interval {
  tolerance = 1e-12 * answer.abs()
  if answer - @low <= tolerance { return :up_to_low }
  if answer - @middle <= tolerance { return :low_to_middle }
  if answer - @high <= tolerance { :middle_to_high } else { :above_high }
}

// `weights` has one for each range, and they add up to 1.
pub fn pool(scale: Scale, ranges: [Range], weights: [F64]) -> Pooled {
  require not ranges.is_empty() and weights.size == ranges.size

  // No pooled value is more extreme than what every expert said, whatever the weights are.
  claim ranges.any(range => range.low <= result.low)
  claim ranges.any(range => range.low >= result.low)
  claim ranges.any(range => range.middle <= result.middle)
  claim ranges.any(range => range.middle >= result.middle)
  claim ranges.any(range => range.high <= result.high)
  claim ranges.any(range => range.high >= result.high)

  var blend = Blend(scale, ranges, answer: none)
  blend.pooled(weights)
}

// Returns the least low, middle and high that anyone gave, and then the greatest.
fn extremes(ranges: [Range]) -> (Range, Range) {
  require not ranges.is_empty()

  claim ranges.any(range => range.low == result.0.low)
  claim ranges.any(range => range.middle == result.0.middle)
  claim ranges.any(range => range.high == result.0.high)
  claim ranges.any(range => range.low == result.1.low)
  claim ranges.any(range => range.middle == result.1.middle)
  claim ranges.any(range => range.high == result.1.high)
  claim result.0.low <= result.1.low
  claim result.0.middle <= result.1.middle
  claim result.0.high <= result.1.high

  var least = ranges[0], most = ranges[0]
  for range in ranges {
    least = Range {
      low: min(least.low, range.low),
      middle: min(least.middle, range.middle),
      high: min(least.high, range.high),
    }

    most = Range {
      low: max(most.low, range.low),
      middle: max(most.middle, range.middle),
      high: max(most.high, range.high),
    }
  }

  (least, most)
}

// One question's distributions, ready to be pooled by any weights. Optimising tries many, so each
// corner's probabilities are worked out only once.
pub type Blend {
  scale: Scale,
  answer: Value?,
  parts: List<Distribution>,
  least: Range,
  most: Range,
  corners: List<F64>,  // Everyone's values, sorted. Between two, the probability rises evenly.
  known: List<List<Probability>>,  // by corner and expert. A corner's is empty until it's needed.
}
  claim @least.low <= @most.low and @least.middle <= @most.middle and @least.high <= @most.high

// A test's answer helps to set the ends.
pub fn Blend.new(scale: Scale, ranges: [Range], answer: Value?) -> Blend {
  var corners = List<F64>()
  for range in ranges { corners.extend([range.low, range.middle, range.high]) }
  corners.sort_by(corner => corner)

  (least, most) = extremes(ranges)
  parts = distributions(scale, ranges, answer)
  Blend { scale, answer, parts, least, most, known: List.filled(corners.size, []), corners }
}

pub fn Blend.pooled(edit self, weights: [F64]) -> Pooled {
  require weights.size == @parts.size

  (least, most) = (@least, @most)
  low = @percentile(weights, 5, least.low, most.low)
  middle = @percentile(weights, 50, max(low, least.middle), most.middle)
  high = @percentile(weights, 95, max(middle, least.high), most.high)
  Pooled { low, middle, high }
}

// Each expert's probability that the quantity is at most `value`.
fn Blend.probabilities(self, value: F64) -> List<Probability> {
  @parts.map(part => part.probability_up_to(value))
}

fn Blend.at_corner(edit self, corner: Size) -> edit List<Probability> {
  if @known[corner].is_empty() { @known[corner] = @probabilities(@corners[corner]) }
  @known[corner]
}

// Returns the value at which the probability reaches `level` percent, which is known to be between
// `from` and `to`.
fn Blend.percentile(edit self, weights: [F64], level: Int, from: F64, to: F64) -> F64 {
  require from <= to

  claim from <= result <= to

  // Rounding can carry the value a last digit past the end.
  @search(weights, level, from, to).clamp(from, to)
}

fn Blend.search(edit self, weights: [F64], level: Int, from: F64, to: F64) -> Number {
  // Of the corners that are strictly between the two, find the first that isn't short of the level.
  first = @corners.partition_point(corner => corner <= from)
  end = max(first, @corners.partition_point(corner => corner < to))
  var at = first, beyond = end
  while at < beyond {
    halfway = at + (beyond - at) / 2
    if is_short(@at_corner(halfway), weights, level) { at = halfway + 1 } else { beyond = halfway }
  }

  (below, short) = if at == first {
    (from, -excess(@probabilities(from), weights, level))
  } else {
    (@corners[at - 1], -excess(@at_corner(at - 1), weights, level))
  }

  (above, over) = if at == end {
    (to, excess(@probabilities(to), weights, level))
  } else {
    (@corners[at], excess(@at_corner(at), weights, level))
  }

  if short <= 0.0 { return below }
  if over <= 0.0 { return above }

  // The farther corner may be so large that starting from it would lose all of the value's digits.
  (nearer, gap) = if short <= over { (below, short) } else { (above, -over) }
  width = @scale.distance(below, above)
  found = @scale.advance(nearer, gap / (short + over) * width)

  // Near 0, rounding can be more than `Pooled.interval_of` allows for. So a value that should equal
  // a test's answer is given exactly that.
  if @answer is some(answer) and @scale.distance(found, answer).abs() <= 1e-12 * width {
    if is_balanced(@probabilities(answer), weights, level) { return answer }
  }

  found
}

// How far the blend of these probabilities is over `level` percent. Each expert's is compared with
// the level before they're added, since the differences can be far too small to show in a total.
fn excess(probabilities: [Probability], weights: [F64], level: Int) -> F64 {
  var total = math.ExactSum.new()
  for expert, Probability { percent, rest } in probabilities {
    if weights[expert] == 0.0 { continue }
    total.add(weights[expert] * F64(percent - level) / 100.0)
    total.add(weights[expert] * rest)
  }

  total.value()
}

// Returns `excess` in ordinary arithmetic, which is much quicker, and the total size of its terms.
// For a panel of 50, it's off by less than 1e-14 of that size.
fn rough_excess(probabilities: [Probability], weights: [F64], level: Int) -> (F64, F64) {
  var total = 0.0, size = 0.0
  for expert, Probability { percent, rest } in probabilities {
    whole = 0.01 * F64(percent - level)
    total += weights[expert] * (whole + rest)
    size += weights[expert] * (whole.abs() + rest.abs())
  }

  (total, size)
}

// Whether `excess` is below 0. It's only worked out exactly if that's in doubt.
fn is_short(probabilities: [Probability], weights: [F64], level: Int) -> Bool {
  (rough, size) = rough_excess(probabilities, weights, level)
  if rough.abs() > 1e-12 * size { rough < 0.0 } else { excess(probabilities, weights, level) < 0.0 }
}

// Whether the terms of `excess` cancel out, but for their rounding.
fn is_balanced(probabilities: [Probability], weights: [F64], level: Int) -> Bool {
  (_, size) = rough_excess(probabilities, weights, level)
  excess(probabilities, weights, level).abs() <= 1e-14 * size
}
