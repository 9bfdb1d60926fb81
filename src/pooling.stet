// Blends the experts' distributions for one question. It averages their probabilities, and not
// their values, so experts who disagree give a wide range and not a narrow one between them.
import json { Json }
import math
import ./distributions { Distribution, Number, Probability, Scale, distributions }
import ./ranges { Interval, Range, Value }

// The blend's 5th, 50th and 95th percentiles. Rounding could make two of them equal.
pub type Pooled { pub readonly low: F64, pub readonly middle: F64, pub readonly high: F64 }
  claim @low <= @middle <= @high

pub Pooled is Json

// `weights` has one for each range, and they add up to 1.
pub fn pool(scale: Scale, ranges: [Range], weights: [F64]) -> Pooled {
  require not ranges.is_empty() and weights.size == ranges.size

  // No pooled value is more extreme than what every expert said, whatever the weights are.
  claim ranges.any(range => range.low <= result.low)
  claim ranges.any(range => range.low >= result.low)
  claim ranges.any(range => range.middle <= result.middle)
  claim ranges.any(range => range.middle >= result.middle)
  claim ranges.any(range => range.high <= result.high)
  claim ranges.any(range => range.high >= result.high)

  var blend = Blend(scale, ranges, answer: none)
  blend.pooled(weights)
}

// Returns the least low, middle and high that anyone gave, and then the greatest.
fn extremes(ranges: [Range]) -> (Range, Range) {
  require not ranges.is_empty()

  claim ranges.any(range => range.low == result.0.low)
  claim ranges.any(range => range.middle == result.0.middle)
  claim ranges.any(range => range.high == result.0.high)
  claim ranges.any(range => range.low == result.1.low)
  claim ranges.any(range => range.middle == result.1.middle)
  claim ranges.any(range => range.high == result.1.high)
  claim result.0.low <= result.1.low
  claim result.0.middle <= result.1.middle
  claim result.0.high <= result.1.high

  var least = ranges[0], most = ranges[0]
  for range in ranges {
    least = Range {
      low: min(least.low, range.low),
      middle: min(least.middle, range.middle),
      high: min(least.high, range.high),
    }

    most = Range {
      low: max(most.low, range.low),
      middle: max(most.middle, range.middle),
      high: max(most.high, range.high),
    }
  }

  (least, most)
}

// One question's distributions, ready to be pooled by any weights. Optimising tries many, so each
// corner's probabilities are worked out only once.
pub type Blend {
  scale: Scale,
  answer: Value?,  // a test's, which `snap_to_tie` may give as a pooled value
  parts: List<Distribution>,
  least: Range,
  most: Range,
  corners: List<F64>,  // Everyone's values, sorted. Between two, the probability rises evenly.
  known: List<List<Probability>>,  // by corner and expert. A corner's is empty until it's needed.
}
  claim @least.low <= @most.low and @least.middle <= @most.middle and @least.high <= @most.high

// A test's answer helps to set the ends, and is kept to find ties with it.
pub fn Blend.new(scale: Scale, ranges: [Range], answer: Value?) -> Blend {
  var corners = List<F64>()
  for range in ranges { corners.extend([range.low, range.middle, range.high]) }
  corners.sort_by(corner => corner)

  (least, most) = extremes(ranges)
  parts = distributions(scale, ranges, answer)
  Blend { scale, answer, parts, least, most, known: List.filled(corners.size, []), corners }
}

pub fn Blend.pooled(edit self, weights: [F64]) -> Pooled {
  require weights.size == @parts.size

  (least, most) = (@least, @most)
  low = @percentile(weights, 5, least.low, most.low)
  middle = @percentile(weights, 50, max(low, least.middle), most.middle)
  high = @percentile(weights, 95, max(middle, least.high), most.high)
  Pooled { low, middle, high }
}

// Each expert's probability that the quantity is at most `value`.
fn Blend.probabilities(self, value: F64) -> List<Probability> {
  @parts.map(part => part.probability_up_to(value))
}

fn Blend.at_corner(edit self, corner: Size) -> edit List<Probability> {
  if @known[corner].is_empty() { @known[corner] = @probabilities(@corners[corner]) }
  @known[corner]
}

// Returns the value at which the probability reaches `level` percent, which is known to be between
// `from` and `to`.
fn Blend.percentile(edit self, weights: [F64], level: Int, from: F64, to: F64) -> F64 {
  require from <= to

  claim from <= result <= to

  // Rounding can carry the value a last digit past the end.
  @search(weights, level, from, to).clamp(from, to)
}

fn Blend.search(edit self, weights: [F64], level: Int, from: F64, to: F64) -> Number {
  (below, above) = @corners_around(weights, level, from, to)
  (short, over) = (-below.excess, above.excess)
  if short <= 0.0 { return below.value }
  if over <= 0.0 { return above.value }

  // The farther corner may be so large that starting from it would lose all of the value's digits.
  (nearer, gap) = if short <= over { (below.value, short) } else { (above.value, -over) }
  width = @scale.distance(below.value, above.value)
  found = @scale.advance(nearer, gap / (short + over) * width)
  @snap_to_tie(found, width, weights, level)
}

// A value, and the blend's `excess` there.
data Point { value: F64, excess: F64 }

// Narrows `from` and `to` to the two neighbouring corners between which the level is reached.
fn Blend.corners_around(
  edit self,
  weights: [F64],
  level: Int,
  from: F64,
  to: F64,
) -> (Point, Point) {
  // Of the corners that are strictly between the two, find the first that isn't short of the level.
  first = @corners.partition_point(corner => corner <= from)
  end = max(first, @corners.partition_point(corner => corner < to))
  var at = first, beyond = end
  while at < beyond {
    halfway = at + (beyond - at) / 2
    if is_short(@at_corner(halfway), weights, level) { at = halfway + 1 } else { beyond = halfway }
  }

  below = if at == first {
    Point { value: from, excess: excess(@probabilities(from), weights, level) }
  } else {
    Point { value: @corners[at - 1], excess: excess(@at_corner(at - 1), weights, level) }
  }

  above = if at == end {
    Point { value: to, excess: excess(@probabilities(to), weights, level) }
  } else {
    Point { value: @corners[at], excess: excess(@at_corner(at), weights, level) }
  }

  (below, above)
}

// How far the blend of these probabilities is over `level` percent. Each expert's is compared with
// the level before they're added, since the differences can be far too small to show in a total.
fn excess(probabilities: [Probability], weights: [F64], level: Int) -> F64 {
  var total = math.ExactSum.new()
  for expert, Probability { percent, rest } in probabilities {
    if weights[expert] == 0.0 { continue }
    total.add(weights[expert] * F64(percent - level) / 100.0)
    total.add(weights[expert] * rest)
  }

  total.value()
}

// Returns `excess` in ordinary arithmetic, which is much quicker, and the total size of its terms.
fn rough_excess(probabilities: [Probability], weights: [F64], level: Int) -> (F64, F64) {
  var total = 0.0, size = 0.0
  for expert, Probability { percent, rest } in probabilities {
    whole = 0.01 * F64(percent - level)
    total += weights[expert] * (whole + rest)
    size += weights[expert] * (whole.abs() + rest.abs())
  }

  (total, size)
}

// The sign of `rough_excess` is in doubt within this share of its terms' size. That's 100 times the
// most that it can be off by, for a panel of 50. A larger share would only cost time.
const rough_sign_doubt = 1e-12

// Whether `excess` is below 0. It's only worked out exactly if that's in doubt.
fn is_short(probabilities: [Probability], weights: [F64], level: Int) -> Bool {
  (rough, size) = rough_excess(probabilities, weights, level)
  if rough.abs() > rough_sign_doubt * size { return rough < 0.0 }
  excess(probabilities, weights, level) < 0.0
}

// ## Ties between a test's answer and a pooled value
// An answer that equals a value is in the interval below it. But a pooled value is rounded, unlike
// an expert's, so it can come out just short of an answer that it should equal. Two things find
// such a tie. `Pooled.interval_of` allows a small difference, in proportion to the answer. That's
// too little for an answer at or near 0, so `Blend.snap_to_tie` takes the difference away there.

// A share of the answer's magnitude, which README.md gives as the rule. It's thousands of last
// digits, so it covers the rounding of decimals and of pooling, but is finer than any measurement.
const tie_allowance = 1e-12

pub fn Pooled.interval_of(self, answer: Value) -> Interval {
  allowance = tie_allowance * answer.abs()
  if answer - @low <= allowance { return :up_to_low }
  if answer - @middle <= allowance { return :low_to_middle }
  if answer - @high <= allowance { :middle_to_high } else { :above_high }
}

// A share of the width between two corners, which is what the rounding of a value between them
// grows with. It's well over that rounding, and is there for a pool that's almost flat, whose
// probability balances at an answer that's nowhere near the value.
const snap_reach = 1e-12

// A share of the size of `excess`'s terms. They're added exactly, so it only has to cover the few
// last digits by which each was rounded. A larger one would turn near misses into ties.
const snap_imbalance = 1e-14

// Returns the test's answer if it's within rounding of `found`, and the blend reaches the level
// there. `found` was worked out between two corners that are `width` apart.
fn Blend.snap_to_tie(self, found: Number, width: F64, weights: [F64], level: Int) -> Number {
  answer = @answer else return found
  is_in_reach = @scale.distance(found, answer).abs() <= snap_reach * width
  if is_in_reach and is_balanced(@probabilities(answer), weights, level) { answer } else { found }
}

// Whether the terms of `excess` cancel out, but for their rounding.
fn is_balanced(probabilities: [Probability], weights: [F64], level: Int) -> Bool {
  (_, size) = rough_excess(probabilities, weights, level)
  excess(probabilities, weights, level).abs() <= snap_imbalance * size
}
