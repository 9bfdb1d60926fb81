// Blends the experts' distributions for one question. It averages their probabilities, and not
// their values, so experts who disagree give a wide range and not a narrow one between them.
import json { Json }
import math
import ./distributions { Distribution, Probability, Scale, distributions }
import ./ranges { Range, Value }

// The blend's 5th, 50th and 95th percentiles. Rounding could make two of them equal.
pub type Pooled { pub readonly low: F64, pub readonly middle: F64, pub readonly high: F64 }
  claim @low <= @middle <= @high

pub Pooled is Json

// `weights` has one for each range, and they add up to 1. A test's `answer` helps to set the ends.
pub fn pool(scale: Scale, ranges: [Range], weights: [F64], answer: Value? = none) -> Pooled {
  require not ranges.is_empty() and weights.size == ranges.size

  // No pooled value is more extreme than what every expert said, whatever the weights are.
  claim ranges.any(range => range.low <= result.low)
  claim ranges.any(range => range.low >= result.low)
  claim ranges.any(range => range.middle <= result.middle)
  claim ranges.any(range => range.middle >= result.middle)
  claim ranges.any(range => range.high <= result.high)
  claim ranges.any(range => range.high >= result.high)

  blend = Blend(scale, ranges, weights, answer)
  (least, most) = extremes(ranges)
  low = blend.percentile(5, least.low, most.low)
  middle = blend.percentile(50, max(low, least.middle), most.middle)
  high = blend.percentile(95, max(middle, least.high), most.high)
  Pooled { low, middle, high }
}

// Returns the least low, middle and high that anyone gave, and then the greatest.
fn extremes(ranges: [Range]) -> (Range, Range) {
  require not ranges.is_empty()

  claim ranges.any(range => range.low == result.0.low)
  claim ranges.any(range => range.middle == result.0.middle)
  claim ranges.any(range => range.high == result.0.high)
  claim ranges.any(range => range.low == result.1.low)
  claim ranges.any(range => range.middle == result.1.middle)
  claim ranges.any(range => range.high == result.1.high)
  claim result.0.low <= result.1.low
  claim result.0.middle <= result.1.middle
  claim result.0.high <= result.1.high

  var least = ranges[0], most = ranges[0]
  for range in ranges {
    least = Range {
      low: min(least.low, range.low),
      middle: min(least.middle, range.middle),
      high: min(least.high, range.high),
    }

    most = Range {
      low: max(most.low, range.low),
      middle: max(most.middle, range.middle),
      high: max(most.high, range.high),
    }
  }

  (least, most)
}

type Blend {
  scale: Scale,
  answer: Value?,
  parts: List<Distribution>,
  weights: List<F64>,
  corners: List<F64>,  // Everyone's values, sorted. Between two, the probability rises evenly.
}

fn Blend.new(scale: Scale, ranges: [Range], weights: [F64], answer: Value?) -> Blend {
  var corners = List<F64>()
  for range in ranges { corners.extend([range.low, range.middle, range.high]) }
  corners.sort_by(corner => corner)
  Blend { scale, answer, parts: distributions(scale, ranges, answer), weights, corners }
}

// How far the probability at `value` is over `level` percent. Each expert's is compared with the
// level before they're added, since the differences can be far too small to show in a total.
fn Blend.excess(self, level: Int, value: F64) -> F64 {
  var total = math.ExactSum.new()
  for expert, part in @parts {
    Probability { percent, rest } = part.probability_up_to(value)
    total.add(@weights[expert] * F64(percent - level) / 100.0)
    total.add(@weights[expert] * rest)
  }

  total.value()
}

// Returns the value at which the probability reaches `level` percent, which is known to be between
// `from` and `to`.
fn Blend.percentile(self, level: Int, from: F64, to: F64) -> F64 {
  require from <= to

  claim from <= result <= to

  inner = @corners.filter(corner => from < corner < to)
  at = inner.partition_point(corner => @excess(level, corner) < 0.0)
  below = if at == 0 { from } else { inner[at - 1] }
  above = if at == inner.size { to } else { inner[at] }

  (short, over) = (-@excess(level, below), @excess(level, above))
  if short <= 0.0 { return below }
  if over <= 0.0 { return above }

  // The farther corner may be so large that starting from it would lose all of the value's digits.
  (nearer, gap) = if short <= over { (below, short) } else { (above, -over) }

  width = @scale.distance(below, above)
  var found = @scale.advance(nearer, gap / (short + over) * width)

  // If it should equal a test's answer, a last digit less would put that in the wrong interval.
  if @answer is some(answer) and @scale.distance(found, answer).abs() <= 1e-12 * width {
    if @is_balanced(level, answer) { found = answer }
  }

  // Rounding can carry the value a last digit past the end.
  found.clamp(from, to)
}

// Whether the terms of `excess` cancel out, but for their rounding.
fn Blend.is_balanced(self, level: Int, value: F64) -> Bool {
  var terms = 0.0
  for expert, part in @parts {
    Probability { percent, rest } = part.probability_up_to(value)
    terms += @weights[expert] * (F64(percent - level).abs() / 100.0 + rest.abs())
  }

  @excess(level, value).abs() <= 1e-14 * terms
}
