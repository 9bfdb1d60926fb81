// Blends the experts' distributions for one question. It averages their probabilities, and not
// their values, so experts who disagree give a wide range and not a narrow one between them.
import json { Json }
import math
import ./distributions { Distribution, Scale, distributions }
import ./ranges { Range }

// The blend's 5th, 50th and 95th percentiles. Rounding could make two of them equal.
pub type Pooled { pub readonly low: F64, pub readonly middle: F64, pub readonly high: F64 }
  claim @low <= @middle <= @high

pub Pooled is Json

// `weights` has one for each range, and they add up to 1.
pub fn pool(scale: Scale, ranges: [Range], weights: [F64]) -> Pooled {
  require not ranges.is_empty() and weights.size == ranges.size

  // No pooled value is more extreme than what every expert said, whatever the weights are.
  claim ranges.any(range => range.low <= result.low)
  claim ranges.any(range => range.low >= result.low)
  claim ranges.any(range => range.middle <= result.middle)
  claim ranges.any(range => range.middle >= result.middle)
  claim ranges.any(range => range.high <= result.high)
  claim ranges.any(range => range.high >= result.high)

  blend = Blend(scale, ranges, weights)
  (least, most) = extremes(ranges)
  low = blend.quantile(0.05, least.low, most.low)
  middle = blend.quantile(0.5, max(low, least.middle), most.middle)
  high = blend.quantile(0.95, max(middle, least.high), most.high)
  Pooled { low, middle, high }
}

// Returns the least low, middle and high that anyone gave, and then the greatest.
fn extremes(ranges: [Range]) -> (Range, Range) {
  require not ranges.is_empty()

  claim ranges.any(range => range.low == result.0.low)
  claim ranges.any(range => range.middle == result.0.middle)
  claim ranges.any(range => range.high == result.0.high)
  claim ranges.any(range => range.low == result.1.low)
  claim ranges.any(range => range.middle == result.1.middle)
  claim ranges.any(range => range.high == result.1.high)
  claim result.0.low <= result.1.low
  claim result.0.middle <= result.1.middle
  claim result.0.high <= result.1.high

  var least = ranges[0], most = ranges[0]
  for range in ranges {
    least = Range {
      low: min(least.low, range.low),
      middle: min(least.middle, range.middle),
      high: min(least.high, range.high),
    }

    most = Range {
      low: max(most.low, range.low),
      middle: max(most.middle, range.middle),
      high: max(most.high, range.high),
    }
  }

  (least, most)
}

type Blend {
  scale: Scale,
  parts: List<Distribution>,
  weights: List<F64>,
  corners: List<F64>,  // Everyone's values, sorted. Between two, the probability rises evenly.
}

fn Blend.new(scale: Scale, ranges: [Range], weights: [F64]) -> Blend {
  var corners = List<F64>()
  for range in ranges { corners.extend([range.low, range.middle, range.high]) }
  corners.sort_by(corner => corner)
  Blend { scale, parts: distributions(scale, ranges), weights, corners }
}

fn Blend.probability_up_to(self, value: F64) -> F64 {
  math.sum_of_pairs(@parts, @weights, (part, weight) => weight * part.probability_up_to(value))
}

// Returns the value at which the probability reaches `level`, which is known to be between `from`
// and `to`.
fn Blend.quantile(self, level: F64, from: F64, to: F64) -> F64 {
  require from <= to

  claim from <= result <= to

  inner = @corners.filter(corner => from < corner < to)
  at = inner.partition_point(corner => @probability_up_to(corner) < level)
  below = if at == 0 { from } else { inner[at - 1] }
  above = if at == inner.size { to } else { inner[at] }

  (at_below, at_above) = (@probability_up_to(below), @probability_up_to(above))
  if level <= at_below { return below }
  if level >= at_above { return above }

  // Rounding can carry the value a last digit past the end.
  share = (level - at_below) / (at_above - at_below)
  @scale.advance(below, share * @scale.distance(below, above)).clamp(from, to)
}
