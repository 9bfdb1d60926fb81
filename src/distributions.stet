// Turns each expert's range into a whole distribution, by spreading each interval's probability
// evenly over it. The outer two have to end somewhere, so they end a little past all that anyone
// said about the question.
import json { Json }
import ./ranges { Interval, Range, Value }

// How far the outer intervals reach past the extreme values, as a share of the distance between
// those. This is the classical model's usual figure.
const overshoot = 0.1

// On a log scale, 1 to 10 is as wide as 100 to 1,000. It suits a quantity whose order of magnitude
// is in doubt.
pub type Scale = linear | log
pub Scale is Json

pub fn Scale.allows(self, value: F64) -> Bool { self == :linear or value > 0.0 }

// Subtracting two logarithms would give 0 for values that are very close.
pub fn Scale.distance(self, from: F64, to: F64) -> F64 {
  match self {
    :linear => to - from
    :log => ((to - from) / from).log1p()
  }
}

type Number = F64 where not it.is_nan()

// The value that's `distance` above `from`.
pub fn Scale.advance(self, from: F64, distance: F64) -> Number {
  match self {
    :linear => from + distance
    :log => from * distance.exp()
  }
}

pub type Distribution {
  pub readonly range: Range,
  scale: Scale,
  widths: [F64; 4],  // by Interval
  whole_width: F64,
}

// Returns a distribution for each range. If the question is a test, they all cover its answer.
pub fn distributions(scale: Scale, ranges: [Range], answer: Value? = none) -> List<Distribution> {
  require not ranges.is_empty()
  require ranges.all(range => scale.allows(range.low))

  var least: F64 = answer else ranges[0].low, greatest = least
  for range in ranges {
    least = min(least, range.low)
    greatest = max(greatest, range.high)
  }

  extent = scale.distance(least, greatest)
  margin = overshoot * extent
  ranges.map(range => {
    widths = [
      margin + scale.distance(least, range.low),
      scale.distance(range.low, range.middle),
      scale.distance(range.middle, range.high),
      scale.distance(range.high, greatest) + margin,
    ]

    Distribution { range, scale, widths, whole_width: extent + 2.0 * margin }
  })
}

// How narrow the range is, as its relative entropy against knowing nothing but the two ends. It's
// always above zero, because each outer interval has over 5% of the whole width.
pub fn Distribution.information(self) -> F64 {
  Interval.all.sum(interval => {
    claimed = F64(interval.percent) / 100.0
    claimed * (claimed * @whole_width / @widths[Int(interval)]).ln()
  })
}

// The probability that the quantity is at most `value`, which has to be between the two ends.
pub fn Distribution.probability_up_to(self, value: F64) -> F64 {
  Range { low, middle, high } = @range
  if value <= low { return 0.05 - @probability_between(:up_to_low, value, low) }
  if value <= middle {
    return 0.5 - @probability_between(:low_to_middle, value, middle)
  }

  if value <= high {
    return 0.95 - @probability_between(:middle_to_high, value, high)
  }

  0.95 + @probability_between(:above_high, high, value)
}

// Both values are in `interval`.
fn Distribution.probability_between(self, interval: Interval, from: F64, to: F64) -> F64 {
  F64(interval.percent) / 100.0 * @scale.distance(from, to) / @widths[Int(interval)]
}
