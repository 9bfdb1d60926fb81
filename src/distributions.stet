// Turns each expert's range into a whole distribution, by spreading each interval's probability
// evenly over it. The outer two have to end somewhere, so they end a little past all that anyone
// said about the question.
import json { Json }
import ./ranges { Interval, Range, Value }

// How far the outer intervals reach past the extreme values, as a share of the distance between
// those. This is the classical model's usual figure.
const overshoot = 0.1

// On a log scale, 1 to 10 is as wide as 100 to 1,000. It suits a quantity whose order of magnitude
// is in doubt.
pub type Scale = linear | log
pub Scale is Json

pub fn Scale.allows(self, value: F64) -> Bool { self == :linear or value > 0.0 }

// Subtracting two logarithms would give 0 for values that are very close.
pub fn Scale.distance(self, from: F64, to: F64) -> F64 {
  match self {
    :linear => to - from
    :log => ((to - from) / from).log1p()
  }
}

pub type Number = F64 where not it.is_nan()

// The value that's `distance` above `from`.
pub fn Scale.advance(self, from: F64, distance: F64) -> Number {
  match self {
    :linear => from + distance
    :log => from * distance.exp()
  }
}

// Where all of one question's distributions end, which is `margin` past `least` and `greatest`.
pub type Ends { scale: Scale, least: F64, greatest: F64, margin: F64, whole_width: F64 }

// If the question is a test, they also cover its answer.
pub fn Ends.new(scale: Scale, ranges: [Range], answer: Value?) -> Ends {
  require not ranges.is_empty()
  require ranges.all(range => scale.allows(range.low))

  var least: F64 = answer else ranges[0].low, greatest = least
  for range in ranges {
    least = min(least, range.low)
    greatest = max(greatest, range.high)
  }

  extent = scale.distance(least, greatest)
  margin = overshoot * extent
  Ends { scale, least, greatest, margin, whole_width: extent + 2.0 * margin }
}

// The width of each Interval of a range, which may be an expert's or a pooled one.
fn Ends.widths(self, low: F64, middle: F64, high: F64) -> [F64; 4] {
  [
    @margin + @scale.distance(@least, low),
    @scale.inner_width(low, middle),
    @scale.inner_width(middle, high),
    @scale.distance(high, @greatest) + @margin,
  ]
}

// Rounding can make two pooled values equal, and no width would mean infinite information. So they
// count as a last digit apart, which is the closest that an expert's can be.
fn Scale.inner_width(self, from: F64, to: F64) -> F64 {
  if from < to { return @distance(from, to) }
  magnitude = max(from.abs(), 1e-100)  // as for a Value
  @distance(magnitude, magnitude.nextafter(F64.infinity()))
}

// How narrow a range is, as its relative entropy against knowing nothing but the two ends. It's
// always above zero, because each outer interval has over 5% of the whole width.
pub fn Ends.information(self, low: F64, middle: F64, high: F64) -> F64 {
  widths = @widths(low, middle, high)
  Interval.all.sum(interval => {
    claimed = F64(interval.percent) / 100.0
    claimed * (claimed * @whole_width / widths[Int(interval)]).ln()
  })
}

pub type Distribution {
  pub readonly range: Range,
  ends: Ends,
  widths: [F64; 4],  // by Interval
}

// Returns a distribution for each range. If the question is a test, they all cover its answer.
pub fn distributions(scale: Scale, ranges: [Range], answer: Value? = none) -> List<Distribution> {
  ends = Ends(scale, ranges, answer)
  ranges.map(range => {
    Distribution { range, ends, widths: ends.widths(range.low, range.middle, range.high) }
  })
}

pub fn Distribution.information(self) -> F64 {
  @ends.information(@range.low, @range.middle, @range.high)
}

// A probability in two parts: the percent that goes with the expert's low, middle or high, and the
// rest, which may be negative. Along a very long interval, their sum would round the rest away.
pub data Probability { percent: Int, rest: F64 }

// The probability that the quantity is at most `value`, which has to be between the two ends. It's
// measured from the nearer of the expert's values on either side.
pub fn Distribution.probability_up_to(self, value: F64) -> Probability {
  Range { low, middle, high } = @range
  if value <= low {
    return Probability { percent: 5, rest: -@probability_between(:up_to_low, value, low) }
  }

  if value > high {
    return Probability { percent: 95, rest: @probability_between(:above_high, high, value) }
  }

  (interval, from, to, percent) = if value <= middle {
    (Interval.low_to_middle, low, middle, 5)
  } else {
    (Interval.middle_to_high, middle, high, 50)
  }

  gained = @probability_between(interval, from, value)
  if gained <= F64(interval.percent) / 200.0 { return Probability { percent, rest: gained } }
  remaining = @probability_between(interval, value, to)
  Probability { percent: percent + interval.percent, rest: -remaining }
}

// Both values are in `interval`.
fn Distribution.probability_between(self, interval: Interval, from: F64, to: F64) -> F64 {
  F64(interval.percent) / 100.0 * @ends.scale.distance(from, to) / @widths[Int(interval)]
}
