// An expert's range for one quantity, and the four intervals that it cuts the number line into.
import json { Json }

// The limits on magnitude keep every difference and ratio of two values finite, and above zero.
pub type Value = F64
  where it == 0.0 or 1e-100 <= it.abs() <= 1e100, "must be 0, or from 1e-100 to 1e100 in magnitude"

// The expert's 5th, 50th and 95th percentiles.
pub data Range { low: Value, middle: Value, high: Value }
  where low < middle < high, "must have low < middle < high"

pub Range is Json

// `percent` is how often the expert claims that the truth will fall in the interval.
pub table Interval | percent: Int {
  up_to_low        | 5
  low_to_middle    | 45
  middle_to_high   | 45
  above_high       | 5
}

pub spec fn falls_in(answer: Value, range: Range, interval: Interval) -> Bool {
  match interval {
    :up_to_low => answer <= range.low
    :low_to_middle => range.low < answer <= range.middle
    :middle_to_high => range.middle < answer <= range.high
    :above_high => range.high < answer
  }
}

pub fn Range.interval_of(self, answer: Value) -> Interval {
  // The answer falls in this interval, and in no other.
  claim every interval: Interval { falls_in(answer, self, interval) == (interval == result) }

  if answer <= @low { return :up_to_low }
  if answer <= @middle { return :low_to_middle }
  if answer <= @high { :middle_to_high } else { :above_high }
}

// How many test answers fell in each of one expert's intervals, or of the pool's.
pub data Tally is Json {
  up_to_low: Size = 0,
  low_to_middle: Size = 0,
  middle_to_high: Size = 0,
  above_high: Size = 0,
}

pub fn Tally.count(self, interval: Interval) -> Size {
  match interval {
    :up_to_low => @up_to_low
    :low_to_middle => @low_to_middle
    :middle_to_high => @middle_to_high
    :above_high => @above_high
  }
}

pub fn Tally.total(self) -> Int { @up_to_low + @low_to_middle + @middle_to_high + @above_high }

pub fn Tally.add(edit self, interval: Interval) {
  match interval {
    :up_to_low => @up_to_low += 1
    :low_to_middle => @low_to_middle += 1
    :middle_to_high => @middle_to_high += 1
    :above_high => @above_high += 1
  }
}

// One expert's range for a test question, beside the true answer.
pub data Attempt { range: Range, answer: Value }

pub fn tally(attempts: [Attempt]) -> Tally {
  claim every interval: Interval {
    result.count(interval) == attempts.count(each => falls_in(each.answer, each.range, interval))
  }

  // No answer is missed, and none is counted twice.
  claim result.total() == attempts.size

  var counts = Tally {}
  for attempt in attempts { counts.add(attempt.range.interval_of(attempt.answer)) }
  counts
}
