fn range(low: Value, middle: Value, high: Value) -> Range {
  require low < middle < high

  Range { low, middle, high }
}

fn information(scale: Scale, ranges: [Range], answer: Value?) -> List<F64> {
  distributions(scale, ranges, answer).map(each => each.information())
}

test "information is as worked out by hand" {
  // The ends are -1 and 11, so the intervals' widths are 1, 5, 5 and 1, and then 5, 1, 1 and 5.
  scores = information(:linear, [range(0.0, 5.0, 10.0), range(4.0, 5.0, 6.0)], 5.0)
  expect scores[0].is_near(0.1 * 0.6.ln() + 0.9 * 1.08.ln(), 1e-12)
  expect scores[1].is_near(0.1 * 0.12.ln() + 0.9 * 5.4.ln(), 1e-12)
}

test "an answer outside every range moves the ends" {
  above = information(:linear, [range(0.0, 1.0, 2.0)], 10.0)[0]
  below = information(:linear, [range(0.0, 1.0, 2.0)], -8.0)[0]
  expect above.is_near(0.05 * 0.6.ln() + 0.9 * 5.4.ln() + 0.05 * (0.6 / 9.0).ln(), 1e-12)
  expect below.is_near(above, 1e-12)
}

test "a log scale measures orders of magnitude" {
  on_log = information(:log, [range(1.0, 10.0, 1e4), range(10.0, 100.0, 1e3)], 1e6)
  on_linear = information(:linear, [range(0.0, 1.0, 4.0), range(1.0, 2.0, 3.0)], 6.0)
  for expert in 0..2 { expect on_log[expert].is_near(on_linear[expert], 1e-12) }
}

test "the narrowest and widest ranges have finite information above zero" {
  start = each(1e-100, 1.0, 9e99)
  next = start.nextafter(1e100)
  ranges = [range(start, next, next.nextafter(1e100)), range(1e-100, 1.0, 1e100)]
  expect information(each(Scale.all), ranges, 1.0).all(score => 0.018 < score < 1e3)
}

test "equal values have the information of those that are a last digit apart" {
  (scale, value) = (each(Scale.all), each(1e-100, 3.0, 9e99))
  ends = Ends(scale, [range(1e-100, 1.0, 1e100)], none)
  apart = ends.information(value, value.nextafter(1e100), 1e100)
  expect ends.information(value, value, 1e100).is_near(apart, 1e-12)
}

test "three equal values have finite information, even at 0" {
  value = each(-1e100, -1.0, 0.0, 1e-300, 1e100)
  ends = Ends(:linear, [range(-1e100, 0.0, 1e100)], none)
  expect 0.018 < ends.information(value, value, value) < 1e3
}
