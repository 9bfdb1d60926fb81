const range = Range { low: -1.0, middle: 0.0, high: 3.0 }

test "an answer that equals one of the values falls in the interval below it" {
  expect range.interval_of(-1.0) == :up_to_low
  expect range.interval_of(0.0) == :low_to_middle
  expect range.interval_of(-0.0) == :low_to_middle
  expect range.interval_of(3.0) == :middle_to_high
}

test "a tally counts the answers in each interval" {
  answers: List<Value> = [-7.0, -0.5, -0.1, 1.0, 2.0, 2.5, 3.1, 4.0, 50.0, 1e100]
  expect tally(answers.map(answer => Attempt { range, answer }))
    == Tally { up_to_low: 1, low_to_middle: 2, middle_to_high: 3, above_high: 4 }
  expect tally([]) == Tally {}
}

test "a range is read only if its values are in order and of a usable magnitude" {
  expect json.try_decode<Range>(`{"low":-1,"middle":0,"high":3}`) == range

  refused = each(
    `{"low":2,"middle":1,"high":3}`,
    `{"low":1,"middle":3,"high":2}`,
    `{"low":1,"middle":1,"high":3}`,
    `{"low":1,"middle":3,"high":3}`,
    `{"low":0,"middle":1e-101,"high":3}`,
    `{"low":1,"middle":2,"high":1e101}`,
    `{"low":1,"middle":2,"high":1e999}`,
    `{"low":1,"middle":2}`,
  )
  expect json.try_decode<Range>(refused) is none
}
