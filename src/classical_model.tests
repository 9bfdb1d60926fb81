// The expected figures come from a separate version of the method, written in Python with 40
// digits.
import ./cutoffs { Cutoff }
import ./plain

const quantities: List<Quantity> = [
  Quantity { scale: :linear, answer: 11.0 },
  Quantity { scale: :linear, answer: none },
  Quantity { scale: :log, answer: 400.0 },
  Quantity { scale: :linear, answer: -2.5 },
  Quantity { scale: :log, answer: none },
]

fn sheet(rows: [(F64, F64, F64)]) -> Sheet {
  rows.map(((low, middle, high)) => Range { low, middle, high })
}

// A good expert, an overconfident one and a vague one.
fn sheets() -> List<Sheet> {
  [
    sheet([
      (5.0, 10.0, 15.0),
      (20.0, 40.0, 70.0),
      (1e2, 5e2, 2e3),
      (-4.0, -3.0, -1.0),
      (1e3, 1e4, 1e5),
    ]),
    sheet([
      (1.0, 2.0, 3.0),
      (90.0, 95.0, 100.0),
      (390.0, 395.0, 398.0),
      (-3.0, -2.5, -2.0),
      (2e5, 3e5, 4e5),
    ]),
    sheet([
      (0.0, 20.0, 60.0),
      (0.0, 50.0, 200.0),
      (1e1, 1e2, 1e4),
      (-20.0, 0.0, 20.0),
      (1e1, 5e3, 1e6),
    ]),
  ]
}

fn three_experts() -> Round { Round { quantities, sheets: sheets() } }

fn are_near(found: [F64], expected: [F64]) -> Bool {
  found.size == expected.size
    and every at, value in expected { found[at].is_near(value, value.abs() * 1e-10) }
}

fn Outcome.values(self, question: Size) -> List<F64> {
  pooled = @pooled[question] else return []
  [pooled.low, pooled.middle, pooled.high]
}

test "a study of three experts matches the reference" {
  outcome = three_experts().combine(Method {})
  scores = outcome.scores
  expect are_near(scores.map(score => score.calibration), [
    0.808036082706, 0.0207122197344, 0.808036082706,
  ])
  expect are_near(scores.map(score => score.information), [
    1.45430418661, 3.74393732413, 0.0535172853428,
  ])
  expect are_near(scores.map(score => score.weight), [
    0.906792699164, 0.0598380208226, 0.0333692800136,
  ])
  expect are_near(outcome.values(1), [17.1919948776, 42.2463473046, 102.206522122])
  expect are_near(outcome.values(4), [399.454766762, 11536.4934017, 346910.788662])
}

test "the plain version that the routes are compared with matches the reference too" {
  study = plain.Study { quantities, sheets: sheets() }
  expect are_near(study.scores().map(score => score.weight), [
    0.906792699164, 0.0598380208226, 0.0333692800136,
  ])
  expect are_near(study.pooled(1), [17.1919948776, 42.2463473046, 102.206522122])
  expect are_near(study.pooled(4), [399.454766762, 11536.4934017, 346910.788662])
}

test "removing the vague expert changes how the other two compare" {
  outcome = three_experts().without(2).combine(Method {})
  expect are_near(outcome.scores.map(score => score.weight), [0.661936505279, 0.338063494721])
  expect are_near(outcome.values(1), [21.0039203149, 56.0622784491, 99.165116889])
  expect are_near(outcome.values(4), [1121.69913506, 33717.0402837, 383407.919904])
}

test "removing one of two experts leaves the other's ranges" {
  outcome = Round { quantities, sheets: sheets()[..2] }.without(0).combine(Method {})
  expect outcome.scores[0].weight == 1.0 and outcome.values(4) == [2e5, 3e5, 4e5]
}

// Any values that a client may send, with one test and one unknown.
test "weights are above zero and add up to 1, and the pool's score is finite" (
  scale: Scale,
  answer: Value,
  first: Range,
  others: List<Range>,
) {
  all = [first] + others
  is_allowed = scale.allows(answer) and all.all(range => scale.allows(range.low))
  usable = if is_allowed { scale } else { Scale.linear }
  asked = [Quantity { scale: usable, answer }, Quantity { scale: usable, answer: none }]
  round = Round { quantities: asked, sheets: all.map(range => [range, range]) }
  outcome = round.combine(Method {})
  weights = outcome.scores.map(score => score.weight)
  expect weights.all(weight => weight > 0.0) and weights.sum().is_near(1.0, 1e-12)
  expect 0.0 < outcome.chosen.pool_score.calibration <= 1.0
    and 0.018 < outcome.chosen.pool_score.information < 1e3
}

// Any values that a client may send. Each expert has a range for two tests and an unknown.
test "any method gives finite figures, and optimising never worsens the pool's score" (
  scale: Scale,
  answers: [Value; 2],
  first: [Range; 3],
  others: List<[Range; 3]>,
  cutoff: Cutoff,
) {
  all: List<Sheet> = ([first] + others).map(ranges => ranges.map(range => range))
  is_allowed = answers.all(answer => scale.allows(answer))
    and all.all(ranges => ranges.all(range => scale.allows(range.low)))
  usable = if is_allowed { scale } else { Scale.linear }
  asked = answers.map(answer => Quantity { scale: usable, answer })
    + [Quantity { scale: usable, answer: none }]

  round = Round { quantities: asked, sheets: all }
  merits = [false, true].map(optimise => {
    Outcome { scores, chosen, .. } = round.combine(Method { cutoff, optimise })
    expect scores.sum(score => score.weight).is_near(1.0, 1e-12)
    expect scores.all(score => (score.weight > 0.0) == score.is_kept(chosen.cutoff_used))
    PoolScore { calibration, information, .. } = chosen.pool_score
    expect 0.0 < calibration <= 1.0 and 0.018 < information < 1e3
    calibration * information
  })

  expect merits[1] >= merits[0] * (1.0 - 1e-9)
  expect 0.018 < round.average().pool_score.information < 1e3
}

test "a cutoff within one part in a billion of a calibration is reached" {
  calibrations = three_experts().combine(Method {}).scores.map(score => score.calibration)
  over = each(-1e-3, 0.0, 0.9e-9, 1.1e-9)
  method = Method { cutoff: calibrations[1] * (1.0 + over) }
  expect (three_experts().combine(method).scores[1].weight > 0.0) == (over < 1e-9)

  highest = Method { cutoff: calibrations[0] * (1.0 + over) }
  ScoredCutoff { cutoff_used, cutoff_met, .. } = three_experts().combine(highest).chosen
  expect cutoff_met == (over < 1e-9)
  expect if cutoff_met { cutoff_used == highest.cutoff } else { cutoff_used < highest.cutoff }
}
