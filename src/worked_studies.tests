// Studies whose figures were worked out beforehand, through the routes.
import server/scenarios { Reply }
import ./figures { cutoff, figure, intervals, is_near, pooled, score, weights }
import ./scenes {
  NewQuestion, Plan, Row, Scene, ask, close_round, closed_study, draft_study, estimate, new_plan,
  open_round, with_server,
}

// A test for each answer, and then one unknown.
fn plan_for(method: Text?, answers: [F64], experts: [Str] = ["bo", "cy"]) -> Plan {
  tests = answers.map(answer => NewQuestion { text: "How far did it sink?", answer })
  unknown = NewQuestion { text: "How far will it sink?" }
  Plan { ..new_plan(experts), method, questions: tests + [unknown] }
}

fn ten_tests(method: Text?) -> Plan {
  answers = [4.0, 11.0, 13.0, 16.0, 19.0, 22.0, 24.0, 27.0, 29.0, 36.0]
  plan_for(method, answers, ["bo", "cy", "dee", "eli"])
}

// On the ten tests, Bo and Cy are well calibrated, Dee is poorly, and Eli misses every one.
fn four_sheets(from_eli: Row = (60.0, 80.0, 100.0)) -> List<List<Row>> {
  [
    List.filled(10, (0.0, 20.0, 40.0)) + [(20.0, 40.0, 70.0)],
    List.filled(10, (9.0, 17.0, 28.0)) + [(25.0, 35.0, 50.0)],
    List.filled(10, (18.0, 25.0, 42.0)) + [(5.0, 15.0, 30.0)],
    List.filled(10, (40.0, 41.0, 42.0)) + [from_eli],
  ]
}

fn expect_equal_weights(results: Reply) {
  expect pooled(results, "equal_weights.") == "7.164092, 37.388225, 95.085548"
  expect score(results, "equal_weights.pool_score") == "1, 6, 3, 0; 0.492577, 0.083760"
}

// ## With no method set

test "README.md's example has the figures that it gives" with scenarios {
  with_server(() => {
    Scene { ann, study, .. } = closed_study()
    results = ann.get("{study}/results")
    expect weights(results) == "0.902908, 0.097092"
    expect pooled(results) == "9.868936, 37.809217, 69.694021"
  })
}

// Cy's weight is about 1e-24, so the figures are nearly Bo's. They come from a 420-digit reference.
test "a vast range with almost no weight leaves the pooled range near the other's" with scenarios {
  with_server(() => {
    Scene { ann, bo, cy, study, .. } = draft_study()
    for _ in 1..20 { _ = ask(ann, study, "How far did it sink?", 11.25) }
    open_round(ann, study)

    var from_bo = List.filled_by(21, at => (5.0, F64(10 + at % 2 * 2), 15.0))
    var from_cy = List.filled(21, (1.0, 2.0, 3.0))
    from_bo[1] = (20.0, 40.0, 70.0)
    from_cy[1] = (-1e18, 0.0, 1e18)
    expect estimate(bo, study, from_bo).status() == 200
    expect estimate(cy, study, from_cy).status() == 200
    close_round(ann, study)

    results = ann.get("{study}/results")
    expect is_near(results, "estimates.0.pooled.low", 19.9999763547)
    expect is_near(results, "estimates.0.pooled.middle", 40.0)
    expect is_near(results, "estimates.0.pooled.high", 70.0000236453)
  })
}

test "beside an expert who misses every test, the pool is the other's range" with scenarios {
  with_server(() => {
    Scene { ann, bo, cy, study, .. } = draft_study()
    for _ in 1..10 { _ = ask(ann, study, "How far did it sink?", 11.25) }
    open_round(ann, study)

    // Bo is well calibrated, and Cy misses all ten tests.
    var from_bo = List.filled_by(11, at => (5.0, F64(10 + at % 2 * 2), 15.0))
    from_bo[1] = (20.0, 40.0, 70.0)
    expect estimate(bo, study, from_bo).status() == 200
    expect estimate(cy, study, [(1.0, 3.0, 9.0); 11]).status() == 200
    close_round(ann, study)

    expect pooled(ann.get("{study}/results")) == "20.000000, 40.000000, 70.000000"
  })
}

test "with no method set, the pool is as it was, and has a score" with scenarios {
  with_server(() => {
    study = ten_tests(none).closed(four_sheets())
    expect study.get("method").body == `{"cutoff":0,"optimise":false}`
    results = study.get("results")
    expect score(results, "scores.0") == "0, 5, 5, 0; 0.550455, 0.042620"
    expect score(results, "scores.1") == "1, 3, 4, 2; 0.313518, 0.612878"
    expect score(results, "scores.2") == "4, 3, 3, 0; 0.008214, 0.524397"
    expect score(results, "scores.3") == "10, 0, 0, 0; 0.000000, 2.640571"
    expect cutoff(results) == "0, met"
    expect pooled(results) == "18.098306, 35.109195, 63.532581"
    expect score(results, "pool_score") == "1, 3, 5, 1; 0.707082, 0.260834"
    expect_equal_weights(results)
  })
}

// These are what the last release without cutoffs replied. Its studies are read with no method set.
test "with no method set, the figures are the same as ever, to their last digit" with scenarios {
  with_server(() => {
    study = ten_tests(none).closed(four_sheets())
    (results, shifts) = (study.get("results"), study.get("shifts"))
    expect List.filled_by(4, expert => results.json_at("scores.{expert}.weight")) == [
      "0.10667944368743053", "0.8737335097750469", "0.019587046530161734", "7.360746081080687e-12",
    ]
    expect results.json_at("estimates.0.pooled")
      == `{"low":18.098306412592986,"middle":35.109195262784205,"high":63.53258130639148}`
    expect shifts.json_at("shifts.1.estimates.0.pooled")
      == `{"low":7.971164948966769,"middle":36.29555820604469,"high":69.69441695636156}`
  })
}

// ## Cutoffs

test "an expert below the cutoff has no weight, and sets no ends for an unknown" with scenarios {
  with_server(() => {
    plan = ten_tests(`{"cutoff":0.005}`)
    results = plan.closed(four_sheets()).get("results")
    expect weights(results) == "0.106679, 0.873734, 0.019587, 0"
    expect score(results, "scores.3") == "10, 0, 0, 0; 0.000000, 2.640571"
    expect results.json_at("cutoff_used") == "0.005" and results.json_at("cutoff_met") == "true"
    expect pooled(results) == "18.587320, 35.107635, 59.658860"
    expect_equal_weights(results)

    vast = plan.closed(four_sheets(from_eli: (1e15, 2e15, 3e15))).get("results")
    expect pooled(vast, "equal_weights.") != pooled(results, "equal_weights.")
    expect all_but_equal_estimate(vast) == all_but_equal_estimate(results)
  })
}

fn all_but_equal_estimate(results: Reply) -> Text {
  results.body
    .replace(results.json_at("equal_weights.estimates.0.pooled"), "")
    .replace(results.text_at("estimates.0.question"), "")
}

fn expect_bo_alone(results: Reply) {
  expect weights(results) == "1, 0, 0, 0" and pooled(results) == "20, 40, 70"
  for part in ["intervals", "calibration", "information"] {
    expect results.json_at("pool_score.{part}") == results.json_at("scores.0.{part}")
  }
}

test "a cutoff that keeps one expert is lowered without them" with scenarios {
  with_server(() => {
    study = ten_tests(`{"cutoff":0.4}`).closed(four_sheets())
    (results, shifts) = (study.get("results"), study.get("shifts"))
    expect_bo_alone(results)
    expect cutoff(results) == "0.400000, met"

    expect shifts.text_at("shifts.0.without.name") == "bo"
    expect cutoff(shifts, "shifts.0.") == "0.313518, lowered"
    expect pooled(shifts, "shifts.0.") == "25, 35, 50"
  })
}

test "a cutoff that nobody reaches is lowered to the best calibration" with scenarios {
  with_server(() => {
    method = each(`{"cutoff":0.6}`, `{"cutoff":0.6,"optimise":true}`)
    results = ten_tests(method).closed(four_sheets()).get("results")
    expect_bo_alone(results)
    expect cutoff(results) == "0.550455, lowered"
  })
}

test "experts whose calibrations differ only by rounding are kept together" with scenarios {
  with_server(() => {
    from_bo = List.filled(4, (0.0, 10.0, 20.0)) + [(20.0, 40.0, 70.0)]
    from_cy = List.filled(2, (26.0, 30.0, 40.0))
      + [(10.0, 20.0, 30.0), (20.0, 30.0, 40.0), (5.0, 15.0, 30.0)]
    method = each(`{"cutoff":0.5}`, `{"cutoff":0.5,"optimise":true}`)
    study = plan_for(method, [5.0, 15.0, 25.0, 25.0]).closed([from_bo, from_cy])

    results = study.get("results")
    expect score(results, "scores.0").starts_with("0, 1, 1, 2; 0.076524,")
    expect score(results, "scores.1").starts_with("2, 1, 1, 0; 0.076524,")
    expect cutoff(results) == "0.076524, lowered"
    expect weights(results) == "0.415301, 0.584699"
    expect pooled(results) == "5.531111, 23.689041, 66.333115"
    expect score(results, "pool_score") == "0, 2, 2, 0; 0.839185, 0.074233"
  })
}

test "optimising uses the cutoff with the best pool, and doesn't tell the experts" with scenarios {
  with_server(() => {
    plan = ten_tests(`{"optimise":true}`)
    study = plan.closed(four_sheets())
    results = study.get("results")
    expect cutoff(results) == "0.313518, met"
    expect weights(results) == "0.108811, 0.891189, 0, 0"
    expect pooled(results) == "23.226988, 35.419450, 59.560065"
    expect score(results, "pool_score") == "1, 3, 5, 1; 0.707082, 0.277484"
    expect_equal_weights(results)
    expect plan.experts[1].get("{study.path}/method").body == `{"cutoff":0,"optimise":true}`
  })
}

test "optimising starts again without each expert, so one who was cut comes back" with scenarios {
  with_server(() => {
    shifts = ten_tests(`{"optimise":true}`).closed(four_sheets()).get("shifts")
    expect shifts.text_at("shifts.0.without.name") == "bo"
    expect cutoff(shifts, "shifts.0.") == "0.008214, met"
    expect weights(shifts, "shifts.0.") == "0.980901, 0.019099, 0"
    expect pooled(shifts, "shifts.0.") == "19.436799, 34.801053, 49.973544"
    expect figure(shifts, "shifts.0.pool_score.information") == "0.375693"

    expect shifts.text_at("shifts.1.without.name") == "cy"
    expect cutoff(shifts, "shifts.1.") == "0.550455, met"
    expect pooled(shifts, "shifts.1.") == "20, 40, 70"
  })
}

test "optimising tries only the calibrations that reach the study's cutoff" with scenarios {
  with_server(() => {
    results = ten_tests(`{"cutoff":0.4,"optimise":true}`).closed(four_sheets()).get("results")
    expect_bo_alone(results)
    expect cutoff(results) == "0.550455, met"
  })
}

// ## Ties

test "a decimal answer that ties with the pooled middle doesn't change the cutoff" with scenarios {
  with_server(() => {
    study = plan_for(`{"optimise":true}`, [98.2, 25.0], ["bo", "cy", "dee"]).closed([
      [(97.9, 98.0, 98.1), (10.0, 20.0, 30.0), (20.0, 40.0, 70.0)],
      [(98.3, 98.4, 98.5), (10.0, 20.0, 30.0), (5.0, 15.0, 30.0)],
      [(97.9, 98.0, 98.1), (10.0, 12.0, 16.0), (60.0, 80.0, 100.0)],
    ])

    (results, shifts) = (study.get("results"), study.get("shifts"))
    expect cutoff(results) == "0.185786, met"
    expect weights(results) == "0.500000, 0.500000, 0"
    expect pooled(results) == "5.737101, 25.714286, 67.324415"
    expect score(results, "pool_score").starts_with("0, 1, 1, 0; 0.935778,")
    expect shifts.text_at("shifts.2.without.name") == "dee"
    expect score(shifts, "shifts.2.pool_score").starts_with("0, 1, 1, 0; 0.935778,")
  })
}

// Returns the results of a study with one test, and no method set.
fn results_of_one_test(answer: F64, from_bo: Row, from_cy: Row) -> Reply {
  sheets: List<List<Row>> = [[from_bo, (20.0, 40.0, 70.0)], [from_cy, (5.0, 15.0, 30.0)]]
  plan_for(none, [answer]).closed(sheets).get("results")
}

test "both pools tell a decimal tie from a near miss" with scenarios {
  with_server(() => {
    (answer, expected) = each((98.2, "0, 1, 0, 0"), (98.200000001, "0, 0, 1, 0"))
    results = results_of_one_test(answer, (97.9, 98.1, 98.3), (98.1, 98.3, 98.5))
    expect intervals(results, "pool_score") == expected
    expect intervals(results, "equal_weights.pool_score") == expected
  })
}

test "an answer can tie with a pool's value, though it's above each expert's" with scenarios {
  with_server(() => {
    results = results_of_one_test(98.20000000001, (97.9, 98.2, 98.5), (97.9, 98.2, 98.5))
    for expert in 0..2 { expect intervals(results, "scores.{expert}") == "0, 0, 1, 0" }
    expect intervals(results, "pool_score") == "0, 1, 0, 0"
    expect intervals(results, "equal_weights.pool_score") == "0, 1, 0, 0"
  })
}

test "an answer that equals an expert's low is a miss, even at 0" with scenarios {
  with_server(() => {
    results = results_of_one_test(0.0, (0.0, 1.0, 3.0), (1.0, 3.0, 9.0))
    for expert in 0..2 { expect intervals(results, "scores.{expert}") == "1, 0, 0, 0" }
    expect weights(results) == "0.815831, 0.184169"
    expect pooled(results) == "7.794262, 35.426580, 69.363014"
  })
}
