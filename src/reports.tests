// What the results and the shifts hold, through the routes.
import server/scenarios { power_loss, start }
import ./figures { is_near }
import ./scenes { BuiltStudy, Plan, Row, bo_ranges, cy_ranges, new_plan, with_server }

// Its figures come from the same reference as those in classical_model.tests.
fn reference_study() -> BuiltStudy {
  new_plan()
    .closed([[(5.0, 10.0, 15.0), (20.0, 40.0, 70.0)], [(1.0, 2.0, 3.0), (90.0, 95.0, 100.0)]])
}

test "a closed study has each expert's score, and a pooled range for each unknown" with scenarios {
  with_server(() => {
    study = reference_study()
    results = study.get("results")
    expect results.text_at("scores.0.expert.name") == "bo"
    expect results.int_at("scores.0.intervals.middle_to_high") == 1
    expect results.int_at("scores.1.intervals.above_high") == 1
    expect is_near(results, "scores.0.weight", 0.474151922495)
    expect is_near(results, "scores.1.weight", 0.525848077505)

    expect results.int_at("estimates.size") == 1
    expect results.text_at("estimates.0.question") == study.question_ids[1]
    expect is_near(results, "estimates.0.pooled.low", 22.1439958477)
    expect is_near(results, "estimates.0.pooled.middle", 90.2249330574)
    expect is_near(results, "estimates.0.pooled.high", 99.6096675524)

    power_loss()
    start([])
    expect study.get("results").body == results.body
  })
}

test "a shift is how far each pooled value moves without the expert" with scenarios {
  with_server(() => {
    study = reference_study()
    shifts = study.get("shifts")
    expect shifts.int_at("shifts.size") == 2 and shifts.text_at("shifts.0.without.name") == "bo"
    expect shifts.text_at("shifts.0.estimates.0.question") == study.question_ids[1]
    expect shifts.json_at("shifts.0.estimates.0.pooled") == `{"low":90,"middle":95,"high":100}`
    expect is_near(shifts, "shifts.0.estimates.0.shift.low", 90.0 - 22.1439958477)
    expect is_near(shifts, "shifts.1.estimates.0.shift.middle", 40.0 - 90.2249330574)
    expect is_near(shifts, "shifts.1.estimates.0.shift.high", 70.0 - 99.6096675524)
  })
}

test "the result without an expert is that of a study in which they gave nothing" with scenarios {
  with_server(() => {
    method = each(`{}`, `{"cutoff":0.2}`, `{"cutoff":0.9}`, `{"optimise":true}`)
    plan = Plan { ..new_plan(["bo", "cy", "di"]), method }
    sheets: List<List<Row>> = [bo_ranges, cy_ranges, [(-50.0, 12.0, 80.0), (0.0, 50.0, 300.0)]]

    shifts = plan.closed(sheets).get("shifts")
    for at, expert in plan.experts {
      var others = copy sheets
      others[at] = []
      results = plan.closed(others).get("results")
      expect shifts.text_at("shifts.{at}.without.name") == expert.name
      for part in ["scores", "estimates.0.pooled", "cutoff_used", "cutoff_met", "pool_score"] {
        expect shifts.json_at("shifts.{at}.{part}") == results.json_at(part)
      }
    }
  })
}
