import tasks
import server/scenarios { Reply, power_loss, start }
import ./scenes {
  Scene, answered_study, ask, bo_ranges, closed_study, create_study, cy_ranges, draft_study,
  estimate, estimates_body, invite, open_study, refusal, sign_up, with_server,
}

fn is_near(reply: Reply, path: Str, expected: F64) -> Bool {
  reply.json_at(path).to_float() is some(found) and found.is_near(expected, 1e-9)
}

// The figures come from the same reference as those in panel.tests.
test "a closed study has each expert's score, and a pooled range for each unknown" with scenarios {
  with_server(() => {
    Scene { ann, study, unknown_id, .. } = closed_study()
    results = ann.get("{study}/results")
    expect results.text_at("scores.0.expert.name") == "bo"
    expect results.int_at("scores.0.intervals.middle_to_high") == 1
    expect results.int_at("scores.1.intervals.above_high") == 1
    expect is_near(results, "scores.0.weight", 0.474151922495)
    expect is_near(results, "scores.1.weight", 0.525848077505)

    expect results.int_at("estimates.size") == 1
    expect results.text_at("estimates.0.question") == unknown_id
    expect is_near(results, "estimates.0.pooled.low", 22.1439958477)
    expect is_near(results, "estimates.0.pooled.middle", 90.2249330574)
    expect is_near(results, "estimates.0.pooled.high", 99.6096675524)

    power_loss()
    start([])
    expect ann.get("{study}/results").body == results.body
  })
}

test "after closing, only the coordinator sees others' ranges and scores" with scenarios {
  with_server(() => {
    Scene { ann, bo, cy, bo_id, study, .. } = closed_study()
    expect ann.get("{study}/experts/{bo_id}/estimates").body == estimates_body(bo, study, bo_ranges)
    expect cy.get("{study}/experts/{bo_id}/estimates").status() == 403

    (whole, own) = (ann.get("{study}/results"), cy.get("{study}/results"))
    expect own.json_at("scores") == "[{whole.json_at("scores.1")}]"
    expect own.json_at("estimates") == whole.json_at("estimates")
    expect not cy.get("{study}/questions").body.contains("answer")
  })
}

test "there are no results until the coordinator closes the round" with scenarios {
  with_server(() => {
    Scene { ann, bo, study, .. } = answered_study()
    expect refusal(bo.post("{study}/close", "")) == "403 not_coordinator"
    for member in [ann, bo] {
      expect refusal(member.get("{study}/results")) == "409 sealed"
    }
  })
}

test "closing takes two submissions, and leaves out anyone who gave none" with scenarios {
  with_server(() => {
    Scene { ann, bo, cy, study, .. } = draft_study()
    di = sign_up("di")
    _ = invite(ann, study, di)
    expect refusal(ann.post("{study}/close", "")) == "409 not_open"

    _ = ann.post("{study}/open", "")
    _ = estimate(di, study, bo_ranges)
    expect refusal(ann.post("{study}/close", "")) == "409 too_few_experts"

    _ = estimate(cy, study, cy_ranges)
    expect ann.post("{study}/close", "").status() == 200
    results = ann.get("{study}/results")
    expect results.int_at("scores.size") == 2 and results.text_at("scores.1.expert.name") == "di"
    expect is_near(results, "scores.1.weight", 0.474151922495)
    expect bo.get("{study}/results").int_at("scores.size") == 0
  })
}

test "a closed study refuses changes" with scenarios {
  with_server(() => {
    Scene { ann, bo, bo_id, study, .. } = closed_study()
    _ = sign_up("di")
    expect refusal(estimate(bo, study, cy_ranges)) == "409 closed"
    expect refusal(ann.post("{study}/experts", `{"name":"di"}`)) == "409 closed"
    expect refusal(ann.delete("{study}/experts/{bo_id}")) == "409 closed"
    expect refusal(ann.post("{study}/close", "")) == "409 closed"
    expect refusal(ann.post("{study}/open", "")) == "409 locked"
    expect refusal(ann.delete(study)) == "409 closed"
  })
}

test "ranges that arrive as the round closes are either counted or refused" with scenarios {
  with_server(() => {
    Scene { ann, bo, study, .. } = answered_study()
    body = estimates_body(bo, study, cy_ranges)
    statuses = simulate(only: [], () => tasks.map_index(2, i => {
      if i == 0 {
        ann.post("{study}/close", "").status()
      } else {
        bo.put("{study}/estimates", body).status()
      }
    }))

    expect statuses == [200, 200] or statuses == [200, 409]
    expected = if statuses[1] == 200 { 0.5 } else { 0.474151922495 }
    expect is_near(ann.get("{study}/results"), "scores.0.weight", expected)
  })
}

test "a shift is how far each pooled value moves without the expert" with scenarios {
  with_server(() => {
    Scene { ann, study, unknown_id, .. } = closed_study()
    shifts = ann.get("{study}/shifts")
    expect shifts.int_at("shifts.size") == 2 and shifts.text_at("shifts.0.without.name") == "bo"
    expect shifts.text_at("shifts.0.estimates.0.question") == unknown_id
    expect shifts.json_at("shifts.0.estimates.0.pooled") == `{"low":90,"middle":95,"high":100}`
    expect is_near(shifts, "shifts.0.estimates.0.shift.low", 90.0 - 22.1439958477)
    expect is_near(shifts, "shifts.1.estimates.0.shift.middle", 40.0 - 90.2249330574)
    expect is_near(shifts, "shifts.1.estimates.0.shift.high", 70.0 - 99.6096675524)
  })
}

test "the result without an expert is that of a study in which they gave nothing" with scenarios {
  with_server(() => {
    Scene { ann, bo, cy, .. } = draft_study()
    experts = [bo, cy, sign_up("di")]
    rows = [bo_ranges, cy_ranges, [(-50.0, 12.0, 80.0), (0.0, 50.0, 300.0)]]

    // In each of the first three studies, one expert gives nothing. In the last, they all answer.
    studies = List.filled_by(4, absent => {
      study = create_study(ann)
      _ = ask(ann, study, "How far did Pluit sink in 2010?", 11.25)
      _ = ask(ann, study, "How far will it sink by 2050?")
      _ = ann.post("{study}/open", "")
      for at, expert in experts {
        _ = invite(ann, study, expert)
        if at != absent { _ = estimate(expert, study, rows[at]) }
      }

      expect ann.post("{study}/close", "").status() == 200
      study
    })

    shifts = ann.get("{studies[3]}/shifts")
    for at, expert in experts {
      results = ann.get("{studies[at]}/results")
      expect shifts.text_at("shifts.{at}.without.name") == expert.name
      for part in ["scores", "estimates.0.pooled"] {
        expect shifts.json_at("shifts.{at}.{part}") == results.json_at(part)
      }
    }
  })
}

test "only the coordinator sees the shifts, and only after closing" with scenarios {
  with_server(() => {
    Scene { ann, bo, study, .. } = answered_study()
    expect refusal(ann.get("{study}/shifts")) == "409 sealed"
    _ = ann.post("{study}/close", "")
    expect refusal(bo.get("{study}/shifts")) == "403 not_coordinator"
  })
}
