// Closing a round, through the routes.
import tasks
import server/scenarios
import ./figures { is_near }
import ./scenes {
  Scene, answered_study, bo_ranges, close_round, closed_study, cy_ranges, draft_study, estimate,
  estimates_body, invite, open_round, refusal, sign_up, with_server,
}

test "only the coordinator closes the round" with scenarios {
  with_server(() => {
    Scene { ann, bo, study, .. } = answered_study()
    expect refusal(bo.post("{study}/close", "")) == "403 not_coordinator"
    expect ann.get(study).text_at("phase") == "open"
  })
}

const bo_weight = 0.902907977732  // in README.md's example, worked out separately to 40 digits

test "closing takes two submissions, and leaves out anyone who gave none" with scenarios {
  with_server(() => {
    Scene { ann, cy, study, .. } = draft_study()
    di = sign_up("di")
    _ = invite(ann, study, di)
    expect refusal(ann.post("{study}/close", "")) == "409 not_open"

    open_round(ann, study)
    _ = estimate(di, study, bo_ranges)
    expect refusal(ann.post("{study}/close", "")) == "409 too_few_experts"

    _ = estimate(cy, study, cy_ranges)
    close_round(ann, study)
    results = ann.get("{study}/results")
    expect results.int_at("scores.size") == 2 and results.text_at("scores.1.expert.name") == "di"
    expect is_near(results, "scores.1.weight", bo_weight)
  })
}

test "a closed study refuses changes" with scenarios {
  with_server(() => {
    Scene { ann, bo, bo_id, study, .. } = closed_study()
    _ = sign_up("di")
    expect refusal(estimate(bo, study, cy_ranges)) == "409 closed"
    expect refusal(ann.post("{study}/experts", `{"name":"di"}`)) == "409 closed"
    expect refusal(ann.delete("{study}/experts/{bo_id}")) == "409 closed"
    expect refusal(ann.post("{study}/close", "")) == "409 closed"
    expect refusal(ann.post("{study}/open", "")) == "409 locked"
    expect refusal(ann.delete(study)) == "409 closed"
  })
}

test "ranges that arrive as the round closes are either counted or refused" with scenarios {
  with_server(() => {
    Scene { ann, bo, study, .. } = answered_study()
    body = estimates_body(bo, study, cy_ranges)
    statuses = simulate(only: [], () => tasks.map_index(2, i => {
      if i == 0 {
        ann.post("{study}/close", "").status()
      } else {
        bo.put("{study}/estimates", body).status()
      }
    }))

    expect statuses == [200, 200] or statuses == [200, 409]
    expected = if statuses[1] == 200 { 0.5 } else { bo_weight }
    expect is_near(ann.get("{study}/results"), "scores.0.weight", expected)
  })
}
