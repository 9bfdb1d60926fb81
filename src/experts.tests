import server/scenarios
import ./scenes {
  Scene, answered_study, bo_ranges, close_round, create_study, estimate, invite, refusal, sign_up,
  with_server,
}

test "an expert is part of a study from being invited until being removed" with scenarios {
  with_server(() => {
    (ann, bo) = (sign_up("ann"), sign_up("bo"))
    study = create_study(ann)
    bo_id = invite(ann, study, bo)
    expect bo.get(study).text_at("role") == "expert"
    expect ann.get("{study}/experts").text_at("experts.0.name") == "bo"

    expect ann.delete("{study}/experts/{bo_id}").status() == 204
    expect ann.delete("{study}/experts/{bo_id}").status() == 404
    expect bo.get(study).status() == 404 and bo.get("/studies").int_at("studies.size") == 0
  })
}

test "an expert who is invited once the round has opened is scored like the rest" with scenarios {
  with_server(() => {
    Scene { ann, study, .. } = answered_study()
    di = sign_up("di")
    di_id = invite(ann, study, di)
    expect estimate(di, study, bo_ranges).status() == 200
    close_round(ann, study)

    results = ann.get("{study}/results")
    expect results.text_at("scores.2.expert.id") == di_id
    expect results.json_at("scores.2.weight") == results.json_at("scores.0.weight")
  })
}

test "an invitation has to name someone else who isn't invited yet" with scenarios {
  with_server(() => {
    (ann, bo) = (sign_up("ann"), sign_up("bo"))
    study = create_study(ann)
    _ = invite(ann, study, bo)
    expect refusal(ann.post("{study}/experts", `{"name":"Ann"}`)) == "409 is_coordinator"
    expect refusal(ann.post("{study}/experts", `{"name":"BO"}`)) == "409 already_invited"
    expect refusal(ann.post("{study}/experts", `{"name":"cy"}`)) == "400 no_such_account"
  })
}

test "an expert can't see or change the panel" with scenarios {
  with_server(() => {
    (ann, bo, _) = (sign_up("ann"), sign_up("bo"), sign_up("cy"))
    study = create_study(ann)
    bo_id = invite(ann, study, bo)
    expect refusal(bo.get("{study}/experts")) == "403 not_coordinator"
    expect refusal(bo.post("{study}/experts", `{"name":"cy"}`)) == "403 not_coordinator"
    expect refusal(bo.delete("{study}/experts/{bo_id}")) == "403 not_coordinator"
  })
}

test "a study has at most 50 experts" with scenarios {
  with_server(() => {
    (ann, _) = (sign_up("ann"), sign_up("bo"))
    study = create_study(ann)
    for number in 0..50 { _ = invite(ann, study, sign_up("expert{number}")) }
    expect refusal(ann.post("{study}/experts", `{"name":"bo"}`)) == "409 too_many_experts"
  })
}
