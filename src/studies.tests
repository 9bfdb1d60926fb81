import server/scenarios { anonymous, kill, start }
import ./scenes { Scene, answered_study, create_study, invite, refusal, sign_up, with_server }

test "a new study is a draft, and is saved once for each idempotency key" with scenarios {
  with_server(() => {
    ann = sign_up("ann").with_header("idempotency-key", "k")
    created = ann.post("/studies", `{"title":"Jakarta"}`)
    expect created.status() == 201 and created.text_at("phase") == "draft"

    kill()
    start([])
    expect ann.post("/studies", `{"title":"Jakarta"}`).text_at("id") == created.text_at("id")
  })
}

test "a study needs an account and a title" with scenarios {
  with_server(() => {
    expect anonymous().post("/studies", `{"title":"Jakarta"}`).status() == 401
    expect sign_up("ann").post("/studies", `{"title":" "}`).status() == 400
  })
}

test "a member's list has the studies that they're part of, newest first" with scenarios {
  with_server(() => {
    (ann, bo) = (sign_up("ann"), sign_up("bo"))
    _ = invite(ann, create_study(ann, "Jakarta"), bo)
    hidden = create_study(ann, "Semarang")
    _ = create_study(bo, "Bangkok")

    first = bo.get("/studies?limit=1")
    expect first.text_at("studies.0.title") == "Bangkok"
    expect first.text_at("studies.0.role") == "coordinator"

    second = bo.get("/studies?limit=1&from={first.text_at("next")}")
    expect second.text_at("studies.0.title") == "Jakarta"
    expect second.text_at("studies.0.role") == "expert" and second.json_at("next") == "null"
    expect bo.get(hidden).status() == 404
  })
}

test "a coordinator can delete a study that hasn't closed" with scenarios {
  with_server(() => {
    Scene { ann, bo, study, .. } = answered_study()
    expect refusal(bo.delete(study)) == "403 not_coordinator"
    expect ann.delete(study).status() == 204
    expect ann.get(study).status() == 404 and bo.get("{study}/estimates").status() == 404
    expect bo.get("/studies").int_at("studies.size") == 0
  })
}
