// These tests run the real server on a simulated network, disk and clock.
import json
import server/access_test { Customer }
import server/request_search
import server/scenarios { TestClient, as_user }
import server/two_worlds
import ./scenes {
  NewQuestion, Plan, Scene, ask, bo_ranges, close_round, copy_study, cy_ranges, draft_study,
  estimate, invite, open_round, open_study, refusal, sign_up, with_server,
}

// Returns the member with their new token. The password stays the same, so that this can be
// repeated.
fn renew_token(member: TestClient) -> TestClient {
  password = "{member.name} password"
  body = json.object().put("old_password", password).put("new_password", password).finish()
  as_user(member.name).with_login(member.post("/password", body))
}

// The next two tests find each route by themselves, starting from the requests that this sends.
fn set_up_customer(name: Str) -> Customer {
  coordinator = renew_token(sign_up(name))
  (expert, spare, other) = (sign_up("{name}1"), sign_up("{name}2"), sign_up("{name}3"))
  questions: List<NewQuestion> = [
    NewQuestion { text: "{name}'s test", answer: 11.25 },
    NewQuestion { text: "{name}'s unknown" },
  ]

  // There's a study in each phase, so that every route has one that it works on.
  draft = Plan { coordinator, experts: [expert, spare], title: "{name}'s study", questions }.draft()
  for phase in ["open", "closed"] {
    plan = Plan {
      coordinator,
      experts: [expert, other],
      title: "{name}'s {phase} study",
      questions,
    }

    study = plan.answered([bo_ranges, bo_ranges])
    for at, id in study.expert_ids {
      expect plan.experts[at].get("{study.path}/experts/{id}/estimates").status() == 200
    }

    if phase == "closed" { close_round(coordinator, study.path) }
  }

  spares_place = "{draft.path}/experts/{draft.expert_ids[1]}"
  Customer {
    people: [coordinator, expert],
    leavers: [(spare, coordinator.new_request("DELETE", spares_place, ""))],
  }
}

test "each route keeps one study's people out of another's" with scenarios {
  set_time_limit(5m)

  access_test.run(with_server, set_up_customer, [
    // A coordinator may invite anyone who has an account.
    :shared_input("POST /studies/:study_id/experts", "name"),

    // An expert who is removed still lists their own copies. copies.tests checks that that's all.
    :outlives_removal("GET /studies"),
  ])
}

// This fails if a generated request breaks a rule in state.stet, causes a panic or gets a 500.
test "no sequence of requests breaks a rule" (seed: request_search.Seed) with scenarios {
  request_search.run(with_server, seed, set_up_customer)
}

// Each of these runs in two worlds that differ only in a secret. Then the outsiders try every
// route, and the test fails if they're sent anything different.
test "nobody can tell what an expert said while the round is open" with scenarios {
  two_worlds.run(with_server, worlds => {
    Scene { ann, bo, cy, study, test_id, .. } = open_study()
    _ = worlds.secretly_either(
      owner: bo,
      outsiders: [ann, cy],
      () => estimate(bo, study, bo_ranges),
      () => estimate(bo, study, cy_ranges),
    )

    for outsider in [ann, cy] {
      try_refused_writes(outsider, study, test_id)
      try_own_copy(outsider, study)
    }
  })
}

test "an expert can't tell what a draft asks" with scenarios {
  two_worlds.run(with_server, worlds => {
    Scene { ann, bo, study, test_id, .. } = draft_study()
    path = "{study}/questions/{test_id}"
    _ = worlds.secretly_either(
      owner: ann,
      outsiders: [bo],
      () => ann.put(path, `{"text":"How many wells?","unit":"wells","scale":"log"}`),
      () => ann.delete(path),
    )

    try_refused_writes(bo, study, test_id)
    _ = bo.put("{study}/estimates", `{"ranges":{}}`)  // A refusal could name a question.
    _ = bo.post("{study}/copy", `{"title":"Mine"}`)
  })
}

test "an expert can't tell which questions are tests while the round is open" with scenarios {
  two_worlds.run(with_server, worlds => {
    Scene { ann, bo, study, .. } = draft_study()
    id = ask(ann, study, "How deep?")
    path = "{study}/questions/{id}"
    _ = worlds.secretly_either(
      owner: ann,
      outsiders: [bo],
      () => ann.put(path, `{"text":"How deep?","answer":7}`),
      () => ann.put(path, `{"text":"How deep?"}`),
    )

    open_round(ann, study)
    expect estimate(bo, study, [(1.0, 2.0, 3.0); 3]).status() == 200
    try_refused_writes(bo, study, id)
    try_own_copy(bo, study)
  })
}

test "after closing, an expert can't tell a question's answer, or if it had one" with scenarios {
  other = each(
    `{"text":"How deep?","answer":14}`,
    `{"text":"How deep?","answer":-500}`,
    `{"text":"How deep?"}`,
  )

  two_worlds.run(with_server, worlds => {
    Scene { ann, bo, cy, study, test_id, .. } = draft_study()
    silent = sign_up("di")
    _ = invite(ann, study, silent)
    _ = ask(ann, study, "How far did it sink in 2011?", 2.5)
    path = "{study}/questions/{test_id}"
    _ = worlds.secretly_either(
      owner: ann,
      outsiders: [bo, silent],
      () => ann.put(path, `{"text":"How deep?","answer":11.25}`),
      () => ann.put(path, other),
    )

    open_round(ann, study)
    expect estimate(bo, study, [bo_ranges[0], bo_ranges[1], (1.0, 2.0, 3.0)]).status() == 200
    expect estimate(cy, study, [cy_ranges[0], cy_ranges[1], (1.0, 2.0, 3.0)]).status() == 200
    close_for([bo, silent], ann, study, test_id)
  })
}

test "after closing, an expert can't tell what another said" with scenarios {
  // The first leaves the coordinator's results the same, and the second moves every figure.
  other = each(
    [(-9.0, 0.0, 5.0), (20.0, 28.0, 30.0), (20.0, 40.0, 60.0)],
    [(11.0, 11.5, 12.0), (300.0, 400.0, 500.0), (10.0, 11.0, 11.5)],
  )

  two_worlds.run(with_server, worlds => {
    Scene { ann, bo, cy, study, test_id, .. } = draft_study()
    silent = sign_up("di")
    _ = invite(ann, study, silent)
    _ = ask(ann, study, "How far did it sink in 2011?", 11.25)
    open_round(ann, study)
    close_guess = (10.0, 11.0, 12.0)
    expect estimate(bo, study, [close_guess, (0.0, 50.0, 100.0), close_guess]).status() == 200

    _ = worlds.secretly_either(
      owner: cy,
      outsiders: [bo, silent],
      () => estimate(cy, study, [(20.0, 40.0, 60.0), (20.0, 22.0, 30.0), (-9.0, 0.0, 5.0)]),
      () => estimate(cy, study, other),
    )

    close_for([bo, silent], ann, study, test_id)
  })
}

test "after closing, an expert can't tell who the others were" with scenarios {
  two_worlds.run(with_server, worlds => {
    Scene { ann, bo, cy, study, test_id, .. } = open_study()
    (di, ed, flo) = (sign_up("di"), sign_up("ed"), sign_up("flo"))
    expect estimate(bo, study, bo_ranges).status() == 200
    _ = worlds.secretly_either(
      owner: ann,
      outsiders: [bo, cy],
      () => {
        _ = invite(ann, study, di)
        estimate(di, study, cy_ranges)
      },
      () => {
        for expert in [ed, flo] { _ = invite(ann, study, expert) }
        estimate(ed, study, cy_ranges)
      },
    )

    close_for([bo, cy], ann, study, test_id)
  })
}

// Closes the round, and has each expert try the results, the writes that no longer work and a copy.
fn close_for(experts: [TestClient], coordinator: TestClient, study: Str, question_id: Str) {
  close_round(coordinator, study)
  first_id = coordinator.get("{study}/experts").text_at("experts.0.id")
  for expert in experts {
    expect refusal(expert.delete("{study}/experts/{first_id}")) == "403 not_coordinator"
    expect refusal(expert.get("{study}/results")) == "403 not_coordinator"
    expect estimate(expert, study, bo_ranges).status() == 409
    try_refused_writes(expert, study, question_id)
    try_own_copy(expert, study)
  }
}

// A copy's maker is its coordinator, and so can see more of it than of the original.
fn try_own_copy(outsider: TestClient, study: Str) {
  own = copy_study(outsider, study)
  for part in ["questions", "method", "experts"] {
    expect outsider.get("{own}/{part}").status() == 200
  }

  _ = outsider.post("{own}/open", "")  // A refusal says whether it has a test.
}

// two_worlds can't make these up, because none of them works in its scenes.
fn try_refused_writes(outsider: TestClient, study: Str, question_id: Str) {
  expect outsider.post("{study}/close", "").status() >= 400
  expect outsider.put("{study}/method", `{"cutoff":0.05}`).status() >= 400
  expect outsider.put("{study}/questions/{question_id}", `{"text":"How deep?"}`).status() >= 400
  expect outsider.delete("{study}/questions/{question_id}").status() >= 400
}
