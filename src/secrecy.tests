// Who may read the reports and the sealed ranges, and that no route gives a secret away.
// secrets.stet proves the same of the functions that the reads call.
import server/scenarios { TestClient }
import server/two_worlds
import ./scenes {
  NewQuestion, Plan, Row, Scene, ask, bo_ranges, close_round, closed_study, copy_study, cy_ranges,
  draft_study, estimate, estimates_body, invite, new_plan, open_round, open_study, refusal, sign_up,
  with_server,
}

test "only the coordinator reads the reports and others' ranges, once it has closed"
    with scenarios {
  with_server(() => {
    Scene { ann, bo, cy, bo_id, study, .. } = draft_study()
    (silent, stranger) = (sign_up("di"), sign_up("ed"))
    _ = invite(ann, study, silent)
    bos_sheet = "{study}/experts/{bo_id}/estimates"

    for phase in ["draft", "open", "closed"] {
      if phase == "open" {
        open_round(ann, study)
        expect estimate(bo, study, bo_ranges).status() == 200
        expect estimate(cy, study, cy_ranges).status() == 200
      }

      if phase == "closed" { close_round(ann, study) }

      for path in ["{study}/results", "{study}/shifts", bos_sheet] {
        read = ann.get(path)
        expect if phase == "closed" { read.status() == 200 } else { refusal(read) == "409 sealed" }
        expect stranger.get(path).status() == 404
        for expert in [bo, cy, silent] {
          if expert.name == "bo" and path == bos_sheet { continue }
          expect refusal(expert.get(path)) == "403 not_coordinator"
        }
      }
    }

    expect ann.get(bos_sheet).body == estimates_body(bo, study, bo_ranges)
  })
}

test "after closing, an expert still reads their own ranges, and no answers" with scenarios {
  with_server(() => {
    Scene { cy, study, .. } = closed_study()
    expect cy.get("{study}/estimates").body == estimates_body(cy, study, cy_ranges)
    expect not cy.get("{study}/questions").body.contains("answer")
  })
}

// Closes a study of two questions, and returns each of Cy's reads of it, without its ids.
fn reads_by_cy(plan: Plan, answers: [F64?; 2], from_bo: List<Row>) -> List<Text> {
  questions: List<NewQuestion> = [
    NewQuestion { text: "How far?", answer: answers[0] },
    NewQuestion { text: "How fast?", answer: answers[1] },
  ]

  built = Plan { ..plan, questions }.closed([from_bo, cy_ranges])
  (cy, study) = (plan.experts[1], built.path)

  var paths: List<Text> = [study]
  for part in ["method", "questions", "experts", "estimates", "results", "shifts"] {
    paths.push("{study}/{part}")
  }

  for id in built.expert_ids { paths.push("{study}/experts/{id}/estimates") }

  var seen = paths.map(path => cy.get(path)).map(reply => "{reply.status()} {reply.body}")
  seen.push(cy.get("/studies").json_at("studies.0"))
  study_id = study.trim_prefix("/studies/")
  (first, second) = (built.question_ids[0], built.question_ids[1])
  seen.map(text => text.replace(study_id, "S").replace(first, "Q1").replace(second, "Q2"))
}

test "two closed studies with different secrets read the same to an expert" with scenarios {
  with_server(() => {
    plan = new_plan()
    one = reads_by_cy(plan, [11.25, none], [(2.0, 4.0, 8.0), (20.0, 40.0, 70.0)])
    other = reads_by_cy(plan, [none, 12.0], List.filled(2, (100.0, 200.0, 300.0)))
    for at, seen in one { expect seen == other[at] }
  })
}

// ## Two worlds
// Each of these runs in two worlds that differ only in a secret. Then the outsiders try every
// route, and the test fails if they're sent anything different.

test "nobody can tell what an expert said while the round is open" with scenarios {
  two_worlds.run(with_server, worlds => {
    Scene { ann, bo, cy, study, test_id, .. } = open_study()
    _ = worlds.secretly_either(
      owner: bo,
      outsiders: [ann, cy],
      () => estimate(bo, study, bo_ranges),
      () => estimate(bo, study, cy_ranges),
    )

    for outsider in [ann, cy] {
      try_refused_writes(outsider, study, test_id)
      try_own_copy(outsider, study)
    }
  })
}

test "an expert can't tell what a draft asks" with scenarios {
  two_worlds.run(with_server, worlds => {
    Scene { ann, bo, study, test_id, .. } = draft_study()
    path = "{study}/questions/{test_id}"
    _ = worlds.secretly_either(
      owner: ann,
      outsiders: [bo],
      () => ann.put(path, `{"text":"How many wells?","unit":"wells","scale":"log"}`),
      () => ann.delete(path),
    )

    try_refused_writes(bo, study, test_id)
    _ = bo.put("{study}/estimates", `{"ranges":{}}`)  // A refusal could name a question.
    _ = bo.post("{study}/copy", `{"title":"Mine"}`)
  })
}

test "an expert can't tell which questions are tests while the round is open" with scenarios {
  two_worlds.run(with_server, worlds => {
    Scene { ann, bo, study, .. } = draft_study()
    id = ask(ann, study, "How deep?")
    path = "{study}/questions/{id}"
    _ = worlds.secretly_either(
      owner: ann,
      outsiders: [bo],
      () => ann.put(path, `{"text":"How deep?","answer":7}`),
      () => ann.put(path, `{"text":"How deep?"}`),
    )

    open_round(ann, study)
    expect estimate(bo, study, [(1.0, 2.0, 3.0); 3]).status() == 200
    try_refused_writes(bo, study, id)
    try_own_copy(bo, study)
  })
}

test "after closing, an expert can't tell a question's answer, or if it had one" with scenarios {
  other = each(
    `{"text":"How deep?","answer":14}`,
    `{"text":"How deep?","answer":-500}`,
    `{"text":"How deep?"}`,
  )

  two_worlds.run(with_server, worlds => {
    Scene { ann, bo, cy, study, test_id, .. } = draft_study()
    silent = sign_up("di")
    _ = invite(ann, study, silent)
    _ = ask(ann, study, "How far did it sink in 2011?", 2.5)
    path = "{study}/questions/{test_id}"
    _ = worlds.secretly_either(
      owner: ann,
      outsiders: [bo, silent],
      () => ann.put(path, `{"text":"How deep?","answer":11.25}`),
      () => ann.put(path, other),
    )

    open_round(ann, study)
    expect estimate(bo, study, [bo_ranges[0], bo_ranges[1], (1.0, 2.0, 3.0)]).status() == 200
    expect estimate(cy, study, [cy_ranges[0], cy_ranges[1], (1.0, 2.0, 3.0)]).status() == 200
    close_for([bo, silent], ann, study, test_id)
  })
}

test "after closing, an expert can't tell what another said" with scenarios {
  // The first leaves the coordinator's results the same, and the second moves every figure.
  other = each(
    [(-9.0, 0.0, 5.0), (20.0, 28.0, 30.0), (20.0, 40.0, 60.0)],
    [(11.0, 11.5, 12.0), (300.0, 400.0, 500.0), (10.0, 11.0, 11.5)],
  )

  two_worlds.run(with_server, worlds => {
    Scene { ann, bo, cy, study, test_id, .. } = draft_study()
    silent = sign_up("di")
    _ = invite(ann, study, silent)
    _ = ask(ann, study, "How far did it sink in 2011?", 11.25)
    open_round(ann, study)
    close_guess = (10.0, 11.0, 12.0)
    expect estimate(bo, study, [close_guess, (0.0, 50.0, 100.0), close_guess]).status() == 200

    _ = worlds.secretly_either(
      owner: cy,
      outsiders: [bo, silent],
      () => estimate(cy, study, [(20.0, 40.0, 60.0), (20.0, 22.0, 30.0), (-9.0, 0.0, 5.0)]),
      () => estimate(cy, study, other),
    )

    close_for([bo, silent], ann, study, test_id)
  })
}

test "after closing, an expert can't tell who the others were" with scenarios {
  two_worlds.run(with_server, worlds => {
    Scene { ann, bo, cy, study, test_id, .. } = open_study()
    (di, ed, flo) = (sign_up("di"), sign_up("ed"), sign_up("flo"))
    expect estimate(bo, study, bo_ranges).status() == 200
    _ = worlds.secretly_either(
      owner: ann,
      outsiders: [bo, cy],
      () => {
        _ = invite(ann, study, di)
        estimate(di, study, cy_ranges)
      },
      () => {
        for expert in [ed, flo] { _ = invite(ann, study, expert) }
        estimate(ed, study, cy_ranges)
      },
    )

    close_for([bo, cy], ann, study, test_id)
  })
}

// Closes the round, and has each expert try the results, the writes that no longer work and a copy.
fn close_for(experts: [TestClient], coordinator: TestClient, study: Str, question_id: Str) {
  close_round(coordinator, study)
  first_id = coordinator.get("{study}/experts").text_at("experts.0.id")
  for expert in experts {
    expect refusal(expert.delete("{study}/experts/{first_id}")) == "403 not_coordinator"
    _ = expert.get("{study}/results")
    expect estimate(expert, study, bo_ranges).status() == 409
    try_refused_writes(expert, study, question_id)
    try_own_copy(expert, study)
  }
}

// A copy's maker is its coordinator, and so can see more of it than of the original.
fn try_own_copy(outsider: TestClient, study: Str) {
  own = copy_study(outsider, study)
  for part in ["questions", "method", "experts"] {
    expect outsider.get("{own}/{part}").status() == 200
  }

  _ = outsider.post("{own}/open", "")  // A refusal says whether it has a test.
}

// two_worlds can't make these up, because none of them works in its scenes.
fn try_refused_writes(outsider: TestClient, study: Str, question_id: Str) {
  expect outsider.post("{study}/close", "").status() >= 400
  expect outsider.put("{study}/method", `{"cutoff":0.05}`).status() >= 400
  expect outsider.put("{study}/questions/{question_id}", `{"text":"How deep?"}`).status() >= 400
  expect outsider.delete("{study}/questions/{question_id}").status() >= 400
}
