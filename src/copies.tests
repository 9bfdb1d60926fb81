// Copying a study, through the routes. Figures are to six places.
import json
import tasks
import server/scenarios { TestClient, anonymous, kill, move_clock, start, stored_rows }
import ./figures { pooled, weights }
import ./scenes {
  Scene, ask, bo_ranges, close_round, closed_study, copy_study, create_study, cy_ranges,
  draft_study, estimate, estimates_body, invite, open_round, open_study, refusal, sign_up, with_key,
  with_server,
}

const titled = `{"title":"Second try"}`

// The round is open and both experts have submitted, but the test's answer should be 11.25.
fn mistyped_study() -> Scene {
  scene = draft_study()
  Scene { ann, bo, cy, study, test_id, unknown_id, .. } = scene
  for (part, body) in [
    ("method", `{"cutoff":0.05}`),
    ("questions/{test_id}", `{"text":"How far did it sink?","unit":"cm","answer":112.5}`),
    ("questions/{unknown_id}", `{"text":"How far will it sink?","unit":"cm"}`),
  ] {
    expect ann.put("{study}/{part}", body).status() == 200
  }

  open_round(ann, study)
  expect estimate(bo, study, bo_ranges).status() == 200
  expect estimate(cy, study, cy_ranges).status() == 200
  scene
}

// The study's summary, and then each of these parts of it.
fn read_parts(reader: TestClient, study: Str, parts: [Str]) -> List<Text> {
  [reader.get(study).body] + parts.map(part => reader.get("{study}/{part}").body)
}

test "a copy is a new draft with the same method and questions, and no panel" with scenarios {
  with_server(() => {
    Scene { ann, bo, study, .. } = mistyped_study()
    created = ann.post("{study}/copy", titled)
    id = created.text_at("id")
    second = "/studies/{id}"
    expect created.status() == 201 and second != study
    fields = `"title":"Second try","phase":"draft","role":"coordinator","coordinator":"ann"`
    expect created.body == `{"id":"ID",`.replace("ID", id) + fields + "}"
    expect ann.get("/studies").json_at("studies.0") == created.body

    for part in ["questions", "method"] {
      expect ann.get("{second}/{part}").body == ann.get("{study}/{part}").body
    }

    expect ann.get("{second}/experts").json_at("experts") == "[]" and bo.get(second).status() == 404
    expect ann.get(study).text_at("phase") == "open"
    for at in 0..2 {
      expect ann.get("{study}/experts").json_at("experts.{at}.has_submitted") == "true"
    }
  })
}

test "a wrong answer is mended in a copy, and neither study reaches the other" with scenarios {
  with_server(() => {
    Scene { ann, bo, cy, study, test_id, unknown_id, .. } = mistyped_study()
    second = copy_study(ann, study)
    mended = `{"text":"How far did it sink?","unit":"cm","answer":11.25}`
    expect ann.put("{second}/questions/{test_id}", mended).status() == 200
    expect ann.get("{study}/questions").json_at("questions.0.answer") == "112.5"

    for expert in [bo, cy] { _ = invite(ann, second, expert) }
    open_round(ann, second)
    for at in 0..2 {
      expect ann.get("{second}/experts").json_at("experts.{at}.has_submitted") == "false"
    }

    expect refusal(ann.post("{second}/close", "")) == "409 too_few_experts"
    expect bo.put("{second}/estimates", estimates_body(bo, study, bo_ranges)).status() == 200
    expect cy.put("{second}/estimates", estimates_body(cy, study, cy_ranges)).status() == 200

    // The copy outlasts its original.
    expect ann.delete(study).status() == 204 and ann.post("{second}/close", "").status() == 200
    results = ann.get("{second}/results")
    expect weights(results) == "0.902908, 0.097092"
    expect results.text_at("estimates.0.question") == unknown_id
    expect pooled(results) == "9.868936, 37.809217, 69.694021"

    // A closed study can be copied, and stays as it was.
    parts: [Str] = ["method", "questions", "results", "shifts"]
    closed = read_parts(ann, second, parts)
    third = copy_study(ann, second)
    expect ann.get(third).text_at("phase") == "draft"
    expect ann.get("{third}/questions").json_at("questions.0.answer") == "11.25"
    expect refusal(ann.get("{third}/results")) == "409 sealed"
    expect ann.put("{third}/method", `{"optimise":true}`).status() == 200
    expect ann.delete("{third}/questions/{unknown_id}").status() == 204
    expect read_parts(ann, second, parts) == closed
    expect ann.delete(third).status() == 204 and read_parts(ann, second, parts) == closed
  })
}

test "a copy accepts the old ranges for a question whose unit has changed" with scenarios {
  with_server(() => {
    Scene { ann, bo, cy, study, test_id, .. } = closed_study()
    second = copy_study(ann, study)
    in_mm = `{"text":"How far did the test well sink last year?","unit":"mm","answer":112.5}`
    expect ann.put("{second}/questions/{test_id}", in_mm).status() == 200
    for expert in [bo, cy] { _ = invite(ann, second, expert) }
    open_round(ann, second)

    expect bo.put("{second}/estimates", estimates_body(bo, study, bo_ranges)).status() == 200
    expect cy.put("{second}/estimates", estimates_body(cy, study, cy_ranges)).status() == 200
    close_round(ann, second)
    expect weights(ann.get("{second}/results")) == "0.528194, 0.471806"
  })
}

test "an expert can't copy a study until it opens" with scenarios {
  with_server(() => {
    Scene { ann, bo, study, .. } = draft_study()
    listed = bo.get("/studies").body
    refused = bo.post("{study}/copy", titled)
    expect refused.status() == 409 and refused.text_at("error") == "not_open"
    expect bo.get("/studies").body == listed and stored_rows("questions").size == 2
    expect sign_up("di").post("{study}/copy", titled).status() == 404
    expect ann.post("{study}/copy", titled).status() == 201

    open_round(ann, study)
    created = bo.post("{study}/copy", titled)
    copied = bo.get("/studies/{created.text_at("id")}/questions")
    expect created.status() == 201 and copied.int_at("questions.size") == 2
    expect not copied.body.contains("answer")
  })
}

test "an expert's copy has every question as an unknown, even after closing" with scenarios {
  with_server(() => {
    Scene { ann, bo, cy, study, test_id, .. } = draft_study()
    on_log_scale = `{"text":"How many wells?","unit":"wells","scale":"log","answer":4000}`
    expect ann.put("{study}/questions/{test_id}", on_log_scale).status() == 200
    method = ann.put("{study}/method", `{"cutoff":0.05,"optimise":true}`).body
    asked = ann.get("{study}/questions").body

    for phase in ["open", "closed"] {
      if phase == "open" { open_round(ann, study) }
      if phase == "closed" {
        for expert in [bo, cy] { _ = estimate(expert, study, bo_ranges) }
        close_round(ann, study)
      }

      own = copy_study(bo, study)
      expect ann.get(study).text_at("phase") == phase and ann.get(own).status() == 404
      expect bo.get(own).text_at("role") == "coordinator" and bo.get("{own}/method").body == method
      expect bo.get("{own}/questions").body == asked.replace(`,"answer":4000`, "")
      expect refusal(bo.post("{own}/open", "")) == "409 no_test_question"

      expect bo.put("{own}/questions/{test_id}", `{"text":"How many?","answer":7}`).status() == 200
      open_round(bo, own)
      expect ann.get("{study}/questions").body == asked
    }
  })
}

test "an expert who is removed keeps just their copy, and can't make another" with scenarios {
  with_server(() => {
    Scene { ann, bo, bo_id, study, .. } = open_study()
    own = copy_study(bo, study)
    expect ann.delete("{study}/experts/{bo_id}").status() == 204
    expect bo.post("{study}/copy", titled).status() == 404
    expect bo.get("/studies").json_at("studies") == "[{bo.get(own).body}]"
  })
}

test "a copy needs a part in the study and a title, or none is made" with scenarios {
  with_server(() => {
    Scene { ann, study, .. } = draft_study()
    stranger = sign_up("di")
    expect stranger.post("{study}/copy", titled).status() == 404
    expect stranger.get("/studies").int_at("studies.size") == 0

    expect anonymous().post("{study}/copy", titled).status() == 401
    expect ann.post("/studies/missing/copy", titled).status() == 404
    for body in [`{}`, `{"title":" "}`, titled.replace("Second try", "é".repeat(201))] {
      refused = ann.post("{study}/copy", body)
      expect refused.status() == 400 and refused.text_at("field") == "title"
    }

    expect ann.get("/studies").int_at("studies.size") == 1
    expect ann.get(copy_study(ann, study, "é".repeat(200))).text_at("title") == "é".repeat(200)
  })
}

test "a copy counts towards the caller's 1,000 studies" with scenarios {
  with_server(() => {
    (ann, bo) = (sign_up("ann"), sign_up("bo"))
    (study, others) = (create_study(ann), create_study(bo))
    for _ in 1..1_000 { _ = copy_study(ann, study) }

    listed = ann.get("/studies").body
    refused = ann.post("{study}/copy", titled)
    expect refusal(refused) == "409 too_many_studies"
    expect refused.body == ann.post("/studies", titled).body
    expect ann.post("{others}/copy", titled).status() == 404 and ann.get("/studies").body == listed

    _ = invite(bo, others, ann)
    expect refusal(ann.post("{others}/copy", titled)) == "409 not_open"

    _ = invite(ann, study, bo)
    _ = ask(ann, study, "How far did it sink?", 11.25)
    _ = ask(ann, study, "How far will it sink?")
    open_round(ann, study)
    expect bo.post("{study}/copy", titled).status() == 201
  })
}

test "a copy can have no questions or all 200, and one that's added comes last" with scenarios {
  with_server(() => {
    ann = sign_up("ann")
    study = create_study(ann)
    empty = copy_study(ann, study)
    for number in 0..200 {
      scale = if number % 2 == 0 { "linear" } else { "log" }
      body = json.object().put("text", "Well {number}").put("scale", scale).finish()
      expect ann.post("{study}/questions", body).status() == 201
    }

    expect ann.get(empty).text_at("phase") == "draft"
    expect ann.get("{empty}/questions").json_at("questions") == "[]"

    (full, asked) = (copy_study(ann, study), ann.get("{study}/questions"))
    expect ann.get("{full}/questions").body == asked.body
    kill()
    start([])
    expect ann.get("{full}/questions").body == asked.body

    expect refusal(ann.post("{full}/questions", `{"text":"More?"}`)) == "409 too_many_questions"
    expect ann.delete("{full}/questions/{asked.text_at("questions.0.id")}").status() == 204
    added = ask(ann, full, "More?")
    expect ann.get("{full}/questions").text_at("questions.199.id") == added
  })
}

test "a question that's added to a copy comes last, even if the clock went back" with scenarios {
  with_server(() => {
    Scene { ann, study, .. } = draft_study()
    second = copy_study(ann, study)
    kill()
    move_clock(-24h)
    start([])
    added = ask(ann, second, "And by 2100?")
    expect ann.get("{second}/questions").text_at("questions.2.id") == added
  })
}

// This runs many times, each with a different crash, power loss or disk fault.
test "whatever fails, a copy is made whole or not at all, and once for each key" with scenarios {
  with_server(() => {
    Scene { ann, study, .. } = mistyped_study()
    parts: [Str] = ["method", "questions"]
    original = read_parts(ann, study, parts)
    keyed = with_key(ann)
    reply = simulate(() => keyed.post("{study}/copy", titled))

    listed = ann.get("/studies")
    count = listed.int_at("studies.size")
    expect count == 2 or (count == 1 and reply.end is not :status(201))
    expect stored_rows("questions").size == 2 * count and stored_rows("sheets").size == 2
    expect read_parts(ann, "/studies/{listed.text_at("studies.0.id")}", parts)[1..] == original[1..]
    expect read_parts(ann, study, parts) == original

    expect keyed.post("{study}/copy", titled).status() == 201
    expect ann.get("/studies").int_at("studies.size") == 2
  })
}

test "a copy that's made as its original changes is from before or after" with scenarios {
  with_server(() => {
    Scene { ann, study, test_id, .. } = draft_study()
    (asked, removed) = (ann.get("{study}/questions"), each(study, "{study}/questions/{test_id}"))
    calls = [("POST", "{study}/copy", titled), ("DELETE", removed, "")]
    replies = simulate(only: [], () => {
      tasks.map(calls, ((method, path, body)) => ann.call(method, path, body))
    })

    expect replies[1].status() == 204
    if removed == study and replies[0].status() == 404 {
      expect stored_rows("studies").is_empty() and stored_rows("questions").is_empty()
      return
    }

    copied = ann.get("/studies/{replies[0].text_at("id")}/questions").body
    expect copied == asked.body
      or (removed != study and copied == ann.get("{study}/questions").body)
  })
}
