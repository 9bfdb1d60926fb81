import json
import tasks
import server/scenarios
import ./scenes {
  NewQuestion, Scene, ask, create_study, draft_study, open_round, open_study, refusal, sign_up,
  with_server,
}

test "a draft's questions can be replaced and removed, and keep their order" with scenarios {
  with_server(() => {
    Scene { ann, study, test_id, unknown_id, .. } = draft_study()
    third_id = ask(ann, study, "And by 2100?")
    body = `{"text":"How many wells?","unit":"wells","scale":"log","answer":4000}`
    expect ann.put("{study}/questions/{test_id}", body).status() == 200
    expect ann.delete("{study}/questions/{unknown_id}").status() == 204
    expect ann.put("{study}/questions/{unknown_id}", body).status() == 404

    listed = ann.get("{study}/questions")
    expect listed.int_at("questions.size") == 2 and listed.text_at("questions.1.id") == third_id
    expect listed.int_at("questions.0.answer") == 4000
    expect listed.text_at("questions.0.scale") == "log"
  })
}

test "a question's text and unit are limited in characters, and no other field is taken"
    with scenarios {
  with_server(() => {
    ann = sign_up("ann")
    path = "{create_study(ann)}/questions"
    (text, unit) = ("é".repeat(2_000), "é".repeat(50))
    longest = ann.post(path, json.encode(NewQuestion { text, unit }))
    expect longest.status() == 201

    refusals: List<(Text, Text)> = [
      (json.encode(NewQuestion { text: "{text}é" }), "text"),
      (`{"text":" "}`, "text"),
      (json.encode(NewQuestion { text: "x", unit: "{unit}é" }), "unit"),
      (`{"text":"x","anwser":3}`, "anwser"),
    ]

    for (body, field) in refusals {
      refused = ann.post(path, body)
      expect refused.status() == 400 and refused.text_at("field") == field
    }

    expect ann.get(path).json_at("questions") == "[{longest.body}]"
  })
}

test "an answer on a log scale has to be above 0" with scenarios {
  with_server(() => {
    Scene { ann, study, .. } = draft_study()
    refused = ann.post("{study}/questions", `{"text":"How many?","scale":"log","answer":0}`)
    expect refused.status() == 400 and refused.text_at("field") == "answer"
  })
}

test "a study has at most 200 questions" with scenarios {
  with_server(() => {
    Scene { ann, study, .. } = draft_study()
    for _ in 2..200 { _ = ask(ann, study, "How far?", 1.0) }
    refused = ann.post("{study}/questions", `{"text":"How far?","answer":1}`)
    expect refusal(refused) == "409 too_many_questions"
  })
}

test "a round opens only with a test and an unknown" with scenarios {
  with_server(() => {
    Scene { ann, bo, study, test_id, unknown_id, .. } = draft_study()
    expect refusal(bo.post("{study}/open", "")) == "403 not_coordinator"

    (id, code) = each((test_id, "no_test_question"), (unknown_id, "no_unknown_question"))
    expect ann.delete("{study}/questions/{id}").status() == 204
    expect refusal(ann.post("{study}/open", "")) == "409 {code}"
  })
}

test "opening the round locks the questions" with scenarios {
  with_server(() => {
    Scene { ann, study, test_id, .. } = open_study()
    body = `{"text":"How far?","answer":3}`
    expect refusal(ann.post("{study}/questions", body)) == "409 locked"
    expect refusal(ann.put("{study}/questions/{test_id}", body)) == "409 locked"
    expect refusal(ann.delete("{study}/questions/{test_id}")) == "409 locked"
    expect refusal(ann.post("{study}/open", "")) == "409 locked"
  })
}

test "a round can't open as its only test is removed" with scenarios {
  with_server(() => {
    Scene { ann, study, test_id, .. } = draft_study()
    calls = [("POST", "{study}/open"), ("DELETE", "{study}/questions/{test_id}")]
    statuses = simulate(only: [], () => {
      tasks.map(calls, ((method, path)) => ann.call(method, path, "").status())
    })

    expect statuses == [200, 409] or statuses == [409, 204]
  })
}

test "an expert sees the questions once the round opens, without the answers" with scenarios {
  with_server(() => {
    Scene { ann, bo, study, .. } = draft_study()
    expect refusal(bo.get("{study}/questions")) == "409 not_open"

    open_round(ann, study)
    listed = bo.get("{study}/questions")
    expect listed.int_at("questions.size") == 2
    expect not listed.body.contains("answer") and not listed.body.contains("11.25")
  })
}
