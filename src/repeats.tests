// What README.md says of requests that repeat an idempotency key.
import server/scenarios { TestClient, anonymous, wait }
import ./scenes {
  Scene, bo_ranges, create_study, cy_ranges, draft_study, estimate, estimates_body, open_round,
  open_study, refusal, sign_up, with_key, with_server,
}

test "a refused write runs again under its key, until it succeeds" with scenarios {
  with_server(() => {
    Scene { ann, bo, cy, study, .. } = open_study()
    close = with_key(ann).new_request("POST", "{study}/close", "")
    _ = estimate(bo, study, bo_ranges)
    expect refusal(close.send()) == "409 too_few_experts"

    _ = estimate(cy, study, cy_ranges)
    (closed, repeated) = (close.send(), close.send())
    expect closed.status() == 200 and ann.get(study).text_at("phase") == "closed"
    expect repeated.status() == 200 and repeated.body == closed.body
  })
}

fn expect_same_reply_twice(member: TestClient, method: Str, path: Str, body: Str = "") {
  call = with_key(member, "{method}{path}").new_request(method, path, body)
  (first, second) = (call.send(), call.send())
  expect first.status() < 300 and second.status() == first.status() and second.body == first.body
}

test "each write to a study that succeeded gets its first reply again" with scenarios {
  with_server(() => {
    Scene { ann, bo_id, study, unknown_id, .. } = draft_study()
    expect_same_reply_twice(ann, "POST", "{study}/copy", `{"title":"Second try"}`)
    expect_same_reply_twice(ann, "POST", "{study}/questions", `{"text":"How many wells?"}`)
    expect_same_reply_twice(ann, "DELETE", "{study}/questions/{unknown_id}")
    expect_same_reply_twice(ann, "DELETE", "{study}/experts/{bo_id}")
    expect_same_reply_twice(ann, "POST", "{study}/experts", `{"name":"bo"}`)
    expect_same_reply_twice(ann, "POST", "{study}/open")
    expect_same_reply_twice(ann, "DELETE", study)
  })
}

test "a PUT gets its first reply again, even once its study has been deleted" with scenarios {
  with_server(() => {
    Scene { ann, bo, study, test_id, .. } = draft_study()
    calls = [
      with_key(ann, "m").new_request("PUT", "{study}/method", `{"cutoff":0.05}`),
      with_key(ann, "q")
        .new_request("PUT", "{study}/questions/{test_id}", `{"text":"How deep?","answer":7}`),
      with_key(bo).new_request("PUT", "{study}/estimates", estimates_body(ann, study, bo_ranges)),
    ]

    var replies = calls[..2].map(call => call.send())
    open_round(ann, study)
    replies.push(calls[2].send())

    expect ann.delete(study).status() == 204
    for at, first in replies {
      expect first.status() == 200 and calls[at].send().body == first.body
    }
  })
}

test "a key is one member's, for one request, for a day" with scenarios {
  with_server(() => {
    (ann, bo) = (with_key(sign_up("ann")), with_key(sign_up("bo")))
    study = create_study(ann)
    expect create_study(bo) != study
    expect refusal(ann.post("/studies", `{"title":"Semarang"}`)) == "409 key_reused"

    wait(23h)
    expect create_study(ann) == study
    wait(2h)
    expect create_study(ann) != study
  })
}

test "the routes for accounts never give their first reply again" with scenarios {
  with_server(() => {
    (guest, form) = (with_key(anonymous()), "name=ann&password=a+long+password")
    expect guest.post("/join", form, :form).status() == 200
    expect refusal(guest.post("/join", form, :form)) == "409 taken"

    (first, second) = (guest.post("/login", form, :form), guest.post("/login", form, :form))
    expect first.text_at("token") != second.text_at("token")
    for status in [204, 401] {
      expect guest.with_login(first).post("/logout", "").status() == status
    }

    body = `{"old_password":"a long password","new_password":"another long password"}`
    changed = guest.with_login(second).post("/password", body)
    expect guest.with_login(second).post("/password", body).status() == 401
    expect refusal(guest.with_login(changed).post("/password", body)) == "403 bad_password"
  })
}
