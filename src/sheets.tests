import tasks
import server/scenarios
import ./scenes {
  Scene, bo_ranges, cy_ranges, draft_study, estimate, estimates_body, invite, open_round,
  open_study, refusal, with_server,
}

test "an expert can read back and replace their ranges" with scenarios {
  with_server(() => {
    Scene { bo, study, .. } = open_study()
    expect bo.get("{study}/estimates").status() == 404

    for rows in [bo_ranges, cy_ranges] {
      expect estimate(bo, study, rows).status() == 200
      expect bo.get("{study}/estimates").body == estimates_body(bo, study, rows)
    }
  })
}

test "ranges go with their questions, whatever order they're sent in" with scenarios {
  with_server(() => {
    Scene { bo, study, test_id, unknown_id, .. } = open_study()
    body = `{"ranges":{"B":{"low":4,"middle":5,"high":6},"A":{"low":1,"middle":2,"high":3}}}`
    expect bo.put("{study}/estimates", body.replace("A", test_id).replace("B", unknown_id)).status()
      == 200
    expect bo.get("{study}/estimates").int_at("ranges.{test_id}.low") == 1
  })
}

test "the coordinator sees who has submitted, but not what" with scenarios {
  with_server(() => {
    Scene { ann, bo, cy, bo_id, study, .. } = open_study()
    _ = estimate(bo, study, bo_ranges)
    listed = ann.get("{study}/experts")
    expect listed.json_at("experts.0.has_submitted") == "true"
    expect listed.json_at("experts.1.has_submitted") == "false"

    expect refusal(ann.get("{study}/experts/{bo_id}/estimates")) == "409 sealed"
    expect refusal(cy.get("{study}/experts/{bo_id}/estimates")) == "403 not_coordinator"
    expect refusal(ann.delete("{study}/experts/{bo_id}")) == "409 has_submitted"
  })
}

test "only an expert submits, and only once the round opens" with scenarios {
  with_server(() => {
    Scene { ann, bo, study, .. } = draft_study()
    body = estimates_body(ann, study, bo_ranges)
    expect refusal(bo.put("{study}/estimates", body)) == "409 not_open"
    open_round(ann, study)
    expect refusal(ann.put("{study}/estimates", body)) == "403 not_expert"
  })
}

test "a submission needs one good range for each question, or nothing is saved" with scenarios {
  with_server(() => {
    Scene { ann, bo, study, test_id, unknown_id, .. } = draft_study()
    _ = ann.put("{study}/questions/{unknown_id}", `{"text":"How many wells?","scale":"log"}`)
    open_round(ann, study)
    saved = estimate(bo, study, bo_ranges).body

    (ranges, field) = each(
      (`"A":R`, "ranges.B"),
      (`"A":R,"B":R,"c":R`, "ranges.c"),
      (`"A":R,"B":{"low":0,"middle":2,"high":3}`, "ranges.B"),
      (`"A":{"low":3,"middle":2,"high":1},"B":R`, "ranges.A"),
      (`"A":R,"B":R,"A":R`, "ranges.A"),
    )

    filled = ranges
      .replace("R", `{"low":1,"middle":2,"high":3}`)
      .replace("A", test_id)
      .replace("B", unknown_id)
    refused = bo.put("{study}/estimates", `{"ranges":{` + filled + "}}")
    expect refused.status() == 400
    expect refused.text_at("field") == field.replace("A", test_id).replace("B", unknown_id)
    expect bo.get("{study}/estimates").body == saved
  })
}

test "an expert who submits as they're removed is either kept or refused" with scenarios {
  with_server(() => {
    Scene { ann, bo, bo_id, study, .. } = open_study()
    body = estimates_body(bo, study, bo_ranges)
    statuses = simulate(only: [], () => tasks.map_index(2, i => {
      if i == 0 {
        bo.put("{study}/estimates", body).status()
      } else {
        ann.delete("{study}/experts/{bo_id}").status()
      }
    }))

    is_kept = statuses[0] == 200
    expect statuses == if is_kept { [200, 409] } else { [404, 204] }
    expect ann.get("{study}/experts").contains(bo_id) == is_kept

    // If Bo was removed, no sheet was left behind to count on being invited again.
    if not is_kept { _ = invite(ann, study, bo) }
    expect bo.get("{study}/estimates").status() == if is_kept { 200 } else { 404 }
  })
}

// This runs many times, each with a different crash, power loss or disk fault.
test "whatever fails, ranges that were acknowledged are kept" with scenarios {
  with_server(() => {
    Scene { bo, cy, study, .. } = open_study()
    experts = [bo, cy]
    bodies = [estimates_body(bo, study, bo_ranges), estimates_body(cy, study, cy_ranges)]
    replies =
      simulate(() => tasks.map_index(2, i => experts[i].put("{study}/estimates", bodies[i])))

    for i, reply in replies {
      saved = experts[i].get("{study}/estimates")
      if reply.end is :status(200) or saved.status() != 404 { expect saved.body == bodies[i] }
    }
  })
}
