import tasks
import server/scenarios { anonymous, kill, start }
import ./scenes {
  Scene, answered_study, ask, bo_ranges, close_round, copy_study, create_study, draft_study,
  estimate, invite, open_round, open_study, refusal, sign_up, with_key, with_server,
}

test "a new study is a draft, and is saved once for each idempotency key" with scenarios {
  with_server(() => {
    ann = with_key(sign_up("ann"))
    created = ann.post("/studies", `{"title":"Jakarta"}`)
    expect created.status() == 201 and created.text_at("phase") == "draft"

    kill()
    start([])
    expect ann.post("/studies", `{"title":"Jakarta"}`).text_at("id") == created.text_at("id")
  })
}

test "a study needs an account and a title" with scenarios {
  with_server(() => {
    expect anonymous().post("/studies", `{"title":"Jakarta"}`).status() == 401
    expect sign_up("ann").post("/studies", `{"title":" "}`).status() == 400
  })
}

test "a request's body can have 65,536 bytes" with scenarios {
  with_server(() => {
    (ann, body) = (sign_up("ann"), `{"title":"Jakarta"}`)
    expect ann.post("/studies", body.pad_end(65_536)).status() == 201
    expect ann.post("/studies", body.pad_end(65_537)).status() == 413
  })
}

test "a member coordinates at most 1,000 studies" with scenarios {
  with_server(() => {
    ann = sign_up("ann")
    for _ in 0..1_000 { _ = create_study(ann) }
    expect refusal(ann.post("/studies", `{"title":"Jakarta"}`)) == "409 too_many_studies"
  })
}

test "a member's list has the studies that they're part of, newest first" with scenarios {
  with_server(() => {
    (ann, bo) = (sign_up("ann"), sign_up("bo"))
    _ = invite(ann, create_study(ann, "Jakarta"), bo)
    hidden = create_study(ann, "Semarang")
    _ = create_study(bo, "Bangkok")

    first = bo.get("/studies?limit=1")
    expect first.text_at("studies.0.title") == "Bangkok"
    expect first.text_at("studies.0.role") == "coordinator"

    second = bo.get("/studies?limit=1&from={first.text_at("next")}")
    expect second.text_at("studies.0.title") == "Jakarta"
    expect second.text_at("studies.0.role") == "expert" and second.json_at("next") == "null"
    expect bo.get(hidden).status() == 404
  })
}

test "a page of the list has 50 studies, or from 1 to 200 if that's asked for" with scenarios {
  with_server(() => {
    ann = sign_up("ann")
    oldest = create_study(ann)
    for _ in 1..51 { _ = create_study(ann) }

    first = ann.get("/studies")
    expect first.int_at("studies.size") == 50
    second = ann.get("/studies?from={first.text_at("next")}")
    expect second.json_at("studies") == "[{ann.get(oldest).body}]"
    expect second.json_at("next") == "null"

    expect ann.get("/studies?limit=200").int_at("studies.size") == 51
    for limit in [0, 201] { expect ann.get("/studies?limit={limit}").status() == 400 }
  })
}

test "an expert can tell a study from a copy that has its title" with scenarios {
  with_server(() => {
    Scene { bo, cy, study, .. } = open_study()
    lookalike = copy_study(bo, study, "Jakarta")
    _ = invite(bo, lookalike, cy)

    listed = cy.get("/studies")
    for at, (path, name) in [(lookalike, "bo"), (study, "ann")] {
      expect listed.text_at("studies.{at}.coordinator") == name
      expect cy.get(path).body == listed.json_at("studies.{at}")
    }
  })
}

type Member = Int where 0 <= it <= 2
type Coordinators = List<Member> where it.size <= 4

// Each study but the first is a copy of the one before, and has the other two members as experts.
test "every reply with a role names the true coordinator" (turns: Coordinators) with scenarios {
  with_server(() => {
    people = ["ann", "bo", "cy"].map(name => sign_up(name))
    var studies = List<Text>()
    for turn in turns {
      coordinator = people[turn]
      path = if studies.last() is some(original) { "{original}/copy" } else { "/studies" }
      created = coordinator.post(path, `{"title":"Jakarta"}`)
      expect created.text_at("coordinator") == coordinator.name
      study = "/studies/{created.text_at("id")}"
      studies.push(study)

      _ = ask(coordinator, study, "How far did it sink?", 11.25)
      _ = ask(coordinator, study, "How far will it sink?")
      expect coordinator.post("{study}/open", "").text_at("coordinator") == coordinator.name
      for expert in people.filter(person => person.name != coordinator.name) {
        _ = invite(coordinator, study, expert)
        expect expert.get(study).text_at("coordinator") == coordinator.name
        _ = estimate(expert, study, List.filled(2 * studies.size, (1.0, 2.0, 3.0)))
      }

      expect coordinator.post("{study}/close", "").text_at("coordinator") == coordinator.name
    }

    for person in people {
      listed = person.get("/studies")
      for at, turn in turns.reversed() {
        expect listed.text_at("studies.{at}.coordinator") == people[turn].name
      }
    }
  })
}

test "a coordinator can delete a study that hasn't closed" with scenarios {
  with_server(() => {
    Scene { ann, bo, study, .. } = answered_study()
    expect refusal(bo.delete(study)) == "403 not_coordinator"
    expect ann.delete(study).status() == 204
    expect ann.get(study).status() == 404 and bo.get("{study}/estimates").status() == 404
    expect bo.get("/studies").int_at("studies.size") == 0
  })
}

const no_method = `{"cutoff":0,"optimise":false}`

test "setting the method replaces all of it, and outlasts a restart" with scenarios {
  with_server(() => {
    Scene { ann, study, .. } = draft_study()
    path = "{study}/method"
    expect ann.get(path).body == no_method

    saved = ann.put(path, `{"cutoff":0.05}`)
    expect saved.status() == 200 and saved.body == `{"cutoff":0.05,"optimise":false}`
    expect ann.put(path, `{"optimise":true}`).body == `{"cutoff":0,"optimise":true}`
    expect ann.get(path).body == `{"cutoff":0,"optimise":true}`
    expect ann.put(path, `{}`).body == no_method
    expect ann.put(path, `{"cutoff":1,"optimise":true}`).status() == 200

    kill()
    start([])
    expect ann.get(path).body == `{"cutoff":1,"optimise":true}`
  })
}

test "a bad method is refused, with its field" with scenarios {
  with_server(() => {
    Scene { ann, study, .. } = draft_study()
    (body, field) = each(
      (`{"cutoff":-0.1}`, "cutoff"),
      (`{"cutoff":1.5}`, "cutoff"),
      (`{"cutoff":"0.05"}`, "cutoff"),
      (`{"cutoff":1e999}`, "cutoff"),
      (`{"cutoff":null}`, "cutoff"),
      (`{"cutoff":0.05,"optimise":"true"}`, "optimise"),
      (`{"optimize":true}`, "optimize"),
    )

    refused = ann.put("{study}/method", body)
    expect refused.status() == 400 and refused.text_at("field") == field
    expect ann.get("{study}/method").body == no_method
  })
}

test "everyone in a study reads its method, and only a draft's coordinator sets it" with scenarios {
  with_server(() => {
    Scene { ann, bo, cy, study, .. } = draft_study()
    (path, stranger) = ("{study}/method", sign_up("di"))
    chosen = `{"cutoff":0.05,"optimise":true}`
    expect ann.put(path, chosen).body == chosen

    for phase in ["draft", "open", "closed"] {
      if phase == "open" { open_round(ann, study) }
      if phase == "closed" {
        for expert in [bo, cy] { _ = estimate(expert, study, bo_ranges) }
        close_round(ann, study)
      }

      expect ann.get(study).text_at("phase") == phase
      if phase != "draft" { expect refusal(ann.put(path, no_method)) == "409 locked" }
      expect refusal(bo.put(path, no_method)) == "403 not_coordinator"
      expect stranger.put(path, no_method).status() == 404 and stranger.get(path).status() == 404
      expect ann.get(path).body == chosen and bo.get(path).body == chosen
    }
  })
}

test "a method that arrives as the round opens is either kept or refused" with scenarios {
  with_server(() => {
    Scene { ann, study, .. } = draft_study()
    chosen = `{"cutoff":0.05,"optimise":true}`
    calls = [("POST", "{study}/open", ""), ("PUT", "{study}/method", chosen)]
    statuses = simulate(only: [], () => {
      tasks.map(calls, ((method, path, body)) => ann.call(method, path, body).status())
    })

    expect statuses == [200, 200] or statuses == [200, 409]
    expect ann.get(study).text_at("phase") == "open"
    expect ann.get("{study}/method").body == if statuses[1] == 200 { chosen } else { no_method }
  })
}
