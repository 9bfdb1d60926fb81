// Two searches that try every route, on the real server with a simulated network, disk and clock.
import json
import server/access_test { Customer }
import server/request_search
import server/scenarios { TestClient, as_user }
import ./scenes { NewQuestion, Plan, bo_ranges, close_round, sign_up, with_server }

// Returns the member with their new token. The password stays the same, so that this can be
// repeated.
fn renew_token(member: TestClient) -> TestClient {
  password = "{member.name} password"
  body = json.object().put("old_password", password).put("new_password", password).finish()
  as_user(member.name).with_login(member.post("/password", body))
}

// The next two tests find each route by themselves, starting from the requests that this sends.
fn set_up_customer(name: Str) -> Customer {
  coordinator = renew_token(sign_up(name))
  (expert, spare, other) = (sign_up("{name}1"), sign_up("{name}2"), sign_up("{name}3"))
  questions: List<NewQuestion> = [
    NewQuestion { text: "{name}'s test", answer: 11.25 },
    NewQuestion { text: "{name}'s unknown" },
  ]

  // There's a study in each phase, so that every route has one that it works on.
  draft = Plan { coordinator, experts: [expert, spare], title: "{name}'s study", questions }.draft()
  for phase in ["open", "closed"] {
    plan = Plan {
      coordinator,
      experts: [expert, other],
      title: "{name}'s {phase} study",
      questions,
    }

    study = plan.answered([bo_ranges, bo_ranges])
    for at, id in study.expert_ids {
      expect plan.experts[at].get("{study.path}/experts/{id}/estimates").status() == 200
    }

    if phase == "closed" { close_round(coordinator, study.path) }
  }

  spares_place = "{draft.path}/experts/{draft.expert_ids[1]}"
  Customer {
    people: [coordinator, expert],
    leavers: [(spare, coordinator.new_request("DELETE", spares_place, ""))],
  }
}

test "each route keeps one study's people out of another's" with scenarios {
  set_time_limit(5m)

  access_test.run(with_server, set_up_customer, [
    // A coordinator may invite anyone who has an account.
    :shared_input("POST /studies/:study_id/experts", "name"),

    // An expert who is removed still lists their own copies. copies.tests checks that that's all.
    :outlives_removal("GET /studies"),
  ])
}

// This fails if a generated request breaks a rule in state.stet, causes a panic or gets a 500.
test "no sequence of requests breaks a rule" (seed: request_search.Seed) with scenarios {
  request_search.run(with_server, seed, set_up_customer)
}
