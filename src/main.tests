// These tests run the real server on a simulated network, disk and clock.
import server/access_test { Customer }
import server/request_search
import server/scenarios { anonymous, kill, start }
import ./scenes { log_in, sign_up }

fn with_server(scene: fn()) { scenarios.run(main, scene) }

test "a new study is a draft, and is saved once for each idempotency key" with scenarios {
  with_server(() => {
    ann = sign_up("ann").with_header("idempotency-key", "k")
    created = ann.post("/studies", `{"title":"Jakarta"}`)
    expect created.status() == 201 and created.text_at("phase") == "draft"

    kill()
    start([])
    expect ann.post("/studies", `{"title":"Jakarta"}`).text_at("id") == created.text_at("id")
  })
}

test "a study needs an account and a title" with scenarios {
  with_server(() => {
    expect anonymous().post("/studies", `{"title":"Jakarta"}`).status() == 401
    expect sign_up("ann").post("/studies", `{"title":" "}`).status() == 400
  })
}

// The next two tests find each route by themselves, starting from the requests that this sends.
fn set_up_customer(name: Str) -> Customer {
  (coordinator, spare) = (sign_up(name), log_in(name))
  Customer { people: [coordinator], leavers: [(spare, spare.new_request("POST", "/logout", ""))] }
}

test "each route keeps one study's people out of another's" with scenarios {
  set_time_limit(5m)
  access_test.run(with_server, set_up_customer)
}

// This fails if a generated request breaks a rule in state.stet, causes a panic or gets a 500.
test "no sequence of requests breaks a rule" (seed: request_search.Seed) with scenarios {
  request_search.run(with_server, seed, set_up_customer)
}
