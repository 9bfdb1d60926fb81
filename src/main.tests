// These tests run the real server on a simulated network, disk and clock.
import server/access_test { Customer }
import server/request_search
import server/scenarios
import ./scenes { ask, create_study, invite, sign_up, with_server }

// The next two tests find each route by themselves, starting from the requests that this sends.
fn set_up_customer(name: Str) -> Customer {
  (coordinator, expert, spare) = (sign_up(name), sign_up("{name}1"), sign_up("{name}2"))
  study = create_study(coordinator, "{name}'s study")
  _ = invite(coordinator, study, expert)
  spare_id = invite(coordinator, study, spare)
  _ = ask(coordinator, study, "{name}'s test", 11.25)
  _ = ask(coordinator, study, "{name}'s unknown")

  Customer {
    people: [coordinator, expert],
    leavers: [(spare, coordinator.new_request("DELETE", "{study}/experts/{spare_id}", ""))],
  }
}

test "each route keeps one study's people out of another's" with scenarios {
  set_time_limit(5m)

  // A coordinator may invite anyone who has an account.
  access_test.run(with_server, set_up_customer, [
    :shared_input("POST /studies/:study_id/experts", "name"),
  ])
}

// This fails if a generated request breaks a rule in state.stet, causes a panic or gets a 500.
test "no sequence of requests breaks a rule" (seed: request_search.Seed) with scenarios {
  request_search.run(with_server, seed, set_up_customer)
}
