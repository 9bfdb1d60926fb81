// Steps that the tests of the routes share. A study is passed around as its path.
import json
import server/scenarios { Reply, TestClient, anonymous, as_user }
import ./main

pub fn with_server(scene: fn()) { scenarios.run(main.main, scene) }

pub fn sign_up(name: Str) -> TestClient {
  as_user(name).with_login(anonymous().post("/join", "name={name}&password={name}+password", :form))
}

// A refusal's status and code, as in "409 closed".
pub fn refusal(reply: Reply) -> Text { "{reply.status()} {reply.text_at("error")}" }

pub fn create_study(coordinator: TestClient, title: Str = "Jakarta") -> Text {
  created = coordinator.post("/studies", json.object().put("title", title).finish())
  "/studies/{created.text_at("id")}"
}

// Returns the expert's id.
pub fn invite(coordinator: TestClient, study: Str, expert: TestClient) -> Text {
  coordinator.post("{study}/experts", json.object().put("name", expert.name).finish()).text_at("id")
}
