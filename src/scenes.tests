// Steps that the tests of the routes share. A study is passed around as its path.
import json
import server/scenarios { Reply, TestClient, anonymous, as_user }
import ./main
import ./ranges { Range }

pub fn with_server(scene: fn()) { scenarios.run(main.main, scene) }

pub fn sign_up(name: Str) -> TestClient {
  as_user(name).with_login(anonymous().post("/join", "name={name}&password={name}+password", :form))
}

pub fn with_key(client: TestClient, key: Str = "k") -> TestClient {
  client.with_header("idempotency-key", key)
}

// A refusal's status and code, as in "409 closed".
pub fn refusal(reply: Reply) -> Text { "{reply.status()} {reply.text_at("error")}" }

pub fn create_study(coordinator: TestClient, title: Str = "Jakarta") -> Text {
  created = coordinator.post("/studies", json.object().put("title", title).finish())
  "/studies/{created.text_at("id")}"
}

pub fn copy_study(member: TestClient, study: Str, title: Str = "Second try") -> Text {
  created = member.post("{study}/copy", json.object().put("title", title).finish())
  "/studies/{created.text_at("id")}"
}

// Returns the expert's id.
pub fn invite(coordinator: TestClient, study: Str, expert: TestClient) -> Text {
  coordinator.post("{study}/experts", json.object().put("name", expert.name).finish()).text_at("id")
}

// A question with an answer is a test. Returns its id.
pub fn ask(coordinator: TestClient, study: Str, text: Str, answer: F64? = none) -> Text {
  body = json.encode(NewQuestion { text, answer })
  coordinator.post("{study}/questions", body).text_at("id")
}

data NewQuestion is json.Json { text: Text, answer: F64? }

// Ann coordinates, and has invited Bo and Cy. The test is the first question.
pub data Scene {
  ann: TestClient,
  bo: TestClient,
  cy: TestClient,
  bo_id: Text,
  study: Text,
  test_id: Text,
  unknown_id: Text,
}

pub fn draft_study() -> Scene {
  (ann, bo, cy) = (sign_up("ann"), sign_up("bo"), sign_up("cy"))
  study = create_study(ann)
  bo_id = invite(ann, study, bo)
  _ = invite(ann, study, cy)
  test_id = ask(ann, study, "How far did Pluit sink in 2010?", 11.25)
  unknown_id = ask(ann, study, "How far will it sink by 2050?")
  Scene { ann, bo, cy, bo_id, study, test_id, unknown_id }
}

pub fn open_study() -> Scene {
  scene = draft_study()
  expect scene.ann.post("{scene.study}/open", "").text_at("phase") == "open"
  scene
}

// Gives a range for each of the study's questions, in order.
pub fn estimate(expert: TestClient, study: Str, rows: [(F64, F64, F64)]) -> Reply {
  expert.put("{study}/estimates", estimates_body(expert, study, rows))
}

data Estimates is json.Json { ranges: Map<Text, Range> }

pub fn estimates_body(reader: TestClient, study: Str, rows: [(F64, F64, F64)]) -> Text {
  listed = reader.get("{study}/questions")
  var ranges = Map<Text, Range>()
  for at, (low, middle, high) in rows {
    ranges[listed.text_at("questions.{at}.id")] = Range { low, middle, high }
  }

  json.encode(Estimates { ranges })
}

pub const bo_ranges = [(5.0, 10.0, 15.0), (20.0, 40.0, 70.0)]
pub const cy_ranges = [(1.0, 2.0, 3.0), (90.0, 95.0, 100.0)]

// The round is still open, and both experts have given their ranges.
pub fn answered_study() -> Scene {
  scene = open_study()
  expect estimate(scene.bo, scene.study, bo_ranges).status() == 200
  expect estimate(scene.cy, scene.study, cy_ranges).status() == 200
  scene
}

pub fn closed_study() -> Scene {
  scene = answered_study()
  expect scene.ann.post("{scene.study}/close", "").text_at("phase") == "closed"
  scene
}
