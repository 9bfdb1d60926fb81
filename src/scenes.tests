// What the tests of the routes share: single steps, a Plan for a whole study, and README.md's
// example at each stage. The steps take a study as its path. figures.tests reads the reports.
import json
import server/scenarios { Reply, TestClient, anonymous, as_user }
import ./main
import ./ranges { Range }

// ## Single steps

pub fn with_server(scene: fn()) { scenarios.run(main.main, scene) }

pub fn sign_up(name: Str) -> TestClient {
  as_user(name).with_login(anonymous().post("/join", "name={name}&password={name}+password", :form))
}

pub fn with_key(client: TestClient, key: Str = "k") -> TestClient {
  client.with_header("idempotency-key", key)
}

// A refusal's status and code, as in "409 closed".
pub fn refusal(reply: Reply) -> Text { "{reply.status()} {reply.text_at("error")}" }

pub fn create_study(coordinator: TestClient, title: Str = "Jakarta") -> Text {
  created = coordinator.post("/studies", json.object().put("title", title).finish())
  "/studies/{created.text_at("id")}"
}

pub fn copy_study(member: TestClient, study: Str, title: Str = "Second try") -> Text {
  created = member.post("{study}/copy", json.object().put("title", title).finish())
  "/studies/{created.text_at("id")}"
}

// Returns the expert's id.
pub fn invite(coordinator: TestClient, study: Str, expert: TestClient) -> Text {
  coordinator.post("{study}/experts", json.object().put("name", expert.name).finish()).text_at("id")
}

// A question with an answer is a test.
pub data NewQuestion { text: Text, unit: Text? = none, answer: F64? = none }
pub NewQuestion is json.Json

// Returns the question's id.
pub fn ask(
  coordinator: TestClient,
  study: Str,
  text: Str,
  answer: F64? = none,
  unit: Text? = none,
) -> Text {
  body = json.encode(NewQuestion { text, unit, answer })
  coordinator.post("{study}/questions", body).text_at("id")
}

pub fn open_round(coordinator: TestClient, study: Str) {
  opened = coordinator.post("{study}/open", "")
  expect opened.status() == 200 and opened.text_at("phase") == "open"
}

pub fn close_round(coordinator: TestClient, study: Str) {
  closed = coordinator.post("{study}/close", "")
  expect closed.status() == 200 and closed.text_at("phase") == "closed"
}

// A low, a middle and a high.
pub type Row = (F64, F64, F64)

// Gives a range for each of the study's questions, in order.
pub fn estimate(expert: TestClient, study: Str, rows: [Row]) -> Reply {
  expert.put("{study}/estimates", estimates_body(expert, study, rows))
}

data SheetBody is json.Json { ranges: Map<Text, Range> }

pub fn estimates_body(reader: TestClient, study: Str, rows: [Row]) -> Text {
  listed = reader.get("{study}/questions")
  var ranges = Map<Text, Range>()
  for at, (low, middle, high) in rows {
    ranges[listed.text_at("questions.{at}.id")] = Range { low, middle, high }
  }

  json.encode(SheetBody { ranges })
}

// ## A whole study

pub data Plan {
  coordinator: TestClient,
  experts: List<TestClient>,  // in the order that they're invited
  title: Text = "Jakarta",
  method: Text? = none,  // the body that sets it
  questions: List<NewQuestion> = example_questions,
}

// The ids are in the plan's order.
pub data BuiltStudy {
  coordinator: TestClient,
  path: Text,
  expert_ids: List<Text>,
  question_ids: List<Text>,
}

// The coordinator's read of a part of the study, such as "results".
pub fn BuiltStudy.get(self, part: Str) -> Reply { @coordinator.get("{@path}/{part}") }

pub fn Plan.draft(self) -> BuiltStudy {
  path = create_study(@coordinator, @title)
  if @method is some(body) {
    expect @coordinator.put("{path}/method", body).status() == 200
  }

  expert_ids = @experts.map(expert => invite(@coordinator, path, expert))
  question_ids = @questions.map(each => ask(@coordinator, path, each.text, each.answer, each.unit))
  BuiltStudy { coordinator: @coordinator, path, expert_ids, question_ids }
}

// `sheets` is by expert. One whose sheet is empty or missing gives no ranges.
pub fn Plan.answered(self, sheets: [List<Row>]) -> BuiltStudy {
  study = @draft()
  open_round(@coordinator, study.path)
  for at, rows in sheets {
    if not rows.is_empty() {
      expect estimate(@experts[at], study.path, rows).status() == 200
    }
  }

  study
}

pub fn Plan.closed(self, sheets: [List<Row>]) -> BuiltStudy {
  study = @answered(sheets)
  close_round(@coordinator, study.path)
  study
}

// ## README.md's example

const example_questions: List<NewQuestion> = [
  NewQuestion { text: "How far did the test well sink last year?", unit: "cm", answer: 11.25 },
  NewQuestion { text: "How far will it sink by 2035?", unit: "cm" },
]

pub const bo_ranges = [(9.0, 11.0, 14.0), (20.0, 40.0, 70.0)]
pub const cy_ranges = [(1.0, 3.0, 9.0), (5.0, 15.0, 30.0)]

// Signs up Ann to coordinate, and these experts.
pub fn new_plan(experts: [Str] = ["bo", "cy"]) -> Plan {
  Plan { coordinator: sign_up("ann"), experts: experts.map(name => sign_up(name)) }
}

// Ann coordinates, and has invited Bo and Cy. The test is the first question.
pub data Scene {
  ann: TestClient,
  bo: TestClient,
  cy: TestClient,
  bo_id: Text,
  study: Text,
  test_id: Text,
  unknown_id: Text,
}

fn scene_of(build: fn(Plan) -> BuiltStudy) -> Scene {
  plan = new_plan()
  study = build(plan)
  Scene {
    ann: plan.coordinator,
    bo: plan.experts[0],
    cy: plan.experts[1],
    bo_id: study.expert_ids[0],
    study: study.path,
    test_id: study.question_ids[0],
    unknown_id: study.question_ids[1],
  }
}

pub fn draft_study() -> Scene { scene_of(plan => plan.draft()) }
pub fn open_study() -> Scene { scene_of(plan => plan.answered([])) }

// The round is still open, and both experts have given their ranges.
pub fn answered_study() -> Scene { scene_of(plan => plan.answered([bo_ranges, cy_ranges])) }
pub fn closed_study() -> Scene { scene_of(plan => plan.closed([bo_ranges, cy_ranges])) }
