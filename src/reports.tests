import tasks
import server/scenarios { Reply, TestClient, power_loss, start }
import ./cutoffs { Method }
import ./distributions { Scale }
import ./figures { is_near, pooled, weights }
import ./plain
import ./ranges { Range }
import ./scenes {
  BuiltStudy, Plan, Row, Scene, answered_study, ask, bo_ranges, close_round, closed_study,
  cy_ranges, draft_study, estimate, estimates_body, invite, new_plan, open_round, refusal, sign_up,
  with_server,
}

// Its figures come from the same reference as those in panel.tests.
fn reference_study() -> BuiltStudy {
  new_plan()
    .closed([[(5.0, 10.0, 15.0), (20.0, 40.0, 70.0)], [(1.0, 2.0, 3.0), (90.0, 95.0, 100.0)]])
}

test "a closed study has each expert's score, and a pooled range for each unknown" with scenarios {
  with_server(() => {
    study = reference_study()
    results = study.get("results")
    expect results.text_at("scores.0.expert.name") == "bo"
    expect results.int_at("scores.0.intervals.middle_to_high") == 1
    expect results.int_at("scores.1.intervals.above_high") == 1
    expect is_near(results, "scores.0.weight", 0.474151922495)
    expect is_near(results, "scores.1.weight", 0.525848077505)

    expect results.int_at("estimates.size") == 1
    expect results.text_at("estimates.0.question") == study.question_ids[1]
    expect is_near(results, "estimates.0.pooled.low", 22.1439958477)
    expect is_near(results, "estimates.0.pooled.middle", 90.2249330574)
    expect is_near(results, "estimates.0.pooled.high", 99.6096675524)

    power_loss()
    start([])
    expect study.get("results").body == results.body
  })
}

test "README.md's example has the figures that it gives" with scenarios {
  with_server(() => {
    Scene { ann, study, .. } = closed_study()
    results = ann.get("{study}/results")
    expect weights(results) == "0.902908, 0.097092"
    expect pooled(results) == "9.868936, 37.809217, 69.694021"
  })
}

// Cy's weight is about 1e-24, so the figures are nearly Bo's. They come from a 420-digit reference.
test "a vast range with almost no weight leaves the pooled range near the other's" with scenarios {
  with_server(() => {
    Scene { ann, bo, cy, study, .. } = draft_study()
    for _ in 1..20 { _ = ask(ann, study, "How far did it sink?", 11.25) }
    open_round(ann, study)

    var from_bo = List.filled_by(21, at => (5.0, F64(10 + at % 2 * 2), 15.0))
    var from_cy = List.filled(21, (1.0, 2.0, 3.0))
    from_bo[1] = (20.0, 40.0, 70.0)
    from_cy[1] = (-1e18, 0.0, 1e18)
    expect estimate(bo, study, from_bo).status() == 200
    expect estimate(cy, study, from_cy).status() == 200
    close_round(ann, study)

    results = ann.get("{study}/results")
    expect is_near(results, "estimates.0.pooled.low", 19.9999763547)
    expect is_near(results, "estimates.0.pooled.middle", 40.0)
    expect is_near(results, "estimates.0.pooled.high", 70.0000236453)
  })
}

test "beside an expert who misses every test, the pool is the other's range" with scenarios {
  with_server(() => {
    Scene { ann, bo, cy, study, .. } = draft_study()
    for _ in 1..10 { _ = ask(ann, study, "How far did it sink?", 11.25) }
    open_round(ann, study)

    // Bo is well calibrated, and Cy misses all ten tests.
    var from_bo = List.filled_by(11, at => (5.0, F64(10 + at % 2 * 2), 15.0))
    from_bo[1] = (20.0, 40.0, 70.0)
    expect estimate(bo, study, from_bo).status() == 200
    expect estimate(cy, study, [(1.0, 3.0, 9.0); 11]).status() == 200
    close_round(ann, study)

    expect pooled(ann.get("{study}/results")) == "20.000000, 40.000000, 70.000000"
  })
}

test "only the coordinator closes the round" with scenarios {
  with_server(() => {
    Scene { ann, bo, study, .. } = answered_study()
    expect refusal(bo.post("{study}/close", "")) == "403 not_coordinator"
    expect ann.get(study).text_at("phase") == "open"
  })
}

const bo_weight = 0.902907977732  // in README.md's example, worked out separately to 40 digits

test "closing takes two submissions, and leaves out anyone who gave none" with scenarios {
  with_server(() => {
    Scene { ann, cy, study, .. } = draft_study()
    di = sign_up("di")
    _ = invite(ann, study, di)
    expect refusal(ann.post("{study}/close", "")) == "409 not_open"

    open_round(ann, study)
    _ = estimate(di, study, bo_ranges)
    expect refusal(ann.post("{study}/close", "")) == "409 too_few_experts"

    _ = estimate(cy, study, cy_ranges)
    close_round(ann, study)
    results = ann.get("{study}/results")
    expect results.int_at("scores.size") == 2 and results.text_at("scores.1.expert.name") == "di"
    expect is_near(results, "scores.1.weight", bo_weight)
  })
}

test "a closed study refuses changes" with scenarios {
  with_server(() => {
    Scene { ann, bo, bo_id, study, .. } = closed_study()
    _ = sign_up("di")
    expect refusal(estimate(bo, study, cy_ranges)) == "409 closed"
    expect refusal(ann.post("{study}/experts", `{"name":"di"}`)) == "409 closed"
    expect refusal(ann.delete("{study}/experts/{bo_id}")) == "409 closed"
    expect refusal(ann.post("{study}/close", "")) == "409 closed"
    expect refusal(ann.post("{study}/open", "")) == "409 locked"
    expect refusal(ann.delete(study)) == "409 closed"
  })
}

test "ranges that arrive as the round closes are either counted or refused" with scenarios {
  with_server(() => {
    Scene { ann, bo, study, .. } = answered_study()
    body = estimates_body(bo, study, cy_ranges)
    statuses = simulate(only: [], () => tasks.map_index(2, i => {
      if i == 0 {
        ann.post("{study}/close", "").status()
      } else {
        bo.put("{study}/estimates", body).status()
      }
    }))

    expect statuses == [200, 200] or statuses == [200, 409]
    expected = if statuses[1] == 200 { 0.5 } else { bo_weight }
    expect is_near(ann.get("{study}/results"), "scores.0.weight", expected)
  })
}

test "a shift is how far each pooled value moves without the expert" with scenarios {
  with_server(() => {
    study = reference_study()
    shifts = study.get("shifts")
    expect shifts.int_at("shifts.size") == 2 and shifts.text_at("shifts.0.without.name") == "bo"
    expect shifts.text_at("shifts.0.estimates.0.question") == study.question_ids[1]
    expect shifts.json_at("shifts.0.estimates.0.pooled") == `{"low":90,"middle":95,"high":100}`
    expect is_near(shifts, "shifts.0.estimates.0.shift.low", 90.0 - 22.1439958477)
    expect is_near(shifts, "shifts.1.estimates.0.shift.middle", 40.0 - 90.2249330574)
    expect is_near(shifts, "shifts.1.estimates.0.shift.high", 70.0 - 99.6096675524)
  })
}

test "the result without an expert is that of a study in which they gave nothing" with scenarios {
  with_server(() => {
    method = each(`{}`, `{"cutoff":0.2}`, `{"cutoff":0.9}`, `{"optimise":true}`)
    plan = Plan { ..new_plan(["bo", "cy", "di"]), method }
    sheets: List<List<Row>> = [bo_ranges, cy_ranges, [(-50.0, 12.0, 80.0), (0.0, 50.0, 300.0)]]

    shifts = plan.closed(sheets).get("shifts")
    for at, expert in plan.experts {
      var others = copy sheets
      others[at] = []
      results = plan.closed(others).get("results")
      expect shifts.text_at("shifts.{at}.without.name") == expert.name
      for part in ["scores", "estimates.0.pooled", "cutoff_used", "cutoff_met", "pool_score"] {
        expect shifts.json_at("shifts.{at}.{part}") == results.json_at(part)
      }
    }
  })
}

// ## Whole studies against the plain version

type Step = Int where 1 <= it <= 9  // Small steps make values and answers tie.
data Asked { scale: Scale, answer: Step?, steps: [(Step, Step, Step); 4] }  // steps by expert
type Silent = Int where 0 <= it <= 4  // who gives no ranges, or 4 if everyone does
type Percent = Int where 0 <= it <= 100
type MoreAsked = List<Asked> where it.size <= 5

// On a linear scale it can be negative, which a question on a log scale would refuse.
fn Asked.value(self, steps: Int) -> F64 {
  F64(if @scale == :log { steps } else { steps - 5 })
}

fn Asked.quantity(self) -> Quantity {
  Quantity { scale: @scale, answer: @answer.map(steps => @value(2 * steps)) }
}

fn Asked.row(self, expert: Size) -> Row {
  (a, b, c) = @steps[expert]
  (@value(a), @value(a + b), @value(a + b + c))
}

fn Asked.range(self, expert: Size) -> Range {
  (low, middle, high) = @row(expert)
  Range { low, middle, high }
}

data QuestionBody is Json { text: Text, unit: Text, scale: Scale, answer: F64? }

// Each question starts as a test and is then replaced, and a deleted one comes before it.
fn ask_all(ann: TestClient, study: Str, asked: [Asked]) -> List<Text> {
  List.filled_by(asked.size, at => {
    (spare, id) = (ask(ann, study, "Spare", 1.0), ask(ann, study, "Draft", 2.0))
    Quantity { scale, answer } = asked[at].quantity()
    body = json.encode(QuestionBody { text: "Question {at}", unit: "unit {at}", scale, answer })
    expect ann.put("{study}/questions/{id}", body).status() == 200
    expect ann.delete("{study}/questions/{spare}").status() == 204
    id
  })
}

fn plain_study(asked: [Asked], experts: [Int], method: Method) -> plain.Study {
  sheets = experts.map(expert => asked.map(question => question.range(expert)))
  plain.Study { quantities: asked.map(question => question.quantity()), sheets, method }
}

// `at` is the path of the scores and estimates in the reply. `experts` are those who are counted.
fn expect_report(
  reply: Reply,
  at: Str,
  asked: [Asked],
  ids: [Text],
  experts: [Int],
  method: Method,
) {
  expected = plain_study(asked, experts, method)
  expect is_near(reply, "{at}cutoff_used", expected.cutoff_used())
  expect reply.json_at("{at}cutoff_met") == "{expected.is_cutoff_met()}"
  expect reply.int_at("{at}scores.size") == experts.size
  for i, score in expected.scores() {
    path = "{at}scores.{i}"
    expect reply.text_at("{path}.expert.name") == "expert{experts[i]}"
    expect is_near(reply, "{path}.weight", score.weight)
    expect (reply.json_at("{path}.weight") == "0") == (score.weight == 0.0)
    expect_score(reply, path, score)
  }

  expect_pool(reply, at, asked, ids, expected)
}

fn expect_pool(reply: Reply, at: Str, asked: [Asked], ids: [Text], expected: plain.Study) {
  expect_score(reply, "{at}pool_score", expected.pool_score())
  expect reply.int_at("{at}estimates.size") == unknowns_in(asked).size
  for i, question in unknowns_in(asked) {
    expect reply.text_at("{at}estimates.{i}.question") == ids[question]
    expect has_values(reply, "{at}estimates.{i}.pooled", expected.pooled(question))
  }
}

fn expect_score(reply: Reply, path: Str, score: plain.Score) {
  expect is_near(reply, "{path}.calibration", score.calibration)
  expect is_near(reply, "{path}.information", score.information)
  for k, name in ["up_to_low", "low_to_middle", "middle_to_high", "above_high"] {
    expect reply.int_at("{path}.intervals.{name}") == score.counts[k]
  }
}

fn unknowns_in(asked: [Asked]) -> List<Int> {
  List.filled_by(asked.size, at => at).filter(at => asked[at].answer is none)
}

fn has_values(reply: Reply, path: Str, values: [F64]) -> Bool {
  every at, name in ["low", "middle", "high"] { is_near(reply, "{path}.{name}", values[at]) }
}

// Four experts are invited, in another order than they joined or submit in.
fn check_study(asked: [Asked], silent: Silent, method: Method) {
  // Another study's rows are in the same tables, and Ann coordinates both.
  ann = closed_study().ann
  clients = List.filled_by(4, expert => sign_up("expert{expert}"))
  invited = [2, 0, 3, 1]
  experts = invited.map(expert => clients[expert])
  built = Plan { coordinator: ann, experts, method: json.encode(method), questions: [] }.draft()
  study = built.path
  expert_ids = Map.of_pairs(List.filled_by(4, at => (invited[at], built.expert_ids[at])))
  ids = ask_all(ann, study, asked)
  open_round(ann, study)

  var sent = Map<Int, Text>()
  for expert in reverse 0..4 {
    if expert == silent { continue }
    rows = asked.map(question => question.row(expert))
    sent[expert] = estimate(clients[expert], study, rows).body
  }

  close_round(ann, study)
  counted = invited.filter(expert => expert != silent)
  (results, shifts) = (ann.get("{study}/results"), ann.get("{study}/shifts"))
  expect_report(results, "", asked, ids, counted, method)
  equal = plain.Study { ..plain_study(asked, counted, Method {}), has_equal_weights: true }
  expect_pool(results, "equal_weights.", asked, ids, equal)
  for i, question in unknowns_in(asked) {
    for at in ["", "equal_weights."] {
      expect results.text_at("{at}estimates.{i}.text") == "Question {question}"
      expect results.text_at("{at}estimates.{i}.unit") == "unit {question}"
    }
  }

  expect shifts.int_at("shifts.size") == counted.size
  for at, expert in counted {
    expect ann.get("{study}/experts/{expert_ids[expert]}/estimates").body == sent[expert]

    others = counted.filter(other => other != expert)
    expect shifts.text_at("shifts.{at}.without.id") == expert_ids[expert]
    expect_report(shifts, "shifts.{at}.", asked, ids, others, method)
    for i, question in unknowns_in(asked) {
      from = plain_study(asked, counted, method).pooled(question)
      to = plain_study(asked, others, method).pooled(question)
      moved = List.filled_by(3, k => to[k] - from[k])
      expect has_values(shifts, "shifts.{at}.estimates.{i}.shift", moved)
    }
  }
}

test "tests and unknowns that alternate each keep their own figures" with scenarios {
  asked = [
    Asked { scale: :log, answer: none, steps: [(1, 2, 3), (9, 1, 1), (2, 7, 9), (4, 4, 1)] },
    Asked { scale: :linear, answer: 3, steps: [(2, 3, 4), (1, 1, 1), (6, 2, 9), (1, 9, 2)] },
    Asked { scale: :linear, answer: none, steps: [(5, 1, 2), (1, 8, 3), (3, 3, 3), (9, 9, 9)] },
    Asked { scale: :log, answer: 7, steps: [(9, 6, 2), (3, 5, 6), (1, 2, 8), (8, 3, 7)] },
    Asked { scale: :linear, answer: 1, steps: [(1, 1, 5), (4, 2, 2), (1, 3, 1), (2, 6, 4)] },
    Asked { scale: :log, answer: none, steps: [(7, 7, 2), (1, 1, 9), (5, 2, 6), (2, 1, 1)] },
  ]

  silent = each(0..=4)
  method = Method { cutoff: each(0.0, 0.1, 1.0), optimise: each(false, true) }
  with_server(() => check_study(asked, silent, method))
}

test "any small study's results and shifts match the plain version" (
  before: MoreAsked,
  one: Asked,
  other: Asked,
  answer: Step,
  silent: Silent,
  percent: Percent?,
  optimise: Bool,
) with scenarios {
  // It ends with an unknown and a test, in either order, so that it can open.
  last = Asked { ..other, answer: if one.answer is none { answer } else { none } }
  method = Method { cutoff: F64(percent else 0) / 100.0, optimise }
  with_server(() => check_study(before + [one, last], silent, method))
}
