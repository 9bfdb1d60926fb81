// Runs whole studies through the routes, and compares their reports with plain.tests's version.
import json { Json }
import server/scenarios { Reply, TestClient }
import ./classical_model { Quantity }
import ./cutoffs { Method }
import ./distributions { Scale }
import ./figures { is_near }
import ./plain
import ./ranges { Range }
import ./scenes {
  Plan, Row, ask, close_round, closed_study, estimate, open_round, sign_up, with_server,
}

type Step = Int where 1 <= it <= 9  // Small steps make values and answers tie.
data Asked { scale: Scale, answer: Step?, steps: [(Step, Step, Step); 4] }  // steps by expert
type Silent = Int where 0 <= it <= 4  // who gives no ranges, or 4 if everyone does
type Percent = Int where 0 <= it <= 100
type MoreAsked = List<Asked> where it.size <= 5

// On a linear scale it can be negative, which a question on a log scale would refuse.
fn Asked.value(self, steps: Int) -> F64 {
  F64(if @scale == :log { steps } else { steps - 5 })
}

fn Asked.quantity(self) -> Quantity {
  Quantity { scale: @scale, answer: @answer.map(steps => @value(2 * steps)) }
}

fn Asked.row(self, expert: Size) -> Row {
  (a, b, c) = @steps[expert]
  (@value(a), @value(a + b), @value(a + b + c))
}

fn Asked.range(self, expert: Size) -> Range {
  (low, middle, high) = @row(expert)
  Range { low, middle, high }
}

data QuestionBody is Json { text: Text, unit: Text, scale: Scale, answer: F64? }

// Each question starts as a test and is then replaced, and a deleted one comes before it.
fn ask_all(ann: TestClient, study: Str, asked: [Asked]) -> List<Text> {
  List.filled_by(asked.size, at => {
    (spare, id) = (ask(ann, study, "Spare", 1.0), ask(ann, study, "Draft", 2.0))
    Quantity { scale, answer } = asked[at].quantity()
    body = json.encode(QuestionBody { text: "Question {at}", unit: "unit {at}", scale, answer })
    expect ann.put("{study}/questions/{id}", body).status() == 200
    expect ann.delete("{study}/questions/{spare}").status() == 204
    id
  })
}

fn plain_study(asked: [Asked], experts: [Int], method: Method) -> plain.Study {
  sheets = experts.map(expert => asked.map(question => question.range(expert)))
  plain.Study { quantities: asked.map(question => question.quantity()), sheets, method }
}

// `at` is the path of the scores and estimates in the reply. `experts` are those who are counted.
fn expect_report(
  reply: Reply,
  at: Str,
  asked: [Asked],
  ids: [Text],
  experts: [Int],
  method: Method,
) {
  expected = plain_study(asked, experts, method)
  expect is_near(reply, "{at}cutoff_used", expected.cutoff_used())
  expect reply.json_at("{at}cutoff_met") == "{expected.is_cutoff_met()}"
  expect reply.int_at("{at}scores.size") == experts.size
  for i, score in expected.scores() {
    path = "{at}scores.{i}"
    expect reply.text_at("{path}.expert.name") == "expert{experts[i]}"
    expect is_near(reply, "{path}.weight", score.weight)
    expect (reply.json_at("{path}.weight") == "0") == (score.weight == 0.0)
    expect_score(reply, path, score)
  }

  expect_pool(reply, at, asked, ids, expected)
}

fn expect_pool(reply: Reply, at: Str, asked: [Asked], ids: [Text], expected: plain.Study) {
  expect_score(reply, "{at}pool_score", expected.pool_score())
  expect reply.int_at("{at}estimates.size") == unknowns_in(asked).size
  for i, question in unknowns_in(asked) {
    expect reply.text_at("{at}estimates.{i}.question") == ids[question]
    expect has_values(reply, "{at}estimates.{i}.pooled", expected.pooled(question))
  }
}

fn expect_score(reply: Reply, path: Str, score: plain.Score) {
  expect is_near(reply, "{path}.calibration", score.calibration)
  expect is_near(reply, "{path}.information", score.information)
  for k, name in ["up_to_low", "low_to_middle", "middle_to_high", "above_high"] {
    expect reply.int_at("{path}.intervals.{name}") == score.counts[k]
  }
}

fn unknowns_in(asked: [Asked]) -> List<Int> {
  List.filled_by(asked.size, at => at).filter(at => asked[at].answer is none)
}

fn has_values(reply: Reply, path: Str, values: [F64]) -> Bool {
  every at, name in ["low", "middle", "high"] { is_near(reply, "{path}.{name}", values[at]) }
}

// Four experts are invited, in another order than they joined or submit in.
fn check_study(asked: [Asked], silent: Silent, method: Method) {
  // Another study's rows are in the same tables, and Ann coordinates both.
  ann = closed_study().ann
  clients = List.filled_by(4, expert => sign_up("expert{expert}"))
  invited = [2, 0, 3, 1]
  experts = invited.map(expert => clients[expert])
  built = Plan { coordinator: ann, experts, method: json.encode(method), questions: [] }.draft()
  study = built.path
  expert_ids = Map.of_pairs(List.filled_by(4, at => (invited[at], built.expert_ids[at])))
  ids = ask_all(ann, study, asked)
  open_round(ann, study)

  var sent = Map<Int, Text>()
  for expert in reverse 0..4 {
    if expert == silent { continue }
    rows = asked.map(question => question.row(expert))
    sent[expert] = estimate(clients[expert], study, rows).body
  }

  close_round(ann, study)
  counted = invited.filter(expert => expert != silent)
  (results, shifts) = (ann.get("{study}/results"), ann.get("{study}/shifts"))
  expect_report(results, "", asked, ids, counted, method)
  equal = plain.Study { ..plain_study(asked, counted, Method {}), has_equal_weights: true }
  expect_pool(results, "equal_weights.", asked, ids, equal)
  for i, question in unknowns_in(asked) {
    for at in ["", "equal_weights."] {
      expect results.text_at("{at}estimates.{i}.text") == "Question {question}"
      expect results.text_at("{at}estimates.{i}.unit") == "unit {question}"
    }
  }

  expect shifts.int_at("shifts.size") == counted.size
  for at, expert in counted {
    expect ann.get("{study}/experts/{expert_ids[expert]}/estimates").body == sent[expert]

    others = counted.filter(other => other != expert)
    expect shifts.text_at("shifts.{at}.without.id") == expert_ids[expert]
    expect_report(shifts, "shifts.{at}.", asked, ids, others, method)
    for i, question in unknowns_in(asked) {
      from = plain_study(asked, counted, method).pooled(question)
      to = plain_study(asked, others, method).pooled(question)
      moved = List.filled_by(3, k => to[k] - from[k])
      expect has_values(shifts, "shifts.{at}.estimates.{i}.shift", moved)
    }
  }
}

test "tests and unknowns that alternate each keep their own figures" with scenarios {
  asked = [
    Asked { scale: :log, answer: none, steps: [(1, 2, 3), (9, 1, 1), (2, 7, 9), (4, 4, 1)] },
    Asked { scale: :linear, answer: 3, steps: [(2, 3, 4), (1, 1, 1), (6, 2, 9), (1, 9, 2)] },
    Asked { scale: :linear, answer: none, steps: [(5, 1, 2), (1, 8, 3), (3, 3, 3), (9, 9, 9)] },
    Asked { scale: :log, answer: 7, steps: [(9, 6, 2), (3, 5, 6), (1, 2, 8), (8, 3, 7)] },
    Asked { scale: :linear, answer: 1, steps: [(1, 1, 5), (4, 2, 2), (1, 3, 1), (2, 6, 4)] },
    Asked { scale: :log, answer: none, steps: [(7, 7, 2), (1, 1, 9), (5, 2, 6), (2, 1, 1)] },
  ]

  silent = each(0..=4)
  method = Method { cutoff: each(0.0, 0.1, 1.0), optimise: each(false, true) }
  with_server(() => check_study(asked, silent, method))
}

test "any small study's results and shifts match the plain version" (
  before: MoreAsked,
  one: Asked,
  other: Asked,
  answer: Step,
  silent: Silent,
  percent: Percent?,
  optimise: Bool,
) with scenarios {
  // It ends with an unknown and a test, in either order, so that it can open.
  last = Asked { ..other, answer: if one.answer is none { answer } else { none } }
  method = Method { cutoff: F64(percent else 0) / 100.0, optimise }
  with_server(() => check_study(before + [one, last], silent, method))
}
