// Runs the largest studies that the limits allow through the built server, with real sockets and
// files, and kills the server along the way.
import exec
import json { Json }
import settings
import web

const expert_count = 50
const question_count = 200

data Login is Json { name: Text, password: Text }
data Joined is Json { token: Text }
data Saved is Json { id: Text }
data NewQuestion is Json { text: Text, scale: Text, answer: F64? }
data Question is Json { id: Text, text: Text, unit: Text, scale: Text, answer: F64? }
data Questions is Json { questions: List<Question> }
data Range is Json { low: F64, middle: F64, high: F64 }
data SheetBody is Json { ranges: Map<Text, Range> }
data Score is Json { calibration: F64, weight: F64 }
data PooledUnknown is Json { pooled: Range }
data Results is Json { scores: List<Score>, estimates: List<PooledUnknown> }
data Shifts is Json { shifts: List<Results> }

// Starts the server, and waits until it says that it's ready.
fn start() -> exec.Child {
  program = settings.program("PROGRAM") else panic("PROGRAM isn't set")
  options = exec.Start { output: :pipe, error: :inherit, overrides: exec.any_environment() }
  :started(server) = exec.start(program, options) else panic("the server didn't start")
  if Exec.stream(server, :output)?.next() is none { panic("the server didn't start") }
  server
}

fn sign_up(name: Str) -> web.Client {
  url = settings.url("URL") else panic("URL isn't set")
  var client = web.Client { site: web.site(url) }
  login = Login { name, password: "a long password" }
  token = client.post_json<Joined>("/join", json.encode(login)).token
  client.auth = web.bearer_from_secret(copy token, url)
  client
}

// The values have all of a float's digits, and a log scale is the slower one to pool.
fn range_for(expert: Int, question: Int) -> Range {
  middle = 100.0 * F64(7 * expert + 3 * question).sin().exp()
  reach = 1.1 + F64(expert) / 7.0
  Range { low: middle / reach, middle, high: middle * reach }
}

// A test's answer is 100. No two experts have it in each interval as often, and they're all well
// enough calibrated to move the pool, so optimising has the most to do.
fn range_for_optimising(expert: Int, question: Int) -> Range {
  turn = (37 * question + 11 * expert) % (question_count - 1)
  interval = [4 + expert % 10, 100, 185 - expert / 10].count(start => start <= turn)
  reach = 1.1 + F64(expert * 13 % 50) / 7.0
  jitter = 0.4 * F64(7 * expert + 3 * question).sin()
  middle = 100.0 * reach.pow(1.5 - F64(interval) + jitter)
  Range { low: middle / reach, middle, high: middle * reach }
}

fn check_results(results: Results, experts: Int, unknowns: Int) {
  if results.scores.size != experts { panic("an expert is missing") }
  if not results.scores.sum(score => score.weight).is_near(1.0, 1e-12) {
    panic("the weights don't add up")
  }

  if results.estimates.size != unknowns { panic("a question is missing") }
  for estimate in results.estimates {
    Range { low, middle, high } = estimate.pooled
    if not (0.0 < low < middle < high) { panic("a pooled range is out of order") }
  }
}

fn put_json(client: web.Client, study_id: Str, part: Str, body: Str) {
  request = web.Request { method: "PUT", body: :bytes("application/json", body.bytes) }
  _ = client.request("/studies/{study_id}/{part}", request)
}

// Returns the study's id.
fn close_study(
  ann: web.Client,
  experts: [web.Client],
  method: Str,
  test_count: Int,
  range_of: fn(Int, Int) -> Range,
) -> Text {
  id = ann.post_json<Saved>("/studies", `{"title":"Jakarta"}`).id
  put_json(ann, id, "method", method)

  question_ids = List.filled_by(question_count, at => {
    answer: F64? = if at < test_count { 100.0 } else { none }
    question = NewQuestion { text: "🌊".repeat(2_000), scale: "log", answer }
    ann.post_json<Saved>("/studies/{id}/questions", json.encode(question)).id
  })

  _ = ann.post_json<Saved>("/studies/{id}/open", `{}`)
  for number, expert in experts {
    _ = ann.post_json<Saved>(
      "/studies/{id}/experts",
      json.object().put("name", "expert{number}").finish(),
    )

    var ranges = Map<Text, Range>()
    for at, question_id in question_ids { ranges[question_id] = range_of(number, at) }
    put_json(expert, id, "estimates", json.encode(SheetBody { ranges }))
  }

  _ = ann.post_json<Saved>("/studies/{id}/close", `{}`)
  id
}

fn check_shifts(ann: web.Client, id: Str, unknowns: Int) {
  began = Clock.monotonic()
  shifts = ann.get_json<Shifts>("/studies/{id}/shifts").shifts
  took = Clock.monotonic() - began
  Log.line("the shifts took {took}")
  if took > 10s { panic("the shifts took over ten seconds") }
  if shifts.size != expert_count { panic("a shift is missing") }
  for shift in shifts { check_results(shift, expert_count - 1, unknowns) }
}

// Returns the copy's id.
fn copy_study(member: web.Client, id: Str) -> Text {
  began = Clock.monotonic()
  created = member.post_json<Saved>("/studies/{id}/copy", `{"title":"Second try"}`)
  Log.line("the copy took {Clock.monotonic() - began}")
  created.id
}

// A copy has the questions just as its maker is shown them in the original.
fn check_copy(member: web.Client, id: Str, copy_id: Str) {
  copied = member.get_json<Questions>("/studies/{copy_id}/questions")
  if copied.questions.size != question_count { panic("a question wasn't copied") }
  if copied != member.get_json<Questions>("/studies/{id}/questions") { panic("the copy differs") }
}

fn main() {
  var server = start()
  ann = sign_up("ann")
  experts = List.filled_by(expert_count, number => sign_up("expert{number}"))

  id = close_study(ann, experts, `{}`, 10, range_for)
  results = ann.get_json<Results>("/studies/{id}/results")
  check_results(results, expert_count, question_count - 10)

  optimised_id =
    close_study(ann, experts, `{"optimise":true}`, question_count - 1, range_for_optimising)
  optimised = ann.get_json<Results>("/studies/{optimised_id}/results")
  check_results(optimised, expert_count, 1)
  calibrations = optimised.scores.map(score => score.calibration).sorted_by(each => each)
  for at in 1..expert_count {
    if calibrations[at] / calibrations[at - 1] < 1.000001 { panic("two calibrations are alike") }
  }

  (anns_copy, experts_copy) = (copy_study(ann, id), copy_study(experts[0], id))

  _ = exec.stop(server, :kill, 0s)
  server = start()
  check_copy(ann, id, anns_copy)
  check_copy(experts[0], id, experts_copy)
  if ann.get_json<Results>("/studies/{id}/results") != results { panic("the results changed") }
  if ann.get_json<Results>("/studies/{optimised_id}/results") != optimised {
    panic("the optimised results changed")
  }

  check_shifts(ann, id, question_count - 10)
  check_shifts(ann, optimised_id, 1)

  if exec.stop(server, :term, 10s) is not :exited(0) { panic("the server didn't stop cleanly") }
}
