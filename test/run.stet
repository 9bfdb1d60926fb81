// Runs the largest study that the limits allow through the built server, with real sockets and
// files, and kills the server along the way.
import exec
import json { Json }
import settings
import web

const expert_count = 50
const question_count = 200
const test_count = 10

data Login is Json { name: Text, password: Text }
data Joined is Json { token: Text }
data Saved is Json { id: Text }
data NewQuestion is Json { text: Text, scale: Text, answer: F64? }
data Range is Json { low: F64, middle: F64, high: F64 }
data Estimates is Json { ranges: Map<Text, Range> }
data Score is Json { weight: F64 }
data Estimate is Json { pooled: Range }
data Results is Json { scores: List<Score>, estimates: List<Estimate> }
data Shifts is Json { shifts: List<Results> }

// Starts the server, and waits until it says that it's ready.
fn start() -> exec.Child {
  program = settings.program("PROGRAM") else panic("PROGRAM isn't set")
  options = exec.Start { output: :pipe, error: :inherit, overrides: exec.any_environment() }
  :started(server) = exec.start(program, options) else panic("the server didn't start")
  if Exec.stream(server, :output)?.next() is none { panic("the server didn't start") }
  server
}

fn sign_up(name: Str) -> web.Client {
  url = settings.url("URL") else panic("URL isn't set")
  var client = web.Client { site: web.site(url) }
  login = Login { name, password: "a long password" }
  token = client.post_json<Joined>("/join", json.encode(login)).token
  client.auth = web.bearer_from_secret(copy token, url)
  client
}

// The values have all of a float's digits, and a log scale is the slower one to pool.
fn range_for(expert: Int, question: Int) -> Range {
  middle = 100.0 * F64(7 * expert + 3 * question).sin().exp()
  reach = 1.1 + F64(expert) / 7.0
  Range { low: middle / reach, middle, high: middle * reach }
}

fn check_results(results: Results, experts: Int) {
  if results.scores.size != experts { panic("an expert is missing") }
  if not results.scores.sum(score => score.weight).is_near(1.0, 1e-12) {
    panic("the weights don't add up")
  }

  if results.estimates.size != question_count - test_count { panic("a question is missing") }
  for estimate in results.estimates {
    Range { low, middle, high } = estimate.pooled
    if not (0.0 < low < middle < high) { panic("a pooled range is out of order") }
  }
}

fn main() {
  var server = start()
  ann = sign_up("ann")
  id = ann.post_json<Saved>("/studies", `{"title":"Jakarta"}`).id

  question_ids = List.filled_by(question_count, at => {
    answer: F64? = if at < test_count { 100.0 } else { none }
    question = NewQuestion { text: "🌊".repeat(2_000), scale: "log", answer }
    ann.post_json<Saved>("/studies/{id}/questions", json.encode(question)).id
  })

  _ = ann.post_json<Saved>("/studies/{id}/open", `{}`)
  for number in 0..expert_count {
    expert = sign_up("expert{number}")
    _ = ann.post_json<Saved>(
      "/studies/{id}/experts",
      json.object().put("name", "expert{number}").finish(),
    )

    var ranges = Map<Text, Range>()
    for at, question_id in question_ids { ranges[question_id] = range_for(number, at) }
    body = json.encode(Estimates { ranges })
    request = web.Request { method: "PUT", body: :bytes("application/json", body.into_bytes()) }
    _ = expert.request("/studies/{id}/estimates", request)
  }

  _ = ann.post_json<Saved>("/studies/{id}/close", `{}`)
  results = ann.get_json<Results>("/studies/{id}/results")
  check_results(results, expert_count)

  _ = exec.stop(server, :kill, 0s)
  server = start()
  if ann.get_json<Results>("/studies/{id}/results") != results { panic("the results changed") }

  began = Clock.monotonic()
  shifts = ann.get_json<Shifts>("/studies/{id}/shifts").shifts
  Log.line("the shifts took {Clock.monotonic() - began}")
  if shifts.size != expert_count { panic("a shift is missing") }
  for shift in shifts { check_results(shift, expert_count - 1) }

  if exec.stop(server, :term, 10s) is not :exited(0) { panic("the server didn't stop cleanly") }
}
