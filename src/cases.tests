// The ticket's worked studies, through the routes. Their figures are to six places.
import json
import server/scenarios { Reply, TestClient }
import ./scenes { ask, create_study, estimate, invite, sign_up, with_server }

type Row = (F64, F64, F64)
data Panel { ann: TestClient, experts: List<TestClient> }

fn sign_up_panel() -> Panel {
  Panel { ann: sign_up("ann"), experts: ["bo", "cy", "dee", "eli"].map(name => sign_up(name)) }
}

// Closes a study with a test for each answer, and then one unknown. Returns its path.
fn Panel.close_study(self, answers: [F64], sheets: [List<Row>]) -> Text {
  study = create_study(@ann)
  for answer in answers { _ = ask(@ann, study, "How far did it sink?", answer) }
  _ = ask(@ann, study, "How far will it sink?")
  expect @ann.post("{study}/open", "").status() == 200
  for at, rows in sheets {
    _ = invite(@ann, study, @experts[at])
    expect estimate(@experts[at], study, rows).status() == 200
  }

  expect @ann.post("{study}/close", "").status() == 200
  study
}

// Bo and Cy are well calibrated, Dee is poorly, and Eli misses every test.
fn Panel.close_ten_tests(self) -> Text {
  @close_study(
    [4.0, 11.0, 13.0, 16.0, 19.0, 22.0, 24.0, 27.0, 29.0, 36.0],
    [
      List.filled(10, (0.0, 20.0, 40.0)) + [(20.0, 40.0, 70.0)],
      List.filled(10, (9.0, 17.0, 28.0)) + [(25.0, 35.0, 50.0)],
      List.filled(10, (18.0, 25.0, 42.0)) + [(5.0, 15.0, 30.0)],
      List.filled(10, (40.0, 41.0, 42.0)) + [(60.0, 80.0, 100.0)],
    ],
  )
}

// A whole number has no places, so "0" is exactly 0.
fn figure(reply: Reply, path: Str) -> Text {
  value = json.decode<F64>(reply.json_at(path))
  if value == value.round() { "{value}" } else { value.to_fixed(6) }
}

fn figures(reply: Reply, path: Str, names: [Str]) -> Text {
  names.map(name => figure(reply, "{path}.{name}")).join(", ")
}

// Here and below, `at` is where a report starts in the reply, as in "shifts.0.".
fn pooled(reply: Reply, at: Str = "") -> Text {
  figures(reply, "{at}estimates.0.pooled", ["low", "middle", "high"])
}

fn score(reply: Reply, path: Str) -> Text {
  names = ["up_to_low", "low_to_middle", "middle_to_high", "above_high"]
  counts = figures(reply, "{path}.intervals", names)
  "{counts}; {figures(reply, path, ["calibration", "information"])}"
}

fn expect_equal_weights(results: Reply) {
  expect pooled(results, "equal_weights.") == "7.164092, 37.388225, 95.085548"
  expect score(results, "equal_weights.pool_score") == "1, 6, 3, 0; 0.492577, 0.083760"
}

test "with no method set, the pool is as it was, and has a score" with scenarios {
  with_server(() => {
    panel = sign_up_panel()
    study = panel.close_ten_tests()
    results = panel.ann.get("{study}/results")
    expect score(results, "scores.0") == "0, 5, 5, 0; 0.550455, 0.042620"
    expect score(results, "scores.1") == "1, 3, 4, 2; 0.313518, 0.612878"
    expect score(results, "scores.2") == "4, 3, 3, 0; 0.008214, 0.524397"
    expect score(results, "scores.3") == "10, 0, 0, 0; 0.000000, 2.640571"
    expect pooled(results) == "18.098306, 35.109195, 63.532581"
    expect score(results, "pool_score") == "1, 3, 5, 1; 0.707082, 0.260834"
    expect_equal_weights(results)
  })
}
