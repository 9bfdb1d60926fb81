// These tests break each rule in `State.rules` on purpose. The routes never do, so nothing else
// would notice if a rule were weakened or removed.

fn test_question(answer: F64) -> Question {
  Question { text: "How far?", unit: "cm", quantity: Quantity { scale: :linear, answer } }
}

fn unknown_question() -> Question {
  Question { text: "How many?", unit: "wells", quantity: Quantity { scale: :log, answer: none } }
}

fn sheet_from(lows: [F64]) -> Sheet { lows.map(low => Range { low, middle: 20.0, high: 30.0 }) }

// Ann coordinates the study "s", whose experts are Bo and Cy. It has the test "q", and then the
// unknown "u", which is on a log scale.
fn state_in(phase: Phase) -> State {
  var state = State {}
  experts = Map.of_pairs<Text, Text>([("bo", "Bo"), ("cy", "Cy")])
  state.studies.insert("s", Study { title: "Jakarta", coordinator: "ann", phase, experts })
  state.questions.insert(("s", "q"), test_question(11.0))
  state.questions.insert(("s", "u"), unknown_question())
  state
}

// Returns whether the rules let `user_id` make this edit while the study is in `phase`.
fn is_allowed(user_id: Str, phase: Phase, make_edit: fn(edit State)) -> Bool {
  before = state_in(phase)
  var after = copy before, tx = saved_state.fake_tx(user_id, Moment.epoch())
  make_edit(edit after)
  saved_state.run_rules(before, after, edit tx)
  tx.broken_rule is none
}

fn State.edit_study(edit self, make_edit: fn(edit Study)) { expect @studies.update("s", make_edit) }

test "only its coordinator changes a study" {
  expect is_allowed("ann", :draft, state => state.edit_study(study => study.title = "Semarang"))
  expect not is_allowed("bo", :draft, state => state.edit_study(study => study.title = "Semarang"))
  expect not is_allowed("di", :draft, state => state.edit_study(study => study.coordinator = "di"))
  expect not is_allowed("bo", :draft, state => state.studies.remove("s"))
}

test "a study only moves forward, and a closed one never changes" {
  (from, to) = (each(Phase.all), each(Phase.all))
  is_forward = from != :closed and 0 <= Int(to) - Int(from) <= 1
  expect is_allowed("ann", from, state => state.edit_study(study => {
    study.phase = to
    study.title = "Semarang"
  })) == is_forward
}

test "a study can be deleted with all its rows, until it's closed" {
  phase = each(Phase.all)
  expect is_allowed("ann", phase, state => state.studies.remove("s")) == (phase != :closed)

  var state = state_in(:open)
  state.sheets.insert(("s", "bo"), [Range { low: 1.0, middle: 2.0, high: 3.0 }])
  state.questions.insert(("s2", "q"), test_question(1.0))
  state.remove_study(saved_state.fake_tx("ann", Moment.epoch()), "s")
  expect state.sheets.size() == 0 and state.questions.all().keys() == [("s2", "q")]
}

test "only a draft's questions change, and only by its coordinator" {
  (user_id, phase) = (each("ann", "bo"), each(Phase.all))
  may = user_id == "ann" and phase == :draft
  id = each("q", "new")
  expect is_allowed(user_id, phase, state => state.questions.put(("s", id), test_question(5.0)))
    == may
  expect is_allowed(user_id, phase, state => state.questions.remove(("s", "q"))) == may
}

test "an answer can't change as the round opens" {
  expect not is_allowed("ann", :draft, state => {
    state.questions.put(("s", "q"), test_question(5.0))
    state.edit_study(study => study.phase = :open)
  })
}

test "only an expert gives their ranges, and only in an open round" {
  (user_id, owner) = (each("ann", "bo", "cy", "di"), each("ann", "bo", "di"))
  phase = each(Phase.all)
  sheet = sheet_from([1.0, 2.0])
  expect is_allowed(user_id, phase, state => state.sheets.put(("s", owner), sheet))
    == (user_id == "bo" and owner == "bo" and phase == :open)
}

fn is_sheet_allowed(lows: [F64]) -> Bool {
  is_allowed("bo", :open, state => state.sheets.put(("s", "bo"), sheet_from(lows)))
}

test "a sheet has one range for each question, that its scale allows" {
  expect is_sheet_allowed([-1.0, 1.0])
  expect not is_sheet_allowed([1.0, -1.0]) and not is_sheet_allowed([1.0, 0.0])
  expect not is_sheet_allowed(List.filled(each(0, 1, 3), 1.0))
}

test "a study has at most 200 questions" {
  var state = state_in(:draft), tx = saved_state.fake_tx("ann", Moment.epoch())
  for _ in 2..200 { _ = state.add_question(edit tx, "s", test_question(1.0)) }
  expect state.add_question(edit tx, "s", test_question(1.0)) fails error.Error { status: 409, .. }
}

test "a member coordinates at most 1,000 studies" {
  var state = State {}, tx = saved_state.fake_tx("ann", Moment.epoch())
  for _ in 0..1_000 { _ = state.add_study(edit tx, "Jakarta") }
  expect state.add_study(edit tx, "Jakarta") fails error.Error { status: 409, .. }
}
