// These tests break each rule in `State.rules` on purpose. The routes never do, so nothing else
// would notice if a rule were weakened or removed.

// Ann coordinates the study "s".
fn state_in(phase: Phase) -> State {
  var state = State {}
  state.studies.insert("s", Study { title: "Jakarta", coordinator: "ann", phase })
  state
}

// Returns whether the rules let `user_id` make this edit while the study is in `phase`.
fn is_allowed(user_id: Str, phase: Phase, make_edit: fn(edit State)) -> Bool {
  before = state_in(phase)
  var after = copy before, tx = saved_state.fake_tx(user_id, Moment.epoch())
  make_edit(edit after)
  saved_state.run_rules(before, after, edit tx)
  tx.broken_rule is none
}

fn State.edit_study(edit self, make_edit: fn(edit Study)) { expect @studies.update("s", make_edit) }

test "only its coordinator changes a study" {
  expect is_allowed("ann", :draft, state => state.edit_study(study => study.title = "Semarang"))
  expect not is_allowed("bo", :draft, state => state.edit_study(study => study.title = "Semarang"))
  expect not is_allowed("bo", :draft, state => state.edit_study(study => study.coordinator = "bo"))
  expect not is_allowed("bo", :draft, state => state.studies.remove("s"))
}

test "a member coordinates at most 1,000 studies" {
  var state = State {}, tx = saved_state.fake_tx("ann", Moment.epoch())
  for _ in 0..1_000 { _ = state.add_study(edit tx, "Jakarta") }
  expect state.add_study(edit tx, "Jakarta") fails error.Error { status: 409, .. }
}
