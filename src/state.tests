// These tests break each rule in `State.rules` on purpose. The routes never do, so nothing else
// would notice if a rule were weakened or removed.

fn test_question(answer: F64) -> Question {
  Question { text: "How far?", unit: "cm", quantity: Quantity { scale: :linear, answer } }
}

fn unknown_question() -> Question {
  Question { text: "How many?", unit: "wells", quantity: Quantity { scale: :log, answer: none } }
}

fn sheet_from(lows: [F64]) -> Sheet { lows.map(low => Range { low, middle: 20.0, high: 30.0 }) }

// Ann coordinates the study "s", whose experts are Bo, Cy and Ed. It has the test "q", and then the
// unknown "u", which is on a log scale. Once it has opened, Bo and Cy have submitted.
fn state_in(phase: Phase) -> State {
  var state = State {}
  experts = Map.of_pairs<Text, Text>([("bo", "Bo"), ("cy", "Cy"), ("ed", "Ed")])
  state.studies.insert("s", Study { title: "Jakarta", coordinator: "ann", phase, experts })
  state.questions.insert(("s", "q"), test_question(11.0))
  state.questions.insert(("s", "u"), unknown_question())
  if phase != :draft {
    for id in ["bo", "cy"] { state.sheets.insert(("s", id), sheet_from([5.0, 5.0])) }
  }

  state
}

// Returns whether the rules let `user_id` make this edit while the study is in `phase`.
fn is_allowed(user_id: Str, phase: Phase, make_edit: fn(edit State)) -> Bool {
  is_allowed_from(state_in(phase), user_id, make_edit)
}

fn is_allowed_from(before: State, user_id: Str, make_edit: fn(edit State)) -> Bool {
  var after = copy before, tx = saved_state.fake_tx(user_id, Moment.epoch())
  make_edit(edit after)
  saved_state.run_rules(before, after, edit tx)
  tx.broken_rule is none
}

fn State.edit_study(edit self, make_edit: fn(edit Study)) { expect @studies.update("s", make_edit) }

fn State.erase_study(edit self) {
  @studies.remove("s")
  _ = @questions.remove_range(:under("s"))
  _ = @sheets.remove_range(:under("s"))
}

test "only its coordinator changes a study" {
  expect is_allowed("ann", :draft, state => state.edit_study(study => study.title = "Semarang"))
  expect not is_allowed("bo", :draft, state => state.edit_study(study => study.title = "Semarang"))
  expect not is_allowed("di", :draft, state => state.edit_study(study => study.coordinator = "di"))
  expect not is_allowed("bo", :draft, state => state.erase_study())
}

test "a study only moves forward, and a closed one never changes" {
  (from, to) = (each(Phase.all), each(Phase.all))
  is_forward = from != :closed and 0 <= Int(to) - Int(from) <= 1
  expect is_allowed("ann", from, state => state.edit_study(study => {
    study.phase = to
    study.title = "Semarang"
  })) == is_forward
}

test "a study can be deleted with all its rows, until it's closed" {
  phase = each(Phase.all)
  expect is_allowed("ann", phase, state => state.erase_study()) == (phase != :closed)

  var state = state_in(:open)
  state.questions.insert(("s2", "q"), test_question(1.0))
  state.remove_study(saved_state.fake_tx("ann", Moment.epoch()), "s")
  expect state.sheets.size() == 0 and state.questions.all().keys() == [("s2", "q")]
}

test "a deleted study leaves no rows behind" {
  keeps_sheets = each(true, false)
  expect not is_allowed("ann", :open, state => {
    state.studies.remove("s")
    if keeps_sheets {
      _ = state.questions.remove_range(:under("s"))
    } else {
      _ = state.sheets.remove_range(:under("s"))
    }
  })
}

test "only a draft's questions change, and only by its coordinator" {
  (user_id, phase) = (each("ann", "bo"), each(Phase.all))
  may = user_id == "ann" and phase == :draft
  id = each("q", "new")
  expect is_allowed(user_id, phase, state => state.questions.put(("s", id), test_question(5.0)))
    == may
  expect is_allowed(user_id, phase, state => state.questions.remove(("s", "q"))) == may
}

test "a new study can come with questions, if it's a draft of the caller's" {
  (coordinator, phase) = (each("ann", "bo"), each(Phase.all))
  expect is_allowed("bo", :open, state => {
    state.studies.insert("s2", Study { title: "Semarang", coordinator, phase })
    state.questions.insert(("s2", "q"), test_question(5.0))
  }) == (coordinator == "bo" and phase == :draft)
}

test "a question can't be added without a study" {
  expect not is_allowed("ann", :draft, state => {
    state.questions.insert(("s2", "q"), test_question(5.0))
  })
}

test "an answer can't change as the round opens" {
  expect not is_allowed("ann", :draft, state => {
    state.questions.put(("s", "q"), test_question(5.0))
    state.edit_study(study => study.phase = :open)
  })
}

test "a method changes only in a draft, and not as the round opens" {
  (from, to) = each(
    (Phase.draft, Phase.draft),
    (Phase.draft, Phase.open),
    (Phase.open, Phase.open),
    (Phase.open, Phase.closed),
  )

  method = each(Method { cutoff: 1e-300 }, Method { optimise: true })
  expect is_allowed("ann", from, state => state.edit_study(study => {
    study.phase = to
    study.method = method
  })) == (to == :draft)
}

test "only an expert gives their ranges, and only in an open round" {
  (user_id, owner) = (each("ann", "bo", "cy", "di"), each("ann", "bo", "di"))
  phase = each(Phase.all)
  sheet = sheet_from([1.0, 2.0])
  expect is_allowed(user_id, phase, state => state.sheets.put(("s", owner), sheet))
    == (user_id == "bo" and owner == "bo" and phase == :open)
}

fn is_sheet_allowed(lows: [F64]) -> Bool {
  is_allowed("bo", :open, state => state.sheets.put(("s", "bo"), sheet_from(lows)))
}

test "a sheet has one range for each question, that its scale allows" {
  expect is_sheet_allowed([-1.0, 1.0])
  expect not is_sheet_allowed([1.0, -1.0]) and not is_sheet_allowed([1.0, 0.0])
  expect not is_sheet_allowed(List.filled(each(0, 1, 3), 1.0))
}

test "an expert who has submitted stays on the panel" {
  (dropped, phase) = (each("bo", "ed"), each(Phase.open, :closed))
  expect is_allowed("ann", :open, state => state.edit_study(study => {
    study.experts.retain((id, _) => id != dropped)
    study.phase = phase
  })) == (dropped == "ed")
}

test "a sheet is removed only with its study" {
  expect not is_allowed(each("ann", "bo"), :open, state => state.sheets.remove(("s", "bo")))
  expect not is_allowed("ann", :open, state => {
    state.sheets.remove(("s", "bo"))
    state.edit_study(study => study.experts.retain((id, _) => id != "bo"))
  })
}

test "a round opens with a test and an unknown of its own" {
  var before = state_in(:draft)
  missing = each("q", "u")
  before.questions.insert(
    ("s2", missing),
    before.questions.get(("s", missing)) else panic("{missing}"),
  )
  before.questions.remove(("s", missing))
  expect not is_allowed_from(before, "ann", state => state.edit_study(study => study.phase = :open))
}

test "a round closes with two submissions of its own" {
  var before = state_in(:open)
  before.sheets.remove(("s", "cy"))
  before.sheets.insert(("s2", "cy"), sheet_from([5.0, 5.0]))
  expect not is_allowed_from(before, "ann", state => {
    state.edit_study(study => study.phase = :closed)
  })
}

test "no change takes a study past 50 experts or 200 questions" {
  extra = each(0, 1)
  expect is_allowed("ann", :draft, state => state.edit_study(study => {
    for number in 3..50 + extra { study.experts["{number}"] = "Expert" }
  })) == (extra == 0)

  expect is_allowed("ann", :draft, state => {
    for number in 2..200 + extra {
      state.questions.insert(("s", "{number}"), test_question(1.0))
    }
  }) == (extra == 0)
}

// If the limit were raised too far, every calibration could round to 0. The study would still
// close, and then never have results.
test "the largest study has results even if everyone misses every test" {
  var state = state_in(:closed)
  for number in 2..max_questions {
    state.questions.insert(("s", "q{number}"), test_question(11.0))
  }

  for id, low in Map.of_pairs([("bo", 12.0), ("cy", 19.0)]) {
    state.sheets.put(("s", id), sheet_from(List.filled(max_questions, low)))
  }

  results = state.unseal("ann", "s").results()
  weights = results.scores.map(scored => scored.score.value.weight)
  expect results.scores.all(scored => scored.score.value.intervals.up_to_low == max_questions - 1)
  expect weights.all(weight => weight > 0.0) and weights.sum().is_near(1.0, 1e-12)
  expect 12.0 < results.estimates[0].pooled.low < 19.0
}
