// The rules that `State.rules` holds every change to. README.md lists them by these functions'
// names, and state.tests breaks each one on purpose.
part of state

// ## A study

fn is_by_coordinator(before: State, after: State, user_id: Str) -> Bool {
  after.studies.all_old_rows(before.studies, study => study.coordinator == user_id)
    and after.studies.all_new_values(
      before.studies,
      study => study.coordinator,
      id => id == user_id,
    )
}

fn moves_forward(before: State, after: State) -> Bool {
  after.studies.all_changes(before.studies, (_, old_study, new_study) => {
    is_step(old_study?.phase, new_study?.phase)
  })
}

// Whether a change to a study's row may take it from one phase to the other. None means no row.
table is_step(from: Phase?, to: Phase?) -> Bool {
  none         | some(:draft)                         => true
  some(:draft) | some(:draft) or some(:open) or none  => true
  some(:open)  | some(:open) or some(:closed) or none => true
  _            | _                                    => false
}

fn opens_with_both_kinds(before: State, after: State) -> Bool {
  after.studies.all_changes(before.studies, (id, old_study, new_study) => {
    if old_study?.phase != :draft or new_study?.phase != :open { return true }
    asked = after.questions_of(id)
    asked.any(entry => entry.question.quantity.is_test())
      and asked.any(entry => entry.question.quantity.is_unknown())
  })
}

fn closes_with_two_sheets(before: State, after: State) -> Bool {
  after.studies.all_changes(before.studies, (id, _, study) => {
    study?.phase != :closed or after.sheets.count_under(id) >= 2
  })
}

// A sheet that was left behind would count for any later study that was given the same id.
fn deletion_leaves_no_rows(before: State, after: State) -> Bool {
  after.studies.all_changes(before.studies, (id, _, study) => {
    study is not none
      or (after.questions.count_under(id) == 0 and after.sheets.count_under(id) == 0)
  })
}

// ## Its questions and method

// A question may also come or go with its study. `is_by_coordinator` and `moves_forward` say when a
// study may.
fn questions_are_locked(before: State, after: State, user_id: Str) -> Bool {
  after.questions.all_changes(before.questions, ((study_id, _), _, question) => {
    study = before.studies.get(study_id) else return after.studies.has(study_id)
    if not after.studies.has(study_id) { return question is none }
    study.coordinator == user_id
      and study.phase == :draft
      and after.studies.get(study_id)?.phase == :draft
  })
}

// Otherwise a coordinator could choose the method whose results they liked.
fn method_is_locked(before: State, after: State) -> Bool {
  after.studies.all_changes(before.studies, (_, old_study, new_study) => {
    (some(was), some(now)) = (old_study, new_study) else return true
    now.phase == :draft or now.method == was.method
  })
}

fn questions_are_within_limit(before: State, after: State) -> Bool {
  after.questions.all_changes(before.questions, ((study_id, _), _, _) => {
    after.questions.count_under(study_id)
      <= max(max_questions, before.questions.count_under(study_id))
  })
}

// ## Its panel and their sheets

fn panel_is_within_limit(before: State, after: State) -> Bool {
  after.studies.all_changes(before.studies, (_, old_study, new_study) => {
    (new_study?.experts.size else 0) <= max(max_experts, old_study?.experts.size else 0)
  })
}

fn sheets_are_own(before: State, after: State, user_id: Str) -> Bool {
  after.sheets.all_changes(before.sheets, ((study_id, expert_id), _, sheet) => {
    study = before.studies.get(study_id) else return false
    if not after.studies.has(study_id) { return sheet is none }
    expert_id == user_id and study.experts.has(expert_id) and study.phase == :open
  })
}

// A range goes with the question at its position, so a sheet that's too short or too long would put
// ranges under the wrong questions. The questions are locked by now, so it goes on fitting.
fn sheets_fit_questions(before: State, after: State) -> Bool {
  after.sheets.all_changes(before.sheets, ((study_id, _), _, sheet) => {
    fits(sheet else return true, after.questions_of(study_id))
  })
}

fn fits(sheet: Sheet, questions: [ListedQuestion]) -> Bool {
  sheet.size == questions.size
    and every at, entry in questions { entry.question.quantity.scale.allows(sheet[at].low) }
}

// The results count a sheet only if its expert is on the panel.
fn submitters_stay(before: State, after: State) -> Bool {
  after.studies.all_changes(before.studies, (id, old_study, new_study) => {
    (some(was), some(now)) = (old_study, new_study) else return true
    was.experts.all((expert_id, _) => {
      now.experts.has(expert_id) or not after.sheets.has((id, expert_id))
    })
  })
}

fn sheets_stay(before: State, after: State) -> Bool {
  after.sheets.all_changes(before.sheets, ((study_id, _), _, sheet) => {
    sheet is not none or not after.studies.has(study_id)
  })
}
