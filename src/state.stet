// The stored data, and the rules that every change to it has to follow. The tables are private, so
// routes reach them only through this module's functions.
part access, changes, secrets

import error
import json { Json }
import server/saved_state { Tx }
import server/store
import ./cutoffs { Method }
import ./panel { Quantity, Sheet }
import ./ranges { Range }

const max_studies = 1_000  // for each coordinator
const max_experts = 50     // in each study
const max_questions = 200  // in each study. With many more, a calibration score could round to 0.

pub type Title = Text
  where not it.is_blank() and it.char_count() <= 200, "must have 1 to 200 characters"

pub type Wording = Text
  where not it.is_blank() and it.char_count() <= 2_000, "must have 1 to 2,000 characters"

pub type Unit = Text where it.char_count() <= 50, "can have up to 50 characters"

pub data Question { text: Wording, unit: Unit, quantity: Quantity }

pub type Phase = draft | open | closed

type Study {
  title: Title,
  coordinator: Text,
  phase: Phase = :draft,
  experts: Map<Text, Text> = Map(),  // their names, by account id
  method: Method = Method {},
}
  // The coordinator knows the test answers.
  claim not @experts.has(@coordinator)

pub Study is store.Row

data StudyIndexes { coordinator: store.Index<Text>, person: store.Index<Text> }

StudyIndexes is store.Indexes<Text, Study> {
  fn add_keys(edit self, _id: Text, study: Study) {
    @coordinator.add(study.coordinator)
    @person.add(study.coordinator)
    for expert_id, _ in study.experts { @person.add(expert_id) }
  }
}

pub type State {
  studies: store.Table<Text, Study, store.InMemory, StudyIndexes> = store.Table(),
  questions: store.Table<(Text, Text), Question> = store.Table(),  // by study and id
  sheets: store.Table<(Text, Text), Sheet> = store.Table(),        // by study and expert
}

pub State is store.Tables

pub const database = saved_state.Database<State>.new()

pub State is saved_state.Stored {
  keeps_members = true

  // This runs after every change, whichever route made it. If a rule is broken, nothing is saved.
  fn rules(before: State, after: State, edit tx: Tx) {
    // A new table won't compile until it's listed here.
    State { studies, questions, sheets } = after

    by_coordinator = studies.all_old_rows(before.studies, study => study.coordinator == tx.user_id)
      and studies.all_new_values(before.studies, study => study.coordinator, id => id == tx.user_id)
    kept_by_coordinator = tx.keeps_rule("only its coordinator changes a study", by_coordinator)
    proved require kept_by_coordinator

    in_order = studies.all_changes(before.studies, (_, old_study, new_study) => {
      is_step(old_study?.phase, new_study?.phase)
    })

    kept_in_order = tx.keeps_rule("a study only moves forward, until it's closed", in_order)
    proved require kept_in_order

    // A row may also come or go with its study, and the first two rules say when that may.
    are_locked = questions.all_changes(before.questions, ((study_id, _), _, question) => {
      study = before.studies.get(study_id) else return studies.has(study_id)
      if not studies.has(study_id) { return question is none }
      study.coordinator == tx.user_id
        and study.phase == :draft
        and after.phase_of(study_id) == :draft
    })

    kept_are_locked =
      tx.keeps_rule("questions and answers are locked once the round opens", are_locked)
    proved require kept_are_locked

    // Otherwise a coordinator could choose the method whose results they liked.
    is_method_locked = studies.all_changes(before.studies, (_, old_study, new_study) => {
      (some(was), some(now)) = (old_study, new_study) else return true
      now.phase == :draft or now.method == was.method
    })

    kept_is_method_locked =
      tx.keeps_rule("the method is locked once the round opens", is_method_locked)
    proved require kept_is_method_locked

    are_own = sheets.all_changes(before.sheets, ((study_id, expert_id), _, sheet) => {
      study = before.studies.get(study_id) else return false
      if not studies.has(study_id) { return sheet is none }
      expert_id == tx.user_id and study.experts.has(expert_id) and study.phase == :open
    })

    kept_are_own =
      tx.keeps_rule("only an expert gives their ranges, and only in an open round", are_own)
    proved require kept_are_own

    // A range goes with the question at its position, so a sheet that's too short or too long would
    // put ranges under the wrong questions. The questions are locked by now, so it goes on fitting.
    are_whole = sheets.all_changes(before.sheets, ((study_id, _), _, sheet) => {
      fits(sheet else return true, after.questions_of(study_id))
    })

    kept_are_whole =
      tx.keeps_rule("a sheet has one range for each question, that its scale allows", are_whole)
    proved require kept_are_whole

    // The results count a sheet only if its expert is on the panel.
    stay_on_panel = studies.all_changes(before.studies, (id, old_study, new_study) => {
      (some(was), some(now)) = (old_study, new_study) else return true
      was.experts.all((expert_id, _) => {
        now.experts.has(expert_id) or not sheets.has((id, expert_id))
      })
    })

    kept_stay_on_panel =
      tx.keeps_rule("an expert who has submitted stays on the panel", stay_on_panel)
    proved require kept_stay_on_panel

    stay_submitted = sheets.all_changes(before.sheets, ((study_id, _), _, sheet) => {
      sheet is not none or not studies.has(study_id)
    })

    kept_stay_submitted = tx.keeps_rule("a sheet is removed only with its study", stay_submitted)
    proved require kept_stay_submitted

    // A sheet that was left behind would count for any later study that was given the same id.
    are_cleared = studies.all_changes(before.studies, (id, _, study) => {
      study is not none or (questions.count_under(id) == 0 and sheets.count_under(id) == 0)
    })

    kept_are_cleared = tx.keeps_rule("a deleted study leaves no rows behind", are_cleared)
    proved require kept_are_cleared

    can_open = studies.all_changes(before.studies, (id, old_study, new_study) => {
      if old_study?.phase != :draft or new_study?.phase != :open { return true }
      asked = after.questions_of(id)
      asked.any(entry => entry.1.quantity.answer is not none)
        and asked.any(entry => entry.1.quantity.answer is none)
    })

    kept_can_open = tx.keeps_rule("a round opens with a test and an unknown", can_open)
    proved require kept_can_open

    can_close = studies.all_changes(before.studies, (id, _, study) => {
      study?.phase != :closed or sheets.count_under(id) >= 2
    })

    kept_can_close = tx.keeps_rule("a round closes with at least two submissions", can_close)
    proved require kept_can_close

    few_experts = studies.all_changes(before.studies, (_, old_study, new_study) => {
      (new_study?.experts.size else 0) <= max(max_experts, old_study?.experts.size else 0)
    })

    kept_few_experts = tx.keeps_rule("a panel doesn't grow past its limit", few_experts)
    proved require kept_few_experts

    few_questions = questions.all_changes(before.questions, ((study_id, _), _, _) => {
      questions.count_under(study_id) <= max(max_questions, before.questions.count_under(study_id))
    })

    kept_few_questions = tx.keeps_rule("questions aren't added past their limit", few_questions)
    proved require kept_few_questions
  }
}

// Whether a change to a study's row may take it from one phase to the other. None means no row.
table is_step(from: Phase?, to: Phase?) -> Bool {
  none         | some(:draft)                         => true
  some(:draft) | some(:draft) or some(:open) or none  => true
  some(:open)  | some(:open) or some(:closed) or none => true
  _            | _                                    => false
}

fn fits(sheet: Sheet, questions: [(Text, Question)]) -> Bool {
  sheet.size == questions.size
    and every at, entry in questions { entry.1.quantity.scale.allows(sheet[at].low) }
}

fn State.phase_of(self, study_id: Str) -> Phase? { @studies.get(study_id)?.phase }
