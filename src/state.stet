// The stored data, and the list of rules that every change to it has to follow. The tables are
// private, so routes reach them only through this module's functions.
part access, changes, rules, secrets

import error
import json { Json }
import server/saved_state { Tx }
import server/store
import ./classical_model { Quantity, Sheet }
import ./cutoffs { Method }
import ./ranges { Range }

const max_studies = 1_000  // for each coordinator
const max_experts = 50     // in each study
const max_questions = 200  // in each study. With many more, a calibration score could round to 0.

pub type Title = Text
  where not it.is_blank() and it.char_count() <= 200, "must have 1 to 200 characters"

pub type Wording = Text
  where not it.is_blank() and it.char_count() <= 2_000, "must have 1 to 2,000 characters"

pub type Unit = Text where it.char_count() <= 50, "can have up to 50 characters"

pub data Question { text: Wording, unit: Unit, quantity: Quantity }

// A study's questions are listed with their ids, which the table has only in its keys.
pub data ListedQuestion { id: Text, question: Question }

pub type Phase = draft | open | closed

type Study {
  title: Title,
  coordinator: Text,
  phase: Phase = :draft,
  experts: Map<Text, Text> = Map(),  // their names, by account id
  method: Method = Method {},
}
  // The coordinator knows the test answers.
  claim not @experts.has(@coordinator)

pub Study is store.Row

data StudyIndexes { coordinator: store.Index<Text>, person: store.Index<Text> }

StudyIndexes is store.Indexes<Text, Study> {
  fn add_keys(edit self, _id: Text, study: Study) {
    @coordinator.add(study.coordinator)
    @person.add(study.coordinator)
    for expert_id, _ in study.experts { @person.add(expert_id) }
  }
}

pub type State {
  studies: store.Table<Text, Study, store.InMemory, StudyIndexes> = store.Table(),
  questions: store.Table<(Text, Text), Question> = store.Table(),  // by study and id
  sheets: store.Table<(Text, Text), Sheet> = store.Table(),        // by study and expert
}

pub State is store.Tables

pub const database = saved_state.Database<State>.new()

pub State is saved_state.Stored {
  keeps_members = true

  // This runs after every change, whichever route made it. If a rule is broken, nothing is saved.
  // Each rule is a function in rules.stet, and its `proved require` shows that no route breaks it.
  fn rules(before: State, after: State, edit tx: Tx) {
    // A new table won't compile until it's listed here.
    State { studies: _, questions: _, sheets: _ } = after

    by_coordinator = tx.keeps_rule(
      "only its coordinator changes a study",
      is_by_coordinator(before, after, tx.user_id),
    )
    proved require by_coordinator

    in_order =
      tx.keeps_rule("a study only moves forward, until it's closed", moves_forward(before, after))
    proved require in_order

    questions_locked = tx.keeps_rule(
      "questions and answers are locked once the round opens",
      questions_are_locked(before, after, tx.user_id),
    )
    proved require questions_locked

    method_locked =
      tx.keeps_rule("the method is locked once the round opens", method_is_locked(before, after))
    proved require method_locked

    own_sheets = tx.keeps_rule(
      "only an expert gives their ranges, and only in an open round",
      sheets_are_own(before, after, tx.user_id),
    )
    proved require own_sheets

    whole_sheets = tx.keeps_rule(
      "a sheet has one range for each question, that its scale allows",
      sheets_fit_questions(before, after),
    )
    proved require whole_sheets

    on_panel = tx.keeps_rule(
      "an expert who has submitted stays on the panel",
      submitters_stay(before, after),
    )
    proved require on_panel

    still_submitted =
      tx.keeps_rule("a sheet is removed only with its study", sheets_stay(before, after))
    proved require still_submitted

    cleared =
      tx.keeps_rule("a deleted study leaves no rows behind", deletion_leaves_no_rows(before, after))
    proved require cleared

    can_open = tx.keeps_rule(
      "a round opens with a test and an unknown",
      opens_with_both_kinds(before, after),
    )
    proved require can_open

    can_close = tx.keeps_rule(
      "a round closes with at least two submissions",
      closes_with_two_sheets(before, after),
    )
    proved require can_close

    few_experts =
      tx.keeps_rule("a panel doesn't grow past its limit", panel_is_within_limit(before, after))
    proved require few_experts

    few_questions = tx.keeps_rule(
      "questions aren't added past their limit",
      questions_are_within_limit(before, after),
    )
    proved require few_questions
  }
}
