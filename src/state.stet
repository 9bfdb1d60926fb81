// The stored data, and the rules that every change to it has to follow. The tables are private, so
// routes reach them only through this module's functions.
part access, changes

import error
import json { Json }
import server/saved_state { Tx }
import server/store

const max_studies = 1_000  // for each coordinator
const max_experts = 50     // in each study

pub type Title = Text
  where not it.is_blank() and it.char_count() <= 200, "must have 1 to 200 characters"

pub type Phase = draft | open | closed

type Study {
  title: Title,
  coordinator: Text,
  phase: Phase = :draft,
  experts: Map<Text, Text> = Map(),  // their names, by account id
}
  // The coordinator knows the test answers.
  claim not @experts.has(@coordinator)

pub Study is store.Row

data StudyIndexes { coordinator: store.Index<Text>, person: store.Index<Text> }

StudyIndexes is store.Indexes<Text, Study> {
  fn add_keys(edit self, _id: Text, study: Study) {
    @coordinator.add(study.coordinator)
    @person.add(study.coordinator)
    for expert_id, _ in study.experts { @person.add(expert_id) }
  }
}

pub type State { studies: store.Table<Text, Study, store.InMemory, StudyIndexes> = store.Table() }
pub State is store.Tables

pub const database = saved_state.Database<State>.new()

pub State is saved_state.Stored {
  keeps_members = true

  // This runs after every change, whichever route made it. If a rule is broken, nothing is saved.
  fn rules(before: State, after: State, edit tx: Tx) {
    State { studies } = after  // A new table won't compile until it's listed here.

    by_coordinator = studies.all_old_rows(before.studies, study => study.coordinator == tx.user_id)
      and studies.all_new_values(before.studies, study => study.coordinator, id => id == tx.user_id)
    kept_by_coordinator = tx.keeps_rule("only its coordinator changes a study", by_coordinator)
    proved require kept_by_coordinator
  }
}
