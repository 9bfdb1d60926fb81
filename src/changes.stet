// The changes that routes may make. Each is made for `tx.user_id`, and refuses what the rules in
// state.stet wouldn't allow, with a reason for the client.
part of state

import error

// Returns the new study with its id.
pub fn State.add_study(edit self, edit tx: Tx, title: Title) -> (Text, Study) {
  if @studies.count_by(it => it.coordinator, tx.user_id) >= max_studies {
    fail error.conflict("You coordinate too many studies.", code: "too_many_studies")
  }

  id = tx.new_id()
  study = Study { title, coordinator: tx.user_id }
  @studies.insert(id, study)
  (id, study)
}
