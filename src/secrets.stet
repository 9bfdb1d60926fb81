// Proves that no read gives a secret away, even by a count, an order or a refusal. Each proof makes
// the same read of two states that differ only in the secret. Nothing calls this code.
part of state

type Reply<T> = shown(T) | refused(error.Error)

fn reply<T>(look: fn() -> T fails error.Error) -> Reply<T> {
  :shown(look() catch refusal { return :refused(refusal) })
}

// Whether `look` gives the same value in both states, or the same refusal.
inline fn agree<T>(
  one: State,
  other: State,
  look: fn(State) -> T fails error.Error,
) -> ProofOnly<Bool> {
  (first, second) = (reply(() => look(one)), reply(() => look(other)))
  proof_only(identical(first, second))
}

// Each function of access.stet that a route can call. Add a case for each new one.
pub type Read =
  | summary
  | summaries(cursor: Text, limit: Int)
  | method
  | experts
  | questions
  | template  // which is read by copying the study
  | ranges(expert_id: Text)
  | results
  | shifts

inline fn look_alike(
  one: State,
  other: State,
  accounts: Members,
  caller: SignedIn<Text>,
  study_id: Str,
  asked: Read,
) -> ProofOnly<Bool> {
  match asked {
    :summary => agree(one, other, state => state.summary(accounts, caller, study_id))
    :summaries(cursor, limit) =>
      agree(one, other, state => state.summaries(accounts, caller, cursor, limit))
    :method => agree(one, other, state => state.method(caller, study_id))
    :experts => agree(one, other, state => state.experts(caller, study_id))
    :questions => agree(one, other, state => state.questions(caller, study_id))
    :template => agree(one, other, state => state.template(caller.id, study_id))
    :ranges(expert_id) => agree(one, other, state => state.ranges(caller, study_id, expert_id))
    :results => agree(one, other, state => state.results(caller, study_id))
    :shifts => agree(one, other, state => state.shifts(caller, study_id))
  }
}

// What an expert submitted makes no difference to anyone else's read of the study, except for the
// coordinator's once it has closed. Only the coordinator can tell whether they submitted at all.
pub fn sheet_is_secret(
  state: State,
  accounts: Members,
  caller: SignedIn<Text>,
  study_id: Str,
  asked: Read,
  expert_id: Str,
  other_sheet: Sheet,
) -> ProofOnly<Bool> fails nothing {
  claim result

  study = state.studies.get(study_id) else return proof_only(true)
  is_unsealed = study.phase == :closed and caller.id == study.coordinator
  if caller.id == expert_id or is_unsealed { return proof_only(true) }
  if caller.id == study.coordinator and not state.sheets.has((study_id, expert_id)) {
    return proof_only(true)
  }

  var other = copy state

  // allow(lost-edit): this state is only compared.
  other.sheets.put((study_id, expert_id), other_sheet)
  look_alike(state, other, accounts, caller, study_id, asked)
}

// A question's answer, and whether it has one, make no difference to any read of the study by
// anyone but its coordinator, in any phase.
pub fn answer_is_secret(
  state: State,
  accounts: Members,
  caller: SignedIn<Text>,
  study_id: Str,
  asked: Read,
  question_id: Str,
  other_quantity: Quantity,
) -> ProofOnly<Bool> fails nothing {
  claim result

  study = state.studies.get(study_id) else return proof_only(true)
  question = state.questions.get((study_id, question_id)) else return proof_only(true)
  if caller.id == study.coordinator { return proof_only(true) }
  if other_quantity.scale != question.quantity.scale { return proof_only(true) }

  var other = copy state

  // allow(lost-edit): this state is only compared.
  other.questions.put((study_id, question_id), Question { ..question, quantity: other_quantity })

  // Both states list the same questions in the same order, and differ only in this answer.
  (was, now) = (state.questions_of(study_id), other.questions_of(study_id))
  prove every entry in was { other.questions.row((study_id, entry.id)) is not none }
  prove every entry in now { state.questions.row((study_id, entry.id)) is not none }
  prove every entry in was { now.any(each => each.id == entry.id) }
  prove every entry in now { was.any(each => each.id == entry.id) }
  proof same_ids(was, now)
  prove every at, entry in was {
    identical(other.questions.row((study_id, entry.id)), some(now[at].question))
  }

  prove identical(without_answers(was), without_answers(now))
  prove identical(was.map(entry => entry.id), now.map(entry => entry.id))
  look_alike(state, other, accounts, caller, study_id, asked)
}

// Until the round opens, its questions make no difference to any read of the study by anyone but
// its coordinator. They're swapped for those of `source`, which may be any at all.
pub fn draft_is_secret(
  state: State,
  accounts: Members,
  caller: SignedIn<Text>,
  study_id: Str,
  asked: Read,
  source: State,
) -> ProofOnly<Bool> fails nothing {
  claim result

  study = state.studies.get(study_id) else return proof_only(true)
  if caller.id == study.coordinator or study.phase != :draft { return proof_only(true) }

  // By `State.rules`, a draft has no sheets.
  if state.sheets.has((study_id, caller.id)) { return proof_only(true) }

  other = State {
    studies: copy state.studies,
    questions: copy source.questions,
    sheets: copy state.sheets,
  }

  look_alike(state, other, accounts, caller, study_id, asked)
}

// Two lists that have the same ids, in rising order, have them at the same positions.
proof fn same_ids(a: [ListedQuestion], b: [ListedQuestion]) {
  require every j in 0..a.size {
    every i in 0..j { a[i].id < a[j].id }
  }

  require every j in 0..b.size {
    every i in 0..j { b[i].id < b[j].id }
  }

  require every x in a {
    any y in b { x.id == y.id }
  }

  require every y in b {
    any x in a { x.id == y.id }
  }

  claim a.size == b.size and every i in 0..a.size { a[i].id == b[i].id }

  if a.size > 0 and b.size > 0 { same_ids(a[..a.size - 1], b[..b.size - 1]) }
}
