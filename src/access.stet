// Who may see what. Routes read the tables only through these functions.
part of state

import server/http { SignedIn }
import server/members { Members }
import ./reports { Person, Record, Results, Shift }

spec fn State.is_part_of(self, user_id: Str, study_id: Str) -> Bool {
  @studies.row(study_id) is some(study)
    and (study.coordinator == user_id or study.experts.has(user_id))
}

// Whether they may see everyone's ranges, and the figures that come from them.
spec fn State.may_unseal(self, user_id: Str, study_id: Str) -> Bool {
  @studies.row(study_id) is some(study) and study.phase == :closed and study.coordinator == user_id
}

// To anyone who isn't part of it, a study doesn't exist.
fn State.study_for(self, user_id: Str, study_id: Str) -> Study {
  claim succeeds == @is_part_of(user_id, study_id)
  claim if succeeds {
    @studies.row(study_id) is some(study) and identical(study, result)
  }

  study = error.found(@studies.get(study_id))
  if study.coordinator != user_id and not study.experts.has(user_id) { fail error.not_found() }
  study
}

fn State.coordinated_by(self, user_id: Str, study_id: Str) -> Study {
  study = @study_for(user_id, study_id)
  if study.coordinator != user_id {
    fail error.forbidden("Only the coordinator can do that.", code: "not_coordinator")
  }

  study
}

pub type Role = coordinator | expert

// What everyone in a study may see of it. An expert isn't told who the others are.
pub data Summary {
  id: Text,
  title: Text,
  phase: Phase,
  role: Role,
  coordinator: Text,  // their account's name
}

pub Summary is Json

fn Study.summary(self, accounts: Members, id: Str, user_id: Str) -> Summary {
  role: Role = if @coordinator == user_id { :coordinator } else { :expert }
  coordinator = accounts.get(@coordinator) else panic("an account is never removed")
  Summary { id, title: @title, phase: @phase, role, coordinator: coordinator.name }
}

pub fn State.summary(self, accounts: Members, caller: SignedIn<Text>, study_id: Str) -> Summary {
  claim succeeds == @is_part_of(caller.id, study_id)
  claim if succeeds {
    @studies.row(study_id) is some(study)
      and accounts.get(study.coordinator)?.name == result.coordinator
  }

  @study_for(caller.id, study_id).summary(accounts, study_id, caller.id)
}

// The studies that the caller coordinates or is invited to, newest first.
pub fn State.summaries(
  self,
  accounts: Members,
  caller: SignedIn<Text>,
  cursor: Str,
  limit: Int,
) -> store.Page<Summary> {
  rows = @studies.all_with_key(it => it.person, caller.id).reversed()
  rows.page(cursor, limit, (id, study) => study.summary(accounts, id, caller.id))
}

// This is what was set. The cutoff that was used depends on secrets, so it's only in the reports.
pub fn State.method(self, caller: SignedIn<Text>, study_id: Str) -> Method {
  claim succeeds == @is_part_of(caller.id, study_id)
  claim if succeeds {
    @studies.row(study_id) is some(study) and identical(result, study.method)
  }

  @study_for(caller.id, study_id).method
}

pub data Expert { id: Text, name: Text, has_submitted: Bool }
pub Expert is Json

pub fn State.experts(self, caller: SignedIn<Text>, study_id: Str) -> List<Expert> {
  @coordinated_by(caller.id, study_id).experts.map((id, name) => {
    Expert { id, name, has_submitted: @sheets.has((study_id, id)) }
  })
}

// ## Questions

// Returns each question with its id, in the order that they were added.
pub fn State.questions(self, caller: SignedIn<Text>, study_id: Str) -> List<ListedQuestion> {
  // To anyone but the coordinator, a test looks like any other question.
  claim if succeeds and @studies.row(study_id)?.coordinator != caller.id {
    every entry in result { entry.question.quantity.answer is none }
  }

  // Everyone is shown the questions that their ranges will go with.
  claim if succeeds {
    asked = @questions_of(study_id)
    result.size == asked.size and every at, entry in asked {
      shown = result[at].question
      result[at].id == entry.id
        and shown.text == entry.question.text
        and shown.unit == entry.question.unit
        and shown.quantity.scale == entry.question.quantity.scale
    }
  }

  @questions_for(caller.id, study_id)
}

// An expert has to wait for the round, and is never shown the answers.
fn State.questions_for(self, user_id: Str, study_id: Str) -> List<ListedQuestion> {
  study = @study_for(user_id, study_id)
  questions = @questions_of(study_id)
  if study.coordinator == user_id { return questions }

  study.check_has_opened()
  without_answers(questions)
}

fn without_answers(questions: [ListedQuestion]) -> List<ListedQuestion> {
  questions.map(entry => {
    quantity = Quantity { ..entry.question.quantity, answer: none }
    ListedQuestion { id: entry.id, question: Question { ..entry.question, quantity } }
  })
}

// All that a copy takes from its original.
data Template { method: Method, questions: List<ListedQuestion> }

// Whoever makes a copy coordinates it, and is shown all of it. So it has only what they may read.
fn State.template(self, user_id: Str, study_id: Str) -> Template {
  Template {
    method: @study_for(user_id, study_id).method,
    questions: @questions_for(user_id, study_id),
  }
}

fn State.questions_of(self, study_id: Str) -> List<ListedQuestion> {
  // It has all of this study's questions and no others, once each, in the order of their ids.
  claim every entry in result {
    identical(@questions.row((study_id, entry.id)), some(entry.question))
  }

  claim every id: Text {
    if @questions.row((study_id, id)) is not none { result.any(entry => entry.id == id) }
  }

  claim every at in 1..result.size { result[at - 1].id < result[at].id }

  @questions.all()
    .under(study_id)
    .to_list()
    .map((((_, id), question)) => ListedQuestion { id, question })
}

// ## Ranges

// Returns one expert's ranges, by question id.
pub fn State.ranges(
  self,
  caller: SignedIn<Text>,
  study_id: Str,
  expert_id: Str,
) -> Map<Text, Range> {
  // They're sealed from everyone else until closing, and from the other experts for good.
  claim if succeeds and expert_id != caller.id { @may_unseal(caller.id, study_id) }
  claim if @sheets.row((study_id, expert_id)) is not none and @is_part_of(caller.id, study_id) {
    succeeds == (expert_id == caller.id or @may_unseal(caller.id, study_id))
  }

  // They're from that expert's sheet for this study, each under its own question.
  claim if succeeds {
    @sheets.row((study_id, expert_id)) is some(sheet)
      and is_sheet_of(result, sheet, @questions_of(study_id))
  }

  if expert_id == caller.id {
    _ = @study_for(caller.id, study_id)
  } else {
    @coordinated_by(caller.id, study_id).check_is_closed()
  }

  sheet = error.found(@sheets.get((study_id, expert_id)))
  by_question(sheet, @questions_of(study_id).map(entry => entry.id))
}

fn by_question(sheet: Sheet, ids: [Text]) -> Map<Text, Range> {
  proved require ids.all_distinct(id => id)
  require sheet.size == ids.size

  claim every at, id in ids { identical(result.get(id), some(sheet[at])) }
  claim every id, _ in result { ids.has(id) }

  var ranges = Map<Text, Range>()
  for at, id in ids { ranges[id] = sheet[at] }
  ranges
}

// Whether `ranges` has just these questions, and `sheet` has the same ranges in their order.
spec fn is_sheet_of(ranges: Map<Text, Range>, sheet: Sheet, questions: [ListedQuestion]) -> Bool {
  sheet.size == questions.size
    and (every at, entry in questions { identical(ranges.get(entry.id), some(sheet[at])) })
    and every id, _ in ranges { questions.any(entry => entry.id == id) }
}

// ## Results

// Any figure here or in `shifts` can give a secret away. An expert's own score depends on the
// test answers, and a pooled range on the others' ranges.
pub fn State.results(self, caller: SignedIn<Text>, study_id: Str) -> Results {
  claim succeeds == @may_unseal(caller.id, study_id)
  claim if succeeds and @studies.row(study_id) is some(study) {
    identical(result, @record_of(study_id, study).results())
  }

  @unseal(caller.id, study_id).results()
}

pub fn State.shifts(self, caller: SignedIn<Text>, study_id: Str) -> List<Shift> {
  claim succeeds == @may_unseal(caller.id, study_id)
  claim if succeeds and @studies.row(study_id) is some(study) {
    identical(result, @record_of(study_id, study).shifts())
  }

  @unseal(caller.id, study_id).shifts()
}

fn State.unseal(self, user_id: Str, study_id: Str) -> Record {
  study = @coordinated_by(user_id, study_id)
  study.check_is_closed()
  @record_of(study_id, study)
}

fn State.record_of(self, study_id: Str, study: Study) -> Record {
  claim identical(result.questions, @questions_of(study_id))
  claim identical(result.method, study.method)

  // It has everyone on the panel who submitted, and nobody else, each with their own sheet.
  claim {
    submitted =
      study.experts.entry_list().filter(entry => @sheets.row((study_id, entry.key)) is not none)
    result.experts.size == submitted.size
      and result.sheets.size == submitted.size
      and every at, entry in submitted {
        result.experts[at].id == entry.key
          and result.experts[at].name == entry.value
          and identical(some(result.sheets[at]), @sheets.row((study_id, entry.key)))
      }
  }

  var record = Record {
    questions: @questions_of(study_id),
    experts: [],
    sheets: [],
    method: study.method,
  }

  for id, name in study.experts {
    record.sheets.push(@sheets.get((study_id, id)) else continue)
    record.experts.push(Person { id, name })
  }

  record
}
