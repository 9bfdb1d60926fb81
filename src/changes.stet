// The changes that routes may make. Each is made for `tx.user_id`, and refuses what the rules in
// state.stet wouldn't allow, with a reason for the client.
part of state

pub fn State.add_study(edit self, edit tx: Tx, title: Title) -> Summary {
  if @studies.count_by(it => it.coordinator, tx.user_id) >= max_studies {
    fail error.conflict("You coordinate too many studies.", code: "too_many_studies")
  }

  id = tx.new_id()
  study = Study { title, coordinator: tx.user_id }
  @studies.insert(id, study)
  study.summary(tx.members, id, tx.user_id)
}

// Each question keeps its id, and so its place in the order.
pub fn State.copy_study(edit self, edit tx: Tx, original_id: Str, title: Title) -> Summary {
  claim if succeeds { (old self).is_part_of(tx.user_id, original_id) }
  claim if succeeds and (old @studies).row(original_id) is some(original) {
    original.coordinator == tx.user_id or original.phase != :draft
  }

  // It's a new draft of the caller's, with the original's method and no experts.
  claim if succeeds {
    (old @studies).row(result.id) is none
      and (old @studies).row(original_id) is some(original)
      and identical(
        @studies.row(result.id),
        some(Study { title, coordinator: tx.user_id, method: original.method }),
      )
  }

  // It has each question under the same id, with its answer only if the caller could see that.
  claim if succeeds and (old @studies).row(original_id) is some(original) {
    every id: Text {
      if (old @questions).row((original_id, id)) is some(question) {
        @questions.row((result.id, id)) is some(copied)
          and is_copy_of(copied, question, original.coordinator == tx.user_id)
      }
    }
  }

  // Nothing else is added, changed or removed.
  claim if succeeds { @studies.differs_only_at(old @studies, result.id) }
  claim identical(@sheets, old @sheets)
  claim if succeeds {
    every study_id: Text, id: Text {
      if study_id != result.id or (old @questions).row((original_id, id)) is none {
        identical(@questions.row((study_id, id)), (old @questions).row((study_id, id)))
      }
    }
  }

  template = @template(tx.user_id, original_id)
  created = @add_study(edit tx, title)
  @set_method(tx, created.id, template.method)
  spec started = self
  for at, ListedQuestion { id, question } in template.questions {
    invariant at == 0 or @questions.count_under(created.id) <= max_questions

    // The questions so far have been added, and no other row has changed.
    invariant every entry in template.questions[..at] {
      identical(@questions.row((created.id, entry.id)), some(entry.question))
    }

    invariant every study_id: Text, other: Text {
      if study_id != created.id or not template.questions[..at].any(entry => entry.id == other) {
        identical(@questions.row((study_id, other)), started.questions.row((study_id, other)))
      }
    }

    @insert_question(created.id, id, question)
  }

  created
}

spec fn is_copy_of(copied: Question, question: Question, keeps_answer: Bool) -> Bool {
  copied.text == question.text
    and copied.unit == question.unit
    and copied.quantity.scale == question.quantity.scale
    and identical(
      copied.quantity.answer,
      if keeps_answer { question.quantity.answer } else { none },
    )
}

// A closed study is a record that others rely on, so it stays.
pub fn State.remove_study(edit self, tx: Tx, study_id: Str) {
  State { studies: _, questions: _, sheets: _ } = self  // A new table has to be listed here.
  @coordinated_by(tx.user_id, study_id).check_not_closed()
  @studies.remove(study_id)
  _ = @questions.remove_range(:under(study_id))
  _ = @sheets.remove_range(:under(study_id))
}

pub fn State.set_method(edit self, tx: Tx, study_id: Str, method: Method) {
  claim succeeds
    == ((old @studies).row(study_id) is some(study)
      and study.coordinator == tx.user_id
      and study.phase == :draft)
  claim if succeeds {
    @studies.row(study_id) is some(study) and identical(study.method, method)
  }

  var study = @coordinated_by(tx.user_id, study_id)
  study.check_is_draft()
  study.method = method
  @studies.put(study_id, study)
}

// ## Experts

pub fn State.invite(edit self, tx: Tx, study_id: Str, name: Str) -> Expert {
  var study = @coordinated_by(tx.user_id, study_id)
  study.check_not_closed()

  member = tx.members.by_name(name)
    else fail error.with_field(error.bad_request("has no account", code: "no_such_account"), "name")

  if member.id == study.coordinator {
    fail error.conflict("The coordinator can't be an expert too.", code: "is_coordinator")
  }

  if study.experts.has(member.id) {
    fail error.conflict("That expert is already invited.", code: "already_invited")
  }

  if study.experts.size >= max_experts {
    fail error.conflict("A study can have {max_experts} experts.", code: "too_many_experts")
  }

  study.experts[member.id] = member.name
  @studies.put(study_id, study)
  Expert { id: member.id, name: member.name, has_submitted: false }
}

pub fn State.uninvite(edit self, tx: Tx, study_id: Str, expert_id: Str) {
  var study = @coordinated_by(tx.user_id, study_id)
  study.check_not_closed()
  if not study.experts.has(expert_id) { fail error.not_found() }

  // Otherwise a coordinator could drop someone whose view they had heard and didn't like.
  if @sheets.has((study_id, expert_id)) {
    fail error.conflict("That expert has already given their ranges.", code: "has_submitted")
  }

  study.experts.retain((id, _) => id != expert_id)
  @studies.put(study_id, study)
}

// ## Questions

// Returns the question's id.
pub fn State.add_question(edit self, edit tx: Tx, study_id: Str, take question: Question) -> Text {
  @coordinated_by(tx.user_id, study_id).check_is_draft()
  id = tx.new_id()
  @insert_question(study_id, id, question)
  id
}

fn State.insert_question(edit self, study_id: Str, id: Str, take question: Question) {
  if @questions.count_under(study_id) >= max_questions {
    fail error.conflict("A study can have {max_questions} questions.", code: "too_many_questions")
  }

  @questions.insert((study_id, id), question)
}

pub fn State.replace_question(edit self, tx: Tx, study_id: Str, id: Str, take question: Question) {
  @coordinated_by(tx.user_id, study_id).check_is_draft()
  if not @questions.has((study_id, id)) { fail error.not_found() }
  @questions.put((study_id, id), question)
}

pub fn State.remove_question(edit self, tx: Tx, study_id: Str, id: Str) {
  @coordinated_by(tx.user_id, study_id).check_is_draft()
  if not @questions.has((study_id, id)) { fail error.not_found() }
  @questions.remove((study_id, id))
}

// ## Ranges

// Replaces whatever the expert had given before. `ranges` is by question id.
pub fn State.submit(edit self, tx: Tx, study_id: Str, ranges: Map<Text, Range>) {
  // What's saved is what was sent, so `State.ranges` gives the same back.
  claim if succeeds {
    @sheets.row((study_id, tx.user_id)) is some(sheet)
      and is_sheet_of(ranges, sheet, (old self).questions_of(study_id))
  }

  // An expert in an open round is refused only for ranges that don't fit the questions.
  claim succeeds
    == ((old @studies).row(study_id) is some(study)
      and study.phase == :open
      and study.experts.has(tx.user_id)
      and are_answers_to(ranges, (old self).questions_of(study_id)))

  study = @study_for(tx.user_id, study_id)
  if not study.experts.has(tx.user_id) {
    fail error.forbidden("Only an expert can do that.", code: "not_expert")
  }

  study.check_has_opened()
  study.check_not_closed()
  @sheets.put((study_id, tx.user_id), sheet_for(@questions_of(study_id), ranges))
}

fn sheet_for(questions: [ListedQuestion], ranges: Map<Text, Range>) -> Sheet {
  claim succeeds == are_answers_to(ranges, questions)
  claim if succeeds { is_sheet_of(ranges, result, questions) }
  claim if succeeds {
    every at, entry in questions {
      ranges.get(entry.id) is some(range)
        and identical(range, result[at])
        and entry.question.quantity.scale.allows(range.low)
    }
  }

  var sheet: Sheet = []
  for ListedQuestion { id, question } in questions {
    range = ranges.get(id) else fail bad_range(id, "is needed")
    if not question.quantity.scale.allows(range.low) {
      fail bad_range(id, "must be above 0 on a log scale")
    }

    sheet.push(range)
  }

  for id, _ in ranges {
    if not questions.any(entry => entry.id == id) {
      fail bad_range(id, "isn't a question of this study")
    }
  }

  sheet
}

spec fn are_answers_to(ranges: Map<Text, Range>, questions: [ListedQuestion]) -> Bool {
  questions.all(
    entry => ranges.get(entry.id) is some(range) and entry.question.quantity.scale.allows(range.low)
  ) and every id, _ in ranges { questions.any(entry => entry.id == id) }
}

fn bad_range(question_id: Str, take reason: error.Sentence) -> error.Error {
  error.with_field(error.bad_request(reason), "ranges.{question_id}")
}

// ## Phases

// This locks the questions, their answers and the method.
pub fn State.open_round(edit self, tx: Tx, study_id: Str) -> Summary {
  var study = @coordinated_by(tx.user_id, study_id)
  study.check_is_draft()

  asked = @questions_of(study_id)
  if not asked.any(entry => entry.question.quantity.is_test()) {
    fail error.conflict("Add a test question, with its answer.", code: "no_test_question")
  }

  if not asked.any(entry => entry.question.quantity.is_unknown()) {
    fail error.conflict("Add a question whose answer is unknown.", code: "no_unknown_question")
  }

  study.phase = :open
  @studies.put(study_id, study)
  study.summary(tx.members, study_id, tx.user_id)
}

// This is final. Experts who haven't given their ranges are left out of the results.
pub fn State.close_round(edit self, tx: Tx, study_id: Str) -> Summary {
  var study = @coordinated_by(tx.user_id, study_id)
  study.check_has_opened()
  study.check_not_closed()

  // With only one, removing them would leave no result to compare.
  if @sheets.count_under(study_id) < 2 {
    fail error.conflict("At least two experts have to give their ranges.", code: "too_few_experts")
  }

  study.phase = :closed
  @studies.put(study_id, study)
  study.summary(tx.members, study_id, tx.user_id)
}

fn Study.check_is_draft(self) {
  if @phase != :draft {
    fail error.conflict("The round has already opened.", code: "locked")
  }
}

fn Study.check_has_opened(self) {
  if @phase == :draft {
    fail error.conflict("The round hasn't opened yet.", code: "not_open")
  }
}

fn Study.check_not_closed(self) {
  if @phase == :closed { fail error.conflict("The study has closed.", code: "closed") }
}

fn Study.check_is_closed(self) {
  if @phase != :closed {
    fail error.conflict("That's sealed until the study closes.", code: "sealed")
  }
}
