// The routes for a study's questions.
import error
import json { Json }
import server/http { Created, Reply, Request, Response, SignedIn }
import server/verbs { Verbs }
import ./classical_model { Quantity }
import ./distributions { Scale }
import ./ranges { Value }
import ./state { database, Question, Unit, Wording }

pub fn add_routes(edit router: http.Router<Text>) {
  router.write("POST /studies/:study_id/questions", add)
  router.read("GET /studies/:study_id/questions", list)
  router.write("PUT /studies/:study_id/questions/:id", put)
  router.write("DELETE /studies/:study_id/questions/:id", remove)
}

// Giving an answer makes it a test question.
data QuestionBody is Json { text: Wording, unit: Unit = "", scale: Scale = :linear, answer: Value? }

fn QuestionBody.to_question(self) -> Question {
  if @answer is some(answer) and not @scale.allows(answer) {
    fail error.with_field(error.bad_request("must be above 0 on a log scale"), "answer")
  }

  Question { text: @text, unit: @unit, quantity: Quantity { scale: @scale, answer: @answer } }
}

data QuestionReply is Json { id: Text, text: Text, unit: Text, scale: Scale, answer: F64? }

fn question_reply(id: Str, question: Question) -> QuestionReply {
  Quantity { scale, answer } = question.quantity
  QuestionReply { id, text: question.text, unit: question.unit, scale, answer }
}

fn add(caller: SignedIn<Text>, request: Request, study_id: Str, body: QuestionBody) -> Response {
  question = body.to_question()
  database.write(request, caller, (state, tx) => {
    id = state.add_question(edit tx, study_id, question)
    Created(question_reply(id, question)).respond()
  })
}

data Questions is Json { questions: List<QuestionReply> }

fn list(caller: SignedIn<Text>, request: Request, study_id: Str) -> Questions {
  questions = database.read(request, state => state.questions(caller, study_id))
  Questions { questions: questions.map(entry => question_reply(entry.id, entry.question)) }
}

fn put(
  caller: SignedIn<Text>,
  request: Request,
  study_id: Str,
  id: Str,
  body: QuestionBody,
) -> Response {
  question = body.to_question()
  database.write(request, caller, (state, tx) => {
    state.replace_question(tx, study_id, id, question)
    http.json_of(200, question_reply(id, question))
  })
}

fn remove(caller: SignedIn<Text>, request: Request, study_id: Str, id: Str) -> Response {
  database.write(request, caller, (state, tx) => {
    state.remove_question(tx, study_id, id)
    http.empty(204)
  })
}
