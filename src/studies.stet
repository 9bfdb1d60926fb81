// The routes for a study as a whole.
import json { Json }
import server/http { Created, Reply, Request, Response, SignedIn }
import server/verbs { Verbs }
import ./state { database, Phase, Study, Title }

pub fn add_routes(edit router: http.Router<Text>) { router.write("POST /studies", create) }

data StudyReply is Json { id: Text, title: Text, phase: Phase }

fn study_reply(id: Str, study: Study) -> StudyReply {
  StudyReply { id, title: study.title, phase: study.phase }
}

data NewStudy is Json { title: Title }

fn create(caller: SignedIn<Text>, request: Request, new: NewStudy) -> Response {
  database.write(request, caller, (state, tx) => {
    (id, study) = state.add_study(edit tx, new.title)
    Created(study_reply(id, study)).respond()
  })
}
