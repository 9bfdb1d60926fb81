// The routes with which a coordinator chooses a study's experts.
import json { Json }
import server/http { Created, Reply, Request, Response, SignedIn }
import server/verbs { Verbs }
import ./state { database, Expert }

pub fn add_routes(edit router: http.Router<Text>) {
  router.write("POST /studies/:study_id/experts", add)
  router.read("GET /studies/:study_id/experts", list)
  router.write("DELETE /studies/:study_id/experts/:expert_id", remove)
}

data Invitation is Json { name: Text }

fn add(caller: SignedIn<Text>, request: Request, study_id: Str, new: Invitation) -> Response {
  database.write(
    request,
    caller,
    (state, tx) => Created(state.invite(tx, study_id, new.name)).respond(),
  )
}

data Experts is Json { experts: List<Expert> }

fn list(caller: SignedIn<Text>, request: Request, study_id: Str) -> Experts {
  database.read(request, state => Experts { experts: state.experts(caller, study_id) })
}

fn remove(caller: SignedIn<Text>, request: Request, study_id: Str, expert_id: Str) -> Response {
  database.write(request, caller, (state, tx) => {
    state.uninvite(tx, study_id, expert_id)
    http.empty(204)
  })
}
