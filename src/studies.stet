// The routes for a study as a whole.
import json { Json }
import server/http { Created, Reply, Request, Response, SignedIn }
import server/verbs { Verbs }
import ./cutoffs { Method }
import ./reports { Results, Shift }
import ./state { database, Summary, Title }

pub fn add_routes(edit router: http.Router<Text>) {
  router.write("POST /studies", create)
  router.read("GET /studies", list)
  router.read("GET /studies/:study_id", show)
  router.write("DELETE /studies/:study_id", remove)
  router.write("POST /studies/:study_id/copy", create_copy)

  // allow(mass-assignment): a Method has only what the coordinator chooses.
  router.write("PUT /studies/:study_id/method", set_method)
  router.read("GET /studies/:study_id/method", show_method)
  router.write("POST /studies/:study_id/open", open)
  router.write("POST /studies/:study_id/close", close)
  router.read("GET /studies/:study_id/results", results)
  router.read("GET /studies/:study_id/shifts", shifts)
}

data NewStudy is Json { title: Title }

fn create(caller: SignedIn<Text>, request: Request, new: NewStudy) -> Response {
  database.write(
    request,
    caller,
    (state, tx) => Created(state.add_study(edit tx, new.title)).respond(),
  )
}

fn create_copy(caller: SignedIn<Text>, request: Request, study_id: Str, new: NewStudy) -> Response {
  database.write(
    request,
    caller,
    (state, tx) => Created(state.copy_study(edit tx, study_id, new.title)).respond(),
  )
}

type PageSize = Int where 1 <= it <= 200
data Wanted is http.Query { from: Text = "", limit: PageSize = 50 }

data Studies { studies: List<Summary>, next: Text? }
Studies is Json { writes_null = true }

// Here and in `show`, the accounts are read after the studies, so they include every coordinator.
fn list(caller: SignedIn<Text>, wanted: Wanted) -> Studies {
  state = database.state()
  page = state.summaries(database.members(), caller, wanted.from, wanted.limit)
  Studies { studies: page.items, next: page.next }
}

fn show(caller: SignedIn<Text>, study_id: Str) -> Summary {
  state = database.state()
  state.summary(database.members(), caller, study_id)
}

fn remove(caller: SignedIn<Text>, request: Request, study_id: Str) -> Response {
  database.write(request, caller, (state, tx) => {
    state.remove_study(tx, study_id)
    http.empty(204)
  })
}

fn set_method(caller: SignedIn<Text>, request: Request, study_id: Str, method: Method) -> Response {
  database.write(request, caller, (state, tx) => {
    state.set_method(tx, study_id, method)
    http.json_of(200, method)
  })
}

fn show_method(caller: SignedIn<Text>, request: Request, study_id: Str) -> Method {
  database.read(request, state => state.method(caller, study_id))
}

fn open(caller: SignedIn<Text>, request: Request, study_id: Str) -> Response {
  database.write(request, caller, (state, tx) => http.json_of(200, state.open_round(tx, study_id)))
}

fn close(caller: SignedIn<Text>, request: Request, study_id: Str) -> Response {
  database.write(request, caller, (state, tx) => http.json_of(200, state.close_round(tx, study_id)))
}

fn results(caller: SignedIn<Text>, request: Request, study_id: Str) -> Results {
  database.read(request, state => state.results(caller, study_id))
}

data Shifts is Json { shifts: List<Shift> }

fn shifts(caller: SignedIn<Text>, request: Request, study_id: Str) -> Shifts {
  database.read(request, state => Shifts { shifts: state.shifts(caller, study_id) })
}
