// The routes for an expert's sheet of sealed ranges, which the paths call their estimates.
import json { Json }
import server/http { Request, Response, SignedIn }
import server/verbs { Verbs }
import ./ranges { Range }
import ./state { database }

pub fn add_routes(edit router: http.Router<Text>) {
  // allow(mass-assignment): an expert is meant to set every field of a Range.
  router.write("PUT /studies/:study_id/estimates", submit)
  router.read("GET /studies/:study_id/estimates", show_own)
  router.read("GET /studies/:study_id/experts/:expert_id/estimates", show)
}

data SheetBody is Json { ranges: Map<Text, Range> }  // by question id

fn submit(caller: SignedIn<Text>, request: Request, study_id: Str, body: SheetBody) -> Response {
  database.write(request, caller, (state, tx) => {
    state.submit(tx, study_id, body.ranges)
    http.json_of(200, body)
  })
}

fn show_own(caller: SignedIn<Text>, request: Request, study_id: Str) -> SheetBody {
  show(caller, request, study_id, caller.id)
}

fn show(caller: SignedIn<Text>, request: Request, study_id: Str, expert_id: Str) -> SheetBody {
  database.read(request, state => SheetBody { ranges: state.ranges(caller, study_id, expert_id) })
}
