// Signing up, logging in and logging out. Anyone with an account may coordinate a study, or be
// invited to one as an expert.
import error
import settings
import server/http { Anyone, NoLimit, Request, Response, SignedIn }
import server/members
import server/verbs { Verbs }
import ./join_codes { JoinCode }
import ./state { database }

pub fn add_routes(edit router: http.Router<Text>) {
  router.write("POST /logout", log_out)

  // These hash a password, so they get a longer time limit.
  router.with(members.slow, group => {
    group.write("POST /join", join)
    group.write("POST /login", log_in)
  })
}

// server/members limits the rate of sign-ups and logins itself. A wrong code never reaches it.
fn join(_: Anyone<NoLimit>, request: Request) -> Response {
  // A stranger gets no account, and isn't told whether a name is taken.
  claim before members.sign_up_by_name(_, _) { JoinCode.admits returned true }

  if not settings.Given<JoinCode>.get().admits(request) {
    fail error.with_field(error.forbidden("is missing or wrong", code: "wrong_code"), "code")
  }

  // Nothing here can confirm an email address, and an unconfirmed one can't be found to invite.
  if members.login_in(request, "name").name.has('@') {
    fail error.with_field(error.bad_request("can't have an @", code: "bad_name"), "name")
  }

  members.sign_up_by_name(request, database)
}

fn log_in(_: Anyone<NoLimit>, request: Request) -> Response {
  members.log_in_by_name(request, database)
}

fn log_out(caller: SignedIn<Text>, request: Request) -> Response {
  members.log_out(request, caller, database)
}
