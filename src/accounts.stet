// Signing up, logging in and out, and changing a password. Anyone with an account may coordinate a
// study, or be invited to one as an expert.
import error
import json { Json }
import settings
import unicode
import server/account { Password }
import server/http { Anyone, NoLimit, Request, Response, SignedIn }
import server/members
import server/verbs { Verbs }
import ./join_codes { JoinCode }
import ./state { database }

pub fn add_routes(edit router: http.Router<Text>) {
  router.write("POST /logout", log_out)

  // These hash a password, so they get a longer time limit.
  router.with(members.slow, group => {
    group.write("POST /join", join)
    group.write("POST /login", log_in)
    group.write("POST /password", set_password)
  })
}

// server/members limits the rate of sign-ups and logins itself. A wrong code never reaches it.
fn join(_: Anyone<NoLimit>, request: Request) -> Response {
  // A stranger gets no account, and isn't told whether a name is taken.
  claim before members.sign_up_by_name(_, _) { JoinCode.admits returned true }

  if not settings.Given<JoinCode>.get().admits(request) {
    fail error.with_field(error.forbidden("is missing or wrong", code: "wrong_code"), "code")
  }

  // Nothing here can confirm an email address, and an unconfirmed one can't be found to invite.
  if members.login_in(request, "name").name.has('@') {
    fail error.with_field(error.bad_request("can't have an @", code: "bad_name"), "name")
  }

  members.sign_up_by_name(request, database)
}

fn log_in(_: Anyone<NoLimit>, request: Request) -> Response {
  members.log_in_by_name(request, database)
}

fn log_out(caller: SignedIn<Text>, request: Request) -> Response {
  members.log_out(request, caller, database)
}

// The new password is Text, since a Password can't be compared with a name.
data PasswordChange is Json { old_password: Password, new_password: Text }

// This ends all of the caller's tokens, and the reply has a new one.
fn set_password(caller: SignedIn<Text>, request: Request, body: PasswordChange) -> Response {
  // server/members applies all of joining's rules for a password, except this one.
  name = database.members().get(caller.id)?.name else panic("an account is never removed")
  if unicode.name_key(body.new_password) == unicode.name_key(name) {
    fail error.bad_request(
      "the password can't be the name that you sign in with",
      code: "bad_password",
    )
  }

  (from, to) = (body.old_password, Password(body.new_password))
  members.new_password(request, caller, from, to, database, (_, member) => member.to_response())
}
