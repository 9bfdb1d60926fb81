// The code that the operator passes to the people who may join. No other module can read it.
import error
import settings
import sha256
import server/account
import server/http { Request }

const min_characters = 16

// With no secret, anyone may join.
pub type JoinCode { secret: settings.Secret? }
  claim if @secret is some(code) { code.expose().char_count() >= 16 }

pub fn from_env() -> JoinCode {
  secret = settings.secret("JOIN_CODE") else {
    // All of `settings` takes an empty value for an unset one, which would let everyone in.
    if Env.names().has("JOIN_CODE") { fail too_short() }
    return JoinCode { secret: none }
  }

  if secret.expose().char_count() < min_characters { fail too_short() }
  JoinCode { secret }
}

fn too_short() -> settings.Invalid {
  settings.invalid("JOIN_CODE", "must have at least {min_characters} characters")
}

pub fn JoinCode.admits(self, request: Request) -> Bool {
  claim if @secret is some(expected) {
    (succeeds and result) == any account.text_if_sent(_, field) returned some(sent) {
      field == "code" and sent.bytes == expected.expose().bytes
    }
  } else {
    succeeds and result
  }

  secret = @secret else return true
  code_in(request) is some(sent) and sha256.constant_time_eq(sent, secret.expose())
}

// A code that can't be read as text counts as missing.
fn code_in(request: Request) -> Text? {
  account.text_if_sent(request, "code") catch error.Error { status: 400 | 415, .. } { none }
}
