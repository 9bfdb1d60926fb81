// Restarts the built server on the same data with JOIN_CODE set, empty and unset. Only a real
// environment shows that an empty variable can be told from an unset one.
import exec
import json
import settings
import system { Setting }
import web

fn program() -> exec.Command { settings.program("PROGRAM") else panic("PROGRAM isn't set") }

fn options_for(code: Setting?) -> exec.Start {
  var options = exec.Start { output: :pipe, overrides: exec.any_environment() }
  if code is some(value) {
    options.settings.push(exec.EnvVar { name: "JOIN_CODE", value })
  }

  options
}

fn with_server<E>(code: Setting?, scene: fn() fails E) {
  :started(server) = exec.start(program(), options_for(code)) else panic("the server didn't start")
  if Exec.stream(server, :output)?.next() is none { panic("the server didn't start") }
  scene()
  if exec.stop(server, :term, 10s) is not :exited(0) { panic("the server didn't stop cleanly") }
}

fn check_refuses_to_start(code: Setting) {
  ended = exec.run(program(), options_for(code), timeout: 20s)
  if ended.status is not :exited(2) { panic("a short code didn't stop the server") }
  if not ended.error.contains("JOIN_CODE") { panic("the message doesn't name the setting") }
}

fn join_status(name: Str, code: Str) -> Int {
  url = settings.url("URL") else panic("URL isn't set")
  body =
    json.object().put("name", name).put("password", "a long password").put("code", code).finish()
  request = web.Request { method: "POST", body: :bytes("application/json", body.into_bytes()) }
  client = web.Client { site: web.site(url) }
  :response(response) = client.send("/join", request) else panic("the server didn't reply")
  response.status
}

fn main() {
  with_server("north-jakarta-2027", () => {
    if join_status("dee", "anything") != 403 { panic("a wrong code wasn't refused") }
    if join_status("dee", "north-jakarta-2027") != 200 { panic("the right code was refused") }
  })

  check_refuses_to_start("fifteen-letters")
  check_refuses_to_start("")

  with_server(none, () => {
    if join_status("dee", "anything") != 409 { panic("an account was lost") }
    if join_status("hal", "anything") != 200 { panic("a code is still needed") }
  })
}
