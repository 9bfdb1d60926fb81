import json
import tasks
import server/scenarios {
  Reply, TestClient, anonymous, checkpoint, count_writes_containing, power_loss, run_command,
  send_sigterm, start,
}
import ./main
import ./scenes { create_study, refusal, with_key, with_server }

const join_code = "north-jakarta-2027"

fn with_join_code(scene: fn()) {
  scenarios.run(main.main, settings: ["JOIN_CODE={join_code}"], scene)
}

type Encoding = json | form
data Joining is json.Json { name: Text, password: Text, code: Text? }

fn join_as(name: Str, code: Text?, encoding: Encoding = :json) -> Reply {
  if encoding == :json {
    body = json.encode(Joining { name, password: "a long password", code })
    return anonymous().post("/join", body)
  }

  var form = "name={name}&password=a+long+password"
  if code is some(text) { form.add("&code={text.percent_encode()}") }
  anonymous().post("/join", form, :form)
}

fn log_in_as(name: Str, password: Str = "a long password") -> Reply {
  anonymous().post("/login", "name={name}&password={password.percent_encode()}", :form)
}

fn is_wrong_code(reply: Reply) -> Bool {
  refusal(reply) == "403 wrong_code" and reply.text_at("field") == "code"
}

test "joining takes the exact code, in JSON or in a form" with scenarios {
  wrong: List<Text?> = [
    none,
    "",
    "North-Jakarta-2027",
    "north-jakarta-20270",
    "north-jakarta-202",
    " north-jakarta-2027",
    "north-jakarta-2027\n",
    "north-jakarta-2027\u{0}",
  ]

  with_join_code(() => {
    for code in wrong {
      for encoding in Encoding.all { expect is_wrong_code(join_as("dee", code, encoding)) }
    }

    expect log_in_as("dee").status() == 401
    expect join_as("dee", join_code, :json).status() == 200
    expect join_as("eli", join_code, :form).status() == 200
    for name in ["dee", "eli"] { expect log_in_as(name).status() == 200 }
  })
}

test "no edit of the code is accepted" (kept: u8, added: Text, encoding: Encoding) with scenarios {
  code = join_code.first_bytes(kept) + added
  with_join_code(() => {
    expect join_as("dee", code, encoding).status() == if code == join_code { 200 } else { 403 }
  })
}

test "a body with no code that can be read is refused like a wrong code" with scenarios {
  with_join_code(() => {
    for code in ["null", "true", "7", `{}`, `["north-jakarta-2027"]`] {
      body = `{"name":"dee","password":"a long password","code":` + code + "}"
      expect is_wrong_code(anonymous().post("/join", body))
    }

    for body in ["", "[]", `{"name":`] { expect is_wrong_code(anonymous().post("/join", body)) }
    expect log_in_as("dee").status() == 401
  })
}

test "only someone with the code is told that a name is taken or bad" with scenarios {
  with_join_code(() => {
    expect join_as("dee", join_code).status() == 200
    free = join_as("eli", "wrong")
    for name in ["dee", "dee@example.com", ""] {
      reply = join_as(name, "wrong")
      expect is_wrong_code(reply) and reply.body == free.body
    }

    expect refusal(join_as("dee", join_code)) == "409 taken"
    expect refusal(join_as("dee@example.com", join_code)) == "400 bad_name"
  })
}

test "the code reaches no reply, log or file" with scenarios {
  with_join_code(() => {
    since = checkpoint()
    start([])
    form = "name=eli&password=a+long+password"
    repeating = with_key(anonymous())
    replies = [
      join_as("dee", join_code),
      join_as("dee", join_code),
      join_as("dee", "{join_code}0"),
      anonymous().post("/join", "name=eli&password=short&code={join_code}", :form),
      anonymous().post("/join?code={join_code}", form, :form),
      repeating.post("/join", "{form}&code={join_code}", :form),
      repeating.post("/join", form, :form),
    ]

    expect replies.map(reply => reply.status()) == [200, 409, 403, 400, 403, 200, 403]
    expect not replies.any(reply => reply.contains(join_code))

    send_sigterm()
    expect since.was_logged("/join") and since.places_reached(join_code).is_empty()
    expect count_writes_containing("eli") > 0 and count_writes_containing(join_code) == 0
  })
}

test "a new code stops the old one, and leaves accounts and tokens alone" with scenarios {
  with_join_code(() => {
    dee = anonymous().with_login(join_as("dee", join_code))
    start(["JOIN_CODE=sixteen-letters!"])
    expect dee.get("/studies").status() == 200 and log_in_as("dee").status() == 200
    expect is_wrong_code(join_as("fay", join_code))
    expect join_as("fay", "sixteen-letters!").status() == 200
  })
}

test "a code can have spaces, symbols and any script" with scenarios {
  code = ` a+b&c=d%20 "é🌊" `
  with_server(() => {
    start(["JOIN_CODE={code}"])
    expect is_wrong_code(join_as("dee", code.trim()))
    expect join_as("dee", code, :json).status() == 200
    expect join_as("eli", code, :form).status() == 200
  })
}

test "a code of under 16 characters stops the server before it touches the data" with scenarios {
  code = each("fifteen-letters", "", "fifteen-lettérs")
  with_server(() => {
    expect join_as("dee", none).status() == 200
    send_sigterm()
    writes = count_writes_containing("")

    ended = run_command("JOIN_CODE={code}")
    expect ended.exit_code == 2 and ended.stdout == ""
    expect ended.stderr == "error: JOIN_CODE: must have at least 16 characters\n"
    expect count_writes_containing("") == writes > 0

    start([])
    expect log_in_as("dee").status() == 200
    expect join_as("gus", none).status() == 200 and join_as("hal", "anything").status() == 200
  })
}

test "with no code set, any code that's sent is ignored" with scenarios {
  with_server(() => {
    expect join_as("gus", "", :form).status() == 200
    expect join_as("hal", "\u{0}", :form).status() == 200
    body = `{"name":"ida","password":"a long password","code":7}`
    expect anonymous().post("/join", body).status() == 200
    for odd in ["", "[]", `{"name":`] {
      expect refusal(anonymous().post("/join", odd)) == "400 bad_name"
    }
  })
}

test "nobody can join with a name that couldn't be invited" with scenarios {
  with_server(() => {
    body = `{"name":"bo@example.com","password":"a long password"}`
    expect refusal(anonymous().post("/join", body)) == "400 bad_name"
  })
}

// ## Logging out, and changing a password

fn holder_of(login: Reply) -> TestClient { anonymous().with_login(login) }

fn change_password(
  member: TestClient,
  from: Str = "a long password",
  to: Str = "another long password",
) -> Reply {
  member.post("/password", json.object().put("old_password", from).put("new_password", to).finish())
}

test "logging out ends just the token that's sent" with scenarios {
  with_server(() => {
    (first, second) = (holder_of(join_as("ann", none)), holder_of(log_in_as("ann")))
    study = create_study(first)
    expect second.post("/logout", "").status() == 204
    expect second.get(study).status() == 401 and first.get(study).status() == 200

    // The token that's left outlasts a refused change, whose new password is checked first.
    expect change_password(first, from: "a wrong password", to: "short").status() == 400
    expect first.get(study).status() == 200
  })
}

test "a new password ends the old one, and every earlier token of that account" with scenarios {
  with_join_code(() => {
    (first, bo) = (holder_of(join_as("ann", join_code)), holder_of(join_as("bo", join_code)))
    login = log_in_as("ann")
    second = holder_of(login)
    keyed = with_key(first)
    _ = create_study(keyed)
    listed = first.get("/studies").body

    changed = change_password(second)
    expect changed.status() == 200
    expect changed.body == login.body.replace(login.text_at("token"), changed.text_at("token"))

    for restarts in [false, true] {
      if restarts {
        power_loss()
        start([])
      }

      for earlier in [first, second] { expect earlier.get("/studies").status() == 401 }
      expect keyed.post("/studies", `{"title":"Jakarta"}`).status() == 401
      expect holder_of(changed).get("/studies").body == listed
      expect bo.get("/studies").status() == 200 and log_in_as("bo").status() == 200
      expect log_in_as("ann").status() == 401
      expect log_in_as("ann", "another long password").status() == 200
    }
  })
}

test "a refused change leaves the password and the tokens alone" with scenarios {
  with_server(() => {
    (first, ann) = (holder_of(join_as("ann", none)), holder_of(log_in_as("ann")))
    expect change_password(anonymous()).status() == 401
    for wrong in ["a wrong password", "", "a long password "] {
      expect refusal(change_password(ann, from: wrong)) == "403 bad_password"
    }

    for weak in ["short", "", "password", "ab".repeat(2_049)[..]] {
      joined = anonymous().post("/join", "name=bo&password={weak}", :form)
      expect joined.status() == 400 and refusal(change_password(ann, to: weak)) == refusal(joined)
    }

    for body in [
      `{"new_password":"another long password"}`,
      `{"old_password":null,"new_password":"another long password"}`,
      `{"old_password":"a long password"}`,
    ] {
      expect ann.post("/password", body).status() == 400
    }

    for member in [first, ann] { expect member.get("/studies").status() == 200 }
    expect log_in_as("ann").status() == 200
  })
}

test "a new password that's like the account's name is refused just when joining would"
    with scenarios {
  name = "élodie strasse"
  password = each(
    name,
    "ÉLODIE Strasse",
    "e\u{301}lodie strasse",
    " élodie strasse\n",
    "\u{a0}élodie strasse",
    "élodie  strasse",
    "élodie straße",
    "élodie ｓtrasse",
    "élodie\u{200b} strasse",
    "elodie strasse",
    "élodie strasse 2",
  )

  with_server(() => {
    joined = anonymous().post("/join", json.encode(Joining { name, password, code: none }))
    changed = if joined.status() == 200 {
      change_password(holder_of(joined), from: password, to: password)
    } else {
      change_password(holder_of(join_as(name, none)), to: password)
    }

    expect changed.status() == joined.status()
    if password == name { expect refusal(changed) == "400 bad_password" }
  })
}

test "neither password reaches a reply, the log or a file" with scenarios {
  with_server(() => {
    since = checkpoint()
    ann = with_key(holder_of(join_as("ann", none)))
    replies = [change_password(ann, from: "a wrong long password"), change_password(ann)]
    expect replies.map(reply => reply.status()) == [403, 200]
    expect not replies.any(reply => reply.contains("long password"))

    send_sigterm()
    expect since.was_logged("/password") and since.places_reached("long password").is_empty()
    expect count_writes_containing("long password") == 0
  })
}

test "choosing the same password again still ends the earlier tokens" with scenarios {
  with_server(() => {
    ann = holder_of(join_as("ann", none))
    renewed = holder_of(change_password(ann, to: "a long password"))
    expect ann.get("/studies").status() == 401 and renewed.get("/studies").status() == 200
  })
}

test "a login that races with a new password gets no token that lasts" with scenarios {
  with_server(() => {
    ann = holder_of(join_as("ann", none))
    replies = simulate(only: [], () => tasks.map_index(2, i => {
      if i == 0 { change_password(ann) } else { log_in_as("ann") }
    }))

    expect holder_of(replies[0]).get("/studies").status() == 200
    expect replies[1].status() == 401 or holder_of(replies[1]).get("/studies").status() == 401
  })
}

test "of two new passwords that race, one wins" with scenarios {
  with_server(() => {
    holders = [holder_of(join_as("ann", none)), holder_of(log_in_as("ann"))]
    replies = simulate(only: [], () => {
      tasks.map_index(2, i => change_password(holders[i], to: "new password {i}"))
    })

    expect replies.count(reply => reply.status() == 200) == 1
    for i, reply in replies {
      expect holders[i].get("/studies").status() == 401
      expect (log_in_as("ann", "new password {i}").status() == 200) == (reply.status() == 200)
    }
  })
}

// This runs many times, each with a different crash, power loss or disk fault.
test "whatever fails, the password and its tokens end together or not at all" with scenarios {
  with_server(() => {
    holders = [holder_of(join_as("ann", none)), holder_of(log_in_as("ann"))]
    reply = simulate(() => change_password(holders[1]))

    has_changed = log_in_as("ann", "another long password").status() == 200
    expect has_changed or reply.end is not :status(200)
    status = if has_changed { 401 } else { 200 }
    expect log_in_as("ann").status() == status
    for holder in holders { expect holder.get("/studies").status() == status }
  })
}
