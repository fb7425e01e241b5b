// Members, their passwords and sessions, and the head.
import tasks
import server/scenarios { Reply, TestClient, anonymous, as_user, checkpoint, start, wait }
import ../main { with_server }
import ./bodies { Editable }
import ./steps { hire, log_in }

with scenarios

fn log_in_status(name: Str, password: Str) -> Int {
  anonymous().post("/login", "name={name}&password={password.percent_encode()}", :form).status()
}

fn reset(caller: TestClient, name: Str) -> Reply {
  caller.put("/people/{name}/password", `{"password":"a fresh password"}`)
}

// Whether the caller can neither remove this designer nor reset her password, and is told why.
fn is_kept_from(caller: TestClient, name: Str) -> Bool {
  [caller.delete("/people/{name}"), reset(caller, name)].all(reply => {
    reply.status() == 403 and reply.text_at("message").contains("only the head")
  })
}

type Lockout = removal | reset

fn lock_out(head: TestClient, name: Str, how: Lockout) -> Reply {
  if how is :removal { head.delete("/people/{name}") } else { reset(head, name) }
}

test "only a designer adds and removes people" {
  with_server(() => {
    ama = log_in("ama")
    (esi, kofi) = (hire(ama, "esi", "sales"), hire(ama, "kofi", "weaver"))
    expect esi.get("/people").json_at("items.2") == `{"name":"kofi","role":"weaver"}`
    expect kofi.get("/people").status() == 403

    yaw = `{"name":"yaw","password":"yaw password","role":"designer"}`
    expect esi.post("/people", yaw).status() == 403
    expect ama.post("/people", yaw.with_field("name", "Kofi")).status() == 409
    expect ama.post("/people", yaw.with_field("name", "yaw@example.com")).status() == 400

    expect esi.delete("/people/kofi").status() == 403
    expect ama.delete("/people/ama").status() == 403
    expect ama.delete("/people/esi").status() == 204
    expect esi.get("/people").status() == 401
  })
}

test "logging out ends that session, and no other" {
  with_server(() => {
    _ = hire(log_in("ama"), "kofi", "weaver")
    (first, second) = (log_in("kofi"), log_in("kofi"))
    expect first.post("/logout", "").status() == 204
    expect first.get("/work").status() == 401 and second.get("/work").status() == 200
  })
}

test "people change their own passwords, and a designer resets a forgotten one" {
  with_server(() => {
    ama = log_in("ama")
    esi = hire(ama, "esi", "sales")
    change = `{"old_password":"esi password","password":"known only to her"}`
    changed = as_user("esi").with_login(esi.put("/password", change))
    expect esi.get("/people").status() == 401 and changed.get("/people").status() == 200

    expect ama.put("/people/esi/password", `{"password":"esi password"}`).status() == 204
    expect changed.get("/people").status() == 401
    expect log_in("esi").get("/people").status() == 200
  })
}

test "only the head removes a designer or resets her password, and nobody the head's" {
  with_server(() => {
    ama = log_in("ama")
    (abena, _) = (hire(ama, "abena", "designer"), hire(ama, "efua", "designer"))
    expect is_kept_from(ama, "ama") and is_kept_from(ama, "AMA")
    for name in ["efua", "ama", "abena"] {
      expect is_kept_from(abena, name)
      expect log_in_status(name, "{name} password") == 200
    }

    _ = hire(abena, "esi", "sales")
    expect reset(abena, "esi").status() == 204 and abena.delete("/people/esi").status() == 204
    expect ama.post("/people", `{"name":"yaa","password":"yaa password","role":"head"}`).status()
      == 400

    changed = ama.put("/password", `{"old_password":"ama password","password":"known only to her"}`)
    expect changed.text_at("role") == "designer"
    expect as_user("ama").with_login(changed).delete("/people/efua").status() == 204
  })
}

test "a reset by the head ends a designer's sessions and her old password" {
  with_server(() => {
    ama = log_in("ama")
    efua = hire(ama, "efua", "designer")
    expect reset(ama, "efua").status() == 204
    expect efua.get("/motifs").status() == 401
    expect log_in_status("efua", "efua password") == 401
    expect log_in_status("efua", "a fresh password") == 200
  })
}

test "a start with another name replaces the head, whether or not it adds her" {
  with_server(() => {
    ama = log_in("ama")
    efua = hire(ama, "efua", "designer")
    start(["DESIGNER_NAME=yaa", "DESIGNER_PASSWORD=yaa password"])
    yaa = log_in("yaa")
    expect is_kept_from(ama, "yaa") and is_kept_from(ama, "efua")
    expect reset(yaa, "ama").status() == 204

    start(["DESIGNER_NAME=Efua", "DESIGNER_PASSWORD="])
    expect is_kept_from(yaa, "efua") and is_kept_from(yaa, "ama")
    expect efua.delete("/people/yaa").status() == 204
  })
}

test "a run that names no designer has no head, and no request gives it one" {
  with_server(() => {
    ama = log_in("ama")
    (yaa, _, _) =
      (hire(ama, "yaa", "designer"), hire(ama, "efua", "designer"), hire(ama, "kofi", "weaver"))
    since = checkpoint()
    start(["DESIGNER_NAME={each("kofi", "")}"])
    expect since.was_logged("this run has no head")
    expect log_in("kofi").delete("/people/efua").status() == 403
    expect is_kept_from(ama, "efua") and is_kept_from(yaa, "efua")

    expect yaa.delete("/people/kofi").status() == 204
    expect is_kept_from(hire(yaa, "kofi", "designer"), "efua")
  })
}

test "a start doesn't bring back a head who was removed" {
  with_server(() => {
    efua = hire(log_in("ama"), "efua", "designer")
    start(["DESIGNER_NAME=efua"])
    expect efua.delete("/people/ama").status() == 204
    start(["DESIGNER_NAME=ama"])
    expect log_in_status("ama", "ama password") == 401
    expect is_kept_from(hire(efua, "ama", "designer"), "efua")
  })
}

test "a thief who races the head is left with no session or password" {
  how = each(Lockout.all)
  with_server(() => {
    ama = log_in("ama")
    thief = hire(ama, "efua", "designer")
    replies = simulate(only: [], () => tasks.map_index(3, i => match i {
      0 => lock_out(ama, "efua", how)
      1 => anonymous().post("/login", "name=efua&password=efua+password", :form)
      else =>
        thief.put("/password", `{"old_password":"efua password","password":"stolen for good"}`)
    }))

    expect replies[0].status() == 204
    for reply in replies[1..].filter(reply => reply.status() == 200) {
      expect as_user("efua").with_login(reply).get("/motifs").status() == 401
    }

    expect log_in_status("efua", "stolen for good") == 401
  })
}

test "an edit that a designer is still sending when she's locked out isn't saved" {
  how = each(Lockout.all)

  // If the body takes some seconds, the library words its refusal as a timeout.
  (sending, refusal) = each((400ms, 401), (10s, 503))
  with_server(() => {
    ama = log_in("ama")
    efua = hire(ama, "efua", "designer")
    statuses = tasks.map_index(2, i => {
      if i == 0 {
        return efua.with_slow_body(sending).put("/motifs/late", bodies.plain).status()
      }

      wait(sending / 5)
      lock_out(ama, "efua", how).status()
    })

    expect statuses == [refusal, 204]
    expect ama.get("/motifs/late").status() == 404
  })
}
