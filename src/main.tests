// These tests run the real server on a simulated network, disk and clock.
import tasks
import server/access_test { Customer }
import server/request_search
import server/scenarios {
  Reply, TestClient, anonymous, as_user, becomes_true, checkpoint, start, stored_rows, wait,
}
import server/two_worlds
import ./scenes/bodies { Editable }
import ./scenes/steps {
  designer_with_chequer, give, hire, hire_yaw_for_strip_3, is_refused, kofis_order, log_in, mark,
  order_for_kofi, plan_of, unmark,
}

pub const first_designer = ["DESIGNER_NAME=ama", "DESIGNER_PASSWORD=ama password"]

pub fn with_server(scenario: fn()) { scenarios.run(main, settings: first_designer, scenario) }

// For a scene that saves some data itself, and then has to start the server.
pub fn serve() -> u8 { main() }

test "only a designer adds and removes people" with scenarios {
  with_server(() => {
    ama = log_in("ama")
    (esi, kofi) = (hire(ama, "esi", "sales"), hire(ama, "kofi", "weaver"))
    expect esi.get("/people").json_at("items.2") == `{"name":"kofi","role":"weaver"}`
    expect kofi.get("/people").status() == 403

    yaw = `{"name":"yaw","password":"yaw password","role":"designer"}`
    expect esi.post("/people", yaw).status() == 403
    expect ama.post("/people", yaw.with_field("name", "Kofi")).status() == 409
    expect ama.post("/people", yaw.with_field("name", "yaw@example.com")).status() == 400

    expect esi.delete("/people/kofi").status() == 403
    expect ama.delete("/people/ama").status() == 403
    expect ama.delete("/people/esi").status() == 204
    expect esi.get("/people").status() == 401
  })
}

test "people change their own passwords, and a designer resets a forgotten one" with scenarios {
  with_server(() => {
    ama = log_in("ama")
    esi = hire(ama, "esi", "sales")
    change = `{"old_password":"esi password","password":"known only to her"}`
    changed = as_user("esi").with_login(esi.put("/password", change))
    expect esi.get("/people").status() == 401 and changed.get("/people").status() == 200

    expect ama.put("/people/esi/password", `{"password":"esi password"}`).status() == 204
    expect changed.get("/people").status() == 401
    expect log_in("esi").get("/people").status() == 200
  })
}

// `two_worlds` tries every pair of a scene's words in a quote's `colors` and `swap`, and each row
// number is a word. So its scenes order a swatch, or they'd go over stet's limits.
test "a weaver can't tell what an order's notes say" with scenarios {
  set_time_limit(3m)
  two_worlds.run(with_server, worlds => {
    ama = designer_with_chequer()
    kofi = hire(ama, "kofi", "weaver")
    placed = worlds.secretly_either(
      owner: ama,
      outsiders: [kofi, anonymous()],
      () => ama.post("/orders", bodies.swatch),
      () => ama.post("/orders", bodies.swatch.with_field("notes", "for the chief")),
    )

    id = placed.text_at("id")
    expect give(ama, id, "kofi", [1]).status() == 200
    expect kofi.get("/orders/{id}/strips/1").status() == 200
    worlds.also_get([
      "/orders/{id}/weavers/kofi",
      "/orders/{id}/weavers/kofi/warps",
      "/work?limit=1",
    ])
  })
}

test "a weaver can't tell who has the other strips" with scenarios {
  set_time_limit(3m)
  two_worlds.run(with_server, worlds => {
    ama = designer_with_chequer()
    kofi = hire(ama, "kofi", "weaver")
    _ = hire(ama, "yaw", "weaver")
    ids = List.filled_by(2, _ => ama.post("/orders", bodies.swatch).text_at("id"))
    for id in ids { expect give(ama, id, "kofi", [1]).status() == 200 }
    expect give(ama, ids[1], "yaw", [2]).status() == 200
    _ = worlds.secretly(owner: ama, outsiders: [kofi, anonymous()], () => give(ama, ids[0], "yaw", [
      2,
    ]))

    expect mark(kofi, ids[0], 1).status() == 204 and mark(kofi, ids[0], 2).status() == 404
    worlds.also_get([
      "/orders/{ids[0]}/strips/2",
      "/orders/{ids[0]}/weavers/yaw",
      "/orders/{ids[0]}/weavers/yaw/warps",
      "/work?limit=1",
    ])
  })
}

test "a weaver can't tell whether another's strips are woven" with scenarios {
  set_time_limit(3m)
  two_worlds.run(with_server, worlds => {
    (ama, kofi, id) = kofis_order(bodies.swatch)
    yaw = hire_yaw_for_strip_3(ama, id)

    // With a weaver as the owner, the library probes the sales routes until the test is stopped.
    _ = worlds.secretly(owner: ama, outsiders: [yaw], () => mark(kofi, id, 1))
    expect mark(yaw, id, 1).status() == 404 and unmark(yaw, id, 1).status() == 404
    worlds.also_get(["/orders/{id}/weavers/yaw", "/orders/{id}/weavers/yaw/warps", "/work?limit=1"])
  })
}

fn log_in_status(name: Str, password: Str) -> Int {
  anonymous().post("/login", "name={name}&password={password.percent_encode()}", :form).status()
}

fn reset(caller: TestClient, name: Str) -> Reply {
  caller.put("/people/{name}/password", `{"password":"a fresh password"}`)
}

// Whether the caller can neither remove this designer nor reset her password, and is told why.
fn is_kept_from(caller: TestClient, name: Str) -> Bool {
  [caller.delete("/people/{name}"), reset(caller, name)].all(reply => {
    reply.status() == 403 and reply.text_at("message").contains("only the head")
  })
}

test "only the head removes a designer or resets her password, and nobody the head's"
    with scenarios {
  with_server(() => {
    ama = log_in("ama")
    (abena, _) = (hire(ama, "abena", "designer"), hire(ama, "efua", "designer"))
    expect is_kept_from(ama, "ama") and is_kept_from(ama, "AMA")
    for name in ["efua", "ama", "abena"] {
      expect is_kept_from(abena, name)
      expect log_in_status(name, "{name} password") == 200
    }

    _ = hire(abena, "esi", "sales")
    expect reset(abena, "esi").status() == 204 and abena.delete("/people/esi").status() == 204
    expect ama.post("/people", `{"name":"yaa","password":"yaa password","role":"head"}`).status()
      == 400

    changed = ama.put("/password", `{"old_password":"ama password","password":"known only to her"}`)
    expect changed.text_at("role") == "designer"
    expect as_user("ama").with_login(changed).delete("/people/efua").status() == 204
  })
}

test "a reset by the head ends a designer's sessions and her old password" with scenarios {
  with_server(() => {
    ama = log_in("ama")
    efua = hire(ama, "efua", "designer")
    expect reset(ama, "efua").status() == 204
    expect efua.get("/motifs").status() == 401
    expect log_in_status("efua", "efua password") == 401
    expect log_in_status("efua", "a fresh password") == 200
  })
}

test "a designer who's removed frees her strips, and leaves her designs and orders" with scenarios {
  with_server(() => {
    ama = designer_with_chequer()
    (abena, _) = (hire(ama, "abena", "designer"), hire(ama, "kofi", "weaver"))
    expect abena.put("/motifs/hers", bodies.plain).status() == 201
    id = abena.post("/orders", bodies.stole).text_at("id")
    expect give(ama, id, "kofi", [1, 2]).status() == 200
    expect give(ama, id, "abena", [3]).status() == 200

    expect ama.delete("/people/abena").status() == 204
    expect abena.get("/motifs").status() == 401
    expect ama.get("/motifs/hers").status() == 200
    expect ama.get("/orders/{id}/weavers").json_at("unassigned") == "[3,4]"
    expect give(ama, id, "kofi", [1, 2, 3]).status() == 200
  })
}

// Kofi has strips 1 and 2 of each of these orders, and has woven strip 1.
fn half_woven_orders(ama: TestClient, kofi: TestClient, count: Size) -> List<Text> {
  ids = List.filled_by(count, _ => order_for_kofi(ama, bodies.swatch))
  for id in ids { expect mark(kofi, id, 1).status() == 204 }
  ids
}

const freed = `{"weavers":[],"unassigned":[2,3,4],"woven":[1]}`

type Sequel = list | mark | give_unwoven | give_woven | hire_again

test "however many strips someone had, the request after their removal finds them free"
    with scenarios {
  (count, sequel) = (each(1, 100), each(Sequel.all))
  with_server(() => {
    ama = designer_with_chequer()
    ids = half_woven_orders(ama, hire(ama, "kofi", "weaver"), count)
    id = ids[count - 1]
    expect ama.delete("/people/kofi").status() == 204
    expect match sequel {
      :list => ama.get("/orders/{id}/weavers").body == freed
      :mark => is_refused(mark(ama, id, 2), 409, "unassigned")
      :give_unwoven => give(ama, id, "ama", [2]).status() == 200
      :give_woven => is_refused(give(ama, id, "ama", [1, 2]), 409, "woven")
      :hire_again => hire(ama, "kofi", "weaver").get("/work").int_at("items.size") == 0
    }
  })
}

test "whatever fails, a removal frees all of the unwoven strips or changes nothing" with scenarios {
  with_server(() => {
    ama = designer_with_chequer()
    kofi = hire(ama, "kofi", "weaver")
    ids = half_woven_orders(ama, kofi, 25)
    reply = simulate(() => {
      sent = ama.delete("/people/kofi")
      wait(1s)
      sent
    })

    if kofi.get("/work").status() == 200 {
      expect reply.end is not :status(204) and kofi.get("/work").int_at("items.size") == ids.size
      return
    }

    for id in ids { expect ama.get("/orders/{id}/weavers").body == freed }
    expect give(ama, ids[ids.size - 1], "ama", [2]).status() == 200
    expect becomes_true(1h, () => stored_rows("assignments").size == 1)
  })
}

test "a start with another name replaces the head, whether or not it adds her" with scenarios {
  with_server(() => {
    ama = log_in("ama")
    efua = hire(ama, "efua", "designer")
    start(["DESIGNER_NAME=yaa", "DESIGNER_PASSWORD=yaa password"])
    yaa = log_in("yaa")
    expect is_kept_from(ama, "yaa") and is_kept_from(ama, "efua")
    expect reset(yaa, "ama").status() == 204

    start(["DESIGNER_NAME=Efua", "DESIGNER_PASSWORD="])
    expect is_kept_from(yaa, "efua") and is_kept_from(yaa, "ama")
    expect efua.delete("/people/yaa").status() == 204
  })
}

test "a run that names no designer has no head, and no request gives it one" with scenarios {
  with_server(() => {
    ama = log_in("ama")
    (yaa, _, _) =
      (hire(ama, "yaa", "designer"), hire(ama, "efua", "designer"), hire(ama, "kofi", "weaver"))
    since = checkpoint()
    start(["DESIGNER_NAME={each("kofi", "")}"])
    expect since.was_logged("this run has no head")
    expect log_in("kofi").delete("/people/efua").status() == 403
    expect is_kept_from(ama, "efua") and is_kept_from(yaa, "efua")

    expect yaa.delete("/people/kofi").status() == 204
    expect is_kept_from(hire(yaa, "kofi", "designer"), "efua")
  })
}

test "a start doesn't bring back a head who was removed" with scenarios {
  with_server(() => {
    efua = hire(log_in("ama"), "efua", "designer")
    start(["DESIGNER_NAME=efua"])
    expect efua.delete("/people/ama").status() == 204
    start(["DESIGNER_NAME=ama"])
    expect log_in_status("ama", "ama password") == 401
    expect is_kept_from(hire(efua, "ama", "designer"), "efua")
  })
}

type Lockout = removal | reset

fn lock_out(head: TestClient, name: Str, how: Lockout) -> Reply {
  if how is :removal { head.delete("/people/{name}") } else { reset(head, name) }
}

test "a thief who races the head is left with no session or password" with scenarios {
  how = each(Lockout.all)
  with_server(() => {
    ama = log_in("ama")
    thief = hire(ama, "efua", "designer")
    replies = simulate(only: [], () => tasks.map_index(3, i => match i {
      0 => lock_out(ama, "efua", how)
      1 => anonymous().post("/login", "name=efua&password=efua+password", :form)
      else =>
        thief.put("/password", `{"old_password":"efua password","password":"stolen for good"}`)
    }))

    expect replies[0].status() == 204
    for reply in replies[1..].filter(reply => reply.status() == 200) {
      expect as_user("efua").with_login(reply).get("/motifs").status() == 401
    }

    expect log_in_status("efua", "stolen for good") == 401
  })
}

test "an edit that a designer is still sending when she's locked out isn't saved" with scenarios {
  how = each(Lockout.all)

  // If the body takes some seconds, the library words its refusal as a timeout.
  (sending, refusal) = each((400ms, 401), (10s, 503))
  with_server(() => {
    ama = log_in("ama")
    efua = hire(ama, "efua", "designer")
    statuses = tasks.map_index(2, i => {
      if i == 0 {
        return efua.with_slow_body(sending).put("/motifs/late", bodies.plain).status()
      }

      wait(sending / 5)
      lock_out(ama, "efua", how).status()
    })

    expect statuses == [refusal, 204]
    expect ama.get("/motifs/late").status() == 404
  })
}

// To the next two tests, a customer is a weaver with an order of their own.
fn set_up_weaver(name: Str) -> Customer {
  ama = designer_with_chequer()
  (weaver, sales) = (hire(ama, name, "weaver"), hire(ama, "sales-{name}", "sales"))
  two_fixed = bodies.babadua.with_field("fixed_colors.ground", "black")
  expect ama.put("/motifs/black-babadua", two_fixed).status() < 300
  expect ama.put("/templates/festival", bodies.festival).status() < 300

  // A color has the weaver's name in it, so that a leak of their instructions is recognized.
  order = bodies.stole
    .with_field("template", "festival")
    .with_field("colors.ground", "{name} blue")
    .with_field("colors.accent", "red")
    .with_field("swap.red", "{name} pink")
    .with_field("swap.white", "cream")
  expect sales.post("/quotes", order).status() == 200
  id = sales.post("/orders", order).text_at("id")
  expect give(sales, id, name, [1, 2]).status() == 200
  expect weaver.get("/orders/{id}/strips/1").status() == 200
  expect weaver.get("/orders/{id}/weavers/{name}").status() == 200
  expect plan_of(weaver, id, name, "?max_cm=1000").status() == 200
  expect mark(weaver, id, 1).status() == 204 and unmark(weaver, id, 2).status() == 204
  spare = log_in(name)
  Customer {
    people: [weaver],
    staff: [ama, sales],
    staff_only: [
      "/people/*",
      "/motifs/*",
      "/templates/*",
      "/quotes",
      "/orders",
      "/orders/:id",
      "/orders/:id/cancel",
      "/orders/:id/weavers",
      "PUT /orders/:id/weavers/:name",
    ],
    refused: [
      (sales, "POST PUT DELETE /people/*"),
      (sales, "PUT DELETE /motifs/*"),
      (sales, "PUT DELETE /templates/*"),
    ],
    leavers: [(spare, spare.new_request("POST", "/logout", ""))],
  }
}

test "each route keeps weavers apart, and refuses the wrong roles" with scenarios {
  set_time_limit(5m)
  access_test.run(with_server, set_up_weaver)
}

// This fails if a request breaks a rule in state.stet, causes a panic or gets a 500.
test "no sequence of requests breaks a rule" (seed: request_search.Seed) with scenarios {
  set_time_limit(120s)
  request_search.run(with_server, seed, set_up_weaver)
}
