// These tests run the real server on a simulated network, disk and clock.
import json
import tasks
import server/access_test { Customer }
import server/request_search
import server/scenarios {
  Reply, TestClient, anonymous, as_user, becomes_true, checkpoint, kill, start, stored_rows, wait,
}
import server/two_worlds
import ./warps { WarpPlan }
import ./scenes/bodies { Editable }
import ./scenes/steps {
  designer_with_chequer, give, hire, hire_yaw_for_strip_3, is_refused, kofis_order, log_in, mark,
  order_for_kofi, plan_of, unmark, yarn_in,
}

pub const first_designer = ["DESIGNER_NAME=ama", "DESIGNER_PASSWORD=ama password"]

pub fn with_server(scenario: fn()) { scenarios.run(main, settings: first_designer, scenario) }

// For a scene that saves some data itself, and then has to start the server.
pub fn serve() -> u8 { main() }

test "only a designer adds and removes people" with scenarios {
  with_server(() => {
    ama = log_in("ama")
    (esi, kofi) = (hire(ama, "esi", "sales"), hire(ama, "kofi", "weaver"))
    expect esi.get("/people").json_at("items.2") == `{"name":"kofi","role":"weaver"}`
    expect kofi.get("/people").status() == 403

    yaw = `{"name":"yaw","password":"yaw password","role":"designer"}`
    expect esi.post("/people", yaw).status() == 403
    expect ama.post("/people", yaw.with_field("name", "Kofi")).status() == 409
    expect ama.post("/people", yaw.with_field("name", "yaw@example.com")).status() == 400

    expect esi.delete("/people/kofi").status() == 403
    expect ama.delete("/people/ama").status() == 403
    expect ama.delete("/people/esi").status() == 204
    expect esi.get("/people").status() == 401
  })
}

test "people change their own passwords, and a designer resets a forgotten one" with scenarios {
  with_server(() => {
    ama = log_in("ama")
    esi = hire(ama, "esi", "sales")
    change = `{"old_password":"esi password","password":"known only to her"}`
    changed = as_user("esi").with_login(esi.put("/password", change))
    expect esi.get("/people").status() == 401 and changed.get("/people").status() == 200

    expect ama.put("/people/esi/password", `{"password":"esi password"}`).status() == 204
    expect changed.get("/people").status() == 401
    expect log_in("esi").get("/people").status() == 200
  })
}

test "each weaver gets their own strips and yarn, and nobody else's" with scenarios {
  with_server(() => {
    ama = designer_with_chequer()
    (esi, kofi, yaw) =
      (hire(ama, "esi", "sales"), hire(ama, "kofi", "weaver"), hire(ama, "yaw", "weaver"))
    placed = esi.post("/orders", bodies.stole)
    id = placed.text_at("id")
    expect give(kofi, id, "kofi", [1]).status() == 403
    expect give(esi, id, "kofi", [4, 1, 3, 1]).json_at("strips") == "[1,3,4]"
    expect esi.get("/orders/{id}/weavers").body
      == `{"weavers":[{"name":"kofi","strips":[1,3,4]}],"unassigned":[2],"woven":[]}`
    expect yaw.get("/orders/{id}/strips/2").status() == 404
    expect give(esi, id, "yaw", [2]).status() == 200

    (kofis, yaws) = (kofi.get("/orders/{id}/weavers/kofi"), yaw.get("/work"))
    for color in 0..3 {
      expect kofis.int_at("yarn.{color}.total_m") + yaws.int_at("items.0.yarn.{color}.total_m")
        == placed.int_at("cloth.yarn.{color}.total_m")
    }

    expect yaws.int_at("items.size") == 1
    expect yaw.get("/orders/{id}/strips/2").json_at("yarn") == yaws.json_at("items.0.yarn")
    expect esi.get("/orders/{id}/weavers/kofi").body == kofis.body
    expect yaw.get("/orders/{id}/strips/1").status() == 404
    expect yaw.get("/orders/{id}/weavers/kofi").status() == 404
    expect yaw.get("/orders/{id}").status() == 403
  })
}

// `two_worlds` tries every pair of a scene's words in a quote's `colors` and `swap`, and each row
// number is a word. So its scenes order a swatch, or they'd go over stet's limits.
test "a weaver can't tell what an order's notes say" with scenarios {
  set_time_limit(3m)
  two_worlds.run(with_server, worlds => {
    ama = designer_with_chequer()
    kofi = hire(ama, "kofi", "weaver")
    placed = worlds.secretly_either(
      owner: ama,
      outsiders: [kofi, anonymous()],
      () => ama.post("/orders", bodies.swatch),
      () => ama.post("/orders", bodies.swatch.with_field("notes", "for the chief")),
    )

    id = placed.text_at("id")
    expect give(ama, id, "kofi", [1]).status() == 200
    expect kofi.get("/orders/{id}/strips/1").status() == 200
    worlds.also_get([
      "/orders/{id}/weavers/kofi",
      "/orders/{id}/weavers/kofi/warps",
      "/work?limit=1",
    ])
  })
}

test "a weaver can't tell who has the other strips" with scenarios {
  set_time_limit(3m)
  two_worlds.run(with_server, worlds => {
    ama = designer_with_chequer()
    kofi = hire(ama, "kofi", "weaver")
    _ = hire(ama, "yaw", "weaver")
    ids = List.filled_by(2, _ => ama.post("/orders", bodies.swatch).text_at("id"))
    for id in ids { expect give(ama, id, "kofi", [1]).status() == 200 }
    expect give(ama, ids[1], "yaw", [2]).status() == 200
    _ = worlds.secretly(owner: ama, outsiders: [kofi, anonymous()], () => give(ama, ids[0], "yaw", [
      2,
    ]))

    expect mark(kofi, ids[0], 1).status() == 204 and mark(kofi, ids[0], 2).status() == 404
    worlds.also_get([
      "/orders/{ids[0]}/strips/2",
      "/orders/{ids[0]}/weavers/yaw",
      "/orders/{ids[0]}/weavers/yaw/warps",
      "/work?limit=1",
    ])
  })
}

test "a weaver can't tell whether another's strips are woven" with scenarios {
  set_time_limit(3m)
  two_worlds.run(with_server, worlds => {
    (ama, kofi, id) = kofis_order(bodies.swatch)
    yaw = hire_yaw_for_strip_3(ama, id)

    // With a weaver as the owner, the library probes the sales routes until the test is stopped.
    _ = worlds.secretly(owner: ama, outsiders: [yaw], () => mark(kofi, id, 1))
    expect mark(yaw, id, 1).status() == 404 and unmark(yaw, id, 1).status() == 404
    worlds.also_get(["/orders/{id}/weavers/yaw", "/orders/{id}/weavers/yaw/warps", "/work?limit=1"])
  })
}

test "a weaver's list has all of their work, and another's cursor shows them no more"
    with scenarios {
  with_server(() => {
    ama = designer_with_chequer()
    weavers = [hire(ama, "kofi", "weaver"), hire(ama, "yaw", "weaver")]
    ids = List.filled_by(2, _ => ama.post("/orders", bodies.stole).text_at("id"))
    for id in ids {
      expect give(ama, id, "kofi", [1]).status() == 200
        and give(ama, id, "yaw", [2]).status() == 200
    }

    for i, weaver in weavers {
      first = weaver.get("/work?limit=1")
      rest = "/work?from={first.text_at("next")}"
      expect first.text_at("items.0.order") == ids[1]
      expect weaver.get(rest).text_at("items.0.order") == ids[0]
      expect weavers[1 - i].get(rest).body == weavers[1 - i].get("/work").body
    }
  })
}

test "a strip is free again once it's taken back, or its weaver leaves" with scenarios {
  with_server(() => {
    ama = designer_with_chequer()
    (kofi, yaw) = (hire(ama, "kofi", "weaver"), hire(ama, "yaw", "weaver"))
    id = ama.post("/orders", bodies.stole).text_at("id")
    expect is_refused(give(ama, id, "kofi", [5]), 422, "unknown_strip")
    expect give(ama, id, "nobody", [1]).status() == 404
    expect give(ama, id, "kofi", [1, 2]).status() == 200
    expect is_refused(give(ama, id, "yaw", [2]), 409, "strip_taken")
    expect give(ama, id, "kofi", [1]).status() == 200 and give(ama, id, "yaw", [2]).status() == 200
    expect kofi.get("/orders/{id}/strips/2").status() == 404

    expect ama.delete("/people/kofi").status() == 204
    expect give(ama, id, "yaw", [1, 2]).status() == 200

    expect ama.post("/orders/{id}/cancel", "").status() == 204
    expect yaw.get("/work").text_at("items.0.status") == "canceled"
    expect yaw.get("/orders/{id}/strips/1").text_at("status") == "canceled"
    expect is_refused(give(ama, id, "yaw", [3]), 409, "canceled")
    expect give(ama, id, "yaw", []).status() == 200 and yaw.get("/work").int_at("items.size") == 0
  })
}

test "a strip is marked by those who may read it, once it has a weaver" with scenarios {
  with_server(() => {
    (ama, kofi, id) = kofis_order()
    (yaw, esi) = (hire_yaw_for_strip_3(ama, id), hire(ama, "esi", "sales"))
    expect mark(esi, id, 2).status() == 204
    for number in [1, 2, 4, 5] {
      unread = yaw.get("/orders/{id}/strips/{number}")
      for reply in [mark(yaw, id, number), unmark(yaw, id, number)] {
        expect reply.status() == 404 and reply.body == unread.body
      }
    }

    expect is_refused(mark(ama, id, 4), 409, "unassigned") and unmark(ama, id, 4).status() == 204
    expect mark(ama, id, 5).status() == 404 and unmark(ama, id, 5).status() == 404
    expect mark(ama, "missing", 1).status() == 404
    expect ama.get("/orders/{id}").json_at("woven") == "[2]"
    for _ in 0..2 { expect unmark(kofi, id, 2).status() == 204 }
    expect ama.get("/orders/{id}").json_at("woven") == "[]"
  })
}

test "marks survive a restart, and show in orders and in their own weaver's worksheets"
    with scenarios {
  with_server(() => {
    (ama, kofi, id) = kofis_order()
    yaw = hire_yaw_for_strip_3(ama, id)
    (sheet, strip) = (kofi.get("/orders/{id}/weavers/kofi"), kofi.get("/orders/{id}/strips/1"))
    expect mark(yaw, id, 3).status() == 204
    for _ in 0..2 { expect mark(kofi, id, 1).status() == 204 }

    kill()
    start([])
    marked = kofi.get("/orders/{id}/weavers/kofi")
    expect marked.json_at("woven") == "[1]" and marked.json_at("yarn") == sheet.json_at("yarn")
    expect kofi.get("/work").json_at("items.0") == marked.body
    expect give(ama, id, "kofi", [1, 2]).body == marked.body
    expect kofi.get("/orders/{id}/strips/1").body == strip.body

    order = ama.get("/orders/{id}")
    expect order.json_at("woven") == "[1,3]" and order.json_at("finished") == "false"
    expect ama.get("/orders").json_at("items.0.woven") == "[1,3]"
    expect ama.get("/orders/{id}/weavers").json_at("woven") == "[1,3]"
    next = ama.post("/orders", bodies.stole)
    expect next.json_at("woven") == "[]" and next.json_at("finished") == "false"
  })
}

test "whatever fails, a mark that was acknowledged is kept" with scenarios {
  with_server(() => {
    (ama, kofi, id) = kofis_order()
    replies = simulate(() => tasks.map_index(2, i => mark(kofi, id, i + 1)))
    woven = json.decode<List<Int>>(ama.get("/orders/{id}").json_at("woven"))
    for i, reply in replies {
      if reply.end is :status(204) { expect woven.has(i + 1) }
    }
  })
}

test "a woven strip stays with its weaver, and isn't given out again until it's unmarked"
    with scenarios {
  with_server(() => {
    (ama, kofi, id) = kofis_order()
    yaw = hire_yaw_for_strip_3(ama, id)
    expect mark(kofi, id, 1).status() == 204 and mark(yaw, id, 3).status() == 204
    before = ama.get("/orders/{id}/weavers").body
    expect is_refused(give(ama, id, "kofi", [2]), 409, "woven")
    expect is_refused(give(ama, id, "kofi", []), 409, "woven")
    expect is_refused(give(ama, id, "kofi", [5]), 422, "unknown_strip")
    expect is_refused(give(ama, id, "yaw", [1, 3]), 409, "strip_taken")
    expect ama.get("/orders/{id}/weavers").body == before
    expect give(ama, id, "yaw", [3, 4]).status() == 200

    expect ama.delete("/people/yaw").status() == 204
    expect ama.get("/orders/{id}/weavers").body
      == `{"weavers":[{"name":"kofi","strips":[1,2]}],"unassigned":[4],"woven":[1,3]}`
    expect is_refused(give(ama, id, "kofi", [1, 2, 3]), 409, "woven")
    _ = hire(ama, "yaw", "weaver")
    expect is_refused(give(ama, id, "yaw", [3]), 409, "woven")
    expect mark(ama, id, 3).status() == 204

    expect give(ama, id, "kofi", [1, 2, 4]).status() == 200
    expect mark(kofi, id, 2).status() == 204 and mark(kofi, id, 4).status() == 204
    expect progress(ama, id) == ("open", true)
    expect unmark(ama, id, 3).status() == 204 and progress(ama, id) == ("open", false)
    expect ama.get("/orders/{id}/weavers").json_at("unassigned") == "[3]"
    expect give(ama, id, "kofi", [1, 2, 3, 4]).status() == 200

    expect ama.post("/orders/{id}/cancel", "").status() == 204
    expect mark(kofi, id, 3).status() == 204 and progress(ama, id) == ("canceled", true)
    expect unmark(kofi, id, 3).status() == 204 and progress(ama, id) == ("canceled", false)
    expect is_refused(give(ama, id, "kofi", [3]), 409, "woven")
    expect is_refused(give(ama, id, "kofi", []), 409, "woven")
  })
}

test "a canceled order's unwoven strips can be taken back, and none can be given" with scenarios {
  with_server(() => {
    (ama, kofi, id) = kofis_order()
    expect mark(kofi, id, 1).status() == 204
    expect ama.post("/orders/{id}/cancel", "").status() == 204
    expect give(ama, id, "kofi", [1, 2]).status() == 200
    expect is_refused(give(ama, id, "kofi", [1, 3]), 409, "canceled")
    expect is_refused(give(ama, id, "kofi", [2]), 409, "woven")
    expect is_refused(give(ama, id, "kofi", []), 409, "woven")

    // `canceled` comes after `unknown_strip`, and before `strip_taken` and `woven`.
    expect is_refused(give(ama, id, "kofi", [1, 5]), 422, "unknown_strip")
    expect is_refused(give(ama, id, "ama", [2]), 409, "canceled")
    expect is_refused(give(ama, id, "kofi", [3]), 409, "canceled")

    expect give(ama, id, "kofi", [1]).status() == 200
    expect ama.get("/orders/{id}/weavers").json_at("unassigned") == "[2,3,4]"
    expect is_refused(give(ama, id, "kofi", [1, 2]), 409, "canceled")
  })
}

test "a canceled order's strip that's kept and taken back at once stays taken back" with scenarios {
  with_server(() => {
    (ama, kofi, id) = kofis_order()
    expect ama.post("/orders/{id}/cancel", "").status() == 204
    lists: List<List<Int>> = [[1], [1, 2]]
    statuses =
      simulate(only: [], () => tasks.map_index(2, i => give(ama, id, "kofi", lists[i]).status()))
    expect statuses == [200, 200] or statuses == [200, 409]
    expect kofi.get("/orders/{id}/weavers/kofi").json_at("strips") == "[1]"
  })
}

// An order's status, and whether it's finished.
fn progress(seller: TestClient, id: Str) -> (Text, Bool) {
  order = seller.get("/orders/{id}")
  (order.text_at("status"), json.decode<Bool>(order.json_at("finished")))
}

test "when a strip is marked and taken back at once, only one of those happens" with scenarios {
  with_server(() => {
    (ama, kofi, id) = kofis_order()
    statuses = simulate(only: [], () => tasks.map_index(2, i => {
      if i == 0 { mark(kofi, id, 1).status() } else { give(ama, id, "kofi", [2]).status() }
    }))

    sheet = kofi.get("/orders/{id}/weavers/kofi")
    left = (sheet.json_at("strips"), sheet.json_at("woven"))
    expect (statuses == [204, 409] and left == ("[1,2]", "[1]"))
      or (statuses == [404, 200] and left == ("[2]", "[]"))
  })
}

// Each warp's length and strips.
fn warps_in(plan: Reply) -> List<(Int, List<Int>)> {
  json.decode<WarpPlan>(plan.body).warps
    .map(warp => (warp.length_cm, warp.strips.map(placed => placed.strip)))
}

fn same_as_in(plan: Reply) -> List<Int> {
  json.decode<WarpPlan>(plan.body).warps.flat_map(warp => warp.strips.map(placed => placed.same_as))
}

test "strips that share a warp count its waste once" with scenarios {
  with_server(() => {
    (ama, kofi, id) = kofis_order()
    plan = plan_of(kofi, id, "kofi")
    expect warps_in(plan) == [(451, [1, 2])]
    expect plan.json_at("warps.0.warp")
      == `[{"color":"indigo","ends":180},{"color":"white","ends":20}]`
    expect plan.json_at("warps.0.strips.0")
      == `{"strip":1,"first_row":1,"last_row":1800,"same_as":1}`
    expect plan.json_at("warps.0.strips.1")
      == `{"strip":2,"first_row":1801,"last_row":3600,"same_as":2}`
    expect yarn_in(plan) == ["gold 0/58", "indigo 812/396", "white 91/0"]
    expect plan.json_at("warps.0.yarn") == plan.json_at("yarn")
    expect yarn_in(kofi.get("/orders/{id}/weavers/kofi"))
      == ["gold 0/58", "indigo 912/396", "white 102/0"]

    // The loom is the one that was ordered.
    wasteful = bodies.chequer.with_field("loom.warp_waste_cm", 90)
    expect ama.put("/templates/chequer", wasteful).status() == 200
    expect plan_of(ama, id, "kofi").body == plan.body
  })
}

test "a strip that would take a warp past max_cm starts another" with scenarios {
  with_server(() => {
    (ama, kofi, id) = kofis_order()
    expect give(ama, id, "kofi", [1, 2, 3, 4]).status() == 200
    plan = plan_of(kofi, id, "kofi", "?max_cm=649")
    expect warps_in(plan) == [(649, [1, 2, 3]), (253, [4])] and same_as_in(plan) == [1, 2, 1, 2]
    expect plan.json_at("warps.1.strips.0")
      == `{"strip":4,"first_row":1,"last_row":1800,"same_as":2}`
    expect yarn_in(plan) == ["gold 0/116", "indigo 1625/792", "white 181/0"]
    expect warps_in(plan_of(kofi, id, "kofi", "?max_cm=648")) == [(451, [1, 2]), (451, [3, 4])]
    expect warps_in(plan_of(kofi, id, "kofi", "?max_cm=253")).size == 4
    expect warps_in(plan_of(kofi, id, "kofi", "?max_cm=100000")).size == 1

    short = plan_of(kofi, id, "kofi", "?max_cm=252")
    expect is_refused(short, 422, "warp_too_short") and short.text_at("message").contains("253")
    for bad in ["0", "100001", "long", "649.5", "-1", ""] {
      expect plan_of(kofi, id, "kofi", "?max_cm={bad}").status() == 400
    }
  })
}

test "a warp is at most 5,000 cm unless the weaver says otherwise" with scenarios {
  (waste_cm, count) = each((140, 1), (141, 2))
  with_server(() => {
    (ama, kofi, _) = kofis_order()
    template = bodies.chequer
      .with_field("loom.allowance_percent", 0)
      .with_field("loom.warp_waste_cm", waste_cm)
    expect ama.put("/templates/chequer", template).status() == 200

    // These 27 strips of 180 cm come to 5,000 cm if the waste is 140 cm.
    id = ama.post("/orders", bodies.stole.with_field("width_cm", 270)).text_at("id")
    expect give(ama, id, "kofi", List.filled_by(27, i => Int(i + 1))).status() == 200
    expect warps_in(plan_of(kofi, id, "kofi")).size == count
  })
}

test "a plan has its own weaver's unwoven strips, until the order is canceled" with scenarios {
  with_server(() => {
    (ama, kofi, id) = kofis_order()
    yaw = hire_yaw_for_strip_3(ama, id)
    expect warps_in(plan_of(yaw, id, "yaw")) == [(253, [3])]
    expect same_as_in(plan_of(yaw, id, "yaw")) == [3]
    expect mark(kofi, id, 1).status() == 204 and mark(yaw, id, 3).status() == 204

    kill()
    start([])
    left = plan_of(kofi, id, "kofi")
    expect warps_in(left) == [(253, [2])]
    expect left.json_at("warps.0.strips.0")
      == `{"strip":2,"first_row":1,"last_row":1800,"same_as":2}`
    expect plan_of(yaw, id, "yaw", "?max_cm=1").body == `{"warps":[],"yarn":[]}`

    expect ama.post("/orders/{id}/cancel", "").status() == 204
    expect is_refused(plan_of(kofi, id, "kofi"), 409, "canceled")
    expect is_refused(plan_of(kofi, id, "kofi", "?max_cm=1"), 409, "canceled")
    expect is_refused(plan_of(yaw, id, "yaw"), 409, "canceled")
  })
}

test "a plan has the same 404s as a worksheet" with scenarios {
  is_canceled = each(false, true)
  with_server(() => {
    (ama, _, id) = kofis_order()
    yaw = hire_yaw_for_strip_3(ama, id)
    if is_canceled { expect ama.post("/orders/{id}/cancel", "").status() == 204 }
    for (caller, path) in [
      (yaw, "/orders/{id}/weavers/kofi"),
      (yaw, "/orders/{id}/weavers/nobody"),
      (yaw, "/orders/{id}x/weavers/yaw"),
      (ama, "/orders/{id}/weavers/ama"),
    ] {
      refused = caller.get("{path}/warps")
      expect refused.status() == 404 and refused.body == caller.get(path).body
    }
  })
}

// Kofi's plan for all four strips of a symmetric chequer, with this color for its narrow stripe.
fn symmetric_plan(stripe: Str) -> Reply {
  (ama, kofi, _) = kofis_order()
  symmetric = bodies.chequer.with_field("symmetric", true)
  expect ama.put("/templates/mirror", symmetric).status() == 201
  order = bodies.stole
    .with_field("template", "mirror")
    .with_field("length_cm", 181)
    .with_field("colors.stripe", stripe)
  id = ama.post("/orders", order).text_at("id")
  expect give(ama, id, "kofi", [1, 2, 3, 4]).status() == 200
  plan_of(kofi, id, "kofi")
}

test "a reflected strip needs a warp of its own" with scenarios {
  with_server(() => {
    plan = symmetric_plan("white")
    expect warps_in(plan) == [(453, [1, 2]), (453, [3, 4])] and same_as_in(plan) == [1, 2, 3, 4]
    expect plan.text_at("warps.1.warp.0.color") == "white"
    expect plan.int_at("warps.1.strips.0.last_row") == 1_808
  })
}

test "a reflected strip shares a warp that has its colors end for end" with scenarios {
  with_server(() => {
    plan = symmetric_plan("indigo")
    expect warps_in(plan) == [(851, [1, 2, 3, 4])] and same_as_in(plan) == [1, 2, 2, 1]
    expect plan.json_at("warps.0.warp") == `[{"color":"indigo","ends":200}]`
    expect yarn_in(plan) == ["gold 0/116", "indigo 1702/796"]
  })
}

fn log_in_status(name: Str, password: Str) -> Int {
  anonymous().post("/login", "name={name}&password={password.percent_encode()}", :form).status()
}

fn reset(caller: TestClient, name: Str) -> Reply {
  caller.put("/people/{name}/password", `{"password":"a fresh password"}`)
}

// Whether the caller can neither remove this designer nor reset her password, and is told why.
fn is_kept_from(caller: TestClient, name: Str) -> Bool {
  [caller.delete("/people/{name}"), reset(caller, name)].all(reply => {
    reply.status() == 403 and reply.text_at("message").contains("only the head")
  })
}

test "only the head removes a designer or resets her password, and nobody the head's"
    with scenarios {
  with_server(() => {
    ama = log_in("ama")
    (abena, _) = (hire(ama, "abena", "designer"), hire(ama, "efua", "designer"))
    expect is_kept_from(ama, "ama") and is_kept_from(ama, "AMA")
    for name in ["efua", "ama", "abena"] {
      expect is_kept_from(abena, name)
      expect log_in_status(name, "{name} password") == 200
    }

    _ = hire(abena, "esi", "sales")
    expect reset(abena, "esi").status() == 204 and abena.delete("/people/esi").status() == 204
    expect ama.post("/people", `{"name":"yaa","password":"yaa password","role":"head"}`).status()
      == 400

    changed = ama.put("/password", `{"old_password":"ama password","password":"known only to her"}`)
    expect changed.text_at("role") == "designer"
    expect as_user("ama").with_login(changed).delete("/people/efua").status() == 204
  })
}

test "a reset by the head ends a designer's sessions and her old password" with scenarios {
  with_server(() => {
    ama = log_in("ama")
    efua = hire(ama, "efua", "designer")
    expect reset(ama, "efua").status() == 204
    expect efua.get("/motifs").status() == 401
    expect log_in_status("efua", "efua password") == 401
    expect log_in_status("efua", "a fresh password") == 200
  })
}

test "a designer who's removed frees her strips, and leaves her designs and orders" with scenarios {
  with_server(() => {
    ama = designer_with_chequer()
    (abena, _) = (hire(ama, "abena", "designer"), hire(ama, "kofi", "weaver"))
    expect abena.put("/motifs/hers", bodies.plain).status() == 201
    id = abena.post("/orders", bodies.stole).text_at("id")
    expect give(ama, id, "kofi", [1, 2]).status() == 200
    expect give(ama, id, "abena", [3]).status() == 200

    expect ama.delete("/people/abena").status() == 204
    expect abena.get("/motifs").status() == 401
    expect ama.get("/motifs/hers").status() == 200
    expect ama.get("/orders/{id}/weavers").json_at("unassigned") == "[3,4]"
    expect give(ama, id, "kofi", [1, 2, 3]).status() == 200
  })
}

// Kofi has strips 1 and 2 of each of these orders, and has woven strip 1.
fn half_woven_orders(ama: TestClient, kofi: TestClient, count: Size) -> List<Text> {
  ids = List.filled_by(count, _ => order_for_kofi(ama, bodies.swatch))
  for id in ids { expect mark(kofi, id, 1).status() == 204 }
  ids
}

const freed = `{"weavers":[],"unassigned":[2,3,4],"woven":[1]}`

type Sequel = list | mark | give_unwoven | give_woven | hire_again

test "however many strips someone had, the request after their removal finds them free"
    with scenarios {
  (count, sequel) = (each(1, 100), each(Sequel.all))
  with_server(() => {
    ama = designer_with_chequer()
    ids = half_woven_orders(ama, hire(ama, "kofi", "weaver"), count)
    id = ids[count - 1]
    expect ama.delete("/people/kofi").status() == 204
    expect match sequel {
      :list => ama.get("/orders/{id}/weavers").body == freed
      :mark => is_refused(mark(ama, id, 2), 409, "unassigned")
      :give_unwoven => give(ama, id, "ama", [2]).status() == 200
      :give_woven => is_refused(give(ama, id, "ama", [1, 2]), 409, "woven")
      :hire_again => hire(ama, "kofi", "weaver").get("/work").int_at("items.size") == 0
    }
  })
}

test "whatever fails, a removal frees all of the unwoven strips or changes nothing" with scenarios {
  with_server(() => {
    ama = designer_with_chequer()
    kofi = hire(ama, "kofi", "weaver")
    ids = half_woven_orders(ama, kofi, 25)
    reply = simulate(() => {
      sent = ama.delete("/people/kofi")
      wait(1s)
      sent
    })

    if kofi.get("/work").status() == 200 {
      expect reply.end is not :status(204) and kofi.get("/work").int_at("items.size") == ids.size
      return
    }

    for id in ids { expect ama.get("/orders/{id}/weavers").body == freed }
    expect give(ama, ids[ids.size - 1], "ama", [2]).status() == 200
    expect becomes_true(1h, () => stored_rows("assignments").size == 1)
  })
}

test "a start with another name replaces the head, whether or not it adds her" with scenarios {
  with_server(() => {
    ama = log_in("ama")
    efua = hire(ama, "efua", "designer")
    start(["DESIGNER_NAME=yaa", "DESIGNER_PASSWORD=yaa password"])
    yaa = log_in("yaa")
    expect is_kept_from(ama, "yaa") and is_kept_from(ama, "efua")
    expect reset(yaa, "ama").status() == 204

    start(["DESIGNER_NAME=Efua", "DESIGNER_PASSWORD="])
    expect is_kept_from(yaa, "efua") and is_kept_from(yaa, "ama")
    expect efua.delete("/people/yaa").status() == 204
  })
}

test "a run that names no designer has no head, and no request gives it one" with scenarios {
  with_server(() => {
    ama = log_in("ama")
    (yaa, _, _) =
      (hire(ama, "yaa", "designer"), hire(ama, "efua", "designer"), hire(ama, "kofi", "weaver"))
    since = checkpoint()
    start(["DESIGNER_NAME={each("kofi", "")}"])
    expect since.was_logged("this run has no head")
    expect log_in("kofi").delete("/people/efua").status() == 403
    expect is_kept_from(ama, "efua") and is_kept_from(yaa, "efua")

    expect yaa.delete("/people/kofi").status() == 204
    expect is_kept_from(hire(yaa, "kofi", "designer"), "efua")
  })
}

test "a start doesn't bring back a head who was removed" with scenarios {
  with_server(() => {
    efua = hire(log_in("ama"), "efua", "designer")
    start(["DESIGNER_NAME=efua"])
    expect efua.delete("/people/ama").status() == 204
    start(["DESIGNER_NAME=ama"])
    expect log_in_status("ama", "ama password") == 401
    expect is_kept_from(hire(efua, "ama", "designer"), "efua")
  })
}

type Lockout = removal | reset

fn lock_out(head: TestClient, name: Str, how: Lockout) -> Reply {
  if how is :removal { head.delete("/people/{name}") } else { reset(head, name) }
}

test "a thief who races the head is left with no session or password" with scenarios {
  how = each(Lockout.all)
  with_server(() => {
    ama = log_in("ama")
    thief = hire(ama, "efua", "designer")
    replies = simulate(only: [], () => tasks.map_index(3, i => match i {
      0 => lock_out(ama, "efua", how)
      1 => anonymous().post("/login", "name=efua&password=efua+password", :form)
      else =>
        thief.put("/password", `{"old_password":"efua password","password":"stolen for good"}`)
    }))

    expect replies[0].status() == 204
    for reply in replies[1..].filter(reply => reply.status() == 200) {
      expect as_user("efua").with_login(reply).get("/motifs").status() == 401
    }

    expect log_in_status("efua", "stolen for good") == 401
  })
}

test "an edit that a designer is still sending when she's locked out isn't saved" with scenarios {
  how = each(Lockout.all)

  // If the body takes some seconds, the library words its refusal as a timeout.
  (sending, refusal) = each((400ms, 401), (10s, 503))
  with_server(() => {
    ama = log_in("ama")
    efua = hire(ama, "efua", "designer")
    statuses = tasks.map_index(2, i => {
      if i == 0 {
        return efua.with_slow_body(sending).put("/motifs/late", bodies.plain).status()
      }

      wait(sending / 5)
      lock_out(ama, "efua", how).status()
    })

    expect statuses == [refusal, 204]
    expect ama.get("/motifs/late").status() == 404
  })
}

test "when one strip is given to two weavers at once, only one gets it" with scenarios {
  with_server(() => {
    ama = designer_with_chequer()
    names = ["kofi", "yaw"]
    for name in names { _ = hire(ama, name, "weaver") }
    id = ama.post("/orders", bodies.stole).text_at("id")
    statuses =
      simulate(only: [], () => tasks.map_index(2, i => give(ama, id, names[i], [1]).status()))
    expect statuses.sorted() == [200, 409]
    expect ama.get("/orders/{id}/weavers").int_at("weavers.size") == 1
  })
}

// To the next two tests, a customer is a weaver with an order of their own.
fn set_up_weaver(name: Str) -> Customer {
  ama = designer_with_chequer()
  (weaver, sales) = (hire(ama, name, "weaver"), hire(ama, "sales-{name}", "sales"))
  two_fixed = bodies.babadua.with_field("fixed_colors.ground", "black")
  expect ama.put("/motifs/black-babadua", two_fixed).status() < 300
  expect ama.put("/templates/festival", bodies.festival).status() < 300

  // A color has the weaver's name in it, so that a leak of their instructions is recognized.
  order = bodies.stole
    .with_field("template", "festival")
    .with_field("colors.ground", "{name} blue")
    .with_field("colors.accent", "red")
    .with_field("swap.red", "{name} pink")
    .with_field("swap.white", "cream")
  expect sales.post("/quotes", order).status() == 200
  id = sales.post("/orders", order).text_at("id")
  expect give(sales, id, name, [1, 2]).status() == 200
  expect weaver.get("/orders/{id}/strips/1").status() == 200
  expect weaver.get("/orders/{id}/weavers/{name}").status() == 200
  expect plan_of(weaver, id, name, "?max_cm=1000").status() == 200
  expect mark(weaver, id, 1).status() == 204 and unmark(weaver, id, 2).status() == 204
  spare = log_in(name)
  Customer {
    people: [weaver],
    staff: [ama, sales],
    staff_only: [
      "/people/*",
      "/motifs/*",
      "/templates/*",
      "/quotes",
      "/orders",
      "/orders/:id",
      "/orders/:id/cancel",
      "/orders/:id/weavers",
      "PUT /orders/:id/weavers/:name",
    ],
    refused: [
      (sales, "POST PUT DELETE /people/*"),
      (sales, "PUT DELETE /motifs/*"),
      (sales, "PUT DELETE /templates/*"),
    ],
    leavers: [(spare, spare.new_request("POST", "/logout", ""))],
  }
}

test "each route keeps weavers apart, and refuses the wrong roles" with scenarios {
  set_time_limit(5m)
  access_test.run(with_server, set_up_weaver)
}

// This fails if a request breaks a rule in state.stet, causes a panic or gets a 500.
test "no sequence of requests breaks a rule" (seed: request_search.Seed) with scenarios {
  set_time_limit(120s)
  request_search.run(with_server, seed, set_up_weaver)
}
