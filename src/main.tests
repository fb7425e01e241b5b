// These tests run the real server on a simulated network, disk and clock.
import server/access_test { Customer }
import server/request_search
import server/scenarios { anonymous }
import server/two_worlds
import ./scenes/bodies { Editable }
import ./scenes/steps {
  designer_with_chequer, give, hire, hire_yaw_for_strip_3, kofis_order, log_in, mark, plan_of,
  unmark,
}

pub const first_designer = ["DESIGNER_NAME=ama", "DESIGNER_PASSWORD=ama password"]

pub fn with_server(scenario: fn()) { scenarios.run(main, settings: first_designer, scenario) }

// For a scene that saves some data itself, and then has to start the server.
pub fn serve() -> u8 { main() }

// `two_worlds` tries every pair of a scene's words in a quote's `colors` and `swap`, and each row
// number is a word. So its scenes order a swatch, or they'd go over stet's limits.
test "a weaver can't tell what an order's notes say" with scenarios {
  set_time_limit(3m)
  two_worlds.run(with_server, worlds => {
    ama = designer_with_chequer()
    kofi = hire(ama, "kofi", "weaver")
    placed = worlds.secretly_either(
      owner: ama,
      outsiders: [kofi, anonymous()],
      () => ama.post("/orders", bodies.swatch),
      () => ama.post("/orders", bodies.swatch.with_field("notes", "for the chief")),
    )

    id = placed.text_at("id")
    expect give(ama, id, "kofi", [1]).status() == 200
    expect kofi.get("/orders/{id}/strips/1").status() == 200
    worlds.also_get([
      "/orders/{id}/weavers/kofi",
      "/orders/{id}/weavers/kofi/warps",
      "/work?limit=1",
    ])
  })
}

test "a weaver can't tell who has the other strips" with scenarios {
  set_time_limit(3m)
  two_worlds.run(with_server, worlds => {
    ama = designer_with_chequer()
    kofi = hire(ama, "kofi", "weaver")
    _ = hire(ama, "yaw", "weaver")
    ids = List.filled_by(2, _ => ama.post("/orders", bodies.swatch).text_at("id"))
    for id in ids { expect give(ama, id, "kofi", [1]).status() == 200 }
    expect give(ama, ids[1], "yaw", [2]).status() == 200
    _ = worlds.secretly(owner: ama, outsiders: [kofi, anonymous()], () => give(ama, ids[0], "yaw", [
      2,
    ]))

    expect mark(kofi, ids[0], 1).status() == 204 and mark(kofi, ids[0], 2).status() == 404
    worlds.also_get([
      "/orders/{ids[0]}/strips/2",
      "/orders/{ids[0]}/weavers/yaw",
      "/orders/{ids[0]}/weavers/yaw/warps",
      "/work?limit=1",
    ])
  })
}

test "a weaver can't tell whether another's strips are woven" with scenarios {
  set_time_limit(3m)
  two_worlds.run(with_server, worlds => {
    (ama, kofi, id) = kofis_order(bodies.swatch)
    yaw = hire_yaw_for_strip_3(ama, id)

    // With a weaver as the owner, the library probes the sales routes until the test is stopped.
    _ = worlds.secretly(owner: ama, outsiders: [yaw], () => mark(kofi, id, 1))
    expect mark(yaw, id, 1).status() == 404 and unmark(yaw, id, 1).status() == 404
    worlds.also_get(["/orders/{id}/weavers/yaw", "/orders/{id}/weavers/yaw/warps", "/work?limit=1"])
  })
}

// To the next two tests, a customer is a weaver with an order of their own.
fn set_up_weaver(name: Str) -> Customer {
  ama = designer_with_chequer()
  (weaver, sales) = (hire(ama, name, "weaver"), hire(ama, "sales-{name}", "sales"))
  two_fixed = bodies.babadua.with_field("fixed_colors.ground", "black")
  expect ama.put("/motifs/black-babadua", two_fixed).status() < 300
  expect ama.put("/templates/festival", bodies.festival).status() < 300

  // A color has the weaver's name in it, so that a leak of their instructions is recognized.
  order = bodies.stole
    .with_field("template", "festival")
    .with_field("colors.ground", "{name} blue")
    .with_field("colors.accent", "red")
    .with_field("swap.red", "{name} pink")
    .with_field("swap.white", "cream")
  expect sales.post("/quotes", order).status() == 200
  id = sales.post("/orders", order).text_at("id")
  expect give(sales, id, name, [1, 2]).status() == 200
  expect weaver.get("/orders/{id}/strips/1").status() == 200
  expect weaver.get("/orders/{id}/weavers/{name}").status() == 200
  expect plan_of(weaver, id, name, "?max_cm=1000").status() == 200
  expect mark(weaver, id, 1).status() == 204 and unmark(weaver, id, 2).status() == 204
  spare = log_in(name)
  Customer {
    people: [weaver],
    staff: [ama, sales],
    staff_only: [
      "/people/*",
      "/motifs/*",
      "/templates/*",
      "/quotes",
      "/orders",
      "/orders/:id",
      "/orders/:id/cancel",
      "/orders/:id/weavers",
      "PUT /orders/:id/weavers/:name",
    ],
    refused: [
      (sales, "POST PUT DELETE /people/*"),
      (sales, "PUT DELETE /motifs/*"),
      (sales, "PUT DELETE /templates/*"),
    ],
    leavers: [(spare, spare.new_request("POST", "/logout", ""))],
  }
}

test "each route keeps weavers apart, and refuses the wrong roles" with scenarios {
  set_time_limit(5m)
  access_test.run(with_server, set_up_weaver)
}

// This fails if a request breaks a rule in state.stet, causes a panic or gets a 500.
test "no sequence of requests breaks a rule" (seed: request_search.Seed) with scenarios {
  set_time_limit(120s)
  request_search.run(with_server, seed, set_up_weaver)
}
