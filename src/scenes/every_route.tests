// These tests make up their own requests, so they also cover any route that is added later.
import server/access_test { Customer }
import server/request_search
import server/scenarios
import ../main { with_server }
import ./bodies { Editable }
import ./steps { designer_with_chequer, give, hire, log_in, mark, plan_of, unmark }

with scenarios

// To these tests, a customer is a weaver with an order of their own.
fn set_up_weaver(name: Str) -> Customer {
  ama = designer_with_chequer()
  (weaver, sales) = (hire(ama, name, "weaver"), hire(ama, "sales-{name}", "sales"))
  two_fixed = bodies.babadua.with_field("fixed_colors.ground", "black")
  expect ama.put("/motifs/black-babadua", two_fixed).status() < 300
  expect ama.put("/templates/festival", bodies.festival).status() < 300

  // A color has the weaver's name in it, so that a leak of their instructions is recognized.
  order = bodies.stole
    .with_field("template", "festival")
    .with_field("colors.ground", "{name} blue")
    .with_field("colors.accent", "red")
    .with_field("swap.red", "{name} pink")
    .with_field("swap.white", "cream")
  expect sales.post("/quotes", order).status() == 200
  id = sales.post("/orders", order).text_at("id")
  expect give(sales, id, name, [1, 2]).status() == 200
  expect weaver.get("/orders/{id}/strips/1").status() == 200
  expect weaver.get("/orders/{id}/weavers/{name}").status() == 200
  expect plan_of(weaver, id, name, "?max_cm=1000").status() == 200
  expect mark(weaver, id, 1).status() == 204 and unmark(weaver, id, 2).status() == 204
  spare = log_in(name)
  Customer {
    people: [weaver],
    staff: [ama, sales],
    staff_only: [
      "/people/*",
      "/motifs/*",
      "/templates/*",
      "/quotes",
      "/orders",
      "/orders/:id",
      "/orders/:id/cancel",
      "/orders/:id/weavers",
      "PUT /orders/:id/weavers/:name",
    ],
    refused: [
      (sales, "POST PUT DELETE /people/*"),
      (sales, "PUT DELETE /motifs/*"),
      (sales, "PUT DELETE /templates/*"),
    ],
    leavers: [(spare, spare.new_request("POST", "/logout", ""))],
  }
}

test "each route keeps weavers apart, and refuses the wrong roles" {
  set_time_limit(5m)
  access_test.run(with_server, set_up_weaver)
}

// This fails if a request breaks a rule in state.stet, causes a panic or gets a 500.
test "no sequence of requests breaks a rule" (seed: request_search.Seed) {
  set_time_limit(120s)
  request_search.run(with_server, seed, set_up_weaver)
}
