// The steps that several files of scenes use: signing in, ordering, weaving and reading a reply.
import json
import server/scenarios { Reply, TestClient, anonymous, as_user }
import ../yarn { Yarn }
import ./bodies

pub fn log_in(name: Str) -> TestClient {
  as_user(name)
    .with_login(anonymous().post("/login", "name={name}&password={name}+password", :form))
}

pub fn hire(designer: TestClient, name: Str, role: Str) -> TestClient {
  person = json.object().put("name", name).put("password", "{name} password").put("role", role)
  expect designer.post("/people", person.finish()).status() == 201
  log_in(name)
}

// Saves the template "chequer" and its motifs, and returns the designer.
pub fn designer_with_chequer() -> TestClient {
  ama = log_in("ama")
  expect ama.put("/motifs/babadua", bodies.babadua).status() < 300
  expect ama.put("/motifs/plain", bodies.plain).status() < 300
  expect ama.put("/templates/chequer", bodies.chequer).status() < 300
  ama
}

// Returns the quote, after checking that an order gets the same cloth.
pub fn quote_and_order(seller: TestClient, order: Str) -> Reply {
  (quoted, placed) = (seller.post("/quotes", order), seller.post("/orders", order))
  expect quoted.status() == 200 and placed.status() == 201
  expect placed.json_at("cloth") == quoted.body
  quoted
}

pub fn give(seller: TestClient, id: Str, name: Str, strips: List<Int>) -> Reply {
  seller.put("/orders/{id}/weavers/{name}", json.object().put("strips", strips).finish())
}

// Places an order, gives Kofi its strips 1 and 2, and returns its id.
pub fn order_for_kofi(seller: TestClient, order: Str) -> Text {
  id = seller.post("/orders", order).text_at("id")
  expect give(seller, id, "kofi", [1, 2]).status() == 200
  id
}

// README.md's example, in which Kofi has strips 1 and 2. Returns Ama, Kofi and the order's id.
pub fn kofis_order(order: Str = bodies.stole) -> (TestClient, TestClient, Text) {
  ama = designer_with_chequer()
  kofi = hire(ama, "kofi", "weaver")
  (ama, kofi, order_for_kofi(ama, order))
}

pub fn hire_yaw_for_strip_3(ama: TestClient, id: Str) -> TestClient {
  yaw = hire(ama, "yaw", "weaver")
  expect give(ama, id, "yaw", [3]).status() == 200
  yaw
}

pub fn mark(caller: TestClient, id: Str, number: Int) -> Reply {
  caller.put("/orders/{id}/strips/{number}/woven", "")
}

pub fn unmark(caller: TestClient, id: Str, number: Int) -> Reply {
  caller.delete("/orders/{id}/strips/{number}/woven")
}

pub fn plan_of(caller: TestClient, id: Str, name: Str, query: Str = "") -> Reply {
  caller.get("/orders/{id}/weavers/{name}/warps{query}")
}

pub fn is_refused(reply: Reply, status: Int, code: Str) -> Bool {
  reply.status() == status and reply.text_at("error") == code
}

// Each color's warp_m and weft_m.
pub fn yarn_in(reply: Reply) -> List<Text> {
  json.decode<List<Yarn>>(reply.json_at("yarn")).map(one => "{one.color} {one.warp_m}/{one.weft_m}")
}
