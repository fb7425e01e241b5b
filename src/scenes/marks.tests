// Marking strips as woven.
import json
import tasks
import server/scenarios { TestClient, kill, start }
import ../main { with_server }
import ./bodies
import ./steps { give, hire, hire_yaw_for_strip_3, is_refused, kofis_order, mark, unmark }

with scenarios

// An order's status, and whether it's finished.
fn progress(seller: TestClient, id: Str) -> (Text, Bool) {
  order = seller.get("/orders/{id}")
  (order.text_at("status"), json.decode<Bool>(order.json_at("finished")))
}

test "a strip is marked by those who may read it, once it has a weaver" {
  with_server(() => {
    (ama, kofi, id) = kofis_order()
    (yaw, esi) = (hire_yaw_for_strip_3(ama, id), hire(ama, "esi", "sales"))
    expect mark(esi, id, 2).status() == 204
    for number in [1, 2, 4, 5] {
      unread = yaw.get("/orders/{id}/strips/{number}")
      for reply in [mark(yaw, id, number), unmark(yaw, id, number)] {
        expect reply.status() == 404 and reply.body == unread.body
      }
    }

    expect is_refused(mark(ama, id, 4), 409, "unassigned") and unmark(ama, id, 4).status() == 204
    expect mark(ama, id, 5).status() == 404 and unmark(ama, id, 5).status() == 404
    expect mark(ama, "missing", 1).status() == 404
    expect ama.get("/orders/{id}").json_at("woven") == "[2]"
    for _ in 0..2 { expect unmark(kofi, id, 2).status() == 204 }
    expect ama.get("/orders/{id}").json_at("woven") == "[]"
  })
}

test "marks survive a restart, and show in orders and in their own weaver's worksheets" {
  with_server(() => {
    (ama, kofi, id) = kofis_order()
    yaw = hire_yaw_for_strip_3(ama, id)
    (sheet, strip) = (kofi.get("/orders/{id}/weavers/kofi"), kofi.get("/orders/{id}/strips/1"))
    expect mark(yaw, id, 3).status() == 204
    for _ in 0..2 { expect mark(kofi, id, 1).status() == 204 }

    kill()
    start([])
    marked = kofi.get("/orders/{id}/weavers/kofi")
    expect marked.json_at("woven") == "[1]" and marked.json_at("yarn") == sheet.json_at("yarn")
    expect kofi.get("/work").json_at("items.0") == marked.body
    expect give(ama, id, "kofi", [1, 2]).body == marked.body
    expect kofi.get("/orders/{id}/strips/1").body == strip.body

    order = ama.get("/orders/{id}")
    expect order.json_at("woven") == "[1,3]" and order.json_at("finished") == "false"
    expect ama.get("/orders").json_at("items.0.woven") == "[1,3]"
    expect ama.get("/orders/{id}/weavers").json_at("woven") == "[1,3]"
    next = ama.post("/orders", bodies.stole)
    expect next.json_at("woven") == "[]" and next.json_at("finished") == "false"
  })
}

test "a woven strip stays with its weaver, and isn't given out again until it's unmarked" {
  with_server(() => {
    (ama, kofi, id) = kofis_order()
    yaw = hire_yaw_for_strip_3(ama, id)
    expect mark(kofi, id, 1).status() == 204 and mark(yaw, id, 3).status() == 204
    before = ama.get("/orders/{id}/weavers").body
    expect is_refused(give(ama, id, "kofi", [2]), 409, "woven")
    expect is_refused(give(ama, id, "kofi", []), 409, "woven")
    expect is_refused(give(ama, id, "kofi", [5]), 422, "unknown_strip")
    expect is_refused(give(ama, id, "yaw", [1, 3]), 409, "strip_taken")
    expect ama.get("/orders/{id}/weavers").body == before
    expect give(ama, id, "yaw", [3, 4]).status() == 200

    expect ama.delete("/people/yaw").status() == 204
    expect ama.get("/orders/{id}/weavers").body
      == `{"weavers":[{"name":"kofi","strips":[1,2]}],"unassigned":[4],"woven":[1,3]}`
    expect is_refused(give(ama, id, "kofi", [1, 2, 3]), 409, "woven")
    _ = hire(ama, "yaw", "weaver")
    expect is_refused(give(ama, id, "yaw", [3]), 409, "woven")
    expect mark(ama, id, 3).status() == 204

    expect give(ama, id, "kofi", [1, 2, 4]).status() == 200
    expect mark(kofi, id, 2).status() == 204 and mark(kofi, id, 4).status() == 204
    expect progress(ama, id) == ("open", true)
    expect unmark(ama, id, 3).status() == 204 and progress(ama, id) == ("open", false)
    expect ama.get("/orders/{id}/weavers").json_at("unassigned") == "[3]"
    expect give(ama, id, "kofi", [1, 2, 3, 4]).status() == 200

    expect ama.post("/orders/{id}/cancel", "").status() == 204
    expect mark(kofi, id, 3).status() == 204 and progress(ama, id) == ("canceled", true)
    expect unmark(kofi, id, 3).status() == 204 and progress(ama, id) == ("canceled", false)
    expect is_refused(give(ama, id, "kofi", [3]), 409, "woven")
    expect is_refused(give(ama, id, "kofi", []), 409, "woven")
  })
}

test "when a strip is marked and taken back at once, only one of those happens" {
  with_server(() => {
    (ama, kofi, id) = kofis_order()
    statuses = simulate(only: [], () => tasks.map_index(2, i => {
      if i == 0 { mark(kofi, id, 1).status() } else { give(ama, id, "kofi", [2]).status() }
    }))

    sheet = kofi.get("/orders/{id}/weavers/kofi")
    left = (sheet.json_at("strips"), sheet.json_at("woven"))
    expect (statuses == [204, 409] and left == ("[1,2]", "[1]"))
      or (statuses == [404, 200] and left == ("[2]", "[]"))
  })
}

test "whatever fails, a mark that was acknowledged is kept" {
  with_server(() => {
    (ama, kofi, id) = kofis_order()
    replies = simulate(() => tasks.map_index(2, i => mark(kofi, id, i + 1)))
    woven = json.decode<List<Int>>(ama.get("/orders/{id}").json_at("woven"))
    for i, reply in replies {
      if reply.end is :status(204) { expect woven.has(i + 1) }
    }
  })
}
