// Giving strips to weavers, and taking them back.
import tasks
import server/scenarios
import ../main { with_server }
import ./bodies
import ./steps { designer_with_chequer, give, hire, is_refused, kofis_order, mark }

with scenarios

test "each weaver gets their own strips and yarn, and nobody else's" {
  with_server(() => {
    ama = designer_with_chequer()
    (esi, kofi, yaw) =
      (hire(ama, "esi", "sales"), hire(ama, "kofi", "weaver"), hire(ama, "yaw", "weaver"))
    placed = esi.post("/orders", bodies.stole)
    id = placed.text_at("id")
    expect give(kofi, id, "kofi", [1]).status() == 403
    expect give(esi, id, "kofi", [4, 1, 3, 1]).json_at("strips") == "[1,3,4]"
    expect esi.get("/orders/{id}/weavers").body
      == `{"weavers":[{"name":"kofi","strips":[1,3,4]}],"unassigned":[2],"woven":[]}`
    expect yaw.get("/orders/{id}/strips/2").status() == 404
    expect give(esi, id, "yaw", [2]).status() == 200

    (kofis, yaws) = (kofi.get("/orders/{id}/weavers/kofi"), yaw.get("/work"))
    for color in 0..3 {
      expect kofis.int_at("yarn.{color}.total_m") + yaws.int_at("items.0.yarn.{color}.total_m")
        == placed.int_at("cloth.yarn.{color}.total_m")
    }

    expect yaws.int_at("items.size") == 1
    expect yaw.get("/orders/{id}/strips/2").json_at("yarn") == yaws.json_at("items.0.yarn")
    expect esi.get("/orders/{id}/weavers/kofi").body == kofis.body
    expect yaw.get("/orders/{id}/strips/1").status() == 404
    expect yaw.get("/orders/{id}/weavers/kofi").status() == 404
    expect yaw.get("/orders/{id}").status() == 403
  })
}

test "a weaver's list has all of their work, and another's cursor shows them no more" {
  with_server(() => {
    ama = designer_with_chequer()
    weavers = [hire(ama, "kofi", "weaver"), hire(ama, "yaw", "weaver")]
    ids = List.filled_by(2, _ => ama.post("/orders", bodies.stole).text_at("id"))
    for id in ids {
      expect give(ama, id, "kofi", [1]).status() == 200
        and give(ama, id, "yaw", [2]).status() == 200
    }

    for i, weaver in weavers {
      first = weaver.get("/work?limit=1")
      rest = "/work?from={first.text_at("next")}"
      expect first.text_at("items.0.order") == ids[1]
      expect weaver.get(rest).text_at("items.0.order") == ids[0]
      expect weavers[1 - i].get(rest).body == weavers[1 - i].get("/work").body
    }
  })
}

test "a strip is free again once it's taken back, or its weaver leaves" {
  with_server(() => {
    ama = designer_with_chequer()
    (kofi, yaw) = (hire(ama, "kofi", "weaver"), hire(ama, "yaw", "weaver"))
    id = ama.post("/orders", bodies.stole).text_at("id")
    expect is_refused(give(ama, id, "kofi", [5]), 422, "unknown_strip")
    expect give(ama, id, "nobody", [1]).status() == 404
    expect give(ama, id, "kofi", [1, 2]).status() == 200
    expect is_refused(give(ama, id, "yaw", [2]), 409, "strip_taken")
    expect give(ama, id, "kofi", [1]).status() == 200 and give(ama, id, "yaw", [2]).status() == 200
    expect kofi.get("/orders/{id}/strips/2").status() == 404

    expect ama.delete("/people/kofi").status() == 204
    expect give(ama, id, "yaw", [1, 2]).status() == 200

    expect ama.post("/orders/{id}/cancel", "").status() == 204
    expect yaw.get("/work").text_at("items.0.status") == "canceled"
    expect yaw.get("/orders/{id}/strips/1").text_at("status") == "canceled"
    expect is_refused(give(ama, id, "yaw", [3]), 409, "canceled")
    expect give(ama, id, "yaw", []).status() == 200 and yaw.get("/work").int_at("items.size") == 0
  })
}

test "when one strip is given to two weavers at once, only one gets it" {
  with_server(() => {
    ama = designer_with_chequer()
    names = ["kofi", "yaw"]
    for name in names { _ = hire(ama, name, "weaver") }
    id = ama.post("/orders", bodies.stole).text_at("id")
    statuses =
      simulate(only: [], () => tasks.map_index(2, i => give(ama, id, names[i], [1]).status()))
    expect statuses.sorted() == [200, 409]
    expect ama.get("/orders/{id}/weavers").int_at("weavers.size") == 1
  })
}

test "a canceled order's unwoven strips can be taken back, and none can be given" {
  with_server(() => {
    (ama, kofi, id) = kofis_order()
    expect mark(kofi, id, 1).status() == 204
    expect ama.post("/orders/{id}/cancel", "").status() == 204
    expect give(ama, id, "kofi", [1, 2]).status() == 200
    expect is_refused(give(ama, id, "kofi", [1, 3]), 409, "canceled")
    expect is_refused(give(ama, id, "kofi", [2]), 409, "woven")
    expect is_refused(give(ama, id, "kofi", []), 409, "woven")

    // `canceled` comes after `unknown_strip`, and before `strip_taken` and `woven`.
    expect is_refused(give(ama, id, "kofi", [1, 5]), 422, "unknown_strip")
    expect is_refused(give(ama, id, "ama", [2]), 409, "canceled")
    expect is_refused(give(ama, id, "kofi", [3]), 409, "canceled")

    expect give(ama, id, "kofi", [1]).status() == 200
    expect ama.get("/orders/{id}/weavers").json_at("unassigned") == "[2,3,4]"
    expect is_refused(give(ama, id, "kofi", [1, 2]), 409, "canceled")
  })
}

test "a canceled order's strip that's kept and taken back at once stays taken back" {
  with_server(() => {
    (ama, kofi, id) = kofis_order()
    expect ama.post("/orders/{id}/cancel", "").status() == 204
    lists: List<List<Int>> = [[1], [1, 2]]
    statuses =
      simulate(only: [], () => tasks.map_index(2, i => give(ama, id, "kofi", lists[i]).status()))
    expect statuses == [200, 200] or statuses == [200, 409]
    expect kofi.get("/orders/{id}/weavers/kofi").json_at("strips") == "[1]"
  })
}
