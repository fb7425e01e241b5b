// Each of these runs the server twice, and compares all that a weaver can see in the two runs.
import server/scenarios { anonymous }
import server/two_worlds
import ../main { with_server }
import ./bodies { Editable }
import ./steps {
  designer_with_chequer, give, hire, hire_yaw_for_strip_3, kofis_order, mark, unmark,
}

with scenarios

// `two_worlds` tries every pair of a scene's words in a quote's `colors` and `swap`, and each row
// number is a word. So its scenes order a swatch, or they'd go over stet's limits.
test "a weaver can't tell what an order's notes say" {
  set_time_limit(3m)
  two_worlds.run(with_server, worlds => {
    ama = designer_with_chequer()
    kofi = hire(ama, "kofi", "weaver")
    placed = worlds.secretly_either(
      owner: ama,
      outsiders: [kofi, anonymous()],
      () => ama.post("/orders", bodies.swatch),
      () => ama.post("/orders", bodies.swatch.with_field("notes", "for the chief")),
    )

    id = placed.text_at("id")
    expect give(ama, id, "kofi", [1]).status() == 200
    expect kofi.get("/orders/{id}/strips/1").status() == 200
    worlds.also_get([
      "/orders/{id}/weavers/kofi",
      "/orders/{id}/weavers/kofi/warps",
      "/work?limit=1",
    ])
  })
}

test "a weaver can't tell who has the other strips" {
  set_time_limit(3m)
  two_worlds.run(with_server, worlds => {
    ama = designer_with_chequer()
    kofi = hire(ama, "kofi", "weaver")
    _ = hire(ama, "yaw", "weaver")
    ids = List.filled_by(2, _ => ama.post("/orders", bodies.swatch).text_at("id"))
    for id in ids { expect give(ama, id, "kofi", [1]).status() == 200 }
    expect give(ama, ids[1], "yaw", [2]).status() == 200
    _ = worlds.secretly(owner: ama, outsiders: [kofi, anonymous()], () => give(ama, ids[0], "yaw", [
      2,
    ]))

    expect mark(kofi, ids[0], 1).status() == 204 and mark(kofi, ids[0], 2).status() == 404
    worlds.also_get([
      "/orders/{ids[0]}/strips/2",
      "/orders/{ids[0]}/weavers/yaw",
      "/orders/{ids[0]}/weavers/yaw/warps",
      "/work?limit=1",
    ])
  })
}

test "a weaver can't tell whether another's strips are woven" {
  set_time_limit(3m)
  two_worlds.run(with_server, worlds => {
    (ama, kofi, id) = kofis_order(bodies.swatch)
    yaw = hire_yaw_for_strip_3(ama, id)

    // With a weaver as the owner, the library probes the sales routes until the test is stopped.
    _ = worlds.secretly(owner: ama, outsiders: [yaw], () => mark(kofi, id, 1))
    expect mark(yaw, id, 1).status() == 404 and unmark(yaw, id, 1).status() == 404
    worlds.also_get(["/orders/{id}/weavers/yaw", "/orders/{id}/weavers/yaw/warps", "/work?limit=1"])
  })
}
