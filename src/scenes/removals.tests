// What becomes of the strips of a member who is removed.
import server/scenarios { TestClient, becomes_true, stored_rows, wait }
import ../main { with_server }
import ./bodies
import ./steps { designer_with_chequer, give, hire, is_refused, mark, order_for_kofi }

with scenarios

// Kofi has strips 1 and 2 of each of these orders, and has woven strip 1.
fn half_woven_orders(ama: TestClient, kofi: TestClient, count: Size) -> List<Text> {
  ids = List.filled_by(count, _ => order_for_kofi(ama, bodies.swatch))
  for id in ids { expect mark(kofi, id, 1).status() == 204 }
  ids
}

const freed = `{"weavers":[],"unassigned":[2,3,4],"woven":[1]}`

type Sequel = list | mark | give_unwoven | give_woven | hire_again

test "a designer who's removed frees her strips, and leaves her designs and orders" {
  with_server(() => {
    ama = designer_with_chequer()
    (abena, _) = (hire(ama, "abena", "designer"), hire(ama, "kofi", "weaver"))
    expect abena.put("/motifs/hers", bodies.plain).status() == 201
    id = abena.post("/orders", bodies.stole).text_at("id")
    expect give(ama, id, "kofi", [1, 2]).status() == 200
    expect give(ama, id, "abena", [3]).status() == 200

    expect ama.delete("/people/abena").status() == 204
    expect abena.get("/motifs").status() == 401
    expect ama.get("/motifs/hers").status() == 200
    expect ama.get("/orders/{id}/weavers").json_at("unassigned") == "[3,4]"
    expect give(ama, id, "kofi", [1, 2, 3]).status() == 200
  })
}

test "however many strips someone had, the request after their removal finds them free" {
  (count, sequel) = (each(1, 100), each(Sequel.all))
  with_server(() => {
    ama = designer_with_chequer()
    ids = half_woven_orders(ama, hire(ama, "kofi", "weaver"), count)
    id = ids[count - 1]
    expect ama.delete("/people/kofi").status() == 204
    expect match sequel {
      :list => ama.get("/orders/{id}/weavers").body == freed
      :mark => is_refused(mark(ama, id, 2), 409, "unassigned")
      :give_unwoven => give(ama, id, "ama", [2]).status() == 200
      :give_woven => is_refused(give(ama, id, "ama", [1, 2]), 409, "woven")
      :hire_again => hire(ama, "kofi", "weaver").get("/work").int_at("items.size") == 0
    }
  })
}

test "whatever fails, a removal frees all of the unwoven strips or changes nothing" {
  with_server(() => {
    ama = designer_with_chequer()
    kofi = hire(ama, "kofi", "weaver")
    ids = half_woven_orders(ama, kofi, 25)
    reply = simulate(() => {
      sent = ama.delete("/people/kofi")
      wait(1s)
      sent
    })

    if kofi.get("/work").status() == 200 {
      expect reply.end is not :status(204) and kofi.get("/work").int_at("items.size") == ids.size
      return
    }

    for id in ids { expect ama.get("/orders/{id}/weavers").body == freed }
    expect give(ama, ids[ids.size - 1], "ama", [2]).status() == 200
    expect becomes_true(1h, () => stored_rows("assignments").size == 1)
  })
}
