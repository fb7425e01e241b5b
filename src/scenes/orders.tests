// Quoting, placing, listing and canceling orders.
import tasks
import server/scenarios { Reply, TestClient, kill, start }
import ../main { with_server }
import ./bodies { Editable }
import ./steps { designer_with_chequer, hire, is_refused, yarn_in }

with scenarios

const longest_notes = "ɛ".repeat(4_000)

// Whole motifs and strips fill neither its length nor its width.
const odd_sized = bodies.stole
  .with_field("length_cm", 181)
  .with_field("width_cm", 44)
  .with_field("notes", longest_notes)

fn ids_in(page: Reply) -> List<Text> {
  List.filled_by(page.int_at("items.size"), i => page.text_at("items.{i}.id"))
}

fn order_once(client: TestClient, key: Int) -> Reply {
  client.with_header("idempotency-key", "key-{key}").post("/orders", bodies.stole)
}

test "an order gets the cloth that was quoted, and can be canceled" {
  with_server(() => {
    esi = hire(designer_with_chequer(), "esi", "sales")
    quoted = esi.post("/quotes", bodies.stole)
    expect quoted.int_at("rows") == 1_800 and quoted.int_at("strips") == 4
    expect quoted.json_at("colors") == `{"royal":"gold","ground":"indigo","stripe":"white"}`
    expect quoted.json_at("yarn.1")
      == `{"color":"indigo","warp_m":1824,"weft_m":792,"total_m":2616}`
    expect esi.get("/orders").int_at("items.size") == 0

    placed = esi.post("/orders", bodies.stole)
    expect placed.status() == 201 and placed.json_at("cloth") == quoted.body
    id = placed.text_at("id")
    newer = esi.post("/orders", bodies.stole).text_at("id")
    expect esi.post("/orders/{id}/cancel", "").status() == 204
    listed = esi.get("/orders")
    expect listed.text_at("items.0.id") == newer and listed.text_at("items.0.status") == "open"
    expect listed.text_at("items.1.status") == "canceled"
  })
}

test "an order keeps its notes, and the size that was asked for" {
  with_server(() => {
    ama = designer_with_chequer()
    id = ama.post("/orders", odd_sized).text_at("id")
    saved = ama.get("/orders/{id}")
    expect saved.text_at("notes") == longest_notes
    expect saved.json_at("ordered") == `{"length_cm":181,"width_cm":44}`
    expect saved.json_at("cloth.length_cm") == "180.8" and saved.json_at("cloth.width_cm") == "40.0"

    too_long = ama.post("/orders", odd_sized.with_field("notes", longest_notes + "ɛ"))
    expect too_long.status() == 400 and too_long.text_at("field") == "notes"
  })
}

test "canceling an order changes only its status, however often it's done" {
  with_server(() => {
    ama = designer_with_chequer()
    id = ama.post("/orders", odd_sized).text_at("id")
    canceled = ama.get("/orders/{id}").body.with_field("status", "canceled")
    for _ in 0..2 {
      expect ama.post("/orders/{id}/cancel", "").status() == 204
      expect ama.get("/orders/{id}").body == canceled
    }

    expect ama.post("/orders/missing/cancel", "").status() == 404
  })
}

test "orders are listed a page at a time, newest first and without their cloths" {
  with_server(() => {
    ama = designer_with_chequer()
    ids = List.filled_by(3, _ => ama.post("/orders", bodies.stole).text_at("id"))
    page = ama.get("/orders?limit=2")
    expect ids_in(page) == [ids[2], ids[1]] and not page.contains("cloth")
    last_page = ama.get("/orders?limit=2&from={page.text_at("next")}")
    expect ids_in(last_page) == [ids[0]] and last_page.json_at("next") == "null"
    for (limit, status) in [(0, 400), (200, 200), (201, 400)] {
      expect ama.get("/orders?limit={limit}").status() == status
    }
  })
}

test "an order that can't be woven is refused, and nothing is saved" {
  with_server(() => {
    ama = designer_with_chequer()
    too_short = bodies.stole.with_field("length_cm", 20)
    for (order, code) in [
      (bodies.stole.with_field("colors.royal", "yellow"), "fixed_color"),
      (bodies.stole.with_json("colors", `{"stripe":"indigo"}`), "missing_color"),
      (bodies.stole.with_json("colors", `{"fringe":"indigo"}`), "unknown_role"),
      (bodies.stole.with_field("template", "checker"), "unknown_template"),
      (too_short, "no_fit"),
    ] {
      expect is_refused(ama.post("/orders", order), 422, code)
    }

    expect ama.post("/quotes", too_short).contains("is 32.0 cm")
    expect ama.post("/orders", bodies.stole.with_field("length_cm", 0)).status() == 400
    _ = ama.put("/motifs/plain", bodies.short_plain)
    expect is_refused(ama.post("/orders", bodies.stole), 409, "broken_template")
    expect ama.get("/orders").int_at("items.size") == 0
  })
}

test "a color that a motif comes to fix is fixed for the next order" {
  with_server(() => {
    ama = designer_with_chequer()
    fixing = bodies.babadua.with_field("fixed_colors.ground", "black")
    expect ama.put("/motifs/babadua", fixing).status() == 200
    expect is_refused(ama.post("/orders", bodies.stole), 422, "fixed_color")
  })
}

test "an edit of a motif can recolor a template's warp, but not an earlier order's" {
  with_server(() => {
    ama = designer_with_chequer()
    earlier = ama.post("/orders", bodies.stole).text_at("id")
    fixing = bodies.plain
      .with_field("bands.0.weft", ["ground", "stripe"])
      .with_field("fixed_colors.stripe", "black")
    edited = ama.put("/motifs/plain", fixing)
    expect edited.status() == 200 and edited.json_at("broken_templates") == "[]"

    expect ama.get("/templates/chequer").json_at("colors.open") == `["ground"]`
    expect yarn_in(ama.post("/quotes", bodies.stole))
      == ["black 204/336", "gold 0/116", "indigo 1824/792"]
    expect ama.get("/orders/{earlier}").text_at("cloth.colors.stripe") == "white"
  })
}

test "a strip's instructions outlast its design, and a crash" {
  with_server(() => {
    ama = designer_with_chequer()
    id = ama.post("/orders", bodies.stole).text_at("id")
    second = ama.get("/orders/{id}/strips/2")
    expect second.text_at("blocks.1.motif") == "babadua"
    expect second.json_at("blocks.1.bands")
      == `[{"rows":6,"colors":["indigo"]},{"rows":2,"colors":["indigo","gold"]}]`
    expect second.text_at("meanings.babadua").contains("strength")
    expect ama.get("/orders/{id}/strips/1").text_at("blocks.1.motif") == "plain"
    for number in [0, 5] {
      expect ama.get("/orders/{id}/strips/{number}").status() == 404
    }

    expect ama.put("/motifs/babadua", bodies.babadua.with_field("fixed_colors.royal", "green"))
        .status()
      == 200
    expect ama.delete("/templates/chequer").status() == 204
    expect ama.delete("/motifs/plain").status() == 204
    kill()
    start([])
    expect ama.get("/orders/{id}/strips/2").body == second.body
  })
}

test "an order that races an edit gets all of the old motif, or all of the new" {
  with_server(() => {
    ama = designer_with_chequer()
    before = ama.post("/quotes", bodies.stole).body
    edited = bodies.babadua.with_field("fixed_colors.royal", "green").with_field("max_rows", 96)
    replies = simulate(only: [], () => tasks.map_index(2, i => {
      if i == 0 { ama.post("/orders", bodies.stole) } else { ama.put("/motifs/babadua", edited) }
    }))

    after = ama.post("/quotes", bodies.stole).body
    expect after != before and [before, after].has(replies[0].json_at("cloth"))
  })
}

// Each run has a different fault: a crash, a power loss, a full disk or a failed sync.
test "whatever fails, an acknowledged order is kept and a retry doesn't place it twice" {
  with_server(() => {
    ama = designer_with_chequer()
    replies = simulate(() => tasks.map_index(2, i => order_once(ama, i)))
    for reply in replies {
      if reply.end is :status(201) {
        expect ama.get("/orders/{reply.text_at("id")}").json_at("cloth") == reply.json_at("cloth")
      }
    }

    expect tasks.map_index(2, i => order_once(ama, i)).all(reply => reply.status() == 201)
    expect ama.get("/orders").int_at("items.size") == 2
  })
}
