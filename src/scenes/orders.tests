// Quoting, placing, listing and canceling orders.
import tasks
import server/scenarios { Reply, TestClient, kill, start }
import ../main { with_server }
import ./bodies { Editable }
import ./steps { designer_with_chequer, hire, is_refused }

with scenarios

fn order_once(client: TestClient, key: Int) -> Reply {
  client.with_header("idempotency-key", "key-{key}").post("/orders", bodies.stole)
}

test "an order gets the cloth that was quoted, and can be canceled" {
  with_server(() => {
    esi = hire(designer_with_chequer(), "esi", "sales")
    quoted = esi.post("/quotes", bodies.stole)
    expect quoted.int_at("rows") == 1_800 and quoted.int_at("strips") == 4
    expect quoted.json_at("colors") == `{"royal":"gold","ground":"indigo","stripe":"white"}`
    expect quoted.json_at("yarn.1")
      == `{"color":"indigo","warp_m":1824,"weft_m":792,"total_m":2616}`
    expect esi.get("/orders").int_at("items.size") == 0

    placed = esi.post("/orders", bodies.stole)
    expect placed.status() == 201 and placed.json_at("cloth") == quoted.body
    id = placed.text_at("id")
    newer = esi.post("/orders", bodies.stole).text_at("id")
    expect esi.post("/orders/{id}/cancel", "").status() == 204
    listed = esi.get("/orders")
    expect listed.text_at("items.0.id") == newer and listed.text_at("items.0.status") == "open"
    expect listed.text_at("items.1.status") == "canceled"
  })
}

test "an order that can't be woven is refused, and nothing is saved" {
  with_server(() => {
    ama = designer_with_chequer()
    too_short = bodies.stole.with_field("length_cm", 20)
    for (order, code) in [
      (bodies.stole.with_field("colors.royal", "yellow"), "fixed_color"),
      (bodies.stole.with_json("colors", `{"stripe":"indigo"}`), "missing_color"),
      (bodies.stole.with_json("colors", `{"fringe":"indigo"}`), "unknown_role"),
      (bodies.stole.with_field("template", "checker"), "unknown_template"),
      (too_short, "no_fit"),
    ] {
      expect is_refused(ama.post("/orders", order), 422, code)
    }

    expect ama.post("/quotes", too_short).contains("is 32.0 cm")
    expect ama.post("/orders", bodies.stole.with_field("length_cm", 0)).status() == 400
    _ = ama.put("/motifs/plain", bodies.short_plain)
    expect is_refused(ama.post("/orders", bodies.stole), 409, "broken_template")
    expect ama.get("/orders").int_at("items.size") == 0
  })
}

test "a color that a motif comes to fix is fixed for the next order" {
  with_server(() => {
    ama = designer_with_chequer()
    fixing = bodies.babadua.with_field("fixed_colors.ground", "black")
    expect ama.put("/motifs/babadua", fixing).status() == 200
    expect is_refused(ama.post("/orders", bodies.stole), 422, "fixed_color")
  })
}

test "a strip's instructions outlast its design, and a crash" {
  with_server(() => {
    ama = designer_with_chequer()
    id = ama.post("/orders", bodies.stole).text_at("id")
    second = ama.get("/orders/{id}/strips/2")
    expect second.text_at("blocks.1.motif") == "babadua"
    expect second.json_at("blocks.1.bands")
      == `[{"rows":6,"colors":["indigo"]},{"rows":2,"colors":["indigo","gold"]}]`
    expect second.text_at("meanings.babadua").contains("strength")
    expect ama.get("/orders/{id}/strips/1").text_at("blocks.1.motif") == "plain"
    for number in [0, 5] {
      expect ama.get("/orders/{id}/strips/{number}").status() == 404
    }

    expect ama.put("/motifs/babadua", bodies.babadua.with_field("fixed_colors.royal", "green"))
        .status()
      == 200
    expect ama.delete("/templates/chequer").status() == 204
    expect ama.delete("/motifs/plain").status() == 204
    kill()
    start([])
    expect ama.get("/orders/{id}/strips/2").body == second.body
  })
}

test "an order that races an edit gets all of the old motif, or all of the new" {
  with_server(() => {
    ama = designer_with_chequer()
    before = ama.post("/quotes", bodies.stole).body
    edited = bodies.babadua.with_field("fixed_colors.royal", "green").with_field("max_rows", 96)
    replies = simulate(only: [], () => tasks.map_index(2, i => {
      if i == 0 { ama.post("/orders", bodies.stole) } else { ama.put("/motifs/babadua", edited) }
    }))

    after = ama.post("/quotes", bodies.stole).body
    expect after != before and [before, after].has(replies[0].json_at("cloth"))
  })
}

// Each run has a different fault: a crash, a power loss, a full disk or a failed sync.
test "whatever fails, an acknowledged order is kept and a retry doesn't place it twice" {
  with_server(() => {
    ama = designer_with_chequer()
    replies = simulate(() => tasks.map_index(2, i => order_once(ama, i)))
    for reply in replies {
      if reply.end is :status(201) {
        expect ama.get("/orders/{reply.text_at("id")}").json_at("cloth") == reply.json_at("cloth")
      }
    }

    expect tasks.map_index(2, i => order_once(ama, i)).all(reply => reply.status() == 201)
    expect ama.get("/orders").int_at("items.size") == 2
  })
}
