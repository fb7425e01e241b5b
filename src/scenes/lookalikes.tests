// Names that look the same. Those in a swap are in swaps.tests.
import json
import server/members
import server/saved_state
import server/scenarios
import ../access { Role }
import ../main { first_designer, serve, with_server }
import ../motif { Motif }
import ../state { database }
import ../template { Template }
import ./bodies { Editable }
import ./steps { designer_with_chequer, is_refused, log_in, quote_and_order, yarn_in }

with scenarios

// One keyboard types á as one character, and another as an a and an accent.
const sika = "sik\u{e1}"
const sika_typed_apart = "sika\u{301}"

// The chequer with no default colors, and this role for its narrow warp stripe.
fn striped(role: Str) -> Text {
  bodies.chequer.without_field("default_colors.stripe")
    .with_field("sequences.main.warp.1.role", role)
}

// Runs the server on designs that could be saved before today's rules on lookalikes.
fn with_old_designs(scenario: fn()) {
  scenarios.run(save_old_designs_and_serve, settings: first_designer, scenario)
}

fn save_old_designs_and_serve() -> u8 {
  save_old_designs() catch _ { return 1 }
  serve()
}

fn save_old_designs() {
  (babadua, plain) = (json.decode<Motif>(bodies.babadua), json.decode<Motif>(bodies.plain))
  chequer = json.decode<Template>(bodies.chequer)
  pink = json.decode<Template>(striped("Royal"))
  (crown, court) = (json.decode<Motif>(bodies.crown), json.decode<Template>(bodies.court))
  with saved_state.Store = database.open() {
    members.add_admin_from_env_with(
      "DESIGNER_NAME",
      "DESIGNER_PASSWORD",
      database,
      Role.designer.rank,
      (draft, _) => {
        draft.state.motifs.put("babadua", babadua)
        for name in ["plain", "Plain"] { draft.state.motifs.put(name, plain) }
        for name in ["chequer", "Chequer"] { draft.state.templates.put(name, chequer) }
        draft.state.templates.put("pink", pink)
        for name in ["crown", "unused"] { draft.state.motifs.put(name, crown) }
        draft.state.templates.put("court", court)
      },
    )
  }
}

test "another spelling of a fixed role isn't left open" {
  with_server(() => {
    ama = designer_with_chequer()
    fixing_sika = bodies.babadua.with_field("bands.1.weft.1", sika)
      .without_field("fixed_colors.royal")
      .with_field("fixed_colors.{sika}", "gold")
    expect ama.put("/motifs/babadua", fixing_sika).status() == 200

    apart = striped(sika_typed_apart).with_field("default_colors.{sika_typed_apart}", "white")
    expect is_refused(ama.put("/templates/chequer", apart), 422, "lookalike")
    same = striped(sika).with_field("default_colors.{sika}", "white")
    expect ama.put("/templates/chequer", same).json_at("colors.open") == `["ground"]`
  })
}

test "a template can't have two roles that differ only in capitals" {
  with_server(() => {
    ama = designer_with_chequer()
    expect is_refused(ama.put("/templates/new", striped("Royal")), 422, "lookalike")
    expect ama.get("/templates/new").status() == 404
    expect ama.put("/templates/new", striped("royal")).status() == 201
    id = ama.post("/orders", bodies.stole.with_field("template", "new")).text_at("id")
    expect ama.get("/orders/{id}/strips/1").json_at("warp.1") == `{"color":"gold","ends":20}`

    both = striped("Ɔhene").with_field("sequences.main.warp.0.role", "ɔhene")
    expect is_refused(ama.put("/templates/chief", both), 422, "lookalike")
    expect ama.put("/templates/chief", striped("Ɔhene")).status() == 201
    expect ama.get("/templates/chief").text_at("colors.open.1") == "Ɔhene"
  })
}

test "a motif can't have two roles that look the same" {
  slipped = bodies.crown.with_field("bands.1.weft.0", each("Royal", "roy\u{200d}al"))
  with_server(() => {
    ama = log_in("ama")
    expect is_refused(ama.put("/motifs/crown", slipped), 422, "lookalike")
    expect ama.get("/motifs/crown").status() == 404
    expect ama.put("/motifs/crown", bodies.mended_crown).status() == 201
    saved = ama.get("/motifs/crown").body
    expect is_refused(ama.put("/motifs/crown", slipped), 422, "lookalike")
    expect ama.get("/motifs/crown").body == saved

    // A motif's other refusals come first.
    too_tight = slipped.with_field("max_rows", 39)
    expect is_refused(ama.put("/motifs/crown", too_tight), 422, "no_whole_unit")
    misspelled = slipped.with_json("fixed_colors", `{"regal":"gold"}`)
    expect is_refused(ama.put("/motifs/crown", misspelled), 422, "unknown_role")
    expect is_refused(ama.put("/motifs/Crown", slipped), 409, "lookalike")

    expect ama.put("/templates/court", bodies.court).status() == 201
    expect yarn_in(quote_and_order(ama, bodies.stole.with_field("template", "court")))
      == ["gold 0/792", "indigo 2024/0"]
  })
}

test "another spelling of a color doesn't split its yarn total" {
  with_server(() => {
    ama = designer_with_chequer()
    in_sika = bodies.babadua.with_field("fixed_colors.royal", sika)
    expect ama.put("/motifs/babadua", in_sika).status() == 200
    refused = ama.post("/orders", bodies.stole.with_field("colors.ground", sika_typed_apart))
    expect is_refused(refused, 422, "lookalike") and refused.text_at("field") == "colors.ground"
    expect ama.post("/quotes", bodies.stole.with_field("colors.ground", sika)).int_at("yarn.size")
      == 2
  })
}

test "colors that really differ each get a yarn total" {
  with_server(() => {
    ama = designer_with_chequer()
    placed = ama.post("/orders", bodies.stole.with_field("colors.ground", "gold thread"))
    expect placed.status() == 201 and placed.int_at("cloth.yarn.size") == 3
    expect List.filled_by(3, i => placed.text_at("cloth.yarn.{i}.color"))
      == ["gold", "gold thread", "white"]

    same_in_capitals = bodies.stole.with_json("colors", `{"ground":"kır","stripe":"kir"}`)
    expect ama.post("/quotes", same_in_capitals).int_at("yarn.size") == 3
  })
}

test "an edit under another spelling doesn't make a second design" {
  (path, body) = each(("/motifs", bodies.babadua), ("/templates", bodies.chequer))
  with_server(() => {
    ama = designer_with_chequer()
    expect ama.put("{path}/{sika.percent_encode()}", body).status() == 201
    expect ama.put("{path}/{sika_typed_apart.percent_encode()}", body).status() == 409
    expect ama.put("{path}/{sika.percent_encode()}", body).status() == 200
  })
}

test "a saved name in other capitals is neither found nor free" {
  with_server(() => {
    ama = designer_with_chequer()
    expect is_refused(ama.put("/motifs/Babadua", bodies.babadua), 409, "lookalike")
    expect is_refused(ama.put("/templates/CHEQUER", bodies.chequer), 409, "lookalike")
    expect ama.get("/motifs/Babadua").status() == 404
    order = bodies.stole.with_field("colors.Stripe", "red")
    expect is_refused(ama.post("/orders", order), 422, "unknown_role")
  })
}

test "another apostrophe doesn't make a second motif" {
  with_server(() => {
    ama = log_in("ama")
    expect ama.put("/motifs/King's%20stool", bodies.plain).status() == 201
    typed = "king\u{2019}s stool".percent_encode()
    expect is_refused(ama.put("/motifs/{typed}", bodies.plain), 409, "lookalike")
  })
}

test "a design that's named like a saved one, and has another fault, gets the earlier refusal" {
  template = bodies.chequer.with_field("sequences.main.warp.0.role", "Royal")
  two_spellings = bodies.crown.without_field("fixed_colors")
  too_tight = bodies.plain.with_field("max_rows", 39)
  with_server(() => {
    ama = designer_with_chequer()
    refused = ama.put("/templates/Chequer", template)
    expect is_refused(refused, 422, "lookalike") and refused.text_at("field") == "roles.royal"
    expect is_refused(ama.put("/motifs/Plain", two_spellings), 409, "lookalike")
    expect is_refused(ama.put("/motifs/Plain", too_tight), 422, "no_whole_unit")

    stale = ama.with_header("if-match", `"stale"`)
    expect stale.put("/templates/Chequer", template).status() == 412
    expect stale.put("/motifs/Plain", two_spellings).status() == 412
    expect stale.put("/motifs/Plain", too_tight).status() == 412
    expect stale.put("/motifs/Plain", bodies.plain.with_field("max_rows", 0)).status() == 400
  })
}

test "a template that was saved with lookalike roles can't be ordered until it's mended" {
  with_old_designs(() => {
    ama = log_in("ama")
    expect ama.get("/templates/pink").text_at("problem").contains("look the same")
    order = bodies.stole.with_field("template", "pink")
    for path in ["/quotes", "/orders"] {
      refused = ama.post(path, order.with_field("colors.Royal", "pink"))
      expect is_refused(refused, 409, "broken_template") and refused.contains("look the same")
    }

    expect ama.put("/templates/pink", striped("royal")).status() == 200
    expect ama.post("/orders", order).status() == 201
  })
}

test "a motif that was saved with lookalike roles can't be used until it's mended" {
  with_old_designs(() => {
    ama = log_in("ama")
    expect ama.get("/motifs/crown").json_at("roles") == `["royal","Royal"]`
    order = bodies.stole.with_field("template", "court")
    for path in ["/quotes", "/orders"] {
      refused = ama.post(path, order.with_field("colors.Royal", "pink"))
      expect is_refused(refused, 409, "broken_template")
    }

    expect ama.get("/templates/court").text_at("problem").contains("look the same")
    expect is_refused(ama.put("/templates/copy", bodies.court), 422, "lookalike")
    expect ama.delete("/motifs/unused").status() == 204
    expect ama.put("/motifs/crown", bodies.mended_crown).status() == 200
    expect ama.post("/orders", order).status() == 201
  })
}

test "two saved designs with lookalike names can each be used, edited and deleted" {
  with_old_designs(() => {
    ama = log_in("ama")
    pairs = [("chequer", "plain"), ("Chequer", "Plain")]
    for (name, plain) in pairs {
      edited = bodies.chequer.with_field("sequences.main.body.0.blocks.0.motif", plain)
      expect ama.put("/motifs/{plain}", bodies.plain).status() == 200
      expect ama.put("/templates/{name}", edited).status() == 200
      expect ama.post("/orders", bodies.stole.with_field("template", name)).status() == 201
    }

    expect ama.delete("/templates/pink").status() == 204
    for (name, plain) in pairs {
      expect ama.delete("/templates/{name}").status() == 204
      expect ama.delete("/motifs/{plain}").status() == 204
    }
  })
}
