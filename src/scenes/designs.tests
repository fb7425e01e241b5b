// Saving, reading and deleting motifs and templates.
import server/scenarios { anonymous, kill, start }
import ../main { with_server }
import ./bodies { Editable }
import ./steps { designer_with_chequer, hire, is_refused, log_in }

with scenarios

test "a motif is saved, and survives a crash" {
  with_server(() => {
    ama = log_in("ama")
    expect anonymous().put("/motifs/babadua", bodies.babadua).status() == 401
    saved = ama.put("/motifs/babadua", bodies.babadua)
    expect saved.status() == 201 and saved.int_at("unit_rows") == 8
    expect saved.json_at("roles") == `["ground","royal"]`

    kill()
    start([])
    expect ama.put("/motifs/babadua", bodies.babadua).status() == 200
  })
}

test "a bad motif is refused, with the field at fault" {
  with_server(() => {
    ama = log_in("ama")
    too_tight = ama.put("/motifs/babadua", bodies.babadua_with_no_whole_unit)
    expect is_refused(too_tight, 422, "no_whole_unit")
    capital = ama.put("/motifs/babadua", bodies.babadua.with_field("fixed_colors.royal", "Gold"))
    expect capital.status() == 400 and capital.text_at("field") == "fixed_colors.royal"
  })
}

test "sales staff can read designs, and only a designer can change them" {
  with_server(() => {
    ama = designer_with_chequer()
    (esi, kofi) = (hire(ama, "esi", "sales"), hire(ama, "kofi", "weaver"))
    expect esi.get("/templates").text_at("items.0.name") == "chequer"
    expect esi.get("/templates/chequer").json_at("colors")
      == `{"open":["ground","stripe"],"fixed":{"royal":"gold"}}`
    expect esi.get("/motifs/babadua").text_at("motif.meaning").contains("strength")
    next = esi.get("/motifs?limit=1").text_at("next")
    expect esi.get("/motifs?from={next}").text_at("items.0.name") == "plain"

    expect esi.put("/motifs/plain", bodies.plain).status() == 403
    expect esi.put("/templates/chequer", bodies.chequer).status() == 403
    expect esi.delete("/templates/chequer").status() == 403
    expect kofi.get("/templates/chequer").status() == 403
  })
}

test "a template's motifs have to exist for as long as it does" {
  with_server(() => {
    early = log_in("ama").put("/templates/chequer", bodies.chequer)
    expect is_refused(early, 422, "unknown_motif")
    expect early.text_at("field") == "sequences.main.border[0].blocks[0].motif"

    ama = designer_with_chequer()
    expect is_refused(ama.delete("/motifs/plain"), 409, "in_use")
    expect ama.delete("/templates/chequer").status() == 204
    expect ama.delete("/motifs/plain").status() == 204
    expect ama.get("/motifs/plain").status() == 404
  })
}

test "the designer is told when an edit of a motif breaks a template" {
  with_server(() => {
    ama = designer_with_chequer()
    edited = ama.put("/motifs/plain", bodies.short_plain)
    expect edited.text_at("broken_templates.0.name") == "chequer"
    expect ama.get("/templates/chequer").text_at("problem").contains("section 1 of the body")
    expect ama.put("/motifs/plain", bodies.plain).int_at("broken_templates.size") == 0
  })
}
