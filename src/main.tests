// These tests run the real server on a simulated network, disk and clock.
import server/scenarios { TestClient, anonymous, as_user, kill, start }
import ./samples

fn with_server(scenario: fn()) {
  scenarios.run(main, settings: ["DESIGNER_NAME=ama", "DESIGNER_PASSWORD=ama password"], scenario)
}

fn log_in(name: Str) -> TestClient {
  as_user(name)
    .with_login(anonymous().post("/login", "name={name}&password={name}+password", :form))
}

test "a motif is saved, and survives a crash" with scenarios {
  with_server(() => {
    ama = log_in("ama")
    expect anonymous().put("/motifs/babadua", samples.babadua).status() == 401
    saved = ama.put("/motifs/babadua", samples.babadua)
    expect saved.status() == 201 and saved.int_at("unit_rows") == 8
    expect saved.json_at("roles") == `["ground","royal"]`

    kill()
    start([])
    expect ama.put("/motifs/babadua", samples.babadua).status() == 200
  })
}

test "a bad motif is refused, with the field at fault" with scenarios {
  with_server(() => {
    ama = log_in("ama")
    too_tight = ama.put("/motifs/babadua", samples.babadua.replace("160", "79"))
    expect too_tight.status() == 422 and too_tight.text_at("error") == "no_whole_unit"
    capital = ama.put("/motifs/babadua", samples.babadua.replace("gold", "Gold"))
    expect capital.status() == 400 and capital.text_at("field") == "fixed_colors.royal"
  })
}
