// Swapping a yarn that has run out for another.
import server/scenarios { kill, start }
import ../main { with_server }
import ./bodies { Editable }
import ./steps {
  designer_with_chequer, is_refused, kofis_order, order_for_kofi, plan_of, quote_and_order, yarn_in,
}

with scenarios

fn with_swap(swap: Str, order: Str = bodies.stole) -> Text { order.with_json("swap", swap) }

test "a swap shows wherever its order's colors do, and nowhere else" {
  with_server(() => {
    (ama, kofi, earlier) = kofis_order()
    untouched: List<Text> = ["/orders/{earlier}", "/templates/chequer"]
    before = untouched.map(path => ama.get(path).body)

    order = with_swap(`{"white":"cream"}`)
    quoted = quote_and_order(ama, order)
    expect quoted.json_at("colors") == `{"royal":"gold","ground":"indigo","stripe":"cream"}`
    expect yarn_in(quoted) == ["cream 204/0", "gold 0/116", "indigo 1824/792"]
    id = order_for_kofi(ama, order)

    if each(false, true) {
      kill()
      start([])
    }

    expect ama.get("/orders/{id}").json_at("cloth") == quoted.body
    expect not ama.get("/orders/{id}").contains("white")
    expect yarn_in(kofi.get("/orders/{id}/weavers/kofi"))
      == ["cream 102/0", "gold 0/58", "indigo 912/396"]
    plan = plan_of(kofi, id, "kofi")
    expect plan.json_at("warps.0.warp")
      == `[{"color":"indigo","ends":180},{"color":"cream","ends":20}]`
    expect yarn_in(plan) == ["cream 91/0", "gold 0/58", "indigo 812/396"]
    expect kofi.get("/orders/{id}/strips/1").json_at("warp") == plan.json_at("warps.0.warp")

    expect ama.post("/quotes", bodies.stole).text_at("colors.stripe") == "white"
    expect untouched.map(path => ama.get(path).body) == before
  })
}

test "a swap reaches every role that has the color" {
  with_server(() => {
    ama = designer_with_chequer()
    warp = `[{"role":"edge","ends":10},{"role":"ground","ends":170},{"role":"stripe","ends":20}]`
    edged = bodies.chequer.with_json("sequences.main.warp", warp)
      .with_field("default_colors.edge", "white")
    expect ama.put("/templates/edged", edged).status() == 201
    quoted = quote_and_order(ama, with_swap(`{"white":"cream"}`).with_field("template", "edged"))
    expect quoted.text_at("colors.edge") == "cream" and quoted.text_at("colors.stripe") == "cream"
    expect yarn_in(quoted) == ["cream 304/0", "gold 0/116", "indigo 1724/792"]
  })
}

test "all swaps happen at once" {
  with_server(() => {
    ama = designer_with_chequer()
    traded = quote_and_order(ama, with_swap(`{"white":"indigo","indigo":"white"}`))
    expect traded.json_at("colors") == `{"royal":"gold","ground":"white","stripe":"indigo"}`
    expect yarn_in(traded) == ["gold 0/116", "indigo 204/0", "white 1824/792"]
    chained = quote_and_order(ama, with_swap(`{"indigo":"white","white":"cream"}`))
    expect chained.json_at("colors") == `{"royal":"gold","ground":"white","stripe":"cream"}`
  })
}

test "two colors that become one count as one yarn" {
  with_server(() => {
    order = with_swap(`{"white":"indigo"}`)
    (ama, kofi, id) = kofis_order(order)
    expect yarn_in(quote_and_order(ama, order)) == ["gold 0/116", "indigo 2024/792"]
    plan = plan_of(kofi, id, "kofi")
    expect plan.json_at("warps.0.warp") == `[{"color":"indigo","ends":200}]`
    expect yarn_in(plan) == ["gold 0/58", "indigo 902/396"]
  })
}

test "a swap that changes none of the cloth's colors gives the same quote as none" {
  with_server(() => {
    ama = designer_with_chequer()
    plain = ama.post("/quotes", bodies.stole).body
    for swap in [`{}`, `{"white":"white"}`, `{"pink":"red"}`, `{"gold":"gold"}`] {
      expect quote_and_order(ama, with_swap(swap)).body == plain
    }
  })
}

test "a bad swap is refused after an order's other faults, and nothing is saved" {
  path = each("/quotes", "/orders")
  with_server(() => {
    ama = designer_with_chequer()
    for swap in [`{"White":"cream"}`, `{"white":""}`, `["white"]`, `{"pink":"Red"}`] {
      expect ama.post(path, with_swap(swap)).status() == 400
    }

    ecru = bodies.stole.with_field("colors.ground", "\u{e9}cru")
    for (swap, order, code) in [
      (`{"white":"cream"}`, bodies.stole.without_field("colors.ground"), "missing_color"),
      (`{"red":"gold"}`, bodies.stole.with_field("colors.royal", "red"), "fixed_color"),
      (`{"gold":"yellow"}`, bodies.stole.with_field("length_cm", 20), "no_fit"),
      (`{"e\u0301cru":"cream"}`, ecru, "lookalike"),
      (`{"white":"e\u0301cru"}`, ecru, "lookalike"),
      (`{"gold":"e\u0301cru"}`, ecru, "lookalike"),
    ] {
      expect is_refused(ama.post(path, with_swap(swap, order)), 422, code)
    }

    expect ama.get("/orders").int_at("items.size") == 0
    expect quote_and_order(ama, with_swap(`{"\u00e9cru":"cream"}`, ecru)).text_at("colors.ground")
      == "cream"
  })
}

test "a swap's key with another apostrophe, hyphen or ligature isn't ignored" {
  with_server(() => {
    ama = designer_with_chequer()
    for (ground, lookalike, different) in [
      ("king's blue", "king\u{2019}s blue", "kings blue"),
      ("off-white", "off\u{2011}white", "off white"),
      ("fig", "\u{fb01}g", "fog"),
    ] {
      order = bodies.stole.with_field("colors.ground", ground)
      refused = ama.post("/orders", order.with_field("swap.{lookalike}", "navy"))
      expect is_refused(refused, 422, "lookalike")
      swapped = quote_and_order(ama, order.with_field("swap.{ground}", "navy"))
      expect swapped.text_at("colors.ground") == "navy"
      ignored = quote_and_order(ama, order.with_field("swap.{different}", "navy"))
      expect ignored.text_at("colors.ground") == ground
    }
  })
}

test "a swap can't replace a color that a motif or the template fixes" {
  path = each("/quotes", "/orders")
  with_server(() => {
    ama = designer_with_chequer()
    refused = ama.post(path, with_swap(`{"white":"cream","gold":"yellow"}`))
    expect is_refused(refused, 422, "fixed_color") and refused.text_at("field") == "swap.gold"

    fixing =
      bodies.chequer.without_field("default_colors").with_field("fixed_colors.stripe", "white")
    expect ama.put("/templates/chequer", fixing).status() == 200
    expect is_refused(ama.post(path, with_swap(`{"white":"cream"}`)), 422, "fixed_color")
    expect ama.get("/orders").int_at("items.size") == 0
    expect quote_and_order(ama, with_swap(`{"indigo":"gold"}`)).text_at("colors.ground") == "gold"
  })
}

test "a fixed color can't be swapped even if an open role has it, or the cloth takes none" {
  with_server(() => {
    ama = designer_with_chequer()
    expect ama.put("/templates/festival", bodies.festival).status() == 201

    // This is one strip wide, and only the festival's second strip has gold.
    narrow = bodies.stole.with_field("template", "festival").with_field("width_cm", 9)
    expect not ama.post("/quotes", narrow).json_at("yarn").contains("gold")
    for order in [narrow, bodies.stole.with_field("colors.ground", "gold")] {
      expect is_refused(ama.post("/quotes", with_swap(`{"gold":"red"}`, order)), 422, "fixed_color")
    }
  })
}
