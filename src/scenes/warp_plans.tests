// A weaver's plan of the warps that her strips can share.
import json
import server/scenarios { Reply, kill, start }
import ../main { with_server }
import ../warps { WarpPlan }
import ./bodies { Editable }
import ./steps { give, hire_yaw_for_strip_3, is_refused, kofis_order, mark, plan_of, yarn_in }

with scenarios

// Each warp's length and strips.
fn warps_in(plan: Reply) -> List<(Int, List<Int>)> {
  json.decode<WarpPlan>(plan.body).warps
    .map(warp => (warp.length_cm, warp.strips.map(placed => placed.strip)))
}

fn same_as_in(plan: Reply) -> List<Int> {
  json.decode<WarpPlan>(plan.body).warps.flat_map(warp => warp.strips.map(placed => placed.same_as))
}

// Kofi's plan for all four strips of a symmetric chequer, with this color for its narrow stripe.
fn symmetric_plan(stripe: Str) -> Reply {
  (ama, kofi, _) = kofis_order()
  symmetric = bodies.chequer.with_field("symmetric", true)
  expect ama.put("/templates/mirror", symmetric).status() == 201
  order = bodies.stole
    .with_field("template", "mirror")
    .with_field("length_cm", 181)
    .with_field("colors.stripe", stripe)
  id = ama.post("/orders", order).text_at("id")
  expect give(ama, id, "kofi", [1, 2, 3, 4]).status() == 200
  plan_of(kofi, id, "kofi")
}

test "strips that share a warp count its waste once" {
  with_server(() => {
    (ama, kofi, id) = kofis_order()
    plan = plan_of(kofi, id, "kofi")
    expect warps_in(plan) == [(451, [1, 2])]
    expect plan.json_at("warps.0.warp")
      == `[{"color":"indigo","ends":180},{"color":"white","ends":20}]`
    expect plan.json_at("warps.0.strips.0")
      == `{"strip":1,"first_row":1,"last_row":1800,"same_as":1}`
    expect plan.json_at("warps.0.strips.1")
      == `{"strip":2,"first_row":1801,"last_row":3600,"same_as":2}`
    expect yarn_in(plan) == ["gold 0/58", "indigo 812/396", "white 91/0"]
    expect plan.json_at("warps.0.yarn") == plan.json_at("yarn")
    expect yarn_in(kofi.get("/orders/{id}/weavers/kofi"))
      == ["gold 0/58", "indigo 912/396", "white 102/0"]

    // The loom is the one that was ordered.
    wasteful = bodies.chequer.with_field("loom.warp_waste_cm", 90)
    expect ama.put("/templates/chequer", wasteful).status() == 200
    expect plan_of(ama, id, "kofi").body == plan.body
  })
}

test "a strip that would take a warp past max_cm starts another" {
  with_server(() => {
    (ama, kofi, id) = kofis_order()
    expect give(ama, id, "kofi", [1, 2, 3, 4]).status() == 200
    plan = plan_of(kofi, id, "kofi", "?max_cm=649")
    expect warps_in(plan) == [(649, [1, 2, 3]), (253, [4])] and same_as_in(plan) == [1, 2, 1, 2]
    expect plan.json_at("warps.1.strips.0")
      == `{"strip":4,"first_row":1,"last_row":1800,"same_as":2}`
    expect yarn_in(plan) == ["gold 0/116", "indigo 1625/792", "white 181/0"]
    expect warps_in(plan_of(kofi, id, "kofi", "?max_cm=648")) == [(451, [1, 2]), (451, [3, 4])]
    expect warps_in(plan_of(kofi, id, "kofi", "?max_cm=253")).size == 4
    expect warps_in(plan_of(kofi, id, "kofi", "?max_cm=100000")).size == 1

    short = plan_of(kofi, id, "kofi", "?max_cm=252")
    expect is_refused(short, 422, "warp_too_short") and short.text_at("message").contains("253")
    for bad in ["0", "100001", "long", "649.5", "-1", ""] {
      expect plan_of(kofi, id, "kofi", "?max_cm={bad}").status() == 400
    }
  })
}

test "a warp is at most 5,000 cm unless the weaver says otherwise" {
  (waste_cm, count) = each((140, 1), (141, 2))
  with_server(() => {
    (ama, kofi, _) = kofis_order()
    template = bodies.chequer
      .with_field("loom.allowance_percent", 0)
      .with_field("loom.warp_waste_cm", waste_cm)
    expect ama.put("/templates/chequer", template).status() == 200

    // These 27 strips of 180 cm come to 5,000 cm if the waste is 140 cm.
    id = ama.post("/orders", bodies.stole.with_field("width_cm", 270)).text_at("id")
    expect give(ama, id, "kofi", List.filled_by(27, i => Int(i + 1))).status() == 200
    expect warps_in(plan_of(kofi, id, "kofi")).size == count
  })
}

test "a plan has its own weaver's unwoven strips, until the order is canceled" {
  with_server(() => {
    (ama, kofi, id) = kofis_order()
    yaw = hire_yaw_for_strip_3(ama, id)
    expect warps_in(plan_of(yaw, id, "yaw")) == [(253, [3])]
    expect same_as_in(plan_of(yaw, id, "yaw")) == [3]
    expect mark(kofi, id, 1).status() == 204 and mark(yaw, id, 3).status() == 204

    kill()
    start([])
    left = plan_of(kofi, id, "kofi")
    expect warps_in(left) == [(253, [2])]
    expect left.json_at("warps.0.strips.0")
      == `{"strip":2,"first_row":1,"last_row":1800,"same_as":2}`
    expect plan_of(yaw, id, "yaw", "?max_cm=1").body == `{"warps":[],"yarn":[]}`

    expect ama.post("/orders/{id}/cancel", "").status() == 204
    expect is_refused(plan_of(kofi, id, "kofi"), 409, "canceled")
    expect is_refused(plan_of(kofi, id, "kofi", "?max_cm=1"), 409, "canceled")
    expect is_refused(plan_of(yaw, id, "yaw"), 409, "canceled")
  })
}

test "a plan has the same 404s as a worksheet" {
  is_canceled = each(false, true)
  with_server(() => {
    (ama, _, id) = kofis_order()
    yaw = hire_yaw_for_strip_3(ama, id)
    if is_canceled { expect ama.post("/orders/{id}/cancel", "").status() == 204 }
    for (caller, path) in [
      (yaw, "/orders/{id}/weavers/kofi"),
      (yaw, "/orders/{id}/weavers/nobody"),
      (yaw, "/orders/{id}x/weavers/yaw"),
      (ama, "/orders/{id}/weavers/ama"),
    ] {
      refused = caller.get("{path}/warps")
      expect refused.status() == 404 and refused.body == caller.get(path).body
    }
  })
}

test "a reflected strip needs a warp of its own" {
  with_server(() => {
    plan = symmetric_plan("white")
    expect warps_in(plan) == [(453, [1, 2]), (453, [3, 4])] and same_as_in(plan) == [1, 2, 3, 4]
    expect plan.text_at("warps.1.warp.0.color") == "white"
    expect plan.int_at("warps.1.strips.0.last_row") == 1_808
  })
}

test "a reflected strip shares a warp that has its colors end for end" {
  with_server(() => {
    plan = symmetric_plan("indigo")
    expect warps_in(plan) == [(851, [1, 2, 3, 4])] and same_as_in(plan) == [1, 2, 2, 1]
    expect plan.json_at("warps.0.warp") == `[{"color":"indigo","ends":200}]`
    expect yarn_in(plan) == ["gold 0/116", "indigo 1702/796"]
  })
}
