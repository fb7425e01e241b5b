// What a mirrored strip weaves, beside the strip that it mirrors.
import json
import server/scenarios { Reply }
import ../instructions { Instructions }
import ../main { with_server }
import ./bodies { Editable }
import ./steps { designer_with_chequer, quote_and_order, yarn_in }

with scenarios

// Orders two strips of a template like `bodies.pair`. Returns the quote, and each strip.
fn order_pair(template: Str, length_cm: Int) -> (Reply, Reply, Reply) {
  ama = designer_with_chequer()
  expect ama.put("/motifs/a", bodies.a).status() == 201
  expect ama.put("/motifs/b", bodies.b).status() == 201
  expect ama.put("/templates/pair", template).status() == 201
  order = bodies.stole
    .with_field("template", "pair")
    .with_field("width_cm", 20)
    .with_field("length_cm", length_cm)
  id = ama.post("/orders", order).text_at("id")
  (quote_and_order(ama, order), ama.get("/orders/{id}/strips/1"), ama.get("/orders/{id}/strips/2"))
}

// Each block's motif and rows.
fn blocks_in(strip: Reply) -> Text {
  json.decode<Instructions>(strip.body).blocks
    .map(step => "{step.motif} {step.last_row - step.first_row + 1}, ")
    .join("")
}

test "a mirrored strip has its blocks in reverse, each with its own length" {
  with_server(() => {
    (quoted, first, second) = order_pair(bodies.pair, length_cm: 180)
    expect quoted.int_at("rows") == 1_800 and quoted.int_at("repeats") == 15
    expect blocks_in(first) == "a 40, b 80, ".repeat(15)
    expect blocks_in(second) == "b 80, a 40, ".repeat(15)
    for strip in [first, second] {
      expect yarn_in(strip) == ["gold 0/66", "indigo 506/0", "red 0/132"]
    }

    expect yarn_in(quoted) == ["gold 0/132", "indigo 1012/0", "red 0/264"]
  })
}

test "motifs with different units keep their lengths in a mirrored strip" {
  with_server(() => {
    body = `[{"blocks": [{"motif": "plain"}, {"motif": "babadua"}]}]`
    (_, first, second) =
      order_pair(bodies.pair.with_json("sequences.main.body", body), length_cm: 114)
    expect blocks_in(first) == "plain 108, babadua 120, ".repeat(5)
    expect blocks_in(second) == "babadua 120, plain 108, ".repeat(5)
  })
}

test "a section that a mirror moves takes the rows of its new place" {
  with_server(() => {
    body = `[{"blocks": [{"motif": "a"}]}, {"blocks": [{"motif": "b"}]}]`
    (_, first, second) =
      order_pair(bodies.pair.with_json("sequences.main.body", body), length_cm: 240)
    expect blocks_in(first) == "a 40, b 80, ".repeat(20)
    expect blocks_in(second) == "b 40, a 80, ".repeat(20)
  })
}

test "the copies of a repeated section can have different rows, which a mirror doesn't reverse" {
  with_server(() => {
    template = bodies.pair.with_field("sequences.main.body.0.repeat", 2)
    (quoted, first, second) = order_pair(template, length_cm: 180)
    expect blocks_in(first) == "a 40, b 40, a 40, b 80, ".repeat(9)
    expect blocks_in(second) == "b 40, a 40, b 80, a 40, ".repeat(9)
    expect yarn_in(quoted) == ["gold 0/160", "indigo 1012/0", "red 0/238"]
  })
}
