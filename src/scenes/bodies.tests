// The motifs, templates and orders that scenes send, as a client would write them.
import json { Json, Tree }

// Each of these returns a body with one field changed. A path is written as for a reply's
// `text_at`, as in "bands.1.weft".
pub trait Editable {
  with_field<T: Json>(self, path: Str, value: T) -> Text
  with_json(self, path: Str, value: Str) -> Text
  without_field(self, path: Str) -> Text
}

pub Str is Editable {
  fn with_field<T: Json>(self, path: Str, value: T) -> Text { @with_json(path, json.encode(value)) }

  fn with_json(self, path: Str, value: Str) -> Text {
    var body = tree_of(self)
    if not body.put_at(path.split('.').list(), tree_of(value)) { panic("the path fits the body") }
    body.json()
  }

  fn without_field(self, path: Str) -> Text {
    var body = tree_of(self)
    if body.remove_at(path.split('.').list()) is none { panic("the body has that field") }
    body.json()
  }
}

fn tree_of(text: Str) -> Tree { Tree.read_json(text) else panic("it's JSON") }

// README.md's two motifs.
pub const babadua = `
  {
    "meaning": "A cane that grows in segments. It stands for strength.",
    "bands": [{"rows": 6, "weft": ["ground"]}, {"rows": 2, "weft": ["ground", "royal"]}],
    "min_rows": 80, "max_rows": 160,
    "fixed_colors": {"royal": "gold"}
  }
  `

pub const plain = `{"bands": [{"rows": 1, "weft": ["ground"]}], "min_rows": 40, "max_rows": 200}`

// This edit of plain breaks the chequer, since it's too short to line up with babadua.
pub const short_plain = plain.with_field("max_rows", 79)

// Its max_rows is below its min_rows.
pub const babadua_with_no_whole_unit = babadua.with_field("max_rows", 79)

// README.md's template, a checkerboard of those two.
pub const chequer = `
  {
    "loom": {"strip_width_mm": 100, "rows_per_cm": 10},
    "sequences": {"main": {
      "warp": [{"role": "ground", "ends": 180}, {"role": "stripe", "ends": 20}],
      "border": [{"blocks": [{"motif": "babadua"}]}],
      "body": [{"blocks": [{"motif": "plain"}]}, {"blocks": [{"motif": "babadua"}]}]
    }},
    "strips": [{"sequence": "main"}, {"sequence": "main", "offset": 1}],
    "default_colors": {"stripe": "white"}
  }
  `

// README.md's order, for four strips of the chequer.
pub const stole =
  `{"template":"chequer","length_cm":180,"width_cm":40,"colors":{"ground":"indigo"}}`

// The same, but with short strips.
pub const swatch =
  `{"template":"chequer","length_cm":40,"width_cm":40,"colors":{"ground":"indigo"}}`

// A strip beside its mirror, with the motifs a and b in one section.
pub const pair = `
  {
    "loom": {"strip_width_mm": 100, "rows_per_cm": 10},
    "sequences": {"main": {
      "warp": [{"role": "ground", "ends": 200}],
      "body": [{"blocks": [{"motif": "a"}, {"motif": "b"}]}]
    }},
    "strips": [{"sequence": "main"}, {"sequence": "main", "mirrored": true}]
  }
  `

pub const a = `
  {"bands": [{"rows": 40, "weft": ["a"]}], "min_rows": 40, "max_rows": 80,
   "fixed_colors": {"a": "gold"}}
  `

pub const b = `
  {"bands": [{"rows": 40, "weft": ["b"]}], "min_rows": 40, "max_rows": 80,
   "fixed_colors": {"b": "red"}}
  `

// Its second band's role is a slip for the fixed one.
pub const crown = `
  {"bands": [{"rows": 4, "weft": ["royal"]}, {"rows": 4, "weft": ["Royal"]}],
   "min_rows": 40, "max_rows": 80, "fixed_colors": {"royal": "gold"}}
  `

pub const mended_crown = crown.with_field("bands.1.weft.0", "royal")

// It renames the role that the crown fixes.
pub const court = `
  {
    "loom": {"strip_width_mm": 100, "rows_per_cm": 10},
    "sequences": {"main": {
      "warp": [{"role": "ground", "ends": 200}],
      "body": [{"blocks": [{"motif": "crown", "roles": {"royal": "king"}}]}]
    }},
    "strips": [{"sequence": "main"}]
  }
  `

// This has every field that a template can.
pub const festival = `
  {
    "notes": "For festivals.",
    "loom": {"strip_width_mm": 90, "rows_per_cm": 8, "warp_waste_cm": 40, "allowance_percent": 12},
    "tolerance_cm": 3,
    "sequences": {
      "edge": {
        "warp": [{"role": "stripe", "ends": 20}, {"role": "ground", "ends": 160}],
        "body": [{"blocks": [{"motif": "plain"}]}]
      },
      "main": {
        "warp": [{"role": "ground", "ends": 180}],
        "body": [
          {"blocks": [{"motif": "babadua", "mirrored": true}, {"motif": "plain"}], "repeat": 2},
          {"blocks": [{"motif": "babadua", "roles": {"ground": "accent", "royal": "crown"}}]}
        ]
      }
    },
    "strips": [{"sequence": "edge"}, {"sequence": "main", "offset": 1, "mirrored": true}],
    "symmetric": true,
    "fixed_colors": {"stripe": "black", "royal": "gold"},
    "default_colors": {"ground": "blue", "accent": "red"}
  }
  `
