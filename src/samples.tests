// The small designs and the helpers that several modules' tests use. The JSON that scenes send is
// in scenes/bodies.tests.
import bitset { BitSet }
import ./cloth { Cloth, SizeCm }
import ./design
import ./motif { Band, Motif, Rows }
import ./names { Name }
import ./order { Order }
import ./template { Loom, Placement, Section, Sequence, Strip, Stripe, Template }

// Every length from `least` to `most`.
pub fn between(least: Size, most: Size) -> BitSet {
  var lengths = BitSet()
  _ = lengths.add_range(least, most + 1)
  lengths
}

// A motif of one band, in the role "ground".
pub fn one_band(unit: Rows, min_rows: Rows, max_rows: Rows) -> Motif {
  Motif { bands: [Band { rows: unit, weft: ["ground"] }], min_rows, max_rows }
}

// Commas separate the sections, and spaces their motifs, as in "twos threes, five".
pub fn sections(text: Str) -> List<Section> {
  if text.is_empty() { return [] }
  text.split(',')
    .map(part => Section { blocks: part.words().map(word => Placement { motif: word }) })
}

pub fn sequence(border: Str, body: Str) -> Sequence {
  Sequence {
    warp: [Stripe { role: "ground", ends: 100 }],
    border: sections(border),
    body: sections(body),
  }
}

// A template with one strip for each sequence, which are named s0, s1 and so on. A row is 1 cm.
pub fn side_by_side(sequences: [Sequence]) -> Template {
  Template {
    loom: Loom { strip_width_mm: 100, rows_per_cm: 1 },
    sequences: Map.of_pairs(List.filled_by(sequences.size, i => (Name("s{i}"), sequences[i]))),
    strips: List.filled_by(sequences.size, i => Strip { sequence: "s{i}" }),
    default_colors: Map.of_pairs([("ground", "indigo")]),
  }
}

pub fn find_motif(name: Str) -> Motif? {
  match name {
    "ones" => one_band(1, 1, 12)
    "twos" => one_band(2, 4, 12)
    "threes" => one_band(3, 6, 18)
    "five" => one_band(5, 5, 5)
    "long" => one_band(1, 1_001, 2_000)
    "filler" => one_band(1, 1, 40)
    "inlay" => Motif {
      bands: [Band { rows: 3, weft: ["ground"] }, Band { rows: 1, weft: ["ground", "figure"] }],
      min_rows: 8,
      max_rows: 40,
      fixed_colors: Map.of_pairs([("figure", "gold")]),
    }
    else => none
  }
}

// A cloth of those motifs, in the template's own colors.
pub fn cloth_of(template: Template, length_cm: SizeCm, width_cm: SizeCm) -> Cloth {
  Cloth(design.resolve(template, name => find_motif(name)), length_cm, width_cm, Map())
}

// An open order that asked for this size, and got this cloth.
pub fn order_of(take cloth: Cloth, length_cm: SizeCm, width_cm: SizeCm) -> Order {
  Order { template: "sample", notes: "", length_cm, width_cm, placed_at: Moment.epoch(), cloth }
}
