// Designs that several test files use.
import ./motif { Band, Motif, Rows }

// A motif of one band, in the role "ground".
pub fn plain(unit: Rows, min_rows: Rows, max_rows: Rows) -> Motif {
  Motif { bands: [Band { rows: unit, weft: ["ground"] }], min_rows, max_rows }
}

pub const babadua = `
  {
    "meaning": "A cane that grows in segments. It stands for strength.",
    "bands": [{"rows": 6, "weft": ["ground"]}, {"rows": 2, "weft": ["ground", "royal"]}],
    "min_rows": 80, "max_rows": 160,
    "fixed_colors": {"royal": "gold"}
  }
  `
