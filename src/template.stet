// A template, as the designer writes it. design.stet works out what it means.
import json { Json }
import ./names { Color, Name, Note }

pub data Template {
  notes: Note = "",
  loom: Loom,
  tolerance_cm: ToleranceCm = 5,  // how far a cloth may be from the length that was ordered
  sequences: Map<Name, Sequence>,
  strips: Strips,           // repeated from left to right, to fill the width
  symmetric: Bool = false,  // whether the right half of the cloth mirrors the left
  fixed_colors: Map<Name, Color> = Map(),
  default_colors: Map<Name, Color> = Map(),
}

pub Template is Json

pub fn Template.motif_names(self) -> Set<Name> {
  var names = Set<Name>()
  for _, sequence in @sequences {
    for section in sequence.border + sequence.body {
      for block in section.blocks { names.add(block.motif) }
    }
  }

  names
}

pub data Loom {
  strip_width_mm: StripWidthMm,
  rows_per_cm: RowsPerCm,
  warp_waste_cm: WasteCm = 50,      // what each warp end loses to tying on and cutting off
  allowance_percent: Percent = 10,  // extra yarn, for take-up and loose ends
}

// The border is woven at the head of the strip, and in reverse at its foot. The body is repeated
// between them.
pub data Sequence { warp: Warp, border: List<Section> = [], body: Sections }

pub data Stripe { role: Name, ends: Ends }

// A section starts on the same row in every strip.
pub data Section { blocks: Placements, repeat: Repeat = 1 }

// `roles` gives some of the motif's roles other names here, so that they can take other colors.
pub data Placement { motif: Name, mirrored: Bool = false, roles: Map<Name, Name> = Map() }

// A mirrored strip weaves its body in reverse. It then starts `offset` sections into that.
pub data Strip { sequence: Name, offset: Size = 0, mirrored: Bool = false }

pub type StripWidthMm = Int where 20 <= it <= 1_000
pub type RowsPerCm = Int where 1 <= it <= 60
pub type WasteCm = Int where 0 <= it <= 1_000
pub type ToleranceCm = Int where 0 <= it <= 100
pub type Percent = Int where 0 <= it <= 100
pub type Ends = Int where 1 <= it <= 10_000
pub type Repeat = Int where 1 <= it <= 64
pub type Warp = List<Stripe> where 1 <= it.size <= 200
pub type Sections = List<Section> where not it.is_empty(), "needs a section"
pub type Placements = List<Placement> where 1 <= it.size <= 8
pub type Strips = List<Strip> where 1 <= it.size <= 32
