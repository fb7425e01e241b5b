// Makes a plan, by fitting the sections to a length and sharing each one's rows among its blocks.
part of plan

pub fn Plan.nearest(design: Design, wanted_rows: Size) -> Plan {
  claim identical(result.figures, design.figures)
  claim result.follows(design)
  claim result.fills_sections_alike(design.template.strips)

  Design { figures, border_size, section_lengths, .. } = design
  found = fit.nearest(section_lengths[..border_size], section_lengths[border_size..], wanted_rows)
  section_rows = found.section_rows.map(rows => Rows(rows))
  patterns = List.filled_by(design.strips.size, strip => Pattern {
    warp: design.strips[strip].warp,
    sections: List.filled_by(design.strips[strip].sections.size, i => {
      is_mirrored = design.template.strips[strip].mirrored and i >= border_size
      fill_section(design, design.strips[strip].sections[i], section_rows[i], is_mirrored)
    }),
  })

  Plan { figures, patterns, section_rows, border_size, repeats: found.repeats }
}

// How blocks share their rows depends on their order. So a section of a mirrored body is filled as
// the designer wrote it, and then mirrored.
fn fill_section(design: Design, slots: [Slot], rows: Rows, is_mirrored: Bool) -> List<Piece> {
  claim slots_of(result) == slots
  claim if is_mirrored {
    pieces_backward(result) == fill(design, slots_of(pieces_backward(result)), rows)
  } else {
    result == fill(design, slots_of(result), rows)
  }

  if is_mirrored {
    mirror_pieces(fill(design, mirror_slots(slots), rows))
  } else {
    fill(design, slots, rows)
  }
}

fn fill(design: Design, slots: [Slot], rows: Rows) -> List<Piece> {
  claim slots_of(result) == slots

  shares = lengths.share(slots.map(slot => design.figure_lengths[slot.figure]), rows)
  List.filled_by(slots.size, i => Piece {
    figure: slots[i].figure,
    mirrored: slots[i].mirrored,
    rows: shares[i],
  })
}

// The rest says how a plan follows its design, for the claims above.

// Each strip has the design's warp, and its motifs in its order. A plan only adds their lengths.
pub spec fn Plan.follows(self, design: Design) -> Bool {
  @border_size == design.border_size
    and @patterns.size == design.strips.size
    and every i, strip in design.strips {
      @patterns[i].warp == strip.warp
        and @patterns[i].sections.map(pieces => slots_of(pieces)) == strip.sections
    }
}

// Wherever a section has the same number of rows, mirrored or not, each of its blocks has the same
// length. This isn't a rule of the type, since some saved orders break it.
pub spec fn Plan.fills_sections_alike(self, strips: [Strip]) -> Bool {
  every one in 0..@patterns.size {
    every other in 0..@patterns.size {
      every here in 0..@section_rows.size {
        every there in 0..@section_rows.size {
          if @section_rows[here] == @section_rows[there]
              and slots_of(@unmirrored(strips, one, here))
                == slots_of(@unmirrored(strips, other, there)) {
            @unmirrored(strips, one, here) == @unmirrored(strips, other, there)
          }
        }
      }
    }
  }
}

// The pieces of one section of a strip, in the direction that the designer wrote them.
spec fn Plan.unmirrored(self, strips: [Strip], strip: Int, section: Int) -> [Piece] {
  pattern = @patterns.get(strip) else return []
  pieces = pattern.sections.get(section) else return []
  is_mirrored = strips.get(strip) is some(written) and written.mirrored
  if is_mirrored and section >= @border_size { pieces_backward(pieces) } else { pieces }
}

spec fn slots_of(pieces: [Piece]) -> [Slot] {
  pieces.map(piece => Slot { figure: piece.figure, mirrored: piece.mirrored })
}
