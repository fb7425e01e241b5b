// How many rows each block of a cloth has, and where it starts. The search in fit.stet proposes a
// plan, and Plan's `where` decides whether it's sound. The claims in this module's parts follow
// from that alone.
part plan/filling, plan/courses, plan/blocks, plan/units, proofs/plan

import ./design { Design, Slot, mirror_slots }
import ./fit
import ./lengths
import ./motif { Figure, Rows }
import ./template { Strip, Warp }

// One block, wherever it falls. `figure` is an index into the plan's figures.
pub data Piece { figure: Size, mirrored: Bool, rows: Rows }

// One of the template's strips. Its sections are the border's, and then one repeat of the body's.
pub data Pattern { warp: Warp, sections: List<List<Piece>> }

pub data Plan {
  figures: List<Figure>,
  patterns: List<Pattern>,
  section_rows: List<Rows>,
  border_size: Size,
  repeats: Size,
}
  where repeats >= 1 and border_size < section_rows.size and not patterns.is_empty(),
    patterns.all(pattern => fills(pattern, section_rows) and is_whole(pattern, figures))

fn fills(pattern: Pattern, section_rows: [Rows]) -> Bool {
  pattern.sections.size == section_rows.size and every i in 0..section_rows.size {
    pattern.sections[i].sum(piece => Int(piece.rows)) == section_rows[i]
  }
}

fn is_whole(pattern: Pattern, figures: [Figure]) -> Bool {
  pattern.sections.all(pieces => {
    pieces.all(
      piece => piece.figure < figures.size and figures[piece.figure].motif.allows(piece.rows)
    )
  })
}

fn mirror_pieces(pieces: [Piece]) -> List<Piece> {
  claim result == pieces_backward(pieces)
  claim result.sum(piece => Int(piece.rows)) == pieces.sum(piece => Int(piece.rows))
  claim every piece in result { pieces.has(Piece { ..piece, mirrored: not piece.mirrored }) }

  pieces.reversed().map(piece => Piece { ..piece, mirrored: not piece.mirrored })
}

// What the claims mean by a mirror. It's written out again, so that one slip can't change both.
spec fn pieces_backward(pieces: [Piece]) -> [Piece] {
  pieces.reversed().map(piece => Piece { ..piece, mirrored: not piece.mirrored })
}
