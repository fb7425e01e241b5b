// Lays out a strip's blocks, each on the row where it starts.
part of plan

// Rows are numbered from 1.
pub data Block { piece: Piece, first_row: Int }

// The blocks of each section of a strip, in the order that they're woven.
pub fn Plan.weave(self, pattern: Size) -> List<List<Block>> {
  require pattern < @patterns.size
  claim result.size == @heights().size
  claim every k in 0..result.size { result[k].size > 0 and rows_in(result[k]) == @heights()[k] }
  claim every k in 0..result.size { run_from(result[k], 1 + @heights()[..k].sum()) }
  claim every blocks in result { are_whole(blocks, @figures) }
  claim result.map(blocks => pieces_of(blocks)) == @sections_of(@patterns[pattern])

  var sections = List<List<Block>>(), next_row = 1
  for k, course in @courses() {
    // Each claim above holds of the sections so far.
    invariant sections.size == k and next_row == 1 + @heights()[..k].sum()
    invariant every j in 0..k {
      sections[j].size > 0 and rows_in(sections[j]) == @heights()[j]
    }

    invariant every j in 0..k { run_from(sections[j], 1 + @heights()[..j].sum()) }
    invariant every blocks in sections { are_whole(blocks, @figures) }
    invariant every j in 0..k {
      pieces_of(sections[j]) == @patterns[pattern].pieces_in(@head_to_foot()[j])
    }

    sections.push(@lay_out(pattern, course, next_row))
    next_row += @section_rows[course.section]
  }

  sections
}

fn Plan.lay_out(self, pattern: Size, course: Course, first_row: Int) -> List<Block> {
  require pattern < @patterns.size and course.section < @section_rows.size
  claim result.size > 0 and rows_in(result) == @section_rows[course.section]
  claim run_from(result, first_row) and are_whole(result, @figures)
  claim pieces_of(result) == @patterns[pattern].pieces_in(course)

  section = @patterns[pattern].sections[course.section]
  pieces = if course.is_foot { mirror_pieces(section) } else { section }
  prove pieces.sum(piece => Int(piece.rows)) == @section_rows[course.section]
  var blocks = List<Block>(), next_row = first_row
  for i, piece in pieces {
    invariant blocks.map(block => block.piece) == pieces[..i]
    invariant next_row == first_row + rows_in(blocks) and run_from(blocks, first_row)

    blocks.push(Block { piece, first_row: next_row })
    next_row += piece.rows
  }

  prove rows_in(blocks) == pieces.sum(piece => Int(piece.rows))
  blocks
}

// The rest says what those blocks have to be, for the claims above.

pub spec fn pieces_of(blocks: [Block]) -> [Piece] { blocks.map(block => block.piece) }

pub spec fn rows_in(blocks: [Block]) -> Int { blocks.sum(block => Int(block.piece.rows)) }

// Each block starts on the row after the one before it ends.
pub spec fn run_from(blocks: [Block], first_row: Int) -> Bool {
  every i in 0..blocks.size { blocks[i].first_row == first_row + rows_in(blocks[..i]) }
}

// Each block is a whole number of its motif's units, within the designer's limits.
pub spec fn are_whole(blocks: [Block], figures: [Figure]) -> Bool {
  every block in blocks {
    figures.get(block.piece.figure) is some(figure)
      and figure.motif.min_rows <= block.piece.rows <= figure.motif.max_rows
      and block.piece.rows % figure.motif.bands.sum(band => Int(band.rows)) == 0
  }
}
