// How many rows each block of a cloth has, and where it starts. The search in fit.stet proposes a
// plan, and Plan's `where` decides whether it's sound. The claims here follow from that alone.
part proofs/plan

import ./design { Design, Slot, mirror_slots }
import ./fit
import ./lengths
import ./motif { Figure, Rows }
import ./template { Strip, Warp }

// One block, wherever it falls. `figure` is an index into the plan's figures.
pub data Piece { figure: Size, mirrored: Bool, rows: Rows }

// One of the template's strips. Its sections are the border's, and then one repeat of the body's.
pub data Pattern { warp: Warp, sections: List<List<Piece>> }

pub data Plan {
  figures: List<Figure>,
  patterns: List<Pattern>,
  section_rows: List<Rows>,
  border_size: Size,
  repeats: Size,
}
  where repeats >= 1 and border_size < section_rows.size and not patterns.is_empty(),
    patterns.all(pattern => fills(pattern, section_rows) and is_whole(pattern, figures))

fn fills(pattern: Pattern, section_rows: [Rows]) -> Bool {
  pattern.sections.size == section_rows.size and every i in 0..section_rows.size {
    pattern.sections[i].sum(piece => Int(piece.rows)) == section_rows[i]
  }
}

fn is_whole(pattern: Pattern, figures: [Figure]) -> Bool {
  pattern.sections.all(pieces => {
    pieces.all(
      piece => piece.figure < figures.size and figures[piece.figure].motif.allows(piece.rows)
    )
  })
}

fn mirror_pieces(pieces: [Piece]) -> List<Piece> {
  claim result == pieces_backward(pieces)
  claim result.sum(piece => Int(piece.rows)) == pieces.sum(piece => Int(piece.rows))
  claim every piece in result { pieces.has(Piece { ..piece, mirrored: not piece.mirrored }) }

  pieces.reversed().map(piece => Piece { ..piece, mirrored: not piece.mirrored })
}

// What the claims mean by a mirror. It's written out again, so that one slip can't change both.
spec fn pieces_backward(pieces: [Piece]) -> [Piece] {
  pieces.reversed().map(piece => Piece { ..piece, mirrored: not piece.mirrored })
}

pub fn Plan.nearest(design: Design, wanted_rows: Size) -> Plan {
  claim identical(result.figures, design.figures)
  claim result.follows(design)
  claim result.fills_sections_alike(design.template.strips)

  Design { figures, border_size, section_lengths, .. } = design
  found = fit.nearest(section_lengths[..border_size], section_lengths[border_size..], wanted_rows)
  section_rows = found.section_rows.map(rows => Rows(rows))
  patterns = List.filled_by(design.strips.size, strip => Pattern {
    warp: design.strips[strip].warp,
    sections: List.filled_by(design.strips[strip].sections.size, i => {
      is_mirrored = design.template.strips[strip].mirrored and i >= border_size
      fill_section(design, design.strips[strip].sections[i], section_rows[i], is_mirrored)
    }),
  })

  Plan { figures, patterns, section_rows, border_size, repeats: found.repeats }
}

// Each strip has the design's warp, and its motifs in its order. A plan only adds their lengths.
pub spec fn Plan.follows(self, design: Design) -> Bool {
  @border_size == design.border_size
    and @patterns.size == design.strips.size
    and every i, strip in design.strips {
      @patterns[i].warp == strip.warp
        and @patterns[i].sections.map(pieces => slots_of(pieces)) == strip.sections
    }
}

// Wherever a section has the same number of rows, mirrored or not, each of its blocks has the same
// length. This isn't a rule of the type, since some saved orders break it.
pub spec fn Plan.fills_sections_alike(self, strips: [Strip]) -> Bool {
  every one in 0..@patterns.size {
    every other in 0..@patterns.size {
      every here in 0..@section_rows.size {
        every there in 0..@section_rows.size {
          if @section_rows[here] == @section_rows[there]
              and slots_of(@unmirrored(strips, one, here))
                == slots_of(@unmirrored(strips, other, there)) {
            @unmirrored(strips, one, here) == @unmirrored(strips, other, there)
          }
        }
      }
    }
  }
}

// The pieces of one section of a strip, in the direction that the designer wrote them.
spec fn Plan.unmirrored(self, strips: [Strip], strip: Int, section: Int) -> [Piece] {
  pattern = @patterns.get(strip) else return []
  pieces = pattern.sections.get(section) else return []
  is_mirrored = strips.get(strip) is some(written) and written.mirrored
  if is_mirrored and section >= @border_size { pieces_backward(pieces) } else { pieces }
}

spec fn slots_of(pieces: [Piece]) -> [Slot] {
  pieces.map(piece => Slot { figure: piece.figure, mirrored: piece.mirrored })
}

// How blocks share their rows depends on their order. So a section of a mirrored body is filled as
// the designer wrote it, and then mirrored.
fn fill_section(design: Design, slots: [Slot], rows: Rows, is_mirrored: Bool) -> List<Piece> {
  claim slots_of(result) == slots
  claim if is_mirrored {
    pieces_backward(result) == fill(design, slots_of(pieces_backward(result)), rows)
  } else {
    result == fill(design, slots_of(result), rows)
  }

  if is_mirrored {
    mirror_pieces(fill(design, mirror_slots(slots), rows))
  } else {
    fill(design, slots, rows)
  }
}

fn fill(design: Design, slots: [Slot], rows: Rows) -> List<Piece> {
  claim slots_of(result) == slots

  shares = lengths.share(slots.map(slot => design.figure_lengths[slot.figure]), rows)
  List.filled_by(slots.size, i => Piece {
    figure: slots[i].figure,
    mirrored: slots[i].mirrored,
    rows: shares[i],
  })
}

// One weaving of a section, across the whole cloth.
data Course { section: Size, is_foot: Bool }

spec fn forward(from: Size, to: Size) -> [Course] {
  range_list(from, to).map(section => Course { section, is_foot: false })
}

spec fn backward(from: Size, to: Size) -> [Course] {
  range_list(from, to).reversed().map(section => Course { section, is_foot: true })
}

spec fn repeated(courses: [Course], times: Int) -> [Course] {
  if times <= 0 { [] } else { repeated(courses, times - 1) + courses }
}

// The head's border, each repeat of the body, and then the border in reverse.
spec fn Plan.head_to_foot(self) -> [Course] {
  forward(0, @border_size)
    + repeated(forward(@border_size, @section_rows.size), @repeats)
    + backward(0, @border_size)
}

fn Plan.courses(self) -> List<Course> {
  claim every course in result { course.section < @section_rows.size }
  claim result == @head_to_foot()

  spec head = forward(0, @border_size)
  spec body = forward(@border_size, @section_rows.size)
  var courses = List<Course>()
  for section in 0..@border_size {
    invariant courses == forward(0, section)

    courses.push(Course { section, is_foot: false })
  }

  for done in 0..@repeats {
    invariant courses == head + repeated(body, done)

    for section in @border_size..@section_rows.size {
      invariant courses == head + repeated(body, done) + forward(@border_size, section)

      courses.push(Course { section, is_foot: false })
    }
  }

  for section in reverse 0..@border_size {
    invariant courses == head + repeated(body, @repeats) + backward(section, @border_size)

    courses.push(Course { section, is_foot: true })
  }

  courses
}

spec fn Pattern.pieces_in(self, course: Course) -> [Piece] {
  pieces = @sections.get(course.section) else return []
  if course.is_foot { pieces_backward(pieces) } else { pieces }
}

// The pieces of each section of a strip, from head to foot.
pub spec fn Plan.sections_of(self, pattern: Pattern) -> [[Piece]] {
  @head_to_foot().map(course => pattern.pieces_in(course))
}

pub spec fn Plan.pieces_in(self, pattern: Pattern) -> [Piece] {
  @sections_of(pattern).flat_map(pieces => pieces)
}

pub spec fn pieces_of(blocks: [Block]) -> [Piece] { blocks.map(block => block.piece) }

// The rows of each section of the cloth, from head to foot.
pub spec fn Plan.heights(self) -> [Int] {
  @head_to_foot().map(course => if course.section < @section_rows.size {
    Int(@section_rows[course.section])
  } else {
    0
  })
}

// The row that each of those starts on.
pub spec fn Plan.section_starts(self) -> [Int] {
  range_list(0, @heights().size).map(k => 1 + @heights()[..k].sum())
}

pub fn Plan.rows(self) -> Int {
  claim result == @heights().sum()

  @courses().map(course => Int(@section_rows[course.section])).sum()
}

// How many units of each figure a strip has.
pub fn Plan.units_by_figure(self, pattern: Size) -> List<Size> {
  require pattern < @patterns.size
  claim result.size == @figures.size
  claim every figure in 0..result.size {
    result[figure] == @units_in(@pieces_in(@patterns[pattern]), figure)
  }

  spec sections = @patterns[pattern].sections
  var units = List.filled(@figures.size, Size(0))
  for section, pieces in @patterns[pattern].sections {
    invariant units.size == @figures.size
    invariant every figure in 0..units.size {
      units[figure] == @units_before(sections, section, figure)
    }

    times = if section < @border_size { 2 } else { @repeats }
    for done, piece in pieces {
      invariant units.size == @figures.size
      invariant every figure in 0..units.size {
        units[figure]
          == @units_before(sections, section, figure) + times * @units_in(pieces[..done], figure)
      }

      units[piece.figure] += times * (piece.rows / @figures[piece.figure].motif.unit_rows())
    }
  }

  prove every figure in 0..units.size {
    units[figure] == @units_in(@pieces_in(@patterns[pattern]), figure)
  } by {
    units_add_up(self, @patterns[pattern], figure)
  }

  units
}

pub spec fn Plan.units_of(self, piece: Piece) -> Int {
  claim result >= 0

  figure = @figures.get(piece.figure) else return 0
  piece.rows / figure.motif.bands.sum(band => Int(band.rows))
}

pub spec fn Plan.units_in(self, pieces: [Piece], figure: Int) -> Int {
  pieces.sum(piece => if piece.figure == figure { @units_of(piece) } else { 0 })
}

// Rows are numbered from 1.
pub data Block { piece: Piece, first_row: Int }

pub spec fn rows_in(blocks: [Block]) -> Int { blocks.sum(block => Int(block.piece.rows)) }

// Each block starts on the row after the one before it ends.
pub spec fn run_from(blocks: [Block], first_row: Int) -> Bool {
  every i in 0..blocks.size { blocks[i].first_row == first_row + rows_in(blocks[..i]) }
}

// Each block is a whole number of its motif's units, within the designer's limits.
pub spec fn are_whole(blocks: [Block], figures: [Figure]) -> Bool {
  every block in blocks {
    figures.get(block.piece.figure) is some(figure)
      and figure.motif.min_rows <= block.piece.rows <= figure.motif.max_rows
      and block.piece.rows % figure.motif.bands.sum(band => Int(band.rows)) == 0
  }
}

// The blocks of each section of a strip, in the order that they're woven.
pub fn Plan.weave(self, pattern: Size) -> List<List<Block>> {
  require pattern < @patterns.size
  claim result.size == @heights().size
  claim every k in 0..result.size { result[k].size > 0 and rows_in(result[k]) == @heights()[k] }
  claim every k in 0..result.size { run_from(result[k], 1 + @heights()[..k].sum()) }
  claim every blocks in result { are_whole(blocks, @figures) }
  claim result.map(blocks => pieces_of(blocks)) == @sections_of(@patterns[pattern])

  var sections = List<List<Block>>(), next_row = 1
  for k, course in @courses() {
    // Each claim above holds of the sections so far.
    invariant sections.size == k and next_row == 1 + @heights()[..k].sum()
    invariant every j in 0..k {
      sections[j].size > 0 and rows_in(sections[j]) == @heights()[j]
    }

    invariant every j in 0..k { run_from(sections[j], 1 + @heights()[..j].sum()) }
    invariant every blocks in sections { are_whole(blocks, @figures) }
    invariant every j in 0..k {
      pieces_of(sections[j]) == @patterns[pattern].pieces_in(@head_to_foot()[j])
    }

    sections.push(@lay_out(pattern, course, next_row))
    next_row += @section_rows[course.section]
  }

  sections
}

fn Plan.lay_out(self, pattern: Size, course: Course, first_row: Int) -> List<Block> {
  require pattern < @patterns.size and course.section < @section_rows.size
  claim result.size > 0 and rows_in(result) == @section_rows[course.section]
  claim run_from(result, first_row) and are_whole(result, @figures)
  claim pieces_of(result) == @patterns[pattern].pieces_in(course)

  section = @patterns[pattern].sections[course.section]
  pieces = if course.is_foot { mirror_pieces(section) } else { section }
  prove pieces.sum(piece => Int(piece.rows)) == @section_rows[course.section]
  var blocks = List<Block>(), next_row = first_row
  for i, piece in pieces {
    invariant blocks.map(block => block.piece) == pieces[..i]
    invariant next_row == first_row + rows_in(blocks) and run_from(blocks, first_row)

    blocks.push(Block { piece, first_row: next_row })
    next_row += piece.rows
  }

  prove rows_in(blocks) == pieces.sum(piece => Int(piece.rows))
  blocks
}
