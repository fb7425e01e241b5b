import ./samples { find_motif, sequence, side_by_side }
import ./template { Sequence }

fn plan_of(sequences: [Sequence], rows: Size) -> Plan {
  Plan.nearest(design.resolve(side_by_side(sequences), name => find_motif(name)), rows)
}

// Writes each block as its motif, a ' if it's mirrored, and its first and last rows.
fn Plan.shown(self, pattern: Size) -> Text {
  @weave(pattern).map(blocks => blocks.map(block => @block_shown(block)).join(" ")).join(", ")
}

fn Plan.block_shown(self, block: Block) -> Text {
  Piece { figure, mirrored, rows } = block.piece
  mark = if mirrored { "'" } else { "" }
  "{@figures[figure].name}{mark}{block.first_row}-{block.first_row + rows - 1}"
}

test "a strip is its border, the repeats of its body, and the border in reverse" {
  plan = plan_of([sequence("five c, five", "five"), sequence("b, five", "c")], 32)
  expect plan.rows() == 32
  expect plan.shown(0)
    == "five1-5 c6-6, five7-11, five12-16, five17-21, five'22-26, c'27-27 five'28-32"
  expect plan.shown(1) == "b1-6, five7-11, c12-16, c17-21, five'22-26, b'27-32"
}

test "a plan with a short section or a cut motif can't be made" {
  Plan { figures, patterns, section_rows, .. } = plan_of([sequence("", "a")], 8)
  var pattern = copy patterns[0]
  expect fills(pattern, section_rows) and is_whole(pattern, figures)
  expect not fills(pattern, section_rows + section_rows)

  pattern.sections[0][0].rows = each(2, 7, 14)
  expect not fills(pattern, section_rows) and not is_whole(pattern, figures)
}
