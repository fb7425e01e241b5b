import ./samples { find_motif, one_band, sequence, side_by_side }
import ./template { Sequence }

fn plan_of(sequences: [Sequence], rows: Size) -> Plan {
  Plan.nearest(design.resolve(side_by_side(sequences), name => find_motif(name)), rows)
}

// Writes each block as its motif, a ' if it's mirrored, and its first and last rows.
fn Plan.shown(self, pattern: Size) -> Text {
  @weave(pattern).map(blocks => blocks.map(block => @block_shown(block)).join(" ")).join(", ")
}

fn Plan.block_shown(self, block: Block) -> Text {
  Piece { figure, mirrored, rows } = block.piece
  mark = if mirrored { "'" } else { "" }
  "{@figures[figure].name}{mark}{block.first_row}-{block.first_row + rows - 1}"
}

test "a strip is its border, the repeats of its body, and the border in reverse" {
  plan = plan_of([sequence("five ones, five", "five"), sequence("threes, five", "ones")], 32)
  expect plan.rows() == 32
  expect plan.shown(0)
    == "five1-5 ones6-6, five7-11, five12-16, five17-21, five'22-26, ones'27-27 five'28-32"
  expect plan.shown(1) == "threes1-6, five7-11, ones12-16, ones17-21, five'22-26, threes'27-32"
}

test "a plan with a short section or a cut motif can't be made" {
  Plan { figures, patterns, section_rows, .. } = plan_of([sequence("", "twos")], 8)
  var pattern = copy patterns[0]
  expect fills(pattern, section_rows) and is_whole(pattern, figures)
  expect not fills(pattern, section_rows + section_rows)

  pattern.sections[0][0].rows = each(2, 7, 14)
  expect not fills(pattern, section_rows) and not is_whole(pattern, figures)
}

test "an old order's plan is woven as it was saved, even with a false mirror and lookalike roles" {
  var template = side_by_side([sequence("", "ones ones")])
  template.strips.push(Strip { sequence: "s0", mirrored: true })
  plan = Plan.nearest(design.resolve(template, name => find_motif(name)), 3)
  expect plan.shown(1) == "ones'1-1 ones'2-3"

  var patterns = copy plan.patterns, figures = copy plan.figures
  patterns[1].sections[0].reverse()
  figures[0].motif.bands[0].weft = ["royal", "Royal"]
  expect Plan { ..plan, patterns, figures }.shown(1) == "ones'1-2 ones'3-3"
}

type Few = Int where 1 <= it <= 4
data Limits { unit: Few, fewest: Few, choices: Few }
type SectionLimits = List<Limits> where 2 <= it.size <= 8

test "a mirrored strip of one section is its neighbor, woven from the foot" (
  blocks: SectionLimits,
  has_border: Bool,
  rows: u8,
) {
  section = List.filled_by(blocks.size, i => "{i}").join(" ")
  var template = side_by_side([sequence(if has_border { section } else { "" }, section)])
  template.strips.push(Strip { sequence: "s0", mirrored: true })
  resolved = design.resolve(template, name => {
    Limits { unit, fewest, choices } = blocks[try name.to_int()]
    one_band(unit, unit * fewest, unit * (fewest + choices - 1))
  })

  plan = Plan.nearest(resolved, rows)
  strips = List.filled_by(2, i => plan.weave(i).flat_map(woven => woven.map(block => block.piece)))
  expect strips[1]
    == strips[0].reversed().map(piece => Piece { ..piece, mirrored: not piece.mirrored })
}
