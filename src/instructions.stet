// What a weaver is told about one strip.
import json { Json }
import ./cloth { Cloth, WarpStripe, WeftBand, is_dyed_warp, is_dyed_weft }
import ./plan { Block, Piece, pieces_of, rows_in, run_from, are_whole }
import ./design { Design }
import ./motif { Figure }
import ./names { Color, Name }
import ./palette { Colors }
import ./template { Stripe }
import ./order { Order, Status }
import ./yarn { Yarn }

pub data Instructions {
  status: Status,
  strip: Int,
  rows: Int,
  warp: List<WarpStripe>,
  yarn: List<Yarn>,
  meanings: Map<Text, Text>,  // by motif
  blocks: List<Step>,
}

pub Instructions is Json

// One block: weave `bands` in this order, `times` times. The bands of a mirrored block are already
// reversed. If it `lines_up`, a block starts on the same row in every other strip.
pub data Step {
  motif: Text,
  first_row: Int,
  last_row: Int,
  lines_up: Bool,
  mirrored: Bool,
  times: Int,
  bands: List<WeftBand>,
}

pub fn for_strip(order: Order, number: Int) -> Instructions {
  require order.cloth.has_strip(number)
  spec plan = order.cloth.plan
  claim result.strip == number and result.status == order.status

  // The steps weave the cloth's rows, and those that line up are where its sections start.
  claim result.rows == plan.rows() and result.rows == result.rows_woven()
  claim cover(result.blocks, 1, result.rows)
  claim seam_rows(result.blocks) == plan.section_starts()

  // They're the plan's blocks in order, and they and the warp are in the cloth's colors.
  claim tell(result.blocks, order.cloth.pieces_at(number), order.cloth)
  claim is_dyed_warp(result.warp, order.cloth.stripes_at(number), order.cloth.colors)

  cloth = order.cloth
  sections = cloth.plan.weave(cloth.pattern_of(number))
  var blocks = List<Step>(), meanings = Map<Text, Text>()
  for k, section in sections {
    invariant cover(blocks, 1, plan.heights()[..k].sum())
    invariant blocks.sum(step => step.rows_woven()) == plan.heights()[..k].sum()
    invariant seam_rows(blocks) == plan.section_starts()[..k]
    invariant tell(blocks, sections[..k].flat_map(done => pieces_of(done)), cloth)

    for block in section {
      figure = cloth.plan.figures[block.piece.figure]
      if not meanings.has(figure.name) { meanings[figure.name] = figure.motif.meaning }
    }

    steps = steps_for(cloth, section)
    prove section[0].first_row == plan.heights()[..k].sum() + 1
    prove plan.heights()[..k + 1].sum() == plan.heights()[..k].sum() + rows_in(section)
    prove cover(blocks + steps, 1, plan.heights()[..k + 1].sum())
    prove plan.section_starts()[..k + 1] == plan.section_starts()[..k] + [section[0].first_row]
    prove seam_rows(blocks + steps) == seam_rows(blocks) + seam_rows(steps)
    blocks.append(steps)
  }

  proof flat_map_same(
    sections,
    done => pieces_of(done),
    plan.sections_of(plan.patterns[cloth.pattern_at(number)]),
    pieces => pieces,
  )
  Instructions {
    status: order.status,
    strip: number,
    rows: cloth.plan.rows(),
    warp: cloth.warp_of(number),
    yarn: yarn.for_strips(cloth, [number]),
    meanings,
    blocks,
  }
}

fn steps_for(cloth: Cloth, section: [Block]) -> List<Step> {
  proved require section.size > 0
    and run_from(section, section[0].first_row)
    and are_whole(section, cloth.plan.figures)
  claim cover(result, section[0].first_row, section[0].first_row + rows_in(section) - 1)
  claim result.sum(step => step.rows_woven()) == rows_in(section)
  claim seam_rows(result) == [section[0].first_row]
  claim tell(result, pieces_of(section), cloth)

  List.filled_by(section.size, i => step_for(cloth, section[i], i == 0))
}

fn step_for(cloth: Cloth, block: Block, lines_up: Bool) -> Step {
  claim result.first_row == block.first_row
    and result.last_row == block.first_row + block.piece.rows - 1
  claim result.lines_up == lines_up
  claim if are_whole([block], cloth.plan.figures) { tells(result, block.piece, cloth) }

  piece = block.piece
  figure = cloth.plan.figures[piece.figure]
  bands = cloth.bands_of(piece.figure)
  Step {
    motif: figure.name,
    first_row: block.first_row,
    last_row: block.first_row + piece.rows - 1,
    lines_up,
    mirrored: piece.mirrored,
    times: piece.rows / figure.motif.unit_rows(),
    bands: if piece.mirrored { bands.reversed() } else { bands },
  }
}

// Any two strips come out equally long, and their marked blocks start on the same rows.
pub proof fn strips_can_be_sewn_together(order: Order, left: Int, right: Int) {
  require order.cloth.has_strip(left) and order.cloth.has_strip(right)
  claim if for_strip(order, left) returns one and for_strip(order, right) returns other {
    one.rows_woven() == other.rows_woven() and seam_rows(one.blocks) == seam_rows(other.blocks)
  }
}

// From a design to what a weaver is told, a color that was fixed or ordered is never substituted.
pub proof fn colors_are_never_substituted(
  design: Design,
  asked: Colors,
  order: Order,
  number: Int,
  role: Name,
  color: Color,
) {
  require order.cloth.has_strip(number)
  require is_fixed(design, role, color) or asked.get(role) == some(color)
  claim if Cloth(design, order.length_cm, order.width_cm, asked) returns cloth
      and identical(cloth, order.cloth)
      and for_strip(order, number) returns told {
    warp_shows(told.warp, cloth.stripes_at(number), role, color)
      and weft_shows(told.blocks, cloth.pieces_at(number), design.figures, role, color)
  }
}

// The template fixes this color for the role, or any of its motifs does.
spec fn is_fixed(design: Design, role: Name, color: Color) -> Bool {
  design.template.fixed_colors.get(role) == some(color) or any figure in design.figures {
    any own_role, fixed in figure.motif.fixed_colors {
      figure.role_for(own_role) == role and fixed == color
    }
  }
}

spec fn warp_shows(shown: [WarpStripe], stripes: [Stripe], role: Name, color: Color) -> Bool {
  shown.size == stripes.size and every i in 0..shown.size {
    if stripes[i].role == role { shown[i].color == color }
  }
}

spec fn weft_shows(
  steps: [Step],
  pieces: [Piece],
  figures: [Figure],
  role: Name,
  color: Color,
) -> Bool {
  steps.size == pieces.size and every k in 0..steps.size {
    figures.get(pieces[k].figure) is some(figure) and every i, band in figure.motif.bands {
      every j, own_role in band.weft {
        if figure.role_for(own_role) == role {
          steps[k].unit().get(i) is some(woven) and woven.colors.get(j) == some(color)
        }
      }
    }
  }
}

spec fn Instructions.rows_woven(self) -> Int { @blocks.sum(step => step.rows_woven()) }

// The rows that come out if a weaver does as the step says.
spec fn Step.rows_woven(self) -> Int { @times * @bands.sum(band => band.rows) }

// Its bands in the motif's own direction.
spec fn Step.unit(self) -> [WeftBand] {
  if @mirrored { @bands.reversed() } else { @bands }
}

// The steps go from the first row to the last, with no gap or overlap.
spec fn cover(steps: [Step], first_row: Int, last_row: Int) -> Bool {
  if steps.size == 0 { return last_row == first_row - 1 }
  steps[0].first_row == first_row
    and steps[steps.size - 1].last_row == last_row
    and every i in 1..steps.size { steps[i].first_row == steps[i - 1].last_row + 1 }
}

spec fn seam_rows(steps: [Step]) -> [Int] {
  steps.filter(step => step.lines_up).map(step => step.first_row)
}

// The step is this piece's motif, in the cloth's colors. Its whole units fill its rows exactly, and
// are within the designer's limits.
spec fn tells(step: Step, piece: Piece, cloth: Cloth) -> Bool {
  cloth.plan.figures.get(piece.figure) is some(figure)
    and step.motif == figure.name
    and step.mirrored == piece.mirrored
    and is_dyed_weft(step.unit(), figure, cloth.colors)
    and step.rows_woven() == piece.rows
    and step.rows_woven() == step.last_row - step.first_row + 1
    and figure.motif.min_rows <= step.rows_woven() <= figure.motif.max_rows
}

spec fn tell(steps: [Step], pieces: [Piece], cloth: Cloth) -> Bool {
  steps.size == pieces.size and every i in 0..steps.size { tells(steps[i], pieces[i], cloth) }
}
