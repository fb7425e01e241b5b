// What a weaver is told about one strip.
part promises, proofs/instructions

import json { Json }
import ./cloth { Cloth, WarpStripe, WeftBand, is_dyed_warp, is_dyed_weft }
import ./design { Design }
import ./motif { Figure }
import ./names { Color, Name }
import ./order { Order, Status }
import ./palette { Colors, Swap, after_swap, is_fixed }
import ./plan { Block, Piece, are_whole, pieces_of, rows_in, run_from }
import ./template { Loom, Stripe }
import ./yarn { Yarn, is_yarn_for_own_warps, picks_shown, warp_listed, weft_listed }

pub data Instructions {
  status: Status,
  strip: Int,
  rows: Int,
  warp: List<WarpStripe>,
  yarn: List<Yarn>,
  meanings: Map<Text, Text>,  // by motif
  blocks: List<Step>,
}

pub Instructions is Json

// One block: weave `bands` in this order, `times` times. The bands of a mirrored block are already
// reversed. If it `lines_up`, a block starts on the same row in every other strip.
pub data Step {
  motif: Text,
  first_row: Int,
  last_row: Int,
  lines_up: Bool,
  mirrored: Bool,
  times: Int,
  bands: List<WeftBand>,
}

pub fn for_strip(order: Order, number: Int) -> Instructions {
  require order.cloth.has_strip(number)
  spec plan = order.cloth.plan
  claim result.strip == number and result.status == order.status

  // The steps weave the cloth's rows, and those that line up are where its sections start.
  claim result.rows == plan.rows() and result.rows == result.rows_woven()
  claim cover(result.blocks, 1, result.rows)
  claim seam_rows(result.blocks) == plan.section_starts()

  // They're the plan's blocks in order, and they and the warp are in the cloth's colors.
  claim tell(result.blocks, order.cloth.pieces_at(number), order.cloth)
  claim is_dyed_warp(result.warp, order.cloth.stripes_at(number), order.cloth.colors)
  claim is_yarn_for_own_warps(result.yarn, order.cloth, [number])

  cloth = order.cloth
  sections = cloth.plan.weave(cloth.pattern_of(number))
  var blocks = List<Step>(), meanings = Map<Text, Text>()
  for k, section in sections {
    invariant cover(blocks, 1, plan.heights()[..k].sum())
    invariant blocks.sum(step => step.rows_woven()) == plan.heights()[..k].sum()

    // Each section so far has added one seam,
    invariant seam_rows(blocks) == plan.section_starts()[..k]

    // and a step for each of its blocks.
    invariant tell(blocks, sections[..k].flat_map(done => pieces_of(done)), cloth)

    for block in section {
      figure = cloth.plan.figures[block.piece.figure]
      if not meanings.has(figure.name) { meanings[figure.name] = figure.motif.meaning }
    }

    steps = steps_for(cloth, section)
    prove section[0].first_row == plan.heights()[..k].sum() + 1
    prove plan.heights()[..k + 1].sum() == plan.heights()[..k].sum() + rows_in(section)
    prove plan.section_starts()[..k + 1] == plan.section_starts()[..k] + [section[0].first_row]
    blocks.append(steps)
  }

  proof flat_map_same(
    sections,
    done => pieces_of(done),
    plan.sections_of(plan.patterns[cloth.pattern_at(number)]),
    pieces => pieces,
  )
  Instructions {
    status: order.status,
    strip: number,
    rows: cloth.plan.rows(),
    warp: cloth.warp_of(number),
    yarn: yarn.for_own_warps(cloth, [number]),
    meanings,
    blocks,
  }
}

fn steps_for(cloth: Cloth, section: [Block]) -> List<Step> {
  proved require section.size > 0
    and run_from(section, section[0].first_row)
    and are_whole(section, cloth.plan.figures)
  claim cover(result, section[0].first_row, section[0].first_row + rows_in(section) - 1)
  claim result.sum(step => step.rows_woven()) == rows_in(section)
  claim seam_rows(result) == [section[0].first_row]
  claim tell(result, pieces_of(section), cloth)

  List.filled_by(section.size, i => step_for(cloth, section[i], i == 0))
}

fn step_for(cloth: Cloth, block: Block, lines_up: Bool) -> Step {
  claim result.first_row == block.first_row
    and result.last_row == block.first_row + block.piece.rows - 1
  claim result.lines_up == lines_up
  claim if are_whole([block], cloth.plan.figures) { tells(result, block.piece, cloth) }

  piece = block.piece
  figure = cloth.plan.figures[piece.figure]
  bands = cloth.bands_of(piece.figure)
  Step {
    motif: figure.name,
    first_row: block.first_row,
    last_row: block.first_row + piece.rows - 1,
    lines_up,
    mirrored: piece.mirrored,
    times: piece.rows / figure.motif.unit_rows(),
    bands: if piece.mirrored { bands.reversed() } else { bands },
  }
}
