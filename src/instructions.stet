// What a weaver is told about one strip.
import json { Json }
import ./cloth { WarpStripe, WeftBand }
import ./order { Order, Status }
import ./yarn { Yarn }

pub data Instructions {
  status: Status,
  strip: Int,
  rows: Int,
  warp: List<WarpStripe>,
  yarn: List<Yarn>,
  meanings: Map<Text, Text>,  // by motif
  blocks: List<Step>,
}

pub Instructions is Json

// One block: weave `bands` in this order, `times` times. The bands of a mirrored block are already
// reversed. If it `lines_up`, a block starts on the same row in every other strip.
pub data Step {
  motif: Text,
  first_row: Int,
  last_row: Int,
  lines_up: Bool,
  mirrored: Bool,
  times: Int,
  bands: List<WeftBand>,
}

pub fn for_strip(order: Order, number: Int) -> Instructions {
  cloth = order.cloth
  var blocks = List<Step>(), meanings = Map<Text, Text>()
  for section in cloth.plan.weave(cloth.pattern_of(number)) {
    for i, block in section {
      piece = block.piece
      figure = cloth.plan.figures[piece.figure]
      if not meanings.has(figure.name) { meanings[figure.name] = figure.motif.meaning }
      bands = cloth.bands_of(piece.figure)
      blocks.push(Step {
        motif: figure.name,
        first_row: block.first_row,
        last_row: block.first_row + piece.rows - 1,
        lines_up: i == 0,
        mirrored: piece.mirrored,
        times: piece.rows / figure.motif.unit_rows(),
        bands: if piece.mirrored { bands.reversed() } else { bands },
      })
    }
  }

  Instructions {
    status: order.status,
    strip: number,
    rows: cloth.plan.rows(),
    warp: cloth.warp_of(number),
    yarn: yarn.for_strips(cloth, [number]),
    meanings,
    blocks,
  }
}
