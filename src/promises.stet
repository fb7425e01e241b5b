// What a weaver can rely on, in terms of the instructions that they're sent.
part of instructions

// Any two strips come out equally long, and their marked blocks start on the same rows.
pub proof fn strips_can_be_sewn_together(order: Order, left: Int, right: Int) {
  require order.cloth.has_strip(left) and order.cloth.has_strip(right)
  claim if for_strip(order, left) returns one and for_strip(order, right) returns other {
    one.rows_woven() == other.rows_woven() and seam_rows(one.blocks) == seam_rows(other.blocks)
  }
}

// From a design to what a weaver is told, a fixed color is never substituted, and one that was
// ordered is only changed as the order's swap says.
pub proof fn colors_are_never_substituted(
  design: Design,
  asked: Colors,
  swap: Swap,
  order: Order,
  number: Int,
  role: Name,
  color: Color,
) {
  require order.cloth.has_strip(number)
  require is_fixed(design, role, color)
    or (asked.get(role) is some(ordered) and after_swap(ordered, swap) == color)
  claim if Cloth(design, order.length_cm, order.width_cm, asked, swap) returns cloth
      and identical(cloth, order.cloth)
      and for_strip(order, number) returns told {
    warp_shows(told.warp, cloth.stripes_at(number), role, color)
      and weft_shows(told.blocks, cloth.pieces_at(number), design.figures, role, color)
  }
}

spec fn warp_shows(shown: [WarpStripe], stripes: [Stripe], role: Name, color: Color) -> Bool {
  shown.size == stripes.size and every i in 0..shown.size {
    if stripes[i].role == role { shown[i].color == color }
  }
}

spec fn weft_shows(
  steps: [Step],
  pieces: [Piece],
  figures: [Figure],
  role: Name,
  color: Color,
) -> Bool {
  steps.size == pieces.size and every k in 0..steps.size {
    figures.get(pieces[k].figure) is some(figure) and every i, band in figure.motif.bands {
      every j, own_role in band.weft {
        if figure.role_for(own_role) == role {
          steps[k].unit().get(i) is some(woven) and woven.colors.get(j) == some(color)
        }
      }
    }
  }
}

// A weaver who fetches the yarn that's listed can weave the warp and the steps that they're sent.
pub proof fn there_is_enough_yarn(order: Order, number: Int, color: Color) {
  require order.cloth.has_strip(number)
  claim if for_strip(order, number) returns told { told.has_enough(color, order.cloth.loom) }

  if for_strip(order, number) returns told {
    cloth = order.cloth
    steps_have_the_picks(told.blocks, cloth.pieces_at(number), cloth, color)
    stripes_have_the_ends(told.warp, cloth, number, color)

    // So the yarn that's listed is just what those picks and ends need.
    prove weft_listed(told.yarn, color) == yarn.strip_weft(cloth, cloth.pattern_at(number), color)
    prove warp_listed(told.yarn, color) == yarn.strip_warp(cloth, cloth.pattern_at(number), color)
    prove weft_listed(told.yarn, color)
      == yarn.weft_needed(picks_told(told.blocks, color), cloth.loom)
    prove warp_listed(told.yarn, color)
      == yarn.own_warp_needed(ends_told(told.warp, color), told.rows_woven(), cloth.loom)
    needed_is_enough(
      picks_told(told.blocks, color),
      ends_told(told.warp, color),
      told.rows_woven(),
      cloth.loom,
    )
  }
}

// A pick crosses the strip, and an end runs its length and the waste. Both get the allowance.
spec fn Instructions.has_enough(self, color: Color, loom: Loom) -> Bool {
  percent = 100 + loom.allowance_percent
  weft_mm = picks_told(@blocks, color) * loom.strip_width_mm
  warp_rows = ends_told(@warp, color) * (@rows_woven() + loom.warp_waste_cm * loom.rows_per_cm)
  weft_listed(@yarn, color) * 1_000 * 100 >= weft_mm * percent
    and warp_listed(@yarn, color) * (100 * loom.rows_per_cm) * 100 >= warp_rows * percent
}

spec fn picks_told(steps: [Step], color: Color) -> Int {
  steps.sum(step => step.times * picks_shown(step.bands, color))
}

spec fn ends_told(warp: [WarpStripe], color: Color) -> Int {
  warp.sum(stripe => if stripe.color == color { stripe.ends } else { 0 })
}

spec fn Instructions.rows_woven(self) -> Int { @blocks.sum(step => step.rows_woven()) }

// The rows that come out if a weaver does as the step says.
spec fn Step.rows_woven(self) -> Int { @times * @bands.sum(band => band.rows) }

// Its bands in the motif's own direction.
spec fn Step.unit(self) -> [WeftBand] {
  if @mirrored { @bands.reversed() } else { @bands }
}

// The steps go from the first row to the last, with no gap or overlap.
spec fn cover(steps: [Step], first_row: Int, last_row: Int) -> Bool {
  if steps.size == 0 { return last_row == first_row - 1 }
  steps[0].first_row == first_row
    and steps[steps.size - 1].last_row == last_row
    and every i in 1..steps.size { steps[i].first_row == steps[i - 1].last_row + 1 }
}

spec fn seam_rows(steps: [Step]) -> [Int] {
  steps.filter(step => step.lines_up).map(step => step.first_row)
}

// The step is this piece's motif, in the cloth's colors. Its whole units fill its rows exactly, and
// are within the designer's limits.
spec fn tells(step: Step, piece: Piece, cloth: Cloth) -> Bool {
  cloth.plan.figures.get(piece.figure) is some(figure)
    and step.motif == figure.name
    and step.mirrored == piece.mirrored
    and is_dyed_weft(step.unit(), figure, cloth.colors)
    and step.rows_woven() == piece.rows
    and step.rows_woven() == step.last_row - step.first_row + 1
    and figure.motif.min_rows <= step.rows_woven() <= figure.motif.max_rows
}

spec fn tell(steps: [Step], pieces: [Piece], cloth: Cloth) -> Bool {
  steps.size == pieces.size and every i in 0..steps.size { tells(steps[i], pieces[i], cloth) }
}
