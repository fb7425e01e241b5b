// A strip's weft yarn, which is the same whether or not it shares a warp.
part of yarn

fn add_weft(edit totals: Totals, counts: Counts, loom: Loom, strips: Size) {
  claim if is_keyed(old totals) { is_keyed(totals) }
  claim every color: Color {
    weft_in(totals, color)
        == weft_in(old totals, color) + strips * weft_needed(count_in(counts, color), loom)
      and warp_in(totals, color) == warp_in(old totals, color)
  }

  for color, picks in counts {
    totals.get_or_insert(color, Yarn { color }).weft_m += strips * weft_meters(picks, loom)
  }
}

fn picks_by_color(cloth: Cloth, pattern: Size) -> Counts {
  require pattern < cloth.plan.patterns.size
  claim every color: Color {
    count_in(result, color)
      == picks_in(cloth.plan.pieces_in(cloth.plan.patterns[pattern]), cloth, color)
  }

  spec pieces = cloth.plan.pieces_in(cloth.plan.patterns[pattern])
  var picks = Counts()
  for figure, units in cloth.plan.units_by_figure(pattern) {
    invariant every color: Color {
      count_in(picks, color) == picks_before(pieces, figure, cloth, color)
    }

    if units > 0 {
      bands = cloth.bands_of(figure)
      prove every color: Color {
        picks_shown(bands, color) == unit_picks(cloth, figure, color)
      } by {
        same_picks(bands, cloth, figure, color)
      }

      add_picks(edit picks, bands, units)
    }

    prove every color: Color {
      count_in(picks, color) == picks_before(pieces, figure + 1, cloth, color)
    } by {
      one_more_figure(pieces, figure, cloth, color)
    }
  }

  picks
}

fn add_picks(edit picks: Counts, bands: [WeftBand], units: Size) {
  claim every color: Color {
    count_in(picks, color) == count_in(old picks, color) + units * picks_shown(bands, color)
  }

  for i, band in bands {
    invariant every other: Color {
      count_in(picks, other) == count_in(old picks, other) + units * picks_shown(bands[..i], other)
    }

    for j, color in band.colors {
      invariant every other: Color {
        count_in(picks, other)
          == count_in(old picks, other)
            + units * picks_shown(bands[..i], other)
            + units * band.rows * band.colors[..j].count_of(other)
      }

      picks.get_or_insert(color, 0) += units * band.rows
    }
  }
}

// Each pick crosses the strip once.
fn weft_meters(picks: Size, loom: Loom) -> Int {
  claim result == weft_needed(picks, loom)

  meters(picks * loom.strip_width_mm, 1_000, loom)
}

// The rest says what a strip's weft takes, for the claims above.

// The meters for one strip, from its own blocks.
pub spec fn strip_weft(cloth: Cloth, pattern: Int, color: Color) -> Int {
  found = cloth.plan.patterns.get(pattern) else return 0
  weft_needed(picks_in(cloth.plan.pieces_in(found), cloth, color), cloth.loom)
}

pub spec fn weft_needed(picks: Int, loom: Loom) -> Int {
  (picks * loom.strip_width_mm * (100 + loom.allowance_percent)).ceil_div(100_000)
}

pub spec fn picks_in(pieces: [Piece], cloth: Cloth, color: Color) -> Int {
  pieces.sum(piece => cloth.plan.units_of(piece) * unit_picks(cloth, piece.figure, color))
}

pub spec fn unit_picks(cloth: Cloth, index: Int, color: Color) -> Int {
  figure = cloth.plan.figures.get(index) else return 0
  figure.motif.bands.sum(
    band => band.rows
      * band.weft.count(role => cloth.colors.get(figure.role_for(role)) == some(color))
  )
}

// Each row of a band takes one pick of each of its colors.
pub spec fn picks_shown(bands: [WeftBand], color: Color) -> Int {
  bands.sum(band => band.rows * band.colors.count_of(color))
}
