// Counts a strip's units of each motif for its yarn, without laying out its blocks.
part of plan

// How many units of each figure a strip has.
pub fn Plan.units_by_figure(self, pattern: Size) -> List<Size> {
  require pattern < @patterns.size
  claim result.size == @figures.size
  claim every figure in 0..result.size {
    result[figure] == @units_in(@pieces_in(@patterns[pattern]), figure)
  }

  spec sections = @patterns[pattern].sections
  var units = List.filled(@figures.size, Size(0))
  for section, pieces in @patterns[pattern].sections {
    invariant units.size == @figures.size
    invariant every figure in 0..units.size {
      units[figure] == @units_before(sections, section, figure)
    }

    times = if section < @border_size { 2 } else { @repeats }
    for done, piece in pieces {
      invariant units.size == @figures.size
      invariant every figure in 0..units.size {
        units[figure]
          == @units_before(sections, section, figure) + times * @units_in(pieces[..done], figure)
      }

      units[piece.figure] += times * (piece.rows / @figures[piece.figure].motif.unit_rows())
    }
  }

  prove every figure in 0..units.size {
    units[figure] == @units_in(@pieces_in(@patterns[pattern]), figure)
  } by {
    units_add_up(self, @patterns[pattern], figure)
  }

  units
}

// The rest counts them block by block, for the claims above.

pub spec fn Plan.units_of(self, piece: Piece) -> Int {
  claim result >= 0

  figure = @figures.get(piece.figure) else return 0
  piece.rows / figure.motif.bands.sum(band => Int(band.rows))
}

pub spec fn Plan.units_in(self, pieces: [Piece], figure: Int) -> Int {
  pieces.sum(piece => if piece.figure == figure { @units_of(piece) } else { 0 })
}
