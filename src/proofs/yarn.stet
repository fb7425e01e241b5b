// Why counting by figure and by pattern gives the same yarn as counting each block of each strip.
part of yarn

spec fn count_in(counts: Counts, color: Color) -> Int { counts.get(color) else 0 }
spec fn warp_in(totals: Totals, color: Color) -> Int { totals.get(color)?.warp_m else 0 }
spec fn weft_in(totals: Totals, color: Color) -> Int { totals.get(color)?.weft_m else 0 }

spec fn is_keyed(totals: Totals) -> Bool {
  every color, yarn in totals { yarn.color == color }
}

spec fn picks_before(pieces: [Piece], end: Int, cloth: Cloth, color: Color) -> Int {
  pieces.sum(piece => if piece.figure < end {
    cloth.plan.units_of(piece) * unit_picks(cloth, piece.figure, color)
  } else {
    0
  })
}

proof fn one_more_figure(pieces: [Piece], figure: Int, cloth: Cloth, color: Color) {
  claim picks_before(pieces, figure + 1, cloth, color)
    == picks_before(pieces, figure, cloth, color)
      + cloth.plan.units_in(pieces, figure) * unit_picks(cloth, figure, color)

  if pieces.size > 0 {
    one_more_figure(pieces[..pieces.size - 1], figure, cloth, color)
  }
}

pub proof fn same_picks(bands: [WeftBand], cloth: Cloth, figure: Size, color: Color) {
  require figure < cloth.plan.figures.size
    and is_dyed_weft(bands, cloth.plan.figures[figure], cloth.colors)
  claim picks_shown(bands, color) == unit_picks(cloth, figure, color)

  spec used = cloth.plan.figures[figure]
  prove every i in 0..bands.size {
    bands[i].colors.count_of(color) == used.motif.bands[i].weft.count(
      role => cloth.colors.get(used.role_for(role)) == some(color)
    )
  }
}

spec fn warp_before(numbers: [Int], end: Int, cloth: Cloth, color: Color) -> Int {
  numbers.sum(number => if cloth.pattern_at(number) < end {
    strip_warp(cloth, cloth.pattern_at(number), color)
  } else {
    0
  })
}

spec fn weft_before(numbers: [Int], end: Int, cloth: Cloth, color: Color) -> Int {
  numbers.sum(number => if cloth.pattern_at(number) < end {
    strip_weft(cloth, cloth.pattern_at(number), color)
  } else {
    0
  })
}

proof fn one_more_pattern(numbers: [Int], pattern: Int, cloth: Cloth, color: Color) {
  spec alike = numbers.count(number => cloth.pattern_at(number) == pattern)
  claim warp_before(numbers, pattern + 1, cloth, color)
    == warp_before(numbers, pattern, cloth, color) + alike * strip_warp(cloth, pattern, color)
  claim weft_before(numbers, pattern + 1, cloth, color)
    == weft_before(numbers, pattern, cloth, color) + alike * strip_weft(cloth, pattern, color)

  if numbers.size > 0 {
    one_more_pattern(numbers[..numbers.size - 1], pattern, cloth, color)
  }
}
