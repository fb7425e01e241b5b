// Why the picks and ends that a weaver is sent are the ones that the yarn was counted from.
part of instructions

proof fn steps_have_the_picks(steps: [Step], pieces: [Piece], cloth: Cloth, color: Color) {
  require tell(steps, pieces, cloth)
  claim picks_told(steps, color) == yarn.picks_in(pieces, cloth, color)

  if steps.size > 0 {
    last = steps.size - 1
    steps_have_the_picks(steps[..last], pieces[..last], cloth, color)
    yarn.same_picks(steps[last].unit(), cloth, pieces[last].figure, color)
    prove picks_shown(steps[last].bands, color) == picks_shown(steps[last].unit(), color)
    prove steps[last].bands.sum(band => band.rows) == steps[last].unit().sum(band => band.rows)
    prove steps[last].unit().map(band => band.rows)
      == cloth.plan.figures[pieces[last].figure].motif.bands.map(band => Int(band.rows))
    prove steps[last].bands.sum(band => band.rows)
      == cloth.plan.figures[pieces[last].figure].motif.bands.sum(band => Int(band.rows))
    prove steps[last].times == cloth.plan.units_of(pieces[last])
  }
}

proof fn stripes_have_the_ends(shown: [WarpStripe], cloth: Cloth, number: Int, color: Color) {
  require is_dyed_warp(shown, cloth.stripes_at(number), cloth.colors)
  claim ends_told(shown, color)
    == yarn.ends_in(cloth.plan.patterns[cloth.pattern_at(number)].warp, cloth.colors, color)

  prove ends_told(shown, color) == yarn.ends_in(cloth.stripes_at(number), cloth.colors, color)
}

proof fn needed_is_enough(picks: Int, ends: Int, rows: Int, loom: Loom) {
  claim yarn.weft_needed(picks, loom) * 1_000 * 100
    >= picks * loom.strip_width_mm * (100 + loom.allowance_percent)
  claim yarn.own_warp_needed(ends, rows, loom) * (100 * loom.rows_per_cm) * 100
    >= ends * (rows + loom.warp_waste_cm * loom.rows_per_cm) * (100 + loom.allowance_percent)
}
