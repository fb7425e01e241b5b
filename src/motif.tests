import ./samples { one_band }

test "a block is whole units, within the limits" {
  expect one_band(8, 20, 50).lengths() == [24, 32, 40, 48]
  expect one_band(8, 24, 24).lengths() == [24]
}

test "the listed lengths are just those that are allowed" (unit: Rows, least: Rows, most: Rows) {
  motif = one_band(unit, least, most)
  lengths = Set.of(motif.lengths())
  for rows in 0..=max_block_rows + 1 { expect lengths.has(rows) == motif.allows(rows) }
}

test "limits that hold no whole unit are refused" {
  expect one_band(8, 9, 15).check_limits_and_fixed_roles() fails :no_whole_unit(8)
  expect one_band(8, 16, 8).check_limits_and_fixed_roles() fails :no_whole_unit(8)
  expect one_band(8, 9, 16).check_limits_and_fixed_roles() succeeds
}

test "a misspelled fixed role is refused" {
  motif = Motif { ..one_band(1, 1, 1), fixed_colors: Map.of_pairs([("gruond", "gold")]) }
  expect motif.check_limits_and_fixed_roles() fails :unknown_role("fixed_colors.gruond")
}
