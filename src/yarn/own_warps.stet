// The yarn to weave each strip on a warp of its own, with its own waste. Each strip's is rounded up
// to whole meters, and a total is the sum of its strips', so an order's covers its weavers'
// worksheets.
part of yarn

// The yarn for these strips, in order of color.
pub fn for_own_warps(cloth: Cloth, numbers: [Int]) -> List<Yarn> {
  require every number in numbers { cloth.has_strip(number) }
  claim is_yarn_for_own_warps(result, cloth, numbers)

  rows = cloth.plan.rows()
  var totals = Totals()
  for pattern in 0..cloth.plan.patterns.size {
    invariant is_keyed(totals)
    invariant every color: Color {
      warp_in(totals, color) == warp_before(numbers, pattern, cloth, color)
        and weft_in(totals, color) == weft_before(numbers, pattern, cloth, color)
    }

    alike = numbers.count(number => cloth.pattern_of(number) == pattern)
    prove alike == numbers.count(number => cloth.pattern_at(number) == pattern)
    if alike > 0 {
      add_own_warps(edit totals, own_warp_ends(cloth, pattern), rows, cloth.loom, alike)
      add_weft(edit totals, picks_by_color(cloth, pattern), cloth.loom, alike)
    }

    prove every color: Color {
      warp_in(totals, color) == warp_before(numbers, pattern + 1, cloth, color)
        and weft_in(totals, color) == weft_before(numbers, pattern + 1, cloth, color)
    } by {
      one_more_pattern(numbers, pattern, cloth, color)
    }
  }

  listed(totals)
}

pub fn for_cloth(cloth: Cloth) -> List<Yarn> {
  claim is_yarn_for_own_warps(result, cloth, range_list(1, cloth.strip_count + 1))

  for_own_warps(cloth, List.filled_by(cloth.strip_count, i => Int(i + 1)))
}

fn add_own_warps(edit totals: Totals, counts: Counts, rows: Size, loom: Loom, strips: Size) {
  claim if is_keyed(old totals) { is_keyed(totals) }
  claim every color: Color {
    warp_in(totals, color)
        == warp_in(old totals, color)
          + strips * own_warp_needed(count_in(counts, color), rows, loom)
      and weft_in(totals, color) == weft_in(old totals, color)
  }

  for color, ends in counts {
    totals.get_or_insert(color, Yarn { color }).warp_m += strips * own_warp_meters(ends, rows, loom)
  }
}

fn own_warp_ends(cloth: Cloth, pattern: Size) -> Counts {
  claim every color: Color {
    count_in(result, color) == ends_in(cloth.plan.patterns[pattern].warp, cloth.colors, color)
  }

  var ends = Counts()
  for stripe in cloth.plan.patterns[pattern].warp {
    ends.get_or_insert(cloth.color_of(stripe.role), 0) += stripe.ends
  }

  ends
}

// Each end runs the length of the strip, and of the waste.
fn own_warp_meters(ends: Size, rows: Size, loom: Loom) -> Int {
  claim result == own_warp_needed(ends, rows, loom)

  meters(ends * (rows + loom.warp_waste_cm * loom.rows_per_cm), 100 * loom.rows_per_cm, loom)
}

// The rest says what such strips take, for the claims above.

// In each color and direction, the list has the sum of what these strips need.
pub spec fn is_yarn_for_own_warps(list: [Yarn], cloth: Cloth, numbers: [Int]) -> Bool {
  list.all(yarn => yarn.total_m == yarn.warp_m + yarn.weft_m) and every color: Color {
    warp_listed(list, color)
        == numbers.sum(number => strip_warp(cloth, cloth.pattern_at(number), color))
      and weft_listed(list, color)
        == numbers.sum(number => strip_weft(cloth, cloth.pattern_at(number), color))
  }
}

// The meters for one strip, from its own stripes.
pub spec fn strip_warp(cloth: Cloth, pattern: Int, color: Color) -> Int {
  warp = cloth.plan.patterns.get(pattern)?.warp else return 0
  own_warp_needed(ends_in(warp, cloth.colors, color), cloth.plan.heights().sum(), cloth.loom)
}

// With the waste and the allowance, and rounded up.
pub spec fn own_warp_needed(ends: Int, rows: Int, loom: Loom) -> Int {
  (ends * (rows + loom.warp_waste_cm * loom.rows_per_cm) * (100 + loom.allowance_percent)).ceil_div(
    10_000 * loom.rows_per_cm
  )
}

pub spec fn ends_in(warp: [Stripe], colors: Colors, color: Color) -> Int {
  warp.sum(stripe => if colors.get(stripe.role) == some(color) { Int(stripe.ends) } else { 0 })
}
