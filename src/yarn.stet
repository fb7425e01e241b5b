// Yarn estimates. Each strip's are rounded up to whole meters, and a total is the sum of its
// strips', so an order's total covers what all of its weavers fetch. Only `for_shared_warp` counts
// strips together.
part proofs/yarn

import json { Json }
import ./cloth { Cloth, WarpStripe, WeftBand, is_dyed_weft }
import ./names { Color }
import ./palette { Colors }
import ./plan { Piece }
import ./template { Loom, Stripe }

pub data Yarn { color: Color, warp_m: Int = 0, weft_m: Int = 0, total_m: Int = 0 }
pub Yarn is Json

// The yarn for these strips, in order of color.
pub fn for_own_warps(cloth: Cloth, numbers: [Int]) -> List<Yarn> {
  require every number in numbers { cloth.has_strip(number) }
  claim is_yarn_for_own_warps(result, cloth, numbers)

  rows = cloth.plan.rows()
  var totals = Totals()
  for pattern in 0..cloth.plan.patterns.size {
    invariant is_keyed(totals)
    invariant every color: Color {
      warp_in(totals, color) == warp_before(numbers, pattern, cloth, color)
        and weft_in(totals, color) == weft_before(numbers, pattern, cloth, color)
    }

    alike = numbers.count(number => cloth.pattern_of(number) == pattern)
    prove alike == numbers.count(number => cloth.pattern_at(number) == pattern)
    if alike > 0 {
      add_own_warps(edit totals, own_warp_ends(cloth, pattern), rows, cloth.loom, alike)
      add_weft(edit totals, picks_by_color(cloth, pattern), cloth.loom, alike)
    }

    prove every color: Color {
      warp_in(totals, color) == warp_before(numbers, pattern + 1, cloth, color)
        and weft_in(totals, color) == weft_before(numbers, pattern + 1, cloth, color)
    } by {
      one_more_pattern(numbers, pattern, cloth, color)
    }
  }

  listed(totals)
}

pub fn for_cloth(cloth: Cloth) -> List<Yarn> {
  claim is_yarn_for_own_warps(result, cloth, range_list(1, cloth.strip_count + 1))

  for_own_warps(cloth, List.filled_by(cloth.strip_count, i => Int(i + 1)))
}

// The picks in a strip of each of a cloth's patterns. They're slow to count again for every warp.
pub type Picks { by_pattern: List<Counts> }

pub fn Picks.of(cloth: Cloth) -> Picks {
  claim result.are_of(cloth)

  Picks { by_pattern: List.filled_by(cloth.plan.patterns.size, i => picks_by_color(cloth, i)) }
}

// The yarn to lay one warp and weave these strips on it. Its length has the waste and the
// allowance.
pub fn for_shared_warp(
  stripes: [WarpStripe],
  length_cm: Size,
  cloth: Cloth,
  numbers: [Int],
  picks: Picks,
) -> List<Yarn> {
  require every number in numbers { cloth.has_strip(number) }
  proved require picks.are_of(cloth)
  claim is_yarn_for_shared_warp(result, stripes, length_cm, cloth, numbers)

  var totals = shared_warp_totals(stripes, length_cm)
  for pattern, counts in picks.by_pattern {
    invariant is_keyed(totals)
    invariant every color: Color {
      warp_in(totals, color) == shared_warp_needed(ends_shown(stripes, color), length_cm)
        and weft_in(totals, color) == weft_before(numbers, pattern, cloth, color)
    }

    alike = numbers.count(number => cloth.pattern_of(number) == pattern)
    prove alike == numbers.count(number => cloth.pattern_at(number) == pattern)
    if alike > 0 { add_weft(edit totals, counts, cloth.loom, alike) }
    prove every color: Color {
      weft_in(totals, color) == weft_before(numbers, pattern + 1, cloth, color)
    } by {
      one_more_pattern(numbers, pattern, cloth, color)
    }
  }

  listed(totals)
}

fn shared_warp_totals(stripes: [WarpStripe], length_cm: Size) -> Totals {
  claim is_keyed(result)
  claim every color: Color {
    warp_in(result, color) == shared_warp_needed(ends_shown(stripes, color), length_cm)
      and weft_in(result, color) == 0
  }

  var totals = Totals()
  counts = shared_warp_ends(stripes)
  for color, ends in counts {
    invariant every other: Color {
      warp_in(totals, other)
        == if _rest.has(other) { 0 } else { shared_warp_needed(count_in(counts, other), length_cm) }
    }

    totals[color] = Yarn { color, warp_m: (ends * length_cm).ceil_div(100) }
  }

  totals
}

fn shared_warp_ends(stripes: [WarpStripe]) -> Counts {
  claim every color: Color { count_in(result, color) == ends_shown(stripes, color) }

  var ends = Counts()
  for i, stripe in stripes {
    invariant every color: Color { count_in(ends, color) == ends_shown(stripes[..i], color) }

    ends.get_or_insert(stripe.color, 0) += stripe.ends
  }

  ends
}

pub fn total(lists: [[Yarn]]) -> List<Yarn> {
  claim is_total_of(result, lists)

  var totals = Totals()
  for list in lists { add_all(edit totals, list) }
  listed(totals)
}

fn add_all(edit totals: Totals, list: [Yarn]) {
  proved require is_keyed(totals)
  claim is_keyed(totals)
  claim every color: Color {
    warp_in(totals, color) == warp_in(old totals, color) + warp_listed(list, color)
      and weft_in(totals, color) == weft_in(old totals, color) + weft_listed(list, color)
  }

  for i, yarn in list {
    invariant is_keyed(totals)
    invariant every color: Color {
      warp_in(totals, color) == warp_in(old totals, color) + warp_listed(list[..i], color)
        and weft_in(totals, color) == weft_in(old totals, color) + weft_listed(list[..i], color)
    }

    edit sum = totals.get_or_insert(yarn.color, Yarn { color: yarn.color })
    sum.warp_m += yarn.warp_m
    sum.weft_m += yarn.weft_m
  }
}

type Counts = Map<Color, Size>
type Totals = Map<Color, Yarn>

fn add_own_warps(edit totals: Totals, counts: Counts, rows: Size, loom: Loom, strips: Size) {
  claim if is_keyed(old totals) { is_keyed(totals) }
  claim every color: Color {
    warp_in(totals, color)
        == warp_in(old totals, color)
          + strips * own_warp_needed(count_in(counts, color), rows, loom)
      and weft_in(totals, color) == weft_in(old totals, color)
  }

  for color, ends in counts {
    totals.get_or_insert(color, Yarn { color }).warp_m += strips * own_warp_meters(ends, rows, loom)
  }
}

fn add_weft(edit totals: Totals, counts: Counts, loom: Loom, strips: Size) {
  claim if is_keyed(old totals) { is_keyed(totals) }
  claim every color: Color {
    weft_in(totals, color)
        == weft_in(old totals, color) + strips * weft_needed(count_in(counts, color), loom)
      and warp_in(totals, color) == warp_in(old totals, color)
  }

  for color, picks in counts {
    totals.get_or_insert(color, Yarn { color }).weft_m += strips * weft_meters(picks, loom)
  }
}

fn listed(totals: Totals) -> List<Yarn> {
  proved require is_keyed(totals)
  claim every color: Color {
    warp_listed(result, color) == warp_in(totals, color)
      and weft_listed(result, color) == weft_in(totals, color)
  }

  claim every yarn in result { yarn.total_m == yarn.warp_m + yarn.weft_m }

  list = totals.values().map(yarn => Yarn { ..yarn, total_m: yarn.warp_m + yarn.weft_m })
  prove every color: Color {
    warp_listed(list, color) == warp_in(totals, color)
      and weft_listed(list, color) == weft_in(totals, color)
  } by {
    map_sum_without(totals.entry_list(), color, entry => if entry.key == color {
      entry.value.warp_m
    } else {
      0
    })

    map_sum_without(totals.entry_list(), color, entry => if entry.key == color {
      entry.value.weft_m
    } else {
      0
    })

    prove warp_listed(list, color)
      == totals.entry_list().sum(entry => if entry.key == color { entry.value.warp_m } else { 0 })
    prove weft_listed(list, color)
      == totals.entry_list().sum(entry => if entry.key == color { entry.value.weft_m } else { 0 })
  }

  list.sorted_by(yarn => yarn.color)
}

fn own_warp_ends(cloth: Cloth, pattern: Size) -> Counts {
  claim every color: Color {
    count_in(result, color) == ends_in(cloth.plan.patterns[pattern].warp, cloth.colors, color)
  }

  var ends = Counts()
  for stripe in cloth.plan.patterns[pattern].warp {
    ends.get_or_insert(cloth.color_of(stripe.role), 0) += stripe.ends
  }

  ends
}

fn picks_by_color(cloth: Cloth, pattern: Size) -> Counts {
  require pattern < cloth.plan.patterns.size
  claim every color: Color {
    count_in(result, color)
      == picks_in(cloth.plan.pieces_in(cloth.plan.patterns[pattern]), cloth, color)
  }

  spec pieces = cloth.plan.pieces_in(cloth.plan.patterns[pattern])
  var picks = Counts()
  for figure, units in cloth.plan.units_by_figure(pattern) {
    invariant every color: Color {
      count_in(picks, color) == picks_before(pieces, figure, cloth, color)
    }

    if units > 0 {
      bands = cloth.bands_of(figure)
      prove every color: Color {
        picks_shown(bands, color) == unit_picks(cloth, figure, color)
      } by {
        same_picks(bands, cloth, figure, color)
      }

      add_picks(edit picks, bands, units)
    }

    prove every color: Color {
      count_in(picks, color) == picks_before(pieces, figure + 1, cloth, color)
    } by {
      one_more_figure(pieces, figure, cloth, color)
    }
  }

  picks
}

fn add_picks(edit picks: Counts, bands: [WeftBand], units: Size) {
  claim every color: Color {
    count_in(picks, color) == count_in(old picks, color) + units * picks_shown(bands, color)
  }

  for i, band in bands {
    invariant every other: Color {
      count_in(picks, other) == count_in(old picks, other) + units * picks_shown(bands[..i], other)
    }

    for j, color in band.colors {
      invariant every other: Color {
        count_in(picks, other)
          == count_in(old picks, other)
            + units * picks_shown(bands[..i], other)
            + units * band.rows * band.colors[..j].count_of(other)
      }

      picks.get_or_insert(color, 0) += units * band.rows
    }
  }
}

// Each end runs the length of the strip, and of the waste.
fn own_warp_meters(ends: Size, rows: Size, loom: Loom) -> Int {
  claim result == own_warp_needed(ends, rows, loom)

  meters(ends * (rows + loom.warp_waste_cm * loom.rows_per_cm), 100 * loom.rows_per_cm, loom)
}

// Each pick crosses the strip once.
fn weft_meters(picks: Size, loom: Loom) -> Int {
  claim result == weft_needed(picks, loom)

  meters(picks * loom.strip_width_mm, 1_000, loom)
}

// Adds the allowance to a length, and rounds it up.
fn meters(length: Size, per_meter: Size, loom: Loom) -> Int {
  require per_meter >= 1
  claim (result - 1) * per_meter * 100
    < length * (100 + loom.allowance_percent)
    <= result * per_meter * 100

  (length * (100 + loom.allowance_percent)).ceil_div(100 * per_meter)
}

// The rest says what the strips take, for the claims above.

// In each color and direction, the list has the sum of what these strips need.
pub spec fn is_yarn_for_own_warps(list: [Yarn], cloth: Cloth, numbers: [Int]) -> Bool {
  list.all(yarn => yarn.total_m == yarn.warp_m + yarn.weft_m) and every color: Color {
    warp_listed(list, color)
        == numbers.sum(number => strip_warp(cloth, cloth.pattern_at(number), color))
      and weft_listed(list, color)
        == numbers.sum(number => strip_weft(cloth, cloth.pattern_at(number), color))
  }
}

// Each end runs the warp's whole length, and the weft is the sum of the strips'.
pub spec fn is_yarn_for_shared_warp(
  list: [Yarn],
  stripes: [WarpStripe],
  length_cm: Int,
  cloth: Cloth,
  numbers: [Int],
) -> Bool {
  list.all(yarn => yarn.total_m == yarn.warp_m + yarn.weft_m) and every color: Color {
    warp_listed(list, color) == shared_warp_needed(ends_shown(stripes, color), length_cm)
      and weft_listed(list, color)
        == numbers.sum(number => strip_weft(cloth, cloth.pattern_at(number), color))
  }
}

pub spec fn is_total_of(list: [Yarn], parts: [[Yarn]]) -> Bool {
  list.all(yarn => yarn.total_m == yarn.warp_m + yarn.weft_m) and every color: Color {
    warp_listed(list, color) == parts.sum(part => warp_listed(part, color))
      and weft_listed(list, color) == parts.sum(part => weft_listed(part, color))
  }
}

pub spec fn shared_warp_needed(ends: Int, length_cm: Int) -> Int {
  claim 100 * (result - 1) < ends * length_cm <= 100 * result

  (ends * length_cm).ceil_div(100)
}

pub spec fn ends_shown(warp: [WarpStripe], color: Color) -> Int {
  warp.sum(stripe => if stripe.color == color { stripe.ends } else { 0 })
}

pub spec fn warp_listed(list: [Yarn], color: Color) -> Int {
  list.sum(yarn => if yarn.color == color { yarn.warp_m } else { 0 })
}

pub spec fn weft_listed(list: [Yarn], color: Color) -> Int {
  list.sum(yarn => if yarn.color == color { yarn.weft_m } else { 0 })
}

// The meters for one strip, from its own stripes and blocks.
pub spec fn strip_warp(cloth: Cloth, pattern: Int, color: Color) -> Int {
  warp = cloth.plan.patterns.get(pattern)?.warp else return 0
  own_warp_needed(ends_in(warp, cloth.colors, color), cloth.plan.heights().sum(), cloth.loom)
}

pub spec fn strip_weft(cloth: Cloth, pattern: Int, color: Color) -> Int {
  found = cloth.plan.patterns.get(pattern) else return 0
  weft_needed(picks_in(cloth.plan.pieces_in(found), cloth, color), cloth.loom)
}

// With the waste and the allowance, and rounded up.
pub spec fn own_warp_needed(ends: Int, rows: Int, loom: Loom) -> Int {
  (ends * (rows + loom.warp_waste_cm * loom.rows_per_cm) * (100 + loom.allowance_percent)).ceil_div(
    10_000 * loom.rows_per_cm
  )
}

pub spec fn weft_needed(picks: Int, loom: Loom) -> Int {
  (picks * loom.strip_width_mm * (100 + loom.allowance_percent)).ceil_div(100_000)
}

pub spec fn ends_in(warp: [Stripe], colors: Colors, color: Color) -> Int {
  warp.sum(stripe => if colors.get(stripe.role) == some(color) { Int(stripe.ends) } else { 0 })
}

pub spec fn picks_in(pieces: [Piece], cloth: Cloth, color: Color) -> Int {
  pieces.sum(piece => cloth.plan.units_of(piece) * unit_picks(cloth, piece.figure, color))
}

pub spec fn unit_picks(cloth: Cloth, index: Int, color: Color) -> Int {
  figure = cloth.plan.figures.get(index) else return 0
  figure.motif.bands.sum(
    band => band.rows
      * band.weft.count(role => cloth.colors.get(figure.role_for(role)) == some(color))
  )
}

// Each row of a band takes one pick of each of its colors.
pub spec fn picks_shown(bands: [WeftBand], color: Color) -> Int {
  bands.sum(band => band.rows * band.colors.count_of(color))
}
