// Yarn estimates. Each strip's are rounded up to whole meters, and a total is the sum of its
// strips', so an order's total covers what all of its weavers fetch.
import json { Json }
import ./cloth { Cloth }
import ./names { Color }
import ./template { Loom }

pub data Yarn { color: Color, warp_m: Int = 0, weft_m: Int = 0, total_m: Int = 0 }
pub Yarn is Json

// The yarn for these strips, in order of color.
pub fn for_strips(cloth: Cloth, numbers: [Int]) -> List<Yarn> {
  rows = cloth.plan.rows()
  var totals = Map<Color, Yarn>()
  for pattern, alike in numbers.group_by(number => cloth.pattern_of(number)) {
    for color, ends in ends_by_color(cloth, pattern) {
      totals.get_or_insert(color, Yarn { color }).warp_m += alike.size
        * warp_meters(ends, rows, cloth.loom)
    }

    for color, picks in picks_by_color(cloth, pattern) {
      totals.get_or_insert(color, Yarn { color }).weft_m += alike.size
        * weft_meters(picks, cloth.loom)
    }
  }

  totals.values()
    .map(yarn => Yarn { ..yarn, total_m: yarn.warp_m + yarn.weft_m })
    .sorted_by(yarn => yarn.color)
}

pub fn for_cloth(cloth: Cloth) -> List<Yarn> {
  for_strips(cloth, List.filled_by(cloth.strip_count, i => Int(i + 1)))
}

fn ends_by_color(cloth: Cloth, pattern: Size) -> Map<Color, Size> {
  var ends = Map<Color, Size>()
  for stripe in cloth.plan.patterns[pattern].warp {
    ends.get_or_insert(cloth.color_of(stripe.role), 0) += stripe.ends
  }

  ends
}

fn picks_by_color(cloth: Cloth, pattern: Size) -> Map<Color, Size> {
  var picks = Map<Color, Size>()
  for figure, units in cloth.plan.units_by_figure(pattern) {
    if units == 0 { continue }
    for band in cloth.bands_of(figure) {
      for color in band.colors { picks.get_or_insert(color, 0) += units * band.rows }
    }
  }

  picks
}

// Each end runs the length of the strip, and of the waste.
fn warp_meters(ends: Size, rows: Size, loom: Loom) -> Int {
  // There's enough for the rows and the waste. Both sides are lengths in rows.
  claim result * 100 * loom.rows_per_cm
    >= ends * rows + ends * loom.warp_waste_cm * loom.rows_per_cm

  meters(ends * (rows + loom.warp_waste_cm * loom.rows_per_cm), 100 * loom.rows_per_cm, loom)
}

// Each pick crosses the strip once.
fn weft_meters(picks: Size, loom: Loom) -> Int {
  claim result * 1_000 >= picks * loom.strip_width_mm

  meters(picks * loom.strip_width_mm, 1_000, loom)
}

// Adds the allowance to a length, and rounds it up.
fn meters(length: Size, per_meter: Size, loom: Loom) -> Int {
  require per_meter >= 1
  claim result * per_meter >= length
  claim (result - 1) * per_meter * 100
    < length * (100 + loom.allowance_percent)
    <= result * per_meter * 100

  (length * (100 + loom.allowance_percent)).ceil_div(100 * per_meter)
}
