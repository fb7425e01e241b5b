// Plans the long warps on which a weaver weaves several strips end to end.
import json { Json }
import ./cloth { Cloth, WarpStripe }
import ./plan { Piece }
import ./refusal { Refusal }
import ./template { Loom }
import ./yarn { Picks, Yarn }

pub type MaxCm = Int where 1 <= it <= 100_000

pub data WarpPlan { warps: List<PlannedWarp>, yarn: List<Yarn> }
pub WarpPlan is Json

pub data PlannedWarp {
  warp: List<WarpStripe>,
  length_cm: Int,
  strips: List<PlacedStrip>,
  yarn: List<Yarn>,
}

// Rows are counted from 1 along the warp. `same_as` is the plan's lowest strip that's woven just as
// this one is.
pub data PlacedStrip { strip: Int, first_row: Int, last_row: Int, same_as: Int }

// The strips that share one warp.
data Group { stripes: List<WarpStripe>, numbers: List<Int> }

// Pass the numbers in ascending order.
pub fn for_strips(cloth: Cloth, numbers: [Int], max_cm: MaxCm) -> WarpPlan {
  require every number in numbers { cloth.has_strip(number) }

  rows = cloth.plan.rows()
  alone_cm = length_for(1, rows, cloth.loom)
  if not numbers.is_empty() and alone_cm > max_cm { fail Refusal.warp_too_short(alone_cm) }

  picks = Picks.of(cloth)
  same_as = lowest_alike(cloth, numbers)
  warps = share_out(cloth, numbers, max_cm).map(group => {
    length_cm = length_for(group.numbers.size, rows, cloth.loom)
    PlannedWarp {
      warp: group.stripes,
      length_cm,
      strips: end_to_end(group.numbers, rows, same_as),
      yarn: yarn.for_warp(group.stripes, length_cm, cloth, group.numbers, picks),
    }
  })

  total = yarn.total(warps.map(warp => warp.yarn[..]))
  WarpPlan { warps, yarn: total }
}

// Each strip joins the latest warp with its colors if there's room, and else starts a new one.
fn share_out(cloth: Cloth, numbers: [Int], max_cm: MaxCm) -> List<Group> {
  rows = cloth.plan.rows()
  var groups = List<Group>()
  for number in numbers {
    stripes = joined(cloth.warp_of(number))
    if groups.find_last_where(group => group.stripes == stripes) is some(latest)
        and length_for(groups[latest].numbers.size + 1, rows, cloth.loom) <= max_cm {
      groups[latest].numbers.push(number)
    } else {
      groups.push(Group { stripes, numbers: [number] })
    }
  }

  groups
}

// Joins neighbors of one color, so that two warps are equal if they're the same end for end.
fn joined(stripes: [WarpStripe]) -> List<WarpStripe> {
  var wider = List<WarpStripe>()
  for stripe in stripes {
    if wider.last() is some(last) and last.color == stripe.color {
      wider[wider.size - 1].ends += stripe.ends
    } else {
      wider.push(stripe)
    }
  }

  wider
}

// In whole centimeters: the strips, the waste once, and the allowance on both.
fn length_for(strips: Size, rows: Size, loom: Loom) -> Int {
  with_waste = strips * rows + loom.warp_waste_cm * loom.rows_per_cm
  (with_waste * (100 + loom.allowance_percent)).ceil_div(100 * loom.rows_per_cm)
}

fn end_to_end(numbers: [Int], rows: Size, same_as: Map<Int, Int>) -> List<PlacedStrip> {
  List.filled_by(numbers.size, i => PlacedStrip {
    strip: numbers[i],
    first_row: i * rows + 1,
    last_row: (i + 1) * rows,
    same_as: same_as[numbers[i]],
  })
}

// For each of these strips, the first of them that has the same warp and blocks.
fn lowest_alike(cloth: Cloth, numbers: [Int]) -> Map<Int, Int> {
  patterns = first_with_same_blocks(cloth)
  firsts = first_equals(
    numbers.map(number => (joined(cloth.warp_of(number)), patterns[cloth.pattern_of(number)]))
  )
  Map.of_pairs(List.filled_by(numbers.size, i => (numbers[i], numbers[firsts[i]])))
}

// For each pattern, the first whose instructions have the same blocks. A strip may have 60,000 of
// those, so this compares the border and one repeat. Two figures give the same blocks if they're
// one motif in the same colors, whatever their roles are called.
fn first_with_same_blocks(cloth: Cloth) -> List<Size> {
  plan = cloth.plan
  figures =
    first_equals(List.filled_by(plan.figures.size, i => (plan.figures[i].name, cloth.bands_of(i))))
  first_equals(plan.patterns.map(pattern => {
    pattern.sections.map(pieces => pieces.map(piece => Piece {
      ..piece,
      figure: figures[piece.figure],
    }))
  }))
}

// For each item, the index of the first that equals it.
fn first_equals<T: Equal>(items: [T]) -> List<Size> {
  items.map(item => items.find(item) else panic("an item equals itself"))
}
