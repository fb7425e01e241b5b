// Plans the long warps on which a weaver weaves several strips end to end.
import json { Json }
import ./cloth { Cloth, WarpStripe }
import ./names { Color }
import ./palette { Colors }
import ./plan { Piece }
import ./refusal { Refusal }
import ./template { Loom, Stripe }
import ./yarn { Picks, Yarn }

pub type MaxCm = Int where 1 <= it <= 100_000

pub data WarpPlan { warps: List<PlannedWarp>, yarn: List<Yarn> }
pub WarpPlan is Json

pub data PlannedWarp {
  warp: List<WarpStripe>,
  length_cm: Int,
  strips: List<PlacedStrip>,
  yarn: List<Yarn>,
}

// Rows are counted from 1 along the warp. `same_as` is the plan's lowest strip that's woven just as
// this one is.
pub data PlacedStrip { strip: Int, first_row: Int, last_row: Int, same_as: Int }

// The strips that share one warp.
data Group { stripes: List<WarpStripe>, numbers: List<Int> }

// Pass the numbers in ascending order.
pub fn for_strips(cloth: Cloth, numbers: [Int], max_cm: MaxCm) -> WarpPlan {
  require every number in numbers { cloth.has_strip(number) }
  claim if succeeds { result.is_for(cloth, numbers, max_cm) }

  // It's refused just if a strip alone doesn't fit, and then says the least length that would do.
  claim succeeds
    == (numbers.size == 0 or has_room(max_cm, 1, cloth.plan.heights().sum(), cloth.loom))
  claim if fails :warp_too_short(cm) {
    is_length_for(cm, 1, cloth.plan.heights().sum(), cloth.loom)
  }

  rows = cloth.plan.rows()
  alone_cm = length_for(1, rows, cloth.loom)
  if not numbers.is_empty() and alone_cm > max_cm { fail Refusal.warp_too_short(alone_cm) }

  picks = Picks.of(cloth)
  same_as = lowest_alike(cloth, numbers)
  groups = share_out(cloth, numbers, rows, max_cm)
  var warps = List<PlannedWarp>()
  for i, group in groups {
    invariant every number: Int {
      warps.sum(warp => warp.numbers().count_of(number))
        == groups[..i].sum(done => done.numbers.count_of(number))
    }

    warps.push(lay_out(group, cloth, rows, picks, same_as))
  }

  total = yarn.total(warps.map(warp => warp.yarn[..]))
  WarpPlan { warps, yarn: total }
}

// Each strip joins the latest warp with its colors if there's room, and else starts a new one.
fn share_out(cloth: Cloth, numbers: [Int], rows: Size, max_cm: MaxCm) -> List<Group> {
  require every number in numbers { cloth.has_strip(number) }
  proved require numbers.size == 0 or has_room(max_cm, 1, rows, cloth.loom)
  claim every number: Int {
    result.sum(group => group.numbers.count_of(number)) == numbers.count_of(number)
  }

  claim every group in result { has_room(max_cm, group.numbers.size, rows, cloth.loom) }
  claim every group in result { has_colors_of(group.stripes, group.numbers, cloth) }

  var groups = List<Group>()
  for i, number in numbers {
    invariant every other: Int {
      groups.sum(group => group.numbers.count_of(other)) == numbers[..i].count_of(other)
    }

    // Every warp so far is short enough, and has its strips' colors.
    invariant every group in groups { has_room(max_cm, group.numbers.size, rows, cloth.loom) }
    invariant every group in groups { has_colors_of(group.stripes, group.numbers, cloth) }

    stripes = joined_warp(cloth, number)
    if groups.find_last_where(group => group.stripes == stripes) is some(latest)
        and length_for(groups[latest].numbers.size + 1, rows, cloth.loom) <= max_cm {
      groups[latest].numbers.push(number)
    } else {
      groups.push(Group { stripes, numbers: [number] })
    }
  }

  groups
}

// A strip's warp with neighbors of one color joined, so that two are equal if they're the same end
// for end.
fn joined_warp(cloth: Cloth, number: Int) -> List<WarpStripe> {
  claim ends_of(result) == ends_designed(cloth.stripes_at(number), cloth.colors)

  var joined = List<WarpStripe>()
  for stripe in cloth.warp_of(number) {
    invariant every done in joined { done.ends > 0 }

    add_stripe(edit joined, stripe)
  }

  joined
}

fn add_stripe(edit warp: List<WarpStripe>, stripe: WarpStripe) {
  proved require stripe.ends > 0 and every done in warp { done.ends > 0 }
  claim every done in warp { done.ends > 0 }
  claim ends_of(warp) == ends_of(old warp) + run_of(some(stripe.color), stripe.ends)

  if warp.last() is some(last) and last.color == stripe.color {
    warp[warp.size - 1].ends += stripe.ends
    prove warp == (old warp)[..warp.size - 1] + [warp[warp.size - 1]]
  } else {
    warp.push(stripe)
  }
}

// In whole centimeters: the strips, the waste once, and the allowance on both.
fn length_for(strips: Size, rows: Size, loom: Loom) -> Int {
  claim is_length_for(result, strips, rows, loom)
  claim every cm: Int { (result <= cm) == has_room(cm, strips, rows, loom) }

  with_waste = strips * rows + loom.warp_waste_cm * loom.rows_per_cm
  (with_waste * (100 + loom.allowance_percent)).ceil_div(100 * loom.rows_per_cm)
}

fn lay_out(
  group: Group,
  cloth: Cloth,
  rows: Size,
  picks: Picks,
  same_as: Map<Int, Int>,
) -> PlannedWarp {
  proved require rows == cloth.plan.heights().sum() and picks.are_of(cloth)
  proved require has_colors_of(group.stripes, group.numbers, cloth)
  claim result.numbers() == group.numbers and result.suits_its_strips(cloth)
  claim every cm: Int {
    (result.length_cm <= cm) == has_room(cm, group.numbers.size, rows, cloth.loom)
  }

  Group { stripes, numbers } = group
  length_cm = length_for(numbers.size, rows, cloth.loom)
  strips = List.filled_by(numbers.size, i => PlacedStrip {
    strip: numbers[i],
    first_row: i * rows + 1,
    last_row: (i + 1) * rows,
    same_as: same_as[numbers[i]],
  })

  PlannedWarp {
    warp: stripes,
    length_cm,
    strips,
    yarn: yarn.for_shared_warp(stripes, length_cm, cloth, numbers, picks),
  }
}

// For each of these strips, the first of them that has the same warp and blocks.
fn lowest_alike(cloth: Cloth, numbers: [Int]) -> Map<Int, Int> {
  patterns = first_with_same_blocks(cloth)
  firsts = first_equals(
    numbers.map(number => (joined_warp(cloth, number), patterns[cloth.pattern_of(number)]))
  )
  Map.of_pairs(List.filled_by(numbers.size, i => (numbers[i], numbers[firsts[i]])))
}

// For each pattern, the first whose instructions have the same blocks. A strip may have 60,000 of
// those, so this compares the border and one repeat. Two figures give the same blocks if they're
// one motif in the same colors, whatever their roles are called.
fn first_with_same_blocks(cloth: Cloth) -> List<Size> {
  plan = cloth.plan
  figures =
    first_equals(List.filled_by(plan.figures.size, i => (plan.figures[i].name, cloth.bands_of(i))))
  first_equals(plan.patterns.map(pattern => {
    pattern.sections.map(pieces => pieces.map(piece => Piece {
      ..piece,
      figure: figures[piece.figure],
    }))
  }))
}

// For each item, the index of the first that equals it.
fn first_equals<T: Equal>(items: [T]) -> List<Size> {
  items.map(item => items.find(item) else panic("an item equals itself"))
}

// The rest says what a weaver needs of a plan, for the claims above. No strip is left out, planned
// twice or added.
pub spec fn WarpPlan.is_for(self, cloth: Cloth, numbers: [Int], max_cm: Int) -> Bool {
  (every number: Int {
    @warps.sum(warp => warp.numbers().count_of(number)) == numbers.count_of(number)
  })
    and @warps.all(warp => warp.length_cm <= max_cm and warp.suits_its_strips(cloth))
    and yarn.is_total_of(@yarn, @warps.map(warp => warp.yarn[..]))
}

spec fn PlannedWarp.suits_its_strips(self, cloth: Cloth) -> Bool {
  rows = cloth.plan.heights().sum()
  has_colors_of(@warp, @numbers(), cloth)
    and lie_end_to_end(@strips, rows)
    and is_length_for(@length_cm, @strips.size, rows, cloth.loom)
    and yarn.is_yarn_for_shared_warp(@yarn, @warp, @length_cm, cloth, @numbers())
}

spec fn PlannedWarp.numbers(self) -> [Int] { @strips.map(placed => placed.strip) }

// Each strip is whole, and starts on the row after the one before it.
spec fn lie_end_to_end(strips: [PlacedStrip], rows: Int) -> Bool {
  every i in 0..strips.size {
    strips[i].last_row - strips[i].first_row + 1 == rows
      and strips[i].first_row == if i == 0 { 1 } else { strips[i - 1].last_row + 1 }
  }
}

// Both sides are in hundredths of a row.
spec fn has_room(cm: Int, strips: Int, rows: Int, loom: Loom) -> Bool {
  cm * (100 * loom.rows_per_cm)
    >= (strips * rows + loom.warp_waste_cm * loom.rows_per_cm) * (100 + loom.allowance_percent)
}

spec fn is_length_for(cm: Int, strips: Int, rows: Int, loom: Loom) -> Bool {
  has_room(cm, strips, rows, loom) and not has_room(cm - 1, strips, rows, loom)
}

spec fn has_colors_of(warp: [WarpStripe], numbers: [Int], cloth: Cloth) -> Bool {
  every number in numbers {
    ends_of(warp) == ends_designed(cloth.stripes_at(number), cloth.colors)
  }
}

// The color of each end, from left to right.
spec fn ends_of(warp: [WarpStripe]) -> [Color?] {
  warp.flat_map(stripe => run_of(some(stripe.color), stripe.ends))
}

spec fn ends_designed(warp: [Stripe], colors: Colors) -> [Color?] {
  warp.flat_map(stripe => run_of(colors.get(stripe.role), stripe.ends))
}

spec fn run_of(color: Color?, ends: Int) -> [Color?] { range_list(0, ends).map(_ => color) }
