// These tests compare a plan with a slow one that's made from each strip's instructions, as a
// weaver would by hand.
import ./design
import ./instructions { Instructions }
import ./motif { Band, Motif }
import ./names { Color, Name }
import ./order { Order }
import ./samples { order_of }
import ./template { Placement, Section, Sequence, Strip, Stripe, Template }

// There are few of everything, and two roles share a color, so that strips are often alike although
// they're written differently.
table Role | color: Str {
  ground   | "blue"
  shadow   | "blue"
  accent   | "red"
}

type MotifName = cane | reed

// The two motifs differ only in their names.
fn motif_named(_name: Str) -> Motif {
  Motif {
    bands: [Band { rows: 1, weft: ["ground"] }, Band { rows: 1, weft: ["shadow", "accent"] }],
    min_rows: 2,
    max_rows: 60,
  }
}

type OneOrTwo<T> = List<T> where 1 <= it.size <= 2
type Few = Int where 1 <= it <= 12

data BlockSketch { motif: MotifName, mirrored: Bool, ground: Role }

data StripSketch {
  is_split: Bool,
  has_border_turned: Bool,
  edge: Role,
  ground: Role,  // what it weaves in place of the body's ground
  offset: u8,
  mirrored: Bool,
}

data Sketch {
  body: OneOrTwo<OneOrTwo<BlockSketch>>,
  strips: [StripSketch; 3],
  symmetric: Bool,
  loom: Loom,
  length_cm: Few,
  count: Few,
}

fn BlockSketch.placement(self, ground: Role) -> Placement {
  role = if @ground is :ground { ground } else { @ground }
  Placement {
    motif: @motif.name,
    mirrored: @mirrored,
    roles: Map.of_pairs([("ground", role.name)]),
  }
}

fn StripSketch.sequence(self, body: [OneOrTwo<BlockSketch>]) -> Sequence {
  middle: List<Stripe> = if @is_split {
    [Stripe { role: "ground", ends: 3 }, Stripe { role: "shadow", ends: 4 }]
  } else {
    [Stripe { role: "ground", ends: 7 }]
  }

  Sequence {
    warp: middle + [Stripe { role: @edge.name, ends: 2 }, Stripe { role: "ground", ends: 1 }],
    border: [Section { blocks: [Placement { motif: "cane", mirrored: @has_border_turned }] }],
    body: body.map(blocks => Section { blocks: blocks.map(block => block.placement(@ground)) }),
  }
}

fn Sketch.order(self) -> Order {
  var sequences = Map<Name, Sequence>(), strips = List<Strip>()
  for i, strip in @strips {
    sequences["s{i}"] = strip.sequence(@body)
    strips.push(Strip { sequence: "s{i}", offset: strip.offset, mirrored: strip.mirrored })
  }

  template = Template { loom: @loom, tolerance_cm: 100, sequences, strips, symmetric: @symmetric }
  colors = Map.of(Role.all, role => (Name(role.name), Color(role.color)))
  width_cm = min(@count * @loom.strip_width_mm / 10, 1_000)
  cloth = Cloth(design.resolve(template, motif_named), @length_cm, width_cm, colors)
  order_of(cloth, @length_cm, width_cm)
}

fn each_end(warp: [WarpStripe]) -> List<Color> {
  warp.flat_map(stripe => List.filled(stripe.ends, stripe.color))
}

fn cm_by_hand(strips: [Instructions], loom: Loom) -> Int {
  rows = strips.sum(told => told.rows) + loom.warp_waste_cm * loom.rows_per_cm
  var cm = 0
  while 100 * cm * loom.rows_per_cm < 100 * rows + loom.allowance_percent * rows { cm += 1 }
  cm
}

fn added_up(parts: [Yarn]) -> List<Yarn> {
  sums = parts.group_by(part => part.color).map((color, own) => {
    (warp_m, weft_m) = (own.sum(part => part.warp_m), own.sum(part => part.weft_m))
    Yarn { color, warp_m, weft_m, total_m: warp_m + weft_m }
  })

  sums.sorted_by(sum => sum.color)
}

fn warp_by_hand(own: [Instructions], all: [Instructions], loom: Loom) -> PlannedWarp {
  (ends, length_cm) = (each_end(own[0].warp), cm_by_hand(own, loom))
  var parts = ends
    .group_by(color => color)
    .map((color, same) => Yarn { color, warp_m: (same.size * length_cm + 99) / 100 })
  var strips = List<PlacedStrip>(), woven = 0
  for told in own {
    alike = all.filter(other => each_end(other.warp) == ends and other.blocks == told.blocks)
    strips.push(PlacedStrip {
      strip: told.strip,
      first_row: woven + 1,
      last_row: woven + told.rows,
      same_as: alike[0].strip,
    })

    woven += told.rows
    parts += told.yarn.map(part => Yarn { ..part, warp_m: 0 })
  }

  warp = ends.chunks_by(color => color).map(run => WarpStripe { color: run[0], ends: run.size })
  PlannedWarp { warp, length_cm, strips, yarn: added_up(parts) }
}

fn plan_by_hand(all: [Instructions], loom: Loom, max_cm: Int) -> WarpPlan {
  var piles = List<List<Instructions>>(), latest = Map<List<Color>, Size>()
  for told in all {
    ends = each_end(told.warp)
    if not latest.has(ends) or cm_by_hand(piles[latest[ends]] + [told], loom) > max_cm {
      latest[ends] = piles.size
      piles.push([])
    }

    piles[latest[ends]].push(told)
  }

  warps = piles.map(own => warp_by_hand(own, all, loom))
  WarpPlan { warps, yarn: added_up(warps.flat_map(warp => copy warp.yarn)) }
}

test "a plan is the one that a weaver would make by hand" (
  sketch: Sketch,
  left_out: [Few; 2],
  room_for: Few,
  is_just_short: Bool,
) {
  order = sketch.order()
  numbers = List
    .filled_by(order.cloth.strip_count, i => Int(i + 1))
    .filter(number => not left_out.any(other => other == number))
  all = numbers.map(number => instructions.for_strip(order, number))
  first = instructions.for_strip(order, 1)
  needed_cm = cm_by_hand(List.filled(room_for, first), sketch.loom)
  max_cm = if is_just_short and needed_cm > 1 { needed_cm - 1 } else { needed_cm }

  alone_cm = cm_by_hand([first], sketch.loom)
  if not all.is_empty() and alone_cm > max_cm {
    expect for_strips(order.cloth, numbers, max_cm) fails :warp_too_short(cm) and cm == alone_cm
  } else {
    expect for_strips(order.cloth, numbers, max_cm) == plan_by_hand(all, sketch.loom, max_cm)
  }
}
