import ./cloth { SizeCm }
import ./samples { cloth_of, sequence, side_by_side }
import ./template { Stripe, Template }

test "an estimate that was worked by hand" {
  var striped = sequence("", "inlay")
  striped.warp += [Stripe { role: "figure", ends: 3 }, Stripe { role: "ground", ends: 20 }]
  cloth = cloth_of(side_by_side([striped]), 200, 30)

  // With 10% more, an end takes 2.75 m, and a pick 0.11 m. Gold has 3 ends and 50 picks, and
  // indigo has 120 and 200.
  expect for_own_warps(cloth, [2]) == [
    Yarn { color: "gold", warp_m: 9, weft_m: 6, total_m: 15 },
    Yarn { color: "indigo", warp_m: 330, weft_m: 22, total_m: 352 },
  ]

  expect for_cloth(cloth).map(yarn => yarn.total_m) == [45, 1_056]
}

test "the weft agrees with counting each block's picks" (
  loom: Loom,
  length_cm: SizeCm,
  symmetric: Bool,
) {
  sequences = [sequence("inlay", "filler inlay, inlay"), sequence("filler", "filler")]
  template = Template { ..side_by_side(sequences), loom, symmetric, tolerance_cm: 100 }
  cloth = cloth_of(template, length_cm, 3 * loom.strip_width_mm / 10)
  var counted = Map<Text, Int>()
  for number in 1..=3 {
    blocks = cloth.plan.weave(cloth.pattern_of(number)).flat_map(section => copy section)
    inlaid = blocks.filter(block => cloth.plan.figures[block.piece.figure].name == "inlay")
    gold = inlaid.sum(block => Int(block.piece.rows)) / 4
    indigo = blocks.sum(block => Int(block.piece.rows))
    for (color, picks) in [("gold", gold), ("indigo", indigo)] {
      hundredths_of_mm = picks * loom.strip_width_mm * (100 + loom.allowance_percent)
      counted.get_or_insert(color, 0) += (hundredths_of_mm + 99_999) / 100_000
    }
  }

  expect for_cloth(cloth).map(yarn => yarn.weft_m) == counted.values()
}
