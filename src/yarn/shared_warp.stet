// The yarn to weave several strips end to end on one warp, as a weaver's plan does.
part of yarn

// The picks in a strip of each of a cloth's patterns. They're slow to count again for every warp.
pub type Picks { by_pattern: List<Counts> }

pub fn Picks.of(cloth: Cloth) -> Picks {
  claim result.are_of(cloth)

  Picks { by_pattern: List.filled_by(cloth.plan.patterns.size, i => picks_by_color(cloth, i)) }
}

// The yarn to lay one warp and weave these strips on it. Its length has the waste and the
// allowance.
pub fn for_shared_warp(
  stripes: [WarpStripe],
  length_cm: Size,
  cloth: Cloth,
  numbers: [Int],
  picks: Picks,
) -> List<Yarn> {
  require every number in numbers { cloth.has_strip(number) }
  proved require picks.are_of(cloth)
  claim is_yarn_for_shared_warp(result, stripes, length_cm, cloth, numbers)

  var totals = shared_warp_totals(stripes, length_cm)
  for pattern, counts in picks.by_pattern {
    invariant is_keyed(totals)
    invariant every color: Color {
      warp_in(totals, color) == shared_warp_needed(ends_shown(stripes, color), length_cm)
        and weft_in(totals, color) == weft_before(numbers, pattern, cloth, color)
    }

    alike = numbers.count(number => cloth.pattern_of(number) == pattern)
    prove alike == numbers.count(number => cloth.pattern_at(number) == pattern)
    if alike > 0 { add_weft(edit totals, counts, cloth.loom, alike) }
    prove every color: Color {
      weft_in(totals, color) == weft_before(numbers, pattern + 1, cloth, color)
    } by {
      one_more_pattern(numbers, pattern, cloth, color)
    }
  }

  listed(totals)
}

fn shared_warp_totals(stripes: [WarpStripe], length_cm: Size) -> Totals {
  claim is_keyed(result)
  claim every color: Color {
    warp_in(result, color) == shared_warp_needed(ends_shown(stripes, color), length_cm)
      and weft_in(result, color) == 0
  }

  var totals = Totals()
  counts = shared_warp_ends(stripes)
  for color, ends in counts {
    invariant every other: Color {
      warp_in(totals, other)
        == if _rest.has(other) { 0 } else { shared_warp_needed(count_in(counts, other), length_cm) }
    }

    totals[color] = Yarn { color, warp_m: (ends * length_cm).ceil_div(100) }
  }

  totals
}

fn shared_warp_ends(stripes: [WarpStripe]) -> Counts {
  claim every color: Color { count_in(result, color) == ends_shown(stripes, color) }

  var ends = Counts()
  for i, stripe in stripes {
    invariant every color: Color { count_in(ends, color) == ends_shown(stripes[..i], color) }

    ends.get_or_insert(stripe.color, 0) += stripe.ends
  }

  ends
}

// The rest says what such a warp takes, for the claims above.

// Each end runs the warp's whole length, and the weft is the sum of the strips'.
pub spec fn is_yarn_for_shared_warp(
  list: [Yarn],
  stripes: [WarpStripe],
  length_cm: Int,
  cloth: Cloth,
  numbers: [Int],
) -> Bool {
  list.all(yarn => yarn.total_m == yarn.warp_m + yarn.weft_m) and every color: Color {
    warp_listed(list, color) == shared_warp_needed(ends_shown(stripes, color), length_cm)
      and weft_listed(list, color)
        == numbers.sum(number => strip_weft(cloth, cloth.pattern_at(number), color))
  }
}

pub spec fn shared_warp_needed(ends: Int, length_cm: Int) -> Int {
  claim 100 * (result - 1) < ends * length_cm <= 100 * result

  (ends * length_cm).ceil_div(100)
}

pub spec fn ends_shown(warp: [WarpStripe], color: Color) -> Int {
  warp.sum(stripe => if stripe.color == color { stripe.ends } else { 0 })
}

pub spec fn Picks.are_of(self, cloth: Cloth) -> Bool {
  @by_pattern.size == cloth.plan.patterns.size and every i in 0..@by_pattern.size {
    every color: Color {
      count_in(@by_pattern[i], color)
        == picks_in(cloth.plan.pieces_in(cloth.plan.patterns[i]), cloth, color)
    }
  }
}
