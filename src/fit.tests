import ./samples { between }

type Length = Int where 1 <= it <= 30
type Choices = List<Length> where 1 <= it.size <= 3
type Border = List<Choices> where it.size <= 2
type Body = List<Choices> where 1 <= it.size <= 3

fn sets(sections: [Choices]) -> List<BitSet> {
  sections.map(choices => BitSet.of(choices.map(length => Size(length))))
}

fn every_sum(sections: [Choices]) -> List<Int> {
  var sums: List<Int> = [0]
  for choices in sections {
    sums = sums.flat_map(sum => choices.map(length => sum + length))
  }

  sums
}

test "the fit is the nearest of all, and the longer on a tie" (
  border: Border,
  body: Body,
  wanted: u8,
) {
  var possible = Set<Int>()
  for head in every_sum(border) {
    for repeat in every_sum(body) {
      for repeats in 1..=256 { possible.add(head + repeats * repeat + head) }
    }
  }

  Fit { repeats, section_rows } = nearest(sets(border), sets(body), wanted)
  for i, choices in border + body { expect choices.any(length => length == section_rows[i]) }
  rows = 2 * section_rows[..border.size].sum() + repeats * section_rows[border.size..].sum()
  expect some(rows) == possible.keys().min_by(other => ((other - wanted).abs(), -other))
}

test "of the exact fits, it takes the one nearest the middle of the limits" {
  // 12 × 10, 8 × 15, 5 × 24 and 4 × 30 are exact too.
  expect nearest([], [between(10, 30)], 120) == Fit { repeats: 6, section_rows: [20] }
  expect nearest([between(5, 15)], [between(10, 30)], 120)
    == Fit { repeats: 5, section_rows: [10, 20] }
}

test "the body is woven at least once" {
  expect nearest([between(5, 15)], [between(10, 30)], 1)
    == Fit { repeats: 1, section_rows: [5, 10] }
}
