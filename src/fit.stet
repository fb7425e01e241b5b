// Fitting whole sections to a length. Every repeat of the body is woven alike, and so are the two
// borders, so a cloth has 2 × border + repeats × body rows.
import bitset { BitSet }
import ./lengths { longest, shortest }

// `section_rows` has the border's sections, and then the body's.
pub data Fit { repeats: Int, section_rows: List<Size> }

data Candidate { border: Size, body: Size, repeats: Int }

fn Candidate.rows(self) -> Int { 2 * @border + @repeats * @body }

// The fit nearest to `wanted` rows, or the longer of two that are as near. Of those with the same
// length, it's the one that keeps the border and the body closest to the middle of their ranges.
pub fn nearest(border_sections: [BitSet], body_sections: [BitSet], wanted: Size) -> Fit {
  require not body_sections.is_empty()

  (borders, bodies) = (lengths.totals(border_sections), lengths.totals(body_sections))
  border_list = borders.list()
  (border_range, body_range) = (Range.of(borders), Range.of(bodies))
  var best: Candidate? = none, best_rank = (Int.max_value(), false, 0)
  for body in bodies.iter() {
    // Any fewer or more repeats would miss by more than these, with any border.
    fewest = max((wanted - 2 * border_range.high) / body, 1)
    most = max((wanted - 2 * border_range.low) / body + 1, 1)
    for repeats in fewest..=most {
      // Try the borders on each side of the one that would be exact.
      above = border_list.partition_point(border => 2 * border + repeats * body < wanted)
      for border in border_list[max(above - 1, 0)..min(above + 1, border_list.size)] {
        candidate = Candidate { border, body, repeats }
        miss = candidate.rows() - wanted
        rank = (miss.abs(), miss < 0, max(border_range.strain(border), body_range.strain(body)))
        if rank < best_rank { (best, best_rank) = (candidate, rank) }
      }
    }
  }

  Candidate { border, body, repeats } = best else panic("every section has a length")
  Fit {
    repeats,
    section_rows: lengths.share(border_sections, border) + lengths.share(body_sections, body),
  }
}

data Range { low: Int, high: Int }

fn Range.of(rows: BitSet) -> Range { Range { low: shortest(rows), high: longest(rows) } }

// How far `rows` is from the middle of the range, from 0 there to 1,000 at either end.
fn Range.strain(self, rows: Int) -> Int {
  if @low == @high { 0 } else { 1_000 * (2 * rows - @low - @high).abs() / (@high - @low) }
}
