import ./samples { between }

// An evenly spaced run, with some other lengths. These reach across several 64-bit words.
type Count = Int where 1 <= it <= 12
data Part { from: u8, step: Count, count: Count, others: List<u8> } where others.size <= 4
type Parts = List<Part> where it.size <= 4

fn Part.lengths(self) -> List<Size> {
  var lengths = @others.map(other => Size(other))
  for i in 0..@count { lengths.push(Int(@from) + i * @step) }
  lengths
}

fn plain_totals(parts: Parts) -> List<Size> {
  var sums: List<Size> = [0]
  for part in parts {
    sums = Set.of(sums.flat_map(sum => part.lengths().map(length => Size(sum + length)))).keys()
  }

  sums.sorted()
}

test "totals agrees with trying every combination" (parts: Parts) {
  expect totals(parts.map(part => BitSet.of(part.lengths()))).list() == plain_totals(parts)
}

test "any total can be shared out" (parts: Parts, pick: u16) {
  sums = plain_totals(parts)
  total = sums[Int(pick) % sums.size]
  chosen = share(parts.map(part => BitSet.of(part.lengths())), total)
  expect chosen.size == parts.size and chosen.sum() == total
  for i, part in parts { expect part.lengths().has(chosen[i]) }
}

test "parts stretch in proportion to their ranges" {
  expect share([between(10, 20), between(100, 140), between(7, 7)], 142) == [15, 120, 7]
}

test "a part leaves its fair share when the others couldn't make up the rest" {
  expect share([BitSet.of([10, 30]), between(10, 30)], 22) == [10, 12]
}

test "a part with no length leaves no total" { expect totals([between(1, 5), BitSet()]).is_empty() }
