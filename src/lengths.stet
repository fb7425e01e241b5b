// Arithmetic on sets of lengths. Each part of a whole may take any length in its own set, so the
// whole may take any sum of one length from each part.
import bitset { BitSet }

// Every length that the parts can add up to.
pub fn totals(parts: [BitSet]) -> BitSet {
  var sums = BitSet.of([0])
  for part in parts { sums = plus(sums, part) }
  sums
}

// Chooses a length for each part, so that they add up to `total`, which has to be one of their
// `totals`. As far as their sets allow, all the parts are stretched by the same share of their
// ranges.
pub fn share(parts: [BitSet], total: Int) -> List<Size> {
  // earlier[i] is what the parts before part i can add up to.
  var earlier: List<BitSet> = [BitSet.of([0])]
  for i in 1..parts.size { earlier.push(plus(earlier[i - 1], parts[i - 1])) }

  var chosen = List<Size>(), left = total
  for i, part in reverse parts {
    stretch = left - shortest(part) - shortest(earlier[i])
    room = spread(part) + spread(earlier[i])
    fair = shortest(part) + if room == 0 { 0 } else { stretch * spread(part) / room }
    length = nearest_where(part, fair, option => earlier[i].has(left - option))
      else panic("the total is one that the parts can add up to")
    chosen.push(length)
    left -= length
  }

  chosen.reversed()
}

// The length closest to `wanted` that passes `suits`, or the longer of two that are as close.
fn nearest_where(lengths: BitSet, wanted: Int, suits: fn(Int) -> Bool) -> Size? {
  for distance in 0..=max(wanted, longest(lengths)) {
    for length in [wanted + distance, wanted - distance] {
      if lengths.has(length) and suits(length) { return Size(length) }
    }
  }

  none
}

pub fn shortest(lengths: BitSet) -> Size { lengths.first_from(0) else panic("there's a length") }

pub fn longest(lengths: BitSet) -> Size { lengths.last() else panic("there's a length") }

fn spread(lengths: BitSet) -> Int { longest(lengths) - shortest(lengths) }

// Every sum of a length from each set. Most sets are a few evenly spaced runs, so this adds a whole
// run at a time.
fn plus(first: BitSet, second: BitSet) -> BitSet {
  lengths = second.list()
  var sums = BitSet(), start = 0
  while start < lengths.size {
    step = if start + 1 < lengths.size { lengths[start + 1] - lengths[start] } else { 0 }
    var end = start + 1
    while end < lengths.size and lengths[end] - lengths[end - 1] == step { end += 1 }
    sums.add_all(plus_run(first, lengths[start], step, end - start))
    start = end
  }

  sums
}

// Adds each of `count` lengths, which begin at `from` and are `step` apart. Each pass doubles the
// number that it has added.
fn plus_run(lengths: BitSet, from: Size, step: Int, count: Int) -> BitSet {
  var sums = shifted(lengths, from), added = 1
  while added < count {
    more = min(added, count - added)
    sums.add_all(shifted(sums, more * step))
    added += more
  }

  sums
}

fn shifted(lengths: BitSet, amount: Size) -> BitSet {
  (whole, bits) = (amount / 64, amount % 64)
  var words = List.filled(whole + lengths.key().size + 1, u64(0))
  for i, word in lengths.key() {
    words[whole + i] |= word <<% u64(bits)
    if bits > 0 { words[whole + i + 1] = word >> u64(64 - bits) }
  }

  BitSet.of_words(words)
}
