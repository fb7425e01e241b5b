// The texts that people choose.
import unicode

// The name of a motif, a template, a sequence or a color role, in any script.
pub type Name = Text
  where is_name(it), "must have 1 to 60 characters, with no slash and no space at either end"

// A yarn's color. It's in lower case, so that "Gold" and "gold" can't become two yarn totals.
pub type Color = Text
  where is_name(it) and it == unicode.lower(it),
    "must be a name of 1 to 60 characters, in lower case"

pub type Note = Text where it.char_count() <= 4_000, "can have at most 4,000 characters"

// A name has to work as one segment of a path.
fn is_name(text: Str) -> Bool {
  1 <= text.char_count() <= 60
    and text == unicode.trim(text)
    and text != "."
    and text != ".."
    and text.char_list().all(c => c != '/' and not c.is_unsafe_to_print())
}

// The first name that reads the same as an earlier one, but was typed in another way.
pub fn find_lookalike(names: [Text]) -> Size? {
  claim if result is some(i) {
    i < names.size and any j in 0..i { names[i] != names[j] and are_lookalikes(names[i], names[j]) }
  }

  claim if result is none { has_no_lookalikes(names) }

  var seen = Map<Text, List<Text>>()
  for i, name in names {
    invariant every _, earlier in seen {
      every other in earlier { names[..i].has(other) }
    }

    invariant every other in names[..i] {
      seen.get(in_capitals(other)) is some(earlier) and earlier.has(other)
    }

    invariant has_no_lookalikes(names[..i])

    edit similar = seen.get_or_insert(in_capitals(name), [])
    if similar.has(name) { continue }
    if similar.any(other => are_lookalikes(name, other)) { return i }
    prove every other in names[..i] { not are_lookalikes(name, other) }
    prove every other in names[..i] { not are_lookalikes(other, name) } by {
      looks_go_both_ways(name, other)
    }

    similar.push(name)
  }

  none
}

// The first of `names` that's a lookalike of one of `others`. Either list may have thousands.
pub fn find_lookalike_of(names: [Text], others: [Text]) -> Size? {
  claim if result is some(i) {
    i < names.size and any other in others { are_lookalikes(names[i], other) }
  }

  claim if result is none {
    every name in names {
      every other in others { not are_lookalikes(name, other) }
    }
  }

  var by_capitals = Map<Text, Set<Text>>()
  for i, other in others {
    invariant every _, similar in by_capitals {
      every earlier in similar { others[..i].has(earlier) }
    }

    invariant every earlier in others[..i] {
      by_capitals.get(in_capitals(earlier)) is some(similar) and similar.has(earlier)
    }

    by_capitals.get_or_insert(in_capitals(other), Set()).add(other)
  }

  names.find_where(name => {
    by_capitals.get(in_capitals(name)) is some(similar)
      and similar.any(other => are_lookalikes(name, other))
  })
}

spec fn has_no_lookalikes(names: [Text]) -> Bool {
  every one in names {
    every other in names { not are_lookalikes(one, other) }
  }
}

// Two different words can be the same in capitals, so "MASSE" looks like both "maße" and "masse",
// but those don't look like each other.
pub fn are_lookalikes(one: Str, other: Str) -> Bool {
  one != other and in_capitals(one) == in_capitals(other) and small_letters_agree(one, other)
}

proof fn looks_go_both_ways(one: Str, other: Str) {
  claim are_lookalikes(one, other) == are_lookalikes(other, one)
}

// Lowering comes first because a few letters have two capitals, as ß has ẞ and SS.
fn in_capitals(name: Str) -> Text { unicode.upper(unicode.lower_simple(look(name))) }

// For names that are the same in capitals: whether they match wherever both have a small letter.
fn small_letters_agree(one: Str, other: Str) -> Bool {
  others = small_letters(other)
  for i, letter in small_letters(one) {
    if letter is not none and others[i] is not none and letter != others[i] { return false }
  }

  true
}

// The small letter behind each character of `in_capitals(name)`, or none if it was typed that way.
fn small_letters(name: Str) -> List<Char?> {
  var letters = List<Char?>()
  for typed in look(name).chars {
    small = unicode.lower_char(typed)
    capitals = unicode.upper("{small}")
    letters.grow_by(capitals.char_count(), if capitals == "{typed}" { none } else { small })
  }

  letters
}

// A name without what a reader can't see: how its accents, spaces, apostrophes, hyphens and
// ligatures were typed, and any invisible characters. Turkish İ becomes i, and so does the i with a
// separate dot that Unicode lowers it to.
fn look(name: Str) -> Text {
  if name.is_ascii() and not name.contains("  ") { return name }  // This only saves time.
  var visible = ""
  for c in name.chars {
    match c {
      '\u{2018}' | '\u{2019}' => visible.add("'")
      '\u{2010}'..='\u{2014}' => visible.add("-")
      '\u{fb00}'..='\u{fb04}' => visible.add(unicode.nfkd("{c}"))  // ff, fi, fl, ffi and ffl
      else => if not unicode.is_default_ignorable(c) { visible.push_char(c) }
    }
  }

  unicode.nfd(unicode.words(visible).join(" ")).replace("i\u{307}", "i").replace("I\u{307}", "i")
}

test is_name {
  "Nkyimkyim"    => true
  "Ɔhene aniwa"  => true
  ""             => false
  " gold"        => false
  "red/gold"     => false
  "red\ngold"    => false
  ".."           => false
  "ɛ".repeat(60) => true
  "ɛ".repeat(61) => false
}
