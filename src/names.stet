// The texts that people choose.
import unicode

// The name of a motif, a template, a sequence or a color role, in any script.
pub type Name = Text
  where is_name(it), "must have 1 to 60 characters, with no slash and no space at either end"

// A yarn's color. It's in lower case, so that "Gold" and "gold" can't become two yarn totals.
pub type Color = Text
  where is_name(it) and it == unicode.lower(it),
    "must be a name of 1 to 60 characters, in lower case"

pub type Note = Text where it.char_count() <= 4_000, "can have at most 4,000 characters"

// A name has to work as one segment of a path.
fn is_name(text: Str) -> Bool {
  1 <= text.char_count() <= 60
    and text == unicode.trim(text)
    and text != "."
    and text != ".."
    and text.char_list().all(c => c != '/' and not c.is_unsafe_to_print())
}

// The first name that reads the same as an earlier one, but was typed in another way.
pub fn find_lookalike(names: [Text]) -> Size? {
  var first_by_look = Map<Text, Size>()
  for i, name in names {
    if names[first_by_look.get_or_insert(look(name), i)] != name { return i }
  }

  none
}

pub fn are_lookalikes(one: Str, other: Str) -> Bool { one != other and look(one) == look(other) }

// A name without what a reader can't see: how its accents and spaces were typed, and any invisible
// characters.
fn look(name: Str) -> Text {
  if name.is_ascii() and not name.contains("  ") { return name }  // This only saves time.
  visible = unicode.split_where(name, c => unicode.is_default_ignorable(c)).join("")
  unicode.nfc(unicode.words(visible).join(" "))
}

test is_name {
  "Nkyimkyim"    => true
  "Ɔhene aniwa"  => true
  ""             => false
  " gold"        => false
  "red/gold"     => false
  "red\ngold"    => false
  ".."           => false
  "ɛ".repeat(60) => true
  "ɛ".repeat(61) => false
}
