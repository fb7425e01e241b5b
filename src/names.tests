test "capitals make a lookalike in any script, alone or with other differences" {
  for (one, other) in [
    ("royal", "Royal"),
    ("ɔhene", "Ɔhene"),
    ("золото", "ЗОЛОТО"),
    ("χρυσός", "ΧΡΥΣΌΣ"),
    ("Straßenkasse", "STRASSENKASSE"),
    ("weiß", "WEIẞ"),
    ("ışık", "Işık"),
    ("ipek", "İpek"),
    ("sik\u{e1} futuro", "SIKA\u{301}\u{a0} Fu\u{200b}turo"),
  ] {
    expect are_lookalikes(one, other) and are_lookalikes(other, one)
  }
}

test "different letters aren't lookalikes, even if their capitals are the same" {
  for (one, other) in [
    ("gold", "gold thread"),
    ("sika", "Sik\u{e1}"),
    ("\u{3b5}", "\u{25b}"),  // Greek ε and Twi ɛ
    ("\u{391}", "a"),        // a Greek capital alpha
    ("\u{b5}", "\u{3bc}"),   // the micro sign and Greek μ
    ("maße", "masse"),
    ("Maße", "masse"),
    ("kır", "kir"),
  ] {
    expect not are_lookalikes(one, other) and not are_lookalikes(other, one)
  }
}

test "every letter looks like its capital and its small letter" {
  for code in 0..0x2_0000 {  // No letter above these has a case.
    c = Char.of(u32(code)) else continue
    if not unicode.is_upper(c) and not unicode.is_lower(c) and unicode.lower_char(c) == c {
      continue
    }

    name = "{c}"
    for other in [unicode.upper(name), unicode.lower(name), "{unicode.title_char(c)}"] {
      expect other == name or are_lookalikes(name, other)
    }
  }
}

test "a name is compared with every earlier one that has the same capitals" {
  expect find_lookalike(["kır", "kir", "kır"]) is none
  expect find_lookalike(["kır", "kir", "Kir"]) == some(2)
}

// Each row has the ways to type one thing, with a slash between them.
table Glyph  | spellings: Str {
  apostrophe | "'/\u{2018}/\u{2019}"
  hyphen     | "-/\u{2010}/\u{2011}/\u{2012}/\u{2013}/\u{2014}"
  ff         | "ff/\u{fb00}/Ff"
  fi         | "fi/\u{fb01}/Fi/F\u{130}/\u{fb01}\u{307}"
  fl         | "fl/\u{fb02}/FL/f\u{200c}l"
  ffi        | "ffi/\u{fb03}/\u{fb00}i/F\u{fb01}"
  ffl        | "ffl/\u{fb04}/\u{fb00}L/f\u{fb02}"
  accented   | "f\u{ed}/fi\u{301}/\u{fb01}\u{301}"
  space      | " /  /\u{a0}"
  absent     | "/\u{200d}"
}

fn Glyph.typed(self, way: u8) -> Text {
  ways = @spellings.split('/').list()
  "x{ways[Int(way) % ways.size]}x"
}

test "a name looks the same however each part is typed, and different if a part is" (
  parts: List<(Glyph, u8, u8)>,
  last: [(Glyph, u8); 2],
) {
  one = parts.map(((glyph, way, _)) => glyph.typed(way)).join("")
  other = parts.map(((glyph, _, way)) => glyph.typed(way)).join("")
  expect are_lookalikes(one, other) == (one != other)

  [(ending, way), (other_ending, other_way)] = last
  if ending != other_ending {
    expect not are_lookalikes(one + ending.typed(way), other + other_ending.typed(other_way))
  }
}

test "no other character looks like an apostrophe, a hyphen or a few small letters" {
  plain: List<Text> = ["'", "-", "ff", "fi", "fl", "ffi", "ffl", "st", "ij", "ae"]
  var found = List<Int>()
  for code in 0..0x1_0000 {
    c = Char.of(u32(code)) else continue
    if find_lookalike_of(["{c}"], plain) is not none { found.push(code) }
  }

  expect found.map(code => code.hex(4)).join(" ")
    == "2010 2011 2012 2013 2014 2018 2019 fb00 fb01 fb02 fb03 fb04"
}
