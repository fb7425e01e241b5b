test "capitals make a lookalike in any script, alone or with other differences" {
  for (one, other) in [
    ("royal", "Royal"),
    ("ɔhene", "Ɔhene"),
    ("золото", "ЗОЛОТО"),
    ("χρυσός", "ΧΡΥΣΌΣ"),
    ("Straßenkasse", "STRASSENKASSE"),
    ("weiß", "WEIẞ"),
    ("ışık", "Işık"),
    ("ipek", "İpek"),
    ("sik\u{e1} futuro", "SIKA\u{301}\u{a0} Fu\u{200b}turo"),
  ] {
    expect are_lookalikes(one, other) and are_lookalikes(other, one)
  }
}

test "different letters aren't lookalikes, even if their capitals are the same" {
  for (one, other) in [
    ("gold", "gold thread"),
    ("sika", "Sik\u{e1}"),
    ("\u{3b5}", "\u{25b}"),  // Greek ε and Twi ɛ
    ("\u{391}", "a"),        // a Greek capital alpha
    ("\u{b5}", "\u{3bc}"),   // the micro sign and Greek μ
    ("maße", "masse"),
    ("Maße", "masse"),
    ("kır", "kir"),
  ] {
    expect not are_lookalikes(one, other) and not are_lookalikes(other, one)
  }
}

test "every letter looks like its capital and its small letter" {
  for code in 0..0x2_0000 {  // No letter above these has a case.
    c = Char.of(u32(code)) else continue
    if not unicode.is_upper(c) and not unicode.is_lower(c) and unicode.lower_char(c) == c {
      continue
    }

    name = "{c}"
    for other in [unicode.upper(name), unicode.lower(name), "{unicode.title_char(c)}"] {
      expect other == name or are_lookalikes(name, other)
    }
  }
}

test "a name is compared with every earlier one that has the same capitals" {
  expect find_lookalike(["kır", "kir", "kır"]) is none
  expect find_lookalike(["kır", "kir", "Kir"]) == some(2)
}
