import unicode
import ./design
import ./motif { Band, Motif }
import ./samples { one_band, sequence, side_by_side }
import ./template { Stripe, Template }

// Each of these motifs is named after the color that it fixes for its role "trim".
fn trimmed(name: Str) -> Motif {
  Motif {
    ..one_band(1, 1, 9),
    bands: [Band { rows: 1, weft: ["figure", "trim"] }],
    fixed_colors: Map.of_pairs([("trim", name)]),
  }
}

fn palette_of(template: Template) -> Palette {
  Palette.of(design.resolve(template, name => trimmed(name)))
}

fn colors(pairs: [(Name, Color)]) -> Colors { Map.of_pairs(pairs) }

test "a role takes its fixed color, or else the order's, or else its default" {
  var template = side_by_side([sequence("", "gold")])
  template.default_colors["trim"] = "silver"
  palette = palette_of(template)
  expect palette.open_roles() == ["ground", "figure"]
  expect palette.choose(colors([("figure", "red")]))
    == colors([("ground", "indigo"), ("figure", "red"), ("trim", "gold")])
  expect palette.choose(colors([("figure", "red"), ("ground", "white"), ("trim", "gold")]))
    == colors([("ground", "white"), ("figure", "red"), ("trim", "gold")])
}

test "an order can't replace a fixed color, leave a role out or make one up" {
  var template = side_by_side([sequence("", "gold")])
  template.fixed_colors["ground"] = "black"
  palette = palette_of(template)
  expect palette.choose(colors([("trim", "yellow")])) fails :fixed_color("colors.trim")
  expect palette.choose(colors([("ground", "indigo")])) fails :fixed_color("colors.ground")
  expect palette.choose(colors([])) fails :missing_color("colors.figure")
  expect palette.choose(colors([("fringe", "red")])) fails :unknown_role("colors.fringe")
}

test "two fixed colors can't share a role, until one is renamed" {
  var both = sequence("", "gold, green")
  expect palette_of(side_by_side([both])) fails :color_conflict("fixed_colors.trim")

  both.body[1].blocks[0].roles["trim"] = "leaf"
  var template = side_by_side([both])
  expect palette_of(template).fixed == colors([("trim", "gold"), ("leaf", "green")])
  template.fixed_colors["leaf"] = "brown"
  expect palette_of(template) fails :color_conflict("fixed_colors.leaf")
}

test "a template's colors have to be for roles that it has" {
  var template = side_by_side([sequence("", "gold")])
  template.default_colors["figrue"] = "red"
  expect palette_of(template) fails :unknown_role("default_colors.figrue")
  template.fixed_colors["gruond"] = "red"
  expect palette_of(template) fails :unknown_role("fixed_colors.gruond")
}

// Every spelling of a word reads the same, and no two of the words do.
table Word | joined: Str | apart: Str {
  bare     | "sika"      | "sika"
  high     | "sik\u{e1}" | "sika\u{301}"
  low      | "sik\u{e0}" | "sika\u{300}"
  dotless  | "sıka"      | "sıka"
}

table Gap        | written: Str {
  space          | " "
  two_spaces     | "  "
  no_break       | "\u{a0}"
  zero_width_too | " \u{200b} "
}

data Spelling { word: Word, is_apart: Bool, gap: Gap }

fn Spelling.written(self) -> Text {
  "{if @is_apart { @word.apart } else { @word.joined }}{@gap.written}futuro"
}

fn Spelling.is_lookalike_of(self, other: Spelling) -> Bool {
  @word == other.word and @written() != other.written()
}

type RolePlace = warp | weft | renamed

fn palette_with(fixed: Name, other: Name, place: RolePlace) -> Palette {
  var strip = sequence("", "m"), motif = one_band(1, 1, 9)
  motif.bands.push(Band { rows: 1, weft: [fixed] })
  motif.fixed_colors[fixed] = "gold"
  match place {
    :warp => strip.warp.push(Stripe { role: other, ends: 1 })
    :weft => motif.bands.push(Band { rows: 1, weft: [other] })
    :renamed => strip.body[0].blocks[0].roles["ground"] = other
  }

  Palette.of(design.resolve(side_by_side([strip]), _ => motif))
}

test "a role that reads as a fixed one is fixed or refused, and any other is open" (
  fixed: Spelling,
  other: Spelling,
  place: RolePlace,
) {
  palette = palette_with(fixed.written(), other.written(), place) catch _ {
    expect other.is_lookalike_of(fixed)
    return
  }

  expect palette.open_roles().has(other.written()) == (other.word != fixed.word)
}

test "a capital doesn't get around a fixed color" (fixed: Spelling, other: Spelling) {
  role = Spelling { ..other, word: fixed.word }.written()
  typed = each(unicode.upper(role), role.replace("s", "S"))
  expect palette_with(fixed.written(), typed, each(RolePlace.all)) fails :lookalike(_)
}

test "a motif's lookalike roles are refused whatever is renamed, and its other roles aren't" (
  fixed: Spelling,
  other: Spelling,
) {
  var strip = sequence("", "m"), motif = one_band(1, 1, 9)
  motif.bands.push(Band { rows: 1, weft: [fixed.written(), other.written()] })
  motif.fixed_colors[fixed.written()] = "gold"
  for role in motif.roles() {
    if each(false, true) { strip.body[0].blocks[0].roles[role] = each("king", "queen") }
  }

  resolved = design.resolve(side_by_side([strip]), _ => motif)
  if other.is_lookalike_of(fixed) {
    expect Palette.of(resolved) fails :lookalike(_)
  } else {
    expect Palette.of(resolved) succeeds
  }
}

test "two motifs may have lookalike roles, if those are renamed apart" {
  var both = sequence("", "royal Royal")
  both.body[0].blocks[0].roles["royal"] = "king"
  both.body[0].blocks[1].roles["Royal"] = "queen"
  resolved = design.resolve(side_by_side([both]), name => {
    Motif { ..one_band(1, 1, 9), bands: [Band { rows: 1, weft: [name] }] }
  })

  expect Palette.of(resolved).open_roles() == ["ground", "king", "queen"]
}

type ColorPlace = motif | template | default | order

test "colors that read the same are one color or refused, wherever they're given" (
  given: [(Spelling, ColorPlace); 2],
) {
  roles: List<Name> = ["figure", "trim"]
  var motif = Motif { ..one_band(1, 1, 9), bands: [Band { rows: 1, weft: roles }] }
  var template = side_by_side([sequence("", "m")]), asked = Colors()
  for i, (color, place) in given {
    match place {
      :motif => motif.fixed_colors[roles[i]] = color.written()
      :template => template.fixed_colors[roles[i]] = color.written()
      :default => template.default_colors[roles[i]] = color.written()
      :order => asked[roles[i]] = color.written()
    }
  }

  [(first, _), (second, _)] = given
  palette = Palette.of(design.resolve(template, _ => motif)) catch _ {
    expect first.is_lookalike_of(second)
    return
  }

  // An order isn't refused for the designer's mistake.
  chosen = palette.choose(asked) catch _ {
    expect first.is_lookalike_of(second) and not asked.is_empty()
    return
  }

  expect (chosen["figure"] == chosen["trim"]) == (first.word == second.word)
}

// There are few of these, so that a generated swap often meets a cloth's colors.
table Skein  | written: Str  | look: Str {
  white      | "white"       | "white"
  cream      | "cream"       | "cream"
  ecru       | "\u{e9}cru"   | "ecru"
  ecru_apart | "e\u{301}cru" | "ecru"
  dotted     | "kir"         | "dotted"
  dotless    | "kır"         | "dotless"
}

fn Skein.is_lookalike_in(self, others: [Skein]) -> Bool {
  others.any(other => other != self and other.look == @look)
}

fn by_role(skeins: [Skein]) -> Colors {
  Map.of_pairs(List.filled_by(skeins.size, i => (Name("role {i}"), Color(skeins[i].written))))
}

test "a swap changes each color once, unless it meets a lookalike or replaces a fixed color" (
  fixed: Skein,
  open: [Skein; 3],
  pairs: List<(Skein, Skein)>,
) {
  before: List<Skein> = [fixed] + open
  palette = Palette {
    roles: Set.of(by_role(before).keys()),
    fixed: by_role([fixed]),
    defaults: Map(),
  }

  chosen = palette.choose(by_role(before)) catch _ {
    expect before.any(skein => skein.is_lookalike_in(before))
    return
  }

  swap = Map.of(pairs, ((from, to)) => (Color(from.written), Color(to.written)))
  after = before.map(skein => (pairs.last_where(pair => pair.0 == skein) else (skein, skein)).1)
  if pairs.any(pair => pair.0.is_lookalike_in(before))
      or after.any(skein => skein.is_lookalike_in(after)) {
    expect palette.swapped(chosen, swap) fails :lookalike(_)
  } else if after[0] != fixed {
    expect palette.swapped(chosen, swap) fails :fixed_color(_)
  } else {
    expect palette.swapped(chosen, swap) == by_role(after)
  }
}
