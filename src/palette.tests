import ./design
import ./motif { Band, Motif }
import ./samples { plain, sequence, side_by_side }
import ./template { Template }

// Each of these motifs is named after the color that it fixes for its role "trim".
fn trimmed(name: Str) -> Motif {
  Motif {
    ..plain(1, 1, 9),
    bands: [Band { rows: 1, weft: ["figure", "trim"] }],
    fixed_colors: Map.of_pairs([("trim", name)]),
  }
}

fn palette_of(template: Template) -> Palette {
  Palette.of(design.resolve(template, name => trimmed(name)))
}

fn colors(pairs: [(Name, Color)]) -> Colors { Map.of_pairs(pairs) }

test "a role takes its fixed color, or else the order's, or else its default" {
  var template = side_by_side([sequence("", "gold")])
  template.default_colors["trim"] = "silver"
  palette = palette_of(template)
  expect palette.open_roles() == ["ground", "figure"]
  expect palette.choose(colors([("figure", "red")]))
    == colors([("ground", "indigo"), ("figure", "red"), ("trim", "gold")])
  expect palette.choose(colors([("figure", "red"), ("ground", "white"), ("trim", "gold")]))
    == colors([("ground", "white"), ("figure", "red"), ("trim", "gold")])
}

test "an order can't replace a fixed color, leave a role out or make one up" {
  var template = side_by_side([sequence("", "gold")])
  template.fixed_colors["ground"] = "black"
  palette = palette_of(template)
  expect palette.choose(colors([("trim", "yellow")])) fails :fixed_color("colors.trim")
  expect palette.choose(colors([("ground", "indigo")])) fails :fixed_color("colors.ground")
  expect palette.choose(colors([])) fails :missing_color("colors.figure")
  expect palette.choose(colors([("fringe", "red")])) fails :unknown_role("colors.fringe")
}

test "two fixed colors can't share a role, until one is renamed" {
  var both = sequence("", "gold, green")
  expect palette_of(side_by_side([both])) fails :color_conflict("fixed_colors.trim")

  both.body[1].blocks[0].roles["trim"] = "leaf"
  var template = side_by_side([both])
  expect palette_of(template).fixed == colors([("trim", "gold"), ("leaf", "green")])
  template.fixed_colors["leaf"] = "brown"
  expect palette_of(template) fails :color_conflict("fixed_colors.leaf")
}

test "a template's colors have to be for roles that it has" {
  var template = side_by_side([sequence("", "gold")])
  template.default_colors["figrue"] = "red"
  expect palette_of(template) fails :unknown_role("default_colors.figrue")
  template.fixed_colors["gruond"] = "red"
  expect palette_of(template) fails :unknown_role("fixed_colors.gruond")
}
