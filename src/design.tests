import ./samples { find_motif, sequence, side_by_side }
import ./template { Strip }

fn design_of(template: Template) -> Design { resolve(template, name => find_motif(name)) }

// Writes a strip as `samples.sections` reads it, with a ' after a mirrored motif.
fn Design.shown(self, strip: Int) -> Text {
  @strips[strip].sections
    .map(slots => {
      slots
        .map(slot => "{@figures[slot.figure].name}{if slot.mirrored { "'" } else { "" }}")
        .join(" ")
    })
    .join(", ")
}

test "offsets and mirrors move the body, and leave the border" {
  var template = side_by_side([sequence("twos", "twos ones, threes, ones")])
  template.strips = [
    Strip { sequence: "s0" },
    Strip { sequence: "s0", offset: 1 },
    Strip { sequence: "s0", mirrored: true },
    Strip { sequence: "s0", mirrored: true, offset: 4 },
  ]

  design = design_of(template)
  expect design.shown(0) == "twos, twos ones, threes, ones"
  expect design.shown(1) == "twos, threes, ones, twos ones"
  expect design.shown(2) == "twos, ones', threes', ones' twos'"
  expect design.shown(3) == "twos, threes', ones' twos', ones'"
}

test "a section repeats, and so do bodies until they end together" {
  var first = sequence("", "twos, threes")
  first.body[0].repeat = 2
  design = design_of(side_by_side([first, sequence("", "ones, threes")]))
  expect design.shown(0) == "twos, twos, threes, twos, twos, threes"
  expect design.shown(1) == "ones, threes, ones, threes, ones, threes"
}

test "a section's lengths are those that every strip can weave" {
  design = design_of(side_by_side([sequence("twos", "five ones"), sequence("threes", "twos")]))
  expect design.section_lengths.map(rows => rows.list()) == [[6, 12], [6, 8, 10, 12]]
}

test "sections that can't line up are refused" {
  expect design_of(side_by_side([
    sequence("ones, twos", "ones"),
    sequence("ones, five", "ones"),
  ])) fails :border_cannot_line_up(2)
  expect design_of(side_by_side([
    sequence("ones", "twos"),
    sequence("ones", "five"),
  ])) fails :body_cannot_line_up(1)
  expect design_of(side_by_side([sequence("", "long long")])) fails :body_cannot_line_up(1)
  expect design_of(side_by_side([
    sequence("ones", "ones"),
    sequence("", "ones"),
  ])) fails :uneven_borders("sequences.s1.border")
}

test "names that lead nowhere are refused" {
  expect design_of(side_by_side([sequence("", "twos, threes x")])) fails :unknown_motif(
    "sequences.s0.body[1].blocks[1].motif"
  )

  var template = side_by_side([sequence("", "twos"), sequence("", "twos")])
  template.strips[1].sequence = "s2"
  expect design_of(template) fails :unknown_sequence("strips[1].sequence")
  template.strips[1].sequence = "s0"
  expect design_of(template) fails :unused_sequence("sequences.s1")

  var renaming = sequence("", "twos")
  renaming.body[0].blocks[0].roles["figure"] = "accent"
  expect design_of(side_by_side([renaming])) fails :unknown_role(
    "sequences.s0.body[0].blocks[0].roles.figure"
  )
}

fn body_of(count: Size) -> Text { List.filled(count, "ones").join(",") }

test "a body ends within 64 sections" {
  expect design_of(side_by_side([sequence("", body_of(64)), sequence("", body_of(32))])) succeeds
  expect design_of(side_by_side([sequence("", body_of(65))])) fails :too_many_sections(_, 64)
  expect design_of(side_by_side([
    sequence("", body_of(13)),
    sequence("", body_of(5)),
  ])) fails :too_many_sections("sequences.s1.body", 64)
}

test "a template uses at most 200 motifs" {
  words = List.filled_by(200, i => "m{i}")
  body = words.chunks(8).map(chunk => chunk.join(" ")).join(",")
  expect resolve(side_by_side([sequence("", body)]), _ => find_motif("ones")) succeeds
  expect resolve(
    side_by_side([sequence("one_more", body)]),
    _ => find_motif("ones"),
  ) fails :too_many_motifs(_, 200)
}
