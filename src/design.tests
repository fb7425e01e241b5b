import ./samples { find_motif, sequence, side_by_side }
import ./template { Strip }

fn design_of(template: Template) -> Design { resolve(template, name => find_motif(name)) }

// Writes a strip as `samples.sections` reads it, with a ' after a mirrored motif.
fn Design.shown(self, strip: Int) -> Text {
  @strips[strip].sections
    .map(slots => {
      slots
        .map(slot => "{@figures[slot.figure].name}{if slot.mirrored { "'" } else { "" }}")
        .join(" ")
    })
    .join(", ")
}

test "offsets and mirrors move the body, and leave the border" {
  var template = side_by_side([sequence("a", "a c, b, c")])
  template.strips = [
    Strip { sequence: "s0" },
    Strip { sequence: "s0", offset: 1 },
    Strip { sequence: "s0", mirrored: true },
    Strip { sequence: "s0", mirrored: true, offset: 4 },
  ]

  design = design_of(template)
  expect design.shown(0) == "a, a c, b, c"
  expect design.shown(1) == "a, b, c, a c"
  expect design.shown(2) == "a, c', b', c' a'"
  expect design.shown(3) == "a, b', c' a', c'"
}

test "a section repeats, and so do bodies until they end together" {
  var first = sequence("", "a, b")
  first.body[0].repeat = 2
  design = design_of(side_by_side([first, sequence("", "c, b")]))
  expect design.shown(0) == "a, a, b, a, a, b"
  expect design.shown(1) == "c, b, c, b, c, b"
}

test "a section's lengths are those that every strip can weave" {
  design = design_of(side_by_side([sequence("a", "five c"), sequence("b", "a")]))
  expect design.section_lengths.map(rows => rows.list()) == [[6, 12], [6, 8, 10, 12]]
}

test "sections that can't line up are refused" {
  expect design_of(side_by_side([
    sequence("c, a", "c"),
    sequence("c, five", "c"),
  ])) fails :border_cannot_line_up(2)
  expect design_of(side_by_side([
    sequence("c", "a"),
    sequence("c", "five"),
  ])) fails :body_cannot_line_up(1)
  expect design_of(side_by_side([sequence("", "long long")])) fails :body_cannot_line_up(1)
  expect design_of(side_by_side([sequence("c", "c"), sequence("", "c")])) fails :uneven_borders(
    "sequences.s1.border"
  )
}

test "names that lead nowhere are refused" {
  expect design_of(side_by_side([sequence("", "a, b x")])) fails :unknown_motif(
    "sequences.s0.body[1].blocks[1].motif"
  )

  var template = side_by_side([sequence("", "a"), sequence("", "a")])
  template.strips[1].sequence = "s2"
  expect design_of(template) fails :unknown_sequence("strips[1].sequence")
  template.strips[1].sequence = "s0"
  expect design_of(template) fails :unused_sequence("sequences.s1")

  var renaming = sequence("", "a")
  renaming.body[0].blocks[0].roles["figure"] = "accent"
  expect design_of(side_by_side([renaming])) fails :unknown_role(
    "sequences.s0.body[0].blocks[0].roles.figure"
  )
}

fn body_of(count: Size) -> Text { List.filled(count, "c").join(",") }

test "a body ends within 64 sections" {
  expect design_of(side_by_side([sequence("", body_of(64)), sequence("", body_of(32))])) succeeds
  expect design_of(side_by_side([sequence("", body_of(65))])) fails :too_many_sections(_, 64)
  expect design_of(side_by_side([
    sequence("", body_of(13)),
    sequence("", body_of(5)),
  ])) fails :too_many_sections("sequences.s1.body", 64)
}

test "a template uses at most 200 motifs" {
  words = List.filled_by(200, i => "m{i}")
  body = words.chunks(8).map(chunk => chunk.join(" ")).join(",")
  expect resolve(side_by_side([sequence("", body)]), _ => find_motif("c")) succeeds
  expect resolve(
    side_by_side([sequence("one_more", body)]),
    _ => find_motif("c"),
  ) fails :too_many_motifs(_, 200)
}
