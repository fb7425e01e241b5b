// These tests weave the instructions row by row, as a weaver would, and compare the cloth that
// comes out with a plain reading of its template. They know nothing of how it was planned.
import ./cloth { Cloth, Cm, SizeCm }
import ./design
import ./motif { Band, Motif }
import ./names { Color, Name }
import ./palette { Swap }
import ./samples { order_of }
import ./template { Loom, Placement, Section, Sequence, Strip, Stripe, Template }

type MotifName = filler | pair | triple | royal

// The limits are wide, so that most generated templates can line up.
fn motif_named(name: Str) -> Motif {
  band = Band { rows: 1, weft: ["ground"] }
  inlay = Band { rows: 1, weft: ["ground", "figure"] }
  motif = match MotifName.from_name(name) else panic("templates only use those names") {
    :filler => Motif { bands: [band], min_rows: 1, max_rows: 30 }
    :pair => Motif { bands: [band, inlay], min_rows: 3, max_rows: 19 }
    :triple => Motif { bands: [Band { ..band, rows: 2 }, inlay], min_rows: 3, max_rows: 20 }
    :royal => Motif {
      bands: [Band { rows: 1, weft: ["crown"] }, Band { ..band, rows: 3 }],
      min_rows: 4,
      max_rows: 25,
      fixed_colors: Map.of_pairs([("crown", "gold")]),
    }
  }

  Motif { ..motif, meaning: "what {name} means" }
}

// The order chooses the ground and the figure. The template fixes the edge, and has a default for
// the accent. The royal motif fixes the crown, which is also called "halo" where it's renamed.
table Role | color: Str {
  ground   | "blue"
  figure   | "red"
  edge     | "black"
  accent   | "white"
}

fn dyed(role: Str, swap: Swap) -> Color {
  color = Color(Role.from_name(role)?.color else "gold")
  swap.get(color) else color
}

// In alphabetical order, as yarn is listed. No role is green until a swap makes it so.
type Dye = black | blue | gold | green | red | white

// The colors that aren't fixed. palette.tests has the swaps that are refused.
type OpenDye = blue | green | red | white

data BlockSketch { motif: MotifName, mirrored: Bool, ground: Role, renames_others: Bool }
data SectionSketch { blocks: UpToThree<BlockSketch>, is_doubled: Bool }

data SequenceSketch {
  warp: UpToThree<(Role, u8)>,
  border: [SectionSketch; 2],
  body: UpToThree<SectionSketch>,
  strips: UpToThree<(u8, Bool)>,  // each one's offset, and whether it's mirrored
}

type UpToThree<T> = List<T> where 1 <= it.size <= 3
type BorderSize = Int where 0 <= it <= 3
type StripCount = Int where 1 <= it <= 10
data Sketch { sequences: UpToThree<SequenceSketch>, border_size: BorderSize, symmetric: Bool }

fn BlockSketch.placement(self) -> Placement {
  var roles = Map<Name, Name>()
  if @ground is not :ground { roles["ground"] = @ground.name }
  if @renames_others {
    match @motif {
      :filler => {}
      :pair | :triple => roles["figure"] = "ground"
      :royal => roles["crown"] = "halo"
    }
  }

  Placement { motif: @motif.name, mirrored: @mirrored, roles }
}

fn SectionSketch.section(self, repeat: Int) -> Section {
  Section { blocks: @blocks.map(block => block.placement()), repeat }
}

// Every border has `size` sections, once its repeats are written out.
fn SequenceSketch.border_of(self, size: BorderSize) -> List<Section> {
  if size == 0 { return [] }
  [outer, inner] = @border
  if size == 1 or outer.is_doubled { return [outer.section(size)] }
  [outer.section(1), inner.section(size - 1)]
}

fn Sketch.template(self) -> Template {
  var sequences = Map<Name, Sequence>(), strips = List<Strip>()
  for i, sketch in @sequences {
    // A template can only give a color to a role that it uses.
    every_role = Role.all.map(role => Stripe { role: role.name, ends: 10 })
    sequences["s{i}"] = Sequence {
      warp: sketch.warp.map(((role, ends)) => Stripe { role: role.name, ends: Int(ends) + 1 })
        + if i == 0 { every_role } else { [] },
      border: sketch.border_of(@border_size),
      body: sketch.body.map(part => part.section(if part.is_doubled { 2 } else { 1 })),
    }

    for (offset, mirrored) in sketch.strips {
      strips.push(Strip { sequence: "s{i}", offset, mirrored })
    }
  }

  Template {
    loom: Loom { strip_width_mm: 100, rows_per_cm: 1 },
    tolerance_cm: 100,
    sequences,
    strips,
    symmetric: @symmetric,
    fixed_colors: Map.of_pairs([("edge", "black")]),
    default_colors: Map.of_pairs([("accent", "white"), ("edge", "gray"), ("ground", "gray")]),
  }
}

fn written_out(sections: [Section]) -> List<List<Placement>> {
  sections.flat_map(section => List.filled(section.repeat, section.blocks.map(block => copy block)))
}

fn backward(sections: [List<Placement>]) -> List<List<Placement>> {
  sections.reversed().map(blocks => {
    blocks.reversed().map(block => Placement { ..block, mirrored: not block.mirrored })
  })
}

// The sections of one of the template's strips, if `count` of them lie between its borders.
fn sections_of(template: Template, strip: Strip, count: Int) -> List<List<Placement>> {
  sequence = template.sequences[strip.sequence]
  border = written_out(sequence.border)
  body = if strip.mirrored {
    backward(written_out(sequence.body))
  } else {
    written_out(sequence.body)
  }

  expect count > 0 and count % body.size == 0
  border + List.filled_by(count, i => body[(strip.offset + i) % body.size]) + backward(border)
}

// The fewest sections in which all the bodies end together.
fn repeat_size(template: Template) -> Int {
  sizes = template.sequences.values().map(sequence => written_out(sequence.body).size)
  var count = 1
  while sizes.any(size => count % size != 0) { count += 1 }
  count
}

fn lengths_of(blocks: [Placement]) -> Set<Int> {
  var totals = Set<Int>.of([0])
  for block in blocks {
    motif = motif_named(block.motif)
    var longer = Set<Int>()
    for rows in motif.min_rows..=motif.max_rows {
      if rows % motif.bands.sum(band => Int(band.rows)) != 0 { continue }
      for total in totals { longer.add(total + rows) }
    }

    totals = longer
  }

  totals
}

fn can_line_up(template: Template) -> Bool {
  count = repeat_size(template)
  strips = template.strips.map(strip => sections_of(template, strip, count))
  var known = Map<List<Name>, Set<Int>>()
  for k in 0..strips[0].size {
    lengths = strips.map(sections => {
      copy known.get_or_insert_by(
        sections[k].map(block => block.motif),
        () => lengths_of(sections[k]),
      )
    })

    if not lengths[0].any(rows => lengths.all(others => others.has(rows))) { return false }
  }

  true
}

// Weaves a strip, and checks each block against its place in the template. Returns the colors of
// each row's picks.
fn woven(told: Instructions, sections: [List<Placement>], swap: Swap) -> List<List<Text>> {
  placements = sections.flat_map(blocks => copy blocks)
  expect told.blocks.map(step => (step.motif, step.mirrored))
    == placements.map(block => (Text(block.motif), block.mirrored))
  expect told.blocks.map(step => step.lines_up)
    == sections.flat_map(blocks => List.filled_by(blocks.size, i => i == 0))
  expect told.meanings == Map.of(told.blocks, step => (step.motif, "what {step.motif} means"))

  var rows = List<List<Text>>()
  for i, step in told.blocks {
    motif = motif_named(step.motif)
    unit = motif.bands.flat_map(band => {
      List.filled(
        band.rows,
        band.weft.map(role => Text(dyed(placements[i].roles.get(role) else role, swap))),
      )
    })

    unit_woven =
      step.bands.flat_map(band => List.filled(band.rows, band.colors.map(color => Text(color))))
    expect unit_woven == if step.mirrored { unit.reversed() } else { unit }
    expect step.first_row == rows.size + 1
    for _ in 0..step.times { rows += unit_woven }
    expect step.last_row == rows.size
    expect motif.min_rows <= step.times * unit.size <= motif.max_rows
  }

  rows
}

fn seam_rows(told: Instructions) -> List<Int> {
  told.blocks.filter(block => block.lines_up).map(block => block.first_row)
}

// The motif and the rows of each block, by section, in the order that the designer wrote them.
fn unmirrored(told: Instructions, strip: Strip, border_size: Int) -> List<List<(Text, Int)>> {
  var sections = List<List<(Text, Int)>>()
  for step in told.blocks {
    if step.lines_up { sections.push([]) }
    sections[sections.size - 1].push((step.motif, step.last_row - step.first_row + 1))
  }

  foot = sections.size - border_size
  for k in (if strip.mirrored { border_size } else { foot })..sections.size {
    sections[k].reverse()
  }

  sections
}

// A pick takes 100 mm, and an end the strip's length and 50 cm. Both get 10% more.
fn yarn_for(rows: [List<Text>], warp: [WarpStripe]) -> List<Yarn> {
  estimates = Dye.all.map(dye => {
    color = dye.name
    picks = rows.sum(row => row.count(pick => pick == color))
    ends = warp.filter(stripe => stripe.color == color).sum(stripe => stripe.ends)
    (warp_m, weft_m) = ((ends * (rows.size + 50) * 11).ceil_div(1_000), (picks * 11).ceil_div(100))
    Yarn { color, warp_m, weft_m, total_m: warp_m + weft_m }
  })

  estimates.filter(yarn => yarn.total_m > 0)
}

test "a cloth is its template, and can be woven and sewn together" (
  sketch: Sketch,
  length_cm: SizeCm,
  count: StripCount,
  swapped: List<(OpenDye, Dye)>,
) {
  swap = Map.of(swapped, ((from, to)) => (Color(from.name), Color(to.name)))
  colors: Map<Name, Color> = Map.of_pairs([("ground", "blue"), ("figure", "red")])
  (template, width_cm) = (sketch.template(), SizeCm(10 * count))
  cloth = Cloth(design.resolve(template, motif_named), length_cm, width_cm, colors, swap) catch e {
    expect match e {
      :no_fit(nearest) => nearest > Cm(length_cm + 100) or nearest < Cm(length_cm - 100)
      :border_cannot_line_up(_) | :body_cannot_line_up(_) => not can_line_up(template)
      else => false
    }

    return
  }

  order = order_of(cloth, length_cm, width_cm)
  first = for_strip(order, 1)
  seams = seam_rows(first)
  expect cloth.strip_count == count and (first.rows - length_cm).abs() <= 100
  var fetched = List<Yarn>(), first_seen = Map<(List<Text>, Int), List<(Text, Int)>>()
  for number in 1..=count {
    is_reflected = template.symmetric and 2 * number > count + 1
    strip = template.strips[
      (if is_reflected { count - number } else { number - 1 }) % template.strips.size
    ]
    told = for_strip(order, number)
    rows = woven(told, sections_of(template, strip, seams.size - 2 * sketch.border_size), swap)
    expect rows.size == first.rows and told.rows == first.rows
    expect seam_rows(told) == seams

    // The foot mirrors the head.
    border_rows = seams[sketch.border_size] - 1
    expect rows.first_items(border_rows) == rows.last_items(border_rows).reversed()

    // Wherever a section has the same rows, so does each of its blocks.
    for blocks in unmirrored(told, strip, sketch.border_size) {
      section = (blocks.map(block => block.0), blocks.sum(block => block.1))
      expect first_seen.get_or_insert(section, blocks) == blocks
    }

    warp = template.sequences[strip.sequence].warp.map(stripe => WarpStripe {
      color: dyed(stripe.role, swap),
      ends: stripe.ends,
    })

    expect told.warp == if is_reflected { warp.reversed() } else { warp }
    expect told.yarn == yarn_for(rows, warp)
    fetched += told.yarn
  }

  // The order's totals are what its weavers fetch.
  totals = fetched.group_by(part => part.color).map((color, parts) => Yarn {
    color,
    warp_m: parts.sum(part => part.warp_m),
    weft_m: parts.sum(part => part.weft_m),
    total_m: parts.sum(part => part.total_m),
  })

  expect yarn.for_cloth(cloth) == totals.sorted_by(total => total.color)
}
