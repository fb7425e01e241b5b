// These tests weave the instructions row by row, as a weaver would, and look at the cloth that
// comes out. They know nothing of how it was planned.
import ./cloth { Cloth, SizeCm }
import ./design
import ./motif { Band, Motif }
import ./names { Color, Name }
import ./template { Loom, Placement, Section, Sequence, Strip, Stripe, Template }

type MotifName = filler | pair | triple | royal

// The limits are wide, so that most generated templates can line up.
fn motif_named(name: Str) -> Motif {
  band = Band { rows: 1, weft: ["ground"] }
  inlay = Band { rows: 1, weft: ["ground", "figure"] }
  match MotifName.from_name(name) else panic("templates only use those names") {
    :filler => Motif { bands: [band], min_rows: 1, max_rows: 30 }
    :pair => Motif { bands: [band, inlay], min_rows: 3, max_rows: 19 }
    :triple => Motif { bands: [Band { ..band, rows: 2 }, inlay], min_rows: 3, max_rows: 20 }
    :royal => Motif {
      bands: [Band { rows: 1, weft: ["crown"] }, Band { ..band, rows: 3 }],
      min_rows: 4,
      max_rows: 25,
      fixed_colors: Map.of_pairs([("crown", "gold")]),
    }
  }
}

type Blocks = List<(MotifName, Bool)> where 1 <= it.size <= 3
type Body = List<Blocks> where 1 <= it.size <= 3
data Sketch { border: Blocks, body: Body, offset: u8, mirrored: Bool }
type Sketches = List<Sketch> where 1 <= it.size <= 3

fn section(blocks: Blocks) -> Section {
  Section { blocks: blocks.map(((name, mirrored)) => Placement { motif: name.name, mirrored }) }
}

fn template_from(sketches: Sketches, symmetric: Bool) -> Template {
  warp = [Stripe { role: "ground", ends: 90 }, Stripe { role: "figure", ends: 10 }]
  var sequences = Map<Name, Sequence>(), strips = List<Strip>()
  for i, sketch in sketches {
    sequences["s{i}"] = Sequence {
      warp,
      border: [section(sketch.border)],
      body: sketch.body.map(section),
    }

    strips.push(Strip { sequence: "s{i}", offset: sketch.offset, mirrored: sketch.mirrored })
  }

  Template {
    loom: Loom { strip_width_mm: 100, rows_per_cm: 1 },
    tolerance_cm: 100,
    sequences,
    strips,
    symmetric,
  }
}

// The colors of each row of a strip. It also checks each block against its motif.
fn woven(told: Instructions) -> List<Text> {
  var rows = List<Text>()
  for block in told.blocks {
    motif = motif_named(block.motif)
    unit = motif.bands.flat_map(band => List.filled(band.rows, dyed(band.weft)))
    expect block.first_row == rows.size + 1
    for _ in 0..block.times {
      unit_woven = block.bands.flat_map(band => List.filled(band.rows, band.colors.join("+")))
      expect unit_woven == if block.mirrored { unit.reversed() } else { unit }
      rows += unit_woven
    }

    expect block.last_row == rows.size
    expect motif.min_rows <= block.times * unit.size <= motif.max_rows
  }

  rows
}

fn dyed(roles: [Name]) -> Text {
  roles.join("+").replace("ground", "blue").replace("figure", "red").replace("crown", "gold")
}

fn seam_rows(told: Instructions) -> List<Int> {
  told.blocks.filter(block => block.lines_up).map(block => block.first_row)
}

test "any cloth that's accepted can be woven and sewn together" (
  sketches: Sketches,
  symmetric: Bool,
  length_cm: SizeCm,
) {
  colors: Map<Name, Color> = Map.of_pairs([("ground", "blue"), ("figure", "red")])
  template = template_from(sketches, symmetric)
  cloth = Cloth(design.resolve(template, motif_named), length_cm, 50, colors) catch e {
    expect e is :no_fit(_) | :border_cannot_line_up(_) | :body_cannot_line_up(_)
    return
  }

  order = Order {
    template: "t",
    notes: "",
    length_cm,
    width_cm: 50,
    placed_at: Moment.epoch(),
    cloth,
  }

  first = for_strip(order, 1)
  expect (first.rows - length_cm).abs() <= 100
  for number in 1..=5 {
    told = for_strip(order, number)
    rows = woven(told)
    expect rows.size == first.rows
    expect seam_rows(told) == seam_rows(first)

    // The foot mirrors the head.
    border_rows = seam_rows(told)[1] - 1
    expect rows.first_items(border_rows) == rows.last_items(border_rows).reversed()

    // A pick takes at least 100 mm, and an end at least the strip's length.
    for color in ["blue", "red", "gold"] {
      estimate = told.yarn.first_where(yarn => yarn.color == color) else Yarn { color }
      expect estimate.weft_m * 1_000 >= 100 * rows.count(row => row.contains(color))
      expect estimate.warp_m * 100
        >= rows.size * told.warp.filter(stripe => stripe.color == color).sum(stripe => stripe.ends)
    }
  }
}
