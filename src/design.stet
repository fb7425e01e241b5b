// What a template means, whatever the size: the motifs of each section in each strip, once its
// repeats, mirrors and offsets are applied, and the lengths on which all the strips can agree.
import bitset { BitSet }
import ./lengths
import ./motif { Figure, Motif }
import ./names { Name }
import ./refusal { Refusal }
import ./template { Placement, Section, Template, Warp }

pub const max_section_rows = 2_000
const max_sections = 64  // in a border, and in one repeat of the body
const max_figures = 200

pub data Design {
  template: Template,
  figures: List<Figure>,
  figure_lengths: List<BitSet>,
  strips: List<StripDesign>,
  border_size: Size,
  section_lengths: List<BitSet>,  // what each section can be in every strip at once
}

// Every strip has the same number of sections: the border's, and then one repeat of the body's.
pub data StripDesign { warp: Warp, sections: List<List<Slot>> }

// A place for one block. `figure` is an index into the design's figures.
pub data Slot { figure: Size, mirrored: Bool }

data SequenceDesign { warp: Warp, border: List<List<Slot>>, body: List<List<Slot>> }

pub fn resolve(template: Template, find_motif: fn(Name) -> Motif?) -> Design {
  var figures = List<Figure>(), sequences = Map<Name, SequenceDesign>()
  for i, strip in template.strips {
    if sequences.has(strip.sequence) { continue }
    sequence = template.sequences.get(strip.sequence)
      else fail Refusal.unknown_sequence("strips[{i}].sequence")
    field = "sequences.{strip.sequence}"
    sequences[strip.sequence] = SequenceDesign {
      warp: sequence.warp,
      border: expand(sequence.border, "{field}.border", edit figures, find_motif),
      body: expand(sequence.body, "{field}.body", edit figures, find_motif),
    }
  }

  for name, _ in template.sequences {
    if not sequences.has(name) { fail Refusal.unused_sequence("sequences.{name}") }
  }

  (border_size, body_size) = common_sizes(sequences)
  strips = template.strips.map(strip => {
    sequence = sequences[strip.sequence]
    body = if strip.mirrored { mirror(sequence.body) } else { sequence.body }
    start = strip.offset % body.size
    repeat = List.filled_by(body_size, i => body[(start + i) % body.size])
    StripDesign { warp: sequence.warp, sections: sequence.border + repeat }
  })

  figure_lengths = figures.map(figure => BitSet.of(figure.motif.lengths()))
  section_lengths =
    List.filled_by(border_size + body_size, i => common_lengths(strips, i, figure_lengths))
  if section_lengths.find_where(rows => rows.is_empty()) is some(i) {
    if i < border_size { fail Refusal.border_cannot_line_up(i + 1) }
    fail Refusal.body_cannot_line_up(i - border_size + 1)
  }

  Design { template, figures, figure_lengths, strips, border_size, section_lengths }
}

// Writes out each repeated section, and adds the figures that haven't been seen yet.
fn expand(
  sections: [Section],
  field: Str,
  edit figures: List<Figure>,
  find_motif: fn(Name) -> Motif?,
) -> List<List<Slot>> {
  if sections.sum(section => Int(section.repeat)) > max_sections {
    fail Refusal.too_many_sections(field, max_sections)
  }

  var expanded = List<List<Slot>>()
  for i, section in sections {
    var slots = List<Slot>()
    for j, block in section.blocks {
      figure = add_figure(edit figures, block, "{field}[{i}].blocks[{j}]", find_motif)
      slots.push(Slot { figure, mirrored: block.mirrored })
    }

    expanded.grow_by(section.repeat, slots)
  }

  expanded
}

fn add_figure(
  edit figures: List<Figure>,
  block: Placement,
  field: Str,
  find_motif: fn(Name) -> Motif?,
) -> Size {
  known = figures.find_where(figure => figure.name == block.motif and figure.renamed == block.roles)
  if known is some(index) { return index }
  if figures.size == max_figures { fail Refusal.too_many_motifs(field, max_figures) }

  motif = find_motif(block.motif) else fail Refusal.unknown_motif("{field}.motif")
  roles = motif.roles()
  for role, _ in block.roles {
    if not roles.has(role) { fail Refusal.unknown_role("{field}.roles.{role}") }
  }

  figures.push(Figure { name: block.motif, motif, renamed: block.roles })
  figures.size - 1
}

// The number of sections in the border, and the fewest in which every body ends together.
fn common_sizes(sequences: Map<Name, SequenceDesign>) -> (Size, Size) {
  border_size = sequences.values()[0].border.size
  var body_size: Size = 1
  for name, sequence in sequences {
    if sequence.border.size != border_size {
      fail Refusal.uneven_borders("sequences.{name}.border")
    }

    body_size = body_size / body_size.gcd(sequence.body.size) * sequence.body.size
    if body_size > max_sections {
      fail Refusal.too_many_sections("sequences.{name}.body", max_sections)
    }
  }

  (border_size, body_size)
}

fn mirror(sections: [List<Slot>]) -> List<List<Slot>> {
  sections.reversed().map(slots => {
    slots.reversed().map(slot => Slot { ..slot, mirrored: not slot.mirrored })
  })
}

fn common_lengths(strips: [StripDesign], section: Size, figure_lengths: [BitSet]) -> BitSet {
  var common = BitSet()
  _ = common.add_range(1, max_section_rows + 1)
  for strip in strips {
    common.retain_all(
      lengths.totals(strip.sections[section].map(slot => figure_lengths[slot.figure]))
    )
  }

  common
}
