// What a template means, whatever the size: the motifs of each section in each strip, once its
// repeats, mirrors and offsets are applied, and the lengths on which all the strips can agree.
import bitset { BitSet }
import ./lengths
import ./motif { Figure, Motif }
import ./names { Name }
import ./refusal { Refusal }
import ./template { Placement, Section, Sequence, Strip, Template, Warp }

pub const max_section_rows = 2_000
const max_sections = 64  // in a border, and in one repeat of the body
const max_figures = 200

pub data Design {
  template: Template,
  figures: List<Figure>,
  figure_lengths: List<BitSet>,
  strips: List<StripDesign>,
  border_size: Size,
  section_lengths: List<BitSet>,  // what each section can be in every strip at once
}

// Every strip has the same number of sections: the border's, and then one repeat of the body's.
pub data StripDesign { warp: Warp, sections: List<List<Slot>> }

// A place for one block. `figure` is an index into the design's figures.
pub data Slot { figure: Size, mirrored: Bool }

data SequenceDesign { warp: Warp, border: List<List<Slot>>, body: List<List<Slot>> }

pub fn resolve(template: Template, find_motif: fn(Name) -> Motif?) -> Design {
  claim if succeeds {
    identical(result.template, template) and result.follows(template)
  }

  claim if succeeds {
    every figure in result.figures { identical(find_motif(figure.name), some(figure.motif)) }
  }

  var figures = List<Figure>(), sequences = Map<Name, SequenceDesign>()
  for i, strip in template.strips {
    invariant every figure in figures { identical(find_motif(figure.name), some(figure.motif)) }
    invariant every name, found in sequences {
      template.sequences.get(name) is some(written) and found.follows(written, figures)
    }

    if sequences.has(strip.sequence) { continue }
    sequence = template.sequences.get(strip.sequence)
      else fail Refusal.unknown_sequence("strips[{i}].sequence")
    field = "sequences.{strip.sequence}"
    sequences[strip.sequence] = SequenceDesign {
      warp: sequence.warp,
      border: expand(sequence.border, "{field}.border", edit figures, find_motif),
      body: expand(sequence.body, "{field}.body", edit figures, find_motif),
    }
  }

  for name, _ in template.sequences {
    if not sequences.has(name) { fail Refusal.unused_sequence("sequences.{name}") }
  }

  (border_size, body_size) = common_sizes(sequences)
  strips = template.strips.map(strip => sequences[strip.sequence].for_strip(strip, body_size))
  figure_lengths = figures.map(figure => BitSet.of(figure.motif.lengths()))
  section_lengths =
    List.filled_by(border_size + body_size, i => common_lengths(strips, i, figure_lengths))
  if section_lengths.find_where(rows => rows.is_empty()) is some(i) {
    if i < border_size { fail Refusal.border_cannot_line_up(i + 1) }
    fail Refusal.body_cannot_line_up(i - border_size + 1)
  }

  Design { template, figures, figure_lengths, strips, border_size, section_lengths }
}

fn SequenceDesign.for_strip(self, strip: Strip, body_size: Size) -> StripDesign {
  require body_size > 0 and @body.size > 0 and body_size % @body.size == 0
  claim every sequence: Sequence {
    every figures: List<Figure> {
      if @follows(sequence, figures) { result.follows(strip, sequence, @border.size, figures) }
    }
  }

  body = if strip.mirrored { mirror_sections(@body) } else { @body }
  start = strip.offset % body.size
  repeat = List.filled_by(body_size, i => body[(start + i) % body.size])
  StripDesign { warp: @warp, sections: @border + repeat }
}

// Writes out each repeated section, and adds the figures that haven't been seen yet.
fn expand(
  sections: [Section],
  field: Str,
  edit figures: List<Figure>,
  find_motif: fn(Name) -> Motif?,
) -> List<List<Slot>> {
  claim extends(figures, old figures)
  claim every i in old figures.size..figures.size {
    identical(find_motif(figures[i].name), some(figures[i].motif))
  }

  claim if succeeds { all_stand_for(result, written_out(sections), figures) }

  if sections.sum(section => Int(section.repeat)) > max_sections {
    fail Refusal.too_many_sections(field, max_sections)
  }

  var expanded = List<List<Slot>>()
  for i, section in sections {
    invariant extends(figures, old figures)
    invariant all_stand_for(expanded, written_out(sections[..i]), figures)

    var slots = List<Slot>()
    for j, block in section.blocks {
      invariant extends(figures, old figures)
      invariant all_stand_for(expanded, written_out(sections[..i]), figures)
      invariant stand_for(slots, section.blocks[..j], figures)

      figure = add_figure(edit figures, block, "{field}[{i}].blocks[{j}]", find_motif)
      slots.push(Slot { figure, mirrored: block.mirrored })
    }

    expanded.grow_by(section.repeat, slots)
  }

  expanded
}

fn add_figure(
  edit figures: List<Figure>,
  block: Placement,
  field: Str,
  find_motif: fn(Name) -> Motif?,
) -> Size {
  claim extends(figures, old figures)
  claim every i in old figures.size..figures.size {
    identical(find_motif(figures[i].name), some(figures[i].motif))
  }

  claim if succeeds {
    figures.get(result) is some(figure)
      and figure.name == block.motif
      and figure.renamed == block.roles
  }

  known = figures.find_where(figure => figure.name == block.motif and figure.renamed == block.roles)
  if known is some(index) { return index }
  if figures.size == max_figures { fail Refusal.too_many_motifs(field, max_figures) }

  motif = find_motif(block.motif) else fail Refusal.unknown_motif("{field}.motif")
  roles = motif.roles()
  for role, _ in block.roles {
    if not roles.has(role) { fail Refusal.unknown_role("{field}.roles.{role}") }
  }

  figures.push(Figure { name: block.motif, motif, renamed: block.roles })
  figures.size - 1
}

// The number of sections in the border, and the fewest in which every body ends together.
fn common_sizes(sequences: Map<Name, SequenceDesign>) -> (Size, Size) {
  require every _, sequence in sequences { sequence.body.size > 0 }
  claim if succeeds {
    result.1 > 0 and every _, sequence in sequences {
      sequence.border.size == result.0 and result.1 % sequence.body.size == 0
    }
  }

  border_size = sequences.values()[0].border.size
  var body_size: Size = 1
  for name, sequence in sequences {
    if sequence.border.size != border_size {
      fail Refusal.uneven_borders("sequences.{name}.border")
    }

    body_size = body_size / body_size.gcd(sequence.body.size) * sequence.body.size
    if body_size > max_sections {
      fail Refusal.too_many_sections("sequences.{name}.body", max_sections)
    }
  }

  (border_size, body_size)
}

fn mirror_sections(sections: [List<Slot>]) -> List<List<Slot>> {
  sections.reversed().map(slots => mirror_slots(slots))
}

pub fn mirror_slots(slots: [Slot]) -> List<Slot> {
  slots.reversed().map(slot => Slot { ..slot, mirrored: not slot.mirrored })
}

fn common_lengths(strips: [StripDesign], section: Size, figure_lengths: [BitSet]) -> BitSet {
  var common = BitSet()
  _ = common.add_range(1, max_section_rows + 1)
  for strip in strips {
    common.retain_all(
      lengths.totals(strip.sections[section].map(slot => figure_lengths[slot.figure]))
    )
  }

  common
}

// The rest says what a template means, for the claims above. It shares no code with `resolve`.
pub spec fn Design.follows(self, template: Template) -> Bool {
  @strips.size == template.strips.size and every i, strip in template.strips {
    template.sequences.get(strip.sequence) is some(sequence)
      and @strips[i].follows(strip, sequence, @border_size, @figures)
  }
}

// The blocks of each section, with a repeated one there as many times as it says.
spec fn written_out(sections: [Section]) -> [[Placement]] {
  sections.flat_map(section => range_list(0, section.repeat).map(_ => section.blocks[..]))
}

// The slots have these blocks' motifs, renamed roles and directions, in the same order.
spec fn stand_for(slots: [Slot], blocks: [Placement], figures: [Figure]) -> Bool {
  slots.size == blocks.size and every i in 0..slots.size {
    figures.get(slots[i].figure) is some(figure)
      and figure.name == blocks[i].motif
      and figure.renamed == blocks[i].roles
      and slots[i].mirrored == blocks[i].mirrored
  }
}

spec fn all_stand_for(expanded: [List<Slot>], sections: [[Placement]], figures: [Figure]) -> Bool {
  expanded.size == sections.size
    and every k in 0..expanded.size { stand_for(expanded[k], sections[k], figures) }
}

spec fn placements_backward(blocks: [Placement]) -> [Placement] {
  blocks.reversed().map(block => Placement { ..block, mirrored: not block.mirrored })
}

// The body is read from the strip's offset, and backward if the strip is mirrored.
spec fn body_section(body: [[Placement]], strip: Strip, k: Int) -> [Placement] {
  require k >= 0 and body.size > 0

  at = (strip.offset + k) % body.size
  if strip.mirrored { placements_backward(body[body.size - 1 - at]) } else { body[at] }
}

// A strip has its sequence's warp and border, and then its body a whole number of times.
spec fn StripDesign.follows(
  self,
  strip: Strip,
  sequence: Sequence,
  border_size: Int,
  figures: [Figure],
) -> Bool {
  body = written_out(sequence.body)
  @warp == sequence.warp
    and 0 <= border_size < @sections.size
    and all_stand_for(@sections[..border_size], written_out(sequence.border), figures)
    and body.size > 0
    and (@sections.size - border_size) % body.size == 0
    and every k in 0..@sections.size - border_size {
      stand_for(@sections[border_size + k], body_section(body, strip, k), figures)
    }
}

spec fn SequenceDesign.follows(self, sequence: Sequence, figures: [Figure]) -> Bool {
  @warp == sequence.warp
    and all_stand_for(@border, written_out(sequence.border), figures)
    and all_stand_for(@body, written_out(sequence.body), figures)
}

spec fn extends(figures: [Figure], earlier: [Figure]) -> Bool {
  earlier.size <= figures.size and every i in 0..earlier.size { identical(figures[i], earlier[i]) }
}
