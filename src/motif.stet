// A motif is a unit of bands, which a block repeats a whole number of times.
import json { Json }
import ./names { Color, Name, Note }
import ./refusal { Refusal }

pub const max_block_rows = 2_000

pub type Rows = Int where 1 <= it <= max_block_rows

// Each row of a band takes one pick of each role in `weft`, such as a ground and an inlaid figure.
pub data Band { rows: Rows, weft: Weft }
pub type Weft = List<Name> where 1 <= it.size <= 4
pub type Bands = List<Band> where 1 <= it.size <= 64

pub data Motif {
  meaning: Note = "",
  bands: Bands,
  min_rows: Rows,
  max_rows: Rows,
  fixed_colors: Map<Name, Color> = Map(),
}

pub Motif is Json

pub fn Motif.unit_rows(self) -> Int {
  claim result >= 1 and result == @bands.sum(band => Int(band.rows))

  @bands.sum(band => Int(band.rows))
}

// Whether a block of this many rows is whole units, within the designer's limits.
pub fn Motif.allows(self, rows: Int) -> Bool {
  @min_rows <= rows <= @max_rows and rows % @unit_rows() == 0
}

// Every number of rows that a block may have, shortest first.
pub fn Motif.lengths(self) -> List<Size> {
  unit = @unit_rows()
  var lengths = List<Size>()
  for rows in Int(@min_rows).round_up(unit)..=@max_rows by unit { lengths.push(rows) }
  lengths
}

pub fn Motif.roles(self) -> Set<Name> {
  claim every band in @bands {
    every role in band.weft { result.has(role) }
  }

  claim every role in result { @bands.any(band => band.weft.has(role)) }

  Set.of(@bands.flat_map(band => copy band.weft))
}

// No two of the roles in its bands look the same.
pub spec fn Motif.has_distinct_roles(self) -> Bool {
  every band in @bands {
    every other_band in @bands {
      every one in band.weft {
        every other in other_band.weft { not names.are_lookalikes(one, other) }
      }
    }
  }
}

// Refuses limits that hold no whole unit. It also refuses a fixed color for a role that isn't
// there, since a misspelling would leave the real role open. A motif has to pass
// `lookalikes.check_motif` too.
pub fn Motif.check_limits_and_fixed_roles(self) {
  if @lengths().is_empty() { fail Refusal.no_whole_unit(@unit_rows()) }
  roles = @roles()
  for role, _ in @fixed_colors {
    if not roles.has(role) { fail Refusal.unknown_role("fixed_colors.{role}") }
  }
}

// A motif as a template uses it. `renamed` has the template's names for some of its roles.
pub data Figure { name: Name, motif: Motif, renamed: Map<Name, Name> }

pub fn Figure.role_for(self, own_role: Name) -> Name {
  claim if @renamed.has(own_role) { result == @renamed[own_role] } else { result == own_role }

  @renamed.get(own_role) else own_role
}
