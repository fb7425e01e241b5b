// Every refusal of two names that look the same. names.stet decides which names do.
import ./design { Design }
import ./motif { Motif }
import ./names { Color, Name }
import ./palette { all_roles }
import ./refusal { Refusal }

// A new design that's named like a saved one was likely meant as an edit of it.
pub fn check_new_name(name: Str, saved: [Text]) {
  if saved.any(other => names.are_lookalikes(name, other)) { fail Refusal.name_like_a_saved_one }
}

pub fn check_motif(motif: Motif) {
  claim if fails { fails :lookalike(_) }
  claim if succeeds { motif.has_distinct_roles() }

  check_roles(motif.roles().keys())
}

// `roles` are those of the design's stripes and picks, under the template's names for them.
pub fn check_design_roles(design: Design, roles: Set<Name>) {
  proved require all_roles(design, role => roles.has(role))
  claim if fails { fails :lookalike(_) }
  claim if succeeds { has_distinct_roles(design) }
  claim if succeeds {
    every figure in design.figures { figure.motif.has_distinct_roles() }
  }

  check_roles(roles.keys())
  proof distinct_roles_cover(design, roles)  // Without this, the search only sometimes succeeds.

  if not renaming_may_hide_lookalikes(design) { return }  // This only saves time.
  for figure in design.figures { check_motif(figure.motif) }
}

// The check of a design's roles only misses a motif's lookalikes if a block renames its roles.
// Motifs tend to share their roles, so one search of all such motifs is much quicker than one of
// each.
fn renaming_may_hide_lookalikes(design: Design) -> Bool {
  claim if not result and has_distinct_roles(design) {
    every figure in design.figures { figure.motif.has_distinct_roles() }
  }

  var own_roles = Set<Name>()
  for done, figure in design.figures {
    invariant every earlier in design.figures[..done] {
      earlier.renamed.is_empty() or every band in earlier.motif.bands {
        every role in band.weft { own_roles.has(role) }
      }
    }

    if not figure.renamed.is_empty() { own_roles.add_all(figure.motif.roles()) }
  }

  names.find_lookalike(own_roles.keys()) is not none
}

// A second spelling of a fixed role would be left open.
fn check_roles(roles: [Name]) {
  claim if fails { fails :lookalike(_) }
  claim if succeeds {
    every one in roles {
      every other in roles { not names.are_lookalikes(one, other) }
    }
  }

  if names.find_lookalike(roles) is some(i) { fail Refusal.lookalike("roles.{roles[i]}") }
}

// A second spelling of a color would get a yarn total of its own.
pub fn check_colors(given: [MapEntry<Name, Color>]) {
  claim if fails {
    fails :lookalike(_) and any one in given {
      any other in given {
        one.value != other.value and names.are_lookalikes(one.value, other.value)
      }
    }
  }

  if names.find_lookalike(given.map(entry => entry.value)) is some(i) {
    fail Refusal.lookalike("colors.{given[i].key}")
  }
}

// A key that only looks like one of the cloth's colors would leave it with yarn that has run out.
pub fn check_swap_keys(keys: [Color], colors: [Color]) {
  if names.find_lookalike_of(keys, colors) is some(i) { fail Refusal.lookalike("swap.{keys[i]}") }
}

// This is `check_colors` for after a swap, which is then the field at fault.
pub fn check_swapped_colors(colors: [Color]) {
  if names.find_lookalike(colors) is not none { fail Refusal.lookalike("swap") }
}

// The rest is for the claims above.

// No two of the roles in its stripes and picks look the same.
pub spec fn has_distinct_roles(design: Design) -> Bool {
  all_roles(design, one => all_roles(design, other => not names.are_lookalikes(one, other)))
}

// A design's roles are distinct if they're all in a set that has no lookalikes.
proof fn distinct_roles_cover(design: Design, roles: Set<Name>) {
  require all_roles(design, role => roles.has(role))
  require every one in roles {
    every other in roles { not names.are_lookalikes(one, other) }
  }

  claim has_distinct_roles(design)

  prove every one in roles {
    all_roles(design, other => not names.are_lookalikes(one, other))
  }
}
