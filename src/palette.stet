// Which color each role takes. Within a template, a role has one color wherever it appears.
import ./design { Design }
import ./lookalikes
import ./motif { Figure }
import ./names { Color, Name }
import ./refusal { Refusal }

pub type Colors = Map<Name, Color>

// For each yarn that has run out, the one to use instead.
pub type Swap = Map<Color, Color>

pub data Palette { roles: Set<Name>, fixed: Colors, defaults: Colors }

// Each role in `wanted` has that color in `colors`.
pub spec fn keeps(colors: Colors, wanted: Colors) -> Bool {
  every role, color in wanted { colors.get(role) == some(color) }
}

pub spec fn after_swap(color: Color, swap: Swap) -> Color { swap.get(color) else color }

// Each role in `wanted` has what the swap makes of that color.
pub spec fn keeps_swapped(colors: Colors, wanted: Colors, swap: Swap) -> Bool {
  every role, color in wanted { colors.get(role) == some(after_swap(color, swap)) }
}

// Each role that the figure's motif fixes has that color, under whichever name the template uses.
pub spec fn keeps_figure(colors: Colors, figure: Figure) -> Bool {
  every role, color in figure.motif.fixed_colors {
    colors.get(figure.role_for(role)) == some(color)
  }
}

// The template fixes this color for the role, or any of its motifs does.
pub spec fn is_fixed(design: Design, role: Name, color: Color) -> Bool {
  design.template.fixed_colors.get(role) == some(color) or any figure in design.figures {
    any own_role, fixed in figure.motif.fixed_colors {
      figure.role_for(own_role) == role and fixed == color
    }
  }
}

// Whether `is_there` holds of the role of each stripe and each pick.
pub spec fn all_roles(design: Design, is_there: fn(Name) -> Bool) -> Bool {
  design.strips.all(strip => strip.warp.all(stripe => is_there(stripe.role)))
    and design.figures.all(figure => all_picks(figure, is_there))
}

spec fn is_used(design: Design, role: Name) -> Bool {
  not all_roles(design, other => other != role)
}

spec fn all_picks(figure: Figure, is_there: fn(Name) -> Bool) -> Bool {
  every band in figure.motif.bands {
    every role in band.weft { is_there(figure.role_for(role)) }
  }
}

pub fn Palette.of(design: Design) -> Palette {
  claim if succeeds { keeps(result.fixed, design.template.fixed_colors) }
  claim if succeeds {
    every figure in design.figures { keeps_figure(result.fixed, figure) }
  }

  claim if succeeds { all_roles(design, role => result.roles.has(role)) }
  claim if succeeds { lookalikes.has_distinct_roles(design) }
  claim if succeeds {
    every figure in design.figures { figure.motif.has_distinct_roles() }
  }

  // It has no other roles or fixed colors than those, and keeps the designer's defaults.
  claim if succeeds {
    every role in result.roles { is_used(design, role) }
  }

  claim if succeeds {
    every role, color in result.fixed { is_fixed(design, role, color) }
  }

  claim if succeeds { result.defaults == design.template.default_colors }

  claim if fails {
    fails :lookalike(_) or fails :unknown_role(_) or fails :color_conflict(_)
  }

  roles = roles_in(design)
  lookalikes.check_design_roles(design, roles)
  check_known(roles, design.template.fixed_colors, "fixed_colors")
  check_known(roles, design.template.default_colors, "default_colors")

  var fixed = design.template.fixed_colors
  for figure in design.figures { add_fixed(edit fixed, figure) }
  lookalikes.check_colors(fixed.entry_list() + design.template.default_colors.entry_list())

  Palette { roles, fixed, defaults: design.template.default_colors }
}

fn add_fixed(edit fixed: Colors, figure: Figure) {
  claim if fails { fails :color_conflict(_) }
  claim if succeeds { keeps(fixed, old fixed) and keeps_figure(fixed, figure) }
  claim every role, color in fixed {
    (old fixed).get(role) == some(color) or any own, wanted in figure.motif.fixed_colors {
      figure.role_for(own) == role and wanted == color
    }
  }

  for own_role, color in figure.motif.fixed_colors {
    role = figure.role_for(own_role)
    if fixed.get(role) is some(other) and other != color {
      fail Refusal.color_conflict("fixed_colors.{role}")
    }

    fixed[role] = color
  }
}

// The color that a role would have in this order. A default that the order replaces isn't there.
spec fn Palette.color_in_cloth(self, asked: Colors, role: Name) -> Color? {
  if @fixed.has(role) { return @fixed.get(role) }
  if @roles.has(role) { asked.get(role) else @defaults.get(role) } else { none }
}

// The colors of an order. To ask for another color in a fixed role is refused, and not ignored,
// so that nobody is promised a color that they won't get.
pub fn Palette.choose(self, asked: Colors) -> Colors {
  claim if succeeds { keeps(result, @fixed) and keeps(result, asked) }
  claim if succeeds {
    every role in @roles { result.has(role) }
  }

  // A role that's neither fixed nor asked for takes its default.
  claim if succeeds {
    every role, color in result {
      @fixed.has(role) or asked.has(role) or @defaults.get(role) == some(color)
    }
  }

  // Colors are only refused as a lookalike if two of the cloth's own look the same.
  claim if fails :lookalike(_) {
    any role: Name, other_role: Name {
      @color_in_cloth(asked, role) is some(color)
        and @color_in_cloth(asked, other_role) is some(other)
        and color != other
        and names.are_lookalikes(color, other)
    }
  }

  // Any other refusal is for an unknown role, for replacing a fixed color, or for a missing one.
  claim if fails and not fails :lookalike(_) {
    (any role, color in asked {
      not @roles.has(role) or (@fixed.get(role) else color) != color
    })
      or any role in @roles {
        not (@fixed.has(role) or asked.has(role) or @defaults.has(role))
      }
  }

  claim never fails :no_fit(_)  // This keeps the proof about a cloth's length quick.

  check_known(@roles, asked, "colors")
  var colors = @fixed
  for role, color in asked {
    invariant every other: Name {
      if _rest.has(other) { colors.get(other) == @fixed.get(other) }
    }

    // Each color so far is the one that the cloth will have.
    invariant every other, given in colors { @color_in_cloth(asked, other) == some(given) }

    if colors.get(role) is some(fixed) and fixed != color {
      fail Refusal.fixed_color("colors.{role}")
    }

    colors[role] = color
  }

  for role in @roles {
    invariant keeps(colors, @fixed) and keeps(colors, asked)
    invariant every other, given in colors { @color_in_cloth(asked, other) == some(given) }

    if colors.has(role) { continue }
    colors[role] = @defaults.get(role) else fail Refusal.missing_color("colors.{role}")
  }

  lookalikes.check_colors(colors.entry_list())
  colors
}

// Swaps an order's chosen colors, all at once. To swap a fixed color away is refused, and not
// ignored, so that no weaver is sent for yarn that has run out.
pub fn Palette.swapped(self, take chosen: Colors, swap: Swap) -> Colors {
  claim if succeeds {
    keeps_swapped(result, chosen, swap) and every role, _ in result { chosen.has(role) }
  }

  claim if succeeds and keeps(chosen, @fixed) { keeps(result, @fixed) }

  // A color that has run out is gone from the cloth, unless the swap itself asks for it.
  claim if succeeds {
    every _, color in result {
      not swap.has(color) or any _, wanted in swap { wanted == color }
    }
  }

  // A swap is only refused for a key or a new color that's a lookalike, or for a fixed color.
  claim if fails :lookalike(_) {
    any _, color in chosen {
      (any key, _ in swap { names.are_lookalikes(key, color) }) or any _, other in chosen {
        names.are_lookalikes(after_swap(color, swap), after_swap(other, swap))
      }
    }
  }

  claim if fails and not fails :lookalike(_) {
    fails :fixed_color(_) and any _, fixed in @fixed { after_swap(fixed, swap) != fixed }
  }

  if swap.is_empty() { return chosen }  // This only saves time.

  lookalikes.check_swap_keys(swap.keys(), chosen.values())
  var colors = Colors()
  for role, color in chosen { colors[role] = swap.get(color) else color }
  lookalikes.check_swapped_colors(colors.values())

  for _, fixed in @fixed {
    if swap.get(fixed) is some(other) and other != fixed {
      fail Refusal.fixed_color("swap.{fixed}")
    }
  }

  colors
}

pub fn Palette.open_roles(self) -> List<Name> { @roles.filter(role => not @fixed.has(role)).keys() }

fn roles_in(design: Design) -> Set<Name> {
  claim all_roles(design, role => result.has(role))
  claim every role in result { is_used(design, role) }

  var roles = Set<Name>()
  for strip in design.strips {
    for stripe in strip.warp { roles.add(stripe.role) }
  }

  for done, figure in design.figures {
    invariant design.strips.all(strip => strip.warp.all(stripe => roles.has(stripe.role)))
    invariant every i in 0..done { all_picks(design.figures[i], role => roles.has(role)) }

    spec before = roles
    own_roles = figure.motif.roles()
    for role in own_roles {
      invariant every other: Name {
        if before.has(other) { roles.has(other) }
      }

      invariant every own: Name {
        if own_roles.has(own) and not _rest.has(own) { roles.has(figure.role_for(own)) }
      }

      roles.add(figure.role_for(role))
    }
  }

  roles
}

fn check_known(roles: Set<Name>, colors: Colors, field: Str) {
  claim if (any role, _ in colors { not roles.has(role) }) {
    fails :unknown_role(_)
  } else {
    succeeds
  }

  for role, _ in colors {
    if not roles.has(role) { fail Refusal.unknown_role("{field}.{role}") }
  }
}

// A swap leaves no role of a design without a color.
pub proof fn swapped_roles_cover(design: Design, chosen: Colors, colors: Colors, swap: Swap) {
  require all_roles(design, role => chosen.has(role)) and keeps_swapped(colors, chosen, swap)
  claim all_roles(design, role => colors.has(role))
}
