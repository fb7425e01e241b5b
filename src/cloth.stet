// A template in one size and set of colors. It holds its own copy of all that weaving it takes.
import server/store
import ./design { Design }
import ./lookalikes
import ./motif { Figure, Motif }
import ./names { Color, Name }
import ./palette { Colors, Palette, Swap, all_roles, keeps, keeps_figure, keeps_swapped }
import ./plan { Piece, Plan }
import ./refusal { Refusal }
import ./template { Loom, Stripe, Template }

pub type SizeCm = Int where 1 <= it <= 1_000
pub type Cm = Decimal(1)

pub type Cloth {
  pub readonly plan: Plan,
  pub readonly colors: Colors,
  pub readonly loom: Loom,
  pub readonly strip_count: Size,
  symmetric: Bool,
}
  claim every figure in @plan.figures { keeps_figure(@colors, figure) }

pub Cloth is store.Row

pub fn Cloth.new(
  design: Design,
  length_cm: SizeCm,
  width_cm: SizeCm,
  asked: Colors,
  swap: Swap = Map(),
) -> Cloth {
  claim if succeeds {
    identical(result.plan.figures, design.figures) and result.plan.follows(design)
  }

  claim if succeeds { result.plan.fills_sections_alike(design.template.strips) }
  claim if succeeds {
    keeps(result.colors, design.template.fixed_colors) and keeps_swapped(result.colors, asked, swap)
  }

  claim if succeeds { all_roles(design, role => result.colors.has(role)) }
  claim if succeeds { lookalikes.has_distinct_roles(design) }
  claim if succeeds {
    every figure in result.plan.figures { figure.motif.has_distinct_roles() }
  }

  claim if succeeds { result.symmetric == design.template.symmetric }

  // A cloth is within the tolerance, and a length is only refused if the plan that was found isn't.
  claim if succeeds {
    result.loom == design.template.loom and is_near(result.plan.rows(), length_cm, design.template)
  }

  claim if fails :no_fit(_) {
    not is_near(
      Plan.nearest(design, length_cm * design.template.loom.rows_per_cm).rows(),
      length_cm,
      design.template,
    )
  }

  // A refusal gives that plan's length to within a millimeter, and outside the tolerance too.
  claim if fails :no_fit(nearest) {
    spec per_cm = design.template.loom.rows_per_cm
    spec rows = Plan.nearest(design, length_cm * per_cm).rows()
    (nearest.units * per_cm - 10 * rows).abs() < per_cm
      and (nearest.units - 10 * length_cm).abs() > 10 * design.template.tolerance_cm
  }

  // Its width is within half a strip of the order's, unless that's less than one strip.
  claim if succeeds {
    spec excess_mm = result.strip_count * result.loom.strip_width_mm - 10 * width_cm
    result.strip_count >= 1
      and -result.loom.strip_width_mm < 2 * excess_mm
      and (2 * excess_mm <= result.loom.strip_width_mm or result.strip_count == 1)
  }

  template = design.template
  loom = template.loom
  offered = Palette.of(design)
  chosen = offered.choose(asked)
  wanted_rows = length_cm * loom.rows_per_cm
  plan = Plan.nearest(design, wanted_rows)
  if (plan.rows() - wanted_rows).abs() > template.tolerance_cm * loom.rows_per_cm {
    away_from_order: Round = if plan.rows() > wanted_rows { :up } else { :down }
    fail Refusal.no_fit(cm(plan.rows(), loom.rows_per_cm, away_from_order))
  }

  spec unswapped = chosen
  colors = offered.swapped(chosen, swap)
  proof palette.swapped_roles_cover(design, unswapped, colors, swap)
  Cloth {
    plan,
    colors,
    loom,
    strip_count: strips_for(width_cm, loom),
    symmetric: template.symmetric,
  }
}

// A cloth with a swap is the cloth without it, but for each color's being swapped once.
pub proof fn swap_changes_only_colors(
  design: Design,
  length_cm: SizeCm,
  width_cm: SizeCm,
  asked: Colors,
  swap: Swap,
) {
  claim if Cloth(design, length_cm, width_cm, asked, swap) returns swapped
      and Cloth(design, length_cm, width_cm, asked) returns plain {
    identical(swapped.plan, plain.plan)
      and swapped.loom == plain.loom
      and swapped.strip_count == plain.strip_count
      and swapped.symmetric == plain.symmetric
      and keeps_swapped(swapped.colors, plain.colors, swap)
  }
}

spec fn is_near(rows: Int, length_cm: Int, template: Template) -> Bool {
  (length_cm - template.tolerance_cm) * template.loom.rows_per_cm
    <= rows
    <= (length_cm + template.tolerance_cm) * template.loom.rows_per_cm
}

// The nearest whole number of strips, or the larger on a tie.
fn strips_for(width_cm: SizeCm, loom: Loom) -> Size {
  max((20 * width_cm + loom.strip_width_mm) / (2 * loom.strip_width_mm), 1)
}

fn cm(amount: Int, per_cm: Int, rounding: Round = :half_up) -> Cm {
  Cm.from_ratio(amount, per_cm, rounding) else panic("a cloth's size fits")
}

pub fn Cloth.length_cm(self) -> Cm { cm(@plan.rows(), @loom.rows_per_cm) }

pub fn Cloth.width_cm(self) -> Cm { cm(@strip_count * @loom.strip_width_mm, 10) }

pub fn Cloth.has_strip(self, number: Int) -> Bool {
  claim result == (number > 0 and number <= @strip_count)

  1 <= number <= @strip_count
}

// Strips are numbered from 1, at the left. This is the strip that this one mirrors, or else itself.
fn Cloth.original(self, number: Int) -> Int {
  if @symmetric { min(number, @strip_count + 1 - number) } else { number }
}

pub fn Cloth.pattern_of(self, number: Int) -> Size {
  require @has_strip(number)
  claim result == @pattern_at(number) and result < @plan.patterns.size

  (@original(number) - 1) % @plan.patterns.size
}

// Whether a strip is in the right half of a symmetric cloth.
spec fn Cloth.is_reflected(self, number: Int) -> Bool {
  @symmetric and 2 * number > @strip_count + 1
}

// The template's strips repeat from the left edge, and from the right edge too if it's symmetric.
pub spec fn Cloth.pattern_at(self, number: Int) -> Size {
  claim result < @plan.patterns.size

  from_edge = if @is_reflected(number) { @strip_count - number } else { number - 1 }
  from_edge.floor_mod(@plan.patterns.size)
}

// A strip's blocks, from head to foot.
pub spec fn Cloth.pieces_at(self, number: Int) -> [Piece] {
  @plan.pieces_in(@plan.patterns[@pattern_at(number)])
}

// A strip's warp as the designer wrote it, from left to right.
pub spec fn Cloth.stripes_at(self, number: Int) -> [Stripe] {
  warp = @plan.patterns[@pattern_at(number)].warp
  if @is_reflected(number) { warp.reversed() } else { warp }
}

pub fn Cloth.color_of(self, role: Name) -> Color {
  claim @colors.get(role) == some(result)

  @colors.get(role) else panic("every role has a color")
}

pub data WarpStripe { color: Color, ends: Int }

// From left to right.
pub fn Cloth.warp_of(self, number: Int) -> List<WarpStripe> {
  claim is_dyed_warp(result, @stripes_at(number), @colors)

  stripes = @plan.patterns[@pattern_of(number)].warp.map(stripe => {
    WarpStripe { color: @color_of(stripe.role), ends: stripe.ends }
  })

  if @original(number) == number { stripes } else { stripes.reversed() }
}

// Each stripe has its ends, in its role's color.
pub spec fn is_dyed_warp(shown: [WarpStripe], stripes: [Stripe], colors: Colors) -> Bool {
  shown.size == stripes.size and every i in 0..shown.size {
    shown[i].ends == stripes[i].ends and colors.get(stripes[i].role) == some(shown[i].color)
  }
}

pub data WeftBand { rows: Int, colors: List<Color> }

// One unit of a figure, from its first row to its last.
pub fn Cloth.bands_of(self, figure: Size) -> List<WeftBand> {
  require figure < @plan.figures.size
  claim is_dyed_weft(result, @plan.figures[figure], @colors)
  claim shows_fixed_colors(result, @plan.figures[figure].motif)

  used = @plan.figures[figure]
  used.motif.bands.map(band => {
    WeftBand { rows: band.rows, colors: band.weft.map(role => @color_of(used.role_for(role))) }
  })
}

// Each band has its rows, and each pick its role's color.
pub spec fn is_dyed_weft(woven: [WeftBand], figure: Figure, colors: Colors) -> Bool {
  bands = figure.motif.bands
  woven.size == bands.size and every i in 0..woven.size {
    woven[i].rows == bands[i].rows
      and woven[i].colors.size == bands[i].weft.size
      and every j in 0..woven[i].colors.size {
        colors.get(figure.role_for(bands[i].weft[j])) == some(woven[i].colors[j])
      }
  }
}

// Every pick whose color the motif fixes is woven in that color.
spec fn shows_fixed_colors(woven: [WeftBand], motif: Motif) -> Bool {
  woven.size == motif.bands.size and every i in 0..woven.size {
    woven[i].colors.size == motif.bands[i].weft.size and every j in 0..woven[i].colors.size {
      if motif.fixed_colors.get(motif.bands[i].weft[j]) is some(fixed) {
        woven[i].colors[j] == fixed
      }
    }
  }
}
