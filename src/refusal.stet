// Why a design, an order or a plan is refused. A `field` is a path in the JSON that was sent.
import error
import ./cloth { Cm }

pub type Refusal =
  | no_whole_unit(unit_rows: Int)
  | unknown_role(field: Text)
  | unknown_motif(field: Text)
  | unknown_sequence(field: Text)
  | unused_sequence(field: Text)
  | uneven_borders(field: Text)
  | too_many_sections(field: Text, limit: Int)
  | too_many_motifs(field: Text, limit: Int)
  | border_cannot_line_up(section: Int)
  | body_cannot_line_up(section: Int)
  | color_conflict(field: Text)
  | lookalike(field: Text)
  | name_like_a_saved_one
  | fixed_color(field: Text)
  | missing_color(field: Text)
  | no_fit(nearest_cm: Cm)
  | unknown_template
  | unknown_strip(count: Int)
  | warp_too_short(needed_cm: Int)

pub fn Refusal.error(self) -> error.Error {
  match self {
    :no_whole_unit(unit_rows) => unprocessable(
      "no_whole_unit",
      "max_rows",
      "no multiple of the bands' {unit_rows} rows is between min_rows and max_rows",
    )
    :unknown_role(field) => unprocessable("unknown_role", field, "there is no such color role")
    :unknown_motif(field) => unprocessable("unknown_motif", field, "there is no such motif")
    :unknown_sequence(field) =>
      unprocessable("unknown_sequence", field, "there is no such sequence")
    :unused_sequence(field) => unprocessable("unused_sequence", field, "no strip uses it")
    :uneven_borders(field) => unprocessable(
      "uneven_borders",
      field,
      "every sequence's border needs the same number of sections",
    )
    :too_many_sections(field, limit) => unprocessable(
      "too_many_sections",
      field,
      "a border can have {limit} sections, and the bodies have to end together within as many",
    )
    :too_many_motifs(field, limit) => unprocessable(
      "too_many_motifs",
      field,
      "a template can use {limit} motifs, counting each way of renaming their roles",
    )
    :border_cannot_line_up(section) => unprocessable(
      "cannot_line_up",
      "strips",
      "no allowed length suits every strip's motifs in section {section} of the border",
    )
    :body_cannot_line_up(section) => unprocessable(
      "cannot_line_up",
      "strips",
      "no allowed length suits every strip's motifs in section {section} of the body",
    )
    :color_conflict(field) => unprocessable(
      "color_conflict",
      field,
      "the template and its motifs fix two colors for this role, so rename it in one block",
    )
    :lookalike(field) => unprocessable(
      "lookalike",
      field,
      "this has two spellings that look the same, so copy one of them to every place",
    )
    :name_like_a_saved_one =>
      error.conflict("a saved name looks the same, so copy it from the list", code: "lookalike")
    :fixed_color(field) => unprocessable("fixed_color", field, "the designer has fixed this color")
    :missing_color(field) => unprocessable("missing_color", field, "this role needs a color")
    :no_fit(nearest_cm) => unprocessable(
      "no_fit",
      "length_cm",
      "the nearest length that whole motifs fill is {nearest_cm} cm",
    )
    :unknown_template => unprocessable("unknown_template", "template", "there is no such template")
    :unknown_strip(count) =>
      unprocessable("unknown_strip", "strips", "the strips are numbered from 1 to {count}")
    :warp_too_short(needed_cm) =>
      unprocessable("warp_too_short", "max_cm", "one strip needs a warp of {needed_cm} cm")
  }
}

fn unprocessable(code: error.Sentence, field: Str, reason: error.Sentence) -> error.Error {
  error.with_field(error.new(422, reason, code), field)
}
