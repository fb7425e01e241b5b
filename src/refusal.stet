// Why a design or an order can't be woven. A `field` is a path in the JSON that was sent.
import error

pub type Refusal = no_whole_unit(unit_rows: Int) | unknown_role(field: Text)

pub fn Refusal.error(self) -> error.Error {
  match self {
    :no_whole_unit(unit_rows) => unprocessable(
      "no_whole_unit",
      "max_rows",
      "no multiple of the bands' {unit_rows} rows is between min_rows and max_rows",
    )
    :unknown_role(field) => unprocessable("unknown_role", field, "there is no such color role")
  }
}

fn unprocessable(code: error.Sentence, field: Str, reason: error.Sentence) -> error.Error {
  error.with_field(error.new(422, reason, code), field)
}
