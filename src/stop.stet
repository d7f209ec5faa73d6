// Decides whether a glyph's type stops the build, and words the message.

must only panic explicitly

import ./condition { Ambiguous }
import ./declared { Declared, Range, Unreadable }
import ./field { Field }
import ./tokens { Unsupported }

// Why a type can't be packed. `name` is a field's, and `source` is a condition's.
pub type Stop =
  | skipped(name: Text)
  | unreadable_condition(Unreadable)
  // The field has no usable range.
  | unclear(name: Text)
  | no_lowest(name: Text)
  | no_highest(name: Text)
  | empty(name: Text)
  // The field's range may be narrower than what was read.
  | unreadable_limit(name: Text, source: Text)
  | own_abs(name: Text, source: Text)
  | possible_range(name: Text, source: Text)

// Returns the type's fields, or fails with the first reason that's found here. `allows_row` says
// whether the type's conditions allow a row that's in range.
pub fn fields_of(declared: Declared, allows_row: pure fn([Int]) -> Bool) -> List<Field> fails Stop {
  // This comes first, since a limit that names a skipped field can't be read.
  if declared.skipped is [name, ..] { fail :skipped(name) }
  if declared.unreadable is [unreadable, ..] { fail :unreadable_condition(unreadable) }

  fields = declared.ranges.map(range => field_from(range))
  [first_doubt, ..] = declared.ranges.filter_map(range => doubt(range)) else return fields

  // If every field can be at its lowest, and at its highest, no condition narrows any of them.
  if allows_row(fields.map(field => field.low)) and allows_row(fields.map(field => field.high)) {
    return fields
  }

  fail first_doubt
}

fn field_from(range: Range) -> Field fails Stop {
  claim if succeeds {
    every value: Int { (result.low <= value <= result.high) == range.allows(value) }
  }

  name = range.name
  if range.is_unclear { fail :unclear(name) }
  low = range.low else fail :no_lowest(name)
  high = range.high else fail :no_highest(name)
  if low > high { fail :empty(name) }
  Field { name, low, high }
}

// Says why the range may be narrower than what was read.
fn doubt(range: Range) -> Stop? {
  if range.unreadable_limit is some(source) { return :unreadable_limit(range.name, source) }
  if range.own_abs is some(source) { return :own_abs(range.name, source) }
  if range.has_own_range { return none }
  :possible_range(range.name, try range.possible_range)
}

const form = "as a condition by itself on the field, as in `where -500 <= it <= 500`"

pub fn Stop.message(self) -> Text {
  match self {
    :skipped(name) => "{name} is skipped, and a skipped field wouldn't come back. "
      + "Stop skipping it, or keep it in a list beside the metrics."
    :unreadable_condition(:unsupported(source, Unsupported { code })) =>
      "The condition `{source}` isn't clear, since it has `{code}`. "
        + "Write it without that, or move that part into a function."
    :unreadable_condition(:ambiguous(source, Ambiguous { name, beside })) =>
      "The condition `{source}` isn't clear, since `{name}` could be a field or a constant "
        + "beside `{beside}`. Write `@{name}` for the field, or rename the constant."
    :unclear(name) => "The range of {name} isn't clear. Give its range {form}."
    :no_lowest(name) => "{name} has no lowest value. Give its range {form}."
    :no_highest(name) => "{name} has no highest value. Give its range {form}."
    :empty(name) => "The range of {name} is empty."
    :unreadable_limit(name, source) =>
      "The range of {name} isn't clear. Its limit in `{source}` can't be read. "
        + "Write that limit in digits, or take it out and give it {form}."
    :own_abs(name, source) =>
      "The range of {name} isn't clear. `{source}` calls an `abs` that isn't Stet's. "
        + "If that's the absolute value, write `Int(x).abs()`. If it isn't, rename it."
    :possible_range(name, source) =>
      "The range of {name} isn't clear. `{source}` can't be read as one. Give its range {form}."
  }
}
