// Why some bytes can't be read as a table.

pub type Damaged =
  // The bytes end inside the part that starts at this offset.
  | truncated(Size)
  // The header has an impossible number, name or range at this offset.
  | bad_header(Size)
  // A stored value is above the range of the field with this name.
  | out_of_range(Text)

Damaged is Shown {
  fn text(self) -> Text {
    match self {
      :truncated(offset) => "the table ends inside the part at byte {offset}"
      :bad_header(offset) => "the table has an impossible header at byte {offset}"
      :out_of_range(field) => "the table has a value of {field} that's outside its range"
    }
  }
}
