// Why some bytes can't be read as a table.

pub type Damaged =
  // The bytes don't start with this format's mark.
  | not_a_table
  // The bytes end inside the part that starts at this offset.
  | truncated(Size)
  // The header has an impossible number, name or range at this offset.
  | bad_header(Size)
  // A stored value is above the range of the field with this name. In the map, it may instead be
  // one that can't stand there, such as a `code_point` that isn't past the run before it.
  | out_of_range(Text)
  // A block has the wrong number of fields or rows for its place in the table.
  | wrong_shape
  | unsorted_pairs
  // There's more after the table, from this offset.
  | trailing_bytes(Size)
  // The table was packed from a record with other names or ranges.
  | other_fields
  // This glyph's values break a condition of the record that it's read as.
  | broken_rule(Size)

Damaged is Shown {
  fn text(self) -> Text {
    match self {
      :not_a_table => "this isn't a glyph metrics table"
      :truncated(offset) => "the table ends inside the part at byte {offset}"
      :bad_header(offset) => "the table has an impossible header at byte {offset}"
      :out_of_range(field) => "the table has a value of {field} that's outside its range"
      :wrong_shape => "the table's blocks don't fit together"
      :unsorted_pairs => "the table's kerning pairs are out of order"
      :trailing_bytes(offset) => "there's more data after the table, at byte {offset}"
      :other_fields => "the table's fields aren't those of the type that it's read as"
      :broken_rule(glyph) => "the table's glyph {glyph} breaks a rule of its type"
    }
  }
}
