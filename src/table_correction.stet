// Corrects the kerning of a table that's already packed.

part of table

// The metrics and the map are copied as they are.
pub fn Table.corrected(self, corrections: [Pair]) -> Table {
  proved require are_known(corrections, @metrics.row_count) and are_consistent(corrections)

  merged = correction.apply(
    unpack_classes(@classes, left_column),
    unpack_classes(@classes, right_column),
    unpack_pairs(@pairs),
    corrections,
  )

  Table {
    ..self,
    classes: pack_classes(merged.left, merged.right),
    pairs: pack_pairs(merged.pairs),
  }
}

fn unpack_classes(classes: Block, column: Size) -> List<Int> {
  require column < classes.fields.size

  List.filled_by(classes.row_count, glyph => classes.get(glyph, column))
}

fn unpack_pairs(pairs: Block) -> List<Pair> {
  require pairs.fields.size == 3

  List.filled_by(pairs.row_count, row => {
    (left, right) = read_key(pairs, row)
    Pair { left, right, value: pairs.get(row, value_column) }
  })
}
