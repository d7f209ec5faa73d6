// Corrects the kerning of a table that's already packed.

part of table

// The metrics and the map are copied as they are.
pub fn Table.corrected(self, corrections: [Pair]) -> Table {
  proved require are_known(corrections, @metrics.row_count) and are_consistent(corrections)

  // This takes memory for each glyph, and if their rows take no bits, a few bytes can ask for any
  // number of them.
  proved require @metrics.row_count <= 2_000_000

  claim result.is_correction_of(self, corrections)
  claim result.has_fewest_classes() and result.has_compact_kerning()
  claim if @is_standard() { result.is_standard() }

  merged = correction.apply(
    unpack_classes(@classes, left_column),
    unpack_classes(@classes, right_column),
    unpack_pairs(@pairs),
    corrections,
  )

  table = Table {
    ..self,
    classes: pack_classes(merged.left, merged.right),
    pairs: pack_pairs(merged.pairs),
  }

  proof corrected_classes_are_fewest(table, merged)
  table
}

fn unpack_classes(classes: Block, column: Size) -> List<Int> {
  require column < classes.fields.size

  claim result.size == classes.row_count
  claim every glyph, class in result { class == classes.value(glyph, column) }

  List.filled_by(classes.row_count, glyph => classes.get(glyph, column))
}

fn unpack_pairs(pairs: Block) -> List<Pair> {
  proved require pairs.fields.size == 3 and is_ascending(pairs)

  claim are_consistent(result)
  claim every left: Int {
    every right: Int {
      kerning_in(result, left, right) == class_kerning(pairs, left, right)
    }
  }

  List.filled_by(pairs.row_count, row => {
    (left, right) = read_key(pairs, row)
    Pair { left, right, value: pairs.get(row, value_column) }
  })
}

// Whether the corrected pairs have their new values, and nothing else has changed.
pub spec fn Table.is_correction_of(self, before: Table, corrections: [Pair]) -> Bool {
  @metrics == before.metrics and @map == before.map and every left in 0..@metrics.row_count {
    every right in 0..@metrics.row_count {
      @stored_kerning(left, right)
        == correction.value_after(corrections, left, right, before.stored_kerning(left, right))
    }
  }
}

proof fn corrected_classes_are_fewest(table: Table, merged: kerning.Classes) {
  spec count = table.metrics.row_count

  require correction.are_fewest(merged), merged.left.size == count, merged.right.size == count
  require every glyph in 0..count {
    table.classes.value(glyph, left_column) == merged.left[glyph]
      and table.classes.value(glyph, right_column) == merged.right[glyph]
  }

  require every a in 0..count {
    every b in 0..count {
      table.stored_kerning(a, b) == kerning_in(merged.pairs, merged.left[a], merged.right[b])
    }
  }

  claim table.has_fewest_classes()
}
