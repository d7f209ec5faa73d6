// What it means for classes and kerning to take the fewest bits. Only claims use these.

part of table

// Whether glyphs that kern alike share a class. Packing and correcting both promise this.
pub spec fn Table.has_fewest_classes(self) -> Bool {
  opaque
  every a in 0..@metrics.row_count {
    every b in 0..@metrics.row_count { @are_merged_if_alike(a, b) }
  }
}

// On each side, the two glyphs share a class, or else kern differently with some glyph.
spec fn Table.are_merged_if_alike(self, a: Int, b: Int) -> Bool {
  count = @metrics.row_count
  (@classes.value(a, left_column) == @classes.value(b, left_column)
      or any other in 0..count { @stored_kerning(a, other) != @stored_kerning(b, other) })
    and (@classes.value(a, right_column) == @classes.value(b, right_column)
      or any other in 0..count { @stored_kerning(other, a) != @stored_kerning(other, b) })
}

// Whether classes, kerning and runs waste nothing.
pub spec fn Table.is_compact(self) -> Bool {
  @has_compact_kerning() and if @map is some(map) { map.is_compact() }
}

// Whether no class number is skipped, no pair is 0 or names a class that has no glyphs, and no
// range is wider than its values need.
pub spec fn Table.has_compact_kerning(self) -> Bool {
  is_numbered(@classes, left_column)
    and is_numbered(@classes, right_column)
    and is_tight(@classes)
    and is_tight(@pairs)
    and every row in 0..@pairs.row_count {
      @pairs.value(row, value_column) != 0
        and has_value(@classes, left_column, @pairs.value(row, left_column))
        and has_value(@classes, right_column, @pairs.value(row, right_column))
    }
}

// Whether the column's numbers count up from 0, in the order of their first rows.
spec fn is_numbered(block: Block, column: Int) -> Bool {
  every row in 0..block.row_count {
    block.value(row, column) >= 0 and every lower in 0..block.value(row, column) {
      any earlier in 0..row { block.value(earlier, column) == lower }
    }
  }
}

// Whether each field's range ends at values that it really has, or is just 0 if there are no rows.
spec fn is_tight(block: Block) -> Bool {
  every column, field in block.fields {
    if block.row_count == 0 {
      field.low == 0 and field.high == 0
    } else {
      has_value(block, column, field.low) and has_value(block, column, field.high)
    }
  }
}

// The same, for one column of rows that aren't packed yet.
spec fn has_ends(rows: [List<Int>], column: Int, field: Field) -> Bool {
  if rows.is_empty() { return field.low == 0 and field.high == 0 }
  (any row in rows { row.get(column) == field.low })
    and any row in rows { row.get(column) == field.high }
}

proof fn ends_are_stored(block: Block, rows: [List<Int>]) {
  require block.row_count == rows.size, every row in rows { row.size == block.fields.size }
  require every column, field in block.fields { has_ends(rows, column, field) }
  require every row in 0..rows.size {
    every column in 0..block.fields.size { block.value(row, column) == rows[row][column] }
  }

  claim is_tight(block)
}

spec fn has_value(block: Block, column: Int, value: Int) -> Bool {
  any row in 0..block.row_count { block.value(row, column) == value }
}

// Glyphs share a class exactly when they kern alike, so there can't be fewer classes.
pub proof fn classes_are_fewest(table: Table, pairs: [Pair], a: Size, b: Size) {
  require table.has_kerning(pairs), table.has_fewest_classes()
  require are_known(pairs, table.metrics.row_count)
  require a < table.metrics.row_count, b < table.metrics.row_count

  claim kerning.are_alike_on_left(pairs, a, b)
    == (table.classes.value(a, left_column) == table.classes.value(b, left_column))
  claim kerning.are_alike_on_right(pairs, a, b)
    == (table.classes.value(a, right_column) == table.classes.value(b, right_column))

  alike_in_table(table, pairs, a, b)
}

// `kerning.merge` says which glyphs are alike by the pairs that were listed. The table agrees,
// since no pair names a glyph that it lacks.
proof fn alike_in_table(table: Table, pairs: [Pair], a: Size, b: Size) {
  spec count = table.metrics.row_count

  require table.has_kerning(pairs), are_known(pairs, count), a < count, b < count

  claim kerning.are_alike_on_left(pairs, a, b) == every other in 0..count {
    table.stored_kerning(a, other) == table.stored_kerning(b, other)
  }

  claim kerning.are_alike_on_right(pairs, a, b) == every other in 0..count {
    table.stored_kerning(other, a) == table.stored_kerning(other, b)
  }

  prove every left: Int {
    every right: Int {
      kerning_in(pairs, left, right)
        == if 0 <= left < count and 0 <= right < count {
          table.stored_kerning(left, right)
        } else {
          0
        }
    }
  }
}

proof fn packed_classes_are_fewest(table: Table, pairs: [Pair]) {
  spec count = table.metrics.row_count

  require table.has_kerning(pairs), are_known(pairs, count)
  require every a in 0..count {
    every b in 0..count {
      (if kerning.are_alike_on_left(pairs, a, b) {
        table.classes.value(a, left_column) == table.classes.value(b, left_column)
      })
        and (if kerning.are_alike_on_right(pairs, a, b) {
          table.classes.value(a, right_column) == table.classes.value(b, right_column)
        })
    }
  }

  claim table.has_fewest_classes()

  prove every a in 0..count {
    every b in 0..count { table.are_merged_if_alike(a, b) }
  } by {
    alike_in_table(table, pairs, a, b)
  }
}

// On either side, the range for a glyph's class has one number for each class, and no others.
pub proof fn class_numbers_are_all_used(table: Table, column: Size) {
  require table.is_compact(), table.metrics.row_count > 0, column < 2

  spec field = table.classes.fields[column]

  claim field.low == 0
  claim every class in 0..=field.high { has_value(table.classes, column, class) }

  highest = row_with(table.classes, column, field.high)
  prove every class in 0..table.classes.value(highest, column) {
    any earlier in 0..highest { table.classes.value(earlier, column) == class }
  }
}

// Kerning's range goes from one value that was listed to another, and neither is 0. So no narrower
// range holds the font's values.
pub proof fn kerning_range_is_tightest(table: Table, pairs: [Pair]) {
  require table.has_kerning(pairs), table.is_compact()

  spec field = table.pairs.fields[value_column]

  claim if table.pairs.row_count == 0 {
    field.width() == 0
  } else {
    is_listed(field.low, pairs) and is_listed(field.high, pairs)
  }

  // Each end is the value of some row.
  if table.pairs.row_count > 0 {
    stored_value_is_listed(table, pairs, row_with(table.pairs, value_column, field.low))
    stored_value_is_listed(table, pairs, row_with(table.pairs, value_column, field.high))
  }
}

spec fn is_listed(value: Int, pairs: [Pair]) -> Bool {
  value != 0 and any pair in pairs { pair.value == value }
}

proof fn stored_value_is_listed(table: Table, pairs: [Pair], row: Int) {
  require table.has_kerning(pairs), table.is_compact(), 0 <= row < table.pairs.row_count

  claim is_listed(table.pairs.value(row, value_column), pairs)

  (left_class, right_class) = key_at(table.pairs, row)

  // Each of the two classes has a glyph, and the kerning of those glyphs is the row's value.
  left = row_with(table.classes, left_column, left_class)
  right = row_with(table.classes, right_column, right_class)
  row_gives_kerning(table.pairs, row, left_class, right_class)
  prove table.stored_kerning(left, right) == table.pairs.value(row, value_column)
  prove kerning_in(pairs, left, right) == table.pairs.value(row, value_column)
}

spec fn row_with(block: Block, column: Int, value: Int) -> Int {
  opaque

  claim if has_value(block, column, value) {
    0 <= result < block.row_count and block.value(result, column) == value
  }

  prove every row in 0..block.row_count { range_list(0, block.row_count)[row] == row }

  range_list(0, block.row_count).find_where(row => block.value(row, column) == value) else 0
}
