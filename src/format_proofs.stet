// Shows that a table's encoding and its layout are as format.stet says.

part of format

pub proof fn table_is_as_written(table: Table, layout: Layout) {
  require layout.describes(table), table.is_standard(), table.has_compact_kerning()

  spec bytes = table.encoding()

  claim reads_as(bytes, layout, table)

  blocks_are_as_written(table, layout, bytes)
  pairs_are_sorted(table, layout.pairs, bytes)
  prove every left in 0..table.metrics.row_count {
    every right in 0..table.metrics.row_count {
      kerns(bytes, layout, left, right, table.stored_kerning(left, right))
    }
  } by {
    kerning_is_found(table, layout, bytes, left, right)
  }
}

// A renderer finds the table, so it finds the font that the table was packed from.
pub proof fn font_is_as_written(
  table: Table,
  layout: Layout,
  fields: [Field],
  rows: [List<Int>],
  pairs: [Pair],
) {
  require layout.describes(table), table.is_standard(), table.is_compact()
  require table.has_rows(fields, rows), table.has_kerning(pairs)

  spec bytes = table.encoding()

  claim is_table(bytes, layout)
  claim has_rows(bytes, layout, fields, rows) and has_kerning(bytes, layout, pairs)

  table_is_as_written(table, layout)
}

pub proof fn map_is_as_written(table: Table, layout: Layout, mappings: [Mapping], fallback: Int?) {
  require layout.describes(table), table.is_standard(), table.has_map(mappings, fallback)

  spec bytes = table.encoding()

  claim has_map(bytes, layout, mappings, fallback)

  blocks_are_as_written(table, layout, bytes)
}

proof fn blocks_are_as_written(table: Table, layout: Layout, bytes: [u8]) {
  require bytes == table.encoding(), layout.describes(table), table.is_standard()

  claim bytes.starts_with(if layout.characters is none { "GMT1" } else { "GMT2" })
  claim if layout.characters is some(runs) and table.map is some(map) {
    is_map(bytes, layout, runs) and has_values(bytes, runs, map.runs)
  } else {
    layout.pairs.end == bytes.size
  }

  claim is_block(bytes, 4, layout.metrics) and has_values(bytes, layout.metrics, table.metrics)
  claim is_block(bytes, layout.metrics.end, layout.classes)
    and has_values(bytes, layout.classes, table.classes)
  claim is_block(bytes, layout.classes.end, layout.pairs)
    and has_values(bytes, layout.pairs, table.pairs)

  // Each block starts where the one before it ends.
  block_is_as_written(table.metrics, layout.metrics, bytes, 4)
  block_is_as_written(table.classes, layout.classes, bytes, layout.metrics.end)
  block_is_as_written(table.pairs, layout.pairs, bytes, layout.classes.end)
  if layout.characters is some(runs) and table.map is some(map) {
    block_is_as_written(map.runs, runs, bytes, layout.pairs.end)
  }
}

proof fn pairs_are_sorted(table: Table, pairs: BlockLayout, bytes: [u8]) {
  require has_values(bytes, pairs, table.pairs), pairs.row_count == table.pairs.row_count

  claim are_sorted(bytes, pairs)
}

proof fn kerning_is_found(table: Table, layout: Layout, bytes: [u8], left: Int, right: Int) {
  require has_values(bytes, layout.classes, table.classes),
    has_values(bytes, layout.pairs, table.pairs)
  require layout.pairs.row_count == table.pairs.row_count
  require every row in 0..table.pairs.row_count { table.pairs.value(row, 2) != 0 }
  require 0 <= left < table.metrics.row_count, 0 <= right < table.metrics.row_count

  claim kerns(bytes, layout, left, right, table.stored_kerning(left, right))

  wanted = (table.classes.value(left, 0), table.classes.value(right, 1))
  prove wanted == (value(bytes, layout.classes, left, 0), value(bytes, layout.classes, right, 1))
  prove every row in 0..table.pairs.row_count {
    range_list(0, table.pairs.row_count)[row] == row
      and key(bytes, layout.pairs, row) == (table.pairs.value(row, 0), table.pairs.value(row, 1))
      and value(bytes, layout.pairs, row, 2) == table.pairs.value(row, 2)
  }
}

proof fn block_is_as_written(block: Block, layout: BlockLayout, bytes: [u8], header_start: Int) {
  require layout.describes(block, header_start), block.ends_in_zeros()
  require 0 <= header_start <= layout.end <= bytes.size
  require bytes[header_start..layout.end] == block.encoding()

  claim is_block(bytes, header_start, layout) and has_values(bytes, layout, block)

  flat_map_same(layout.columns, column => field_header(column.field), block.fields, field_encoding)
  prove rows_of(bytes, layout) == block.bits
  prove every field in block.fields { width(field) == field.width() } by { widths_agree(field) }
  prove every i in 0..=block.fields.size { width_before(layout, i) == block.offsets[i] }
}

proof fn widths_agree(field: Field) {
  claim width(field) == field.width()

  digits_are_fewest(field.high - field.low, field.width())
}

proof fn digits_are_fewest(n: Int, digits: Int) {
  require 0 <= digits, 0 <= n < pow2(digits), digits == 0 or n >= pow2(digits - 1)
  decreases digits

  claim binary_digits(n) == digits

  if digits > 0 { digits_are_fewest(n / 2, digits - 1) }
}
