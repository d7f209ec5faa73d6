// FORMAT.md, written out for the prover: what a renderer in another language finds in the bytes, at
// the positions that the layout gives. Its definitions deliberately share nothing with the writer
// or the reader, so a change to both of those still can't change the format unnoticed.

part format_proofs

import leb128
import cursor/low_bits { bit_at, number_at }
import ./block { Block, field_encoding }
import ./field { Field }
import ./kerning { Pair, kerning_in }
import ./layout { BlockLayout, Layout }
import ./table { Table }

// Whether the bytes are the mark, then the layout's three blocks, and nothing more.
pub spec fn is_table(bytes: [u8], layout: Layout) -> Bool {
  Layout { metrics, classes, pairs } = layout
  bytes.starts_with("GMT1")
    and is_block(bytes, 4, metrics)
    and is_block(bytes, metrics.end, classes)
    and is_block(bytes, classes.end, pairs)
    and pairs.end == bytes.size
    and classes.row_count == metrics.row_count
    and classes.columns.size == 2
    and classes.columns[0].field.name == "left_class"
    and classes.columns[1].field.name == "right_class"
    and pairs.columns.size == 3
    and pairs.columns[0].field.name == "left_class"
    and pairs.columns[1].field.name == "right_class"
    and pairs.columns[2].field.name == "kerning"
    and are_sorted(bytes, pairs)
}

// Whether the metrics block has just these fields and rows.
pub spec fn has_rows(bytes: [u8], layout: Layout, fields: [Field], rows: [List<Int>]) -> Bool {
  metrics = layout.metrics
  metrics.columns.map(column => column.field) == fields
    and metrics.row_count == rows.size
    and every glyph, row in rows {
      every column, given in row { value(bytes, metrics, glyph, column) == given }
    }
}

// Whether every two glyphs have the kerning that the pairs give them.
pub spec fn has_kerning(bytes: [u8], layout: Layout, pairs: [Pair]) -> Bool {
  every left in 0..layout.metrics.row_count {
    every right in 0..layout.metrics.row_count {
      kerns(bytes, layout, left, right, kerning_in(pairs, left, right))
    }
  }
}

// Whether a search for the two glyphs' classes finds this amount, or finds nothing and it's 0.
spec fn kerns(bytes: [u8], layout: Layout, left: Int, right: Int, amount: Int) -> Bool {
  wanted = (value(bytes, layout.classes, left, 0), value(bytes, layout.classes, right, 1))
  if amount == 0 {
    every row in 0..layout.pairs.row_count { key(bytes, layout.pairs, row) != wanted }
  } else {
    any row in 0..layout.pairs.row_count {
      key(bytes, layout.pairs, row) == wanted and value(bytes, layout.pairs, row, 2) == amount
    }
  }
}

spec fn is_block(bytes: [u8], header_start: Int, block: BlockLayout) -> Bool {
  bit_count = block.row_count * block.row_width
  0 <= header_start <= block.start <= block.end <= bytes.size
    and bytes[header_start..block.start] == header(block)
    and (every i, column in block.columns { column.offset == width_before(block, i) })
    and block.row_width == width_before(block, block.columns.size)
    and block.end - block.start == (bit_count + 7) / 8
    and every i in bit_count..8 * (block.end - block.start) {
      bit_at(rows_of(bytes, block), i) == 0
    }
}

spec fn header(block: BlockLayout) -> List<u8> {
  leb128.encoding(block.columns.size)
    + block.columns.flat_map(column => field_header(column.field))
    + leb128.encoding(block.row_count)
}

spec fn field_header(field: Field) -> List<u8> {
  leb128.encoding(field.name.size)
    + field.name.bytes
    + leb128.signed_encoding(field.low)
    + leb128.signed_encoding(field.high)
}

spec fn value(bytes: [u8], block: BlockLayout, row: Int, column: Int) -> Int {
  opaque
  found = block.columns.get(column) else return 0
  position = row * block.row_width + found.offset
  found.field.low + number_at(rows_of(bytes, block), position, width(found.field))
}

spec fn rows_of(bytes: [u8], block: BlockLayout) -> [u8] {
  if block.start <= block.end <= bytes.size { bytes[block.start..block.end] } else { [] }
}

spec fn width_before(block: BlockLayout, column: Int) -> Int {
  if not (0 < column <= block.columns.size) { return 0 }
  width_before(block, column - 1) + width(block.columns[column - 1].field)
}

spec fn width(field: Field) -> Int { binary_digits(field.high - field.low) }

spec fn binary_digits(n: Int) -> Int {
  if n <= 0 { 0 } else { 1 + binary_digits(n / 2) }
}

spec fn are_sorted(bytes: [u8], pairs: BlockLayout) -> Bool {
  every j in 0..pairs.row_count {
    every i in 0..j { key(bytes, pairs, i) < key(bytes, pairs, j) }
  }
}

spec fn key(bytes: [u8], pairs: BlockLayout, row: Int) -> (Int, Int) {
  (value(bytes, pairs, row, 0), value(bytes, pairs, row, 1))
}
