// FORMAT.md, written out for the prover: what a renderer in another language finds in the bytes, at
// the positions that the layout gives. How it reads the bytes deliberately shares nothing with the
// writer or the reader, so a change to both of those still can't change the format unnoticed.

part format_proofs

import leb128
import cursor/low_bits { bit_at, number_at }
import ./block { Block, field_encoding }
import ./characters { Mapping, glyph_in }
import ./field { Field }
import ./kerning { Pair, kerning_in }
import ./layout { BlockLayout, Layout }
import ./table { Table }

// Whether the bytes are the mark, then the layout's three blocks, any map, and nothing more.
pub spec fn is_table(bytes: [u8], layout: Layout) -> Bool {
  Layout { metrics, classes, pairs, .. } = layout
  bytes.starts_with(if layout.characters is none { "GMT1" } else { "GMT2" })
    and is_block(bytes, 4, metrics)
    and is_block(bytes, metrics.end, classes)
    and is_block(bytes, classes.end, pairs)
    and (if layout.characters is some(runs) {
      is_map(bytes, layout, runs)
    } else {
      pairs.end == bytes.size
    })
    and classes.row_count == metrics.row_count
    and classes.columns.size == 2
    and classes.columns[0].field.name == "left_class"
    and classes.columns[1].field.name == "right_class"
    and pairs.columns.size == 3
    and pairs.columns[0].field.name == "left_class"
    and pairs.columns[1].field.name == "right_class"
    and pairs.columns[2].field.name == "kerning"
    and are_sorted(bytes, pairs)
}

spec fn is_map(bytes: [u8], layout: Layout, runs: BlockLayout) -> Bool {
  is_block(bytes, layout.pairs.end, runs)
    and bytes[runs.end..]
      == leb128.encoding(if layout.fallback is some(glyph) { glyph + 1 } else { 0 })
    and runs.columns.size == 3
    and runs.columns[0].field.name == "code_point"
    and runs.columns[1].field.name == "length"
    and runs.columns[2].field.name == "glyph"
    and every j in 0..runs.row_count {
      value(bytes, runs, j, 1) >= 1 and every i in 0..j {
        value(bytes, runs, i, 0) + value(bytes, runs, i, 1) <= value(bytes, runs, j, 0)
      }
    }
}

// Whether the metrics block has just these fields and rows.
pub spec fn has_rows(bytes: [u8], layout: Layout, fields: [Field], rows: [List<Int>]) -> Bool {
  metrics = layout.metrics
  metrics.columns.map(column => column.field) == fields
    and metrics.row_count == rows.size
    and every glyph, row in rows {
      every column, given in row { value(bytes, metrics, glyph, column) == given }
    }
}

// Whether every two glyphs have the kerning that the pairs give them.
pub spec fn has_kerning(bytes: [u8], layout: Layout, pairs: [Pair]) -> Bool {
  every left in 0..layout.metrics.row_count {
    every right in 0..layout.metrics.row_count {
      kerns(bytes, layout, left, right, kerning_in(pairs, left, right))
    }
  }
}

// Whether a search for the two glyphs' classes finds this amount, or finds nothing and it's 0.
spec fn kerns(bytes: [u8], layout: Layout, left: Int, right: Int, amount: Int) -> Bool {
  wanted = (value(bytes, layout.classes, left, 0), value(bytes, layout.classes, right, 1))
  if amount == 0 {
    every row in 0..layout.pairs.row_count { key(bytes, layout.pairs, row) != wanted }
  } else {
    any row in 0..layout.pairs.row_count {
      key(bytes, layout.pairs, row) == wanted and value(bytes, layout.pairs, row, 2) == amount
    }
  }
}

// Whether there's a map only if the font needs one, with just these mappings and this fallback.
pub spec fn has_map(bytes: [u8], layout: Layout, mappings: [Mapping], fallback: Int?) -> Bool {
  layout.fallback == fallback
    and (layout.characters is none) == (mappings.is_empty() and fallback is none)
    and if layout.characters is some(runs) {
      every code_point: Int {
        maps(bytes, runs, code_point, glyph_in(mappings, code_point))
      }
    }
}

// Whether a search for the code point's run finds this glyph, or finds nothing and it has none.
spec fn maps(bytes: [u8], runs: BlockLayout, code_point: Int, glyph: Int?) -> Bool {
  if glyph is some(id) {
    any row in 0..runs.row_count {
      is_in_run(bytes, runs, row, code_point)
        and value(bytes, runs, row, 2) + (code_point - value(bytes, runs, row, 0)) == id
    }
  } else {
    every row in 0..runs.row_count { not is_in_run(bytes, runs, row, code_point) }
  }
}

spec fn is_in_run(bytes: [u8], runs: BlockLayout, row: Int, code_point: Int) -> Bool {
  0 <= code_point - value(bytes, runs, row, 0) < value(bytes, runs, row, 1)
}

// Whether a renderer that goes by FORMAT.md finds this table's rows, kerning and runs. A corrected
// table was never given as rows and pairs, so it's compared with what this package's reader finds.
pub spec fn reads_as(bytes: [u8], layout: Layout, table: Table) -> Bool {
  opaque
  is_table(bytes, layout)
    and has_values(bytes, layout.metrics, table.metrics)
    and (if table.map is some(map) {
      layout.characters is some(runs) and has_values(bytes, runs, map.runs)
    })
    and every left in 0..table.metrics.row_count {
      every right in 0..table.metrics.row_count {
        kerns(bytes, layout, left, right, table.stored_kerning(left, right))
      }
    }
}

spec fn has_values(bytes: [u8], layout: BlockLayout, block: Block) -> Bool {
  every row in 0..block.row_count {
    every column in 0..block.fields.size {
      value(bytes, layout, row, column) == block.value(row, column)
    }
  }
}

spec fn is_block(bytes: [u8], header_start: Int, block: BlockLayout) -> Bool {
  bit_count = block.row_count * block.row_width
  0 <= header_start <= block.start <= block.end <= bytes.size
    and bytes[header_start..block.start] == header(block)
    and (every i, column in block.columns { column.offset == width_before(block, i) })
    and block.row_width == width_before(block, block.columns.size)
    and block.end - block.start == (bit_count + 7) / 8
    and every i in bit_count..8 * (block.end - block.start) {
      bit_at(rows_of(bytes, block), i) == 0
    }
}

spec fn header(block: BlockLayout) -> List<u8> {
  leb128.encoding(block.columns.size)
    + block.columns.flat_map(column => field_header(column.field))
    + leb128.encoding(block.row_count)
}

spec fn field_header(field: Field) -> List<u8> {
  leb128.encoding(field.name.size)
    + field.name.bytes
    + leb128.signed_encoding(field.low)
    + leb128.signed_encoding(field.high)
}

spec fn value(bytes: [u8], block: BlockLayout, row: Int, column: Int) -> Int {
  opaque
  found = block.columns.get(column) else return 0
  position = row * block.row_width + found.offset
  found.field.low + number_at(rows_of(bytes, block), position, width(found.field))
}

spec fn rows_of(bytes: [u8], block: BlockLayout) -> [u8] {
  if block.start <= block.end <= bytes.size { bytes[block.start..block.end] } else { [] }
}

spec fn width_before(block: BlockLayout, column: Int) -> Int {
  if not (0 < column <= block.columns.size) { return 0 }
  width_before(block, column - 1) + width(block.columns[column - 1].field)
}

spec fn width(field: Field) -> Int { binary_digits(field.high - field.low) }

spec fn binary_digits(n: Int) -> Int {
  if n <= 0 { 0 } else { 1 + binary_digits(n / 2) }
}

spec fn are_sorted(bytes: [u8], pairs: BlockLayout) -> Bool {
  every j in 0..pairs.row_count {
    every i in 0..j { key(bytes, pairs, i) < key(bytes, pairs, j) }
  }
}

spec fn key(bytes: [u8], pairs: BlockLayout, row: Int) -> (Int, Int) {
  (value(bytes, pairs, row, 0), value(bytes, pairs, row, 1))
}
