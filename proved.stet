// The laws that span packing and reading. This file has no "pub module" line, so the package's
// users can't import it.

import ./glyphpack { Font }
import ./src/block { fits }
import ./src/field { Field }
import ./src/kerning { Pair }
import ./src/metrics
import ./src/packing
import ./src/table { Table }

// Whatever its fields, a font that's packed can be decoded, to a table with all that it was given.
pub proof fn decoding_undoes_packing(fields: [Field], rows: [List<Int>], pairs: [Pair]) {
  claim if packing.pack(fields, rows, pairs, []) returns packed {
    Table.decode(packed.bytes) returns table
      and table.has_rows(fields, rows)
      and table.has_kerning(pairs)
      and table.is_merged(pairs)
      and table.is_compact()
  }
}

// Each row comes back exactly.
pub proof fn rows_come_back(fields: [Field], rows: [List<Int>], pairs: [Pair], glyph: Int) {
  claim if packing.pack(fields, rows, pairs, []) returns packed {
    Table.decode(packed.bytes).metrics.fields == fields
      and Table.decode(packed.bytes).row(glyph) == rows.get(glyph)
  }
}

// A pair that was listed has its value, whatever classes its glyphs were merged into.
pub proof fn kerning_is_kept(fields: [Field], rows: [List<Int>], pairs: [Pair], pair: Pair) {
  require pairs.has(pair)

  claim if packing.pack(fields, rows, pairs, []) returns packed {
    Table.decode(packed.bytes).kerning(pair.left, pair.right) == pair.value
  }

  // With this, the proof is quick.
  decoding_undoes_packing(fields, rows, pairs)
}

// Two glyphs that no pair names never pick up the kerning of others.
pub proof fn no_kerning_appears(
  fields: [Field],
  rows: [List<Int>],
  pairs: [Pair],
  left: Size,
  right: Size,
) {
  require left < rows.size, right < rows.size
  require every pair in pairs { pair.left != left or pair.right != right }

  claim if packing.pack(fields, rows, pairs, []) returns packed {
    Table.decode(packed.bytes).kerning(left, right) == 0
  }

  // With this, the proof is quick.
  decoding_undoes_packing(fields, rows, pairs)
}

// Code that goes through a type's parts can only be proved for a particular type.
pub type Coordinate = Int where -500 <= it <= 1500

pub data Bounds { x_min: Coordinate, x_max: Coordinate } where x_min <= x_max
pub data Sample { advance: u16, bearing: i8, is_mark: Bool, bounds: Bounds } where advance <= 2000

pub proof fn a_record_comes_back(glyph: Sample) {
  claim fits(metrics.to_row(glyph), metrics.fields<Sample>)
  claim metrics.from_row<Sample>(metrics.to_row(glyph)) == glyph
}

// A generic function's guards are only proved for the types that it's called with.
pub fn read_sample(bytes: [u8], id: Int) -> Sample? { Font<Sample>.open(bytes).glyph(id) }

pub fn pack_sample(glyphs: [Sample], pairs: [Pair]) -> glyphpack.Packed {
  glyphpack.pack(glyphs, pairs)
}

pub fn pack_sample_rows(rows: [List<Int>], pairs: [Pair]) -> glyphpack.Packed {
  glyphpack.pack_rows<Sample>(rows, pairs)
}
