// Laws for any fields, with each glyph as a row of numbers.

part of proved

// Whatever its fields, a font that's packed can be decoded, to a table with all that it was given.
pub proof fn decoding_undoes_packing(
  fields: [Field],
  rows: [List<Int>],
  pairs: [Pair],
  mappings: [Mapping],
  fallback: Int?,
) {
  claim if packing.pack(fields, rows, pairs, mappings, fallback, []) returns packed {
    Table.decode(packed.bytes) returns table
      and table.has_rows(fields, rows)
      and table.has_kerning(pairs)
      and table.has_map(mappings, fallback)
      and table.has_fewest_classes()
      and table.pairs.row_count <= pairs.size
      and table.is_compact()
  }
}

// That law is about what the table stores, and these three are about what its reader returns.
// any_type.stet has laws like them, but those need a glyph type, so they don't cover all fields.

// Each row comes back exactly, and any other id gives none.
pub proof fn rows_come_back(
  fields: [Field],
  rows: [List<Int>],
  pairs: [Pair],
  mappings: [Mapping],
  fallback: Int?,
  glyph: Int,
) {
  claim if packing.pack(fields, rows, pairs, mappings, fallback, []) returns packed {
    Table.decode(packed.bytes).metrics.fields == fields
      and Table.decode(packed.bytes).row(glyph) == rows.get(glyph)
  }
}

// A pair that was listed has its value, whatever classes its glyphs were merged into. Unlike the
// other laws of a packed font's kerning, this and the next don't rely on `kerning_in` being right.
pub proof fn kerning_is_kept(
  fields: [Field],
  rows: [List<Int>],
  pairs: [Pair],
  mappings: [Mapping],
  fallback: Int?,
  pair: Pair,
) {
  require pairs.has(pair)

  claim if packing.pack(fields, rows, pairs, mappings, fallback, []) returns packed {
    Table.decode(packed.bytes).kerning(pair.left, pair.right) == pair.value
  }

  // With this, the proof is quick.
  decoding_undoes_packing(fields, rows, pairs, mappings, fallback)
}

// Two glyphs that no pair names never pick up the kerning of others.
pub proof fn no_kerning_appears(
  fields: [Field],
  rows: [List<Int>],
  pairs: [Pair],
  mappings: [Mapping],
  fallback: Int?,
  left: Size,
  right: Size,
) {
  require left < rows.size, right < rows.size
  require every pair in pairs { pair.left != left or pair.right != right }

  claim if packing.pack(fields, rows, pairs, mappings, fallback, []) returns packed {
    Table.decode(packed.bytes).kerning(left, right) == 0
  }

  // With this, the proof is quick.
  decoding_undoes_packing(fields, rows, pairs, mappings, fallback)
}
