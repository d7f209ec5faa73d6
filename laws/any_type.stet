// Laws about the calls that users make, for any glyph type.

part of proved

// Rows that were packed can be opened, and each gives the record that's built from its numbers.
pub proof fn packed_rows_open<G: Metrics>(
  rows: [List<Int>],
  pairs: [Pair],
  mappings: [Mapping],
  fallback: Int?,
  id: Size,
) {
  claim if glyphpack.pack_rows<G>(rows, pairs, mappings, fallback) returns packed {
    Font<G>.open(packed.bytes) returns font
      and font.glyph_count() == rows.size
      and if id < rows.size and font.glyph(id) returns found {
        found is some(glyph)
          and metrics.from_row<G>(rows[id]) returns built
          and identical(glyph, built)
      }
  }

  if glyphpack.pack_rows<G>(rows, pairs, mappings, fallback) returns packed
      and Table.decode(packed.bytes) returns table {
    table_has_glyphs<G>(table, rows)
  }
}

// Records that were packed can be opened too.
pub proof fn packed_glyphs_open<G: Metrics>(
  glyphs: [G],
  pairs: [Pair],
  mappings: [Mapping],
  fallback: Int?,
) {
  claim if glyphpack.pack(glyphs, pairs, mappings, fallback) returns packed {
    Font<G>.open(packed.bytes) returns font and font.glyph_count() == glyphs.size
  }

  if glyphpack.pack(glyphs, pairs, mappings, fallback) returns packed
      and Table.decode(packed.bytes) returns table {
    table_has_glyphs<G>(table, metrics.to_rows(glyphs))
  }
}

proof fn table_has_glyphs<G: Metrics>(table: Table, rows: [List<Int>]) {
  require table.has_rows(metrics.fields<G>, rows)
  require every row in rows { rules.broken_by<G>(row) is none }

  claim rules.is_table_of<G>(table)
  claim every id, row in rows { table.row(id) == row }

  prove every id, row in rows { table.row(id) == row }
}

pub proof fn packed_rows_kern<G: Metrics>(
  rows: [List<Int>],
  pairs: [Pair],
  mappings: [Mapping],
  fallback: Int?,
  left: Size,
  right: Size,
) {
  require left < rows.size, right < rows.size

  claim if glyphpack.pack_rows<G>(rows, pairs, mappings, fallback) returns packed
      and Font<G>.open(packed.bytes) returns font {
    font.kerning(left, right) == kerning.kerning_in(pairs, left, right)
  }
}

pub proof fn packed_glyphs_kern<G: Metrics>(
  glyphs: [G],
  pairs: [Pair],
  mappings: [Mapping],
  fallback: Int?,
  left: Size,
  right: Size,
) {
  require left < glyphs.size, right < glyphs.size

  claim if glyphpack.pack(glyphs, pairs, mappings, fallback) returns packed
      and Font<G>.open(packed.bytes) returns font {
    font.kerning(left, right) == kerning.kerning_in(pairs, left, right)
  }
}

// Each character that was mapped gives exactly its glyph, and every other gives none.
pub proof fn packed_rows_map<G: Metrics>(
  rows: [List<Int>],
  pairs: [Pair],
  mappings: [Mapping],
  fallback: Int?,
  character: Char,
  glyph: Int,
) {
  claim if glyphpack.pack_rows<G>(rows, pairs, mappings, fallback) returns packed
      and Font<G>.open(packed.bytes) returns font {
    (font.glyph_id(character) == glyph)
      == mappings.has(Mapping { code_point: Int(character), glyph })
  }
}

pub proof fn packed_glyphs_map<G: Metrics>(
  glyphs: [G],
  pairs: [Pair],
  mappings: [Mapping],
  fallback: Int?,
  character: Char,
  glyph: Int,
) {
  claim if glyphpack.pack(glyphs, pairs, mappings, fallback) returns packed
      and Font<G>.open(packed.bytes) returns font {
    (font.glyph_id(character) == glyph)
      == mappings.has(Mapping { code_point: Int(character), glyph })
  }
}

// A pair that was corrected has exactly the value that was given.
pub proof fn corrections_are_kept<G: Metrics>(before: Font<G>, corrections: [Pair], pair: Pair) {
  require corrections.has(pair)

  claim if before.correct(corrections) returns packed and Font<G>.open(packed.bytes) returns after {
    after.kerning(pair.left, pair.right) == pair.value
  }
}

// Two glyphs that no correction names keep their kerning, whichever classes they shared.
pub proof fn corrections_do_not_spread<G: Metrics>(
  before: Font<G>,
  corrections: [Pair],
  left: Int,
  right: Int,
) {
  require every pair in corrections { pair.left != left or pair.right != right }

  claim if before.correct(corrections) returns packed and Font<G>.open(packed.bytes) returns after {
    after.kerning(left, right) == before.kerning(left, right)
  }
}

pub proof fn corrections_keep_glyphs<G: Metrics>(
  before: Font<G>,
  corrections: [Pair],
  id: Int,
  character: Char,
) {
  claim if before.correct(corrections) returns packed and Font<G>.open(packed.bytes) returns after {
    after.glyph_count() == before.glyph_count()
      and after.glyph_id(character) == before.glyph_id(character)
  }

  claim if before.correct(corrections) returns packed and Font<G>.open(packed.bytes) returns after {
    if before.glyph(id) returns was and after.glyph(id) returns now { identical(now, was) }
  }
}

// Whatever bytes were opened, a corrected table opens too, and has the same fallback. The first
// claim can't say `succeeds`, since a condition of the type might panic.
pub proof fn corrected_fonts_open<G: Metrics>(bytes: [u8], corrections: [Pair]) {
  claim if Font<G>.open(bytes) returns before and before.correct(corrections) returns packed {
    not (Font<G>.open(packed.bytes) fails)
  }

  claim if Font<G>.open(bytes) returns before and before.correct(corrections) returns packed {
    Table.decode(packed.bytes).fallback() == Table.decode(bytes).fallback()
  }
}
