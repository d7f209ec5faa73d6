// Packs or corrects a font, or refuses it. Nothing here depends on the glyph's type, so what's
// proved holds for any fields.

must only panic explicitly

import ./block { fits }
import ./characters { Mapping }
import ./field { Field }
import ./format
import ./kerning { Pair, are_consistent, are_known }
import ./layout { Layout }
import ./refusal { Refusal, Refusals }
import ./table { Table }

pub data Packed { bytes: List<u8>, layout: Layout }

// `broken_rules` are the refusals that only the glyph's type could find.
pub fn pack(
  fields: [Field],
  rows: [List<Int>],
  pairs: [Pair],
  mappings: [Mapping],
  fallback: Int?,
  broken_rules: [Refusal],
) -> Packed fails Refusals {
  claim succeeds
    == (broken_rules.is_empty()
      and (every row in rows { fits(row, fields) })
      and are_acceptable(pairs, mappings, fallback, rows.size))

  // This isn't a `proved require`, since each importer would have to prove that for its own type.
  spec are_rules = refusal.are_in_order(broken_rules)
    and every broken in broken_rules { broken is :broken_rule(_, _, _) }

  claim if fails Refusals { all } { refusal.names_each_value(all, fields, rows) }
  claim if fails Refusals { all } and are_rules {
    refusal.is_report(all, fields, rows, pairs, mappings, fallback)
      and (every broken in broken_rules { all.has(broken) })
      and every found in all {
        found is not :broken_rule(_, _, _) or broken_rules.has(found)
      }
  }

  claim if succeeds {
    is_packing_of(result, fields, rows, pairs, mappings, fallback)
  }

  var refusals = refusal.of_rows(rows, fields)
  refusals.extend(broken_rules)
  refusals.append(refusal.of_pairs(pairs, rows.size))
  refusals.append(refusal.of_map(mappings, fallback, rows.size))
  if not refusals.is_empty() { fail Refusals { all: refusals } }

  table = Table.pack(fields, rows, pairs, mappings, fallback)
  packed = Packed { bytes: table.encode(), layout: layout.of(table) }
  proof format.font_is_as_written(table, packed.layout, fields, rows, pairs)
  proof format.map_is_as_written(table, packed.layout, mappings, fallback)
  packed
}

const max_corrected_glyphs = 2_000_000

pub fn correct(table: Table, corrections: [Pair]) -> Packed fails Refusals {
  claim succeeds
    == (table.metrics.row_count <= 2_000_000
      and are_known(corrections, table.metrics.row_count)
      and are_consistent(corrections))
  claim if succeeds { is_correction_of(result, table, corrections) }
  claim if fails Refusals { all } {
    refusal.is_report_of_corrections(all, corrections, table.metrics.row_count)
  }

  count = table.metrics.row_count
  if count > max_corrected_glyphs {
    fail Refusals { all: [:too_many_glyphs(count, max_corrected_glyphs)] }
  }

  refusals = refusal.of_pairs(corrections, count)
  if not refusals.is_empty() { fail Refusals { all: refusals } }

  corrected = table.corrected(corrections)
  packed = Packed { bytes: corrected.encode(), layout: layout.of(corrected) }
  prove if table.is_standard() { format.reads_as(packed.bytes, packed.layout, corrected) } by {
    format.table_is_as_written(corrected, packed.layout)
  }

  packed
}

// Whether a font with this many glyphs may have these pairs, these mappings and this fallback.
pub spec fn are_acceptable(
  pairs: [Pair],
  mappings: [Mapping],
  fallback: Int?,
  glyph_count: Int,
) -> Bool {
  are_known(pairs, glyph_count)
    and are_consistent(pairs)
    and characters.are_valid(mappings, glyph_count)
    and characters.is_fallback(fallback, glyph_count)
}

// Whether this is a table of just these glyphs, pairs and mappings, both to this package's reader
// and to a renderer that goes by FORMAT.md and the layout.
pub spec fn is_packing_of(
  packed: Packed,
  fields: [Field],
  rows: [List<Int>],
  pairs: [Pair],
  mappings: [Mapping],
  fallback: Int?,
) -> Bool {
  format.is_table(packed.bytes, packed.layout)
    and format.has_rows(packed.bytes, packed.layout, fields, rows)
    and format.has_kerning(packed.bytes, packed.layout, pairs)
    and format.has_map(packed.bytes, packed.layout, mappings, fallback)
    and any table: Table {
      packed.bytes == table.encoding()
        and table.has_rows(fields, rows)
        and table.has_kerning(pairs)
        and table.has_map(mappings, fallback)
        and table.has_fewest_classes()
        and table.pairs.row_count <= pairs.size
        and table.is_compact()
    }
}

// Whether this is `before` with just these corrections. It's as FORMAT.md says if `before` was.
pub spec fn is_correction_of(packed: Packed, before: Table, corrections: [Pair]) -> Bool {
  any table: Table {
    packed.bytes == table.encoding()
      and packed.layout.describes(table)
      and table.is_correction_of(before, corrections)
      and table.has_fewest_classes()
      and table.has_compact_kerning()
      and if before.is_standard() { format.reads_as(packed.bytes, packed.layout, table) }
  }
}
