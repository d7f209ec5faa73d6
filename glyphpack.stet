// Packs glyph metrics and kerning classes into a compact binary font table, and reads it back.
//
// Describe a glyph's metrics as a record whose fields declare their ranges. Each field then takes
// the fewest bits that hold its range. A glyph's id is its position in the list that's packed.

pub module

must be proved
must only panic explicitly

import ./src/block { fits }
import ./src/characters
import ./src/damage
import ./src/field
import ./src/kerning { are_consistent, are_known }
import ./src/layout
import ./src/line { Kerned, Step }
import ./src/metrics
import ./src/packing
import ./src/refusal
import ./src/rules
import ./src/table { Table }

pub trait Metrics = metrics.Metrics

pub type Field = field.Field
pub type Width = field.Width
pub type Pair = kerning.Pair
pub type Mapping = characters.Mapping
pub type Refusal = refusal.Refusal
pub type Refusals = refusal.Refusals
pub type Damaged = damage.Damaged
pub type Packed = packing.Packed
pub type Layout = layout.Layout
pub type BlockLayout = layout.BlockLayout
pub type Column = layout.Column
pub type Line = line.Line
pub type PlacedGlyph = line.PlacedGlyph
pub type LineError = line.LineError

// Returns the record's fields in the order that they're packed. One inside another record has a
// name such as "bounds.x_min".
pub fn fields<G: Metrics>() -> List<Field> { metrics.fields<G> }

// Packs a font. Two glyphs that no pair names have a kerning of 0. The fallback is the glyph that
// a line has in place of a character with no mapping.
pub fn pack<G: Metrics>(
  glyphs: [G],
  pairs: [Pair] = [],
  mappings: [Mapping] = [],
  fallback: Int? = none,
) -> Packed fails Refusals {
  spec rows = metrics.to_rows(glyphs)

  claim succeeds
    == ((every row in rows {
      fits(row, metrics.fields<G>) and rules.broken_by<G>(row) is none
    }) and packing.are_acceptable(pairs, mappings, fallback, glyphs.size))

  claim if succeeds {
    packing.is_packing_of(result, metrics.fields<G>, rows, pairs, mappings, fallback)
  }

  claim if fails Refusals { all } {
    refusal.is_report(all, metrics.fields<G>, rows, pairs, mappings, fallback)
      and rules.are_reported<G>(all, rows)
  }

  pack_rows<G>(metrics.to_rows(glyphs), pairs, mappings, fallback)
}

// Packs a font whose metrics haven't been checked yet, such as those read from a file. Each glyph
// is a row, with a number for each of `fields<G>()`.
pub fn pack_rows<G: Metrics>(
  rows: [List<Int>],
  pairs: [Pair] = [],
  mappings: [Mapping] = [],
  fallback: Int? = none,
) -> Packed fails Refusals {
  claim succeeds
    == ((every row in rows {
      fits(row, metrics.fields<G>) and rules.broken_by<G>(row) is none
    }) and packing.are_acceptable(pairs, mappings, fallback, rows.size))

  claim if succeeds {
    packing.is_packing_of(result, metrics.fields<G>, rows, pairs, mappings, fallback)
  }

  claim if fails Refusals { all } {
    refusal.is_report(all, metrics.fields<G>, rows, pairs, mappings, fallback)
      and rules.are_reported<G>(all, rows)
  }

  packing.pack(metrics.fields<G>, rows, pairs, mappings, fallback, rules.refusals<G>(rows))
}

// A table that's open for a renderer to read. It stays packed.
pub type Font<G: Metrics> { table: Table }

// Only the laws in proved.stet use this.
internal spec fn Font.stored_table(self) -> Table { @table }

// Checks the whole table, so that no lookup can fail later.
pub fn Font.open(bytes: [u8]) -> Font<G> fails Damaged {
  claim succeeds == (Table.decode(bytes) returns table and rules.is_table_of<G>(table))
  claim if succeeds {
    result.table == Table.decode(bytes) and rules.is_table_of<G>(result.table)
  }

  table = Table.decode(bytes)
  if table.metrics.fields != metrics.fields<G> { fail :other_fields }
  if rules.first_broken_glyph<G>(table) is some(glyph) { fail :broken_rule(glyph) }
  Font { table }
}

pub fn Font.glyph_count(self) -> Size { @table.metrics.row_count }

// Returns none if the font has no such glyph.
pub fn Font.glyph(self, id: Int) -> G? {
  claim (result is not none) == (0 <= id < @glyph_count())
  claim if result is some(glyph) {
    @table.row(id) is some(row)
      and metrics.from_row<G>(row) returns built
      and identical(glyph, built)
  }

  row = try @table.row(id)
  metrics.from_row<G>(row) catch _ {
    // So no font that was opened gets here. That isn't a claim on Font, since each importer would
    // have to prove it for its own type.
    prove not rules.is_table_of<G>(@table)
    panic("each glyph was built once when the font was opened")
  }
}

// Returns what to add to the distance between two glyphs, or none if the font lacks either.
pub fn Font.kerning(self, left: Int, right: Int) -> Int? {
  claim never panics
  claim terminates
  claim (result is not none) == (0 <= left < @glyph_count() and 0 <= right < @glyph_count())
  claim if result is some(value) { value == @table.stored_kerning(left, right) }

  @table.kerning(left, right)
}

// Returns none if the character isn't mapped, even if the font has a fallback.
pub fn Font.glyph_id(self, character: Char) -> Int? {
  claim never panics
  claim terminates
  claim result == @table.stored_glyph(Int(character))
  claim if result is some(id) { 0 <= id < @glyph_count() }

  @table.glyph_id(character)
}

// Returns a new table, in which each of these pairs has the given value in place of its old one.
// Every other pair keeps its kerning, even if it shared their classes. A table of more than
// 2,000,000 glyphs is refused.
pub fn Font.correct(self, corrections: [Pair]) -> Packed fails Refusals {
  claim succeeds
    == (@glyph_count() <= 2_000_000
      and are_known(corrections, @glyph_count())
      and are_consistent(corrections))
  claim if succeeds { packing.is_correction_of(result, @table, corrections) }
  claim if fails Refusals { all } {
    refusal.is_report_of_corrections(all, corrections, @glyph_count())
  }

  packing.correct(@table, corrections)
}

// Returns a glyph and a pen position for each code point of the text, and the line's width.
// `advance_of` gets the advance from a glyph's record.
pub fn Font.set_line(self, text: Str, advance_of: pure fn(G) -> Int) -> Line fails LineError {
  // Every glyph is found first, so a missing one is reported even if the line is too wide.
  found = line.find_glyphs(@table, text.char_list())
  line.place(@steps(found, advance_of))
}

// This has no `require` or `never`, since each importer would have to prove it for its own type.
fn Font.steps(self, found: [Kerned], advance_of: pure fn(G) -> Int) -> List<Step> {
  claim result.size == found.size and every i, step in result {
    step.id == found[i].id
      and step.kerning == found[i].kerning
      and @glyph(step.id) is some(glyph)
      and step.advance == advance_of(glyph)
  }

  found.map(Kerned { id, kerning } => {
    glyph = @glyph(id) else panic("opening checked each glyph id")
    Step { id, kerning, advance: advance_of(glyph) }
  })
}
