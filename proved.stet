// The laws that span packing and reading. This file has no "pub module" line, so the package's
// users can't import it.

import ./glyphpack { Font, Metrics }
import ./src/block { fits }
import ./src/characters { Mapping }
import ./src/field { Field }
import ./src/kerning { Pair }
import ./src/line
import ./src/metrics
import ./src/packing
import ./src/rules
import ./src/table { Table }

// Whatever its fields, a font that's packed can be decoded, to a table with all that it was given.
pub proof fn decoding_undoes_packing(
  fields: [Field],
  rows: [List<Int>],
  pairs: [Pair],
  mappings: [Mapping],
  fallback: Int?,
) {
  claim if packing.pack(fields, rows, pairs, mappings, fallback, []) returns packed {
    Table.decode(packed.bytes) returns table
      and table.has_rows(fields, rows)
      and table.has_kerning(pairs)
      and table.has_map(mappings, fallback)
      and table.has_fewest_classes()
      and table.pairs.row_count <= pairs.size
      and table.is_compact()
  }
}

// Each row comes back exactly.
pub proof fn rows_come_back(
  fields: [Field],
  rows: [List<Int>],
  pairs: [Pair],
  mappings: [Mapping],
  fallback: Int?,
  glyph: Int,
) {
  claim if packing.pack(fields, rows, pairs, mappings, fallback, []) returns packed {
    Table.decode(packed.bytes).metrics.fields == fields
      and Table.decode(packed.bytes).row(glyph) == rows.get(glyph)
  }
}

// A pair that was listed has its value, whatever classes its glyphs were merged into.
pub proof fn kerning_is_kept(
  fields: [Field],
  rows: [List<Int>],
  pairs: [Pair],
  mappings: [Mapping],
  fallback: Int?,
  pair: Pair,
) {
  require pairs.has(pair)

  claim if packing.pack(fields, rows, pairs, mappings, fallback, []) returns packed {
    Table.decode(packed.bytes).kerning(pair.left, pair.right) == pair.value
  }

  // With this, the proof is quick.
  decoding_undoes_packing(fields, rows, pairs, mappings, fallback)
}

// Two glyphs that no pair names never pick up the kerning of others.
pub proof fn no_kerning_appears(
  fields: [Field],
  rows: [List<Int>],
  pairs: [Pair],
  mappings: [Mapping],
  fallback: Int?,
  left: Size,
  right: Size,
) {
  require left < rows.size, right < rows.size
  require every pair in pairs { pair.left != left or pair.right != right }

  claim if packing.pack(fields, rows, pairs, mappings, fallback, []) returns packed {
    Table.decode(packed.bytes).kerning(left, right) == 0
  }

  // With this, the proof is quick.
  decoding_undoes_packing(fields, rows, pairs, mappings, fallback)
}

// The laws below are about what users call, for any glyph type.

// Rows that were packed can be opened, and each gives the record that's built from its numbers.
pub proof fn packed_rows_open<G: Metrics>(
  rows: [List<Int>],
  pairs: [Pair],
  mappings: [Mapping],
  fallback: Int?,
  id: Size,
) {
  claim if glyphpack.pack_rows<G>(rows, pairs, mappings, fallback) returns packed {
    Font<G>.open(packed.bytes) returns font
      and font.glyph_count() == rows.size
      and if id < rows.size and font.glyph(id) returns found {
        found is some(glyph)
          and metrics.from_row<G>(rows[id]) returns built
          and identical(glyph, built)
      }
  }

  if glyphpack.pack_rows<G>(rows, pairs, mappings, fallback) returns packed
      and Table.decode(packed.bytes) returns table {
    table_has_glyphs<G>(table, rows)
  }
}

// Records that were packed can be opened too.
pub proof fn packed_glyphs_open<G: Metrics>(
  glyphs: [G],
  pairs: [Pair],
  mappings: [Mapping],
  fallback: Int?,
) {
  claim if glyphpack.pack(glyphs, pairs, mappings, fallback) returns packed {
    Font<G>.open(packed.bytes) returns font and font.glyph_count() == glyphs.size
  }

  if glyphpack.pack(glyphs, pairs, mappings, fallback) returns packed
      and Table.decode(packed.bytes) returns table {
    table_has_glyphs<G>(table, metrics.to_rows(glyphs))
  }
}

proof fn table_has_glyphs<G: Metrics>(table: Table, rows: [List<Int>]) {
  require table.has_rows(metrics.fields<G>, rows)
  require every row in rows { rules.broken_by<G>(row) is none }

  claim rules.is_table_of<G>(table)
  claim every id, row in rows { table.row(id) == row }

  prove every id, row in rows { table.row(id) == row }
}

pub proof fn packed_rows_kern<G: Metrics>(
  rows: [List<Int>],
  pairs: [Pair],
  mappings: [Mapping],
  fallback: Int?,
  left: Size,
  right: Size,
) {
  require left < rows.size, right < rows.size

  claim if glyphpack.pack_rows<G>(rows, pairs, mappings, fallback) returns packed
      and Font<G>.open(packed.bytes) returns font {
    font.kerning(left, right) == kerning.kerning_in(pairs, left, right)
  }
}

pub proof fn packed_glyphs_kern<G: Metrics>(
  glyphs: [G],
  pairs: [Pair],
  mappings: [Mapping],
  fallback: Int?,
  left: Size,
  right: Size,
) {
  require left < glyphs.size, right < glyphs.size

  claim if glyphpack.pack(glyphs, pairs, mappings, fallback) returns packed
      and Font<G>.open(packed.bytes) returns font {
    font.kerning(left, right) == kerning.kerning_in(pairs, left, right)
  }
}

// Each character that was mapped gives exactly its glyph, and every other gives none.
pub proof fn packed_rows_map<G: Metrics>(
  rows: [List<Int>],
  pairs: [Pair],
  mappings: [Mapping],
  fallback: Int?,
  character: Char,
  glyph: Int,
) {
  claim if glyphpack.pack_rows<G>(rows, pairs, mappings, fallback) returns packed
      and Font<G>.open(packed.bytes) returns font {
    (font.glyph_id(character) == glyph)
      == mappings.has(Mapping { code_point: Int(character), glyph })
  }
}

pub proof fn packed_glyphs_map<G: Metrics>(
  glyphs: [G],
  pairs: [Pair],
  mappings: [Mapping],
  fallback: Int?,
  character: Char,
  glyph: Int,
) {
  claim if glyphpack.pack(glyphs, pairs, mappings, fallback) returns packed
      and Font<G>.open(packed.bytes) returns font {
    (font.glyph_id(character) == glyph)
      == mappings.has(Mapping { code_point: Int(character), glyph })
  }
}

// A pair that was corrected has exactly the value that was given.
pub proof fn corrections_are_kept<G: Metrics>(before: Font<G>, corrections: [Pair], pair: Pair) {
  require corrections.has(pair)

  claim if before.correct(corrections) returns packed and Font<G>.open(packed.bytes) returns after {
    after.kerning(pair.left, pair.right) == pair.value
  }
}

// Two glyphs that no correction names keep their kerning, whichever classes they shared.
pub proof fn corrections_do_not_spread<G: Metrics>(
  before: Font<G>,
  corrections: [Pair],
  left: Int,
  right: Int,
) {
  require every pair in corrections { pair.left != left or pair.right != right }

  claim if before.correct(corrections) returns packed and Font<G>.open(packed.bytes) returns after {
    after.kerning(left, right) == before.kerning(left, right)
  }
}

pub proof fn corrections_keep_glyphs<G: Metrics>(
  before: Font<G>,
  corrections: [Pair],
  id: Int,
  character: Char,
) {
  claim if before.correct(corrections) returns packed and Font<G>.open(packed.bytes) returns after {
    after.glyph_count() == before.glyph_count()
      and after.glyph_id(character) == before.glyph_id(character)
  }

  claim if before.correct(corrections) returns packed and Font<G>.open(packed.bytes) returns after {
    if before.glyph(id) returns was and after.glyph(id) returns now { identical(now, was) }
  }
}

// Whatever bytes were opened, a corrected table opens too, and has the same fallback. The first
// claim can't say `succeeds`, since a condition of the type might panic.
pub proof fn corrected_fonts_open<G: Metrics>(bytes: [u8], corrections: [Pair]) {
  claim if Font<G>.open(bytes) returns before and before.correct(corrections) returns packed {
    not (Font<G>.open(packed.bytes) fails)
  }

  claim if Font<G>.open(bytes) returns before and before.correct(corrections) returns packed {
    Table.decode(packed.bytes).fallback() == Table.decode(bytes).fallback()
  }
}

// Code that goes through a type's parts can only be proved for a particular type. So this one has a
// part of each kind, and a range in each form that README.md lists.
const em = 1000

pub type Coordinate = Int where -500 <= it <= 1500
pub type Units = distinct Int where -em < it < em

pub data Bounds { x_min: Coordinate, x_max: Coordinate } where x_min <= x_max

pub data Sample {
  advance: u16,
  bearing: i8,
  is_mark: Bool,
  bounds: Bounds,
  y_min: i16,
  y_max: i16,
  slant: i32,
  anchor: (u8, Units),
  code: u32,
} where advance <= 2000, -250 <= y_min < y_max <= 900, slant.abs() <= 45 and bounds.x_max <= 1400

// No range is cut short, and no value is lost on its way to a row and back.
pub proof fn a_record_comes_back(glyph: Sample) {
  claim fits(metrics.to_row(glyph), metrics.fields<Sample>)
  claim metrics.from_row<Sample>(metrics.to_row(glyph)) == glyph
  claim rules.broken_by<Sample>(metrics.to_row(glyph)) is none
}

// Nothing is clipped or changed as a row becomes a record.
pub proof fn a_row_comes_back(row: [Int]) {
  require fits(row, metrics.fields<Sample>)

  claim if metrics.from_row<Sample>(row) returns glyph { metrics.to_row(glyph) == row }
}

// A record has met its type's conditions already, so only its pairs and its map can get a font
// refused. That can only be proved for a particular type, so it isn't on `pack`, whose claims are
// for any type.
fn pack_records<G: Metrics>(
  glyphs: [G],
  pairs: [Pair],
  mappings: [Mapping],
  fallback: Int?,
) -> glyphpack.Packed {
  claim succeeds == packing.are_acceptable(pairs, mappings, fallback, glyphs.size)
  claim if fails glyphpack.Refusals { all } {
    every found in all { found is not :broken_rule(_, _, _) }
  }

  prove every glyph in glyphs { fits(metrics.to_row(glyph), metrics.fields<G>) }

  glyphpack.pack(glyphs, pairs, mappings, fallback)
}

pub fn pack_sample(
  glyphs: [Sample],
  pairs: [Pair],
  mappings: [Mapping],
  fallback: Int?,
) -> glyphpack.Packed {
  claim succeeds == packing.are_acceptable(pairs, mappings, fallback, glyphs.size)

  pack_records(glyphs, pairs, mappings, fallback)
}

// This is the whole trip, by the calls that a user makes.
pub proof fn glyphs_come_back(
  glyphs: [Sample],
  pairs: [Pair],
  mappings: [Mapping],
  fallback: Int?,
  id: Int,
) {
  claim if glyphpack.pack(glyphs, pairs, mappings, fallback) returns packed {
    Font<Sample>.open(packed.bytes) returns font
      and if font.glyph(id) returns found { found == glyphs.get(id) }
  }

  if glyphpack.pack(glyphs, pairs, mappings, fallback) returns packed
      and Table.decode(packed.bytes) returns table {
    table_has_samples(table, glyphs)
  }
}

// A generic function's guards are only proved for the types that it's called with.
pub fn read_sample(bytes: [u8], id: Int) -> Sample? {
  claim never panics
  claim terminates

  Font<Sample>.open(bytes).glyph(id)
}

pub fn correct_sample(bytes: [u8], corrections: [Pair]) -> glyphpack.Packed {
  claim never panics
  claim terminates

  Font<Sample>.open(bytes).correct(corrections)
}

fn advance_of(glyph: Sample) -> Int { glyph.advance }

pub fn set_sample(bytes: [u8], text: Str) -> glyphpack.Line {
  claim never panics
  claim terminates

  font = Font<Sample>.open(bytes)

  // Opening built each glyph once, so getting its advance can't panic.
  prove every id in 0..font.glyph_count() { font.glyph(id) returns _ }
  prove if line.find_glyphs(Table.decode(bytes), text.char_list()) returns found {
    every kerned in found {
      font.glyph(kerned.id) returns _ and 0 <= kerned.id < font.glyph_count()
    }
  }

  font.set_line(text, advance_of)
}

// This is the whole trip for a line, which is judged only by what was given to `pack`.
pub fn set_packed_sample(
  glyphs: [Sample],
  pairs: [Pair],
  mappings: [Mapping],
  fallback: Int?,
  text: Str,
) -> glyphpack.Line {
  spec ids = ids_in(mappings, fallback, text)

  claim if succeeds {
    is_line_of(result, ids, glyphs, pairs)
  } else {
    fails glyphpack.Refusals(_)
      or (fails glyphpack.LineError(error) and is_error_of(error, text, ids, glyphs, pairs))
  }

  packed = glyphpack.pack(glyphs, pairs, mappings, fallback)
  font = Font<Sample>.open(packed.bytes)

  // The table has what was packed, so the line is made from those glyphs, advances and kerning.
  spec table = Table.decode(packed.bytes)
  prove table.has_rows(metrics.fields<Sample>, metrics.to_rows(glyphs))
  prove table.has_kerning(pairs) and table.has_map(mappings, fallback)
  proof table_has_samples(table, glyphs)
  spec letters = text.chars.remaining()
  prove every i, letter in letters {
    (line.glyph_for(table, letter) else -1) == ids[i] and line.glyph_for(table, letter) != -1
  }

  prove every id, glyph in glyphs {
    if font.glyph(id) returns found { found == glyph }
  }

  prove if line.find_glyphs(table, text.char_list()) returns found {
    found.size == ids.size and every i, glyph in found {
      glyph.id == ids[i]
        and glyph.kerning == if i == 0 { 0 } else { kerning.kerning_in(pairs, ids[i - 1], ids[i]) }
    }
  }

  font.set_line(text, advance_of)
}

proof fn table_has_samples(table: Table, glyphs: [Sample]) {
  require table.has_rows(metrics.fields<Sample>, metrics.to_rows(glyphs))

  claim has_samples(table, glyphs)

  rows = metrics.to_rows(glyphs)
  prove every i, glyph in glyphs {
    metrics.from_row<Sample>(rows[i]) == glyph and rules.broken_by<Sample>(rows[i]) is none
  } by {
    a_record_comes_back(glyph)
  }

  table_has_glyphs<Sample>(table, rows)
}

spec fn has_samples(table: Table, glyphs: [Sample]) -> Bool {
  rules.is_table_of<Sample>(table)
    and table.metrics.row_count == glyphs.size
    and every id, glyph in glyphs {
      table.row(id) is some(row) and metrics.from_row<Sample>(row) returns built and built == glyph
    }
}

// Each character's glyph, or the fallback, or else -1.
spec fn ids_in(mappings: [Mapping], fallback: Int?, text: Str) -> [Int] {
  text.chars.remaining()
    .map(letter => characters.glyph_in(mappings, Int(letter)) else fallback else -1)
}

spec fn are_steps_of(steps: [line.Step], ids: [Int], glyphs: [Sample], pairs: [Pair]) -> Bool {
  steps.size == ids.size and every i, step in steps {
    step.id == ids[i]
      and 0 <= step.id < glyphs.size
      and step.advance == glyphs[step.id].advance
      and step.kerning == if i == 0 { 0 } else { kerning.kerning_in(pairs, ids[i - 1], ids[i]) }
  }
}

spec fn is_line_of(set: glyphpack.Line, ids: [Int], glyphs: [Sample], pairs: [Pair]) -> Bool {
  any steps: List<line.Step> {
    are_steps_of(steps, ids, glyphs, pairs) and line.is_exact(set, steps)
  }
}

spec fn is_error_of(
  error: glyphpack.LineError,
  text: Str,
  ids: [Int],
  glyphs: [Sample],
  pairs: [Pair],
) -> Bool {
  match error {
    :no_glyph(at, letter) => ids.find(-1) == at and text.chars.remaining().get(at) == letter
    :too_wide => any steps: List<line.Step> {
      are_steps_of(steps, ids, glyphs, pairs) and not line.can_be_measured(steps)
    }
  }
}

pub fn pack_sample_rows(
  rows: [List<Int>],
  pairs: [Pair],
  mappings: [Mapping],
  fallback: Int?,
) -> glyphpack.Packed {
  glyphpack.pack_rows<Sample>(rows, pairs, mappings, fallback)
}

// This record has a line, private fields, and a rule on a field that has a default.
pub type Scaled { advance: u16, bearing: u16, room: u16 = 1000 } where advance + bearing <= room

pub Scaled is Metrics { may read, build }

pub proof fn scaled_glyphs_open(
  glyphs: [Scaled],
  pairs: [Pair],
  mappings: [Mapping],
  fallback: Int?,
) {
  claim if glyphpack.pack(glyphs, pairs, mappings, fallback) returns packed {
    Font<Scaled>.open(packed.bytes) succeeds
  }

  packed_glyphs_open<Scaled>(glyphs, pairs, mappings, fallback)
}

pub fn pack_scaled(
  glyphs: [Scaled],
  pairs: [Pair],
  mappings: [Mapping],
  fallback: Int?,
) -> glyphpack.Packed {
  pack_records(glyphs, pairs, mappings, fallback)
}
