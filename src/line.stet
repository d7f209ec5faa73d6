// Sets a line of text. Nothing here depends on the glyph's type.

must only panic explicitly

import ./table { Table }

pub data Line { glyphs: List<PlacedGlyph>, width: Int }

// `position` is where the pen is when it draws the glyph.
pub data PlacedGlyph { id: Int, position: Int }

pub type LineError =
  // The character isn't mapped, and there's no fallback. `position` counts characters, from 0.
  | no_glyph(position: Size, character: Char)
  // A position or the width doesn't fit an Int.
  | too_wide

LineError is Shown {
  fn text(self) -> Text {
    match self {
      :no_glyph(position, character) =>
        "character {position}: there's no glyph for U+{Int(character).hex(4).upper_ascii()}"
      :too_wide => "the line is too wide to measure"
    }
  }
}

// Returns each character's glyph, or the fallback in its place.
pub fn glyph_ids(table: Table, text: [Char]) -> List<Int> fails LineError {
  claim succeeds == every character in text { glyph_for(table, character) is not none }
  claim if succeeds {
    result.size == text.size and every i, id in result {
      glyph_for(table, text[i]) == id and 0 <= id < table.metrics.row_count
    }
  }

  claim if fails error {
    error is :no_glyph(position, character)
      and text.get(position) == character
      and glyph_for(table, character) is none
      and every i in 0..position { glyph_for(table, text[i]) is not none }
  }

  var ids = List<Int>()
  for position, character in text {
    ids.push(
      table.glyph_id(character) else table.fallback() else fail :no_glyph(position, character)
    )
  }

  ids
}

// Returns each glyph's kerning with the one before it, which is 0 for the first.
pub fn kernings(table: Table, ids: [Int]) -> List<Int> {
  require every id in ids { 0 <= id < table.metrics.row_count }

  claim result.size == ids.size and every i, value in result {
    value == if i == 0 { 0 } else { table.stored_kerning(ids[i - 1], ids[i]) }
  }

  List.filled_by(ids.size, i => if i == 0 {
    0
  } else {
    table.kerning(ids[i - 1], ids[i]) else never
  })
}

pub fn place(ids: [Int], advances: [Int], kernings: [Int]) -> Line fails LineError {
  require advances.size == ids.size, kernings.size == ids.size

  claim succeeds == can_be_measured(advances, kernings)
  claim if succeeds { is_exact(result, ids, advances, kernings) } else { fails :too_wide }

  // Between an advance and the kerning after it, the pen may be outside an Int's range.
  var glyphs = List<PlacedGlyph>(), pen = i128(0)
  for i, id in ids {
    position = Int.of(pen + kernings[i]) else fail :too_wide
    glyphs.push(PlacedGlyph { id, position })
    pen = i128(position) + advances[i]
  }

  Line { glyphs, width: Int.of(pen) else fail :too_wide }
}

pub spec fn glyph_for(table: Table, character: Char) -> Int? {
  if table.stored_glyph(Int(character)) is some(id) { return id }
  if table.map is some(map) and map.fallback is some(id) { id } else { none }
}

// Whether the line has these glyphs, each after all the advances and kerning that come before it.
pub spec fn is_exact(line: Line, ids: [Int], advances: [Int], kernings: [Int]) -> Bool {
  line.glyphs.size == ids.size
    and line.width == advances.sum() + kernings.sum()
    and every i, glyph in line.glyphs {
      glyph.id == ids[i] and glyph.position == position_of(i, advances, kernings)
    }
}

pub spec fn can_be_measured(advances: [Int], kernings: [Int]) -> Bool {
  fits(advances.sum() + kernings.sum())
    and every i in 0..advances.size { fits(position_of(i, advances, kernings)) }
}

spec fn position_of(i: Int, advances: [Int], kernings: [Int]) -> Int {
  if not (0 <= i < advances.size and i < kernings.size) { return 0 }
  advances[..i].sum() + kernings[..i + 1].sum()
}

spec fn fits(number: Int) -> Bool { -(1 << 63) <= number < 1 << 63 }
