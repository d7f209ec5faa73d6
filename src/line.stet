// Sets a line of text. Nothing here depends on the glyph's type.

must only panic explicitly

import ./table { Table }

pub data Line { glyphs: List<PlacedGlyph>, width: Int }

// `position` is where the pen is when it draws the glyph.
pub data PlacedGlyph { id: Int, position: Int }

pub type LineError =
  // The character isn't mapped, and there's no fallback. `position` counts characters, from 0.
  | no_glyph(position: Size, character: Char)
  // A position or the width doesn't fit an Int.
  | too_wide

LineError is Shown {
  fn text(self) -> Text {
    match self {
      :no_glyph(position, character) =>
        "character {position}: there's no glyph for U+{Int(character).hex(4).upper_ascii()}"
      :too_wide => "the line is too wide to measure"
    }
  }
}

// A glyph, and its kerning with the one before it.
pub data Kerned { id: Int, kerning: Int }

// The pen moves by `kerning`, draws the glyph, and then moves by `advance`.
pub data Step { id: Int, kerning: Int, advance: Int }

// Returns each character's glyph, or the fallback in its place.
pub fn find_glyphs(table: Table, text: [Char]) -> List<Kerned> fails LineError {
  claim never panics
  claim succeeds == every character in text { glyph_for(table, character) is not none }
  claim if succeeds {
    result.size == text.size and are_glyphs_of(result, table, text)
  }

  claim if fails error {
    error is :no_glyph(position, character)
      and text.get(position) == character
      and glyph_for(table, character) is none
      and every i in 0..position { glyph_for(table, text[i]) is not none }
  }

  var found = List<Kerned>()
  for position, character in text {
    invariant found.size == position and are_glyphs_of(found, table, text)

    id = table.glyph_id(character) else table.fallback() else fail :no_glyph(position, character)
    kerning = if found.last() is some(before) { table.kerning(before.id, id) else never } else { 0 }
    found.push(Kerned { id, kerning })
  }

  found
}

pub fn place(steps: [Step]) -> Line fails LineError {
  claim never panics
  claim succeeds == can_be_measured(steps)
  claim if succeeds { is_exact(result, steps) } else { fails :too_wide }

  // Between an advance and the kerning after it, the pen may be outside an Int's range.
  var glyphs = List<PlacedGlyph>(), pen = i128(0)
  for i, Step { id, kerning, advance } in steps {
    invariant pen == width_of(steps[..i]) and glyphs.size == i
    invariant every j in 0..i { fits(position_of(j, steps)) }

    position = Int.of(pen + kerning) else fail :too_wide
    glyphs.push(PlacedGlyph { id, position })
    pen = i128(position) + advance
  }

  Line { glyphs, width: Int.of(pen) else fail :too_wide }
}

pub spec fn glyph_for(table: Table, character: Char) -> Int? {
  if table.stored_glyph(Int(character)) is some(id) { return id }
  if table.map is some(map) and map.fallback is some(id) { id } else { none }
}

// Whether these are the glyphs that the text starts with.
spec fn are_glyphs_of(found: [Kerned], table: Table, text: [Char]) -> Bool {
  found.size <= text.size and every i, glyph in found {
    glyph_for(table, text[i]) == glyph.id
      and 0 <= glyph.id < table.metrics.row_count
      and glyph.kerning == if i == 0 { 0 } else { table.stored_kerning(found[i - 1].id, glyph.id) }
  }
}

// Whether the line has these glyphs, each after all the advances and kerning that come before it.
pub spec fn is_exact(line: Line, steps: [Step]) -> Bool {
  line.glyphs.size == steps.size
    and line.width == width_of(steps)
    and every i, glyph in line.glyphs {
      glyph.id == steps[i].id and glyph.position == position_of(i, steps)
    }
}

pub spec fn can_be_measured(steps: [Step]) -> Bool {
  fits(width_of(steps)) and every i in 0..steps.size { fits(position_of(i, steps)) }
}

spec fn position_of(i: Int, steps: [Step]) -> Int {
  if 0 <= i < steps.size { width_of(steps[..i]) + steps[i].kerning } else { 0 }
}

spec fn width_of(steps: [Step]) -> Int { steps.sum(step => step.kerning + step.advance) }

spec fn fits(number: Int) -> Bool { -(1 << 63) <= number < 1 << 63 }
