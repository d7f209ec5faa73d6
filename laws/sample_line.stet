// What makes a line right, and that lines of the sample record are.

part of proved

fn advance_of(glyph: Sample) -> Int { glyph.advance }

pub fn set_sample(bytes: [u8], text: Str) -> glyphpack.Line {
  claim never panics
  claim terminates

  open_sample(bytes).set_line(text, advance_of)
}

// This is the whole trip for a line, which is judged only by what was given to `pack`.
pub fn set_packed_sample(
  glyphs: [Sample],
  pairs: [Pair],
  mappings: [Mapping],
  fallback: Int?,
  text: Str,
) -> glyphpack.Line {
  spec ids = ids_in(mappings, fallback, text)

  claim if succeeds {
    is_line_of(result, ids, glyphs, pairs)
  } else {
    fails glyphpack.Refusals(_)
      or (fails glyphpack.LineError(error) and is_error_of(error, text, ids, glyphs, pairs))
  }

  packed = glyphpack.pack(glyphs, pairs, mappings, fallback)
  font = Font<Sample>.open(packed.bytes)

  // The table has what was packed, so the line is made from those glyphs, advances and kerning.
  spec table = Table.decode(packed.bytes)
  prove table.has_rows(metrics.fields<Sample>, metrics.to_rows(glyphs))
  prove table.has_kerning(pairs) and table.has_map(mappings, fallback)
  proof table_has_samples(table, glyphs)
  spec letters = text.chars.remaining()
  prove every i, letter in letters {
    (line.glyph_for(table, letter) else -1) == ids[i] and line.glyph_for(table, letter) != -1
  }

  // Each advance is read from the very record that was packed.
  prove every id, glyph in glyphs {
    if font.glyph(id) returns found { found == glyph }
  }

  prove if line.find_glyphs(table, text.char_list()) returns found {
    found.size == ids.size and every i, glyph in found {
      glyph.id == ids[i]
        and glyph.kerning == if i == 0 { 0 } else { kerning.kerning_in(pairs, ids[i - 1], ids[i]) }
    }
  }

  font.set_line(text, advance_of)
}

// Each character's glyph, or the fallback, or else -1.
spec fn ids_in(mappings: [Mapping], fallback: Int?, text: Str) -> [Int] {
  text.chars.remaining()
    .map(letter => characters.glyph_in(mappings, Int(letter)) else fallback else -1)
}

spec fn are_steps_of(steps: [line.Step], ids: [Int], glyphs: [Sample], pairs: [Pair]) -> Bool {
  steps.size == ids.size and every i, step in steps {
    step.id == ids[i]
      and 0 <= step.id < glyphs.size
      and step.advance == glyphs[step.id].advance
      and step.kerning == if i == 0 { 0 } else { kerning.kerning_in(pairs, ids[i - 1], ids[i]) }
  }
}

spec fn is_line_of(set: glyphpack.Line, ids: [Int], glyphs: [Sample], pairs: [Pair]) -> Bool {
  any steps: List<line.Step> {
    are_steps_of(steps, ids, glyphs, pairs) and line.is_exact(set, steps)
  }
}

spec fn is_error_of(
  error: glyphpack.LineError,
  text: Str,
  ids: [Int],
  glyphs: [Sample],
  pairs: [Pair],
) -> Bool {
  match error {
    :no_glyph(at, letter) => ids.find(-1) == at and text.chars.remaining().get(at) == letter
    :too_wide => any steps: List<line.Step> {
      are_steps_of(steps, ids, glyphs, pairs) and not line.can_be_measured(steps)
    }
  }
}
