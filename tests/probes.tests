// Helpers that ask what the package makes of a glyph type.

import glyphpack { Font, Metrics, pack, pack_rows }
import /src/metrics

// Returns each field's name, lowest value, highest value and width.
pub fn ranges<G: Metrics>() -> List<(Text, Int, Int, Int)> {
  glyphpack.fields<G>().map(field => (field.name, field.low, field.high, Int(field.width())))
}

// Returns the message that would stop the build, which is empty if the type builds.
pub fn build_error<G: Metrics>() -> Text {
  _ = metrics.checked_fields<G>() catch refused { return refused.message }
  ""
}

// Returns why a font of this one row is refused, which is empty if it's packed.
pub fn refusal<G: Metrics>(row: List<Int>) -> Text {
  _ = pack_rows<G>([row]) catch refusals { return "{refusals}" }
  ""
}

pub fn comes_back<G: Metrics + Equal + Copy>(glyph: G) -> Bool {
  Font<G>.open(pack([glyph]).bytes).glyph(0) == glyph
}
