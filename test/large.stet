// Packs fonts of a real size, and reads all that they list back.

import glyphpack { Font, Pair }

data Glyph {
  advance: Int where 0 <= it <= 4000,
  left_bearing: Int where -500 <= it <= 500,
  right_bearing: Int where -500 <= it <= 500,
  x_min: i16,
  y_min: i16,
  x_max: i16,
  y_max: i16,
}

fn glyph(id: Int) -> Glyph {
  edge = i16(id % 3000)
  Glyph {
    advance: id % 4001,
    left_bearing: id % 1001 - 500,
    right_bearing: 500 - id % 997,
    x_min: -edge,
    y_min: -200,
    x_max: edge,
    y_max: 800,
  }
}

fn check(name: Str, glyph_count: Size, pairs: [Pair], class_pairs: Int) {
  glyphs = List.filled_by(glyph_count, glyph)
  start = Clock.monotonic()
  packed = glyphpack.pack(glyphs, pairs)
  packed_at = Clock.monotonic()
  font = Font<Glyph>.open(packed.bytes)
  opened_at = Clock.monotonic()
  for pair in pairs {
    if font.kerning(pair.left, pair.right) != pair.value { panic("{name}: {pair} has changed") }
  }

  kerned_at = Clock.monotonic()
  for id, given in glyphs {
    if font.glyph(id) != given { panic("{name}: glyph {id} has changed") }
  }

  if packed.layout.pairs.row_count != class_pairs { panic("{name}: {packed.layout}") }
  Console.print("{name}: {glyph_count} glyphs and {pairs.size} pairs in {packed.bytes.size} bytes")
  Console.print(
    "  pack {packed_at - start}, open {opened_at - packed_at}, all pairs {kerned_at - opened_at}"
  )
}

fn main() {
  // A thousand glyphs all kern with one another, in 100 left classes and 80 right ones.
  dense = List.filled_by(1000 * 1000, i => {
    (left, right) = (i % 1000, i / 1000)
    Pair { left, right, value: -1 - left % 100 - right % 80 }
  })

  check("dense", 5000, dense, class_pairs: 100 * 80)

  // No two glyphs are alike. A matrix of these classes would have four billion cells.
  diagonal = List.filled_by(65_535, id => Pair { left: id, right: id, value: 1 + id % 200 })
  check("diagonal", 65_535, diagonal, class_pairs: 65_535)
}
