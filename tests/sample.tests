// A small font with a map. Its glyphs are a box, a space, A, V, W and Á.

import glyphpack { Font, Mapping, Pair }

pub data Glyph { advance: Int where 0 <= it <= 1000 }

pub fn glyphs_of(advances: [Int]) -> List<Glyph> { advances.map(advance => Glyph { advance }) }

pub fn pairs_of(given: [(Int, Int, Int)]) -> List<Pair> {
  given.map(((left, right, value)) => Pair { left, right, value })
}

pub fn mappings_of(given: [(Int, Int)]) -> List<Mapping> {
  given.map(((code_point, glyph)) => Mapping { code_point, glyph })
}

pub const glyphs = glyphs_of([500, 278, 667, 667, 944, 667])

pub const pairs = pairs_of([(2, 3, -70), (2, 4, -70), (5, 3, -70), (5, 4, -70)])
  + pairs_of([(3, 2, -80), (3, 5, -80), (4, 2, -80), (4, 5, -80)])

pub const mappings = mappings_of([(32, 1), (160, 1), (65, 2), (86, 3), (87, 4), (193, 5)])

pub fn open(packed: glyphpack.Packed) -> Font<Glyph> { Font<Glyph>.open(packed.bytes) }
