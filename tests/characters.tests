import glyphpack { Damaged, Font, Mapping, Refusals, pack, pack_rows }
import ./sample { Glyph, glyphs, glyphs_of, mappings, mappings_of, open, pairs, pairs_of }

test "a character gives its glyph, or none even if there's a fallback" {
  packed = pack(glyphs, pairs, mappings, each(none, some(0)))
  font = open(packed)
  expect font.glyph_id('W') == 4 and font.glyph_id(' ') == 1 and font.glyph_id('\u{a0}') == 1
  for character in "BUX\u{0}".chars { expect font.glyph_id(character) is none }
  expect packed.layout.characters?.row_count == 5
}

type Letter = Int where 64 <= it <= 72
type Id = Int where 0 <= it <= 5

test "each character gives what a plain map has for it" (given: Map<Letter, Id>, fallback: Id?) {
  font = open(
    pack(glyphs, [], given.map((code_point, glyph) => Mapping { code_point, glyph }), fallback)
  )
  for byte in 60..77 {
    expected: Int? = if Letter.of(byte) is some(letter) and given.get(letter) is some(id) {
      id
    } else {
      none
    }

    expect font.glyph_id(Char(u8(byte))) == expected
  }
}

test "the bytes are the same with the mappings reversed or repeated, and from rows" {
  packed = pack(glyphs, pairs, mappings)
  expect pack(glyphs, pairs, mappings.reversed() + mappings_of([(65, 2)])) == packed
  expect pack_rows<Glyph>(glyphs.map(glyph => [Int(glyph.advance)].list()), pairs, mappings)
    == packed
}

test "the map's refusals come after the others, by kind and then by mapping" {
  faulty = mappings_of([(65, 2), (55_296, 2), (66, 6), (65, 3), (-1, -1), (65, 2)])
  expect pack(glyphs, pairs + pairs_of([(2, 7, -10)]), faulty, fallback: 9) fails Refusals { all }
    and all.map(refusal => "{refusal}") == [
      "pair 8: there's no glyph 7",
      "mapping 1: 55296 isn't a character",
      "mapping 4: -1 isn't a character",
      "mapping 2: there's no glyph 6",
      "mapping 4: there's no glyph -1",
      "mapping 3: mapping 0 gives the same character another glyph",
      "fallback: there's no glyph 9",
    ]
}

test "a font with no mappings and no fallback has no map" {
  // font.tests has the bytes themselves.
  packed = pack(glyphs_of([667, 944]), pairs_of([(0, 1, -70)]), [], none)
  expect packed.bytes.size == 91 and packed.layout.characters is none
  expect open(packed).glyph_id('A') is none
}

test "a table with a map doesn't open if it's cut short, or has one more byte" {
  bytes = pack(glyphs_of([667, 944]), pairs_of([(0, 1, -70)]), mappings_of([(65, 0)])).bytes
  expect Font<Glyph>.open(bytes).glyph_id('A') == 0
  for size in 0..bytes.size { expect Font<Glyph>.open(bytes[..size]) fails Damaged(_) }
  for byte in 0..256 {
    expect Font<Glyph>.open(bytes + [u8(byte)]) fails :trailing_bytes(_)
  }
}

test "consecutive characters with consecutive glyphs are one run" {
  many = List.filled(65_535, Glyph { advance: 1000 })
  var ideographs = List.filled_by(20_992, i => Mapping { code_point: 19_968 + i, glyph: 1 + i })
  packed = pack(many, mappings: ideographs)
  expect packed.layout.characters?.row_count == 1
  expect packed.bytes.size - pack(many).bytes.size < 200

  font = open(packed)
  expect font.glyph_id('\u{9fff}') == 20_992
  expect font.glyph_id('\u{4dff}') is none and font.glyph_id('\u{a000}') is none

  ideographs[20_000 - 19_968].glyph += 1
  ideographs[20_001 - 19_968].glyph -= 1
  expect pack(many, mappings: ideographs).layout.characters?.row_count == 4
}

test "the first and last characters, and those beside the gap, are four runs" {
  ends = mappings_of([(0, 0), (55_295, 1), (57_344, 2), (1_114_111, 3)])
  packed = pack(List.filled(65_535, Glyph { advance: 1000 }), mappings: ends)
  expect packed.layout.characters?.row_count == 4

  font = open(packed)
  for id, character in "\u{0}\u{d7ff}\u{e000}\u{10ffff}".char_list() {
    expect font.glyph_id(character) == id
  }
}

test "the layout's report has the runs and any fallback" {
  plain = "{pack(glyphs, pairs).layout}"
  expect "{pack(glyphs, pairs, mappings).layout}" == plain + "\n" + """
    characters: 5 rows of 12 bits, in bytes 133..141
      code_point: 32 to 193, 8 bits at bit 0
      length: 1 to 2, 1 bit at bit 8
      glyph: 1 to 5, 3 bits at bit 9
    """

  expect "{pack(glyphs, pairs, fallback: 0).layout}" == plain + "\n" + """
    characters: 0 rows of 0 bits, in bytes 132..132
      code_point: 0 to 0, 0 bits at bit 0
      length: 0 to 0, 0 bits at bit 0
      glyph: 0 to 0, 0 bits at bit 0
    fallback: glyph 0
    """
}
