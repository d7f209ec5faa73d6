// Packs a small font, and then sets a word in it as a tiny text renderer would.

import glyphpack { Font, Mapping, Pair }

type Bearing = Int where -128 <= it <= 127
type Height = Int where -250 <= it <= 1000

data Bounds { bottom: Height, top: Height } where bottom <= top

data Glyph {
  advance: Int where 0 <= it <= 1000,
  left_bearing: Bearing,
  right_bearing: Bearing,
  bounds: Bounds,
}

// A glyph's id is its position here, and in the rows below.
const letters = ['A', 'Á', 'E', 'V', 'W']

// The numbers as they might come from a font's source file, in the order of Glyph's fields.
const source: List<List<Int>> = [
  [667, 14, 13, 0, 718],
  [667, 14, 13, 0, 929],
  [667, 79, 51, 0, 718],
  [667, 20, 20, 0, 718],
  [944, 16, 16, 0, 718],
]

fn id_of(letter: Char) -> Int { letters.find(letter) else panic("the font has no {letter}") }

// Every pair is listed by itself. The package finds out that A and Á are alike, as are V and W.
fn kerning_pairs() -> List<Pair> {
  var pairs = List<Pair>()
  for a in "AÁ".chars {
    for v in "VW".chars {
      pairs.push(Pair { left: id_of(a), right: id_of(v), value: -70 })
      pairs.push(Pair { left: id_of(v), right: id_of(a), value: -80 })
    }
  }

  pairs
}

fn set_word(font: Font<Glyph>, word: Str) {
  line = font.set_line(word, glyph => glyph.advance)
  for i, letter in word.char_list() {
    placed = line.glyphs[i]
    glyph = font.glyph(placed.id) else panic("a line only has the font's own glyphs")
    Console.print("{letter} starts at {placed.position + glyph.left_bearing}")
  }

  Console.print("{word} is {line.width} units wide")
}

fn main() {
  mappings = letters.map(letter => Mapping { code_point: Int(letter), glyph: id_of(letter) })
  packed = glyphpack.pack_rows<Glyph>(source, kerning_pairs(), mappings)
  Console.print("{packed.layout}\n")
  set_word(Font<Glyph>.open(packed.bytes), "WÁVE")

  _ = glyphpack.pack_rows<Glyph>([[1200, 14, -130, 0, 718]]) catch refusals {
    Console.print("\nAnother font is refused:")
    for refusal in refusals.all { Console.print("{refusal}") }
  }
}
