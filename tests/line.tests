import glyphpack { Font, LineError, Mapping, Pair, pack }
import ./sample { Glyph, glyphs, glyphs_of, mappings, mappings_of, open, pairs, pairs_of }

// Returns the glyphs, their positions and the width.
fn set(font: Font<Glyph>, text: Str) -> (List<Int>, List<Int>, Int) {
  line = font.set_line(text, glyph => glyph.advance)
  (line.glyphs.map(glyph => glyph.id), line.glyphs.map(glyph => glyph.position), line.width)
}

fn message(font: Font<Glyph>, text: Str) -> Text {
  _ = set(font, text) catch error { return "{error}" }
  ""
}

test "a line's positions add up its advances and kerning" {
  font = open(pack(glyphs, pairs, mappings))
  expect set(font, "WÁVA") == ([4, 5, 3, 2], [0, 864, 1461, 2048], 2715)
  expect set(font, "A V") == ([2, 1, 3], [0, 667, 945], 1612)
  expect set(font, "") == ([], [], 0)
}

test "with no fallback, a line fails for its first unmapped character" {
  font = open(pack(glyphs, pairs, mappings))
  expect message(font, "ÁBVC") == "character 1: there's no glyph for U+0042"
  expect message(font, "A😀") == "character 1: there's no glyph for U+1F600"
  expect set(font, "ÁBVC") fails :no_glyph(1, 'B')
  expect set(font, "AV\n") fails :no_glyph(2, '\n')
  expect set(font, "\tA") fails :no_glyph(0, '\t')

  unmapped = open(pack(glyphs_of([667, 944]), pairs_of([(0, 1, -70)])))
  expect message(unmapped, "A") == "character 0: there's no glyph for U+0041"
  expect set(unmapped, "") == ([], [], 0)
}

test "an unmapped character is set as the fallback, with its advance and kerning" {
  more_pairs = pairs + pairs_of([(0, 3, -25)])
  font = open(pack(glyphs, more_pairs, mappings, fallback: 0))
  expect set(font, "ÁBV") == ([5, 0, 3], [0, 667, 1142], 1809)
  expect font.glyph_id('B') is none
  expect set(font, "A\u{301}") == ([2, 0], [0, 667], 1167)
  expect set(open(pack(glyphs, more_pairs, fallback: 0)), "AV") == ([0, 0], [0, 500], 1000)
}

data Blank {}

test "a record may have no fields, if the caller gives each advance" {
  blanks = List.filled(3, Blank {})
  bytes = pack(blanks, pairs_of([(0, 1, -70)]), mappings_of([(65, 0), (66, 1)]), fallback: 2).bytes
  expect bytes.size == 112

  line = Font<Blank>.open(bytes).set_line("ABC", _ => 600)
  expect line.glyphs.map(glyph => (glyph.id, glyph.position)) == [(0, 0), (1, 530), (2, 1130)]
  expect line.width == 1730
}

test "a line is only too wide if a position or its width doesn't fit" {
  huge = pairs_of([(0, 1, 9_223_372_036_854_774_807), (1, 0, -3000)])
  font = open(pack(glyphs_of([1000, 1000]), huge, mappings_of([(65, 0), (66, 1)])))
  expect message(font, "AB") == "the line is too wide to measure"
  expect set(font, "ABA")
    == (
      [0, 1, 0],
      [0, 9_223_372_036_854_775_807, 9_223_372_036_854_773_807],
      9_223_372_036_854_774_807,
    )
  expect message(font, "ABABC") == "character 4: there's no glyph for U+0043"

  // This line's width would fit, but its second position doesn't.
  back = pairs_of([(0, 1, Int.max_value()), (1, 0, Int.min_value())])
  expect set(
    open(pack(glyphs_of([1, 0]), back, mappings_of([(65, 0), (66, 1)]))),
    "ABA",
  ) fails :too_wide
}

// Any two of these extremes may cancel out, or go past either end of an Int.
const amounts = [0, 1, -1, 700, Int.max_value(), Int.max_value() - 1, Int.min_value()]

type Amount = Int where 0 <= it < amounts.size
type Id = Int where 0 <= it <= 2

data Wide { advance: Int where -9_223_372_036_854_775_808 <= it <= 9_223_372_036_854_775_807 }

test "a line is the one that plain sums give" (
  advances: [Amount; 3],
  kerning: Map<(Id, Id), Amount>,
  ids: List<Id>,
  has_fallback: Bool,
) {
  // A and Á are glyphs 0 and 1. Only the fallback gives glyph 2.
  packed = pack(
    advances.map(amount => Wide { advance: amounts[amount] }),
    kerning.map(((left, right), amount) => Pair { left, right, value: amounts[amount] }),
    mappings_of([(65, 0), (193, 1)]),
    if has_fallback { 2 } else { none },
  )

  font = Font<Wide>.open(packed.bytes)
  text = ids.map(id => ["A", "Á", "😀"][id]).join("")
  if not has_fallback and ids.find(2) is some(first) {
    expect font.set_line(text, glyph => glyph.advance) fails :no_glyph(at, '😀') and at == first
    return
  }

  // These are the positions, and then the width.
  var sums: List<i128> = [0]
  for i, id in ids {
    kerned = if ids.get(i + 1) is some(next) { amounts[kerning.get((id, next)) else 0] } else { 0 }
    sums.push(sums[i] + amounts[advances[id]] + kerned)
  }

  if sums.any(sum => sum < Int.min_value() or sum > Int.max_value()) {
    expect font.set_line(text, glyph => glyph.advance) fails :too_wide
  } else {
    line = font.set_line(text, glyph => glyph.advance)
    expect line.glyphs.map(glyph => glyph.id) == ids.map(id => Int(id))
    expect line.glyphs.map(glyph => i128(glyph.position)) + [i128(line.width)] == sums
  }
}

test "a table with any one byte changed is refused, or sets a line without a crash" {
  bytes = pack(glyphs, pairs, mappings, fallback: 0).bytes
  var opened = 0
  for at in 0..bytes.size {
    for change in 1..256 {
      var damaged = copy bytes
      damaged[at] ^= u8(change)
      font = Font<Glyph>.open(damaged) catch _ { continue }
      opened += 1
      for character in "WÁVA B".chars {
        if font.glyph_id(character) is some(id) { expect font.glyph(id) is not none }
      }

      line = font.set_line("WÁVA B", glyph => glyph.advance) catch _ { continue }
      expect line.glyphs.all(glyph => font.glyph(glyph.id) is not none)
    }
  }

  expect opened > 0
}
