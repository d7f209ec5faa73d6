import glyphpack { Font, Packed, Pair, Refusals, pack }
import ./sample { Glyph, glyphs_of, mappings_of, open, pairs_of }

// The glyphs are A, V, T and o.
const glyphs = glyphs_of([667, 667, 611, 556])
const pairs = pairs_of([(0, 1, -70), (1, 0, -80), (2, 3, -120), (3, 2, -40)])
const mappings = mappings_of([(65, 0), (86, 1), (84, 2), (111, 3)])

fn original() -> Packed { pack(glyphs, pairs, mappings) }

fn correct(packed: Packed, corrections: [(Int, Int, Int)]) -> Packed {
  open(packed).correct(pairs_of(corrections))
}

// Returns the positions and the width.
fn set(packed: Packed, text: Str) -> (List<Int>, Int) {
  line = open(packed).set_line(text, glyph => glyph.advance)
  (line.glyphs.map(glyph => glyph.position), line.width)
}

// Returns kerning's lowest value, its highest and its width.
fn kerning_field(packed: Packed) -> (Int, Int, Int) {
  field = packed.layout.pairs.columns[2].field
  (field.low, field.high, field.width())
}

test "a correction takes the old value's place, and can be undone" {
  font = open(original())
  packed = font.correct(pairs_of([(0, 1, -55)]))
  expect set(packed, "AVA") == ([0, 612, 1199], 1866)
  expect packed.layout.pairs.row_count == 4 and packed.bytes.size == original().bytes.size
  expect font.kerning(0, 1) == -70
  expect correct(packed, [(0, 1, -70)]).bytes == original().bytes
}

test "a pair that had no kerning gets a row" {
  packed = correct(original(), [(0, 2, -60)])
  expect packed.layout.pairs.row_count == 5
  expect set(packed, "ATo") == ([0, 607, 1098], 1654)
}

test "a 0 takes a pair's row out, and narrows the kerning" {
  packed = correct(original(), [(2, 3, 0)])
  expect packed.layout.pairs.row_count == 3
  expect kerning_field(original()) == (-120, -40, 7) and kerning_field(packed) == (-80, -40, 6)
  expect set(packed, "To") == ([0, 611], 1167)
}

test "kerning widens to hold any Int" {
  packed = correct(original(), [(0, 1, -1000)])
  expect kerning_field(packed) == (-1000, -40, 10) and set(packed, "AV") == ([0, -333], 334)

  lowest = (0, 1, Int.min_value())
  highest = (1, 0, Int.max_value())
  widest = correct(original(), [lowest, highest])
  expect kerning_field(widest) == (Int.min_value(), Int.max_value(), 64)
  expect open(widest).kerning(0, 1) == Int.min_value()
  expect open(widest).kerning(1, 0) == Int.max_value()
  expect correct(original(), [highest, lowest]) == widest
  expect correct(original(), [lowest, highest, lowest]) == widest
}

test "corrections that change nothing give the same bytes and layout" {
  expect correct(original(), []) == original()
  expect correct(original(), [(0, 1, -70)]) == original()
  expect correct(original(), [(0, 3, 0)]) == original()
  expect correct(pack(glyphs_of([])), []) == pack(glyphs_of([]))
}

test "corrections are refused as pairs are, by their own positions" {
  corrections = [(0, 4, -10), (0, 1, -55), (0, 1, -55), (0, 1, -60), (-1, 2, 5)]
  expect correct(original(), corrections) fails Refusals { all }
    and all.map(refusal => "{refusal}") == [
      "pair 0: there's no glyph 4",
      "pair 4: there's no glyph -1",
      "pair 3: pair 1 gives the same glyphs another value",
    ]
}

test "a corrected font keeps its fallback, or its lack of a map" {
  packed = correct(pack(glyphs, pairs, mappings, fallback: 3), [(3, 2, -15)])
  expect open(packed).glyph_id('?') is none
  expect open(packed).set_line("?T", glyph => glyph.advance).glyphs.map(glyph => glyph.id) == [3, 2]
  expect set(packed, "?T") == ([0, 541], 1152)

  unmapped = correct(pack(glyphs, pairs), [(3, 2, -15)])
  expect unmapped.bytes.starts_with("GMT1") and unmapped.layout.characters is none
}

test "a font of 65,535 glyphs is corrected without trying every two of them" {
  chain = pairs_of(List.filled_by(65_534, id => (id, id + 1, -10)))
  packed = correct(pack(glyphs_of(List.filled(65_535, 500)), chain), [(100, 101, -25)])
  expect open(packed).kerning(100, 101) == -25 and packed.layout.pairs.row_count == 65_534
}

test "so is one whose only row stands for four billion pairs" {
  // These three fields take no bits. The one row gives -10 to class 0 with class 0.
  row: List<u8> = [3, 0, 0, 0, 0, 0, 0, 0, 0x76, 0x76, 1]
  plain = pack(glyphs_of(List.filled(65_535, 500)))
  font = Font<Glyph>.open(plain.bytes[..plain.layout.classes.end] + row)
  packed = font.correct(pairs_of([(100, 101, -25)]))
  expect packed.layout.pairs.row_count == 4
  expect open(packed).kerning(100, 101) == -25 and open(packed).kerning(100, 65_534) == -10
}

test "correcting a pair leaves the rest of its classes alone" {
  // A and Á are 2 and 5, and V and W are 3 and 4.
  shared = pack(sample.glyphs, sample.pairs, sample.mappings)
  value = each(-55, 0)
  packed = correct(shared, [(5, 3, value)])
  expect [(5, 3), (5, 4), (2, 3), (2, 4)].map(((left, right)) => open(packed).kerning(left, right))
    == [value, -70, -70, -70]
  expect correct(packed, [(5, 3, -70)]) == shared
  expect correct(shared, [(5, 3, -70)]) == shared
}

test "glyphs that come to kern alike share a class" {
  packed = correct(original(), [(2, 3, 0), (2, 1, -70)])
  expect packed.layout.pairs.row_count == 3
  expect packed
    == pack(glyphs, pairs_of([(0, 1, -70), (1, 0, -80), (2, 1, -70), (3, 2, -40)]), mappings)
}

// The font lacks the first and the last of these.
type Id = Int where -1 <= it <= 4
type Value = Int where -1 <= it <= 1

test "corrections are refused just when packing would refuse them" (given: List<(Id, Id, Value)>) {
  corrections = given.map(((left, right, value)) => Pair { left, right, value })
  _ = pack(glyphs, corrections) catch expected {
    expect open(original()).correct(corrections) fails Refusals(found) and found == expected
    return
  }

  expect open(original()).correct(corrections) succeeds
}

test "a table with any one bit flipped is refused, or is corrected and otherwise reads the same" {
  bytes = pack(sample.glyphs, sample.pairs, sample.mappings, fallback: 0).bytes
  var opened = 0
  for bit in 0..8 * bytes.size {
    var damaged = copy bytes
    damaged[bit / 8] ^= u8(1) << (bit % 8)
    before = Font<Glyph>.open(damaged) catch _ { continue }
    opened += 1
    after = open(before.correct(pairs_of([(5, 3, -55)])))
    for left in 0..6 {
      expect after.glyph(left) == before.glyph(left)
      for right in 0..6 {
        expect after.kerning(left, right)
          == if (left, right) == (5, 3) { -55 } else { before.kerning(left, right) }
      }
    }

    for character in "WÁVA B".chars {
      expect after.glyph_id(character) == before.glyph_id(character)
    }
  }

  expect opened > 0
}

// This takes no bits, so a table's size says nothing of how many glyphs it has.
data Fixed { advance: Int where it == 600 }

// Returns a table that says it has `count` glyphs, and has no pairs.
fn forged(count: Size) -> List<u8> {
  var rows = List<u8>(), rest = count
  while rest >= 128 {
    rows.push(u8(128 + rest % 128))
    rest /= 128
  }

  rows.push(u8(rest))

  // Each block ends with its number of rows, which here is one byte.
  Packed { bytes, layout } = pack([Fixed { advance: 600 }])
  (metrics_end, classes_end) = (layout.metrics.end, layout.classes.end)
  bytes[..metrics_end - 1]
    + rows
    + bytes[metrics_end..classes_end - 1]
    + rows
    + bytes[classes_end..]
}

test "a forged table of a trillion glyphs opens, and is refused any corrections" {
  bytes = forged(1_099_511_627_776)
  font = Font<Fixed>.open(bytes)
  expect bytes.size == 96 and font.glyph(5)?.advance == 600
  for corrections in [pairs_of([(0, 1, -5)]), pairs_of([(0, -1, -5)]), pairs_of([])] {
    expect font.correct(corrections) fails Refusals { all }
      and all.map(refusal => "{refusal}")
        == ["the table has 1099511627776 glyphs, and at most 2000000 can be corrected"]
  }
}

test "at the limit, it's the corrections that are judged" {
  unknown = pairs_of([(0, -1, -5)])
  expect Font<Fixed>.open(forged(2_000_000)).correct(unknown) fails Refusals {
    all: [:unknown_glyph(0, -1)],
  }

  expect Font<Fixed>.open(forged(2_000_001)).correct(unknown) fails Refusals {
    all: [:too_many_glyphs(2_000_001, 2_000_000)],
  }
}
