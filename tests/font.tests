// These use the package as another program does.

import codec
import glyphpack { Font, Pair, Refusals, pack, pack_rows }

type Coordinate = Int where -500 <= it <= 1500

data Bounds { x_min: Coordinate, x_max: Coordinate } where x_min <= x_max
data Glyph { advance: Int where 0 <= it <= 2000, bearing: i8, bounds: Bounds }

// With so few glyphs and values, generated pairs often repeat, conflict or kern alike.
type Id = Int where 0 <= it <= 4
type Value = Int where -1 <= it <= 1

data Small { advance: Id }

const blank = Glyph { advance: 0, bearing: 0, bounds: Bounds { x_min: 0, x_max: 0 } }

fn pair(left: Int, right: Int, value: Int) -> Pair { Pair { left, right, value } }

fn messages(rows: [List<Int>], pairs: [Pair]) -> List<Text> {
  _ = pack_rows<Glyph>(rows, pairs) catch refusals {
    return refusals.all.map(refusal => "{refusal}")
  }

  []
}

test "glyphs come back exactly" (glyphs: List<Glyph>) {
  font = Font<Glyph>.open(pack(glyphs).bytes)
  expect font.glyph_count() == glyphs.size
  for id, glyph in glyphs { expect font.glyph(id) == glyph }
  expect font.glyph(-1) is none and font.glyph(glyphs.size) is none
}

test "kerning agrees with a plain matrix" (given: List<(Id, Id, Value)>) {
  var matrix = Map<(Int, Int), Int>(), pairs = List<Pair>()
  glyphs = List.filled(5, blank)
  for (left, right, value) in given {
    if matrix.get_or_insert((left, right), value) == value {
      pairs.push(pair(left, right, value))
    } else {
      expect pack(glyphs, pairs + [pair(left, right, value)]) fails Refusals {
        all: [:conflict(_, _)],
      }
    }
  }

  font = Font<Glyph>.open(pack(glyphs, pairs).bytes)
  for left in 0..5 {
    for right in 0..5 {
      expect font.kerning(left, right) == (matrix.get((left, right)) else 0)
    }
  }

  // The same font gives the same bytes, however its pairs are listed.
  expect pack(glyphs, pairs.reversed() + pairs).bytes == pack(glyphs, pairs).bytes
}

test "a row is packed as its record is" {
  glyph = Glyph { advance: 2000, bearing: -128, bounds: Bounds { x_min: -500, x_max: 1500 } }
  expect pack_rows<Glyph>([[2000, -128, -500, 1500]]) == pack([glyph])
  expect glyphpack.fields<Glyph>().map(field => "{field.name} {field.width()}")
    == ["advance 11", "bearing 8", "bounds.x_min 11", "bounds.x_max 11"]
}

test "everything that's wrong is refused at once, by name" {
  rows: List<List<Int>> = [[2001, 0, 0, 1501], [0, 0, 0, 0], [0, -129, 0, 0], [0, 0, 5, 4], []]
  expect messages(rows, [pair(0, 5, 1), pair(1, 1, 2), pair(1, 1, 3)]) == [
    "glyph 0: advance is 2001, outside 0 to 2000",
    "glyph 0: bounds.x_max is 1501, outside -500 to 1500",
    "glyph 2: bearing is -129, outside -128 to 127",
    "glyph 4: has 0 values for 4 fields",
    `glyph 3: bounds breaks the rule "x_min <= x_max"`,
    "pair 0: there's no glyph 5",
    "pair 2: pair 1 gives the same glyphs another value",
  ]
}

test "several refusals print with semicolons between them" {
  text = ("{pack_rows<Small>([[5], [-1]]).layout}") catch refusals { "{refusals}" }
  expect text == "glyph 0: advance is 5, outside 0 to 4; glyph 1: advance is -1, outside 0 to 4"
}

test "a table isn't read as a record with other fields" {
  expect Font<Small>.open(pack([blank]).bytes) fails :other_fields
}

data Monospaced { advance: Int where it == 600 }

test "a table that says it has 2^56 glyphs of no bits opens at once" {
  count: List<u8> = [0x80, 0x80, 0x80, 0x80, 0x80, 0x80, 0x80, 0x80, 1]
  metrics = concat([[1, 7], "advance", [0xd8, 4, 0xd8, 4], count])
  font = Font<Monospaced>.open(concat(["GMT1", metrics, [2], [0; 6], count, [3], [0; 9], [0]]))
  expect font.glyph((1 << 56) - 1)?.advance == 600 and font.kerning(0, 1 << 55) == 0
}

test "a table with any one bit flipped is refused, or can be read to its end" {
  bytes = pack([blank, blank, blank], [pair(0, 1, -40), pair(2, 0, 7)]).bytes
  for bit in 0..8 * bytes.size {
    var damaged = copy bytes
    damaged[bit / 8] ^= u8(1) << (bit % 8)
    font = Font<Glyph>.open(damaged) catch _ { continue }
    for id in 0..font.glyph_count() {
      expect font.glyph(id) is not none and font.kerning(id, 0) is not none
    }
  }
}

data Unnamed { advance: Int where 0 <= it <= 1000 }

test "a table from a type that skipped its name opens as a record without one" {
  // These were packed when such a type still built.
  bytes = codec.from_hex(
    "474d54310107616476616e636500e807029bc20e020a6c6566745f636c61737300010b72696768745f636c61737300"
      + "01020c030a6c6566745f636c61737300000b72696768745f636c6173730101076b65726e696e67ba7fba7f01"
  ) else never
  expect bytes.size == 91
  expect pack([Unnamed { advance: 667 }, Unnamed { advance: 944 }], [pair(0, 1, -70)]).bytes
    == bytes

  font = Font<Unnamed>.open(bytes)
  expect font.glyph(1)?.advance == 944 and font.kerning(0, 1) == -70
}

fn kerned_table() -> List<u8> {
  pack([Unnamed { advance: 667 }, Unnamed { advance: 944 }], [pair(0, 1, -70)]).bytes
}

fn damage<G: glyphpack.Metrics>(bytes: [u8]) -> Text {
  _ = Font<G>.open(bytes) catch damaged { return "{damaged}" }
  ""
}

data Wider { advance: Int where 0 <= it <= 1001 }

test "a table that doesn't open says why" {
  bytes = kerned_table()
  expect damage<Unnamed>(bytes[..3]) == "this isn't a glyph metrics table"
  expect damage<Unnamed>(bytes[..90]) == "the table ends inside the part at byte 90"
  expect damage<Unnamed>(concat([bytes, [0]])) == "there's more data after the table, at byte 91"
  expect damage<Wider>(bytes) == "the table's fields aren't those of the type that it's read as"
}

test "opening goes by the order of the pairs' fields, and correcting puts their names right" {
  var bytes = kerned_table()
  bytes[84] = 'm'
  expect bytes.contains("kernimg")

  font = Font<Unnamed>.open(bytes)
  expect font.kerning(0, 1) == -70 and font.correct([]).bytes == kerned_table()
}
