const advance = Field { name: "advance", low: 0, high: 1000 }
const bearing = Field { name: "bearing", low: -50, high: 50 }

fn row_messages(row: [Int]) -> List<Text> {
  of_row(7, row, [advance, bearing]).map(refusal => "{refusal}")
}

fn pair_messages(pairs: [(Int, Int, Int)]) -> List<Text> {
  of_pairs(pairs.map(((left, right, value)) => Pair { left, right, value }), 2)
    .map(refusal => "{refusal}")
}

test "a range includes its ends, and nothing past them" {
  expect row_messages([0, 50]) == [] and row_messages([1000, -50]) == []
  expect row_messages([-1, 0]) == ["glyph 7: advance is -1, outside 0 to 1000"]

  // Both of these would fit in their fields' bits.
  expect row_messages([1001, 51])
    == ["glyph 7: advance is 1001, outside 0 to 1000", "glyph 7: bearing is 51, outside -50 to 50"]
}

test "a row needs one value for each field" {
  expect row_messages([0]) == ["glyph 7: has 1 value for 2 fields"]
  expect row_messages([0, 0, 0]) == ["glyph 7: has 3 values for 2 fields"]
}

test "a pair has to name glyphs that the font has" {
  expect pair_messages([(0, 1, 5), (-1, 2, 5), (9, 9, 0)])
    == ["pair 1: there's no glyph -1", "pair 1: there's no glyph 2", "pair 2: there's no glyph 9"]
}

test "a pair may be repeated, but not with another value" {
  expect pair_messages([(0, 1, 5), (1, 0, 6), (0, 1, 5)]) == []
  expect pair_messages([(0, 1, 5), (1, 0, 6), (0, 1, 0)])
    == ["pair 2: pair 0 gives the same glyphs another value"]
}

fn map_messages(mappings: [(Int, Int)], fallback: Int? = none) -> List<Text> {
  of_map(mappings.map(((code_point, glyph)) => Mapping { code_point, glyph }), fallback, 2)
    .map(refusal => "{refusal}")
}

test "a mapping has to be of a character" {
  expect map_messages([(0, 0), (55_295, 0), (57_344, 0), (1_114_111, 0)]) == []

  number = each(Int.min_value(), -1, 55_296, 57_343, 1_114_112, (1 << 32) + 65, Int.max_value())
  expect map_messages([(number, 0)]) == ["mapping 0: {number} isn't a character"]
}

test "a mapping and the fallback have to name glyphs that the font has" {
  expect map_messages([(65, 0), (66, 1)], each(0, 1)) == []

  glyph = each(-1, 2)
  expect map_messages([(65, 0), (66, glyph)], glyph)
    == ["mapping 1: there's no glyph {glyph}", "fallback: there's no glyph {glyph}"]
}

test "a mapping may be repeated, but not with another glyph than the first" {
  expect map_messages([(65, 1), (66, 1), (65, 1)]) == []
  expect map_messages([(65, 1), (65, 0), (65, 0), (65, 1)]) == [
    "mapping 1: mapping 0 gives the same character another glyph",
    "mapping 2: mapping 0 gives the same character another glyph",
  ]
}

test "every mapping gets every check" {
  expect map_messages([(-1, 0), (-1, 7)]) == [
    "mapping 0: -1 isn't a character",
    "mapping 1: -1 isn't a character",
    "mapping 1: there's no glyph 7",
    "mapping 1: mapping 0 gives the same character another glyph",
  ]
}
