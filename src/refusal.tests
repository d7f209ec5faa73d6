const advance = Field { name: "advance", low: 0, high: 1000 }
const bearing = Field { name: "bearing", low: -50, high: 50 }

fn row_messages(row: [Int]) -> List<Text> {
  of_row(7, row, [advance, bearing]).map(refusal => "{refusal}")
}

fn pair_messages(pairs: [(Int, Int, Int)]) -> List<Text> {
  of_pairs(pairs.map(((left, right, value)) => Pair { left, right, value }), 2)
    .map(refusal => "{refusal}")
}

test "a range includes its ends, and nothing past them" {
  expect row_messages([0, 50]) == [] and row_messages([1000, -50]) == []
  expect row_messages([-1, 0]) == ["glyph 7: advance is -1, outside 0 to 1000"]

  // Both of these would fit in their fields' bits.
  expect row_messages([1001, 51])
    == ["glyph 7: advance is 1001, outside 0 to 1000", "glyph 7: bearing is 51, outside -50 to 50"]
}

test "a row needs one value for each field" {
  expect row_messages([0]) == ["glyph 7: has 1 value for 2 fields"]
  expect row_messages([0, 0, 0]) == ["glyph 7: has 3 values for 2 fields"]
}

test "a pair has to name glyphs that the font has" {
  expect pair_messages([(0, 1, 5), (-1, 2, 5), (9, 9, 0)])
    == ["pair 1: there's no glyph -1", "pair 1: there's no glyph 2", "pair 2: there's no glyph 9"]
}

test "a pair may be repeated, but not with another value" {
  expect pair_messages([(0, 1, 5), (1, 0, 6), (0, 1, 5)]) == []
  expect pair_messages([(0, 1, 5), (1, 0, 6), (0, 1, 0)])
    == ["pair 2: pair 0 gives the same glyphs another value"]
}
