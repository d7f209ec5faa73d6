// Compares the refusals with a plain model of NOTES.md, for a type that has nested conditions.

import glyphpack { Field, Mapping, Pair, Refusal, pack_rows }

type Edge = Int where 0 <= it <= 2

data Bounds { low: Edge, high: Edge } where low <= high
data Glyph { advance: Edge, bounds: Bounds } where advance != bounds.high, advance + bounds.low < 3

// These go one past each end of what's allowed, so most fonts have several faults.
type Number = Int where -1 <= it <= 3
type Row = whole([Number; 3]) | short | long

fn numbers(row: Row) -> List<Int> {
  match row {
    :whole(values) => values.map(value => Int(value))
    :short => [9, 9]
    :long => [0, 0, 1, 9]
  }
}

fn misfits(glyph: Size, row: [Int]) -> List<Refusal> {
  if row.size != 3 { return [:wrong_size(glyph, row.size, 3)] }
  var found = List<Refusal>()
  for i, name in ["advance", "bounds.low", "bounds.high"] {
    if row[i] is not 0..=2 {
      found.push(:out_of_range(glyph, Field { name, low: 0, high: 2 }, row[i]))
    }
  }

  found
}

fn first_broken_rule(glyph: Size, row: [Int]) -> Refusal? {
  [advance, low, high] = row else never
  if low > high { return :broken_rule(glyph, "bounds", "low <= high") }
  if advance == high { return :broken_rule(glyph, "", "advance != bounds.high") }
  if advance + low >= 3 { return :broken_rule(glyph, "", "advance + bounds.low < 3") }
  none
}

fn expected_refusals(rows: [List<Int>], pairs: [Pair]) -> List<Refusal> {
  var found = List<Refusal>()
  for glyph, row in rows { found += misfits(glyph, row) }
  for glyph, row in rows {
    if misfits(glyph, row).is_empty() and first_broken_rule(glyph, row) is some(broken) {
      found.push(broken)
    }
  }

  for at, pair in pairs {
    for glyph in [pair.left, pair.right] {
      if glyph < 0 or glyph >= rows.size { _ = found.push_unique(:unknown_glyph(at, glyph)) }
    }
  }

  for at, pair in pairs {
    first =
      pairs.find_where(other => other.left == pair.left and other.right == pair.right) else never
    if pairs[first].value != pair.value { found.push(:conflict(at, first)) }
  }

  found
}

fn expected_of_map(mappings: [Mapping], fallback: Int?, glyph_count: Int) -> List<Refusal> {
  var found = List<Refusal>()
  for at, Mapping { code_point, .. } in mappings {
    if code_point is not 0..=1_114_111 or code_point is 55_296..=57_343 {
      found.push(:not_a_character(at, code_point))
    }
  }

  for at, Mapping { glyph, .. } in mappings {
    if glyph < 0 or glyph >= glyph_count { found.push(:unknown_mapped_glyph(at, glyph)) }
  }

  for at, mapping in mappings {
    first = mappings.find_where(other => other.code_point == mapping.code_point) else never
    if mappings[first].glyph != mapping.glyph { found.push(:mapping_conflict(at, first)) }
  }

  if fallback is some(glyph) and (glyph < 0 or glyph >= glyph_count) {
    found.push(:unknown_fallback(glyph))
  }

  found
}

fn refusals_of(
  rows: [List<Int>],
  pairs: [Pair],
  mappings: [Mapping] = [],
  fallback: Int? = none,
) -> List<Refusal> {
  _ = pack_rows<Glyph>(rows, pairs, mappings, fallback) catch refusals { return refusals.all }
  []
}

test "a font's refusals are the model's, in its order" (
  given: List<Row>,
  kerning: List<(Number, Number, Edge)>,
) {
  rows = given.map(numbers)
  pairs = kerning.map(((left, right, value)) => Pair { left, right, value })
  expect refusals_of(rows, pairs) == expected_refusals(rows, pairs)
}

type Place = Int where 0 <= it < code_points.size

const code_points = [-1, 0, 55_295, 55_296, 57_343, 57_344, 1_114_111, 1_114_112]

test "those of its map are the model's too, and come last" (
  given: List<Row>,
  kerning: List<(Number, Number, Edge)>,
  mapped: List<(Place, Number)>,
  fallback: Number?,
) {
  rows = given.map(numbers)
  pairs = kerning.map(((left, right, value)) => Pair { left, right, value })
  mappings = mapped.map(((place, glyph)) => Mapping { code_point: code_points[place], glyph })
  expect refusals_of(rows, pairs, mappings, fallback)
    == expected_refusals(rows, pairs) + expected_of_map(mappings, fallback, rows.size)
}

test "every row near the ranges is refused as the model says, alone or with the others" {
  rows = List.filled_by(125, i => [i % 5 - 1, i / 5 % 5 - 1, i / 25 - 1].list())
  for row in rows {
    expect refusals_of([row], []) == expected_refusals([row], [])
  }

  expect refusals_of(rows, []) == expected_refusals(rows, [])
}
