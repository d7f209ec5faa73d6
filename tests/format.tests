// Compares the packed bytes with those of a slow writer that follows FORMAT.md and NOTES.md.

import glyphpack { Field, Font, Mapping, Pair, pack }

data Glyph { advance: Int where 0 <= it <= 1000, fixed: Int where it == -7, bearing: i32 }

// With so few glyphs and values, many glyphs kern alike. The extremes need all 64 bits.
type Id = Int where 0 <= it <= 4
type Amount = Int where 0 <= it < amounts.size

const amounts = [0, -70, -69, 64, Int.min_value(), Int.max_value()]

fn plain_number(number: Int, is_signed: Bool) -> List<u8> {
  var bytes = List<u8>(), rest = number
  while if is_signed { rest is not -64..=63 } else { rest > 127 } {
    bytes.push(u8(128 + rest.floor_mod(128)))
    rest = rest.floor_div(128)
  }

  bytes + [u8(rest.floor_mod(128))]
}

fn plain_block(fields: [Field], rows: [List<Int>]) -> List<u8> {
  var bytes = plain_number(fields.size, false)
  for Field { name, low, high } in fields {
    bytes += concat([plain_number(name.size, false), name])
    bytes += plain_number(low, true) + plain_number(high, true)
  }

  var bits = List<Int>()
  for row in rows {
    for column, field in fields {
      var span = i128(field.high) - field.low, code = i128(row[column]) - field.low
      while span > 0 {
        bits.push(Int(code % 2))
        (span, code) = (span / 2, code / 2)
      }
    }
  }

  bytes += plain_number(rows.size, false)
  for chunk in bits.chunks(8) {
    var byte = 0
    for bit in reverse chunk { byte = 2 * byte + bit }
    bytes.push(u8(byte))
  }

  bytes
}

fn tight_block(names: [Str], rows: [List<Int>]) -> List<u8> {
  fields = List.filled_by(names.size, column => {
    values = rows.map(row => row[column])
    Field { name: names[column], low: values.min() else 0, high: values.max() else 0 }
  })

  plain_block(fields, rows)
}

fn plain_classes(lines: [List<Int>]) -> List<Int> {
  var different = List<List<Int>>()
  for line in lines { _ = different.push_unique(line) }
  lines.map(line => different.find(line) else never)
}

fn plain_table(glyphs: [Glyph], pairs: [Pair]) -> List<u8> {
  count = glyphs.size
  var matrix = List.filled(count, List.filled(count, 0))
  for pair in pairs { matrix[pair.left][pair.right] = pair.value }
  left = plain_classes(matrix)
  right = plain_classes(List.filled_by(count, column => matrix.map(row => row[column])))

  var class_pairs = List<List<Int>>()
  for a in 0..count {
    for b in 0..count {
      if matrix[a][b] != 0 {
        _ = class_pairs.push_unique([left[a], right[b], matrix[a][b]])
      }
    }
  }

  fields = [
    Field { name: "advance", low: 0, high: 1000 },
    Field { name: "fixed", low: -7, high: -7 },
    Field { name: "bearing", low: -(1 << 31), high: (1 << 31) - 1 },
  ]

  concat([
    "GMT1",
    plain_block(fields, glyphs.map(g => [Int(g.advance), Int(g.fixed), Int(g.bearing)].list())),
    tight_block(
      ["left_class", "right_class"],
      List.filled_by(count, i => [left[i], right[i]].list()),
    ),
    tight_block(["left_class", "right_class", "kerning"], class_pairs.sorted()),
  ])
}

test "the bytes are a plain writer's, however the pairs are listed" (
  glyphs: [Glyph; 5],
  kerning: Map<(Id, Id), Amount>,
) {
  pairs = kerning.map(((left, right), amount) => Pair { left, right, value: amounts[amount] })
  expect pack(glyphs, pairs).bytes == plain_table(glyphs, pairs)
  expect pack(glyphs, pairs.reversed() + pairs).bytes == plain_table(glyphs, pairs)
}

test "so are those of an empty font, and of one whose counts take two bytes" {
  count = each(0, 1, 128)
  glyphs = List.filled_by(count, id => Glyph { advance: id, fixed: -7, bearing: i32(-id) })
  pairs = List.filled_by(count, id => Pair { left: id, right: id * 3 % count, value: id - 200 })
  expect pack(glyphs, pairs).bytes == plain_table(glyphs, pairs)
}

// These are consecutive but for the gap that isn't characters, so many mappings join into runs.
type Place = Int where 0 <= it < code_points.size

const code_points = [0, 1, 55_293, 55_294, 55_295, 57_344, 57_345, 1_114_110, 1_114_111]

// A run starts at each mapping that doesn't carry on from another.
fn plain_map(mappings: [Mapping], fallback: Int?) -> List<u8> {
  var runs = List<List<Int>>()
  for Mapping { code_point, glyph } in mappings {
    if mappings.has(Mapping { code_point: code_point - 1, glyph: glyph - 1 }) { continue }
    var length = 1
    while mappings.has(Mapping { code_point: code_point + length, glyph: glyph + length }) {
      length += 1
    }

    _ = runs.push_unique([code_point, length, glyph])
  }

  tight_block(["code_point", "length", "glyph"], runs.sorted())
    + plain_number((fallback else -1) + 1, false)
}

test "a map's bytes are a plain writer's, however the mappings are listed" (
  glyphs: [Glyph; 5],
  given: Map<Place, Id>,
  fallback: Id?,
) {
  pairs = [Pair { left: 0, right: 1, value: -70 }]
  mappings = given.map((place, glyph) => Mapping { code_point: code_points[place], glyph })
  var expected = plain_table(glyphs, pairs)
  if not mappings.is_empty() or fallback is not none {
    expected = concat(["GMT2", expected[4..], plain_map(mappings, fallback)])
  }

  expect pack(glyphs, pairs, mappings, fallback).bytes == expected
  expect pack(glyphs, pairs, mappings.reversed() + mappings, fallback).bytes == expected
}

test "so are those of a fallback whose count takes two bytes" {
  glyphs = List.filled(129, Glyph { advance: 0, fixed: -7, bearing: 0 })
  fallback = each(126, 127, 128)
  expect pack(glyphs, fallback: fallback).bytes
    == concat(["GMT2", plain_table(glyphs, [])[4..], plain_map([], fallback)])
}

fn listed(kerning: Map<(Id, Id), Amount>) -> List<Pair> {
  kerning.map(((left, right), amount) => Pair { left, right, value: amounts[amount] })
}

test "a corrected table's bytes are a plain writer's, however the corrections are listed" (
  glyphs: [Glyph; 5],
  kerning: Map<(Id, Id), Amount>,
  rounds: List<Map<(Id, Id), Amount>>,
) {
  var pairs = listed(kerning), bytes = pack(glyphs, pairs).bytes
  for round in rounds {
    font = Font<Glyph>.open(bytes)
    corrections = listed(round)
    bytes = font.correct(corrections).bytes

    // The plain writer keeps a pair's last value.
    pairs += corrections
    expect bytes == plain_table(glyphs, pairs)
    expect font.correct(corrections.reversed() + corrections).bytes == bytes
  }
}

// Returns a table with any rows as its classes and pairs, as another writer might make.
fn foreign_table(glyphs: [Glyph], classes: [List<Int>], pairs: [List<Int>]) -> List<u8> {
  own = pack(glyphs)
  any_int = Field { name: "", low: Int.min_value(), high: Int.max_value() }
  concat([
    own.bytes[..own.layout.metrics.end],
    plain_block([any_int, any_int], classes),
    plain_block([any_int, any_int, any_int], pairs.sorted()),
  ])
}

test "so are those of a table with any class numbers, and rows that are 0 or have no glyphs" (
  glyphs: [Glyph; 5],
  classes: [(Amount, Amount); 5],
  stored: Map<(Amount, Amount), Amount>,
  given: Map<(Id, Id), Amount>,
) {
  font = Font<Glyph>.open(
    foreign_table(
      glyphs,
      classes.map(((left, right)) => [amounts[left], amounts[right]].list()),
      stored.map(((left, right), value) => [amounts[left], amounts[right], amounts[value]].list()),
    )
  )

  pairs = List.filled_by(25, i => {
    (left, right) = (i / 5, i % 5)
    Pair { left, right, value: amounts[stored.get((classes[left].0, classes[right].1)) else 0] }
  })

  expect font.correct(listed(given)).bytes == plain_table(glyphs, pairs + listed(given))
}
