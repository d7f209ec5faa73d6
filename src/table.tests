const advance = Field { name: "advance", low: 0, high: 1000 }

fn table_of(advances: [Int], pairs: [(Int, Int, Int)]) -> Table {
  Table.pack(
    [advance],
    advances.map(value => [value].list()),
    pairs.map(((left, right, value)) => Pair { left, right, value }),
  )
}

test "a table gives back its rows and its kerning" {
  table = table_of([600, 610, 0], [(0, 2, -80), (1, 2, -80), (2, 0, 15)])
  expect table.row(1) == [610] and table.pairs.row_count == 2
  expect table.kerning(0, 2) == -80 and table.kerning(1, 2) == -80 and table.kerning(2, 0) == 15
  expect table.kerning(2, 1) == 0 and table.kerning(0, 0) == 0
}

test "a glyph that the table doesn't have has no metrics or kerning" {
  table = table_of([600], [(0, 0, 5)])
  glyph = each(-1, 1, Int.max_value())
  expect table.row(glyph) is none
  expect table.kerning(glyph, 0) is none and table.kerning(0, glyph) is none
}

test "kerning may be any Int" {
  table = table_of([0, 0], [(0, 1, Int.min_value()), (1, 0, Int.max_value())])
  expect table.kerning(0, 1) == Int.min_value() and table.kerning(1, 0) == Int.max_value()
}

fn sample_bytes() -> List<u8> {
  table_of([600, 1, 0], [(0, 2, -3), (1, 2, -3), (2, 0, 4)]).encode()
}

test "the format, worked by hand" {
  metrics = concat([[1, 7], "advance", [0, 0xe8, 0x07], [3], [0x58, 0x06, 0, 0]])

  // The left classes are 0, 0 and 1, and the right ones are 0, 1 and 2.
  classes =
    concat([[2, 10], "left_class", [0, 1, 11], "right_class", [0, 2], [3], [0b01_010_000, 0b1]])

  // The class pairs are (0, 2, -3) and (1, 0, 4).
  pairs = concat([
    [3, 10],
    "left_class",
    [0, 1, 11],
    "right_class",
    [0, 2, 7],
    "kerning",
    [0x7d, 4],
    [2],
    [0b01_000_100, 0b1110],
  ])

  expect sample_bytes() == concat(["GMT1", metrics, classes, pairs])
  expect Table.decode(sample_bytes()).kerning(1, 2) == -3
}

test "a table that's cut short or has more after it is refused" {
  bytes = sample_bytes()
  for size in 0..4 { expect Table.decode(bytes[..size]) fails :not_a_table }
  for size in 4..bytes.size { expect Table.decode(bytes[..size]) fails :truncated(_) }
  expect Table.decode(concat([bytes, [0]])) fails :trailing_bytes(bytes.size)
  expect Table.decode(concat(["GMT1", [0xff; 11]])) fails :bad_header(4)
}

// Returns the bytes of three blocks, each with the given number of fields and the given rows.
fn forged(blocks: [(Size, List<List<Int>>)]) -> List<u8> {
  var bytes = copy mark.bytes
  for (field_count, rows) in blocks {
    Block.pack(List.filled(field_count, advance), rows).write(edit bytes)
  }

  bytes
}

test "blocks that don't make a table are refused" {
  expect Table.decode(forged([(1, [[5]]), (2, [[0, 0]]), (3, [])])) succeeds
  expect Table.decode(forged([(1, [[5]]), (2, []), (3, [])])) fails :wrong_shape
  expect Table.decode(forged([(1, []), (1, []), (3, [])])) fails :wrong_shape
  expect Table.decode(forged([(1, []), (2, []), (2, [])])) fails :wrong_shape
  expect Table.decode(forged([(1, []), (2, []), (3, [[0, 1, 5], [0, 0, 5]])])) fails :unsorted_pairs
  expect Table.decode(forged([(1, []), (2, []), (3, [[0, 1, 5], [0, 1, 6]])])) fails :unsorted_pairs
}

fn ranges_of(block: Block) -> List<(Int, Int)> {
  block.fields.map(field => (field.low, field.high))
}

test "classes and kerning get the ranges of what's stored, and a 0 widens none" {
  table = table_of([0, 0, 0, 0], [(1, 3, 40), (2, 3, 40), (3, 1, 43), (0, 0, 0)])
  expect ranges_of(table.classes) == [(0, 2), (0, 2)]
  expect ranges_of(table.pairs) == [(1, 2), (1, 2), (40, 43)]
}

test "a font with no kerning spends no bits on it" {
  table = table_of(List.filled(each(0, 1, 9), 600), [])
  expect table.classes.bits.is_empty() and table.pairs.row_count == 0
}

fn mapped_table(mappings: [(Int, Int)], fallback: Int?) -> Table {
  given = mappings.map(((code_point, glyph)) => Mapping { code_point, glyph })
  Table.pack([advance], [[600], [1], [0]], [], given, fallback)
}

test "a map's bytes, worked by hand" {
  plain = mapped_table([], none).encode()
  header = concat([[3, 10], "code_point", [32, 35, 6], "length", [1, 2, 5], "glyph", [0, 1]])

  // The runs are (32, 2, 1) and (35, 1, 0).
  runs = concat([header, [2], [0b0_0_11_1_1_00]])
  mappings = [(32, 1), (33, 2), (35, 0)]
  expect mapped_table(mappings, none).encode() == concat(["GMT2", plain[4..], runs, [0]])
  expect mapped_table(mappings, 2).encode() == concat(["GMT2", plain[4..], runs, [3]])

  table = Table.decode(concat(["GMT2", plain[4..], runs, [3]]))
  expect "\u{1f} !\"#$".char_list().map(character => table.glyph_id(character))
    == [none, 1, 2, none, 0, none]
  expect table.fallback() == 2
}

test "a table with a map isn't read if it's cut short, has more after it or has the other mark" {
  bytes = mapped_table([(65, 1)], each(none, some(0))).encode()
  for size in 4..bytes.size { expect Table.decode(bytes[..size]) fails :truncated(_) }
  expect Table.decode(concat([bytes, [0]])) fails :trailing_bytes(bytes.size)
  expect Table.decode(concat(["GMT1", bytes[4..]])) fails :trailing_bytes(_)
  expect Table.decode(concat(["GMT2", sample_bytes()[4..]])) fails :truncated(_)
}

// Returns a table of three glyphs, with any rows as its runs and any count as its fallback.
fn forged_map(rows: [List<Int>], fallback_count: u8 = 0, field_count: Size = 3) -> List<u8> {
  var bytes = concat(["GMT2", sample_bytes()[4..]])
  any_int = Field { name: "", low: Int.min_value(), high: Int.max_value() }
  Block.pack(List.filled(field_count, any_int), rows).write(edit bytes)
  bytes + [fallback_count]
}

test "runs that overlap, are out of order or cover what isn't a character are refused" {
  expect Table.decode(forged_map([[0, 2, 0], [2, 1, 2], [55_293, 3, 0], [57_344, 1, 0]])) succeeds
  expect Table.decode(forged_map([[1_114_109, 3, 0]])) succeeds

  faults: List<List<List<Int>>> = [
    [[65, 2, 0], [66, 1, 1]],
    [[65, 1, 0], [65, 1, 0]],
    [[66, 1, 0], [65, 1, 0]],
    [[-1, 2, 0]],
    [[55_294, 3, 0]],
    [[55_295, 2050, 0]],
    [[57_343, 2, 0]],
    [[1_114_110, 3, 0]],
    [[Int.max_value(), 2, 0]],
    [[Int.min_value(), 1, 0]],
    [[65, Int.max_value(), 0]],
  ]

  for rows in faults {
    expect Table.decode(forged_map(rows)) fails :out_of_range("code_point")
  }
}

test "so are empty runs, unknown glyphs and a map with other columns" {
  for length in [0, -1, Int.min_value()] {
    expect Table.decode(forged_map([[65, length, 0]])) fails :out_of_range("length")
  }

  for glyph in [-1, 2, Int.min_value(), Int.max_value()] {
    expect Table.decode(forged_map([[65, 2, glyph]])) fails :out_of_range("glyph")
  }

  expect Table.decode(forged_map([], fallback_count: 3)).fallback() == 2
  expect Table.decode(forged_map([], fallback_count: 4)) fails :out_of_range("fallback")
  expect Table.decode(forged_map([], field_count: each(2, 4))) fails :wrong_shape
}

test "a map that says it has 2^56 runs of no bits is refused at once" {
  count: List<u8> = [0x80, 0x80, 0x80, 0x80, 0x80, 0x80, 0x80, 0x80, 1]
  bytes = concat(["GMT2", sample_bytes()[4..], [3, 0, 9, 9, 0, 1, 1, 0, 0, 0], count, [0]])
  expect Table.decode(bytes) fails :out_of_range("code_point")
}
