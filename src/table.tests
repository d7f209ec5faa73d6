const advance = Field { name: "advance", low: 0, high: 1000 }

fn table_of(advances: [Int], pairs: [(Int, Int, Int)]) -> Table {
  Table.pack(
    [advance],
    advances.map(value => [value].list()),
    pairs.map(((left, right, value)) => Pair { left, right, value }),
  )
}

test "a table gives back its rows and its kerning" {
  table = table_of([600, 610, 0], [(0, 2, -80), (1, 2, -80), (2, 0, 15)])
  expect table.row(1) == [610] and table.pairs.row_count == 2
  expect table.kerning(0, 2) == -80 and table.kerning(1, 2) == -80 and table.kerning(2, 0) == 15
  expect table.kerning(2, 1) == 0 and table.kerning(0, 0) == 0
}

test "a glyph that the table doesn't have has no metrics or kerning" {
  table = table_of([600], [(0, 0, 5)])
  glyph = each(-1, 1, Int.max_value())
  expect table.row(glyph) is none
  expect table.kerning(glyph, 0) is none and table.kerning(0, glyph) is none
}

test "kerning may be any Int" {
  table = table_of([0, 0], [(0, 1, Int.min_value()), (1, 0, Int.max_value())])
  expect table.kerning(0, 1) == Int.min_value() and table.kerning(1, 0) == Int.max_value()
}

fn sample_bytes() -> List<u8> {
  table_of([600, 1, 0], [(0, 2, -3), (1, 2, -3), (2, 0, 4)]).encode()
}

test "the format, worked by hand" {
  metrics = concat([[1, 7], "advance", [0, 0xe8, 0x07], [3], [0x58, 0x06, 0, 0]])

  // The left classes are 0, 0 and 1, and the right ones are 0, 1 and 2.
  classes =
    concat([[2, 10], "left_class", [0, 1, 11], "right_class", [0, 2], [3], [0b01_010_000, 0b1]])

  // The class pairs are (0, 2, -3) and (1, 0, 4).
  pairs = concat([
    [3, 10],
    "left_class",
    [0, 1, 11],
    "right_class",
    [0, 2, 7],
    "kerning",
    [0x7d, 4],
    [2],
    [0b01_000_100, 0b1110],
  ])

  expect sample_bytes() == concat(["GMT1", metrics, classes, pairs])
  expect Table.decode(sample_bytes()).kerning(1, 2) == -3
}

test "a table that's cut short or has more after it is refused" {
  bytes = sample_bytes()
  for size in 0..4 { expect Table.decode(bytes[..size]) fails :not_a_table }
  for size in 4..bytes.size { expect Table.decode(bytes[..size]) fails :truncated(_) }
  expect Table.decode(concat([bytes, [0]])) fails :trailing_bytes(bytes.size)
  expect Table.decode(concat(["GMT1", [0xff; 11]])) fails :bad_header(4)
}

// Returns the bytes of three blocks, each with the given number of fields and the given rows.
fn forged(blocks: [(Size, List<List<Int>>)]) -> List<u8> {
  var bytes = copy mark.bytes
  for (field_count, rows) in blocks {
    Block.pack(List.filled(field_count, advance), rows).write(edit bytes)
  }

  bytes
}

test "blocks that don't make a table are refused" {
  expect Table.decode(forged([(1, [[5]]), (2, [[0, 0]]), (3, [])])) succeeds
  expect Table.decode(forged([(1, [[5]]), (2, []), (3, [])])) fails :wrong_shape
  expect Table.decode(forged([(1, []), (1, []), (3, [])])) fails :wrong_shape
  expect Table.decode(forged([(1, []), (2, []), (2, [])])) fails :wrong_shape
  expect Table.decode(forged([(1, []), (2, []), (3, [[0, 1, 5], [0, 0, 5]])])) fails :unsorted_pairs
  expect Table.decode(forged([(1, []), (2, []), (3, [[0, 1, 5], [0, 1, 6]])])) fails :unsorted_pairs
}

fn ranges_of(block: Block) -> List<(Int, Int)> {
  block.fields.map(field => (field.low, field.high))
}

test "classes and kerning get the ranges of what's stored, and a 0 widens none" {
  table = table_of([0, 0, 0, 0], [(1, 3, 40), (2, 3, 40), (3, 1, 43), (0, 0, 0)])
  expect ranges_of(table.classes) == [(0, 2), (0, 2)]
  expect ranges_of(table.pairs) == [(1, 2), (1, 2), (40, 43)]
}

test "a font with no kerning spends no bits on it" {
  table = table_of(List.filled(each(0, 1, 9), 600), [])
  expect table.classes.bits.is_empty() and table.pairs.row_count == 0
}
