const advance = Field { name: "advance", low: 0, high: 1000 }

fn table_of(advances: [Int], pairs: [(Int, Int, Int)]) -> Table {
  Table.pack(
    [advance],
    advances.map(value => [value].list()),
    pairs.map(((left, right, value)) => Pair { left, right, value }),
  )
}

test "a table gives back its rows and its kerning" {
  table = table_of([600, 610, 0], [(0, 2, -80), (1, 2, -80), (2, 0, 15)])
  expect table.row(1) == [610] and table.pairs.row_count == 2
  expect table.kerning(0, 2) == -80 and table.kerning(1, 2) == -80 and table.kerning(2, 0) == 15
  expect table.kerning(2, 1) == 0 and table.kerning(0, 0) == 0
}

test "a glyph that the table doesn't have has no metrics or kerning" {
  table = table_of([600], [(0, 0, 5)])
  glyph = each(-1, 1, Int.max_value())
  expect table.row(glyph) is none
  expect table.kerning(glyph, 0) is none and table.kerning(0, glyph) is none
}

test "kerning may be any Int" {
  table = table_of([0, 0], [(0, 1, Int.min_value()), (1, 0, Int.max_value())])
  expect table.kerning(0, 1) == Int.min_value() and table.kerning(1, 0) == Int.max_value()
}
