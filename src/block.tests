const sample_fields = [
  Field { name: "advance", low: 0, high: 5 },
  Field { name: "fixed", low: 9, high: 9 },
  Field { name: "bearing", low: -2, high: 1 },
]

test "a block, worked by hand" {
  block = Block.pack(sample_fields, [[5, 9, -2], [2, 9, 1]])
  expect block.offsets == [0, 3, 3, 5]

  // From the right: 5, the code 0 for -2, then 2, and the code 3 for 1 in the next byte.
  expect block.bits == [0b010_00_101, 0b11]
  expect block.get(0, 2) == -2 and block.get(1, 1) == 9 and block.get(1, 2) == 1
}

test "rows read back, in the tightest ranges that hold them" (triples: List<(Int, i8, Int)>) {
  rows = triples.map(((a, b, c)) => [a, Int(b), c].list())
  fields = List.filled_by(3, column => {
    values = rows.map(row => row[column])
    Field { name: "f", low: values.min() else 0, high: values.max() else 0 }
  })

  block = Block.pack(fields, rows)
  for i, row in rows {
    for column, value in row { expect block.get(i, column) == value }
  }
}
