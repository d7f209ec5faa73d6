const sample_fields = [
  Field { name: "advance", low: 0, high: 5 },
  Field { name: "fixed", low: 9, high: 9 },
  Field { name: "bearing", low: -2, high: 1 },
]

test "a block, worked by hand" {
  block = Block.pack(sample_fields, [[5, 9, -2], [2, 9, 1]])
  expect block.offsets == [0, 3, 3, 5]

  // From the right: 5, the code 0 for -2, then 2, and the code 3 for 1 in the next byte.
  expect block.bits == [0b010_00_101, 0b11]
  expect block.get(0, 2) == -2 and block.get(1, 1) == 9 and block.get(1, 2) == 1
}

test "rows read back, in the tightest ranges that hold them" (triples: List<(Int, i8, Int)>) {
  rows = triples.map(((a, b, c)) => [a, Int(b), c].list())
  fields = List.filled_by(3, column => {
    values = rows.map(row => row[column])
    Field { name: "f", low: values.min() else 0, high: values.max() else 0 }
  })

  block = Block.pack(fields, rows)
  for i, row in rows {
    for column, value in row { expect block.get(i, column) == value }
  }
}

fn read_block(bytes: [u8]) -> Block {
  var input = cursor.new(bytes)
  Block.read(edit input)
}

test "a block's bytes, worked by hand" {
  block = Block.pack([Field { name: "x", low: -2, high: 200 }], [[-2], [200]])
  var bytes = List<u8>()
  block.write(edit bytes)
  expect bytes == [1, 1, 'x', 0x7e, 0xc8, 0x01, 2, 0, 202]
  expect read_block(bytes) == block
}

test "a damaged block is refused" {
  expect read_block([1, 1, 'x', 0, 4, 1, 4]) succeeds
  expect read_block([1, 1, 'x', 0, 4, 1, 5]) fails Damaged.out_of_range("x")
  expect read_block([1, 1, 'x', 0, 4, 3, 0]) fails Damaged.truncated(6)
  expect read_block([1, 1, 'x', 5, 4, 0]) fails Damaged.bad_header(1)
  expect read_block([1, 1, 0xff, 0, 4, 0]) fails Damaged.bad_header(1)
}

test "a huge count of rows costs no time or memory" {
  count: List<u8> = [0x80, 0x80, 0x80, 0x80, 0x80, 0x80, 0x80, 0x80, 1]
  expect read_block(concat([[1, 0, 7, 7], count])).get((1 << 56) - 1, 0) == 7
  expect read_block(concat([[1, 0, 7, 8], count])) fails Damaged.truncated(13)
}
