import glyphpack { BlockLayout, Pair, pack }

data Glyph { advance: Int where 0 <= it <= 1000, is_mark: Bool, bearing: i8 }

type Id = Int where 0 <= it <= 3

const glyph = Glyph { advance: 600, is_mark: false, bearing: -4 }

test "a layout prints as a report" {
  packed = pack(
    [glyph, glyph, glyph],
    [Pair { left: 0, right: 1, value: -40 }, Pair { left: 2, right: 1, value: -40 }],
  )
  expect packed.layout.pairs.end == packed.bytes.size
  expect "{packed.layout}" == """
    metrics: 3 rows of 19 bits, in bytes 39..47
      advance: 0 to 1000, 10 bits at bit 0
      is_mark: 0 to 1, 1 bit at bit 10
      bearing: -128 to 127, 8 bits at bit 11
    classes: 3 rows of 2 bits, in bytes 76..77
      left_class: 0 to 1, 1 bit at bit 0
      right_class: 0 to 1, 1 bit at bit 1
    pairs: 1 row of 0 bits, in bytes 116..116
      left_class: 0 to 0, 0 bits at bit 0
      right_class: 1 to 1, 0 bits at bit 0
      kerning: -40 to -40, 0 bits at bit 0
    """
}

// Reads a block a bit at a time, as FORMAT.md says, with none of the package's own reader.
fn plain_rows(bytes: [u8], block: BlockLayout) -> List<List<Int>> {
  List.filled_by(block.row_count, row => block.columns.map(column => {
    var value = column.field.low
    for i in 0..column.field.width() {
      bit = row * block.row_width + column.offset + i
      value += Int((bytes[block.start..block.end][bit / 8] >> (bit % 8)) & 1) << i
    }

    value
  }))
}

test "the layout is all that another reader needs" (
  glyphs: [Glyph; 4],
  kerning: Map<(Id, Id), i16>,
) {
  packed = pack(glyphs, kerning.map(((left, right), value) => Pair { left, right, value }))
  expect plain_rows(packed.bytes, packed.layout.metrics)
    == glyphs.map(g => [g.advance, Int(g.is_mark), Int(g.bearing)].list())

  classes = plain_rows(packed.bytes, packed.layout.classes)
  pairs = plain_rows(packed.bytes, packed.layout.pairs)
  for left in 0..4 {
    for right in 0..4 {
      found = pairs.filter(row => row[0] == classes[left][0] and row[1] == classes[right][1])
      expect found.sum(row => row[2]) == (kerning.get((left, right)) else 0)
    }
  }
}
