test "bits fill each byte from its low end" {
  var writer = Writer.new()
  put(edit writer, 0b101, 3)
  put(edit writer, 0, 0)
  put(edit writer, 0b110_0001, 7)
  expect finish(writer) == [0b0000_1101, 0b11]
}

test "a number of any width reads back from any bit of a byte" {
  for lead in 0..8 {
    for width in 0..=64 {
      code = u64(i128(0xf0e1_d2c3_b4a5_9687) >> (64 - width))
      var writer = Writer.new()
      put(edit writer, (u64(1) << lead) - 1, lead)
      put(edit writer, code, width)
      put(edit writer, 1, 1)
      expect get(finish(writer), lead, width) == code
    }
  }
}
