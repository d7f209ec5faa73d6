fn pair(left: Int, right: Int, value: Int) -> Pair { Pair { left, right, value } }

test "A and Á share a class, and so do V and W" {
  // The glyphs are A, Á, V, W and a space.
  classes = merge(5, [
    pair(1, 3, -80),
    pair(1, 2, -80),
    pair(0, 2, -80),
    pair(0, 3, -80),
    pair(2, 0, -60),
    pair(2, 1, -60),
    pair(3, 0, -40),
    pair(3, 1, -40),
  ])

  expect classes.left == [0, 0, 1, 2, 3]
  expect classes.right == [0, 0, 1, 1, 2]
  expect classes.pairs == [pair(0, 1, -80), pair(1, 0, -60), pair(2, 0, -40)]
}

test "a zero or a repeat doesn't split a class" {
  classes = merge(3, [pair(0, 2, 5), pair(1, 2, 5), pair(1, 2, 5), pair(1, 0, 0)])
  expect classes.left == [0, 0, 1] and classes.right == [0, 0, 1]
}

test "every font of three glyphs and three values keeps its kerning, in the fewest classes" {
  for number in 0..Int(3).pow(9) {
    values = List.filled_by(9, i => number / Int(3).pow(i) % 3 - 1)
    classes = merge(3, List.filled_by(9, i => pair(i / 3, i % 3, values[i])).reversed())
    for a in 0..3 {
      for b in 0..3 {
        found = classes.pairs.filter(p => p.left == classes.left[a] and p.right == classes.right[b])
        expect found.sum(p => p.value) == values[3 * a + b]

        has_same_row = [0, 1, 2].all(i => values[3 * a + i] == values[3 * b + i])
        has_same_column = [0, 1, 2].all(i => values[3 * i + a] == values[3 * i + b])
        expect (classes.left[a] == classes.left[b]) == has_same_row
        expect (classes.right[a] == classes.right[b]) == has_same_column
      }
    }
  }
}
