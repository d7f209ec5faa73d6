fn pair(left: Int, right: Int, value: Int) -> Pair { Pair { left, right, value } }

test "correcting Á and V splits them from A and W, and undoing that merges them again" {
  // The glyphs are A, Á, V and W.
  apart = apply([0, 0, 1, 1], [0, 0, 1, 1], [pair(0, 1, -80)], [pair(1, 2, -50)])
  expect apart.left == [0, 1, 2, 2] and apart.right == [0, 0, 1, 2]
  expect apart.pairs == [pair(0, 1, -80), pair(0, 2, -80), pair(1, 1, -50), pair(1, 2, -80)]

  joined = apply([0, 1, 2, 2], [0, 0, 1, 2], apart.pairs, [pair(1, 2, -80)])
  expect joined == Classes { left: [0, 0, 1, 1], right: [0, 0, 1, 1], pairs: [pair(0, 1, -80)] }
}

// These classes aren't numbered from 0. With three glyphs, some are often alike or have no glyphs.
const classes = [7, -1, Int.max_value()]

type Id = Int where 0 <= it <= 2
type Value = Int where -1 <= it <= 1

test "the classes are those of merging every two glyphs' corrected kerning" (
  left: [Id; 3],
  right: [Id; 3],
  stored: Map<(Id, Id), Value>,
  corrections: Map<(Id, Id), Value>,
) {
  corrected = apply(
    left.map(id => classes[id]),
    right.map(id => classes[id]),
    stored.map(((a, b), value) => pair(classes[a], classes[b], value)),
    corrections.map(((a, b), value) => pair(a, b, value)),
  )

  every_pair = List.filled_by(9, i => {
    (a, b) = (i / 3, i % 3)
    pair(a, b, corrections.get((a, b)) else stored.get((left[a], right[b])) else 0)
  })

  expect corrected == kerning.merge(3, every_pair)
}
