// The terms and lemmas that only the proofs in kerning.stet use.

part of kerning

spec fn is_listed_in_order(pairs: [Pair]) -> Bool {
  every j in 0..pairs.size {
    every i in 0..j {
      (pairs[i].left, pairs[i].right, pairs[i].value)
        < (pairs[j].left, pairs[j].right, pairs[j].value)
    }
  }
}

spec fn is_strictly_sorted(line: [Cell]) -> Bool {
  every j in 0..line.size {
    every i in 0..j { line[i] < line[j] }
  }
}

spec fn has_pair(rows: [Line], pair: Pair) -> Bool {
  0 <= pair.left < rows.size
    and rows[pair.left].has(Cell { partner: pair.right, value: pair.value })
}

spec fn cell_count(lines: [Line]) -> Int { lines.sum(line => line.size) }

spec fn is_column(line: [Cell], pairs: [Pair], right: Int) -> Bool {
  every cell: Cell {
    line.has(cell)
      == (cell.value != 0 and pairs.has(Pair { left: cell.partner, right, value: cell.value }))
  }
}

spec fn is_row(line: [Cell], pairs: [Pair], left: Int) -> Bool {
  every cell: Cell {
    line.has(cell) == pairs.has(Pair { left, right: cell.partner, value: cell.value })
  }
}

spec fn is_turn_of(turned: Turned, pairs: [Pair]) -> Bool {
  (every pair in turned.pairs { turned.class_of.has(pair.left) })
    and (every pair in pairs { 0 <= pair.right < turned.class_of.size })
    and every right, class in turned.class_of {
      every left: Int {
        kerning_in(turned.pairs, class, left) == kerning_in(pairs, left, right)
      }
    }
}

// Two glyphs have the value that's listed for them, or else 0.
pub proof fn kerning_is_listed(pairs: [Pair], left: Int, right: Int) {
  require are_consistent(pairs)

  claim every pair in pairs {
    if pair.left == left and pair.right == right { kerning_in(pairs, left, right) == pair.value }
  }

  claim kerning_in(pairs, left, right) == 0 or any pair in pairs {
    pair.left == left and pair.right == right and pair.value == kerning_in(pairs, left, right)
  }
}

proof fn turn_keeps_kerning(
  pairs: [Pair],
  turned: [Pair],
  line: [Cell],
  left: Int,
  right: Size,
  class: Size,
) {
  require Int.min_value() <= left <= Int.max_value()
  require are_consistent(pairs), is_column(line, pairs, right)
  require are_consistent(turned), is_row(line, turned, class)

  claim kerning_in(turned, class, left) == kerning_in(pairs, left, right)

  before = kerning_in(pairs, left, right)
  after = kerning_in(turned, class, left)
  prove before == 0 or line.has(Cell { partner: left, value: before })
  prove after == 0 or line.has(Cell { partner: left, value: after })
}

proof fn alike_columns_are_equal(pairs: [Pair], a: Size, b: Size, first: [Cell], second: [Cell]) {
  require are_consistent(pairs), are_alike_on_right(pairs, a, b)
  require is_column(first, pairs, a), is_strictly_sorted(first)
  require is_column(second, pairs, b), is_strictly_sorted(second)

  claim first == second

  prove every cell in first + second { first.has(cell) and second.has(cell) } by {
    kerning_is_listed(pairs, cell.partner, a)
  }

  // They have the same cells, and there's only one sorted order of those.
  same_members_sorted(first, second, (x, y) => x < y)
}

proof fn rows_become_columns(pairs: [Pair], turned: Turned, a: Size, b: Size) {
  require is_turn_of(turned, pairs), are_alike_on_left(pairs, a, b)

  claim are_alike_on_right(turned.pairs, a, b)
}
