// Merges glyphs that kern alike into classes.
//
// Think of the kerning as a sparse matrix, with a row for each glyph on the left and a column for
// each on the right. Equal columns are merged first, and then the equal rows of what's left.

must only panic explicitly

part kerning_proofs

// Adds `value` to the distance between two glyphs, which are given by their positions in the font.
pub data Pair { left: Int, right: Int, value: Int }

// Each glyph's class on each side of a pair, and the pairs of classes whose kerning isn't 0.
pub data Classes { left: List<Size>, right: List<Size>, pairs: List<Pair> }

// A row or a column. It's sorted and has no zeros or repeats, so two that mean the same are equal.
type Line = List<Cell>

data Cell { partner: Int, value: Int }

Cell is Ordered

// The different lines in order of first appearance, and which of them each glyph has.
data Distinct { lines: List<Line>, class_of: List<Size> }

// The class of each right glyph, and the pairs turned over, with those classes on the left.
data Turned { class_of: List<Size>, pairs: List<Pair> }

pub fn merge(glyph_count: Size, pairs: [Pair]) -> Classes {
  proved require are_known(pairs, glyph_count) and are_consistent(pairs)

  claim result.left.size == glyph_count and result.right.size == glyph_count
  claim is_numbered(result.left) and is_numbered(result.right)
  claim is_ascending(result.pairs) and result.pairs.size <= pairs.size
  claim every pair in result.pairs {
    pair.value != 0 and result.left.has(pair.left) and result.right.has(pair.right)
  }

  claim every left in 0..glyph_count {
    every right in 0..glyph_count {
      kerning_in(result.pairs, result.left[left], result.right[right])
        == kerning_in(pairs, left, right)
    }
  }

  claim every a in 0..glyph_count {
    every b in 0..glyph_count {
      (if are_alike_on_left(pairs, a, b) { result.left[a] == result.left[b] })
        and (if are_alike_on_right(pairs, a, b) { result.right[a] == result.right[b] })
    }
  }

  // The second turn puts the matrix back the right way round.
  once = merge_columns(pairs, glyph_count)
  twice = merge_columns(once.pairs, glyph_count)

  prove every a in 0..glyph_count {
    every b in 0..glyph_count {
      if are_alike_on_left(pairs, a, b) { are_alike_on_right(once.pairs, a, b) }
    }
  } by {
    rows_become_columns(pairs, once, a, b)
  }

  Classes { left: twice.class_of, right: once.class_of, pairs: twice.pairs }
}

fn merge_columns(pairs: [Pair], count: Size) -> Turned {
  proved require (every pair in pairs { 0 <= pair.right < count }) and are_consistent(pairs)

  claim result.class_of.size == count and is_numbered(result.class_of) and is_turn_of(result, pairs)
  claim is_ascending(result.pairs) and result.pairs.size <= pairs.size
  claim every pair in result.pairs {
    pair.value != 0 and any given in pairs { given.left == pair.right }
  }

  claim every a in 0..count {
    every b in 0..count {
      if are_alike_on_right(pairs, a, b) { result.class_of[a] == result.class_of[b] }
    }
  }

  columns = columns_of(pairs, count)
  Distinct { lines, class_of } = distinct(columns)
  turned = pairs_of(lines)

  prove every pair in turned {
    class_of.find(pair.left) is some(right)
      and pairs.has(Pair { left: pair.right, right, value: pair.value })
  }

  // A glyph's column has become the row of its class, so its kerning is the same.
  prove every right in 0..count { is_row(columns[right], turned, class_of[right]) }
  prove every right in 0..count {
    every left: Int {
      kerning_in(turned, class_of[right], left) == kerning_in(pairs, left, right)
    }
  } by {
    turn_keeps_kerning(pairs, turned, columns[right], left, right, class_of[right])
  }

  prove every a in 0..count {
    every b in 0..count {
      if are_alike_on_right(pairs, a, b) { columns[a] == columns[b] }
    }
  } by {
    alike_columns_are_equal(pairs, a, b, columns[a], columns[b])
  }

  Turned { class_of, pairs: turned }
}

fn columns_of(pairs: [Pair], count: Size) -> List<Line> {
  proved require every pair in pairs { 0 <= pair.right < count }

  claim result.size == count and cell_count(result) <= pairs.size
  claim every line in result { is_strictly_sorted(line) }
  claim every right in 0..count { is_column(result[right], pairs, right) }

  var columns = List.filled(count, Line())
  for done, pair in pairs {
    invariant columns.size == count and cell_count(columns) <= done
    invariant every right in 0..count { is_column(columns[right], pairs[..done], right) }

    if pair.value != 0 {
      columns[pair.right].push(Cell { partner: pair.left, value: pair.value })
    }
  }

  spec unsorted = columns
  for right in 0..count {
    invariant columns.size == count and cell_count(columns) <= pairs.size

    // The columns so far are sorted, and none has gained or lost a cell.
    invariant every i in 0..right { is_strictly_sorted(columns[i]) }
    invariant every i in 0..count {
      every cell: Cell { columns[i].has(cell) == unsorted[i].has(cell) }
    }

    tidy(edit columns[right])
  }

  columns
}

fn tidy(edit line: Line) {
  claim is_strictly_sorted(line) and line.size <= old line.size
  claim every cell: Cell { line.has(cell) == (old line).has(cell) }

  line.sort()
  line.dedup()
}

fn distinct(lines: [Line]) -> Distinct {
  claim result.class_of.size == lines.size and cell_count(result.lines) <= cell_count(lines)
  claim every i, class in result.class_of {
    class < result.lines.size and result.lines[class] == lines[i]
  }

  claim is_numbered(result.class_of)
  claim every class in 0..result.lines.size { result.class_of.has(class) }
  claim every j in 0..result.lines.size {
    every i in 0..j { result.lines[i] != result.lines[j] }
  }

  var kept = List<Line>(), class_of = List<Size>(), seen = Map<Line, Size>()
  for done, line in lines {
    invariant class_of.size == done and cell_count(kept) <= cell_count(lines[..done])
    invariant every i, class in class_of { class < kept.size and kept[class] == lines[i] }
    invariant every class in 0..kept.size { class_of.has(class) and seen.get(kept[class]) == class }
    invariant is_numbered(class_of)
    invariant every key, class in seen { class < kept.size and kept[class] == key }

    if seen.get(line) is some(class) {
      class_of.push(class)
    } else {
      class_of.push(kept.size)
      seen[line] = kept.size
      kept.push(line)
    }
  }

  Distinct { lines: kept, class_of }
}

fn pairs_of(rows: [Line]) -> List<Pair> {
  proved require every row in rows { is_strictly_sorted(row) }

  claim result.size == cell_count(rows) and is_listed_in_order(result)
  claim every pair: Pair { result.has(pair) == has_pair(rows, pair) }

  var pairs = List<Pair>()
  for left, row in rows {
    // The list has each cell of the rows so far, in order.
    invariant pairs.size == cell_count(rows[..left]) and is_listed_in_order(pairs)
    invariant every pair: Pair {
      pairs.has(pair) == (pair.left < left and has_pair(rows, pair))
    }

    pairs.append(pairs_in_row(left, row))
  }

  pairs
}

fn pairs_in_row(left: Int, row: Line) -> List<Pair> {
  proved require is_strictly_sorted(row)

  claim result.size == row.size and is_listed_in_order(result)
  claim every pair: Pair {
    result.has(pair)
      == (pair.left == left and row.has(Cell { partner: pair.right, value: pair.value }))
  }

  row.map(cell => Pair { left, right: cell.partner, value: cell.value })
}

// The kerning that a list of pairs gives two glyphs or classes.
pub spec fn kerning_in(pairs: [Pair], left: Int, right: Int) -> Int {
  at = pairs.find_where(pair => pair.left == left and pair.right == right) else return 0
  pairs[at].value
}

pub spec fn are_known(pairs: [Pair], glyph_count: Int) -> Bool {
  every pair in pairs {
    0 <= pair.left < glyph_count and 0 <= pair.right < glyph_count
  }
}

// Whether no two glyphs are given different values.
pub spec fn are_consistent(pairs: [Pair]) -> Bool {
  every a in pairs {
    every b in pairs {
      if a.left == b.left and a.right == b.right { a.value == b.value }
    }
  }
}

// Whether the pairs are sorted by left and then by right, with at most one for any two.
pub spec fn is_ascending(pairs: [Pair]) -> Bool {
  every j in 0..pairs.size {
    every i in 0..j {
      (pairs[i].left, pairs[i].right) < (pairs[j].left, pairs[j].right)
    }
  }
}

// Whether classes are numbered from 0 with no gaps, in the order of their first glyphs.
pub spec fn is_numbered(class_of: [Size]) -> Bool {
  every glyph, class in class_of {
    every lower in 0..class {
      any earlier in 0..glyph { class_of[earlier] == lower }
    }
  }
}

pub spec fn are_alike_on_left(pairs: [Pair], a: Int, b: Int) -> Bool {
  every right: Int { kerning_in(pairs, a, right) == kerning_in(pairs, b, right) }
}

pub spec fn are_alike_on_right(pairs: [Pair], a: Int, b: Int) -> Bool {
  every left: Int { kerning_in(pairs, left, a) == kerning_in(pairs, left, b) }
}
