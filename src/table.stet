// A whole table, with each glyph's metrics as a row of plain numbers.

must only panic explicitly

part table_bytes, table_correction, table_map, table_size

import cursor
import leb128
import ./block { Block, fits }
import ./characters { Mapping, Run, glyph_in }
import ./correction
import ./damage { Damaged }
import ./field { Field }
import ./kerning { Pair, are_consistent, are_known, kerning_in }

// The columns of the classes block are the first two, and those of the pairs block are all three.
const left_column = 0
const right_column = 1
const value_column = 2

pub type Table {
  pub readonly metrics: Block,
  pub readonly classes: Block,
  pub readonly pairs: Block,
  // This is none if the font has no mappings and no fallback.
  pub readonly map: CharacterMap?,
}
  claim have_shape(@metrics, @classes, @pairs)
  claim is_ascending(@pairs)
  claim if @map is some(map) { map.is_valid(@metrics.row_count) }

pub fn Table.pack(
  fields: [Field],
  rows: [List<Int>],
  pairs: [Pair],
  mappings: [Mapping] = [],
  fallback: Int? = none,
) -> Table {
  proved require every row in rows { fits(row, fields) }
  proved require are_known(pairs, rows.size) and are_consistent(pairs)
  proved require characters.are_valid(mappings, rows.size)
  proved require characters.is_fallback(fallback, rows.size)

  claim result.has_rows(fields, rows) and result.has_kerning(pairs)
  claim result.has_map(mappings, fallback)
  claim result.has_fewest_classes() and result.pairs.row_count <= pairs.size
  claim result.is_compact() and result.is_standard()

  merged = kerning.merge(rows.size, pairs)
  table = Table {
    metrics: Block.pack(copy fields, rows),
    classes: pack_classes(merged.left, merged.right),
    pairs: pack_pairs(merged.pairs),
    map: pack_map(mappings, fallback, rows.size),
  }

  proof packed_classes_are_fewest(table, pairs)
  table
}

fn pack_classes(left: [Size], right: [Size]) -> Block {
  require left.size == right.size
  proved require kerning.is_numbered(left) and kerning.is_numbered(right)

  claim result.fields.size == 2 and result.row_count == left.size
  claim result.fields[0].name == "left_class" and result.fields[1].name == "right_class"
  claim result.ends_in_zeros()
  claim is_tight(result) and is_numbered(result, left_column) and is_numbered(result, right_column)
  claim every glyph in 0..left.size {
    result.value(glyph, left_column) == left[glyph]
      and result.value(glyph, right_column) == right[glyph]
  }

  rows = List.filled_by(left.size, glyph => [Int(left[glyph]), Int(right[glyph])].list())
  block = Block.pack(
    [tightest("left_class", rows, left_column), tightest("right_class", rows, right_column)],
    rows,
  )

  // With these, the proof is quick. Each importer's release repeats it.
  prove every glyph in 0..left.size {
    block.value(glyph, left_column) == left[glyph]
      and block.value(glyph, right_column) == right[glyph]
  }

  proof ends_are_stored(block, rows)
  block
}

fn pack_pairs(pairs: [Pair]) -> Block {
  proved require kerning.is_ascending(pairs)

  claim result.fields.size == 3 and result.row_count == pairs.size and is_ascending(result)
  claim result.fields[0].name == "left_class" and result.fields[1].name == "right_class"
  claim result.fields[2].name == "kerning" and result.ends_in_zeros()
  claim is_tight(result)
  claim every row, pair in pairs {
    key_at(result, row) == (pair.left, pair.right) and result.value(row, value_column) == pair.value
  }

  claim every left: Int {
    every right: Int {
      class_kerning(result, left, right) == kerning_in(pairs, left, right)
    }
  }

  rows = pairs.map(pair => [pair.left, pair.right, pair.value].list())
  fields = [
    tightest("left_class", rows, left_column),
    tightest("right_class", rows, right_column),
    tightest("kerning", rows, value_column),
  ]

  block = Block.pack(fields, rows)
  prove every row, pair in pairs {
    key_at(block, row) == (pair.left, pair.right) and block.value(row, value_column) == pair.value
  }

  // With this, the proof is quick.
  proof ends_are_stored(block, rows)
  block
}

// Nobody declares a range for classes, kerning or runs, so theirs is the smallest that holds the
// column.
fn tightest(name: Str, rows: [List<Int>], column: Size) -> Field {
  proved require every row in rows { column < row.size }

  claim result.name == name and has_ends(rows, column, result)
  claim every row in rows { result.low <= row[column] <= result.high }

  first = rows.first() else return Field { name, low: 0, high: 0 }
  var low = first[column], high = low
  for row in rows {
    low = min(low, row[column])
    high = max(high, row[column])
  }

  Field { name, low, high }
}

pub fn Table.row(self, glyph: Int) -> List<Int>? {
  claim never panics
  claim (result is not none) == (0 <= glyph < @metrics.row_count)
  claim if result is some(row) {
    fits(row, @metrics.fields)
      and every column, value in row { value == @metrics.value(glyph, column) }
  }

  if not (0 <= glyph < @metrics.row_count) { return none }
  List.filled_by(@metrics.fields.size, column => @metrics.get(glyph, column))
}

pub fn Table.kerning(self, left: Int, right: Int) -> Int? {
  claim never panics
  claim terminates
  claim (result is not none) == (0 <= left < @metrics.row_count and 0 <= right < @metrics.row_count)
  claim if result is some(value) { value == @stored_kerning(left, right) }

  if not (0 <= left < @classes.row_count and 0 <= right < @classes.row_count) { return none }
  search(@pairs, @classes.get(left, left_column), @classes.get(right, right_column))
}

fn search(pairs: Block, left: Int, right: Int) -> Int {
  proved require pairs.fields.size == 3 and is_ascending(pairs)

  claim result == class_kerning(pairs, left, right)

  var low = 0, high = Int(pairs.row_count)
  while low < high {
    invariant every row in 0..pairs.row_count {
      key_at(pairs, row) != (left, right) or low <= row < high
    }

    decreases high - low

    middle = (low + high) / 2
    key = read_key(pairs, middle)
    if key == (left, right) {
      proof row_gives_kerning(pairs, middle, left, right)
      return pairs.get(middle, value_column)
    }

    if key < (left, right) { low = middle + 1 } else { high = middle }
  }

  0
}

fn read_key(pairs: Block, row: Int) -> (Int, Int) {
  require 0 <= row < pairs.row_count, pairs.fields.size == 3

  claim result == key_at(pairs, row)

  (pairs.get(row, left_column), pairs.get(row, right_column))
}

// Whether the table has just these glyphs.
pub spec fn Table.has_rows(self, fields: [Field], rows: [List<Int>]) -> Bool {
  @metrics.fields == fields and @metrics.row_count == rows.size and every glyph, row in rows {
    row.size == fields.size
      and every column, value in row { @metrics.value(glyph, column) == value }
  }
}

// Whether every two glyphs have the kerning that the pairs give them.
pub spec fn Table.has_kerning(self, pairs: [Pair]) -> Bool {
  every left in 0..@metrics.row_count {
    every right in 0..@metrics.row_count {
      @stored_kerning(left, right) == kerning_in(pairs, left, right)
    }
  }
}

// Whether the parts that the reader ignores are as the format says too.
pub spec fn Table.is_standard(self) -> Bool {
  @classes.fields[0].name == "left_class"
    and @classes.fields[1].name == "right_class"
    and @pairs.fields[0].name == "left_class"
    and @pairs.fields[1].name == "right_class"
    and @pairs.fields[2].name == "kerning"
    and @metrics.ends_in_zeros()
    and @classes.ends_in_zeros()
    and @pairs.ends_in_zeros()
    and if @map is some(map) { map.is_standard() }
}

pub spec fn Table.stored_kerning(self, left: Int, right: Int) -> Int {
  class_kerning(@pairs, @classes.value(left, left_column), @classes.value(right, right_column))
}

spec fn class_kerning(pairs: Block, left: Int, right: Int) -> Int {
  row = range_list(0, pairs.row_count).find_where(row => key_at(pairs, row) == (left, right))
    else return 0
  pairs.value(row, value_column)
}

spec fn key_at(pairs: Block, row: Int) -> (Int, Int) {
  (pairs.value(row, left_column), pairs.value(row, right_column))
}

spec fn have_shape(metrics: Block, classes: Block, pairs: Block) -> Bool {
  classes.row_count == metrics.row_count and classes.fields.size == 2 and pairs.fields.size == 3
}

spec fn is_ascending(pairs: Block) -> Bool {
  every j in 0..pairs.row_count {
    every i in 0..j { key_at(pairs, i) < key_at(pairs, j) }
  }
}

proof fn row_gives_kerning(pairs: Block, row: Int, left: Int, right: Int) {
  require is_ascending(pairs), 0 <= row < pairs.row_count, key_at(pairs, row) == (left, right)

  claim class_kerning(pairs, left, right) == pairs.value(row, value_column)

  prove range_list(0, pairs.row_count)[row] == row
}
