// A table as bytes, in the form that FORMAT.md gives.

part of table

pub const mark = "GMT1"

pub spec fn Table.encoding(self) -> List<u8> {
  mark.bytes + @metrics.encoding() + @classes.encoding() + @pairs.encoding()
}

pub fn Table.encode(self) -> List<u8> {
  claim result == @encoding()

  var out = copy mark.bytes
  @metrics.write(edit out)
  @classes.write(edit out)
  @pairs.write(edit out)
  out
}

pub fn Table.decode(bytes: [u8]) -> Table fails Damaged {
  claim every table: Table {
    if bytes == table.encoding() { succeeds and result == table }
  }

  claim never panics
  claim terminates

  if not bytes.starts_with(mark) { fail :not_a_table }
  var input = cursor.new(bytes)
  (metrics, classes, pairs) = read_blocks(edit input) catch cursor.Error(error) {
    fail match error.kind {
      :truncated => Damaged.truncated(error.offset)
      :too_large => Damaged.bad_header(error.offset)
    }
  }

  if not input.is_at_end() { fail :trailing_bytes(input.position()) }
  if classes.row_count != metrics.row_count or classes.fields.size != 2 or pairs.fields.size != 3 {
    fail :wrong_shape
  }

  check_order(pairs)
  Table { metrics, classes, pairs }
}

fn read_blocks(edit input: cursor.Cursor) -> (Block, Block, Block) {
  claim every table: Table {
    if old input.rest == table.encoding() {
      succeeds and result == (table.metrics, table.classes, table.pairs) and input.rest.is_empty()
    }
  }

  _ = input.bytes(mark.size)
  metrics = Block.read(edit input)
  classes = Block.read(edit input)
  (metrics, classes, Block.read(edit input))
}

// A search of pairs that are out of order would miss some, and quietly give 0 for them.
fn check_order(pairs: Block) {
  require pairs.fields.size == 3

  claim succeeds == is_ascending(pairs)

  for row in 1..pairs.row_count {
    if read_key(pairs, row - 1) >= read_key(pairs, row) { fail Damaged.unsorted_pairs }
  }
}
