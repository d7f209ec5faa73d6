// A table as bytes, in the form that FORMAT.md gives.

part of table

pub const mark = "GMT1"

// A table with a map has its own mark. Otherwise it would still open if it were cut off at its map.
const mapped_mark = "GMT2"

pub spec fn Table.encoding(self) -> List<u8> {
  blocks = @metrics.encoding() + @classes.encoding() + @pairs.encoding()
  if @map is some(map) { mapped_mark.bytes + blocks + map.encoding() } else { mark.bytes + blocks }
}

pub spec fn CharacterMap.encoding(self) -> List<u8> {
  @runs.encoding() + leb128.encoding(if @fallback is some(glyph) { glyph + 1 } else { 0 })
}

pub fn Table.encode(self) -> List<u8> {
  claim result == @encoding()

  var out = copy (if @map is none { mark } else { mapped_mark }).bytes
  @metrics.write(edit out)
  @classes.write(edit out)
  @pairs.write(edit out)
  if @map is some(map) {
    map.runs.write(edit out)
    leb128.put(edit out, if map.fallback is some(glyph) { u64(glyph + 1) } else { 0 })
  }

  out
}

pub fn Table.decode(bytes: [u8]) -> Table fails Damaged {
  claim every table: Table {
    if bytes == table.encoding() { succeeds and result == table }
  }

  claim never panics
  claim terminates

  has_map = bytes.starts_with(mapped_mark)
  if not has_map and not bytes.starts_with(mark) { fail :not_a_table }
  var input = cursor.new(bytes)
  (metrics, classes, pairs, map) = read_parts(edit input, has_map) catch cursor.Error(error) {
    fail match error.kind {
      :truncated => Damaged.truncated(error.offset)
      :too_large => Damaged.bad_header(error.offset)
    }
  }

  if not input.is_at_end() { fail :trailing_bytes(input.position()) }
  if classes.row_count != metrics.row_count or classes.fields.size != 2 or pairs.fields.size != 3 {
    fail :wrong_shape
  }

  check_order(pairs)
  if map is some(found) { check_map(found, metrics.row_count) }
  Table { metrics, classes, pairs, map }
}

fn read_parts(edit input: cursor.Cursor, has_map: Bool) -> (Block, Block, Block, CharacterMap?) {
  claim every table: Table {
    if old input.rest == table.encoding() and has_map == (table.map is not none) {
      succeeds
        and result == (table.metrics, table.classes, table.pairs, table.map)
        and input.rest.is_empty()
    }
  }

  _ = input.bytes(mark.size)
  metrics = Block.read(edit input)
  classes = Block.read(edit input)
  pairs = Block.read(edit input)
  (metrics, classes, pairs, if has_map { read_map(edit input) } else { none })
}

fn read_map(edit input: cursor.Cursor) -> CharacterMap {
  runs = Block.read(edit input)
  count = input.varint_size()
  CharacterMap { runs, fallback: if count == 0 { none } else { count - 1 } }
}

// A search of pairs that are out of order would miss some, and quietly give 0 for them.
fn check_order(pairs: Block) {
  require pairs.fields.size == 3

  claim succeeds == is_ascending(pairs)

  for row in 1..pairs.row_count {
    if read_key(pairs, row - 1) >= read_key(pairs, row) { fail Damaged.unsorted_pairs }
  }
}
