// Says where everything is in a table's bytes. That's enough to write a renderer that skips the
// headers, and it prints as a report for the designer.

must only panic explicitly

import ./block { Block }
import ./field { Field }
import ./table { Table, mark }

pub data Layout {
  metrics: BlockLayout,
  classes: BlockLayout,
  pairs: BlockLayout,
  // This has a row for each run, and is none if the font has no mappings and no fallback.
  characters: BlockLayout? = none,
  fallback: Size? = none,
}

pub data BlockLayout {
  // The rows are `bytes[start..end]`.
  start: Size,
  end: Size,
  row_count: Size,
  // In bits.
  row_width: Int,
  columns: List<Column>,
}

// A field takes `field.width()` bits, starting `offset` bits into each row.
pub data Column { field: Field, offset: Int }

pub fn of(table: Table) -> Layout {
  claim result.describes(table)

  metrics = of_block(table.metrics, mark.size)
  classes = of_block(table.classes, metrics.end)
  pairs = of_block(table.pairs, classes.end)
  map = table.map else return Layout { metrics, classes, pairs }
  Layout {
    metrics,
    classes,
    pairs,
    characters: of_block(map.runs, pairs.end),
    fallback: map.fallback,
  }
}

fn of_block(block: Block, header_start: Size) -> BlockLayout {
  require header_start <= 1 << 52

  claim result.describes(block, header_start)

  // No list of bytes is longer than 2^48.
  claim result.end <= header_start + (1 << 49)

  start = header_start + block.header_size()
  BlockLayout {
    start,
    end: start + block.bits.size,
    row_count: block.row_count,
    row_width: block.offsets[block.fields.size],
    columns: List.filled_by(block.fields.size, i => Column {
      field: block.fields[i],
      offset: block.offsets[i],
    }),
  }
}

// Whether each position is that of the same thing in the table's encoding.
internal spec fn Layout.describes(self, table: Table) -> Bool {
  @metrics.describes(table.metrics, mark.size)
    and @classes.describes(table.classes, @metrics.end)
    and @pairs.describes(table.pairs, @classes.end)
    and if table.map is some(map) {
      @characters is some(runs)
        and runs.describes(map.runs, @pairs.end)
        and @fallback == map.fallback
    } else {
      @characters is none and @fallback is none
    }
}

internal spec fn BlockLayout.describes(self, block: Block, header_start: Int) -> Bool {
  @end == header_start + block.encoding().size
    and @start == @end - block.bits.size
    and @row_count == block.row_count
    and @row_width == block.offsets[block.fields.size]
    and @columns.size == block.fields.size
    and every i, column in @columns {
      column.field == block.fields[i] and column.offset == block.offsets[i]
    }
}

Layout is Shown {
  fn text(self) -> Text {
    var text = "metrics: {@metrics}\nclasses: {@classes}\npairs: {@pairs}"
    if @characters is some(runs) { text.add("\ncharacters: {runs}") }
    if @fallback is some(glyph) { text.add("\nfallback: glyph {glyph}") }
    text
  }
}

BlockLayout is Shown {
  fn text(self) -> Text {
    rows = @row_count.with_noun("row", "rows")
    var text = "{rows} of {@row_width.with_noun("bit", "bits")}, in bytes {@start}..{@end}"
    for Column { field, offset } in @columns {
      width = field.width().with_noun("bit", "bits")
      text.add("\n  {field.name}: {field.low} to {field.high}, {width} at bit {offset}")
    }

    text
  }
}
