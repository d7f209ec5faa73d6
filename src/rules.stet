// Finds the rows whose values are each in range, but together break a condition of the glyph's
// type.

must only panic explicitly

import ./block { fits }
import ./metrics { BrokenRule, Metrics, fields }
import ./refusal { Refusal }
import ./table { Table }

// Returns the first condition that the row breaks, if any. It has to fit the type's fields.
pub fn broken_by<G: Metrics>(row: [Int]) -> BrokenRule? {
  claim (result is none) == (metrics.from_row<G>(row) returns _)

  _ = metrics.from_row<G>(row) catch broken { return broken }
  none
}

pub fn refusals<G: Metrics>(rows: [List<Int>]) -> List<Refusal> {
  claim are_reported<G>(result, rows) and refusal.are_in_order(result)
  claim every found in result { found is :broken_rule(_, _, _) }

  var all = List<Refusal>()
  for glyph, row in rows {
    invariant every found in all {
      found is :broken_rule(id, field, rule) and id < glyph and breaks<G>(rows[id], field, rule)
    }

    // A row that doesn't fit can't be built, and packing refuses it.
    if not refusal.of_row(glyph, row, fields<G>).is_empty() { continue }
    if broken_by<G>(row) is some(broken) {
      all.push(:broken_rule(glyph, broken.field, broken.rule))
    }
  }

  all
}

// The table has to have the type's fields.
pub fn first_broken_glyph<G: Metrics>(table: Table) -> Size? {
  claim (result is none) == are_glyphs<G>(table)
  claim if result is some(glyph) {
    glyph < table.metrics.row_count and not is_glyph<G>(table, glyph)
  }

  // If the rows take no bits, they're all the same, and a few bytes could ask for any number of
  // them.
  count = table.metrics.row_count
  for glyph in 0..(if table.metrics.bits.is_empty() { min(count, 1) } else { count }) {
    row = table.row(glyph) else never
    if broken_by<G>(row) is not none { return glyph }
  }

  prove if table.metrics.bits.is_empty() {
    every id in 0..count { table.row(id) == table.row(0) }
  }

  none
}

// Whether the table has the type's fields, and each of its glyphs meets the type's conditions.
pub spec fn is_table_of<G: Metrics>(table: Table) -> Bool {
  table.metrics.fields == fields<G> and are_glyphs<G>(table)
}

spec fn are_glyphs<G: Metrics>(table: Table) -> Bool {
  every id in 0..table.metrics.row_count { is_glyph<G>(table, id) }
}

spec fn is_glyph<G: Metrics>(table: Table, id: Size) -> Bool {
  table.row(id) is some(row) and broken_by<G>(row) is none
}

// Whether the broken rules in the list are just those that the rows have.
pub spec fn are_reported<G: Metrics>(all: [Refusal], rows: [List<Int>]) -> Bool {
  (every glyph, row in rows { is_reported<G>(all, glyph, row) }) and every found in all {
    if found is :broken_rule(glyph, field, rule) {
      glyph < rows.size and breaks<G>(rows[glyph], field, rule)
    }
  }
}

spec fn is_reported<G: Metrics>(all: [Refusal], glyph: Size, row: [Int]) -> Bool {
  if fits(row, fields<G>) and broken_by<G>(row) is some(broken) {
    all.has(:broken_rule(glyph, broken.field, broken.rule))
  } else {
    true
  }
}

spec fn breaks<G: Metrics>(row: [Int], field: Str, rule: Str) -> Bool {
  fits(row, fields<G>)
    and broken_by<G>(row) is some(broken)
    and broken.field == field
    and broken.rule == rule
}
