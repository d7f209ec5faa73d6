// A block is a list of rows that all have the same fields. Each value takes its field's width, and
// there are no gaps between values or rows, so any one can be read without unpacking the rest.

must only panic explicitly

part block_bytes

import cursor { Cursor }
import leb128
import cursor/low_bits { Writer, number_at }
import ./codes
import ./damage { Damaged }
import ./field { Field }

pub type Block {
  pub readonly fields: List<Field>,
  // Where each field starts in a row, in bits, and then where the row ends.
  pub readonly offsets: List<Int>,
  pub readonly row_count: Size,
  pub readonly bits: List<u8>,
}
  claim are_offsets(@offsets, @fields)
  claim @bits.size == (@row_count * @offsets[@fields.size] + 7) / 8
  claim is_in_range(@fields, @offsets, @row_count, @bits)

pub fn Block.pack(take fields: List<Field>, rows: [List<Int>]) -> Block {
  proved require every row in rows { fits(row, fields) }

  claim result.fields == old fields and result.row_count == rows.size and result.ends_in_zeros()
  claim every row in 0..rows.size {
    every column in 0..result.fields.size { result.value(row, column) == rows[row][column] }
  }

  offsets = offsets_of(fields)
  var writer = Writer.new()
  for done, row in rows {
    invariant writer.position() == done * offsets[fields.size]

    // Each row so far is in its place, and writing another leaves it alone.
    invariant every i in 0..done {
      has_row(writer, i * offsets[fields.size], fields, offsets, rows[i])
    }

    spec before = writer
    put_row(edit writer, fields, proof_only(offsets), row)
    prove every i in 0..done {
      has_row(writer, i * offsets[fields.size], fields, offsets, rows[i])
    } by {
      row_is_kept(before, writer, i * offsets[fields.size], fields, offsets, rows[i])
    }
  }

  spec written = writer
  bits = codes.finish(writer)
  prove every row in 0..rows.size {
    every column in 0..fields.size {
      value_at(fields, offsets, bits, row, column) == rows[row][column]
    }
  } by {
    codes.number_reads_back(
      bits,
      written,
      row * offsets[fields.size] + offsets[column],
      fields[column].width(),
    )
  }

  Block { fields, offsets, row_count: rows.size, bits }
}

fn put_row(edit writer: Writer, fields: [Field], offsets: ProofOnly<List<Int>>, row: [Int]) {
  proved require fits(row, fields) and are_offsets(offsets, fields)

  spec start = (old writer).position()

  claim writer.extends(old writer) and writer.position() == start + offsets[fields.size]
  claim has_row(writer, start, fields, offsets, row)

  for column, field in fields {
    invariant writer.extends(old writer) and writer.position() == start + offsets[column]

    // Each value so far is in its place.
    invariant every i in 0..column {
      writer.number_at(start + offsets[i], fields[i].width()) == row[i] - fields[i].low
    }

    spec before = writer
    codes.put(edit writer, field.code_of(row[column]), field.width())
    prove every i in 0..column {
      writer.number_at(start + offsets[i], fields[i].width()) == row[i] - fields[i].low
    } by {
      codes.number_is_kept(before, writer, start + offsets[i], fields[i].width())
    }
  }
}

pub fn Block.get(self, row: Int, column: Int) -> Int {
  require 0 <= row < @row_count, 0 <= column < @fields.size

  claim result == @value(row, column)
  claim @fields[column].holds(result)

  read_value(@fields, @offsets, @bits, row, column) else panic("a block's values are in range")
}

// Returns none if the bits there stand for a value above the field's range.
fn read_value(fields: [Field], offsets: [Int], bits: [u8], row: Int, column: Int) -> Int? {
  proved require are_offsets(offsets, fields) and 0 <= column < fields.size
  proved require 0 <= row and (row + 1) * offsets[fields.size] <= 8 * bits.size

  spec value = value_at(fields, offsets, bits, row, column)

  claim if result is some(found) {
    found == value <= fields[column].high
  } else {
    value > fields[column].high
  }

  position = row * offsets[fields.size] + offsets[column]
  fields[column].value_of(codes.get(bits, position, fields[column].width()))
}

pub fn offsets_of(fields: [Field]) -> List<Int> {
  claim are_offsets(result, fields)

  var offsets: List<Int> = [0]
  for done, field in fields {
    invariant are_offsets(offsets, fields[..done]) and offsets[done] <= 64 * done

    offsets.push(offsets[done] + field.width())
  }

  offsets
}

// Whether a row has a value in range for each field.
pub spec fn fits(row: [Int], fields: [Field]) -> Bool {
  row.size == fields.size
    and every i in 0..fields.size { fields[i].low <= row[i] <= fields[i].high }
}

// Whether each field starts just where the one before it ends.
pub spec fn are_offsets(offsets: [Int], fields: [Field]) -> Bool {
  offsets.size == fields.size + 1
    and offsets[0] == 0
    and (every i in 0..fields.size { offsets[i + 1] == offsets[i] + fields[i].width() })
    and every j in 0..offsets.size {
      every i in 0..j { offsets[i] <= offsets[j] }
    }
}

pub spec fn Block.value(self, row: Int, column: Int) -> Int {
  value_at(@fields, @offsets, @bits, row, column)
}

// Whether the bits that fill the last byte are 0. A reader doesn't look at them.
pub spec fn Block.ends_in_zeros(self) -> Bool {
  every i in @row_count * @offsets[@fields.size]..8 * @bits.size { low_bits.bit_at(@bits, i) == 0 }
}

// This is the format's definition of a value.
spec fn value_at(fields: [Field], offsets: [Int], bits: [u8], row: Int, column: Int) -> Int {
  if not (0 <= column < fields.size < offsets.size) { return 0 }
  position = row * offsets[fields.size] + offsets[column]
  fields[column].low + number_at(bits, position, fields[column].width())
}

spec fn is_in_range(fields: [Field], offsets: [Int], row_count: Int, bits: [u8]) -> Bool {
  every column in 0..fields.size {
    every row in 0..row_count {
      value_at(fields, offsets, bits, row, column) <= fields[column].high
    }
  }
}

spec fn has_row(writer: Writer, start: Int, fields: [Field], offsets: [Int], row: [Int]) -> Bool {
  row.size == fields.size < offsets.size and every i in 0..fields.size {
    writer.number_at(start + offsets[i], fields[i].width()) == row[i] - fields[i].low
  }
}

proof fn row_is_kept(
  before: Writer,
  after: Writer,
  start: Int,
  fields: [Field],
  offsets: [Int],
  row: [Int],
) {
  require are_offsets(offsets, fields), has_row(before, start, fields, offsets, row)
  require after.extends(before), 0 <= start, start + offsets[fields.size] <= before.position()

  claim has_row(after, start, fields, offsets, row)

  prove every i in 0..fields.size {
    after.number_at(start + offsets[i], fields[i].width()) == row[i] - fields[i].low
  } by {
    codes.number_is_kept(before, after, start + offsets[i], fields[i].width())
  }
}
