// A block as bytes, in the form that FORMAT.md gives.
//
// Each piece has a spec function that gives its bytes. Its writer claims to append those, and its
// reader claims that if they come next, it returns the same value and moves past them.

part of block

pub spec fn Block.encoding(self) -> List<u8> {
  fields_encoding(@fields) + leb128.encoding(@row_count) + @bits
}

pub fn Block.write(self, edit out: List<u8>) {
  claim out == old out + @encoding()

  write_fields(edit out, @fields)
  leb128.put(edit out, u64(@row_count))
  out.extend(@bits)
}

// Returns how many bytes come before the rows.
pub fn Block.header_size(self) -> Size {
  claim result + @bits.size == @encoding().size and result <= 1 << 48

  var header = List<u8>()
  write_fields(edit header, @fields)
  leb128.put(edit header, u64(@row_count))
  header.size
}

pub fn Block.read(edit input: Cursor) -> Block {
  claim every block: Block {
    if (old input.rest).starts_with(block.encoding()) {
      succeeds and result == block and old input.rest == block.encoding() + input.rest
    }
  }

  fields = read_fields(edit input)
  row_count = read_count(edit input)
  read_rows(edit input, fields, row_count)
}

fn read_rows(edit input: Cursor, take fields: List<Field>, row_count: Size) -> Block {
  claim every block: Block {
    if block.fields == old fields
        and block.row_count == row_count
        and (old input.rest).starts_with(block.bits) {
      succeeds and result == block and old input.rest == block.bits + input.rest
    }
  }

  offsets = offsets_of(fields)
  prove every block: Block {
    if block.fields == fields { block.offsets == offsets }
  } by {
    offsets_are_unique(block.offsets, offsets, fields)
  }

  byte_count = (i128(row_count) * offsets[fields.size] + 7) / 8
  if byte_count > input.remaining() { fail Damaged.truncated(input.position()) }
  bits = input.bytes(Int(byte_count))
  check_ranges(fields, offsets, row_count, bits)
  Block { fields, offsets, row_count, bits }
}

proof fn offsets_are_unique(a: [Int], b: [Int], fields: [Field]) {
  require are_offsets(a, fields), are_offsets(b, fields)

  claim a == b

  prove every i in 0..a.size { a[i] == b[i] }
}

fn read_count(edit input: Cursor) -> Size {
  claim every count: Size {
    if (old input.rest).starts_with(leb128.encoding(count)) {
      succeeds and result == count and old input.rest == leb128.encoding(count) + input.rest
    }
  }

  input.varint_size()
}

// A field's bits may have room for more values than its range has.
fn check_ranges(fields: [Field], offsets: [Int], row_count: Size, bits: [u8]) {
  proved require are_offsets(offsets, fields) and row_count * offsets[fields.size] <= 8 * bits.size

  claim succeeds == is_in_range(fields, offsets, row_count, bits)

  for column, field in fields {
    // Rows of such fields take no room, so a few bytes could ask for any number of them.
    if field.width() == 0 { continue }
    for row in 0..row_count {
      if read_value(fields, offsets, bits, row, column) is none {
        fail Damaged.out_of_range(field.name)
      }
    }
  }
}

spec fn fields_encoding(fields: [Field]) -> List<u8> {
  leb128.encoding(fields.size) + fields.flat_map(field_encoding)
}

fn write_fields(edit out: List<u8>, fields: [Field]) {
  claim out == old out + fields_encoding(fields)

  leb128.put(edit out, u64(fields.size))
  for done, field in fields {
    invariant out
      == old out + leb128.encoding(fields.size) + fields[..done].flat_map(field_encoding)

    write_field(edit out, field)
  }
}

fn read_fields(edit input: Cursor) -> List<Field> {
  claim every fields: List<Field> {
    if (old input.rest).starts_with(fields_encoding(fields)) {
      succeeds and result == fields and old input.rest == fields_encoding(fields) + input.rest
    }
  }

  count = read_count(edit input)
  var found = List<Field>()
  for done in 0..count {
    invariant every fields: List<Field> {
      if (old input.rest).starts_with(fields_encoding(fields)) {
        count == fields.size
          and found == fields[..done]
          and old input.rest
            == leb128.encoding(count) + fields[..done].flat_map(field_encoding) + input.rest
      }
    }

    found.push(read_field(edit input))
  }

  found
}

pub spec fn field_encoding(field: Field) -> List<u8> {
  leb128.encoding(field.name.size)
    + field.name.bytes
    + leb128.signed_encoding(field.low)
    + leb128.signed_encoding(field.high)
}

fn write_field(edit out: List<u8>, field: Field) {
  claim out == old out + field_encoding(field)

  cursor.put_length_prefixed(edit out, field.name.bytes)
  leb128.put_signed(edit out, field.low)
  leb128.put_signed(edit out, field.high)
}

fn read_field(edit input: Cursor) -> Field {
  claim every field: Field {
    if (old input.rest).starts_with(field_encoding(field)) {
      succeeds and result == field and old input.rest == field_encoding(field) + input.rest
    }
  }

  start = input.position()
  name = copy (input.length_prefixed().utf8() else fail Damaged.bad_header(start))
  low = input.signed_varint()
  high = input.signed_varint()
  if low > high { fail Damaged.bad_header(start) }
  Field { name, low, high }
}
