// Laws for two sample records. Code that goes through a type's parts can only be proved for a
// particular type.

part of proved

const em = 1000

pub type Coordinate = Int where -500 <= it <= 1500
pub type Units = distinct Int where -em < it < em

pub data Bounds { x_min: Coordinate, x_max: Coordinate } where x_min <= x_max

// This record has a part of each kind, and a range in each form that README.md lists.
pub data Sample {
  advance: u16,
  bearing: i8,
  is_mark: Bool,
  bounds: Bounds,
  y_min: i16,
  y_max: i16,
  slant: i32,
  anchor: (u8, Units),
  code: u32,
} where advance <= 2000, -250 <= y_min < y_max <= 900, slant.abs() <= 45 and bounds.x_max <= 1400

// No range is cut short, and no value is lost on its way to a row and back.
pub proof fn a_record_comes_back(glyph: Sample) {
  claim fits(metrics.to_row(glyph), metrics.fields<Sample>)
  claim metrics.from_row<Sample>(metrics.to_row(glyph)) == glyph
  claim rules.broken_by<Sample>(metrics.to_row(glyph)) is none
}

// Nothing is clipped or changed as a row becomes a record.
pub proof fn a_row_comes_back(row: [Int]) {
  require fits(row, metrics.fields<Sample>)

  claim if metrics.from_row<Sample>(row) returns glyph { metrics.to_row(glyph) == row }
}

// A record has met its type's conditions already, so only its pairs and its map can get a font
// refused. That can only be proved for a particular type, so it isn't on `pack`, whose claims are
// for any type.
fn pack_records<G: Metrics>(
  glyphs: [G],
  pairs: [Pair],
  mappings: [Mapping],
  fallback: Int?,
) -> glyphpack.Packed {
  claim succeeds == packing.are_acceptable(pairs, mappings, fallback, glyphs.size)
  claim if fails glyphpack.Refusals { all } {
    every found in all { found is not :broken_rule(_, _, _) }
  }

  prove every glyph in glyphs { fits(metrics.to_row(glyph), metrics.fields<G>) }

  glyphpack.pack(glyphs, pairs, mappings, fallback)
}

// This and `pack_scaled` have no callers. They're here so that `pack_records` is proved for a type.
pub fn pack_sample(
  glyphs: [Sample],
  pairs: [Pair],
  mappings: [Mapping],
  fallback: Int?,
) -> glyphpack.Packed {
  claim succeeds == packing.are_acceptable(pairs, mappings, fallback, glyphs.size)

  pack_records(glyphs, pairs, mappings, fallback)
}

// Unlike a record's, these rows may have any numbers. One that's accepted is just what some record
// would give, so nothing is clipped.
pub fn pack_sample_rows(
  rows: [List<Int>],
  pairs: [Pair],
  mappings: [Mapping],
  fallback: Int?,
) -> glyphpack.Packed {
  claim if succeeds {
    every row in rows {
      metrics.from_row<Sample>(row) returns glyph and metrics.to_row(glyph) == row
    }
  }

  prove every row in rows {
    if fits(row, metrics.fields<Sample>) and metrics.from_row<Sample>(row) returns glyph {
      metrics.to_row(glyph) == row
    }
  } by {
    a_row_comes_back(row)
  }

  glyphpack.pack_rows<Sample>(rows, pairs, mappings, fallback)
}

// This is the whole trip, by the calls that a user makes.
pub proof fn glyphs_come_back(
  glyphs: [Sample],
  pairs: [Pair],
  mappings: [Mapping],
  fallback: Int?,
  id: Int,
) {
  claim if glyphpack.pack(glyphs, pairs, mappings, fallback) returns packed {
    Font<Sample>.open(packed.bytes) returns font
      and if font.glyph(id) returns found { found == glyphs.get(id) }
  }

  if glyphpack.pack(glyphs, pairs, mappings, fallback) returns packed
      and Table.decode(packed.bytes) returns table {
    table_has_samples(table, glyphs)
  }
}

proof fn table_has_samples(table: Table, glyphs: [Sample]) {
  require table.has_rows(metrics.fields<Sample>, metrics.to_rows(glyphs))

  claim has_samples(table, glyphs)

  rows = metrics.to_rows(glyphs)
  prove every i, glyph in glyphs {
    metrics.from_row<Sample>(rows[i]) == glyph and rules.broken_by<Sample>(rows[i]) is none
  } by {
    a_record_comes_back(glyph)
  }

  table_has_glyphs<Sample>(table, rows)
}

spec fn has_samples(table: Table, glyphs: [Sample]) -> Bool {
  rules.is_table_of<Sample>(table)
    and table.metrics.row_count == glyphs.size
    and every id, glyph in glyphs {
      table.row(id) is some(row) and metrics.from_row<Sample>(row) returns built and built == glyph
    }
}

// A generic function's guards are only proved for the types that it's called with.
pub fn read_sample(bytes: [u8], id: Int) -> Sample? {
  claim never panics
  claim terminates

  open_sample(bytes).glyph(id)
}

// Opening checks each glyph. With the last claim here, the prover sees that building one again
// can't panic.
fn open_sample(bytes: [u8]) -> Font<Sample> {
  claim never panics
  claim terminates
  claim if succeeds {
    result.stored_table().metrics.fields == metrics.fields<Sample>
      and are_in_order(result.stored_table())
  }

  font = Font<Sample>.open(bytes)
  proof samples_are_in_order(font.stored_table())
  font
}

proof fn samples_are_in_order(table: Table) {
  require rules.is_table_of<Sample>(table)

  claim are_in_order(table)
}

// Whether each row has `x_min <= x_max` and `y_min < y_max`, which its ranges don't ensure.
spec fn are_in_order(table: Table) -> Bool {
  every id in 0..table.metrics.row_count {
    table.metrics.value(id, 3) <= table.metrics.value(id, 4)
      and table.metrics.value(id, 5) < table.metrics.value(id, 6)
  }
}

pub fn correct_sample(bytes: [u8], corrections: [Pair]) -> glyphpack.Packed {
  claim never panics
  claim terminates

  Font<Sample>.open(bytes).correct(corrections)
}

// This record has a line, private fields, and a rule on a field that has a default.
pub type Scaled { advance: u16, bearing: u16, room: u16 = 1000 } where advance + bearing <= room

pub Scaled is Metrics { may read, build }

pub proof fn scaled_glyphs_open(
  glyphs: [Scaled],
  pairs: [Pair],
  mappings: [Mapping],
  fallback: Int?,
) {
  claim if glyphpack.pack(glyphs, pairs, mappings, fallback) returns packed {
    Font<Scaled>.open(packed.bytes) succeeds
  }

  packed_glyphs_open<Scaled>(glyphs, pairs, mappings, fallback)
}

// `pack` accepts every value of this record too.
pub fn pack_scaled(
  glyphs: [Scaled],
  pairs: [Pair],
  mappings: [Mapping],
  fallback: Int?,
) -> glyphpack.Packed {
  claim succeeds == packing.are_acceptable(pairs, mappings, fallback, glyphs.size)

  pack_records(glyphs, pairs, mappings, fallback)
}
