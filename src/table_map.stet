// A table's map from characters to glyphs.

part of table

const code_point_column = 0
const length_column = 1
const glyph_column = 2

pub data CharacterMap { runs: Block, fallback: Size? }

fn pack_map(mappings: [Mapping], fallback: Int?, glyph_count: Size) -> CharacterMap? {
  proved require characters.are_valid(mappings, glyph_count)
  proved require characters.is_fallback(fallback, glyph_count)

  claim (result is none) == (mappings.is_empty() and fallback is none)
  claim if result is some(map) {
    map.is_valid(glyph_count)
      and map.is_compact()
      and map.is_standard()
      and map.fallback == fallback
  }

  claim if result is some(map) {
    every code_point: Int {
      run_glyph(map.runs, code_point) == glyph_in(mappings, code_point)
    }
  }

  if mappings.is_empty() and fallback is none { return none }
  runs = characters.runs_of(mappings, glyph_count)
  rows = runs.map(run => [run.code_point, run.length, run.glyph].list())
  fields = [
    tightest("code_point", rows, code_point_column),
    tightest("length", rows, length_column),
    tightest("glyph", rows, glyph_column),
  ]

  block = Block.pack(fields, rows)
  proof ends_are_stored(block, rows)
  proof runs_are_stored(block, runs, glyph_count)
  prove every code_point: Int {
    run_glyph(block, code_point) == glyph_in(mappings, code_point)
  } by {
    glyph_is_stored(block, runs, mappings, glyph_count, code_point)
  }

  CharacterMap { runs: block, fallback }
}

// Returns none if the character isn't mapped, even if there's a fallback.
pub fn Table.glyph_id(self, character: Char) -> Int? {
  claim never panics
  claim terminates
  claim result == @stored_glyph(Int(character))
  claim if result is some(glyph) { 0 <= glyph < @metrics.row_count }

  map = try @map
  search_runs(map.runs, Int(character), proof_only(@metrics.row_count))
}

pub fn Table.fallback(self) -> Size? { (try @map).fallback }

fn search_runs(runs: Block, code_point: Size, glyph_count: ProofOnly<Size>) -> Int? {
  proved require are_runs(runs, glyph_count)

  claim result == run_glyph(runs, code_point)
  claim if result is some(glyph) { 0 <= glyph < glyph_count }

  var low = 0, high = Int(runs.row_count)
  while low < high {
    invariant every row in 0..runs.row_count {
      not covers(runs, row, code_point) or low <= row < high
    }

    decreases high - low

    middle = (low + high) / 2
    offset = code_point - runs.get(middle, code_point_column)
    if offset < 0 {
      high = middle
    } else if offset >= runs.get(middle, length_column) {
      low = middle + 1
    } else {
      proof run_gives_glyph(runs, glyph_count, middle, code_point)
      return runs.get(middle, glyph_column) + offset
    }
  }

  none
}

fn check_map(map: CharacterMap, glyph_count: Size) {
  claim succeeds == map.is_valid(glyph_count)

  runs = map.runs
  if runs.fields.size != 3 { fail Damaged.wrong_shape }

  // Each run has to start past the one before it. So rows that take no bits, of which a few bytes
  // could ask for any number, fail at the second.
  var next = 0
  for row in 0..runs.row_count {
    invariant every i in 0..row { is_run(runs, i, glyph_count) and run_end(runs, i) <= next }
    invariant next == if row == 0 { 0 } else { run_end(runs, row - 1) }

    length = runs.get(row, length_column)
    if length < 1 { fail Damaged.out_of_range("length") }
    first = runs.get(row, code_point_column)
    if first < next or length > characters.count_from(first) {
      fail Damaged.out_of_range("code_point")
    }

    if not (0 <= runs.get(row, glyph_column) <= glyph_count - length) {
      fail Damaged.out_of_range("glyph")
    }

    next = first + length
  }

  if map.fallback is some(glyph) and glyph >= glyph_count { fail Damaged.out_of_range("fallback") }
}

// Whether each character has the glyph that the mappings give it, or else none.
pub spec fn Table.has_map(self, mappings: [Mapping], fallback: Int?) -> Bool {
  (@map is none) == (mappings.is_empty() and fallback is none)
    and (if @map is some(map) { map.fallback == fallback })
    and every code_point: Int { @stored_glyph(code_point) == glyph_in(mappings, code_point) }
}

pub spec fn Table.stored_glyph(self, code_point: Int) -> Int? {
  if @map is some(map) { run_glyph(map.runs, code_point) } else { none }
}

spec fn run_glyph(runs: Block, code_point: Int) -> Int? {
  row = try range_list(0, runs.row_count).find_where(row => covers(runs, row, code_point))
  runs.value(row, glyph_column) + code_point - runs.value(row, code_point_column)
}

spec fn covers(runs: Block, row: Int, code_point: Int) -> Bool {
  runs.value(row, code_point_column) <= code_point < run_end(runs, row)
}

spec fn run_end(runs: Block, row: Int) -> Int {
  runs.value(row, code_point_column) + runs.value(row, length_column)
}

spec fn CharacterMap.is_valid(self, glyph_count: Int) -> Bool {
  are_runs(@runs, glyph_count) and if @fallback is some(glyph) { glyph < glyph_count }
}

// Whether the rows are in order, don't overlap, and only have characters and known glyphs.
spec fn are_runs(runs: Block, glyph_count: Int) -> Bool {
  runs.fields.size == 3 and every row in 0..runs.row_count { is_run(runs, row, glyph_count) }
}

spec fn is_run(runs: Block, row: Int, glyph_count: Int) -> Bool {
  runs.value(row, length_column) >= 1
    and characters.are_characters(runs.value(row, code_point_column), run_end(runs, row) - 1)
    and 0 <= runs.value(row, glyph_column) <= glyph_count - runs.value(row, length_column)
    and every earlier in 0..row { run_end(runs, earlier) <= runs.value(row, code_point_column) }
}

// Whether no two runs could be one, and no range is wider than its values need.
spec fn CharacterMap.is_compact(self) -> Bool { is_tight(@runs) and are_fewest(@runs) }

spec fn are_fewest(runs: Block) -> Bool {
  every j in 0..runs.row_count {
    every i in 0..j {
      run_end(runs, i) != runs.value(j, code_point_column)
        or runs.value(i, glyph_column) + runs.value(i, length_column) != runs.value(j, glyph_column)
    }
  }
}

spec fn CharacterMap.is_standard(self) -> Bool {
  @runs.fields.size == 3
    and @runs.fields[0].name == "code_point"
    and @runs.fields[1].name == "length"
    and @runs.fields[2].name == "glyph"
    and @runs.ends_in_zeros()
}

spec fn has_runs(block: Block, runs: [Run]) -> Bool {
  block.fields.size == 3 and block.row_count == runs.size and every row, run in runs {
    block.value(row, code_point_column) == run.code_point
      and block.value(row, length_column) == run.length
      and block.value(row, glyph_column) == run.glyph
  }
}

proof fn runs_are_stored(block: Block, runs: [Run], glyph_count: Int) {
  require has_runs(block, runs), characters.are_apart(runs)
  require every run in runs { run.is_valid(glyph_count) }

  claim are_runs(block, glyph_count) and are_fewest(block)
}

proof fn run_gives_glyph(runs: Block, glyph_count: Int, row: Int, code_point: Int) {
  require are_runs(runs, glyph_count), 0 <= row < runs.row_count, covers(runs, row, code_point)

  claim run_glyph(runs, code_point)
    == runs.value(row, glyph_column) + code_point - runs.value(row, code_point_column)

  prove range_list(0, runs.row_count)[row] == row
}

proof fn glyph_is_stored(
  block: Block,
  runs: [Run],
  mappings: [Mapping],
  glyph_count: Size,
  code_point: Int,
) {
  require has_runs(block, runs), are_runs(block, glyph_count), characters.are_consistent(mappings)
  require every mapping: Mapping {
    mappings.has(mapping) == characters.is_covered(mapping, runs)
  }

  claim run_glyph(block, code_point) == glyph_in(mappings, code_point)

  prove every row in 0..runs.size {
    if covers(block, row, code_point) {
      run_glyph(block, code_point) == glyph_in(mappings, code_point)
    }
  } by {
    glyph = runs[row].glyph + code_point - runs[row].code_point
    prove characters.is_covered(Mapping { code_point, glyph }, runs)
  }
}
