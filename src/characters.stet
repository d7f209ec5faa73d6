// Folds a font's mappings from characters to glyphs into runs.

must only panic explicitly

// Gives a character a glyph. Both are plain numbers, as they'd come from a font's source file.
pub data Mapping { code_point: Int, glyph: Int }

Mapping is Ordered

// `length` consecutive code points, from `code_point`, that have consecutive glyphs, from `glyph`.
pub data Run { code_point: Int, length: Int, glyph: Int }

// Returns as few runs as can hold the mappings, in order.
pub fn runs_of(mappings: [Mapping], glyph_count: Size) -> List<Run> {
  proved require are_valid(mappings, glyph_count)

  claim are_apart(result) and every run in result { run.is_valid(glyph_count) }
  claim every mapping: Mapping { mappings.has(mapping) == is_covered(mapping, result) }

  var sorted = copy mappings
  sorted.sort()
  sorted.dedup()
  prove every given: Mapping { sorted.has(given) == mappings.has(given) }
  prove are_valid(sorted, glyph_count)

  var runs = List<Run>()
  for done, mapping in sorted {
    invariant are_apart(runs) and every run in runs { run.is_valid(glyph_count) }

    // The runs have just the mappings so far, and end with the latest.
    invariant every given: Mapping { sorted[..done].has(given) == is_covered(given, runs) }
    invariant every run in runs {
      done > 0 and run.code_point + run.length <= sorted[done - 1].code_point + 1
    }

    if runs.last() is some(last)
        and mapping.code_point == last.code_point + last.length
        and mapping.glyph == last.glyph + last.length {
      runs[runs.size - 1].length += 1
    } else {
      runs.push(Run { code_point: mapping.code_point, length: 1, glyph: mapping.glyph })
    }
  }

  runs
}

pub fn is_character(code_point: Int) -> Bool {
  claim result == are_characters(code_point, code_point)

  count_from(code_point) > 0
}

// Returns how many consecutive numbers are characters, starting with this one.
pub fn count_from(first: Int) -> Size {
  claim every last: Int {
    if first <= last { (last < first + result) == are_characters(first, last) }
  }

  match first {
    0..=0xd7ff => 0xd800 - first
    0xe000..=0x10_ffff => 0x11_0000 - first
    else => 0
  }
}

// The glyph that a list of mappings gives a code point.
pub spec fn glyph_in(mappings: [Mapping], code_point: Int) -> Int? {
  mappings[try mappings.find_where(mapping => mapping.code_point == code_point)].glyph
}

// Whether the run has at least one code point, and only has characters and known glyphs.
pub spec fn Run.is_valid(self, glyph_count: Int) -> Bool {
  @length >= 1
    and are_characters(@code_point, @code_point + @length - 1)
    and 0 <= @glyph <= glyph_count - @length
}

// Whether each number from `first` to `last` is a character.
pub spec fn are_characters(first: Int, last: Int) -> Bool {
  (0 <= first and last <= 55_295) or (57_344 <= first and last <= 1_114_111)
}

// Whether the mappings are of characters, name known glyphs, and give no character two of them.
pub spec fn are_valid(mappings: [Mapping], glyph_count: Int) -> Bool {
  (every mapping in mappings { are_characters(mapping.code_point, mapping.code_point) })
    and (every mapping in mappings { 0 <= mapping.glyph < glyph_count })
    and are_consistent(mappings)
}

pub spec fn is_fallback(fallback: Int?, glyph_count: Int) -> Bool {
  if fallback is some(glyph) { 0 <= glyph < glyph_count } else { true }
}

pub spec fn are_consistent(mappings: [Mapping]) -> Bool {
  every a in mappings {
    every b in mappings {
      if a.code_point == b.code_point { a.glyph == b.glyph }
    }
  }
}

pub spec fn is_covered(mapping: Mapping, runs: [Run]) -> Bool {
  any run in runs {
    run.code_point <= mapping.code_point < run.code_point + run.length
      and mapping.glyph - run.glyph == mapping.code_point - run.code_point
  }
}

// Whether the runs are in order, don't overlap, and none just carries on from an earlier one.
pub spec fn are_apart(runs: [Run]) -> Bool {
  every j in 0..runs.size {
    every i in 0..j {
      runs[i].code_point + runs[i].length <= runs[j].code_point
        and (runs[i].code_point + runs[i].length != runs[j].code_point
          or runs[i].glyph + runs[i].length != runs[j].glyph)
    }
  }
}
