// What a font's refusals have to be: true, complete and in order. Only claims use these.

part of refusal

// Whether the list is right in all but its broken rules, which only the glyph's type can judge.
pub spec fn is_report(
  all: [Refusal],
  fields: [Field],
  rows: [List<Int>],
  pairs: [Pair],
  mappings: [Mapping],
  fallback: Int?,
) -> Bool {
  are_in_order(all)
    and names_each_value(all, fields, rows)
    and names_each_size(all, fields, rows)
    and names_each_unknown(all, pairs, rows.size)
    and names_each_conflict(all, pairs)
    and names_each_map_fault(all, mappings, fallback, rows.size)
    and every refusal in all {
      refusal is :broken_rule(_, _, _)
        or is_true_of_rows(refusal, fields, rows)
        or is_true_of_pairs(refusal, pairs, rows.size)
        or is_true_of_map(refusal, mappings, fallback, rows.size)
    }
}

pub spec fn is_report_of_corrections(all: [Refusal], pairs: [Pair], glyph_count: Size) -> Bool {
  if glyph_count > 2_000_000 {
    all == [:too_many_glyphs(glyph_count, 2_000_000)]
  } else {
    are_in_order(all)
      and names_each_unknown(all, pairs, glyph_count)
      and names_each_conflict(all, pairs)
      and every refusal in all { is_true_of_pairs(refusal, pairs, glyph_count) }
  }
}

pub spec fn are_in_order(refusals: [Refusal]) -> Bool {
  every j in 0..refusals.size {
    every i in 0..j { place(refusals[i]) <= place(refusals[j]) }
  }
}

// Refusals go by their kind, and then by their glyph, pair or mapping.
pub spec fn place(refusal: Refusal) -> (Int, Int) {
  match refusal {
    :out_of_range(glyph, _, _) | :wrong_size(glyph, _, _) => (0, glyph)
    :broken_rule(glyph, _, _) => (1, glyph)
    :unknown_glyph(pair, _) => (2, pair)
    :conflict(pair, _) => (3, pair)
    :not_a_character(mapping, _) => (4, mapping)
    :unknown_mapped_glyph(mapping, _) => (5, mapping)
    :mapping_conflict(mapping, _) => (6, mapping)
    :unknown_fallback(_) => (7, 0)
    :too_many_glyphs(_, _) => (8, 0)
  }
}

pub spec fn is_true_of_rows(refusal: Refusal, fields: [Field], rows: [List<Int>]) -> Bool {
  (_, glyph) = place(refusal)
  0 <= glyph < rows.size and is_true_of_row(refusal, fields, rows[glyph])
}

pub spec fn is_true_of_row(refusal: Refusal, fields: [Field], row: [Int]) -> Bool {
  match refusal {
    :out_of_range(_, field, value) => row.size == fields.size
      and (value < field.low or value > field.high)
      and any i in 0..row.size { fields[i] == field and row[i] == value }
    :wrong_size(_, has, needs) => has == row.size and needs == fields.size and has != needs
    else => false
  }
}

pub spec fn is_true_of_pairs(refusal: Refusal, pairs: [Pair], glyph_count: Int) -> Bool {
  is_unknown_glyph(refusal, pairs, glyph_count)
    or (refusal is :conflict(at, earlier) and conflict(pairs, at, earlier))
}

spec fn is_unknown_glyph(refusal: Refusal, pairs: [Pair], glyph_count: Int) -> Bool {
  refusal is :unknown_glyph(at, glyph)
    and at < pairs.size
    and (glyph == pairs[at].left or glyph == pairs[at].right)
    and (glyph < 0 or glyph >= glyph_count)
}

// Whether `earlier` is the first pair that has the glyphs of `at`, and gives them another value.
spec fn conflict(pairs: [Pair], at: Int, earlier: Int) -> Bool {
  0 <= earlier < at < pairs.size
    and have_same_glyphs(pairs[earlier], pairs[at])
    and pairs[earlier].value != pairs[at].value
    and every i in 0..earlier { not have_same_glyphs(pairs[i], pairs[at]) }
}

spec fn have_same_glyphs(a: Pair, b: Pair) -> Bool { a.left == b.left and a.right == b.right }

// Whether each value that's outside its range is refused, with its glyph and its field.
pub spec fn names_each_value(refusals: [Refusal], fields: [Field], rows: [List<Int>]) -> Bool {
  every glyph, row in rows {
    row.size != fields.size or every i, field in fields {
      field.low <= row[i] <= field.high or refusals.has(:out_of_range(glyph, field, row[i]))
    }
  }
}

pub spec fn names_each_size(refusals: [Refusal], fields: [Field], rows: [List<Int>]) -> Bool {
  every glyph, row in rows {
    row.size == fields.size or refusals.has(:wrong_size(glyph, row.size, fields.size))
  }
}

pub spec fn names_each_unknown(refusals: [Refusal], pairs: [Pair], glyph_count: Int) -> Bool {
  every at, pair in pairs {
    (0 <= pair.left < glyph_count or refusals.has(:unknown_glyph(at, pair.left)))
      and (0 <= pair.right < glyph_count or refusals.has(:unknown_glyph(at, pair.right)))
  }
}

pub spec fn names_each_conflict(refusals: [Refusal], pairs: [Pair]) -> Bool {
  every at in 0..pairs.size {
    every earlier in 0..at {
      if conflict(pairs, at, earlier) { refusals.has(:conflict(at, earlier)) }
    }
  }
}

pub spec fn is_true_of_map(
  refusal: Refusal,
  mappings: [Mapping],
  fallback: Int?,
  glyph_count: Int,
) -> Bool {
  is_non_character(refusal, mappings)
    or is_unknown_mapped(refusal, mappings, glyph_count)
    or (refusal is :mapping_conflict(at, earlier) and mapping_conflict(mappings, at, earlier))
    or (refusal is :unknown_fallback(glyph)
      and fallback == glyph
      and (glyph < 0 or glyph >= glyph_count))
}

spec fn is_non_character(refusal: Refusal, mappings: [Mapping]) -> Bool {
  refusal is :not_a_character(at, code_point)
    and at < mappings.size
    and code_point == mappings[at].code_point
    and not are_characters(code_point, code_point)
}

spec fn is_unknown_mapped(refusal: Refusal, mappings: [Mapping], glyph_count: Int) -> Bool {
  refusal is :unknown_mapped_glyph(at, glyph)
    and at < mappings.size
    and glyph == mappings[at].glyph
    and (glyph < 0 or glyph >= glyph_count)
}

// Whether `earlier` is the first mapping that has the code point of `at`, and gives it another
// glyph.
spec fn mapping_conflict(mappings: [Mapping], at: Int, earlier: Int) -> Bool {
  0 <= earlier < at < mappings.size
    and mappings[earlier].code_point == mappings[at].code_point
    and mappings[earlier].glyph != mappings[at].glyph
    and every i in 0..earlier { mappings[i].code_point != mappings[at].code_point }
}

pub spec fn names_each_map_fault(
  refusals: [Refusal],
  mappings: [Mapping],
  fallback: Int?,
  glyph_count: Int,
) -> Bool {
  names_each_non_character(refusals, mappings)
    and names_each_unknown_mapped(refusals, mappings, glyph_count)
    and names_each_mapping_conflict(refusals, mappings)
    and if fallback is some(glyph) {
      0 <= glyph < glyph_count or refusals.has(:unknown_fallback(glyph))
    }
}

spec fn names_each_non_character(refusals: [Refusal], mappings: [Mapping]) -> Bool {
  every at, mapping in mappings {
    are_characters(mapping.code_point, mapping.code_point)
      or refusals.has(:not_a_character(at, mapping.code_point))
  }
}

spec fn names_each_unknown_mapped(
  refusals: [Refusal],
  mappings: [Mapping],
  glyph_count: Int,
) -> Bool {
  every at, mapping in mappings {
    0 <= mapping.glyph < glyph_count or refusals.has(:unknown_mapped_glyph(at, mapping.glyph))
  }
}

spec fn names_each_mapping_conflict(refusals: [Refusal], mappings: [Mapping]) -> Bool {
  every at in 0..mappings.size {
    every earlier in 0..at {
      if mapping_conflict(mappings, at, earlier) { refusals.has(:mapping_conflict(at, earlier)) }
    }
  }
}
