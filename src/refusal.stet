// Finds what's wrong with a font's glyphs, pairs and mappings, so that a designer sees it all at
// once.

must only panic explicitly

part refusal_spec

import ./block { fits }
import ./characters { Mapping, are_characters }
import ./field { Field }
import ./kerning { Pair, are_consistent, are_known }

// A glyph, a pair or a mapping is given by its position in its list, from 0.
pub type Refusal =
  | out_of_range(glyph: Size, field: Field, value: Int)
  | wrong_size(glyph: Size, values: Size, fields: Size)
  // Each value is in range, but together they break a condition of the glyph's type. `field` is the
  // part that has the condition, and is empty if that's the whole record.
  | broken_rule(glyph: Size, field: Text, rule: Text)
  | unknown_glyph(pair: Size, glyph: Int)
  // The two pairs give the same glyphs different values.
  | conflict(pair: Size, earlier: Size)
  | not_a_character(mapping: Size, code_point: Int)
  | unknown_mapped_glyph(mapping: Size, glyph: Int)
  // The two mappings give the same code point different glyphs.
  | mapping_conflict(mapping: Size, earlier: Size)
  | unknown_fallback(glyph: Int)
  // Only correcting has this limit.
  | too_many_glyphs(count: Size, limit: Size)

Refusal is Shown {
  fn text(self) -> Text {
    match self {
      :out_of_range(glyph, field, value) =>
        "glyph {glyph}: {field.name} is {value}, outside {field.low} to {field.high}"
      :wrong_size(glyph, values, fields) => "glyph {glyph}: has {values.with_noun("value", "values")} for {fields.with_noun("field", "fields")}"
      :broken_rule(glyph, "", rule) => "glyph {glyph}: breaks the rule \"{rule}\""
      :broken_rule(glyph, field, rule) => "glyph {glyph}: {field} breaks the rule \"{rule}\""
      :unknown_glyph(pair, glyph) => "pair {pair}: there's no glyph {glyph}"
      :conflict(pair, earlier) => "pair {pair}: pair {earlier} gives the same glyphs another value"
      :not_a_character(mapping, code_point) => "mapping {mapping}: {code_point} isn't a character"
      :unknown_mapped_glyph(mapping, glyph) => "mapping {mapping}: there's no glyph {glyph}"
      :mapping_conflict(mapping, earlier) =>
        "mapping {mapping}: mapping {earlier} gives the same character another glyph"
      :unknown_fallback(glyph) => "fallback: there's no glyph {glyph}"
      :too_many_glyphs(count, limit) =>
        "the table has {count} glyphs, and at most {limit} can be corrected"
    }
  }
}

// Everything that's wrong with a font: its values, its broken rules, its pairs and then its map.
pub data Refusals { all: List<Refusal> }

Refusals is Shown {
  fn text(self) -> Text { @all.map(refusal => "{refusal}").join("; ") }
}

pub fn of_rows(rows: [List<Int>], fields: [Field]) -> List<Refusal> {
  claim result.is_empty() == every row in rows { fits(row, fields) }
  claim names_each_value(result, fields, rows) and names_each_size(result, fields, rows)
  claim every refusal in result { is_true_of_rows(refusal, fields, rows) }
  claim are_in_order(result)

  var refusals = List<Refusal>()
  for glyph, row in rows {
    invariant every refusal in refusals {
      is_true_of_rows(refusal, fields, rows) and place(refusal) < (0, glyph)
    }

    refusals.append(of_row(glyph, row, fields))
  }

  refusals
}

pub fn of_row(glyph: Size, row: [Int], fields: [Field]) -> List<Refusal> {
  claim result.is_empty() == fits(row, fields)
  claim if row.size == fields.size {
    every i, field in fields {
      field.holds(row[i]) or result.has(:out_of_range(glyph, field, row[i]))
    }
  } else {
    result == [:wrong_size(glyph, row.size, fields.size)]
  }

  claim every refusal in result {
    place(refusal) == (0, glyph) and is_true_of_row(refusal, fields, row)
  }

  if row.size != fields.size { return [:wrong_size(glyph, row.size, fields.size)] }
  var refusals = List<Refusal>()
  for i, field in fields {
    if not field.holds(row[i]) { refusals.push(:out_of_range(glyph, field, row[i])) }
  }

  refusals
}

pub fn of_pairs(pairs: [Pair], glyph_count: Size) -> List<Refusal> {
  claim result.is_empty() == (are_known(pairs, glyph_count) and are_consistent(pairs))
  claim names_each_unknown(result, pairs, glyph_count) and names_each_conflict(result, pairs)
  claim every refusal in result { is_true_of_pairs(refusal, pairs, glyph_count) }
  claim are_in_order(result)

  unknown_glyphs(pairs, glyph_count) + conflicts(pairs)
}

fn unknown_glyphs(pairs: [Pair], glyph_count: Size) -> List<Refusal> {
  claim result.is_empty() == are_known(pairs, glyph_count)
  claim names_each_unknown(result, pairs, glyph_count) and are_in_order(result)
  claim every refusal in result { is_unknown_glyph(refusal, pairs, glyph_count) }

  var refusals = List<Refusal>()
  for i, pair in pairs {
    invariant every refusal in refusals { is_unknown_glyph(refusal, pairs[..i], glyph_count) }

    if not (0 <= pair.left < glyph_count) { refusals.push(:unknown_glyph(i, pair.left)) }
    if not (0 <= pair.right < glyph_count) and pair.right != pair.left {
      refusals.push(:unknown_glyph(i, pair.right))
    }
  }

  refusals
}

fn conflicts(pairs: [Pair]) -> List<Refusal> {
  claim result.is_empty() == are_consistent(pairs)
  claim names_each_conflict(result, pairs) and are_in_order(result)
  claim every refusal in result {
    refusal is :conflict(at, earlier) and conflict(pairs, at, earlier)
  }

  var refusals = List<Refusal>(), first = Map<(Int, Int), Size>()
  for i, pair in pairs {
    invariant every key, at in first { at < i and key == (pairs[at].left, pairs[at].right) }
    invariant every j in 0..i {
      first.get((pairs[j].left, pairs[j].right)) is some(at) and at <= j
    }

    invariant not refusals.is_empty() or every j in 0..i {
      first.get((pairs[j].left, pairs[j].right)) is some(at) and pairs[at].value == pairs[j].value
    }

    invariant every refusal in refusals {
      refusal is :conflict(at, earlier) and at < i and conflict(pairs, at, earlier)
    }

    // No conflict so far has been left out.
    invariant every at in 0..i {
      every earlier in 0..at {
        if conflict(pairs, at, earlier) { refusals.has(:conflict(at, earlier)) }
      }
    }

    earlier = first.get_or_insert((pair.left, pair.right), i)
    if pairs[earlier].value != pair.value { refusals.push(:conflict(i, earlier)) }
  }

  refusals
}

pub fn of_map(mappings: [Mapping], fallback: Int?, glyph_count: Size) -> List<Refusal> {
  claim result.is_empty()
    == (characters.are_valid(mappings, glyph_count)
      and characters.is_fallback(fallback, glyph_count))
  claim names_each_map_fault(result, mappings, fallback, glyph_count) and are_in_order(result)
  claim every refusal in result { is_true_of_map(refusal, mappings, fallback, glyph_count) }

  var refusals = non_characters(mappings)
  refusals.append(unknown_mapped_glyphs(mappings, glyph_count))
  refusals.append(mapping_conflicts(mappings))
  if fallback is some(glyph) and not (0 <= glyph < glyph_count) {
    refusals.push(:unknown_fallback(glyph))
  }

  refusals
}

fn non_characters(mappings: [Mapping]) -> List<Refusal> {
  claim names_each_non_character(result, mappings) and are_in_order(result)
  claim every refusal in result { is_non_character(refusal, mappings) }

  var refusals = List<Refusal>()
  for i, mapping in mappings {
    if not characters.is_character(mapping.code_point) {
      refusals.push(:not_a_character(i, mapping.code_point))
    }
  }

  refusals
}

fn unknown_mapped_glyphs(mappings: [Mapping], glyph_count: Size) -> List<Refusal> {
  claim names_each_unknown_mapped(result, mappings, glyph_count) and are_in_order(result)
  claim every refusal in result { is_unknown_mapped(refusal, mappings, glyph_count) }

  var refusals = List<Refusal>()
  for i, mapping in mappings {
    if not (0 <= mapping.glyph < glyph_count) {
      refusals.push(:unknown_mapped_glyph(i, mapping.glyph))
    }
  }

  refusals
}

fn mapping_conflicts(mappings: [Mapping]) -> List<Refusal> {
  claim result.is_empty() == characters.are_consistent(mappings)
  claim names_each_mapping_conflict(result, mappings) and are_in_order(result)
  claim every refusal in result {
    refusal is :mapping_conflict(at, earlier) and mapping_conflict(mappings, at, earlier)
  }

  var refusals = List<Refusal>(), first = Map<Int, Size>()
  for i, mapping in mappings {
    invariant every key, at in first { at < i and key == mappings[at].code_point }
    invariant every j in 0..i { first.get(mappings[j].code_point) is some(at) and at <= j }

    invariant every refusal in refusals {
      refusal is :mapping_conflict(at, earlier)
        and at < i
        and mapping_conflict(mappings, at, earlier)
    }

    earlier = first.get_or_insert(mapping.code_point, i)
    if mappings[earlier].glyph != mapping.glyph { refusals.push(:mapping_conflict(i, earlier)) }
  }

  refusals
}
