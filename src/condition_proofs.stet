// What a chain of comparisons means. Only the claims in condition.stet use these.

part of condition

// A glyph's numbers by name, and the value that each of a chain's terms has for it.
data Glyph { numbers: Map<Text, Int>, sides: List<Int> }

spec fn meets(glyph: Glyph, terms: [Term], signs: [Text]) -> Bool {
  glyph.sides.size == terms.size
    and terms.size == signs.size + 1
    and (every i, term in terms { has_value(glyph, term, glyph.sides[i]) })
    and every i, sign in signs { compares(glyph.sides[i], sign, glyph.sides[i + 1]) }
}

spec fn has_value(glyph: Glyph, term: Term, value: Int) -> Bool {
  match term {
    :constant(known) => known is none or known == value
    :number(name) => glyph.numbers.get(name) == value
    :magnitude(name) => glyph.numbers.get(name) is some(number) and max(number, -number) == value
    :own_abs(name) => glyph.numbers.has(name)
    :other => true
  }
}

spec fn compares(a: Int, sign: Str, b: Int) -> Bool {
  match sign {
    "<" => a < b
    "<=" => a <= b
    ">=" => a >= b
    ">" => a > b
    else => a == b
  }
}

spec fn obeys(glyph: Glyph, finding: Finding) -> Bool {
  glyph.numbers.get(finding.name) is some(value) and finding.limit.allows(value)
}

// What a run of signs says of the values at its two ends.
spec fn are_apart(first: Int, signs: [Text], last: Int) -> Bool {
  (signs.any(sign => sign is ">" | ">=") or last >= first + signs.count(sign => sign == "<"))
    and (signs.any(sign => sign is "<" | "<=") or last <= first - signs.count(sign => sign == ">"))
}

proof fn steps_add_up(sides: [Int], signs: [Text], start: Int, end: Int) {
  require 0 <= start <= end <= signs.size, sides.size == signs.size + 1
  require every i, sign in signs { compares(sides[i], sign, sides[i + 1]) }
  decreases end

  claim are_apart(sides[start], signs[start..end], sides[end])

  if start < end { steps_add_up(sides, signs, start, end - 1) }
}
