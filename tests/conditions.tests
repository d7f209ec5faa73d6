// Conditions that aren't ranges. They save no bits, but packing and opening enforce them.

import glyphpack { Font, Refusals, pack, pack_rows }
import /src/metrics { BrokenRule, from_row }
import ./probes { ranges, refusal }
import ./varied { Advance, Span, Varied, em }

data Related { x_min: i16, x_max: i16 } where x_min <= x_max, x_max - x_min <= 1000

test "conditions that relate fields are enforced, and save no bits" {
  expect ranges<Related>() == [("x_min", -32768, 32767, 16), ("x_max", -32768, 32767, 16)]
  expect refusal<Related>([5, 4]) == `glyph 0: breaks the rule "x_min <= x_max"`
}

data Even { advance: i16 } where 0 <= advance <= 1000, advance % 2 == 0

test "another condition beside a range is enforced" {
  expect ranges<Even>() == [("advance", 0, 1000, 10)]
  expect refusal<Even>([5]) == `glyph 0: breaks the rule "advance % 2 == 0"`
}

fn is_near(value: i8) -> Bool { -50 <= value <= 50 }

type Near = i8 where -100 <= it <= 100

data Unchanged { span: Span, near: Near, step: u8, is_mark: Bool }
  where -5 <= span.low <= span.high <= 99,
    is_near(near) or near % 2 == 0,
    near * near > 3,
    step % 4 == 0,
    step != 8,
    not is_mark

test "conditions that add nothing to the ranges don't change them" {
  expect ranges<Unchanged>() == [
    ("span.low", -5, 5, 4),
    ("span.high", -5, 9, 4),
    ("near", -100, 100, 8),
    ("step", 0, 255, 8),
    ("is_mark", 0, 1, 1),
  ]
}

data Repeated { x_min: Advance, x_max: Advance, gap: i8 }
  where 0 <= x_min <= x_max <= 2 * em, gap.abs() > 1

test "conditions that can't be read don't stop a type that allows the ends of its ranges" {
  expect ranges<Repeated>()
    == [("x_min", 0, 2000, 11), ("x_max", 0, 2000, 11), ("gap", -128, 127, 8)]
}

fn varied_with(column: Int, value: Int) -> Varied {
  var row: List<Int> = [0, 1001, 2, -3, 7, 10, 1, 2, -9, 4]
  row[column] = value
  from_row<Varied>(row)
}

test "a broken condition is named, with the part that has it" {
  expect varied_with(7, 9).span == Span { low: 1, high: 9 }
  expect varied_with(9, 5) fails BrokenRule { field: "anchor.1", rule: "has to be even" }
  expect varied_with(7, 0) fails BrokenRule { field: "span", rule: "low <= high" }
  expect varied_with(0, 1001) fails BrokenRule { field: "", rule: "advance != wide" }
}

type Id = Int where 0 <= it <= 4

data Loose { a: Id, b: Id }
data Strict { a: Id, b: Id } where a <= b

test "a glyph that breaks its type's rule is found when the table is opened" {
  bytes = pack([Loose { a: 1, b: 2 }, Loose { a: 2, b: 1 }]).bytes
  expect Font<Strict>.open(bytes) fails :broken_rule(1)
  expect pack_rows<Strict>([[2, 1]]) fails Refusals { all: [:broken_rule(0, "", "a <= b")] }
}

data Stepped { advance: u16, step: u8 } where advance / step < 900
data Unchecked { advance: u16, step: u8 }

test "dividing by 0 breaks the rule, in a row or in a table" {
  expect refusal<Stepped>([500, 2]) == ""
  expect refusal<Stepped>([500, 0]) == `glyph 0: breaks the rule "advance / step < 900"`
  expect pack_rows<Stepped>([[1, 0]]) fails Refusals { all: [:broken_rule(0, "", _)] }
  expect Font<Stepped>.open(pack([Unchecked { advance: 500, step: 0 }]).bytes) fails :broken_rule(0)
}

const steps = [4, 8]

data Indexed { advance: u16, step: u8 } where steps[step] <= advance and advance <= 1000

test "so does an index that's out of range" {
  expect ranges<Indexed>() == [("advance", 0, 1000, 10), ("step", 0, 255, 8)]
  expect refusal<Indexed>([4, 0]) == ""
  broken = `glyph 0: breaks the rule "steps[step] <= advance and advance <= 1000"`
  expect refusal<Indexed>([3, 0]) == broken and refusal<Indexed>([9, 5]) == broken
  expect refusal<Indexed>([1001, 1]) == "glyph 0: advance is 1001, outside 0 to 1000"
}

data Kinded { advance: u16, kind: u8 }
  where match kind {
    0 => advance == 0
    else => true
  }

test "a refusal keeps its condition's line breaks" {
  expect refusal<Kinded>([5, 0]).lines().map(line => line.trim())
    == [`glyph 0: breaks the rule "match kind {`, "0 => advance == 0", "else => true", `}"`]
}

fn fits_scaled(advance: Int, step: Int) -> Bool { step > 0 and 2 * advance / step < 900 }

data Moved { advance: u16, step: u8 }
  where advance <= 1000 and fits_scaled(advance, step), "too wide"

test "a function that a condition calls is enforced, with the condition's own message" {
  expect ranges<Moved>() == [("advance", 0, 1000, 10), ("step", 0, 255, 8)]
  expect from_row<Moved>([500, 0]) fails BrokenRule { field: "", rule: "too wide" }
}
