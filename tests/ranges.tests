// The range that a field gets, from each way of declaring one.

import glyphpack { Metrics, pack_rows }
import ./probes { comes_back, ranges, refusal }
import ./varied { Bare, Varied }

test "a type without conditions has its own range" {
  expect ranges<Bare>() == [
    ("a", 0, 255, 8),
    ("b", 0, 65535, 16),
    ("c", 0, 4294967295, 32),
    ("d", -128, 127, 8),
    ("e", -32768, 32767, 16),
    ("f", -2147483648, 2147483647, 32),
    ("g", 0, 1, 1),
  ]
}

test "a range is what all of the conditions on the way to a number allow" {
  expect ranges<Varied>() == [
    ("advance", 0, 2000, 11),
    ("wide", 1001, 2000, 10),
    ("even", 0, 100, 7),
    ("units", -999, 999, 11),
    ("fixed", 7, 7, 0),
    ("narrowed", 10, 2000, 11),
    ("span.low", -5, 5, 4),
    ("span.high", -5, 9, 4),
    ("anchor.0", -128, 127, 8),
    ("anchor.1", 0, 100, 7),
  ]
}

fn metrics_size<G: Metrics>(row: List<Int>) -> Int {
  metrics = pack_rows<G>(List.filled(5000, row)).layout.metrics
  metrics.end - metrics.start
}

data Joined { advance: i16, bearing: i16 } where 0 <= advance <= 1000 and -128 <= bearing <= 127
data Listed { advance: i16, bearing: i16 } where 0 <= advance <= 1000, -128 <= bearing <= 127

test "ranges with commas between them" {
  expect ranges<Listed>() == [("advance", 0, 1000, 10), ("bearing", -128, 127, 8)]
  expect refusal<Listed>([1001, 0]) == "glyph 0: advance is 1001, outside 0 to 1000"
  expect metrics_size<Listed>([600, -4]) == 11_250
}

test "ranges that are joined by `and`" {
  expect ranges<Joined>() == [("advance", 0, 1000, 10), ("bearing", -128, 127, 8)]
  expect refusal<Joined>([1001, 0]) == "glyph 0: advance is 1001, outside 0 to 1000"
  expect pack_rows<Joined>([[600, -4]]) == pack_rows<Listed>([[600, -4]])
}

data Shifted { advance: u16, bearing: u8 } where advance < 1 << 10, bearing <= 127

test "a limit may have a `<<` if that comparison is all of its condition" {
  expect ranges<Shifted>() == [("advance", 0, 1023, 10), ("bearing", 0, 127, 7)]
}

data Extent { low: i16, high: i16 }
data Boxed { box: Extent } where 0 <= box.low <= 900, 0 <= box.high <= 900

test "the range of a field inside another" {
  expect ranges<Boxed>() == [("box.low", 0, 900, 10), ("box.high", 0, 900, 10)]
  expect refusal<Boxed>([0, 901]) == "glyph 0: box.high is 901, outside 0 to 900"
}

data Chained { x_min: i16, x_max: i16 } where 0 <= x_min <= x_max <= 900
data Unchained { x_min: i16, x_max: i16 } where 0 <= x_min <= 900, 0 <= x_max <= 900, x_min <= x_max

test "a chain's ends limit each field in it" {
  expect ranges<Unchained>() == [("x_min", 0, 900, 10), ("x_max", 0, 900, 10)]
  expect ranges<Chained>() == [("x_min", 0, 900, 10), ("x_max", 0, 900, 10)]
  expect refusal<Chained>([0, 901]) == "glyph 0: x_max is 901, outside 0 to 900"
  expect refusal<Chained>([5, 4]) == `glyph 0: breaks the rule "0 <= x_min <= x_max <= 900"`
}

type Advance = Int where 0 <= it <= 4000

data Narrowed { advance: Advance, bearing: i8 } where advance <= 1000 and bearing >= 0

test "the record narrows a type's wider range" {
  expect ranges<Narrowed>() == [("advance", 0, 1000, 10), ("bearing", 0, 127, 7)]
  expect refusal<Narrowed>([0, -1]) == "glyph 0: bearing is -1, outside 0 to 127"
}

data Ints { low: Int, high: Int, bearing: Int where it.abs() <= 100 } where 0 <= low <= high <= 900

test "an Int can get both of its ends from any form that's read" {
  expect ranges<Ints>() == [("low", 0, 900, 10), ("high", 0, 900, 10), ("bearing", -100, 100, 8)]
}

data Centered { bearing: i16 } where bearing.abs() <= 100

test "a limit on the absolute value" {
  expect ranges<Centered>() == [("bearing", -100, 100, 8)]
  expect refusal<Centered>([-32768]) == "glyph 0: bearing is -32768, outside -100 to 100"
}

const marks_are_on = true

data Marked { is_mark: Bool, is_base: Bool, is_on: Bool where it }
  where is_mark == marks_are_on, Int(is_base) <= 0

test "a Bool takes one bit, whatever is said of it" {
  expect ranges<Marked>() == [("is_mark", 0, 1, 1), ("is_base", 0, 1, 1), ("is_on", 0, 1, 1)]
  expect refusal<Marked>([1, 0, 1]) == ""
  expect refusal<Marked>([1, 1, 1]) == `glyph 0: breaks the rule "Int(is_base) <= 0"`
}

type Tracked = distinct Advance
type Ink = distinct Extent

data Wrapped { advance: Tracked, ink: Ink, shared: Frozen<Extent> }
  where advance.value <= 1000,
    0 <= ink.value.low <= ink.value.high <= 900,
    0 <= shared.value.low <= 3,
    0 <= shared.high <= 7

test "a range on the `.value` of a distinct type is found" {
  expect ranges<Wrapped>() == [
    ("advance", 0, 1000, 10),
    ("ink.low", 0, 900, 10),
    ("ink.high", 0, 900, 10),
    ("shared.low", 0, 3, 2),
    ("shared.high", 0, 7, 3),
  ]
  expect refusal<Wrapped>([1001, 0, 0, 0, 0]) == "glyph 0: advance is 1001, outside 0 to 1000"
}

data Delta { value: Extent, low: i16 }
type Variation = distinct Delta

data Varying { delta: Variation } where 0 <= delta.value.low <= 9

test "such a range doesn't go to a field that's called `value`" {
  expect ranges<Varying>() == [
    ("delta.value.low", -32768, 32767, 16),
    ("delta.value.high", -32768, 32767, 16),
    ("delta.low", 0, 9, 4),
  ]
  delta = Variation(Delta { value: Extent { low: -200, high: 0 }, low: 9 })
  expect comes_back(Varying { delta })
}

// An angle's size is how far it is from upright, either way.
type Slant = distinct Int where 0 <= it < 360
type Turn = u16 where it < 360

fn Slant.abs(self) -> Int { min(Int(self), 360 - Int(self)) }
fn Turn.abs(self) -> Int { min(Int(self), 360 - Int(self)) }

data Slanted { slant: Slant, turn: Turn } where slant.abs() <= 45, turn.abs() <= 45

test "a type's own `abs` isn't taken for the absolute value" {
  expect comes_back(Slanted { slant: 350, turn: 350 })
}

type Units = distinct Int where -1000 < it < 1000

fn Units.abs(self) -> Int { Int(self).abs() }

data ByIntAbs { bearing: Units } where Int(bearing).abs() <= 100

test "`Int(x).abs()` is the absolute value, even if x has its own `abs`" {
  expect ranges<ByIntAbs>() == [("bearing", -100, 100, 8)]
}
