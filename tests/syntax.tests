// Conditions that build, but whose source is easy to misread.

import glyphpack { Metrics, pack_rows }
import ./probes { comes_back, ranges, refusal }

type Near = i8 where -100 <= it <= 100

data Bracketed { a: Near, b: Near } where (((a))) <= ((9)) and Int((b)).abs() <= 3

test "extra parentheses don't hide a range" {
  expect ranges<Bracketed>() == [("a", -100, 9, 7), ("b", -3, 3, 3)]
}

fn scaled<factor>(value: Int) -> Int { factor * value }

data Scaled { a: Near, b: Near } where 0 <= a <= scaled<2>(b)

test "a call's type arguments don't hide the range beside it" {
  expect ranges<Scaled>() == [("a", 0, 100, 7), ("b", -100, 100, 8)]
}

data Spacing { advance: i16, is_mark: Bool }
  where if is_mark { advance == 0 } and 0 <= advance <= 1000

test "a range after an `if` with no `else` is found" {
  expect ranges<Spacing>() == [("advance", 0, 1000, 10), ("is_mark", 0, 1, 1)]
  expect refusal<Spacing>([1001, 0]) == "glyph 0: advance is 1001, outside 0 to 1000"
}

data Widened { advance: i16, is_mark: Bool, is_wide: Bool }
  where 0 <= advance <= 1000 and if is_mark { advance == 0 } or is_wide

test "an `or` after an `if` with no `else` lets in more glyphs" {
  expect comes_back(Widened { advance: 3000, is_mark: false, is_wide: true })
}

type Highs { advance: u16, bearing: u8 }
  claim @advance <= 1000, @bearing <= 127

Highs is Metrics { may read, build }

test "each part of a claim with commas limits its own field" {
  expect ranges<Highs>() == [("advance", 0, 1000, 10), ("bearing", 0, 127, 7)]
  expect comes_back(Highs { advance: 667, bearing: 14 })
  expect refusal<Highs>([667, 128]) == "glyph 0: bearing is 128, outside 0 to 127"
}

type Opposed { advance: u16, bearing: u8 }
  claim @advance <= 1000, @bearing >= 1

Opposed is Metrics { may read, build }

test "no range is lost at a claim's comma" {
  expect ranges<Opposed>() == [("advance", 0, 1000, 10), ("bearing", 1, 255, 8)]
  expect refusal<Opposed>([1001, 1]) == "glyph 0: advance is 1001, outside 0 to 1000"
  expect refusal<Opposed>([5, 0]) == "glyph 0: bearing is 0, outside 1 to 255"
}

type Ends { advance: u16, bearing: u8 }
  claim 0 <= @advance <= 1000, 0 <= @bearing <= 127

Ends is Metrics { may read, build }

test "chains with a comma between them are two chains" {
  expect pack_rows<Ends>([[667, 14]]) == pack_rows<Highs>([[667, 14]])
}

type Looser { advance: u16, bearing: u8 }
  claim @advance > 5 or @bearing > 5, min(@advance, @bearing) <= 9, @bearing <= 127, "too far"

Looser is Metrics { may read, build }

test "a claim's comma binds more loosely than `or`, and isn't one in a call" {
  expect ranges<Looser>() == [("advance", 0, 65535, 16), ("bearing", 0, 127, 7)]
}

data Exempt { advance: i16, kind: u8 }
  where 0 <= advance <= 1000
      and (match kind {
        0 if advance > 0 => false
        else => true
      })
    or kind == 9

test "an `if` on an arm doesn't hide the `or` after it" {
  expect ranges<Exempt>()[0] == ("advance", -32768, 32767, 16)
  expect comes_back(Exempt { advance: 3000, kind: 9 })
  expect refusal<Exempt>([3000, 8]).starts_with("glyph 0: breaks the rule ")
}

data Kinded { advance: i16, kind: u8 }
  where if kind > 0 {
    match kind {
      1 if advance > 0 => false
      else => true
    }
  } and 0 <= advance <= 1000

test "an `if` on an arm doesn't hide the range after it" {
  expect ranges<Kinded>()[0] == ("advance", 0, 1000, 10)
  expect refusal<Kinded>([1001, 0]) == "glyph 0: advance is 1001, outside 0 to 1000"
  expect refusal<Kinded>([5, 1]).starts_with("glyph 0: breaks the rule ")
  expect comes_back(Kinded { advance: 1000, kind: 2 })
}

data Matched { advance: i16, kind: u8 }
  where (match kind {
    0 if advance > 0 => false
    else => true
  }) and 0 <= advance <= 1000

test "an `if` on an arm doesn't stop the build" {
  expect ranges<Matched>()[0] == ("advance", 0, 1000, 10)
}

const em = 1000

type Sized { advance: u16, em: u16 }
  claim 16 <= @advance <= @em

Sized is Metrics { may read, build }

test "a field in a claim is one, whatever constants there are" {
  expect ranges<Sized>() == [("advance", 16, 65535, 16), ("em", 16, 65535, 16)]
  expect comes_back(Sized { advance: em + 1, em: 2048 })
}
