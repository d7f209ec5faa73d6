// Conditions whose source is easy to misread.

import glyphpack { Font, Metrics, Refusals, pack, pack_rows }
import ./probes { comes_back, ranges, refusal }

type Highs { advance: u16, bearing: u8 }
  claim @advance <= 1000, @bearing <= 127

Highs is Metrics { may read, build }

test "each part of a claim with commas limits its own field" {
  expect ranges<Highs>() == [("advance", 0, 1000, 10), ("bearing", 0, 127, 7)]
  expect comes_back(Highs { advance: 667, bearing: 14 })
  expect refusal<Highs>([667, 128]) == "glyph 0: bearing is 128, outside 0 to 127"
}

type Opposed { advance: u16, bearing: u8 }
  claim @advance <= 1000, @bearing >= 1

Opposed is Metrics { may read, build }

test "no range is lost at a claim's comma" {
  expect ranges<Opposed>() == [("advance", 0, 1000, 10), ("bearing", 1, 255, 8)]
  expect refusal<Opposed>([1001, 1]) == "glyph 0: advance is 1001, outside 0 to 1000"
  expect refusal<Opposed>([5, 0]) == "glyph 0: bearing is 0, outside 1 to 255"
}

type Ends { advance: u16, bearing: u8 }
  claim 0 <= @advance <= 1000, 0 <= @bearing <= 127

Ends is Metrics { may read, build }

test "chains with a comma between them are two chains" {
  expect pack_rows<Ends>([[667, 14]]) == pack_rows<Highs>([[667, 14]])
}

type Looser { advance: u16, bearing: u8 }
  claim @advance > 5 or @bearing > 5, min(@advance, @bearing) <= 9, @bearing <= 127, "too far"

Looser is Metrics { may read, build }

test "a claim's comma binds more loosely than `or`, and isn't one in a call" {
  expect ranges<Looser>() == [("advance", 0, 65535, 16), ("bearing", 0, 127, 7)]
}

data Exempt { advance: i16, kind: u8 }
  where 0 <= advance <= 1000
      and (match kind {
        0 if advance > 0 => false
        else => true
      })
    or kind == 9

test "an `if` on an arm doesn't hide the `or` after it" {
  expect ranges<Exempt>()[0] == ("advance", -32768, 32767, 16)
  expect comes_back(Exempt { advance: 3000, kind: 9 })
  expect refusal<Exempt>([3000, 8]).starts_with("glyph 0: breaks the rule ")
}

data Kinded { advance: i16, kind: u8 }
  where if kind > 0 {
    match kind {
      1 if advance > 0 => false
      else => true
    }
  } and 0 <= advance <= 1000

test "an `if` on an arm doesn't hide the range after it" {
  expect ranges<Kinded>()[0] == ("advance", 0, 1000, 10)
  expect refusal<Kinded>([1001, 0]) == "glyph 0: advance is 1001, outside 0 to 1000"
  expect refusal<Kinded>([5, 1]).starts_with("glyph 0: breaks the rule ")
  expect comes_back(Kinded { advance: 1000, kind: 2 })
}

data Matched { advance: i16, kind: u8 }
  where (match kind {
    0 if advance > 0 => false
    else => true
  }) and 0 <= advance <= 1000

test "an `if` on an arm doesn't stop the build" {
  expect ranges<Matched>()[0] == ("advance", 0, 1000, 10)
}

data Stepped { advance: u16, step: u8 } where advance / step < 900
data Unchecked { advance: u16, step: u8 }

test "dividing by 0 breaks the rule, in a row or in a table" {
  expect refusal<Stepped>([500, 2]) == ""
  expect refusal<Stepped>([500, 0]) == `glyph 0: breaks the rule "advance / step < 900"`
  expect pack_rows<Stepped>([[1, 0]]) fails Refusals { all: [:broken_rule(0, "", _)] }
  expect Font<Stepped>.open(pack([Unchecked { advance: 500, step: 0 }]).bytes) fails :broken_rule(0)
}

const em = 1000

type Sized { advance: u16, em: u16 }
  claim 16 <= @advance <= @em

Sized is Metrics { may read, build }

test "a field in a claim is one, whatever constants there are" {
  expect ranges<Sized>() == [("advance", 16, 65535, 16), ("em", 16, 65535, 16)]
  expect comes_back(Sized { advance: em + 1, em: 2048 })
}
