// A record becomes a row and comes back, with every one of its fields.

import glyphpack { Metrics }
import json { Json }
import /src/metrics { fields, from_row, to_row }
import ./probes { comes_back, ranges, refusal }
import ./varied { Bare, Varied }

test "a record becomes a row that's in range, and comes back" (bare: Bare, varied: Varied) {
  expect from_row<Bare>(to_row(bare)) == bare and from_row<Varied>(to_row(varied)) == varied
  for i, value in to_row(bare) { expect fields<Bare>[i].holds(value) }
  for i, value in to_row(varied) { expect fields<Varied>[i].holds(value) }
}

data Scaled { advance: u16, bearing: u16, em: u16 = 1000 } where advance + bearing <= em

test "a field with a default is packed, and its own value is what meets the rule" {
  wide = Scaled { advance: 1500, bearing: 10, em: 2048 }
  expect ranges<Scaled>()
    == [("advance", 0, 65535, 16), ("bearing", 0, 65535, 16), ("em", 0, 65535, 16)]
  expect comes_back(wide)
  expect refusal<Scaled>([1500, 10, 1000]) == `glyph 0: breaks the rule "advance + bearing <= em"`
}

data Cached { advance: u16, cache: u8 = 0 }

Cached is Json { skip cache }
Cached is Metrics

test "a field that's only skipped for JSON is packed" {
  glyph = Cached { advance: 1500, cache: 7 }
  expect ranges<Cached>() == [("advance", 0, 65535, 16), ("cache", 0, 255, 8)]
  expect comes_back(glyph)
}

type Private { advance: u16, em: u16 = 1000 } where advance <= em

Private is Metrics { may read, build }

test "private fields are packed" {
  glyph = Private { advance: 1500, em: 2048 }
  expect ranges<Private>() == [("advance", 0, 65535, 16), ("em", 0, 65535, 16)]
  expect comes_back(glyph)
}
