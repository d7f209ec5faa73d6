// A type that skips a field for this package stops the build. test/importer.sh tries real builds.

import glyphpack { Metrics }
import ./probes { build_error }

fn expect_stopped_by<G: Metrics>(name: Str) {
  message = "{name} is skipped, and a skipped field wouldn't come back. "
    + "Stop skipping it, or keep it in a list beside the metrics."
  expect build_error<G>() == message
}

data Scaled { advance: u16, bearing: u16, em: u16 = 1000 } where advance + bearing <= em
data Named { name: Text = "", advance: Int where 0 <= it <= 1000 }
data Optional { advance: u8, bearing: i8? }

Scaled is Metrics { skip em }
Named is Metrics { skip name }
Optional is Metrics { skip bearing }

test "a skipped field of any type stops the build" {
  expect_stopped_by<Scaled>("em")
  expect_stopped_by<Named>("name")
  expect_stopped_by<Optional>("bearing")
}

data Ink { low: u8, high: u8, height: u8 = 0 }
data Inked { advance: u8, ink: Ink }
data Boxes { advance: u8, boxes: (u8, Ink) }

Ink is Metrics { skip height }

test "a skipped field inside another is named as the layout would" {
  expect_stopped_by<Inked>("ink.height")
  expect_stopped_by<Boxes>("boxes.1.height")
}

data UpToEm { advance: u16, em: u16 = 1000 } where advance <= em
data AfterBadRanges { unbounded: Int, unclear: i16 where it % 2 == 0, ink: Ink }

UpToEm is Metrics { skip em }

test "a skipped field is reported before any range" {
  expect_stopped_by<UpToEm>("em")
  expect_stopped_by<AfterBadRanges>("ink.height")
}
