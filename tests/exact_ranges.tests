// Compares the ranges that are read with those that trying every row finds.

import glyphpack { Metrics }
import /src/metrics
import ./probes { ranges }

// The type itself says which rows are allowed, however its conditions are written. So this tries
// every row of a type that has two i8s, and returns each field's lowest and highest value.
fn allowed_ranges<G: Metrics>() -> List<(Int, Int)> {
  var seen = [Set<Int>(), Set<Int>()]
  for a in -128..=127 {
    for b in -128..=127 {
      _ = metrics.from_row<G>([a, b]) catch _ { continue }
      seen[0].add(a)
      seen[1].add(b)
    }
  }

  seen.map(values => (values.keys().min() else never, values.keys().max() else never))
}

fn expect_exact<G: Metrics>() {
  expect ranges<G>().map(((_, low, high, _)) => (low, high)) == allowed_ranges<G>()
}

type Near = i8 where -100 <= it <= 100
type Nearer = i8 where it >= -90, it.abs() <= 9

data Two { a: i8, b: i8 }
data Joined { a: i8, b: i8 } where 0 <= a <= 9 and b > -3
data Mixed { a: Near, b: i8 } where a >= 0 and a % 2 == 0 and (b == 7 and a != b)
data Rising { a: i8, b: i8 } where -9 < a < b <= 9
data Falling { a: Near, b: Near } where 9 > a >= b
data Absolute { a: Near, b: i8 } where a.abs() < 9, 20 >= Int(b).abs()
data OnType { a: Nearer, b: i8 }
data Nested { two: Two } where 0 <= two.a <= 9, @two.b <= 9
data Tuple { two: (i8, i8) } where 0 <= two.0 <= two.1 <= 9
type Refined = Two where 0 <= it.a <= 9 and it.b < 0
data Either { a: i8, b: i8 } where a <= 9 and b <= 9 or a != b

data Branching { a: i8, b: i8 }
  where b >= 0 and if b > 5 and a <= 9 and b < 20 { a != b } else { true }

test "no range is lost in `and`" {
  expect_exact<Joined>()
  expect_exact<Mixed>()
}

test "no range is lost in a chain" {
  expect_exact<Rising>()
  expect_exact<Falling>()
}

test "no range is lost in abs()" {
  expect_exact<Absolute>()
  expect_exact<OnType>()
}

test "no range is lost for being inside another part" {
  expect_exact<Nested>()
  expect_exact<Tuple>()
  expect_exact<Refined>()
}

test "a comparison that needn't hold isn't taken as a range" {
  expect_exact<Either>()
  expect_exact<Branching>()
}

data Parenthesized { two: Two } where 0 <= (two).a <= 9

test "no range is lost for parentheses in a path" { expect_exact<Parenthesized>() }
