fn ranges<G: Metrics>() -> List<Text> {
  fields<G>.map(field => "{field.name} {field.low} {field.high}")
}

data Bare { a: u8, b: u16, c: u32, d: i8, e: i16, f: i32, g: Bool }

test "a type without conditions has its own range" {
  expect ranges<Bare>() == [
    "a 0 255",
    "b 0 65535",
    "c 0 4294967295",
    "d -128 127",
    "e -32768 32767",
    "f -2147483648 2147483647",
    "g 0 1",
  ]
}

const em = 1000

type Advance = Int where 0 <= it <= 2 * em
type Wide = Advance where it > em
type Even = u16 where it <= 100, it % 2 == 0, "has to be even"
type Units = distinct Int where -em < it < em

data Span { low: Int, high: Int } where -5 <= low <= 5, -5 <= high <= 9, low <= high

data Varied {
  advance: Advance,
  wide: Wide,
  even: Even,
  units: Units,
  fixed: Int where it == 7,
  narrowed: Advance,
  span: Span,
  anchor: (i8, Even),
} where 10 <= narrowed <= 9999, advance != wide

test "a range is what all of the conditions on the way to a number allow" {
  expect ranges<Varied>() == [
    "advance 0 2000", "wide 1001 2000", "even 0 100", "units -999 999", "fixed 7 7",
    "narrowed 10 2000", "span.low -5 5", "span.high -5 9", "anchor.0 -128 127", "anchor.1 0 100",
  ]
}

test "a record becomes a row that's in range, and comes back" (bare: Bare, varied: Varied) {
  expect from_row<Bare>(to_row(bare)) == bare and from_row<Varied>(to_row(varied)) == varied
  for i, value in to_row(bare) { expect fields<Bare>[i].holds(value) }
  for i, value in to_row(varied) { expect fields<Varied>[i].holds(value) }
}

fn varied_with(column: Int, value: Int) -> Varied {
  var row: List<Int> = [0, 1001, 2, -3, 7, 10, 1, 2, -9, 4]
  row[column] = value
  from_row<Varied>(row)
}

test "a broken condition is named, with the part that has it" {
  expect varied_with(7, 9).span == Span { low: 1, high: 9 }
  expect varied_with(9, 5) fails BrokenRule { field: "anchor.1", rule: "has to be even" }
  expect varied_with(7, 0) fails BrokenRule { field: "span", rule: "low <= high" }
  expect varied_with(0, 1001) fails BrokenRule { field: "", rule: "advance != wide" }
}

fn Units.abs(self) -> Int { Int(self).abs() }

data ByIntAbs { bearing: Units } where Int(bearing).abs() <= 100

test "`Int(x).abs()` is the absolute value, even if x has its own `abs`" {
  expect ranges<ByIntAbs>() == ["bearing -100 100"]
}

data Unchanged { span: Span, near: Near, step: u8, is_mark: Bool }
  where -5 <= span.low <= span.high <= 99,
    is_near(near) or near % 2 == 0,
    near * near > 3,
    step % 4 == 0,
    step != 8,
    not is_mark

test "conditions that add nothing to the ranges don't change them" {
  expect ranges<Unchanged>()
    == ["span.low -5 5", "span.high -5 9", "near -100 100", "step 0 255", "is_mark 0 1"]
}

data Repeated { x_min: Advance, x_max: Advance, gap: i8 }
  where 0 <= x_min <= x_max <= 2 * em, gap.abs() > 1

test "conditions that can't be read don't stop a type that allows the ends of its ranges" {
  expect ranges<Repeated>() == ["x_min 0 2000", "x_max 0 2000", "gap -128 127"]
}

data Ints { low: Int, high: Int, bearing: Int where it.abs() <= 100 } where 0 <= low <= high <= 900

test "an Int can get both of its ends from any form that's read" {
  expect ranges<Ints>() == ["low 0 900", "high 0 900", "bearing -100 100"]
}

// The type itself says which rows are allowed, however its conditions are written. So this tries
// every row of a type that has two i8s, and returns each field's lowest and highest value.
fn allowed_ranges<G: Metrics>() -> List<Text> {
  var seen = [Set<Int>(), Set<Int>()]
  for a in -128..=127 {
    for b in -128..=127 {
      _ = from_row<G>([a, b]) catch _ { continue }
      seen[0].add(a)
      seen[1].add(b)
    }
  }

  var found = List<Text>()
  for i, number in G.declared() {
    values = seen[i].keys()
    found.push("{number.name} {values.min() else never} {values.max() else never}")
  }

  found
}

fn expect_exact<G: Metrics>() { expect ranges<G>() == allowed_ranges<G>() }

fn is_near(value: i8) -> Bool { -50 <= value <= 50 }

type Near = i8 where -100 <= it <= 100
type Nearer = i8 where it >= -90, it.abs() <= 9

data Two { a: i8, b: i8 }
data Joined { a: i8, b: i8 } where 0 <= a <= 9 and b > -3
data Mixed { a: Near, b: i8 } where a >= 0 and a % 2 == 0 and (b == 7 and a != b)
data Rising { a: i8, b: i8 } where -9 < a < b <= 9
data Falling { a: Near, b: Near } where 9 > a >= b
data Absolute { a: Near, b: i8 } where a.abs() < 9, 20 >= Int(b).abs()
data OnType { a: Nearer, b: i8 }
data Nested { two: Two } where 0 <= two.a <= 9, @two.b <= 9
data Tuple { two: (i8, i8) } where 0 <= two.0 <= two.1 <= 9
type Refined = Two where 0 <= it.a <= 9 and it.b < 0
data Either { a: i8, b: i8 } where a <= 9 and b <= 9 or a != b

data Branching { a: i8, b: i8 }
  where b >= 0 and if b > 5 and a <= 9 and b < 20 { a != b } else { true }

test "no range is lost in `and`" {
  expect_exact<Joined>()
  expect_exact<Mixed>()
}

test "no range is lost in a chain" {
  expect_exact<Rising>()
  expect_exact<Falling>()
}

test "no range is lost in abs()" {
  expect_exact<Absolute>()
  expect_exact<OnType>()
}

test "no range is lost for being inside another part" {
  expect_exact<Nested>()
  expect_exact<Tuple>()
  expect_exact<Refined>()
}

test "a comparison that needn't hold isn't taken as a range" {
  expect_exact<Either>()
  expect_exact<Branching>()
}

data Parenthesized { two: Two } where 0 <= (two).a <= 9

test "no range is lost for parentheses in a path" { expect_exact<Parenthesized>() }

fn fits_scaled(advance: Int, step: Int) -> Bool { step > 0 and 2 * advance / step < 900 }

data Moved { advance: u16, step: u8 }
  where advance <= 1000 and fits_scaled(advance, step), "too wide"

test "it builds once that part is in a function" {
  expect ranges<Moved>() == ["advance 0 1000", "step 0 255"]
  expect from_row<Moved>([500, 0]) fails BrokenRule { field: "", rule: "too wide" }
}
