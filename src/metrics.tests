fn ranges<G: Metrics>() -> List<Text> {
  fields<G>.map(field => "{field.name} {field.low} {field.high}")
}

data Bare { a: u8, b: u16, c: u32, d: i8, e: i16, f: i32, g: Bool }

test "a type without conditions has its own range" {
  expect ranges<Bare>() == [
    "a 0 255",
    "b 0 65535",
    "c 0 4294967295",
    "d -128 127",
    "e -32768 32767",
    "f -2147483648 2147483647",
    "g 0 1",
  ]
}

const em = 1000

type Advance = Int where 0 <= it <= 2 * em
type Wide = Advance where it > em
type Even = u16 where it <= 100, it % 2 == 0, "has to be even"
type Units = distinct Int where -em < it < em

data Span { low: Int, high: Int } where -5 <= low <= 5, -5 <= high <= 9, low <= high

data Varied {
  advance: Advance,
  wide: Wide,
  even: Even,
  units: Units,
  fixed: Int where it == 7,
  narrowed: Advance,
  span: Span,
  anchor: (i8, Even),
} where 10 <= narrowed <= 9999, advance != wide

test "a range is what all of the conditions on the way to a number allow" {
  expect ranges<Varied>() == [
    "advance 0 2000", "wide 1001 2000", "even 0 100", "units -999 999", "fixed 7 7",
    "narrowed 10 2000", "span.low -5 5", "span.high -5 9", "anchor.0 -128 127", "anchor.1 0 100",
  ]
}

test "a record becomes a row that's in range, and comes back" (bare: Bare, varied: Varied) {
  expect from_row<Bare>(to_row(bare)) == bare and from_row<Varied>(to_row(varied)) == varied
  for i, value in to_row(bare) { expect fields<Bare>[i].holds(value) }
  for i, value in to_row(varied) { expect fields<Varied>[i].holds(value) }
}

fn varied_with(column: Int, value: Int) -> Varied {
  var row: List<Int> = [0, 1001, 2, -3, 7, 10, 1, 2, -9, 4]
  row[column] = value
  from_row<Varied>(row)
}

test "a broken condition is named, with the part that has it" {
  expect varied_with(7, 9).span == Span { low: 1, high: 9 }
  expect varied_with(9, 5) fails BrokenRule { field: "anchor.1", rule: "has to be even" }
  expect varied_with(7, 0) fails BrokenRule { field: "span", rule: "low <= high" }
  expect varied_with(0, 1001) fails BrokenRule { field: "", rule: "advance != wide" }
}

// Returns the message that would stop the build.
fn build_error<G: Metrics>() -> Text {
  _ = checked_fields<G>() catch refused { return refused.message }
  ""
}

data Unbounded { advance: Int }
data HalfBounded { advance: Int where it >= 0 }
data Unclear { bearing: i16 where it * it <= 10_000 }
data Empty { advance: Advance } where advance > 2000

test "a field whose width can't be worked out stops the build" {
  expect build_error<Unbounded>().starts_with("advance has no lowest value. ")
  expect build_error<HalfBounded>().starts_with("advance has no highest value. ")
  expect build_error<Unclear>().starts_with("The range of bearing isn't clear. ")
  expect build_error<Empty>() == "The range of advance is empty."
}

data ByName { box: Span } where box.high <= em / 200
data ByCall { advance: i8 } where is_near(advance)

test "a condition that can't be read as a range stops the build, with a form that works" {
  form = "as a condition by itself on the field, as in `where -500 <= it <= 500`."
  expect build_error<ByName>()
    == "The range of box.high isn't clear. Its limit in "
      + "`box.high <= em / 200` can't be read. Write that limit in digits, or take it out and give it {form}"
  expect build_error<ByCall>()
    == "The range of advance isn't clear. "
      + "`is_near(advance)` can't be read as one. Give its range {form}"
}

fn Units.abs(self) -> Int { Int(self).abs() }

data ByOwnAbs { bearing: Units } where bearing.abs() <= 100
data ByIntAbs { bearing: Units } where Int(bearing).abs() <= 100

test "a limit on a type's own `abs` stops the build, with a form that works" {
  expect build_error<ByOwnAbs>()
    == "The range of bearing isn't clear. `bearing.abs() <= 100` calls an `abs` that isn't Stet's. "
      + "If that's the absolute value, write `Int(x).abs()`. If it isn't, rename it."
  expect ranges<ByIntAbs>() == ["bearing -100 100"]
}

data Unchanged { span: Span, near: Near, step: u8, is_mark: Bool }
  where -5 <= span.low <= span.high <= 99,
    is_near(near) or near % 2 == 0,
    near * near > 3,
    step % 4 == 0,
    step != 8,
    not is_mark

test "conditions that add nothing to the ranges don't change them" {
  expect ranges<Unchanged>()
    == ["span.low -5 5", "span.high -5 9", "near -100 100", "step 0 255", "is_mark 0 1"]
}

data Repeated { x_min: Advance, x_max: Advance, gap: i8 }
  where 0 <= x_min <= x_max <= 2 * em, gap.abs() > 1

test "conditions that can't be read don't stop a type that allows the ends of its ranges" {
  expect ranges<Repeated>() == ["x_min 0 2000", "x_max 0 2000", "gap -128 127"]
}

data Ints { low: Int, high: Int, bearing: Int where it.abs() <= 100 } where 0 <= low <= high <= 900

test "an Int can get both of its ends from any form that's read" {
  expect ranges<Ints>() == ["low 0 900", "high 0 900", "bearing -100 100"]
}

// The type itself says which rows are allowed, however its conditions are written. So this tries
// every row of a type that has two i8s, and returns each field's lowest and highest value.
fn allowed_ranges<G: Metrics>() -> List<Text> {
  var seen = [Set<Int>(), Set<Int>()]
  for a in -128..=127 {
    for b in -128..=127 {
      _ = from_row<G>([a, b]) catch _ { continue }
      seen[0].add(a)
      seen[1].add(b)
    }
  }

  var found = List<Text>()
  for i, number in G.declared() {
    values = seen[i].keys()
    found.push("{number.name} {values.min() else never} {values.max() else never}")
  }

  found
}

// The field `a` is limited in most of these types, so it's the one that a message has to name.
fn expect_exact_or_stopped<G: Metrics>(start: Str = "The range of a isn't clear. ") {
  found = checked_fields<G>() catch refused {
    expect refused.message.starts_with(start)
    return
  }

  expect found.map(field => "{field.name} {field.low} {field.high}") == allowed_ranges<G>()
}

const reach = 50

fn furthest() -> i8 { 50 }
fn is_near(value: i8) -> Bool { -50 <= value <= 50 }

type Near = i8 where -100 <= it <= 100
type Nearer = i8 where it >= -90, it.abs() <= 9

data Two { a: i8, b: i8 }
data Joined { a: i8, b: i8 } where 0 <= a <= 9 and b > -3
data Mixed { a: Near, b: i8 } where a >= 0 and a % 2 == 0 and (b == 7 and a != b)
data Rising { a: i8, b: i8 } where -9 < a < b <= 9
data Falling { a: Near, b: Near } where 9 > a >= b
data Absolute { a: Near, b: i8 } where a.abs() < 9, 20 >= Int(b).abs()
data OnType { a: Nearer, b: i8 }
data Nested { two: Two } where 0 <= two.a <= 9, @two.b <= 9
data Tuple { two: (i8, i8) } where 0 <= two.0 <= two.1 <= 9
type Refined = Two where 0 <= it.a <= 9 and it.b < 0
data Named { a: Near, b: i8 } where a <= reach and b >= 0
data NamedEnd { a: Near, b: Near } where 0 <= a <= b <= reach
data NamedLow { a: Near, b: i8 } where -reach <= a and b >= 0
data Computed { a: Near, b: i8 } where a <= furthest()
data Called { a: i8, b: i8 } where is_near(a)
data Negated { a: i8, b: i8 } where not a > 9 and b >= 0
data Either { a: i8, b: i8 } where a <= 9 and b <= 9 or a != b

data Branching { a: i8, b: i8 }
  where b >= 0 and if b > 5 and a <= 9 and b < 20 { a != b } else { true }

test "no range is lost in `and`" {
  expect_exact_or_stopped<Joined>()
  expect_exact_or_stopped<Mixed>()
}

test "no range is lost in a chain" {
  expect_exact_or_stopped<Rising>()
  expect_exact_or_stopped<Falling>()
}

test "no range is lost in abs()" {
  expect_exact_or_stopped<Absolute>()
  expect_exact_or_stopped<OnType>()
}

test "no range is lost for being inside another part" {
  expect_exact_or_stopped<Nested>()
  expect_exact_or_stopped<Tuple>()
  expect_exact_or_stopped<Refined>()
}

test "no range is lost for having a name" {
  expect_exact_or_stopped<Named>()
  expect_exact_or_stopped<NamedEnd>()
  expect_exact_or_stopped<NamedLow>()
  expect_exact_or_stopped<Computed>()
  expect_exact_or_stopped<Called>()
}

test "a comparison that needn't hold isn't taken as a range" {
  expect_exact_or_stopped<Negated>()
  expect_exact_or_stopped<Either>()
  expect_exact_or_stopped<Branching>()
}

const _5 = 50

fn size_of<size>() -> Int { size }

data NamedLikeDigits { a: Near, b: i8 } where a <= _5 and b >= 0
data GenericCall { a: Near, b: i8 } where a <= size_of<4>()

test "a limit that only looks like digits or a chain isn't misread" {
  expect_exact_or_stopped<NamedLikeDigits>()
  expect_exact_or_stopped<GenericCall>()
}

fn limit_for(b: Int) -> Int { b }

data Labeled { a: Near, b: i8 } where a <= limit_for(b: 50)

test "a label isn't taken for the field of that name" { expect_exact_or_stopped<Labeled>() }

const face = "Sans.Bold"

data Faced { a: i8, b: i8 } where 0 <= a <= 9 and if face == "Sans.Bold" { b != 0 } or b == 9
data Printed { a: i8, b: i8 } where "{a}".size <= 1

test "a string isn't taken for a record's name" {
  expect_exact_or_stopped<Faced>("The condition `0 <= a <= 9 and if face")
}

test "no range is lost for being in a string" {
  expect_exact_or_stopped<Printed>("The condition `\"")
}

type Halved { a: i8, b: i8 }
  claim if any half: i8 { @a == 2 * half } and @b <= 9 and @a > 0 { @a >= 2 }

Halved is Metrics { may read, build }

test "the block of an `any` isn't taken for that of an `if`" {
  expect_exact_or_stopped<Halved>("The condition `if any half")
}

type Namesake { a: i8, reach: i8 }
  claim 16 <= @a <= reach

type OwnNamesake { reach: i8, b: i8 }
  claim 0 <= @reach <= reach

Namesake is Metrics { may read, build }
OwnNamesake is Metrics { may read, build }

test "a constant in a claim isn't taken for the field of that name" {
  expect_exact_or_stopped<Namesake>("The condition `16 <= @a <= reach`")
}

test "the message says what to write" {
  expect build_error<Namesake>()
    == "The condition `16 <= @a <= reach` isn't clear, since `reach` could be a field or a constant "
      + "beside `@a`. Write `@reach` for the field, or rename the constant."
}

test "no range is lost for such a constant" {
  expect_exact_or_stopped<OwnNamesake>("The condition `0 <= @reach <= reach`")
}

fn lowest<T>(_value: Int) -> Int { -128 }

data ArrowCall { a: i8, b: i8 } where lowest<fn() -> (Int, Int)>(5) <= a and b >= 0

test "type arguments aren't taken for a chain" {
  expect_exact_or_stopped<ArrowCall>("The condition `lowest<")
}

data Parenthesized { two: Two } where 0 <= (two).a <= 9

test "no range is lost for parentheses in a path" { expect_exact_or_stopped<Parenthesized>() }

// The type's condition has no answer for this row. So the row breaks it, or else the build stops.
fn expect_broken_or_stopped<G: Metrics>(row: [Int], quoted: Str) {
  _ = checked_fields<G>() catch refused {
    expect refused.message.contains(quoted)
    return
  }

  expect from_row<G>(row) fails BrokenRule
}

data Scales { advance: u16, step: u8 } where every scale in 1..3 { scale * advance / step < 900 }
data Rests { advance: u16, step: u8 } where every scale in 1..3 { scale * advance % step < 900 }
data Closure { advance: u16, step: u8 } where [1, 2].all(k => k * advance / step < 900)
data Hidden { advance: u16, step: u8 } where "{[1, 2].map(k => k * advance / step)}".size < 9

test "dividing by 0 inside an `every` doesn't panic" {
  expect_broken_or_stopped<Scales>([500, 0], `every scale in 1..3 { scale * advance / step < 900 }`)
  expect_broken_or_stopped<Rests>([500, 0], `every scale in 1..3 { scale * advance % step < 900 }`)
}

test "dividing by 0 inside a closure doesn't panic" {
  expect_broken_or_stopped<Closure>([500, 0], "[1, 2].all(k => k * advance / step < 900)")
  expect_broken_or_stopped<Hidden>([500, 0], "k => k * advance / step")
}

data Timed { advance: u16, step: u8 } where 1ms * advance / step < 900ms
data Shifted { advance: u16, step: u8 } where (i128(advance) << step) < 900
data Powered { a: u32, b: u32 } where i128(a) * b * a * b * a < 900

test "an operator on a Duration or an i128 doesn't panic" {
  expect_broken_or_stopped<Timed>([500, 0], "1ms * advance / step < 900ms")
  expect_broken_or_stopped<Shifted>([500, 200], "(i128(advance) << step) < 900")
  expect_broken_or_stopped<Powered>([4_000_000_000, 4_000_000_000], "i128(a) * b * a * b * a < 900")
}

fn fits_in(text: Str, size: Int) -> Bool { text.size <= size }

data Ticked { a: i16, b: i16 } where fits_in(``a`(``, a + b) and b >= 0
data Sized { a: i16, b: i16 } where "{" and b <= 9 and "}".size <= a + b
data Outer { ticked: Frozen<Ticked>, unbounded: Int }
data Blank {} where every step in 0..2 { 1 / step > 0 }

type Quoted = u8 where it <= 9, "{it}" != "5"

test "a condition that isn't supported stops the build, wherever it is" {
  expect build_error<Scales>()
    == "The condition `every scale in 1..3 \{ scale * advance / step < 900 \}` isn't clear, since it "
      + "has `every scale`. Write it without that, or move that part into a function."
  for message in [build_error<Ticked>(), build_error<Outer>()] {
    expect message.starts_with("The condition `fits_in(")
  }

  for message in [build_error<Sized>(), build_error<Blank>(), build_error<Quoted>()] {
    expect message.starts_with("The condition `")
  }
}

fn fits_scaled(advance: Int, step: Int) -> Bool { step > 0 and 2 * advance / step < 900 }

data Moved { advance: u16, step: u8 }
  where advance <= 1000 and fits_scaled(advance, step), "too wide"

test "it builds once that part is in a function" {
  expect ranges<Moved>() == ["advance 0 1000", "step 0 255"]
  expect from_row<Moved>([500, 0]) fails BrokenRule { field: "", rule: "too wide" }
}
