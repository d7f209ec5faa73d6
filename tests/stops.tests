// Types that stop the build, and their messages. Skipped fields are in skips.tests.

import glyphpack { Metrics }
import ./probes { build_error }

const em = 1000
const reach = 50
const form = "as a condition by itself on the field, as in `where -500 <= it <= 500`."

fn is_near(value: i8) -> Bool { -50 <= value <= 50 }

type Advance = Int where 0 <= it <= 2 * em
type Near = i8 where -100 <= it <= 100

// A field has no usable range.

data Unbounded { advance: Int }
data HalfBounded { advance: Int where it >= 0 }
data Unclear { bearing: i16 where it * it <= 10_000 }
data Empty { advance: Advance } where advance > 2000

test "a field whose width can't be worked out stops the build" {
  expect build_error<Unbounded>() == "advance has no lowest value. Give its range {form}"
  expect build_error<HalfBounded>() == "advance has no highest value. Give its range {form}"
  expect build_error<Unclear>() == "The range of bearing isn't clear. Give its range {form}"
  expect build_error<Empty>() == "The range of advance is empty."
}

// A field's range may be narrower than what was read.

fn unreadable_limit(field: Str, source: Str) -> Text {
  "The range of {field} isn't clear. Its limit in `{source}` can't be read. "
    + "Write that limit in digits, or take it out and give it {form}"
}

data Span { low: Int, high: Int } where -5 <= low <= 5, -5 <= high <= 9, low <= high
data ByName { box: Span } where box.high <= em / 200
data Named { a: Near, b: i8 } where a <= reach and b >= 0
data NamedEnd { a: Near, b: Near } where 0 <= a <= b <= reach
data NamedLow { a: Near, b: i8 } where -reach <= a and b >= 0

test "a named limit stops the build in a chain, beside an `and`, or on a field inside another" {
  expect build_error<ByName>() == unreadable_limit("box.high", "box.high <= em / 200")
  expect build_error<Named>() == unreadable_limit("a", "a <= reach and b >= 0")
  expect build_error<NamedEnd>() == unreadable_limit("a", "0 <= a <= b <= reach")
  expect build_error<NamedLow>() == unreadable_limit("a", "-reach <= a and b >= 0")
}

data Limits { em: Int }

const limits = Limits { em: 1000 }

data ByMember { advance: i16 where 0 <= it <= limits.em }

type Claimed { advance: u16, bearing: u8 }
  claim 0 <= @advance <= em

Claimed is Metrics { may read, build }

test "so does one that's a part of a constant, or is in a claim" {
  expect build_error<ByMember>() == unreadable_limit("advance", "0 <= it <= limits.em")
  expect build_error<Claimed>() == unreadable_limit("advance", "0 <= @advance <= em")
}

const _5 = 50

data NamedLikeDigits { a: Near, b: i8 } where a <= _5 and b >= 0

test "so does one whose name looks like digits" {
  expect build_error<NamedLikeDigits>() == unreadable_limit("a", "a <= _5 and b >= 0")
}

fn furthest() -> i8 { 50 }
fn size_of<size>() -> Int { size }
fn limit_for(b: Int) -> Int { b }

data Computed { a: Near, b: i8 } where a <= furthest()
data GenericCall { a: Near, b: i8 } where a <= size_of<4>()
data Labeled { a: Near, b: i8 } where a <= limit_for(b: 50)

test "a limit from a call stops the build, even with type arguments or a field's name as a label" {
  expect build_error<Computed>() == unreadable_limit("a", "a <= furthest()")
  expect build_error<GenericCall>() == unreadable_limit("a", "a <= size_of<4>()")
  expect build_error<Labeled>() == unreadable_limit("a", "a <= limit_for(b: 50)")
}

fn possible_range(field: Str, source: Str) -> Text {
  "The range of {field} isn't clear. `{source}` can't be read as one. Give its range {form}"
}

data ByCall { advance: i8 } where is_near(advance)
data Called { a: i8, b: i8 } where is_near(a)
data Negated { a: i8, b: i8 } where not a > 9 and b >= 0

test "another condition on one number stops the build, since it may be meant as its range" {
  expect build_error<ByCall>() == possible_range("advance", "is_near(advance)")
  expect build_error<Called>() == possible_range("a", "is_near(a)")
  expect build_error<Negated>() == possible_range("a", "not a > 9 and b >= 0")
}

type Units = distinct Int where -em < it < em

fn Units.abs(self) -> Int { Int(self).abs() }

data ByOwnAbs { bearing: Units } where bearing.abs() <= 100

test "a limit on a type's own `abs` stops the build" {
  expect build_error<ByOwnAbs>()
    == "The range of bearing isn't clear. `bearing.abs() <= 100` calls an `abs` that isn't Stet's. "
      + "If that's the absolute value, write `Int(x).abs()`. If it isn't, rename it."
}

// A condition can't be read at all.

fn unsupported(source: Str, code: Str) -> Text {
  "The condition `{source}` isn't clear, since it has `{code}`. "
    + "Write it without that, or move that part into a function."
}

const face = "Sans.Bold"

data Faced { a: i8, b: i8 } where 0 <= a <= 9 and if face == "Sans.Bold" { b != 0 } or b == 9
data Printed { a: i8, b: i8 } where "{a}".size <= 1
data Sized { a: i16, b: i16 } where "{" and b <= 9 and "}".size <= a + b
data Hidden { advance: u16, step: u8 } where "{[1, 2].map(k => k * advance / step)}".size < 9

test "a string stops the build, whatever is in it" {
  expect build_error<Faced>()
    == unsupported(`0 <= a <= 9 and if face == "Sans.Bold" { b != 0 } or b == 9`, `"`)
  expect build_error<Printed>() == unsupported(`"{a}".size <= 1`, `"`)
  expect build_error<Sized>() == unsupported(`"{" and b <= 9 and "}".size <= a + b`, `"`)
  expect build_error<Hidden>()
    == unsupported(`"{[1, 2].map(k => k * advance / step)}".size < 9`, `"`)
}

data Scales { advance: u16, step: u8 } where every scale in 1..3 { scale * advance / step < 900 }
data Rests { advance: u16, step: u8 } where every scale in 1..3 { scale * advance % step < 900 }
data Closure { advance: u16, step: u8 } where [1, 2].all(k => k * advance / step < 900)

test "an `every` or a closure stops the build, since dividing by 0 inside it would panic" {
  expect build_error<Scales>()
    == unsupported(`every scale in 1..3 { scale * advance / step < 900 }`, "every scale")
  expect build_error<Rests>()
    == unsupported(`every scale in 1..3 { scale * advance % step < 900 }`, "every scale")
  expect build_error<Closure>() == unsupported("[1, 2].all(k => k * advance / step < 900)", "=>")
}

type Halved { a: i8, b: i8 }
  claim if any half: i8 { @a == 2 * half } and @b <= 9 and @a > 0 { @a >= 2 }

Halved is Metrics { may read, build }

test "an `any` stops the build, even in the head of an `if`" {
  source = `if any half: i8 { @a == 2 * half } and @b <= 9 and @a > 0 { @a >= 2 }`
  expect build_error<Halved>() == unsupported(source, "any half:")
}

data Timed { advance: u16, step: u8 } where 1ms * advance / step < 900ms
data Shifted { advance: u16, step: u8 } where (i128(advance) << step) < 900
data Powered { a: u32, b: u32 } where i128(a) * b * a * b * a < 900

test "a Duration or an i128 stops the build, since an operator on it can panic" {
  expect build_error<Timed>() == unsupported("1ms * advance / step < 900ms", "1ms")
  expect build_error<Shifted>() == unsupported("(i128(advance) << step) < 900", "i128")
  expect build_error<Powered>() == unsupported("i128(a) * b * a * b * a < 900", "i128")
}

data JoinedShift { advance: u16, bearing: u8 } where advance < 1 << 10 and bearing <= 127

test "a `<<` stops the build if it's beside an `and`" {
  expect build_error<JoinedShift>() == unsupported("advance < 1 << 10 and bearing <= 127", "<<")
}

fn lowest<T>(_value: Int) -> Int { -128 }

data ArrowCall { a: i8, b: i8 } where lowest<fn() -> (Int, Int)>(5) <= a and b >= 0

test "a function's type as a type argument stops the build" {
  expect build_error<ArrowCall>()
    == unsupported("lowest<fn() -> (Int, Int)>(5) <= a and b >= 0", "->")
}

fn fits_in(text: Str, size: Int) -> Bool { text.size <= size }

data Ticked { a: i16, b: i16 } where fits_in(``a`(``, a + b) and b >= 0
data Outer { ticked: Frozen<Ticked>, unbounded: Int }
data Blank {} where every step in 0..2 { 1 / step > 0 }

type Quoted = u8 where it <= 9, "{it}" != "5"

test "such a condition stops the build wherever it is, even on a record with no fields" {
  for message in [build_error<Ticked>(), build_error<Outer>()] {
    expect message == unsupported("fits_in(``a`(``, a + b) and b >= 0", "`")
  }

  expect build_error<Blank>() == unsupported(`every step in 0..2 { 1 / step > 0 }`, "every step")
  expect build_error<Quoted>() == unsupported(`"{it}" != "5"`, `"`)
}

type Namesake { a: i8, reach: i8 }
  claim 16 <= @a <= reach

type OwnNamesake { reach: i8, b: i8 }
  claim 0 <= @reach <= reach

Namesake is Metrics { may read, build }
OwnNamesake is Metrics { may read, build }

test "a constant in a claim stops the build if it has a field's name" {
  reason = "isn't clear, since `reach` could be a field or a constant beside"
  advice = "Write `@reach` for the field, or rename the constant."
  expect build_error<Namesake>() == "The condition `16 <= @a <= reach` {reason} `@a`. {advice}"
  expect build_error<OwnNamesake>()
    == "The condition `0 <= @reach <= reach` {reason} `@reach`. {advice}"
}

// A type has several reasons to stop the build.

fn is_small(number: Int) -> Bool { number < 100 }

data FourFaults { bearing: i16, size: Int, em: u16 = 1000 }
  where is_small(bearing), "{bearing}" != "5"

data ThreeFaults { bearing: i16, size: Int, em: u16 = 1000 }
  where is_small(bearing), "{bearing}" != "5"

data TwoFaults { bearing: i16, size: Int, em: u16 = 1000 } where is_small(bearing)
data OneFault { bearing: i16, size: u8, em: u16 = 1000 } where is_small(bearing)

FourFaults is Metrics { skip em }

test "a skip comes first, then a condition's syntax, then a missing range, then a doubtful one" {
  expect build_error<FourFaults>().starts_with("em is skipped")
  expect build_error<ThreeFaults>() == unsupported(`"{bearing}" != "5"`, `"`)
  expect build_error<TwoFaults>() == "size has no lowest value. Give its range {form}"
  expect build_error<OneFault>() == possible_range("bearing", "is_small(bearing)")
}

data InnerFirst { printed: Printed, closure: Closure } where 1ms * closure.step < 9ms
data EmptyFirst { empty: Empty, unclear: Unclear }
data DoubtFirst { called: Called, named: Named }

test "among reasons of one kind, the message is about the first field's" {
  expect build_error<InnerFirst>() == build_error<Printed>()
  expect build_error<EmptyFirst>() == "The range of empty.advance is empty."
  expect build_error<DoubtFirst>() == possible_range("called.a", "is_near(a)")
}
