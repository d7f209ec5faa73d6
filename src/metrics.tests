fn ranges<G: Metrics>() -> List<Text> {
  fields<G>.map(field => "{field.name} {field.low} {field.high}")
}

data Bare { a: u8, b: u16, c: u32, d: i8, e: i16, f: i32, g: Bool }

test "a type without conditions has its own range" {
  expect ranges<Bare>() == [
    "a 0 255",
    "b 0 65535",
    "c 0 4294967295",
    "d -128 127",
    "e -32768 32767",
    "f -2147483648 2147483647",
    "g 0 1",
  ]
}

const em = 1000

type Advance = Int where 0 <= it <= 2 * em
type Wide = Advance where it > em
type Even = u16 where it <= 100, it % 2 == 0, "has to be even"
type Units = distinct Int where -em < it < em

data Span { low: Int, high: Int } where -5 <= low <= 5, -5 <= high <= 9, low <= high

data Varied {
  advance: Advance,
  wide: Wide,
  even: Even,
  units: Units,
  fixed: Int where it == 7,
  narrowed: Advance,
  span: Span,
  anchor: (i8, Even),
} where 10 <= narrowed <= 9999, advance != wide

test "a range is what all of the conditions on the way to a number allow" {
  expect ranges<Varied>() == [
    "advance 0 2000", "wide 1001 2000", "even 0 100", "units -999 999", "fixed 7 7",
    "narrowed 10 2000", "span.low -5 5", "span.high -5 9", "anchor.0 -128 127", "anchor.1 0 100",
  ]
}

test "a record becomes a row that's in range, and comes back" (bare: Bare, varied: Varied) {
  expect from_row<Bare>(to_row(bare)) == bare and from_row<Varied>(to_row(varied)) == varied
  for i, value in to_row(bare) { expect fields<Bare>[i].holds(value) }
  for i, value in to_row(varied) { expect fields<Varied>[i].holds(value) }
}

fn varied_with(column: Int, value: Int) -> Varied {
  var row: List<Int> = [0, 1001, 2, -3, 7, 10, 1, 2, -9, 4]
  row[column] = value
  from_row<Varied>(row)
}

test "a broken condition is named, with the part that has it" {
  expect varied_with(7, 9).span == Span { low: 1, high: 9 }
  expect varied_with(9, 5) fails BrokenRule { field: "anchor.1", rule: "has to be even" }
  expect varied_with(7, 0) fails BrokenRule { field: "span", rule: "low <= high" }
  expect varied_with(0, 1001) fails BrokenRule { field: "", rule: "advance != wide" }
}

// Returns the message that would stop the build.
fn build_error<G: Metrics>() -> Text {
  _ = fields_from(G.declared()) catch refused { return refused.message }
  ""
}

data Unbounded { advance: Int }
data HalfBounded { advance: Int where it >= 0 }
data Unclear { bearing: i16 where it.abs() <= 100 }
data Empty { advance: Advance } where advance > 2000

test "a field whose width can't be worked out stops the build" {
  expect build_error<Unbounded>().starts_with("advance has no lowest value. ")
  expect build_error<HalfBounded>().starts_with("advance has no highest value. ")
  expect build_error<Unclear>().starts_with("The range of bearing isn't clear. ")
  expect build_error<Empty>() == "The range of advance is empty."
}
