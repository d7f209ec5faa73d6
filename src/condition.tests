fn shown(found: [Finding]) -> Text {
  found
    .map(finding => match finding.limit {
      :at_least(low) => "{finding.name} >= {low}"
      :at_most(high) => "{finding.name} <= {high}"
      :unreadable => "{finding.name} unreadable"
      :own_abs => "{finding.name} by its own abs"
      :possible => "{finding.name}?"
    })
    .join(", ")
}

fn plain(name: Str) -> Number {
  Number { name, routes: [Route { path: name, has_abs: true }] }
}

const record = Scope { numbers: ["a", "b", "box.low", "box.high"].map(plain), is_record: true }

fn on_record(source: Str) -> Text { shown(read_limits(source, record)) }

test "a number and a constant can be written in several ways" {
  for source in ["a <= 1_000", "(@a)<=(1000)", "1001 > self.a", "((Int(a) < 1001))"] {
    expect on_record(source) == "a <= 1000, a?"
  }

  for source in ["a.abs() <= 9", "Int(a).abs() < 10", "9 >= Int(a\n  .abs())", "@a.abs() == 9"] {
    expect on_record(source) == "a >= -9, a <= 9, a?"
  }
}

test "a constant that isn't in digits is unreadable" {
  for constant in ["em", "-em", "2 * 500", "0xff", "i8.max_value()", "limits.a", "top().a"] {
    expect on_record("box.low <= {constant}") == "box.low unreadable, box.low?"
  }

  expect on_record("0 <= a <= b <= em") == "a >= 0, b >= 0, b unreadable, a unreadable"
  expect on_record("a > 9223372036854775807") == "a unreadable, a?"
}

test "a condition that relates numbers limits none" {
  for source in [
    "a <= b",
    "0 <= b - a <= 1000",
    "(a - b).abs() <= 9",
    "a <= 9 or b <= 9",
    "@a <= @width()",
    "box.width() <= 9",
    "is_tidy(box)",
    "is_tidy(self)",
    "a <= 9 and b <= 9 or a == b",
  ] {
    expect on_record(source) == ""
  }
}

test "any other condition on one number is possibly its range, unless it has % or !=" {
  for source in [
    "is_near(a)", "a is 0..=9", "2 * a <= 9", "not 0 <= a <= 9", "a == 0 or a > 9", "a.abs() > 9",
    "is_multiple<4>(a)", "a == true",
  ] {
    expect on_record(source) == "a?"
  }

  for source in ["a % 2 == 0", "a % 10 < 5", "a != 0"] { expect on_record(source) == "" }
}

test "a field's bare name is only read in a condition that can't be a claim" {
  for source in ["@a <= 9, b <= 9", "is_tidy(self) and (box).low <= 9", "a <= @width()"] {
    expect on_record(source) fails Ambiguous { .. }
  }

  expect on_record("@a <= f(b: :box, limits.b)") == "a unreadable, a?"
}

test "outside a record, only `it` names a number" {
  scope = Scope { numbers: ["low", "high"].map(plain), is_record: false }
  expect shown(read_limits("it.high <= low", scope)) == "high unreadable, high?"
}

type Small = Int where -5 <= it <= 5

// A chain of a and b between two constants, or that chain without one end.
data Chain { low: Small?, high: Small?, is_strict: [Bool; 3], is_falling: Bool, has_abs: Bool }

fn Chain.source(self) -> Text {
  signs = @is_strict.map(is_strict => if is_strict { "<" } else { "<=" })
  var words: List<Text> = [if @has_abs { "a.abs()" } else { "a" }, signs[1], "b"]
  if @low is some(low) { words = ["{low}", signs[0]] + words }
  if @high is some(high) { words += [signs[2], "{high}"] }
  if @is_falling { words.reversed().join(" ").replace("<", ">") } else { words.join(" ") }
}

fn Chain.allows(self, a: Int, b: Int) -> Bool {
  values = [@low else -99, if @has_abs { a.abs() } else { a }, b, @high else 99]
  [0, 1, 2].all(i => values[i] < values[i + 1] or values[i] == values[i + 1] and not @is_strict[i])
}

fn is_within(found: [Finding], name: Str, value: Int) -> Bool {
  found.all(
    finding => finding.name != name or match finding.limit {
      :at_least(low) => value >= low
      :at_most(high) => value <= high
      :unreadable | :own_abs => false
      :possible => true
    }
  )
}

test "the limits that are read let in every row that the chains allow" (one: Chain, other: Chain) {
  found = read_limits("{one.source()} and ({other.source()})", record)
  expect found == read_limits(one.source(), record) + read_limits(other.source(), record)
  for a in -9..=9 {
    for b in -9..=9 {
      if one.allows(a, b) and other.allows(a, b) {
        expect is_within(found, "a", a) and is_within(found, "b", b)
      }
    }
  }
}

test "a chain with both ends is read exactly" (given: Chain, low: Small, high: Small) {
  chain = Chain { ..given, low, high, has_abs: false }
  found = read_limits(chain.source(), record)
  others = List.filled_by(19, i => i - 9)
  for value in others {
    expect is_within(found, "a", value) == others.any(b => chain.allows(value, b))
    expect is_within(found, "b", value) == others.any(a => chain.allows(a, value))
  }
}
