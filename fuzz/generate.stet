// Prints a program that declares random glyph types, and checks the ranges that each one gets.
//
// Each limit is chosen first and then spelled in a random way, so the ranges to expect never come
// from reading a condition. Its arguments are a seed and the number of types.

import random { Rng }

// A condition on the numbers $0 and $1, and the limits that it puts on each.
data Part { source: Text, lows: [Int; 2] = [-128; 2], highs: [Int; 2] = [127; 2] }

// These have to hold too, but none is a range.
const other_conditions = [
  "$0 != $1",
  "$0 % 2 == 0",
  "$0 <= $1",
  "lowest< Int>($0) < $1 + 200",
  "0 <= $1 - $0 <= 7",
  "($0 <= 3 or $1 >= 2)",
  "not ($0 <= 3 and $1 <= 2)",
  "($0 <= 3 and $1 <= 2 or $1 > 5)",
  "min($0, $1) <= 3",
  `(if $0 > 0 and $1 <= 4 and $0 <= 3 { $0 != $1 } else { true })`,
]

// Each of these has no answer for some values in range.
const partial_conditions = [
  "$0 / $1 != 7",
  "$0 % $1 != 7",
  "steps[$0] != $1",
  "u8($0) != $1",
  "(Int($0) >> $1) != 7",
]

// So have these, and Stet panics for them.
const panicking_conditions = [
  "1ms * Int($0) / Int($1) != 7ms",
  "Duration.from_ms(Int($0)) / Int($1) != Duration.from_ms(7)",
  "(i128($0) << $1) != 7",
]

// Each of these has something that could be mistaken for a block, a record's name or a chain.
const lookalikes = [
  `Spot { x: $0 } != Spot { x: 1 }`,
  `Spot { x: $1 } is Spot { x: 2 }`,
  `Tagged<Int> { x: $0 } != Tagged<Int> { x: $1 }`,
  `face == "Sans.Bold"`,
  `"{$0}) or ".size + Int('(') != $1`,
  "lowest<fn() -> (Int, Int)>(5) <= $0",
]

// Each of these is the constant ?, and uses a field's name # for something else.
const namesakes = [
  "total(#: ?)",
  "total(#:?)",
  "(Names \{ #: ? \}).#",
  "(? + zero(:#))",
  "(? + zero(name: :#))",
  "(? + zero(Name.#))",
  "(? + names.#)",
]

const preamble = `
  import /fuzz/check { check, check_stops }
  import /src/metrics { Metrics }

  data Blank {}
  data Spot { x: Int }
  data Tagged<T> { x: T }
  data Names { a: Int = 0, b: Int = 0, box: Int = 0, it: Int = 0 }
  type Name = a | b | box | it

  fn total(a: Int = 0, b: Int = 0, box: Int = 0, it: Int = 0) -> Int { a + b + box + it }
  fn zero(name: Name) -> Int { 0 * Int(name) }
  fn lowest<T>(_value: Int) -> Int { -128 }

  const face = "Sans.Bold"
  const names = Names {}
  const steps = [0, 1]
  `

type Writer {
  rng: Rng,
  // Every range of the current type has this number and the next, so that none is empty.
  center: Int = 0,
  // Whether the current type may give a constant by its name, and so may stop the build.
  may_name: Bool = false,
  // The one form that those constants take, if any. Another could stop the build, and hide a slip.
  namesake: Text? = none,
  // Whether it keeps to plain spellings and commas, for which the compiler gives the range itself.
  is_plain: Bool = false,
  // Whether it may go beyond what README.md lets a condition use, and whether it has.
  may_go_beyond: Bool = false,
  is_beyond: Bool = false,
  // Stet has no shadowing, so each variable gets a new name.
  variable_count: Int = 0,
}

fn Writer.pick(edit self, choices: [Str]) -> Text { choices[@rng.below(choices.size)] }

// Decides whether to write something that README.md doesn't let a condition use. Most types have
// none, since one that stops the build can't show a wrong range.
fn Writer.goes_beyond(edit self, chance: F64) -> Bool {
  if not @may_go_beyond or not @rng.chance(chance) { return false }
  @is_beyond = true
  true
}

fn Writer.constant(edit self, value: Int) -> Text {
  sign = if value < 0 { "-" } else { "" }
  if @may_name and @rng.chance(0.3) {
    if @namesake is some(form) { return form.replace("?", "{value}") }
    return @pick(["{sign}n{value.abs()}", "({value} * 1)", "{sign}0x{value.abs().hex(1)}"])
  }

  if @is_plain { "{value}" } else { @pick(["{value}", "{value}", "({value})", "(({value}))"]) }
}

fn Writer.number(edit self, which: Int) -> Text {
  if @is_plain { return "${which}" }
  @pick(["$", "$", "($)", "Int($)", "Int(($))"]).replace("$", "${which}")
}

// Writes terms and signs that rise from left to right, either that way or the other way round.
fn Writer.chain(edit self, words: [Text]) -> Text {
  if @rng.chance(0.5) { words.join(" ") } else { words.reversed().join(" ").replace("<", ">") }
}

// Returns a chain of one number or both, with a constant at one end or both.
fn Writer.range(edit self, numbers: [Int]) -> Part {
  var part = Part { source: "" }, words = List<Text>()
  gaps = List.filled_by(numbers.size + 1, _ => @rng.below(2))
  signs = gaps.map(gap => if gap == 1 { "<" } else { "<=" })
  (low, high) = (@center - 2 - @rng.below(4), @center + 3 + @rng.below(4))
  ends = @pick(["low", "high", "both", "both"])
  if ends != "high" {
    // It's the nearest constant that counts.
    if @rng.chance(0.1) { words += ["-20", "<"] }
    words += [@constant(low), signs[0]]
  }

  for i, which in numbers {
    if i > 0 { words.push(signs[i]) }
    words.push(@number(which))
    if ends != "high" { part.lows[which] = low + gaps[..=i].sum() }
    if ends != "low" { part.highs[which] = high - gaps[i + 1..].sum() }
  }

  if ends != "low" { words += [signs[numbers.size], @constant(high)] }
  Part { ..part, source: @chain(words) }
}

fn Writer.magnitude(edit self, which: Int) -> Part {
  limit = @center.abs() + 1 + @rng.below(4)
  (sign, written) = if @rng.chance(0.5) { ("<", limit + 1) } else { ("<=", limit) }
  var part = Part { source: @chain(["{@number(which)}.abs()", sign, @constant(written)]) }
  part.lows[which] = -limit
  part.highs[which] = limit
  part
}

fn Writer.part_about(edit self, which: Int) -> Part {
  if @rng.chance(0.7) { @range([which]) } else { @magnitude(which) }
}

// Returns any Bool that an `and` or an `or` can follow, from the grammar of a condition.
// allow(may-not-terminate): each level has a smaller depth
fn Writer.operand(edit self, depth: Int) -> Text {
  if depth == 0 {
    if @goes_beyond(0.02) { return @pick(panicking_conditions) }
    return if @rng.chance(0.2) {
      @pick(partial_conditions)
    } else {
      @part_about(@rng.below(2)).source
    }
  }

  if @goes_beyond(0.2) { return @quantified(@logic(depth - 1)) }
  if @goes_beyond(0.2) { return @pick(lookalikes) }
  if @rng.chance(0.15) { return "not {@operand(depth - 1)}" }
  if @rng.chance(0.15) { return @operand(0) }
  inner = @logic(depth - 1)
  match @rng.below(5) {
    0 => "({inner})"
    1 => "(if {inner} \{ {@logic(depth - 1)} \} else \{ false \})"
    2 => "(match $0 \{ {@arm(depth - 1)}; else => {inner} \})"
    else => "if {inner} \{ {@logic(depth - 1)} \}"
  }
}

// Returns an arm with any kind of pattern and body, and perhaps an `if`.
// allow(may-not-terminate): each level has a smaller depth
fn Writer.arm(edit self, depth: Int) -> Text {
  pattern = @pick(["0", "-1", "0 | 2", "1..=3", "2..", "..0", "(1)"])
  guard: Text = if @rng.chance(0.6) { " if {@logic(depth)}" } else { "" }
  "{pattern}{guard} => {@pick(["#", `{ # }`]).replace("#", @logic(depth))}"
}

fn Writer.quantified(edit self, body: Str) -> Text {
  @variable_count += 1
  if @rng.chance(0.3) {
    return "steps.all(# => # > 0 or {body})".replace("#", "v{@variable_count}")
  }

  head = @pick(["# in 0..2", "# in [0, 1]", "# in steps", "_, # in steps", "# in steps, _ in 0..#"])
  "{@pick(["every", "any"])} {head} \{ # > 0 or {body} \}".replace("#", "v{@variable_count}")
}

fn Writer.logic(edit self, depth: Int) -> Text {
  var text = @operand(depth)
  for _ in 0..@rng.below(3) {
    text.add("{@pick([" and ", " and ", " or "])}{@operand(depth)}")
  }

  text
}

// Returns a condition on both numbers that's full of comparisons, none of which has to hold.
fn Writer.tangle(edit self) -> Text {
  inner = @logic(1 + @rng.below(2))
  @pick(["if # \{ $0 != $1 \}", "(# or $0 != $1)", "not (# and $0 == $1)"]).replace("#", inner)
}

fn Writer.part(edit self) -> Part {
  which = @rng.below(2)
  match @rng.below(6) {
    0 => Part { source: @pick(other_conditions) }
    1 | 2 => Part { source: @tangle() }
    3 => @range([which, 1 - which])
    else => @part_about(which)
  }
}

// Returns a `where` or a claim for the parts, in which the two numbers have these names.
fn Writer.clause(edit self, parts: [Part], names: [Str; 2], start: Str = " where ") -> Text {
  var text = ""
  for i, part in parts {
    joint: Text = if @is_plain {
      ", "
    } else {
      @pick([", ", " and ", " and ", " // it's (not $0 <= 1 and\n    and "])
    }

    source = if @rng.chance(0.2) { "({part.source})" } else { part.source }
    text.add("{if i == 0 { start } else { joint }}{source}")
  }

  text.replace("$0", names[0]).replace("$1", names[1])
}

// Declares a record whose conditions are a `where` or a claim. Each ? is where an `@` may go.
fn Writer.record(
  edit self,
  name: Str,
  fields: Str,
  parts: [Part],
  names: [Str; 2],
  needs_claim: Bool = false,
) -> Text {
  if not needs_claim and @rng.chance(0.7) {
    conditions = @clause(parts, names).replace("?", @pick(["", "", "@"]))
    return "data {name} \{ {fields} \}{conditions}\n"
  }

  claims = @clause(parts, names, "\n  claim ").replace("?", "@")
  "type {name} \{ {fields} \}{claims}\n{name} is Metrics \{ may read, build \}\n"
}

// A type, the last name that was declared in it, and the path by which a condition reaches inside.
data Holder { type: Text, name: Text, path: Text = "" }

fn Holder.is_box(self) -> Bool { @type.ends_with(">") }

// Puts the type inside another, of any kind that can be packed.
fn Writer.wrap(edit self, inner: Holder, edit declarations: Text) -> Holder {
  Holder { type, path, name } = inner
  match @rng.below(4) {
    0 => {
      declarations.add("type {name}D = distinct {type}\n")
      Holder { type: "{name}D", name: "{name}D", path: ".value{path}" }
    }
    1 => Holder { type: "({type}, Blank)", name, path: ".0{path}" }
    // The compiler refuses a `.value` that could mean two things.
    2 if not path.starts_with(".value") and not inner.is_box() => Holder {
      type: "{@pick(["Box", "Frozen"])}<{type}>",
      name,
      path: "{@pick([".value", ""])}{path}",
    }
    else => {
      field = @pick(["all", "value"])
      declarations.add("data {name}R \{ {field}: {type} \}\n")
      Holder { type: "{name}R", name: "{name}R", path: ".{field}{path}" }
    }
  }
}

// Returns the declarations of a type, and the call that checks it.
fn Writer.glyph_type(edit self, name: Str) -> (Text, Text) {
  @center = @rng.between(-4, 4)
  @may_name = @rng.chance(0.25)
  @may_go_beyond = @rng.chance(0.3)
  @is_beyond = false
  @namesake = none
  if not @may_name and @rng.chance(0.2) {
    @may_name = true
    @namesake = @pick(namesakes).replace("#", @pick(["a", "b", "box", "it"]))
  }

  @is_plain = @rng.chance(0.3)
  own = List.filled_by(@rng.below(3), _ => @part_about(0))
  var inner = List.filled_by(@rng.below(3), _ => @part())
  var outer = List.filled_by(1 + @rng.below(3), _ => @part())

  // The second field may have the name of a constant that's in a limit. Only a claim allows that.
  second = if @rng.chance(0.1) { "n0" } else { "b" }
  if second != "b" {
    @may_name = true
    @namesake = @pick(["(? + n0)", "(? - Int(n0))", "max(?, n0 - 99)"])
    inner.push(@range([@rng.below(2)]))
  }

  var text = "type {name}A = i8{@clause(own, ["it", ""])}\n"
  var a_type = "{name}A", a_number = "#", has_own_abs = false
  if @rng.chance(0.3) {
    a_type = "{name}AD"
    a_number = if own.is_empty() { "Int(#)" } else { "#.value" }
    text.add("type {a_type} = distinct {name}A\nfn {a_type}.abs(self) -> Int \{ 0 \}\n")
    has_own_abs = @rng.chance(0.3)
  }

  names = [a_number.replace("#", "?a"), "?{second}"]
  fields = "a: {a_type}, {second}: i8"
  text.add(@record("{name}In", fields, inner, [names[0], names[1]], needs_claim: second != "b"))

  var holder = Holder { type: "{name}In", name: "{name}In" }
  for _ in 0..@rng.below(4) { holder = @wrap(holder, edit text) }

  // A Box or a Frozen can't have a `where`.
  is_refined = not holder.is_box() and @rng.chance(0.3)
  whole = if is_refined { "it" } else { "?box" }
  root = @pick(["#$", "#$", "#$", "(#)$", "((#$))"]).replace("#", whole).replace("$", holder.path)

  // This looks like a range, but any value meets it.
  if has_own_abs {
    size = @pick(["#.abs()", "(#).abs()", "Int(#.abs())"]).replace("#", "{root}.a")
    outer.push(Part { source: @chain([size, "<=", "1"]) })
  }

  (a, b) = (a_number.replace("#", "{root}.a"), "{root}.{second}")
  if is_refined {
    text.add("type {name} = {holder.type}{@clause(outer, [a, b])}")
  } else {
    text.add(@record(name, "box: {holder.type}", outer, [a, b]))
  }

  parts = own + inner + outer
  ranges = [0, 1].map(which => {
    (
      parts.map(part => part.lows[which]).max() else never,
      parts.map(part => part.highs[which]).min() else never,
    )
  })

  if @is_beyond { return (text, "check_stops<{name}>(\"{name}\")") }
  (text, "check<{name}>(\"{name}\", {ranges}, may_stop: {@may_name or has_own_abs})")
}

fn main() {
  [seed, count] =
    Env.args().filter_map(argument => argument.to_int()) else panic("give a seed and a count")
  var writer = Writer { rng: random.new(seed) }
  types = List.filled_by(count, i => writer.glyph_type("Glyph{i}"))

  Console.print(preamble)
  for value in 0..=12 { Console.print("const n{value} = {value}") }
  for (declarations, _) in types { Console.print("\n{declarations}") }
  Console.print("\nfn main() \{\n  stopped = [")
  for (_, call) in types { Console.print("    {call},") }
  Console.print("  ].count(outcome => outcome == :stopped)\n")
  Console.print("  Console.print(\"\{stopped\} of {count} types stop the build\")\n\}")
}
