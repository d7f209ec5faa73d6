// Prints a program that declares random glyph types, and checks the ranges that each one gets.
//
// Each limit is chosen first and then spelled in a random way, so the ranges to expect never come
// from reading a condition. Its arguments are a seed and the number of types.
//
// Source is written with placeholders, which are filled in once their text is known:
//   $0, $1   the type's two numbers
//   $(at)    an `@`, or nothing, before a field's name
//   $value   a constant's value
//   $field   a field's name, where it means something else

import random { Rng }

// A condition on the numbers $0 and $1, and the limits that it puts on each.
data Part { source: Text, lows: [Int; 2] = [-128; 2], highs: [Int; 2] = [127; 2] }

// These have to hold too, but none is a range.
const other_conditions = [
  "$0 != $1",
  "$0 % 2 == 0",
  "$0 <= $1",
  "lowest< Int>($0) < $1 + 200",
  "0 <= $1 - $0 <= 7",
  "($0 <= 3 or $1 >= 2)",
  "not ($0 <= 3 and $1 <= 2)",
  "($0 <= 3 and $1 <= 2 or $1 > 5)",
  "min($0, $1) <= 3",
  `(if $0 > 0 and $1 <= 4 and $0 <= 3 { $0 != $1 } else { true })`,
]

// Each of these has no answer for some values in range.
const partial_conditions = [
  "$0 / $1 != 7",
  "$0 % $1 != 7",
  "steps[$0] != $1",
  "u8($0) != $1",
  "(Int($0) >> $1) != 7",
]

// So have these, and Stet panics for them.
const panicking_conditions = [
  "1ms * Int($0) / Int($1) != 7ms",
  "Duration.from_ms(Int($0)) / Int($1) != Duration.from_ms(7)",
  "(i128($0) << $1) != 7",
]

// Each of these has something that could be mistaken for a block, a record's name or a chain.
const lookalikes = [
  `Spot { x: $0 } != Spot { x: 1 }`,
  `Spot { x: $1 } is Spot { x: 2 }`,
  `Tagged<Int> { x: $0 } != Tagged<Int> { x: $1 }`,
  `face == "Sans.Bold"`,
  `"{$0}) or ".size + Int('(') != $1`,
  "lowest<fn() -> (Int, Int)>(5) <= $0",
]

// Each of these is a constant, and uses a field's name for something else.
const namesakes = [
  "total($field: $value)",
  "total($field:$value)",
  "(Names \{ $field: $value \}).$field",
  "($value + zero(:$field))",
  "($value + zero(name: :$field))",
  "($value + zero(Name.$field))",
  "($value + names.$field)",
]

const preamble = `
  import /fuzz/check { check, check_stops }
  import /src/metrics { Metrics }

  data Blank {}
  data Spot { x: Int }
  data Tagged<T> { x: T }
  data Names { a: Int = 0, b: Int = 0, box: Int = 0, it: Int = 0 }
  type Name = a | b | box | it

  fn total(a: Int = 0, b: Int = 0, box: Int = 0, it: Int = 0) -> Int { a + b + box + it }
  fn zero(name: Name) -> Int { 0 * Int(name) }
  fn lowest<T>(_value: Int) -> Int { -128 }

  const face = "Sans.Bold"
  const names = Names {}
  const steps = [0, 1]
  `

type Writer {
  rng: Rng,
  // Every range of the current type has this number and the next, so that none is empty.
  center: Int = 0,
  // Whether the current type may give a constant by its name, and so may stop the build.
  may_name: Bool = false,
  // The one form that those constants take, if any. Another could stop the build, and hide a slip.
  namesake: Text? = none,
  // Whether it keeps to plain spellings and commas, for which the compiler gives the range itself.
  is_plain: Bool = false,
  // Whether it may go beyond what README.md lets a condition use, and whether it has.
  may_go_beyond: Bool = false,
  is_beyond: Bool = false,
  // Stet has no shadowing, so each variable gets a new name.
  variable_count: Int = 0,
}

fn Writer.pick(edit self, choices: [Str]) -> Text { choices[@rng.below(choices.size)] }

// Decides whether to write something that README.md doesn't let a condition use. Most types have
// none, since one that stops the build can't show a wrong range.
fn Writer.goes_beyond(edit self, chance: F64) -> Bool {
  if not @may_go_beyond or not @rng.chance(chance) { return false }
  @is_beyond = true
  true
}

fn Writer.constant(edit self, value: Int) -> Text {
  sign = if value < 0 { "-" } else { "" }
  if @may_name and @rng.chance(0.3) {
    if @namesake is some(form) { return form.replace("$value", "{value}") }
    return @pick(["{sign}n{value.abs()}", "({value} * 1)", "{sign}0x{value.abs().hex(1)}"])
  }

  if @is_plain { "{value}" } else { @pick(["{value}", "{value}", "({value})", "(({value}))"]) }
}

fn Writer.number(edit self, which: Int) -> Text {
  number = "${which}"
  if @is_plain { return number }
  @pick([number, number, "({number})", "Int({number})", "Int(({number}))"])
}

// Writes terms and signs that rise from left to right, either that way or the other way round.
fn Writer.chain(edit self, words: [Text]) -> Text {
  if @rng.chance(0.5) { words.join(" ") } else { words.reversed().join(" ").replace("<", ">") }
}

// Returns a chain of one number or both, with a constant at one end or both.
fn Writer.range(edit self, numbers: [Int]) -> Part {
  var part = Part { source: "" }, words = List<Text>()
  gaps = List.filled_by(numbers.size + 1, _ => @rng.below(2))
  signs = gaps.map(gap => if gap == 1 { "<" } else { "<=" })
  (low, high) = (@center - 2 - @rng.below(4), @center + 3 + @rng.below(4))
  ends = @pick(["low", "high", "both", "both"])
  if ends != "high" {
    // It's the nearest constant that counts.
    if @rng.chance(0.1) { words += ["-20", "<"] }
    words += [@constant(low), signs[0]]
  }

  for i, which in numbers {
    if i > 0 { words.push(signs[i]) }
    words.push(@number(which))
    if ends != "high" { part.lows[which] = low + gaps[..=i].sum() }
    if ends != "low" { part.highs[which] = high - gaps[i + 1..].sum() }
  }

  if ends != "low" { words += [signs[numbers.size], @constant(high)] }
  Part { ..part, source: @chain(words) }
}

fn Writer.magnitude(edit self, which: Int) -> Part {
  limit = @center.abs() + 1 + @rng.below(4)
  (sign, written) = if @rng.chance(0.5) { ("<", limit + 1) } else { ("<=", limit) }
  var part = Part { source: @chain(["{@number(which)}.abs()", sign, @constant(written)]) }
  part.lows[which] = -limit
  part.highs[which] = limit
  part
}

fn Writer.part_about(edit self, which: Int) -> Part {
  if @rng.chance(0.7) { @range([which]) } else { @magnitude(which) }
}

// Returns any Bool that an `and` or an `or` can follow, from the grammar of a condition.
// allow(may-not-terminate): each level has a smaller depth
fn Writer.operand(edit self, depth: Int) -> Text {
  if depth == 0 {
    if @goes_beyond(0.02) { return @pick(panicking_conditions) }
    return if @rng.chance(0.2) {
      @pick(partial_conditions)
    } else {
      @part_about(@rng.below(2)).source
    }
  }

  if @goes_beyond(0.2) { return @quantified(@logic(depth - 1)) }
  if @goes_beyond(0.2) { return @pick(lookalikes) }
  if @rng.chance(0.15) { return "not {@operand(depth - 1)}" }
  if @rng.chance(0.15) { return @operand(0) }
  inner = @logic(depth - 1)
  match @rng.below(5) {
    0 => "({inner})"
    1 => "(if {inner} \{ {@logic(depth - 1)} \} else \{ false \})"
    2 => "(match $0 \{ {@arm(depth - 1)}; else => {inner} \})"
    else => "if {inner} \{ {@logic(depth - 1)} \}"
  }
}

// Returns an arm with any kind of pattern and body, and perhaps an `if`.
// allow(may-not-terminate): each level has a smaller depth
fn Writer.arm(edit self, depth: Int) -> Text {
  pattern = @pick(["0", "-1", "0 | 2", "1..=3", "2..", "..0", "(1)"])
  guard: Text = if @rng.chance(0.6) { " if {@logic(depth)}" } else { "" }
  has_braces = @rng.below(2) == 1
  body = @logic(depth)
  if has_braces { "{pattern}{guard} => \{ {body} \}" } else { "{pattern}{guard} => {body}" }
}

fn Writer.quantified(edit self, body: Str) -> Text {
  @variable_count += 1
  name = "v{@variable_count}"
  if @rng.chance(0.3) { return "steps.all({name} => {name} > 0 or {body})" }
  head = @pick([
    "{name} in 0..2",
    "{name} in [0, 1]",
    "{name} in steps",
    "_, {name} in steps",
    "{name} in steps, _ in 0..{name}",
  ])

  "{@pick(["every", "any"])} {head} \{ {name} > 0 or {body} \}"
}

fn Writer.logic(edit self, depth: Int) -> Text {
  var text = @operand(depth)
  for _ in 0..@rng.below(3) {
    text.add("{@pick([" and ", " and ", " or "])}{@operand(depth)}")
  }

  text
}

// Returns a condition on both numbers that's full of comparisons, none of which has to hold.
fn Writer.tangle(edit self) -> Text {
  inner = @logic(1 + @rng.below(2))
  @pick(["if {inner} \{ $0 != $1 \}", "({inner} or $0 != $1)", "not ({inner} and $0 == $1)"])
}

fn Writer.part(edit self) -> Part {
  which = @rng.below(2)
  match @rng.below(6) {
    0 => Part { source: @pick(other_conditions) }
    1 | 2 => Part { source: @tangle() }
    3 => @range([which, 1 - which])
    else => @part_about(which)
  }
}

// Returns a `where` or a claim for the parts, in which the two numbers have these names.
fn Writer.clause(edit self, parts: [Part], names: [Str; 2], start: Str = " where ") -> Text {
  var text = ""
  for i, part in parts {
    joint: Text = if @is_plain {
      ", "
    } else {
      @pick([", ", " and ", " and ", " // it's (not $0 <= 1 and\n    and "])
    }

    source = if @rng.chance(0.2) { "({part.source})" } else { part.source }
    text.add("{if i == 0 { start } else { joint }}{source}")
  }

  text.replace("$0", names[0]).replace("$1", names[1])
}

// Declares a record whose conditions are a `where` or a claim.
fn Writer.record(
  edit self,
  name: Str,
  fields: Str,
  parts: [Part],
  names: [Str; 2],
  needs_claim: Bool = false,
) -> Text {
  if not needs_claim and @rng.chance(0.7) {
    conditions = @clause(parts, names).replace("$(at)", @pick(["", "", "@"]))
    return "data {name} \{ {fields} \}{conditions}\n"
  }

  claims = @clause(parts, names, "\n  claim ").replace("$(at)", "@")
  "type {name} \{ {fields} \}{claims}\n{name} is Metrics \{ may read, build \}\n"
}

// A type, the last name that was declared in it, and the path by which a condition reaches inside.
data Holder { type: Text, name: Text, path: Text = "" }

fn Holder.is_box(self) -> Bool { @type.ends_with(">") }

// Puts the type inside another, of any kind that can be packed.
fn Writer.wrap(edit self, inner: Holder, edit declarations: Text) -> Holder {
  Holder { type, path, name } = inner
  match @rng.below(4) {
    0 => {
      declarations.add("type {name}D = distinct {type}\n")
      Holder { type: "{name}D", name: "{name}D", path: ".value{path}" }
    }
    1 => Holder { type: "({type}, Blank)", name, path: ".0{path}" }
    // The compiler refuses a `.value` that could mean two things.
    2 if not path.starts_with(".value") and not inner.is_box() => Holder {
      type: "{@pick(["Box", "Frozen"])}<{type}>",
      name,
      path: "{@pick([".value", ""])}{path}",
    }
    else => {
      field = @pick(["all", "value"])
      declarations.add("data {name}R \{ {field}: {type} \}\n")
      Holder { type: "{name}R", name: "{name}R", path: ".{field}{path}" }
    }
  }
}

// Decides how the next type's conditions are spelled.
fn Writer.choose_modes(edit self) {
  @center = @rng.between(-4, 4)
  @may_name = @rng.chance(0.25)
  @may_go_beyond = @rng.chance(0.3)
  @is_beyond = false
  @namesake = none
  if not @may_name and @rng.chance(0.2) {
    @use_namesake(@pick(namesakes).replace("$field", @pick(["a", "b", "box", "it"])))
  }

  @is_plain = @rng.chance(0.3)
}

fn Writer.use_namesake(edit self, form: Str) {
  @may_name = true
  @namesake = form
}

// A type's conditions, before anything is declared.
data Plan {
  // These are on the first number's type, on the record of both, and on the glyph's own type.
  own: List<Part>,
  inner: List<Part>,
  outer: List<Part>,
  // The name of the second number's field.
  second: Text = "b",
  // Whether the inner conditions have to be a claim.
  needs_claim: Bool = false,
}

fn Writer.plan(edit self) -> Plan {
  own = List.filled_by(@rng.below(3), _ => @part_about(0))
  inner = List.filled_by(@rng.below(3), _ => @part())
  outer = List.filled_by(1 + @rng.below(3), _ => @part())
  if not @rng.chance(0.1) { return Plan { own, inner, outer } }

  // The second field may have the name of a constant that's in a limit. Only a claim allows that.
  @use_namesake(@pick(["($value + n0)", "($value - Int(n0))", "max($value, n0 - 99)"]))
  limit = @range([@rng.below(2)])
  Plan { own, inner: inner + [limit], outer, second: "n0", needs_claim: true }
}

// Returns the range that all of the conditions together give a number.
fn Plan.range_of(self, which: Int) -> (Int, Int) {
  parts = @own + @inner + @outer
  low = parts.map(part => part.lows[which]).max() else never
  high = parts.map(part => part.highs[which]).min() else never
  (low, high)
}

// The type of the first number. A condition may have to convert it, or go by way of its `.value`.
data First {
  type: Text,
  reach: Reach = :direct,
  // Whether the outermost condition limits an `abs` that this type declares.
  calls_own_abs: Bool = false,
}

type Reach = direct | converted | by_value

fn First.number_at(self, path: Str) -> Text {
  match @reach {
    :direct => path
    :converted => "Int({path})"
    :by_value => "{path}.value"
  }
}

// Declares the first number's type, which is sometimes distinct and then has an `abs` of its own.
fn Writer.declare_first(edit self, name: Str, parts: [Part], edit declarations: Text) -> First {
  declarations.add("type {name}A = i8{@clause(parts, ["it", ""])}\n")
  if not @rng.chance(0.3) { return First { type: "{name}A" } }
  type = "{name}AD"
  declarations.add("type {type} = distinct {name}A\nfn {type}.abs(self) -> Int \{ 0 \}\n")
  First {
    type,
    reach: if parts.is_empty() { :converted } else { :by_value },
    calls_own_abs: @rng.chance(0.3),
  }
}

// Declares the record of the two numbers, and any types that are wrapped around it.
fn Writer.declare_inner(
  edit self,
  name: Str,
  plan: Plan,
  first: First,
  edit declarations: Text,
) -> Holder {
  record = "{name}In"
  fields = "a: {first.type}, {plan.second}: i8"
  (a, b) = (first.number_at("$(at)a"), "$(at){plan.second}")
  declarations.add(@record(record, fields, plan.inner, [a, b], plan.needs_claim))

  var holder = Holder { type: record, name: record }
  for _ in 0..@rng.below(4) { holder = @wrap(holder, edit declarations) }
  holder
}

// Declares the glyph's own type, which either refines the holder or has it as its only field.
fn Writer.declare_outer(
  edit self,
  name: Str,
  plan: Plan,
  first: First,
  holder: Holder,
  edit declarations: Text,
) {
  // A Box or a Frozen can't have a `where`.
  is_refined = not holder.is_box() and @rng.chance(0.3)
  root = @path_from(if is_refined { "it" } else { "$(at)box" }, holder.path)
  var parts = copy plan.outer
  if first.calls_own_abs { parts.push(@own_abs_limit("{root}.a")) }

  (a, b) = (first.number_at("{root}.a"), "{root}.{plan.second}")
  if is_refined {
    declarations.add("type {name} = {holder.type}{@clause(parts, [a, b])}")
  } else {
    declarations.add(@record(name, "box: {holder.type}", parts, [a, b]))
  }
}

fn Writer.path_from(edit self, whole: Str, path: Str) -> Text {
  plain = "{whole}{path}"
  @pick([plain, plain, plain, "({whole}){path}", "(({plain}))"])
}

// This looks like a range, but any value meets it.
fn Writer.own_abs_limit(edit self, number: Str) -> Part {
  size = @pick(["{number}.abs()", "({number}).abs()", "Int({number}.abs())"])
  Part { source: @chain([size, "<=", "1"]) }
}

// Returns the declarations of a type, and the call that checks it.
fn Writer.glyph_type(edit self, name: Str) -> (Text, Text) {
  @choose_modes()
  plan = @plan()

  var declarations = ""
  first = @declare_first(name, plan.own, edit declarations)
  holder = @declare_inner(name, plan, first, edit declarations)
  @declare_outer(name, plan, first, holder, edit declarations)

  if @is_beyond { return (declarations, "check_stops<{name}>(\"{name}\")") }
  ranges = [plan.range_of(0), plan.range_of(1)]
  may_stop = @may_name or first.calls_own_abs
  (declarations, "check<{name}>(\"{name}\", {ranges}, may_stop: {may_stop})")
}

fn main() {
  [seed, count] =
    Env.args().filter_map(argument => argument.to_int()) else panic("give a seed and a count")
  var writer = Writer { rng: random.new(seed) }
  types = List.filled_by(count, i => writer.glyph_type("Glyph{i}"))

  Console.print(preamble)
  for value in 0..=12 { Console.print("const n{value} = {value}") }
  for (declarations, _) in types { Console.print("\n{declarations}") }
  Console.print("\nfn main() \{\n  stopped = [")
  for (_, call) in types { Console.print("    {call},") }
  Console.print("  ].count(outcome => outcome == :stopped)\n")
  Console.print("  Console.print(\"\{stopped\} of {count} types stop the build\")\n\}")
}
