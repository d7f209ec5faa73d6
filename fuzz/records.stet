// Prints a program that declares random nested records, and checks that a value of each comes back.
//
// Some of them skip a field, and have to stop the build. Its arguments are a seed and the number of
// types.

import random { Rng }

// A type, a value of it, and the layout's name for each field in it that's skipped.
data Shape { type: Text, value: Text, skipped: List<Text> = [] }

// A field's default is never its value, so that a field which is lost shows.
data Leaf { type: Text, value: Text, default: Text }

const numbers = [
  Leaf { type: "u8", value: "u8(200)", default: "0" },
  Leaf { type: "i16", value: "i16(-300)", default: "1000" },
  Leaf { type: "u32", value: "u32(2048)", default: "7" },
]

// These can't be packed, so only a line that skips them gets past the compiler.
const others = [
  Leaf { type: "Text", value: `"A"`, default: `""` },
  Leaf { type: "i8?", value: "5", default: "none" },
  Leaf { type: "F64", value: "0.5", default: "1.0" },
  Leaf { type: "List<Int>", value: "[1]", default: "[]" },
]

const preamble = `
  import glyphpack { Metrics }
  import /fuzz/check { check_value }

  // This stands for another library.
  trait Other reads { size() -> Int }

  every record of Any is Other { fn size() -> Int { Self.facts.size } }

  fn is_fine<T>(_value: T) -> Bool { true }
  `

type Writer { rng: Rng, declarations: List<Text> = [] }

fn Writer.leaf(edit self, choices: [Leaf]) -> Leaf { choices[@rng.below(choices.size)] }
fn Writer.new_name(self) -> Text { "Type{@declarations.size}" }

// allow(may-not-terminate): each level has a smaller depth
fn Writer.shape(edit self, depth: Int) -> Shape {
  if depth == 0 or @rng.chance(0.3) { return @record(depth) }
  inner = @shape(depth - 1)
  name = @new_name()
  match @rng.below(5) {
    0 => {
      @declarations.push("type {name} = distinct {inner.type}")
      Shape { ..inner, type: name, value: "{name}({inner.value})" }
    }
    1 => {
      holder = if @rng.chance(0.5) { "Box" } else { "Frozen" }
      Shape { ..inner, type: "{holder}<{inner.type}>", value: "{holder}.of({inner.value})" }
    }
    2 => {
      record = @record(depth - 1)
      refined = @new_name()
      @declarations.push("type {refined} = {record.type} where is_fine(it)")
      Shape { ..record, type: refined, value: "{refined}({record.value})" }
    }
    else => {
      second = @shape(depth - 1)
      Shape {
        type: "({inner.type}, {second.type})",
        value: "({inner.value}, {second.value})",
        skipped: under("0", inner.skipped) + under("1", second.skipped),
      }
    }
  }
}

fn under(field: Str, names: [Text]) -> List<Text> { names.map(name => "{field}.{name}") }

// allow(may-not-terminate): each level has a smaller depth
fn Writer.record(edit self, depth: Int) -> Shape {
  var fields = List<Text>(), values = List<Text>(), skipped = List<Text>()
  var own_skips = List<Text>(), other_skips = List<Text>(), conditions = List<Text>()
  var last_number: Text? = none
  for field in ["a", "value", "b"].first_items(1 + @rng.below(3)) {
    if depth > 0 and @rng.chance(0.4) {
      inner = @shape(depth - 1)
      fields.push("{field}: {inner.type}")
      values.push("{field}: {inner.value}")
      skipped += under(field, inner.skipped)
      continue
    }

    is_skipped = @rng.chance(0.15)
    is_number = not is_skipped or @rng.chance(0.5)
    leaf = if is_number { @leaf(numbers) } else { @leaf(others) }
    has_default = is_skipped or @rng.chance(0.5)
    fields.push("{field}: {leaf.type}{if has_default { " = {leaf.default}" } else { "" }}")
    values.push("{field}: {leaf.value}")
    if is_skipped { own_skips.push(field) }
    if has_default and @rng.chance(0.4) { other_skips.push(field) }
    if is_number {
      // The values meet this, and some of the defaults don't.
      if last_number is some(last) { conditions.push("Int(@{last}) + Int(@{field}) != 1200") }
      last_number = field
    }
  }

  name = @new_name()
  is_private = @rng.chance(0.3)
  var text = "{if is_private { "type" } else { "data" }} {name} \{ {fields.join(", ")} \}"
  if not conditions.is_empty() { text.add(" where {conditions.join(", ")}") }
  if not other_skips.is_empty() { text.add(line(name, "Other", "read", other_skips)) }
  if is_private or not own_skips.is_empty() or not other_skips.is_empty() {
    text.add(line(name, "Metrics", "read, build", own_skips))
  }

  @declarations.push(text)
  Shape { type: name, value: "{name} \{ {values.join(", ")} \}", skipped: skipped + own_skips }
}

fn line(name: Str, trait_name: Str, rights: Str, skips: [Text]) -> Text {
  skip: Text = if skips.is_empty() { "" } else { "; skip {skips.join(", ")}" }
  "\n{name} is {trait_name} \{ may {rights}{skip} \}"
}

fn main() {
  [seed, count] =
    Env.args().filter_map(argument => argument.to_int()) else panic("give a seed and a count")
  var writer = Writer { rng: random.new(seed) }
  shapes = List.filled_by(count, i => writer.shape(i % 4))

  Console.print(preamble)
  for declaration in writer.declarations { Console.print("\n{declaration}") }
  Console.print("\nfn main() \{\n  stopped = [")
  for Shape { type, value, skipped } in shapes {
    Console.print("    check_value<{type}>(\"{type}\", {value}, \"{skipped.join(" ")}\"),")
  }

  Console.print("  ].count(outcome => outcome == :stopped)\n")
  Console.print("  Console.print(\"\{stopped\} of {count} types stop the build\")\n\}")
}
