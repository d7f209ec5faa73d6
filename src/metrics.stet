// Turns a designer's record type into fields, and its values into rows of numbers and back.

must only panic explicitly

import type_parts { End, Refused, Rule, Unmet }
import ./condition { Ambiguous, Finding, Limit, Number, Route, Scope }
import ./field { Field }
import ./tokens { Unsupported }

// A `data` record meets this without saying so, if all of its parts do. One with private fields
// needs a line such as `Glyph is glyphpack.Metrics { may read, build }`.
pub trait Metrics: Owned reads, builds {
  // One for each number in the type, in order. There's also one for each field that's skipped, and
  // for each condition that can't be read at all.
  internal declared() -> List<Declared> uses nothing

  internal put(self, edit row: List<Int>) uses nothing

  // Builds a value from the numbers at `at`, which have to be in range, and moves past them.
  internal build(row: [Int], edit at: Int) -> Self fails BrokenRule uses nothing

  else "A glyph's metrics can be Int, i8 to i32, u8 to u32, Bool, and `data` records of those."
}

// What's known of one number's range. Its name is its path from the type that was asked.
pub data Declared {
  name: Text = "",
  // How a condition can reach it. Unlike its name, these may have a wrapper's `.value`.
  routes: List<Route> = [Route {}],
  low: Int?,
  high: Int?,
  // Whether its record's line skips it. Then it may be of any type, and it stops the build.
  is_skipped: Bool = false,
  // If this stands for a condition that can't be read at all, the message that stops the build.
  unsupported: Text? = none,
  // A Bool takes one bit, so no condition narrows it or stops the build.
  is_bool: Bool = false,
  // Whether a condition gives it an end, as opposed to a type such as i16.
  has_own_range: Bool = false,
  // Whether its own `where` has no range among its conditions.
  is_unclear: Bool = false,
  // The source of a condition that limits it by a constant that can't be read.
  unreadable_limit: Text? = none,
  // The source of a condition that limits it by way of an `abs` that the designer declared.
  own_abs: Text? = none,
  // The source of a condition that's about it alone, and so may be meant as its range.
  possible_range: Text? = none,
}

// Numbers that are each in range can still break another condition, such as `x_min <= x_max`.
// `field` is the path to the part that has the condition, which is empty for the whole record.
pub data BrokenRule { field: Text, rule: Text }

// This is worked out as the program is built, so a type that can't be packed stops the build.
pub const fields<G: Metrics>: List<Field> = checked_fields<G>()

pub fn checked_fields<G: Metrics>() -> List<Field> {
  numbers = G.declared()

  // This comes first, since a limit that names a skipped field can't be read.
  if numbers.first_where(number => number.is_skipped) is some(skipped) {
    problem = "{skipped.name} is skipped, and a skipped field wouldn't come back."
    fail Refused { message: "{problem} Stop skipping it, or keep it in a list beside the metrics." }
  }

  if numbers.filter_map(number => number.unsupported) is [message, ..] { fail Refused { message } }

  found = numbers.map(number => field_from(number))
  if numbers.filter_map(number => doubt(number)) is [message, ..] and not allows_ends<G>(found) {
    fail Refused { message }
  }

  found
}

const form = "as a condition by itself on the field, as in `where -500 <= it <= 500`"

// Says why the number's range may be narrower than what was read.
fn doubt(number: Declared) -> Text? {
  unclear = "The range of {number.name} isn't clear."
  if number.unreadable_limit is some(source) {
    advice = "Write that limit in digits, or take it out and give it {form}."
    return "{unclear} Its limit in `{source}` can't be read. {advice}"
  }

  if number.own_abs is some(source) {
    advice = "If that's the absolute value, write `Int(x).abs()`. If it isn't, rename it."
    return "{unclear} `{source}` calls an `abs` that isn't Stet's. {advice}"
  }

  if number.has_own_range { return none }
  "{unclear} `{try number.possible_range}` can't be read as one. Give its range {form}."
}

// If every field can be at its lowest, and at its highest, no condition narrows any of them.
fn allows_ends<G: Metrics>(found: [Field]) -> Bool {
  _ = from_row<G>(found.map(field => field.low)) catch _ { return false }
  _ = from_row<G>(found.map(field => field.high)) catch _ { return false }
  true
}

fn field_from(number: Declared) -> Field {
  claim if succeeds {
    every value: Int { (result.low <= value <= result.high) == number.allows(value) }
  }

  name = number.name
  advice = "Give its range {form}."
  if number.is_unclear {
    fail Refused { message: "The range of {name} isn't clear. {advice}" }
  }

  low = number.low else fail Refused { message: "{name} has no lowest value. {advice}" }
  high = number.high else fail Refused { message: "{name} has no highest value. {advice}" }
  if low > high { fail Refused { message: "The range of {name} is empty." } }
  Field { name, low, high }
}

pub fn to_row<G: Metrics>(glyph: G) -> List<Int> {
  var row = List<Int>()
  glyph.put(edit row)
  row
}

pub fn to_rows<G: Metrics>(glyphs: [G]) -> List<List<Int>> {
  claim result.size == glyphs.size and every id, glyph in glyphs { result[id] == to_row(glyph) }

  glyphs.map(glyph => to_row(glyph))
}

// The row has to fit the type's fields.
pub fn from_row<G: Metrics>(row: [Int]) -> G fails BrokenRule {
  var at = 0
  G.build(row, edit at)
}

every record of Metrics is Metrics {
  fn declared() -> List<Declared> {
    var numbers = List<Declared>()
    for part<F> in Self {
      for number in F.declared() {
        numbers.push(Declared {
          ..number,
          name: path(part.name, part.index, number.name),
          routes: routes_through(part.name, part.index, number.routes),
        })
      }
    }

    _ = narrow(edit numbers, Self.facts.rules, is_record: true)
    for name in Self.facts.skipped {
      numbers.push(Declared { name, low: none, high: none, is_skipped: true })
    }

    numbers
  }

  fn put(self, edit row: List<Int>) {
    for part<F> in Self { self[part].put(edit row) }
  }

  fn build(row: [Int], edit at: Int) -> Self fails BrokenRule {
    Self {
      for part<F> => F.build(row, edit at) catch broken {
        fail BrokenRule { ..broken, field: path(part.name, part.index, broken.field) }
      }
    } catch Unmet(unmet) {
      fail broken_rule(Self.facts.rules, unmet)
    }
  }
}

// A refined or distinct type, a Box or a Frozen. Only a refined type has rules, since a distinct
// type with a `where` is a refinement of one that has none.
every wrapper of Metrics is Metrics {
  fn declared() -> List<Declared> {
    var numbers = List<Declared>()
    for part<F> in Self { numbers.append(F.declared()) }
    if Self.facts.rules.is_empty() {
      for edit number in numbers { number.routes = wrapped(number.routes) }
      return numbers
    }

    // A condition such as `is_small(it)` may be meant as the range, but can't be read as one. To
    // carry on would quietly give the field more bits than it needs.
    has_range = narrow(edit numbers, Self.facts.rules, is_record: false)
    if not has_range {
      for edit number in numbers {
        if number.name.is_empty() and not number.is_bool { number.is_unclear = true }
      }
    }

    numbers
  }

  fn put(self, edit row: List<Int>) {
    for part<F> in Self { self[part].put(edit row) }
  }

  fn build(row: [Int], edit at: Int) -> Self fails BrokenRule {
    Self { for part<F> => F.build(row, edit at) } catch Unmet(unmet) {
      fail broken_rule(Self.facts.rules, unmet)
    }
  }
}

// What's inside a distinct type, a Box or a Frozen is its `.value`. That can often be left out, and
// the compiler has refused any condition in which it can't.
fn wrapped(routes: [Route]) -> List<Route> {
  direct = routes
    .filter(route => not condition.is_under(route.path, "value"))
    // An empty path now ends at the wrapper.
    .map(route => Route { ..route, has_abs: route.has_abs and not route.path.is_empty() })

  routes_through("value", 0, routes) + direct
}

fn routes_through(name: Str, index: Int, routes: [Route]) -> List<Route> {
  routes.map(route => Route { ..route, path: path(name, index, route.path) })
}

// Applies what the rules say to the numbers that they're about, and returns whether any has a
// range.
fn narrow(edit numbers: List<Declared>, rules: [Rule], is_record: Bool) -> Bool {
  named = numbers.map(number => Number { name: number.name, routes: number.routes })
  scope = Scope { numbers: named, is_record }
  var has_range = rules.any(rule => rule.range is not none)
  for rule in rules {
    found = findings(rule, scope) catch failure {
      reason = match failure {
        Unsupported { code } =>
          "it has `{code}`. Write it without that, or move that part into a function."
        Ambiguous { name, beside } => "`{name}` could be a field or a constant beside `{beside}`. "
          + "Write `@{name}` for the field, or rename the constant."
      }

      unsupported = "The condition `{rule.source}` isn't clear, since {reason}"
      numbers.push(Declared { low: none, high: none, unsupported })
      continue
    }

    for finding in found {
      // A range may be about a field that the type's line skips.
      edit number = numbers.first_where(number => number.name == finding.name) else continue
      if number.is_bool { continue }
      number.apply(finding.limit, rule.source)
      if finding.limit is :at_least(_) | :at_most(_) { has_range = true }
    }
  }

  has_range
}

fn Declared.apply(edit self, limit: Limit, source: Str) {
  // Neither the range so far nor the new limit is lost, and nothing else is cut off.
  claim every value: Int {
    @allows(value) == ((old self).allows(value) and limit.allows(value))
  }

  match limit {
    :at_least(low) => @low = max(low, @low else low)
    :at_most(high) => @high = min(high, @high else high)
    :unreadable => @unreadable_limit = source
    :own_abs => @own_abs = source
    :possible => @possible_range = source
  }

  if limit is :at_least(_) | :at_most(_) { @has_own_range = true }
}

spec fn Declared.allows(self, value: Int) -> Bool {
  (@low else value) <= value <= (@high else value)
}

// The compiler's own range is best where there is one, since it knows the values of constants.
fn findings(rule: Rule, scope: Scope) -> List<Finding> {
  range = rule.range else return condition.read_limits(rule.source, scope)
  name: Text = range.part
  var found = List<Finding>()
  if last_inside(range.low, 1) is some(low) { found.push(Finding { name, limit: :at_least(low) }) }
  if last_inside(range.high, -1) is some(high) {
    found.push(Finding { name, limit: :at_most(high) })
  }

  found
}

// Returns the last whole number that's inside an end of a range.
fn last_inside(end: End?, inward: Int) -> Int? {
  known = try end
  whole = try known.whole
  if known.is_open { whole.checked_add(inward) } else { whole }
}

// A tuple's parts have no names, so they go by their positions.
fn path(name: Str, index: Int, inner: Str) -> Text {
  outer: Text = if name.is_empty() { "{index}" } else { name }
  if inner.is_empty() { outer } else { "{outer}.{inner}" }
}

fn broken_rule(rules: [Rule], unmet: Unmet) -> BrokenRule {
  rule = rules.get(unmet.rule) else panic("a rule that's unmet is one of the type's")
  BrokenRule { field: "", rule: rule.message else rule.source }
}

fn next(row: [Int], edit at: Int) -> Int {
  value = row.get(at) else does_not_fit()
  at += 1
  value
}

fn does_not_fit() -> never {
  panic("a row is checked against its fields before it's built")
}

fn signed(low: Int?, high: Int?) -> Declared {
  Declared { low, high, routes: [Route { has_abs: true }] }
}

Int is Metrics {
  // Unlike the smaller types, a bare Int isn't taken as a range, since nobody means to spend 64
  // bits on a metric.
  fn declared() -> List<Declared> { [signed(none, none)] }
  fn put(self, edit row: List<Int>) { row.push(self) }
  fn build(row: [Int], edit at: Int) -> Int { next(row, edit at) }
}

Bool is Metrics {
  fn declared() -> List<Declared> { [Declared { low: 0, high: 1, is_bool: true }] }
  fn put(self, edit row: List<Int>) { row.push(Int(self)) }
  fn build(row: [Int], edit at: Int) -> Bool { next(row, edit at) == 1 }
}

u8 is Metrics {
  fn declared() -> List<Declared> { [Declared { low: u8.min_value(), high: u8.max_value() }] }
  fn put(self, edit row: List<Int>) { row.push(self) }
  fn build(row: [Int], edit at: Int) -> u8 { u8.of(next(row, edit at)) else does_not_fit() }
}

u16 is Metrics {
  fn declared() -> List<Declared> { [Declared { low: u16.min_value(), high: u16.max_value() }] }
  fn put(self, edit row: List<Int>) { row.push(self) }
  fn build(row: [Int], edit at: Int) -> u16 { u16.of(next(row, edit at)) else does_not_fit() }
}

u32 is Metrics {
  fn declared() -> List<Declared> { [Declared { low: u32.min_value(), high: u32.max_value() }] }
  fn put(self, edit row: List<Int>) { row.push(self) }
  fn build(row: [Int], edit at: Int) -> u32 { u32.of(next(row, edit at)) else does_not_fit() }
}

i8 is Metrics {
  fn declared() -> List<Declared> { [signed(i8.min_value(), i8.max_value())] }
  fn put(self, edit row: List<Int>) { row.push(self) }
  fn build(row: [Int], edit at: Int) -> i8 { i8.of(next(row, edit at)) else does_not_fit() }
}

i16 is Metrics {
  fn declared() -> List<Declared> { [signed(i16.min_value(), i16.max_value())] }
  fn put(self, edit row: List<Int>) { row.push(self) }
  fn build(row: [Int], edit at: Int) -> i16 { i16.of(next(row, edit at)) else does_not_fit() }
}

i32 is Metrics {
  fn declared() -> List<Declared> { [signed(i32.min_value(), i32.max_value())] }
  fn put(self, edit row: List<Int>) { row.push(self) }
  fn build(row: [Int], edit at: Int) -> i32 { i32.of(next(row, edit at)) else does_not_fit() }
}
