// Goes through the parts of a designer's record type, to turn its values into rows of numbers and
// back. declared.stet works out each number's range, and stop.stet decides whether the type builds.

must only panic explicitly

import type_parts { Refused, Rule, Unmet }
import ./declared { Declared, path }
import ./field { Field }
import ./stop

// A `data` record meets this without saying so, if all of its parts do. One with private fields
// needs a line such as `Glyph is glyphpack.Metrics { may read, build }`.
pub trait Metrics: Owned reads, builds {
  internal declared() -> Declared uses nothing

  internal put(self, edit row: List<Int>) uses nothing

  // Builds a value from the numbers at `at`, which have to be in range, and moves past them.
  internal build(row: [Int], edit at: Int) -> Self fails BrokenRule uses nothing

  else "A glyph's metrics can be Int, i8 to i32, u8 to u32, Bool, and `data` records of those."
}

// Numbers that are each in range can still break another condition, such as `x_min <= x_max`.
// `field` is the path to the part that has the condition, which is empty for the whole record.
pub data BrokenRule { field: Text, rule: Text }

// This is worked out as the program is built, so a type that can't be packed stops the build.
pub const fields<G: Metrics>: List<Field> = checked_fields<G>()

pub fn checked_fields<G: Metrics>() -> List<Field> {
  stop.fields_of(G.declared(), row => allows_row<G>(row)) catch reason {
    fail Refused { message: reason.message() }
  }
}

fn allows_row<G: Metrics>(row: [Int]) -> Bool {
  _ = from_row<G>(row) catch _ { return false }
  true
}

pub fn to_row<G: Metrics>(glyph: G) -> List<Int> {
  var row = List<Int>()
  glyph.put(edit row)
  row
}

pub fn to_rows<G: Metrics>(glyphs: [G]) -> List<List<Int>> {
  claim result.size == glyphs.size and every id, glyph in glyphs { result[id] == to_row(glyph) }

  glyphs.map(glyph => to_row(glyph))
}

// The row has to fit the type's fields.
pub fn from_row<G: Metrics>(row: [Int]) -> G fails BrokenRule {
  var at = 0
  G.build(row, edit at)
}

every record of Metrics is Metrics {
  fn declared() -> Declared {
    var parts = List<(Text, Declared)>()
    for part<F> in Self { parts.push((part_name(part.name, part.index), F.declared())) }
    declared.record(parts, Self.facts.rules, Self.facts.skipped)
  }

  fn put(self, edit row: List<Int>) {
    for part<F> in Self { self[part].put(edit row) }
  }

  fn build(row: [Int], edit at: Int) -> Self fails BrokenRule {
    Self {
      for part<F> => F.build(row, edit at) catch broken {
        fail BrokenRule { ..broken, field: path(part_name(part.name, part.index), broken.field) }
      }
    } catch Unmet(unmet) {
      fail broken_rule(Self.facts.rules, unmet)
    }
  }
}

// A refined or distinct type, a Box or a Frozen. It has just one part.
every wrapper of Metrics is Metrics {
  fn declared() -> Declared {
    var inner = Declared {}
    for part<F> in Self { inner = F.declared() }
    declared.wrapper(inner, Self.facts.rules)
  }

  fn put(self, edit row: List<Int>) {
    for part<F> in Self { self[part].put(edit row) }
  }

  fn build(row: [Int], edit at: Int) -> Self fails BrokenRule {
    Self { for part<F> => F.build(row, edit at) } catch Unmet(unmet) {
      fail broken_rule(Self.facts.rules, unmet)
    }
  }
}

// A tuple's parts have no names, so they go by their positions.
fn part_name(name: Str, index: Int) -> Text {
  if name.is_empty() { "{index}" } else { name }
}

fn broken_rule(rules: [Rule], unmet: Unmet) -> BrokenRule {
  rule = rules.get(unmet.rule) else panic("a rule that's unmet is one of the type's")
  BrokenRule { field: "", rule: rule.message else rule.source }
}

fn next(row: [Int], edit at: Int) -> Int {
  value = row.get(at) else does_not_fit()
  at += 1
  value
}

fn does_not_fit() -> never {
  panic("a row is checked against its fields before it's built")
}

Int is Metrics {
  // Unlike the smaller types, a bare Int isn't taken as a range, since nobody means to spend 64
  // bits on a metric.
  fn declared() -> Declared { declared.signed(none, none) }
  fn put(self, edit row: List<Int>) { row.push(self) }
  fn build(row: [Int], edit at: Int) -> Int { next(row, edit at) }
}

Bool is Metrics {
  fn declared() -> Declared { declared.bool() }
  fn put(self, edit row: List<Int>) { row.push(Int(self)) }
  fn build(row: [Int], edit at: Int) -> Bool { next(row, edit at) == 1 }
}

u8 is Metrics {
  fn declared() -> Declared { declared.unsigned(u8.max_value()) }
  fn put(self, edit row: List<Int>) { row.push(self) }
  fn build(row: [Int], edit at: Int) -> u8 { u8.of(next(row, edit at)) else does_not_fit() }
}

u16 is Metrics {
  fn declared() -> Declared { declared.unsigned(u16.max_value()) }
  fn put(self, edit row: List<Int>) { row.push(self) }
  fn build(row: [Int], edit at: Int) -> u16 { u16.of(next(row, edit at)) else does_not_fit() }
}

u32 is Metrics {
  fn declared() -> Declared { declared.unsigned(u32.max_value()) }
  fn put(self, edit row: List<Int>) { row.push(self) }
  fn build(row: [Int], edit at: Int) -> u32 { u32.of(next(row, edit at)) else does_not_fit() }
}

i8 is Metrics {
  fn declared() -> Declared { declared.signed(i8.min_value(), i8.max_value()) }
  fn put(self, edit row: List<Int>) { row.push(self) }
  fn build(row: [Int], edit at: Int) -> i8 { i8.of(next(row, edit at)) else does_not_fit() }
}

i16 is Metrics {
  fn declared() -> Declared { declared.signed(i16.min_value(), i16.max_value()) }
  fn put(self, edit row: List<Int>) { row.push(self) }
  fn build(row: [Int], edit at: Int) -> i16 { i16.of(next(row, edit at)) else does_not_fit() }
}

i32 is Metrics {
  fn declared() -> Declared { declared.signed(i32.min_value(), i32.max_value()) }
  fn put(self, edit row: List<Int>) { row.push(self) }
  fn build(row: [Int], edit at: Int) -> i32 { i32.of(next(row, edit at)) else does_not_fit() }
}
