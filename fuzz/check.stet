// Checks the types that generate.stet and records.stet declare.

import /src/metrics { Metrics }
import /src/refusal

pub type Outcome = built | stopped

// Each of generate.stet's types has two numbers.
pub fn check<G: Metrics>(name: Str, expected: [(Int, Int)], may_stop: Bool) -> Outcome {
  fields = metrics.checked_fields<G>() catch refused {
    if may_stop and refused.message.contains("isn't clear") { return :stopped }
    panic("{name} stops the build: {refused.message}")
  }

  // A range that's lost wastes bits.
  ranges = fields.map(field => (field.low, field.high))
  if ranges != expected { panic("{name} has the ranges {ranges}, and not {expected}") }

  // One that's cut short refuses good glyphs. Here it's the type itself that says which are good.
  // Opening a table builds each glyph in this way, so none of these may panic.
  values = [-128, 127].list() + List.filled_by(25, i => i - 12)
  for a in values {
    for b in values {
      glyph = metrics.from_row<G>([a, b]) catch _ { continue }
      if not fields[0].holds(a) or not fields[1].holds(b) { panic("{name} refuses {a} and {b}") }
      if metrics.to_row(glyph) != [a, b] { panic("{name} changes {a} and {b}") }
    }
  }

  :built
}

// The type has a condition that goes beyond what README.md lets one use.
pub fn check_stops<G: Metrics>(name: Str) -> Outcome {
  _ = metrics.checked_fields<G>() catch refused {
    if refused.message.starts_with("The condition `") { return :stopped }
    panic("{name} stops the build for something else: {refused.message}")
  }

  panic("{name} builds")
}

// If a type builds, its glyphs are accepted and come back exactly. `skipped` has a word for each
// field that's skipped, and only those may stop the build.
pub fn check_value<G: Metrics + Equal>(name: Str, glyph: G, skipped: Str) -> Outcome {
  fields = metrics.checked_fields<G>() catch refused {
    if skipped.words().any(field => refused.message.starts_with("{field} is skipped")) {
      return :stopped
    }

    panic("{name} stops the build: {refused.message}")
  }

  row = metrics.to_row(glyph)
  if not refusal.of_row(0, row, fields).is_empty() { panic("a {name} is refused, as {row}") }
  built = metrics.from_row<G>(row) catch broken { panic("a {name} is refused for {broken.rule}") }
  if built != glyph { panic("a {name} comes back changed") }
  :built
}
