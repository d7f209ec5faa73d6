// Checks one of the types that generate.stet declares. Each has two numbers.

import /src/metrics { Metrics }

pub type Outcome = built | stopped

pub fn check<G: Metrics>(name: Str, expected: [(Int, Int)], may_stop: Bool) -> Outcome {
  fields = metrics.checked_fields<G>() catch refused {
    if may_stop and refused.message.contains("isn't clear") { return :stopped }
    panic("{name} stops the build: {refused.message}")
  }

  // A range that's lost wastes bits.
  ranges = fields.map(field => (field.low, field.high))
  if ranges != expected { panic("{name} has the ranges {ranges}, and not {expected}") }

  // One that's cut short refuses good glyphs. Here it's the type itself that says which are good.
  values = [-128, 127].list() + List.filled_by(25, i => i - 12)
  for a in values {
    for b in values {
      glyph = metrics.from_row<G>([a, b]) catch _ { continue }
      if not fields[0].holds(a) or not fields[1].holds(b) { panic("{name} refuses {a} and {b}") }
      if metrics.to_row(glyph) != [a, b] { panic("{name} changes {a} and {b}") }
    }
  }

  :built
}
