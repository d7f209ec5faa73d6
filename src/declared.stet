// Gathers what a glyph's type says of its numbers' ranges, from the innermost part outward.

must only panic explicitly

import type_parts { End, Rule }
import ./condition { Ambiguous, Finding, Limit, Number, Route, Scope }
import ./tokens { Unsupported }

// What a type declares. Each name in it is a path from that type, such as "bounds.x_min".
pub data Declared {
  // One for each number in the type, in order.
  ranges: List<Range> = [],
  // The fields that a record's line skips, which may be of any type.
  skipped: List<Text> = [],
  unreadable: List<Unreadable> = [],
}

// What's known of one number's range.
pub data Range {
  name: Text = "",
  // How a condition can reach the number. Unlike its name, these may have a wrapper's `.value`.
  routes: List<Route> = [Route {}],
  low: Int?,
  high: Int?,
  // A Bool takes one bit, so no condition narrows it or stops the build.
  is_bool: Bool = false,
  // Whether a condition gives it an end, as opposed to a type such as i16.
  has_own_range: Bool = false,
  // Whether its own `where` has no range among its conditions.
  is_unclear: Bool = false,
  // The source of a condition that limits it by a constant that can't be read.
  unreadable_limit: Text? = none,
  // The source of a condition that limits it by way of an `abs` that the designer declared.
  own_abs: Text? = none,
  // The source of a condition that's about it alone, and so may be meant as its range.
  possible_range: Text? = none,
}

// A condition that can't be read at all.
pub type Unreadable = unsupported(source: Text, Unsupported) | ambiguous(source: Text, Ambiguous)

pub fn unsigned(high: Int) -> Declared { Declared { ranges: [Range { low: 0, high }] } }

pub fn signed(low: Int?, high: Int?) -> Declared {
  Declared { ranges: [Range { low, high, routes: [Route { has_abs: true }] }] }
}

pub fn bool() -> Declared {
  Declared { ranges: [Range { low: 0, high: 1, is_bool: true }] }
}

// `parts` has the name of each field that isn't skipped, and what its type declares.
pub fn record(parts: [(Text, Declared)], rules: [Rule], skipped: [Str]) -> Declared {
  var all = Declared {}
  for (field, inner) in parts {
    for range in inner.ranges {
      all.ranges.push(Range {
        ..range,
        name: path(field, range.name),
        routes: routes_through(field, range.routes),
      })
    }

    all.skipped += inner.skipped.map(name => path(field, name))
    all.unreadable.extend(inner.unreadable)
  }

  all.skipped += skipped.map(name => Text(name))
  _ = all.narrow(rules, is_record: true)
  all
}

// A refined or distinct type, a Box or a Frozen. Only a refined type has rules, since a distinct
// type with a `where` is a refinement of one that has none.
pub fn wrapper(take inner: Declared, rules: [Rule]) -> Declared {
  var all = inner
  if rules.is_empty() {
    for edit range in all.ranges { range.routes = wrapped(range.routes) }
    return all
  }

  // A condition such as `is_small(it)` may be meant as the range, but can't be read as one. To
  // carry on would quietly give the field more bits than it needs.
  has_range = all.narrow(rules, is_record: false)
  if not has_range {
    for edit range in all.ranges {
      if range.name.is_empty() and not range.is_bool { range.is_unclear = true }
    }
  }

  all
}

// Names something inside a field. `inner` is empty if it's the field itself.
pub fn path(take field: Text, inner: Str) -> Text {
  if inner.is_empty() { field } else { "{field}.{inner}" }
}

// What's inside a distinct type, a Box or a Frozen is its `.value`. That can often be left out, and
// the compiler has refused any condition in which it can't.
fn wrapped(routes: [Route]) -> List<Route> {
  direct = routes
    .filter(route => not condition.is_under(route.path, "value"))
    // An empty path now ends at the wrapper.
    .map(route => Route { ..route, has_abs: route.has_abs and not route.path.is_empty() })

  routes_through("value", routes) + direct
}

fn routes_through(field: Str, routes: [Route]) -> List<Route> {
  routes.map(route => Route { ..route, path: path(field, route.path) })
}

// Applies what the rules say to the numbers that they're about, and returns whether any has a
// range.
fn Declared.narrow(edit self, rules: [Rule], is_record: Bool) -> Bool {
  numbers = @ranges.map(range => Number { name: range.name, routes: range.routes })
  scope = Scope { numbers, is_record }
  var has_range = rules.any(rule => rule.range is not none)
  for rule in rules {
    found = findings(rule, scope) catch failure {
      @unreadable.push(match failure {
        Unsupported(reason) => :unsupported(rule.source, reason)
        Ambiguous(reason) => :ambiguous(rule.source, reason)
      })

      continue
    }

    for finding in found {
      // A range may be about a field that the type's line skips.
      edit range = @ranges.first_where(range => range.name == finding.name) else continue
      if range.is_bool { continue }
      range.apply(finding.limit, rule.source)
      if finding.limit is :at_least(_) | :at_most(_) { has_range = true }
    }
  }

  has_range
}

fn Range.apply(edit self, limit: Limit, source: Str) {
  // Neither the range so far nor the new limit is lost, and nothing else is cut off.
  claim every value: Int {
    @allows(value) == ((old self).allows(value) and limit.allows(value))
  }

  match limit {
    :at_least(low) => @low = max(low, @low else low)
    :at_most(high) => @high = min(high, @high else high)
    :unreadable => @unreadable_limit = source
    :own_abs => @own_abs = source
    :possible => @possible_range = source
  }

  if limit is :at_least(_) | :at_most(_) { @has_own_range = true }
}

pub spec fn Range.allows(self, value: Int) -> Bool {
  (@low else value) <= value <= (@high else value)
}

// The compiler's own range is best where there is one, since it knows the values of constants.
fn findings(rule: Rule, scope: Scope) -> List<Finding> {
  range = rule.range else return condition.read_limits(rule.source, scope)
  name: Text = range.part
  var found = List<Finding>()
  if last_inside(range.low, 1) is some(low) { found.push(Finding { name, limit: :at_least(low) }) }
  if last_inside(range.high, -1) is some(high) {
    found.push(Finding { name, limit: :at_most(high) })
  }

  found
}

// Returns the last whole number that's inside an end of a range.
fn last_inside(end: End?, inward: Int) -> Int? {
  known = try end
  whole = try known.whole
  if known.is_open { whole.checked_add(inward) } else { whole }
}
