// Reads what a condition says of each number's range, from its source. type_parts only gives a
// range for a condition that does nothing but compare one of the type's own fields with constants.

must only panic explicitly

part condition_proofs

import ./tokens { Token, Unsupported }

pub data Finding { name: Text, limit: Limit }

pub type Limit =
  | at_least(Int)
  | at_most(Int)
  // The number is limited by a constant whose value isn't in the source, such as `em`.
  | unreadable
  // The number is limited by way of an `abs` that the designer declared, which could mean anything.
  | own_abs
  // A part of the condition is about this number alone, so it may be meant as its range.
  | possible

pub spec fn Limit.allows(self, value: Int) -> Bool {
  match self {
    :at_least(low) => value >= low
    :at_most(high) => value <= high
    :unreadable | :own_abs | :possible => true
  }
}

// The numbers in the type that has the condition. A record's condition names its fields, and any
// other type's says `it`.
pub data Scope { numbers: List<Number>, is_record: Bool }

pub data Number { name: Text, routes: List<Route> }

// A way in which a condition can reach a number. `has_abs` says whether it ends at a type that has
// Stet's `abs`. An unsigned or a distinct type doesn't, so it may declare its own.
pub data Route { path: Text = "", has_abs: Bool = false }

// A condition has `name`, which could be a field or a constant, beside a path from `@` or `self`.
pub data Ambiguous { name: Text, beside: Text }

pub fn read_limits(source: Str, scope: Scope) -> List<Finding> fails Unsupported | Ambiguous {
  all = tokens.of(source)
  scope.check_names(all)

  // The compiler splits a `where` at its commas, but a claim comes whole.
  split(all, [","]).flat_map(part => scope.findings(part))
}

// A field's bare name is that field in a `where`, but is something else in a claim. type_parts
// doesn't say which a condition is. All that's sure is that a claim has an `@` or a `self`.
fn Scope.check_names(self, all: [Token]) fails Ambiguous {
  names = all.map(token => Text(token.text.cut('.').0))
  beside = names.first_where(name => name.starts_with("@") or name == "self") else return
  fields = @numbers.map(number => Text(number.name.cut('.').0))
  if names.first_where(name => fields.has(name)) is some(name) { fail Ambiguous { name, beside } }
}

// allow(may-not-terminate): each call has fewer tokens, and this only runs as a program is built
fn Scope.findings(self, part: [Token]) -> List<Finding> {
  if inside_parentheses(part) is some(inside) { return @findings(inside) }

  // Under an `or` or a `not`, a comparison needn't hold.
  var found = List<Finding>()
  if outermost(part, ["or"]).is_empty() {
    parts = split(part, ["and"])
    if parts.size > 1 { return parts.flat_map(inner => @findings(inner)) }
    if outermost(part, ["not"]).is_empty() { found = @chain_limits(part) }
  }

  if @named_in(part) is [name] and not part.any(token => token.text is "%" | "!=") {
    found.push(Finding { name, limit: :possible })
  }

  found
}

const comparisons = ["<", "<=", "==", ">=", ">"]

// What's on one side of a comparison. `:constant` has its value, if that's written in digits.
type Term = constant(Int?) | number(Text) | magnitude(Text) | own_abs(Text) | other

// In a chain such as `0 <= x_min < x_max <= 900`, the nearest constant on each side limits a
// number.
fn Scope.chain_limits(self, part: [Token]) -> List<Finding> {
  limits_of(split(part, comparisons).map(term => @term(term)), outermost(part, comparisons))
}

fn limits_of(terms: [Term], signs: [Text]) -> List<Finding> {
  // No glyph that meets the chain is outside a limit.
  claim every glyph: Glyph {
    if meets(glyph, terms, signs) {
      every finding in result { obeys(glyph, finding) }
    }
  }

  turned_terms = terms.reversed()
  turned_signs = signs.reversed().map(sign => mirrored(sign))
  from_right = limits_from_left(turned_terms, turned_signs)
  prove every glyph: Glyph {
    if meets(glyph, terms, signs) {
      every finding in from_right { obeys(glyph, finding) }
    }
  } by {
    turned = Glyph { ..glyph, sides: glyph.sides.reversed() }
    prove meets(turned, turned_terms, turned_signs)
  }

  limits_from_left(terms, signs) + from_right
}

table mirrored(sign: Str) -> Text {
  "<"  => ">"
  "<=" => ">="
  ">=" => "<="
  ">"  => "<"
  else => "=="
}

fn limits_from_left(terms: [Term], signs: [Text]) -> List<Finding> {
  claim every glyph: Glyph {
    if meets(glyph, terms, signs) {
      every finding in result { obeys(glyph, finding) }
    }
  }

  var found = List<Finding>()
  for i, term in terms {
    start = terms[..i].find_last_where(earlier => earlier is :constant(_)) else continue
    :constant(value) = terms[start] else panic("a constant was found there")
    between = signs.slice(start, i) else panic("there's a sign between each two terms")
    prove every glyph: Glyph {
      if meets(glyph, terms, signs) { are_apart(glyph.sides[start], between, glyph.sides[i]) }
    } by {
      steps_add_up(glyph.sides, signs, start, i)
    }

    found += limits_after(value, between, term)
  }

  found
}

// Returns the limits on a term that comes after a constant, with these signs between them.
fn limits_after(value: Int?, between: [Text], term: Term) -> List<Finding> {
  claim every glyph: Glyph {
    every first: Int {
      every last: Int {
        if (value is none or value == first)
            and are_apart(first, between, last)
            and has_value(glyph, term, last) {
          every finding in result { obeys(glyph, finding) }
        }
      }
    }
  }

  // The numbers are whole, so each `<` or `>` moves the limit by 1.
  low = moved(value, between.count(sign => sign == "<"))
  high = moved(value, -between.count(sign => sign == ">"))
  has_low = not between.any(sign => sign is ">" | ">=")
  has_high = not between.any(sign => sign is "<" | "<=")
  var found = List<Finding>()
  match term {
    :number(name) => {
      if has_low { found.push(at_least(name, low)) }
      if has_high { found.push(at_most(name, high)) }
    }
    :magnitude(name) if has_high => found += [at_least(name, negated(high)), at_most(name, high)]
    :own_abs(name) if has_high => found.push(Finding { name, limit: :own_abs })
    else => {}
  }

  found
}

fn moved(value: Int?, step: Int) -> Int? { (try value).checked_add(step) }
fn negated(value: Int?) -> Int? { (try value).checked_mul(-1) }

fn at_least(name: Str, low: Int?) -> Finding {
  Finding { name, limit: if low is some(value) { :at_least(value) } else { :unreadable } }
}

fn at_most(name: Str, high: Int?) -> Finding {
  Finding { name, limit: if high is some(value) { :at_most(value) } else { :unreadable } }
}

fn Scope.term(self, part: [Token]) -> Term {
  written = part.map(token => token.text).join("")
  text = unwrapped(written)
  if text is "true" | "false" { return :other }
  if @named_in(part).is_empty() { return :constant(value_of_digits(text)) }
  if @number_at(text) is some((name, _)) { return :number(name) }
  inner = text.strip_suffix(".abs()") else return :other
  (name, route) = @number_at(unwrapped(inner)) else return :other
  if route.has_abs or inner.contains("Int(") { :magnitude(name) } else { :own_abs(name) }
}

// Digits can have underscores among them, but `_5` is a name.
fn value_of_digits(text: Str) -> Int? {
  if text.trim_prefix("-").starts_with("_") { none } else { text.replace("_", "").to_int() }
}

// Neither `(a)` nor `Int(a)` changes a value, however many times it's done.
fn unwrapped(text: Str) -> Str {
  var rest = text
  while not rest.ends_with(".abs()") {
    decreases rest.size

    opened = rest.strip_prefix("(") else rest.strip_prefix("Int(") else break
    rest = opened.strip_suffix(")") else break
  }

  rest
}

fn Scope.number_at(self, text: Str) -> (Text, Route)? {
  path = try @path_of(text)
  for Number { name, routes } in @numbers {
    if routes.first_where(route => route.path == path) is some(route) { return (name, route) }
  }

  none
}

// Returns each number that the part's value can depend on.
fn Scope.named_in(self, part: [Token]) -> List<Text> {
  named = part.flat_map(token => {
    text = token.text.replace("@", "self.")
    numbers = @numbers_under(text)

    // A path may end in a method, which can read all of what it's called on.
    if numbers.is_empty() { @numbers_under(text.cut_last('.').0) } else { numbers }
  })

  @numbers.map(number => number.name).filter(name => named.has(name))
}

fn Scope.numbers_under(self, text: Str) -> List<Text> {
  outer = @path_of(text) else return []
  @numbers
    .filter(number => number.routes.any(route => is_under(route.path, outer)))
    .map(number => number.name)
}

pub fn is_under(path: Str, outer: Str) -> Bool {
  outer.is_empty() or path == outer or path.starts_with("{outer}.")
}

// Returns the path that the text would be to a part of the type, which is empty for all of it.
fn Scope.path_of(self, text: Str) -> Text? {
  whole = if @is_record { "self" } else { "it" }
  if text == whole { return "" }
  if text.strip_prefix("{whole}.") is some(path) { return path }
  if @is_record and not text.is_empty() { text.trim_prefix("@") } else { none }
}

fn inside_parentheses(part: [Token]) -> [Token]? {
  [first, .., _] = part else return none
  inside = part[1..part.size - 1]
  if first.text == "(" and inside.all(token => token.depth > first.depth) { inside } else { none }
}

// Returns the part's tokens that are among the words, and aren't in any of its brackets.
fn outermost(part: [Token], words: [Str]) -> List<Text> {
  part.filter(token => is_outermost(token, part, words)).map(token => token.text)
}

fn split(part: [Token], words: [Str]) -> List<[Token]> {
  part.split_where(token => is_outermost(token, part, words))
}

fn is_outermost(token: Token, part: [Token], words: [Str]) -> Bool {
  token.depth == part.first()?.depth and words.has(token.text)
}
