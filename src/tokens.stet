// Splits the source of a condition, which the compiler has already accepted, into tokens.
//
// It only lets through the syntax that README.md says a condition may use. A guess at any other
// could give a wrong range, and some of it panics where an operator would only break the rule.

must only panic explicitly

import ./words { Word, kind_of }

// A path such as `@box.low.abs` is one token, and so is a label or a case with its colon. `depth`
// counts the brackets and heads around a token, and a bracket is outside itself.
pub data Token { text: Text, depth: Int }

// `code` is the first piece of the source that a condition may not use.
pub data Unsupported { code: Text }

// An `and` in the head of an `if` isn't in brackets, but has to count as if it were. So a head
// lasts from an `if` or a `match` to the end of its block.
type Opening = bracket | head | block

pub fn of(source: Str) -> List<Token> fails Unsupported {
  var tokens = List<Token>(), open = List<Opening>()
  for word in words.of(source) {
    previous: Text = tokens.last()?.text else ""

    // This comes first, since the brackets in a string needn't match.
    check_syntax(word, previous, open.last())
    depth = track_depth(edit open, word.text, previous)
    path: Text = if is_member(word.text) { take_path(edit tokens) else "" } else { "" }
    tokens.push(Token { text: path + word.text, depth })
  }

  tokens
}

fn check_syntax(word: Word, previous: Str, inside: Opening?) fails Unsupported {
  text = word.text
  if not is_supported(text, previous, inside) { fail Unsupported { code: text } }

  // Of two operands in a row, as in `every step` or `f(a) returns`, one is really a keyword. That
  // isn't so if the first ends one arm of a `match`, and the second starts the next.
  may_start_arm = word.follows_line_break and inside == :block
  if is_end(previous) and is_operand(text) and not is_member(text) and not may_start_arm {
    fail Unsupported { code: "{previous} {text}" }
  }
}

const keywords = ["and", "or", "not", "is", "if", "else", "match"]

// `<<` is left out, since it can panic.
const symbols = `( ) [ ] } , .. ? + - * / % & | ^ ~ >> < <= == != >= >`

fn is_supported(text: Str, previous: Str, inside: Opening?) -> Bool {
  if is_operand(text) { return not text.split('.').any(name => can_panic(name)) }
  match text {
    // Anywhere else, these are part of a closure or an array.
    "=>" | ";" => inside == :block
    // If a record's brace is taken for the block of a head, the real one is then refused.
    `{` => inside == :head or previous is "else" | "=>"
    else => keywords.has(text) or symbols.words().has(text)
  }
}

// Stet treats some operators on a Duration or an i128 as calls, which panic if there's no answer.
fn can_panic(name: Str) -> Bool { name is "Duration" | "i128" or is_duration_literal(name) }

// A Duration such as `16ms`, `10m` or `2h` starts with a digit, and ends with the last letter of
// its unit. No other number can end with one of those, even in hexadecimal.
fn is_duration_literal(name: Str) -> Bool { name.bytes is ['0'..='9', .., 's' | 'm' | 'h'] }

// Updates what's open for one more word, and returns that word's depth.
fn track_depth(edit open: List<Opening>, text: Str, previous: Str) -> Int {
  if is_closing(text) {
    closed = open.pop() else panic("brackets are matched")
    depth = open.size

    // A head ends with its block.
    if closed == :block { _ = open.pop() }
    return depth
  }

  depth = open.size
  if opened_by(text, previous) is some(opened) { open.push(opened) }
  depth
}

fn opened_by(text: Str, previous: Str) -> Opening? {
  match text {
    // An `if` that follows a pattern belongs to an arm, and has no block.
    "if" if is_end(previous) or previous == ".." => none
    "if" | "match" => :head
    `{` if previous is not "else" | "=>" => :block
    "(" | "[" | `{` => :bracket
    else => none
  }
}

// Removes the path that the tokens end in, with any parentheses around it, so that `(box).low` can
// be the same token as `box.low`.
fn take_path(edit tokens: List<Token>) -> Text? {
  // The tokens have to end as `( ( box ) )` does, with a `(` before the path for each `)` after it.
  at = try tokens.find_last_where(token => token.text != ")")
  parentheses = tokens.size - 1 - at
  start = at - parentheses
  if start < 0 or tokens[start..at].any(token => token.text != "(") { return none }

  // In `f(box).low`, the parentheses are a call's, and `.low` is a part of what that returns.
  is_call = parentheses > 0 and start > 0 and is_end(tokens[start - 1].text)
  if is_call or not is_operand(tokens[at].text) { return none }
  path = copy tokens[at].text
  tokens.truncate(start)
  path
}

fn is_closing(text: Str) -> Bool { text is ")" | "]" | `}` }

// Whether a value or a pattern can end with this.
fn is_end(text: Str) -> Bool {
  is_closing(text) or is_operand(text) and not text.ends_with(":")
}

// Whether this is a name, a path, a number, a case or a label.
fn is_operand(text: Str) -> Bool {
  text != ".." and not keywords.has(text) and text.bytes.any(c => kind_of(c) == :path)
}

// Whether this carries on from what comes before it, as `.low` does.
fn is_member(text: Str) -> Bool { text != ".." and text.starts_with(".") }
