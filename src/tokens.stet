// Splits the source of a condition, which the compiler has already accepted, into tokens.
//
// It only lets through the syntax that README.md says a condition may use. A guess at any other
// could give a wrong range, and some of it panics where an operator would only break the rule.

must only panic explicitly

// A path such as `@box.low.abs` is one token, and so is a label or a case with its colon. `depth`
// counts the brackets and heads around a token, and a bracket is outside itself.
pub data Token { text: Text, depth: Int }

// `code` is the first piece of the source that a condition may not use.
pub data Unsupported { code: Text }

// An `and` in the head of an `if` isn't in brackets, but has to count as if it were. So a head
// lasts from an `if` or a `match` to the end of its block.
type Opening = bracket | head | block

pub fn of(source: Str) -> List<Token> fails Unsupported {
  var tokens = List<Token>(), open = List<Opening>(), may_start_arm = false
  for text in with_square_brackets(words_of(source)) {
    if text == "\n" and open.last() == :block { may_start_arm = true }
    if text.is_blank() { continue }
    previous: Text = tokens.last()?.text else ""
    if not is_supported(text, previous, open.last()) { fail Unsupported { code: text } }

    // Of two operands in a row, as in `every step` or `f(a) returns`, one is really a keyword.
    if is_end(previous) and is_operand(text) and not is_member(text) and not may_start_arm {
      fail Unsupported { code: "{previous} {text}" }
    }

    may_start_arm = false
    if text is ")" | "]" | `}` {
      closed = open.pop() else panic("brackets are matched")
      tokens.push(Token { text, depth: open.size })
      if closed == :block { _ = open.pop() }
    } else {
      path: Text = if is_member(text) { take_path(edit tokens) else "" } else { "" }
      tokens.push(Token { text: path + text, depth: open.size })
      if opened_by(text, previous) is some(opened) { open.push(opened) }
    }
  }

  tokens
}

const keywords = ["and", "or", "not", "is", "if", "else", "match"]

// `<<` is left out, since it can panic.
const symbols = `( ) [ ] } , .. ? + - * / % & | ^ ~ >> < <= == != >= >`

fn is_supported(text: Str, previous: Str, inside: Opening?) -> Bool {
  if is_operand(text) { return not text.split('.').any(name => can_panic(name)) }
  match text {
    // Anywhere else, these are part of a closure or an array.
    "=>" | ";" => inside == :block
    // If a record's brace is taken for the block of a head, the real one is then refused.
    `{` => inside == :head or previous is "else" | "=>"
    else => keywords.has(text) or symbols.words().has(text)
  }
}

// Stet treats some operators on a Duration or an i128 as calls, which panic if there's no answer.
fn can_panic(name: Str) -> Bool {
  name is "Duration" | "i128" or name.bytes is ['0'..='9', .., 's' | 'm' | 'h']
}

fn opened_by(text: Str, previous: Str) -> Opening? {
  match text {
    // An `if` that follows a pattern belongs to an arm, and has no block.
    "if" if is_end(previous) or previous == ".." => none
    "if" | "match" => :head
    `{` if previous is not "else" | "=>" => :block
    "(" | "[" | `{` => :bracket
    else => none
  }
}

// Removes the path that the tokens end in, with any parentheses around it, so that `(box).low` can
// be the same token as `box.low`.
fn take_path(edit tokens: List<Token>) -> Text? {
  at = try tokens.find_last_where(token => token.text != ")")
  start = at - (tokens.size - 1 - at)
  if start < 0 or tokens[start..at].any(token => token.text != "(") { return none }
  is_call = 0 < start < at and is_end(tokens[start - 1].text)
  if is_call or not is_operand(tokens[at].text) { return none }
  path = copy tokens[at].text
  tokens.truncate(start)
  path
}

// Whether a value or a pattern can end with this.
fn is_end(text: Str) -> Bool {
  text is ")" | "]" | `}` or is_operand(text) and not text.ends_with(":")
}

// Whether this is a name, a path, a number, a case or a label.
fn is_operand(text: Str) -> Bool {
  text != ".." and not keywords.has(text) and text.bytes.any(c => kind_of(c) == :path)
}

fn is_member(text: Str) -> Bool { text != ".." and text.starts_with(".") }

fn words_of(source: Str) -> List<Text> {
  // The spaces keep the ends of `0..advance` from being read as one path.
  spaced = source.replace("..=", "..").replace("..", " .. ")
  var words = List<Text>(), end = 0
  for at in 0..spaced.size {
    if at < end { continue }
    word = first_word(spaced.bytes[at..])
    words.push(word.utf8_lossy())
    end = at + word.size
  }

  words
}

fn first_word(code: [u8]) -> [u8] {
  [first, ..] = code else return code
  if code.starts_with("->") { return code.first_items(2) }
  kind = if first == ':' { Kind.path } else { kind_of(first) }
  if kind == :other { return code[..1] }
  end = 1 + (code[1..].find_where(c => kind_of(c) != kind) else return code)
  if kind == :path and code[end] == ':' { code[..=end] } else { code[..end] }
}

// Rewrites `f<4>` as `f[4]`, so that it isn't read as a chain. An operator has a space before it.
fn with_square_brackets(words: [Text]) -> List<Text> {
  var rewritten = List<Text>()
  for word in words {
    touches = rewritten.last() is some(last) and not last.is_blank()
    if touches and word == "<" {
      rewritten.push("[")
    } else if touches and word.trim_chars(">").is_empty() {
      rewritten.grow_by(word.size, "]")
    } else {
      rewritten.push(word)
    }
  }

  rewritten
}

// A run of characters of either of the first two kinds is one token.
type Kind = path | comparison | other

table kind_of(c: u8) -> Kind {
  'a'..='z' or 'A'..='Z' or '0'..='9' or '_' or '.' or '@' => :path
  '<' or '>' or '=' or '!' => :comparison
  else                     => :other
}
