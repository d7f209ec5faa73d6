// Splits the source of a condition, which the compiler has already accepted, into tokens.

must only panic explicitly

import ./quotes

// A path such as `@box.low.abs` is one token, and so is a label or a case with its colon. `depth`
// counts the brackets and heads around a token, and a bracket is outside itself.
pub data Token { text: Text, depth: Int }

// An `and` in the head of an `if` isn't in brackets, but has to count as if it were. So a head
// lasts from an `if`, a `match` or the `in` of an `every` or an `any` to the end of its block.
type Opening = bracket | branch_head | variable_head | block

pub fn of(source: Str) -> List<Token> {
  var tokens = List<Token>(), open = List<Opening>()
  for text in with_square_brackets(words_of(source)).filter(word => not word.is_blank()) {
    if text is ")" | "]" | `}` {
      closed = open.pop() else panic("brackets are matched")
      tokens.push(Token { text, depth: open.size })
      if closed == :block { _ = open.pop() }
    } else {
      opening = opened_by(text, tokens, open)
      tokens.push(Token { text, depth: open.size })
      if opening is some(opened) { open.push(opened) }
    }
  }

  tokens
}

fn opened_by(text: Str, earlier: [Token], open: [Opening]) -> Opening? {
  is_in_head = open.last() is some(:branch_head | :variable_head)
  match text {
    // An `if` that follows a pattern belongs to an arm, and has no block.
    "if" if earlier.last() is some(last) and (is_end(last.text) or last.text == "..") => none
    "if" | "match" => :branch_head
    // Several variables share one block.
    "in" if open.last() != :variable_head => :variable_head
    `{` if is_in_head and not has_own_braces(earlier, open.size) => :block
    "(" | "[" | `{` => :bracket
    else => none
  }
}

// Whether a value or a pattern can end with this.
fn is_end(text: Str) -> Bool {
  text is ")" | "]" | `}` or is_operand(text) and not text.ends_with(":")
}

// Whether this is a name, a path, a number, a case or a label.
fn is_operand(text: Str) -> Bool {
  text is not "and" | "or" | "not" | "is" | "if" | "else" | "match" | ".."
    and text.bytes.any(c => kind_of(c) == :path)
}

// Whether the tokens end in an `else`, or in a record's name and any type arguments.
fn has_own_braces(tokens: [Token], depth: Int) -> Bool {
  if tokens.last()?.text == "else" { return true }
  path = tokens.last_where(token => token.depth <= depth and token.text is not "[" | "]")
    else return false
  (path.text.split('.').last() else "").get(0) is some('A'..='Z')
}

fn words_of(source: Str) -> List<Text> {
  // The spaces keep the ends of `0..advance` from being read as one path.
  spaced = source.replace("..", " .. ")
  var words = List<Text>(), end = 0
  for at in 0..spaced.size {
    if at < end { continue }
    word = first_word(spaced.bytes[at..])
    words.push(word.utf8_lossy())
    end = at + word.size
  }

  words
}

fn first_word(code: [u8]) -> [u8] {
  [first, ..] = code else return code
  if first is '"' | '\'' | '`' { return quotes.first_literal(code) }
  kind = if first == ':' { Kind.path } else { kind_of(first) }
  if kind == :other { return code[..1] }
  end = 1 + (code[1..].find_where(c => kind_of(c) != kind) else return code)
  if kind == :path and code[end] == ':' { code[..=end] } else { code[..end] }
}

// Rewrites `f<4>` as `f[4]`, so that it isn't read as a chain. A comparison's `<` has spaces.
fn with_square_brackets(words: [Text]) -> List<Text> {
  var rewritten = List<Text>(), open_count: Size = 0
  for i, word in words {
    if word == "<" and words.get(i + 1) is some(next) and not next.is_blank() {
      rewritten.push("[")
      open_count += 1
    } else if word.size <= open_count and word.trim_chars(">").is_empty() {
      rewritten.grow_by(word.size, "]")
      open_count -= word.size
    } else {
      rewritten.push(word)
    }
  }

  rewritten
}

// A run of characters of either of the first two kinds is one token.
type Kind = path | comparison | other

table kind_of(c: u8) -> Kind {
  'a'..='z' or 'A'..='Z' or '0'..='9' or '_' or '.' or '@' => :path
  '<' or '>' or '=' or '!' => :comparison
  else                     => :other
}
