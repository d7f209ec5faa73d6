// Splits the source of a condition, which the compiler has already accepted, into tokens.

must only panic explicitly

// A path such as `@box.low.abs` is one token. `depth` counts the brackets around a token, and a
// bracket is outside itself.
pub data Token { text: Text, depth: Int }

pub fn of(source: Str) -> List<Token> {
  var tokens = List<Token>(), depth = 0, outer_depths = List<Int>()
  for text in with_square_brackets(words_of(source)).filter(word => not word.is_blank()) {
    if text is ")" | "]" | `}` {
      depth = outer_depths.pop() else panic("brackets are matched")
    }

    tokens.push(Token { text, depth })
    if text is "(" | "[" | `{` { outer_depths.push(depth) }

    // An `and` in the head of an `if` isn't in brackets, but has to count as if it were. No
    // operator can follow an `if` or a `match`, so all of the rest is inside it.
    if text is "(" | "[" | `{` | "if" | "match" { depth += 1 }
  }

  tokens
}

fn words_of(source: Str) -> List<Text> {
  var words = List<Text>(), previous = Kind.other, quote: Char? = none, is_escaped = false

  // The spaces keep the ends of `0..advance` from being read as one path.
  for c in source.replace("..", " .. ").chars {
    kind = kind_of(c)
    if quote is none and (kind != previous or kind == :other) { words.push("") }
    edit word = words.last() else panic("the first character starts a word")
    word.push_char(c)
    previous = kind

    if quote is none {
      if c is '"' | '\'' | '`' { quote = c }
    } else if quote == c and not is_escaped {
      quote = none
    }

    is_escaped = c == '\\' and quote != '`' and not is_escaped
  }

  words
}

// Rewrites `f<4>` as `f[4]`, so that it isn't read as a chain. A comparison's `<` has spaces.
fn with_square_brackets(words: [Text]) -> List<Text> {
  var rewritten = List<Text>(), open_count: Size = 0
  for i, word in words {
    if word == "<" and words.get(i + 1) is some(next) and not next.is_blank() {
      rewritten.push("[")
      open_count += 1
    } else if word.size <= open_count and word.trim_chars(">").is_empty() {
      rewritten.grow_by(word.size, "]")
      open_count -= word.size
    } else {
      rewritten.push(word)
    }
  }

  rewritten
}

// A run of characters of either of the first two kinds is one token.
type Kind = path | comparison | other

table kind_of(c: Char) -> Kind {
  'a'..='z' or 'A'..='Z' or '0'..='9' or '_' or '.' or '@' => :path
  '<' or '>' or '=' or '!' => :comparison
  else                     => :other
}
