// Cuts the source of a condition into words, without judging them.

must only panic explicitly

// A word is a name, a path, a number, an operator or a bracket.
pub data Word { text: Text, follows_line_break: Bool }

pub fn of(source: Str) -> List<Word> {
  var words = List<Word>(), follows_line_break = false
  for text in with_square_brackets(pieces_of(source)) {
    if text == "\n" { follows_line_break = true }
    if text.is_blank() { continue }
    words.push(Word { text, follows_line_break })
    follows_line_break = false
  }

  words
}

// Returns the words, and each blank character between them.
fn pieces_of(source: Str) -> List<Text> {
  // The spaces keep the ends of `0..advance` from being read as one path.
  spaced = source.replace("..=", "..").replace("..", " .. ")
  var pieces = List<Text>(), end = 0
  for at in 0..spaced.size {
    if at < end { continue }
    piece = first_piece(spaced.bytes[at..])
    pieces.push(piece.utf8_lossy())
    end = at + piece.size
  }

  pieces
}

fn first_piece(code: [u8]) -> [u8] {
  [first, ..] = code else return code

  // If this were cut in two, the `>` in `f<fn() -> Int>` would be taken to close the type
  // arguments. As one word, it's refused.
  if code.starts_with("->") { return code.first_items(2) }

  // A case keeps the colon before it, and a label keeps the one after it.
  kind = if first == ':' { Kind.path } else { kind_of(first) }
  if kind == :other { return code[..1] }
  end = 1 + (code[1..].find_where(c => kind_of(c) != kind) else return code)
  if kind == :path and code[end] == ':' { code[..=end] } else { code[..end] }
}

// Rewrites `f<4>` as `f[4]`, so that it isn't read as a chain. An operator has a space before it.
fn with_square_brackets(pieces: [Text]) -> List<Text> {
  var rewritten = List<Text>()
  for piece in pieces {
    touches = rewritten.last() is some(last) and not last.is_blank()
    if touches and piece == "<" {
      rewritten.push("[")
    } else if touches and piece.trim_chars(">").is_empty() {
      rewritten.grow_by(piece.size, "]")
    } else {
      rewritten.push(piece)
    }
  }

  rewritten
}

// A run of characters of either of the first two kinds is one word.
pub type Kind = path | comparison | other

pub table kind_of(c: u8) -> Kind {
  'a'..='z' or 'A'..='Z' or '0'..='9' or '_' or '.' or '@' => :path
  '<' or '>' or '=' or '!' => :comparison
  else                     => :other
}
