// Finds where a string or a character ends, in source that the compiler has already accepted.

must only panic explicitly

// Returns the literal that the code starts with, along with any others in its interpolations.
pub fn first_literal(code: [u8]) -> [u8] {
  if in_lines(code) is some(literal) { return literal }

  // What will end each literal or brace that's open, and where any escape or raw string ends.
  var closers = List<u8>(), resume = 0
  for at, c in code {
    if at < resume { continue }
    resume = at + 1
    closer = closers.last()
    if closer == c {
      _ = closers.pop()
    } else if closer is some('"' | '\'') {
      if c == '\\' { resume = at + 2 }
      if c == '{' and closer == '"' { closers.push('}') }
    } else {
      match c {
        '"' | '\'' => closers.push(c)
        '{' => closers.push('}')
        '`' => resume = at + in_backticks(code[at..]).size
        else => {}
      }
    }

    if closers.is_empty() { return code.first_items(resume) }
  }

  code
}

// A mark that ends its line opens a string, which lasts until a line starts with that mark.
fn in_lines(code: [u8]) -> [u8]? {
  mark = code.cut('\n').0.trim()
  if mark != `"""`.bytes and mark != "`".bytes { return none }
  for at, c in code {
    if c == '\n' and code[at..].trim_start().strip_prefix(mark) is some(rest) {
      return code.strip_suffix(rest)
    }
  }

  none
}

// A raw string ends at the next run of just as many backticks.
fn in_backticks(code: [u8]) -> [u8] {
  count = code.skip(0, "`")
  for at in count..code.size {
    if code.get(at - 1) != '`' and code.skip(at, "`") - at == count {
      return code.first_items(at + count)
    }
  }

  code
}
