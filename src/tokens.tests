// Shows each token after a quote mark for each level of its depth.
fn outline(source: Str) -> Text {
  of(source).map(token => "{"'".repeat(token.depth)}{token.text}").join(" ")
}

test "tokens don't depend on spaces" {
  expect outline("-1_000<=@box.low\n  and a < -1*2") == "- 1_000 <= @box.low and a < - 1 * 2"
  expect outline("b is 0..a") == "b is 0 .. a"
}

test "a label or a case keeps its colon, so that it's no field's name" {
  expect outline("f(a: b, c:d, e: :g)") == "f ( 'a: 'b ', 'c: 'd ', 'e: ':g )"
}

test "brackets and branches are deeper than what's around them" {
  expect outline("f([a], b) and c") == "f ( '[ ''a '] ', 'b ) and c"
  expect outline(`(if a and b { c }) and d`) == `( 'if ''a ''and ''b ''{ '''c ''} ) and d`
}

test "a head ends with its own block, and not with other braces in it" {
  expect outline(`if a { b } or c`) == `if 'a '{ ''b '} or c`
  expect outline(`if if a { } else { } { } or b`) == `if 'if ''a ''{ ''} 'else '{ '} '{ '} or b`
}

test "an `if` on an arm has no head" {
  for pattern in ["0", "n", ":x", "(0)", "0 .."] {
    expect of("(match a \{ {pattern} if b => c \}) or d").last()?.depth == 0
  }
}

test "the brackets of type arguments aren't comparisons" {
  expect outline("a < f<List<Int>, 4>(b) < 9") == "a < f [ 'List '[ ''Int '] ', '4 ] ( 'b ) < 9"
  expect outline("f<List<Int>>() > a >> 1") == "f [ 'List '[ ''Int '] ] ( ) > a >> 1"
}

test "nor are they if a space follows the first" {
  expect outline("f< 4>(a) < 9") == "f [ '4 ] ( 'a ) < 9"
}

test "a path is one token, even with parentheses or a line break in it" {
  expect outline("((box)).low < (a\n  .b).c") == "box.low < a.b.c"
  expect outline("f(box).low < f((box)).low") == "f ( 'box ) .low < f ( '( ''box ') ) .low"
  expect outline("(a + b).abs() < f((a).b)") == "( 'a '+ 'b ) .abs ( ) < f ( 'a.b )"
}

test "the syntax that README.md lists gets through" {
  for source in [
    "match a \{\n  0 => b\n  1..=2 | -3\n    if b => \{ c \}\n  else => d\n\}",
    "if a \{ b \} else if c is 9.. \{ d \} else \{ e \}",
    "[1, 2].has(a) and (find(a)?.b else 0) != 0xff",
    "(a & ~b | c ^ d >> 1) * 2 / 3 % 4 +% 5 >= F64(a) * 0.5",
    "any < every and @in == box.every and f(in: :any)",
  ] {
    expect of(source) succeeds
  }
}

test "any other is named" {
  for (source, code) in [
    (`a == "b"`, `"`),
    ("a == 'b'", "'"),
    ("a == `b`", "`"),
    (`every k in 0..2 { a }`, "every k"),
    (`any (k, v) in pairs { a }`, ") in"),
    (`if any k: u8 { a } and b { c }`, "any k:"),
    (`match a { 0 if steps.all(k => a) => b }`, "=>"),
    (`a == Spot { x: 1 }`, `{`),
    (`if a is m.R<4> { } and b { c }`, `{`),
    (`if a { b = 1; b < c }`, "="),
    ("f(a) returns b", ") returns"),
    (`f(a) catch _ { true }`, ") catch"),
    ("[0; a].size < b", ";"),
    ("f<fn() -> Int>(a)", "->"),
    ("a << b < c", "<<"),
    ("i128(a) < b", "i128"),
    ("1.5s / a < b", "1.5s"),
    ("Duration.from_ms(a) < b", "Duration.from_ms"),
  ] {
    expect of(source) fails Unsupported { code: found } and found == code
  }
}
