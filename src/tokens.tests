// Shows each token after a quote mark for each level of its depth.
fn outline(source: Str) -> Text {
  of(source).map(token => "{"'".repeat(token.depth)}{token.text}").join(" ")
}

test "tokens don't depend on spaces" {
  expect outline("-1_000<=@box.low\n  and a < -1<<2") == "- 1_000 <= @box.low and a < - 1 << 2"
  expect outline("b is 0..a") == "b is 0 .. a"
}

test "a label or a case keeps its colon, so that it's no field's name" {
  expect outline("f(a: b, c:d, e: :g)") == "f ( 'a: 'b ', 'c: 'd ', 'e: ':g )"
}

test "brackets and branches are deeper than what's around them" {
  expect outline("f([a], b) and c") == "f ( '[ ''a '] ', 'b ) and c"
  expect outline(`(if a and b { c }) and d`) == `( 'if ''a ''and ''b ''{ '''c ''} ) and d`
}

test "a head ends with its own block, and not with other braces in it" {
  expect outline(`if a { b } or c`) == `if 'a '{ ''b '} or c`
  expect outline(`if a is m.R<4> { } or t[0] { } or c`)
    == `if 'a 'is 'm.R '[ ''4 '] '{ '} 'or 't '[ ''0 '] '{ '} or c`
  expect outline(`if any i in a, j in [b] { } or c { } or d`)
    == `if 'any 'i 'in ''a '', ''j ''in ''[ '''b ''] ''{ ''} 'or 'c '{ '} or d`
  expect outline(`if if a { } else { } { } or b`) == `if 'if ''a ''{ ''} 'else '{ '} '{ '} or b`
}

test "an `if` on an arm has no head" {
  for pattern in ["0", "n", ":x", "(0)", "0 .."] {
    expect of("(match a \{ {pattern} if b => c \}) or d").last()?.depth == 0
  }
}

test "what's in quotes is one token" {
  for quoted in ["'('", `'\''`, `"a and (b"`, `"\\"`, "`\\`"] {
    expect of("{quoted} and a").map(token => token.text) == [quoted, "and", "a"]
  }
}

test "the brackets of type arguments aren't comparisons" {
  expect outline("a < f<List<Int>, 4>(b) < 9") == "a < f [ 'List '[ ''Int '] ', '4 ] ( 'b ) < 9"
  expect outline("f<List<Int>>() > a >> 1") == "f [ 'List '[ ''Int '] ] ( ) > a >> 1"
}

test "nor are they if a space follows the first" {
  expect outline("f< 4>(a) < 9") == "f [ '4 ] ( 'a ) < 9"
}

test "a string inside an interpolation is part of the one around it" {
  expect of(`"{")"}" and a`).map(token => token.text) == [`"{")"}"`, "and", "a"]
}
