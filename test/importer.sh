#!/bin/sh
# Releases another program that imports the package. A release proves some of the package's claims
# again, for its own types, so a new claim on generic code could stop it with no other test failing.
set -eu
package=$PWD
folder=$(mktemp -d)
trap 'rm -rf "$folder"' EXIT
cd "$folder"
stet new app tool empty
cd app

cat > src/main.stet <<'END'
import fonts/glyphpack { Font, Mapping, Pair }

// The prover knows little about what this returns.
fn is_odd(number: Int) -> Bool {
  var rest = number, found = false
  while rest > 0 {
    rest -= 1
    found = not found
  }

  found
}

data Bounds { left: i16, right: i16, bottom: i16, top: i16 }
  where left <= right, bottom <= top, (right - left) * (top - bottom) <= 100_000

data Glyph { advance: u16, step: u8, outline: Bounds, accent: (Bounds, Bool) }
  where advance <= 1000, is_odd(advance + step)

fn main() {
  empty = Bounds { left: 0, right: 0, bottom: 0, top: 0 }
  glyph = Glyph { advance: 666, step: 1, outline: empty, accent: (empty, true) }
  font = Font<Glyph>.open(glyphpack.pack([glyph], [Pair { left: 0, right: 0, value: -70 }]).bytes)
  Console.print("{font.glyph(0) == glyph} {font.kerning(0, 0) == -70}")
  _ = glyphpack.pack_rows<Glyph>([List.filled(11, 0)]) catch refusals { Console.print("{refusals}") }

  mapped = glyphpack.pack([glyph], mappings: [Mapping { code_point: 65, glyph: 0 }], fallback: 0)
  lettered = Font<Glyph>.open(mapped.bytes)
  scale = 2 + Env.args().size
  line = lettered.set_line("AB", found => found.advance * scale * scale)
  Console.print("{lettered.glyph_id('A') == 0} {line.width}")

  corrected = Font<Glyph>.open(lettered.correct([Pair { left: 0, right: 0, value: -55 }]).bytes)
  Console.print("{corrected.set_line("AB", found => found.advance).width}")
}
END

stet add "$package" fonts/glyphpack
stet check --fix
stet release
out/main > printed
diff - printed <<'END'
true true
glyph 0: breaks the rule "is_odd(advance + step)"
true 5328
1277
END

# A type whose range can't be read really stops the build, and the message names its field.
sed 's/advance <= 1000/is_odd(advance)/' src/main.stet > changed
mv changed src/main.stet
if stet build > printed 2>&1; then exit 1; fi
grep "The range of advance isn't clear" printed

# So does a condition that could panic on a damaged table, and the message quotes it.
condition='every scale in 1..3 { scale * advance / step < 900 }'
cat > src/main.stet <<END
import fonts/glyphpack { Font }

data Glyph { advance: u16, step: u8 } where $condition

fn main() { _ = Font<Glyph>.open("GMT1") }
END
if stet build > printed 2>&1; then exit 1; fi
grep -F "The condition \`$condition\` isn't clear" printed

# So does a type that skips a field, whichever call is the only one that's given it.
for call in \
  'pack([Glyph { advance: 900, bearing: 10, em: 2048 }])' \
  'pack_rows<Glyph>([[900, 10]])' \
  'fields<Glyph>()' \
  'Font<Glyph>.open("GMT1")'
do
  cat > src/main.stet <<END
import fonts/glyphpack

data Glyph { advance: u16, bearing: u16, em: u16 = 1000 } where advance + bearing <= em

Glyph is glyphpack.Metrics { skip em }

fn main() { _ = glyphpack.$call }
END
  if stet build > printed 2>&1; then echo "$call builds with a skipped field"; exit 1; fi
  grep "em is skipped, and a skipped field wouldn't come back" printed
done

# This is README.md's example of a condition that panics. The argument says what to try.
cat > src/main.stet <<'END'
import fonts/glyphpack { Font, pack_rows }

data Glyph { advance: u16, step: u8 } where Int(advance).ceil_div(step) < 900
data Unchecked { advance: u16, step: u8 }
data Ranged { advance: u16, step: u8 where it >= 1 } where Int(advance).ceil_div(step) < 900
data Tested { advance: u16, step: u8 } where step != 0 and Int(advance).ceil_div(step) < 900

fn main() {
  rows: List<List<Int>> = [[500, 0]]
  for argument in Env.args() {
    if argument == "pack" { _ = pack_rows<Glyph>(rows) }
    if argument == "open" { _ = Font<Glyph>.open(pack_rows<Unchecked>(rows).bytes) }
  }

  _ = pack_rows<Ranged>(rows) catch refusals { Console.print("{refusals}") }
  _ = pack_rows<Tested>(rows) catch refusals { Console.print("{refusals}") }
}
END

stet build
for call in pack open; do
  if tmp/main "$call" > printed 2>&1; then exit 1; fi
  grep "Int.ceil_div: require d > 0" printed
done

tmp/main > printed
diff - printed <<'END'
glyph 0: step is 0, outside 1 to 255
glyph 0: breaks the rule "step != 0 and Int(advance).ceil_div(step) < 900"
END

# A record can only break its type's rule if that's a claim which isn't proved. It's refused then,
# since its table wouldn't open.
cat > src/main.stet <<'END'
import fonts/glyphpack

type Glyph { low: u8, high: u8 }
  tested claim @low <= @high

Glyph is glyphpack.Metrics { may read, build }

fn main() {
  _ = glyphpack.pack([Glyph { low: 2, high: 1 }]) catch refusals { Console.print("{refusals}") }
}
END

stet build
tmp/main > printed
echo 'glyph 0: breaks the rule "@low <= @high"' | diff - printed
