# Reviews
Bugs 1 to 7 below are fixed, and correcting now refuses a table that's too large. The owner left the other questions as built.

## 2027-01-07, of 3279f33
I read the code and its claims, and called the package from scratch programs that import it.
- About 80 glyph types, with odd constants, spacing, wrappers and conditions, and one with 120 fields. The first three bugs came from these.
- 200,000 small fonts with many ties and Int's extremes, each corrected three times in shuffled order, some with repeats. Each result equalled packing the corrected font. I then changed a byte or two of each, and corrected and set a line in those that opened. Nothing went wrong.
- Tables from a separate writer that follows FORMAT.md. For four fonts, of up to 8,000 glyphs and 35 million pairs, its bytes equalled the package's.
- Lines at the edge of an Int, and a release of README.md's example. Both were right.

### Bugs, worst first
**1. With an `if` on an arm of a `match`, a good glyph is refused, or a range is lost.**

```stet
data Glyph { advance: i16, kind: u8 }
  where 0 <= advance <= 1000 and (match kind { 0 if advance > 0 => false; else => true }) or kind == 9
```
`pack([Glyph { advance: 3000, kind: 9 }])` should give a table, since the type allows that record (NOTES.md, rule 3). It fails with `glyph 0: advance is 3000, outside 0 to 1000`. With the arm written as `0 => advance <= 0`, which means the same, it packs.

```stet
data Glyph { advance: i16, kind: u8 }
  where if kind > 0 { match kind { 1 if advance > 0 => false; else => true } } and 0 <= advance <= 1000
```
`advance` should be 0 to 1000, in 10 bits, since each part of an `and` counts as if it stood alone (README.md, and rule 1). It gets -32768 to 32767, in 16 bits, with no warning. And `pack_rows<Glyph>([[1001, 0]])` is refused as a broken rule of the whole record, and not as a value of `advance` (rule 3). With the arm written as `1 => advance <= 0`, it gets 10 bits.

With `where (match kind { 0 if advance > 0 => false; else => true }) and 0 <= advance <= 1000`, it should also get 10 bits. The build stops instead, and says to write the limit in digits, which it already is.

**2. A damaged table crashes `Font.open`, if a condition divides inside an `every` or a closure.**

```stet
data Glyph { advance: u16, step: u8 } where every scale in 1..3 { scale * advance / step < 900 }
data Unchecked { advance: u16, step: u8 }
```
`Font<Glyph>.open(pack([Unchecked { advance: 500, step: 0 }]).bytes)` should fail with `:broken_rule(0)`. NOTES.md says that an operator with no answer counts as a broken rule, and that no bytes crash the reader (rule 6). Its one exception is a function that the condition calls, and this condition calls none. The program panics with `DivZero`. So does `pack_rows<Glyph>([[500, 0]])`, which should be refused, and so does that call with `where [1, 2].all(k => k * advance / step < 900)`. With plain `where advance / step < 900`, the row is refused.

**3. With a string such as `"Sans.Bold"` just before an `if`'s block, a good glyph is refused, or a range is lost.**

```stet
const face = "Sans.Bold"

data Glyph { advance: i16, kind: u8 }
  where 0 <= advance <= 1000 and if face == "Sans.Bold" { kind != 0 } or kind == 9
```
`pack([Glyph { advance: 3000, kind: 9 }])` should give a table (rule 3). It fails with `glyph 0: advance is 3000, outside 0 to 1000`. With `where if face == "Sans.Bold" { kind != 0 } and 0 <= advance <= 1000`, `advance` should take 10 bits (rule 1), and takes 16 with no warning. Both are right with `"Sans Bold"` in the condition.

### For the owner to decide
- **Should correcting one glyph against all the others, on both sides, stay cheap?** Take a font whose glyphs are in 50 classes on each side, with 1,378 rows in `pairs`. Set glyph 0's kerning with every glyph to 0, on the left and on the right. The answer is right, and as small as the old table. But time and memory grow with the square of the glyph count, though README.md only warns of memory for each glyph. For 8,000 glyphs, doing just one side takes 0.04 s and 20 MB. I didn't run 65,535 glyphs, which would need about 110 GB at this rate. Packing the font costs as much, so this matters most for another writer's table.

  | Glyphs | Table | Corrections | Time | Memory |
  |-|-|-|-|-|
  | 4,000 | 15 KB | 8,000 | 0.6 s | 0.4 GB |
  | 8,000 | 26 KB | 16,000 | 2.5 s | 1.7 GB |
  | 16,000 | 48 KB | 32,000 | 11 s | 6.6 GB |

- **Should correcting refuse a table that's too large?** This is NOTES.md's second open question, which I tried. With `data Glyph { advance: Int where it == 600 }`, a forged table of 102 bytes says that it has 2^56 glyphs, and opens. `font.correct([])` then ends the program for lack of memory. One of 92 bytes with ten million glyphs takes 714 MB.
- **Should a refusal always print on one line?** A test says that a log needs that. But a broken condition whose source has several lines, as the formatter gives a `match`, is printed with its line breaks.

## 2027-01-07, of d35f17d
The code is as the review above found it, so its bugs are still open, and mine are numbered after them. I looked where it didn't, from scratch programs that import the package.
- About 150 more glyph types: with a `claim` in place of a `where`, declared in another module, with keywords for field names, and with up to 200 fields. For those with odd constant limits, I compared `pack_rows` with the type itself on every i16. All four bugs came from these types.
- Releases of 19 importers, with boxes, claims, no fields, a font in a constant, and 64 corrections of one font by `tasks.map`. Two were refused: one with a claim that can't be tested and that a row could break, and one that says `must not panic` (see below).
- Tables written by hand, with padded counts, ones in the filling bits, classes at Int's extremes, and 2^56 fields, pairs or runs. Each was refused, or was read and corrected rightly, apart from the names below.
- Two to four million pairs or mappings that repeat, conflict or differ only in their high bits, and a font of five million glyphs. No call took 2 s.
- The tests as JavaScript and as Wasm. All 144 pass in both.

### Bugs, worst first
Each `type Glyph` here also has the line `Glyph is glyphpack.Metrics { may read, build }`. The good glyphs in bugs 4 to 6 are refused by programs that pass `stet release`.

**4. With a comma in a type's `claim`, a field gets another field's limit, or loses its own.**

```stet
type Glyph { advance: u16, bearing: u8 }
  claim @advance <= 1000, @bearing <= 127
```
`pack([Glyph { advance: 667, bearing: 14 }])` should give a table, since the type allows that record (NOTES.md, rule 3), and the fields should be 0 to 1000 and 0 to 127 (rule 1). It fails with `glyph 0: advance is 667, outside 0 to 127`, and `bearing` gets 0 to 255. With `and` for the comma, or with two `claim` lines, which mean the same, all is right.

With `claim @advance <= 1000, @bearing >= 1`, `advance` should take 10 bits, and takes 16 with no warning. `pack_rows<Glyph>([[1001, 1]])` is then refused as a broken rule of the whole record, and not as a value of `advance` (rule 3).

With `claim 0 <= @advance <= 1000, 0 <= @bearing <= 127`, they should take 10 and 7 bits. The build stops instead, and says to write the limit in digits, which it already is.

**5. If a `claim` names a constant that's spelled like a field, a good glyph is refused, or a range is lost.**

```stet
const em = 1000

type Glyph { advance: u16, em: u16 }
  claim 16 <= @advance <= em
```
In a claim, `em` is the constant and the field is `@em`, so nothing limits that field. This should either stop the build, as a constant with another name does, or let `pack([Glyph { advance: 700, em: 12 }])` give a table (rule 3). It builds, and fails with `glyph 0: em is 12, outside 16 to 65535`.

With `const ascent = 800` and `type Glyph { ascent: i16 }`, `claim 0 <= @ascent <= ascent` should give 10 bits or stop the build (README.md, and rule 1). It gives 0 to 32767, in 15 bits, with no warning.

**6. With `any half: u8` in the head of a claim's `if`, a good glyph is refused.**

```stet
type Glyph { advance: u16, bearing: u8 }
  claim if any half: u8 { @advance == 2 * half } and @bearing <= 9 and @advance > 0 { @advance >= 2 }
```
Every record meets that claim, so `pack([Glyph { advance: 667, bearing: 14 }])` should give a table (rule 3). It fails with `glyph 0: bearing is 14, outside 0 to 9`. With `half: Int`, it packs.

**7. Two conditions about just one number neither give a range nor stop the build.**

```stet
data Extent { low: i16, high: i16 }
data Glyph { box: Extent } where 0 <= (box).low <= 900
```
`box.low` should take 10 bits, as it does when it's written `box.low` or `(box.low)`. Failing that, README.md's rule in bold says that the build stops. It takes 16 bits with no warning, and `pack_rows<Glyph>([[901, 0]])` is refused as a broken rule, and not as a value of `box.low`.

By the same rule, `data Glyph { advance: u16 } where "{advance}".size <= 3` should stop the build, as `advance.zero_pad(1).size <= 3` does. It builds, with 16 bits.

### More for the owner to decide
- **Should opening check the names in `classes` and `pairs`?** FORMAT.md gives their fields' names and order, but a table opens whatever they're called. I wrote one whose `pairs` has `right_class` before `left_class`, and says so in its header, with -70 for glyphs 0, 1. It opens, and gives 0 for 0, 1 and -70 for 1, 0. Correcting it then writes that mistake into a table with the right names.
- **Should more constants be read, or README.md say which aren't?** It says that a constant can be read in a condition which only compares a field with it. But `claim 0 <= @advance <= em` stops the build, where the same `where` gives 10 bits. So does `advance: Int where 0 <= it <= limits.em`, if `limits` is a constant record. That message says that `advance` has no highest value, and to give its range on the field, where it already is.
- **Should a renderer be able to say `must not panic`?** Its release is refused, for the calls of `panic` that `font.set_line` and `font.correct` can reach, among others. `must only panic explicitly` works. README.md doesn't promise either.
