# Reviews

## 2027-01-07, of 3279f33
I read the code and its claims, and called the package from scratch programs that import it.
- About 80 glyph types, with odd constants, spacing, wrappers and conditions, and one with 120 fields. The first three bugs came from these.
- 200,000 small fonts with many ties and Int's extremes, each corrected three times in shuffled order, some with repeats. Each result equalled packing the corrected font. I then changed a byte or two of each, and corrected and set a line in those that opened. Nothing went wrong.
- Tables from a separate writer that follows FORMAT.md. For four fonts, of up to 8,000 glyphs and 35 million pairs, its bytes equalled the package's.
- Lines at the edge of an Int, and a release of README.md's example. Both were right.

### Bugs, worst first
**1. With an `if` on an arm of a `match`, a good glyph is refused, or a range is lost.**

```stet
data Glyph { advance: i16, kind: u8 }
  where 0 <= advance <= 1000 and (match kind { 0 if advance > 0 => false; else => true }) or kind == 9
```
`pack([Glyph { advance: 3000, kind: 9 }])` should give a table, since the type allows that record (NOTES.md, rule 3). It fails with `glyph 0: advance is 3000, outside 0 to 1000`. With the arm written as `0 => advance <= 0`, which means the same, it packs.

```stet
data Glyph { advance: i16, kind: u8 }
  where if kind > 0 { match kind { 1 if advance > 0 => false; else => true } } and 0 <= advance <= 1000
```
`advance` should be 0 to 1000, in 10 bits, since each part of an `and` counts as if it stood alone (README.md, and rule 1). It gets -32768 to 32767, in 16 bits, with no warning. And `pack_rows<Glyph>([[1001, 0]])` is refused as a broken rule of the whole record, and not as a value of `advance` (rule 3). With the arm written as `1 => advance <= 0`, it gets 10 bits.

With `where (match kind { 0 if advance > 0 => false; else => true }) and 0 <= advance <= 1000`, it should also get 10 bits. The build stops instead, and says to write the limit in digits, which it already is.

**2. A damaged table crashes `Font.open`, if a condition divides inside an `every` or a closure.**

```stet
data Glyph { advance: u16, step: u8 } where every scale in 1..3 { scale * advance / step < 900 }
data Unchecked { advance: u16, step: u8 }
```
`Font<Glyph>.open(pack([Unchecked { advance: 500, step: 0 }]).bytes)` should fail with `:broken_rule(0)`. NOTES.md says that an operator with no answer counts as a broken rule, and that no bytes crash the reader (rule 6). Its one exception is a function that the condition calls, and this condition calls none. The program panics with `DivZero`. So does `pack_rows<Glyph>([[500, 0]])`, which should be refused, and so does that call with `where [1, 2].all(k => k * advance / step < 900)`. With plain `where advance / step < 900`, the row is refused.

**3. With a string such as `"Sans.Bold"` just before an `if`'s block, a good glyph is refused, or a range is lost.**

```stet
const face = "Sans.Bold"

data Glyph { advance: i16, kind: u8 }
  where 0 <= advance <= 1000 and if face == "Sans.Bold" { kind != 0 } or kind == 9
```
`pack([Glyph { advance: 3000, kind: 9 }])` should give a table (rule 3). It fails with `glyph 0: advance is 3000, outside 0 to 1000`. With `where if face == "Sans.Bold" { kind != 0 } and 0 <= advance <= 1000`, `advance` should take 10 bits (rule 1), and takes 16 with no warning. Both are right with `"Sans Bold"` in the condition.

### For the owner to decide
- **Should correcting one glyph against all the others, on both sides, stay cheap?** Take a font whose glyphs are in 50 classes on each side, with 1,378 rows in `pairs`. Set glyph 0's kerning with every glyph to 0, on the left and on the right. The answer is right, and as small as the old table. But time and memory grow with the square of the glyph count, though README.md only warns of memory for each glyph. For 8,000 glyphs, doing just one side takes 0.04 s and 20 MB. I didn't run 65,535 glyphs, which would need about 110 GB at this rate. Packing the font costs as much, so this matters most for another writer's table.

  | Glyphs | Table | Corrections | Time | Memory |
  |-|-|-|-|-|
  | 4,000 | 15 KB | 8,000 | 0.6 s | 0.4 GB |
  | 8,000 | 26 KB | 16,000 | 2.5 s | 1.7 GB |
  | 16,000 | 48 KB | 32,000 | 11 s | 6.6 GB |

- **Should correcting refuse a table that's too large?** This is NOTES.md's second open question, which I tried. With `data Glyph { advance: Int where it == 600 }`, a forged table of 102 bytes says that it has 2^56 glyphs, and opens. `font.correct([])` then ends the program for lack of memory. One of 92 bytes with ten million glyphs takes 714 MB.
- **Should a refusal always print on one line?** A test says that a log needs that. But a broken condition whose source has several lines, as the formatter gives a `match`, is printed with its line breaks.
