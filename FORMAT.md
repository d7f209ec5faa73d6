# The table's format
A table is the four bytes `GMT1`, then three blocks, and nothing more. If the font has any mappings or a fallback, it starts with `GMT2` instead, and [a map](#the-map) follows those blocks.

| Block | Its rows | Its fields |
|-|-|-|
| metrics | one for each glyph | those of the designer's record, in the order that they're declared |
| classes | one for each glyph | `left_class`, `right_class` |
| pairs | one for each two classes whose kerning isn't 0, sorted by left and then by right | `left_class`, `right_class`, `kerning` |

To kern two glyphs, take the first one's `left_class` and the second one's `right_class`, and do a binary search for them among the pairs. If they aren't there, the kerning is 0.

The pairs are a sorted list and not a matrix of classes, since a matrix can be far larger than the pairs that it came from.

## The map
A map is a fourth block, `characters`, and then one count, which ends the table. The count is 0 if there's no fallback, and is otherwise the fallback's glyph id plus 1.

The block has a row for each run, with the fields `code_point`, `length` and `glyph`. A run gives `length` consecutive code points, from `code_point`, consecutive glyphs, from `glyph`. The runs are sorted by `code_point` and don't overlap. Each has a `length` of at least 1, only covers characters (0 to 55295 and 57344 to 1114111), and only names glyphs that the font has. With only a fallback, the block has no rows.

To find the glyph of the character `c`, do a binary search for the run where `code_point <= c < code_point + length`. The glyph is `glyph + (c - code_point)`. If there's no such run, the character isn't mapped.

## A block
A block is a list of rows that all have the same fields. A *count* is an unsigned LEB128 number, and a *bound* is a signed one.

| What | Written as |
|-|-|
| The number of fields | a count |
| Each field's name, lowest value and highest value | a count and that many bytes of UTF-8, then two bounds |
| The number of rows | a count |
| The rows | bits, with zeros to fill the last byte |

A field's *width* is the number of binary digits in `highest - lowest`, from 0 to 64. A value is stored as `value - lowest` in that many bits, lowest bit first, and bits fill each byte from its low end. There are no gaps between values or rows. So a value starts at bit `row * (the sum of all the widths) + (the sum of the widths before it)`.
