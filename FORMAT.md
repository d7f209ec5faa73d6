# The table's format
A table is the four bytes `GMT1`, then three blocks, and nothing more.

| Block | Its rows | Its fields |
|-|-|-|
| metrics | one for each glyph | those of the designer's record, in the order that they're declared |
| classes | one for each glyph | `left_class`, `right_class` |
| pairs | one for each two classes whose kerning isn't 0, sorted by left and then by right | `left_class`, `right_class`, `kerning` |

To kern two glyphs, take the first one's `left_class` and the second one's `right_class`, and do a binary search for them among the pairs. If they aren't there, the kerning is 0.

The pairs are a sorted list and not a matrix of classes, since a matrix can be far larger than the pairs that it came from.

## A block
A block is a list of rows that all have the same fields. Below, a *count* is an unsigned LEB128 number, and a *bound* is a signed one.

| What | Written as |
|-|-|
| The number of fields | a count |
| Each field's name, lowest value and highest value | a count and that many bytes of UTF-8, then two bounds |
| The number of rows | a count |
| The rows | bits, with zeros to fill the last byte |

A field's *width* is the number of binary digits in `highest - lowest`, from 0 to 64. A value is stored as `value - lowest` in that many bits, lowest bit first, and bits fill each byte from its low end. There are no gaps between values or rows. So a value starts at bit `row * (the sum of all the widths) + (the sum of the widths before it)`.
