# The table's format
A *count* is an unsigned LEB128 number, and a *bound* is a signed one.

## A block
A block is a list of rows that all have the same fields.

| What | Written as |
|-|-|
| The number of fields | a count |
| Each field's name, lowest value and highest value | a count and that many bytes of UTF-8, then two bounds |
| The number of rows | a count |
| The rows | bits, with zeros to fill the last byte |

A field's *width* is the number of binary digits in `highest - lowest`, from 0 to 64. A value is stored as `value - lowest` in that many bits, lowest bit first, and bits fill each byte from its low end. There are no gaps between values or rows. So a value starts at bit `row * (the sum of all the widths) + (the sum of the widths before it)`.
