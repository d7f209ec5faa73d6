# Notes

## Open questions
- **Should a limit that can't be read stop a type whose ranges happen to be right?** Such a type is meant to pack as it did, but rule 1 comes first. Say that two fields are 0 to `em` already, and the record repeats that in `0 <= a <= b <= em`. It builds, since its lowest and highest rows are both allowed. Add `a != b`, and nothing shows that `em` narrows neither, so it stops. Taking the repeated limit out gives the same bytes.
- **Should rule 6 cover a panic in the designer's own code?** With `where ratio(advance, step) < 900`, a row or a damaged table whose `step` is 0 panics inside `ratio`, and the package doesn't catch that. Arithmetic that's written in the condition itself, such as `advance / step < 900`, is safe, and just counts as a broken rule.

## Rules that must always hold
1. If my type builds, each field takes the fewest bits that hold every value in its declared range.
2. A glyph that I packed comes back exactly as it was.
3. A value outside its declared range is refused with its field named. It's never clipped, and a font with nothing wrong is never refused.
4. Merging glyphs into classes never changes the kerning of any pair, including the pairs that I didn't list.
5. Glyphs that kern alike share a class, and merging never makes the pair table longer.
6. No bytes, however damaged, crash the reader or give it a value outside its field's range.

## Other rules
- A font with any refusal gets no table, since leaving out a glyph or a pair would change ids or kerning.
- A record can't hold a value outside its range, so such values arise, and are refused, in rows of plain numbers.
- Kerning has no declared range. It may be any Int, and takes the fewest bits that hold the nonzero values in the font.
- A pair may be listed again with the same value. Listing it with another value, even 0, is refused, as is a pair that names a glyph which the font doesn't have.
- A pair whose value is 0 is the same as no pair. The bytes don't depend on the order of the pairs, or on repeats.
- A glyph has one class for the left of a pair and another for the right. Classes are numbered from 0, in the order of their first glyphs.
- Refusals come in this order: values and rows that don't fit, broken conditions, unknown glyphs, and conflicts. Each kind goes by its glyph or its pair, and a conflict names the first pair that has the same glyphs. A glyph's other conditions are only tried once its values are in range, and only the first that it breaks is reported.
- A field with just one possible value takes no bits, and a font may have no glyphs.
- A Bool takes one bit, whatever the record says of it.
- A table only opens as a record with the same names and ranges, in the same order, as the one that it was packed from.
