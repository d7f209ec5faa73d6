# Notes

## Open questions
None.

## Rules that must always hold
1. If my type builds, each field takes the fewest bits that hold every value in its declared range. That's the range from the conditions that README.md says are read, and any other condition saves no bits.
2. If my type builds, each glyph that I pack comes back exactly as it was, with no exception.
3. A value outside its declared range is refused with its field named. It's never clipped, and a font with nothing wrong is never refused. So records that my type allows, with pairs that name known glyphs and don't conflict, are always packed.
4. Merging glyphs into classes never changes the kerning of any pair, including the pairs that I didn't list.
5. Glyphs that kern alike share a class, and merging never makes the pair table longer.
6. No bytes, however damaged, crash the reader or give it a value outside its field's range. A panic in a function that my condition calls isn't the package's to catch, and importers aren't asked for any access to catch it.

## Other rules
- A font with any refusal gets no table, since leaving out a glyph or a pair would change ids or kerning.
- A record can't hold a value outside its range, so such values arise, and are refused, in rows of plain numbers.
- A record can break a `claim` of its type that isn't proved. The type doesn't allow that record, so `pack` refuses it for that rule.
- Kerning has no declared range. It may be any Int, and takes the fewest bits that hold the nonzero values in the font.
- A pair may be listed again with the same value. Listing it with another value, even 0, is refused, as is a pair that names a glyph which the font doesn't have.
- A pair whose value is 0 is the same as no pair. The bytes don't depend on the order of the pairs, or on repeats.
- A glyph has one class for the left of a pair and another for the right. Classes are numbered from 0, in the order of their first glyphs.
- Refusals come in this order: values and rows that don't fit, broken conditions, unknown glyphs, and conflicts. Each kind goes by its glyph or its pair, and a conflict names the first pair that has the same glyphs. A glyph's other conditions are only tried once its values are in range, and only the first that it breaks is reported.
- A field with just one possible value takes no bits, and a font may have no glyphs.
- A limit that can't be read may stop the build even if the ranges happen to be right. A name that a condition binds with `is` counts as such a limit.
- An operator that has no answer, as in `advance / step < 900` when `step` is 0, counts as a broken rule.
- A Bool takes one bit, whatever the record says of it.
- A table only opens as a record with the same names and ranges, in the same order, as the one that it was packed from.
