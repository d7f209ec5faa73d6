# Notes

## Open questions
- **Should a limit that can't be read stop a type whose ranges happen to be right?** Such a type is meant to pack as it did, but rule 1 comes first. Say that two fields are 0 to `em` already, and the record repeats that in `0 <= a <= b <= em`. It builds, since its lowest and highest rows are both allowed. Add `a != b`, and nothing shows that `em` narrows neither, so it stops. Taking the repeated limit out gives the same bytes. A name that a condition binds counts as such a limit too, so `gap(a, b) is some(w) and w <= a` can stop the build.
- **Should rule 6 cover a panic in a function that a condition calls?** With `where advance.ceil_div(step) < 900`, a row or a damaged table whose `step` is 0 ends the program. The same goes for the designer's own functions. Operators, as in `advance / step < 900`, are safe, and just count as a broken rule. Only an isolated task survives a panic, so the alternative is a package that every importer has to grant `tasks`.
- **Should a condition that isn't read as a range be allowed to waste bits silently?** `u16 where it >= 1` with `advance is 1..=1000` on the record takes 16 bits, where 10 would do. So does `x_min` with `0 <= x_min, x_min <= x_max, x_max <= 900`, and so does a spelling such as `(box).low <= 900`. Nothing is lost, and the layout shows the widths. The alternative is to stop the build unless the type allows the ends of its ranges, which would also stop good types.

## Rules that must always hold
1. If my type builds, each field takes the fewest bits that hold every value in its declared range.
2. If my type builds, each glyph that I pack comes back exactly as it was, with no exception.
3. A value outside its declared range is refused with its field named. It's never clipped, and a font with nothing wrong is never refused. So records that my type allows, with pairs that name known glyphs and don't conflict, are always packed.
4. Merging glyphs into classes never changes the kerning of any pair, including the pairs that I didn't list.
5. Glyphs that kern alike share a class, and merging never makes the pair table longer.
6. No bytes, however damaged, crash the reader or give it a value outside its field's range.

## Other rules
- A font with any refusal gets no table, since leaving out a glyph or a pair would change ids or kerning.
- A record can't hold a value outside its range, so such values arise, and are refused, in rows of plain numbers.
- Kerning has no declared range. It may be any Int, and takes the fewest bits that hold the nonzero values in the font.
- A pair may be listed again with the same value. Listing it with another value, even 0, is refused, as is a pair that names a glyph which the font doesn't have.
- A pair whose value is 0 is the same as no pair. The bytes don't depend on the order of the pairs, or on repeats.
- A glyph has one class for the left of a pair and another for the right. Classes are numbered from 0, in the order of their first glyphs.
- Refusals come in this order: values and rows that don't fit, broken conditions, unknown glyphs, and conflicts. Each kind goes by its glyph or its pair, and a conflict names the first pair that has the same glyphs. A glyph's other conditions are only tried once its values are in range, and only the first that it breaks is reported.
- A field with just one possible value takes no bits, and a font may have no glyphs.
- A Bool takes one bit, whatever the record says of it.
- A table only opens as a record with the same names and ranges, in the same order, as the one that it was packed from.
