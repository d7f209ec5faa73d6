# Notes

## Open questions
- Is it all right that arithmetic on a Duration or an i128 can still panic, if that value comes from a constant or a function? With `const frame = 16ms`, `frame * advance / step < frame` panics when `step` is 0. Stet treats that operator as a call, and a condition's source doesn't show a constant's type. To rule it out, the build would have to stop for all arithmetic between a field and a constant or a call, such as `advance + margin`. I took it to be within rule 6's exception.
- Is it all right that a glyph is refused if a product in its type's claim doesn't fit an i128? That takes something like five u32s multiplied together, and goes against rule 3. It's Stet's own test of the claim that refuses the glyph, and the package can't build a record without it.

## Rules that must always hold
1. If my type builds, each field takes the fewest bits that hold every value in its declared range. That's the range from the conditions that README.md says are read, and any other condition saves no bits.
2. If my type builds, each glyph that I pack comes back exactly as it was, with no exception.
3. A value outside its declared range is refused with its field named. It's never clipped, and a font with nothing wrong is never refused. So if my type builds, records that it allows, however its conditions are written, with pairs and mappings that name known glyphs and don't conflict, are always packed, if each mapping is of a character and any fallback is a known glyph.
4. Merging glyphs into classes never changes the kerning of any pair, including the pairs that I didn't list.
5. Glyphs that kern alike share a class, and merging never makes the pair table longer.
6. No bytes, however damaged, crash the reader or give it a value outside its field's range. A panic in a function that my condition calls isn't the package's to catch, and importers aren't asked for any access to catch it.
7. Each character that I map gives exactly its glyph, and every other gives none.
8. A line's positions and width are exactly the sums of the advances and kerning that I packed, never wrapped or clipped.
9. No bytes that open make a character give a glyph which the font lacks, or crash the setting of a line.
10. A corrected table always opens, and each pair that I corrected has exactly the value that I gave.
11. In a corrected table, every glyph's metrics, every character's glyph and the fallback are as they were.
12. Correcting refuses a table of more than 2,000,000 glyphs, and no other for its size.

## Other rules
- A font with any refusal gets no table, since leaving out a glyph or a pair would change ids or kerning.
- A record can't hold a value outside its range, so such values arise, and are refused, in rows of plain numbers.
- A record can break a `claim` of its type that isn't proved. The type doesn't allow that record, so `pack` refuses it for that rule.
- Kerning has no declared range. It may be any Int, and takes the fewest bits that hold the nonzero values in the font.
- A pair may be listed again with the same value. Listing it with another value, even 0, is refused, as is a pair that names a glyph which the font doesn't have.
- A pair whose value is 0 is the same as no pair. The bytes don't depend on the order of the pairs, or on repeats.
- A glyph has one class for the left of a pair and another for the right. Classes are numbered from 0, in the order of their first glyphs.
- Refusals come in this order: values and rows that don't fit, broken conditions, pairs with unknown glyphs, pairs that conflict, mappings of numbers that aren't characters, mappings to unknown glyphs, mappings that conflict, and an unknown fallback. Each kind goes by its glyph, its pair or its mapping. A conflict names the first pair that has the same glyphs, or the first mapping that has the same code point. Every mapping gets every check, even if it isn't of a character. A glyph's other conditions are only tried once its values are in range, and only the first that it breaks is reported.
- A field with just one possible value takes no bits, and a font may have no glyphs.
- A limit that can't be read may stop the build even if the ranges happen to be right. A name that a condition binds with `is` counts as such a limit.
- A condition that uses something which README.md doesn't list stops the build even if the ranges would be right, unless it does nothing but compare one field with a constant that the compiler knows, such as `1 << 10`. That message comes after any about a skipped field, and before any about a range.
- An operator that has no answer, as in `advance / step < 900` when `step` is 0, counts as a broken rule.
- A Bool takes one bit, whatever the record says of it.
- A table only opens as a record with the same names and ranges, in the same order, as the one that it was packed from.
- A mapping may be repeated, and the bytes don't depend on the mappings' order, or on repeats.
- A font with no mappings and no fallback has no map in its bytes or its layout. With only a fallback, `characters` has no rows.
- A table that's cut short anywhere never opens, even just where its map would start.
- A map is damaged if a run is empty, overlaps another, is out of order or covers a number that isn't a character, or if it or the fallback names a glyph which the font lacks. That's reported as a value out of range, in `code_point`, `length`, `glyph` or `fallback`. A map that only has more runs than it needs still opens.
- A line with a character that can't be set fails for that, even if it's too wide before it gets there.
- A line is only too wide if a position or its width doesn't fit an Int. A position plus an advance may be outside that, if kerning brings the next position back.
- A correction only changes the kerning of its own two glyphs. Classes are then merged and numbered again, so a table that the package packed becomes just what packing the corrected pairs would give.
- Corrections are only checked against one another and the font's glyphs, so one never conflicts with the value that it replaces.
- Correcting a table from another writer merges its classes and narrows its kerning, even if no value changes. Its metrics and its map are copied as they are.
- Calls that build today have to keep building. A program that lists every case of `Refusal`, or every field of `Layout`, may need a change when one is added.
