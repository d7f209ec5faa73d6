# Notes

## Rules that must always hold
1. If my type builds, each field takes the fewest bits that hold every value in its declared range. That's the range from the conditions that README.md says are read, and any other condition saves no bits.
2. If my type builds, each glyph that I pack comes back exactly as it was, with no exception.
3. A value outside its declared range is refused with its field named. It's never clipped, and a font with nothing wrong is never refused. So if my type builds, records that it allows, however its conditions are written, with pairs and mappings that name known glyphs and don't conflict, are always packed, if each mapping is of a character and any fallback is a known glyph. The one exception is that a glyph is refused if a product in its type's `claim` doesn't fit an i128.
4. Merging glyphs into classes never changes the kerning of any pair, including the pairs that I didn't list.
5. Glyphs that kern alike share a class, and merging never makes the pair table longer.
6. No bytes, however damaged, crash the reader or the setting of a line, give a value outside its field's range, or make a character give a glyph which the font lacks. The exceptions are a panic in a function that my condition calls, and one in its arithmetic on a Duration or an i128 that comes from a constant or a function. Those aren't the package's to catch, and importers aren't asked for any access to catch them.
7. Each character that I map gives exactly its glyph, and every other gives none.
8. A line's positions and width are exactly the sums of the advances and kerning that I packed, never wrapped or clipped.
9. A corrected table always opens. Each pair that I corrected has exactly the value that I gave, and every glyph's metrics, every character's glyph and the fallback are as they were.
10. Correcting refuses a table of more than 2,000,000 glyphs, and no other for its size.

## Other rules
- If a type has several reasons to stop the build, the message is about a skipped field first, then about a condition that can't be read at all, then about a field with no usable range, and last about a range that may be narrower than what was read.
- A limit or a condition that can't be read may stop the build even if the ranges happen to be right. A name that a condition binds with `is` counts as such a limit.
- A field with just one possible value takes no bits. A record may have no fields, and a font may have no glyphs.
- A record can break a `claim` of its type that isn't proved. The type doesn't allow that record, so `pack` refuses it for that rule.
- A pair or a mapping may be listed again with the same value or glyph. Listing it with another is a conflict, even if one of the values is 0. Otherwise a pair whose value is 0 is the same as no pair.
- Refusals come in this order: values and rows that don't fit, broken conditions, pairs with unknown glyphs, pairs that conflict, mappings of numbers that aren't characters, mappings to unknown glyphs, mappings that conflict, and an unknown fallback. Each kind goes by its glyph, its pair or its mapping. A conflict names the first pair that has the same glyphs, or the first mapping that has the same code point. Every mapping gets every check, even if it isn't of a character. Of the conditions that a glyph breaks, it's the first that's reported.
- A map is damaged if a run is empty, overlaps another, is out of order or covers a number that isn't a character, or if it or the fallback names a glyph which the font lacks. That's reported as a value out of range, in `code_point`, `length`, `glyph` or `fallback`. A map that only has more runs than it needs still opens.
- In a line, a position plus an advance may be outside an Int, if kerning brings the next position back.
- Corrections are only checked against one another and the font's glyphs, so one never conflicts with the value that it replaces.
- Correcting a table from another writer merges its classes, narrows its kerning and gives the fields of both their usual names, even if no value changes. Its metrics and its map are copied as they are.
