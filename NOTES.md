# Notes

## Open questions
- **Should a font with refusals still get a table?** SPEC.md has the package return "the table bytes, a layout description and any refusals". Leaving a glyph out would renumber those after it, and leaving a pair out would change its kerning. So packing gives either the bytes and the layout, or else all of the refusals.
- **How can a value be outside its range, when its type rules that out?** Only before it has become a record. So glyphs can also be given as rows of plain numbers, as a tool reads them from a font's source, and that's where such a value is refused.

## Rules that must always hold
1. Each field takes the fewest bits that hold every value in its declared range.
2. A glyph that I packed comes back exactly as it was.
3. A value outside its declared range is refused with its field named. It's never clipped, and a font with nothing wrong is never refused.
4. Merging glyphs into classes never changes the kerning of any pair, including the pairs that I didn't list.
5. Glyphs that kern alike share a class, and merging never makes the pair table longer.
6. No bytes, however damaged, crash the reader or give it a value outside its field's range.
