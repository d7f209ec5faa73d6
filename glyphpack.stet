// Packs glyph metrics and kerning classes into a compact binary font table.

pub module

must be proved
