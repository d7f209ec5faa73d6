// Packs glyph metrics and kerning classes into a compact binary font table.

pub module

must be proved

import ./src/field

pub type Width = field.Width

pub type Field = field.Field
