// Packs fonts of a real size, reads all that they list back, and corrects them.

import glyphpack { Font, Mapping, Pair }

data Glyph {
  advance: Int where 0 <= it <= 4000,
  left_bearing: Int where -500 <= it <= 500,
  right_bearing: Int where -500 <= it <= 500,
  x_min: i16,
  y_min: i16,
  x_max: i16,
  y_max: i16,
}

fn glyph(id: Int) -> Glyph {
  edge = i16(id % 3000)
  Glyph {
    advance: id % 4001,
    left_bearing: id % 1001 - 500,
    right_bearing: 500 - id % 997,
    x_min: -edge,
    y_min: -200,
    x_max: edge,
    y_max: 800,
  }
}

fn check(name: Str, glyph_count: Size, pairs: [Pair], class_pairs: Int) {
  glyphs = List.filled_by(glyph_count, glyph)
  start = Clock.monotonic()
  packed = glyphpack.pack(glyphs, pairs)
  packed_at = Clock.monotonic()
  font = Font<Glyph>.open(packed.bytes)
  opened_at = Clock.monotonic()
  for pair in pairs {
    if font.kerning(pair.left, pair.right) != pair.value { panic("{name}: {pair} has changed") }
  }

  kerned_at = Clock.monotonic()
  for id, given in glyphs {
    if font.glyph(id) != given { panic("{name}: glyph {id} has changed") }
  }

  if packed.layout.pairs.row_count != class_pairs { panic("{name}: {packed.layout}") }
  Console.print("{name}: {glyph_count} glyphs and {pairs.size} pairs in {packed.bytes.size} bytes")
  Console.print(
    "  pack {packed_at - start}, open {opened_at - packed_at}, all pairs {kerned_at - opened_at}"
  )

  for count in [1, 1000, pairs.size] { check_corrections(font, glyphs, pairs, count) }
}

// Changes `count` pairs from all over the list, which has to give what packing it again does.
fn check_corrections(font: Font<Glyph>, glyphs: [Glyph], pairs: [Pair], count: Size) {
  var changed = copy pairs, corrections = List<Pair>()
  for i in 0..count {
    edit pair = changed[i * 7919 % pairs.size]
    pair.value = i % 300 - 150
    corrections.push(pair)
  }

  start = Clock.monotonic()
  corrected = font.correct(corrections)
  Console.print("  correct {count.with_noun("pair", "pairs")} {Clock.monotonic() - start}")
  if corrected != glyphpack.pack(glyphs, changed) {
    panic("{count} corrections: {corrected.layout}")
  }
}

// Maps every character there is, to glyphs that go up by `step`, and sets them all as one line.
fn check_map(name: Str, step: Int, run_count: Int) {
  glyph_count = 65_535
  var mappings = List<Mapping>(), text = ""
  for code_point in reverse 0..=0x10_ffff {
    character = Char.of(u32(code_point)) else continue
    mappings.push(Mapping { code_point, glyph: code_point * step % glyph_count })
    text.push_char(character)
  }

  glyphs = List.filled_by(glyph_count, glyph)
  pairs = List.filled_by(glyph_count, id => Pair {
    left: (id + step) % glyph_count,
    right: id,
    value: -1 - id % 200,
  })

  start = Clock.monotonic()
  packed = glyphpack.pack(glyphs, pairs, mappings)
  packed_at = Clock.monotonic()
  font = Font<Glyph>.open(packed.bytes)
  opened_at = Clock.monotonic()
  for i, character in text.char_list() {
    if font.glyph_id(character) != mappings[i].glyph { panic("{name}: {mappings[i]} has changed") }
  }

  found_at = Clock.monotonic()
  line = font.set_line(text, found => found.advance)
  set_at = Clock.monotonic()

  var pen = 0
  for i, Mapping { glyph: id, .. } in mappings {
    if i > 0 and mappings[i - 1].glyph == pairs[id].left { pen += pairs[id].value }
    if line.glyphs[i].id != id or line.glyphs[i].position != pen {
      panic("{name}: {line.glyphs[i]} is out of place")
    }

    pen += glyphs[id].advance
  }

  if line.width != pen {
    panic("{name}: the line is {line.width} wide, and not {pen}")
  }

  if packed.layout.characters?.row_count != run_count { panic("{name}: {packed.layout}") }
  Console.print(
    "{name}: {mappings.size} characters and {run_count} runs in {packed.bytes.size} bytes"
  )
  Console.print("  pack {packed_at - start}, open {opened_at - packed_at}")
  Console.print("  all characters {found_at - opened_at}, as one line {set_at - found_at}")
}

// This takes no bits.
data Fixed { advance: Int where it == 600 }

// Corrects the largest font that can be, and one that has a glyph more.
fn check_limit() {
  glyphs = List.filled(2_000_001, Fixed { advance: 600 })
  corrections = [Pair { left: 0, right: 1, value: -5 }]
  largest = Font<Fixed>.open(glyphpack.pack(glyphs[1..]).bytes)
  start = Clock.monotonic()
  corrected = largest.correct(corrections)
  Console.print("limit: correct {largest.glyph_count()} glyphs {Clock.monotonic() - start}")
  font = Font<Fixed>.open(corrected.bytes)
  if corrected.bytes.size != 500_090 or font.kerning(0, 1) != -5 or font.kerning(1, 0) != 0 {
    panic("limit: {corrected.layout}")
  }

  too_large = Font<Fixed>.open(glyphpack.pack(glyphs).bytes)
  _ = too_large.correct(corrections) catch refusals {
    if "{refusals}" == "the table has 2000001 glyphs, and at most 2000000 can be corrected" {
      return
    }

    panic("limit: {refusals}")
  }

  panic("limit: a table of 2,000,001 glyphs is corrected")
}

fn main() {
  // A thousand glyphs all kern with one another, in 100 left classes and 80 right ones.
  dense = List.filled_by(1000 * 1000, i => {
    (left, right) = (i % 1000, i / 1000)
    Pair { left, right, value: -1 - left % 100 - right % 80 }
  })

  check("dense", 5000, dense, class_pairs: 100 * 80)

  // No two glyphs are alike. A matrix of these classes would have four billion cells.
  diagonal = List.filled_by(65_535, id => Pair { left: id, right: id, value: 1 + id % 200 })
  check("diagonal", 65_535, diagonal, class_pairs: 65_535)

  // The glyphs start again from 0 seventeen times, and the gap in the characters splits one run.
  check_map("in order", step: 1, run_count: 19)
  check_map("scattered", step: 2, run_count: 1_112_064)

  check_limit()
}
