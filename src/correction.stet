// Corrects kerning that's already in classes, without listing every two glyphs.
//
// Each glyph that a correction names is split off from its class, so that changing its kerning
// changes no other's. That leaves groups of glyphs, which are merged just as single glyphs are.

must only panic explicitly

import ./kerning { Classes, Pair, are_consistent, are_known }

// Each glyph's group on one side of a pair, and the class that each group came from.
data Groups { group_of: List<Size>, class_of: List<Int> }

// `left` and `right` are each glyph's classes, and `pairs` are those of classes. They may be from
// another writer, so a class can be any number, and needn't have been merged.
pub fn apply(left: [Int], right: [Int], pairs: [Pair], corrections: [Pair]) -> Classes {
  proved require left.size == right.size and are_consistent(pairs)
  proved require are_known(corrections, left.size) and are_consistent(corrections)

  lefts = split(left, Set.of(corrections.map(pair => pair.left)))
  rights = split(right, Set.of(corrections.map(pair => pair.right)))

  // The second turn puts the matrix back the right way round.
  inherited = spread_columns(spread_columns(pairs, rights.class_of), lefts.class_of)
  changes = corrections.map(pair => Pair {
    left: lefts.group_of[pair.left],
    right: rights.group_of[pair.right],
    value: pair.value,
  })

  // There are no more groups than glyphs.
  merged = kerning.merge(left.size, overwrite(inherited, changes))
  Classes {
    left: lefts.group_of.map(group => merged.left[group]),
    right: rights.group_of.map(group => merged.right[group]),
    pairs: merged.pairs,
  }
}

// Each glyph in `alone` gets a group to itself, and the rest of a class stay together. Groups are
// numbered in the order of their first glyphs, so the classes that they're merged into are too.
fn split(classes: [Int], alone: Set<Int>) -> Groups {
  var group_of = List<Size>(), class_of = List<Int>(), rest = Map<Int, Size>()
  for glyph, class in classes {
    next = class_of.size
    group = if alone.has(glyph) { next } else { rest.get_or_insert(class, next) }
    if group == next { class_of.push(class) }
    group_of.push(group)
  }

  Groups { group_of, class_of }
}

// Gives each group its class's column, and turns the pairs over, with those groups on the left.
fn spread_columns(pairs: [Pair], class_of: [Int]) -> List<Pair> {
  columns = pairs.group_by(pair => pair.right)
  var turned = List<Pair>()
  for group, class in class_of {
    if columns.get(class) is some(column) {
      turned.append(column.map(pair => Pair { left: group, right: pair.left, value: pair.value }))
    }
  }

  turned
}

fn overwrite(pairs: [Pair], changes: [Pair]) -> List<Pair> {
  changed = Set.of(changes.map(pair => (pair.left, pair.right)))
  pairs.filter(pair => not changed.has((pair.left, pair.right))) + changes
}
