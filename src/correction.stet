// Corrects kerning that's already in classes, without listing every two glyphs.
//
// Each glyph that a correction names is split off from its class, so that changing its kerning
// changes no other's. That leaves groups of glyphs, which are merged just as single glyphs are.

must only panic explicitly

part correction_proofs

import ./kerning { Classes, Pair, are_consistent, are_known, is_numbered, kerning_in }

// Each glyph's group on one side of a pair, and the class that each group came from.
data Groups { group_of: List<Size>, class_of: List<Int> }

// `left` and `right` are each glyph's classes, and `pairs` are those of classes. They may be from
// another writer, so a class can be any number, and needn't have been merged.
pub fn apply(left: [Int], right: [Int], pairs: [Pair], corrections: [Pair]) -> Classes {
  proved require left.size == right.size and are_consistent(pairs)
  proved require are_known(corrections, left.size) and are_consistent(corrections)

  claim result.left.size == left.size and result.right.size == left.size
  claim is_numbered(result.left) and is_numbered(result.right)
  claim kerning.is_ascending(result.pairs) and are_used(result) and are_fewest(result)
  claim every a in 0..left.size {
    every b in 0..left.size {
      kerning_in(result.pairs, result.left[a], result.right[b])
        == value_after(corrections, a, b, kerning_in(pairs, left[a], right[b]))
    }
  }

  lefts = split(left, Set.of(corrections.map(pair => pair.left)))
  rights = split(right, Set.of(corrections.map(pair => pair.right)))
  merge_groups(lefts, rights, pairs_of_groups(lefts, rights, pairs, corrections))
}

// Each glyph in `alone` gets a group to itself, and the rest of a class stay together. Groups are
// numbered in the order of their first glyphs, so the classes that they're merged into are too.
fn split(classes: [Int], alone: Set<Int>) -> Groups {
  claim result.is_valid() and result.group_of.size == classes.size
  claim every glyph, group in result.group_of { result.class_of[group] == classes[glyph] }
  claim every glyph in 0..classes.size {
    if alone.has(glyph) { is_alone(result.group_of, glyph) }
  }

  var group_of = List<Size>(), class_of = List<Int>(), rest = Map<Int, Size>()
  for glyph, class in classes {
    invariant group_of.size == glyph and class_of.size <= glyph and is_numbered(group_of)
    invariant every i, group in group_of { group < class_of.size and class_of[group] == classes[i] }
    invariant every group in 0..class_of.size { group_of.has(group) }
    invariant every key, group in rest { group < class_of.size and class_of[group] == key }

    // No glyph has joined one that's alone, and none can later.
    invariant every i in 0..glyph {
      if alone.has(i) {
        is_alone(group_of, i) and rest.get(classes[i]) != group_of[i]
      }
    }

    next = class_of.size
    group = if alone.has(glyph) { next } else { rest.get_or_insert(class, next) }
    if group == next { class_of.push(class) }
    group_of.push(group)
  }

  Groups { group_of, class_of }
}

// Returns the corrected kerning, as pairs of groups.
fn pairs_of_groups(
  lefts: Groups,
  rights: Groups,
  pairs: [Pair],
  corrections: [Pair],
) -> List<Pair> {
  proved require lefts.is_valid() and rights.is_valid()
  proved require lefts.group_of.size == rights.group_of.size and are_consistent(pairs)
  proved require are_known(corrections, lefts.group_of.size) and are_consistent(corrections)
  proved require are_alone(corrections, lefts, rights)

  claim are_consistent(result) and are_within(result, lefts, rights)
  claim every a, left in lefts.group_of {
    every b, right in rights.group_of {
      kerning_in(result, left, right) == value_after(
        corrections,
        a,
        b,
        kerning_in(pairs, lefts.class_of[left], rights.class_of[right]),
      )
    }
  }

  // The second turn puts the matrix back the right way round.
  inherited = spread_columns(spread_columns(pairs, rights.class_of), lefts.class_of)
  changes = corrections.map(pair => Pair {
    left: lefts.group_of[pair.left],
    right: rights.group_of[pair.right],
    value: pair.value,
  })

  overwrite(inherited, changes)
}

// Gives each group its class's column, and turns the pairs over, with those groups on the left.
fn spread_columns(pairs: [Pair], class_of: [Int]) -> List<Pair> {
  proved require are_consistent(pairs)

  claim are_consistent(result)
  claim every pair in result {
    0 <= pair.left < class_of.size and any given in pairs { given.left == pair.right }
  }

  claim every group, class in class_of {
    every left: Int {
      kerning_in(result, group, left) == kerning_in(pairs, left, class)
    }
  }

  columns = pairs.group_by(pair => pair.right)
  var turned = List<Pair>()
  for group, class in class_of {
    invariant every pair: Pair {
      turned.has(pair) == (pair.left < group and is_inherited(pair, pairs, class_of))
    }

    if columns.get(class) is some(column) {
      turned.append(column.map(pair => Pair { left: group, right: pair.left, value: pair.value }))
    }
  }

  prove every group, class in class_of {
    every left: Int {
      kerning_in(turned, group, left) == kerning_in(pairs, left, class)
    }
  } by {
    kerning_is_inherited(turned, pairs, class_of, group, left)
  }

  turned
}

fn overwrite(pairs: [Pair], changes: [Pair]) -> List<Pair> {
  proved require are_consistent(pairs) and are_consistent(changes)

  claim are_consistent(result) and every pair in result { pairs.has(pair) or changes.has(pair) }
  claim every left: Int {
    every right: Int {
      kerning_in(result, left, right)
        == value_after(changes, left, right, kerning_in(pairs, left, right))
    }
  }

  changed = Set.of(changes.map(pair => (pair.left, pair.right)))
  pairs.filter(pair => not changed.has((pair.left, pair.right))) + changes
}

fn merge_groups(lefts: Groups, rights: Groups, pairs: [Pair]) -> Classes {
  proved require lefts.is_valid() and rights.is_valid()
  proved require lefts.group_of.size == rights.group_of.size
  proved require are_consistent(pairs) and are_within(pairs, lefts, rights)

  claim is_numbered(result.left) and is_numbered(result.right)
  claim kerning.is_ascending(result.pairs) and are_used(result) and are_fewest(result)
  claim kerns_as(result, lefts, rights, pairs)

  // There are no more groups than glyphs.
  Classes { left: left_of, right: right_of, pairs: merged } =
    kerning.merge(lefts.group_of.size, pairs)
  classes = Classes {
    left: lefts.group_of.map(group => left_of[group]),
    right: rights.group_of.map(group => right_of[group]),
    pairs: merged,
  }

  proof order_is_kept(lefts.group_of, left_of, classes.left)
  proof order_is_kept(rights.group_of, right_of, classes.right)

  prove every a, first in lefts.group_of {
    every b, second in lefts.group_of {
      if have_same_row(classes, classes.left[a], classes.left[b]) {
        kerning.are_alike_on_left(pairs, first, second)
      }
    }
  } by {
    rows_are_alike(classes, lefts, rights, pairs, a, b)
  }

  prove every a, first in rights.group_of {
    every b, second in rights.group_of {
      if have_same_column(classes, classes.right[a], classes.right[b]) {
        kerning.are_alike_on_right(pairs, first, second)
      }
    }
  } by {
    columns_are_alike(classes, lefts, rights, pairs, a, b)
  }

  classes
}

// The kerning of two glyphs once they're corrected, if it was `before`.
pub spec fn value_after(corrections: [Pair], left: Int, right: Int, before: Int) -> Int {
  at = corrections.find_where(pair => pair.left == left and pair.right == right) else return before
  corrections[at].value
}

// Whether no pair is 0, or names a class that has no glyphs.
pub spec fn are_used(classes: Classes) -> Bool {
  every pair in classes.pairs {
    pair.value != 0 and classes.left.has(pair.left) and classes.right.has(pair.right)
  }
}

// Whether glyphs that kern alike on a side share their class on that side. This is
// `Table.has_fewest_classes` for classes that aren't packed yet, and is only a step toward that.
pub spec fn are_fewest(classes: Classes) -> Bool {
  (every a in classes.left {
    every b in classes.left {
      if have_same_row(classes, a, b) { a == b }
    }
  })
    and every a in classes.right {
      every b in classes.right {
        if have_same_column(classes, a, b) { a == b }
      }
    }
}

pub spec fn have_same_row(classes: Classes, a: Int, b: Int) -> Bool {
  every right in classes.right {
    kerning_in(classes.pairs, a, right) == kerning_in(classes.pairs, b, right)
  }
}

pub spec fn have_same_column(classes: Classes, a: Int, b: Int) -> Bool {
  every left in classes.left {
    kerning_in(classes.pairs, left, a) == kerning_in(classes.pairs, left, b)
  }
}
