// The terms and lemmas that only the proofs in correction.stet use.

part of correction

// Whether each glyph has a group, each group has a glyph, and they're numbered in order.
spec fn Groups.is_valid(self) -> Bool {
  @class_of.size <= @group_of.size
    and is_numbered(@group_of)
    and (every group in @group_of { group < @class_of.size })
    and every group in 0..@class_of.size { @group_of.has(group) }
}

spec fn is_alone(group_of: [Size], glyph: Int) -> Bool {
  0 <= glyph < group_of.size
    and every other, group in group_of { other == glyph or group != group_of[glyph] }
}

spec fn are_alone(corrections: [Pair], lefts: Groups, rights: Groups) -> Bool {
  every pair in corrections {
    is_alone(lefts.group_of, pair.left) and is_alone(rights.group_of, pair.right)
  }
}

spec fn are_within(pairs: [Pair], lefts: Groups, rights: Groups) -> Bool {
  every pair in pairs {
    0 <= pair.left < lefts.class_of.size and 0 <= pair.right < rights.class_of.size
  }
}

spec fn is_inherited(turned: Pair, pairs: [Pair], class_of: [Int]) -> Bool {
  0 <= turned.left < class_of.size
    and pairs.has(Pair { left: turned.right, right: class_of[turned.left], value: turned.value })
}

// Whether the classes give every two glyphs the kerning that the pairs give their groups.
spec fn kerns_as(classes: Classes, lefts: Groups, rights: Groups, pairs: [Pair]) -> Bool {
  classes.left.size == lefts.group_of.size
    and classes.right.size == rights.group_of.size
    and every a, left in lefts.group_of {
      every b, right in rights.group_of {
        kerning_in(classes.pairs, classes.left[a], classes.right[b])
          == kerning_in(pairs, left, right)
      }
    }
}

proof fn kerning_is_inherited(
  turned: [Pair],
  pairs: [Pair],
  class_of: [Int],
  group: Size,
  left: Int,
) {
  require are_consistent(pairs), group < class_of.size
  require every pair: Pair { turned.has(pair) == is_inherited(pair, pairs, class_of) }

  claim kerning_in(turned, group, left) == kerning_in(pairs, left, class_of[group])

  if pairs.find_where(pair => pair.left == left and pair.right == class_of[group]) is some(at) {
    prove turned.has(Pair { left: group, right: pairs[at].left, value: pairs[at].value })
  }
}

// Groups are in the order of their first glyphs, and classes are in that of their first groups.
proof fn order_is_kept(group_of: [Size], class_of_group: [Size], class_of: [Size]) {
  require is_numbered(group_of), is_numbered(class_of_group), class_of.size == group_of.size
  require every glyph, group in group_of {
    group < class_of_group.size and class_of[glyph] == class_of_group[group]
  }

  claim is_numbered(class_of)
}

proof fn rows_are_alike(
  classes: Classes,
  lefts: Groups,
  rights: Groups,
  pairs: [Pair],
  a: Size,
  b: Size,
) {
  require kerns_as(classes, lefts, rights, pairs),
    rights.is_valid(),
    are_within(pairs, lefts, rights)
  require a < classes.left.size, b < classes.left.size

  claim if have_same_row(classes, classes.left[a], classes.left[b]) {
    kerning.are_alike_on_left(pairs, lefts.group_of[a], lefts.group_of[b])
  }
}

proof fn columns_are_alike(
  classes: Classes,
  lefts: Groups,
  rights: Groups,
  pairs: [Pair],
  a: Size,
  b: Size,
) {
  require kerns_as(classes, lefts, rights, pairs),
    lefts.is_valid(),
    are_within(pairs, lefts, rights)
  require a < classes.right.size, b < classes.right.size

  claim if have_same_column(classes, classes.right[a], classes.right[b]) {
    kerning.are_alike_on_right(pairs, rights.group_of[a], rights.group_of[b])
  }
}
