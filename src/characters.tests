fn runs(mappings: [(Int, Int)]) -> List<(Int, Int, Int)> {
  runs_of(mappings.map(((code_point, glyph)) => Mapping { code_point, glyph }), 9)
    .map(run => (run.code_point, run.length, run.glyph))
}

test "a run needs consecutive code points and consecutive glyphs" {
  expect runs([]) == []
  expect runs([(65, 2), (66, 3), (67, 4)]) == [(65, 3, 2)]
  expect runs([(65, 2), (67, 3)]) == [(65, 1, 2), (67, 1, 3)]
  expect runs([(65, 2), (67, 4)]) == [(65, 1, 2), (67, 1, 4)]
  expect runs([(65, 2), (66, 2), (67, 1)]) == [(65, 1, 2), (66, 1, 2), (67, 1, 1)]
}

test "order and repeats don't split a run" {
  expect runs([(67, 4), (66, 3), (32, 0), (65, 2), (66, 3)]) == [(32, 1, 0), (65, 3, 2)]
}

test "a run doesn't cross the numbers that aren't characters" {
  expect runs([(55_295, 1), (57_344, 2)]) == [(55_295, 1, 1), (57_344, 1, 2)]
}
