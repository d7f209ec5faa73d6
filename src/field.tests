fn width_of(low: Int, high: Int) -> Int { Field { name: "advance", low, high }.width() }

test width_of {
  0, 0                             => 0
  600, 600                         => 0
  0, 1                             => 1
  0, 255                           => 8
  0, 256                           => 9
  1, 256                           => 8
  -128, 127                        => 8
  -128, 128                        => 9
  -1003, -1000                     => 2
  0, Int.max_value()               => 63
  Int.min_value(), Int.max_value() => 64
}

test "codes count up from the low end, and stop at the high end" {
  bearing = Field { name: "bearing", low: -2, high: 2 }
  expect bearing.code_of(-2) == 0 and bearing.code_of(2) == 4
  expect bearing.value_of(0) == -2 and bearing.value_of(4) == 2
  expect bearing.value_of(5) is none
}
