// A field is a named range of whole numbers. A value is stored as its distance above the low end,
// so the width depends only on how many values there are, and a sign costs no extra bit.

must not panic

pub data Field { name: Text, low: Int, high: Int } where low <= high

pub type Width = Int where 0 <= it <= 64

// Returns the fewest bits that can tell all of the field's values apart.
pub fn Field.width(self) -> Width {
  spec value_count = @high - @low + 1

  claim value_count <= 1 << result
  claim result == 0 or value_count > 1 << (result - 1)

  @code_of(@high).bit_width()
}

pub fn Field.holds(self, value: Int) -> Bool { @low <= value <= @high }

// Returns the number that's stored for a value.
pub fn Field.code_of(self, value: Int) -> u64 {
  require @low <= value

  claim result == value - @low

  u64(i128(value) - @low)
}

// Returns the value that a stored number stands for, or none if that's above the range.
pub fn Field.value_of(self, code: u64) -> Int? {
  claim (result is none) == (@low + code > @high)
  claim if result is some(value) { value == @low + code }

  value = i128(@low) + i128(code)
  if value <= @high { Int(value) } else { none }
}
