// Two records that between them have a part of each kind.

pub data Bare { a: u8, b: u16, c: u32, d: i8, e: i16, f: i32, g: Bool }

pub const em = 1000

pub type Advance = Int where 0 <= it <= 2 * em
pub type Wide = Advance where it > em
pub type Even = u16 where it <= 100, it % 2 == 0, "has to be even"
pub type Units = distinct Int where -em < it < em

pub data Span { low: Int, high: Int } where -5 <= low <= 5, -5 <= high <= 9, low <= high

pub data Varied {
  advance: Advance,
  wide: Wide,
  even: Even,
  units: Units,
  fixed: Int where it == 7,
  narrowed: Advance,
  span: Span,
  anchor: (i8, Even),
} where 10 <= narrowed <= 9999, advance != wide
