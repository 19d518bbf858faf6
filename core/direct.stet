// Chooses among the methods that sum a band in one piece, with vectors.
//
// They need more scratch space than the methods that split do, so each is only tried. If it doesn't
// suit the band or the space, the caller splits the band, and tries again on the parts.

import ./digits
import ./words { Tally }

// A band with fewer rows or columns than these is summed faster in words.
pub const fewest_rows = 12
const fewest_columns = 6

// Sets `out` as `band.estimate` does and returns true, or else leaves it alone.
pub inline fn try_digits(
  edit out: [u64],
  a: [u64],
  b: [u64],
  first: Size,
  edit scratch: [u64],
  edit tally: Tally,
) -> Bool {
  require first < b.size <= a.size <= first + out.size

  if b.size < fewest_rows or b.size > digits.most_rows or out.size < fewest_columns { return false }
  if scratch.size < digits.scratch_size(a.size, b.size) { return false }
  digits.estimate(edit out, a, b, first, edit scratch)
  tally.multiplications += terms(a.size, b.size, first, out.size)
  true
}

// The terms in a band, which are the rectangle's but for a triangle at each end.
inline fn terms(a_size: Size, b_size: Size, first: Size, width: Size) -> i128 {
  require first < b_size <= a_size <= first + width, b_size <= digits.most_rows

  above = max(a_size + b_size - 1 - first - width, 0)
  i128(a_size) * b_size - (first * (first + 1) + above * (above + 1)) / 2
}
