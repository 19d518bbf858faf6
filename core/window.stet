// Bounds the carries that a band leaves out, and settles them when they matter.
//
// If the shorter operand has t words, a column is at most t (B - 1)^2. So all the columns below a
// band carry less than t (B - 1) into it, which fits in two words. A window is therefore estimated
// with two *guard words* beneath it. What's missing can only get past them, as a single carry, if
// the upper one is within t of overflowing.

import ./band
import ./words { Tally }

const guard_size = 2

// The scratch space that this module's functions need for a window of `count` words.
pub fn scratch_size(a_size: Size, b_size: Size, count: Size) -> Int {
  short = min(a_size, b_size)
  width = count + guard_size
  width + band.scratch_size(short, width)
}

// Whether the carries that a band leaves out could overflow its guard words.
pub fn could_carry(upper_guard: u64, terms_per_column: Size) -> Bool {
  upper_guard > u64.max_value() - u64(terms_per_column)
}

// Sets `out` to the words of a * b from `start` on, or to one less. Returns true if it's sure that
// they're exact.
pub fn estimate(
  edit out: [u64],
  a: [u64],
  b: [u64],
  start: Size,
  edit scratch: [u64],
  edit tally: Tally,
) -> Bool {
  require scratch.size >= scratch_size(a.size, b.size, out.size)
  claim result or (guard_size < start < a.size + b.size and not out.is_empty())

  // Nothing is carried into the first word, or past the last.
  if start == 0 or start >= a.size + b.size or out.is_empty() {
    band.estimate(edit out, a, b, start, edit scratch, edit tally)
    return true
  }

  guards = min(start, guard_size)
  width = out.size + guards
  band.estimate(edit scratch[..width], a, b, start - guards, edit scratch[width..], edit tally)
  out.copy_from(scratch[guards..width])
  start <= guard_size or not could_carry(scratch[1], min(a.size, b.size))
}
