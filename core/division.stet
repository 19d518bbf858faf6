// Chooses how to divide.

import ./blocks
import ./longhand
import ./newton
import ./one_word
import ./words { Tally }

// The scratch space that this module's functions need for a divisor of `n` words. It includes a
// reciprocal and a remainder.
pub inline fn scratch_size(n: Size) -> Int { blocks.scratch_size(n) + (n + 2) + n }

// Whether outputs of these sizes suit m words by n. One of them may be empty, if it isn't wanted.
pub inline fn are_outputs(quotient: Size, remainder: Size, m: Size, n: Size) -> Bool {
  if quotient == max(m - n + 1, 0) {
    remainder == n or remainder == 0
  } else {
    quotient == 0 and remainder == n
  }
}

// Sets `quotient` and `remainder`, or whichever isn't empty.
pub fn divide(
  edit quotient: [u64],
  edit remainder: [u64],
  dividend: [u64],
  divisor: [u64],
  edit scratch: [u64],
  edit tally: Tally,
) {
  require divisor.size > 0, divisor[divisor.size - 1] != 0
  require are_outputs(quotient.size, remainder.size, dividend.size, divisor.size)
  require scratch.size >= scratch_size(divisor.size)

  (m, n) = (dividend.size, divisor.size)
  if m < n or (m == n and words.is_less(dividend, divisor)) {
    if not quotient.is_empty() { quotient[0] = 0 }
    if remainder.is_empty() { return }
    remainder[..m].copy_from(dividend)
    remainder[m..].fill(0)
  } else if n == 1 {
    rest = one_word.divide(edit quotient, dividend, divisor[0], edit tally)
    if not remainder.is_empty() { remainder[0] = rest }
  } else if suits_blocks(m - n + 1, n) {
    rest = scratch.size - (block_size(m - n + 1, n) + 2)
    invert(edit scratch[rest..], divisor, edit scratch[..rest], edit tally)
    divide_in_blocks(
      edit quotient,
      edit remainder,
      dividend,
      divisor,
      scratch[rest..],
      edit scratch[..rest],
      edit tally,
    )
  } else if remainder.is_empty() {
    longhand.quotient_alone(edit quotient, dividend, divisor, edit scratch[..n], edit tally)
  } else {
    longhand.divide(edit quotient, edit remainder, dividend, divisor, edit tally)
  }
}

// Whether blocks are faster than single words, for a quotient of `k` words and a divisor of `n`.
inline fn suits_blocks(k: Size, n: Size) -> Bool { (k >= 32 and n >= 4) or (k >= 12 and n >= 24) }

// Shorter blocks need less of the reciprocal, but more products with the whole divisor.
inline fn block_size(k: Size, n: Size) -> Size {
  require k >= 2, n >= 1

  count = if 2 * k <= n { 1 } else { (k - 1).ceil_div(n) + 1 }
  (k - 1).ceil_div(count)
}

// Sets `out` to the divisor's reciprocal, or to one less.
fn invert(edit out: [u64], divisor: [u64], edit scratch: [u64], edit tally: Tally) {
  require divisor.size > 0, divisor[divisor.size - 1] != 0
  require scratch.size >= newton.scratch_size(out.size)

  _is_exact = newton.approximate(edit out, divisor, :windows, edit scratch, edit tally)
}

inline fn divide_in_blocks(
  edit quotient: [u64],
  edit remainder: [u64],
  dividend: [u64],
  divisor: [u64],
  inverse: [u64],
  edit scratch: [u64],
  edit tally: Tally,
) {
  require 2 <= divisor.size < dividend.size, 3 <= inverse.size <= divisor.size + 2
  require are_outputs(quotient.size, remainder.size, dividend.size, divisor.size)
  require scratch.size >= blocks.scratch_size(divisor.size) + divisor.size

  if remainder.is_empty() {
    rest = scratch.size - divisor.size
    blocks.divide(
      edit quotient,
      edit scratch[rest..],
      false,
      dividend,
      divisor,
      inverse,
      edit scratch[..rest],
      edit tally,
    )
  } else {
    blocks.divide(
      edit quotient,
      edit remainder,
      true,
      dividend,
      divisor,
      inverse,
      edit scratch,
      edit tally,
    )
  }
}
