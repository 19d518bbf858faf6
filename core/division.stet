// Chooses how to divide.

import ./longhand
import ./one_word
import ./words { Tally }

// The scratch space that this module's functions need for a divisor of `n` words.
pub inline fn scratch_size(n: Size) -> Int { n }

// Whether outputs of these sizes suit m words by n. One of them may be empty, if it isn't wanted.
pub inline fn are_outputs(quotient: Size, remainder: Size, m: Size, n: Size) -> Bool {
  if quotient == max(m - n + 1, 0) { remainder == n or remainder == 0 } else { quotient == 0 and remainder == n }
}

// Sets `quotient` and `remainder`, or whichever isn't empty.
pub fn divide(
  edit quotient: [u64],
  edit remainder: [u64],
  dividend: [u64],
  divisor: [u64],
  edit scratch: [u64],
  edit tally: Tally,
) {
  require divisor.size > 0, divisor[divisor.size - 1] != 0
  require are_outputs(quotient.size, remainder.size, dividend.size, divisor.size)
  require scratch.size >= scratch_size(divisor.size)

  (m, n) = (dividend.size, divisor.size)
  if m < n or (m == n and words.is_less(dividend, divisor)) {
    if not quotient.is_empty() { quotient[0] = 0 }
    if remainder.is_empty() { return }
    remainder[..m].copy_from(dividend)
    remainder[m..].fill(0)
  } else if n == 1 {
    rest = one_word.divide(edit quotient, dividend, divisor[0], edit tally)
    if not remainder.is_empty() { remainder[0] = rest }
  } else if remainder.is_empty() {
    longhand.quotient_alone(edit quotient, dividend, divisor, edit scratch[..n], edit tally)
  } else {
    longhand.divide(edit quotient, edit remainder, dividend, divisor, edit tally)
  }
}
