// Both kinds of long division *guess* part of the quotient, from a reciprocal. A guess is never too
// high, and has guard bits beneath it. Unless those are about to overflow, it's sure to be right.
// Otherwise it's a close call, and what it leaves is near to the divisor, on one side or the other.

import ./numbers { value, weight }
import ./words

// Whether `x` is the divisor's reciprocal, or one less.
pub spec fn is_inverse(x: [u64], divisor: [u64]) -> Bool {
  value(x) * value(divisor) < weight(divisor.size + x.size - 1) <= (value(x) + 2) * value(divisor)
}

// Makes `remainder` exact after a close call, and returns true if the guess was one too low. Only
// as many words as the divisor has are needed, since they hold the difference and its sign.
pub fn settle(edit remainder: [u64], divisor: [u64]) -> Bool {
  require remainder.size == divisor.size > 0

  _borrow = words.subtract(edit remainder, divisor)
  if not words.has_top_bit(remainder[remainder.size - 1]) { return true }
  _carry = words.add(edit remainder, divisor)
  false
}
