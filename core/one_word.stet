// Division by one word, by Möller and Granlund's method ("Improved division by invariant integers",
// 2011). Its two multiplications for each word take about two thirds as long as a processor's
// division does.

import u128 { U128 }
import ./numbers { base }
import ./words { Tally, bits_through, leading_bit }

// Whether B + x is (B^2 - 1) / divisor, once the divisor is shifted up until its top bit is set.
pub spec fn is_inverse(x: u64, divisor: u64) -> Bool {
  divisor != 0 and inverts(x, bits_through(0, divisor, leading_bit(divisor)))
}

spec fn inverts(x: u64, shifted: u64) -> Bool {
  2 * shifted >= base() and 0 < base() * base() - (base() + x) * shifted <= shifted
}

pub inline fn invert(divisor: u64) -> u64 {
  require divisor != 0

  shifted = bits_through(0, divisor, leading_bit(divisor))
  (~shifted).div_wide(u64.max_value(), shifted).0
}

// Sets `quotient`, unless it's empty, and returns the remainder.
pub fn divide(
  edit quotient: [u64],
  dividend: [u64],
  divisor: u64,
  inverse: u64,
  edit tally: Tally,
) -> u64 {
  require divisor != 0, dividend.size > 0, quotient.is_empty() or quotient.size == dividend.size

  // The dividend is shifted up as far as the divisor is.
  shift = leading_bit(divisor)
  shifted = bits_through(0, divisor, shift)
  var rest = bits_through(dividend[dividend.size - 1], 0, shift), word: u64 = 0
  for i in reverse 0..dividend.size {
    next = bits_through(if i > 0 { dividend[i - 1] } else { 0 }, dividend[i], shift)
    (word, rest) = step(rest, next, shifted, inverse)
    if not quotient.is_empty() { quotient[i] = word }
  }

  tally.count(2 * dividend.size)
  rest >> (63 - shift)
}

// The quotient and remainder of two words by one, whose top bit is set.
inline fn step(high: u64, low: u64, divisor: u64, inverse: u64) -> (u64, u64) {
  estimate = u128.mul_wide(high, inverse).wrapping_add(U128 { high: high +% 1, low })
  left = low -% estimate.high *% divisor

  // This is true about half of the time, so it mustn't become a branch.
  is_over = left > estimate.low
  word = estimate.high -% u64(is_over)
  rest = if is_over { left +% divisor } else { left }
  if rest < divisor { (word, rest) } else { (word +% 1, rest - divisor) }
}
