// Both kinds of long division *guess* part of the quotient, from a reciprocal. A guess is never too
// high, and has guard bits beneath it. Unless those are about to overflow, it's sure to be right.
// Otherwise it's a close call, and what it leaves is near to the divisor, on one side or the other.

import ../lemmas/numbers { is_congruent, value, weight }
import ../words

// Whether `x` is the divisor's reciprocal, or one less.
pub spec fn is_near_reciprocal(x: [u64], divisor: [u64]) -> Bool {
  value(x) * value(divisor) < weight(divisor.size + x.size - 1) <= (value(x) + 2) * value(divisor)
}

pub proof fn top_is_near_reciprocal(x: [u64], divisor: [u64], from: Int) {
  require 0 <= from < x.size, divisor.size > 0, is_near_reciprocal(x, divisor)
  claim is_near_reciprocal(x[from..], divisor), value(divisor) > 0

  numbers.split_at(x, from)
  numbers.fits(x[..from])
  numbers.weights_multiply(divisor.size + x.size - from - 1, from)
  mul_monotonic(value(x[from..]) * weight(from), value(x), value(divisor))
}

// What a guess at part / divisor is, if it's sure and if it isn't.
pub spec fn is_guess(guess: Int, part: Int, divisor: Int, is_sure: Bool) -> Bool {
  left = part - guess * divisor
  if is_sure { 0 <= left < divisor } else { divisor < 2 * left < 3 * divisor }
}

// Multiplying `top`, the part without its words below `unit`, by the reciprocal gives `estimate`.
// That's the quotient times `scale`, but for the errors in the reciprocal and the product, and one
// more for the words that were left out.
pub proof fn estimate_is_near(
  estimate: Int,
  top: Int,
  inverse: Int,
  part: Int,
  divisor: Int,
  unit: Int,
  scale: Int,
  one: Int,
  inverse_error: Int,
  product_error: Int,
) {
  require divisor > 0, unit > 0, scale > 0, inverse_error >= 0, 0 <= top < one, 0 <= inverse < one
  require top * unit <= part < (top + 1) * unit
  require inverse * divisor <= scale * one * unit <= (inverse + inverse_error) * divisor
  require estimate * one <= top * inverse < (estimate + product_error) * one

  claim estimate * divisor
    <= part * scale
    < (estimate + product_error + inverse_error + 1) * divisor

  mul_monotonic(inverse * divisor, scale * one * unit, top)
  numbers.cancel(estimate * divisor, part * scale, one)
}

// A guess is such an estimate without its guard.
pub proof fn guard_decides(
  guess: Int,
  guard: Int,
  part: Int,
  divisor: Int,
  scale: Int,
  error: Int,
) {
  spec estimate = guess * scale + guard

  require divisor > 0, 0 <= guard < scale, 0 <= 2 * error <= scale
  require estimate * divisor <= part * scale < (estimate + error) * divisor

  claim is_guess(guess, part, divisor, guard + error <= scale)
}

// What a close call left, given as many of its words as the divisor has.
spec fn unwrapped(left: [u64], divisor: [u64]) -> Int {
  if 2 * value(left) > value(divisor) { value(left) } else { value(left) + weight(left.size) }
}

// So those words are enough, after any guess.
pub proof fn low_words_suffice(left: [u64], guess: Int, part: Int, divisor: [u64], is_sure: Bool) {
  spec exact = part - guess * value(divisor)

  require left.size == divisor.size, is_guess(guess, part, value(divisor), is_sure)
  require is_congruent(value(left), exact, left.size)

  claim exact == if is_sure { value(left) } else { unwrapped(left, divisor) }

  numbers.fits(left)
}

// Makes `remainder` exact after a close call, and returns true if the guess was one too low. Only
// as many words as the divisor has are needed, since they hold the difference and its sign.
pub fn settle(edit remainder: [u64], divisor: [u64]) -> Bool {
  require remainder.size == divisor.size > 0
  spec left = unwrapped(old remainder, divisor)
  claim if value(divisor) < 2 * left < 3 * value(divisor) {
    result == (left >= value(divisor))
      and value(remainder) == if result { left - value(divisor) } else { left }
  }

  proof numbers.fits(remainder)

  _borrow = words.subtract(edit remainder, divisor)
  proof numbers.top_bit(remainder)
  if not words.has_top_bit(remainder[remainder.size - 1]) { return true }
  _carry = words.add(edit remainder, divisor)
  false
}
