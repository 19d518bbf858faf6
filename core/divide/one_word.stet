// Division by one word, by Möller and Granlund's method ("Improved division by invariant integers",
// 2011). Its two multiplications for each word take about two thirds as long as a processor's
// division does.

import u128 { U128 }
import ../lemmas/numbers { base, is_held, value }
import ../words { Tally, bits_through, leading_bit }
import ./answers { are_answers }

// Whether B + x is (B^2 - 1) / divisor, once the divisor is shifted up until its top bit is set.
pub spec fn is_word_inverse(x: u64, divisor: u64) -> Bool {
  divisor != 0 and inverts(x, bits_through(0, divisor, leading_bit(divisor)))
}

spec fn inverts(x: u64, shifted: u64) -> Bool {
  2 * shifted >= base() and 0 < base() * base() - (base() + x) * shifted <= shifted
}

pub inline fn invert(divisor: u64) -> u64 {
  require divisor != 0
  claim is_word_inverse(result, divisor)

  shifted = bits_through(0, divisor, leading_bit(divisor))
  (~shifted).div_wide(u64.max_value(), shifted).0
}

// Sets as many of the quotient's words as `quotient` has, and returns the remainder.
//
// It's inline so that the remainder alone, whose `quotient` is known to be empty, gets its own
// loop. That neither corrects the quotient's words nor stores them, and saves a tenth of the time
// on ten words. To see that it still does, run `stet asm one_word.divide bench/division.stet -v`.
// The remainder's copies of the loop have no instruction from the line that sets `quotient[i]`.
pub inline fn divide(
  edit quotient: [u64],
  dividend: [u64],
  divisor: u64,
  inverse: u64,
  edit tally: Tally,
) -> u64 {
  require divisor != 0, dividend.size > 0, quotient.size <= dividend.size
  claim if is_word_inverse(inverse, divisor) {
    are_answers(:both, quotient, [result], dividend, [divisor])
  }

  // The dividend is shifted up as far as the divisor is.
  shift = leading_bit(divisor)
  shifted = bits_through(0, divisor, shift)
  var rest = bits_through(dividend[dividend.size - 1], 0, shift), word: u64 = 0
  spec unit = 2 * (1 << shift)
  spec var total = 0
  prove shifted * unit == base() * divisor
  proof numbers.short_values(dividend[dividend.size..])
  proof numbers.short_values(quotient[quotient.size..])

  for i in reverse 0..dividend.size {
    // `total` is the quotient so far, with any words that have no place in `quotient`.
    invariant is_held(quotient[min(i, quotient.size)..], total)
    invariant if inverts(inverse, shifted) {
      rest < shifted
        and (total * shifted + rest) * unit
          == base() * value(dividend[i..]) + moved_up(dividend, i, unit)
    }

    next = bits_through(if i > 0 { dividend[i - 1] } else { 0 }, dividend[i], shift)
    (word, rest) = step(rest, next, shifted, inverse)
    if i < quotient.size { quotient[i] = word }

    // The dividend so far and the quotient so far each gain a lowest word.
    proof numbers.held_with_lowest(quotient, i, total, word)
    spec total = base() * total + word
    proof numbers.without_lowest(dividend[i..])
  }

  tally.count(2 * dividend.size)
  proof if inverts(inverse, shifted) {
    left = value(dividend) - total * divisor
    prove unit * (1 << (63 - shift)) == base()
    prove rest * unit == base() * left
    prove rest == left * (1 << (63 - shift))
    numbers.division_is_unique(value(dividend), divisor, total, left)
    numbers.short_values([divisor])
    numbers.short_values([rest >> (63 - shift)])
  }

  rest >> (63 - shift)
}

// The bits that the shift moves out of the word beneath `at`, in their old places.
spec fn moved_up(x: [u64], at: Int, unit: Int) -> Int {
  if 0 < at <= x.size and unit > 0 { x[at - 1] - x[at - 1] % unit } else { 0 }
}

// The quotient and remainder of two words by one, whose top bit is set.
inline fn step(high: u64, low: u64, divisor: u64, inverse: u64) -> (u64, u64) {
  claim if inverts(inverse, divisor) and high < divisor {
    result.0 * divisor + result.1 == base() * high + low and result.1 < divisor
  }

  estimate = u128.mul_wide(high, inverse).wrapping_add(U128 { high: high +% 1, low })
  left = low -% estimate.high *% divisor
  proof if inverts(inverse, divisor) and high < divisor {
    whole = ((base() + inverse) * high + low) / base()
    prove estimate.high == (whole + 1) % base()
    estimate_is_near(high, low, divisor, inverse, whole, estimate.low)
    exact = base() * high + low - (whole + 1) * divisor
    prove left == if exact < 0 { exact + base() } else { exact } by { cases whole + 1 == base() }
  }

  // This is true about half of the time, so it mustn't become a branch.
  is_over = left > estimate.low
  word = estimate.high -% u64(is_over)
  rest = if is_over { left +% divisor } else { left }
  if rest < divisor { (word, rest) } else { (word +% 1, rest - divisor) }
}

// The paper's Theorem 2, on what's left by one more than the estimate's whole part.
proof fn estimate_is_near(
  high: u64,
  low: u64,
  divisor: u64,
  inverse: u64,
  whole: Int,
  fraction: u64,
) {
  spec left = base() * high + low - (whole + 1) * divisor

  require inverts(inverse, divisor), high < divisor
  require base() * whole + fraction == (base() + inverse) * high + low

  claim 0 <= whole < base()
  claim -divisor <= left, fraction - base() < left, left < max(base() - divisor, fraction)

  (excess, gap) = (base() * base() - (base() + inverse) * divisor, base() - divisor)
  prove base() * left == high * excess + low * gap + fraction * divisor - base() * divisor
  mul_monotonic(high, divisor - 1, divisor)
  mul_monotonic(low, base(), gap)

  // This is B times a weighted mean of the gap and the fraction.
  prove base() * left < gap * gap + fraction * divisor
  mul_monotonic(gap, max(gap, fraction), gap)
  mul_monotonic(fraction, max(gap, fraction), divisor)
  mul_monotonic(divisor, base() - 1, base() - fraction)
}
