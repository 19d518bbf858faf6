// Long division, a word of the quotient at a time.
//
// Neither operand is shifted or copied, so it needs no space but the remainder's. Each step brings
// down a word of the dividend, and moves the remainder up a word as it subtracts from it.

import ../lemmas/numbers { base, is_held, value, weight }
import ../lemmas/omissions { has_rows }
import ../newton
import ../words { Tally, bits_through, mul_add }
import ./answers { are_answers }
import ./guesses
import ./rows

// What a guess needs to know of the divisor. Its leading one is bit `shift` of its top word, and
// `inverse` is the start of its reciprocal.
pub data Head { shift: Int, inverse: [u64; 2] } where 0 <= shift < 64

// Whether `y` is Newton's estimate of two words, for every divisor that starts with the same three.
pub spec fn is_head_inverse(y: [u64; 2], divisor: [u64]) -> Bool {
  divisor.size >= 2
    and divisor[divisor.size - 1] != 0
    and newton.is_two_words(y, top_value(divisor, 0), words.leading_bit(divisor[divisor.size - 1]))
}

spec fn is_head(head: Head, divisor: [u64]) -> Bool {
  is_head_inverse(head.inverse, divisor)
    and head.shift == words.leading_bit(divisor[divisor.size - 1])
}

pub inline fn head_of(divisor: [u64], edit tally: Tally) -> Head {
  require divisor.size >= 2, divisor[divisor.size - 1] != 0
  claim is_head(result, divisor)

  shift = words.leading_bit(divisor[divisor.size - 1])
  Head { shift, inverse: newton.two_words(top_three(divisor, 0), shift, edit tally) }
}

// The same, from an inverse that's already known.
pub inline fn head_with(inverse: [u64; 2], divisor: [u64]) -> Head {
  require words.is_trimmed(divisor)

  Head { shift: words.leading_bit(divisor[divisor.size - 1]), inverse }
}

// Sets `remainder`, and as many of the quotient's words as `quotient` has.
pub fn divide(
  edit quotient: [u64],
  edit remainder: [u64],
  dividend: [u64],
  divisor: [u64],
  head: Head,
  edit tally: Tally,
) {
  require 2 <= divisor.size <= dividend.size
  require remainder.size == divisor.size
  require quotient.size <= dividend.size - divisor.size + 1
  claim if is_head(head, divisor) { are_answers(:both, quotient, remainder, dividend, divisor) }

  // The quotient's top word is often zero, and then takes no step.
  top = dividend.size - divisor.size
  steps = top + Int(not words.is_less(dividend[top..], divisor))
  remainder[remainder.size - 1] = 0
  remainder[..dividend.size - steps].copy_from(dividend[steps..])
  if top < quotient.size { quotient[top] = 0 }
  spec var total = 0
  proof {
    numbers.split_at(remainder, dividend.size - steps)
    numbers.zeros(remainder[dividend.size - steps..])
    numbers.fits(dividend[steps..])
    numbers.one_more_word(divisor, divisor.size - 1)
  }

  for i in reverse 0..steps {
    // `total` is the quotient so far, with any words that have no place in `quotient`.
    invariant is_held(quotient[min(i, quotient.size)..], total)
    invariant if is_head(head, divisor) {
      value(dividend[i..]) == total * value(divisor) + value(remainder)
        and value(remainder) < value(divisor)
    }

    word = step(edit remainder, dividend[i], divisor, head)
    if i < quotient.size { quotient[i] = word }
    tally.count(guess_cost + divisor.size)

    // The dividend so far and the quotient so far each gain a lowest word.
    proof numbers.held_with_lowest(quotient, i, total, word)
    spec total = base() * total + word
    proof numbers.without_lowest(dividend[i..])
  }
}

// Sets just `quotient`, which may lack its top word, with a divisor's worth of scratch space.
pub inline fn quotient_alone(
  edit quotient: [u64],
  dividend: [u64],
  divisor: [u64],
  head: Head,
  edit scratch: [u64],
  edit tally: Tally,
) {
  require 2 <= divisor.size <= dividend.size
  require 0 <= quotient.size - (dividend.size - divisor.size) <= 1, scratch.size == divisor.size
  claim if is_head(head, divisor) { are_answers(:quotient, quotient, [], dividend, divisor) }

  if divisor.size > last_row_size {
    if try_short_rows(edit quotient, edit scratch, dividend, divisor, head, edit tally) { return }
    tally.widenings += 1
  }

  divide(edit quotient, edit scratch, dividend, divisor, head, edit tally)
}

// The divisor's top word may be as small as 1, and what's left out of a row reaches the lowest of
// these. So one more word keeps close calls rare.
const last_row_size = 3

// Sets `quotient`, but leaves out the terms below column `first`, which can seldom change it. So
// each of the last rows is a word shorter than the one before. Returns false on a close call.
fn try_short_rows(
  edit quotient: [u64],
  edit rest: [u64],
  dividend: [u64],
  divisor: [u64],
  head: Head,
  edit tally: Tally,
) -> Bool {
  require last_row_size < divisor.size <= dividend.size
  require 0 <= quotient.size - (dividend.size - divisor.size) <= 1, rest.size == divisor.size
  claim if result and is_head(head, divisor) {
    are_answers(:quotient, quotient, [], dividend, divisor)
  }

  first = divisor.size - last_row_size
  short_rows = min(first, dividend.size - divisor.size)
  skipped = first - short_rows
  divide(
    edit quotient[short_rows..],
    edit rest[skipped..],
    dividend[first..],
    divisor[skipped..],
    head,
    edit tally,
  )
  spec var total = value(dividend[first..]) / max(value(divisor[skipped..]), 1)
  proof if is_head(head, divisor) {
    numbers.division_fits(dividend[first..], divisor[skipped..])
    numbers.first_weights()
    omissions.first_rows(total, value(rest[skipped..]), dividend, divisor, first, short_rows)
  }

  for i in reverse 0..short_rows {
    invariant if is_head(head, divisor) {
      is_held(quotient[i..], total)
        and has_rows(
          total,
          value(rest[first - i..]),
          dividend,
          divisor,
          first,
          i,
          short_rows - i + 1,
        )
    }

    from = first - i
    spec before = value(rest[from - 1..])
    if not words.is_less(rest[from..], divisor[from..]) { return false }
    quotient[i] = step(edit rest[from..], rest[from - 1], divisor[from..], head)
    tally.count(guess_cost + divisor.size - from)
    proof if is_head(head, divisor) {
      numbers.held_with_lowest(quotient, i, total, quotient[i])
      omissions.one_more_row(
        total,
        quotient[i],
        before,
        value(rest[from..]),
        dividend,
        divisor,
        first,
        i,
        short_rows - i,
      )
    }

    spec total = base() * total + quotient[i]
  }

  proof if is_head(head, divisor) {
    numbers.without_lowest(rest[first..])
    numbers.short_values(rest[first + 1..])
    omissions.last_row(total, value(rest[first..]), dividend, divisor, first, short_rows + 1)
  }

  // Each row has left out less than one unit of this word, and what remains has to cover them all.
  rest[first + 1] > u64(short_rows) or rest[first + 2] != 0
}

// The top words of `x`, with `next` beneath its lowest.
inline fn top_three(x: [u64], next: u64) -> [u64; 3] {
  require x.size >= 2
  claim value(result) == top_value(x, next), result[2] == x[x.size - 1]

  [if x.size > 2 { x[x.size - 3] } else { next }, x[x.size - 2], x[x.size - 1]]
}

spec fn top_value(x: [u64], next: u64) -> Int {
  if x.size < 2 { return 0 }
  lowest = if x.size > 2 { x[x.size - 3] } else { next }
  lowest + base() * (x[x.size - 2] + base() * x[x.size - 1])
}

proof fn top_is_near(x: [u64], next: u64) {
  spec unit = weight(x.size - 2)

  require x.size >= 2

  claim top_value(x, next) * unit <= next + base() * value(x) < (top_value(x, next) + 1) * unit

  numbers.short_values(x[x.size - 2..])
  numbers.first_weights()
  if x.size > 2 {
    numbers.split_at(x, x.size - 3)
    numbers.fits(x[..x.size - 3])
    numbers.without_lowest(x[x.size - 3..])
  }
}

// Divides `remainder`, with `next` beneath it, and returns the quotient. That's one word, since
// `remainder` is less than the divisor.
inline fn step(edit remainder: [u64], next: u64, divisor: [u64], head: Head) -> u64 {
  require remainder.size == divisor.size >= 2
  spec part = next + base() * value(old remainder)
  spec is_valid = is_head(head, divisor) and value(old remainder) < value(divisor)
  claim if is_valid {
    part == result * value(divisor) + value(remainder) and value(remainder) < value(divisor)
  }

  (lower, upper) = estimate(top_three(remainder, next), head)
  (word, guard) = ((upper <<% 1) | (lower >> 63), lower % (1 << 63))
  is_sure = guard + guess_error <= 1 << 63
  proof if is_valid {
    estimate_is_near(lower + base() * upper, remainder, next, divisor, head)
    prove word * (1 << 63) + guard == lower + base() * upper
    guesses.guard_decides(word, guard, part, value(divisor), 1 << 63, guess_error)
  }

  rows.subtract(edit remainder, next, divisor, word)
  proof if is_valid {
    guesses.low_words_suffice(remainder, word, part, divisor, is_sure)
  }

  // This can only wrap around if `head` is from a prepared divisor that was altered.
  if is_sure { word } else { word +% u64(guesses.settle(edit remainder, divisor)) }
}

const guess_cost = 3

// A guess has 63 guard bits, and is too low by less than this many units of the last.
const guess_error = 45

// A step's quotient and its guard bits, as two words.
inline fn estimate(top: [u64; 3], head: Head) -> (u64, u64) {
  spec unit = 2 * (1 << head.shift)
  claim if top[2] < unit {
    is_product(result.0 + base() * result.1, value(top) / unit, value(head.inverse))
  }

  high = bits_through(top[1], top[2], head.shift)
  low = bits_through(top[0], top[1], head.shift)
  proof {
    numbers.short_values(top[1..])
    numbers.short_values(head.inverse)
    if top[2] < unit {
      numbers.division_is_unique(value(top), unit, low + base() * high, top[0] % unit)
    }
  }

  (y0, y1) = (head.inverse[0], head.inverse[1])
  (lower, upper) = mul_add(high, y1, low.mul_high(y1), high.mul_high(y0))
  proof mul_monotonic(low, base() - 1, y0)
  prove is_product(lower + base() * upper, low + base() * high, y0 + base() * y1)
  (lower, upper)
}

// Whether `x` is the high half of a product of two words by two, or at most 2 less.
spec fn is_product(x: Int, a: Int, b: Int) -> Bool {
  x * (1 << 128) <= a * b < (x + 3) * (1 << 128)
}

proof fn estimate_is_near(x: Int, remainder: [u64], next: u64, divisor: [u64], head: Head) {
  spec (part, unit) = (next + base() * value(remainder), 2 * (1 << head.shift))
  spec top = top_value(remainder, next) / unit

  require remainder.size == divisor.size, is_head(head, divisor), value(remainder) < value(divisor)
  require remainder[remainder.size - 1] >= unit or is_product(x, top, value(head.inverse))

  claim x * value(divisor) <= part * (1 << 63) < (x + guess_error) * value(divisor)
  claim x < 1 << 127

  (d, y, below) = (value(divisor), value(head.inverse), weight(divisor.size - 2))
  (three, divisor_top) = (top_value(remainder, next), top_value(divisor, 0))
  top_is_near(remainder, next)
  numbers.cancel_strictly(three, divisor_top + 1, below)
  prove three < (1 << 128) * unit, remainder[remainder.size - 1] < unit

  mul_monotonic(base() * d, (divisor_top + 1) * below, y)
  mul_monotonic(y * (divisor_top + 1), (1 << 255) * unit, below)
  mul_monotonic(divisor_top * below, base() * d, y + 41)
  mul_monotonic((1 << 255) * unit, (y + 41) * divisor_top, below)
  guesses.estimate_is_near(x, top, y, part, d, unit * below, 1 << 63, 1 << 128, 41, 3)
}
