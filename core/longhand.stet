// Long division, a word of the quotient at a time.
//
// Neither operand is shifted or copied, so it needs no space but the remainder's. Each step brings
// down a word of the dividend, and moves the remainder up a word as it subtracts from it.

import u128
import ./guesses
import ./newton
import ./words { Tally, add_with_carry, bits_through, mul_add, subtract_with_borrow }

// What a guess needs to know of the divisor. Its leading one is bit `shift` of its top word, and
// `inverse` is the start of its reciprocal.
pub data Head { shift: Int, inverse: [u64; 2] } where 0 <= shift < 64

// Whether `y` is Newton's estimate of two words, for every divisor that starts with the same three.
pub spec fn is_inverse(y: [u64; 2], divisor: [u64]) -> Bool {
  divisor.size >= 2
    and divisor[divisor.size - 1] != 0
    and newton.is_two_words(y, top_three(divisor, 0), words.leading_bit(divisor[divisor.size - 1]))
}

pub inline fn head_of(divisor: [u64], edit tally: Tally) -> Head {
  require divisor.size >= 2, divisor[divisor.size - 1] != 0

  shift = words.leading_bit(divisor[divisor.size - 1])
  Head { shift, inverse: newton.two_words(top_three(divisor, 0), shift, edit tally) }
}

// Sets `remainder`, and `quotient` too unless it's empty.
pub fn divide(
  edit quotient: [u64],
  edit remainder: [u64],
  dividend: [u64],
  divisor: [u64],
  head: Head,
  edit tally: Tally,
) {
  require 2 <= divisor.size <= dividend.size
  require remainder.size == divisor.size
  require quotient.is_empty() or quotient.size == dividend.size - divisor.size + 1

  // The quotient's top word is often zero, and then takes no step.
  top = dividend.size - divisor.size
  steps = top + Int(not words.is_less(dividend[top..], divisor))
  remainder[remainder.size - 1] = 0
  remainder[..dividend.size - steps].copy_from(dividend[steps..])
  if not quotient.is_empty() { quotient[top] = 0 }

  for i in reverse 0..steps {
    word = step(edit remainder, dividend[i], divisor, head)
    if not quotient.is_empty() { quotient[i] = word }
    tally.count(guess_cost + divisor.size)
  }
}

// Sets just `quotient`, with a divisor's worth of scratch space.
pub inline fn quotient_alone(
  edit quotient: [u64],
  dividend: [u64],
  divisor: [u64],
  head: Head,
  edit scratch: [u64],
  edit tally: Tally,
) {
  require 2 <= divisor.size <= dividend.size
  require quotient.size == dividend.size - divisor.size + 1, scratch.size == divisor.size

  if divisor.size > last_row_size {
    if try_short_rows(edit quotient, edit scratch, dividend, divisor, head, edit tally) { return }
    tally.widenings += 1
  }

  divide(edit quotient, edit scratch, dividend, divisor, head, edit tally)
}

// The divisor's top word may be as small as 1, and what's left out of a row reaches the lowest of
// these. So one more word keeps close calls rare.
const last_row_size = 3

// Sets `quotient`, but leaves out the terms below column `first`, which can seldom change it. So
// each of the last rows is a word shorter than the one before. Returns false on a close call.
fn try_short_rows(
  edit quotient: [u64],
  edit rest: [u64],
  dividend: [u64],
  divisor: [u64],
  head: Head,
  edit tally: Tally,
) -> Bool {
  require last_row_size < divisor.size <= dividend.size
  require quotient.size == dividend.size - divisor.size + 1, rest.size == divisor.size

  first = divisor.size - last_row_size
  short_rows = min(first, quotient.size - 1)
  skipped = first - short_rows
  divide(
    edit quotient[short_rows..],
    edit rest[skipped..],
    dividend[first..],
    divisor[skipped..],
    head,
    edit tally,
  )

  for i in reverse 0..short_rows {
    from = first - i
    if not words.is_less(rest[from..], divisor[from..]) { return false }
    quotient[i] = step(edit rest[from..], rest[from - 1], divisor[from..], head)
    tally.count(guess_cost + divisor.size - from)
  }

  // Each row has left out less than one unit of this word, and what remains has to cover them all.
  rest[first + 1] > u64(short_rows) or rest[first + 2] != 0
}

// The top words of `x`, with `next` beneath its lowest.
inline fn top_three(x: [u64], next: u64) -> [u64; 3] {
  require x.size >= 2

  [if x.size > 2 { x[x.size - 3] } else { next }, x[x.size - 2], x[x.size - 1]]
}

// Divides `remainder`, with `next` beneath it, and returns the quotient. That's one word, since
// `remainder` is less than the divisor.
inline fn step(edit remainder: [u64], next: u64, divisor: [u64], head: Head) -> u64 {
  require remainder.size == divisor.size >= 2

  (word, is_sure) = guess(top_three(remainder, next), head)
  subtract_row(edit remainder, next, divisor, word)

  // This can only wrap around if `head` is from a prepared divisor that was altered.
  if is_sure { word } else { word +% u64(guesses.settle(edit remainder, divisor)) }
}

const guess_cost = 3

// A guess has 63 guard bits, and is too low by less than this many units of the last.
const guess_error = 45

// Returns a step's quotient or one less, and whether it's sure to be right.
inline fn guess(top: [u64; 3], head: Head) -> (u64, Bool) {
  high = bits_through(top[1], top[2], head.shift)
  low = bits_through(top[0], top[1], head.shift)
  (y0, y1) = (head.inverse[0], head.inverse[1])
  (lower, upper) = mul_add(high, y1, low.mul_high(y1), high.mul_high(y0))
  ((upper <<% 1) | (lower >> 63), lower % (1 << 63) + guess_error <= 1 << 63)
}

// Puts `next` beneath `remainder`, subtracts word * divisor, and keeps all but the top word.
inline fn subtract_row(edit remainder: [u64], next: u64, divisor: [u64], word: u64) {
  require remainder.size == divisor.size

  var row = Row { done: 0, next, owed: 0 }
  while row.done + 8 <= divisor.size { subtract_strip<8>(edit remainder, edit row, divisor, word) }
  if row.done + 4 <= divisor.size { subtract_strip<4>(edit remainder, edit row, divisor, word) }
  if row.done + 2 <= divisor.size { subtract_strip<2>(edit remainder, edit row, divisor, word) }
  if row.done < divisor.size { subtract_strip<1>(edit remainder, edit row, divisor, word) }
}

// How many words of a row are done, the word that moves up next, and what has to be taken from it.
data Row { done: Size, next: u64, owed: u64 }

// Does `count` more words. The processor has one carry flag, so their product is finished before
// it's subtracted.
inline fn subtract_strip<count>(edit remainder: [u64], edit row: Row, divisor: [u64], word: u64) {
  require row.done + count <= divisor.size, remainder.size == divisor.size

  var product = [u64(0); count], high = row.owed, carry: u64 = 0
  for c in 0..count {
    term = u128.mul_wide(word, divisor[row.done + c])
    (product[c], carry) = add_with_carry(term.low, high, carry)
    high = term.high
  }

  high = add_with_carry(high, 0, carry).0
  var next = row.next, borrow: u64 = 0, difference: u64 = 0
  for c in 0..count {
    (difference, borrow) = subtract_with_borrow(next, product[c], borrow)
    next = replace(edit remainder[row.done + c], difference)
  }

  row = Row { done: row.done + count, next, owed: high +% borrow }
}
