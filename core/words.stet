// Adds and subtracts long numbers, and multiplies them by a word. Here, as in the whole package, a
// number is a slice of 64-bit words with the lowest first, and B is 2^64.

import u128 { U128 }
import ./lemmas/numbers { base, length, value, weight }

// Counts work where it's done.
pub data Tally { multiplications: i128 = 0, widenings: Int = 0 }

pub inline fn Tally.count(edit self, multiplications: Int) {
  require multiplications >= 0

  @multiplications += multiplications
}

// The multiplications that a method would count, worked out beforehand from the sizes alone. Such
// functions call the operands' sizes `m` and `n`, and the scratch space's `room`. A cost only
// chooses between methods, so it's a float, which can't overflow and is exact up to 2^53.
pub type Cost = F64

// Returns the low and high words of x * y + c + d, which always fits in two.
pub inline fn mul_add(x: u64, y: u64, c: u64, d: u64) -> (u64, u64) {
  claim result.0 + base() * result.1 == x * y + c + d

  sum = u128.mul_wide(x, y).wrapping_add(U128 { low: c }).wrapping_add(U128 { low: d })
  (sum.low, sum.high)
}

pub inline fn accumulate(edit total: U128, word: u64) {
  claim if (old total).value() + word < base() * base() {
    total.value() == (old total).value() + word
  }

  total = total.wrapping_add(U128 { low: word })
}

// The compiler turns a run of these into a chain of add-with-carry instructions, but only when the
// carry is written in just this way.
pub inline fn add_with_carry(x: u64, y: u64, carry: u64) -> (u64, u64) {
  claim if carry <= 1 { result.0 + base() * result.1 == x + y + carry }
  claim result.1 <= 1

  partial = x +% y
  sum = partial +% carry
  (sum, u64(partial < x) | u64(sum < partial))
}

pub inline fn subtract_with_borrow(x: u64, y: u64, borrow: u64) -> (u64, u64) {
  claim if borrow <= 1 { result.0 - base() * result.1 == x - y - borrow }
  claim result.1 <= 1

  partial = x -% y
  (partial -% borrow, u64(x < y) | u64(partial < borrow))
}

// Adds a word, and returns what's carried out of the top.
pub inline fn add_word(edit total: [u64], word: u64) -> u64 {
  claim result <= max(word, 1)
  claim value(total) + weight(total.size) * result == value(old total) + word

  var carry = word
  for i, edit x in total {
    invariant total[i..] == (old total)[i..]
    invariant value(total[..i]) + weight(i) * carry == value((old total)[..i]) + word

    x = x +% carry
    proof {
      numbers.one_more_word(total, i)
      numbers.one_more_word(old total, i)
      numbers.split_at(old total, i + 1)
    }

    if x >= carry { return 0 }
    carry = 1
  }

  carry
}

// Subtracts a word, and returns what's borrowed from above the top.
pub inline fn subtract_word(edit total: [u64], word: u64) -> u64 {
  claim value(total) - weight(total.size) * result == value(old total) - word

  var borrow = word
  for i, edit x in total {
    invariant total[i..] == (old total)[i..]
    invariant value(total[..i]) - weight(i) * borrow == value((old total)[..i]) - word

    had_enough = x >= borrow
    x = x -% borrow
    proof {
      numbers.one_more_word(total, i)
      numbers.one_more_word(old total, i)
      numbers.split_at(total, i + 1)
      numbers.split_at(old total, i + 1)
    }

    if had_enough { return 0 }
    borrow = 1
  }

  borrow
}

// Adds a number that's no longer than `total`, and returns the carry.
pub fn add(edit total: [u64], x: [u64]) -> u64 {
  require x.size <= total.size
  claim result <= 1
  claim value(total) + weight(total.size) * result == value(old total) + value(x)

  carry = add_as_long(edit total[..x.size], x)
  last_carry = add_word(edit total[x.size..], carry)
  proof {
    numbers.split_at(total, x.size)
    numbers.weights_multiply(x.size, total.size - x.size)
  }

  last_carry
}

// Adds a number of the same size, and returns the carry.
pub inline fn add_as_long(edit total: [u64], x: [u64]) -> u64 {
  require x.size == total.size
  claim result <= 1
  claim value(total) + weight(total.size) * result == value(old total) + value(x)

  var carry: u64 = 0
  for i in 0..x.size {
    invariant carry <= 1, total[i..] == (old total)[i..]
    invariant value(total[..i]) + weight(i) * carry == value((old total)[..i]) + value(x[..i])

    (total[i], carry) = add_with_carry(total[i], x[i], carry)
    proof numbers.one_more_word_of_each(total, old total, x, i)
  }

  carry
}

// Subtracts a number that's no longer than `total`, and returns the borrow.
pub fn subtract(edit total: [u64], x: [u64]) -> u64 {
  require x.size <= total.size
  claim value(total) - weight(total.size) * result == value(old total) - value(x)

  var borrow: u64 = 0
  for i in 0..x.size {
    invariant borrow <= 1, total[i..] == (old total)[i..]
    invariant value(total[..i]) - weight(i) * borrow == value((old total)[..i]) - value(x[..i])

    (total[i], borrow) = subtract_with_borrow(total[i], x[i], borrow)
    proof numbers.one_more_word_of_each(total, old total, x, i)
  }

  last_borrow = subtract_word(edit total[x.size..], borrow)
  proof {
    numbers.split_at(total, x.size)
    numbers.split_at(old total, x.size)
    numbers.weights_multiply(x.size, total.size - x.size)
  }

  last_borrow
}

// Sets `out` to x less what it held, and returns the borrow.
pub fn subtract_from(edit out: [u64], x: [u64]) -> u64 {
  require x.size == out.size
  claim value(out) - weight(out.size) * result == value(x) - value(old out)

  var borrow: u64 = 0
  for i in 0..out.size {
    invariant borrow <= 1, out[i..] == (old out)[i..]
    invariant value(out[..i]) - weight(i) * borrow == value(x[..i]) - value((old out)[..i])

    (out[i], borrow) = subtract_with_borrow(x[i], out[i], borrow)
    proof numbers.one_more_word_of_each(out, old out, x, i)
  }

  borrow
}

// Sets `out` to x + y, and returns the carry.
pub fn set_sum(edit out: [u64], x: [u64], y: [u64]) -> u64 {
  require x.size == out.size, y.size == out.size
  claim result <= 1
  claim value(out) + weight(out.size) * result == value(x) + value(y)

  var carry: u64 = 0
  for i in 0..out.size {
    (out[i], carry) = add_with_carry(x[i], y[i], carry)
    proof numbers.one_more_word_of_each(out, x, y, i)
  }

  carry
}

// Sets `out` to the low words of word * x + addend, and returns the top one.
pub inline fn set_product(edit out: [u64], x: [u64], word: u64, addend: u64) -> u64 {
  require out.size == x.size
  claim value(out) + weight(out.size) * result == word * value(x) + addend

  var high = addend, carry: u64 = 0
  for c in 0..out.size {
    invariant carry <= 1, high + carry < base()
    invariant value(out[..c]) + weight(c) * (high + carry) == word * value(x[..c]) + addend

    term = u128.mul_wide(word, x[c])
    (out[c], carry) = add_with_carry(term.low, high, carry)
    high = term.high
    proof {
      numbers.one_more_word(out, c)
      numbers.one_more_word(x, c)
    }
  }

  add_with_carry(high, 0, carry).0
}

// Whether x < y, where y is no longer than x.
pub fn is_less(x: [u64], y: [u64]) -> Bool {
  require y.size <= x.size
  claim result == (value(x) < value(y))

  proof {
    numbers.split_at(x, y.size)
    numbers.zeros(x[y.size..])
  }

  if x[y.size..].any(word => word != 0) { return false }
  for i in reverse 0..y.size {
    invariant value(x) - value(y) == value(x[..i]) - value(y[..i])

    proof {
      numbers.one_more_word(x, i)
      numbers.one_more_word(y, i)
      numbers.fits(x[..i])
      numbers.fits(y[..i])
    }

    if x[i] != y[i] { return x[i] < y[i] }
  }

  false
}

// Sets `out` to |x - y|, and returns whether x - y is negative.
pub fn set_distance(edit out: [u64], x: [u64], y: [u64]) -> Bool {
  require y.size <= x.size, out.size == x.size
  claim value(out) == if result { value(y) - value(x) } else { value(x) - value(y) }

  is_negative = is_less(x, y)
  (larger, smaller) = if is_negative { (y, x[..y.size]) } else { (x[..y.size], y) }
  var borrow: u64 = 0
  for i in 0..y.size {
    invariant value(out[..i]) - weight(i) * borrow == value(larger[..i]) - value(smaller[..i])

    (out[i], borrow) = subtract_with_borrow(larger[i], smaller[i], borrow)
    proof numbers.one_more_word_of_each(out, larger, smaller, i)
  }

  // If x is the smaller, its remaining words are zeros and nothing is borrowed.
  proof {
    numbers.split_at(x, y.size)
    numbers.zeros(x[y.size..])
    numbers.fits(y)
  }

  for i in y.size..x.size {
    invariant borrow <= 1
    invariant value(out[..i]) - weight(i) * borrow
      == if is_negative { value(y) - value(x) } else { value(x[..i]) - value(y) }

    (out[i], borrow) = subtract_with_borrow(x[i], 0, borrow)
    proof {
      numbers.one_more_word(out, i)
      numbers.one_more_word(x, i)
    }
  }

  proof numbers.fits(out)
  is_negative
}

// The size of `x` without the zeros at its top. It doesn't trim it to fewer than `least` words.
pub inline fn trimmed_size(x: [u64], least: Size = 0) -> Size {
  claim min(least, x.size) <= result <= x.size
  claim result == max(length(x), min(least, x.size))

  if is_trimmed(x) { return x.size }
  var size = x.size
  while size > least and x[size - 1] == 0 {
    decreases size

    size -= 1
  }

  size
}

// Whether `x` has a top word, which isn't zero.
pub inline fn is_trimmed(x: [u64]) -> Bool { x.size > 0 and x[x.size - 1] != 0 }

// Sets the words from `start` on to zero. There are often none, and the test saves a call.
pub inline fn clear_from(edit x: [u64], start: Size) {
  require start <= x.size
  claim x[..start] == (old x)[..start], value(x) == value((old x)[..start])

  if start < x.size { x[start..].fill(0) }
  proof numbers.trimmed(x, start)
}

pub fn is_all_ones(x: [u64]) -> Bool {
  claim result == (value(x) == weight(x.size) - 1)

  proof numbers.ones(x)
  x.all(word => word == u64.max_value())
}

// The sign of a number in two's complement, given its top word.
pub fn has_top_bit(word: u64) -> Bool {
  claim result == (2 * word >= base())

  word >> 63 == 1
}

pub inline fn leading_bit(word: u64) -> Int {
  require word != 0
  claim 0 <= result < 64, 1 << result <= word < 2 * (1 << result)

  word.bit_width() - 1
}

// The 64 bits of two words that end with bit `shift` of the upper one.
pub inline fn bits_through(low: u64, high: u64, shift: Int) -> u64 {
  require 0 <= shift < 64
  spec unit = 2 * (1 << shift)
  claim result * unit + low % unit == low + base() * (high % unit)

  (upper, lower) = (high <<% (63 - shift), (low >> 1) >> shift)
  prove lower * unit + low % unit == low
  prove upper * unit == base() * (high % unit) by { cases shift }
  upper | lower
}
