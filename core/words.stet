// Addition and subtraction of long numbers. Here, as in the whole package, a number is a slice of
// 64-bit words with the lowest first, and B is 2^64.

import u128 { U128 }

// Counts work where it's done.
pub data Tally { multiplications: i128 = 0, widenings: Int = 0 }

pub inline fn Tally.count(edit self, multiplications: Int) {
  require multiplications >= 0

  @multiplications += multiplications
}

// Returns the low and high words of x * y + c + d, which always fits in two.
pub inline fn mul_add(x: u64, y: u64, c: u64, d: u64) -> (u64, u64) {
  sum = u128.mul_wide(x, y).wrapping_add(U128 { low: c }).wrapping_add(U128 { low: d })
  (sum.low, sum.high)
}

pub inline fn accumulate(edit total: U128, word: u64) {
  total = total.wrapping_add(U128 { low: word })
}

// The compiler turns a run of these into a chain of add-with-carry instructions, but only when the
// carry is written in just this way.
pub inline fn add_with_carry(x: u64, y: u64, carry: u64) -> (u64, u64) {
  partial = x +% y
  sum = partial +% carry
  (sum, u64(partial < x) | u64(sum < partial))
}

pub inline fn subtract_with_borrow(x: u64, y: u64, borrow: u64) -> (u64, u64) {
  partial = x -% y
  (partial -% borrow, u64(x < y) | u64(partial < borrow))
}

// Adds a word, and returns what's carried out of the top.
pub inline fn add_word(edit total: [u64], word: u64) -> u64 {
  claim result <= max(word, 1)

  var carry = word
  for edit x in total {
    x = x +% carry
    if x >= carry { return 0 }
    carry = 1
  }

  carry
}

// Subtracts a word, and returns what's borrowed from above the top.
pub inline fn subtract_word(edit total: [u64], word: u64) -> u64 {
  var borrow = word
  for edit x in total {
    had_enough = x >= borrow
    x = x -% borrow
    if had_enough { return 0 }
    borrow = 1
  }

  borrow
}

// Adds a number that's no longer than `total`, and returns the carry.
pub fn add(edit total: [u64], x: [u64]) -> u64 {
  require x.size <= total.size
  claim result <= 1

  var carry: u64 = 0
  for i in 0..x.size { (total[i], carry) = add_with_carry(total[i], x[i], carry) }

  add_word(edit total[x.size..], carry)
}

// Subtracts a number that's no longer than `total`, and returns the borrow.
pub fn subtract(edit total: [u64], x: [u64]) -> u64 {
  require x.size <= total.size

  var borrow: u64 = 0
  for i in 0..x.size {
    (total[i], borrow) = subtract_with_borrow(total[i], x[i], borrow)
  }

  subtract_word(edit total[x.size..], borrow)
}

// Sets `out` to x + y, and returns the carry.
pub fn set_sum(edit out: [u64], x: [u64], y: [u64]) -> u64 {
  require x.size == out.size, y.size == out.size
  claim result <= 1

  var carry: u64 = 0
  for i in 0..out.size { (out[i], carry) = add_with_carry(x[i], y[i], carry) }

  carry
}

// Whether x < y, where y is no longer than x.
pub fn is_less(x: [u64], y: [u64]) -> Bool {
  require y.size <= x.size

  if x[y.size..].any(word => word != 0) { return false }
  for i in reverse 0..y.size {
    if x[i] != y[i] { return x[i] < y[i] }
  }

  false
}

// Sets `out` to |x - y|, and returns whether x - y is negative.
pub fn set_distance(edit out: [u64], x: [u64], y: [u64]) -> Bool {
  require y.size <= x.size, out.size == x.size

  is_negative = is_less(x, y)
  (larger, smaller) = if is_negative { (y, x[..y.size]) } else { (x[..y.size], y) }
  var borrow: u64 = 0
  for i in 0..y.size {
    (out[i], borrow) = subtract_with_borrow(larger[i], smaller[i], borrow)
  }

  // If x is the smaller, its remaining words are zeros and nothing is borrowed.
  for i in y.size..x.size { (out[i], borrow) = subtract_with_borrow(x[i], 0, borrow) }
  is_negative
}

pub fn is_all_ones(x: [u64]) -> Bool { x.all(word => word == u64.max_value()) }

// The sign of a number in two's complement, given its top word.
pub fn has_top_bit(word: u64) -> Bool { word >> 63 == 1 }
