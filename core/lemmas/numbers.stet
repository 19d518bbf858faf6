// What a slice of words means, and the laws of arithmetic that the proofs cite. None of this is
// compiled.

pub spec fn base() -> Int { u64.max_value() + 1 }

pub spec fn value(words: [u64]) -> Int {
  opaque

  claim result >= 0

  if words.size == 0 { 0 } else { words[0] + base() * value(words[1..]) }
}

// B to the power of `position`, or 1 if that's negative.
pub spec fn weight(position: Int) -> Int {
  opaque

  claim result > 0

  if position <= 0 { 1 } else { base() * weight(position - 1) }
}

pub proof fn first_weights() {
  claim weight(0) == 1, weight(1) == base(), weight(2) == base() * base()
}

pub proof fn weights_multiply(i: Int, j: Int) {
  require i >= 0, j >= 0
  claim weight(i + j) == weight(i) * weight(j)
  decreases i

  if i > 0 { weights_multiply(i - 1, j) }
}

pub proof fn weight_grows(i: Int, j: Int) {
  require 0 <= i <= j
  claim weight(i) <= weight(j)
}

pub proof fn fits(x: [u64]) {
  claim value(x) < weight(x.size)
  decreases x.size

  if x.size > 0 { fits(x[1..]) }
}

pub proof fn split_at(x: [u64], at: Int) {
  require 0 <= at <= x.size
  claim value(x) == value(x[..at]) + weight(at) * value(x[at..])
  decreases at

  if at > 0 { split_at(x[1..], at - 1) }
}

pub proof fn split_slice(x: [u64], from: Int, at: Int, to: Int) {
  require 0 <= from <= at <= to <= x.size
  claim value(x[from..to]) == value(x[from..at]) + weight(at - from) * value(x[at..to])
}

pub proof fn short_values(x: [u64]) {
  claim if x.size == 0 { value(x) == 0 }
  claim if x.size == 1 { value(x) == x[0] }
  claim if x.size == 2 { value(x) == x[0] + base() * x[1] }
}

pub proof fn one_more_word(x: [u64], at: Int) {
  require 0 <= at < x.size
  claim value(x[..at + 1]) == value(x[..at]) + weight(at) * x[at]
  claim weight(at + 1) == base() * weight(at)
}

// The same for a result and its two operands.
pub proof fn one_more_word_of_each(x: [u64], y: [u64], z: [u64], at: Int) {
  require 0 <= at < min(x.size, min(y.size, z.size))
  claim value(x[..at + 1]) == value(x[..at]) + weight(at) * x[at]
  claim value(y[..at + 1]) == value(y[..at]) + weight(at) * y[at]
  claim value(z[..at + 1]) == value(z[..at]) + weight(at) * z[at]
  claim weight(at + 1) == base() * weight(at)

  one_more_word(x, at)
  one_more_word(y, at)
  one_more_word(z, at)
}

pub proof fn zeros(x: [u64]) {
  claim (value(x) == 0) == every i in 0..x.size { x[i] == 0 }
  decreases x.size

  if x.size > 0 { zeros(x[1..]) }
}

pub proof fn ones(x: [u64]) {
  claim (value(x) == weight(x.size) - 1) == every i in 0..x.size { x[i] == u64.max_value() }
  decreases x.size

  if x.size > 0 { ones(x[1..]) }
}

// Whether x and y have the same lowest `size` words, in two's complement.
pub spec fn is_congruent(x: Int, y: Int, size: Int) -> Bool { (x - y) % weight(size) == 0 }

pub proof fn congruent_by(x: Int, y: Int, size: Int, times: Int) {
  require x == y + weight(size) * times
  claim is_congruent(x, y, size)
}

// Two numbers that fit in `size` words are equal if they're congruent.
pub proof fn congruent_and_small(x: Int, y: Int, size: Int) {
  require is_congruent(x, y, size), -weight(size) < x - y < weight(size)
  claim x == y
}

pub proof fn product_fits(a: [u64], b: [u64]) {
  claim 0 <= value(a) * value(b) < weight(a.size + b.size)

  fits(a)
  weights_multiply(a.size, b.size)
}

// An edit to the words from `from` up to `to` changes the whole by that much, in their place.
pub proof fn edit_within(before: [u64], after: [u64], from: Int, to: Int) {
  require 0 <= from <= to <= before.size, after.size == before.size
  require after[..from] == before[..from], after[to..] == before[to..]
  claim value(after) - value(before)
    == weight(from) * (value(after[from..to]) - value(before[from..to]))
  claim weight(to) == weight(from) * weight(to - from)

  split_at(before, to)
}

pub proof fn is_remainder(x: Int, y: Int, size: Int) {
  require is_congruent(x, y, size), 0 <= x < weight(size), y >= 0
  claim x == y % weight(size)
}

pub proof fn congruent_shifted(x: Int, y: Int, size: Int, shift: Int) {
  require is_congruent(x, y, size), size >= 0, shift >= 0
  claim is_congruent(x * weight(shift), y * weight(shift), size + shift)
}

// Drops the words below `start` from both sides of a congruence.
pub proof fn congruent_above(x: Int, rest: Int, y: Int, start: Int, size: Int) {
  require is_congruent(x * weight(start) + rest, y, start + size),
    rest >= 0,
    y >= 0,
    start >= 0,
    size >= 0
  claim is_congruent(x + rest / weight(start), y / weight(start), size)

  weights_multiply(start, size)
  times = (x * weight(start) + rest - y) / weight(start + size)
  quotient = x + rest / weight(start) - weight(size) * times
  division_is_unique(y, weight(start), quotient, rest % weight(start))
}

// Only one quotient leaves a remainder that's less than the divisor.
pub proof fn division_is_unique(x: Int, divisor: Int, quotient: Int, rest: Int) {
  require x == quotient * divisor + rest, 0 <= rest < divisor, x >= 0
  claim x / divisor == quotient, x % divisor == rest
}

// The size of `x` without the zeros at its top.
pub spec fn length(x: [u64]) -> Int {
  opaque

  claim 0 <= result <= x.size, result == 0 or x[result - 1] != 0
  claim every i in result..x.size { x[i] == 0 }
  decreases x.size

  if x.size == 0 or x[x.size - 1] != 0 { x.size } else { length(x[..x.size - 1]) }
}

// Zeros at the top can be cut off.
pub proof fn trimmed(x: [u64], size: Int) {
  require length(x) <= size <= x.size
  claim value(x[..size]) == value(x)
}

// Whether `x` is this number, or else is too short for it.
pub spec fn is_held(x: [u64], number: Int) -> Bool {
  value(x) == number or number >= weight(x.size)
}

// A number gains a lowest word, which is word `at` of `x` if that has one.
pub proof fn held_with_lowest(x: [u64], at: Int, above: Int, word: u64) {
  require at >= 0, is_held(x[min(at + 1, x.size)..], above), at >= x.size or x[at] == word
  claim is_held(x[min(at, x.size)..], base() * above + word)
}

// A quotient has at most one word more than the dividend's lead over the divisor.
pub proof fn division_fits(dividend: [u64], divisor: [u64]) {
  require divisor.size > 0, divisor[divisor.size - 1] != 0
  claim value(divisor) > 0
  claim value(dividend) / value(divisor) < weight(dividend.size - divisor.size + 1)

  one_more_word(divisor, divisor.size - 1)
  fits(dividend)
  size = max(dividend.size - divisor.size + 1, 0)
  weights_multiply(size, divisor.size - 1)
  mul_monotonic(weight(divisor.size - 1), value(divisor), weight(size))
}

// A quotient fits in `size` words just if the dividend's words above those are less than the
// divisor.
proof fn fits_if_less(dividend: [u64], divisor: Int, size: Int) {
  require 0 <= size <= dividend.size, divisor > 0
  claim (value(dividend) / divisor < weight(size)) == (value(dividend[size..]) < divisor)

  split_at(dividend, size)
  fits(dividend[..size])
}

// The same bound as `division_fits`, for operands with zeros at the top.
proof fn trimmed_division_fits(dividend: [u64], divisor: [u64], size: Int) {
  require length(divisor) > 0, size >= 0
  claim value(divisor) > 0
  claim if size > length(dividend) - length(divisor) {
    value(dividend) / value(divisor) < weight(size)
  }

  trimmed(dividend, length(dividend))
  division_fits(dividend[..length(dividend)], divisor[..length(divisor)])
}

// So a quotient needs as many words as the dividend's lead over the divisor, and one more unless
// the dividend's top words are less than the divisor.
pub proof fn fits_by_lengths(dividend: [u64], divisor: [u64], size: Int) {
  spec m = length(dividend)
  spec n = length(divisor)

  require n > 0, size >= 0

  claim value(divisor) > 0
  claim (value(dividend) / value(divisor) < weight(size))
    == (size > m - n or (size == m - n and value(dividend[size..m]) < value(divisor[..n])))

  trimmed_division_fits(dividend, divisor, size)
  if size <= m - n {
    trimmed(dividend, m)
    fits_if_less(dividend[..m], value(divisor), size)
    if size < m - n {
      fits(divisor[..n])
      split_at(dividend[size..m], n)
      zeros(dividend[size..m][n..])
    }
  }
}

pub proof fn quotient_grows(x: Int, y: Int, position: Int) {
  require 0 <= x <= y
  claim x / weight(position) <= y / weight(position)
}

// Two slices that make one number.
pub proof fn joined(low: [u64], high: [u64]) {
  claim value(low + high) == value(low) + weight(low.size) * value(high)
}

pub proof fn congruent_below(x: Int, y: Int, size: Int, fewer: Int) {
  require is_congruent(x, y, size), 0 <= fewer <= size
  claim is_congruent(x, y, fewer)

  weights_multiply(fewer, size - fewer)
}

// A number's top bit says whether it's in the upper half of its range.
pub proof fn top_bit(x: [u64]) {
  require x.size > 0
  claim (2 * x[x.size - 1] >= base()) == (2 * value(x) >= weight(x.size))
  claim value(x) < weight(x.size)
}

// Reads a number in two's complement.
pub spec fn signed_value(x: [u64]) -> Int {
  if 2 * value(x) >= weight(x.size) { value(x) - weight(x.size) } else { value(x) }
}

pub proof fn read_signed(x: [u64], number: Int) {
  require is_congruent(value(x), number, x.size), -weight(x.size) <= 2 * number < weight(x.size)
  claim signed_value(x) == number

  fits(x)
}

pub proof fn divide_twice(x: Int, first: Int, second: Int) {
  require x >= 0, first > 0, second > 0
  claim x / (first * second) == x / first / second
}

pub proof fn quotient_fits(x: Int, start: Int, size: Int) {
  require 0 <= x < weight(start + size), start >= 0, size >= 0
  claim x / weight(start) < weight(size)

  weights_multiply(start, size)
}

pub proof fn without_lowest(x: [u64]) {
  require x.size > 0
  claim value(x) == x[0] + base() * value(x[1..])
}

pub proof fn flipped(x: [u64], y: [u64]) {
  require x.size == y.size, every i in 0..x.size { x[i] == u64.max_value() - y[i] }
  claim value(x) + value(y) == weight(x.size) - 1
  decreases x.size

  if x.size > 0 { flipped(x[1..], y[1..]) }
}

pub proof fn cancel(x: Int, y: Int, factor: Int) {
  require factor > 0, x * factor <= y * factor
  claim x <= y
}

pub proof fn cancel_strictly(x: Int, y: Int, factor: Int) {
  require factor > 0, x * factor < y * factor
  claim x < y
}
