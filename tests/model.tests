// Slow, plain versions of the package's arithmetic, and operands that are hard on carries. Nothing
// here calls the package.

import big { Nat }
import random { Rng }

pub const ones: u64 = 0xffff_ffff_ffff_ffff

// What tests leave in an output or in scratch space before a call.
pub const junk: u64 = 0xdead_beef_dead_beef

// The sum of the terms in `count` columns from `first` on, with the two words that it carries.
pub fn column_sum(a: [u64], b: [u64], first: Int, count: Size) -> List<u64> {
  var sums = List.filled(count + 2, i128(0))
  for i, x in a {
    for j in max(0, first - i)..min(b.size, first + count - i) {
      sums[i + j - first] += x *% b[j]
      sums[i + j - first + 1] += x.mul_high(b[j])
    }
  }

  var words = List<u64>(), carry: i128 = 0
  for sum in sums {
    words.push(u64.wrap(carry + sum))
    carry = (carry + sum) >> 64
  }

  words
}

pub fn product(a: [u64], b: [u64]) -> List<u64> {
  copy column_sum(a, b, 0, a.size + b.size)[..a.size + b.size]
}

pub fn reciprocal(divisor: [u64], size: Size) -> List<u64> {
  dividend = Nat.from_limbs(List.filled(divisor.size + size - 1, ones))
  division = dividend.long_div_rem(Nat.from_limbs(divisor)) else panic("the divisor is zero")
  expect division.quotient.limbs.size <= size
  words_of(division.quotient.limbs, 0, size)
}

// A number has zeros above its last word.
pub fn words_of(number: [u64], start: Size, count: Size) -> List<u64> {
  List.filled_by(count, i => if start + i < number.size { number[start + i] } else { 0 })
}

pub fn zeros(count: Size) -> List<u64> { List.filled(count, 0) }

pub fn held_in(width: Size, number: [u64]) -> List<u64> {
  require number.size <= width

  words_of(number, 0, width)
}

pub fn less_one(x: [u64]) -> List<u64> {
  less = Nat.from_limbs(x).checked_sub(Nat.from_u64(1)) else panic("it's zero")
  words_of(less.limbs, 0, x.size)
}

// What has to be added to `estimate` to make `exact`, if carries out of the top are dropped.
pub fn shortfall(estimate: [u64], exact: [u64]) -> Nat {
  difference = Nat.from_limbs(exact + [1]).checked_sub(Nat.from_limbs(estimate))
  (difference else panic("the estimate is too long")).low_bits(64 * exact.size)
}

// Whether `estimate` is no more than `exact`, and at most `error` less, as plain numbers.
pub fn is_within(estimate: [u64], exact: [u64], error: Size) -> Bool {
  difference = Nat.from_limbs(exact).checked_sub(Nat.from_limbs(estimate)) else return false
  difference.compare(Nat.from_u64(u64(error))) <= 0
}

// An operand's size, which is large enough for several levels of splitting.
pub type Length = Int where 0 <= it <= 260

pub type Pattern = noise | all_ones | extremes | runs | sparse

pub fn operand(edit rng: Rng, pattern: Pattern, size: Size) -> List<u64> {
  var words = List<u64>(), run: u64 = 0
  for _ in 0..size {
    if rng.below(12) == 0 { run = ~run }
    words.push(match pattern {
      :noise => rng.next()
      :all_ones => ones
      :extremes => [0, 1, 2, ones, ones - 1, u64(1) << 63, ones >> 1][rng.below(7)]
      :runs => if rng.below(16) == 0 { rng.next() } else { run }
      :sparse => if rng.below(size) < 2 { [1, ones, rng.next()][rng.below(3)] } else { 0 }
    })
  }

  words
}

pub fn odd_operand(edit rng: Rng, size: Size) -> List<u64> {
  var words = operand(edit rng, :noise, size)
  words[0] |= 1
  words
}

// A factor that looks random, but whose product with `b` has `filler` in each word from `from` up
// to `to`. It's found a word at a time, by dividing from the low end, so b[0] has to be odd.
pub fn factor_with_run(
  edit rng: Rng,
  b: [u64],
  size: Size,
  from: Size,
  to: Size,
  filler: u64,
) -> List<u64> {
  require to <= size, b.size > 0, b[0] % 2 == 1

  var inverse = b[0]
  for _ in 0..5 { inverse = inverse *% (2 -% b[0] *% inverse) }

  var a = operand(edit rng, :noise, size)
  var so_far = Nat.from_limbs(a).mul(Nat.from_limbs(b))
  for i in from..to {
    word = a[i] +% (filler -% so_far.low_limbs(i + 1)[i]) *% inverse
    row = Nat.from_limbs(b).shl(64 * i)
    so_far = so_far.add(row.mul(Nat.from_u64(word))).checked_sub(row.mul(Nat.from_u64(a[i])))
      else panic("the product has this row in it")
    a[i] = word
  }

  expect product(a, b)[from..to].all(word => word == filler)
  a
}

// An operand whose top word isn't zero, and may have any number of bits.
pub fn divisor(edit rng: Rng, pattern: Pattern, size: Size) -> List<u64> {
  var words = operand(edit rng, pattern, size)
  shift = [0, 63, rng.below(64)][rng.below(3)]
  words[size - 1] = (words[size - 1] | (u64(1) << 63)) >> shift
  words
}

pub data Division { quotient: List<u64>, remainder: List<u64> }

// Each has as many words as the package gives it.
pub fn division(dividend: [u64], by: [u64]) -> Division {
  exact = Nat.from_limbs(dividend).long_div_rem(Nat.from_limbs(by)) else panic("it's by zero")
  size = if dividend.size < by.size { 0 } else { dividend.size - by.size + 1 }
  expect exact.quotient.limbs.size <= size
  Division {
    quotient: words_of(exact.quotient.limbs, 0, size),
    remainder: words_of(exact.remainder.limbs, 0, by.size),
  }
}

// Dividends of `size` words that are at or near a multiple of `by`, and so are close calls.
pub fn near_multiples(edit rng: Rng, pattern: Pattern, size: Size, by: [u64]) -> List<List<u64>> {
  (d, one) = (Nat.from_limbs(by), Nat.from_u64(1))
  multiple = d.mul(Nat.from_limbs(division(operand(edit rng, pattern, size), by).quotient))

  // This is a little too small to show in a guess's guard bits, or a little too large.
  offset = d.shr(rng.between(56, 68))
  [
    multiple,
    multiple.add(one),
    multiple.add(offset),
    multiple.checked_sub(one) else one,
    multiple.checked_sub(offset) else one,
  ].map(dividend => words_of(dividend.limbs, 0, size))
}
