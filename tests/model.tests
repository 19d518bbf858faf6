// Slow, plain versions of the package's arithmetic, and operands that are hard on carries. Nothing
// here calls the package.

import big { Nat }
import random { Rng }

pub const ones: u64 = 0xffff_ffff_ffff_ffff

// What tests leave in an output or in scratch space before a call.
pub const junk: u64 = 0xdead_beef_dead_beef

// The sum of the terms in `count` columns from `first` on, with the two words that it carries.
pub fn column_sum(a: [u64], b: [u64], first: Int, count: Size) -> List<u64> {
  var sums = List.filled(count + 2, i128(0))
  for i, x in a {
    for j in max(0, first - i)..min(b.size, first + count - i) {
      sums[i + j - first] += x *% b[j]
      sums[i + j - first + 1] += x.mul_high(b[j])
    }
  }

  var words = List<u64>(), carry: i128 = 0
  for sum in sums {
    words.push(u64.wrap(carry + sum))
    carry = (carry + sum) >> 64
  }

  words
}

pub fn product(a: [u64], b: [u64]) -> List<u64> {
  copy column_sum(a, b, 0, a.size + b.size)[..a.size + b.size]
}

// A number has zeros above its last word.
pub fn words_of(number: [u64], start: Size, count: Size) -> List<u64> {
  List.filled_by(count, i => if start + i < number.size { number[start + i] } else { 0 })
}

// What has to be added to `estimate` to make `exact`, if carries out of the top are dropped.
pub fn shortfall(estimate: [u64], exact: [u64]) -> Nat {
  difference = Nat.from_limbs(exact + [1]).checked_sub(Nat.from_limbs(estimate))
  (difference else panic("the estimate is too long")).low_bits(64 * exact.size)
}

// An operand's size, which is large enough for several levels of splitting.
pub type Length = Int where 0 <= it <= 260

pub type Pattern = noise | all_ones | extremes | runs | sparse

pub fn operand(edit rng: Rng, pattern: Pattern, size: Size) -> List<u64> {
  var words = List<u64>(), run: u64 = 0
  for _ in 0..size {
    if rng.below(12) == 0 { run = ~run }
    words.push(match pattern {
      :noise => rng.next()
      :all_ones => ones
      :extremes => [0, 1, 2, ones, ones - 1, u64(1) << 63, ones >> 1][rng.below(7)]
      :runs => if rng.below(16) == 0 { rng.next() } else { run }
      :sparse => if rng.below(size) < 2 { [1, ones, rng.next()][rng.below(3)] } else { 0 }
    })
  }

  words
}
