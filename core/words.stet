// Addition and subtraction of long numbers. Here, as in the whole package, a number is a slice of
// 64-bit words with the lowest first, and B is 2^64.

import u128 { U128 }

// Counts word multiplications where they're made.
pub data Tally { multiplications: i128 = 0 }

// Returns the low and high words of x * y + c + d, which always fits in two.
pub inline fn mul_add(x: u64, y: u64, c: u64, d: u64) -> (u64, u64) {
  sum = u128.mul_wide(x, y).wrapping_add(U128 { low: c }).wrapping_add(U128 { low: d })
  (sum.low, sum.high)
}

pub inline fn accumulate(edit total: U128, word: u64) {
  total = total.wrapping_add(U128 { low: word })
}
