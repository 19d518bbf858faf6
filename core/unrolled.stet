// The schoolbook method for the commonest windows of short operands, with a copy for each size.
// Those have no loops, and keep most of their sums in registers.

import u128
import ./words { Tally, add_with_carry }

// Longer operands are multiplied faster in digits.
pub const longest_half = 16
pub const longest_middle = 12

// Adds the terms in `width` columns from `first` on to `total`, where `a` has `m` words and `b` has
// `n`. On entry, `total` has to be zero above the words that the first row reaches.
pub inline fn add_columns<m, n, first, width>(edit total: [u64; width], a: [u64], b: [u64]) {
  require n <= 16, a.size >= m, b.size >= n

  // The compiler wouldn't unroll a loop over this much code.
  add_four_rows<m, n, first, width, 0>(edit total, a, b)
  add_four_rows<m, n, first, width, 4>(edit total, a, b)
  add_four_rows<m, n, first, width, 8>(edit total, a, b)
  add_four_rows<m, n, first, width, 12>(edit total, a, b)
}

inline fn add_four_rows<m, n, first, width, j>(edit total: [u64; width], a: [u64], b: [u64]) {
  require a.size >= m, b.size >= n

  if j < n { add_row<m, first, width, j>(edit total, a, b[j]) }
  if j + 1 < n { add_row<m, first, width, j + 1>(edit total, a, b[j + 1]) }
  if j + 2 < n { add_row<m, first, width, j + 2>(edit total, a, b[j + 2]) }
  if j + 3 < n { add_row<m, first, width, j + 3>(edit total, a, b[j + 3]) }
}

// The processor has one carry flag, so a row is finished before it's added.
inline fn add_row<m, first, width, j>(edit total: [u64; width], a: [u64], y: u64) {
  require a.size >= m

  start = max(j - first, 0)
  end = min(j + m - first, width)
  var row = [u64(0); width], high: u64 = 0, carry: u64 = 0
  for c in start..end {
    term = u128.mul_wide(y, a[first + c - j])
    (row[c], carry) = add_with_carry(term.low, high, carry)
    high = term.high
  }

  if start < end < width { (row[end], _) = add_with_carry(high, 0, carry) }
  carry = 0
  for c in start..min(end + 1, width) {
    (total[c], carry) = add_with_carry(total[c], row[c], carry)
  }
}

// Sets `out` to the low half of the product of two operands that are as long as it is.
pub inline fn low_half(edit out: [u64], a: [u64], b: [u64], edit tally: Tally) {
  require 1 <= out.size <= longest_half, a.size == out.size, b.size == out.size

  _ = choose<1, 0, 1, longest_half>(edit out, a, b)
  tally.count(out.size * (out.size + 1) / 2)
}

// Sets `out` to the high half, but for carries from below two guard words. Returns the upper one.
pub inline fn high_half(edit out: [u64], a: [u64], b: [u64], edit tally: Tally) -> u64 {
  require 1 <= out.size <= longest_half, a.size == out.size, b.size == out.size

  tally.count(out.size * (out.size + 3) / 2 - 1)
  choose<1, 1, 1, longest_half>(edit out, a, b)
}

// Like `high_half`, for the middle third of a product whose `a` is twice as long.
pub inline fn middle_third(edit out: [u64], a: [u64], b: [u64], edit tally: Tally) -> u64 {
  require 1 <= out.size <= longest_middle, a.size == 2 * out.size, b.size == out.size

  tally.count(out.size * (out.size + 2) - 1)
  choose<2, 1, 1, longest_middle>(edit out, a, b)
}

// Finds the copy of `window` for out.size, among those from `least` to `most`.
fn choose<a_parts, part, least, most>(edit out: [u64], a: [u64], b: [u64]) -> u64 {
  require least <= out.size <= most, a.size == a_parts * out.size, b.size == out.size

  if least == most {
    window<a_parts * least, least, part * least>(edit out, a, b)
  } else if out.size <= (least + most) / 2 {
    choose<a_parts, part, least, (least + most) / 2>(edit out, a, b)
  } else {
    choose<a_parts, part, (least + most) / 2 + 1, most>(edit out, a, b)
  }
}

fn window<m, n, start>(edit out: [u64], a: [u64], b: [u64]) -> u64 {
  require out.size == n, a.size == m, b.size == n

  var total = [u64(0); n + min(start, 2)]
  add_columns<m, n, max(start - 2, 0), n + min(start, 2)>(edit total, a, b)
  for c in 0..n { out[c] = total[c + min(start, 2)] }
  if start > 2 { total[1] } else { 0 }
}
