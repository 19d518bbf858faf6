// The schoolbook method for the commonest windows of short operands, with a copy for each size.
// Those have no loops, and keep most of their sums in registers.

import ../lemmas/columns { below, column_sum }
import ../lemmas/numbers { base, is_congruent, value, weight }
import ../words { Tally }

// Longer operands are multiplied faster in digits.
pub const longest_half = 16
pub const longest_middle = 12

// Adds the terms in `width` columns from `first` on to `total`, where `a` has `m` words and `b` has
// `n`. On entry, `total` has to be zero above the words that the first row reaches.
pub inline fn add_columns<m, n, first, width>(edit total: [u64; width], a: [u64], b: [u64]) {
  require n <= 16, a.size >= m, b.size >= n
  proved require has_room(total, m - first)
  claim is_congruent(
    value(total),
    value(old total) + column_sum(a[..m], b[..n], first, width),
    width,
  )

  // The compiler wouldn't unroll a loop over this much code.
  add_four_rows<m, n, first, width, 0>(edit total, a, b)
  add_four_rows<m, n, first, width, 4>(edit total, a, b)
  add_four_rows<m, n, first, width, 8>(edit total, a, b)
  add_four_rows<m, n, first, width, 12>(edit total, a, b)
}

// Whether a row that ends below word `end` carries no further than that word, or than the top.
spec fn has_room(total: [u64], end: Int) -> Bool {
  end + 1 >= total.size or value(total) < weight(end)
}

inline fn add_four_rows<m, n, first, width, j>(edit total: [u64; width], a: [u64], b: [u64]) {
  require a.size >= m, b.size >= n
  spec added = column_sum(a[..m], below(b[..n], j + 4), first, width)
    - column_sum(a[..m], below(b[..n], j), first, width)
  proved require has_room(total, min(j, n) + m - first)
  claim has_room(total, min(j + 4, n) + m - first)
  claim is_congruent(value(total), value(old total) + added, width)

  if j < n { add_row<m, first, width, j>(edit total, a, b[j]) }
  if j + 1 < n { add_row<m, first, width, j + 1>(edit total, a, b[j + 1]) }
  if j + 2 < n { add_row<m, first, width, j + 2>(edit total, a, b[j + 2]) }
  if j + 3 < n { add_row<m, first, width, j + 3>(edit total, a, b[j + 3]) }
  proof {
    columns.one_more_row(a[..m], b[..n], j, first, width)
    columns.one_more_row(a[..m], b[..n], j + 1, first, width)
    columns.one_more_row(a[..m], b[..n], j + 2, first, width)
    columns.one_more_row(a[..m], b[..n], j + 3, first, width)
  }
}

// The processor has one carry flag, so a row is finished before it's added.
inline fn add_row<m, first, width, j>(edit total: [u64; width], a: [u64], y: u64) {
  require a.size >= m
  proved require has_room(total, j + m - first)
  claim has_room(total, j + 1 + m - first)
  claim is_congruent(
    value(total),
    value(old total) + y * columns.part(a[..m], first - j, width),
    width,
  )

  var row = [u64(0); width]
  add_terms(edit total, edit row, a[..m], y, first - j)
}

// Adds y times the words of `a` from `from` on, which are first put in `row`.
inline fn add_terms(edit total: [u64], edit row: [u64], a: [u64], y: u64, from: Int) {
  require row.size == total.size > 0, -total.size < from < a.size, a.size > 0
  proved require has_room(total, a.size - from)
  claim has_room(total, a.size - from + 1)
  claim is_congruent(
    value(total),
    value(old total) + y * columns.part(a, from, total.size),
    total.size,
  )

  start = max(-from, 0)
  end = min(a.size - from, total.size)
  top = min(end + 1, total.size)
  high = words.set_product(edit row[start..end], a[from + start..from + end], y, 0)
  if end < total.size { row[end] = high }
  _carry = words.add_as_long(edit total[start..top], row[start..top])
  proof {
    addend = y * columns.part(a, from, total.size)
    columns.part_is_slice(a, from, total.size, start, end)
    numbers.edit_within(old total, total, start, top)
    numbers.weights_multiply(start, end - start)
    numbers.split_slice(row, start, end, top)
    numbers.short_values(row[end..top])
    dropped = _carry + if end < total.size { 0 } else { high }
    prove value(total) + weight(top) * dropped == value(old total) + addend
    if top < total.size {
      numbers.fits(a[from + start..from + end])
      prove addend <= (base() - 1) * weight(end)
      prove dropped == 0
    }
  }
}

// Whether `out` is the top of the sum of the columns from two below `start` on. If any columns are
// left out, `upper_guard` has to be the word beneath it.
pub spec fn is_window(out: [u64], upper_guard: u64, a: [u64], b: [u64], start: Int) -> Bool {
  opaque

  guards = min(start, 2)
  sum = column_sum(a, b, start - guards, guards + out.size) % weight(guards + out.size)
  value(out) == sum / weight(guards)
    and upper_guard == if start > 2 { sum / base() % base() } else { 0 }
}

// Sets `out` to the low half of the product of two operands that are as long as it is.
pub inline fn low_half(edit out: [u64], a: [u64], b: [u64], edit tally: Tally) {
  require 1 <= out.size <= longest_half, a.size == out.size, b.size == out.size
  claim is_congruent(value(out), column_sum(a, b, 0, out.size), out.size)

  _guard = choose<1, 0, 1, longest_half>(edit out, a, b)
  tally.count(out.size * (out.size + 1) / 2)
}

// Sets `out` to the high half, but for carries from below two guard words. Returns the upper one.
pub inline fn high_half(edit out: [u64], a: [u64], b: [u64], edit tally: Tally) -> u64 {
  require 1 <= out.size <= longest_half, a.size == out.size, b.size == out.size
  claim is_window(out, result, a, b, out.size)

  tally.count(out.size * (out.size + 3) / 2 - 1)
  choose<1, 1, 1, longest_half>(edit out, a, b)
}

// Like `high_half`, for the middle third of a product whose `a` is twice as long.
pub inline fn middle_third(edit out: [u64], a: [u64], b: [u64], edit tally: Tally) -> u64 {
  require 1 <= out.size <= longest_middle, a.size == 2 * out.size, b.size == out.size
  claim is_window(out, result, a, b, out.size)

  tally.count(out.size * (out.size + 2) - 1)
  choose<2, 1, 1, longest_middle>(edit out, a, b)
}

// Finds the copy of `window` for out.size, among those from `least` to `most`.
fn choose<a_parts, part, least, most>(edit out: [u64], a: [u64], b: [u64]) -> u64 {
  require least <= out.size <= most, a.size == a_parts * out.size, b.size == out.size
  claim is_window(out, result, a, b, part * out.size)

  if least == most {
    window<a_parts * least, least, part * least>(edit out, a, b)
  } else if out.size <= (least + most) / 2 {
    choose<a_parts, part, least, (least + most) / 2>(edit out, a, b)
  } else {
    choose<a_parts, part, (least + most) / 2 + 1, most>(edit out, a, b)
  }
}

fn window<m, n, start>(edit out: [u64], a: [u64], b: [u64]) -> u64 {
  require out.size == n, a.size == m, b.size == n
  claim is_window(out, result, a, b, start)

  var total = [u64(0); n + min(start, 2)]
  proof numbers.zeros(total)
  add_columns<m, n, max(start - 2, 0), n + min(start, 2)>(edit total, a, b)
  for c in 0..n { out[c] = total[c + min(start, 2)] }
  proof top_is_window(out, total, a, b, start)
  if start > 2 { total[1] } else { 0 }
}

proof fn top_is_window(out: [u64], total: [u64], a: [u64], b: [u64], start: Int) {
  spec guards = min(start, 2)

  require start >= 0,
    total.size == guards + out.size,
    every c in 0..out.size { out[c] == total[c + guards] }
  require is_congruent(value(total), column_sum(a, b, start - guards, total.size), total.size)

  claim is_window(out, if start > 2 { total[1] } else { 0 }, a, b, start)

  prove out == total[guards..]
  numbers.split_at(total, guards)
  numbers.fits(total[..guards])
  numbers.fits(total)
  prove column_sum(a, b, start - guards, total.size) % weight(total.size) == value(total)
  if start > 2 {
    numbers.short_values(total[..2])
    numbers.first_weights()
  }
}
