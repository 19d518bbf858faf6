// What it means to estimate a band, and why the estimates of its pieces add up to one. None of this
// is compiled.
//
// Each piece is allowed to leave out as much as its terms below the band could come to. Every term
// is in just one piece, so the allowances add up to the whole band's, however it's split.

import ./columns { column_sum }
import ./numbers { base, is_congruent, value, weight }

// How far `x` is below the `size` words of `product` from `first` on, counting the words beneath
// those, and wrapping around at the top. A negative `first` shifts the product up.
spec fn shortfall(x: Int, size: Int, product: Int, first: Int) -> Int {
  opaque

  claim result >= 0
  claim is_congruent(x * weight(first) + result, product * weight(-first), max(first, 0) + size)

  limit = weight(max(first, 0) + size)
  rest = (product * weight(-first) - x * weight(first)) % limit
  if rest < 0 { rest + limit } else { rest }
}

// The most that the terms below column `first` can add up to, for operands of these sizes.
spec fn allowance(a_size: Int, b_size: Int, first: Int) -> Int {
  opaque

  claim result >= 0

  column_sum(all_ones(a_size), all_ones(b_size), 0, first)
}

// Whether `x` stands for `size` words of a * b from `first` on, but for what the columns below
// could carry. If the band reaches the product's top, it mustn't have wrapped around below zero.
pub spec fn is_estimate(x: Int, size: Int, a: [u64], b: [u64], first: Int) -> Bool {
  opaque

  product = value(a) * value(b)
  missing = shortfall(x, size, product, first)
  size >= 0
    and missing <= allowance(a.size, b.size, first)
    and (first + size < a.size + b.size or missing <= product)
}

spec fn all_ones(size: Int) -> [u64] {
  claim result.size == max(size, 0), every i in 0..size { result[i] == u64.max_value() }

  if size <= 0 { [] } else { all_ones(size - 1) + [u64.max_value()] }
}

proof fn parts_are_at_most_ones(x: [u64], from: Int, count: Int) {
  claim columns.part(x, from, count) <= columns.part(all_ones(x.size), from, count)
  decreases count

  if count > 0 { parts_are_at_most_ones(x, from + 1, count - 1) }
}

proof fn terms_below_are_allowed(a: [u64], b: [u64], first: Int) {
  claim column_sum(a, b, 0, first) <= allowance(a.size, b.size, first)
  decreases b.size

  if b.size > 0 {
    last = b.size - 1
    terms_below_are_allowed(a, b[..last], first)
    unfold allowance(a.size, last, first)
    prove all_ones(b.size)[..last] == all_ones(last)
    parts_are_at_most_ones(a, -last, first)
  }
}

// The columns below a band carry less than B times the shorter operand's size into it.
proof fn allowance_is_small(a_size: Int, b_size: Int, first: Int) {
  require a_size >= 0, b_size >= 0
  claim allowance(a_size, b_size, first) <= min(a_size, b_size) * (base() - 1) * (weight(first) - 1)
  claim if first <= 0 { allowance(a_size, b_size, first) == 0 }

  columns.sum_is_bounded(all_ones(b_size), all_ones(a_size), 0, first)
  columns.operands_swap(all_ones(a_size), all_ones(b_size), 0, first)
}

proof fn allowances_add_up(a_size: Int, b_size: Int, at: Int, first: Int) {
  require 0 <= at <= a_size
  claim allowance(a_size, b_size, first)
    == allowance(at, b_size, first) + weight(at) * allowance(a_size - at, b_size, first - at)

  (a, b) = (all_ones(a_size), all_ones(b_size))
  columns.split_a(a, b, at, 0, first)
  columns.shifted_up(a[at..], b, at, first)
}

// One term in the column beneath the band is enough to allow for half of a word.
proof fn allowance_is_large(a_size: Int, b_size: Int, first: Int) {
  require 0 < first <= min(a_size, b_size)
  claim 2 * allowance(a_size, b_size, first) >= base() * weight(first)

  (a, b) = (all_ones(a_size), all_ones(b_size))
  columns.first_row(a, b, 0, first)
  columns.part_is_slice(a, 0, first, 0, first)
  numbers.ones(a[..first])
}

// An estimate can be shown by naming what it leaves out.
proof fn estimate_by(x: Int, size: Int, a: [u64], b: [u64], first: Int, missing: Int) {
  require size >= 0, 0 <= missing <= allowance(a.size, b.size, first)
  require first + size < a.size + b.size or missing <= value(a) * value(b)
  require is_congruent(
    x * weight(first) + missing,
    value(a) * value(b) * weight(-first),
    max(first, 0) + size,
  )
  claim is_estimate(x, size, a, b, first)
}

// The columns' own sum is an estimate.
pub proof fn sum_is_estimate(size: Int, a: [u64], b: [u64], first: Int) {
  require size >= 0
  claim is_estimate(column_sum(a, b, first, size), size, a, b, first)

  sum = column_sum(a, b, first, size)
  more = a.size + b.size + max(-first, 0)
  columns.split_columns(a, b, first, size, more)
  if first >= 0 {
    columns.whole_product(a, b, first + size + more)
    columns.split_columns(a, b, 0, first, size + more)
    terms_below_are_allowed(a, b, first)
    numbers.weights_multiply(first, size)
    missing = column_sum(a, b, 0, first)
    estimate_by(sum, size, a, b, first, missing)
  } else {
    columns.shifted_up(a, b, -first, size + more)
    columns.whole_product(a, b, first + size + more)
    estimate_by(sum, size, a, b, first, 0)
  }
}

// Zero is an estimate of a band that has no terms.
pub proof fn empty_band(size: Int, a: [u64], b: [u64], first: Int) {
  require size >= 0
  claim if a.size == 0
      or b.size == 0
      or size == 0
      or first + size <= 0
      or first > a.size + b.size - 2 {
    is_estimate(0, size, a, b, first)
  }

  if a.size == 0 or b.size == 0 or size == 0 or first + size <= 0 or first > a.size + b.size - 2 {
    columns.no_terms(a, b, first, size)
    sum_is_estimate(size, a, b, first)
  }
}

// So are the product's own words.
pub proof fn words_are_estimate(product: [u64], a: [u64], b: [u64], first: Int, end: Int) {
  require 0 <= first <= end <= product.size
  claim if value(product) == value(a) * value(b) {
    is_estimate(value(product[first..end]), end - first, a, b, first)
  }

  if value(product) != value(a) * value(b) { return }
  x = value(product[first..end])
  missing = value(product[..first])
  numbers.split_at(product, end)
  numbers.split_slice(product, 0, first, end)
  numbers.fits(product[..first])
  more = a.size + b.size
  columns.whole_product(a, b, first + more)
  columns.split_columns(a, b, 0, first, more)
  terms_below_are_allowed(a, b, first)
  estimate_by(x, end - first, a, b, first, missing)
}

// What's carried out of an estimate's top doesn't matter.
pub proof fn same_words(x: Int, y: Int, size: Int, a: [u64], b: [u64], first: Int) {
  require is_congruent(x, y, size)
  claim if is_estimate(x, size, a, b, first) { is_estimate(y, size, a, b, first) }

  if not is_estimate(x, size, a, b, first) { return }
  numbers.congruent_shifted(x, y, size, max(first, 0))
  estimate_by(y, size, a, b, first, shortfall(x, size, value(a) * value(b), first))
}

pub proof fn operands_swap(x: Int, size: Int, a: [u64], b: [u64], first: Int) {
  claim is_estimate(x, size, a, b, first) == is_estimate(x, size, b, a, first)

  columns.operands_swap(all_ones(a.size), all_ones(b.size), 0, first)
}

// Restates a piece's shortfall in the units of a product that starts `at` words lower.
proof fn moved_up(x: Int, size: Int, product: Int, first: Int, at: Int, missing: Int) {
  require size >= 0, at >= 0, missing == 0 or first > at
  require is_congruent(
    x * weight(first - at) + missing,
    product * weight(at - first),
    max(first - at, 0) + size,
  )
  claim is_congruent(
    x * weight(first) + missing * weight(at),
    product * weight(at) * weight(-first),
    max(first, 0) + size,
  )

  if first > at {
    numbers.weights_multiply(first - at, at)
    numbers.congruent_shifted(x * weight(first - at) + missing, product, first - at + size, at)
  } else if first >= 0 {
    numbers.weights_multiply(at - first, first)
    numbers.congruent_shifted(x, product * weight(at - first), size, first)
  } else {
    numbers.weights_multiply(at, -first)
  }
}

// The estimates for two pieces of `a` add up to one for all of it.
pub proof fn join_a(x: Int, y: Int, size: Int, a: [u64], b: [u64], at: Int, first: Int) {
  require 0 <= at <= a.size
  claim if is_estimate(x, size, a[..at], b, first)
      and is_estimate(y, size, a[at..], b, first - at) {
    is_estimate(x + y, size, a, b, first)
  }

  if not (is_estimate(x, size, a[..at], b, first)
      and is_estimate(y, size, a[at..], b, first - at)) {
    return
  }

  unfold is_estimate(x, size, a[..at], b, first)
  unfold is_estimate(y, size, a[at..], b, first - at)
  (low, high) = (value(a[..at]) * value(b), value(a[at..]) * value(b))
  (low_missing, high_missing) =
    (shortfall(x, size, low, first), shortfall(y, size, high, first - at))
  numbers.split_at(a, at)
  allowances_add_up(a.size, b.size, at, first)
  allowance_is_small(a.size - at, b.size, first - at)
  moved_up(y, size, high, first, at, high_missing)
  estimate_by(x + y, size, a, b, first, low_missing + high_missing * weight(at))
}

pub proof fn join_b(x: Int, y: Int, size: Int, a: [u64], b: [u64], at: Int, first: Int) {
  require 0 <= at <= b.size
  claim if is_estimate(x, size, a, b[..at], first)
      and is_estimate(y, size, a, b[at..], first - at) {
    is_estimate(x + y, size, a, b, first)
  }

  operands_swap(x, size, a, b[..at], first)
  join_a(x, y, size, b, a, at, first)
}

// An estimate of just the product's words in a band, put in its place, is one of the whole band.
proof fn placed(words: [u64], size: Int, a: [u64], b: [u64], first: Int) {
  spec start = max(first, 0)

  require size >= 0, words.size == min(first + size, a.size + b.size) - start

  claim if is_estimate(value(words), words.size, a, b, start) {
    is_estimate(value(words) * weight(start - first), size, a, b, first)
  }

  x = value(words)
  if not is_estimate(x, words.size, a, b, start) { return }
  unfold is_estimate(x, words.size, a, b, start)
  product = value(a) * value(b)
  missing = shortfall(x, words.size, product, start)
  allowance_is_small(a.size, b.size, start)
  if start + words.size == a.size + b.size {
    numbers.product_fits(a, b)
    numbers.fits(words)
    numbers.weights_multiply(start, words.size)
    numbers.congruent_and_small(x * weight(start), product - missing, start + words.size)
  } else if first < 0 {
    numbers.congruent_shifted(x, product, words.size, -first)
  }

  estimate_by(x * weight(start - first), size, a, b, first, missing)
}

// How many units an estimate is below the product's own words.
pub spec fn units_short(x: Int, size: Int, a: [u64], b: [u64], first: Int) -> Int {
  opaque

  claim result >= 0

  shortfall(x, size, value(a) * value(b), first) / weight(first)
}

// What callers can do with an estimate.
pub proof fn error_is_small(x: Int, size: Int, a: [u64], b: [u64], first: Int) {
  spec error = units_short(x, size, a, b, first)
  spec exact = value(a) * value(b) / weight(first)

  require first >= 0

  claim if is_estimate(x, size, a, b, first) {
    is_congruent(x + error, exact, size)
      and error <= min(a.size, b.size) * (base() - 1)
      and (first > 0 or error == 0)
      and (first + size < a.size + b.size or error <= exact)
  }

  if not is_estimate(x, size, a, b, first) { return }
  unfold units_short(x, size, a, b, first)
  allowance_is_small(a.size, b.size, first)
  product = value(a) * value(b)
  missing = shortfall(x, size, product, first)
  numbers.congruent_above(x, missing, product, first, size)
  numbers.quotient_grows(missing, min(a.size, b.size) * (base() - 1) * weight(first), first)
  if missing <= product { numbers.quotient_grows(missing, product, first) }
}

// An estimate from the first column on is exact.
pub proof fn lowest_words(words: [u64], a: [u64], b: [u64]) {
  claim if is_estimate(value(words), words.size, a, b, 0) {
    value(words) == value(a) * value(b) % weight(words.size)
      and (words.size < a.size + b.size or value(words) == value(a) * value(b))
  }

  if not is_estimate(value(words), words.size, a, b, 0) { return }
  error_is_small(value(words), words.size, a, b, 0)
  numbers.fits(words)
  numbers.product_fits(a, b)
  numbers.is_remainder(value(words), value(a) * value(b), words.size)
  if words.size >= a.size + b.size { numbers.weight_grows(a.size + b.size, words.size) }
}

// What the methods in floats promise: the words from `first` on, too low by less than 2^63 in all,
// or exact if `first` is 0. At the product's top, they don't wrap around below zero.
pub spec fn is_close(words: [u64], a: [u64], b: [u64], first: Int) -> Bool {
  opaque

  product = value(a) * value(b)
  missing = shortfall(value(words), words.size, product, first)
  (missing == 0 or (first > 0 and 2 * missing <= base() * weight(first)))
    and (first + words.size < a.size + b.size or missing <= product)
}

pub proof fn close_is_estimate(words: [u64], a: [u64], b: [u64], first: Int) {
  require 0 <= first <= min(a.size, b.size)
  claim if is_close(words, a, b, first) { is_estimate(value(words), words.size, a, b, first) }

  if first > 0 { allowance_is_large(a.size, b.size, first) }
}

// Adding the estimate of just the product's words, in their place, adds one of the whole band.
pub proof fn added(
  before: [u64],
  after: [u64],
  words: [u64],
  carry: Int,
  a: [u64],
  b: [u64],
  first: Int,
) {
  spec at = max(-first, 0)

  require after.size == before.size, at <= after.size, after[..at] == before[..at]
  require words.size == min(first + after.size, a.size + b.size) - max(first, 0)
  require value(after[at..]) + weight(after.size - at) * carry == value(before[at..]) + value(words)

  claim if is_estimate(value(words), words.size, a, b, max(first, 0)) {
    is_estimate(value(after) - value(before), after.size, a, b, first)
  }

  placed(words, after.size, a, b, first)
  numbers.edit_within(before, after, at, after.size)
  same_words(value(words) * weight(at), value(after) - value(before), after.size, a, b, first)
}

// A band that starts beneath the product has zeros there.
pub proof fn shifted_up(words: [u64], a: [u64], b: [u64], first: Int) {
  spec skipped = min(max(-first, 0), words.size)

  require every i in 0..skipped { words[i] == 0 }

  claim if is_estimate(value(words[skipped..]), words.size - skipped, a, b, max(first, 0)) {
    is_estimate(value(words), words.size, a, b, first)
  }

  x = value(words[skipped..])
  if first >= 0 or not is_estimate(x, words.size - skipped, a, b, 0) { return }
  numbers.split_at(words, skipped)
  numbers.zeros(words[..skipped])
  empty_band(words.size, a, b, first)
  if skipped < words.size {
    error_is_small(x, words.size - skipped, a, b, 0)
    numbers.congruent_shifted(x, value(a) * value(b), words.size - skipped, skipped)
    estimate_by(value(words), words.size, a, b, first, 0)
  }
}

// Words that have no terms in the band can be dropped from both ends of `a`.
proof fn trim_a(x: Int, size: Int, a: [u64], b: [u64], from: Int, to: Int, first: Int) {
  require size >= 0, 0 <= from <= to <= a.size
  require from == 0 or first > from + b.size - 2, to == a.size or first + size <= to
  claim if is_estimate(x, size, a[from..to], b, first - from) { is_estimate(x, size, a, b, first) }

  empty_band(size, a[..to][..from], b, first)
  join_a(0, x, size, a[..to], b, from, first)
  join_a(x, 0, size, a, b, to, first)
}

// The same for both operands, and for the band's words past the top of what's left.
pub proof fn trimmed(words: [u64], a: [u64], b: [u64], first: Int) {
  spec size = words.size
  spec (a_end, b_end) = (min(a.size, first + size), min(b.size, first + size))
  spec (a_start, b_start) = (max(0, first - (b_end - 1)), max(0, first - (a_end - 1)))
  spec (x, y) = (a[a_start..a_end], b[b_start..b_end])
  spec width = min(size, a_end + b_end - first)

  require 0 <= first <= a_end + b_end - 2,
    a_end > 0,
    b_end > 0,
    every i in width..size { words[i] == 0 }

  claim if is_estimate(value(words[..width]), width, x, y, first - a_start - b_start) {
    is_estimate(value(words), size, a, b, first)
  }

  numbers.split_at(words, width)
  numbers.zeros(words[width..])
  placed(words[..width], size, x, y, first - a_start - b_start)
  operands_swap(value(words), size, x, y, first - a_start - b_start)
  trim_a(value(words), size, b[..b_end], x, b_start, b_end, first - a_start)
  trim_a(value(words), size, a, b[..b_end], a_start, a_end, first)
  empty_band(size, a, b[b_end..], first - b_end)
  join_b(value(words), 0, size, a, b, b_end, first)
}

// Mulders' pieces: the rectangle above a[..m] and b[..n], and a strip along each of its lower
// edges.
pub proof fn join_below(
  rectangle: Int,
  by_a: Int,
  by_b: Int,
  size: Int,
  a: [u64],
  b: [u64],
  m: Int,
  n: Int,
  first: Int,
) {
  require 0 <= m <= a.size, 0 <= n <= b.size
  claim if is_estimate(rectangle, size, a[m..], b[n..], first - m - n)
      and is_estimate(by_a, size, a[..m], b, first)
      and is_estimate(by_b, size, a[m..], b[..n], first - m) {
    is_estimate(rectangle + by_a + by_b, size, a, b, first)
  }

  join_b(by_b, rectangle, size, a[m..], b, n, first - m)
  join_a(by_a, by_b + rectangle, size, a, b, m, first)
}

// The same for the rectangle of a[..m] and b[..n], and a strip along each of its upper edges.
pub proof fn join_above(
  rectangle: Int,
  by_a: Int,
  by_b: Int,
  size: Int,
  a: [u64],
  b: [u64],
  m: Int,
  n: Int,
  first: Int,
) {
  require 0 <= m <= a.size, 0 <= n <= b.size
  claim if is_estimate(rectangle, size, a[..m], b[..n], first)
      and is_estimate(by_a, size, a[m..], b, first - m)
      and is_estimate(by_b, size, a[..m], b[n..], first - n) {
    is_estimate(rectangle + by_a + by_b, size, a, b, first)
  }

  join_b(rectangle, by_b, size, a[..m], b, n, first)
  join_a(rectangle + by_b, by_a, size, a, b, m, first)
}

// The columns' sum is an estimate without the words that it carries past the band.
pub proof fn summed(words: [u64], overflow: Int, a: [u64], b: [u64], first: Int) {
  spec sum = column_sum(a, b, first, words.size)
  claim if value(words) + weight(words.size) * overflow == sum {
    is_estimate(value(words), words.size, a, b, first)
  }

  if value(words) + weight(words.size) * overflow != sum { return }
  sum_is_estimate(words.size, a, b, first)
  same_words(sum, value(words), words.size, a, b, first)
}
