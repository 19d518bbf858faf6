// What a band of a product's columns adds up to, and how that sum splits. None of this is compiled.

import ./numbers { base, value, weight }

// A number has zeros on both sides of its words.
spec fn word(x: [u64], at: Int) -> Int {
  if 0 <= at < x.size { x[at] } else { 0 }
}

// The number that's made of `count` words from `from` on.
pub spec fn part(x: [u64], from: Int, count: Int) -> Int {
  opaque

  claim 0 <= result < weight(count)
  decreases count

  if count <= 0 { 0 } else { word(x, from) + base() * part(x, from + 1, count - 1) }
}

// The sum of the terms in `count` columns from `first` on, in units of the first.
pub spec fn column_sum(a: [u64], b: [u64], first: Int, count: Int) -> Int {
  opaque

  claim result >= 0
  decreases b.size

  if b.size == 0 { return 0 }
  last = b.size - 1
  column_sum(a, b[..last], first, count) + b[last] * part(a, first - last, count)
}

// The words below a position, which may be past either end.
pub spec fn below(x: [u64], end: Int) -> [u64] { x[..max(0, min(end, x.size))] }

proof fn part_splits(x: [u64], from: Int, count: Int, more: Int) {
  require count >= 0, more >= 0
  claim part(x, from, count + more)
    == part(x, from, count) + weight(count) * part(x, from + count, more)
  decreases count

  if count > 0 { part_splits(x, from + 1, count - 1, more) }
}

proof fn part_outside(x: [u64], from: Int, count: Int) {
  require count <= 0 or from + count <= 0 or from >= x.size
  claim part(x, from, count) == 0
  decreases count

  if count > 0 { part_outside(x, from + 1, count - 1) }
}

proof fn part_inside(x: [u64], from: Int, end: Int) {
  require 0 <= from <= end <= x.size
  claim part(x, from, end - from) == value(x[from..end])
  decreases end - from

  if from < end { part_inside(x, from + 1, end) }
}

// A part is those of its words that exist, which are at the places from `start` up to `end` in it.
pub proof fn part_is_slice(x: [u64], from: Int, count: Int, start: Int, end: Int) {
  require start == max(-from, 0), end == min(x.size - from, count), start <= end
  claim part(x, from, count) == weight(start) * value(x[from + start..from + end])

  part_splits(x, from, start, count - start)
  part_outside(x, from, start)
  part_splits(x, from + start, end - start, count - end)
  part_inside(x, from + start, from + end)
}

proof fn part_of_pieces(x: [u64], at: Int, from: Int, count: Int) {
  require 0 <= at <= x.size
  claim part(x, from, count) == part(x[..at], from, count) + part(x[at..], from - at, count)
  decreases count

  if count > 0 { part_of_pieces(x, at, from + 1, count - 1) }
}

pub proof fn one_more_row(a: [u64], b: [u64], row: Int, first: Int, count: Int) {
  claim column_sum(a, below(b, row + 1), first, count)
    == column_sum(a, below(b, row), first, count) + word(b, row) * part(a, first - row, count)
}

pub proof fn no_terms(a: [u64], b: [u64], first: Int, count: Int) {
  require a.size == 0
    or b.size == 0
    or count <= 0
    or first + count <= 0
    or first > a.size + b.size - 2
  claim column_sum(a, b, first, count) == 0
  decreases b.size

  if b.size > 0 {
    no_terms(a, b[..b.size - 1], first, count)
    if a.size == 0 {
      empty_part(a, first - (b.size - 1), count)
    } else {
      part_outside(a, first - (b.size - 1), count)
    }
  }
}

proof fn empty_part(x: [u64], from: Int, count: Int) {
  require x.size == 0
  claim part(x, from, count) == 0
  decreases count

  if count > 0 { empty_part(x, from + 1, count - 1) }
}

pub proof fn split_columns(a: [u64], b: [u64], first: Int, count: Int, more: Int) {
  require count >= 0, more >= 0
  claim column_sum(a, b, first, count + more)
    == column_sum(a, b, first, count) + weight(count) * column_sum(a, b, first + count, more)
  decreases b.size

  if b.size > 0 {
    split_columns(a, b[..b.size - 1], first, count, more)
    part_splits(a, first - (b.size - 1), count, more)
  }
}

pub proof fn split_a(a: [u64], b: [u64], at: Int, first: Int, count: Int) {
  require 0 <= at <= a.size
  claim column_sum(a, b, first, count)
    == column_sum(a[..at], b, first, count) + column_sum(a[at..], b, first - at, count)
  decreases b.size

  if b.size > 0 {
    split_a(a, b[..b.size - 1], at, first, count)
    part_of_pieces(a, at, first - (b.size - 1), count)
  }
}

pub proof fn split_b(a: [u64], b: [u64], at: Int, first: Int, count: Int) {
  require 0 <= at <= b.size
  claim column_sum(a, b, first, count)
    == column_sum(a, b[..at], first, count) + column_sum(a, b[at..], first - at, count)
  decreases b.size

  if at < b.size {
    last = b.size - 1
    split_b(a, b[..last], at, first, count)
  }
}

// The rows that are left out of `from..to` have no terms in the band.
pub proof fn only_rows(a: [u64], b: [u64], from: Int, to: Int, first: Int, count: Int) {
  require from <= first + 1 - a.size, to >= first + count
  claim column_sum(a, below(b, from), first, count) == 0
  claim column_sum(a, below(b, to), first, count) == column_sum(a, b, first, count)

  no_terms(a, below(b, from), first, count)
}

// All of the columns together are the product.
pub proof fn whole_product(a: [u64], b: [u64], count: Int) {
  require count >= a.size + b.size - 1
  claim column_sum(a, b, 0, count) == value(a) * value(b)
  decreases b.size

  if b.size > 0 {
    last = b.size - 1
    whole_product(a, b[..last], count)
    part_is_slice(a, -last, count, last, last + a.size)
    numbers.one_more_word(b, last)
  }
}

// Each row adds less than one word times the band's width.
pub proof fn sum_is_bounded(a: [u64], b: [u64], first: Int, count: Int) {
  claim column_sum(a, b, first, count) <= b.size * (base() - 1) * (weight(count) - 1)
  decreases b.size

  if b.size > 0 {
    last = b.size - 1
    sum_is_bounded(a, b[..last], first, count)
  }
}

pub proof fn operands_swap(a: [u64], b: [u64], first: Int, count: Int) {
  claim column_sum(a, b, first, count) == column_sum(b, a, first, count)
  decreases b.size

  if b.size == 0 {
    no_terms(b, a, first, count)
  } else {
    last = b.size - 1
    operands_swap(a, b[..last], first, count)
    split_a(b, a, last, first, count)
    one_word_operand(b[last..], a, first - last, count)
  }
}

proof fn one_word_operand(a: [u64], b: [u64], first: Int, count: Int) {
  require a.size == 1
  claim column_sum(a, b, first, count) == a[0] * part(b, first, count)
  decreases b.size

  if b.size == 0 {} else {
    last = b.size - 1
    one_word_operand(a, b[..last], first, count)
    part_of_pieces(b, last, first, count)
    one_term(a, b[last..], first - last, count)
  }
}

proof fn one_term(a: [u64], b: [u64], from: Int, count: Int) {
  require a.size == 1, b.size == 1
  claim b[0] * part(a, from, count) == a[0] * part(b, from, count)
  decreases count

  if count > 0 { one_term(a, b, from + 1, count - 1) }
}

pub proof fn first_row(a: [u64], b: [u64], first: Int, count: Int) {
  require b.size > 0
  claim column_sum(a, b, first, count)
    == b[0] * part(a, first, count) + column_sum(a, b[1..], first - 1, count)
}

// Columns before the first have no terms.
pub proof fn shifted_up(a: [u64], b: [u64], shift: Int, count: Int) {
  require shift >= 0
  claim column_sum(a, b, -shift, count) == weight(shift) * column_sum(a, b, 0, count - shift)

  if count >= shift {
    split_columns(a, b, -shift, shift, count - shift)
    no_terms(a, b, -shift, shift)
  }
}

// The words of `a` that are left out of `from..to` have no terms in the band.
pub proof fn only_words(a: [u64], b: [u64], from: Int, to: Int, first: Int, count: Int) {
  require 0 <= from <= to <= a.size, from <= first + 1 - b.size, to >= first + count
  claim column_sum(a, b, first, count) == column_sum(a[from..to], b, first - from, count)

  split_a(a[..to], b, from, first, count)
  no_terms(a[to..], b, first - to, count)
}

// Any band's sum fits in two more words than it has columns, with room for a sign.
pub proof fn sum_fits(a: [u64], b: [u64], first: Int, count: Int) {
  require count >= 0, b.size <= 1 << 60
  claim 2 * column_sum(a, b, first, count) < weight(count + 2)
  claim weight(count + 2) == base() * base() * weight(count)

  sum_is_bounded(a, b, first, count)
}

// A column gains one term when `a` gains a word.
pub proof fn one_more_term(a: [u64], next: u64, b: [u64], column: Int) {
  claim column_sum(a + [next], b, column, 1)
    == column_sum(a, b, column, 1) + next * word(b, column - a.size)
}

// Whether `sum` is x + y in the places from `from` up to `to`, given the carry into each.
pub spec fn adds_up(sum: [u64], x: [u64], y: [u64], carries: [u64], from: Int, to: Int) -> Bool {
  every i in from..to {
    word(sum, i) + base() * word(carries, i + 1) == word(x, i) + word(y, i) + word(carries, i)
  }
}

pub proof fn parts_add_up(sum: [u64], x: [u64], y: [u64], carries: [u64], from: Int, count: Int) {
  require count >= 0, adds_up(sum, x, y, carries, from, from + count)
  claim part(sum, from, count) + weight(count) * word(carries, from + count)
    == part(x, from, count) + part(y, from, count) + word(carries, from)
  decreases count

  if count > 0 { parts_add_up(sum, x, y, carries, from + 1, count - 1) }
}

// Harvey's corrections. A carry only changes a band's sum where it crosses one of the band's edges.
pub proof fn bands_add_up(
  sum: [u64],
  x: [u64],
  y: [u64],
  carries: [u64],
  b: [u64],
  first: Int,
  count: Int,
) {
  require count >= 0, adds_up(sum, x, y, carries, first + 1 - b.size, first + count)
  claim column_sum(sum, b, first, count) + weight(count) * column_sum(carries, b, first + count, 1)
    == column_sum(x, b, first, count)
      + column_sum(y, b, first, count)
      + column_sum(carries, b, first, 1)
  decreases b.size

  unfold column_sum(carries, b, first, 1)
  unfold column_sum(carries, b, first + count, 1)
  if b.size > 0 {
    last = b.size - 1
    bands_add_up(sum, x, y, carries, b[..last], first, count)
    parts_add_up(sum, x, y, carries, first - last, count)
  }
}

// The columns below a band add what they carry to the product's words there, and that's small.
pub spec fn carry_into(a: [u64], b: [u64], first: Int) -> Int {
  column_sum(a, b, 0, first) / weight(first)
}

pub proof fn words_from_columns(a: [u64], b: [u64], first: Int, count: Int) {
  require first >= 0, count >= 0
  claim 0 <= carry_into(a, b, first) <= min(a.size, b.size) * (base() - 1)
  claim first > 0 or carry_into(a, b, first) == 0
  claim numbers.is_congruent(
    value(a) * value(b) / weight(first),
    column_sum(a, b, first, count) + carry_into(a, b, first),
    count,
  )

  low = column_sum(a, b, 0, first)
  more = a.size + b.size
  sum_is_bounded(b, a, 0, first)
  operands_swap(a, b, 0, first)
  numbers.quotient_grows(low, min(a.size, b.size) * (base() - 1) * weight(first), first)
  whole_product(a, b, first + count + more)
  split_columns(a, b, 0, first, count + more)
  split_columns(a, b, first, count, more)
  quotient = column_sum(a, b, first, count + more) + carry_into(a, b, first)
  numbers.division_is_unique(value(a) * value(b), weight(first), quotient, low % weight(first))
}

pub proof fn zero_rows(a: [u64], b: [u64], first: Int, count: Int) {
  require every j in 0..b.size { b[j] == 0 }
  claim column_sum(a, b, first, count) == 0
  decreases b.size

  if b.size > 0 { zero_rows(a, b[..b.size - 1], first, count) }
}

// Zeros around `a` add no terms.
pub proof fn padded(a: [u64], b: [u64], from: Int, to: Int, first: Int, count: Int) {
  require 0 <= from <= to <= a.size,
    every i in 0..from { a[i] == 0 },
    every i in to..a.size { a[i] == 0 }
  claim column_sum(a, b, first, count) == column_sum(a[from..to], b, first - from, count)

  split_a(a[..to], b, from, first, count)
  operands_swap(a[to..], b, first - to, count)
  zero_rows(b, a[to..], first - to, count)
  zero_rows(b, a[..to][..from], first, count)
}
