// Middle products, by the transpose of Karatsuba's method (Hanrot, Quercia and Zimmermann), with
// Harvey's corrections for carries.
//
// The middle product of `a` and a shorter `b` is the sum of the columns in which every word of `b`
// has a term. That's a parallelogram with `b.size` rows, whose width is a.size - b.size + 1. With n
// rows and n columns it costs as much as an n by n product, though `a` has 2 n - 1 words.

import u128 { U128 }
import ../floats/direct { floats_were_right }
import ../lemmas/columns { adds_up, column_sum }
import ../lemmas/estimates { is_estimate }
import ../lemmas/numbers { base, is_congruent, signed_value, value, weight }
import ../words { Cost, Tally, accumulate, add_with_carry, subtract_with_borrow }
import ./schoolbook

// A parallelogram with a side shorter than this is summed faster by the schoolbook method.
pub const threshold = 32

// One with a side shorter than this is summed faster in digits, if there's room for them.
const digits_limit = 320

// The scratch space that `multiply` needs.
fn scratch_size(rows: Size, width: Size) -> Int {
  if min(rows, width) < threshold { return 0 }

  // One row beyond a square of even side is too thin to split, so it needs nothing more.
  is_tall = rows > width - width % 2 + 1
  min(width, 2 * rows) * 9 / 4 + if is_tall { width + 2 } else { 0 }
}

spec fn middle_product(a: [u64], b: [u64]) -> Int {
  column_sum(a, b, b.size - 1, a.size - b.size + 1)
}

// Sets `out` to the middle product, which takes two more words than it has columns.
pub fn multiply(edit out: [u64], a: [u64], b: [u64], edit scratch: [u64], edit tally: Tally) {
  require 1 <= b.size <= a.size, out.size == a.size - b.size + 3
  require scratch.size >= scratch_size(b.size, out.size - 2)
  claim if floats_were_right() { value(out) == middle_product(a, b) }
  claim terminates
  decreases (a.size, 2)

  width = out.size - 2
  if min(b.size, width) < threshold {
    multiply_by_schoolbook(edit out, a, b, edit tally)
  } else if direct.try_band(edit out, a, b, b.size - 1, digits_limit, edit scratch, edit tally) {
    square_off(edit out, a, b, edit tally)
  } else if width % 2 == 1 {
    var last_column = [u64(0); 3]
    multiply_by_schoolbook(edit last_column, a[width - 1..], b, edit tally)

    // allow(deep-input): at least every third level halves the longer side
    multiply(edit out[..width + 1], a[..a.size - 1], b, edit scratch, edit tally)
    out[width + 1] = 0
    spec before = out
    _carry = words.add(edit out[width - 1..], last_column)
    proof if floats_were_right() {
      columns.split_columns(a, b, b.size - 1, width - 1, 1)
      columns.only_words(a, b, 0, a.size - 1, b.size - 1, width - 1)
      columns.only_words(a, b, width - 1, a.size, a.size - 1, 1)
      columns.sum_fits(a, b, b.size - 1, width)
      numbers.one_more_word(before, width + 1)
      numbers.edit_within(before, out, width - 1, out.size)
      prove value(before) == middle_product(a[..a.size - 1], b)
    }
  } else if b.size > width {
    multiply_tall(edit out, a, b, edit scratch, edit tally)
  } else if 2 * b.size <= width {
    multiply_wide(edit out, a, b, edit scratch, edit tally)
  } else {
    multiply_by_halves(edit out, a, b, edit scratch, edit tally)
  }
}

// What `multiply` costs.
pub fn cost(rows: Size, width: Size, room: Size) -> Cost {
  require rows + width < 1 << 56, room >= scratch_size(rows, width)
  claim terminates
  decreases rows + width

  if min(rows, width) < threshold { return F64(rows) * F64(width) }
  if direct.try_band_cost(rows + width - 1, rows, rows - 1, width + 2, digits_limit, room)
      is some(in_one) {
    // `square_off` sums two columns at each edge.
    return in_one + F64(4 * rows - 3)
  }

  // allow(deep-input): at least every third level halves the longer side
  if width % 2 == 1 { return F64(rows) + cost(rows, width - 1, room) }
  if rows > width {
    rest = room - width - 2
    more_squares = if rows < 2 * width {
      0.0
    } else {
      F64(rows / width - 1) * cost(width, width, rest)
    }

    return cost(width, width, room) + more_squares + cost(rows % width, width, rest)
  }

  if 2 * rows <= width {
    side = rows + rows % 2
    return F64(width / side) * cost(rows, side, room) + cost(rows, width % side, room)
  }

  h = width / 2
  cost(rows - h, h, room - rows + 1) + cost(h, h, room - width + 1) + cost(h, h, room - width - 2)
}

fn multiply_by_schoolbook(edit out: [u64], a: [u64], b: [u64], edit tally: Tally) {
  require 1 <= b.size <= a.size, out.size == a.size - b.size + 3
  claim value(out) == middle_product(a, b)

  width = out.size - 2
  overflow = schoolbook.sum_columns(edit out[..width], a, b, b.size - 1, edit tally)
  out[width] = overflow.low
  out[width + 1] = overflow.high
  proof {
    numbers.one_more_word(out, width)
    numbers.one_more_word(out, width + 1)
  }
}

// Turns an estimate of the product's words into the middle product, which has no terms from the
// columns on either side. Those below change it by so little that its two lowest words show how
// much.
fn square_off(edit out: [u64], a: [u64], b: [u64], edit tally: Tally) {
  require 1 <= b.size < a.size, out.size == a.size - b.size + 3
  claim if is_estimate(value(old out), out.size, a, b, b.size - 1) {
    value(out) == middle_product(a, b)
  }

  var edge = [u64(0); 2]
  _ = schoolbook.sum_columns(edit edge, a, b, b.size - 1, edit tally)
  var excess = [out[0], out[1]]
  prove excess == out[..2]
  _ = words.subtract(edit excess, edge)
  _borrow = words.subtract(edit out, excess)
  spec unsigned = out
  _carry = words.add_word(edit out[2..], u64(words.has_top_bit(excess[1])))
  spec squared_below = out

  _high_overflow = schoolbook.sum_columns(edit edge, a, b, a.size, edit tally)
  _last_borrow = words.subtract(edit out[out.size - 2..], edge)
  proof if is_estimate(value(old out), out.size, a, b, b.size - 1) {
    (first, width) = (b.size - 1, out.size - 2)
    all = column_sum(a, b, first, out.size)
    change =
      columns.carry_into(a, b, first) - estimates.units_short(value(old out), out.size, a, b, first)
    estimates.error_is_small(value(old out), out.size, a, b, first)
    columns.words_from_columns(a, b, first, out.size)

    numbers.first_weights()
    numbers.congruent_below(value(old out), all + change, out.size, 2)
    numbers.split_at(old out, 2)
    columns.split_columns(a, b, first, 2, width)
    numbers.read_signed(excess, change)
    numbers.top_bit(excess)

    numbers.edit_within(unsigned, squared_below, 2, out.size)
    numbers.edit_within(squared_below, out, width, out.size)
    columns.split_columns(a, b, first, width, 2)
    times = Int(_borrow) - _carry + _last_borrow + _high_overflow.value()
    numbers.congruent_by(
      value(out),
      value(old out) - change - (all - middle_product(a, b)),
      out.size,
      times,
    )
    numbers.fits(out)
    columns.sum_fits(a, b, first, width)
    numbers.congruent_and_small(value(out), middle_product(a, b), out.size)
  }
}

// Cuts the rows into squares, whose sums all go to the same columns.
fn multiply_tall(edit out: [u64], a: [u64], b: [u64], edit scratch: [u64], edit tally: Tally) {
  require threshold <= out.size - 2 < b.size, out.size % 2 == 0, out.size == a.size - b.size + 3
  require scratch.size >= scratch_size(b.size, out.size - 2)
  claim if floats_were_right() { value(out) == middle_product(a, b) }
  decreases (a.size, 1)

  width = out.size - 2
  multiply(edit out, a[b.size - width..], b[..width], edit scratch, edit tally)
  proof columns.only_words(a, b[..width], b.size - width, a.size, b.size - 1, width)
  for start in width..b.size by width {
    invariant if floats_were_right() {
      value(out) == column_sum(a, b[..min(start, b.size)], b.size - 1, width)
    }

    spec before = value(out)
    end = min(start + width, b.size)
    piece = a[b.size - end..a.size - start]
    multiply(edit scratch[..out.size], piece, b[start..end], edit scratch[out.size..], edit tally)
    _carry = words.add(edit out, scratch[..out.size])
    proof if floats_were_right() {
      prove before == column_sum(a, b[..start], b.size - 1, width)
      prove b[..end][..start] == b[..start] and b[..end][start..] == b[start..end]
      columns.split_b(a, b[..end], start, b.size - 1, width)
      columns.only_words(a, b[start..end], b.size - end, a.size - start, b.size - 1 - start, width)
      columns.sum_fits(a, b[..end], b.size - 1, width)
      prove value(out) + weight(out.size) * _carry == column_sum(a, b[..end], b.size - 1, width)
    }
  }
}

// Cuts the columns into squares, each of which carries two words into the next.
fn multiply_wide(edit out: [u64], a: [u64], b: [u64], edit scratch: [u64], edit tally: Tally) {
  require threshold <= b.size, 2 * b.size <= out.size - 2, out.size == a.size - b.size + 3
  require scratch.size >= scratch_size(b.size, out.size - 2)
  claim if floats_were_right() { value(out) == middle_product(a, b) }
  decreases (a.size, 1)

  width = out.size - 2
  side = b.size + b.size % 2
  out[..2].fill(0)
  proof numbers.zeros(out[..2])

  for start in 0..width by side {
    invariant if floats_were_right() {
      value(out[..min(start, width) + 2]) == column_sum(a, b, b.size - 1, min(start, width))
    }

    spec before = out
    end = min(start + side, width)
    carried = [out[start], out[start + 1]]
    multiply(edit out[start..end + 2], a[start..end + b.size - 1], b, edit scratch, edit tally)
    _carry = words.add(edit out[start..end + 2], carried)
    proof if floats_were_right() {
      prove value(before[..start + 2]) == column_sum(a, b, b.size - 1, start)
      prove out[..start] == before[..start], carried == before[start..start + 2]
      numbers.split_slice(before, 0, start, start + 2)
      numbers.split_slice(out, 0, start, end + 2)
      numbers.weights_multiply(start, end + 2 - start)
      columns.split_columns(a, b, b.size - 1, start, end - start)
      columns.only_words(a, b, start, end + b.size - 1, b.size - 1 + start, end - start)
      columns.sum_fits(a, b, b.size - 1, end)
      prove value(out[start..end + 2]) + weight(end + 2 - start) * _carry
        == column_sum(a, b, b.size - 1 + start, end - start) + value(carried)
      prove value(out[..end + 2]) + weight(end + 2) * _carry == column_sum(a, b, b.size - 1, end)
    }
  }
}

// Write a0, a1 and a2 for overlapping parts of `a`, half the width apart, and b0 and b1 for the low
// and high rows. The low columns are a1 b0 + a0 b1 and the high ones are a2 b0 + a1 b1, so three
// middle products do for four:
//
//     low  = (a0 + a1) b1 + a1 (b0 - b1)
//     high = (a1 + a2) b0 - a1 (b0 - b1)
//
// Those sums and differences are word by word, with no carries.
fn multiply_by_halves(edit out: [u64], a: [u64], b: [u64], edit scratch: [u64], edit tally: Tally) {
  require threshold <= b.size <= out.size - 2 < 2 * b.size, out.size % 2 == 0
  require out.size == a.size - b.size + 3, scratch.size >= scratch_size(b.size, out.size - 2)
  claim if floats_were_right() { value(out) == middle_product(a, b) }
  decreases (a.size, 1)

  rows = b.size
  h = (out.size - 2) / 2
  a1 = a[rows - h..rows + h - 1]

  // If b1 is shorter than b0, it meets only the end of a1.
  a1_end = a[h..rows + h - 1]
  spec low = middle_product(a[..rows - 1], b[h..]) + middle_product(a1_end, b[h..])
  spec high = middle_product(a1, b[..h]) + middle_product(a[rows..], b[..h])
  spec difference = middle_product(a1, b[..h]) - column_sum(a1, b[h..], h - 1, h)
  multiply_sum(edit out[..h + 2], a[..rows - 1], a1_end, b[h..], edit scratch, edit tally)
  spec low_words = out[..h + 2]
  carried = [out[h], out[h + 1]]
  multiply_sum(edit out[h..], a1, a[rows..], b[..h], edit scratch, edit tally)
  _carry = words.add(edit out[h..], carried)
  spec sums = value(out)
  proof if floats_were_right() {
    prove out[..h] == low_words[..h], carried == low_words[h..]
    numbers.split_at(low_words, h)
    numbers.split_at(out, h)
    numbers.weights_multiply(h, h + 2)
    prove value(low_words) == low
    prove value(out[h..]) + weight(h + 2) * _carry == high + value(carried)
    numbers.congruent_by(sums, low + weight(h) * high, out.size, -Int(_carry))
  }

  is_negated = multiply_difference(
    edit scratch[..h + 2],
    a1,
    b[..h],
    b[h..],
    edit scratch[h + 2..],
    edit tally,
  )
  move_down(edit out, scratch[..h + 2], is_negated)
  proof if floats_were_right() {
    prove is_congruent(sums, low + weight(h) * high, out.size)
    prove is_congruent(value(out), sums + difference - weight(h) * difference, out.size)
    three_do_for_four(a, b, h)
    columns.sum_fits(a, b, rows - 1, 2 * h)
    numbers.fits(out)
    numbers.congruent_and_small(value(out), middle_product(a, b), out.size)
  }
}

proof fn three_do_for_four(a: [u64], b: [u64], h: Int) {
  spec rows = b.size

  require 0 < h < rows <= 2 * h, a.size == rows + 2 * h - 1

  spec a1 = a[rows - h..rows + h - 1]
  spec low = middle_product(a[..rows - 1], b[h..]) + middle_product(a[h..rows + h - 1], b[h..])
  spec high = middle_product(a1, b[..h]) + middle_product(a[rows..], b[..h])
  spec difference = middle_product(a1, b[..h]) - column_sum(a1, b[h..], h - 1, h)
  claim middle_product(a, b) == low + difference + weight(h) * (high - difference)

  columns.split_columns(a, b, rows - 1, h, h)
  columns.split_b(a, b, h, rows - 1, h)
  columns.split_b(a, b, h, rows - 1 + h, h)
  columns.only_words(a, b[..h], rows - h, rows + h - 1, rows - 1, h)
  columns.only_words(a, b[h..], 0, rows - 1, rows - 1 - h, h)
  columns.only_words(a, b[..h], rows, a.size, rows - 1 + h, h)
  columns.only_words(a, b[h..], h, rows + h - 1, rows - 1, h)
  columns.only_words(a, b[h..], rows - h, rows + h - 1, rows - 1, h)
}

// Adds a signed number, or its negative, to the low columns, and takes it from the high ones. This
// is done modulo B^out.size, so what's carried or borrowed at the top cancels in the end.
inline fn move_down(edit out: [u64], shared: [u64], is_negated: Bool) {
  require shared.size >= 2, out.size == 2 * shared.size - 2
  spec moved = if is_negated { -signed_value(shared) } else { signed_value(shared) }
  claim is_congruent(value(out), value(old out) + moved - weight(shared.size - 2) * moved, out.size)

  h = shared.size - 2
  sign = u64(words.has_top_bit(shared[h + 1]))
  proof {
    numbers.top_bit(shared)
    numbers.weights_multiply(h, h + 2)
  }

  prove signed_value(shared) == value(shared) - weight(h + 2) * sign
  spec expected = value(out) + moved - weight(h) * moved
  if is_negated {
    _first = words.subtract(edit out, shared)
    spec unsigned = out
    _second = words.add_word(edit out[h + 2..], sign)
    spec lowered = out
    _third = words.add(edit out[h..], shared)
    proof {
      numbers.edit_within(unsigned, lowered, h + 2, out.size)
      numbers.edit_within(lowered, out, h, out.size)
    }
  } else {
    _first = words.add(edit out, shared)
    spec unsigned = out
    _second = words.subtract_word(edit out[h + 2..], sign)
    spec raised = out
    _third = words.subtract(edit out[h..], shared)
    proof {
      numbers.edit_within(unsigned, raised, h + 2, out.size)
      numbers.edit_within(raised, out, h, out.size)
      numbers.congruent_by(value(out), expected, out.size, Int(_second) + _third - _first - sign)
    }
  }
}

// Sets `out` to the middle product of `b` with the word-by-word sum of `x` and `y`.
//
// Such a sum doesn't fit in words, so the ordinary sum is used in its place. A carry just moves a
// value from one word to the next, which changes nothing unless it crosses an edge of the
// parallelogram. Each row has two such places, and they're corrected afterward.
fn multiply_sum(
  edit out: [u64],
  x: [u64],
  y: [u64],
  b: [u64],
  edit scratch: [u64],
  edit tally: Tally,
) {
  require 1 <= b.size <= out.size - 2, x.size == out.size + b.size - 3, y.size == x.size
  require scratch.size >= x.size + scratch_size(b.size, out.size - 2)
  claim if floats_were_right() { value(out) == middle_product(x, b) + middle_product(y, b) }
  decreases (x.size, 3)

  width = out.size - 2
  (entered, left) = add_words(edit scratch[..x.size], x, y, b)
  multiply(edit out, scratch[..x.size], b, edit scratch[x.size..], edit tally)
  _borrow = words.subtract(edit out, [entered.low, entered.high])
  spec before = out
  _carry = words.add(edit out[width..], [left.low, left.high])
  proof if floats_were_right() {
    numbers.short_values([entered.low, entered.high])
    numbers.short_values([left.low, left.high])
    numbers.edit_within(before, out, width, out.size)
    numbers.congruent_by(
      value(out),
      middle_product(x, b) + middle_product(y, b),
      out.size,
      Int(_borrow) - _carry,
    )
    columns.sum_fits(x, b, b.size - 1, width)
    columns.sum_fits(y, b, b.size - 1, width)
    numbers.fits(out)
    numbers.congruent_and_small(value(out), middle_product(x, b) + middle_product(y, b), out.size)
  }
}

// Sets `sum` to x + y. Returns what its carries bring into the middle product with `b`, and what
// they take out at the top.
inline fn add_words(edit sum: [u64], x: [u64], y: [u64], b: [u64]) -> (U128, U128) {
  require 1 <= b.size, 2 * b.size - 1 <= x.size, y.size == x.size, sum.size == x.size
  claim middle_product(sum, b) - result.0.value() + weight(x.size - b.size + 1) * result.1.value()
    == middle_product(x, b) + middle_product(y, b)

  width = x.size - b.size + 1
  var carry: u64 = 0, entered = U128 {}, left = U128 {}
  spec var carries: [u64] = [0]
  proof no_carries(b, b.size - 1)

  for i in 0..b.size - 1 {
    invariant has_added(sum, x, y, carries, i), carries[i] == carry

    (sum[i], carry) = add_with_carry(x[i], y[i], carry)
    accumulate(edit entered, masked(b[b.size - 2 - i], carry))

    spec carries = carries + [carry]
  }

  for i in b.size - 1..width - 1 {
    invariant has_added(sum, x, y, carries, i), carries[i] == carry

    (sum[i], carry) = add_with_carry(x[i], y[i], carry)

    spec carries = carries + [carry]
  }

  for i in width - 1..x.size {
    invariant has_added(sum, x, y, carries, i), carries[i] == carry
    invariant is_edge(entered, carries, b, b.size - 1), is_edge(left, carries, b, x.size)

    (sum[i], carry) = add_with_carry(x[i], y[i], carry)
    accumulate(edit left, masked(b[x.size - 1 - i], carry))
    proof columns.one_more_term(carries, carry, b, x.size)

    spec carries = carries + [carry]
  }

  proof columns.bands_add_up(sum, x, y, carries, b, b.size - 1, width)
  (entered, left)
}

// Whether the first `done` words of `sum` are those of x + y, given the carry into each and the
// next.
spec fn has_added(sum: [u64], x: [u64], y: [u64], carries: [u64], done: Int) -> Bool {
  0 <= done <= min(sum.size, min(x.size, y.size))
    and carries.size == done + 1
    and carries[0] == 0
    and carries[done] <= 1
    and every i in 0..done { sum[i] + base() * carries[i + 1] == x[i] + y[i] + carries[i] }
}

// Whether `total` is what the carries so far have moved into a column.
spec fn is_edge(total: U128, carries: [u64], b: [u64], column: Int) -> Bool {
  total.value() == column_sum(carries, b, column, 1) and total.high < carries.size
}

proof fn no_carries(b: [u64], column: Int) { claim column_sum([0], b, column, 1) == 0 }

// Sets `out` to the middle product of `a` with the word-by-word difference x - y, and returns
// false, or does so for y - x and returns true. Either may be negative, and is in two's complement.
// Borrows are corrected for as `multiply_sum` does for carries.
fn multiply_difference(
  edit out: [u64],
  a: [u64],
  x: [u64],
  y: [u64],
  edit scratch: [u64],
  edit tally: Tally,
) -> Bool {
  require 1 <= y.size <= x.size, a.size == 2 * x.size - 1, out.size == x.size + 2
  require scratch.size >= x.size + scratch_size(x.size, x.size)
  spec difference = middle_product(a, x) - column_sum(a, y, x.size - 1, x.size)
  claim if floats_were_right() {
    signed_value(out) == if result { -difference } else { difference }
  }

  decreases (a.size, 3)

  n = x.size
  out[..y.size].copy_from(y)
  out[y.size..n].fill(0)
  proof {
    numbers.split_at(out[..n], y.size)
    numbers.zeros(out[..n][y.size..])
    columns.split_b(a, out[..n], y.size, n - 1, n)
    columns.zero_rows(a, out[..n][y.size..], n - 1 - y.size, n)
    columns.sum_fits(a, x, n - 1, n)
    columns.sum_fits(a, y, n - 1, n)
  }

  is_negated = words.is_less(x, y)
  (larger, smaller) = if is_negated { (out[..n], x) } else { (x, out[..n]) }
  (at_low_edge, at_high_edge) = subtract_words(edit scratch[..n], larger, smaller, a)
  spec wanted = if is_negated { -difference } else { difference }
  prove middle_product(a, scratch[..n]) + at_low_edge.value() - weight(n) * at_high_edge.value()
    == wanted
  multiply(edit out, a, scratch[..n], edit scratch[n..], edit tally)
  _carry = words.add(edit out, [at_low_edge.low, at_low_edge.high])
  spec before = out
  _borrow = words.subtract(edit out[n..], [at_high_edge.low, at_high_edge.high])
  proof if floats_were_right() {
    numbers.short_values([at_low_edge.low, at_low_edge.high])
    numbers.short_values([at_high_edge.low, at_high_edge.high])
    numbers.edit_within(before, out, n, out.size)
    numbers.congruent_by(value(out), wanted, out.size, Int(_borrow) - _carry)
    numbers.read_signed(out, wanted)
  }

  is_negated
}

// Sets `difference` to x - y. Returns what its borrows take out of the middle product with `a`, and
// what they bring in at the top.
inline fn subtract_words(edit difference: [u64], x: [u64], y: [u64], a: [u64]) -> (U128, U128) {
  require 1 <= x.size, y.size == x.size, difference.size == x.size, a.size == 2 * x.size - 1
  proved require value(x) >= value(y)
  claim middle_product(a, difference) + result.0.value() - weight(x.size) * result.1.value()
    == middle_product(a, x) - middle_product(a, y)

  n = x.size
  var borrow: u64 = 0, at_low_edge = U128 {}, at_high_edge = U128 {}

  // The borrows are the carries of difference + y.
  spec var carries: [u64] = [0]

  for j in 0..n - 1 {
    invariant has_added(x, difference, y, carries, j), carries[j] == borrow
    invariant is_edge(at_low_edge, carries, a, n - 1), is_edge(at_high_edge, carries, a, 2 * n - 1)

    (difference[j], borrow) = subtract_with_borrow(x[j], y[j], borrow)
    accumulate(edit at_low_edge, masked(a[n - 2 - j], borrow))
    accumulate(edit at_high_edge, masked(a[2 * n - 2 - j], borrow))

    spec carries = carries + [borrow]
  }

  (difference[n - 1], borrow) = subtract_with_borrow(x[n - 1], y[n - 1], borrow)
  proof {
    nothing_is_borrowed(x, difference, y, carries + [borrow])
    columns.one_more_term(carries, borrow, a, n - 1)
    columns.one_more_term(carries, borrow, a, 2 * n - 1)
    columns.bands_add_up(x, difference, y, carries + [borrow], a, n - 1, n)
    columns.operands_swap(a, x, n - 1, n)
  }

  (at_low_edge, at_high_edge)
}

proof fn nothing_is_borrowed(x: [u64], difference: [u64], y: [u64], carries: [u64]) {
  spec n = x.size

  require y.size == n,
    difference.size == n,
    has_added(x, difference, y, carries, n),
    value(x) >= value(y)

  claim carries[n] == 0, adds_up(x, difference, y, carries, -n, 2 * n)

  columns.parts_add_up(x, difference, y, carries, 0, n)
  columns.part_is_slice(x, 0, n, 0, n)
  columns.part_is_slice(y, 0, n, 0, n)
}

// The word if the bit is 1, and otherwise 0. A branch on a carry would be mispredicted half of the
// time.
inline fn masked(word: u64, bit: u64) -> u64 {
  claim if bit <= 1 { result == word * bit }

  word & (0 -% bit)
}
