// Middle products, by the transpose of Karatsuba's method (Hanrot, Quercia and Zimmermann), with
// Harvey's corrections for carries.
//
// The middle product of `a` and a shorter `b` is the sum of the columns in which every word of `b`
// has a term. That's a parallelogram with `b.size` rows, whose width is a.size - b.size + 1. With n
// rows and n columns it costs as much as an n by n product, though `a` has 2 n - 1 words.

import u128 { U128 }
import ./direct
import ./schoolbook
import ./words { Tally, accumulate, add_with_carry, subtract_with_borrow }

// A parallelogram with a side shorter than this is summed faster by the schoolbook method.
pub const threshold = 32

// One with a side shorter than this is summed faster in digits, if there's room for them.
const digits_limit = 320

// The scratch space that `multiply` needs.
pub fn scratch_size(rows: Size, width: Size) -> Int {
  if min(rows, width) < threshold { return 0 }

  // One row beyond a square of even side is too thin to split, so it needs nothing more.
  is_tall = rows > width - width % 2 + 1
  min(width, 2 * rows) * 9 / 4 + if is_tall { width + 2 } else { 0 }
}

// Sets `out` to the middle product, which takes two more words than it has columns.
pub fn multiply(edit out: [u64], a: [u64], b: [u64], edit scratch: [u64], edit tally: Tally) {
  require 1 <= b.size <= a.size, out.size == a.size - b.size + 3
  require scratch.size >= scratch_size(b.size, out.size - 2)
  claim terminates
  decreases (a.size, 2)

  width = out.size - 2
  if min(b.size, width) < threshold {
    multiply_by_schoolbook(edit out, a, b, edit tally)
  } else if direct.try_band(edit out, a, b, b.size - 1, digits_limit, edit scratch, edit tally) {
    square_off(edit out, a, b, edit tally)
  } else if width % 2 == 1 {
    var last_column = [u64(0); 3]
    multiply_by_schoolbook(edit last_column, a[width - 1..], b, edit tally)

    // allow(deep-input): at least every third level halves the longer side
    multiply(edit out[..width + 1], a[..a.size - 1], b, edit scratch, edit tally)
    out[width + 1] = 0
    _ = words.add(edit out[width - 1..], last_column)
  } else if b.size > width {
    multiply_tall(edit out, a, b, edit scratch, edit tally)
  } else if 2 * b.size <= width {
    multiply_wide(edit out, a, b, edit scratch, edit tally)
  } else {
    multiply_by_halves(edit out, a, b, edit scratch, edit tally)
  }
}

fn multiply_by_schoolbook(edit out: [u64], a: [u64], b: [u64], edit tally: Tally) {
  require 1 <= b.size <= a.size, out.size == a.size - b.size + 3

  width = out.size - 2
  overflow = schoolbook.sum_columns(edit out[..width], a, b, b.size - 1, edit tally)
  out[width] = overflow.low
  out[width + 1] = overflow.high
}

// Turns an estimate of the product's words into the middle product, which has no terms from the
// columns on either side. Those below change it by so little that its two lowest words show how
// much.
fn square_off(edit out: [u64], a: [u64], b: [u64], edit tally: Tally) {
  require 1 <= b.size < a.size, out.size == a.size - b.size + 3

  var edge = [u64(0); 2]
  _ = schoolbook.sum_columns(edit edge, a, b, b.size - 1, edit tally)
  var excess = [out[0], out[1]]
  _ = words.subtract(edit excess, edge)
  _ = words.subtract(edit out, excess)
  _ = words.add_word(edit out[2..], u64(words.has_top_bit(excess[1])))

  _ = schoolbook.sum_columns(edit edge, a, b, a.size, edit tally)
  _ = words.subtract(edit out[out.size - 2..], edge)
}

// Cuts the rows into squares, whose sums all go to the same columns.
fn multiply_tall(edit out: [u64], a: [u64], b: [u64], edit scratch: [u64], edit tally: Tally) {
  require threshold <= out.size - 2 < b.size, out.size % 2 == 0, out.size == a.size - b.size + 3
  require scratch.size >= scratch_size(b.size, out.size - 2)
  decreases (a.size, 1)

  width = out.size - 2
  multiply(edit out, a[b.size - width..], b[..width], edit scratch, edit tally)
  for start in width..b.size by width {
    end = min(start + width, b.size)
    piece = a[b.size - end..a.size - start]
    multiply(edit scratch[..out.size], piece, b[start..end], edit scratch[out.size..], edit tally)
    _ = words.add(edit out, scratch[..out.size])
  }
}

// Cuts the columns into squares, each of which carries two words into the next.
fn multiply_wide(edit out: [u64], a: [u64], b: [u64], edit scratch: [u64], edit tally: Tally) {
  require threshold <= b.size, 2 * b.size <= out.size - 2, out.size == a.size - b.size + 3
  require scratch.size >= scratch_size(b.size, out.size - 2)
  decreases (a.size, 1)

  width = out.size - 2
  side = b.size + b.size % 2
  out[..2].fill(0)
  for start in 0..width by side {
    end = min(start + side, width)
    carried = [out[start], out[start + 1]]
    multiply(edit out[start..end + 2], a[start..end + b.size - 1], b, edit scratch, edit tally)
    _ = words.add(edit out[start..end + 2], carried)
  }
}

// Write a0, a1 and a2 for overlapping parts of `a`, half the width apart, and b0 and b1 for the low
// and high rows. The low columns are a1 b0 + a0 b1 and the high ones are a2 b0 + a1 b1, so three
// middle products do for four:
//
//     low  = (a0 + a1) b1 + a1 (b0 - b1)
//     high = (a1 + a2) b0 - a1 (b0 - b1)
//
// Those sums and differences are word by word, with no carries.
fn multiply_by_halves(edit out: [u64], a: [u64], b: [u64], edit scratch: [u64], edit tally: Tally) {
  require threshold <= b.size <= out.size - 2 < 2 * b.size, out.size % 2 == 0
  require out.size == a.size - b.size + 3, scratch.size >= scratch_size(b.size, out.size - 2)
  decreases (a.size, 1)

  rows = b.size
  h = (out.size - 2) / 2
  a1 = a[rows - h..rows + h - 1]

  // If b1 is shorter than b0, it meets only the end of a1.
  a1_end = a[h..rows + h - 1]
  multiply_sum(edit out[..h + 2], a[..rows - 1], a1_end, b[h..], edit scratch, edit tally)
  carried = [out[h], out[h + 1]]
  multiply_sum(edit out[h..], a1, a[rows..], b[..h], edit scratch, edit tally)
  _ = words.add(edit out[h..], carried)

  // This is done modulo B^out.size, so what's carried or borrowed at the top cancels in the end.
  is_negated = multiply_difference(
    edit scratch[..h + 2],
    a1,
    b[..h],
    b[h..],
    edit scratch[h + 2..],
    edit tally,
  )
  shared = scratch[..h + 2]
  sign = u64(words.has_top_bit(shared[h + 1]))
  if is_negated {
    _ = words.subtract(edit out, shared)
    _ = words.add_word(edit out[h + 2..], sign)
    _ = words.add(edit out[h..], shared)
  } else {
    _ = words.add(edit out, shared)
    _ = words.subtract_word(edit out[h + 2..], sign)
    _ = words.subtract(edit out[h..], shared)
  }
}

// Sets `out` to the middle product of `b` with the word-by-word sum of `x` and `y`.
//
// Such a sum doesn't fit in words, so the ordinary sum is used in its place. A carry just moves a
// value from one word to the next, which changes nothing unless it crosses an edge of the
// parallelogram. Each row has two such places, and they're corrected afterward.
fn multiply_sum(
  edit out: [u64],
  x: [u64],
  y: [u64],
  b: [u64],
  edit scratch: [u64],
  edit tally: Tally,
) {
  require 1 <= b.size <= out.size - 2, x.size == out.size + b.size - 3, y.size == x.size
  require scratch.size >= x.size + scratch_size(b.size, out.size - 2)
  decreases (x.size, 3)

  width = out.size - 2
  var carry: u64 = 0, entered = U128 {}, left = U128 {}
  for i in 0..b.size - 1 {
    (scratch[i], carry) = add_with_carry(x[i], y[i], carry)
    accumulate(edit entered, b[b.size - 2 - i] & mask(carry))
  }

  for i in b.size - 1..width - 1 { (scratch[i], carry) = add_with_carry(x[i], y[i], carry) }
  for i in width - 1..x.size {
    (scratch[i], carry) = add_with_carry(x[i], y[i], carry)
    accumulate(edit left, b[x.size - 1 - i] & mask(carry))
  }

  multiply(edit out, scratch[..x.size], b, edit scratch[x.size..], edit tally)
  _ = words.subtract(edit out, [entered.low, entered.high])
  _ = words.add(edit out[width..], [left.low, left.high])
}

// Sets `out` to the middle product of `a` with the word-by-word difference x - y, and returns
// false, or does so for y - x and returns true. Either may be negative, and is in two's complement.
// Borrows are corrected for as `multiply_sum` does for carries.
fn multiply_difference(
  edit out: [u64],
  a: [u64],
  x: [u64],
  y: [u64],
  edit scratch: [u64],
  edit tally: Tally,
) -> Bool {
  require 1 <= y.size <= x.size, a.size == 2 * x.size - 1, out.size == x.size + 2
  require scratch.size >= x.size + scratch_size(x.size, x.size)
  decreases (a.size, 3)

  n = x.size
  out[..y.size].copy_from(y)
  out[y.size..n].fill(0)
  is_negated = words.is_less(x, y)
  (larger, smaller) = if is_negated { (out[..n], x) } else { (x, out[..n]) }
  var borrow: u64 = 0, at_low_edge = U128 {}, at_high_edge = U128 {}
  for j in 0..n - 1 {
    (scratch[j], borrow) = subtract_with_borrow(larger[j], smaller[j], borrow)
    accumulate(edit at_low_edge, a[n - 2 - j] & mask(borrow))
    accumulate(edit at_high_edge, a[2 * n - 2 - j] & mask(borrow))
  }

  (scratch[n - 1], _) = subtract_with_borrow(larger[n - 1], smaller[n - 1], borrow)
  multiply(edit out, a, scratch[..n], edit scratch[n..], edit tally)
  _ = words.add(edit out, [at_low_edge.low, at_low_edge.high])
  _ = words.subtract(edit out[n..], [at_high_edge.low, at_high_edge.high])
  is_negated
}

// All ones for 1, and zero for 0. A branch on a carry would be mispredicted half of the time.
inline fn mask(bit: u64) -> u64 { 0 -% bit }
