// Multiplies polynomials modulo x^n + 1 or x^n - 1, by the fast Fourier transform.
//
// A polynomial is kept in *rows* of 16 floats, as their bits: eight coefficients from its lower
// half, and the eight at the same place in its upper half. Modulo x^n + 1, x^(n/2) behaves as i
// does, so those are the real and imaginary parts of a polynomial modulo x^(n/2) - i. That's split,
// as roots.stet describes, until each block is one row, and those are multiplied by the schoolbook
// method. So every lane of a vector has the same root, and lanes never have to be sorted.

import ./roots { Complex, Roots }

pub const row_size = 16
pub const most_rows = 2 * roots.block_count

// The most that each operation rounds by, in tenths of 2^-53 of its operands' norms. A product with
// a root has 20 from its arithmetic and 9 from the root's own error. A product of rows has one of
// those, and then 9 roundings of terms that may be sqrt(2) times as large as the result.
pub const sum_error = 10
pub const root_product_error = 29
pub const row_product_error = 160

type Floats = [F64; 8]
type Row { re: Floats = [0.0; 8], im: Floats = [0.0; 8] }

// Sets `a` to a * b modulo x^n + 1, times the number of rows, which is a power of two. Spoils `b`.
pub fn multiply_negacyclic(edit a: [u64], edit b: [u64]) {
  require b.size == a.size, row_size <= a.size <= row_size * most_rows

  rows = a.size / row_size
  if rows == 1 {
    multiply_row(edit a, b, Complex { re: 0.0, im: 1.0 })
  } else if rows >= 4 and rows.trailing_zeros() % 2 == 0 {
    multiply_block(edit a, edit b, 1)
  } else {
    multiply_by_halves(edit a, edit b)
  }
}

// Like `multiply_negacyclic`, modulo x^n - 1. That's x^(n/2) + 1 times a smaller one of its own
// kind.
pub simd fn multiply_cyclic(edit a: [u64], edit b: [u64]) {
  require b.size == a.size, row_size <= a.size <= row_size * most_rows
  decreases a.size

  half = a.size / (2 * row_size) * row_size
  if half == 0 {
    multiply_last_row(edit a, b)
    return
  }

  split_cyclic(edit a, half)
  split_cyclic(edit b, half)
  multiply_negacyclic(edit a[half..2 * half], edit b[half..2 * half])

  // allow(deep-input): each level halves the size
  multiply_cyclic(edit a[..half], edit b[..half])
  for row in 0..half / row_size {
    at = row * row_size
    (sum, difference) = sum_and_difference(load(a, at), load(a, half + at))
    store(edit a, at, Row { re: sum.re, im: difference.re })
    store(edit a, half + at, Row { re: sum.im, im: difference.im })
  }
}

// Leaves the remainder modulo x^(n/2) - 1 in the first half, and that modulo x^(n/2) + 1 in the
// second.
inline fn split_cyclic(edit x: [u64], half: Size) {
  require 2 * half <= x.size

  for row in 0..half / row_size {
    at = row * row_size
    (p, q) = (load(x, at), load(x, half + at))
    (sum, difference) = sum_and_difference(Row { re: p.re, im: q.re }, Row { re: p.im, im: q.im })
    store(edit x, at, sum)
    store(edit x, half + at, difference)
  }
}

// Modulo x^16 - 1, the upper eight coefficients wrap around to the lower, as those do to the upper.
inline fn multiply_last_row(edit a: [u64], b: [u64]) {
  require a.size >= row_size, b.size >= row_size

  x = load(a, 0)
  var moved = x, product = Row {}
  for j in 0..8 {
    moved = move_up(x, Row { re: x.im, im: x.re }, j)
    (low, high) = (F64.from_bits(b[j]), F64.from_bits(b[8 + j]))
    for k in 0..8 {
      product.re[k] += moved.re[k].mul_add(low, moved.im[k] * high)
      product.im[k] += moved.im[k].mul_add(low, moved.re[k] * high)
    }
  }

  store(edit a, 0, product)
}

simd fn multiply_row(edit a: [u64], b: [u64], root: Complex) {
  require a.size >= row_size, b.size >= row_size

  store(edit a, 0, row_product(load(a, 0), load(b, 0), root))
}

// Splits block 1 in two, so that each half's rows are a power of four.
simd fn multiply_by_halves(edit a: [u64], edit b: [u64]) {
  require b.size == a.size, 2 * row_size <= a.size <= row_size * most_rows

  half = a.size / (2 * row_size) * row_size
  root = roots.of_block[1].square
  split_in_two(edit a, half, root)
  split_in_two(edit b, half, root)
  if half < 4 * row_size {
    multiply_row(edit a, b, root)
    multiply_row(edit a[half..], b[half..], Complex { re: -root.re, im: -root.im })
  } else {
    multiply_block(edit a[..half], edit b[..half], 2)
    multiply_block(edit a[half..2 * half], edit b[half..2 * half], 3)
  }

  for row in 0..half / row_size {
    at = row * row_size
    (sum, difference) = sum_and_difference(load(a, at), load(a, half + at))
    store(edit a, at, sum)
    store(edit a, half + at, over(difference, root))
  }
}

inline fn split_in_two(edit x: [u64], half: Size, root: Complex) {
  require 2 * half <= x.size

  for row in 0..half / row_size {
    at = row * row_size
    (sum, difference) = sum_and_difference(load(x, at), times(load(x, half + at), root))
    store(edit x, at, sum)
    store(edit x, half + at, difference)
  }
}

// Sets `a` to its product with `b` in a block whose rows are a power of four, times their number.
simd fn multiply_block(edit a: [u64], edit b: [u64], block: Size) {
  require b.size == a.size, 4 * row_size <= a.size <= row_size * most_rows
  require block < roots.block_count, (block + 1) * a.size <= 2 * row_size * most_rows
  decreases a.size

  w = roots.of_block[block]
  quarter = a.size / (4 * row_size) * row_size
  if quarter < 4 * row_size {
    multiply_four_rows(edit a, b, w)
    return
  }

  split_all(edit a, quarter, w)
  split_all(edit b, quarter, w)
  for part in 0..4 {
    (start, end) = (part * quarter, (part + 1) * quarter)

    // allow(deep-input): each level quarters the size
    multiply_block(edit a[start..end], edit b[start..end], 4 * block + part)
  }

  for row in 0..quarter / row_size {
    at = row * row_size
    store_four(edit a, at, quarter, join(load_four(a, at, quarter), w))
  }
}

inline fn split_all(edit x: [u64], quarter: Size, w: Roots) {
  require 4 * quarter <= x.size

  for row in 0..quarter / row_size {
    at = row * row_size
    store_four(edit x, at, quarter, split(load_four(x, at, quarter), w))
  }
}

inline fn multiply_four_rows(edit a: [u64], b: [u64], w: Roots) {
  require a.size >= 4 * row_size, b.size >= 4 * row_size

  ys = split(load_four(b, 0, row_size), w)
  xs = split(load_four(a, 0, row_size), w)
  (re, im) = (w.first.re, w.first.im)
  products = (
    row_product(xs.0, ys.0, Complex { re, im }),
    row_product(xs.1, ys.1, Complex { re: -re, im: -im }),
    row_product(xs.2, ys.2, Complex { re: -im, im: re }),
    row_product(xs.3, ys.3, Complex { re: im, im: -re }),
  )
  store_four(edit a, 0, row_size, join(products, w))
}

type Four = (Row, Row, Row, Row)

// Turns a row from each quarter of a block into a row of each of the four blocks that it splits
// into.
inline fn split(x: Four, w: Roots) -> Four {
  (even_sum, even_difference) = sum_and_difference(x.0, times(x.2, w.square))
  (odd_sum, odd_difference) = sum_and_difference(times(x.1, w.first), times(x.3, w.cube))
  (first, second) = sum_and_difference(even_sum, odd_sum)
  var third = Row {}, fourth = Row {}
  for k in 0..8 {
    third.re[k] = even_difference.re[k] - odd_difference.im[k]
    third.im[k] = even_difference.im[k] + odd_difference.re[k]
    fourth.re[k] = even_difference.re[k] + odd_difference.im[k]
    fourth.im[k] = even_difference.im[k] - odd_difference.re[k]
  }

  (first, second, third, fourth)
}

// Undoes `split`, but leaves the rows four times as large.
inline fn join(y: Four, w: Roots) -> Four {
  (even_sum, odd_sum) = sum_and_difference(y.0, y.1)
  var even_difference = Row {}, odd_difference = Row {}
  for k in 0..8 {
    even_difference.re[k] = y.2.re[k] + y.3.re[k]
    even_difference.im[k] = y.2.im[k] + y.3.im[k]
    odd_difference.re[k] = y.2.im[k] - y.3.im[k]
    odd_difference.im[k] = y.3.re[k] - y.2.re[k]
  }

  (first, third) = sum_and_difference(even_sum, even_difference)
  (second, fourth) = sum_and_difference(odd_sum, odd_difference)
  (first, over(second, w.first), over(third, w.square), over(fourth, w.cube))
}

// The product of two rows, modulo x^8 - root.
inline fn row_product(x: Row, y: Row, root: Complex) -> Row {
  wrapped = times(x, root)
  var by_re = Row {}, by_im = Row {}
  for j in 0..8 {
    moved = move_up(x, wrapped, j)
    for k in 0..8 {
      by_re.re[k] = moved.re[k].mul_add(y.re[j], by_re.re[k])
      by_re.im[k] = moved.im[k].mul_add(y.re[j], by_re.im[k])
      by_im.re[k] = moved.re[k].mul_add(y.im[j], by_im.re[k])
      by_im.im[k] = moved.im[k].mul_add(y.im[j], by_im.im[k])
    }
  }

  for k in 0..8 {
    by_re.re[k] -= by_im.im[k]
    by_re.im[k] += by_im.re[k]
  }

  by_re
}

// Moves each lane up by `count`, and fills the lowest with the highest of `below`.
inline fn move_up(x: Row, below: Row, count: Int) -> Row {
  require 0 <= count < 8

  var moved = Row {}
  for k in 0..8 {
    moved.re[k] = if k >= count { x.re[k - count] } else { below.re[8 + k - count] }
    moved.im[k] = if k >= count { x.im[k - count] } else { below.im[8 + k - count] }
  }

  moved
}

inline fn sum_and_difference(x: Row, y: Row) -> (Row, Row) {
  var sum = Row {}, difference = Row {}
  for k in 0..8 {
    (sum.re[k], difference.re[k]) = (x.re[k] + y.re[k], x.re[k] - y.re[k])
    (sum.im[k], difference.im[k]) = (x.im[k] + y.im[k], x.im[k] - y.im[k])
  }

  (sum, difference)
}

inline fn times(x: Row, root: Complex) -> Row {
  var product = Row {}
  for k in 0..8 {
    product.re[k] = x.re[k].mul_add(root.re, -(x.im[k] * root.im))
    product.im[k] = x.re[k].mul_add(root.im, x.im[k] * root.re)
  }

  product
}

// Divides by a root of unity.
inline fn over(x: Row, root: Complex) -> Row {
  var quotient = Row {}
  for k in 0..8 {
    quotient.re[k] = x.re[k].mul_add(root.re, x.im[k] * root.im)
    quotient.im[k] = x.im[k].mul_add(root.re, -(x.re[k] * root.im))
  }

  quotient
}

inline fn load_four(x: [u64], at: Size, step: Size) -> Four {
  require at + 3 * step + row_size <= x.size

  (load(x, at), load(x, at + step), load(x, at + 2 * step), load(x, at + 3 * step))
}

inline fn store_four(edit x: [u64], at: Size, step: Size, rows: Four) {
  require at + 3 * step + row_size <= x.size

  store(edit x, at, rows.0)
  store(edit x, at + step, rows.1)
  store(edit x, at + 2 * step, rows.2)
  store(edit x, at + 3 * step, rows.3)
}

inline fn load(x: [u64], at: Size) -> Row {
  require at + row_size <= x.size

  var row = Row {}
  for k in 0..8 { row.re[k] = F64.from_bits(x[at + k]) }
  for k in 0..8 { row.im[k] = F64.from_bits(x[at + 8 + k]) }

  row
}

inline fn store(edit x: [u64], at: Size, row: Row) {
  require at + row_size <= x.size

  for k in 0..8 { x[at + k] = row.re[k].bits() }
  for k in 0..8 { x[at + 8 + k] = row.im[k].bits() }
}
