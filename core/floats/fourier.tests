import random

fn rows_of(coefficients: [Int]) -> List<u64> {
  half = coefficients.size / 2
  List.filled_by(
    coefficients.size,
    i => F64(coefficients[i / row_size * 8 + i % 8 + i / 8 % 2 * half]).bits(),
  )
}

test "products agree with the schoolbook method, modulo x^n + 1 and x^n - 1" {
  var rng = random.new(21)
  rows = each(1, 2, 4, 8, 16, 32, 64, 128)
  sign = each(-1, 1)
  n = rows * row_size
  a = List.filled_by(n, _ => rng.between(-32_768, 32_768))
  b = List.filled_by(n, _ => rng.between(-32_768, 32_768))
  var product = List.filled(n, 0)
  for i, x in a {
    for j, y in b {
      product[(i + j) % n] += if i + j < n { x * y } else { sign * x * y }
    }
  }

  var xs = rows_of(a), ys = rows_of(b)
  if sign < 0 { multiply_negacyclic(edit xs, edit ys) } else { multiply_cyclic(edit xs, edit ys) }
  for i, expected in rows_of(product) {
    expect (F64.from_bits(xs[i]) / F64(rows) - F64.from_bits(expected)).abs() < 0.001
  }
}

// Rounding errors average out, so their root mean square over many columns hardly depends on the
// operands. That shows a small loss of precision long before it could change an answer.
test "a product rounds no more than it did when its bound was worked out" {
  var rng = random.new(27)
  sign = each(-1, 1)

  // In hundredths of 2^-53 of a column's own root mean square, and about 2% above what was
  // measured.
  (rows, negacyclic_limit, cyclic_limit) = each(
    (4, 186, 143),
    (8, 219, 167),
    (64, 286, 258),
    (128, 325, 276),
    (most_rows / 2, 360, 341),
    (most_rows, 387, 351),
  )
  var errors = 0.0, columns = 0.0
  for _ in 0..2 * most_rows / rows {
    var xs = List.filled_by(rows * row_size, _ => F64(rng.between(-32_768, 32_768)).bits())
    var ys = List.filled_by(rows * row_size, _ => F64(rng.between(-32_768, 32_768)).bits())
    if sign < 0 { multiply_negacyclic(edit xs, edit ys) } else { multiply_cyclic(edit xs, edit ys) }
    for bits in xs {
      column = F64.from_bits(bits) / F64(rows)
      errors += (column - column.round()).powi(2)
      columns += column * column
    }
  }

  limit = if sign < 0 { negacyclic_limit } else { cyclic_limit }
  expect 100.0 * (errors / columns).sqrt() * F64(1 << 53) <= F64(limit)
}

// A complex number in units of 2^-60, which has seven more bits than the floats that it's compared
// with.
data Fixed { re: i128 = 0, im: i128 = 0 }

fn fixed(re: F64, im: F64) -> Fixed {
  parts = [re, im].map(x => (x * F64(1 << 60)).to_int() else panic("it's less than 8"))
  Fixed { re: parts[0], im: parts[1] }
}

fn Fixed.times(self, other: Fixed) -> Fixed {
  Fixed { re: (@re * other.re - @im * other.im) >> 60, im: (@re * other.im + @im * other.re) >> 60 }
}

fn Fixed.plus(self, other: Fixed) -> Fixed { Fixed { re: @re + other.re, im: @im + other.im } }

// How far a lane is from what it should be, in tenths of 2^-53.
fn Row.error(self, lane: Size, expected: Fixed) -> F64 {
  found = fixed(@re[lane], @im[lane])
  10.0 * (F64(found.re - expected.re).powi(2) + F64(found.im - expected.im).powi(2)).sqrt() / 128.0
}

fn Row.at(self, lane: Size) -> Fixed { fixed(@re[lane], @im[lane]) }

fn Row.norm(self, from: Size, to: Size) -> F64 {
  var sum = 0.0
  for k in from..to { sum += @re[k] * @re[k] + @im[k] * @im[k] }
  sum.sqrt()
}

fn any_row(edit rng: random.Rng) -> Row {
  var row = Row {}
  for k in 0..8 {
    (row.re[k], row.im[k]) = (0.25 + 0.4 * rng.float(), 0.25 + 0.4 * rng.float())
  }

  row
}

test "each product rounds within its share of the bound, with every root" {
  var rng = random.new(28)

  // roots.tests checks the share that's left for a root's own error.
  root_error = 9
  for w in roots.of_block {
    for root in [w.first, w.square, w.cube] {
      (x, y) = (any_row(edit rng), any_row(edit rng))
      (forward, backward) = (fixed(root.re, root.im), fixed(root.re, -root.im))
      for k in 0..8 {
        limit = F64(root_product_error - root_error) * x.norm(k, k + 1)
        expect times(x, root).error(k, x.at(k).times(forward)) <= limit
        expect over(x, root).error(k, x.at(k).times(backward)) <= limit

        var sum = Fixed {}
        for j in 0..8 {
          moved = if j <= k { x.at(k - j) } else { x.at(8 + k - j).times(forward) }
          sum = sum.plus(moved.times(y.at(j)))
        }

        norms = x.norm(0, 8) * y.norm(0, 8)
        expect row_product(x, y, root).error(k, sum) <= F64(row_product_error - root_error) * norms
      }
    }
  }
}
