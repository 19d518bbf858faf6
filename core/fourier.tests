import random

fn rows_of(coefficients: [Int]) -> List<u64> {
  half = coefficients.size / 2
  List.filled_by(
    coefficients.size,
    i => F64(coefficients[i / row_size * 8 + i % 8 + i / 8 % 2 * half]).bits(),
  )
}

test "products agree with the schoolbook method, modulo x^n + 1 and x^n - 1" {
  var rng = random.new(21)
  rows = each(1, 2, 4, 8, 16, 32, 64, 128)
  sign = each(-1, 1)
  n = rows * row_size
  a = List.filled_by(n, _ => rng.between(-32_768, 32_768))
  b = List.filled_by(n, _ => rng.between(-32_768, 32_768))
  var product = List.filled(n, 0)
  for i, x in a {
    for j, y in b {
      product[(i + j) % n] += if i + j < n { x * y } else { sign * x * y }
    }
  }

  var xs = rows_of(a), ys = rows_of(b)
  if sign < 0 { multiply_negacyclic(edit xs, edit ys) } else { multiply_cyclic(edit xs, edit ys) }
  for i, expected in rows_of(product) {
    expect (F64.from_bits(xs[i]) / F64(rows) - F64.from_bits(expected)).abs() < 0.001
  }
}
