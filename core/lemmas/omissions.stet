// Why long division can leave out its rows' lowest terms, if only the quotient is wanted. None of
// this is compiled.

import ./numbers { base, value, weight }

// Whether `quotient` and `rest` are the answers down to the quotient's word `at`, but for what this
// many rows have left out beneath column `first`.
pub spec fn has_rows(
  quotient: Int,
  rest: Int,
  dividend: [u64],
  divisor: [u64],
  first: Int,
  at: Int,
  rows: Int,
) -> Bool {
  opaque

  0 <= at <= first <= min(dividend.size, divisor.size)
    and 0 <= rest < value(divisor[first - at..])
    and 0
      <= quotient * weight(at) * value(divisor) - (value(dividend[first..]) - rest) * weight(first)
      <= rows * base() * weight(first)
}

// The rows above word `at` are whole, or else there's only one of them.
pub proof fn first_rows(
  quotient: Int,
  rest: Int,
  dividend: [u64],
  divisor: [u64],
  first: Int,
  at: Int,
) {
  require 0 <= at <= first <= min(dividend.size, divisor.size), quotient >= 0
  require at == first or quotient < base()
  require value(dividend[first..]) == quotient * value(divisor[first - at..]) + rest,
    0 <= rest < value(divisor[first - at..])
  claim has_rows(quotient, rest, dividend, divisor, first, at, 1)

  left_out(quotient, divisor, first, at)
}

pub proof fn one_more_row(
  above: Int,
  word: u64,
  before: Int,
  rest: Int,
  dividend: [u64],
  divisor: [u64],
  first: Int,
  at: Int,
  rows: Int,
) {
  require 0 <= at < first <= divisor.size,
    has_rows(above, before, dividend, divisor, first, at + 1, rows)
  require before == word * value(divisor[first - at..]) + rest,
    0 <= rest < value(divisor[first - at..])
  claim has_rows(base() * above + word, rest, dividend, divisor, first, at, rows + 1)

  unfold has_rows(above, before, dividend, divisor, first, at + 1, rows)
  left_out(word, divisor, first, at)
}

// What a row lacks beneath column `first`.
proof fn left_out(word: Int, divisor: [u64], first: Int, at: Int) {
  require 0 <= at <= first <= divisor.size, word >= 0, at == first or word < base()
  claim 0
    <= word * weight(at) * value(divisor) - word * value(divisor[first - at..]) * weight(first)
    <= base() * weight(first)

  numbers.split_at(divisor, first - at)
  numbers.fits(divisor[..first - at])
  numbers.weights_multiply(at, first - at)
}

pub proof fn last_row(
  quotient: Int,
  rest: Int,
  dividend: [u64],
  divisor: [u64],
  first: Int,
  rows: Int,
) {
  require has_rows(quotient, rest, dividend, divisor, first, 0, rows)
  claim if rest >= rows * base() {
    value(divisor) > 0 and quotient == value(dividend) / value(divisor)
  }

  unfold has_rows(quotient, rest, dividend, divisor, first, 0, rows)
  if rest < rows * base() { return }
  numbers.first_weights()
  numbers.split_at(dividend, first)
  numbers.split_at(divisor, first)
  numbers.fits(dividend[..first])
}
