// Why each of Newton's steps keeps to its bound, in newton.stet's terms D, F, Y and E. None of this
// is compiled.

import ./estimates { is_estimate }
import ./numbers { base, is_congruent, value, weight }

// Whether `y` is below 1/D by at least one unit of its last word and at most `error`, for every D
// whose fraction starts with these words.
pub spec fn is_reciprocal(y: [u64], fraction: [u64], error: Int) -> Bool {
  opaque

  one = weight(y.size)
  d = one + value(fraction)
  fraction.size == y.size and (value(y) + 1) * (d + 1) <= one * one <= (value(y) + error) * d
}

pub proof fn is_within_more(y: [u64], fraction: [u64], error: Int, more: Int) {
  require error <= more
  claim if is_reciprocal(y, fraction, error) { is_reciprocal(y, fraction, more) }
}

// The first estimate, from the quotient of 2^127 - 1 by D's top 64 bits.
pub proof fn first_estimate(y: [u64], fraction: [u64], top: u64, quotient: u64) {
  require y.size == 1, fraction.size == 1, top == (base() + fraction[0]) / 2, y[0] == quotient - 3
  require quotient * top < 1 << 127, (quotient + 1) * top >= 1 << 127
  claim is_reciprocal(y, fraction, 4)

  numbers.first_weights()
  numbers.short_values(y)
  mul_monotonic(base() + fraction[0] + 1, 2 * top + 2, y[0] + 1)
}

// E, in units of the last word of D Y.
spec fn true_residual(y: [u64], fraction: [u64]) -> Int {
  weight(y.size) * weight(fraction.size) - (weight(fraction.size) + value(fraction)) * value(y)
}

proof fn residual_is_bounded(y: [u64], fraction: [u64], error: Int) {
  spec gained = fraction.size - y.size
  spec d = weight(fraction.size) + value(fraction)

  require gained >= 0, error >= 0, is_reciprocal(y, fraction[gained..], error)

  claim d <= true_residual(y, fraction) <= error * d, d < 2 * weight(fraction.size)

  unfold is_reciprocal(y, fraction[gained..], error)
  numbers.split_at(fraction, gained)
  numbers.fits(fraction[..gained])
  numbers.weights_multiply(y.size, gained)
}

// Whether `residual` is E, in units of the next estimate's last word, less 4 to y.size + 5 of them.
pub spec fn is_residual(residual: [u64], y: [u64], fraction: [u64]) -> Bool {
  opaque

  unit = weight(y.size)
  (value(residual) + 4) * unit
    <= true_residual(y, fraction)
    <= (value(residual) + y.size + 5) * unit
}

// What a step finds E from: an estimate `x` of F Y's middle words, and its `sum` with Y and a
// margin.
pub proof fn flipped_is_residual(
  residual: [u64],
  sum: [u64],
  x: Int,
  y: [u64],
  fraction: [u64],
  error: Int,
) {
  spec (known, gained) = (y.size, fraction.size - y.size)

  require 1 <= known <= 1 << 60,
    1 <= gained,
    0 <= error <= 1 << 60,
    sum.size == gained + 2,
    residual.size == gained + 1
  require is_congruent(value(sum), x + base() * (known + 4) + weight(gained + 1) * y[0], gained + 2)
  require every i in 0..gained + 1 { residual[i] == u64.max_value() - sum[i + 1] }

  claim if is_reciprocal(y, fraction[gained..], error)
      and is_estimate(x, gained + 2, fraction, y, known - 1) {
    is_residual(residual, y, fraction)
  }

  if not is_reciprocal(y, fraction[gained..], error)
      or not is_estimate(x, gained + 2, fraction, y, known - 1) {
    return
  }

  (u, v) = (weight(known), weight(gained))
  product = value(fraction) * value(y)
  short = estimates.units_short(x, gained + 2, fraction, y, known - 1)
  estimates.error_is_small(x, gained + 2, fraction, y, known - 1)
  numbers.first_weights()
  numbers.weights_multiply(known, gained)
  numbers.flipped(residual, sum[1..])

  // Without its guard word, the sum lacks at most `known`.
  lost = (sum[0] + short) / base()
  prove 0 <= lost <= known
  above = value(sum[1..]) - (known + 4) - v * y[0]
  numbers.congruent_above(above, sum[0] + short, product / weight(known - 1), 1, gained + 1)
  numbers.divide_twice(product, weight(known - 1), base())
  prove is_congruent(above + lost, product / u, gained + 1)

  // The words above those are known, since E is small.
  whole = u * v - 1 - product / u - v * value(y) + lost - (known + 4)
  r = true_residual(y, fraction)
  prove (whole + 4) * u <= r <= (whole + known + 5) * u
  residual_is_bounded(y, fraction, error)
  numbers.weight_grows(1, gained)
  numbers.cancel(v, whole + known + 5, u)
  mul_monotonic(error, 1 << 60, u * v + value(fraction))
  prove 0 <= whole < weight(gained + 1)
  numbers.congruent_by(
    value(residual) + (above + lost - product / u),
    whole,
    gained + 1,
    1 - weight(known - 1) + value(y[1..]),
  )
  numbers.congruent_and_small(value(residual), whole, gained + 1)
}

// Y + Y E stays below 1/D. Here D Y is u^2 v - r, where u and v are B to the words known and
// gained.
proof fn stays_low(y: Int, d: Int, r: Int, residual: Int, correction: Int, u: Int, v: Int) {
  require u > 0,
    v > 0,
    y >= 0,
    r >= 0,
    correction >= 0,
    u * v <= d < 2 * u * v,
    d * y == u * u * v - r
  require (residual + 4) * u <= r, correction * u <= y * residual, 4 * r <= u * u * v
  claim (y * v + correction + 1) * (d + 1) <= u * v * u * v, y * v + correction < u * v

  (next, one) = (y * v + correction, u * v)
  mul_monotonic(correction * u, y * residual, u)
  mul_monotonic((residual + 4) * u, r, y)
  mul_monotonic(next * u * u, y * (u * one + r - 4 * u), d)
  prove y * (u * one + r - 4 * u) * d == (u * one - r) * (u * one + r - 4 * u)
  mul_monotonic(4 * r, u * one, u)
}

// It's below by no more than what rounding has `lost`, and what's `left` of the old error's square.
proof fn comes_near(
  y: Int,
  d: Int,
  r: Int,
  correction: Int,
  u: Int,
  v: Int,
  error: Int,
  lost: Int,
  left: Int,
) {
  require u > 0, v > 0, 0 <= r <= error * d, 0 < d <= 2 * u * v, d * y == u * u * v - r
  require y * r <= (correction + lost) * u * u, 2 * error * error * v <= left * u
  claim u * v * u * v <= (y * v + correction + lost + left) * d

  (next, one) = (y * v + correction, u * v)
  mul_monotonic(y * (u * one + r), (next + lost) * u * u, d)

  // This is why a step squares the error.
  prove y * (u * one + r) * d == (u * one - r) * (u * one + r)
  mul_monotonic(r, error * d, r)
  mul_monotonic(d, 2 * one, error * error)
  mul_monotonic(error * error * d, left * u * u, d)

  // D (Y + Y E) is 1 - E^2, and this is all that the square takes away.
  prove r * r <= left * u * u * d
}

// Whether a step from an estimate within `error` ends within `next_error`. It loses up to 2 known +
// 6 by rounding. The old error's square is less than a unit, if there are words to spare for it.
pub spec fn is_step(known: Int, gained: Int, error: Int, next_error: Int) -> Bool {
  square = 2 * error * error
  1 <= gained <= known <= 1 << 60
    and 0 <= error <= 1 << 60
    and (next_error >= 2 * known + 6 + square
      or (next_error >= 2 * known + 7 and known - gained >= if error < 1 << 31 { 1 } else { 2 }))
}

// A whole step. `correction` is an estimate of Y E's top words, with a guard word beneath them.
pub proof fn refined(
  next: [u64],
  overflow: Int,
  y: [u64],
  fraction: [u64],
  residual: [u64],
  correction: [u64],
  error: Int,
  next_error: Int,
) {
  spec (known, gained) = (y.size, fraction.size - y.size)

  require is_step(known, gained, error, next_error)
  require next.size == fraction.size, residual.size == gained + 1, correction.size == gained + 2
  require every i in 0..gained { next[i] == correction[i + 1] }
  require value(next[gained..]) + weight(known) * overflow == value(y) + correction[gained + 1]

  claim if is_reciprocal(y, fraction[gained..], error)
      and is_residual(residual, y, fraction)
      and is_estimate(value(correction), gained + 2, y, residual, known - 1) {
    is_reciprocal(next, fraction, next_error)
  }

  if not is_reciprocal(y, fraction[gained..], error) or not is_residual(residual, y, fraction) {
    return
  }

  if not is_estimate(value(correction), gained + 2, y, residual, known - 1) { return }
  (u, v, c) = (weight(known), weight(gained), value(correction[1..]))
  (d, r) = (u * v + value(fraction), true_residual(y, fraction))
  numbers.weights_multiply(known, gained)
  residual_is_bounded(y, fraction, error)
  unfold is_residual(residual, y, fraction)
  correction_is_close(correction, y, residual)

  mul_monotonic(error, 1 << 60, d)
  mul_monotonic(base(), u, u * v)
  stays_low(value(y), d, r, value(residual), c, u, v)

  numbers.fits(y)
  mul_monotonic(r, (value(residual) + known + 5) * u, value(y))
  left = next_error - (2 * known + 6)
  square_is_covered(known, gained, error, next_error)
  comes_near(value(y), d, r, c, u, v, error, 2 * known + 6, left)

  numbers.split_at(next, gained)
  numbers.one_more_word(correction[1..], gained)
  numbers.congruent_and_small(value(y) * v + c, value(next), next.size)
}

proof fn square_is_covered(known: Int, gained: Int, error: Int, next_error: Int) {
  spec left = next_error - (2 * known + 6)

  require is_step(known, gained, error, next_error)

  claim 2 * error * error * weight(gained) <= left * weight(known)

  (square, spare) = (2 * error * error, weight(known - gained))
  numbers.first_weights()
  numbers.weights_multiply(known - gained, gained)
  numbers.weight_grows(min(known - gained, 2), known - gained)
  prove 0 <= square <= 1 << 121, error >= 1 << 31 or square <= 1 << 63
  prove square <= left * spare
}

proof fn correction_is_close(correction: [u64], y: [u64], residual: [u64]) {
  spec (c, product) = (value(correction[1..]), value(y) * value(residual))

  require y.size >= 1, correction.size == residual.size + 1
  require is_estimate(value(correction), correction.size, y, residual, y.size - 1)

  claim c * weight(y.size) <= product <= (c + y.size + 1) * weight(y.size)

  (x, size, first) = (value(correction), correction.size, y.size - 1)
  short = estimates.units_short(x, size, y, residual, first)
  exact = product / weight(first)
  estimates.error_is_small(x, size, y, residual, first)
  numbers.product_fits(y, residual)
  numbers.quotient_fits(product, first, size)
  numbers.fits(correction)
  numbers.congruent_and_small(x, exact - short, size)
  mul_monotonic(exact + 1, (c + y.size + 1) * base(), weight(first))
}
