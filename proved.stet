// Laws about more than one call. This file is only here for its proofs.

import ./mulwindow {
  division_scratch_size, divisor_in, has_divisor, holds_quotient, prepared_size, quotient_size,
  reciprocal_scratch_size, scratch_size, trimmed_size,
}

// Space that was quoted for the largest call is enough for any smaller one.
pub proof fn smaller_products_need_no_more(
  a: Size,
  b: Size,
  out: Size,
  max_a: Size,
  max_b: Size,
  max_out: Size,
) {
  require a <= max_a, b <= max_b, out <= max_out
  claim 0 <= scratch_size(a, b, out) <= scratch_size(max_a, max_b, max_out)
}

pub proof fn smaller_reciprocals_need_no_more(out: Size, max_out: Size) {
  require out <= max_out
  claim 0 <= reciprocal_scratch_size(out) <= reciprocal_scratch_size(max_out)
}

pub proof fn shorter_divisors_need_no_more(n: Size, max_n: Size) {
  require n <= max_n
  claim 0 <= division_scratch_size(n) <= division_scratch_size(max_n)
  claim 0 <= prepared_size(n) <= prepared_size(max_n)
}

// The figures that README.md gives.
pub proof fn quotes_are_linear(a: Size, b: Size, out: Size) {
  spec short = min(a, b)
  spec figure = 3 * max(out, short) + 6 * short
  claim scratch_size(a, b, out) <= if min(short, out) < 120 { figure + 10 } else { 2 * figure + 12 }
  claim reciprocal_scratch_size(out) == 9 * out + 32
}

pub proof fn division_quotes_are_linear(n: Size) {
  claim division_scratch_size(n) == if n < 118 { 14 * n + 52 } else { 23 * n + 52 }
  claim prepared_size(n) == 2 * n + 5
}

pub proof fn quotes_ignore_the_longer_operand(short: Size, long: Size, longer: Size, out: Size) {
  require short <= long <= longer
  claim scratch_size(long, short, out) == scratch_size(longer, short, out)
}

// Each size that README.md calls always enough for a quotient is accepted.
pub proof fn quotients_have_room(size: Size, dividend: [u64], divisor: [u64]) {
  require trimmed_size(divisor) > 0
  require size >= dividend.size
    or size >= quotient_size(trimmed_size(dividend), trimmed_size(divisor))
  claim holds_quotient(size, dividend, divisor)
}

// A number whose lowest word is near 0, 2^63 or 2^64, as in most moduli, isn't taken for a prepared
// divisor.
pub proof fn ordinary_numbers_are_not_prepared(x: [u64]) {
  spec near = 1 << 60

  require x.size == 0 or x[0] % (1 << 63) < near or x[0] % (1 << 63) > (1 << 63) - near

  claim not has_divisor(x)
}

// Nor is a random one, since the lowest words that pass are fewer than half of a number's size.
pub proof fn few_numbers_look_prepared(x: [u64], y: [u64]) {
  require has_divisor(x), has_divisor(y)
  claim x[0] - y[0] + 1 < x.size / 2
}

pub proof fn a_longer_buffer_has_the_same_divisor(buffer: [u64], size: Size) {
  require size <= buffer.size, has_divisor(buffer[..size])
  claim has_divisor(buffer) and divisor_in(buffer) == divisor_in(buffer[..size])
}
