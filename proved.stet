// Laws about more than one call. This file is only here for its proofs.

import ./mulwindow { reciprocal_scratch_size, scratch_size }

// Space that was quoted for the largest call is enough for any smaller one.
pub proof fn smaller_products_need_no_more(
  a: Size,
  b: Size,
  out: Size,
  max_a: Size,
  max_b: Size,
  max_out: Size,
) {
  require a <= max_a, b <= max_b, out <= max_out
  claim 0 <= scratch_size(a, b, out) <= scratch_size(max_a, max_b, max_out)
}

pub proof fn smaller_reciprocals_need_no_more(out: Size, max_out: Size) {
  require out <= max_out
  claim 0 <= reciprocal_scratch_size(out) <= reciprocal_scratch_size(max_out)
}

// The figures that README.md gives.
pub proof fn quotes_are_linear(a: Size, b: Size, out: Size) {
  claim scratch_size(a, b, out) <= 3 * max(out, min(a, b)) + 6 * min(a, b) + 10
  claim reciprocal_scratch_size(out) == 9 * out + 32
}
