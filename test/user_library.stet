// A user's library, which makes each call on any arguments that README.md allows. It knows nothing
// else about them, so each of its proofs has to come from the package's signatures.

pub module

must only panic explicitly

import mulwindow {
  division_scratch_size, divisor_in, has_divisor, holds_quotient, holds_quotient_prepared,
  prepared_size, quotient_size, reciprocal_scratch_size, scratch_size, trimmed_size,
}

pub fn multiply(edit out: [u64], a: [u64], b: [u64], start: Size, edit scratch: [u64]) {
  require scratch.size >= scratch_size(a.size, b.size, out.size)

  _ = mulwindow.low(edit out, a, b, edit scratch)
  _ = mulwindow.window(edit out, a, b, start, edit scratch)
  _ = mulwindow.approximate_window(edit out, a, b, start, edit scratch)
  if out.size > a.size + b.size { return }
  _ = mulwindow.high(edit out, a, b, edit scratch)
  _ = mulwindow.approximate_high(edit out, a, b, edit scratch)
  if out.size == a.size + b.size { _ = mulwindow.full(edit out, a, b, edit scratch) }
}

pub fn invert(edit out: [u64], d: [u64], edit scratch: [u64]) {
  require scratch.size >= reciprocal_scratch_size(out.size)

  n = trimmed_size(d)
  if n == 0 { return }
  _ = mulwindow.reciprocal(edit out, d[..n], edit scratch)
  _ = mulwindow.approximate_reciprocal(edit out, d[..n], edit scratch)
  _ = mulwindow.reciprocal_by_full_products(edit out, d[..n], edit scratch)
}

// A top word that isn't zero settles everything but the sizes.
pub fn divide_by_a_trimmed_divisor(
  edit q: [u64],
  edit r: [u64],
  a: [u64],
  d: [u64],
  edit prepared: [u64],
  edit scratch: [u64],
) {
  require d.size > 0, d[d.size - 1] != 0
  require q.size == quotient_size(a.size, d.size), r.size == d.size
  require prepared.size >= prepared_size(d.size), scratch.size >= division_scratch_size(d.size)

  _ = mulwindow.divide(edit q, edit r, a, d, edit scratch)
  _ = mulwindow.quotient(edit q, a, d, edit scratch)
  _ = mulwindow.remainder(edit r, a, d, edit scratch)
  _ = mulwindow.prepare(edit prepared, d, edit scratch)
  if not has_divisor(prepared) { panic("it was just prepared") }
  _ = mulwindow.divide_prepared(edit q, edit r, a, prepared, edit scratch)
  _ = mulwindow.quotient_prepared(edit q, a, prepared, edit scratch)
  _ = mulwindow.remainder_prepared(edit r, a, prepared, edit scratch)
}

pub fn divide_at_any_width(
  edit q: [u64],
  edit r: [u64],
  a: [u64],
  d: [u64],
  edit prepared: [u64],
  edit scratch: [u64],
) {
  require q.size >= a.size, r.size >= d.size
  require prepared.size >= prepared_size(d.size), scratch.size >= division_scratch_size(d.size)

  if trimmed_size(d) == 0 { return }
  _ = mulwindow.divide(edit q, edit r, a, d, edit scratch)
  _ = mulwindow.quotient(edit q, a, d, edit scratch)
  _ = mulwindow.remainder(edit r, a, d, edit scratch)
  _ = mulwindow.prepare(edit prepared, d, edit scratch)
  if not has_divisor(prepared) { panic("it was just prepared") }
  _ = mulwindow.divide_prepared(edit q, edit r, a, prepared, edit scratch)
  _ = mulwindow.quotient_prepared(edit q, a, prepared, edit scratch)
  _ = mulwindow.remainder_prepared(edit r, a, prepared, edit scratch)
}

// The quotient has either the size that's always enough, or one that the package accepts.
pub fn divide_into_any_outputs(
  edit q: [u64],
  edit r: [u64],
  a: [u64],
  d: [u64],
  edit scratch: [u64],
) {
  require scratch.size >= division_scratch_size(d.size)

  n = trimmed_size(d)
  if n == 0 or n > r.size { return }
  _ = mulwindow.remainder(edit r, a, d, edit scratch)
  if q.size >= quotient_size(trimmed_size(a), n) or holds_quotient(q.size, a, d) {
    _ = mulwindow.divide(edit q, edit r, a, d, edit scratch)
    _ = mulwindow.quotient(edit q, a, d, edit scratch)
  }
}

pub fn divide_by_any_prepared_divisor(
  edit q: [u64],
  edit r: [u64],
  a: [u64],
  prepared: [u64],
  edit scratch: [u64],
) {
  if not has_divisor(prepared) { return }
  n = divisor_in(prepared).size
  if n > r.size or scratch.size < division_scratch_size(n) { return }
  _ = mulwindow.remainder_prepared(edit r, a, prepared, edit scratch)
  if q.size >= quotient_size(trimmed_size(a), n) or holds_quotient_prepared(q.size, a, prepared) {
    _ = mulwindow.divide_prepared(edit q, edit r, a, prepared, edit scratch)
    _ = mulwindow.quotient_prepared(edit q, a, prepared, edit scratch)
  }
}
