// Full products, by Karatsuba's method.

import ./direct
import ./schoolbook
import ./words { Tally }

// An operand that's shorter than this is multiplied faster by the schoolbook method.
pub const threshold = 24

// One that's shorter than this is multiplied faster in digits, if there's room for them.
const digits_limit = 128

// The scratch space that `multiply` needs.
pub fn scratch_size(a_size: Size, b_size: Size) -> Int {
  short = min(a_size, b_size)
  if short < threshold { 0 } else { min(max(a_size, b_size), 2 * short) * 9 / 4 }
}

// Sets `out` to a * b.
pub fn multiply(edit out: [u64], a: [u64], b: [u64], edit scratch: [u64], edit tally: Tally) {
  require out.size == a.size + b.size, scratch.size >= scratch_size(a.size, b.size)
  claim terminates
  decreases (out.size, 1)

  (long, short) = if a.size >= b.size { (a, b) } else { (b, a) }
  if direct.try_band(edit out, long, short, 0, digits_limit, edit scratch, edit tally) { return }
  if short.size < threshold {
    schoolbook.multiply(edit out, long, short, edit tally)
  } else if short.size <= (long.size + 1) / 2 {
    // allow(deep-input): each level halves the longer operand
    multiply_in_squares(edit out, long, short, edit scratch, edit tally)
  } else {
    multiply_by_halves(edit out, long, short, edit scratch, edit tally)
  }
}

// Cuts a long `a` into pieces as long as `b`.
fn multiply_in_squares(
  edit out: [u64],
  a: [u64],
  b: [u64],
  edit scratch: [u64],
  edit tally: Tally,
) {
  require threshold <= b.size <= (a.size + 1) / 2, out.size == a.size + b.size
  require scratch.size >= scratch_size(a.size, b.size)
  decreases (out.size, 0)

  n = b.size
  multiply(edit out[..2 * n], a[..n], b, edit scratch, edit tally)
  for start in n..a.size by n {
    end = min(start + n, a.size)

    // Each piece's product overwrites the top of the last one's, which is then added back.
    scratch[..n].copy_from(out[start..start + n])
    multiply(edit out[start..end + n], a[start..end], b, edit scratch[n..], edit tally)
    _ = words.add(edit out[start..end + n], scratch[..n])
  }
}

// With a = a0 + a1 x and b = b0 + b1 x, the product is
// a0 b0 + (a0 b0 + a1 b1 - (a0 - a1)(b0 - b1)) x + a1 b1 x^2.
fn multiply_by_halves(edit out: [u64], a: [u64], b: [u64], edit scratch: [u64], edit tally: Tally) {
  require (a.size + 1) / 2 < b.size <= a.size, threshold <= b.size, out.size == a.size + b.size
  require scratch.size >= scratch_size(a.size, b.size)
  decreases (out.size, 0)

  h = (a.size + 1) / 2
  a_is_negative = words.set_distance(edit out[..h], a[..h], a[h..])
  b_is_negative = words.set_distance(edit out[h..2 * h], b[..h], b[h..])
  multiply(edit scratch[..2 * h], out[..h], out[h..2 * h], edit scratch[2 * h..], edit tally)
  multiply(edit out[..2 * h], a[..h], b[..h], edit scratch[2 * h..], edit tally)
  multiply(edit out[2 * h..], a[h..], b[h..], edit scratch[2 * h..], edit tally)

  // The two inner quarters of `out` each need the sum of both, so that's made once. Carries out of
  // the top are dropped, since they cancel: the product fits.
  shared_carry = words.add(edit out[2 * h..3 * h], out[h..2 * h])
  low_carry = words.set_sum(edit out[h..2 * h], out[..h], out[2 * h..3 * h])
  high_carry = words.add(edit out[2 * h..3 * h], out[3 * h..])
  _ = words.add_word(edit out[2 * h..], shared_carry + low_carry)
  _ = words.add_word(edit out[3 * h..], shared_carry + high_carry)
  if a_is_negative == b_is_negative {
    _ = words.subtract(edit out[h..], scratch[..2 * h])
  } else {
    _ = words.add(edit out[h..], scratch[..2 * h])
  }
}
